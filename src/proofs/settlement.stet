// Lemmas that the claims of the settlement module rest on.
part of settlement

proof fn finished_terms_owe_nothing(
  standings: [Standing],
  agreements: [Agreement],
  home: Household,
  kept: [Service],
  due: fn(Agreement) -> Due,
) {
  require standings.size == agreements.size
  require every at, agreement in agreements {
    standings[at].agreement == agreement
      and standings[at].shows(due(agreement), home, kept)
      and (due(agreement).months_left > 0 or due(agreement).cents == 0)
  }

  spec running = standings.filter(standing => standing.months_left > 0)

  claim are_listed(running, agreements, home, kept, due)
  claim running.sum(standing => (standing.owed else 0).units)
    == cents_owed(agreements, home, kept, due)

  last = standings.size - 1
  if last >= 0 {
    finished_terms_owe_nothing(standings[..last], agreements[..last], home, kept, due)
  }
}

proof fn running_ones_are_distinct(agreements: [Agreement], due: fn(Agreement) -> Due) {
  require are_distinct_agreements(agreements)

  claim are_distinct_agreements(agreements.filter(agreement => due(agreement).months_left > 0))
}

pub proof fn settling_later_costs_no_more(
  account: Account,
  kept: [Service],
  later_kept: [Service],
  early: YearMonth,
  late: YearMonth,
  first: Settlement,
  second: Settlement,
) {
  require early <= late, have_likes_in(kept, later_kept)
  require is_settled(first, account, kept, early), is_settled(second, account, later_kept, late)

  claim second.costs_no_more_than(first)

  offers = account.catalog
  home = account.household
  prove every each in home.commitments {
    fee_due(account, each, later_kept, late).cents <= fee_due(account, each, kept, early).cents
  } by {
    fees_never_grow(account, each, kept, later_kept, early, late)
  }

  prove every each in home.gifts {
    repayment_due(offers, each, late).cents <= repayment_due(offers, each, early).cents
      and repayment_due(offers, each, late).months_left
        <= repayment_due(offers, each, early).months_left
  } by {
    repayments_never_grow(offers, each, early, late)
  }

  prove every each in home.commitments {
    if is_broken(each, fee_due(account, each, later_kept, late).allows, home, later_kept) {
      is_broken(each, fee_due(account, each, kept, early).allows, home, kept)
    }
  }

  prove every each in home.gifts {
    if is_broken(each, repayment_due(offers, each, late).allows, home, later_kept) {
      is_broken(each, repayment_due(offers, each, early).allows, home, kept)
    }
  }

  prove cents_owed(
    home.commitments,
    home,
    later_kept,
    each => fee_due(account, each, later_kept, late),
  ) <= cents_owed(home.commitments, home, kept, each => fee_due(account, each, kept, early))
  prove cents_owed(home.gifts, home, later_kept, each => repayment_due(offers, each, late))
    <= cents_owed(home.gifts, home, kept, each => repayment_due(offers, each, early))
  prove every standing in second.gifts {
    home.gifts
      .filter(each => repayment_due(offers, each, late).months_left > 0)
      .has(standing.agreement)
  }

  prove every standing in second.gifts {
    first.gifts.map(each => each.agreement).has(standing.agreement)
  }
}

proof fn fees_never_grow(
  account: Account,
  agreement: Agreement,
  kept: [Service],
  later_kept: [Service],
  early: YearMonth,
  late: YearMonth,
) {
  require early <= late, have_likes_in(kept, later_kept)

  claim fee_due(account, agreement, later_kept, late).cents
    <= fee_due(account, agreement, kept, early).cents
}

proof fn repayments_never_grow(
  offers: Catalog,
  agreement: Agreement,
  early: YearMonth,
  late: YearMonth,
) {
  require early <= late

  claim repayment_due(offers, agreement, late).cents
    <= repayment_due(offers, agreement, early).cents
  claim repayment_due(offers, agreement, late).months_left
    <= repayment_due(offers, agreement, early).months_left
}

proof fn fees_are_only_for_leavers(account: Account, kept: [Service], month: YearMonth) {
  claim every each in account.household.commitments {
    any commitment in account.catalog.commitments {
      due = fee_due(account, each, kept, month)
      commitment.id == each.terms
        and is_only_for_leavers(due.cents, account, each, commitment, kept, due.months_left)
    }
  } by {
    if account.catalog.commitments.first_where(commitment => commitment.id == each.terms)
        is some(commitment) {
      only_leavers_are_priced(
        account,
        each,
        commitment,
        kept,
        terms.months_left(commitment.months, each.since, month),
      )
    }
  }
}

proof fn only_leavers_are_priced(
  account: Account,
  agreement: Agreement,
  commitment: Commitment,
  kept: [Service],
  left: Int,
) {
  require left >= 0

  spec prices = leaving_prices_due(account, agreement, commitment, kept, left)

  claim is_only_for_leavers(
    commitment.cost_to_leave(left, prices),
    account,
    agreement,
    commitment,
    kept,
    left,
  )

  home = account.household
  prove every service in home.services {
    end = service.since.months_until(agreement.since) + commitment.months
    if leaves(service.id, commitment.allows, home, kept) {
      prices_due(account, service, home.services, end - left, end)
        <= most_given_up(account, service, commitment.allows, kept) * left
    }
  }
}

// What becomes of the household's commitments and welcome gifts when services end.
part proofs/settlement

import time { YearMonth }
import ./account { Account }
import ./catalog { Catalog }
import ./household { Agreement, Service, are_different }
import ./money { Amount }
import ./terms

// Agreements whose terms are already over are left out.
pub data Settlement { commitments: List<Standing>, gifts: List<Standing>, total: Amount }

// `owed` is none if the agreement goes on, because all of its services do.
pub data Standing { agreement: Agreement, months_left: Int, owed: Amount? }

// What the catalog's terms say of an agreement in some month: how long it still runs, and what
// breaking it then costs. An account has no agreement whose terms are missing.
pub spec data Due { months_left: Int, cents: Int }

pub spec fn fee_due(offers: Catalog, agreement: Agreement, month: YearMonth) -> Due {
  commitment = offers.commitments.first_where(commitment => commitment.id == agreement.terms)
    else return Due { months_left: 0, cents: 0 }
  months_left = terms.months_left(commitment.months, agreement.since, month)
  Due { months_left, cents: commitment.cost_to_leave(months_left) }
}

pub spec fn repayment_due(offers: Catalog, agreement: Agreement, month: YearMonth) -> Due {
  gift = offers.gifts.first_where(gift => gift.id == agreement.terms)
    else return Due { months_left: 0, cents: 0 }
  months_left = terms.months_left(gift.months, agreement.since, month)
  Due { months_left, cents: gift.cost_to_leave(months_left) }
}

pub spec fn is_broken(agreement: Agreement, kept: [Service]) -> Bool {
  any id in agreement.services { not kept.any(service => service.id == id) }
}

internal spec fn Standing.shows(self, due: Due, kept: [Service]) -> Bool {
  @months_left == due.months_left
    and (@owed is not none) == is_broken(@agreement, kept)
    and if @owed is some(owed) { owed.units == due.cents }
}

pub spec fn cents_owed(agreements: [Agreement], kept: [Service], due: fn(Agreement) -> Due) -> Int {
  agreements.sum(agreement => if is_broken(agreement, kept) { due(agreement).cents } else { 0 })
}

// Each agreement that's still running is listed once, with what's due on it.
pub spec fn are_listed(
  standings: [Standing],
  agreements: [Agreement],
  kept: [Service],
  due: fn(Agreement) -> Due,
) -> Bool {
  standings.map(standing => standing.agreement)
      == agreements.filter(agreement => due(agreement).months_left > 0)
    and every standing in standings { standing.shows(due(standing.agreement), kept) }
}

// The total is taken over the household's own agreements, so none can be left out of it.
pub spec fn is_settled(
  settlement: Settlement,
  account: Account,
  kept: [Service],
  month: YearMonth,
) -> Bool {
  opaque

  offers = account.catalog
  home = account.household
  are_listed(settlement.commitments, home.commitments, kept, each => fee_due(offers, each, month))
    and are_listed(settlement.gifts, home.gifts, kept, each => repayment_due(offers, each, month))
    and settlement.total.units
      == cents_owed(home.commitments, kept, each => fee_due(offers, each, month))
        + cents_owed(home.gifts, kept, each => repayment_due(offers, each, month))
}

pub spec fn stays_within_gifts(settlement: Settlement, account: Account) -> Bool {
  opaque

  every standing in settlement.gifts {
    if standing.owed is some(owed) {
      any gift in account.catalog.gifts {
        gift.id == standing.agreement.terms and owed <= gift.value
      }
    }
  }
}

pub spec fn charges_nothing_twice(settlement: Settlement) -> Bool {
  opaque

  are_different(settlement.commitments.map(standing => standing.agreement))
    and are_different(settlement.gifts.map(standing => standing.agreement))
}

// The total is no larger, and nor is the repayment of any one gift.
internal spec fn Settlement.costs_no_more_than(self, other: Settlement) -> Bool {
  opaque

  @total <= other.total and every standing in @gifts {
    other.gifts.any(
      each => each.agreement == standing.agreement and (standing.owed else 0) <= (each.owed else 0)
    )
  }
}

// Settles the agreements if only the `kept` services are billed from `month` on.
pub fn settle(account: Account, kept: [Service], month: YearMonth) -> Settlement {
  claim if succeeds { is_settled(result, account, kept, month) }
  claim if succeeds { stays_within_gifts(result, account) }
  claim if succeeds { charges_nothing_twice(result) }

  home = account.household
  all_commitments = home.commitments.map(each => commitment_standing(account, each, kept, month))
  all_gifts = home.gifts.map(each => gift_standing(account, each, kept, month))

  // Leaving out the agreements whose terms are over takes nothing off the total.
  proof finished_terms_owe_nothing(
    all_commitments,
    home.commitments,
    kept,
    each => fee_due(account.catalog, each, month),
  )
  proof finished_terms_owe_nothing(
    all_gifts,
    home.gifts,
    kept,
    each => repayment_due(account.catalog, each, month),
  )

  commitments = all_commitments.filter(standing => standing.months_left > 0)
  gifts = all_gifts.filter(standing => standing.months_left > 0)
  total = money.total((commitments + gifts).map(standing => standing.owed else 0))
  Settlement { commitments, gifts, total }
}

fn commitment_standing(
  account: Account,
  agreement: Agreement,
  kept: [Service],
  month: YearMonth,
) -> Standing {
  claim if succeeds {
    result.agreement == agreement and result.shows(fee_due(account.catalog, agreement, month), kept)
  }

  commitment = account.commitment(agreement)
  Standing {
    agreement,
    months_left: terms.months_left(commitment.months, agreement.since, month),
    owed: if is_kept(agreement, kept) { none } else { commitment.exit_fee(agreement.since, month) },
  }
}

fn gift_standing(
  account: Account,
  agreement: Agreement,
  kept: [Service],
  month: YearMonth,
) -> Standing {
  claim result.agreement == agreement
    and result.shows(repayment_due(account.catalog, agreement, month), kept)

  gift = account.gift(agreement)
  Standing {
    agreement,
    months_left: terms.months_left(gift.months, agreement.since, month),
    owed: if is_kept(agreement, kept) { none } else { gift.repayment(agreement.since, month) },
  }
}

fn is_kept(agreement: Agreement, kept: [Service]) -> Bool {
  agreement.services.all(id => kept.any(service => service.id == id))
}

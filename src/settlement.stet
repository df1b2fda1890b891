// What becomes of the household's commitments and welcome gifts when services end or switch plans.
part proofs/settlement

import time { YearMonth }
import ./account { Account }
import ./billing { price_over, prices_due }
import ./catalog { Catalog }
import ./household { Agreement, Household, Service, are_distinct_agreements, have_likes_in }
import ./money { Amount }
import ./terms { Commitment }

// Agreements whose terms are already over are left out.
pub data Settlement { commitments: List<Standing>, gifts: List<Standing>, total: Amount }

// `owed` is none if the agreement goes on, because all of its services do, on plans that it allows.
pub data Standing { agreement: Agreement, months_left: Int, owed: Amount? }

// What the catalog's terms say of an agreement in some month: how long it still runs, what breaking
// it then costs, and which switches don't break it. An account has no agreement whose terms are
// missing.
pub spec data Due { months_left: Int, cents: Int, allows: [Text] }

pub spec fn fee_due(
  account: Account,
  agreement: Agreement,
  kept: [Service],
  month: YearMonth,
) -> Due {
  commitment = account.catalog.commitments.first_where(
    commitment => commitment.id == agreement.terms
  ) else return Due { months_left: 0, cents: 0, allows: [] }
  months_left = terms.months_left(commitment.months, agreement.since, month)
  prices = leaving_prices_due(account, agreement, commitment, kept, months_left)
  Due {
    months_left,
    cents: commitment.cost_to_leave(months_left, prices),
    allows: commitment.allows,
  }
}

// The cents that the old bills charge in the term's last `left` months, before any bundle, for
// those of the agreement's services that leave.
pub spec fn leaving_prices_due(
  account: Account,
  agreement: Agreement,
  commitment: Commitment,
  kept: [Service],
  left: Int,
) -> Int {
  home = account.household
  home.services.sum(service => {
    end = service.since.months_until(agreement.since) + commitment.months
    if agreement.services.has(service.id) and leaves(service.id, commitment.allows, home, kept) {
      prices_due(account, service, home.services, end - left, end)
    } else {
      0
    }
  })
}

pub spec fn repayment_due(offers: Catalog, agreement: Agreement, month: YearMonth) -> Due {
  gift = offers.gifts.first_where(gift => gift.id == agreement.terms)
    else return Due { months_left: 0, cents: 0, allows: [] }
  months_left = terms.months_left(gift.months, agreement.since, month)
  Due { months_left, cents: gift.cost_to_leave(months_left), allows: gift.allows }
}

// The service is gone, or is on neither the plan that it had nor one that's allowed.
pub spec fn leaves(id: Text, allows: [Text], home: Household, kept: [Service]) -> Bool {
  every service in kept {
    service.id != id or not (home.has_on_plan(id, service.plan) or allows.has(service.plan))
  }
}

pub spec fn is_broken(
  agreement: Agreement,
  allows: [Text],
  home: Household,
  kept: [Service],
) -> Bool {
  any id in agreement.services { leaves(id, allows, home, kept) }
}

internal spec fn Standing.shows(self, due: Due, home: Household, kept: [Service]) -> Bool {
  @months_left == due.months_left
    and (@owed is not none) == is_broken(@agreement, due.allows, home, kept)
    and if @owed is some(owed) { owed.units == due.cents }
}

pub spec fn cents_owed(
  agreements: [Agreement],
  home: Household,
  kept: [Service],
  due: fn(Agreement) -> Due,
) -> Int {
  agreements.sum(agreement => if is_broken(agreement, due(agreement).allows, home, kept) {
    due(agreement).cents
  } else {
    0
  })
}

// Each agreement that's still running is listed once, with what's due on it.
pub spec fn are_listed(
  standings: [Standing],
  agreements: [Agreement],
  home: Household,
  kept: [Service],
  due: fn(Agreement) -> Due,
) -> Bool {
  standings.map(standing => standing.agreement)
      == agreements.filter(agreement => due(agreement).months_left > 0)
    and every standing in standings { standing.shows(due(standing.agreement), home, kept) }
}

// The total is taken over the household's own agreements, so none can be left out of it.
pub spec fn is_settled(
  settlement: Settlement,
  account: Account,
  kept: [Service],
  month: YearMonth,
) -> Bool {
  opaque

  offers = account.catalog
  home = account.household
  are_listed(
    settlement.commitments,
    home.commitments,
    home,
    kept,
    each => fee_due(account, each, kept, month),
  )
    and are_listed(
      settlement.gifts,
      home.gifts,
      home,
      kept,
      each => repayment_due(offers, each, month),
    )
    and settlement.total.units
      == cents_owed(home.commitments, home, kept, each => fee_due(account, each, kept, month))
        + cents_owed(home.gifts, home, kept, each => repayment_due(offers, each, month))
}

pub spec fn stays_within_gifts(settlement: Settlement, account: Account) -> Bool {
  opaque

  every standing in settlement.gifts {
    if standing.owed is some(owed) {
      any gift in account.catalog.gifts {
        gift.id == standing.agreement.terms and owed <= gift.value
      }
    }
  }
}

// The most that one of an agreement's services could cost in a month, or 0 if it stays as it is or
// its switch is allowed.
pub spec fn most_given_up(
  account: Account,
  service: Service,
  allows: [Text],
  kept: [Service],
) -> Int {
  if kept.has(service) or kept.any(each => each.id == service.id and allows.has(each.plan)) {
    return 0
  }

  plan = account.listed_plan(service) else return 0
  if plan.intro is some(intro) {
    max(intro.price.units, plan.price.units)
  } else {
    plan.price.units
  }
}

// The cents go past `fee` and `per_month` by no more than the percentage of what's given up.
pub spec fn is_only_for_leavers(
  cents: Int,
  account: Account,
  agreement: Agreement,
  commitment: Commitment,
  kept: [Service],
  left: Int,
) -> Bool {
  given_up = account.household.services.sum(service => if agreement.services.has(service.id) {
    most_given_up(account, service, commitment.allows, kept) * left
  } else {
    0
  })

  cents
    <= commitment.fee.units
      + commitment.per_month.units * left
      + given_up * commitment.percent.units / 100_00
}

pub spec fn spares_what_stays(settlement: Settlement, account: Account, kept: [Service]) -> Bool {
  opaque

  every standing in settlement.commitments {
    if standing.owed is some(owed) {
      any commitment in account.catalog.commitments {
        commitment.id == standing.agreement.terms
          and is_only_for_leavers(
            owed.units, account, standing.agreement, commitment, kept, standing.months_left,
          )
      }
    }
  }
}

pub spec fn charges_nothing_twice(settlement: Settlement) -> Bool {
  opaque

  are_distinct_agreements(settlement.commitments.map(standing => standing.agreement))
    and are_distinct_agreements(settlement.gifts.map(standing => standing.agreement))
}

// The total is no larger, and nor is the repayment of any one gift.
internal spec fn Settlement.costs_no_more_than(self, other: Settlement) -> Bool {
  opaque

  @total <= other.total and every standing in @gifts {
    other.gifts.any(
      each => each.agreement == standing.agreement and (standing.owed else 0) <= (each.owed else 0)
    )
  }
}

// Settles the agreements if only the `kept` services are billed from `month` on, on those plans.
pub fn settle(account: Account, kept: [Service], month: YearMonth) -> Settlement {
  claim if succeeds { is_settled(result, account, kept, month) }
  claim if succeeds { stays_within_gifts(result, account) }
  claim if succeeds { spares_what_stays(result, account, kept) }
  claim if succeeds { charges_nothing_twice(result) }

  home = account.household
  all_commitments = home.commitments.map(each => commitment_standing(account, each, kept, month))
  all_gifts = home.gifts.map(each => gift_standing(account, each, kept, month))

  // Leaving out the agreements whose terms are over takes nothing off the total.
  proof finished_terms_owe_nothing(
    all_commitments,
    home.commitments,
    home,
    kept,
    each => fee_due(account, each, kept, month),
  )
  proof finished_terms_owe_nothing(
    all_gifts,
    home.gifts,
    home,
    kept,
    each => repayment_due(account.catalog, each, month),
  )

  // Nor can it list one twice. The prover takes over a minute to see that by itself.
  proof running_ones_are_distinct(home.commitments, each => fee_due(account, each, kept, month))
  proof running_ones_are_distinct(home.gifts, each => repayment_due(account.catalog, each, month))

  proof fees_are_only_for_leavers(account, kept, month)

  commitments = all_commitments.filter(standing => standing.months_left > 0)
  gifts = all_gifts.filter(standing => standing.months_left > 0)
  total = money.total((commitments + gifts).map(standing => standing.owed else 0))
  Settlement { commitments, gifts, total }
}

fn commitment_standing(
  account: Account,
  agreement: Agreement,
  kept: [Service],
  month: YearMonth,
) -> Standing {
  claim if succeeds {
    result.agreement == agreement
      and result.shows(fee_due(account, agreement, kept, month), account.household, kept)
  }

  commitment = account.commitment(agreement)
  months_left = terms.months_left(commitment.months, agreement.since, month)
  if is_kept(agreement, commitment.allows, account.household, kept) {
    return Standing { agreement, months_left, owed: none }
  }

  // Pricing the services takes time, so it's only done for a percentage that's still owed.
  prices: i128 = if commitment.percent > 0 and months_left > 0 {
    leaving_prices(account, agreement, commitment, kept, months_left)
  } else {
    0
  }

  Standing { agreement, months_left, owed: commitment.exit_fee(agreement.since, month, prices) }
}

// Each month counts at its own price. If the first one's stood for them all, the fee would jump
// when an introductory price ran out, and waiting would raise it.
fn leaving_prices(
  account: Account,
  agreement: Agreement,
  commitment: Commitment,
  kept: [Service],
  left: Size,
) -> i128 {
  claim result == leaving_prices_due(account, agreement, commitment, kept, left)

  home = account.household
  var cents: i128 = 0
  for service in home.services {
    if agreement.services.has(service.id) and not stays(service.id, commitment.allows, home, kept) {
      end = service.since.months_until(agreement.since) + commitment.months
      cents += price_over(account, service, home.services, end - left, end)
    }
  }

  cents
}

fn gift_standing(
  account: Account,
  agreement: Agreement,
  kept: [Service],
  month: YearMonth,
) -> Standing {
  claim result.agreement == agreement
    and result.shows(repayment_due(account.catalog, agreement, month), account.household, kept)

  gift = account.gift(agreement)
  goes_on = is_kept(agreement, gift.allows, account.household, kept)
  Standing {
    agreement,
    months_left: terms.months_left(gift.months, agreement.since, month),
    owed: if goes_on { none } else { gift.repayment(agreement.since, month) },
  }
}

fn is_kept(agreement: Agreement, allows: [Text], home: Household, kept: [Service]) -> Bool {
  agreement.services.all(id => stays(id, allows, home, kept))
}

fn stays(id: Text, allows: [Text], home: Household, kept: [Service]) -> Bool {
  kept.any(service => {
    service.id == id and (allows.has(service.plan) or home.service(id)?.plan == service.plan)
  })
}

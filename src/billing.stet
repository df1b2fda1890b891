// One month's bill for a set of services.
part proofs/billing

import time { YearMonth }
import ./account { Account, others }
import ./awards { Award, Line, are_given_once, respects_exclusions }
import ./budget { Budget }
import ./catalog { Bundle }
import ./grouping { regroup }
import ./household { Service, are_distinct_services, meets_all, qualify }
import ./money { Amount }
import ./terms { months_left }

pub data Bill {
  lines: List<Line>,
  free_extras: List<Service>,  // those whose `free_with` is met
  awards: List<Award>,
  total: Amount,
}

pub spec fn qualifies_as_free(account: Account, service: Service, active: [Service]) -> Bool {
  account.listed_plan(service) is some(plan)
    and plan.free_with is some(needs)
    and qualify(active.filter(other => other.id != service.id), needs)
}

// Going from a free extra to a service that qualifies it, at most `steps` times, reaches a service
// that isn't a free extra.
pub spec fn leads_back(account: Account, service: Service, active: [Service], steps: Int) -> Bool {
  decreases steps

  if not qualifies_as_free(account, service, active) { return true }
  steps > 0 and account.listed_plan(service) is some(plan) and any other in active {
    plan.is_free_with(other.plan) and leads_back(account, other, active, steps - 1)
  }
}

// The cents that a service costs `age` months after its first, before any bundle. A term can run
// past the calendar, so not every age has a YearMonth.
pub spec fn price_at_age(account: Account, service: Service, active: [Service], age: Int) -> Int {
  plan = account.listed_plan(service) else return 0
  if qualifies_as_free(account, service, active) { return 0 }
  if plan.intro is some(intro) and age < intro.months { return intro.price.units }

  plan.price.units
}

// The cents that a service costs in a month, before any bundle.
pub spec fn price_due(
  account: Account,
  service: Service,
  active: [Service],
  month: YearMonth,
) -> Int {
  price_at_age(account, service, active, service.since.months_until(month))
}

// The cents that it costs in all of its months from the age `start`, and before the age `end`.
pub spec fn prices_due(
  account: Account,
  service: Service,
  active: [Service],
  start: Int,
  end: Int,
) -> Int {
  range_list(start, end).sum(age => price_at_age(account, service, active, age))
}

// There's a line for each of these services and no other, at the price that's due.
internal spec fn Bill.has_right_lines(
  self,
  account: Account,
  active: [Service],
  month: YearMonth,
) -> Bool {
  @lines.map(line => line.service) == active
    and @free_extras == active.filter(service => qualifies_as_free(account, service, active))
    and every line in @lines {
      line.price.units == price_due(account, line.service, active, month)
    }
}

// Every discount is on offer in this month, and is earned by the bill's own lines.
internal spec fn Bill.has_permitted_awards(self, account: Account, month: YearMonth) -> Bool {
  respects_exclusions(@awards) and are_given_once(@awards) and every award in @awards {
    account.catalog.bundles.has(award.bundle)
      and award.is_earned(@lines)
      and if award.bundle.through is some(last) { month <= last }
  }
}

internal spec fn Bill.adds_up(self) -> Bool {
  @total.units
    == max(0, @lines.sum(line => line.price.units) - @awards.sum(award => award.discount.units))
}

// All that's proved of a bill. It doesn't say that no other grouping would give more.
pub spec fn is_fair(bill: Bill, account: Account, active: [Service], month: YearMonth) -> Bool {
  opaque

  bill.has_right_lines(account, active, month)
    and bill.has_permitted_awards(account, month)
    and bill.adds_up()
    and every extra in bill.free_extras {
      leads_back(account, extra, active, account.catalog.plans.size)
    }
}

// It's the same as the bill before, unless a price differs, or one of that bill's discounts has run
// out by `month`.
internal spec fn Bill.follows(self, before: Bill, month: YearMonth) -> Bool {
  self == before
    or @lines != before.lines
    or before.awards.any(award => award.bundle.through is some(last) and last < month)
}

pub fn bill_for(
  account: Account,
  active: [Service],
  month: YearMonth,
  edit budget: Budget,
) -> Bill {
  proved require are_distinct_services(active)

  claim if succeeds { is_fair(result, account, active, month) }

  lines = lines_for(account, active, month)
  awards =
    regroup(account.catalog.bundles.filter(bundle => is_offered(bundle, month)), lines, edit budget)
  prices = money.total(lines.map(line => line.price))
  discounts = money.total(awards.map(award => award.discount))

  // Bundles that share services can add up to more than their prices, but nobody is paid to stay.
  total = prices - min(discounts, prices)
  free_extras = active.filter(service => is_free(account, service, active))
  proof extras_lead_back(account, active)
  Bill { lines, free_extras, awards, total }
}

// The bill for a later month, or none if the one `before` still stands. No offer begins later, so
// while its prices and discounts last, that one is still the best. Searching again could pick
// another that's worth the same.
pub fn changed_bill(
  before: Bill,
  account: Account,
  active: [Service],
  month: YearMonth,
  edit budget: Budget,
) -> Bill? {
  proved require are_distinct_services(active)
  proved require any start: YearMonth { is_fair(before, account, active, start) }

  claim if succeeds {
    match result {
      some(bill) =>
        is_fair(bill, account, active, month) and bill != before and bill.follows(before, month)
      none => is_fair(before, account, active, month)
    }
  }

  lasts = before.lines == lines_for(account, active, month)
    and before.awards.all(award => is_offered(award.bundle, month))
  if lasts { none } else { bill_for(account, active, month, edit budget) }
}

fn lines_for(account: Account, active: [Service], month: YearMonth) -> List<Line> {
  active.map(service => Line { service, price: price_of(account, service, active, month) })
}

fn price_of(account: Account, service: Service, active: [Service], month: YearMonth) -> Amount {
  claim result.units == price_due(account, service, active, month)

  plan = account.plan(service)
  if is_free(account, service, active) { return 0 }
  if plan.intro is some(intro) and months_left(intro.months, service.since, month) > 0 {
    return intro.price
  }

  plan.price
}

// Adds up a service's prices in cents, from `start` months after its first until just before `end`.
pub fn price_over(
  account: Account,
  service: Service,
  active: [Service],
  start: Int,
  end: Int,
) -> i128 {
  require start <= end

  claim result == prices_due(account, service, active, start, end)

  plan = account.plan(service)
  if is_free(account, service, active) { return 0 }
  intro = plan.intro else return i128(plan.price.units) * (end - start)
  intro_end = intro.months.clamp(start, end)
  proof two_prices_add_up(
    account, service, active, start, end, intro.months, intro.price.units, plan.price.units,
  )
  i128(intro.price.units) * (intro_end - start) + i128(plan.price.units) * (end - intro_end)
}

fn is_free(account: Account, service: Service, active: [Service]) -> Bool {
  claim result == qualifies_as_free(account, service, active)

  account.plan(service).free_with is some(needs) and meets_all(others(service, active), needs)
}

fn is_offered(bundle: Bundle, month: YearMonth) -> Bool {
  if bundle.through is some(last) { month <= last } else { true }
}

// A bundle, or the introductory price of one of these services, ran out with the month before.
pub spec fn is_price_change(account: Account, services: [Service], month: YearMonth) -> Bool {
  services.any(
    service => account.listed_plan(service) is some(plan)
      and plan.intro is some(intro)
      and service.since.months_until(month) == intro.months
  )
    or account.catalog.bundles.any(
      bundle => bundle.through is some(last) and last.months_until(month) == 1
    )
}

// Returns, in order, `from` and each later month in which an introductory price or a bundle has
// just run out. From one of these to the next, any of these services get the same bill.
pub fn price_changes(account: Account, services: [Service], from: YearMonth) -> List<YearMonth> {
  claim result.size > 0 and result[0] == from
  claim every i in 0..result.size {
    every j in 0..i { result[j] < result[i] }
  }

  claim every month: YearMonth {
    if month > from and is_price_change(account, services, month) { result.has(month) }
  }

  intros = services.filter_map(service => {
    service.since.plus_months((try account.plan(service).intro).months)
  })

  bundles = account.catalog.bundles.filter_map(bundle => (try bundle.through).plus_months(1))

  var months = [from] + (intros + bundles).filter(month => month > from).sorted()
  months.dedup()
  months
}

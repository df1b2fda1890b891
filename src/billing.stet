// One month's bill for a set of services.
import time { YearMonth }
import ./account { Account, others }
import ./catalog { Bundle }
import ./grouping { Award, Line, are_given_once, regroup, respects_exclusions }
import ./household { Service, are_distinct, meets_all, qualify }
import ./money { Amount }
import ./terms { months_left }

pub data Bill {
  lines: List<Line>,
  free_extras: List<Service>,  // those whose `free_with` is met
  awards: List<Award>,
  total: Amount,
}

// The bill is for just these services, and has no discount that they don't earn.
pub spec fn is_fair(bill: Bill, account: Account, active: [Service]) -> Bool {
  opaque

  bill.lines.map(line => line.service) == active
    and respects_exclusions(bill.awards)
    and are_given_once(bill.awards)
    and every award in bill.awards {
      account.catalog.bundles.has(award.bundle) and award.is_earned(bill.lines)
    }
}

pub fn bill_for(account: Account, active: [Service], month: YearMonth) -> Bill {
  proved require are_distinct(active)

  claim if succeeds { is_fair(result, account, active) }

  lines = active.map(service => Line { service, price: price_of(account, service, active, month) })
  awards = regroup(account.catalog.bundles.filter(bundle => is_offered(bundle, month)), lines)
  prices = money.total(lines.map(line => line.price))
  discounts = money.total(awards.map(award => award.discount))

  // Bundles that share services can add up to more than their prices, but nobody is paid to stay.
  total = prices - min(discounts, prices)
  free_extras = active.filter(service => is_free(account, service, active))
  Bill { lines, free_extras, awards, total }
}

fn price_of(account: Account, service: Service, active: [Service], month: YearMonth) -> Amount {
  spec listed = account.plan(service)

  // A service is billed at one of its plan's prices, unless other services qualify it to be free.
  claim result == listed.price
    or (listed.intro is some(intro) and result == intro.price)
    or (listed.free_with is some(needs)
      and qualify(active.filter(other => other.id != service.id), needs))

  plan = account.plan(service)
  if is_free(account, service, active) { return 0 }
  if plan.intro is some(intro) and months_left(intro.months, service.since, month) > 0 {
    return intro.price
  }

  plan.price
}

fn is_free(account: Account, service: Service, active: [Service]) -> Bool {
  account.plan(service).free_with is some(needs) and meets_all(others(service, active), needs)
}

fn is_offered(bundle: Bundle, month: YearMonth) -> Bool {
  if bundle.through is some(last) { month <= last } else { true }
}

// Returns, in order, `from` and each later month in which an introductory price or a bundle has
// just run out. From one of these to the next, the same services get the same bill.
pub fn price_changes(account: Account, from: YearMonth) -> List<YearMonth> {
  intros = account.household.services.filter_map(service => {
    service.since.plus_months((try account.plan(service).intro).months)
  })

  bundles = account.catalog.bundles.filter_map(bundle => (try bundle.through).plus_months(1))

  var months = [from] + (intros + bundles).filter(month => month > from).sorted()
  months.dedup()
  months
}

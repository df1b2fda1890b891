// A slow model of a quote, which tries every subset. It calls none of the library's logic. Its sets
// of services are bit masks, and its money is cents.
import time { YearMonth }
import ../catalog { Catalog, Discount, Need, Plan }
import ../changes { Changes }
import ../household { Agreement, Household, Service }
import ../money { Money }
import ../settlement { Settlement, Standing }

// The month in which the changes happen. Months are counted from January of year 0.
pub const change_month = 2027 * 12

pub data World { offers: Catalog, home: Household }

pub fn number(month: YearMonth) -> Int { month.year * 12 + month.month - 1 }
pub fn month_at(count: Int) -> YearMonth { YearMonth { year: count / 12, month: count % 12 + 1 } }

pub fn World.everyone(self) -> Int { (1 << @home.services.size) - 1 }

pub fn World.members(self, set: Int) -> List<Int> {
  List.filled_by(@home.services.size, at => at).filter(at => (set & (1 << at)) != 0)
}

fn subsets(set: Int) -> List<Int> {
  List.filled_by(set + 1, subset => subset).filter(subset => (subset | set) == set)
}

pub fn without(set: Int, member: Int) -> Int { set & ~(1 << member) }

pub fn World.plan(self, at: Int) -> Plan {
  @offers.plans.filter(plan => plan.id == @home.services[at].plan)[0]
}

pub fn World.satisfies(self, set: Int, needs: [Need]) -> Bool {
  needs.all(
    need => @members(set).count(at => need.plans.has(@home.services[at].plan)) >= need.count
  )
}

// The largest set in which every service has what it requires.
pub fn World.survivors(self, left: Int) -> Int {
  subsets(left)
      .last_where(set => @members(set).all(at => @satisfies(without(set, at), @plan(at).requires)))
    else panic("the empty set requires nothing")
}

// The plans that following `free_with` leads back to. No circle is longer than the list of plans.
pub fn World.plans_in_circles(self) -> List<Text> {
  @offers.plans.map(plan => plan.id).filter(start => {
    var reached = List<Text>()
    for _ in @offers.plans {
      for plan in @offers.plans {
        if (plan.id == start or reached.has(plan.id)) and plan.free_with is some(needs) {
          for need in needs { reached += need.plans }
        }
      }
    }

    reached.has(start)
  })
}

fn World.price(self, at: Int, active: Int, month: Int) -> Int {
  plan = @plan(at)
  if plan.free_with is some(needs) and @satisfies(without(active, at), needs) { return 0 }
  if plan.intro is some(intro) and month < number(@home.services[at].since) + intro.months {
    return intro.price.units
  }

  plan.price.units
}

// What a discount takes off services that cost `price` cents together.
pub fn cents_off(discount: Discount, price: Int) -> Int {
  match discount {
    :amount(amount) => min(amount.units, price)
    :percent(percent) => price * percent.units / 10_000
  }
}

// Tries every way to support the bundles after those in `given`, which has a set for each.
pub fn World.best_discount(self, active: Int, month: Int, given: [Int]) -> Int {
  bundle = @offers.bundles.get(given.size) else return 0
  var best = @best_discount(active, month, given + [0]), free = active
  if bundle.through is some(last) and number(last) < month { return best }

  for at, used in given {
    earlier = @offers.bundles[at]
    if earlier.excludes.has(bundle.id) or bundle.excludes.has(earlier.id) { free &= ~used }
  }

  for group in subsets(free).filter(set => @satisfies(set, bundle.needs)) {
    if @members(group).any(at => @satisfies(without(group, at), bundle.needs)) { continue }
    price = @members(group).sum(at => @price(at, active, month))
    discount = cents_off(bundle.discount, price)
    best = max(best, discount + @best_discount(active, month, given + [group]))
  }

  best
}

pub fn World.bill(self, active: Int, month: Int) -> Int {
  max(0, @members(active).sum(at => @price(at, active, month)) - @best_discount(active, month, []))
}

// Returns none if the term is over. `charge` is given the months that are left of it, and the
// services that leave.
fn World.standing(
  self,
  agreement: Agreement,
  term: Int,
  allows: [Text],
  kept: [Service],
  charge: fn(Int, [Int]) -> Int,
) -> Standing? {
  months_left = number(agreement.since) + term - change_month
  if months_left <= 0 { return none }

  leaving = @members(@everyone()).filter(at => {
    before = @home.services[at]
    if not agreement.services.has(before.id) { return false }
    after = kept.first_where(service => service.id == before.id) else return true
    after.plan != before.plan and not allows.has(after.plan)
  })

  Standing {
    agreement,
    months_left,
    owed: if leaving != [] { Money.units(charge(months_left, leaving)) } else { none },
  }
}

// The terms of the agreements that are listed more than once.
pub fn repeated_terms(agreements: [Agreement]) -> List<Text> {
  repeated = agreements.filter(
    a => 1 < agreements.count(b => {
      (a.terms, a.since) == (b.terms, b.since) and Set.of(a.services) == Set.of(b.services)
    })
  )

  repeated.map(agreement => agreement.terms)
}

pub fn World.settlement(self, kept: [Service]) -> Settlement {
  commitments = @home.commitments.filter_map(agreement => {
    commitment = @offers.commitments.filter(offer => offer.id == agreement.terms)[0]
    @standing(agreement, commitment.months, commitment.allows, kept, (left, leaving) => {
      var prices = 0
      for month in change_month..change_month + left {
        prices += leaving.sum(at => @price(at, @everyone(), month))
      }

      share = prices * commitment.percent.units / 10_000
      fee = commitment.fee.units + commitment.per_month.units * left + share
      min(fee, commitment.cap?.units else fee)
    })
  })

  gifts = @home.gifts.filter_map(agreement => {
    gift = @offers.gifts.filter(offer => offer.id == agreement.terms)[0]
    @standing(
      agreement,
      gift.months,
      gift.allows,
      kept,
      (left, _) => gift.value.units * left / gift.months,
    )
  })

  total = Money.units((commitments + gifts).sum(standing => standing.owed?.units else 0))
  Settlement { commitments, gifts, total }
}

// The household with all of the changes made, before any loss is followed.
pub fn World.after(self, changes: Changes) -> World {
  var services = @home.services.filter(service => not changes.drop.has(service.id))
  for choice in changes.switch {
    for edit service in services {
      if service.id == choice.service { service.plan = choice.plan }
    }
  }

  for choice in changes.add.sorted_by(each => each.service[..]) {
    services.push_unique(Service {
      id: choice.service,
      plan: choice.plan,
      since: month_at(change_month),
    })
  }

  World { offers: @offers, home: Household { services } }
}

// The services and plans that a refusal may name, or "" if there's no change.
pub fn World.faults(self, changes: Changes) -> List<Text> {
  if changes == Changes {} { return [""] }

  ids = @home.services.map(service => service.id)
  choices = changes.switch + changes.add
  var faults = changes.drop.filter(id => not ids.has(id))
  for choice in choices {
    if not @offers.plans.any(plan => plan.id == choice.plan) { faults.push(choice.plan) }
    if Set.of(choices.filter(each => each.service == choice.service)).size > 1 {
      faults.push(choice.service)
    }
  }

  for choice in changes.switch {
    can_switch = @home.services.any(each => each.id == choice.service and each.plan != choice.plan)
    if not can_switch or changes.drop.has(choice.service) { faults.push(choice.service) }
  }

  faults += changes.add.map(choice => choice.service).filter(id => ids.has(id))
  if faults != [] { return faults }

  after = @after(changes)
  lost = after.members(after.everyone() - after.survivors(after.everyone()))
  lost.map(at => after.home.services[at].id).filter(id => choices.any(each => each.service == id))
}

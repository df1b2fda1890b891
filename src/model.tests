// Compares quotes with a slow model that tries every subset, on small random accounts. The model
// calls none of the library's logic. Its sets of services are bit masks, and its money is cents.
import random { Rng }
import time { YearMonth }
import ../unbundle { quote, quote_changes }
import ./account { Account, RepeatedAgreement, Unsupported }
import ./billing { Bill, bill_for }
import ./budget { Budget, TooManyBundles, steps_per_effort }
import ./catalog { BadId, Bundle, Catalog, FreeCircle, Intro, Need, Plan, RepeatedNeed }
import ./changes { BadChange, Changes, Choice }
import ./helpers { household_on }
import ./household { Agreement, Household, Service }
import ./money { Money, Percent }
import ./quoting { Quote }
import ./settlement { Settlement, Standing }
import ./terms { Commitment, Gift }

const cancel_month = 2027 * 12  // Months are counted from January of year 0.
const months_shown = 8          // Every drawn price and bundle has run out by the last of these.
const far_future = 5_000        // At a cent a month, this repays the largest drawn loss.
const plan_count = 3
const bundle_count = 5
const terms_count = 3  // Commitments and gifts have the same ids, so that a mix-up goes unrefused.

pub data World { offers: Catalog, home: Household }

fn number(month: YearMonth) -> Int { month.year * 12 + month.month - 1 }
fn month_at(count: Int) -> YearMonth { YearMonth { year: count / 12, month: count % 12 + 1 } }

fn World.everyone(self) -> Int { (1 << @home.services.size) - 1 }

fn World.members(self, set: Int) -> List<Int> {
  List.filled_by(@home.services.size, at => at).filter(at => (set & (1 << at)) != 0)
}

fn subsets(set: Int) -> List<Int> {
  List.filled_by(set + 1, subset => subset).filter(subset => (subset | set) == set)
}

fn without(set: Int, member: Int) -> Int { set & ~(1 << member) }

fn World.plan(self, at: Int) -> Plan {
  @offers.plans.filter(plan => plan.id == @home.services[at].plan)[0]
}

fn World.satisfies(self, set: Int, needs: [Need]) -> Bool {
  needs.all(
    need => @members(set).count(at => need.plans.has(@home.services[at].plan)) >= need.count
  )
}

// The largest set in which every service has what it requires.
fn World.survivors(self, left: Int) -> Int {
  subsets(left)
      .last_where(set => @members(set).all(at => @satisfies(without(set, at), @plan(at).requires)))
    else panic("the empty set requires nothing")
}

// The plans that following `free_with` leads back to. No circle is longer than the list of plans.
fn World.plans_in_circles(self) -> List<Text> {
  @offers.plans.map(plan => plan.id).filter(start => {
    var reached = List<Text>()
    for _ in @offers.plans {
      for plan in @offers.plans {
        if (plan.id == start or reached.has(plan.id)) and plan.free_with is some(needs) {
          for need in needs { reached += need.plans }
        }
      }
    }

    reached.has(start)
  })
}

fn World.price(self, at: Int, active: Int, month: Int) -> Int {
  plan = @plan(at)
  if plan.free_with is some(needs) and @satisfies(without(active, at), needs) { return 0 }
  if plan.intro is some(intro) and month < number(@home.services[at].since) + intro.months {
    return intro.price.units
  }

  plan.price.units
}

// Tries every way to support the bundles after those in `given`, which has a set for each.
fn World.best_discount(self, active: Int, month: Int, given: [Int]) -> Int {
  bundle = @offers.bundles.get(given.size) else return 0
  var best = @best_discount(active, month, given + [0]), free = active
  if bundle.through is some(last) and number(last) < month { return best }

  for at, used in given {
    earlier = @offers.bundles[at]
    if earlier.excludes.has(bundle.id) or bundle.excludes.has(earlier.id) { free &= ~used }
  }

  for group in subsets(free).filter(set => @satisfies(set, bundle.needs)) {
    if @members(group).any(at => @satisfies(without(group, at), bundle.needs)) { continue }
    price = @members(group).sum(at => @price(at, active, month))
    discount = match bundle.discount {
      :amount(amount) => min(amount.units, price)
      :percent(percent) => price * percent.units / 10_000
    }

    best = max(best, discount + @best_discount(active, month, given + [group]))
  }

  best
}

fn World.bill(self, active: Int, month: Int) -> Int {
  max(0, @members(active).sum(at => @price(at, active, month)) - @best_discount(active, month, []))
}

// Returns none if the term is over. `charge` is given the months that are left of it, and the
// services that leave.
fn World.standing(
  self,
  agreement: Agreement,
  term: Int,
  allows: [Text],
  kept: [Service],
  charge: fn(Int, [Int]) -> Int,
) -> Standing? {
  months_left = number(agreement.since) + term - cancel_month
  if months_left <= 0 { return none }

  leaving = @members(@everyone()).filter(at => {
    before = @home.services[at]
    if not agreement.services.has(before.id) { return false }
    after = kept.first_where(service => service.id == before.id) else return true
    after.plan != before.plan and not allows.has(after.plan)
  })

  Standing {
    agreement,
    months_left,
    owed: if leaving != [] { Money.units(charge(months_left, leaving)) } else { none },
  }
}

// The terms of the agreements that are listed more than once.
fn repeated_terms(agreements: [Agreement]) -> List<Text> {
  repeated = agreements.filter(
    a => 1 < agreements.count(b => {
      (a.terms, a.since) == (b.terms, b.since) and Set.of(a.services) == Set.of(b.services)
    })
  )

  repeated.map(agreement => agreement.terms)
}

fn World.settlement(self, kept: [Service]) -> Settlement {
  commitments = @home.commitments.filter_map(agreement => {
    commitment = @offers.commitments.filter(offer => offer.id == agreement.terms)[0]
    @standing(agreement, commitment.months, commitment.allows, kept, (left, leaving) => {
      var prices = 0
      for month in cancel_month..cancel_month + left {
        prices += leaving.sum(at => @price(at, @everyone(), month))
      }

      share = prices * commitment.percent.units / 10_000
      fee = commitment.fee.units + commitment.per_month.units * left + share
      min(fee, commitment.cap?.units else fee)
    })
  })

  gifts = @home.gifts.filter_map(agreement => {
    gift = @offers.gifts.filter(offer => offer.id == agreement.terms)[0]
    @standing(
      agreement,
      gift.months,
      gift.allows,
      kept,
      (left, _) => gift.value.units * left / gift.months,
    )
  })

  total = Money.units((commitments + gifts).sum(standing => standing.owed?.units else 0))
  Settlement { commitments, gifts, total }
}

// The household with all of the changes made, before any loss is followed.
fn World.after(self, changes: Changes) -> World {
  var services = @home.services.filter(service => not changes.drop.has(service.id))
  for choice in changes.switch {
    for edit service in services {
      if service.id == choice.service { service.plan = choice.plan }
    }
  }

  for choice in changes.add.sorted_by(each => each.service[..]) {
    services.push_unique(Service {
      id: choice.service,
      plan: choice.plan,
      since: month_at(cancel_month),
    })
  }

  World { offers: @offers, home: Household { services } }
}

// The services and plans that a refusal may name, or "" if there's no change.
fn World.faults(self, changes: Changes) -> List<Text> {
  if changes == Changes {} { return [""] }

  ids = @home.services.map(service => service.id)
  choices = changes.switch + changes.add
  var faults = changes.drop.filter(id => not ids.has(id))
  for choice in choices {
    if not @offers.plans.any(plan => plan.id == choice.plan) { faults.push(choice.plan) }
    if Set.of(choices.filter(each => each.service == choice.service)).size > 1 {
      faults.push(choice.service)
    }
  }

  for choice in changes.switch {
    can_switch = @home.services.any(each => each.id == choice.service and each.plan != choice.plan)
    if not can_switch or changes.drop.has(choice.service) { faults.push(choice.service) }
  }

  faults += changes.add.map(choice => choice.service).filter(id => ids.has(id))
  if faults != [] { return faults }

  after = @after(changes)
  lost = after.members(after.everyone() - after.survivors(after.everyone()))
  lost.map(at => after.home.services[at].id).filter(id => choices.any(each => each.service == id))
}

fn draw_money(edit rng: Rng, below: Int = 40) -> Money { Money.units(rng.below(below)) }
fn draw_start(edit rng: Rng) -> YearMonth { month_at(cancel_month - rng.below(4)) }
fn draw_term(edit rng: Rng) -> Int { 1 + rng.below(6) }

fn draw_ids(edit rng: Rng, prefix: Str, below: Int) -> List<Text> {
  List.filled_by(1 + rng.below(2), _ => "{prefix}{rng.below(below)}")
}

fn draw_need(edit rng: Rng, below: Int) -> Need {
  Need { plans: draw_ids(edit rng, "p", below), count: 1 + rng.below(4) / 3 }
}

// Needs with the same plans are refused, so this keeps the one of them that asks for the most.
fn merged(needs: [Need]) -> List<Need> {
  var kept = List<Need>()
  for need in needs.sorted_by(each => -each.count) {
    if kept.all(each => Set.of(each.plans) != Set.of(need.plans)) { kept.push(need) }
  }

  kept
}

fn draw_needs(edit rng: Rng, below: Int = plan_count) -> List<Need> {
  most = if rng.below(4) == 0 { 5 } else { 2 }  // Long lists are seldom met, so they're kept rare.
  merged(List.filled_by(1 + rng.below(most), _ => draw_need(edit rng, below)))
}

fn draw_plan(edit rng: Rng, at: Int) -> Plan {
  var plan = Plan { id: "p{at}", price: draw_money(edit rng), setup: draw_money(edit rng) }
  if rng.below(2) == 0 {
    plan.intro = Intro { price: draw_money(edit rng), months: draw_term(edit rng) }
  }

  if rng.below(3) == 0 { plan.requires = draw_needs(edit rng) }

  // Most extras are free with earlier plans only, so that few catalogs are refused for a circle.
  if rng.below(12) == 0 {
    plan.free_with = draw_needs(edit rng)
  } else if at > 0 and rng.below(3) == 0 {
    plan.free_with = draw_needs(edit rng, below: at)
  }

  plan
}

fn draw_bundle(edit rng: Rng, id: Str) -> Bundle {
  var bundle = Bundle {
    id,
    needs: draw_needs(edit rng),
    discount: :amount(draw_money(edit rng, 25)),
  }

  if rng.below(2) == 0 { bundle.discount = :percent(Percent.units(rng.below(100_01))) }
  if rng.below(4) != 0 { bundle.excludes = draw_ids(edit rng, "b", bundle_count) }
  if rng.below(3) == 0 { bundle.through = month_at(cancel_month - 1 + rng.below(6)) }
  bundle
}

fn draw_commitment(edit rng: Rng, id: Str) -> Commitment {
  Commitment {
    id,
    months: draw_term(edit rng),
    fee: draw_money(edit rng),
    per_month: draw_money(edit rng),
    percent: if rng.below(3) == 0 { 0 } else { Percent.units(rng.below(100_01)) },
    cap: if rng.below(2) == 0 { draw_money(edit rng, 100) } else { none },
  }
}

fn draw_gift(edit rng: Rng, id: Str) -> Gift {
  Gift { id, value: draw_money(edit rng, 200), months: draw_term(edit rng) }
}

fn draw_agreements(edit rng: Rng, service_count: Int) -> List<Agreement> {
  List.filled_by(rng.below(4), _ => Agreement {
    terms: "t{rng.below(terms_count)}",
    since: draw_start(edit rng),
    services: draw_ids(edit rng, "s", service_count),
  })
}

pub fn draw_world(edit rng: Rng) -> World {
  var offers = Catalog {
    plans: List.filled_by(plan_count, at => draw_plan(edit rng, at)),
    bundles: List.filled_by(bundle_count, at => draw_bundle(edit rng, "b{at}")),
    commitments: List.filled_by(terms_count, at => draw_commitment(edit rng, "t{at}")),
    gifts: List.filled_by(terms_count, at => draw_gift(edit rng, "t{at}")),
  }

  plans = offers.plans.map(plan => plan.id)
  for edit commitment in offers.commitments {
    commitment.allows = plans.filter(_ => rng.below(2) == 0)
  }

  for edit gift in offers.gifts { gift.allows = plans.filter(_ => rng.below(2) == 0) }
  rng.shuffle(edit offers.commitments)
  rng.shuffle(edit offers.gifts)

  size = 2 + rng.below(5)
  home = Household {
    services: List.filled_by(size, at => Service {
      id: "s{at}",
      plan: "p{rng.below(plan_count)}",
      since: draw_start(edit rng),
    }),
    commitments: draw_agreements(edit rng, size),
    gifts: draw_agreements(edit rng, size),
  }

  World { offers, home }
}

pub fn draw_accepted_world(edit rng: Rng) -> World {
  loop {
    world = draw_world(edit rng)
    if world.plans_in_circles() == []
        and repeated_terms(world.home.commitments) + repeated_terms(world.home.gifts) == []
        and world.survivors(world.everyone()) == world.everyone() {
      return world
    }
  }
}

// Most are sound. The added ids sort both before and after the household's.
pub fn draw_changes(edit rng: Rng, world: World) -> Changes {
  var changes = Changes {}
  for service in world.home.services {
    others = world.offers.plans.filter(plan => plan.id != service.plan)
    match rng.below(4) {
      0 => changes.drop.push(service.id)
      1 => changes.switch.push(Choice {
        service: service.id,
        plan: others[rng.below(others.size)].id,
      })
      else => {}
    }
  }

  for id in ["z", "a"] {
    if rng.below(3) == 0 {
      changes.add.push(Choice { service: id, plan: "p{rng.below(plan_count)}" })
    }
  }

  // These can repeat or contradict the others, or name something that doesn't exist.
  while rng.below(4) == 0 {
    choice = Choice {
      service: ["s0", "s1", "a"][rng.below(3)],
      plan: "p{rng.below(plan_count + 1)}",
    }

    match rng.below(3) {
      0 => changes.drop.push(choice.service)
      1 => changes.switch.push(choice)
      else => changes.add.push(choice)
    }
  }

  changes
}

// `after` has the services as they were asked for.
fn expect_matches(answer: Quote, world: World, after: World) {
  kept = after.survivors(after.everyone())
  expect answer.kept == after.members(kept).map(at => after.home.services[at])
  expect answer.stranded.map(each => each.service.id).sorted()
    == after.members(after.everyone() - kept).map(at => after.home.services[at].id).sorted()
  expect answer.stranded.all(each => {
    at = after.home.services.find(each.service) else return false
    after.plan(at).requires.has(each.unmet) and not after.satisfies(kept, [each.unmet])
  })

  settled = world.settlement(answer.kept)
  expect answer.settlement == settled

  fresh = after.members(kept).filter(at => not world.home.services.has(after.home.services[at]))
  fees = Money.units(fresh.sum(at => after.plan(at).setup.units))
  expect answer.setups.map(each => (each.service, each.fee))
    == fresh.map(at => (after.home.services[at], after.plan(at).setup))
  expect answer.setup_fees == fees

  var saved = -settled.total.units - fees.units, saving = 0, first_ahead = 0
  for passed in 0..far_future {
    if passed < months_shown {
      row = answer.months[passed]
      old_bill = world.bill(world.everyone(), cancel_month + passed)
      new_bill = after.bill(kept, cancel_month + passed)
      saving = old_bill - new_bill
      expect number(row.month) == cancel_month + passed
      expect (row.old_bill.units, row.new_bill.units) == (old_bill, new_bill)
      expect row.exit_charges == if passed == 0 { settled.total } else { 0 }
      expect row.setup_fees == if passed == 0 { fees } else { 0 }
      expect row.total_saved.units == saved + saving
    }

    saved += saving
    if saved <= 0 { first_ahead = passed + 1 }
  }

  expect answer.saves_from
    == if saved > 0 { some(month_at(cancel_month + first_ahead)) } else { none }
}

test "a quote matches the model, in any order and with any effort" (seed: u64) {
  var rng = random.new(seed)
  world = draw_world(edit rng)
  if not world.plans_in_circles().is_empty() {
    expect Account(world.offers, world.home) fails FreeCircle { .. }
    return
  }

  if repeated_terms(world.home.commitments) + repeated_terms(world.home.gifts) != [] {
    expect Account(world.offers, world.home) fails RepeatedAgreement { .. }
    return
  }

  if world.survivors(world.everyone()) != world.everyone() {
    expect Account(world.offers, world.home) fails Unsupported { .. }
    return
  }

  var ids = List.filled_by(1 + rng.below(3), _ => "s{rng.below(world.home.services.size)}")
  account = Account(world.offers, world.home)
  answer = quote(account, ids, month_at(cancel_month), months_shown)
  rng.shuffle(edit ids)
  expect quote(account, ids, month_at(cancel_month), months_shown) == answer
  expect quote(account, ids, month_at(cancel_month), months_shown, 1 + rng.below(1000)) == answer
  expect_matches(answer, world, world.after(Changes { drop: ids }))
}

test "switches and additions match the model, or are refused, in any order" (seed: u64) {
  var rng = random.new(seed)
  world = draw_accepted_world(edit rng)
  account = Account(world.offers, world.home)
  var changes = draw_changes(edit rng, world)
  outcome = quote_or_refusal(account, changes)
  rng.shuffle(edit changes.drop)
  rng.shuffle(edit changes.switch)
  rng.shuffle(edit changes.add)
  expect quote_or_refusal(account, changes) == outcome

  match outcome {
    :refused(name) => expect world.faults(changes).has(name)
    :quoted(answer) => {
      expect world.faults(changes) == []
      expect answer.dropped == world.home.services.filter(each => changes.drop.has(each.id))
      expect_matches(answer, world, world.after(changes))
    }
  }
}

test "waiting a month never raises what's owed on any commitment" (seed: u64) {
  var rng = random.new(seed)
  world = draw_accepted_world(edit rng)
  account = Account(world.offers, world.home)
  ids = draw_ids(edit rng, "s", world.home.services.size)
  settlements = List.filled_by(months_shown, passed => {
    quote(account, ids, month_at(cancel_month + passed), 1).settlement
  })

  for agreement in world.home.commitments {
    owed = settlements.map(settlement => {
      settlement.commitments
        .filter(each => each.agreement == agreement)
        .sum(each => each.owed else 0)
    })

    expect owed.reversed().is_sorted()
  }
}

type Reply = quoted(Quote) | refused(Text)

// A refusal is given by the service or the plan that it names.
fn quote_or_refusal(account: Account, changes: Changes) -> Reply {
  answer = quote_changes(account, changes, month_at(cancel_month), months_shown) catch e {
    return match e {
      BadId(:unknown(_, id)) => :refused(id)
      BadChange(:no_change) => :refused("")
      BadChange(:same_plan(id, _) | :unmet_need(id, _)) => :refused(id)
      BadChange(:dropped_and_switched(id) | :two_plans(id) | :id_taken(id)) => :refused(id)
      else => panic("the dates and the amounts are sound, and there are few bundles")
    }
  }

  :quoted(answer)
}

test "a catalog is refused just when free_with has a circle, and a plan in it is named" (
  seed: u64,
) {
  var rng = random.new(seed)
  plans = List.filled_by(8, at => Plan {
    id: "p{at}",
    price: 1,
    requires: draw_needs(edit rng, below: 8),
    free_with: if rng.below(3) == 0 { draw_needs(edit rng, below: 8) } else { none },
  })

  world = World { offers: Catalog { plans }, home: household_on([]) }
  _ = Account(world.offers, world.home) catch FreeCircle { plan } {
    expect world.plans_in_circles().has(plan)
    return
  }

  expect world.plans_in_circles().is_empty()
}

test "a catalog is refused just when one list has two needs with the same plans" (seed: u64) {
  var rng = random.new(seed)
  lists = List.filled_by(3, _ => List.filled_by(1 + rng.below(3), _ => draw_need(edit rng, 3)))
  extra = Plan { id: "extra", price: 1, requires: lists[0], free_with: lists[1] }
  offers = Catalog {
    plans: List.filled_by(3, at => Plan { id: "p{at}", price: 1 }) + [extra],
    bundles: [Bundle { id: "offer", needs: lists[2], discount: :amount(1) }],
  }

  repeats = lists.map(needs => merged(needs).size < needs.size)
  _ = Account(offers, household_on([])) catch RepeatedNeed { kind, id } {
    expect (kind, id) == (:plan, "extra") and (repeats[0] or repeats[1])
      or (kind, id) == (:bundle, "offer") and repeats[2]
    return
  }

  expect not repeats.has(true)
}

test "a household is refused just when an agreement is repeated, and its terms are named" (
  seed: u64,
) {
  var rng = random.new(seed)
  offers = Catalog {
    plans: [Plan { id: "p0", price: 1 }],
    commitments: List.filled_by(2, at => draw_commitment(edit rng, "t{at}")),
    gifts: List.filled_by(2, at => draw_gift(edit rng, "t{at}")),
  }

  agreements = List.filled_by(6, _ => Agreement {
    terms: "t{rng.below(2)}",
    since: month_at(cancel_month - rng.below(2)),
    services: draw_ids(edit rng, "s", 2),
  })

  home = Household {
    ..household_on(["p0", "p0"]),
    commitments: agreements[..3],
    gifts: agreements[3..],
  }

  _ = Account(offers, home) catch RepeatedAgreement { kind, terms } {
    expect repeated_terms(if kind == :gift { home.gifts } else { home.commitments }).has(terms)
    return
  }

  expect repeated_terms(home.commitments) == [] and repeated_terms(home.gifts) == []
}

// Many alike services and many rivals, which is where the search takes its shortcuts.
fn draw_crowded_world(edit rng: Rng) -> World {
  plans = List.filled_by(2, at => Plan { id: "p{at}", price: draw_money(edit rng) })
  var bundles = List<Bundle>()
  for at in 0..6 {
    bundles.push(Bundle {
      id: "b{at}",
      needs: [Need { plans: draw_ids(edit rng, "p", 2), count: 1 + rng.below(3) }],
      discount: :amount(draw_money(edit rng)),
      excludes: bundles.filter(_ => rng.below(4) != 0).map(earlier => earlier.id),
    })
  }

  World {
    offers: Catalog { plans, bundles },
    home: household_on(List.filled_by(6, _ => "p{rng.below(2)}")),
  }
}

test "a crowded household gets the model's best discount" (seed: u64) {
  var rng = random.new(seed)
  world = draw_crowded_world(edit rng)
  row = quote(Account(world.offers, world.home), ["s0"], month_at(cancel_month), 1).months[0]
  expect row.old_bill.units == world.bill(world.everyone(), cancel_month)
  expect row.new_bill.units == world.bill(without(world.everyone(), 0), cancel_month)
}

// Each service is on a plan of its own, and a need lists most of them. So the search has to tell
// which differences in plan and price matter, including to an amount that stops at the price.
fn draw_varied_world(edit rng: Rng) -> World {
  plans = List.filled_by(6, at => Plan { id: "p{at}", price: Money.units(7 * rng.below(5)) })
  ids = plans.map(plan => plan.id)
  var bundles = List<Bundle>()
  for at in 0..4 {
    bundles.push(Bundle {
      id: "b{at}",
      needs: merged(List.filled_by(1 + rng.below(2), _ => Need {
        plans: draw_ids(edit rng, "p", ids.size) + ids.filter(_ => rng.below(3) != 0),
        count: 1 + rng.below(3),
      })),
      discount: if rng.below(3) == 0 {
        :percent(Percent.units(rng.below(100_01)))
      } else {
        :amount(draw_money(edit rng))
      },
      excludes: bundles.filter(_ => rng.below(4) != 0).map(earlier => earlier.id),
    })
  }

  World { offers: Catalog { plans, bundles }, home: household_on(ids) }
}

fn expect_best_discount(world: World) {
  bill = quote(Account(world.offers, world.home), [], month_at(cancel_month), 1).periods[0].old_bill
  expect bill.awards.sum(award => award.discount.units)
    == world.best_discount(world.everyone(), cancel_month, [])
  expect bill.awards.all(award => award.discount > 0)
}

test "a household on many plans gets the model's best discount" (seed: u64) {
  var rng = random.new(seed)
  expect_best_discount(draw_varied_world(edit rng))
}

// Tiers on a few channels, whose prices and percentages are often so close that rounding decides.
// Some are amounts, some leave out a channel, and now and then two of them aren't rivals.
fn draw_tiered_world(edit rng: Rng) -> World {
  lowest = rng.below(2_00)
  step = [1, 1, 10, 25][rng.below(4)]
  plans =
    List.filled_by(7, at => Plan { id: "p{at}", price: Money.units(lowest + step * rng.below(9)) })
  ids = plans.map(plan => plan.id)
  var bundles = List<Bundle>()
  for at in 0..2 + rng.below(3) {
    bundles.push(Bundle {
      id: "b{at}",
      needs: [
        Need {
          plans: if rng.below(3) == 0 {
            draw_ids(edit rng, "p", 7) + ids.filter(_ => rng.below(3) != 0)
          } else {
            ids
          },
          count: 1 + rng.below(4),
        },
      ],
      discount: match rng.below(6) {
        0 => :amount(draw_money(edit rng, 2_00))
        1 => :percent(Percent.units(rng.below(100_01)))
        else => :percent(Percent.units(5_00 * rng.below(8)))
      },
      excludes: bundles.filter(_ => rng.below(20) != 0).map(earlier => earlier.id),
    })
  }

  World { offers: Catalog { plans, bundles }, home: household_on(ids) }
}

test "tiers get the model's best discount, to the cent" (seed: u64) {
  var rng = random.new(seed)
  expect_best_discount(draw_tiered_world(edit rng))
}

// Most tiers also need one of a few services, or else the last bundle is a small one.
fn draw_hemmed_in_world(edit rng: Rng) -> World {
  var world = draw_tiered_world(edit rng)
  scarce = Need { plans: draw_ids(edit rng, "p", 7) }
  edit bundles = world.offers.bundles
  if rng.below(2) == 0 {
    for edit tier in bundles {
      if rng.below(5) != 0 { tier.needs = merged(tier.needs + [scarce]) }
    }
  } else {
    bundles.push(Bundle {
      id: "small",
      needs: merged([scarce] + List.filled_by(rng.below(2), _ => draw_need(edit rng, 7))),
      discount: bundles[0].discount,
      excludes: bundles.filter(_ => rng.below(4) != 0).map(tier => tier.id),
    })
  }

  world
}

test "tiers with another need or a small rival get the model's best discount" (seed: u64) {
  var rng = random.new(seed)
  expect_best_discount(draw_hemmed_in_world(edit rng))
}

// A repeat of one offer, where rounding or an amount's stop at the price decides the groups. Now
// and then one bundle differs from the others in a single way.
fn draw_repeated_world(edit rng: Rng) -> World {
  var world = draw_tiered_world(edit rng)
  ids = world.offers.plans.map(plan => plan.id)
  like = Bundle { ..world.offers.bundles[0], needs: [Need { plans: ids, count: 1 + rng.below(3) }] }
  var bundles = List<Bundle>()
  for at in 0..2 + rng.below(3) {
    bundles.push(Bundle { ..like, id: "b{at}", excludes: bundles.map(earlier => earlier.id) })
  }

  edit odd = bundles[rng.below(bundles.size)]
  match rng.below(10) {
    0 => odd.needs[0].count += 1
    1 => odd.needs[0].plans = draw_ids(edit rng, "p", 7) + ids[..2]
    2 => odd.needs.push(Need { plans: draw_ids(edit rng, "p", 7) })
    3 => odd.discount = world.offers.bundles[1].discount
    4 => _ = odd.excludes.pop()
    else => {}
  }

  world.offers.bundles = bundles
  world
}

test "repeats get the model's best discount, to the cent" (seed: u64) {
  var rng = random.new(seed)
  expect_best_discount(draw_repeated_world(edit rng))
}

// Returns none if the search needs more than this many steps.
fn bill_within(steps: Int, account: Account) -> Bill? {
  var budget = Budget(1)
  budget.spend(steps_per_effort - steps)
  services = account.household.services
  some(bill_for(account, services, month_at(cancel_month), edit budget) catch TooManyBundles(_) {
    return none
  })
}

test "a search that's cut short anywhere is refused, and more steps change nothing" (seed: u64) {
  var rng = random.new(seed)
  world = if rng.below(2) == 0 { draw_varied_world(edit rng) } else { draw_tiered_world(edit rng) }
  account = Account(world.offers, world.home)
  best = try bill_within(steps_per_effort, account)
  expect best.total.units == world.bill(world.everyone(), cancel_month)
  expect best.awards.is_empty() or bill_within(0, account) is none

  // This closes in on the fewest steps that are enough, trying limits on both sides of it.
  var low = 0, high = steps_per_effort
  while low < high {
    steps = low + rng.below(high - low)
    if bill_within(steps, account) is some(bill) {
      expect bill == best
      high = steps
    } else {
      low = steps + 1
    }
  }
}

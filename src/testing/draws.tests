// Draws random accounts and changes that are small enough for the model.
import random { Rng }
import time { YearMonth }
import ../catalog { Bundle, Catalog, Intro, Need, Plan }
import ../changes { Changes, Choice }
import ../household { Agreement, Household, Service }
import ../money { Money, Percent }
import ../terms { Commitment, Gift }
import ./model { World, change_month, month_at, repeated_terms }

pub const months_shown = 8    // Every drawn price and bundle has run out by the last of these.
pub const far_future = 5_000  // At a cent a month, this repays the largest drawn loss.
const plan_count = 3
const bundle_count = 5
const terms_count = 3  // Commitments and gifts have the same ids, so that a mix-up goes unrefused.

pub fn draw_money(edit rng: Rng, below: Int = 40) -> Money { Money.units(rng.below(below)) }
fn draw_start(edit rng: Rng) -> YearMonth { month_at(change_month - rng.below(4)) }
fn draw_term(edit rng: Rng) -> Int { 1 + rng.below(6) }

pub fn draw_ids(edit rng: Rng, prefix: Str, below: Int) -> List<Text> {
  List.filled_by(1 + rng.below(2), _ => "{prefix}{rng.below(below)}")
}

pub fn draw_need(edit rng: Rng, below: Int) -> Need {
  Need { plans: draw_ids(edit rng, "p", below), count: 1 + rng.below(4) / 3 }
}

// Needs with the same plans are refused, so this keeps the one of them that asks for the most.
pub fn merged(needs: [Need]) -> List<Need> {
  var kept = List<Need>()
  for need in needs.sorted_by(each => -each.count) {
    if kept.all(each => Set.of(each.plans) != Set.of(need.plans)) { kept.push(need) }
  }

  kept
}

pub fn draw_needs(edit rng: Rng, below: Int = plan_count) -> List<Need> {
  most = if rng.below(4) == 0 { 5 } else { 2 }  // Long lists are seldom met, so they're kept rare.
  merged(List.filled_by(1 + rng.below(most), _ => draw_need(edit rng, below)))
}

fn draw_plan(edit rng: Rng, at: Int) -> Plan {
  var plan = Plan { id: "p{at}", price: draw_money(edit rng), setup: draw_money(edit rng) }
  if rng.below(2) == 0 {
    plan.intro = Intro { price: draw_money(edit rng), months: draw_term(edit rng) }
  }

  if rng.below(3) == 0 { plan.requires = draw_needs(edit rng) }

  // Most extras are free with earlier plans only, so that few catalogs are refused for a circle.
  if rng.below(12) == 0 {
    plan.free_with = draw_needs(edit rng)
  } else if at > 0 and rng.below(3) == 0 {
    plan.free_with = draw_needs(edit rng, below: at)
  }

  plan
}

fn draw_bundle(edit rng: Rng, id: Str) -> Bundle {
  var bundle = Bundle {
    id,
    needs: draw_needs(edit rng),
    discount: :amount(draw_money(edit rng, 25)),
  }

  if rng.below(2) == 0 { bundle.discount = :percent(Percent.units(rng.below(100_01))) }
  if rng.below(4) != 0 { bundle.excludes = draw_ids(edit rng, "b", bundle_count) }
  if rng.below(3) == 0 { bundle.through = month_at(change_month - 1 + rng.below(6)) }
  bundle
}

pub fn draw_commitment(edit rng: Rng, id: Str) -> Commitment {
  Commitment {
    id,
    months: draw_term(edit rng),
    fee: draw_money(edit rng),
    per_month: draw_money(edit rng),
    percent: if rng.below(3) == 0 { 0 } else { Percent.units(rng.below(100_01)) },
    cap: if rng.below(2) == 0 { draw_money(edit rng, 100) } else { none },
  }
}

pub fn draw_gift(edit rng: Rng, id: Str) -> Gift {
  Gift { id, value: draw_money(edit rng, 200), months: draw_term(edit rng) }
}

fn draw_agreements(edit rng: Rng, service_count: Int) -> List<Agreement> {
  List.filled_by(rng.below(4), _ => Agreement {
    terms: "t{rng.below(terms_count)}",
    since: draw_start(edit rng),
    services: draw_ids(edit rng, "s", service_count),
  })
}

pub fn draw_world(edit rng: Rng) -> World {
  var offers = Catalog {
    plans: List.filled_by(plan_count, at => draw_plan(edit rng, at)),
    bundles: List.filled_by(bundle_count, at => draw_bundle(edit rng, "b{at}")),
    commitments: List.filled_by(terms_count, at => draw_commitment(edit rng, "t{at}")),
    gifts: List.filled_by(terms_count, at => draw_gift(edit rng, "t{at}")),
  }

  plans = offers.plans.map(plan => plan.id)
  for edit commitment in offers.commitments {
    commitment.allows = plans.filter(_ => rng.below(2) == 0)
  }

  for edit gift in offers.gifts { gift.allows = plans.filter(_ => rng.below(2) == 0) }
  rng.shuffle(edit offers.commitments)
  rng.shuffle(edit offers.gifts)

  size = 2 + rng.below(5)
  home = Household {
    services: List.filled_by(size, at => Service {
      id: "s{at}",
      plan: "p{rng.below(plan_count)}",
      since: draw_start(edit rng),
    }),
    commitments: draw_agreements(edit rng, size),
    gifts: draw_agreements(edit rng, size),
  }

  World { offers, home }
}

pub fn draw_accepted_world(edit rng: Rng) -> World {
  loop {
    world = draw_world(edit rng)
    if world.plans_in_circles() == []
        and repeated_terms(world.home.commitments) + repeated_terms(world.home.gifts) == []
        and world.survivors(world.everyone()) == world.everyone() {
      return world
    }
  }
}

// Most are sound. The added ids sort both before and after the household's.
pub fn draw_changes(edit rng: Rng, world: World) -> Changes {
  var changes = Changes {}
  for service in world.home.services {
    others = world.offers.plans.filter(plan => plan.id != service.plan)
    match rng.below(4) {
      0 => changes.drop.push(service.id)
      1 => changes.switch.push(Choice {
        service: service.id,
        plan: others[rng.below(others.size)].id,
      })
      else => {}
    }
  }

  for id in ["z", "a"] {
    if rng.below(3) == 0 {
      changes.add.push(Choice { service: id, plan: "p{rng.below(plan_count)}" })
    }
  }

  // These can repeat or contradict the others, or name something that doesn't exist.
  while rng.below(4) == 0 {
    choice = Choice {
      service: ["s0", "s1", "a"][rng.below(3)],
      plan: "p{rng.below(plan_count + 1)}",
    }

    match rng.below(3) {
      0 => changes.drop.push(choice.service)
      1 => changes.switch.push(choice)
      else => changes.add.push(choice)
    }
  }

  changes
}

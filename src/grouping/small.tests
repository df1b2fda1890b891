// Compares the search with the model, on small households that are drawn to reach its shortcuts.
import random { Rng }
import ../../unbundle { quote }
import ../account { Account }
import ../billing { Bill, bill_for }
import ../budget { Budget, TooManyBundles, steps_per_effort }
import ../catalog { Bundle, Catalog, Need, Plan }
import ../money { Money, Percent }
import ../testing/draws { draw_ids, draw_money, draw_need, merged }
import ../testing/helpers { household_on }
import ../testing/model { World, change_month, month_at, without }

fn expect_best_discount(world: World) {
  bill = quote(Account(world.offers, world.home), [], month_at(change_month), 1).periods[0].old_bill
  expect bill.awards.sum(award => award.discount.units)
    == world.best_discount(world.everyone(), change_month, [])
  expect bill.awards.all(award => award.discount > 0)
}

// Many alike services and many rivals, which is where the search takes its shortcuts.
fn draw_crowded_world(edit rng: Rng) -> World {
  plans = List.filled_by(2, at => Plan { id: "p{at}", price: draw_money(edit rng) })
  var bundles = List<Bundle>()
  for at in 0..6 {
    bundles.push(Bundle {
      id: "b{at}",
      needs: [Need { plans: draw_ids(edit rng, "p", 2), count: 1 + rng.below(3) }],
      discount: :amount(draw_money(edit rng)),
      excludes: bundles.filter(_ => rng.below(4) != 0).map(earlier => earlier.id),
    })
  }

  World {
    offers: Catalog { plans, bundles },
    home: household_on(List.filled_by(6, _ => "p{rng.below(2)}")),
  }
}

test "a crowded household gets the model's best discount" (seed: u64) {
  var rng = random.new(seed)
  world = draw_crowded_world(edit rng)
  row = quote(Account(world.offers, world.home), ["s0"], month_at(change_month), 1).months[0]
  expect row.old_bill.units == world.bill(world.everyone(), change_month)
  expect row.new_bill.units == world.bill(without(world.everyone(), 0), change_month)
}

// Each service is on a plan of its own, and a need lists most of them. So the search has to tell
// which differences in plan and price matter, including to an amount that stops at the price.
fn draw_varied_world(edit rng: Rng) -> World {
  plans = List.filled_by(6, at => Plan { id: "p{at}", price: Money.units(7 * rng.below(5)) })
  ids = plans.map(plan => plan.id)
  var bundles = List<Bundle>()
  for at in 0..4 {
    bundles.push(Bundle {
      id: "b{at}",
      needs: merged(List.filled_by(1 + rng.below(2), _ => Need {
        plans: draw_ids(edit rng, "p", ids.size) + ids.filter(_ => rng.below(3) != 0),
        count: 1 + rng.below(3),
      })),
      discount: if rng.below(3) == 0 {
        :percent(Percent.units(rng.below(100_01)))
      } else {
        :amount(draw_money(edit rng))
      },
      excludes: bundles.filter(_ => rng.below(4) != 0).map(earlier => earlier.id),
    })
  }

  World { offers: Catalog { plans, bundles }, home: household_on(ids) }
}

test "a household on many plans gets the model's best discount" (seed: u64) {
  var rng = random.new(seed)
  expect_best_discount(draw_varied_world(edit rng))
}

// Tiers on a few channels, whose prices and percentages are often so close that rounding decides.
// Some are amounts, some leave out a channel, and now and then two of them aren't rivals.
fn draw_tiered_world(edit rng: Rng) -> World {
  lowest = rng.below(2_00)
  step = [1, 1, 10, 25][rng.below(4)]
  plans =
    List.filled_by(7, at => Plan { id: "p{at}", price: Money.units(lowest + step * rng.below(9)) })
  ids = plans.map(plan => plan.id)
  var bundles = List<Bundle>()
  for at in 0..2 + rng.below(3) {
    bundles.push(Bundle {
      id: "b{at}",
      needs: [
        Need {
          plans: if rng.below(3) == 0 {
            draw_ids(edit rng, "p", 7) + ids.filter(_ => rng.below(3) != 0)
          } else {
            ids
          },
          count: 1 + rng.below(4),
        },
      ],
      discount: match rng.below(6) {
        0 => :amount(draw_money(edit rng, 2_00))
        1 => :percent(Percent.units(rng.below(100_01)))
        else => :percent(Percent.units(5_00 * rng.below(8)))
      },
      excludes: bundles.filter(_ => rng.below(20) != 0).map(earlier => earlier.id),
    })
  }

  World { offers: Catalog { plans, bundles }, home: household_on(ids) }
}

test "tiers get the model's best discount, to the cent" (seed: u64) {
  var rng = random.new(seed)
  expect_best_discount(draw_tiered_world(edit rng))
}

// Most tiers also need one of a few services, or else the last bundle is a small one.
fn draw_hemmed_in_world(edit rng: Rng) -> World {
  var world = draw_tiered_world(edit rng)
  scarce = Need { plans: draw_ids(edit rng, "p", 7) }
  edit bundles = world.offers.bundles
  if rng.below(2) == 0 {
    for edit tier in bundles {
      if rng.below(5) != 0 { tier.needs = merged(tier.needs + [scarce]) }
    }
  } else {
    bundles.push(Bundle {
      id: "small",
      needs: merged([scarce] + List.filled_by(rng.below(2), _ => draw_need(edit rng, 7))),
      discount: bundles[0].discount,
      excludes: bundles.filter(_ => rng.below(4) != 0).map(tier => tier.id),
    })
  }

  world
}

test "tiers with another need or a small rival get the model's best discount" (seed: u64) {
  var rng = random.new(seed)
  expect_best_discount(draw_hemmed_in_world(edit rng))
}

// A repeat of one offer, where rounding or an amount's stop at the price decides the groups. Now
// and then one bundle differs from the others in a single way.
fn draw_repeated_world(edit rng: Rng) -> World {
  var world = draw_tiered_world(edit rng)
  ids = world.offers.plans.map(plan => plan.id)
  like = Bundle { ..world.offers.bundles[0], needs: [Need { plans: ids, count: 1 + rng.below(3) }] }
  var bundles = List<Bundle>()
  for at in 0..2 + rng.below(3) {
    bundles.push(Bundle { ..like, id: "b{at}", excludes: bundles.map(earlier => earlier.id) })
  }

  edit odd = bundles[rng.below(bundles.size)]
  match rng.below(10) {
    0 => odd.needs[0].count += 1
    1 => odd.needs[0].plans = draw_ids(edit rng, "p", 7) + ids[..2]
    2 => odd.needs.push(Need { plans: draw_ids(edit rng, "p", 7) })
    3 => odd.discount = world.offers.bundles[1].discount
    4 => _ = odd.excludes.pop()
    else => {}
  }

  world.offers.bundles = bundles
  world
}

test "repeats get the model's best discount, to the cent" (seed: u64) {
  var rng = random.new(seed)
  expect_best_discount(draw_repeated_world(edit rng))
}

// Returns none if the search needs more than this many steps.
fn bill_within(steps: Int, account: Account) -> Bill? {
  var budget = Budget(1)
  budget.spend(steps_per_effort - steps)
  services = account.household.services
  some(bill_for(account, services, month_at(change_month), edit budget) catch TooManyBundles(_) {
    return none
  })
}

test "a search that's cut short anywhere is refused, and more steps change nothing" (seed: u64) {
  var rng = random.new(seed)
  world = if rng.below(2) == 0 { draw_varied_world(edit rng) } else { draw_tiered_world(edit rng) }
  account = Account(world.offers, world.home)
  best = try bill_within(steps_per_effort, account)
  expect best.total.units == world.bill(world.everyone(), change_month)
  expect best.awards.is_empty() or bill_within(0, account) is none

  // This closes in on the fewest steps that are enough, trying limits on both sides of it.
  var low = 0, high = steps_per_effort
  while low < high {
    steps = low + rng.below(high - low)
    if bill_within(steps, account) is some(bill) {
      expect bill == best
      high = steps
    } else {
      low = steps + 1
    }
  }
}

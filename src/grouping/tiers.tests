import random
import ../money { Money, Percent }
import ../testing/model { cents_off }

// Deals the lines out to the tiers at random, and asks for the ceiling part of the way through.
test "no grouping is worth more than the ceiling of its first lines" (seed: u64) {
  var rng = random.new(seed)
  all = List.filled_by(2 + rng.below(3), _ => Tier {
    count: 1 + rng.below(4),
    discount: match rng.below(5) {
      0 => :amount(Money.units(rng.below(50)))
      1 => :percent(Percent.units(rng.below(100_01)))
      else => :percent(Percent.units(5_00 * rng.below(5)))
    },
  })

  lowest = rng.below(1_00)
  step = [1, 10, 25][rng.below(3)]
  var prices = List.filled_by(4 + rng.below(6), _ => lowest + step * rng.below(6))
  tiers = Tiers(all[0], all[1..], prices)
  for _ in 0..50 {
    rng.shuffle(edit prices)
    var taken = 0, total = 0
    for tier in all {
      if taken + tier.count > prices.size { continue }
      total += cents_off(tier.discount, prices[taken..taken + tier.count].sum())
      taken += tier.count
    }

    chosen = rng.below(all[0].count + 1)
    cheapest = prices[chosen..all[0].count].min() else 0
    expect tiers.ceiling(prices[..chosen], cheapest) >= total * parts_per_cent
  }
}

test "the ceiling leaves out what every group loses to rounding" {
  tenth = Tier { count: 5, discount: :percent(10) }
  tiers = Tiers(tenth, [tenth], List.filled_by(10, at => 1_00 * at + 99))
  expect tiers.ceiling([], 0) == 5_48 * parts_per_cent  // A tenth of all ten is 5.49.
}

// Puts a ceiling on what tiers can be worth: bundles that each take a fixed number of lines, and of
// which no two may share one.
//
// If nothing were rounded, the dearest lines would go to the highest percentage, and that's quick
// to add up. But each tier is rounded down by itself, so another grouping can be a cent better. The
// sum is therefore only a ceiling, which leaves the search a few groups to try.
import ../catalog { Discount }

// Ceilings are in ten-thousandths of a cent, in which every percentage of a price is exact.
pub const parts_per_cent = 100_00

pub data Tier { count: Int, discount: Discount }

// A tier is worth at most `rate` parts for each cent that its lines cost, plus `fixed` parts.
data Limit { count: Int, rate: Int, fixed: i128 }

// The tiers on some lines, as seen while choosing a group for one of them.
pub type Tiers {
  own: Limit,
  lower: List<Limit>,   // those whose rate is no higher than that one's, from the lowest up
  higher: List<Limit>,  // the rest, in the same order
  prices: List<Int>,    // of all the lines, in cents, dearest first
}

pub fn Tiers.new(own: Tier, others: [Tier], prices: [Int]) -> Tiers {
  require prices.size > 0

  var step = 0
  for price in prices { step = step.gcd(price - prices[0]) }

  limit = limit_of(own, prices[0], step)
  limits = others.map(tier => limit_of(tier, prices[0], step)).sorted_by(each => each.rate)
  Tiers {
    own: limit,
    lower: limits.filter(each => each.rate <= limit.rate),
    higher: limits.filter(each => each.rate > limit.rate),
    prices: prices.sorted_by(price => -price),
  }
}

// Every line's price differs from `price` by a multiple of `step`. If they all end in .99, say,
// then any group loses the same to rounding, and it would be in vain to search for one that
// doesn't.
fn limit_of(tier: Tier, price: Int, step: Int) -> Limit {
  match tier.discount {
    :amount(amount) => Limit {
      count: tier.count,
      rate: 0,
      fixed: i128(amount.units) * parts_per_cent,
    }
    :percent(percent) => {
      period = (percent.units * (step % parts_per_cent)).gcd(parts_per_cent)
      always_lost = i128(percent.units) * tier.count * (price % period) % period
      Limit { count: tier.count, rate: percent.units, fixed: -always_lost }
    }
  }
}

// The most that all the tiers can come to, if the one that's being decided has lines at the
// `chosen` prices, and takes the rest of its count from other lines that cost at least `cheapest`.
pub fn Tiers.ceiling(self, chosen: [Int], cheapest: Int) -> i128 {
  free = without_prices(@prices, chosen)
  missing = @own.count - chosen.size

  // The missing lines come right after those of the higher tiers, but can't start later than this.
  last_start = free.count(price => price >= cheapest) - missing

  // `best[taken]` is the most that the tiers so far are worth, if the higher ones that are still to
  // be added take that many lines.
  var best = List.filled(free.size - missing + 1, i128(0))
  add_tiers(edit best, @lower, free[missing..])

  totals = running_totals(free)
  chosen_price = chosen.sum(price => i128(price))
  for taken, edit worth in best {
    start = min(taken, last_start)
    worth += @own.worth(chosen_price + totals[start + missing] - totals[start])
  }

  add_tiers(edit best, @higher, free[..last_start] + free[last_start + missing..])
  best[0]
}

// What one call of `ceiling` takes from the search's budget.
pub fn Tiers.steps_per_ceiling(self) -> Int {
  300 + 14 * @prices.size * (@lower.size + @higher.size)
}

// Each tier is either passed up, or takes the dearest of these lines that the higher ones leave.
fn add_tiers(edit best: [i128], limits: [Limit], prices: [Int]) {
  totals = running_totals(prices)
  for limit in limits {
    for taken in 0..best.size - limit.count {
      end = taken + limit.count
      best[taken] = max(best[taken], limit.worth(totals[end] - totals[taken]) + best[end])
    }
  }
}

fn Limit.worth(self, price: i128) -> i128 { price * @rate + @fixed }

// The sums of the first 0, 1, 2 and so on of the prices.
fn running_totals(prices: [Int]) -> List<i128> {
  var total = i128(0)
  List.filled_by(prices.size + 1, at => {
    if at > 0 { total += prices[at - 1] }
    total
  })
}

// Removes one of `prices`, which are dearest first, for each of `removed`.
fn without_prices(prices: [Int], removed: [Int]) -> List<Int> {
  var left = removed.sorted()
  prices.filter(price => {
    if left.last() != price { return true }
    _ = left.pop()
    false
  })
}

// Quotes households that are too large for the model, but whose best discount is easy to work out.
// A search that tries every group of services runs out of time on these.
import random { Rng }
import ../billing { Bill }
import ../catalog { Bundle, Catalog, Discount, Need }
import ../money { Money, Percent, TooLarge }
import ../quoting { Quote }
import ../testing/channels {
  channel_catalog, draw_prices, drop_last, drop_last_channel, expect_discounts, first_bills, rising,
  with_plan,
}
import ../testing/helpers { month }
import ../testing/model { cents_off }

// Packs, such as "any 15 of 30 channels".

const lowest_price = 2_00

// An offer on any `count` channels. An amount is never more than the cheapest channels cost.
fn draw_pack(edit rng: Rng, id: Str, channels: [Text], is_percent: Bool) -> Bundle {
  count = 1 + rng.below(channels.size)
  Bundle {
    id,
    needs: [Need { plans: channels, count }],
    discount: if is_percent {
      :percent(Percent.units(rng.below(30_00)))
    } else {
      :amount(Money.units(rng.below(count * lowest_price)))
    },
  }
}

// The cents that a pack is worth on the dearest channels, or 0 if there are too few.
fn worth(pack: Bundle, prices: [Int]) -> Int {
  count = pack.needs[0].count
  if count > prices.size { return 0 }

  cents_off(pack.discount, prices.sorted().last_items(count).sum())
}

// Tiers share no channel, and only one is a percentage, so it can have the dearest.
fn best_tiers(tiers: [Bundle], prices: [Int], room: Int) -> Int {
  tier = tiers.first() else return 0
  without = best_tiers(tiers[1..], prices, room)
  left = room - tier.needs[0].count
  if left < 0 { return without }

  max(without, worth(tier, prices) + best_tiers(tiers[1..], prices, left))
}

test "packs of any size get the best of many differently priced channels" (seed: u64) {
  var rng = random.new(seed)
  prices = List.filled_by(20 + rng.below(21), _ => lowest_price + rng.below(10_00))
  var offers = channel_catalog(prices, [])
  channels = offers.plans.map(plan => plan.id)

  var tiers = List<Bundle>()
  for at in 0..rng.below(5) {
    pack = draw_pack(edit rng, "tier{at}", channels, is_percent: at == 0 and rng.below(2) == 0)
    tiers.push(Bundle { ..pack, excludes: tiers.map(tier => tier.id) })
  }

  // This one excludes nothing, so it's given on top of the tiers.
  bonus = draw_pack(edit rng, "bonus", channels, is_percent: rng.below(2) == 0)
  offers.bundles = tiers + [bonus]
  rng.shuffle(edit offers.bundles)
  expect_discounts(
    offers,
    prices,
    billed => best_tiers(tiers, billed, billed.size) + worth(bonus, billed),
  )
}

// Tiers that are percentages, and exclude each other.

const three_tiers: List<(Int, Percent)> = [(5, 10), (10, 15), (15, 20)]

// Each award's discount, and the prices of its cheapest and its dearest channel.
fn spans(bill: Bill) -> List<Text> {
  bill.awards.sorted_by(award => award.bundle.id[..]).map(award => {
    prices = bill.lines.filter(line => award.services.has(line.service)).map(line => line.price)
    "{award.discount} off {prices[0]} to {prices[prices.size - 1]}"
  })
}

test "three percentage tiers on 20 channels" {
  answer = drop_last_channel(rising(20, 1_00), three_tiers)
  period = answer.periods[0]
  expect period.old_bill.total == 169.50 and period.new_bill.total == 154.00
  expect spans(period.old_bill) == ["1.50 off 1.00 to 5.00", "39.00 off 6.00 to 20.00"]
  expect spans(period.new_bill) == ["36.00 off 5.00 to 19.00"]
  expect answer.saves_from == month("2027-02")

  row = drop_last_channel(rising(20, 1_00).map(price => price + 99), three_tiers).months[0]
  expect row.old_bill == 185.84 and row.new_bill == 169.84
}

// The dearest 15 and the cheapest 5 would get 30.60 and 5.04, which is a cent less.
test "a dearer channel goes to the lower tier if rounding then loses less" {
  prices = List.filled_by(18, at => 10_09 + at) + [10_06, 10_29]
  bill = drop_last_channel(prices, three_tiers).periods[0].old_bill
  expect bill.awards.sum(award => award.discount.units) == 35_65
}

// Tries every five channels, in the rest of which there's only room for one more tier. `prices` are
// in descending order, and `five` holds the positions that have been chosen so far.
fn best_of_three_tiers(percents: [Percent], prices: [Int], five: [Int]) -> Int {
  var best = 0
  if five.size < 5 {
    for at in (five.last() else -1) + 1..prices.size {
      best = max(best, best_of_three_tiers(percents, prices, five + [at]))
    }
  }

  if five.size == 0 or five.size == 5 {
    first = five.sum(at => prices[at]) * percents[0].units / 100_00
    var count = 0, sum = 0
    for at, price in prices {
      if five.has(at) { continue }
      count += 1
      sum += price
      if count == 10 or count == 15 {
        best = max(best, first + sum * percents[count / 5 - 1].units / 100_00)
      }
    }
  }

  best
}

// Each tier is rounded down by itself, so where prices or percentages are close, giving the dearest
// channels to the highest percentage can lose a cent.
test "any percentages off 5, 10 or 15 of 20 channels are exact, whatever they cost" (seed: u64) {
  set_time_limit(120s)
  var rng = random.new(seed)
  prices = draw_prices(edit rng, 20)
  percents = List.filled_by(3, _ => Percent.units(match rng.below(3) {
    0 => 5_00 * (1 + rng.below(4))
    1 => 15_00 + rng.below(3)
    else => rng.below(100_01)
  }))

  terms = List.filled_by(3, at => (5 * (at + 1), percents[at]))
  expect_discounts(channel_catalog(prices, terms), prices, billed => {
    best_of_three_tiers(percents, billed.sorted().reversed(), [])
  })
}

// With nothing lost to rounding, each tier that's given takes the dearest channels that those with
// higher percentages have left. `terms` and `prices` are both in descending order.
fn best_unrounded(terms: [(Int, Percent)], prices: [Int]) -> Int {
  (count, percent) = terms.first() else return 0
  without = best_unrounded(terms[1..], prices)
  if count > prices.size { return without }

  off = prices[..count].sum() * percent.units / 100_00
  max(without, off + best_unrounded(terms[1..], prices[count..]))
}

test "percentage tiers of any size get the best of many differently priced channels" (seed: u64) {
  var rng = random.new(seed)
  prices = List.filled_by(20 + rng.below(21), _ => 1_00 * rng.below(100))
  terms =
    List.filled_by(2 + rng.below(4), _ => (1 + rng.below(20), Percent.units(1_00 * rng.below(40))))

  bill = drop_last_channel(prices, terms).periods[0].old_bill
  expect bill.awards.sum(award => award.discount.units)
    == best_unrounded(terms.sorted_by(each => -each.1.units), prices.sorted().reversed())
}

// Tiers that also need television, or that a small bundle excludes.

fn tiers_with_tv(prices: [Int], terms: [(Int, Percent)]) -> Catalog {
  var offers = with_plan(channel_catalog(prices, terms), "tv", 40_00)
  for edit tier in offers.bundles { tier.needs.push(Need { plans: ["tv"] }) }
  offers
}

test "tiers that also need television, on 20 or 30 channels" {
  expect first_bills(drop_last(tiers_with_tv(rising(20, 1_00), three_tiers))) == "203.00 and 186.00"
  expect first_bills(drop_last(tiers_with_tv(rising(30, 1_00), three_tiers))) == "428.00 and 401.00"
}

// There's one television, so the best is one tier on the dearest channels.
test "any tiers that need television get their best, whatever the channels cost" (seed: u64) {
  var rng = random.new(seed)
  prices = draw_prices(edit rng, 20 + rng.below(11))
  terms =
    List.filled_by(2 + rng.below(4), _ => (1 + rng.below(19), Percent.units(rng.below(40_00))))
  var offers = tiers_with_tv(prices, terms)
  for edit tier in offers.bundles { rng.shuffle(edit tier.needs) }

  expect_discounts(offers, prices, billed => {
    worths = terms.map(((count, percent)) => {
      cents_off(:percent(percent), 40_00 + billed.sorted().last_items(count).sum())
    })

    worths.max() else panic("there are tiers")
  })
}

// The small bundle needs fiber and one of the first two channels, and excludes each tier.
fn with_small_rival(tiers: Catalog) -> Catalog {
  var offers = with_plan(tiers, "fiber", 60_00)
  offers.bundles.push(Bundle {
    id: "small",
    needs: [Need { plans: ["fiber"] }, Need { plans: ["c0", "c1"] }],
    discount: :amount(5),
    excludes: offers.bundles.map(tier => tier.id),
  })

  offers
}

test "tiers on 20 channels that a small bundle excludes" {
  offers = with_small_rival(channel_catalog(rising(20, 1_07), three_tiers))
  expect first_bills(drop_last(offers)) == "237.97 and 219.78"
}

test "tiers and any small bundle that excludes them get their best" (seed: u64) {
  set_time_limit(120s)
  var rng = random.new(seed)
  prices = draw_prices(edit rng, 20)
  listed = List.filled_by(1 + rng.below(3), _ => rng.below(19))
  needs_fiber = rng.below(2) == 0
  discount: Discount = if rng.below(2) == 0 {
    :amount(Money.units(rng.below(10_00)))
  } else {
    :percent(Percent.units(rng.below(60_00)))
  }

  var offers = with_small_rival(channel_catalog(prices, three_tiers))
  edit small = offers.bundles[3]
  small.discount = discount
  small.needs[1].plans = listed.map(at => "c{at}")
  if not needs_fiber { _ = small.needs.remove(0) }
  rng.shuffle(edit offers.bundles)

  percents = three_tiers.map(tier => tier.1)
  expect_discounts(offers, prices, billed => {
    var best = best_of_three_tiers(percents, billed.sorted().reversed(), [])
    for at in listed {
      own = cents_off(discount, billed[at] + (if needs_fiber { 60_00 } else { 0 }))
      rest = billed[..at] + billed[at + 1..]
      best = max(best, own + best_of_three_tiers(percents, rest.sorted().reversed(), []))
    }

    best
  })
}

// Repeats of one offer.

// Writes a repeat as README.md advises, and quotes dropping the first of these channels.
fn with_repeats(prices: [Int], copies: Int, count: Int, percent: Percent) -> Quote {
  drop_last_channel(prices.reversed(), List.filled(copies, (count, percent)))
}

test "10% off each of 18 or 30 channels" {
  expect first_bills(with_repeats(rising(18, 1_00), 18, 1, 10)) == "153.90 and 153.00"
  expect first_bills(with_repeats(rising(30, 1_07), 30, 1, 10)) == "447.93 and 446.96"
}

test "15% off each pair of 20 channels" {
  expect first_bills(with_repeats(rising(20, 1_07), 10, 2, 15)) == "191.00 and 190.42"
}

// Fiber and the channels come to 507.93. The cheapest gets 5.00 off, in place of its 0.10.
test "a small bundle that excludes a repeat takes its channel first" {
  prices = rising(30, 1_07)
  offers = with_small_rival(channel_catalog(prices, List.filled(30, (1, 10))))
  period = drop_last(offers).periods[0]
  expect period.old_bill.total == 503.03
}

test "repeats on prices that are too large to add up are refused" {
  prices = List.filled(4, Int.max_value())
  expect with_repeats(prices, 2, each(1..=3), 10) fails TooLarge {}
}

// Tries every way to put channels in groups of `count`, with `spare` of them in none.
type Splits {
  prices: List<Int>,
  count: Int,
  discount: Discount,
  known: Map<(Int, Int), Int> = Map(),
}

// `used` has a bit for each channel that's dealt with. The first that isn't is spare, or starts a
// group.
fn Splits.best(edit self, used: Int, spare: Int) -> Int {
  if @known.get((used, spare)) is some(most) { return most }
  var first = 0
  while (used & (1 << first)) != 0 { first += 1 }
  if @prices.size - (used.count_ones()) == spare { return 0 }

  var most = @best_with(used | (1 << first), spare, first + 1, @count - 1, @prices[first])
  if spare > 0 { most = max(most, @best(used | (1 << first), spare - 1)) }
  @known[(used, spare)] = most
  most
}

// A group costs `price` so far, and takes `missing` more channels, from the one at `from` on.
fn Splits.best_with(edit self, used: Int, spare: Int, from: Int, missing: Int, price: Int) -> Int {
  if missing == 0 { return cents_off(@discount, price) + @best(used, spare) }

  var most = 0
  for at in from..@prices.size {
    if (used & (1 << at)) != 0 { continue }
    most = max(most, @best_with(used | (1 << at), spare, at + 1, missing - 1, price + @prices[at]))
  }

  most
}

test "an offer on each channel, pair or three gets its best, whatever they cost" (seed: u64) {
  set_time_limit(120s)
  var rng = random.new(seed)
  (count, size) = [(1, 30), (2, 20), (3, 15)][rng.below(3)]
  prices = draw_prices(edit rng, size)
  copies = size / count + [0, 0, 2, -1, -3][rng.below(5)]
  discount: Discount = match rng.below(4) {
    0 => :amount(Money.units(count * prices[0]))  // Cheaper groups stop at their price.
    1 => :percent(Percent.units(rng.below(100_01)))
    else => :percent(Percent.units(5_00 * (1 + rng.below(4))))
  }

  var offers = channel_catalog(prices, List.filled(copies, (count, 0)))
  for edit bundle in offers.bundles { bundle.discount = discount }
  expect_discounts(offers, prices, billed => {
    var splits = Splits { prices: billed, count, discount }
    splits.best(0, spare: billed.size - count * min(copies, billed.size / count))
  })
}

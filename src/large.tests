// Quotes households that are too large for the model, but whose best discount is easy to work out.
// A search that tries every group of services runs out of time on these.
import random { Rng }
import ./account { Account }
import ./cancellation { quote }
import ./catalog { Bundle, Catalog, Need, Percent, Plan }
import ./helpers { household_on, month }
import ./money { Money }

const lowest_price = 2_00

// An offer on any `count` channels. An amount is never more than the cheapest channels cost.
fn draw_pack(edit rng: Rng, id: Str, channels: [Text], is_percent: Bool) -> Bundle {
  count = 1 + rng.below(channels.size)
  Bundle {
    id,
    needs: [Need { plans: channels, count }],
    discount: if is_percent {
      :percent(Percent.units(rng.below(30_00)))
    } else {
      :amount(Money.units(rng.below(count * lowest_price)))
    },
  }
}

// The cents that a pack is worth on the dearest channels, or 0 if there are too few.
fn worth(pack: Bundle, prices: [Int]) -> Int {
  count = pack.needs[0].count
  if count > prices.size { return 0 }

  match pack.discount {
    :amount(amount) => amount.units
    :percent(percent) => prices.sorted().last_items(count).sum() * percent.units / 100_00
  }
}

// Tiers share no channel, and only one is a percentage, so it can have the dearest.
fn best_tiers(tiers: [Bundle], prices: [Int], room: Int) -> Int {
  tier = tiers.first() else return 0
  without = best_tiers(tiers[1..], prices, room)
  left = room - tier.needs[0].count
  if left < 0 { return without }

  max(without, worth(tier, prices) + best_tiers(tiers[1..], prices, left))
}

test "packs of any size get the best of many differently priced channels" (seed: u64) {
  var rng = random.new(seed)
  prices = List.filled_by(20 + rng.below(21), _ => lowest_price + rng.below(10_00))
  plans = List.filled_by(prices.size, at => Plan { id: "c{at}", price: Money.units(prices[at]) })
  channels = plans.map(plan => plan.id)

  var tiers = List<Bundle>()
  for at in 0..rng.below(5) {
    pack = draw_pack(edit rng, "tier{at}", channels, is_percent: at == 0 and rng.below(2) == 0)
    tiers.push(Bundle { ..pack, excludes: tiers.map(tier => tier.id) })
  }

  // This one excludes nothing, so it's given on top of the tiers.
  bonus = draw_pack(edit rng, "bonus", channels, is_percent: rng.below(2) == 0)
  var bundles = tiers + [bonus]
  rng.shuffle(edit bundles)

  account = Account(Catalog { plans, bundles }, household_on(channels))
  period = quote(account, ["s0"], month("2027-01"), 1).periods[0]
  for (bill, billed) in [(period.old_bill, prices[..]), (period.new_bill, prices[1..])] {
    expect bill.awards.sum(award => award.discount.units)
      == best_tiers(tiers, billed, billed.size) + worth(bonus, billed)
  }
}

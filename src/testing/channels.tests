// Builds and quotes catalogs of many channels, each on a plan of its own. Prices are in cents.
import random { Rng }
import ../../unbundle { quote }
import ../account { Account }
import ../catalog { Bundle, Catalog, Need, Plan }
import ../money { Money, Percent }
import ../quoting { Quote }
import ./helpers { household_on, month }

// Channel n costs n times this many cents.
pub fn rising(count: Int, step: Int) -> List<Int> { List.filled_by(count, at => step * (at + 1)) }

// Some lists are far apart, some are a few cents apart, and some have ties or all end alike.
pub fn draw_prices(edit rng: Rng, count: Int) -> List<Int> {
  lowest = [0, rng.below(30_00)][rng.below(2)]
  step = [1, 1, 50, 1_00][rng.below(4)]
  spread = [3, 20, 40, 2_000][rng.below(4)]
  List.filled_by(count, _ => lowest + step * rng.below(spread))
}

// Makes tiers that exclude each other, from the count and the percentage of each.
fn percent_tiers(channels: [Text], terms: [(Int, Percent)]) -> List<Bundle> {
  ids = List.filled_by(terms.size, at => "tier{at}")
  List.filled_by(terms.size, at => Bundle {
    id: ids[at],
    needs: [Need { plans: channels, count: terms[at].0 }],
    discount: :percent(terms[at].1),
    excludes: ids.filter(id => id != ids[at]),
  })
}

// Has a plan for each of the prices, and a tier for each of the terms.
pub fn channel_catalog(prices: [Int], terms: [(Int, Percent)]) -> Catalog {
  plans = List.filled_by(prices.size, at => Plan { id: "c{at}", price: Money.units(prices[at]) })
  Catalog { bundles: percent_tiers(plans.map(plan => plan.id), terms), plans }
}

// Puts a plan before the channels, so that the last channel is still the one that's dropped.
pub fn with_plan(offers: Catalog, id: Str, price: Int) -> Catalog {
  Catalog { ..offers, plans: [Plan { id, price: Money.units(price) }] + offers.plans }
}

// The household has a service on each plan, and drops the last.
pub fn drop_last(offers: Catalog) -> Quote {
  home = household_on(offers.plans.map(plan => plan.id))
  quote(Account(offers, home), ["s{offers.plans.size - 1}"], month("2027-02"), 1)
}

pub fn drop_last_channel(prices: [Int], terms: [(Int, Percent)]) -> Quote {
  drop_last(channel_catalog(prices, terms))
}

pub fn first_bills(answer: Quote) -> Text {
  "{answer.months[0].old_bill} and {answer.months[0].new_bill}"
}

// Drops the last channel. `best` is given the prices of the channels on each bill in turn, and
// returns the cents that its discounts should come to.
pub fn expect_discounts(offers: Catalog, prices: [Int], best: fn([Int]) -> Int) {
  period = drop_last(offers).periods[0]
  kept = prices[..prices.size - 1]
  for (bill, billed) in [(period.old_bill, prices), (period.new_bill, kept)] {
    expect bill.awards.sum(award => award.discount.units) == best(billed)
  }
}

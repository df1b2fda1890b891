import ./money { Money }
import ./testing/helpers { household_on }

// Makes a bundle that needs one service on each of these plans.
fn offer(id: Str, plans: [Text], amount: Amount, excludes: List<Text> = []) -> Bundle {
  Bundle {
    id,
    needs: plans.map(plan => Need { plans: [plan] }),
    discount: :amount(amount),
    excludes,
  }
}

fn best_awards(bundles: [Bundle], lines: [Line]) -> List<Award> {
  var budget = Budget(1)
  regroup(bundles, lines, edit budget)
}

// Regroups services on these plans, which each cost 33.33.
fn regrouped(bundles: [Bundle], plans: [Text]) -> List<Text> {
  lines = household_on(plans).services.map(service => Line { service, price: 33.33 })
  best_awards(bundles, lines).map(describe).sorted()
}

fn describe(award: Award) -> Text {
  "{award.bundle.id} {award.services.map(service => service.id).sorted().join("+")} {award.discount}"
}

test "two small bundles beat the large one that would block them" {
  bundles = [offer("big", ["a", "b"], 10, ["x", "y"]), offer("x", ["a"], 6), offer("y", ["b"], 6)]
  expect regrouped(bundles, ["a", "b"]) == ["x s0 6.00", "y s1 6.00"]
}

test "bundles share a service unless either one excludes the other" {
  expect regrouped([offer("x", ["a"], 5), offer("y", ["a"], 6)], ["a"])
    == ["x s0 5.00", "y s0 6.00"]
  expect regrouped([offer("x", ["a"], 5, ["y"]), offer("y", ["a"], 6)], ["a"]) == ["y s0 6.00"]
  expect regrouped([offer("x", ["a"], 5), offer("y", ["a"], 6, ["x"])], ["a"]) == ["y s0 6.00"]
}

test "bundles that exclude each other can both be given, on different services" {
  expect regrouped([offer("x", ["a"], 5, ["y"]), offer("y", ["a"], 6)], ["a", "a"])
    == ["x s0 5.00", "y s1 6.00"]
}

test "a bundle isn't given without its services, or when it's worth nothing" {
  expect regrouped([offer("x", ["a", "b"], 5), offer("y", ["a"], 0)], ["a"]) == []
  expect regrouped([offer("x", ["a"], 5)], []) == []
}

test "a discount stops at its services' price, and a percentage is rounded down" {
  half = Bundle { ..offer("y", ["b"], 0), discount: :percent(50) }
  expect regrouped([offer("x", ["a"], 50), half], ["a", "b"]) == ["x s0 33.33", "y s1 16.66"]
}

test "a discount on any 12 of 24 channels goes to the 12 dearest" {
  channels = List.filled_by(24, at => "channel-{at}")
  services = household_on(channels).services
  lines = List.filled_by(24, at => Line { service: services[at], price: Money.units(100 * at) })
  pack = Bundle { id: "pack", needs: [Need { plans: channels, count: 12 }], discount: :percent(20) }

  // of 12 + 13 + ... + 23
  expect best_awards([pack], lines).map(award => award.discount) == [42.00]
}

// Makes a bundle that needs one service on any of these plans.
fn offer_on_any(id: Str, plans: List<Text>, amount: Amount, excludes: List<Text> = []) -> Bundle {
  Bundle { id, needs: [Need { plans }], discount: :amount(amount), excludes }
}

// The cents that the best grouping takes off services on plans a, b and so on, at these prices.
fn best_discount(bundles: [Bundle], prices: [Amount]) -> Int {
  services = household_on(List.filled_by(prices.size, at => "{Char(u8('a' + at))}")).services
  lines = List.filled_by(prices.size, at => Line { service: services[at], price: prices[at] })
  best_awards(bundles, lines).sum(award => award.discount.units)
}

test "an amount leaves the dearer service to a rival, whichever is decided first" {
  half = Bundle { ..offer_on_any("half", ["a", "b", "c"], 0), discount: :percent(50) }
  bundles = [
    offer_on_any("hub", ["a", "b", "c"], 5, ["half", "x", "y"]),
    half,
    offer_on_any("x", ["a", "b", "c"], 3),
    offer_on_any("y", ["a", "b", "c"], 2),
  ]

  expect best_discount(bundles, each([40.00, 10.00], [10.00, 40.00])) == 30_00
}

// All six fit only if hub shares a service with s, and leaves the other one to r.
test "services differ if a rival's rival wants only one of them" {
  bundles = [
    offer_on_any("p", ["c"], 1),
    offer_on_any("hub", ["a", "b", "c"], 9, ["p", "q", "r"]),
    offer_on_any("q", ["c"], 1),
    offer_on_any("r", ["a", "b"], 5, ["s"]),
    offer_on_any("s", [each("a", "b")], 4),
    offer_on_any("t", ["a", "b"], 1, ["s"]),
  ]

  expect best_discount(bundles, [10.00, 10.00, 10.00]) == 21_00
}

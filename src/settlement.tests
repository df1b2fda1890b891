import ./testing/helpers { example_account, example_catalog, month }

fn settle_keeping(ids: [Text], at: Str) -> Settlement {
  account = example_account()
  settle(account, account.select(ids), month(at))
}

test "only the agreements that lose a service are charged" {
  settlement = settle_keeping(["internet"], "2027-02")
  expect settlement.commitments.map(each => each.months_left) == [9, 15]
  expect settlement.commitments[0].owed == 72.00 and settlement.commitments[1].owed is none
  expect settlement.gifts[0].owed == 125.00
  expect settlement.total == 197.00
  expect settle_keeping(["internet", "tv"], "2027-02").total == 0
}

test "a gift is repaid once, however many of its services end" {
  expect settle_keeping([], "2027-02").total == 347.00  // 72 + 150 in fees, and 125 for the gift
}

test "an agreement whose term is over is left out" {
  expect settle_keeping([], "2028-04").total == 158.33
  expect settle_keeping([], "2028-05") == Settlement { commitments: [], gifts: [], total: 0 }
}

// Settles the example with its television on another plan, where both of its agreements allow some.
fn settle_switch(plan: Text, contract_allows: [Text], tablet_allows: [Text]) -> Settlement {
  var offers = example_catalog()
  offers.commitments[0].allows = contract_allows
  offers.gifts[0].allows = tablet_allows
  account = Account(offers, example_account().household)
  var kept = account.select(["internet", "tv"])
  kept[1].plan = plan
  settle(account, kept, month("2027-02"))
}

test "a switch costs as much as a drop, unless the agreement allows the new plan" {
  expect settle_switch("fiber", [], []) == settle_keeping(["internet"], "2027-02")
  expect settle_switch("fiber", ["tv", "mobile-max"], ["tv"]).total == 197.00
  expect settle_switch("fiber", ["fiber"], []).total == 125.00
  expect settle_switch("fiber", [], ["fiber"]).total == 72.00
  expect settle_switch("fiber", ["fiber"], ["mobile-max", "fiber"]).total == 0
}

test "a service that stays on its plan needn't be allowed it" {
  expect settle_switch("tv", ["fiber"], ["fiber"]).total == 0
}

import ./helpers { example_account, month }

fn settle_keeping(ids: [Text], at: Str) -> Settlement {
  account = example_account()
  settle(account, account.select(ids), month(at))
}

test "only the agreements that lose a service are charged" {
  settlement = settle_keeping(["internet"], "2027-02")
  expect settlement.commitments.map(each => each.months_left) == [9, 15]
  expect settlement.commitments[0].owed == 72.00 and settlement.commitments[1].owed is none
  expect settlement.gifts[0].owed == 125.00
  expect settlement.total == 197.00
  expect settle_keeping(["internet", "tv"], "2027-02").total == 0
}

test "a gift is repaid once, however many of its services end" {
  expect settle_keeping([], "2027-02").total == 347.00  // 72 + 150 in fees, and 125 for the gift
}

test "an agreement whose term is over is left out" {
  expect settle_keeping([], "2028-04").total == 158.33
  expect settle_keeping([], "2028-05") == Settlement { commitments: [], gifts: [], total: 0 }
}

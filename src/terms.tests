import ./testing/helpers { month }

test "a gift is repaid by the months left, rounded down" {
  gift = Gift { id: "tablet", value: 100.00, months: 3 }
  since = month("2026-11")
  repayments = month("2026-10").through(month("2027-03")).map(at => gift.repayment(since, at))
  expect repayments == [100.00, 100.00, 66.66, 33.33, 0, 0]
  expect gift.repayment(since, month("9999-12")) == 0
}

test "an exit fee is capped, falls each month, and stops with the term" {
  commitment = Commitment { id: "year", months: 12, fee: 20.00, per_month: 10.00, cap: 100.00 }
  since = month("2026-01")
  expect commitment.exit_fee(since, month("2026-01"), prices: 0) == 100.00
  expect commitment.exit_fee(since, month("2026-06"), prices: 0) == 90.00
  expect commitment.exit_fee(since, month("2026-12"), prices: 0) == 30.00
  expect commitment.exit_fee(since, month("2027-01"), prices: 0) == 0
}

test "a fee that's too large to hold is refused, unless its cap brings it down" {
  huge = Commitment { id: "year", months: 12, per_month: Money.units(Int.max_value()) }
  since = month("2026-01")
  expect huge.exit_fee(since, since, prices: 0) fails TooLarge {}
  expect Commitment { ..huge, cap: 5.00 }.exit_fee(since, since, prices: 0) == 5.00
}

test "a percentage is rounded down, added to the other two parts, and capped with them" {
  commitment = Commitment {
    id: "year",
    months: 12,
    fee: 20.00,
    per_month: 10.00,
    percent: 12.5,
    cap: 100.00,
  }

  since = month("2026-01")
  expect commitment.exit_fee(since, month("2026-10"), prices: 75_00) == 59.37
  expect commitment.exit_fee(since, month("2026-10"), prices: 400_08) == 100.00
  expect commitment.exit_fee(since, month("2027-01"), prices: 75_00) == 0
}

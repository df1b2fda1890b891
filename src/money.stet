// Exact amounts in one currency. The spec sets no largest amount, so arithmetic that could outgrow
// 64 bits of cents fails instead.

pub type Money = Decimal(2)
pub type Amount = Money where it >= 0
pub type Percent = Decimal(2) where 0 <= it <= 100

pub data TooLarge {}

pub TooLarge is Shown {
  fn text(self) -> Text { "the amounts are too large to add up" }
}

pub fn add(a: Money, b: Money) -> Money {
  claim if succeeds { result == a + b }

  a.checked_add(b) else fail TooLarge {}
}

pub fn total(amounts: [Amount]) -> Amount {
  claim if succeeds { result.units == amounts.sum(amount => amount.units) }

  var sum: Amount = 0
  for amount in amounts { sum = add(sum, amount) }
  sum
}

// Returns `part / whole` of an amount, rounded down to a cent.
pub fn share(amount: Amount, part: Int, whole: Int) -> Amount {
  require 0 <= part <= whole and whole > 0

  claim result.units == amount.units * part / whole
  claim result <= amount

  Money.units(Int(i128(amount.units) * part / whole))
}

expect total([0.10, 0.20]) == 0.30
expect total([Money.units(Int.max_value()), 0.01]) fails TooLarge {}
expect share(1.00, 2, 3) == 0.66
expect share(Money.units(Int.max_value()), 7, 7).units == Int.max_value()

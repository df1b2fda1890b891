// What leaving early costs: the fee for a broken commitment, and the repayment of a welcome gift.
import time { YearMonth }
import ./money { Amount, Money, Percent, TooLarge }

// The calendar has 10,000 years, so no term can be longer.
pub type Months = Int where 1 <= it <= 120_000

pub data Commitment {
  id: Text,
  months: Months,
  fee: Amount = 0,          // owed in full until the term is over
  per_month: Amount = 0,    // owed for each month that's left
  percent: Percent = 0,     // of the prices of the services that leave, in each of those months
  cap: Amount? = none,      // the most that those three can come to
  allows: List<Text> = [],  // the plans that its services may switch to without breaking it
}

pub data Gift { id: Text, value: Amount, months: Months, allows: List<Text> = [] }

// Counts the months of a term that begins in `since` and that aren't over when `month` begins.
pub fn months_left(term: Months, since: YearMonth, month: YearMonth) -> Int {
  spec passed = (month.year - since.year) * 12 + month.month - since.month

  claim result == if passed <= 0 { term } else if passed >= term { 0 } else { term - passed }

  term - since.months_until(month).clamp(0, term)
}

// The cents that it costs to leave with this many months left, in which the services that leave
// would have cost `prices` cents in all.
internal spec fn Commitment.cost_to_leave(self, left: Int, prices: Int) -> Int {
  uncapped = @fee.units + @per_month.units * left + prices * @percent.units / 100_00
  if left == 0 { 0 } else if @cap is some(cap) { min(uncapped, cap.units) } else { uncapped }
}

internal spec fn Gift.cost_to_leave(self, left: Int) -> Int { @value.units * left / @months }

// Returns the fee if `month` is the first month without the committed service. `prices` is in
// cents, and can be too large for an Amount even if the fee isn't.
internal fn Commitment.exit_fee(self, since: YearMonth, month: YearMonth, prices: i128) -> Amount {
  require prices >= 0

  claim if succeeds {
    result.units == @cost_to_leave(months_left(@months, since, month), prices)
  }

  claim if months_left(@months, since, month) == 0 { succeeds and result == 0 }
  claim if @cap is some(cap) { succeeds and result <= cap }

  left = months_left(@months, since, month)
  if left == 0 { return 0 }

  var cents = i128(@per_month.units) * left + @fee.units + prices * @percent.units / 100_00
  if @cap is some(cap) { cents = min(cents, i128(cap.units)) }
  Money.units(Int.of(cents) else fail TooLarge {})
}

// Returns what's repaid if `month` is the first month without a service that earned the gift.
internal fn Gift.repayment(self, since: YearMonth, month: YearMonth) -> Amount {
  claim result.units == @cost_to_leave(months_left(@months, since, month))
  claim 0 <= result <= @value

  money.share(@value, months_left(@months, since, month), @months)
}

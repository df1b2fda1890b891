// What leaving early costs: the fee for a broken commitment, and the repayment of a welcome gift.
import time { YearMonth }
import ./money { Amount, Money, TooLarge }

// The calendar has 10,000 years, so no term can be longer.
pub type Months = Int where 1 <= it <= 120_000

pub data Commitment {
  id: Text,
  months: Months,
  fee: Amount = 0,          // owed in full until the term is over
  per_month: Amount = 0,    // owed for each month that's left
  cap: Amount? = none,      // the most that those two can come to
  allows: List<Text> = [],  // the plans that its services may switch to without breaking it
}

pub data Gift { id: Text, value: Amount, months: Months, allows: List<Text> = [] }

// Counts the months of a term that begins in `since` and that aren't over when `month` begins.
pub fn months_left(term: Months, since: YearMonth, month: YearMonth) -> Int {
  spec passed = (month.year - since.year) * 12 + month.month - since.month

  claim result == if passed <= 0 { term } else if passed >= term { 0 } else { term - passed }

  term - since.months_until(month).clamp(0, term)
}

// The cents that it costs to leave with this many months left.
internal spec fn Commitment.cost_to_leave(self, left: Int) -> Int {
  uncapped = @fee.units + @per_month.units * left
  if left == 0 { 0 } else if @cap is some(cap) { min(uncapped, cap.units) } else { uncapped }
}

internal spec fn Gift.cost_to_leave(self, left: Int) -> Int { @value.units * left / @months }

// Returns the fee if `month` is the first month without the committed service.
internal fn Commitment.exit_fee(self, since: YearMonth, month: YearMonth) -> Amount {
  claim if succeeds {
    result.units == @cost_to_leave(months_left(@months, since, month))
  }

  claim if months_left(@months, since, month) == 0 { succeeds and result == 0 }
  claim if @cap is some(cap) { succeeds and result <= cap }

  left = months_left(@months, since, month)
  if left == 0 { return 0 }

  var cents = i128(@per_month.units) * left + @fee.units
  if @cap is some(cap) { cents = min(cents, i128(cap.units)) }
  Money.units(Int.of(cents) else fail TooLarge {})
}

// Returns what's repaid if `month` is the first month without a service that earned the gift.
internal fn Gift.repayment(self, since: YearMonth, month: YearMonth) -> Amount {
  claim result.units == @cost_to_leave(months_left(@months, since, month))
  claim 0 <= result <= @value

  money.share(@value, months_left(@months, since, month), @months)
}

pub proof fn repayment_never_grows(
  gift: Gift,
  since: YearMonth,
  early: YearMonth,
  late: YearMonth,
) {
  require early <= late

  claim gift.repayment(since, late) <= gift.repayment(since, early)
}

// Lays the old and the new bills out over time, and adds up what's saved.
part of quoting

// A run of months in which neither bill changes.
pub data Period { from: YearMonth, old_bill: Bill, new_bill: Bill }

pub data Month {
  month: YearMonth,
  old_bill: Amount,
  new_bill: Amount,
  exit_charges: Amount,
  setup_fees: Amount = 0,
  total_saved: Money,  // in this month and those before it, after exit charges and setup fees
}

pub spec fn are_in_order(periods: [Period]) -> Bool {
  periods.size > 0 and every i in 0..periods.size {
    every j in 0..i { periods[j].from < periods[i].from }
  }
}

// A period only begins when one of the bills changes.
pub spec fn begin_with_a_changed_bill(periods: [Period]) -> Bool {
  opaque

  every at in 1..periods.size {
    periods[at].old_bill != periods[at - 1].old_bill
      or periods[at].new_bill != periods[at - 1].new_bill
  }
}

// Each bill stays just as it was, unless a price on it changes or a discount on it runs out.
pub spec fn change_only_with_cause(periods: [Period]) -> Bool {
  opaque

  every at in 1..periods.size {
    periods[at].old_bill.follows(periods[at - 1].old_bill, periods[at].from)
      and periods[at].new_bill.follows(periods[at - 1].new_bill, periods[at].from)
  }
}

// The period that's in force this many months after the first one begins.
pub spec fn period_after(periods: [Period], passed: Int) -> Period? {
  first = try periods.first()
  periods.last_where(period => first.from.months_until(period.from) <= passed)
}

internal spec fn Period.is_fair_in(
  self,
  month: YearMonth,
  account: Account,
  kept: [Service],
) -> Bool {
  is_fair(@old_bill, account, account.household.services, month)
    and is_fair(@new_bill, account, kept, month)
}

// Each period's bills are right in its first month, and in every other month that it covers.
pub spec fn cover_every_month(
  periods: [Period],
  account: Account,
  kept: [Service],
  from: YearMonth,
) -> Bool {
  opaque

  periods.all(period => period.is_fair_in(period.from, account, kept)) and every month: YearMonth {
    if month >= from {
      period_after(periods, from.months_until(month)) is some(period)
        and period.is_fair_in(month, account, kept)
    }
  }
}

pub spec fn saving_after(periods: [Period], passed: Int) -> Int {
  period = period_after(periods, passed) else return 0
  period.old_bill.total.units - period.new_bill.total.units
}

// The cents saved in that month and those before it, after the cents that are paid up front.
pub spec fn total_saved_after(periods: [Period], up_front: Int, passed: Int) -> Int {
  range_list(0, passed + 1).sum(each => saving_after(periods, each)) - up_front
}

internal spec fn Month.is_row(
  self,
  passed: Int,
  periods: [Period],
  charges: Amount,
  fees: Amount,
) -> Bool {
  period_after(periods, passed) is some(period)
    and periods[0].from.months_until(@month) == passed
    and @old_bill == period.old_bill.total
    and @new_bill == period.new_bill.total
    and @exit_charges == (if passed == 0 { charges } else { 0 })
    and @setup_fees == (if passed == 0 { fees } else { 0 })
    and @total_saved.units == total_saved_after(periods, charges.units + fees.units, passed)
}

pub spec fn is_table(months: [Month], periods: [Period], charges: Amount, fees: Amount) -> Bool {
  opaque

  every passed, month in months { month.is_row(passed, periods, charges, fees) }
}

// The month that's named is the first from which the total saved stays above zero. None is named
// only if the new bill ends up as the higher one, or the family isn't ahead when the calendar ends.
pub spec fn is_payback(saves_from: YearMonth?, periods: [Period], up_front: Int) -> Bool {
  opaque

  opening = periods.first() else return false
  first = saves_from else {
    end = opening.from.months_until(YearMonth { year: 9999, month: 12 })
    return saving_after(periods, end) < 0 or total_saved_after(periods, up_front, end) <= 0
  }

  wait = opening.from.months_until(first)
  (wait == 0 or (wait > 0 and total_saved_after(periods, up_front, wait - 1) <= 0))
    and every passed: Int {
      if passed >= wait { total_saved_after(periods, up_front, passed) > 0 }
    }
}

fn periods_from(
  account: Account,
  kept: [Service],
  from: YearMonth,
  effort: Effort,
) -> List<Period> {
  proved require are_distinct_services(kept)

  claim if succeeds { are_in_order(result) and result[0].from == from }
  claim if succeeds { cover_every_month(result, account, kept, from) }
  claim if succeeds {
    begin_with_a_changed_bill(result) and change_only_with_cause(result)
  }

  var budget = Budget(effort)  // All the bills share it.
  services = account.household.services
  starts = price_changes(account, services + kept, from)
  var periods: List<Period> = [
    Period {
      from,
      old_bill: bill_for(account, services, from, edit budget),
      new_bill: bill_for(account, kept, from, edit budget),
    },
  ]

  for at in 1..starts.size {
    // The bills are right in each of the starts so far, even one in which no period begins.
    invariant every period in periods { starts[..at].has(period.from) }
    invariant every start in starts[..at] { are_fair_in(periods, start, account, kept) }

    last = periods[periods.size - 1]
    old_bill = changed_bill(last.old_bill, account, services, starts[at], edit budget)
    new_bill = changed_bill(last.new_bill, account, kept, starts[at], edit budget)

    // An offer can run out without changing either bill, as when the family never had it.
    if old_bill is none and new_bill is none { continue }
    periods.push(Period {
      from: starts[at],
      old_bill: old_bill else last.old_bill,
      new_bill: new_bill else last.new_bill,
    })
  }

  proof bills_last_between_starts(periods, starts, account, kept, from)
  periods
}

fn month_by_month(
  periods: [Period],
  charges: Amount,
  fees: Amount,
  last: YearMonth,
) -> List<Month> {
  proved require are_in_order(periods) and periods[0].from <= last

  claim if succeeds { result.size == periods[0].from.months_until(last) + 1 }
  claim if succeeds { is_table(result, periods, charges, fees) }

  var months = List<Month>(), total_saved: Money = 0
  for passed, month in periods[0].from.through(last) {
    // There's a right row for each month that has passed.
    invariant every at, row in months { row.is_row(at, periods, charges, fees) }
    invariant months.size == passed
    invariant total_saved.units
      == if passed == 0 {
        0
      } else {
        total_saved_after(periods, charges.units + fees.units, passed - 1)
      }

    prove periods[0].from.months_until(month) == passed
    period = period_of(periods, month)
    exit_charges: Amount = if months.is_empty() { charges } else { 0 }
    setup_fees: Amount = if months.is_empty() { fees } else { 0 }
    paid = money.add(exit_charges, setup_fees)
    total_saved = money.add(total_saved, money.add(period.saving(), -paid))
    months.push(Month {
      month,
      old_bill: period.old_bill.total,
      new_bill: period.new_bill.total,
      exit_charges,
      setup_fees,
      total_saved,
    })
  }

  months
}

fn first_saving_month(periods: [Period], up_front: Amount) -> YearMonth? {
  proved require are_in_order(periods)

  claim if succeeds { is_payback(result, periods, up_front.units) }

  from = periods[0].from
  last_change = periods[periods.size - 1].from
  savings = from.through(last_change).map(month => period_of(periods, month).saving())
  prove savings.size == from.months_until(last_change) + 1
  prove every passed, saving in savings { saving.units == saving_after(periods, passed) }
  prove every passed: Int {
    if passed >= 0 {
      saved_by(passed, up_front, savings) == total_saved_after(periods, up_front.units, passed)
    }
  } by {
    last_saving_goes_on(periods, up_front, savings, passed)
  }

  spec end = from.months_until(YearMonth { year: 9999, month: 12 })
  proof last_saving_goes_on(periods, up_front, savings, end)
  from.plus_months(try first_month_ahead(up_front, savings))
}

fn period_of(periods: [Period], month: YearMonth) -> read Period {
  proved require are_in_order(periods) and periods[0].from <= month

  claim period_after(periods, periods[0].from.months_until(month)) == result

  periods[periods.partition_point(period => period.from <= month) - 1]
}

// How much lower each bill is. It's negative if the lost discounts outweigh the dropped services.
pub fn Period.saving(self) -> Money { @old_bill.total - @new_bill.total }

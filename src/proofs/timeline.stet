// Lemmas that the claims in timeline.stet rest on.
part of quoting

// The last period to begin by this month has the right bills for it.
spec fn are_fair_in(
  periods: [Period],
  month: YearMonth,
  account: Account,
  kept: [Service],
) -> Bool {
  every at, period in periods {
    if period.from <= month and (at + 1 == periods.size or month < periods[at + 1].from) {
      period.is_fair_in(month, account, kept)
    }
  }
}

// Bills that are right in each month in which a price may change are right in those between.
proof fn bills_last_between_starts(
  periods: [Period],
  starts: [YearMonth],
  account: Account,
  kept: [Service],
  from: YearMonth,
) {
  require are_in_order(periods), periods[0].from == from
  require every period in periods { starts.has(period.from) }
  require every start in starts { are_fair_in(periods, start, account, kept) }
  require every i in 0..starts.size {
    every j in 0..i { starts[j] < starts[i] }
  }

  require every change: YearMonth {
    if change > from and is_price_change(account, account.household.services + kept, change) {
      starts.has(change)
    }
  }

  claim cover_every_month(periods, account, kept, from)

  prove every month: YearMonth {
    if month >= from {
      period_after(periods, from.months_until(month)) is some(period)
        and period.is_fair_in(month, account, kept)
    }
  } by {
    if period_after(periods, from.months_until(month)) is some(period)
        and starts.last_where(each => each <= month) is some(start) {
      bill_lasts_until_a_change(period.old_bill, account, account.household.services, start, month)
      bill_lasts_until_a_change(period.new_bill, account, kept, start, month)
    }
  }
}

proof fn last_saving_goes_on(periods: [Period], up_front: Amount, savings: [Money], passed: Int) {
  require are_in_order(periods), passed >= 0
  require savings.size == periods[0].from.months_until(periods[periods.size - 1].from) + 1
  require every at, saving in savings { saving.units == saving_after(periods, at) }
  decreases passed

  claim saving_after(periods, passed) == savings[min(passed, savings.size - 1)].units
  claim saved_by(passed, up_front, savings) == total_saved_after(periods, up_front.units, passed)

  if passed > 0 { last_saving_goes_on(periods, up_front, savings, passed - 1) }
}

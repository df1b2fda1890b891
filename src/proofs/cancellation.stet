// Lemmas that the claims of the cancellation module rest on.
part of cancellation

proof fn periods_last_until_the_next(
  periods: [Period],
  account: Account,
  kept: [Service],
  from: YearMonth,
) {
  require are_in_order(periods), periods[0].from == from
  require kept.all(service => account.household.services.has(service))
  require periods.all(period => period.is_fair_in(period.from, account, kept))
  require every change: YearMonth {
    if change > from and is_price_change(account, change) {
      periods.any(period => period.from == change)
    }
  }

  claim cover_every_month(periods, account, kept, from)

  prove every month: YearMonth {
    if month >= from {
      period_after(periods, from.months_until(month)) is some(period)
        and period.is_fair_in(month, account, kept)
    }
  } by {
    if period_after(periods, from.months_until(month)) is some(period) {
      bill_lasts_until_a_change(
        period.old_bill, account, account.household.services, period.from, month,
      )
      bill_lasts_until_a_change(period.new_bill, account, kept, period.from, month)
    }
  }
}

proof fn last_saving_repeats(periods: [Period], charges: Amount, savings: [Money], passed: Int) {
  require are_in_order(periods), passed >= 0
  require savings.size == periods[0].from.months_until(periods[periods.size - 1].from) + 1
  require every at, saving in savings { saving.units == saving_after(periods, at) }
  decreases passed

  claim saving_after(periods, passed) == savings[min(passed, savings.size - 1)].units
  claim saved_by(passed, charges, savings) == total_saved_after(periods, charges, passed)

  if passed > 0 { last_saving_repeats(periods, charges, savings, passed - 1) }
}

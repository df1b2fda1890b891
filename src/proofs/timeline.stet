// Lemmas that the claims in timeline.stet rest on.
part of quoting

proof fn periods_last_until_the_next(
  periods: [Period],
  account: Account,
  kept: [Service],
  from: YearMonth,
) {
  require are_in_order(periods), periods[0].from == from
  require periods.all(period => period.is_fair_in(period.from, account, kept))
  require every change: YearMonth {
    if change > from and is_price_change(account, account.household.services + kept, change) {
      periods.any(period => period.from == change)
    }
  }

  claim cover_every_month(periods, account, kept, from)

  prove every month: YearMonth {
    if month >= from {
      period_after(periods, from.months_until(month)) is some(period)
        and period.is_fair_in(month, account, kept)
    }
  } by {
    if period_after(periods, from.months_until(month)) is some(period) {
      bill_lasts_until_a_change(
        period.old_bill, account, account.household.services, period.from, month,
      )
      bill_lasts_until_a_change(period.new_bill, account, kept, period.from, month)
    }
  }
}

proof fn last_saving_goes_on(periods: [Period], up_front: Amount, savings: [Money], passed: Int) {
  require are_in_order(periods), passed >= 0
  require savings.size == periods[0].from.months_until(periods[periods.size - 1].from) + 1
  require every at, saving in savings { saving.units == saving_after(periods, at) }
  decreases passed

  claim saving_after(periods, passed) == savings[min(passed, savings.size - 1)].units
  claim saved_by(passed, up_front, savings) == total_saved_after(periods, up_front.units, passed)

  if passed > 0 { last_saving_goes_on(periods, up_front, savings, passed - 1) }
}

// The last of `changes` to begin by the time that this period does has the same bills.
spec fn is_covered(period: Period, changes: [Period]) -> Bool {
  any at, change in changes {
    change.from <= period.from
      and period.has_same_bills(change)
      and (at + 1 == changes.size or period.from < changes[at + 1].from)
  }
}

proof fn same_bills_cover_every_month(
  periods: [Period],
  changes: [Period],
  account: Account,
  kept: [Service],
  from: YearMonth,
) {
  require are_in_order(periods), are_in_order(changes)
  require periods[0].from == from, changes[0].from == from
  require cover_every_month(periods, account, kept, from)
  require changes.all(change => periods.has(change))
  require every period in periods { is_covered(period, changes) }

  claim cover_every_month(changes, account, kept, from)

  prove every month: YearMonth {
    if month >= from {
      period_after(changes, from.months_until(month)) is some(change)
        and change.is_fair_in(month, account, kept)
    }
  } by {
    if period_after(periods, from.months_until(month)) is some(period)
        and period_after(changes, from.months_until(month)) is some(change) {
      prove change.from <= period.from
    }
  }
}

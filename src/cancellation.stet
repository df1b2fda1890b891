// The library's entry point: compares dropping some services with keeping them all.
import json
import time { YearMonth }
import ./account { Account }
import ./billing {
  Bill, bill_for, bill_lasts_until_a_change, is_fair, is_price_change, price_changes,
}
import ./eligibility { Stranded, drop_services, is_outcome }
import ./household { Household, Service, are_distinct }
import ./money { Amount, Money, TooLarge }
import ./payback { first_month_ahead, saved_by }
import ./settlement {
  Settlement, is_settled, settle, settling_later_costs_no_more, stays_within_gifts,
}
import ./terms { Months }

pub data Quote {
  from: YearMonth,  // the first month without the dropped services
  dropped: List<Service>,
  stranded: List<Stranded>,
  kept: List<Service>,
  settlement: Settlement,
  periods: List<Period>,  // the first begins in `from`, and the last goes on forever
  months: List<Month>,
  saves_from: YearMonth?,  // this can be later than the last of `months`
}

// A run of months in which neither bill changes.
pub data Period { from: YearMonth, old_bill: Bill, new_bill: Bill }

pub data Month {
  month: YearMonth,
  old_bill: Amount,
  new_bill: Amount,
  exit_charges: Amount,
  total_saved: Money,  // in this month and those before it, after exit charges
}

pub type BadDate = not_started(id: Text, since: YearMonth) | past_calendar

pub BadDate is Shown {
  fn text(self) -> Text {
    match self {
      :not_started(id, since) => "{json.quote(id)} only starts in {since}, after the cancellation"
      :past_calendar => "the months to show run past 9999-12"
    }
  }
}

pub spec fn are_in_order(periods: [Period]) -> Bool {
  periods.size > 0 and every i in 0..periods.size {
    every j in 0..i { periods[j].from < periods[i].from }
  }
}

// The period that's in force this many months after the first one begins.
pub spec fn period_after(periods: [Period], passed: Int) -> Period? {
  first = try periods.first()
  periods.last_where(period => first.from.months_until(period.from) <= passed)
}

pub spec fn Period.is_fair_in(self, month: YearMonth, account: Account, kept: [Service]) -> Bool {
  is_fair(@old_bill, account, account.household.services, month)
    and is_fair(@new_bill, account, kept, month)
}

// Each period's bills are right in its first month, and in every other month that it covers.
pub spec fn cover_every_month(
  periods: [Period],
  account: Account,
  kept: [Service],
  from: YearMonth,
) -> Bool {
  opaque

  periods.all(period => period.is_fair_in(period.from, account, kept)) and every month: YearMonth {
    if month >= from {
      period_after(periods, from.months_until(month)) is some(period)
        and period.is_fair_in(month, account, kept)
    }
  }
}

pub spec fn saving_after(periods: [Period], passed: Int) -> Int {
  period = period_after(periods, passed) else return 0
  period.old_bill.total.units - period.new_bill.total.units
}

// The cents saved in that month and those before it, after the exit charges.
pub spec fn total_saved_after(periods: [Period], charges: Amount, passed: Int) -> Int {
  range_list(0, passed + 1).sum(each => saving_after(periods, each)) - charges.units
}

pub spec fn Month.is_row(self, passed: Int, periods: [Period], charges: Amount) -> Bool {
  period_after(periods, passed) is some(period)
    and periods[0].from.months_until(@month) == passed
    and @old_bill == period.old_bill.total
    and @new_bill == period.new_bill.total
    and @exit_charges == (if passed == 0 { charges } else { 0 })
    and @total_saved.units == total_saved_after(periods, charges, passed)
}

pub spec fn is_table(months: [Month], periods: [Period], charges: Amount) -> Bool {
  opaque

  every passed, month in months { month.is_row(passed, periods, charges) }
}

// The month that's named is the first from which the total saved stays above zero. None is named
// only if the new bill ends up as the higher one, or the family isn't ahead when the calendar ends.
pub spec fn is_payback(saves_from: YearMonth?, periods: [Period], charges: Amount) -> Bool {
  opaque

  opening = periods.first() else return false
  first = saves_from else {
    end = opening.from.months_until(YearMonth { year: 9999, month: 12 })
    return saving_after(periods, end) < 0 or total_saved_after(periods, charges, end) <= 0
  }

  wait = opening.from.months_until(first)
  (wait == 0 or (wait > 0 and total_saved_after(periods, charges, wait - 1) <= 0))
    and every passed: Int {
      if passed >= wait { total_saved_after(periods, charges, passed) > 0 }
    }
}

pub spec fn follows_rules(answer: Quote, account: Account) -> Bool {
  services = account.household.services
  is_outcome(account, answer.dropped, answer.kept, answer.stranded)
    and is_settled(answer.settlement, account, answer.kept, answer.from)
    and stays_within_gifts(answer.settlement, account)
    and answer.kept.all(service => services.has(service))
    and are_in_order(answer.periods)
    and answer.periods[0].from == answer.from
    and cover_every_month(answer.periods, account, answer.kept, answer.from)
    and is_table(answer.months, answer.periods, answer.settlement.total)
    and is_payback(answer.saves_from, answer.periods, answer.settlement.total)
}

pub spec fn have_started(home: Household, from: YearMonth) -> Bool {
  home.services.all(service => service.since <= from)
    and home.commitments.all(agreement => agreement.since <= from)
    and home.gifts.all(agreement => agreement.since <= from)
}

// The ids are the household's, everything has started by `from`, and the table fits the calendar.
pub spec fn is_valid_request(
  home: Household,
  ids: [Text],
  from: YearMonth,
  months: Months,
) -> Bool {
  ids.all(id => home.services.any(service => service.id == id))
    and have_started(home, from)
    and months <= from.months_until(YearMonth { year: 9999, month: 12 }) + 1
}

// Works out what happens if the services with these ids aren't billed from the month `from` on.
pub fn quote(account: Account, ids: [Text], from: YearMonth, months: Months = 24) -> Quote {
  claim if is_valid_request(account.household, ids, from, months) {
    succeeds or fails TooLarge
  } else {
    fails
  }

  claim if succeeds { follows_rules(result, account) }
  claim if succeeds { result.from == from and result.months.size == months }
  claim if succeeds {
    result.dropped == account.household.services.filter(service => ids.has(service.id))
  }

  claim if succeeds {
    every service in result.kept { not ids.has(service.id) }
  }

  // The table never shows the family behind once it's been told that it saves money.
  claim if succeeds and result.saves_from is some(first) {
    every row in result.months {
      if row.month >= first { row.total_saved > 0 }
    }
  }

  quote_without(account, account.select(ids), from, months)
}

pub proof fn order_is_ignored(
  account: Account,
  ids: [Text],
  reordered: [Text],
  from: YearMonth,
  months: Months,
) {
  require is_permutation(ids, reordered)

  claim if quote(account, ids, from, months) returns first {
    quote(account, reordered, from, months) == first
  }

  prove every id: Text { ids.has(id) == reordered.has(id) }
}

// Waiting to drop the same services never raises a gift's repayment, or the exit charges' total.
pub proof fn waiting_never_costs_more(
  account: Account,
  ids: [Text],
  early: YearMonth,
  late: YearMonth,
  months: Months,
  later_months: Months,
) {
  require early <= late

  claim if quote(account, ids, early, months) returns first
      and quote(account, ids, late, later_months) returns second {
    second.settlement.costs_no_more_than(first.settlement)
  }

  if quote(account, ids, early, months) returns first
      and quote(account, ids, late, later_months) returns second {
    prove first.kept == second.kept
    settling_later_costs_no_more(
      account, first.kept, early, late, first.settlement, second.settlement,
    )
  }
}

fn quote_without(account: Account, dropped: [Service], from: YearMonth, months: Months) -> Quote {
  claim if succeeds { follows_rules(result, account) }
  claim if succeeds { result.from == from and result.months.size == months }
  claim if succeeds { result.dropped == dropped }
  claim if succeeds {
    every service in result.kept { not dropped.has(service) }
  }

  check_started(account.household, from)
  last_shown = from.plus_months(months - 1) else fail BadDate.past_calendar

  outcome = drop_services(account, dropped)
  settlement = settle(account, outcome.kept, from)
  periods = periods_from(account, outcome.kept, from)

  Quote {
    from,
    dropped,
    stranded: outcome.stranded,
    kept: outcome.kept,
    months: month_by_month(periods, settlement.total, last_shown),
    saves_from: first_saving_month(periods, settlement.total),
    settlement,
    periods,
  }
}

// A service that starts later would be billed too early, and could support a discount before it's
// there.
fn check_started(home: Household, from: YearMonth) {
  claim succeeds == have_started(home, from)

  for service in home.services {
    if service.since > from { fail BadDate.not_started(service.id, service.since) }
  }

  for agreement in home.commitments + home.gifts {
    if agreement.since > from { fail BadDate.not_started(agreement.terms, agreement.since) }
  }
}

fn periods_from(account: Account, kept: [Service], from: YearMonth) -> List<Period> {
  proved require are_distinct(kept) and kept.all(service => account.household.services.has(service))

  claim if succeeds { are_in_order(result) and result[0].from == from }
  claim if succeeds { cover_every_month(result, account, kept, from) }

  starts = price_changes(account, from)
  periods = starts.map(month => Period {
    from: month,
    old_bill: bill_for(account, account.household.services, month),
    new_bill: bill_for(account, kept, month),
  })

  prove every change: YearMonth {
    if starts.has(change) { periods.any(period => period.from == change) }
  }

  proof periods_last_until_the_next(periods, account, kept, from)
  periods
}

proof fn periods_last_until_the_next(
  periods: [Period],
  account: Account,
  kept: [Service],
  from: YearMonth,
) {
  require are_in_order(periods), periods[0].from == from
  require kept.all(service => account.household.services.has(service))
  require periods.all(period => period.is_fair_in(period.from, account, kept))
  require every change: YearMonth {
    if change > from and is_price_change(account, change) {
      periods.any(period => period.from == change)
    }
  }

  claim cover_every_month(periods, account, kept, from)

  prove every month: YearMonth {
    if month >= from {
      period_after(periods, from.months_until(month)) is some(period)
        and period.is_fair_in(month, account, kept)
    }
  } by {
    if period_after(periods, from.months_until(month)) is some(period) {
      prove from <= period.from <= month
      prove every other in periods { other.from <= period.from or other.from > month }
      bill_lasts_until_a_change(
        period.old_bill, account, account.household.services, period.from, month,
      )
      bill_lasts_until_a_change(period.new_bill, account, kept, period.from, month)
    }
  }
}

fn month_by_month(periods: [Period], charges: Amount, last: YearMonth) -> List<Month> {
  proved require are_in_order(periods) and periods[0].from <= last

  claim if succeeds { result.size == periods[0].from.months_until(last) + 1 }
  claim if succeeds { is_table(result, periods, charges) }

  var months = List<Month>(), total_saved: Money = 0
  for passed, month in periods[0].from.through(last) {
    invariant months.size == passed
    invariant every at, row in months { row.is_row(at, periods, charges) }
    invariant total_saved.units
      == if passed == 0 { 0 } else { total_saved_after(periods, charges, passed - 1) }

    prove periods[0].from.months_until(month) == passed
    period = period_of(periods, month)
    exit_charges: Amount = if months.is_empty() { charges } else { 0 }
    total_saved = money.add(total_saved, money.add(period.saving(), -exit_charges))
    months.push(Month {
      month,
      old_bill: period.old_bill.total,
      new_bill: period.new_bill.total,
      exit_charges,
      total_saved,
    })
  }

  months
}

fn first_saving_month(periods: [Period], exit_charges: Amount) -> YearMonth? {
  proved require are_in_order(periods)

  claim if succeeds { is_payback(result, periods, exit_charges) }

  from = periods[0].from
  last_change = periods[periods.size - 1].from
  savings = from.through(last_change).map(month => period_of(periods, month).saving())
  prove savings.size == from.months_until(last_change) + 1
  prove every passed, saving in savings { saving.units == saving_after(periods, passed) }
  prove every passed: Int {
    if passed >= 0 {
      saved_by(passed, exit_charges, savings) == total_saved_after(periods, exit_charges, passed)
    }
  } by {
    last_saving_repeats(periods, exit_charges, savings, passed)
  }

  spec end = from.months_until(YearMonth { year: 9999, month: 12 })
  proof last_saving_repeats(periods, exit_charges, savings, end)
  from.plus_months(try first_month_ahead(exit_charges, savings))
}

proof fn last_saving_repeats(periods: [Period], charges: Amount, savings: [Money], passed: Int) {
  require are_in_order(periods), passed >= 0
  require savings.size == periods[0].from.months_until(periods[periods.size - 1].from) + 1
  require every at, saving in savings { saving.units == saving_after(periods, at) }
  decreases passed

  claim saving_after(periods, passed) == savings[min(passed, savings.size - 1)].units
  claim saved_by(passed, charges, savings) == total_saved_after(periods, charges, passed)

  if passed > 0 { last_saving_repeats(periods, charges, savings, passed - 1) }
}

fn period_of(periods: [Period], month: YearMonth) -> read Period {
  proved require are_in_order(periods) and periods[0].from <= month

  claim period_after(periods, periods[0].from.months_until(month)) == result

  periods[periods.partition_point(period => period.from <= month) - 1]
}

// How much lower each bill is. It's negative if the lost discounts outweigh the dropped services.
pub fn Period.saving(self) -> Money { @old_bill.total - @new_bill.total }

// Compares dropping, switching and adding services with leaving them all as they are.
part timeline, two_quotes, proofs/timeline

import json
import time { YearMonth }
import ./account { Account }
import ./billing {
  Bill, bill_for, bill_lasts_until_a_change, changed_bill, is_fair, is_price_change, price_changes,
}
import ./budget { Budget, Effort, TooManyBundles }
import ./catalog { BadId }
import ./changes {
  BadChange, Changes, changes_are_made, later_changes_want_the_same, same_changes_mean_the_same,
  same_changes_sort_alike,
}
import ./eligibility {
  Outcome, Stranded, alike_services_survive, could_survive, follow_losses, is_outcome,
  stranded_ones_cannot_survive,
}
import ./household { Household, Service, are_distinct_services }
import ./money { Amount, Money, TooLarge }
import ./payback { first_month_ahead, saved_by }
import ./settlement {
  Settlement, charges_nothing_twice, is_settled, settle, settling_later_costs_no_more,
  spares_what_stays, stays_within_gifts,
}
import ./setup { Setup, are_set_up, setups_for }
import ./terms { Months }

pub data Quote {
  from: YearMonth,  // the month in which the changes happen
  dropped: List<Service>,
  stranded: List<Stranded>,
  kept: List<Service>,  // all that are on the new bills, with those that are switched or added
  settlement: Settlement,
  setups: List<Setup> = [],  // the switched and added services, in the order of `kept`
  setup_fees: Amount = 0,    // their total
  periods: List<Period>,     // the first begins in `from`, and the last goes on forever
  months: List<Month>,
  saves_from: YearMonth?,  // this can be later than the last of `months`
}

pub type BadDate = not_started(id: Text, since: YearMonth) | past_calendar

pub BadDate is Shown {
  fn text(self) -> Text {
    match self {
      :not_started(id, since) => "{json.quote(id)} only starts in {since}, after the cancellation"
      :past_calendar => "the months to show run past 9999-12"
    }
  }
}

// Ties each part of a quote to the account, to the services that are wanted after the changes, and
// to the parts that it's worked out from.
pub spec fn follows_rules(answer: Quote, account: Account, wanted: [Service]) -> Bool {
  is_outcome(account, wanted, answer.kept, answer.stranded)
    and answer.kept.all(service => wanted.has(service))
    and is_priced(answer, account)
}

// All of a quote's amounts are right for the services that it keeps.
pub spec fn is_priced(answer: Quote, account: Account) -> Bool {
  charges = answer.settlement.total
  is_settled(answer.settlement, account, answer.kept, answer.from)
    and stays_within_gifts(answer.settlement, account)
    and spares_what_stays(answer.settlement, account, answer.kept)
    and charges_nothing_twice(answer.settlement)
    and are_set_up(answer.setups, account, answer.kept)
    and answer.setup_fees.units == answer.setups.sum(setup => setup.fee.units)
    and are_in_order(answer.periods)
    and begin_with_a_changed_bill(answer.periods)
    and change_only_with_cause(answer.periods)
    and answer.periods[0].from == answer.from
    and cover_every_month(answer.periods, account, answer.kept, answer.from)
    and is_table(answer.months, answer.periods, charges, answer.setup_fees)
    and is_payback(answer.saves_from, answer.periods, charges.units + answer.setup_fees.units)
}

pub spec fn have_started(home: Household, from: YearMonth) -> Bool {
  home.services.all(service => service.since <= from)
    and home.commitments.all(agreement => agreement.since <= from)
    and home.gifts.all(agreement => agreement.since <= from)
}

// Everything has started by `from`, and the table fits the calendar.
pub spec fn are_valid_dates(home: Household, from: YearMonth, months: Months) -> Bool {
  have_started(home, from) and months <= from.months_until(YearMonth { year: 9999, month: 12 }) + 1
}

pub spec fn is_valid_request(
  home: Household,
  ids: [Text],
  from: YearMonth,
  months: Months,
) -> Bool {
  ids.all(id => home.services.any(service => service.id == id))
    and are_valid_dates(home, from, months)
}

// Works out what happens if the services with these ids aren't billed from the month `from` on.
pub fn quote(
  account: Account,
  ids: [Text],
  from: YearMonth,
  months: Months,
  effort: Effort,
) -> Quote {
  spec remaining = account.household.services.filter(service => not ids.has(service.id))

  claim if is_valid_request(account.household, ids, from, months) {
    succeeds or fails TooLarge or fails TooManyBundles
  } else {
    fails
  }

  claim if succeeds { follows_rules(result, account, remaining) }
  claim if succeeds { result.from == from and result.months.size == months }
  claim if succeeds {
    result.dropped == account.household.services.filter(service => ids.has(service.id))
  }

  claim if succeeds {
    every service in result.kept { not ids.has(service.id) }
  }

  claim if succeeds { result.setups == [] and result.setup_fees == 0 }

  // The table never shows the family behind once it's been told that it saves money.
  claim if succeeds and result.saves_from is some(first) {
    every row in result.months {
      if row.month >= first { row.total_saved > 0 }
    }
  }

  dropped = account.select(ids)
  wanted = account.household.services.filter(service => not ids.has(service.id))
  quote_for(account, dropped, follow_losses(account, wanted), from, months, effort)
}

// Works out what happens if all of these changes are made together, in the month `from`.
pub fn quote_changes(
  account: Account,
  changes: Changes,
  from: YearMonth,
  months: Months,
  effort: Effort,
) -> Quote {
  spec home = account.household

  claim if not (changes.fit(account) and are_valid_dates(home, from, months)) { fails }

  // Sound changes aren't refused if the switched and added services could work, with any others.
  claim if are_valid_dates(home, from, months)
      and changes.in_order().apply(account, from) returns asked {
    every group: List<Service> {
      if could_survive(account, asked, group)
          and asked.all(service => home.services.has(service) or group.has(service)) {
        succeeds or fails TooLarge or fails TooManyBundles
      }
    }
  }

  claim if succeeds {
    changes.in_order().apply(account, from) returns asked
      and follows_rules(result, account, asked)
      and every service: Service { asked.has(service) == changes.ask_for(service, home, from) }
  }

  claim if succeeds { result.from == from and result.months.size == months }
  claim if succeeds {
    result.dropped == home.services.filter(service => changes.drop.has(service.id))
  }

  // No switch or addition is lost, and nothing is billed that's dropped or on a plan that was left.
  claim if succeeds {
    every period in result.periods {
      changes.are_made(period.new_bill.lines.map(line => line.service))
    }
  }

  claim if succeeds and result.saves_from is some(first) {
    every row in result.months {
      if row.month >= first { row.total_saved > 0 }
    }
  }

  sorted = changes.in_order()
  proof same_changes_mean_the_same(changes, sorted, account, from)
  wanted = sorted.apply(account, from)
  outcome = follow_losses(account, wanted)

  // A switched or added service isn't among the household's, since its plan or its id is new.
  if outcome.stranded.first_where(each => not account.household.services.has(each.service))
      is some(lost) {
    proof stranded_ones_cannot_survive(account, wanted, outcome, lost)
    fail BadChange.unmet_need(lost.service.id, lost.unmet)
  }

  prove wanted.all(service => home.services.has(service) or outcome.kept.has(service))
  proof changes_are_made(changes, account, from, wanted, outcome.kept)
  quote_for(account, account.select(sorted.drop), outcome, from, months, effort)
}

// Prices the services that are kept, once either call has worked out which those are.
fn quote_for(
  account: Account,
  dropped: [Service],
  outcome: Outcome,
  from: YearMonth,
  months: Months,
  effort: Effort,
) -> Quote {
  proved require are_distinct_services(outcome.kept)

  claim if succeeds { is_priced(result, account) }
  claim if succeeds { result.from == from and result.months.size == months }
  claim if succeeds { result.dropped == dropped }
  claim if succeeds {
    result.kept == outcome.kept and result.stranded == outcome.stranded
  }

  claim if succeeds {
    every period in result.periods {
      period.new_bill.lines.map(line => line.service) == outcome.kept
    }
  }

  check_started(account.household, from)
  last_shown = from.plus_months(months - 1) else fail BadDate.past_calendar

  settlement = settle(account, outcome.kept, from)
  setups = setups_for(account, outcome.kept)
  setup_fees = money.total(setups.map(setup => setup.fee))
  periods = periods_from(account, outcome.kept, from, effort)

  Quote {
    from,
    dropped,
    stranded: outcome.stranded,
    kept: outcome.kept,
    months: month_by_month(periods, settlement.total, setup_fees, last_shown),
    saves_from: first_saving_month(periods, money.add(settlement.total, setup_fees)),
    settlement,
    setups,
    setup_fees,
    periods,
  }
}

// A service that starts later would be billed too early, and could support a discount before it's
// there.
fn check_started(home: Household, from: YearMonth) {
  claim succeeds == have_started(home, from)

  for service in home.services {
    if service.since > from { fail BadDate.not_started(service.id, service.since) }
  }

  for agreement in home.commitments + home.gifts {
    if agreement.since > from { fail BadDate.not_started(agreement.terms, agreement.since) }
  }
}

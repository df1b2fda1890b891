// What's proved of two quotes for one account: the order of the changes doesn't matter, and waiting
// never raises the exit charges.
part of quoting

// The same services to drop give the same quote, in whatever order they're named.
pub proof fn order_is_ignored(
  account: Account,
  ids: [Text],
  reordered: [Text],
  from: YearMonth,
  months: Months,
  effort: Effort,
) {
  require is_permutation(ids, reordered)

  claim if quote(account, ids, from, months, effort) returns first {
    quote(account, reordered, from, months, effort) == first
  }

  claim if quote(account, ids, from, months, effort) fails TooManyBundles(_) {
    quote(account, reordered, from, months, effort) fails TooManyBundles(_)
  }

  prove every id: Text { ids.has(id) == reordered.has(id) }
}

// The same changes give the same quote or refusal, in whatever order and however often they're
// named.
pub proof fn order_of_changes_is_ignored(
  account: Account,
  changes: Changes,
  reordered: Changes,
  from: YearMonth,
  months: Months,
  effort: Effort,
) {
  require changes.are_same_as(reordered)

  claim if quote_changes(account, changes, from, months, effort) returns first {
    quote_changes(account, reordered, from, months, effort) == first
  }

  claim if quote_changes(account, changes, from, months, effort) fails BadChange(first) {
    quote_changes(account, reordered, from, months, effort) fails BadChange(second)
      and first == second
  }

  claim if quote_changes(account, changes, from, months, effort) fails BadId(first) {
    quote_changes(account, reordered, from, months, effort) fails BadId(second) and first == second
  }

  claim if quote_changes(account, changes, from, months, effort) fails TooManyBundles(_) {
    quote_changes(account, reordered, from, months, effort) fails TooManyBundles(_)
  }

  same_changes_sort_alike(changes, reordered)
}

// Waiting to drop the same services never raises a gift's repayment, or the exit charges' total.
pub proof fn waiting_never_costs_more(
  account: Account,
  ids: [Text],
  early: YearMonth,
  late: YearMonth,
  months: Months,
  later_months: Months,
  effort: Effort,
  later_effort: Effort,
) {
  require early <= late

  claim if quote(account, ids, early, months, effort) returns first
      and quote(account, ids, late, later_months, later_effort) returns second {
    second.settlement.costs_no_more_than(first.settlement)
  }

  if quote(account, ids, early, months, effort) returns first
      and quote(account, ids, late, later_months, later_effort) returns second {
    prove first.kept == second.kept
    settling_later_costs_no_more(
      account, first.kept, second.kept, early, late, first.settlement, second.settlement,
    )
  }
}

// Waiting to make the same changes never raises a gift's repayment, or the exit charges' total.
pub proof fn later_changes_never_cost_more(
  account: Account,
  changes: Changes,
  early: YearMonth,
  late: YearMonth,
  months: Months,
  later_months: Months,
  effort: Effort,
  later_effort: Effort,
) {
  require early <= late

  claim if quote_changes(account, changes, early, months, effort) returns first
      and quote_changes(account, changes, late, later_months, later_effort) returns second {
    second.settlement.costs_no_more_than(first.settlement)
  }

  if quote_changes(account, changes, early, months, effort) returns first
      and quote_changes(account, changes, late, later_months, later_effort) returns second
      and changes.in_order().apply(account, early) returns wanted
      and changes.in_order().apply(account, late) returns later_wanted {
    later_changes_want_the_same(changes, account.household, early, late, wanted, later_wanted)
    alike_services_survive(
      account,
      wanted,
      Outcome { kept: first.kept, stranded: first.stranded },
      later_wanted,
      Outcome { kept: second.kept, stranded: second.stranded },
    )
    settling_later_costs_no_more(
      account, first.kept, second.kept, early, late, first.settlement, second.settlement,
    )
  }
}

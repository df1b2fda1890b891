// Lemmas that the claims of the changes module rest on.
part of changes

pub proof fn same_changes_mean_the_same(a: Changes, b: Changes, account: Account, from: YearMonth) {
  require a.are_same_as(b)

  claim a.fit(account) == b.fit(account)
  claim every service: Service {
    a.ask_for(service, account.household, from) == b.ask_for(service, account.household, from)
  }
}

// If nothing that's new to the household is lost, what's kept has all of the changes.
pub proof fn changes_are_made(
  changes: Changes,
  account: Account,
  from: YearMonth,
  wanted: [Service],
  kept: [Service],
) {
  require changes.fit(account)
  require every service: Service {
    wanted.has(service) == changes.ask_for(service, account.household, from)
  }

  require kept.all(service => wanted.has(service))
  require wanted.all(service => account.household.services.has(service) or kept.has(service))

  claim changes.are_made(kept)

  home = account.household
  prove every choice in changes.add { choice.is_made(kept) } by {
    prove kept.has(Service { id: choice.service, plan: choice.plan, since: from })
  }

  prove every choice in changes.switch { choice.is_made(kept) } by {
    if home.services.first_where(each => each.id == choice.service) is some(before) {
      prove kept.has(Service { ..before, plan: choice.plan })
    }
  }
}

pub proof fn same_changes_sort_alike(a: Changes, b: Changes) {
  require a.are_same_as(b)

  claim identical(a.in_order(), b.in_order())
}

// The month of the changes only decides when the added services start.
pub proof fn later_changes_want_the_same(
  changes: Changes,
  home: Household,
  early: YearMonth,
  late: YearMonth,
  first: [Service],
  second: [Service],
) {
  require every service: Service { first.has(service) == changes.ask_for(service, home, early) }
  require every service: Service { second.has(service) == changes.ask_for(service, home, late) }

  claim have_likes_in(first, second)

  prove every service in first {
    second.has(service) or second.has(Service { ..service, since: late })
  }
}

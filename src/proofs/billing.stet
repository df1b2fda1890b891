// Lemmas that the claims of the billing module rest on.
part of billing

pub proof fn bill_lasts_until_a_change(
  bill: Bill,
  account: Account,
  active: [Service],
  start: YearMonth,
  month: YearMonth,
) {
  require is_fair(bill, account, active, start), start <= month
  require every change: YearMonth {
    if start < change <= month { not is_price_change(account, active, change) }
  }

  claim is_fair(bill, account, active, month)

  prove every line in bill.lines {
    price_due(account, line.service, active, month)
      == price_due(account, line.service, active, start)
  } by {
    if account.listed_plan(line.service) is some(plan)
        and plan.intro is some(intro)
        and line.service.since.plus_months(intro.months) is some(change) {
      prove is_price_change(account, active, change)
    }
  }

  prove every award in bill.awards {
    if award.bundle.through is some(last) { month <= last }
  } by {
    if award.bundle.through is some(last) and last.plus_months(1) is some(change) {
      prove is_price_change(account, active, change)
    }
  }
}

proof fn extras_lead_back(account: Account, active: [Service]) {
  spec plans = account.catalog.plans

  claim every service in active { leads_back(account, service, active, plans.size) }

  prove every ranks: List<Int> {
    if account.catalog.is_ranked_by(ranks) {
      every service in active { leads_back(account, service, active, plans.size) }
    }
  } by {
    prove every service in active { leads_back(account, service, active, plans.size) } by {
      ranks_lead_back(account, ranks, service, active, plans.size)
    }
  }
}

// Each step goes to a plan of a lower rank, so the steps can't run out.
proof fn ranks_lead_back(
  account: Account,
  ranks: [Int],
  service: Service,
  active: [Service],
  steps: Int,
) {
  require account.catalog.is_ranked_by(ranks)
  require every at, plan in account.catalog.plans {
    if plan.id == service.plan { ranks[at] < steps }
  }

  decreases steps

  claim leads_back(account, service, active, steps)

  if qualifies_as_free(account, service, active)
      and account.listed_plan(service) is some(plan)
      and plan.free_with is some(needs) {
    others = active.filter(other => other.id != service.id)
    prove others.count(other => needs[0].plans.has(other.plan)) >= 1
    if others.first_where(other => needs[0].plans.has(other.plan)) is some(other) {
      ranks_lead_back(account, ranks, other, active, steps - 1)
    }
  }
}

// The service costs `before` until the age `change`, and `after` from then on.
proof fn two_prices_add_up(
  account: Account,
  service: Service,
  active: [Service],
  start: Int,
  end: Int,
  change: Int,
  before: Int,
  after: Int,
) {
  require start <= end
  require every age: Int {
    price_at_age(account, service, active, age) == if age < change { before } else { after }
  }

  decreases end - start

  spec split = min(max(change, start), end)

  claim prices_due(account, service, active, start, end)
    == before * (split - start) + after * (end - split)

  if start < end {
    two_prices_add_up(account, service, active, start, end - 1, change, before, after)
  }
}

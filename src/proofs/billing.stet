// Lemmas that the claims of the billing module rest on.
part of billing

pub proof fn bill_lasts_until_a_change(
  bill: Bill,
  account: Account,
  active: [Service],
  start: YearMonth,
  month: YearMonth,
) {
  require is_fair(bill, account, active, start), start <= month
  require active.all(service => account.household.services.has(service))
  require every change: YearMonth {
    if start < change <= month { not is_price_change(account, change) }
  }

  claim is_fair(bill, account, active, month)

  prove every line in bill.lines {
    price_due(account, line.service, active, month)
      == price_due(account, line.service, active, start)
  } by {
    if account.listed_plan(line.service) is some(plan)
        and plan.intro is some(intro)
        and line.service.since.plus_months(intro.months) is some(change) {
      prove is_price_change(account, change)
    }
  }

  prove every award in bill.awards {
    if award.bundle.through is some(last) { month <= last }
  } by {
    if award.bundle.through is some(last) and last.plus_months(1) is some(change) {
      prove is_price_change(account, change)
    }
  }
}

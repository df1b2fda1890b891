import ./catalog { Catalog, Need, Plan }
import ./testing/helpers { example_account, household_on, month }

fn full_bill(account: Account, at: Str) -> Bill {
  var budget = Budget(1)
  bill_for(account, account.household.services, month(at), edit budget)
}

fn price_changes_from(account: Account, from: YearMonth) -> List<YearMonth> {
  price_changes(account, account.household.services, from)
}

// Makes an account with one line at 10.00, and a bundle of 6.00 for each of these last months.
fn line_with_bundles(last_months: [Text]) -> Account {
  bundles = last_months.map(last => Bundle {
    id: last,
    needs: [Need { plans: ["line"] }],
    discount: :amount(6),
    through: month(last),
  })

  Account(Catalog { plans: [Plan { id: "line", price: 10 }], bundles }, household_on(["line"]))
}

test "the family's bill rises when the introductory price runs out" {
  account = example_account()
  expect full_bill(account, "2027-04").total == 149.00
  expect full_bill(account, "2027-05").total == 189.00
  expect price_changes_from(account, month("2027-02")) == [month("2027-02"), month("2027-05")]
  expect price_changes_from(account, month("2027-05")) == [month("2027-05")]
}

test "an extra is billed once a service that made it free is gone" {
  account = example_account()
  active = account.select(["internet", "movies", "backup"])
  var budget = Budget(1)
  bill = bill_for(account, active, month("2027-02"), edit budget)
  expect bill.free_extras.map(extra => extra.id) == ["backup"]
  expect bill.total == 72.00
}

test "a bundle is given through its last month, and stacked ones stop at a bill of zero" {
  account = line_with_bundles(["2026-12", "9999-12"])
  expect full_bill(account, "2026-12").total == 0
  expect full_bill(account, "2027-01").total == 4.00
  expect price_changes_from(account, month("2026-01")) == [month("2026-01"), month("2027-01")]
}

test "the introductory price of a service that the household lacks runs out too" {
  services = [Service { id: "second-tv", plan: "tv", since: month("2027-02") }]
  expect price_changes(example_account(), services, month("2027-02"))
    == [month("2027-02"), month("2028-02")]
}

test "a service's prices over several months add up to its lines on those bills" {
  account = example_account()
  services = account.household.services
  bills = month("2027-02").through(month("2027-07")).map(at => full_bill(account, "{at}"))
  (first, count) = (each(0..4), each(0..4))
  for at, service in services {
    start = service.since.months_until(month("2027-02")) + first
    expect price_over(account, service, services, start, start + count)
      == bills[first..first + count].sum(bill => bill.lines[at].price.units)
  }
}

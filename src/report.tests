import random
import ./account { Account }
import ./catalog { BadId, Need }
import ./changes { BadChange }
import ./money { Money }
import ./quoting
import ./testing/draws { draw_accepted_world, draw_changes }
import ./testing/helpers { asking, example_account, month }

// Returns the words of each row of the table whose heading begins this way, if there is one.
fn rows_under(report: Str, heading: Str) -> List<Row> {
  section = report.split_text("\n\n").first_where(each => each.starts_with(heading)) else return []
  section.lines()[1..].map(line => line.words().map(word => "{word}"))
}

// Reads a column of amounts, counting from 1 at the right.
fn cents_in(rows: [Row], column: Int) -> List<Int> {
  rows.map(row => match row[row.size - column] {
    "-" | "free" => 0
    cell => (Money.read(cell) else panic("that isn't an amount")).units
  })
}

fn expect_sums(report: Str, answer: Quote) {
  owed =
    (answer.settlement.commitments + answer.settlement.gifts).map(each => each.owed?.units else 0)
  expect cents_in(rows_under(report, "Agreement"), 1)
    == if owed.sum() > 0 { owed + [owed.sum()] } else { owed }

  for period in answer.periods {
    rows = rows_under(report, "Each month from {period.from}")
    for (column, bill) in [(2, period.old_bill), (1, period.new_bill)] {
      cents = cents_in(rows, column)
      expect cents.last() == bill.total.units
      expect max(0, cents[..cents.size - 1].sum()) == bill.total.units
    }
  }
}

test "a report prints the quote's amounts, and they add up to its totals" (seed: u64) {
  var rng = random.new(seed)
  world = draw_accepted_world(edit rng)
  answer = quoting.quote(Account(world.offers, world.home), ["s0"], month("2027-01"), 8, 1)
  report = describe(answer)
  expect_sums(report, answer)
  expect rows_under(report, "Month").map(row => row.join(" ")) == answer.months.map(
    each => "{each.month} {each.old_bill} {each.new_bill} {each.exit_charges} {each.total_saved}"
  )
}

// The offers are easy to get and often worth the same, so groupings tie. Half of them run out.
test "the bills are only listed again if a price changes or a discount runs out" (seed: u64) {
  var rng = random.new(seed)
  var world = draw_accepted_world(edit rng)
  for edit bundle in world.offers.bundles {
    bundle.needs = [Need { plans: bundle.needs[0].plans }]
    bundle.discount = :amount(Money.units(1 + rng.below(2)))
    bundle.through = if rng.below(2) == 0 { month("2027-0{1 + rng.below(9)}") } else { none }
  }

  answer = quoting.quote(Account(world.offers, world.home), ["s0"], month("2027-01"), 1, 1)
  tables =
    answer.periods.map(period => rows_under(describe(answer), "Each month from {period.from}"))
  for at in 1..tables.size {
    ended = world.offers.bundles.filter(
      bundle => bundle.through?.plus_months(1) == answer.periods[at].from
    )
    prices = [at - 1, at].map(each => tables[each][..world.home.services.size])
    expect prices[0] != prices[1]
      or tables[at - 1].any(row => ended.any(bundle => bundle.id == row[0]))
  }
}

test "a report of switches and additions has a row for each, and adds up too" (seed: u64) {
  var rng = random.new(seed)
  world = draw_accepted_world(edit rng)
  account = Account(world.offers, world.home)
  changes = draw_changes(edit rng, world)
  if changes.switch.is_empty() and changes.add.is_empty() { return }

  answer = quoting.quote_changes(account, changes, month("2027-01"), 8, 1) catch BadId(_)
      | BadChange(_) {
    return
  }

  report = describe(answer)
  expect_sums(report, answer)

  rows = rows_under(report, "Service")
  named = Set.of(changes.drop + (changes.switch + changes.add).map(choice => choice.service))
  expect rows.map(row => row[0]) == named.keys().sorted()
  expect cents_in(rows, 1).sum() == answer.setup_fees.units

  months = rows_under(report, "Month")
  expect cents_in(months, 3) == answer.months.map(each => each.exit_charges.units)
  expect cents_in(months, 2) == answer.months.map(each => each.setup_fees.units)
  expect cents_in(months, 1) == answer.months.map(each => each.total_saved.units)
}

fn example_report(drop: Str = "", switch: Str = "", add: Str = "") -> Text {
  changes = asking(drop, switch, add)
  describe(quoting.quote_changes(example_account(), changes, month("2027-02"), 1, 1))
}

test "the changes are listed by id, and added services follow the household's in the bills" {
  report = example_report("cleo", "tv=stream", "zoe=cloud-backup al=tv-lite")
  expect rows_under(report, "Service").map(row => row.join(" ")) == [
    "al - tv-lite 20.00",
    "cleo mobile-basic - 0.00",
    "tv tv stream 5.00",
    "zoe - cloud-backup 0.00",
  ]

  rows = rows_under(report, "Each month from 2027-02").map(row => row.join(" "))
  expect rows[1] == "tv 25.00 14.00"
  expect rows[8..11] == ["backup free free", "al - 15.00", "zoe - free"]
}

test "setup fees have their column even if there are none to pay" {
  report = example_report(add: "dan=mobile-basic")
  expect report.starts_with("These changes in 2027-02 don't save money in the long run.\n\nService")
  expect report.contains("  Exit charges  Setup fees  Total saved\n")
}

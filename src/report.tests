import random
import ./account { Account, RepeatedAgreement, Unsupported }
import ./cancellation
import ./catalog { FreeCircle }
import ./helpers { month }
import ./model { draw_world }
import ./money { Money }

// Returns the words of each row of the table whose heading begins this way, if there is one.
fn rows_under(report: Str, heading: Str) -> List<Row> {
  section = report.split_text("\n\n").first_where(each => each.starts_with(heading)) else return []
  section.lines()[1..].map(line => line.words().map(word => "{word}"))
}

// Reads a column of amounts, counting from 1 at the right.
fn cents_in(rows: [Row], column: Int) -> List<Int> {
  rows.map(row => match row[row.size - column] {
    "-" | "free" => 0
    cell => (Money.read(cell) else panic("that isn't an amount")).units
  })
}

test "a report prints the quote's amounts, and they add up to its totals" (seed: u64) {
  var rng = random.new(seed)
  world = draw_world(edit rng)
  account = Account(world.offers, world.home) catch Unsupported { .. }
      | FreeCircle { .. }
      | RepeatedAgreement { .. } {
    return
  }

  answer = cancellation.quote(account, ["s0"], month("2027-01"), 8, 1)
  report = describe(answer)

  owed =
    (answer.settlement.commitments + answer.settlement.gifts).map(each => each.owed?.units else 0)
  expect cents_in(rows_under(report, "Agreement"), 1)
    == if owed.sum() > 0 { owed + [owed.sum()] } else { owed }

  for period in answer.periods {
    rows = rows_under(report, "Each month from {period.from}")
    for (column, bill) in [(2, period.old_bill), (1, period.new_bill)] {
      cents = cents_in(rows, column)
      expect cents.last() == bill.total.units
      expect max(0, cents[..cents.size - 1].sum()) == bill.total.units
    }
  }

  expect rows_under(report, "Month").map(row => row.join(" ")) == answer.months.map(
    each => "{each.month} {each.old_bill} {each.new_bill} {each.exit_charges} {each.total_saved}"
  )
}

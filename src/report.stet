// Writes a quote for a person to read.
import printf
import unicode { Align }
import ./billing { Bill }
import ./eligibility { Stranded }
import ./household { Service }
import ./quoting { Month, Period, Quote }
import ./settlement { Settlement, Standing }

type Row = List<Text>

pub fn describe(quote: Quote) -> Text {
  var opening: List<Text> = [headline(quote)]
  if not only_drops(quote) { opening.push(changes_table(quote)) }

  sections = opening
    + [stranded_table(quote.stranded), settlement_table(quote.settlement)]
    + quote.periods.map(bills_table)
    + [months_table(quote.months, shows_setup: not only_drops(quote))]
  sections.filter(section => not section.is_empty()).join("\n")
}

fn only_drops(quote: Quote) -> Bool { quote.setups.is_empty() }

fn headline(quote: Quote) -> Text {
  (subject, saves, does_not) = if only_drops(quote) {
    ("Dropping {printf.replace_control_chars(names(quote.dropped))}", "saves", "doesn't")
  } else {
    ("These changes", "save", "don't")
  }

  match quote.saves_from {
    some(month) => "{subject} in {quote.from} {saves} money from {month} on.\n"
    none => "{subject} in {quote.from} {does_not} save money in the long run.\n"
  }
}

fn changes_table(quote: Quote) -> Text {
  var rows: List<Row> = quote.dropped.map(service => [service.id, service.plan, "-", "0.00"])
  for setup in quote.setups {
    rows.push([setup.service.id, setup.old_plan else "-", setup.service.plan, "{setup.fee}"])
  }

  rows.sort_by(row => row[0][..])
  tabulate(["Service", "Old plan", "New plan", "Setup fee"], rows, text_columns: 3)
}

fn stranded_table(stranded: [Stranded]) -> Text {
  rows: List<Row> = stranded.map(each => {
    plans = each.unmet.plans.join(" or ")
    [each.service.id, if each.unmet.count == 1 { plans } else { "{each.unmet.count} of {plans}" }]
  })

  tabulate(["Also ends", "Because it needs"], rows, text_columns: 2)
}

fn settlement_table(settled: Settlement) -> Text {
  var rows = settled.commitments.map(standing => standing_row(standing, "exit fee"))
    + settled.gifts.map(standing => standing_row(standing, "gift repaid"))
  if settled.total > 0 { rows.push(["Exit charges", "", "", "", "{settled.total}"]) }
  tabulate(["Agreement", "For", "Outcome", "Months left", "Owed"], rows, text_columns: 3)
}

fn standing_row(standing: Standing, if_broken: Str) -> Row {
  [
    standing.agreement.terms,
    standing.agreement.services.join(", "),
    if standing.owed is none { "goes on" } else { if_broken },
    "{standing.months_left}",
    if standing.owed is some(owed) { "{owed}" } else { "-" },
  ]
}

// Sets the two bills side by side. They share a row for each service, but each has its own bundles.
fn bills_table(period: Period) -> Text {
  bills = [period.old_bill, period.new_bill]
  ids = Set.of((period.old_bill.lines + period.new_bill.lines).map(line => line.service.id))
  var rows = List<Row>()
  for id in ids { rows.push([id] + bills.map(bill => price_cell(bill, id))) }

  var discounts = Map<(Text, Text), Row>()
  for column, bill in bills {
    for award in bill.awards.sorted_by(each => each.bundle.id[..]) {
      key = (award.bundle.id, names(award.services))
      discounts.get_or_insert(key, ["-", "-"])[column] = "-{award.discount}"
    }
  }

  for (bundle, services), cells in discounts { rows.push(["{bundle} ({services})"] + cells) }
  rows.push(["Total"] + bills.map(bill => "{bill.total}"))
  tabulate(["Each month from {period.from}", "Old bill", "New bill"], rows)
}

fn price_cell(bill: Bill, id: Str) -> Text {
  line = bill.lines.first_where(each => each.service.id == id) else return "-"
  if bill.free_extras.has(line.service) { "free" } else { "{line.price}" }
}

fn months_table(months: [Month], shows_setup: Bool) -> Text {
  var heading: Row = ["Month", "Old bill", "New bill", "Exit charges"]
  if shows_setup { heading.push("Setup fees") }

  rows: List<Row> = months.map(each => {
    var row: Row = ["{each.month}", "{each.old_bill}", "{each.new_bill}", "{each.exit_charges}"]
    if shows_setup { row.push("{each.setup_fees}") }
    row.push("{each.total_saved}")
    row
  })

  tabulate(heading + ["Total saved"], rows)
}

fn names(services: [Service]) -> Text { services.map(service => service.id).sorted().join(", ") }

// Numbers follow the text columns, and are aligned right. A table with no rows is left out.
fn tabulate(heading: Row, rows: [Row], text_columns: Int = 1) -> Text {
  if rows.is_empty() { return "" }

  alignments =
    List.filled_by(heading.size, at => if at < text_columns { Align.left } else { Align.right })
  unicode.format_table([heading] + rows, alignments)
}

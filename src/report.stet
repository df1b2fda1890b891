// Writes a quote for a person to read.
import printf
import unicode { Align }
import ./billing { Bill }
import ./cancellation { Month, Period, Quote }
import ./eligibility { Stranded }
import ./household { Service }
import ./settlement { Settlement, Standing }

type Row = List<Text>

pub fn describe(quote: Quote) -> Text {
  sections = [headline(quote), stranded_table(quote.stranded), settlement_table(quote.settlement)]
    + quote.periods.map(bills_table)
    + [months_table(quote.months)]
  sections.filter(section => not section.is_empty()).join("\n")
}

fn headline(quote: Quote) -> Text {
  verdict = match quote.saves_from {
    some(month) => "saves money from {month} on"
    none => "doesn't save money in the long run"
  }

  "Dropping {printf.replace_control_chars(names(quote.dropped))} in {quote.from} {verdict}.\n"
}

fn stranded_table(stranded: [Stranded]) -> Text {
  rows: List<Row> = stranded.map(each => {
    plans = each.unmet.plans.join(" or ")
    [each.service.id, if each.unmet.count == 1 { plans } else { "{each.unmet.count} of {plans}" }]
  })

  tabulate(["Also ends", "Because it needs"], rows, text_columns: 2)
}

fn settlement_table(settled: Settlement) -> Text {
  var rows = settled.commitments.map(standing => standing_row(standing, "exit fee"))
    + settled.gifts.map(standing => standing_row(standing, "gift repaid"))
  if settled.total > 0 { rows.push(["Exit charges", "", "", "", "{settled.total}"]) }
  tabulate(["Agreement", "For", "Outcome", "Months left", "Owed"], rows, text_columns: 3)
}

fn standing_row(standing: Standing, if_broken: Str) -> Row {
  [
    standing.agreement.terms,
    standing.agreement.services.join(", "),
    if standing.owed is none { "goes on" } else { if_broken },
    "{standing.months_left}",
    if standing.owed is some(owed) { "{owed}" } else { "-" },
  ]
}

// Sets the two bills side by side. The old bill has every service, but each has its own bundles.
fn bills_table(period: Period) -> Text {
  bills = [period.old_bill, period.new_bill]
  var rows = List<Row>()
  for line in period.old_bill.lines {
    rows.push([line.service.id] + bills.map(bill => price_cell(bill, line.service)))
  }

  var discounts = Map<(Text, Text), Row>()
  for column, bill in bills {
    for award in bill.awards.sorted_by(each => each.bundle.id[..]) {
      key = (award.bundle.id, names(award.services))
      discounts.get_or_insert(key, ["-", "-"])[column] = "-{award.discount}"
    }
  }

  for (bundle, services), cells in discounts { rows.push(["{bundle} ({services})"] + cells) }
  rows.push(["Total"] + bills.map(bill => "{bill.total}"))
  tabulate(["Each month from {period.from}", "Old bill", "New bill"], rows)
}

fn price_cell(bill: Bill, service: Service) -> Text {
  line = bill.lines.first_where(each => each.service == service) else return "-"
  if bill.free_extras.has(service) { "free" } else { "{line.price}" }
}

fn months_table(months: [Month]) -> Text {
  rows: List<Row> = months.map(each => {
    [
      "{each.month}",
      "{each.old_bill}",
      "{each.new_bill}",
      "{each.exit_charges}",
      "{each.total_saved}",
    ]
  })

  tabulate(["Month", "Old bill", "New bill", "Exit charges", "Total saved"], rows)
}

fn names(services: [Service]) -> Text { services.map(service => service.id).sorted().join(", ") }

// Numbers follow the text columns, and are aligned right. A table with no rows is left out.
fn tabulate(heading: Row, rows: [Row], text_columns: Int = 1) -> Text {
  if rows.is_empty() { return "" }

  alignments =
    List.filled_by(heading.size, at => if at < text_columns { Align.left } else { Align.right })
  unicode.format_table([heading] + rows, alignments)
}

// Holds each offer that README.md shows how to write to what its words promise.
import json
import ../unbundle { quote }
import ./account { Account }
import ./catalog { Catalog }
import ./testing/helpers { household_on, month }

const readme: Str = embed "../README.md"

// Reads the catalog that README.md gives next, after it quotes these words.
fn advised(words: Str) -> Catalog {
  rest = readme.cut_text("\"{words}\"").1 else panic("README.md doesn't have that offer")
  block = rest.cut_text("```json").1 else panic("no catalog follows it")
  json.decode_strict<Catalog>(block.cut_text("```").0)
}

test "dropping one of four lines saves nothing, if each paid line earns a free one" {
  home = household_on(List<Text>.filled(4, "line"))
  account = Account(advised("each paid line earns a free one"), home)
  answer = quote(account, ["s{each(0..4)}"], month("2027-02"))
  expect answer.months[0].old_bill == 60.00 and answer.months[0].new_bill == 60.00
  expect answer.saves_from is none
}

// Tries each household of up to `most` services on the offer's plans, in every mix. `promised` is
// given their plans, and returns the bill that the words promise, in whole units.
fn expect_promised(words: Str, most: Int, promised: fn([Text]) -> Int?) {
  offers = advised(words)
  var households: List<List<Text>> = [[]]
  for _ in 0..most {
    households = households.flat_map(plans => offers.plans.map(plan => plans + [plan.id]))
    for plans in households {
      total = promised(plans) else continue
      row = quote(Account(offers, household_on(plans)), [], month("2027-02"), 1).months[0]
      expect (plans, row.old_bill.units) == (plans, 1_00 * total)
    }
  }
}

fn lines_in(plans: [Text]) -> Int { plans.count(plan => plan == "line") }

test "each paid line earns a free one" {
  expect_promised("each paid line earns a free one", 4, plans => 30 * plans.size.ceil_div(2))
}

test "10.00 off each line, with fiber" {
  expect_promised("10.00 off each line, with fiber", 5, plans => {
    lines = lines_in(plans)
    fibers = plans.size - lines
    if lines > 3 { return none }  // The offer is written for up to three.
    60 * fibers + lines * (if fibers > 0 { 20 } else { 30 })
  })
}

test "5.00 off two lines, or 9.00 off three" {
  expect_promised("5.00 off two lines, or 9.00 off three", 7, plans => {
    lines = lines_in(plans)
    30 * lines - (if lines >= 3 { 9 } else if lines == 2 { 5 } else { 0 })
  })
}

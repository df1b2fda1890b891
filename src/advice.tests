// Holds each offer that README.md shows how to write to what its words promise.
import json
import ../unbundle { quote }
import ./account { Account }
import ./catalog { Catalog }
import ./helpers { household_on, month }

const readme: Str = embed "../README.md"

// Reads the catalog that README.md gives next, after it quotes these words.
fn advised(words: Str) -> Catalog {
  rest = readme.cut_text("\"{words}\"").1 else panic("README.md doesn't have that offer")
  block = rest.cut_text("```json").1 else panic("no catalog follows it")
  json.decode_strict<Catalog>(block.cut_text("```").0)
}

// Every second line is meant to be free, and is on the catalog's last plan.
fn with_lines(count: Int) -> Account {
  offers = advised("each paid line earns a free one")
  free_plan = offers.plans[offers.plans.size - 1].id
  plans = List.filled_by(count, at => if at % 2 == 0 { offers.plans[0].id } else { free_plan })
  Account(offers, household_on(plans))
}

test "dropping one of four lines saves nothing, if each paid line earns a free one" {
  answer = quote(with_lines(4), ["s{each(0..4)}"], month("2027-02"))
  expect answer.months[0].old_bill == 60.00 and answer.months[0].new_bill == 60.00
  expect answer.saves_from is none
}

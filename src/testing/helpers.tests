import json
import time { YearMonth }
import ../account { Account }
import ../catalog { Catalog }
import ../changes { Changes, Choice }
import ../household { Household, Service }

pub const catalog_json: Str = embed "../../examples/catalog.json"
pub const household_json: Str = embed "../../examples/household.json"

pub fn example_catalog() -> Catalog { json.decode_strict<Catalog>(catalog_json) }

pub fn example_account() -> Account {
  Account(example_catalog(), json.decode_strict<Household>(household_json))
}

// The example's catalog, where leaving also costs a quarter of tv's price and half of fiber's.
pub fn percent_catalog() -> Catalog {
  var offers = example_catalog()
  offers.commitments[0].percent = 25
  offers.commitments[1].percent = 50
  offers
}

// Makes a household with a service on each of these plans, called s0, s1 and so on.
pub fn household_on(plans: [Text], since: Str = "2026-01") -> Household {
  start = month(since)
  Household {
    services: List.filled_by(plans.size, at => Service {
      id: "s{at}",
      plan: plans[at],
      since: start,
    }),
  }
}

// Reads a list such as "tv=stream ana=mobile-basic".
fn choices(text: Str) -> List<Choice> {
  text.words().map(word => {
    (service, plan) = word.cut('=')
    Choice { service, plan: plan else panic("that has no plan") }
  })
}

// Each list is written with spaces between its items.
pub fn asking(drop: Str = "", switch: Str = "", add: Str = "") -> Changes {
  Changes { drop: drop.words().map(id => "{id}"), switch: choices(switch), add: choices(add) }
}

pub fn month(text: Str) -> YearMonth { YearMonth.parse(text) else panic("that isn't a month") }

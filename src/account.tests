import random
import ./catalog { Bundle }
import ./testing/draws { draw_commitment, draw_gift, draw_ids, draw_need, draw_needs, merged }
import ./testing/helpers { example_account, example_catalog, household_json, household_on }
import ./testing/model { World, change_month, month_at, repeated_terms }

fn open_edited(before: Str, after: Str) -> Account {
  Account(example_catalog(), json.decode_strict<Household>(household_json.replace(before, after)))
}

test "an account finds the terms behind each service and agreement" {
  account = example_account()
  expect account.plan(account.household.services[4]).price == 25.00
  expect account.commitment(account.household.commitments[1]).fee == 150.00
  expect account.gift(account.household.gifts[0]).value == 200.00
}

test "a household with a wrong id is refused" {
  expect open_edited(`"ben"`, `"ana"`) fails BadId.repeated(:service, "ana")
  expect open_edited(`"fiber"`, `"dsl"`) fails BadId.unknown(:plan, "dsl")
  expect open_edited(`"tv-contract"`, `"tablet"`) fails BadId.unknown(:commitment, "tablet")
  expect open_edited(`"tablet"`, `"phone"`) fails BadId.unknown(:gift, "phone")
  expect open_edited(`["tv"]`, `["radio"]`) fails BadId.unknown(:service, "radio")
  expect open_edited(`, "tv"]`, `, "radio"]`) fails BadId.unknown(:service, "radio")
}

test "a service's requirements have to be met by other services" {
  offers = Catalog { plans: [Plan { id: "twin", price: 1, requires: [Need { plans: ["twin"] }] }] }
  expect Account(offers, household_on(["twin"])) fails Unsupported { service: "s0" }
  expect Account(offers, household_on(["twin", "twin"])).household.services.size == 2
}

test "extras that are free with each other are refused, even if the household has neither" {
  var offers = example_catalog()
  offers.plans.push(Plan { id: "music", price: 10, free_with: [Need { plans: ["video"] }] })
  offers.plans.push(Plan { id: "video", price: 10, free_with: [Need { plans: ["music"] }] })
  expect Account(offers, household_on(["fiber"])) fails FreeCircle { plan: "music" | "video" }
}

// Gives the example's catalog each of these faults, and returns why it's refused.
fn refusal_for(faults: [Text]) -> Text {
  var offers = example_catalog()
  for fault in faults {
    match fault {
      "plan's need" => offers.plans[9].requires = [Need { plans: ["dsl"] }]
      "first bundle's rival" => offers.bundles[0].excludes.push("promo")
      "second bundle's need" => offers.bundles[1].needs.push(Need { plans: ["cable"] })
      "circle" => offers.plans[3].free_with = [Need { plans: ["stream"] }]
      else => offers.plans[0].requires = [Need { plans: ["tv"] }, Need { plans: ["tv"] }]
    }
  }

  _ = Account(offers, household_on([])) catch e { return "{e}" }
  "accepted"
}

test "of several faults, a wrong id is named first, and the ids go in the catalog's order" {
  faults: List<Text> = [
    "plan's need",
    "first bundle's rival",
    "second bundle's need",
    "circle",
    "twice",
  ]
  expect List.filled_by(faults.size, at => refusal_for(faults[at..])) == [
    `there's no plan called "dsl"`,
    `there's no bundle called "promo"`,
    `there's no plan called "cable"`,
    `the free_with of the plan "stream" leads back to that plan`,
    `the plan "fiber" has two needs with the same plans; write one need with a count`,
  ]
}

test "services are selected in the household's order, and an unknown one is refused" {
  account = example_account()
  expect account.select(["ben", "tv", "ben"]).map(service => service.id) == ["tv", "ben"]
  expect account.select(each(["fax", "pager"], ["pager", "fax"])) fails :unknown(:service, "fax")
}

test "a catalog is refused just when free_with has a circle, and a plan in it is named" (
  seed: u64,
) {
  var rng = random.new(seed)
  plans = List.filled_by(8, at => Plan {
    id: "p{at}",
    price: 1,
    requires: draw_needs(edit rng, below: 8),
    free_with: if rng.below(3) == 0 { draw_needs(edit rng, below: 8) } else { none },
  })

  world = World { offers: Catalog { plans }, home: household_on([]) }
  _ = Account(world.offers, world.home) catch FreeCircle { plan } {
    expect world.plans_in_circles().has(plan)
    return
  }

  expect world.plans_in_circles().is_empty()
}

test "a catalog is refused just when one list has two needs with the same plans" (seed: u64) {
  var rng = random.new(seed)
  lists = List.filled_by(3, _ => List.filled_by(1 + rng.below(3), _ => draw_need(edit rng, 3)))
  extra = Plan { id: "extra", price: 1, requires: lists[0], free_with: lists[1] }
  offers = Catalog {
    plans: List.filled_by(3, at => Plan { id: "p{at}", price: 1 }) + [extra],
    bundles: [Bundle { id: "offer", needs: lists[2], discount: :amount(1) }],
  }

  repeats = lists.map(needs => merged(needs).size < needs.size)
  _ = Account(offers, household_on([])) catch RepeatedNeed { kind, id } {
    expect (kind, id) == (:plan, "extra") and (repeats[0] or repeats[1])
      or (kind, id) == (:bundle, "offer") and repeats[2]
    return
  }

  expect not repeats.has(true)
}

test "a household is refused just when an agreement is repeated, and its terms are named" (
  seed: u64,
) {
  var rng = random.new(seed)
  offers = Catalog {
    plans: [Plan { id: "p0", price: 1 }],
    commitments: List.filled_by(2, at => draw_commitment(edit rng, "t{at}")),
    gifts: List.filled_by(2, at => draw_gift(edit rng, "t{at}")),
  }

  agreements = List.filled_by(6, _ => Agreement {
    terms: "t{rng.below(2)}",
    since: month_at(change_month - rng.below(2)),
    services: draw_ids(edit rng, "s", 2),
  })

  home = Household {
    ..household_on(["p0", "p0"]),
    commitments: agreements[..3],
    gifts: agreements[3..],
  }

  _ = Account(offers, home) catch RepeatedAgreement { kind, terms } {
    expect repeated_terms(if kind == :gift { home.gifts } else { home.commitments }).has(terms)
    return
  }

  expect repeated_terms(home.commitments) == [] and repeated_terms(home.gifts) == []
}

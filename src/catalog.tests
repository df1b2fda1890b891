import ./testing/helpers { catalog_json, example_catalog }

fn check_edited(before: Str, after: Str) {
  json.decode_strict<Catalog>(catalog_json.replace(before, after)).check_ids()
}

test "the example's ids are sound" { example_catalog().check_ids() }

test "a misspelled id is refused in every kind of condition" {
  expect check_edited(`["sports-pack"]`, `["sport"]`) fails BadId.unknown(:plan, "sport")
  expect check_edited(`[{"plans": ["fiber"]}]`, `[{"plans": ["fibre"]}]`) fails BadId.unknown(
    :plan,
    "fibre",
  )
  expect check_edited(`"mobile-max"]`, `"max"]`) fails BadId.unknown(:plan, "max")
  expect check_edited(`["two-lines"]`, `["lines"]`) fails BadId.unknown(:bundle, "lines")
}

test "an agreement can only allow plans that exist" {
  terms = each(`"fee": 150`, `"value": 200`)
  check_edited(terms, terms + `, "allows": ["tv"]`)
  expect check_edited(terms, terms + `, "allows": ["tv", "dsl"]`) fails BadId.unknown(:plan, "dsl")
}

test "a repeated id is refused in every list" {
  good = example_catalog()
  expect Catalog { ..good, plans: good.plans + good.plans }.check_ids() fails :repeated(
    :plan,
    "fiber",
  )
  expect Catalog { ..good, bundles: good.bundles + good.bundles }.check_ids() fails :repeated(
    :bundle,
    "all-in",
  )
  expect Catalog {
    ..good,
    commitments: good.commitments + good.commitments,
  }.check_ids() fails :repeated(:commitment, "tv-contract")

  expect Catalog { ..good, gifts: good.gifts + good.gifts }.check_ids() fails :repeated(
    :gift,
    "tablet",
  )
}

fn free_with(id: Str, plans: List<Text>) -> Plan {
  Plan { id, price: 1, free_with: [Need { plans }] }
}

test "a plan that's free with itself is refused, even if another plan would do too" {
  offers = Catalog {
    plans: [Plan { id: "fiber", price: 60 }, free_with("line", each(["line"], ["fiber", "line"]))],
  }

  expect offers.check_free_with() fails FreeCircle { plan: "line" }
}

test "the plan that's named is in the circle, and doesn't just lead to it" {
  offers = Catalog {
    plans: [
      free_with("news", ["music"]),
      free_with("music", ["video"]),
      free_with("video", ["music"]),
    ],
  }

  expect offers.check_free_with() fails FreeCircle { plan: "music" | "video" }
}

test "a value out of its range is refused as it's read" {
  (before, after) = each(
    (`"price": 60`, `"price": -0.01`),
    (`"price": 60`, `"price": 60.001`),
    (`"setup": 5`, `"setup": -5`),
    (`"percent": 20`, `"percent": 100.01`),
    (`"count": 2`, `"count": 0`),
    (`"months": 24`, `"months": 0`),
    (`"months": 24`, `"months": 120001`),
    (`["sports-pack"]`, `[]`),
    (`[{"plans": ["fiber"]}]`, `[]`),
  )
  expect check_edited(before, after) fails json.Error { .. }
}

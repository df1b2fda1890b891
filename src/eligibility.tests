import ./catalog { Catalog, Plan }
import ./testing/helpers { example_account, household_on }

fn without(account: Account, ids: [Text]) -> List<Service> {
  account.household.services.filter(service => not ids.has(service.id))
}

fn stranded_ids(account: Account, ids: [Text]) -> List<Text> {
  follow_losses(account, without(account, ids)).stranded.map(each => each.service.id)
}

fn requiring(id: Str, plan: Str, count: Int = 1) -> Plan {
  Plan { id, price: 1, requires: [Need { plans: [plan], count }] }
}

test "television takes the sports pack with it, and that takes the replays" {
  account = example_account()
  outcome = follow_losses(account, without(account, ["tv"]))
  expect outcome.stranded.map(each => "{each.service.id} needs {each.unmet.plans[0]}")
    == ["sports needs tv", "replays needs sports-pack"]
  expect outcome.kept.map(each => each.id) == ["internet", "ana", "ben", "cleo", "movies", "backup"]
}

test "a chain is followed against the household's order, and around a circle" {
  offers = Catalog { plans: [requiring("a", "b"), requiring("b", "c"), requiring("c", "a")] }
  account = Account(offers, household_on(["a", "b", "c"]))
  expect stranded_ids(account, []) == []
  expect stranded_ids(account, ["s2"]) == ["s1", "s0"]
}

test "an extra lasts as long as enough services remain" {
  offers = Catalog { plans: [Plan { id: "line", price: 1 }, requiring("pool", "line", 2)] }
  account = Account(offers, household_on(["line", "line", "line", "pool"]))
  expect stranded_ids(account, ["s0"]) == []
  expect stranded_ids(account, ["s0", "s0"]) == []
  expect stranded_ids(account, ["s0", "s2"]) == ["s3"]
}

test "requirements are judged on the plans that are wanted, and not on the household's" {
  offers = Catalog { plans: [Plan { id: "line", price: 1 }, requiring("pool", "line")] }
  account = Account(offers, household_on(["line", "pool"]))
  expect follow_losses(account, household_on(["pool", "pool"]).services).kept == []
  expect follow_losses(account, household_on(["pool", "pool", "line"]).services).stranded == []
}

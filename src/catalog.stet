// What the provider offers, and on which conditions.
import graph { Graph }
import json { Json }
import time { YearMonth }
import ./money { Amount, Percent }
import ./terms { Commitment, Gift, Months }

pub data Catalog {
  plans: List<Plan>,
  bundles: List<Bundle> = [],
  commitments: List<Commitment> = [],
  gifts: List<Gift> = [],
}

pub Catalog is Json

// A kind of service. An extra is a plan that has `requires`, `free_with` or both.
pub data Plan {
  id: Text,
  price: Amount,  // for each month
  intro: Intro? = none,
  setup: Amount = 0,          // paid once by a service that's added on this plan or switched to it
  requires: List<Need> = [],  // the service ends unless the others meet all of these
  free_with: Needs? = none,   // the service is free while the others meet all of these
}

// A service on the other plan counts toward making this one free.
internal spec fn Plan.is_free_with(self, other: Text) -> Bool {
  @free_with is some(needs) and needs.any(need => need.plans.has(other))
}

// The price for a service's first months.
pub data Intro { price: Amount, months: Months }

// Asks for at least `count` services, each on one of these plans.
pub data Need { plans: Ids, count: Count = 1 }

pub type Needs = List<Need> where it.size > 0, "can't be empty"
pub type Ids = List<Text> where it.size > 0, "can't be empty"
pub type Count = Int where it >= 1

pub data Bundle {
  id: Text,
  needs: Needs,
  discount: Discount,
  excludes: List<Text> = [],   // it's enough for either of two bundles to name the other
  through: YearMonth? = none,  // the last month in which it's given
}

pub type Discount = amount(Amount) | percent(Percent)

// A mistake in an id, which would otherwise drop a discount or a charge without a word.
pub type BadId = repeated(Kind, Text) | unknown(Kind, Text)
pub type Kind = plan | bundle | commitment | gift | service

pub BadId is Shown {
  fn text(self) -> Text {
    match self {
      :repeated(kind, id) => "more than one {kind.name} is called {json.quote(id)}"
      :unknown(kind, id) => "there's no {kind.name} called {json.quote(id)}"
    }
  }
}

pub spec fn are_distinct_ids(ids: [Text]) -> Bool {
  every i in 0..ids.size {
    every j in 0..i { ids[i] != ids[j] }
  }
}

// An id means just one entry of its list.
internal spec fn Catalog.has_distinct_ids(self) -> Bool {
  are_distinct_ids(@plans.map(plan => plan.id))
    and are_distinct_ids(@bundles.map(bundle => bundle.id))
    and are_distinct_ids(@commitments.map(commitment => commitment.id))
    and are_distinct_ids(@gifts.map(gift => gift.id))
}

pub fn distinct_ids(kind: Kind, ids: [Text]) -> Set<Text> {
  claim if succeeds { are_distinct_ids(ids) }

  var seen = Set<Text>()
  for id in ids {
    if not seen.add(id) { fail BadId.repeated(kind, id) }
  }

  seen
}

pub fn check_known(kind: Kind, ids: [Text], known: Set<Text>) {
  if ids.first_where(id => not known.has(id)) is some(id) { fail BadId.unknown(kind, id) }
}

// Fails if an id is repeated, or if a condition names something that isn't in the catalog.
internal fn Catalog.check_ids(self) {
  claim if succeeds { @has_distinct_ids() }

  plans = distinct_ids(:plan, @plans.map(plan => plan.id))
  bundles = distinct_ids(:bundle, @bundles.map(bundle => bundle.id))
  _ = distinct_ids(:commitment, @commitments.map(commitment => commitment.id))
  _ = distinct_ids(:gift, @gifts.map(gift => gift.id))

  for plan in @plans {
    check_needs(plan.requires, plans)
    if plan.free_with is some(needs) { check_needs(needs, plans) }
  }

  for bundle in @bundles {
    check_needs(bundle.needs, plans)
    check_known(:bundle, bundle.excludes, bundles)
  }

  for commitment in @commitments { check_known(:plan, commitment.allows, plans) }
  for gift in @gifts { check_known(:plan, gift.allows, plans) }
}

fn check_needs(needs: [Need], plans: Set<Text>) {
  for need in needs { check_known(:plan, need.plans, plans) }
}

// One of this bundle's or plan's lists has two needs with the same plans. A service counts toward
// both, so they don't ask for two services, as they seem to.
pub data RepeatedNeed { kind: Kind, id: Text }

pub RepeatedNeed is Shown {
  fn text(self) -> Text {
    owner = "the {@kind.name} {json.quote(@id)}"
    "{owner} has two needs with the same plans; write one need with a count"
  }
}

// Of any two needs, one lists a plan that the other doesn't.
spec fn are_distinct_needs(needs: [Need]) -> Bool {
  every i, a in needs {
    every j, b in needs {
      if i != j {
        a.plans.any(id => not b.plans.has(id)) or b.plans.any(id => not a.plans.has(id))
      }
    }
  }
}

internal spec fn Catalog.has_distinct_needs(self) -> Bool {
  opaque

  @bundles.all(bundle => are_distinct_needs(bundle.needs)) and every plan in @plans {
    are_distinct_needs(plan.requires)
      and if plan.free_with is some(needs) { are_distinct_needs(needs) }
  }
}

internal fn Catalog.check_repeated_needs(self) {
  claim if succeeds { @has_distinct_needs() }

  for plan in @plans {
    check_plans_differ(:plan, plan.id, plan.requires)
    if plan.free_with is some(needs) { check_plans_differ(:plan, plan.id, needs) }
  }

  for bundle in @bundles { check_plans_differ(:bundle, bundle.id, bundle.needs) }
}

fn check_plans_differ(kind: Kind, id: Str, needs: [Need]) {
  claim if succeeds { are_distinct_needs(needs) }

  keys = needs.map(need => as_set(need.plans))
  var seen = Set<List<Text>>()
  for key in keys {
    if not seen.add(key) { fail RepeatedNeed { kind, id } }
  }

  prove every i in 0..keys.size {
    every j in 0..i { keys[i] != keys[j] }
  }

  prove every a in needs {
    every b in needs {
      if a.plans.all(plan => b.plans.has(plan)) and b.plans.all(plan => a.plans.has(plan)) {
        as_set(a.plans) == as_set(b.plans)
      }
    }
  } by {
    same_members_sorted(as_set(a.plans), as_set(b.plans), (x, y) => x < y)
  }
}

// Following `free_with` from this plan leads back to it, so its services could make each other
// free, and the catalog doesn't say which of them is paid.
pub data FreeCircle { plan: Text }

pub FreeCircle is Shown {
  fn text(self) -> Text {
    "the free_with of the plan {json.quote(@plan)} leads back to that plan"
  }
}

// Each plan has a rank, and is only free with plans of a lower one.
internal spec fn Catalog.is_ranked_by(self, ranks: [Int]) -> Bool {
  ranks.size == @plans.size and every a, plan in @plans {
    0 <= ranks[a] < @plans.size and every b, other in @plans {
      if plan.is_free_with(other.id) { ranks[b] < ranks[a] }
    }
  }
}

internal spec fn Catalog.has_no_free_circle(self) -> Bool {
  opaque

  any ranks: List<Int> { @is_ranked_by(ranks) }
}

internal fn Catalog.check_free_with(self) {
  proved require @has_distinct_ids()

  claim if succeeds { @has_no_free_circle() }

  links = Graph.from_edges(@plans.size, @free_links()) else panic("each link is between two plans")
  order = links.reverse_toposort() catch circle {
    fail FreeCircle { plan: @plans[Int(circle.nodes[0])].id }
  }

  spec ranks = range_list(0, @plans.size).map(at => order.find(u32.wrap(at)) else 0)
  prove @is_ranked_by(ranks)
}

// Pairs the position of each extra's plan with that of each plan that it's free with.
fn Catalog.free_links(self) -> List<(Int, Int)> {
  proved require @has_distinct_ids()

  claim every a, plan in @plans {
    every b, other in @plans {
      if plan.is_free_with(other.id) { result.has((a, b)) }
    }
  }

  var positions = Map<Text, Int>()
  for at, plan in @plans {
    invariant every b in 0..at { positions.get(@plans[b].id) == b }

    positions[plan.id] = at
  }

  var links = List<(Int, Int)>()
  for at, plan in @plans {
    invariant every a in 0..at {
      every b, other in @plans {
        if @plans[a].is_free_with(other.id) { links.has((a, b)) }
      }
    }

    needs = plan.free_with else continue
    ids = needs.flat_map(need => need.plans)
    links += ids.map(id => (at, positions.get(id) else panic("check_ids checked each plan")))
  }

  links
}

// Gives the same list for the same items, in whatever order and however often they're named.
pub fn as_set<T: Ordered + Copy>(items: [T]) -> List<T> {
  claim result.strictly_sorted((a, b) => a < b)
  claim every item: T { result.has(item) == items.has(item) }

  var sorted = items.sorted()
  sorted.dedup()
  sorted
}

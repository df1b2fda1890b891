// What the provider offers, and on which conditions. Each of its three checks is in catalog/.
part catalog/ids, catalog/needs, catalog/free_circles

import graph { Graph }
import json { Json }
import time { YearMonth }
import ./money { Amount, Percent }
import ./sets { as_set, find_duplicate }
import ./terms { Commitment, Gift, Months }

pub data Catalog {
  plans: List<Plan>,
  bundles: List<Bundle> = [],
  commitments: List<Commitment> = [],
  gifts: List<Gift> = [],
}

pub Catalog is Json

// A kind of service. An extra is a plan that has `requires`, `free_with` or both.
pub data Plan {
  id: Text,
  price: Amount,  // for each month
  intro: Intro? = none,
  setup: Amount = 0,          // paid once by a service that's added on this plan or switched to it
  requires: List<Need> = [],  // the service ends unless the others meet all of these
  free_with: Needs? = none,   // the service is free while the others meet all of these
}

// A service on the other plan counts toward making this one free.
internal spec fn Plan.is_free_with(self, other: Text) -> Bool {
  @free_with is some(needs) and needs.any(need => need.plans.has(other))
}

// The price for a service's first months.
pub data Intro { price: Amount, months: Months }

// Asks for at least `count` services, each on one of these plans.
pub data Need { plans: Ids, count: Count = 1 }

pub type Needs = List<Need> where it.size > 0, "can't be empty"
pub type Ids = List<Text> where it.size > 0, "can't be empty"
pub type Count = Int where it >= 1

pub data Bundle {
  id: Text,
  needs: Needs,
  discount: Discount,
  excludes: List<Text> = [],   // it's enough for either of two bundles to name the other
  through: YearMonth? = none,  // the last month in which it's given
}

pub type Discount = amount(Amount) | percent(Percent)

// One list of needs, and the plan or bundle that it belongs to. Only a bundle has `excludes`.
data Condition { kind: Kind, id: Str, needs: [Need], excludes: [Text] = [] }

// Every plan's `requires` and `free_with`, and then every bundle's `needs`.
fn Catalog.conditions(self) -> List<Condition> {
  claim every plan in @plans {
    result.any(each => each.needs == plan.requires)
      and if plan.free_with is some(needs) { result.any(each => each.needs == needs) }
  }

  claim every bundle in @bundles { result.any(each => each.needs == bundle.needs) }

  var conditions = List<Condition>()
  for plan in @plans {
    conditions.push(Condition { kind: :plan, id: plan.id, needs: plan.requires })
    if plan.free_with is some(needs) {
      conditions.push(Condition { kind: :plan, id: plan.id, needs })
    }
  }

  for bundle in @bundles {
    conditions.push(Condition {
      kind: :bundle,
      id: bundle.id,
      needs: bundle.needs,
      excludes: bundle.excludes,
    })
  }

  conditions
}

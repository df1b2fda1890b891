// Checks that no list of needs has two with the same plans.
part of catalog

// One of this bundle's or plan's lists has two needs with the same plans. A service counts toward
// both, so they don't ask for two services, as they seem to.
pub data RepeatedNeed { kind: Kind, id: Text }

pub RepeatedNeed is Shown {
  fn text(self) -> Text {
    owner = "the {@kind.name} {json.quote(@id)}"
    "{owner} has two needs with the same plans; write one need with a count"
  }
}

// Of any two needs, one lists a plan that the other doesn't.
spec fn are_distinct_needs(needs: [Need]) -> Bool {
  every i, a in needs {
    every j, b in needs {
      if i != j {
        a.plans.any(id => not b.plans.has(id)) or b.plans.any(id => not a.plans.has(id))
      }
    }
  }
}

internal spec fn Catalog.has_distinct_needs(self) -> Bool {
  opaque

  @bundles.all(bundle => are_distinct_needs(bundle.needs)) and every plan in @plans {
    are_distinct_needs(plan.requires)
      and if plan.free_with is some(needs) { are_distinct_needs(needs) }
  }
}

internal fn Catalog.check_distinct_needs(self) {
  claim if succeeds { @has_distinct_needs() }

  for condition in @conditions() {
    if find_duplicate(condition.needs.map(need => as_set(need.plans))) is not none {
      fail RepeatedNeed { kind: condition.kind, id: condition.id }
    }
  }
}

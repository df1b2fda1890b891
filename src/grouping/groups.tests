import ../catalog { Need }

// Lists the groups of services on these plans, which are called s0, s1 and so on.
fn groups_of(needs: [Need], plans: [Text], are_alike: Bool = false) -> List<Text> {
  pool = List.filled_by(plans.size, at => at)
  quotas = needs.map(need => Quota {
    lines: BitSet.of(pool.filter(at => need.plans.has(plans[at])).map(at => Size(at))),
    count: need.count,
  })

  var groups = Groups(quotas, pool, pool.map(_ => are_alike)), found = List<Text>()
  var budget = Budget(1)
  while groups.next(0, edit budget, (_, _, edit _) => 0) is some(group) {
    found.push(group.map(line => "s{line}").join(" "))
  }

  found
}

test "every group that's just large enough is listed" {
  needs = [Need { plans: ["fiber"] }, Need { plans: ["line"], count: 2 }]
  expect groups_of(needs, ["line", "tv", "fiber", "line", "line"])
    == ["s0 s2 s3", "s0 s2 s4", "s2 s3 s4"]
  expect groups_of(needs, ["line", "fiber"]) == []
  expect groups_of(needs, []) == []
}

test "a service counts toward each need that lists its plan" {
  needs = [Need { plans: ["max"] }, Need { plans: ["basic", "max"], count: 2 }]
  expect groups_of(needs, ["basic", "basic", "max"]) == ["s0 s2", "s1 s2"]
}

test "services that are alike give one group" {
  lines = List<Text>.filled(100, "line")
  expect groups_of([Need { plans: ["line"], count: 3 }], lines, are_alike: true) == ["s0 s1 s2"]
}

test "groups come in order of their ceilings, and the rest of a large pool isn't listed" {
  pool = List.filled_by(60, at => at)
  quota = Quota { lines: BitSet.of(pool.map(at => Size(at))), count: 30 }
  var groups = Groups([quota], pool, pool.map(_ => false)), sums = List<Int>()
  most = pool[30..].sum()
  var budget = Budget(1)
  loop {
    group = groups.next(most - 3, edit budget, (chosen, rest, edit _) => {
      (chosen + rest.last_items(30 - chosen.size)).sum()
    }) else break

    sums.push(group.sum())
  }

  expect sums.map(sum => most - sum) == [0, 1, 2, 2, 3, 3, 3]
}

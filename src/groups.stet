// Lists the groups of services that could support one bundle.
import ./catalog { Need }
import ./household { Service, are_distinct, matching, meets_all, qualify }

// Each service counts toward some need that would go unmet without it.
pub spec fn is_minimal(group: [Service], needs: [Need]) -> Bool {
  every service in group {
    any need in needs {
      need.plans.has(service.plan) and group.count(each => need.plans.has(each.plan)) <= need.count
    }
  }
}

// Returns the groups from `pool` that meet the needs and have no service to spare. Where services
// side by side in the pool are alike, only groups that use the first of them are listed, so that
// many similar phone lines don't multiply the choices.
pub fn qualifying_groups(
  needs: [Need],
  pool: [Service],
  is_like_previous: fn(Int) -> Bool,
) -> List<List<Service>> {
  claim every group in result {
    qualify(group, needs) and every service in group { pool.has(service) }
  }

  claim every group in result { is_minimal(group, needs) }
  claim if are_distinct(pool) {
    every group in result { are_distinct(group) }
  }

  var found = List<List<Service>>()
  var pending: List<Partial> = [Partial { chosen: [], next: 0 }]
  while pending.pop() is some(Partial { chosen, next }) {
    invariant every partial in pending {
      0 <= partial.next <= pool.size
        and every service in partial.chosen { pool[..partial.next].has(service) }
    }

    invariant if are_distinct(pool) {
      every partial in pending { are_distinct(partial.chosen) }
    }

    if has_spare(chosen, needs) or not can_complete(chosen, pool[next..], needs) { continue }
    if meets_all(chosen, needs) {
      found.push(chosen)
      continue
    }

    for at in reverse next..pool.size {
      if at == next or not is_like_previous(at) {
        pending.push(Partial { chosen: chosen + [pool[at]], next: at + 1 })
      }
    }
  }

  found
}

// A group that may still take the services from position `next` on.
data Partial { chosen: List<Service>, next: Int }

// A service is spare if each need that it counts toward has more than enough.
fn has_spare(group: [Service], needs: [Need]) -> Bool {
  claim result == not is_minimal(group, needs)

  group.any(service => {
    needs.all(need => not need.plans.has(service.plan) or matching(group, need) > need.count)
  })
}

fn can_complete(chosen: [Service], rest: [Service], needs: [Need]) -> Bool {
  needs.all(need => matching(chosen, need) + matching(rest, need) >= need.count)
}

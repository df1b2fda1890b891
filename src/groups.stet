// Lists the groups of lines that could support one bundle. A line is known by its position on the
// bill, so that the search compares no ids.
import bitset { BitSet }
import ./catalog { Count }

// A need, as it applies to one bill: `count` of these lines.
pub data Quota { lines: BitSet, count: Count }

pub fn Quota.taken(self, group: [Int]) -> Int { group.count(line => @lines.has(line)) }

// The group meets each quota, and each of its lines counts toward one that would go unmet without
// it.
pub spec fn just_meets(group: [Int], quotas: [Quota]) -> Bool {
  quotas.all(quota => quota.taken(group) >= quota.count) and every line in group {
    any quota in quotas { quota.lines.has(line) and quota.taken(group) <= quota.count }
  }
}

pub spec fn has_no_repeats(lines: [Int]) -> Bool {
  every i in 0..lines.size {
    every j in 0..i { lines[i] != lines[j] }
  }
}

// Returns the groups from `pool` that meet the quotas and have no line to spare. Where lines side
// by side in the pool are alike, only groups that use the first of them are listed, so that many
// similar phone lines don't multiply the choices.
pub fn qualifying_groups(
  quotas: [Quota],
  pool: [Int],
  is_like_previous: fn(Int) -> Bool,
) -> List<List<Int>> {
  claim every group in result {
    just_meets(group, quotas) and group.all(line => pool.has(line))
  }

  claim if has_no_repeats(pool) {
    every group in result { has_no_repeats(group) }
  }

  var found = List<List<Int>>()
  var pending: List<Partial> = [Partial { chosen: [], next: 0 }]
  while pending.pop() is some(Partial { chosen, next }) {
    invariant every partial in pending {
      0 <= partial.next <= pool.size
        and every line in partial.chosen { pool[..partial.next].has(line) }
    }

    invariant if has_no_repeats(pool) {
      every partial in pending { has_no_repeats(partial.chosen) }
    }

    if has_spare(chosen, quotas) or not can_complete(chosen, pool[next..], quotas) { continue }
    if can_complete(chosen, [], quotas) {
      found.push(chosen)
      continue
    }

    for at in reverse next..pool.size {
      if at == next or not is_like_previous(at) {
        pending.push(Partial { chosen: chosen + [pool[at]], next: at + 1 })
      }
    }
  }

  found
}

// A group that may still take the lines from position `next` of the pool on.
data Partial { chosen: List<Int>, next: Int }

// A line is spare if each quota that it counts toward has more than enough.
fn has_spare(group: [Int], quotas: [Quota]) -> Bool {
  claim result == any line in group {
    every quota in quotas {
      not quota.lines.has(line) or quota.taken(group) > quota.count
    }
  }

  tight = List.filled_by(quotas.size, at => quotas[at].taken(group) <= quotas[at].count)
  group.any(line => {
    for at, quota in quotas {
      if tight[at] and quota.lines.has(line) { return false }
    }

    true
  })
}

fn can_complete(chosen: [Int], rest: [Int], quotas: [Quota]) -> Bool {
  quotas.all(quota => quota.taken(chosen) + quota.taken(rest) >= quota.count)
}

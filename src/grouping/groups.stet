// Finds the groups of lines that could support one bundle. A line is known by its position on the
// bill, so that the search compares no ids.
import bitset { BitSet }
import ../budget { Budget, TooManyBundles }
import ../catalog { Count }

// A need, as it applies to one bill: `count` of these lines.
pub data Quota { lines: BitSet, count: Count }

pub fn Quota.taken(self, group: [Int]) -> Int { group.count(line => @lines.has(line)) }

// The group meets each quota, and each of its lines counts toward one that would go unmet without
// it.
pub spec fn just_meets(group: [Int], quotas: [Quota]) -> Bool {
  quotas.all(quota => quota.taken(group) >= quota.count) and every line in group {
    any quota in quotas { quota.lines.has(line) and quota.taken(group) <= quota.count }
  }
}

pub spec fn are_distinct_lines(lines: [Int]) -> Bool {
  every i in 0..lines.size {
    every j in 0..i { lines[i] != lines[j] }
  }
}

// The groups from a pool of lines that meet some quotas and have no line to spare. There can be far
// too many to list, so they're built a line at a time, and the most promising is always continued.
pub type Groups {
  pub readonly quotas: List<Quota>,
  pub readonly pool: List<Int>,
  // Where lines side by side in the pool are alike, only groups that use the first of them are
  // built, so that many similar phone lines don't multiply the choices.
  is_like_previous: List<Bool>,
  pending: Heap<Partial>,
}
  claim are_distinct_lines(@pool)

// The start of a group, as positions in the pool, and the most that a group with that start can
// lead to.
type Partial { picks: List<Int>, ceiling: i128 }
  claim every i in 0..@picks.size {
    every j in 0..i { @picks[j] < @picks[i] }
  }

fn comes_first(a: Partial, b: Partial) -> Bool {
  if a.ceiling == b.ceiling { a.picks < b.picks } else { a.ceiling > b.ceiling }
}

pub fn Groups.new(
  quotas: [Quota],
  take pool: List<Int>,
  take is_like_previous: List<Bool>,
) -> Groups {
  proved require are_distinct_lines(pool)

  claim result.quotas == quotas and result.pool == pool

  pending = Heap.of([Partial { picks: [], ceiling: i128.max_value() }], comes_first)
  Groups { quotas, pool, is_like_previous, pending }
}

// Returns the remaining group with the highest ceiling, unless that's below `goal`, which mustn't
// fall from one call to the next. `ceiling_of` is given the lines that a group has, and those that
// it may still take, and returns the most that it can lead to.
pub fn Groups.next<E>(
  edit self,
  goal: i128,
  edit budget: Budget,
  ceiling_of: fn([Int], [Int], edit Budget) -> i128 fails E,
) -> List<Int>? fails E | TooManyBundles {
  claim @quotas == old @quotas and @pool == old @pool
  claim if succeeds and result is some(group) {
    just_meets(group, @quotas) and are_distinct_lines(group) and group.all(line => @pool.has(line))
  }

  while @pending.pop(comes_first) is some(partial) and partial.ceiling >= goal {
    budget.spend(600)
    chosen = partial.picks.map(at => @pool[at])
    if has_spare(chosen, @quotas) { continue }
    if can_complete(chosen, [], @quotas) { return chosen }

    options = @next_picks(chosen, (partial.picks.last() else -1) + 1, edit budget)
    for at in options {
      budget.spend(200 + 2 * @quotas.size * chosen.size)
      group = copy chosen + [@pool[at]]
      ceiling = if can_complete(group, [], @quotas) {
        ceiling_of(group, [], edit budget)
      } else if options.size > 1 {
        ceiling_of(group, @pool[at + 1..], edit budget)
      } else {
        partial.ceiling
      }

      if ceiling >= goal {
        // This is more than its time is worth, so that the limit holds down memory too.
        budget.spend(500 + 100 * group.size)
        @pending.push(Partial { picks: partial.picks + [at], ceiling }, comes_first)
      }
    }
  }

  none
}

// The positions, from `first` on, at which a group can take its next line and still be completed.
fn Groups.next_picks(self, chosen: [Int], first: Int, edit budget: Budget) -> List<Int> {
  claim if succeeds { result.all(at => at >= first) }

  var picks = List<Int>()
  for at in first..@pool.size {
    if at > first and @is_like_previous[at] { continue }
    budget.spend(2 * @quotas.size * (chosen.size + @pool.size - at))
    if not can_complete(chosen, @pool[at..], @quotas) { break }
    picks.push(at)
  }

  picks
}

// A line is spare if each quota that it counts toward has more than enough.
fn has_spare(group: [Int], quotas: [Quota]) -> Bool {
  claim result == any line in group {
    every quota in quotas {
      not quota.lines.has(line) or quota.taken(group) > quota.count
    }
  }

  tight = List.filled_by(quotas.size, at => quotas[at].taken(group) <= quotas[at].count)
  group.any(line => {
    for at, quota in quotas {
      if tight[at] and quota.lines.has(line) { return false }
    }

    true
  })
}

fn can_complete(chosen: [Int], rest: [Int], quotas: [Quota]) -> Bool {
  quotas.all(quota => quota.taken(chosen) + quota.taken(rest) >= quota.count)
}

// Splits the undecided bundles into contests that can't affect each other, so that each is searched
// by itself.
part of grouping

// Undecided bundles that compete for lines with each other, and with no other bundle. `hub` is the
// one to decide first.
data Contest { members: List<Int>, open: Open, hub: Int }

// Leaves out the bundles that too few lines are open to.
fn Search.contests(self, open: Open, edit budget: Budget) -> List<Contest> {
  claim if succeeds {
    every contest in result {
      contest.open.size == open.size and every at, bundles in contest.open {
        every bundle in bundles { open[at].has(bundle) }
      }
    }
  }

  // This also pays for `after_decision`, whose result always comes here.
  budget.spend(12 * steps_to_copy(open) + @quotas.sum(quotas => 30 + quotas.size))
  open_lines = @lines_open_to_each(open)
  live = positions(@bundles.size).filter(bundle => @can_be_given(bundle, open_lines[bundle]))
  Links { labels, rival_counts } = @link_rivals(live, open_lines)
  budget.spend(live.size * (80 + live.size / 8) + 5 * rival_counts.sum())

  linked_bundles = live.group_by(bundle => labels[bundle])
  budget.spend(linked_bundles.size * steps_to_copy(open))
  linked_bundles.map((label, members) => Contest {
    members,
    open: open.map(bundles => bundles.filter(bundle => labels[bundle] == label)),
    hub: @pick_hub(members, rival_counts, open_lines),
  })
}

// For each bundle, the lines that it may still take.
fn Search.lines_open_to_each(self, open: Open) -> List<BitSet> {
  var open_lines = List.filled(@bundles.size, BitSet())
  for line, bundles in open {
    for bundle in bundles { open_lines[bundle].add(line) }
  }

  open_lines
}

fn Search.can_be_given(self, bundle: Int, lines: BitSet) -> Bool {
  @quotas[bundle].all(quota => quota.lines.count_shared(lines) >= quota.count)
}

// For each bundle, a label that it shares with the rest of its contest, and how many rivals it
// competes with.
data Links { labels: List<Int>, rival_counts: List<Int> }

// Two rivals compete if some line is open to both.
fn Search.link_rivals(self, live: [Int], open_lines: [BitSet]) -> Links {
  var linked = UnionFind(), rival_counts = List.filled(@bundles.size, 0)
  for at, a in live {
    for b in live[..at] {
      if @rivals[a][b] and open_lines[a].has_any(open_lines[b]) {
        _ = linked.union(a, b)
        rival_counts[a] += 1
        rival_counts[b] += 1
      }
    }
  }

  Links { labels: linked.labels(@bundles.size), rival_counts }
}

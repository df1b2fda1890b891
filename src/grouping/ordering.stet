// Picks the bundle of a contest to decide first. Any order finds the largest discount, so nothing
// here can lose one. The order does decide how many steps a quote takes, and which of two equal
// groupings it shows.
part of grouping

fn Search.pick_hub(self, members: [Int], rival_counts: [Int], open_lines: [BitSet]) -> Int {
  most_urgent = members.max_by(bundle => @urgency(bundle, rival_counts[bundle]))
    else panic("a contest has a member")
  small = @small_rivals(most_urgent, members, open_lines)
  small.max_by(bundle => @urgency(bundle, rival_counts[bundle])) else most_urgent
}

// Deciding the bundle with the most rivals is likeliest to split the rest. Among those, one that
// depends on prices makes its rivals tell lines apart, and a small one has fewer groups to try.
fn Search.urgency(self, bundle: Int, rival_count: Int) -> (Int, Bool, Int) {
  (rival_count, @depends_on_prices[bundle], -@bundles[bundle].needs.sum(need => need.count))
}

// With fewer ways to decide some bundles than this, it's quick to try them all.
const many_ways = 1000

// Tiers and repeats are only quick to decide once they have their lines to themselves. So if
// `bundle` is one, and they have many ways to go, this returns their small rivals to decide first.
fn Search.small_rivals(self, bundle: Int, members: [Int], open_lines: [BitSet]) -> List<Int> {
  [own] = @quotas[bundle] else return []
  tiers = members.filter(each => @quotas[each] is [quota] and quota.lines == own.lines)
  if @ways(tiers, open_lines) < many_ways or not @are_tiers(tiers) { return [] }

  small = members.filter(each => {
    not tiers.has(each)
      and tiers.any(tier => @rivals[tier][each])
      and @ways([each], open_lines) < many_ways
  })

  if @ways(small, open_lines) < many_ways { small } else { [] }
}

// Roughly how many ways there are to give these bundles or pass them up. It stops at `many_ways`.
fn Search.ways(self, bundles: [Int], open_lines: [BitSet]) -> Int {
  var ways = 1
  for bundle in bundles {
    var groups = 1
    for quota in @quotas[bundle] {
      listed = quota.lines.count_shared(open_lines[bundle])
      for taken in 0..min(quota.count, listed - quota.count) {
        groups = groups * (listed - taken) / (taken + 1)
        if groups >= many_ways { return many_ways }
      }
    }

    ways *= groups + 1
    if ways >= many_ways { return many_ways }
  }

  ways
}

// A shortcut that skips groups, so a mistake here could lose a discount.
//
// A group isn't tried if its ceiling shows that it can't beat the best so far. A ceiling that's too
// high only costs time, but one that's too low hides the best group.
part of grouping

// The least ceiling, in parts of a cent, with which another choice could beat this one.
fn Choice.goal(self) -> i128 { (i128(@total.units) + 1) * parts_per_cent }

// The most that a contest can come to, in parts of a cent, if `bundle` takes the `chosen` lines and
// perhaps some of the `rest`. `without` is what it comes to if that bundle is passed up.
fn Search.ceiling(
  self,
  bundle: Int,
  chosen: [Int],
  rest: [Int],
  without: Amount,
  as_tiers: Tiers?,
) -> i128 {
  // Giving a bundle can't make the later ones worth more than they are without it.
  loose = (i128(@discount(bundle, chosen + rest).units) + without.units) * parts_per_cent
  if as_tiers is some(all) {
    min(loose, all.ceiling(@cents(chosen), @cents(rest).min() else 0))
  } else {
    loose
  }
}

// There are several bundles, which have one need each and are all rivals.
fn Search.are_tiers(self, bundles: [Int]) -> Bool {
  bundles.size > 1
    and bundles.all(a => @quotas[a].size == 1 and bundles.all(b => a == b or @rivals[a][b]))
}

fn Search.as_tiers(self, contest: Contest) -> Tiers? {
  if not @are_tiers(contest.members) { return none }

  others = contest.members.filter(bundle => bundle != contest.hub).map(bundle => @tier(bundle))
  open_lines = positions(@lines.size).filter(line => not contest.open[line].is_empty())
  Tiers(@tier(contest.hub), others, @cents(open_lines))
}

fn Search.tier(self, bundle: Int) -> Tier {
  Tier { count: @quotas[bundle][0].count, discount: @bundles[bundle].discount }
}

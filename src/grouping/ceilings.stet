// A shortcut that skips groups, so a mistake here could lose a discount.
//
// A group isn't tried if its ceiling shows that it can't beat the best so far. A ceiling that's too
// high only costs time, but one that's too low hides the best group.
part of grouping

// What a contest's ceilings are worked out from.
type Ceiling =
  | general(without: Amount, as_tiers: Tiers?)  // `without` is its total if the hub is passed up
  | repeat(dearest: Int, as_tiers: Tiers)       // the hub has to take the `dearest` line

// The most that a contest can come to, in parts of a cent, if `hub` takes the `chosen` lines and
// perhaps some of the `rest`.
fn Search.ceiling(
  self,
  ceiling: Ceiling,
  hub: Int,
  chosen: [Int],
  rest: [Int],
  edit budget: Budget,
) -> i128 {
  match ceiling {
    :general(without, as_tiers) => {
      budget.spend(12 * (chosen.size + rest.size) + (as_tiers?.steps_per_ceiling() else 0))

      // Giving a bundle can't make the later ones worth more than they are without it.
      loose = (i128(@discount(hub, chosen + rest).units) + without.units) * parts_per_cent
      all = as_tiers else return loose
      min(loose, all.ceiling(@cents(chosen), @cents(rest).min() else 0))
    }
    :repeat(dearest, as_tiers) => {
      if not chosen.has(dearest) { return 0 }
      budget.spend(12 * chosen.size + as_tiers.steps_per_ceiling())
      as_tiers.ceiling(@cents(chosen), 0)
    }
  }
}

// There are several bundles, which have one need each and are all rivals.
fn Search.are_tiers(self, bundles: [Int]) -> Bool {
  bundles.size > 1
    and bundles.all(a => @quotas[a].size == 1 and bundles.all(b => a == b or @rivals[a][b]))
}

fn Search.as_tiers(self, contest: Contest) -> Tiers? {
  if not @are_tiers(contest.members) { return none }

  others = contest.members.filter(bundle => bundle != contest.hub).map(bundle => @tier(bundle))
  open_lines = positions(@lines.size).filter(line => not contest.open[line].is_empty())
  Tiers(@tier(contest.hub), others, @cents(open_lines))
}

fn Search.tier(self, bundle: Int) -> Tier {
  Tier { count: @quotas[bundle][0].count, discount: @bundles[bundle].discount }
}

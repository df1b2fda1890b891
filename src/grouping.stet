// Regroups services into the permitted bundles that give the largest discount.
//
// Taking the best bundle first can block two that are worth more together, so the search is exact.
// This file has the plain search. It takes one bundle, tries passing it up and giving it each group
// of lines, and adds the best that the other bundles can then do. It fails if the budget runs out.
//
// The rest is in grouping/. The search stands on these:
// - tables.stet works out which lines count toward each need, and which bundles are rivals.
// - contests.stet splits the undecided bundles into contests that can't affect each other.
// - groups.stet lists the groups that could support a bundle.
//
// These shortcuts skip groups, so they could lose a discount, and only tests would show it. The
// search gets the groups that they leave from shortlist.stet.
// - alike.stet tries only one of the groups, or contests, that come to the same thing.
// - ceilings.stet leaves out groups that can't beat the best so far. It uses tiers.stet.
// - repeats.stet tries like bundles, such as "15% off each pair", in just one order.
//
// This one only chooses an order, so it can't lose a discount:
// - ordering.stet picks the bundle to decide first.
part grouping/tables, grouping/contests
part grouping/shortlist, grouping/alike, grouping/ceilings, grouping/repeats
part grouping/ordering
part proofs/grouping

import bitset { BitSet }
import graph { UnionFind }
import ./awards {
  Award, Line, are_given_once, are_rivals, can_support, discount_on, respects_exclusions, taken_off,
}
import ./budget { Budget }
import ./catalog { Bundle, Need, are_distinct_ids }
import ./grouping/groups { Groups, Quota, are_distinct_lines, just_meets }
import ./grouping/tiers { Tier, Tiers, parts_per_cent }
import ./household { Service, are_distinct_services, meets_all }
import ./money { Amount }

pub fn regroup(offered: [Bundle], lines: [Line], edit budget: Budget) -> List<Award> {
  proved require are_distinct_services(lines.map(line => line.service))
  proved require are_distinct_ids(offered.map(bundle => bundle.id))

  claim if succeeds {
    every award in result { offered.has(award.bundle) and award.is_earned(lines) }
  }

  claim if succeeds { respects_exclusions(result) }
  claim if succeeds { are_given_once(result) }

  services = lines.map(line => line.service)
  bundles = offered.filter(bundle => meets_all(services, bundle.needs))
  for bundle in bundles {
    budget.spend(steps_to_prepare(bundle, bundles.size, lines.size))
  }

  search = Search(bundles, lines)
  var open = List.filled_by(lines.size, at => search.bundles_listing(at))
  var known = Known(), awards = List<Award>()
  while search.contests(open, edit budget).first() is some(contest) {
    // Groups only come from open lines, so this is what keeps rivals apart.
    invariant every award in awards { search.shuts_out_rivals(open, award.bundle, award.services) }

    // Likewise, this is what keeps a bundle from being given again.
    invariant every award in awards { search.is_closed(open, award.bundle) }

    at = contest.hub
    bundle = search.bundles[at]
    chosen = search.best_decision(contest, edit known, edit budget).group
    group = chosen.map(line => lines[line].service)
    proof quotas_stand_for_needs(search.quotas[at], bundle, chosen, lines)
    prove every award in awards {
      if are_rivals(award.bundle, bundle) {
        every service in group { not award.services.has(service) }
      }
    }

    prove if not group.is_empty() { not search.is_closed(open, bundle) }

    open = search.after_decision(at, open, chosen)
    if not group.is_empty() {
      awards.push(Award { bundle, discount: discount_on(bundle, group, lines), services: group })
    }
  }

  awards
}

// For each line, the positions of the undecided bundles that it may still support, in order.
type Open = List<List<Int>>

fn steps_to_copy(open: Open) -> Int { open.sum(bundles => 4 + bundles.size) }

// The most that each contest can be worth, by its lines' sorted profiles.
type Known = Map<List<Profile>, Amount>

// The lines for one bundle, or none to pass it up, and what it and the later ones then come to.
data Decision { group: List<Int>, total: Amount }

spec fn Search.is_allowed(self, bundle: Int, open: Open, group: [Int]) -> Bool {
  0 <= bundle < @bundles.size
    and just_meets(group, @quotas[bundle])
    and are_distinct_lines(group)
    and every at in group {
      0 <= at < @lines.size and at < open.size and open[at].has(bundle)
    }
}

// No line in `group` is open to a rival of `bundle`.
spec fn Search.shuts_out_rivals(self, open: Open, bundle: Bundle, group: [Service]) -> Bool {
  every at, line in @lines {
    if at < open.size and group.has(line.service) {
      every other in open[at] {
        if 0 <= other < @bundles.size { not are_rivals(bundle, @bundles[other]) }
      }
    }
  }
}

// No line is open to `bundle`.
spec fn Search.is_closed(self, open: Open, bundle: Bundle) -> Bool {
  every bundles in open {
    every other in bundles {
      if 0 <= other < @bundles.size { @bundles[other].id != bundle.id }
    }
  }
}

// The best way to decide a contest's hub, which is the bundle that's decided first.
fn Search.best_decision(
  self,
  contest: Contest,
  edit known: Known,
  edit budget: Budget,
) -> Decision {
  claim if succeeds {
    result.group.is_empty() or @is_allowed(contest.hub, contest.open, result.group)
  }

  Contest { open, hub, .. } = contest
  var best = Decision { group: [], total: 0 }
  var shortlist = if @are_repeats(contest) {
    @repeat_shortlist(contest, edit budget)  // Passing up a repeat never gains anything.
  } else {
    best.total = @best_total(@after_decision(hub, open, []), edit known, edit budget)
    @shortlist(contest, without: best.total, edit budget)
  }

  while @next_group(edit shortlist, to_beat: best.total, edit budget) is some(group) {
    discount = @discount(hub, group)
    if discount == 0 { continue }  // A bundle that's worth nothing isn't shown.
    later = @best_total(@after_decision(hub, open, group), edit known, edit budget)
    total = money.add(discount, later)
    if total > best.total { best = Decision { group, total } }
  }

  best
}

// The most that all of the undecided bundles can come to.
fn Search.best_total(self, open: Open, edit known: Known, edit budget: Budget) -> Amount {
  contests = @contests(open, edit budget)
  money.total(contests.map(contest => @contest_total(contest, edit known, edit budget)))
}

fn Search.contest_total(self, contest: Contest, edit known: Known, edit budget: Budget) -> Amount {
  key = @key_of(contest, edit budget)
  if known.get(key) is some(total) { return total }

  total = @best_decision(contest, edit known, edit budget).total
  known[key] = total
  total
}

// Closes `bundle` to every line, and its rivals to the lines in `group`.
fn Search.after_decision(self, bundle: Int, open: Open, group: [Int]) -> Open {
  claim result.size == @lines.size
  claim every at, bundles in result {
    every other in bundles { at < open.size and open[at].has(other) }
  }

  claim if 0 <= bundle < @bundles.size and group.all(at => 0 <= at < @lines.size) {
    @shuts_out_rivals(result, @bundles[bundle], group.map(at => @lines[at].service))
  }

  claim if 0 <= bundle < @bundles.size { @is_closed(result, @bundles[bundle]) }

  List.filled_by(@lines.size, at => {
    is_used = group.has(at)
    open[at].filter(other => other != bundle and not (is_used and @rivals[bundle][other]))
  })
}

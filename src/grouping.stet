// Regroups services into the permitted bundles that give the largest discount.
//
// Taking the best bundle first can block two that are worth more together, so the search is exact.
// It decides one bundle at a time, splits the undecided ones into contests that can't affect each
// other, and remembers what each contest is worth. Services that the undecided bundles can't tell
// apart are tried just once, even if they're on different plans, and a group isn't tried if its
// ceiling shows that it can't beat the best so far. If the budget runs out first, the search fails.
part repeats, grouping/contests, grouping/ordering, proofs/grouping

import bitset { BitSet }
import graph { UnionFind }
import ./awards {
  Award, Line, are_given_once, are_rivals, can_support, discount_on, respects_exclusions, taken_off,
}
import ./budget { Budget }
import ./catalog { Bundle, Need, are_unique }
import ./groups { Groups, Quota, has_no_repeats, just_meets }
import ./household { Service, are_distinct, meets_all }
import ./money { Amount }
import ./tiers { Tier, Tiers, parts_per_cent }

pub fn regroup(offered: [Bundle], lines: [Line], edit budget: Budget) -> List<Award> {
  proved require are_distinct(lines.map(line => line.service))
  proved require are_unique(offered.map(bundle => bundle.id))

  claim if succeeds {
    every award in result { offered.has(award.bundle) and award.is_earned(lines) }
  }

  claim if succeeds { respects_exclusions(result) }
  claim if succeeds { are_given_once(result) }

  services = lines.map(line => line.service)
  bundles = offered.filter(bundle => meets_all(services, bundle.needs))
  for bundle in bundles {
    budget.spend(steps_to_prepare(bundle, bundles.size, lines.size))
  }

  search = Search(bundles, lines)
  var open = List.filled_by(lines.size, at => search.bundles_listing(at))
  var known = Known(), awards = List<Award>()
  while search.contests(open, edit budget).first() is some(contest) {
    // Groups only come from open lines, so this is what keeps rivals apart.
    invariant every award in awards { search.shuts_out_rivals(open, award.bundle, award.services) }

    // Likewise, this is what keeps a bundle from being given again.
    invariant every award in awards { search.is_closed(open, award.bundle) }

    at = contest.hub
    bundle = search.bundles[at]
    chosen = search.best_choice(contest, edit known, edit budget).group
    group = chosen.map(line => lines[line].service)
    proof quotas_stand_for_needs(search.quotas[at], bundle, chosen, lines)
    prove every award in awards {
      if are_rivals(award.bundle, bundle) {
        every service in group { not award.services.has(service) }
      }
    }

    prove if not group.is_empty() { not search.is_closed(open, bundle) }

    open = search.after_choice(at, open, chosen)
    if not group.is_empty() {
      awards.push(Award { bundle, discount: discount_on(bundle, group, lines), services: group })
    }
  }

  awards
}

// Returns false only if every group of these lines would get the same discount.
fn depends_on_prices(bundle: Bundle, lines: [Line]) -> Bool {
  :amount(amount) = bundle.discount else return true
  bundle.needs.all(need => {
    prices = lines.filter(line => need.plans.has(line.service.plan)).map(line => line.price)
    money.total(prices.sorted().first_items(need.count)) < amount
  })
}

// There's a quota for each of the bundle's needs, with its count and the lines on its plans.
spec fn are_quotas_of(quotas: [Quota], bundle: Bundle, lines: [Line]) -> Bool {
  quotas.size == bundle.needs.size and every i, need in bundle.needs {
    quotas[i].count == need.count
      and every at, line in lines { quotas[i].lines.has(at) == need.plans.has(line.service.plan) }
  }
}

fn quota_of(need: Need, lines: [Line]) -> Quota {
  claim result.count == need.count
  claim every at, line in lines { result.lines.has(at) == need.plans.has(line.service.plan) }

  var listed = BitSet()
  for at, line in lines {
    if need.plans.has(line.service.plan) { listed.add(at) }
  }

  Quota { lines: listed, count: need.count }
}

type Search {
  bundles: List<Bundle>,
  lines: List<Line>,
  quotas: List<List<Quota>>,  // for each bundle
  rivals: List<List<Bool>>,   // by the positions of two bundles
  // For each bundle and line, a number for that bundle and the needs that the line counts toward.
  roles: List<List<Int>>,
  depends_on_prices: List<Bool>,  // for each bundle
}
  claim are_distinct(@lines.map(line => line.service))
  claim are_unique(@bundles.map(bundle => bundle.id))
  claim @quotas.size == @bundles.size
    and every at, quotas in @quotas { are_quotas_of(quotas, @bundles[at], @lines) }
  claim @rivals.size == @bundles.size and every a, row in @rivals {
    row.size == @bundles.size
      and every b, is_rival in row { is_rival == are_rivals(@bundles[a], @bundles[b]) }
  }

// Search.new compares a bundle's needs with each line, and its exclusions with each other bundle.
fn steps_to_prepare(bundle: Bundle, bundle_count: Int, line_count: Int) -> Int {
  line_count * (300 + 50 * bundle.needs.size) + bundle_count * (10 + 2 * bundle.excludes.size)
}

fn Search.new(bundles: [Bundle], lines: [Line]) -> Search {
  proved require are_distinct(lines.map(line => line.service))
  proved require are_unique(bundles.map(bundle => bundle.id))

  quotas = bundles.map(bundle => bundle.needs.map(need => quota_of(need, lines)))
  var numbers = Map<(Int, List<Bool>), Int>()
  roles = List.filled_by(bundles.size, bundle => List.filled_by(lines.size, line => {
    counts_toward = quotas[bundle].map(quota => quota.lines.has(line))
    numbers.get_or_insert((bundle, counts_toward), numbers.size)
  }))

  Search {
    bundles,
    lines,
    quotas,
    rivals: bundles.map(a => bundles.map(b => are_rivals(a, b))),
    roles,
    depends_on_prices: bundles.map(bundle => depends_on_prices(bundle, lines)),
  }
}

// For each line, the positions of the undecided bundles that it may still support, in order.
type Open = List<List<Int>>

fn steps_to_copy(open: Open) -> Int { open.sum(bundles => 4 + bundles.size) }

// All that some bundles can see of a line: its price, or 0 if none of them depends on that, and its
// role in each. To those bundles, lines with the same profile are interchangeable.
type Profile = (Int, List<Int>)

// The most that each contest can be worth, by its lines' sorted profiles.
type Known = Map<List<Profile>, Amount>

// The lines for one bundle, or none to pass it up, and what it and the later ones then come to.
data Choice { group: List<Int>, total: Amount }

// The least ceiling, in parts of a cent, with which another choice could beat this one.
fn Choice.goal(self) -> i128 { (i128(@total.units) + 1) * parts_per_cent }

spec fn Search.is_allowed(self, bundle: Int, open: Open, group: [Int]) -> Bool {
  0 <= bundle < @bundles.size
    and just_meets(group, @quotas[bundle])
    and has_no_repeats(group)
    and every at in group {
      0 <= at < @lines.size and at < open.size and open[at].has(bundle)
    }
}

// No line in `group` is open to a rival of `bundle`.
spec fn Search.shuts_out_rivals(self, open: Open, bundle: Bundle, group: [Service]) -> Bool {
  every at, line in @lines {
    if at < open.size and group.has(line.service) {
      every other in open[at] {
        if 0 <= other < @bundles.size { not are_rivals(bundle, @bundles[other]) }
      }
    }
  }
}

// No line is open to `bundle`.
spec fn Search.is_closed(self, open: Open, bundle: Bundle) -> Bool {
  every bundles in open {
    every other in bundles {
      if 0 <= other < @bundles.size { @bundles[other].id != bundle.id }
    }
  }
}

fn Search.bundles_listing(self, line: Int) -> List<Int> {
  positions(@bundles.size).filter(at => @quotas[at].any(quota => quota.lines.has(line)))
}

fn Search.discount(self, bundle: Int, group: [Int]) -> Amount {
  taken_off(@bundles[bundle], money.total(group.map(line => @lines[line].price)))
}

fn Search.best_choice(self, contest: Contest, edit known: Known, edit budget: Budget) -> Choice {
  claim if succeeds {
    result.group.is_empty() or @is_allowed(contest.hub, contest.open, result.group)
  }

  if @are_repeats(contest) { return @best_repeat(contest, edit known, edit budget) }

  Contest { open, hub, .. } = contest
  without = @best_total(@after_choice(hub, open, []), edit known, edit budget)
  var best = Choice { group: [], total: without }
  budget.spend(1000 + 200 * open.size + 12 * steps_to_copy(open))
  var groups = @candidates(hub, open, @crowded_out(contest, edit budget))
  as_tiers = @as_tiers(contest)
  loop {
    group = groups.next(best.goal(), edit budget, (chosen, rest, edit left) => {
      left.spend(12 * (chosen.size + rest.size) + (as_tiers?.steps_per_ceiling() else 0))
      @ceiling(hub, chosen, rest, without, as_tiers)
    }) else break

    total = @total_with(hub, open, group, edit known, edit budget)
    if total > best.total { best = Choice { group, total } }
  }

  best
}

// What `bundle` and the later ones come to, if it takes the lines in `group`.
fn Search.total_with(
  self,
  bundle: Int,
  open: Open,
  group: [Int],
  edit known: Known,
  edit budget: Budget,
) -> Amount {
  later = @best_total(@after_choice(bundle, open, group), edit known, edit budget)
  money.add(@discount(bundle, group), later)
}

// The most that a contest can come to, in parts of a cent, if `bundle` takes the `chosen` lines and
// perhaps some of the `rest`. `without` is what it comes to if that bundle is passed up.
fn Search.ceiling(
  self,
  bundle: Int,
  chosen: [Int],
  rest: [Int],
  without: Amount,
  as_tiers: Tiers?,
) -> i128 {
  // Giving a bundle can't make the later ones worth more than they are without it.
  loose = (i128(@discount(bundle, chosen + rest).units) + without.units) * parts_per_cent
  if as_tiers is some(all) {
    min(loose, all.ceiling(@cents(chosen), @cents(rest).min() else 0))
  } else {
    loose
  }
}

// There are several bundles, which have one need each and are all rivals.
fn Search.are_tiers(self, bundles: [Int]) -> Bool {
  bundles.size > 1
    and bundles.all(a => @quotas[a].size == 1 and bundles.all(b => a == b or @rivals[a][b]))
}

fn Search.as_tiers(self, contest: Contest) -> Tiers? {
  if not @are_tiers(contest.members) { return none }

  others = contest.members.filter(bundle => bundle != contest.hub).map(bundle => @tier(bundle))
  open_lines = positions(@lines.size).filter(line => not contest.open[line].is_empty())
  Tiers(@tier(contest.hub), others, @cents(open_lines))
}

fn Search.tier(self, bundle: Int) -> Tier {
  Tier { count: @quotas[bundle][0].count, discount: @bundles[bundle].discount }
}

fn Search.cents(self, lines: [Int]) -> List<Int> { lines.map(line => @lines[line].price.units) }

fn Search.best_total(self, open: Open, edit known: Known, edit budget: Budget) -> Amount {
  contests = @contests(open, edit budget)
  money.total(contests.map(contest => @contest_total(contest, edit known, edit budget)))
}

fn Search.contest_total(self, contest: Contest, edit known: Known, edit budget: Budget) -> Amount {
  budget.spend(40 * @lines.size)
  key = List.filled_by(@lines.size, at => @profile(at, contest.open[at])).sorted()
  if known.get(key) is some(total) { return total }

  total = @best_choice(contest, edit known, edit budget).total
  known[key] = total
  total
}

// The rivals that can't be given beside the hub, whichever lines it takes, as when both need the
// one television. Between them, a need of each asks for more lines than they list.
fn Search.crowded_out(self, contest: Contest, edit budget: Budget) -> BitSet {
  Contest { members, open, hub } = contest
  var open_lines = BitSet(), crowded = BitSet()
  for line, bundles in open {
    if not bundles.is_empty() { open_lines.add(line) }
  }

  for own in @quotas[hub] {
    var elsewhere = copy open_lines
    elsewhere.remove_all(own.lines)
    to_spare = own.lines.count_shared(open_lines) - own.count
    for other in members {
      if not @rivals[hub][other] { continue }
      budget.spend(@quotas[other].size * (4 + open.size / 64))
      if @quotas[other].any(quota => quota.lines.count_shared(elsewhere) + to_spare < quota.count) {
        crowded.add(other)
      }
    }
  }

  crowded
}

// Of lines that have the same role in `bundle` and leave the same behind, the dearest are never
// worse to take, so only groups that take those first are tried. What's left to the rivals that
// are `crowded` out doesn't matter.
fn Search.candidates(self, bundle: Int, open: Open, crowded: BitSet) -> Groups {
  claim 0 <= bundle < @bundles.size and result.quotas == @quotas[bundle]
  claim every at in result.pool {
    0 <= at < @lines.size and at < open.size and open[at].has(bundle)
  }

  kinds = List.filled_by(@lines.size, at => {
    others = open[at].filter(other => other != bundle and not crowded.has(other))
    (@roles[bundle][at], @at_stake(bundle, at, others))
  })

  var free = positions(@lines.size).filter(at => open[at].has(bundle))
  free.sort_with((a, b) => if kinds[a] == kinds[b] {
    @lines[a].price > @lines[b].price
  } else {
    kinds[a] < kinds[b]
  })

  prove every i in 0..free.size {
    every j in 0..i { free[i] != free[j] }
  }

  is_like_previous =
    List.filled_by(free.size, at => at > 0 and kinds[free[at]] == kinds[free[at - 1]])
  Groups(@quotas[bundle], free, is_like_previous)
}

// A line's profile for the other bundles that it's open to. If none of them is a rival, they lose
// nothing when `bundle` takes the line, and so it's the profile for no bundles.
fn Search.at_stake(self, bundle: Int, line: Int, others: [Int]) -> Profile {
  @profile(line, if others.any(other => @rivals[bundle][other]) { others } else { [] })
}

// Closes `bundle` to every line, and its rivals to the lines in `group`.
fn Search.after_choice(self, bundle: Int, open: Open, group: [Int]) -> Open {
  claim result.size == @lines.size
  claim every at, bundles in result {
    every other in bundles { at < open.size and open[at].has(other) }
  }

  claim if 0 <= bundle < @bundles.size and group.all(at => 0 <= at < @lines.size) {
    @shuts_out_rivals(result, @bundles[bundle], group.map(at => @lines[at].service))
  }

  claim if 0 <= bundle < @bundles.size { @is_closed(result, @bundles[bundle]) }

  List.filled_by(@lines.size, at => {
    is_used = group.has(at)
    open[at].filter(other => other != bundle and not (is_used and @rivals[bundle][other]))
  })
}

fn Search.profile(self, line: Int, bundles: [Int]) -> Profile {
  price = if bundles.any(bundle => @depends_on_prices[bundle]) {
    @lines[line].price.units
  } else {
    0
  }

  (price, bundles.map(bundle => @roles[bundle][line]))
}

fn positions(size: Size) -> List<Int> { List.filled_by(size, at => at) }

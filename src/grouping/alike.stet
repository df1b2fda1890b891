// A shortcut that skips groups, so a mistake here could lose a discount.
//
// Of lines that the undecided bundles can't tell apart, even if they're on different plans, only
// the dearest are tried. Contests whose lines are alike in that way are searched just once.
part of grouping

// All that some bundles can see of a line: its price, or 0 if none of them depends on that, and its
// role in each. To those bundles, lines with the same profile are interchangeable.
type Profile = (Int, List<Int>)

fn Search.profile(self, line: Int, bundles: [Int]) -> Profile {
  price = if bundles.any(bundle => @depends_on_prices[bundle]) {
    @lines[line].price.units
  } else {
    0
  }

  (price, bundles.map(bundle => @roles[bundle][line]))
}

// Returns false only if every group of these lines would get the same discount.
fn depends_on_prices(bundle: Bundle, lines: [Line]) -> Bool {
  :amount(amount) = bundle.discount else return true
  bundle.needs.all(need => {
    prices = lines.filter(line => need.plans.has(line.service.plan)).map(line => line.price)
    money.total(prices.sorted().first_items(need.count)) < amount
  })
}

// Contests with the same key are worth the same.
fn Search.key_of(self, contest: Contest, edit budget: Budget) -> List<Profile> {
  budget.spend(40 * @lines.size)
  List.filled_by(@lines.size, at => @profile(at, contest.open[at])).sorted()
}

// Of lines that have the same role in `bundle` and leave the same behind, the dearest are never
// worse to take, so only groups that take those first are tried. What's left to the rivals that
// are `crowded` out doesn't matter.
fn Search.candidates(self, bundle: Int, open: Open, crowded: BitSet) -> Groups {
  claim 0 <= bundle < @bundles.size and result.quotas == @quotas[bundle]
  claim every at in result.pool {
    0 <= at < @lines.size and at < open.size and open[at].has(bundle)
  }

  kinds = List.filled_by(@lines.size, at => {
    others = open[at].filter(other => other != bundle and not crowded.has(other))
    (@roles[bundle][at], @at_stake(bundle, at, others))
  })

  var free = positions(@lines.size).filter(at => open[at].has(bundle))
  free.sort_with((a, b) => if kinds[a] == kinds[b] {
    @lines[a].price > @lines[b].price
  } else {
    kinds[a] < kinds[b]
  })

  prove every i in 0..free.size {
    every j in 0..i { free[i] != free[j] }
  }

  is_like_previous =
    List.filled_by(free.size, at => at > 0 and kinds[free[at]] == kinds[free[at - 1]])
  Groups(@quotas[bundle], free, is_like_previous)
}

// A line's profile for the other bundles that it's open to. If none of them is a rival, they lose
// nothing when `bundle` takes the line, and so it's the profile for no bundles.
fn Search.at_stake(self, bundle: Int, line: Int, others: [Int]) -> Profile {
  @profile(line, if others.any(other => @rivals[bundle][other]) { others } else { [] })
}

// The rivals that can't be given beside the hub, whichever lines it takes, as when both need the
// one television. Between them, a need of each asks for more lines than they list.
fn Search.crowded_out(self, contest: Contest, edit budget: Budget) -> BitSet {
  Contest { members, open, hub } = contest
  var open_lines = BitSet(), crowded = BitSet()
  for line, bundles in open {
    if not bundles.is_empty() { open_lines.add(line) }
  }

  for own in @quotas[hub] {
    var elsewhere = copy open_lines
    elsewhere.remove_all(own.lines)
    to_spare = own.lines.count_shared(open_lines) - own.count
    for other in members {
      if not @rivals[hub][other] { continue }
      budget.spend(@quotas[other].size * (4 + open.size / 64))
      if @quotas[other].any(quota => quota.lines.count_shared(elsewhere) + to_spare < quota.count) {
        crowded.add(other)
      }
    }
  }

  crowded
}

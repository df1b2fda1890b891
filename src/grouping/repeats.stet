// A shortcut that skips groups, so a mistake here could lose a discount.
//
// Repeats of one offer, such as "15% off each pair", can trade groups without changing the total,
// so only one order of the groups is tried.
part of grouping

// They're tiers with the same count and discount, and the same lines are open to all of them.
fn Search.are_repeats(self, contest: Contest) -> Bool {
  Contest { members, open, hub } = contest
  @are_tiers(members)
    and members.all(bundle => @tier(bundle) == @tier(hub))
    and open.all(bundles => bundles.is_empty() or bundles.size == members.size)
}

// Another repeat, or a dearer line, is never worth less. So as many are given as fit, on the
// dearest lines, and the hub may as well be the one that has the dearest of all. The search skips a
// group that's worth nothing, but if another is worth more, the dearest can join that one.
fn Search.repeat_shortlist(self, contest: Contest, edit budget: Budget) -> Shortlist {
  claim if succeeds { @is_shortlist_for(result, contest) }

  Contest { members, open, hub } = contest
  budget.spend(1000 + 50 * open.size + steps_to_copy(open))
  tier = @tier(hub)
  var pool = positions(@lines.size).filter(line => open[line].has(hub))
  pool.sort_by(line => -@lines[line].price.units)
  given = min(members.size, pool.size / tier.count)
  pool.truncate(given * tier.count)
  as_tiers = Tiers(tier, List.filled(given - 1, tier), @cents(pool))

  dearest = pool[0]
  if tier.count == 2 {
    partner = pool[best_partner(tier, @cents(pool))]
    pool.retain(line => line == dearest or line == partner)
  }

  prices = @cents(pool)
  is_like_previous = List.filled_by(pool.size, at => at > 0 and prices[at] == prices[at - 1])
  groups = Groups(@quotas[hub], pool, is_like_previous)
  Shortlist { hub, groups, ceiling: :repeat(dearest, as_tiers) }
}

// `prices` are dearest first, and are all to be put in pairs. Returns the position of one that's
// paired with the first in some best pairing.
fn best_partner(pair: Tier, prices: [Int]) -> Int {
  match pair.discount {
    // An amount only loses by stopping at a pair's price, so the cheapest needs the dearest most.
    :amount(_) => prices.size - 1
    // Two shares' fractions of a cent either make a whole cent or are lost. The partner that loses
    // least makes one if any can, and leaves the larger fractions to the other pairs.
    :percent(percent) => {
      losses = prices[1..].map(price => (i128(prices[0]) + price) * percent.units % parts_per_cent)
      1 + (losses.find_min_by(loss => loss) else panic("a pair has two lines"))
    }
  }
}

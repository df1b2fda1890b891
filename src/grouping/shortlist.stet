// The groups that the search tries for a contest's hub, once the shortcuts have skipped the rest.
part of grouping

data Shortlist { hub: Int, groups: Groups, ceiling: Ceiling }

// Its groups are for the hub's needs, and only have lines that are open to the hub.
spec fn Search.is_shortlist_for(self, shortlist: Shortlist, contest: Contest) -> Bool {
  Contest { open, hub, .. } = contest
  0 <= hub < @bundles.size
    and shortlist.groups.quotas == @quotas[hub]
    and every at in shortlist.groups.pool {
      0 <= at < @lines.size and at < open.size and open[at].has(hub)
    }
}

// `without` is what the contest comes to if the hub is passed up.
fn Search.shortlist(self, contest: Contest, without: Amount, edit budget: Budget) -> Shortlist {
  claim if succeeds { @is_shortlist_for(result, contest) }

  Contest { open, hub, .. } = contest
  budget.spend(1000 + 200 * open.size + 12 * steps_to_copy(open))
  groups = @candidates(hub, open, @crowded_out(contest, edit budget))
  Shortlist { hub, groups, ceiling: :general(without, @as_tiers(contest)) }
}

// Returns the most promising group that's left, or none once no ceiling is a whole cent above
// `to_beat`. That mustn't fall from one call to the next.
fn Search.next_group(
  self,
  edit shortlist: Shortlist,
  to_beat: Amount,
  edit budget: Budget,
) -> List<Int>? {
  goal = (i128(to_beat.units) + 1) * parts_per_cent
  shortlist.groups.next(goal, edit budget, (chosen, rest, edit left) => {
    @ceiling(shortlist.ceiling, shortlist.hub, chosen, rest, edit left)
  })
}

// Checks that no extras make each other free.
part of catalog

// Following `free_with` from this plan leads back to it, so its services could make each other
// free, and the catalog doesn't say which of them is paid.
pub data FreeCircle { plan: Text }

pub FreeCircle is Shown {
  fn text(self) -> Text {
    "the free_with of the plan {json.quote(@plan)} leads back to that plan"
  }
}

// Each plan has a rank, and is only free with plans of a lower one.
internal spec fn Catalog.is_ranked_by(self, ranks: [Int]) -> Bool {
  ranks.size == @plans.size and every a, plan in @plans {
    0 <= ranks[a] < @plans.size and every b, other in @plans {
      if plan.is_free_with(other.id) { ranks[b] < ranks[a] }
    }
  }
}

internal spec fn Catalog.has_no_free_circle(self) -> Bool {
  opaque

  any ranks: List<Int> { @is_ranked_by(ranks) }
}

internal fn Catalog.check_free_with(self) {
  proved require @has_distinct_ids()

  claim if succeeds { @has_no_free_circle() }

  links = Graph.from_edges(@plans.size, @free_links()) else panic("each link is between two plans")
  order = links.reverse_toposort() catch circle {
    fail FreeCircle { plan: @plans[Int(circle.nodes[0])].id }
  }

  spec ranks = range_list(0, @plans.size).map(at => order.find(u32.wrap(at)) else 0)
  prove @is_ranked_by(ranks)
}

// Pairs the position of each extra's plan with that of each plan that it's free with.
fn Catalog.free_links(self) -> List<(Int, Int)> {
  proved require @has_distinct_ids()

  claim every a, plan in @plans {
    every b, other in @plans {
      if plan.is_free_with(other.id) { result.has((a, b)) }
    }
  }

  var positions = Map<Text, Int>()
  for at, plan in @plans {
    invariant every b in 0..at { positions.get(@plans[b].id) == b }

    positions[plan.id] = at
  }

  var links = List<(Int, Int)>()
  for at, plan in @plans {
    invariant every a in 0..at {
      every b, other in @plans {
        if @plans[a].is_free_with(other.id) { links.has((a, b)) }
      }
    }

    needs = plan.free_with else continue
    ids = needs.flat_map(need => need.plans)
    links += ids.map(id => (at, positions.get(id) else panic("check_ids checked each plan")))
  }

  links
}

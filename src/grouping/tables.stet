// What the search works out once for a bill. The search knows bundles and lines by their
// positions.
part of grouping

type Search {
  bundles: List<Bundle>,
  lines: List<Line>,
  quotas: List<List<Quota>>,  // for each bundle
  rivals: List<List<Bool>>,   // by the positions of two bundles
  // For each bundle and line, a number for that bundle and the needs that the line counts toward.
  roles: List<List<Int>>,
  depends_on_prices: List<Bool>,  // for each bundle
}
  claim are_distinct_services(@lines.map(line => line.service))
  claim are_distinct_ids(@bundles.map(bundle => bundle.id))
  claim @quotas.size == @bundles.size
    and every at, quotas in @quotas { are_quotas_of(quotas, @bundles[at], @lines) }
  claim @rivals.size == @bundles.size and every a, row in @rivals {
    row.size == @bundles.size
      and every b, is_rival in row { is_rival == are_rivals(@bundles[a], @bundles[b]) }
  }

// Search.new compares a bundle's needs with each line, and its exclusions with each other bundle.
fn steps_to_prepare(bundle: Bundle, bundle_count: Int, line_count: Int) -> Int {
  line_count * (300 + 50 * bundle.needs.size) + bundle_count * (10 + 2 * bundle.excludes.size)
}

fn Search.new(bundles: [Bundle], lines: [Line]) -> Search {
  proved require are_distinct_services(lines.map(line => line.service))
  proved require are_distinct_ids(bundles.map(bundle => bundle.id))

  quotas = bundles.map(bundle => bundle.needs.map(need => quota_of(need, lines)))
  var numbers = Map<(Int, List<Bool>), Int>()
  roles = List.filled_by(bundles.size, bundle => List.filled_by(lines.size, line => {
    counts_toward = quotas[bundle].map(quota => quota.lines.has(line))
    numbers.get_or_insert((bundle, counts_toward), numbers.size)
  }))

  Search {
    bundles,
    lines,
    quotas,
    rivals: bundles.map(a => bundles.map(b => are_rivals(a, b))),
    roles,
    depends_on_prices: bundles.map(bundle => depends_on_prices(bundle, lines)),
  }
}

// There's a quota for each of the bundle's needs, with its count and the lines on its plans.
spec fn are_quotas_of(quotas: [Quota], bundle: Bundle, lines: [Line]) -> Bool {
  quotas.size == bundle.needs.size and every i, need in bundle.needs {
    quotas[i].count == need.count
      and every at, line in lines { quotas[i].lines.has(at) == need.plans.has(line.service.plan) }
  }
}

fn quota_of(need: Need, lines: [Line]) -> Quota {
  claim result.count == need.count
  claim every at, line in lines { result.lines.has(at) == need.plans.has(line.service.plan) }

  var listed = BitSet()
  for at, line in lines {
    if need.plans.has(line.service.plan) { listed.add(at) }
  }

  Quota { lines: listed, count: need.count }
}

fn Search.bundles_listing(self, line: Int) -> List<Int> {
  positions(@bundles.size).filter(at => @quotas[at].any(quota => quota.lines.has(line)))
}

fn Search.discount(self, bundle: Int, group: [Int]) -> Amount {
  taken_off(@bundles[bundle], money.total(group.map(line => @lines[line].price)))
}

fn Search.cents(self, lines: [Int]) -> List<Int> { lines.map(line => @lines[line].price.units) }

fn positions(size: Size) -> List<Int> { List.filled_by(size, at => at) }

// Lemmas that the claims of the grouping module rest on.
part of grouping

proof fn quotas_stand_for_needs(quotas: [Quota], bundle: Bundle, group: [Int], lines: [Line]) {
  require are_quotas_of(quotas, bundle, lines),
    are_distinct_services(lines.map(line => line.service))
  require are_distinct_lines(group), group.all(at => 0 <= at < lines.size)

  spec services = group.map(at => lines[at].service)

  claim if just_meets(group, quotas) { can_support(services, bundle, lines) }

  prove every i, need in bundle.needs {
    services.count(service => need.plans.has(service.plan)) == quotas[i].taken(group)
  }
}

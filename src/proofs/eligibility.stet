// Lemmas that the claims of the eligibility module rest on.
part of eligibility

proof fn fewer_services_support_less(
  account: Account,
  few: [Service],
  many: [Service],
  service: Service,
) {
  require are_distinct_services(few), few.all(each => many.has(each))

  claim if is_supported(account, service, few) { is_supported(account, service, many) }

  few_others = few.filter(other => other.id != service.id)
  many_others = many.filter(other => other.id != service.id)
  if account.listed_plan(service) is some(plan) {
    prove every need in plan.requires {
      few_others.count(each => need.plans.has(each.plan))
        <= many_others.count(each => need.plans.has(each.plan))
    } by {
      fewer_services_match_less(few_others, many_others, need)
    }
  }
}

proof fn fewer_services_match_less(few: [Service], many: [Service], need: Need) {
  require are_distinct_services(few), few.all(each => many.has(each))

  claim few.count(each => need.plans.has(each.plan))
    <= many.count(each => need.plans.has(each.plan))

  if few.last() is some(last) and many.find(last) is some(at) {
    fewer_services_match_less(few[..few.size - 1], many.without(at), need)
  }
}

pub proof fn stranded_ones_cannot_survive(
  account: Account,
  wanted: [Service],
  outcome: Outcome,
  lost: Stranded,
) {
  require are_distinct_services(wanted), is_outcome(account, wanted, outcome.kept, outcome.stranded)
  require outcome.stranded.has(lost)

  claim wanted.has(lost.service)
  claim every group: List<Service> {
    if could_survive(account, wanted, group) { not group.has(lost.service) }
  }

  prove are_distinct_services(outcome.kept + outcome.stranded.map(each => each.service))
}

// Whether a service survives doesn't depend on when any of them started.
pub proof fn alike_services_survive(
  account: Account,
  wanted: [Service],
  first: Outcome,
  later_wanted: [Service],
  second: Outcome,
) {
  require is_outcome(account, wanted, first.kept, first.stranded)
  require is_outcome(account, later_wanted, second.kept, second.stranded)
  require have_likes_in(wanted, later_wanted)

  claim have_likes_in(first.kept, second.kept)

  kept = first.kept
  group =
    kept.map(service => later_wanted.first_where(each => are_alike(service, each)) else service)
  prove every at in 0..group.size { is_supported(account, group[at], group) } by {
    alike_services_support_alike(account, kept, group, at)
  }

  prove could_survive(account, later_wanted, group)
}

proof fn alike_services_support_alike(account: Account, a: [Service], b: [Service], at: Int) {
  require a.size == b.size, 0 <= at < a.size
  require every i in 0..a.size { are_alike(a[i], b[i]) }
  require is_supported(account, a[at], a)

  claim is_supported(account, b[at], b)

  id = a[at].id
  if account.listed_plan(a[at]) is some(plan) {
    prove every need in plan.requires {
      a.filter(other => other.id != id).count(each => need.plans.has(each.plan))
        == b.filter(other => other.id != id).count(each => need.plans.has(each.plan))
    }
  }
}

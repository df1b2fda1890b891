// Lemmas that the claims of the eligibility module rest on.
part of eligibility

proof fn fewer_services_support_less(
  account: Account,
  few: [Service],
  many: [Service],
  service: Service,
) {
  require are_distinct(few), few.all(each => many.has(each))

  claim if is_supported(account, service, few) { is_supported(account, service, many) }

  few_others = few.filter(other => other.id != service.id)
  many_others = many.filter(other => other.id != service.id)
  if account.listed_plan(service) is some(plan) {
    prove every need in plan.requires {
      few_others.count(each => need.plans.has(each.plan))
        <= many_others.count(each => need.plans.has(each.plan))
    } by {
      fewer_services_match_less(few_others, many_others, need)
    }
  }
}

proof fn fewer_services_match_less(few: [Service], many: [Service], need: Need) {
  require are_distinct(few), few.all(each => many.has(each))

  claim few.count(each => need.plans.has(each.plan))
    <= many.count(each => need.plans.has(each.plan))

  if few.last() is some(last) and many.find(last) is some(at) {
    fewer_services_match_less(few[..few.size - 1], many.without(at), need)
  }
}

// Follows the chain of lost eligibility: a service that ends can take others with it.
part proofs/eligibility

import ./account { Account }
import ./catalog { Need }
import ./household { Service, are_alike, are_distinct_services, have_likes_in, qualify }

pub data Outcome {
  kept: List<Service>,
  stranded: List<Stranded>,  // each comes after the losses that caused it
}

// A service that wasn't dropped, but ends because one of its requirements is no longer met.
pub data Stranded { service: Service, unmet: Need }

// The other active services meet all that this one requires.
pub spec fn is_supported(account: Account, service: Service, active: [Service]) -> Bool {
  account.listed_plan(service) is some(plan)
    and qualify(active.filter(other => other.id != service.id), plan.requires)
}

// These services are all wanted, and could go on together.
pub spec fn could_survive(account: Account, wanted: [Service], group: [Service]) -> Bool {
  are_distinct_services(group) and every service in group {
    is_supported(account, service, group) and wanted.has(service)
  }
}

// The kept services include all that could survive, and the other wanted ones are listed as
// stranded.
pub spec fn is_outcome(
  account: Account,
  wanted: [Service],
  kept: [Service],
  stranded: [Stranded],
) -> Bool {
  opaque

  could_survive(account, wanted, kept)
    and is_permutation(kept + stranded.map(each => each.service), wanted)
    and every group: List<Service> {
      if could_survive(account, wanted, group) { group.all(service => kept.has(service)) }
    }
}

// `wanted` has the services as the family asks for them, after all of its changes.
pub fn follow_losses(account: Account, wanted: [Service]) -> Outcome {
  proved require are_distinct_services(wanted)

  claim are_distinct_services(result.kept)
  claim every service in result.kept { wanted.has(service) }
  claim is_outcome(account, wanted, result.kept, result.stranded)

  var kept = copy wanted
  var stranded = List<Stranded>()
  while first_unsupported(account, kept) is some((at, unmet)) {
    invariant is_permutation(kept + stranded.map(each => each.service), wanted)
    invariant every group: List<Service> {
      if could_survive(account, wanted, group) { group.all(service => kept.has(service)) }
    }

    // A service that lacks support here lacks it in any smaller group too.
    prove every group: List<Service> {
      if could_survive(account, wanted, group) { not group.has(kept[at]) }
    } by {
      fewer_services_support_less(account, group, kept, kept[at])
    }

    stranded.push(Stranded { service: kept.remove(at), unmet })
  }

  Outcome { kept, stranded }
}

fn first_unsupported(account: Account, active: [Service]) -> (Int, Need)? {
  claim if result is some((at, _)) {
    0 <= at < active.size and not is_supported(account, active[at], active)
  } else {
    active.all(service => is_supported(account, service, active))
  }

  for at, service in active {
    if account.unmet_need(service, active) is some(need) { return (at, need) }
  }

  none
}

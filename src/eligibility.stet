// Follows the chain of lost eligibility: a service that ends can take others with it.
import ./account { Account }
import ./catalog { Need }
import ./household { Service, are_distinct, qualify }

pub data Outcome {
  kept: List<Service>,
  stranded: List<Stranded>,  // each comes after the losses that caused it
}

// A service that wasn't dropped, but ends because one of its requirements is no longer met.
pub data Stranded { service: Service, unmet: Need }

pub fn drop_services(account: Account, dropped: [Service]) -> Outcome {
  spec services = account.household.services

  claim are_distinct(result.kept)
  claim every service in result.kept { services.has(service) and not dropped.has(service) }
  claim every service in result.kept {
    qualify(result.kept.filter(other => other.id != service.id), account.plan(service).requires)
  }

  var kept = account.household.services.filter(service => not dropped.has(service))
  var stranded = List<Stranded>()
  while first_unsupported(account, kept) is some((at, unmet)) {
    stranded.push(Stranded { service: kept.remove(at), unmet })
  }

  Outcome { kept, stranded }
}

fn first_unsupported(account: Account, active: [Service]) -> (Int, Need)? {
  for at, service in active {
    if account.unmet_need(service, active) is some(need) { return (at, need) }
  }

  none
}

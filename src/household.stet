// What one family has, and what it has agreed to.
import json { Json }
import time { YearMonth }
import ./catalog { Ids, Need }

pub data Household {
  services: List<Service>,
  commitments: List<Agreement> = [],
  gifts: List<Agreement> = [],
}

pub Household is Json

internal fn Household.service(self, id: Str) -> read Service? {
  @services.first_where(service => service.id == id)
}

internal spec fn Household.has(self, id: Text) -> Bool {
  @services.any(service => service.id == id)
}

internal spec fn Household.has_on_plan(self, id: Text, plan: Text) -> Bool {
  @services.any(service => service.id == id and service.plan == plan)
}

// `since` is the first month that was billed.
pub data Service { id: Text, plan: Text, since: YearMonth }

// A promise to keep all of these services, under one of the catalog's commitments or gifts.
pub data Agreement { terms: Text, since: YearMonth, services: Ids }

pub fn meets(services: [Service], need: Need) -> Bool {
  services.count(service => need.plans.has(service.plan)) >= need.count
}

// Each need is judged by itself, so a service counts toward every need that lists its plan.
pub fn meets_all(services: [Service], needs: [Need]) -> Bool {
  claim result == qualify(services, needs)

  needs.all(need => meets(services, need))
}

// What the claims mean by qualifying services.
pub spec fn qualify(services: [Service], needs: [Need]) -> Bool {
  every need in needs {
    need.count <= services.count(service => need.plans.has(service.plan))
  }
}

// No service is counted twice.
pub spec fn are_distinct_services(services: [Service]) -> Bool {
  every i in 0..services.size {
    every j in 0..i { services[i].id != services[j].id }
  }
}

// Only their `since` can differ.
pub spec fn are_alike(a: Service, b: Service) -> Bool { a.id == b.id and a.plan == b.plan }

pub spec fn have_likes_in(services: [Service], others: [Service]) -> Bool {
  services.all(service => others.any(other => are_alike(service, other)))
}

// No two have the same terms, the same start and the same services, in whatever order.
pub spec fn are_distinct_agreements(agreements: [Agreement]) -> Bool {
  every i, a in agreements {
    every j, b in agreements {
      if i != j and a.terms == b.terms and a.since == b.since {
        a.services.any(id => not b.services.has(id)) or b.services.any(id => not a.services.has(id))
      }
    }
  }
}

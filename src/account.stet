// A household together with its provider's catalog, checked to fit each other.
import json
import ./catalog {
  BadId, Catalog, FreeCircle, Kind, Need, Plan, RepeatedNeed, check_known, distinct_ids,
}
import ./household {
  Agreement, Household, Service, are_distinct_agreements, are_distinct_services, meets,
}
import ./sets { as_set, find_duplicate }
import ./terms { Commitment, Gift }

pub type Account { pub readonly catalog: Catalog, pub readonly household: Household }
  claim are_distinct_services(@household.services)
  claim are_distinct_agreements(@household.commitments)
    and are_distinct_agreements(@household.gifts)
  claim @catalog.has_no_free_circle()
  claim @catalog.has_distinct_needs()
  // Each service and agreement names exactly one entry of the catalog.
  claim @catalog.has_distinct_ids()
  claim every service in @household.services { @catalog.plans.any(plan => plan.id == service.plan) }
  claim every agreement in @household.commitments {
    @catalog.commitments.any(commitment => commitment.id == agreement.terms)
  }

  claim every agreement in @household.gifts {
    @catalog.gifts.any(gift => gift.id == agreement.terms)
  }

// The household has a service that its plan doesn't allow. If that were accepted, the service's
// end would be blamed on whatever is dropped.
pub data Unsupported { service: Text }

pub Unsupported is Shown {
  fn text(self) -> Text {
    "{json.quote(@service)} requires services that the household lacks"
  }
}

// A commitment or a gift is listed twice with the same terms, start and services, and so would be
// charged twice.
pub data RepeatedAgreement { kind: Kind, terms: Text }

pub RepeatedAgreement is Shown {
  fn text(self) -> Text {
    "the {@kind.name} {json.quote(@terms)} is listed twice, for the same month and services"
  }
}

pub fn Account.new(take offers: Catalog, take home: Household) -> Account
    fails BadId | FreeCircle | RepeatedNeed | RepeatedAgreement | Unsupported {
  offers.check_ids()
  offers.check_free_with()
  offers.check_distinct_needs()
  services = distinct_ids(:service, home.services.map(service => service.id))
  plans = Set.of(offers.plans.map(plan => plan.id))
  check_known(:plan, home.services.map(service => service.plan), plans)
  check_agreements(:commitment, home.commitments, offers.commitments.map(each => each.id), services)
  check_agreements(:gift, home.gifts, offers.gifts.map(gift => gift.id), services)
  check_distinct_agreements(:commitment, home.commitments)
  check_distinct_agreements(:gift, home.gifts)

  account = Account { catalog: offers, household: home }
  for service in account.household.services {
    if account.unmet_need(service, account.household.services) is not none {
      fail Unsupported { service: service.id }
    }
  }

  account
}

fn check_agreements(kind: Kind, agreements: [Agreement], offered: [Text], services: Set<Text>) {
  check_known(kind, agreements.map(agreement => agreement.terms), Set.of(offered))
  for agreement in agreements { check_known(:service, agreement.services, services) }
}

fn check_distinct_agreements(kind: Kind, agreements: [Agreement]) {
  claim if succeeds { are_distinct_agreements(agreements) }

  keys = agreements.map(agreement => (agreement.terms, agreement.since, as_set(agreement.services)))
  if find_duplicate(keys) is some(at) {
    fail RepeatedAgreement { kind, terms: agreements[at].terms }
  }
}

// Returns the named services in the household's order, so that the order of `ids` leaves no trace.
internal fn Account.select(self, ids: [Text]) -> List<Service> {
  claim fails == ids.any(id => not @household.services.any(service => service.id == id))
  claim if succeeds {
    result == @household.services.filter(service => ids.has(service.id))
  }

  check_known(:service, ids.sorted(), Set.of(@household.services.map(service => service.id)))
  @household.services.filter(service => ids.has(service.id))
}

// What the claims mean by a service's plan. It's only none for a service from another household.
internal spec fn Account.listed_plan(self, service: Service) -> Plan? {
  @catalog.plans.first_where(plan => plan.id == service.plan)
}

internal fn Account.plan(self, service: Service) -> read Plan {
  claim result.id == service.plan and @catalog.plans.has(result)

  @catalog.plans.first_where(plan => plan.id == service.plan) else panic("new checked each plan")
}

internal fn Account.commitment(self, agreement: Agreement) -> read Commitment {
  @catalog.commitments.first_where(commitment => commitment.id == agreement.terms)
    else panic("new checked each commitment")
}

internal fn Account.gift(self, agreement: Agreement) -> read Gift {
  @catalog.gifts.first_where(gift => gift.id == agreement.terms) else panic("new checked each gift")
}

// Returns the first of a service's requirements that the other active services don't meet.
internal fn Account.unmet_need(self, service: Service, active: [Service]) -> Need? {
  @plan(service).requires.first_where(need => not meets(others(service, active), need))
}

// A service never counts toward its own conditions.
pub fn others(service: Service, active: [Service]) -> List<Service> {
  active.filter(other => other.id != service.id)
}

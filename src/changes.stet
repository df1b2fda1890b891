// What a family asks for: services to drop, to switch to another plan, and to add.
part proofs/changes

import json
import time { YearMonth }
import ./account { Account }
import ./catalog { BadId, Catalog, Need }
import ./household { Household, Service, are_distinct_services, have_likes_in }
import ./sets { as_set }

// These all happen together. Their order doesn't matter, and one that's named twice counts once.
pub data Changes { drop: List<Text> = [], switch: List<Choice> = [], add: List<Choice> = [] }

// The id of a service, and the plan that it's to be on.
pub data Choice { service: Text, plan: Text }

pub Choice is Ordered

pub type BadChange =
  | no_change
  | same_plan(service: Text, plan: Text)
  | dropped_and_switched(service: Text)
  | two_plans(service: Text)
  | id_taken(service: Text)
  | unmet_need(service: Text, need: Need)  // once every stranded service has ended

pub BadChange is Shown {
  fn text(self) -> Text {
    match self {
      :no_change => "name at least one service to drop, switch or add"
      :same_plan(id, plan) => "{json.quote(id)} is already on the plan {json.quote(plan)}"
      :dropped_and_switched(id) => "{json.quote(id)} can't be both dropped and switched"
      :two_plans(id) => "{json.quote(id)} is given two different plans"
      :id_taken(id) =>
        "{json.quote(id)} can't be added, since the household has a service with that id"
      :unmet_need(id, _) => "{json.quote(id)} would lack the services that its plan requires"
    }
  }
}

// There's a change, each names things that exist, and none contradicts another.
internal spec fn Changes.fit(self, account: Account) -> Bool {
  home = account.household
  not (@drop.is_empty() and @switch.is_empty() and @add.is_empty())
    and @drop.all(id => home.has(id))
    and @switch.all(
      each => home.has(each.service)
        and not home.has_on_plan(each.service, each.plan)
        and not @drop.has(each.service)
    )
    and @add.all(each => not home.has(each.service))
    and are_offered(@switch, account.catalog)
    and are_offered(@add, account.catalog)
}

// Each plan is in the catalog, and no service is given two.
spec fn are_offered(choices: [Choice], offers: Catalog) -> Bool {
  every choice in choices {
    offers.plans.any(plan => plan.id == choice.plan)
      and choices.all(other => other.service != choice.service or other.plan == choice.plan)
  }
}

spec fn choice_of(service: Service) -> Choice { Choice { service: service.id, plan: service.plan } }

// The service is one of the household's, either switched or left alone.
spec fn Changes.keep(self, service: Service, home: Household) -> Bool {
  if @switch.any(choice => choice.service == service.id) {
    @switch.has(choice_of(service))
      and home.services.any(each => each.id == service.id and each.since == service.since)
  } else {
    home.services.has(service) and not @drop.has(service.id)
  }
}

internal spec fn Changes.ask_for(self, service: Service, home: Household, from: YearMonth) -> Bool {
  @keep(service, home) or (service.since == from and @add.has(choice_of(service)))
}

// Each switched or added service is there, on its new plan alone, and no dropped one is.
internal spec fn Changes.are_made(self, services: [Service]) -> Bool {
  opaque

  services.all(service => not @drop.has(service.id))
    and @switch.all(choice => choice.is_made(services))
    and @add.all(choice => choice.is_made(services))
}

spec fn Choice.is_made(self, services: [Service]) -> Bool {
  services.any(each => each.id == @service)
    and services.all(each => each.id != @service or each.plan == @plan)
}

// Returns the services that are wanted from the month `from` on, before any loss is followed. The
// household's keep their order, and the added ones come after them, sorted by id.
internal fn Changes.apply(self, account: Account, from: YearMonth) -> List<Service> {
  proved require @add.strictly_sorted((a, b) => a < b)

  claim succeeds == @fit(account)
  claim if succeeds { are_distinct_services(result) }
  claim if succeeds {
    every service: Service {
      result.has(service) == @ask_for(service, account.household, from)
    }
  }

  @check(account)
  @staying(account) + @added(from)
}

// Both name the same changes, in whatever order and however often.
internal spec fn Changes.are_same_as(self, other: Changes) -> Bool {
  (every id: Text { @drop.has(id) == other.drop.has(id) })
    and (every choice: Choice { @switch.has(choice) == other.switch.has(choice) })
    and (every choice: Choice { @add.has(choice) == other.add.has(choice) })
}

// Sorts the changes and leaves out duplicates, so that their order can't even decide which is
// refused.
internal fn Changes.in_order(self) -> Changes {
  claim @are_same_as(result) and result.add.strictly_sorted((a, b) => a < b)

  Changes { drop: as_set(@drop), switch: as_set(@switch), add: as_set(@add) }
}

fn Changes.check(self, account: Account) {
  claim succeeds == @fit(account)

  if @drop.is_empty() and @switch.is_empty() and @add.is_empty() { fail BadChange.no_change }

  home = account.household
  for id in @drop {
    if home.service(id) is none { fail BadId.unknown(:service, id) }
  }

  for choice in @switch { @check_switch(choice, home) }
  for choice in @add {
    if home.service(choice.service) is not none { fail BadChange.id_taken(choice.service) }
  }

  check_plans(@switch, account.catalog)
  check_plans(@add, account.catalog)
}

fn Changes.check_switch(self, choice: Choice, home: Household) {
  proved require are_distinct_services(home.services)

  claim succeeds
    == (home.has(choice.service)
      and not home.has_on_plan(choice.service, choice.plan)
      and not @drop.has(choice.service))

  service = home.service(choice.service) else fail BadId.unknown(:service, choice.service)
  if @drop.has(service.id) { fail BadChange.dropped_and_switched(service.id) }
  if service.plan == choice.plan { fail BadChange.same_plan(service.id, service.plan) }
}

fn check_plans(choices: [Choice], offers: Catalog) {
  claim succeeds == are_offered(choices, offers)

  for choice in choices {
    if not offers.plans.any(plan => plan.id == choice.plan) {
      fail BadId.unknown(:plan, choice.plan)
    }

    if choices.any(other => other.service == choice.service and other.plan != choice.plan) {
      fail BadChange.two_plans(choice.service)
    }
  }
}

fn Changes.staying(self, account: Account) -> List<Service> {
  proved require @fit(account)

  spec home = account.household

  claim are_distinct_services(result)
  claim result.all(service => home.has(service.id))
  claim every service: Service { result.has(service) == @keep(service, home) }

  staying = account.household.services.filter(service => not @drop.has(service.id))
  staying.map(service => @switched(service))
}

fn Changes.added(self, from: YearMonth) -> List<Service> {
  claim every service: Service {
    result.has(service) == (service.since == from and @add.has(choice_of(service)))
  }

  @add.map(choice => Service { id: choice.service, plan: choice.plan, since: from })
}

// A switched service keeps its `since`, so its introductory months don't start again.
fn Changes.switched(self, service: Service) -> Service {
  choice = @switch.first_where(each => each.service == service.id) else return service
  Service { ..service, plan: choice.plan }
}

// What a family asks for: services to drop, to switch to another plan, and to add.
import json
import time { YearMonth }
import ./account { Account, as_set }
import ./catalog { Need, check_known }
import ./household { Household, Service, are_distinct }

// These all happen together. Their order doesn't matter, and one that's named twice counts once.
pub data Changes { drop: List<Text> = [], switch: List<Choice> = [], add: List<Choice> = [] }

// The id of a service, and the plan that it's to be on.
pub data Choice { service: Text, plan: Text }

pub Choice is Ordered

pub type BadChange =
  | no_change
  | same_plan(service: Text, plan: Text)
  | dropped_and_switched(service: Text)
  | two_plans(service: Text)
  | id_taken(service: Text)
  | unmet_need(service: Text, need: Need)  // once the chain of losses has run

pub BadChange is Shown {
  fn text(self) -> Text {
    match self {
      :no_change => "name at least one service to drop, switch or add"
      :same_plan(id, plan) => "{json.quote(id)} is already on the plan {json.quote(plan)}"
      :dropped_and_switched(id) => "{json.quote(id)} can't be both dropped and switched"
      :two_plans(id) => "{json.quote(id)} is given two different plans"
      :id_taken(id) =>
        "{json.quote(id)} can't be added, since the household has a service with that id"
      :unmet_need(id, _) => "{json.quote(id)} would lack the services that its plan requires"
    }
  }
}

// There's a change, each names things that exist, and none contradicts another.
internal spec fn Changes.fit(self, account: Account) -> Bool {
  home = account.household
  choices = @switch + @add
  @drop.size + choices.size > 0
    and @drop.all(id => home.has(id))
    and @switch.all(
      each => home.has(each.service)
        and not home.has_on_plan(each.service, each.plan)
        and not @drop.has(each.service)
    )
    and @add.all(each => not home.has(each.service))
    and every choice in choices {
      account.catalog.plans.any(plan => plan.id == choice.plan)
        and choices.all(other => other.service != choice.service or other.plan == choice.plan)
    }
}

// The service is one that's added, one that's switched, or one of the household's that's left
// alone.
internal spec fn Changes.ask_for(self, service: Service, home: Household, from: YearMonth) -> Bool {
  choice = Choice { service: service.id, plan: service.plan }
  (@add.has(choice) and service.since == from)
    or (@switch.has(choice)
      and home.services.any(each => each.id == service.id and each.since == service.since))
    or (home.services.has(service)
      and not @drop.has(service.id)
      and @switch.all(each => each.service != service.id))
}

// Returns the services that are wanted from the month `from` on, before any loss is followed. The
// household's keep their order, and the added ones come after them, sorted by id.
internal fn Changes.apply(self, account: Account, from: YearMonth) -> List<Service> {
  claim succeeds == @fit(account)
  claim if succeeds { are_distinct(result) }
  claim if succeeds {
    every service: Service {
      result.has(service) == @ask_for(service, account.household, from)
    }
  }

  changes = @in_order()
  changes.check(account)
  staying = account.household.services.filter(service => not changes.drop.has(service.id))
  staying.map(service => changes.switched(service))
    + changes.add.map(choice => Service { id: choice.service, plan: choice.plan, since: from })
}

// Sorts the changes and leaves out repeats, so that their order can't even decide which is refused.
fn Changes.in_order(self) -> Changes {
  Changes { drop: as_set(@drop), switch: as_set(@switch), add: as_set(@add) }
}

fn Changes.check(self, account: Account) {
  claim succeeds == @fit(account)

  home = account.household
  choices = @switch + @add
  if @drop.is_empty() and choices.is_empty() { fail BadChange.no_change }

  services = Set.of(home.services.map(service => service.id))
  plans = Set.of(account.catalog.plans.map(plan => plan.id))
  check_known(:service, @drop + @switch.map(choice => choice.service), services)
  check_known(:plan, choices.map(choice => choice.plan), plans)

  for choice in @switch {
    if @drop.has(choice.service) { fail BadChange.dropped_and_switched(choice.service) }
    if home.service(choice.service)?.plan == choice.plan {
      fail BadChange.same_plan(choice.service, choice.plan)
    }
  }

  for choice in @add {
    if services.has(choice.service) { fail BadChange.id_taken(choice.service) }
  }

  for choice in choices {
    if choices.any(other => other.service == choice.service and other.plan != choice.plan) {
      fail BadChange.two_plans(choice.service)
    }
  }
}

// A switched service keeps its `since`, so its introductory months don't start again.
fn Changes.switched(self, service: Service) -> Service {
  choice = @switch.first_where(each => each.service == service.id) else return service
  Service { ..service, plan: choice.plan }
}

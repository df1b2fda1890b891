// What it costs to start a service on a plan, by a switch or an addition.
import ./account { Account }
import ./household { Service }
import ./money { Amount }

// `service` is on its new plan, and `old_plan` is none if it's added.
pub data Setup { service: Service, old_plan: Text?, fee: Amount }

// Each kept service that's new to its plan is listed once with that plan's fee, and no other is.
pub spec fn are_set_up(setups: [Setup], account: Account, kept: [Service]) -> Bool {
  home = account.household
  setups.map(setup => setup.service) == kept.filter(service => not home.services.has(service))
    and every setup in setups {
      account.listed_plan(setup.service) is some(plan)
        and setup.fee == plan.setup
        and match setup.old_plan {
          some(old_plan) => home.has_on_plan(setup.service.id, old_plan)
          none => not home.has(setup.service.id)
        }
    }
}

pub fn setups_for(account: Account, kept: [Service]) -> List<Setup> {
  claim are_set_up(result, account, kept)

  home = account.household
  unchanged = Set.of(home.services)
  kept.filter(service => not unchanged.has(service)).map(service => Setup {
    service,
    old_plan: home.service(service.id)?.plan,
    fee: account.plan(service).setup,
  })
}

// Compares quotes with the model, on small random accounts.
import random
import ../unbundle
import ./account { RepeatedAgreement, Unsupported }
import ./catalog { FreeCircle }
import ./testing/draws {
  draw_accepted_world, draw_changes, draw_ids, draw_world, far_future, months_shown,
}
import ./testing/model { World, change_month, month_at, number, repeated_terms }

// `after` has the services as they were asked for.
fn expect_matches(answer: Quote, world: World, after: World) {
  kept = after.survivors(after.everyone())
  expect answer.kept == after.members(kept).map(at => after.home.services[at])
  expect answer.stranded.map(each => each.service.id).sorted()
    == after.members(after.everyone() - kept).map(at => after.home.services[at].id).sorted()
  expect answer.stranded.all(each => {
    at = after.home.services.find(each.service) else return false
    after.plan(at).requires.has(each.unmet) and not after.satisfies(kept, [each.unmet])
  })

  settled = world.settlement(answer.kept)
  expect answer.settlement == settled

  fresh = after.members(kept).filter(at => not world.home.services.has(after.home.services[at]))
  fees = Money.units(fresh.sum(at => after.plan(at).setup.units))
  expect answer.setups.map(each => (each.service, each.fee))
    == fresh.map(at => (after.home.services[at], after.plan(at).setup))
  expect answer.setup_fees == fees

  var saved = -settled.total.units - fees.units, saving = 0, first_ahead = 0
  for passed in 0..far_future {
    if passed < months_shown {
      row = answer.months[passed]
      old_bill = world.bill(world.everyone(), change_month + passed)
      new_bill = after.bill(kept, change_month + passed)
      saving = old_bill - new_bill
      expect number(row.month) == change_month + passed
      expect (row.old_bill.units, row.new_bill.units) == (old_bill, new_bill)
      expect row.exit_charges == if passed == 0 { settled.total } else { 0 }
      expect row.setup_fees == if passed == 0 { fees } else { 0 }
      expect row.total_saved.units == saved + saving
    }

    saved += saving
    if saved <= 0 { first_ahead = passed + 1 }
  }

  expect answer.saves_from
    == if saved > 0 { some(month_at(change_month + first_ahead)) } else { none }
}

test "a quote matches the model, in any order and with any effort" (seed: u64) {
  var rng = random.new(seed)
  world = draw_world(edit rng)
  if not world.plans_in_circles().is_empty() {
    expect Account(world.offers, world.home) fails FreeCircle { .. }
    return
  }

  if repeated_terms(world.home.commitments) + repeated_terms(world.home.gifts) != [] {
    expect Account(world.offers, world.home) fails RepeatedAgreement { .. }
    return
  }

  if world.survivors(world.everyone()) != world.everyone() {
    expect Account(world.offers, world.home) fails Unsupported { .. }
    return
  }

  var ids = List.filled_by(1 + rng.below(3), _ => "s{rng.below(world.home.services.size)}")
  account = Account(world.offers, world.home)
  answer = unbundle.quote(account, ids, month_at(change_month), months_shown)
  rng.shuffle(edit ids)
  expect unbundle.quote(account, ids, month_at(change_month), months_shown) == answer
  expect unbundle.quote(account, ids, month_at(change_month), months_shown, 1 + rng.below(1000))
    == answer
  expect_matches(answer, world, world.after(Changes { drop: ids }))
}

type Reply = quoted(Quote) | refused(Text)

// A refusal is given by the service or the plan that it names.
fn quote_or_refusal(account: Account, changes: Changes) -> Reply {
  answer = unbundle.quote_changes(account, changes, month_at(change_month), months_shown) catch e {
    return match e {
      BadId(:unknown(_, id)) => :refused(id)
      BadChange(:no_change) => :refused("")
      BadChange(:same_plan(id, _) | :unmet_need(id, _)) => :refused(id)
      BadChange(:dropped_and_switched(id) | :two_plans(id) | :id_taken(id)) => :refused(id)
      else => panic("the dates and the amounts are sound, and there are few bundles")
    }
  }

  :quoted(answer)
}

test "switches and additions match the model, or are refused, in any order" (seed: u64) {
  var rng = random.new(seed)
  world = draw_accepted_world(edit rng)
  account = Account(world.offers, world.home)
  var changes = draw_changes(edit rng, world)
  outcome = quote_or_refusal(account, changes)
  rng.shuffle(edit changes.drop)
  rng.shuffle(edit changes.switch)
  rng.shuffle(edit changes.add)
  expect quote_or_refusal(account, changes) == outcome

  match outcome {
    :refused(name) => expect world.faults(changes).has(name)
    :quoted(answer) => {
      expect world.faults(changes) == []
      expect answer.dropped == world.home.services.filter(each => changes.drop.has(each.id))
      expect_matches(answer, world, world.after(changes))
    }
  }
}

test "waiting a month never raises what's owed on any commitment" (seed: u64) {
  var rng = random.new(seed)
  world = draw_accepted_world(edit rng)
  account = Account(world.offers, world.home)
  ids = draw_ids(edit rng, "s", world.home.services.size)
  settlements = List.filled_by(months_shown, passed => {
    unbundle.quote(account, ids, month_at(change_month + passed), 1).settlement
  })

  for agreement in world.home.commitments {
    owed = settlements.map(settlement => {
      settlement.commitments
        .filter(each => each.agreement == agreement)
        .sum(each => each.owed else 0)
    })

    expect owed.reversed().is_sorted()
  }
}

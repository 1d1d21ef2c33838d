// Works out what one more cart or truck would change, by planning the job again with it.

import ./harvest
import ./job { Cart, Job, Truck }
import ./outcome { Outcome }
import ./roster { Cause, TimeSheet }

// Each number is the outcome with the extra machine, less the outcome without it.
pub data Change {
  acres_cut: F64,
  stored_kg: Int,
  // The harvesters' idle time, for every cause but having no work or not being ready.
  halted_ms: Int,
  // This is none unless both plans cut all of the crop before the rain.
  cut_by_ms: Int?,
  // The whole outcome, in which the extra machine is the last of its kind.
  outcome: Outcome,
}

pub data Comparison { as_it_is: Outcome, extra_cart: Change, extra_truck: Change }

// Says that each number in a change is that of its own outcome, less that of `before`.
pub spec fn is_difference(change: Change, before: Outcome) -> Bool {
  after = change.outcome
  identical(change.acres_cut, after.acres_cut - before.acres_cut)
    and change.stored_kg
      == after.growers.sum(account => account.stored_kg)
        - before.growers.sum(account => account.stored_kg)
    and change.halted_ms == halts_ms(after.all_harvesters) - halts_ms(before.all_harvesters)
    and match (before.cut_by_ms, after.cut_by_ms) {
      (some(was), some(now)) => change.cut_by_ms is some(ms) and ms == now - was
      else => change.cut_by_ms is none
    }
}

spec fn halts_ms(sheet: TimeSheet) -> Int {
  sheet.idle_ms[Int(Cause.no_cart)]
    + sheet.idle_ms[Int(Cause.cart_on_its_way)]
    + sheet.idle_ms[Int(Cause.no_truck)]
    + sheet.idle_ms[Int(Cause.spout_blocked)]
    + sheet.idle_ms[Int(Cause.unloading)]
    + sheet.idle_ms[Int(Cause.no_way_in)]
    + sheet.idle_ms[Int(Cause.no_grain)]
}

// The job has to have passed `problems.check`, and the machines `problems.check_extras`.
pub fn compare(job: Job, cart: Cart, truck: Truck) -> Comparison {
  as_it_is = harvest.outcome_of(job)
  with_cart = harvest.outcome_of(job.with_cart(cart))
  with_truck = harvest.outcome_of(job.with_truck(truck))
  Comparison {
    extra_cart: change(as_it_is, with_cart),
    extra_truck: change(as_it_is, with_truck),
    as_it_is,
  }
}

fn change(before: Outcome, take after: Outcome) -> Change {
  claim is_difference(result, before) and identical(result.outcome, old after)

  Change {
    acres_cut: after.acres_cut - before.acres_cut,
    stored_kg: stored_kg(after) - stored_kg(before),
    halted_ms: halted_ms(after) - halted_ms(before),
    cut_by_ms: if (before.cut_by_ms, after.cut_by_ms) is (some(was), some(now)) {
      now - was
    } else {
      none
    },
    outcome: after,
  }
}

fn stored_kg(outcome: Outcome) -> Int { outcome.growers.sum(account => account.stored_kg) }

fn halted_ms(outcome: Outcome) -> Int {
  idle_ms = outcome.all_harvesters.idle_ms
  idle_ms.sum() - idle_ms[Int(Cause.no_work)] - idle_ms[Int(Cause.not_ready)]
}

// Works out what one more cart or truck would change, by planning the job again with it.

import ./harvest
import ./job { Cart, Job, Truck }
import ./outcome { Outcome, accounts_for }
import ./roster { Cause }

// Each number is the outcome with the extra machine, less the outcome without it.
pub data Change {
  acres_cut: F64,
  stored_kg: Int,
  // The harvesters' idle time, for every cause but having no work.
  halted_ms: Int,
  // This is none unless both plans cut all of the crop before the rain.
  cut_by_ms: Int?,
  // The whole outcome, in which the extra machine is the last of its kind.
  outcome: Outcome,
}

pub data Comparison { as_it_is: Outcome, extra_cart: Change, extra_truck: Change }

// The job has to have passed `problems.check`.
pub fn compare(job: Job, cart: Cart, truck: Truck) -> Comparison {
  claim accounts_for(result.as_it_is, job)
  claim accounts_for(result.extra_cart.outcome, job.with_cart(cart))
    and accounts_for(result.extra_truck.outcome, job.with_truck(truck))

  as_it_is = harvest.run(job, _ => {})
  with_cart = harvest.run(job.with_cart(cart), _ => {})
  with_truck = harvest.run(job.with_truck(truck), _ => {})
  Comparison {
    extra_cart: change(as_it_is, with_cart),
    extra_truck: change(as_it_is, with_truck),
    as_it_is,
  }
}

fn change(before: Outcome, take after: Outcome) -> Change {
  Change {
    acres_cut: after.acres_cut - before.acres_cut,
    stored_kg: stored_kg(after) - stored_kg(before),
    halted_ms: halted_ms(after) - halted_ms(before),
    cut_by_ms: if (before.cut_by_ms, after.cut_by_ms) is (some(was), some(now)) {
      now - was
    } else {
      none
    },
    outcome: after,
  }
}

fn stored_kg(outcome: Outcome) -> Int { outcome.growers.sum(account => account.stored_kg) }

fn halted_ms(outcome: Outcome) -> Int {
  idle_ms = outcome.all_harvesters.idle_ms
  idle_ms.sum() - idle_ms[Int(Cause.no_work)]
}

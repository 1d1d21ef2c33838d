// Plans a grain harvest for a planner that's written in C.

import ./src/extras { Comparison, is_difference }
import ./src/harvest { follows_its_moves }
import ./src/job { Cart, Job, LongSeconds, Truck }
import ./src/moves { Event }
import ./src/outcome { Outcome, accounts_for }
import ./src/problems { Problem }
import ./src/replanning { is_rest_of }
import ./src/roster { Cause }

// Plans a job until its last grain is stored or the rain comes.
export fn plan(job: Job) -> Outcome fails Problem {
  claim fails == (find_problem(job) is not none)
  claim if succeeds { accounts_for(result, job) and follows_its_moves(result, job) }
  claim if succeeds { identical(result, harvest.outcome_of(job)) }

  problems.check(job)
  harvest.outcome_of(job)
}

// Makes the same plan, and also calls `visit` with each of its moves, in the order that they end.
export fn plan_moves(job: Job, visit: fn(Event)) -> Outcome fails Problem {
  claim fails == (find_problem(job) is not none)
  claim if succeeds { accounts_for(result, job) and follows_its_moves(result, job) }

  problems.check(job)
  harvest.run(job, visit)
}

// Plans a job as it is, then with `cart` added, and then with `truck` added instead. Either
// may have a start, but has to be empty.
export fn compare(job: Job, cart: Cart, truck: Truck) -> Comparison fails Problem {
  claim if find_problem(job) is not none { fails }
  claim if find_problem(job) is none and cart.start is none and truck.start is none { succeeds }

  // An extra machine brings no grain of its own.
  claim if succeeds and cart.start is some(start) {
    start.kg == 0 and every kg in start.carried_kg_by_grower { kg == 0 }
  }

  claim if succeeds and truck.start is some(start) {
    every kg in start.kg_by_grower { kg == 0 }
  }

  claim if succeeds {
    accounts_for(result.as_it_is, job)
      and accounts_for(result.extra_cart.outcome, job.with_cart(cart))
      and accounts_for(result.extra_truck.outcome, job.with_truck(truck))
  }

  claim if succeeds {
    is_difference(result.extra_cart, result.as_it_is)
      and is_difference(result.extra_truck, result.as_it_is)
  }

  // Each outcome is the one that `plan` gives for that job.
  claim if succeeds {
    identical(result.as_it_is, harvest.outcome_of(job))
      and identical(result.extra_cart.outcome, harvest.outcome_of(job.with_cart(cart)))
      and identical(result.extra_truck.outcome, harvest.outcome_of(job.with_truck(truck)))
  }

  problems.check(job)
  problems.check_extras(job, cart, truck)
  extras.compare(job, cart, truck)
}

// Returns the job as its plan leaves it after `time_s`, to be corrected and planned again. Cut
// cells are open, every machine has a start, and the rain is that much nearer. Stored grain is left
// out.
export fn job_at(job: Job, time_s: LongSeconds) -> Job fails Problem {
  claim fails == (find_problem(job) is not none or time_s > job.rain_in_s)

  // **Nothing is lost or invented.**
  claim if succeeds and harvest.outcome_of(job.until(time_s)) returns so_far {
    is_rest_of(result, job, so_far.growers.map(account => account.stored_kg))
  }

  claim if succeeds { result.rain_in_s == job.rain_in_s - time_s }

  problems.check(job)
  if time_s > job.rain_in_s { fail :time_after_rain }
  replanning.job_at(job, time_s)
}

// Returns what's wrong with a job, if anything, without planning it.
export fn find_problem(job: Job) -> Problem? {
  problems.check(job) catch problem { return problem }
  none
}

// Returns a problem in words.
export fn describe_problem(problem: Problem) -> Text { "{problem}" }

// Returns a label for a cause of idle time, as for a chart.
export fn describe_cause(cause: Cause) -> Text { cause.name.replace("_", " ") }

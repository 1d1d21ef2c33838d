// Plans a grain harvest for a planner that's written in C.

import ./src/harvest
import ./src/job { Job }
import ./src/moves { Event }
import ./src/outcome { Outcome }
import ./src/problems { Problem }

// Plans a job until its last grain is stored or the rain comes.
export fn plan(job: Job) -> Outcome fails Problem {
  plan_moves(job, _ => {})
}

// Makes the same plan, and also calls `visit` with each of its moves, in the order that they end.
export fn plan_moves(job: Job, visit: fn(Event)) -> Outcome fails Problem {
  problems.check(job)
  harvest.run(job, visit)
}

// Returns what's wrong with a job, if anything, without planning it.
export fn find_problem(job: Job) -> Problem? {
  problems.check(job) catch problem { return problem }
  none
}

// Returns a problem in words.
export fn describe_problem(problem: Problem) -> Text { "{problem}" }

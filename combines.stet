// Plans a grain harvest for a planner that's written in C.

import ./src/job { Job }
import ./src/problems { Problem }

// Returns what's wrong with a job, if anything, without planning it.
export fn find_problem(job: Job) -> Problem? {
  problems.check(job) catch problem { return problem }
  none
}

// Returns a problem in words.
export fn describe_problem(problem: Problem) -> Text { "{problem}" }

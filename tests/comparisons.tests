// Works a comparison out again from its three plans, for random jobs.

import /combines
import /src/extras { Change }
import /src/job { Job }
import /src/outcome { Outcome }
import /src/readings { idle_ms, stored_by_grower }
import /src/samples
import ./jobs { random_job, scattered }
import ./referee { refereed }

fn expect_change(change: Change, before: Outcome, after: Outcome) {
  expect change.outcome == after
  expect change.acres_cut == after.acres_cut - before.acres_cut
  expect change.stored_kg == stored_by_grower(after).sum() - stored_by_grower(before).sum()
  expect change.halted_ms == halted_ms(after) - halted_ms(before)
  expect change.cut_by_ms == later_by_ms(before, after)
}

// Returns the time that the harvesters had work to do, but weren't cutting or driving.
fn halted_ms(outcome: Outcome) -> Int {
  outcome.harvesters.sum(
    sheet => outcome.ended_ms
      - sheet.working_ms
      - sheet.driving_ms
      - idle_ms(sheet, :no_work)
      - idle_ms(sheet, :not_ready)
  )
}

fn later_by_ms(before: Outcome, after: Outcome) -> Int? {
  (try after.cut_by_ms) - (try before.cut_by_ms)
}

test "a comparison gives the differences between three plans" {
  seed = u64(each(0..30))
  job = Job {
    ..each(random_job(seed), scattered(random_job(seed), seed)),
    rain_in_s: each(600, 1_000_000_000),
  }

  (cart, truck) = (samples.cart, samples.truck)
  comparison = combines.compare(job, cart, truck)
  before = refereed(job)
  expect comparison.as_it_is == before and combines.plan(job) == before
  expect_change(comparison.extra_cart, before, refereed(Job { ..job, carts: job.carts + [cart] }))
  expect_change(comparison.extra_truck, before, refereed(Job {
    ..job,
    trucks: job.trucks + [truck],
  }))
}

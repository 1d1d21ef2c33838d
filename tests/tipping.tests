// Replans while a truck is tipping, which has to keep the part that's done.

import random
import /combines { job_at }
import /src/job { Job }
import ./days { day, rectangle }
import ./jobs { carrying_jobs, scattered_jobs }
import ./referee { moves_of }

test "a day that's replanned every five minutes stores its grain, though a tip takes ten" {
  set_time_limit(120s)
  var job = Job { ..day([rectangle(60, 60)]), rain_in_s: 14_400 }, stored_kg = 0
  while job.rain_in_s > 0 {
    stored_kg += combines.plan(job.until(300)).growers[0].stored_kg
    job = job_at(job, 300)
  }

  expect stored_kg >= 200_000
}

test "however often a tip is replanned, it ends within a second of when it would have" (seed: u64) {
  var rng = random.new(seed)
  for first in scattered_jobs(seed) + carrying_jobs(seed) {
    tips = moves_of(first).filter(event => event.move is :tip(_) and event.end_ms > event.start_ms)
    tip = rng.choice(tips) else continue

    var job = copy first, passed_s = 0, time_s = tip.start_ms.ceil_div(1000) + rng.below(20)
    while time_s * 1000 < tip.end_ms {
      job = job_at(job, time_s - passed_s)
      rest = try moves_of(job).first_where(event => event.move == tip.move)
      expect rest.start_ms == 0 and tip.end_ms <= time_s * 1000 + rest.end_ms < tip.end_ms + 1000
      (passed_s, time_s) = (time_s, time_s + rng.below(40))
    }
  }
}

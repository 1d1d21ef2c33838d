// Replans while a truck is tipping, which has to keep the part that's done.

import /combines { job_at }
import /src/job { Job }
import ./days { day, rectangle }

test "a day that's replanned every five minutes stores its grain, though a tip takes ten" {
  set_time_limit(120s)
  var job = Job { ..day([rectangle(60, 60)]), rain_in_s: 14_400 }, stored_kg = 0
  while job.rain_in_s > 0 {
    stored_kg += combines.plan(job.until(300)).growers[0].stored_kg
    job = job_at(job, 300)
  }

  expect stored_kg >= 200_000
}

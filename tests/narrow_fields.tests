// Long, narrow fields, which have to be cut lengthwise.

import /combines
import /src/grid { Side }
import /src/job { Harvester, Job }
import ./days { day, rectangle }
import ./referee { refereed }

test "a harvester cuts over 24.5 acres of a narrow field in two hours" {
  job = Job { ..day([each(rectangle(12, 120), rectangle(120, 12))]), rain_in_s: 7200 }
  expect refereed(job).acres_cut > 24.5
}

test "it drives for less than a tenth of the time that it works" {
  set_time_limit(120s)
  (width, has_headland) = (each(6..=30), each(false, true))
  (rows, columns) = each((width, 120), (120, width))
  (driving_m_per_h, turn_s) = each((14_000, 10), (20_000, 10), (20_000, 5))
  outcome = combines.plan(Job {
    ..day([rectangle(rows, columns, has_headland)]),
    rain_in_s: 100_000,
    harvesters: [Harvester { ..days.harvester, spout: each(Side.all), driving_m_per_h, turn_s }],
  })

  expect outcome.acres_standing == 0.0
  expect outcome.all_harvesters.driving_ms * 10 < outcome.all_harvesters.working_ms
}

test "four harvesters inside a headland finish by 6,500 s" {
  outcome = refereed(Job {
    ..day([rectangle(20, 180, has_headland: true)]),
    harvesters: List.filled(4, Harvester { ..days.harvester, spout: each(Side.all) }),
    carts: List.filled(4, days.cart),
    trucks: List.filled(12, days.truck),
  })

  expect outcome.cut_by_ms is some(ms) and ms <= 6_500_000
}

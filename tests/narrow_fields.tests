// Long, narrow fields, which have to be cut lengthwise.

import random { Rng }
import /combines
import /src/grid { Cell, Side }
import /src/job { Harvester, Job }
import /src/readings { moves_of }
import ./days { day, rectangle }
import ./referee { refereed }

test "a harvester cuts over 24.5 acres of a narrow field in two hours" {
  job = Job { ..day([each(rectangle(12, 120), rectangle(120, 12))]), rain_in_s: 7200 }
  expect refereed(job).acres_cut > 24.5
}

test "in a narrow field, a harvester drives for less than a tenth of the time that it works" {
  set_time_limit(120s)
  (width, has_headland) = (each(6..=30), each(false, true))
  (rows, columns) = each((width, 120), (120, width))
  (driving_m_per_h, turn_s) = each((14_000, 10), (20_000, 10), (20_000, 5))
  outcome = combines.plan(Job {
    ..day([rectangle(rows, columns, has_headland)]),
    rain_in_s: 100_000,
    harvesters: [Harvester { ..days.harvester, spout: each(Side.all), driving_m_per_h, turn_s }],
  })

  expect outcome.acres_standing == 0.0
  expect outcome.all_harvesters.driving_ms * 10 < outcome.all_harvesters.working_ms
}

test "four harvesters inside a headland finish by 6,500 s" {
  outcome = refereed(Job {
    ..day([rectangle(20, 180, has_headland: true)]),
    harvesters: List.filled(4, Harvester { ..days.harvester, spout: each(Side.all) }),
    carts: List.filled(4, days.cart),
    trucks: List.filled(12, days.truck),
  })

  expect outcome.cut_by_ms is some(ms) and ms <= 6_500_000
}

// The field is over four times as long as it's wide, and has its gate anywhere on its edge.
fn random_narrow_day(edit rng: Rng) -> Job {
  width = 4 + rng.below(27)
  length = 4 * width + 10 + rng.below(100)
  (rows, columns) = if rng.below(2) == 0 { (width, length) } else { (length, width) }
  var gate = Cell { row: rng.below(2) * (rows - 1), column: rng.below(2) * (columns - 1) }
  match rng.below(3) {
    0 => gate.row = rng.below(rows)
    1 => gate.column = rng.below(columns)
    else => {}
  }

  (count, driving_m_per_h, turn_s) = (1 + rng.below(4), 8000 + 2000 * rng.below(10), rng.below(20))
  Job {
    ..day([rectangle(rows, columns, has_headland: rng.below(2) == 0, gate: gate)]),
    rain_in_s: 1_000_000,
    harvesters: List.filled_by(count, _ => Harvester {
      ..days.harvester,
      spout: Side.all[rng.below(2)],
      driving_m_per_h,
      turn_s,
    }),
    carts: List.filled(count, days.cart),
    trucks: List.filled(3 * count, days.truck),
  }
}

fn expect_mostly_lengthwise(seed: u64) {
  var rng = random.new(seed)
  job = random_narrow_day(edit rng)
  field = job.fields[0]
  var cells = List.filled(job.harvesters.size, field.gate), cut = Set<Cell>(), lengthwise = 0
  for event in moves_of(job) {
    (harvester, to) = match event.move {
      :advance(advance) => (advance.harvester, advance.to)
      :unload_moving(unload) => (unload.harvester, unload.to)
      else => continue
    }

    from = replace(edit cells[harvester], to)
    is_lengthwise = (from.row == to.row) == (field.columns > field.rows)
    if field.at(to) is :crop(_) and cut.add(to) and is_lengthwise { lengthwise += 1 }
  }

  expect cut.size == field.crop_cells() and lengthwise * 2 > cut.size
}

test "most of any narrow field is cut lengthwise, whatever its gate and its harvesters" (
  seed: u64,
) {
  set_time_limit(120s)
  expect_mostly_lengthwise(seed)
}

test "most of each of a fixed run of narrow fields is cut lengthwise" {
  set_time_limit(120s)
  expect_mostly_lengthwise(u64(each(0..100)))
}

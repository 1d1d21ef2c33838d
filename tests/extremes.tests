// Plans with the numbers at the ends of their ranges, where the arithmetic could overflow.

import /combines
import /src/grid { Cell }
import /src/job { Cart, Field, Ground, Grower, Harvester, Job, Truck }

test "the smallest and largest numbers that a job allows can be planned" {
  most = 1_000_000_000
  (kg, rate, speed, seconds) = (each(1, most), each(1, most), each(1, most), each(0, most))
  ground: List<Ground> = [:open, :open, :open, :open, :crop(kg), :crop(kg)]
  gate = Cell { row: 1, column: 0 }
  field = Field {
    grower: 0,
    rows: 2,
    columns: 3,
    ground,
    gate,
    to_store_s: seconds,
    from_previous_s: seconds,
  }

  harvester = Harvester {
    tank_kg: kg,
    spout: :left,
    unload_kg_per_s: rate,
    cutting_m_per_h: speed,
    driving_m_per_h: speed,
    turn_s: seconds,
  }

  outcome = combines.plan(Job {
    strip_cm: each(1, 10_000),
    rain_in_s: most,
    growers: [Grower { shares_with: [] }],
    fields: [field, field],
    harvesters: [harvester],
    carts: [Cart { capacity_kg: kg, unload_kg_per_s: rate, driving_m_per_h: each(1, most) }],
    trucks: [Truck { capacity_kg: kg, tip_s: seconds }],
  })

  expect outcome.acres_cut > 0.0
  if seconds == 0 and kg <= rate { expect outcome.growers[0].stored_kg == 4 * kg }
}

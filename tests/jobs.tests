// Makes random jobs.

import random { Rng }
import /combines
import /src/grid { Cell }
import /src/job { Cart, Field, Ground, Grower, Harvester, Job, Truck }
import /src/samples

fn pick(edit rng: Rng, choices: [Int]) -> Int { choices[rng.below(choices.size)] }

fn random_field(edit rng: Rng) -> Field {
  (rows, columns) = (1 + rng.below(8), 1 + rng.below(12))
  (open_percent, blocked_percent) = (pick(edit rng, [0, 0, 20, 90]), pick(edit rng, [0, 0, 10, 30]))
  top_kg = pick(edit rng, [0, 3, 40, 100])
  var ground = List<Ground>()
  for _ in 0..rows * columns {
    if rng.below(100) < blocked_percent {
      ground.push(:blocked)
    } else {
      ground.push(if rng.below(100) < open_percent { :open } else { :crop(rng.below(top_kg + 1)) })
    }
  }

  gate = Cell { row: rng.below(rows), column: rng.below(columns) }
  ground[gate.row * columns + gate.column] = :open
  Field {
    grower: rng.below(3),
    rows,
    columns,
    ground,
    gate,
    to_store_s: pick(edit rng, [0, 10, 900]),
    from_previous_s: pick(edit rng, [0, 5, 300]),
  }
}

// The machines are badly matched on purpose, with carts that are slower than the harvesters, spouts
// that can't keep up, and trucks that are smaller than the carts.
pub fn random_job(seed: u64) -> Job {
  var rng = random.new(seed)
  var job = Job {
    strip_cm: pick(edit rng, [1, 914, 1000]),
    rain_in_s: 1_000_000_000,
    growers: List.filled_by(3, _ => Grower {
      shares_with: List.filled_by(rng.below(5), _ => rng.below(3)),
    }),
    fields: List.filled_by(1 + rng.below(4), _ => random_field(edit rng)),
    harvesters: List.filled_by(1 + rng.below(4), _ => Harvester {
      tank_kg: pick(edit rng, [100, 250, 900]),
      spout: if rng.below(3) == 0 { :right } else { :left },
      unload_kg_per_s: pick(edit rng, [1, 30, 1000]),
      cutting_m_per_h: pick(edit rng, [3000, 7200]),
      driving_m_per_h: pick(edit rng, [2000, 18_000]),
      turn_s: pick(edit rng, [0, 5, 30]),
    }),
    carts: List.filled_by(1 + rng.below(4), _ => Cart {
      capacity_kg: pick(edit rng, [35, 400, 3000]),
      unload_kg_per_s: pick(edit rng, [7, 200]),
      driving_m_per_h: pick(edit rng, [2500, 18_000, 36_000]),
    }),
    trucks: List.filled_by(1 + rng.below(3), _ => Truck {
      capacity_kg: pick(edit rng, [150, 1000, 20_000]),
      tip_s: pick(edit rng, [0, 60]),
    }),
  }

  // Crop that's walled in is refused, so it becomes part of the wall.
  while combines.find_problem(job) is some(:unreachable_crop(at)) {
    edit field = job.fields[at.field]
    field.ground[at.cell.row * field.columns + at.cell.column] = :blocked
  }

  job
}

// Has several small fields and few carts, so that trucks are often left without a cart while carts
// are held elsewhere. Its round numbers often make a load fit exactly, or two times equal.
pub fn tight_job(seed: u64) -> Job {
  var rng = random.new(seed)
  fields = List.filled_by(2 + rng.below(4), _ => {
    length = 1 + rng.below(4)
    Field {
      ..samples.field([".".repeat(length + 1), "G" + "5".repeat(length)], grower: rng.below(2)),
      to_store_s: pick(edit rng, [10, 60, 600]),
      from_previous_s: pick(edit rng, [0, 10, 100]),
    }
  })

  Job {
    ..samples.job_of(fields),
    harvesters: List.filled(1 + rng.below(4), samples.harvester),
    carts: List.filled_by(1 + rng.below(4), _ => Cart {
      ..samples.cart,
      capacity_kg: pick(edit rng, [500, 1000]),
      unload_kg_per_s: pick(edit rng, [5, 100]),
    }),
    trucks: List.filled_by(1 + rng.below(5), _ => Truck {
      ..samples.truck,
      capacity_kg: pick(edit rng, [500, 1000]),
    }),
  }
}

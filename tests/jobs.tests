// Makes random jobs.

import random { Rng }
import /combines
import /src/grid { Cell, Heading }
import /src/job {
  Cart, CartStart, Field, Ground, Grower, Harvester, HarvesterStart, Job, Kg, Truck, TruckStart,
}
import /src/samples

fn pick(edit rng: Rng, choices: [Int]) -> Int { choices[rng.below(choices.size)] }

fn random_field(edit rng: Rng) -> Field {
  (rows, columns) = (1 + rng.below(8), 1 + rng.below(12))
  (open_percent, blocked_percent) = (pick(edit rng, [0, 0, 20, 90]), pick(edit rng, [0, 0, 10, 30]))
  top_kg = pick(edit rng, [0, 3, 40, 100])
  var ground = List<Ground>()
  for _ in 0..rows * columns {
    if rng.below(100) < blocked_percent {
      ground.push(:blocked)
    } else {
      ground.push(if rng.below(100) < open_percent { :open } else { :crop(rng.below(top_kg + 1)) })
    }
  }

  gate = Cell { row: rng.below(rows), column: rng.below(columns) }
  ground[gate.row * columns + gate.column] = :open
  Field {
    grower: rng.below(3),
    rows,
    columns,
    ground,
    gate,
    to_store_s: pick(edit rng, [0, 10, 900]),
    from_previous_s: pick(edit rng, [0, 5, 300]),
  }
}

// The machines are badly matched on purpose, with carts that are slower than the harvesters, spouts
// that can't keep up, and trucks that are smaller than the carts.
pub fn random_job(seed: u64) -> Job {
  var rng = random.new(seed)
  var job = Job {
    strip_cm: pick(edit rng, [1, 914, 1000]),
    rain_in_s: 1_000_000_000,
    growers: List.filled_by(3, _ => Grower {
      shares_with: List.filled_by(rng.below(5), _ => rng.below(3)),
    }),
    fields: List.filled_by(1 + rng.below(4), _ => random_field(edit rng)),
    harvesters: List.filled_by(1 + rng.below(4), _ => Harvester {
      tank_kg: pick(edit rng, [100, 250, 900]),
      spout: if rng.below(3) == 0 { :right } else { :left },
      unload_kg_per_s: pick(edit rng, [1, 30, 1000]),
      cutting_m_per_h: pick(edit rng, [3000, 7200]),
      driving_m_per_h: pick(edit rng, [2000, 18_000]),
      turn_s: pick(edit rng, [0, 5, 30]),
    }),
    carts: List.filled_by(1 + rng.below(4), _ => Cart {
      capacity_kg: pick(edit rng, [35, 400, 3000]),
      unload_kg_per_s: pick(edit rng, [7, 200]),
      driving_m_per_h: pick(edit rng, [2500, 18_000, 36_000]),
    }),
    trucks: List.filled_by(1 + rng.below(3), _ => Truck {
      capacity_kg: pick(edit rng, [150, 1000, 20_000]),
      tip_s: pick(edit rng, [0, 60]),
    }),
  }

  // Crop that's walled in is refused, so it becomes part of the wall.
  while combines.find_problem(job) is some(:unreachable_crop(at)) {
    edit field = job.fields[at.field]
    field.ground[at.cell.row * field.columns + at.cell.column] = :blocked
  }

  job
}

// Has several small fields and few carts, so that trucks are often left without a cart while carts
// are held elsewhere. Its round numbers often make a load fit exactly, or two times equal.
pub fn tight_job(seed: u64) -> Job {
  var rng = random.new(seed)
  fields = List.filled_by(2 + rng.below(4), _ => {
    length = 1 + rng.below(4)
    Field {
      ..samples.field([".".repeat(length + 1), "G" + "5".repeat(length)], grower: rng.below(2)),
      to_store_s: pick(edit rng, [10, 60, 600]),
      from_previous_s: pick(edit rng, [0, 10, 100]),
    }
  })

  Job {
    ..samples.job_of(fields),
    harvesters: List.filled(1 + rng.below(4), samples.harvester),
    carts: List.filled_by(1 + rng.below(4), _ => Cart {
      ..samples.cart,
      capacity_kg: pick(edit rng, [500, 1000]),
      unload_kg_per_s: pick(edit rng, [5, 100]),
    }),
    trucks: List.filled_by(1 + rng.below(5), _ => Truck {
      ..samples.truck,
      capacity_kg: pick(edit rng, [500, 1000]),
    }),
  }
}

fn random_load(edit rng: Rng, capacity_kg: Int) -> Kg {
  pick(edit rng, [0, 0, 1, capacity_kg / 2, capacity_kg])
}

fn random_wait(edit rng: Rng) -> Int { pick(edit rng, [0, 0, 0, 0, 10, 60, 700, 20_000]) }

// Returns a field and one of its open cells.
fn random_place(edit rng: Rng, job: Job) -> (Size, Cell) {
  index = rng.below(job.fields.size)
  field = job.fields[index]
  cell = Cell { row: rng.below(field.rows), column: rng.below(field.columns) }
  (index, if field.is_open(cell) { cell } else { field.gate })
}

// Gives most of a job's machines a start, anywhere and with any load. It also clears some ground,
// so that there's somewhere to start.
pub fn scattered(take job: Job, seed: u64) -> Job {
  var rng = random.new(~seed)
  for edit field in job.fields {
    cut_percent = pick(edit rng, [0, 0, 50, 100])
    for edit ground in field.ground {
      if ground is :crop(_) and rng.below(100) < cut_percent { ground = :open }
    }
  }

  for index in 0..job.harvesters.size {
    (field, cell) = random_place(edit rng, job)
    (kg, ready_in_s) = (random_load(edit rng, job.harvesters[index].tank_kg), random_wait(edit rng))
    heading = Heading.all[rng.below(4)]
    if rng.below(5) > 0 {
      job.harvesters[index].start = HarvesterStart { field, cell, heading, kg, ready_in_s }
    }
  }

  for index in 0..job.carts.size {
    (field, cell) = random_place(edit rng, job)
    (kg, ready_in_s) = (random_load(edit rng, job.carts[index].capacity_kg), random_wait(edit rng))
    if rng.below(5) > 0 {
      job.carts[index].start = CartStart { field, cell, kg, ready_in_s }
    }
  }

  for edit truck in job.trucks {
    var kg_by_grower = List.filled(job.growers.size, Kg(0))
    for _ in 0..2 {
      kg = random_load(edit rng, truck.capacity_kg / 2)
      kg_by_grower[rng.below(kg_by_grower.size)] += kg
    }

    field = rng.below(job.fields.size + 1)
    start = TruckStart {
      place: if field == job.fields.size { :store } else { :gate(field) },
      kg_by_grower,
      ready_in_s: random_wait(edit rng),
    }

    if rng.below(5) > 0 { truck.start = start }
  }

  for edit truck in job.trucks {
    done_s = pick(edit rng, [0, truck.tip_s / 4, truck.tip_s])
    if edit truck.start is some(start) { start.tip_done_s = done_s }
  }

  while combines.find_problem(job) is some(:bad_start(bad)) {
    match bad.machine {
      :harvester(index) => job.harvesters[index].start = none
      :cart(index) => job.carts[index].start = none
      :truck(index) => if edit job.trucks[index].start is some(start) {
        _ = start.kg_by_grower.pop()
      }
    }
  }

  job
}

// Returns jobs of both kinds, with starts.
pub fn scattered_jobs(seed: u64) -> List<Job> {
  [scattered(random_job(seed), seed), scattered(tight_job(seed), seed)]
}

// Gives a job's carts carry-on weights, which a load often meets exactly. More of its growers
// share, and some carts start with a neighbor's grain.
fn carrying(take job: Job, seed: u64) -> Job {
  var rng = random.new(seed +% 1)
  for edit field in job.fields { field.grower = rng.below(3) }
  for (a, b) in [(0, 1), (1, 2), (0, 2)] {
    if rng.below(3) == 0 { continue }
    job.growers[a].shares_with.push(b)
    job.growers[b].shares_with.push(a)
  }

  for edit cart in job.carts {
    cart.carry_on_kg = pick(edit rng, [0, 1, cart.capacity_kg / 2, cart.capacity_kg, 9000])
    if edit cart.start is some(start) {
      start.carried_kg_by_grower = List.filled_by(3, _ => Kg(pick(edit rng, [0, start.kg / 3])))
      start.kg = pick(edit rng, [0, start.kg - start.carried_kg_by_grower.sum()])
    }
  }

  while combines.find_problem(job) is some(:bad_start(bad)) and bad.machine is :cart(index) {
    if edit job.carts[index].start is some(start) { _ = start.carried_kg_by_grower.pop() }
  }

  job
}

// Returns jobs of both kinds, with and without starts, whose carts may carry their leftovers on.
pub fn carrying_jobs(seed: u64) -> List<Job> {
  ([random_job(seed), tight_job(seed)] + scattered_jobs(seed)).map(job => carrying(job, seed))
}

// The kinds of random job, and how many of each the judges see (rules.tests). They're given
// `fixed_seeds` that never change, and `seeds_per_draw` more for each seed that stet generates.
// It generates only 200 for a slow test, so that column is what keeps the runs in the thousands.
pub table JobKind | fixed_seeds: Int | seeds_per_draw: Int {
  plain           | 400              | 19
  tight           | 1000             | 15
  scattered       | 600              | 6
  carrying        | 400              | 3
}

pub fn jobs_of_kind(kind: JobKind, seed: u64) -> List<Job> {
  match kind {
    :plain => [random_job(seed)]
    :tight => [tight_job(seed)]
    :scattered => scattered_jobs(seed)
    :carrying => carrying_jobs(seed)
  }
}

pub fn all_kinds_of_job(seed: u64) -> List<Job> {
  JobKind.all.flat_map(kind => jobs_of_kind(kind, seed))
}

import random { Rng }
import ./job { Ground, Grower, Harvester }
import ./samples { cell, field, job_of }

test "crop behind other crop can be reached, and open ground needn't be" {
  check(job_of([field(["G11#.", "#1###"])]))
}

test "a job needs a field" { expect check(job_of([])) fails :no_fields }

test "every grower that's named has to exist" {
  expect check(job_of([field(["G1"]), field(["G1"], grower: 3)])) fails :unknown_grower(1)

  var job = job_of([field(["G1"])])
  job.growers[2].shares_with = [0, 3]
  expect check(job) fails :unknown_partner(2)
}

test "the gate has to be on open ground" {
  var job = job_of([field(["G1#"])])
  job.fields[0].gate = each(cell(0, 1), cell(0, 2), cell(-1, 0), cell(Int.max_value(), 0))
  expect check(job) fails :gate_not_open(0)
}

test "crop that only touches at a corner can't be reached" {
  expect check(job_of([field(["G1#", "##1"])])) fails :unreachable_crop(FieldCell {
    field: 0,
    cell: Cell { row: 1, column: 2 },
  })
}

test "each cell has to fit in the smallest tank" {
  var job = job_of([field(["G45"])])
  job.harvesters.push(job.harvesters[0])
  job.harvesters[1].tank_kg = 500
  check(job)

  job.harvesters[1].tank_kg = 499
  expect check(job) fails :yield_over_tank(FieldCell { field: 0, cell: Cell { row: 0, column: 2 } })
}

// Lists everything that's wrong with a job, in the plainest way.
fn all_problems(job: Job) -> List<Problem> {
  var found = List<Problem>()
  if job.fields.size == 0 { found.push(:no_fields) }
  for index, grower in job.growers {
    for other in grower.shares_with {
      if job.growers.get(other) is none { found.push(:unknown_partner(index)) }
    }
  }

  for index, plot in job.fields {
    if job.growers.get(plot.grower) is none { found.push(:unknown_grower(index)) }
    map = cells_of(plot)
    if map.get(plot.gate) is not some(:open) { found.push(:gate_not_open(index)) }

    var reached = Set.of([plot.gate])
    for _ in 0..map.size {
      for place, ground in map {
        if ground is not :blocked and reached.any(other => other.distance(place) == 1) {
          reached.add(place)
        }
      }
    }

    for place, ground in map {
      :crop(kg) = ground else continue
      at = FieldCell { field: index, cell: place }
      if not reached.has(place) { found.push(:unreachable_crop(at)) }
      if job.harvesters.any(one => one.tank_kg < kg) { found.push(:yield_over_tank(at)) }
    }
  }

  found
}

fn cells_of(plot: Field) -> Map<Cell, Ground> {
  var map = Map<Cell, Ground>()
  for row in 0..plot.rows {
    for column in 0..plot.columns { map[cell(row, column)] = plot.ground[map.size] }
  }

  map
}

fn doubtful_field(edit rng: Rng) -> Field {
  (rows, columns) = (1 + rng.below(4), 1 + rng.below(5))
  kinds: List<Ground> = [:open, :open, :blocked, :crop(0), :crop(100)]
  var ground = List.filled_by(rows * columns, _ => kinds[rng.below(kinds.size)])
  gate = rng.below(ground.size + 1)
  if gate < ground.size and rng.below(10) > 0 { ground[gate] = :open }
  Field {
    ..field(["G"], grower: doubtful_grower(edit rng)),
    rows,
    columns,
    ground,
    gate: cell(gate / columns, gate % columns),
  }
}

// A sample job has growers 0 to 2.
fn doubtful_grower(edit rng: Rng) -> Size {
  if rng.below(30) == 0 { 3 } else { rng.below(3) }
}

test "a job is refused just when something is wrong with it, and for something that is" {
  var rng = random.new(1), passed = 0
  for _ in 0..2000 {
    job = Job {
      ..job_of(List.filled_by(1 + rng.below(2), _ => doubtful_field(edit rng))),
      growers: List.filled_by(3, _ => Grower {
        shares_with: List.filled_by(rng.below(3), _ => doubtful_grower(edit rng)),
      }),
      harvesters: List.filled_by(rng.below(3), _ => Harvester {
        ..samples.harvester,
        tank_kg: 99 + rng.below(8),
      }),
    }

    found = all_problems(job)
    check(job) catch problem {
      expect found.has(problem)
      continue
    }

    expect found.is_empty()
    passed += 1
  }

  expect 500 < passed < 1500
}

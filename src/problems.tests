import random { Rng }
import ./job { CartStart, Ground, Grower, HarvesterStart, Kg, TruckStart }
import ./samples { cell, field, job_of }

test "crop behind other crop can be reached, and open ground needn't be" {
  check(job_of([field(["G11#.", "#1###"])]))
}

test "a job needs a field" { expect check(job_of([])) fails :no_fields }

test "every grower that's named has to exist" {
  expect check(job_of([field(["G1"]), field(["G1"], grower: 3)])) fails :unknown_grower(1)

  var job = job_of([field(["G1"])])
  job.growers[2].shares_with = [0, 3]
  expect check(job) fails :unknown_partner(2)
}

test "the gate has to be on open ground" {
  var job = job_of([field(["G1#"])])
  job.fields[0].gate = each(cell(0, 1), cell(0, 2), cell(-1, 0), cell(Int.max_value(), 0))
  expect check(job) fails :gate_not_open(0)
}

test "crop that only touches at a corner can't be reached" {
  expect check(job_of([field(["G1#", "##1"])])) fails :unreachable_crop(FieldCell {
    field: 0,
    cell: Cell { row: 1, column: 2 },
  })
}

test "each cell has to fit in the smallest tank" {
  var job = job_of([field(["G45"])])
  job.harvesters.push(job.harvesters[0])
  job.harvesters[1].tank_kg = 500
  check(job)

  job.harvesters[1].tank_kg = 499
  expect check(job) fails :yield_over_tank(FieldCell { field: 0, cell: Cell { row: 0, column: 2 } })
}

test "a small tank doesn't count if it isn't ready until after the rain" {
  var job = job_of([field(["G45"])])
  start = HarvesterStart { field: 0, cell: cell(0, 0), heading: :east, ready_in_s: job.rain_in_s }
  job.harvesters.push(Harvester { ..samples.harvester, tank_kg: 499, start })
  expect check(job) fails :yield_over_tank(_)
  check(Job { ..job, rain_in_s: job.rain_in_s - 1 })
}

fn refusal(job: Job) -> Text {
  check(job) catch problem { return "{problem}" }
  "accepted"
}

fn in_second_field(map: [Str], tank_kg: Int, cart_cell: Cell) -> Job {
  var job = job_of([field(["....", "G444"]), field(map)])
  job.harvesters[0].start = HarvesterStart {
    field: 1,
    cell: cell(1, 0),
    heading: :east,
    kg: tank_kg,
  }

  job.carts[0].start = CartStart { field: 1, cell: cart_cell }
  job
}

test "a start has to be on open ground that's joined to the gate" {
  off_limits = each(cell(1, 1), cell(0, 4), cell(-1, 0), cell(Int.max_value(), Int.min_value()))
  expect refusal(in_second_field(["....", "G444"], 0, off_limits))
    == "the start of cart 0 isn't on open ground"
  expect refusal(in_second_field(["..4.", "G444"], 0, cell(0, 3)))
    == "the start of cart 0 isn't joined to the gate by open ground"
  check(in_second_field(["....", "G444"], 0, cell(0, 3)))
}

test "a harvester's load has to fit, and a cart has to be able to come for it" {
  expect refusal(in_second_field(["....", "G444"], 1001, cell(1, 0)))
    == "the start of harvester 0 has more grain than the machine holds"
  expect refusal(in_second_field(["####", "G444"], 1, cell(1, 0)))
    == "the start of harvester 0 is loaded, and has no open cell beside it for a cart"
  check(in_second_field(["....", "G444"], 1000, cell(1, 0)))
  check(in_second_field(["####", "G444"], 0, cell(1, 0)))
}

fn with_truck_at(start: TruckStart) -> Job {
  var job = in_second_field(["....", "G444"], 0, cell(1, 0))
  job.growers[0].shares_with = [1, 2]
  job.growers[2].shares_with = [0]
  job.trucks[0].start = start
  job
}

test "a truck starts at a field that exists, with a load that its growers allow" {
  expect refusal(with_truck_at(TruckStart { place: :gate(2) }))
    == "the start of truck 0 is at a field that the job doesn't have"
  expect refusal(with_truck_at(TruckStart { place: :store, kg_by_grower: [0, 0, 0, 1] }))
    == "the start of truck 0 has grain of a grower that the job doesn't have"
  expect refusal(with_truck_at(TruckStart { place: :store, kg_by_grower: [1, 1] }))
    == "the start of truck 0 mixes grain that its growers don't allow to share a load"
  expect refusal(with_truck_at(TruckStart { place: :store, kg_by_grower: [3000, 0, 3001] }))
    == "the start of truck 0 has more grain than the machine holds"
  check(with_truck_at(TruckStart { place: :gate(1), kg_by_grower: [3000, 0, 3000] }))
}

// Lists everything that's wrong with a job, in the plainest way.
fn all_problems(job: Job) -> List<Problem> {
  var found = List<Problem>()
  if job.fields.size == 0 { found.push(:no_fields) }
  for index, grower in job.growers {
    for other in grower.shares_with {
      if job.growers.get(other) is none { found.push(:unknown_partner(index)) }
    }
  }

  for index, plot in job.fields {
    if job.growers.get(plot.grower) is none { found.push(:unknown_grower(index)) }
    map = cells_of(plot)
    if map.get(plot.gate) is not some(:open) { found.push(:gate_not_open(index)) }

    var reached = Set.of([plot.gate])
    for _ in 0..map.size {
      for place, ground in map {
        if ground is not :blocked and reached.any(other => other.distance(place) == 1) {
          reached.add(place)
        }
      }
    }

    for place, ground in map {
      :crop(kg) = ground else continue
      at = FieldCell { field: index, cell: place }
      if not reached.has(place) { found.push(:unreachable_crop(at)) }
      too_small = job.harvesters.filter(one => one.tank_kg < kg)
      if too_small.any(one => not (one.start is some(start) and start.ready_in_s > job.rain_in_s)) {
        found.push(:yield_over_tank(at))
      }
    }
  }

  found
}

fn cells_of(plot: Field) -> Map<Cell, Ground> {
  var map = Map<Cell, Ground>()
  for row in 0..plot.rows {
    for column in 0..plot.columns { map[cell(row, column)] = plot.ground[map.size] }
  }

  map
}

fn doubtful_field(edit rng: Rng) -> Field {
  (rows, columns) = (1 + rng.below(4), 1 + rng.below(5))
  kinds: List<Ground> = [:open, :open, :blocked, :crop(0), :crop(100)]
  var ground = List.filled_by(rows * columns, _ => kinds[rng.below(kinds.size)])
  gate = rng.below(ground.size + 1)
  if gate < ground.size and rng.below(10) > 0 { ground[gate] = :open }
  Field {
    ..field(["G"], grower: doubtful_grower(edit rng)),
    rows,
    columns,
    ground,
    gate: cell(gate / columns, gate % columns),
  }
}

// A sample job has growers 0 to 2.
fn doubtful_grower(edit rng: Rng) -> Size {
  if rng.below(30) == 0 { 3 } else { rng.below(3) }
}

test "a job is refused just when something is wrong with it, and for something that is" {
  var rng = random.new(1), passed = 0
  for _ in 0..2000 {
    job = Job {
      ..job_of(List.filled_by(1 + rng.below(2), _ => doubtful_field(edit rng))),
      growers: List.filled_by(3, _ => Grower {
        shares_with: List.filled_by(rng.below(3), _ => doubtful_grower(edit rng)),
      }),
      harvesters: List.filled_by(rng.below(3), _ => Harvester {
        ..samples.harvester,
        tank_kg: 99 + rng.below(8),
      }),
    }

    found = all_problems(job)
    check(job) catch problem {
      expect found.has(problem)
      continue
    }

    expect found.is_empty()
    passed += 1
  }

  expect 500 < passed < 1500
}

// Lists everything that's wrong with the starts of a job that's otherwise sound.
fn all_bad_starts(job: Job) -> List<BadStart> {
  var found = List<BadStart>()
  for index, one in job.harvesters {
    start = one.start else continue
    var faults = all_place_faults(job, start.field, start.cell)
    if start.kg > one.tank_kg { faults.push(:overloaded) }
    if start.kg > 0
        and job.fields.get(start.field) is some(plot)
        and cells_of(plot)
          .all((at, ground) => ground is not :open or at.distance(start.cell) != 1) {
      faults.push(:hemmed_in)
    }

    found.extend(faults.map(fault => BadStart { machine: :harvester(index), fault }))
  }

  for index, one in job.carts {
    start = one.start else continue
    var faults = all_place_faults(job, start.field, start.cell)
    var owners = List<Size>(), total_kg: Int = start.kg
    if job.fields.get(start.field) is some(plot) { owners.push(plot.grower) }
    for grower, kg in start.carried_kg_by_grower {
      total_kg += kg
      if job.growers.get(grower) is none {
        faults.push(:unknown_grower)
      } else if kg > 0 {
        owners.push(grower)
      }
    }

    if total_kg > one.capacity_kg { faults.push(:overloaded) }
    if owners.any(a => owners.any(b => a != b and not job.growers[b].shares_with.has(a))) {
      faults.push(:not_shared)
    }

    found.extend(faults.map(fault => BadStart { machine: :cart(index), fault }))
  }

  for index, one in job.trucks {
    start = one.start else continue
    var faults = List<StartFault>(), owners = List<Size>(), total_kg = 0
    if start.place is :gate(at) and job.fields.get(at) is none { faults.push(:unknown_field) }
    if start.tip_done_s > one.tip_s { faults.push(:over_tip_time) }
    for grower, kg in start.kg_by_grower {
      total_kg += kg
      if job.growers.get(grower) is none {
        faults.push(:unknown_grower)
      } else if kg > 0 {
        owners.push(grower)
      }
    }

    if total_kg > one.capacity_kg { faults.push(:overloaded) }
    if owners.any(a => owners.any(b => a != b and not job.growers[b].shares_with.has(a))) {
      faults.push(:not_shared)
    }

    found.extend(faults.map(fault => BadStart { machine: :truck(index), fault }))
  }

  found
}

fn all_place_faults(job: Job, index: Size, at: Cell) -> List<StartFault> {
  plot = job.fields.get(index) else return [:unknown_field]
  map = cells_of(plot)
  if map.get(at) is not some(:open) { return [:not_open] }

  var joined = Set.of([plot.gate])
  for _ in 0..map.size {
    for place, ground in map {
      if ground is :open and joined.any(other => other.distance(place) == 1) { joined.add(place) }
    }
  }

  if joined.has(at) { [] } else { [:cut_off] }
}

// Gives one machine of a sample job a start that may be wrong in any way.
fn give_doubtful_start(edit job: Job, edit rng: Rng) {
  (index, at) = (rng.below(job.fields.size + 1), cell(rng.below(3), rng.below(3)))
  amounts = [0, 0, 1, 1000, 1001, 3000, 3001]
  kg = amounts[rng.below(amounts.size)]
  kg_by_grower = List.filled_by(rng.below(5), _ => Kg(amounts[rng.below(amounts.size)]))
  match rng.below(4) {
    0 => job.harvesters[0].start = HarvesterStart { field: index, cell: at, heading: :west, kg }
    1 => job.carts[0].start = CartStart { field: index, cell: at, kg }
    2 => job.carts[0].start = CartStart {
      field: index,
      cell: at,
      kg,
      carried_kg_by_grower: kg_by_grower,
    }
    else => job.trucks[0].start = TruckStart {
      place: if rng.below(2) == 0 { :store } else { :gate(index) },
      kg_by_grower,
      tip_done_s: [0, 0, 20, 21][rng.below(4)],
    }
  }
}

test "a start is refused just when something is wrong with it, and for something that is" {
  var rng = random.new(2), passed = 0, faults = Set<StartFault>()
  for _ in 0..6000 {
    var job = job_of(List.filled_by(2, _ => doubtful_field(edit rng)))
    for edit grower in job.growers { grower.shares_with = List.filled_by(3, _ => rng.below(3)) }
    if not all_problems(job).is_empty() { continue }

    give_doubtful_start(edit job, edit rng)
    found = all_bad_starts(job)
    check(job) catch problem {
      :bad_start(bad) = problem else panic("only a start is wrong")
      expect found.has(bad)
      faults.add(bad.fault)
      continue
    }

    expect found.is_empty()
    passed += 1
  }

  expect passed > 200 and faults.size == 8
}

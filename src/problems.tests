import ./samples { cell, field, job_of }

test "crop behind other crop can be reached, and open ground needn't be" {
  check(job_of([field(["G11#.", "#1###"])]))
}

test "a job needs a field" { expect check(job_of([])) fails :no_fields }

test "every grower that's named has to exist" {
  expect check(job_of([field(["G1"]), field(["G1"], grower: 3)])) fails :unknown_grower(1)

  var job = job_of([field(["G1"])])
  job.growers[2].shares_with = [0, 3]
  expect check(job) fails :unknown_partner(2)
}

test "the gate has to be on open ground" {
  var job = job_of([field(["G1#"])])
  job.fields[0].gate = each(cell(0, 1), cell(0, 2), cell(-1, 0), cell(Int.max_value(), 0))
  expect check(job) fails :gate_not_open(0)
}

test "crop that only touches at a corner can't be reached" {
  expect check(job_of([field(["G1#", "##1"])])) fails :unreachable_crop(FieldCell {
    field: 0,
    cell: Cell { row: 1, column: 2 },
  })
}

test "each cell has to fit in the smallest tank" {
  var job = job_of([field(["G45"])])
  job.harvesters.push(job.harvesters[0])
  job.harvesters[1].tank_kg = 500
  check(job)

  job.harvesters[1].tank_kg = 499
  expect check(job) fails :yield_over_tank(FieldCell { field: 0, cell: Cell { row: 0, column: 2 } })
}

import ./grain { Ledger }
import ./samples { field, job_of }

// Returns a cart's load of one grower's grain.
fn load_of(grower: Size, kg: Int) -> Load {
  var ledger = Ledger.new(job_of([field(["G"])]))
  ledger.reap(0, grower, kg)
  ledger.tank_to_cart(0, 0, grower, kg)
  ledger.carts[0]
}

test "a field is active from when a harvester sets out for it until its grain is in a truck" {
  var workload = Workload.new([field(["G4"]), field(["G4"])])
  expect workload.active_fields.is_empty()

  for index in [1, 0] { workload.add_harvester(index, load_of(0, 0)) }
  expect workload.active_fields == [0, 1] and workload.lead_field == 1

  workload.tank_to_cart(0, 400)
  expect workload.active_fields == [0, 1] and not workload.fields[0].needs_cart()

  workload.cart_to_truck(0, 400)
  expect workload.active_fields == [1]
}

test "a cart's load counts in the field that it's bound for, and may be another grower's" {
  var workload = Workload.new([field(["G"]), field(["G"], grower: 1)])
  load = load_of(0, 100)
  workload.add_cart(0, load)
  expect workload.active_fields == [0] and not workload.fields[0].has_carried_grain

  workload.remove_cart(0, load)
  workload.add_cart(1, load)
  expect workload.active_fields == [1] and workload.fields[1].has_carried_grain
  expect workload.fields.map(backlog => backlog.cart_count) == [0, 1]
}

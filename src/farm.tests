import ./job { CartStart }
import ./moves { Advance, Drive, Turn }
import ./samples { cell, field, job_of }

fn advance(row: Int, column: Int) -> Move {
  :advance(Advance { harvester: 0, to: cell(row, column) })
}

fn drive(row: Int, column: Int) -> Move { :drive(Drive { cart: 0, to: cell(row, column) }) }

fn unload(kg: Kg) -> Move {
  :unload_standing(StandingUnload { harvester: 0, cart: 0, kg })
}

fn load_truck(kg: Kg) -> Move { :load_truck(TruckLoading { cart: 0, truck: 0, kg }) }

fn unload_on_the_way_to(column: Int, cart_to: Cell) -> Move {
  :unload_moving(MovingUnload { harvester: 0, to: cell(1, column), cart: 0, cart_to, kg: 300 })
}

// The harvester has cut one cell and is heading east, with the cart under its spout to the north.
fn side_by_side() -> Farm {
  var farm = Farm.new(job_of([field(["...1", "G234", "..#."]), field(["G1"])]))
  for move in [advance(1, 1), drive(0, 0), drive(0, 1)] { farm.apply(move) }
  farm
}

test "grain goes from the field to the store" {
  var farm = side_by_side()
  expect farm.grain.tanks[0].kg == 200 and farm.fields[0].is_open(cell(1, 1))

  farm.apply(unload_on_the_way_to(2, cell(0, 2)))
  expect farm.grain.tanks[0].kg == 200 and farm.grain.carts[0].kg == 300

  for move in [unload(200), drive(1, 2), drive(1, 1), drive(1, 0), load_truck(500)] {
    farm.apply(move)
  }

  expect farm.apply(:tip(0)) fails :not_at_store
  farm.apply(:go_to_store(0))
  farm.apply(:tip(0))
  expect farm.grain.stored_kg == [500, 0, 0]
}

test "a cart can't enter the crop, leave the map or jump" {
  var farm = side_by_side()
  farm.apply(drive(0, 2))
  expect farm.apply(drive(1, 2)) fails :no_way
  expect farm.apply(drive(-1, 2)) fails :no_way
  expect farm.apply(drive(1, 1)) fails :not_next_cell
  expect farm.apply(:go_to_field(RoadTrip { machine: :cart(0), field: 1 })) fails :not_at_gate
}

test "a cart can't take more than its carry-on weight on the road" {
  var job = job_of([field(["G."]), field(["G1"])])
  job.carts[0].start = CartStart { field: 0, cell: cell(0, 0), kg: 500 }
  job.carts[0].carry_on_kg = 499
  var farm = Farm.new(job)
  trip: Move = :go_to_field(RoadTrip { machine: :cart(0), field: 1 })
  expect farm.apply(trip) fails :over_carry_on

  farm.apply(load_truck(1))
  farm.apply(trip)
  expect farm.carts[0].field == 1 and farm.grain.carts[0].kg == 499
}

test "a cart can't follow a harvester into the crop beside it" {
  var farm = side_by_side()
  farm.apply(unload_on_the_way_to(2, cell(0, 2)))
  expect farm.apply(unload_on_the_way_to(3, cell(0, 3))) fails :no_way
}

test "a cart that's ahead, behind or on the other side gets no grain" {
  var farm = side_by_side()
  farm.apply(:turn(Turn { harvester: 0, heading: each(:north, :south, :west) }))
  expect farm.apply(unload(1)) fails :not_alongside
}

test "a cart that turns away gets no grain" {
  var farm = side_by_side()
  expect farm.apply(unload_on_the_way_to(2, cell(0, 0))) fails :not_alongside
  expect farm.grain.carts[0].kg == 0
}

test "a truck is only loaded at the gate" {
  var farm = side_by_side()
  farm.apply(unload(200))
  expect farm.apply(load_truck(200)) fails :not_at_gate

  for move in [drive(0, 0), drive(1, 0), :go_to_field(RoadTrip { machine: :truck(0), field: 1 })] {
    farm.apply(move)
  }

  expect farm.apply(load_truck(200)) fails :not_at_gate
}

test "a harvester can't jump, go sideways, enter blocked ground or leave but by the gate" {
  var farm = side_by_side()
  expect farm.apply(advance(1, 3)) fails :not_next_cell
  expect farm.apply(advance(2, 1)) fails :not_next_cell
  expect farm.apply(:go_to_field(RoadTrip { machine: :harvester(0), field: 1 })) fails :not_at_gate

  farm.apply(advance(1, 2))
  farm.apply(:turn(Turn { harvester: 0, heading: :south }))
  expect farm.apply(advance(2, 2)) fails :no_way
}

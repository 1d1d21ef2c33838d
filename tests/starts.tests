// Plans that begin where the machines are now, and that can be followed by hand.

import /combines
import /src/job { Cart, CartStart, HarvesterStart, Job, Truck, TruckStart }
import /src/moves { Event, Move, RoadTrip, TruckLoading }
import /src/outcome { Account }
import /src/readings { first_move, idle_ms, moves_of, stored_by_grower }
import /src/samples { cell, field, last_loads, second_field_first, short_day }
import ./judges { expect_end }
import ./referee { refereed }

test "the grain aboard is stored, and counts for no acres" {
  job = last_loads()
  expect first_move(job, move => move is :unload_standing(_))?.end_ms == 8000
  expect first_move(job, move => move is :drive(drive) and drive.to == cell(1, 0))?.end_ms == 12_000
  expect first_move(job, move => move is :go_to_field(_))?.end_ms == 80_000

  outcome = refereed(job)
  expect outcome.ended_ms == 169_000
    and outcome.acres_cut == 0.0
    and stored_by_grower(outcome) == [3800]
}

test "a cart loads the fuller of two trucks first" {
  var job = Job { ..short_day([field(["....", "G..."])]), harvesters: [] }
  job.carts[0].start = CartStart { field: 0, cell: cell(1, 0), kg: 3000 }
  job.trucks.push(job.trucks[0])
  job.trucks[0].start = TruckStart { place: :gate(0), kg_by_grower: [1000] }
  job.trucks[1].start = TruckStart { place: :gate(0), kg_by_grower: [4000] }

  first: Move = :load_truck(TruckLoading { cart: 0, truck: 1, kg: 1000 })
  second: Move = :load_truck(TruckLoading { cart: 0, truck: 0, kg: 2000 })
  expect moves_of(job).filter(event => event.move is :load_truck(_)) == [
    Event { start_ms: 0, end_ms: 5000, move: first },
    Event { start_ms: 5000, end_ms: 15_000, move: second },
  ]

  expect_end(job, ended_s: 95, stored_kg: 8000)
}

test "a harvester slows down for a cart that's slower than it" {
  var job = short_day([field(["....", "G44."])])
  job.carts[0].start = CartStart { field: 0, cell: cell(0, 1) }
  expect refereed(job).cut_by_ms == 10_000

  job.carts[0].driving_m_per_h = 3600
  side_by_side = try first_move(job, move => move is :unload_moving(step) and step.to == cell(1, 2))
  expect (side_by_side.start_ms, side_by_side.end_ms) == (5000, 15_000)
  expect refereed(job).cut_by_ms == 15_000
}

test "a harvester works the field that it starts in, and the crew then goes back up the list" {
  outcome = refereed(second_field_first())
  expect (try outcome.fields[1].cut_by_ms) < (try outcome.fields[0].cut_by_ms)
  expect stored_by_grower(outcome) == [2400]
}

test "a harvester may start full" {
  var job = second_field_first()
  job.harvesters[0].start = HarvesterStart { field: 1, cell: cell(1, 0), heading: :east, kg: 1000 }
  expect stored_by_grower(refereed(job)) == [3400]
}

test "a spare cart goes back to a harvester that has none" {
  var job = second_field_first()
  job.harvesters.push(samples.harvester)
  job.carts.push(job.carts[0])
  back = RoadTrip { machine: :cart(1), field: 0 }
  expect first_move(job, move => move == :go_to_field(back))?.start_ms == 0
}

test "a harvester has no cart until its cart is ready" {
  var job = last_loads()
  job.carts[0].start = CartStart { field: 0, cell: cell(0, 3), kg: 1000, ready_in_s: 100 }
  outcome = refereed(job)
  expect idle_ms(outcome.carts[0], :not_ready) == 100_000
  expect idle_ms(outcome.harvesters[0], :no_cart) == 100_000
  expect outcome.ended_ms == 201_000 and stored_by_grower(outcome) == [3800]
}

test "a loaded cart on the gate isn't held until it's ready" {
  var job = Job { ..last_loads(), rain_in_s: 90 }
  job.carts[0].start = CartStart {
    field: 0,
    cell: cell(1, 0),
    kg: 1000,
    ready_in_s: each(100, Int.max_value()),
  }

  outcome = refereed(job)
  expect idle_ms(outcome.harvesters[0], :no_cart) == 90_000
  expect idle_ms(outcome.harvesters[0], :no_truck) == 0
  expect outcome.growers[0] == Account {
    standing_kg: 0,
    in_tanks_kg: 800,
    in_carts_kg: 1000,
    in_trucks_kg: 0,
    stored_kg: 2000,
  }
}

test "the plan goes on for a load that isn't ready, and the crew comes back for it" {
  var job = short_day([field(["....", "G..."]), field(["....", "G444"])])
  job.harvesters.push(samples.harvester)
  job.harvesters[1].start = HarvesterStart {
    field: 0,
    cell: cell(1, 3),
    heading: :east,
    kg: 800,
    ready_in_s: 500,
  }

  outcome = refereed(job)
  expect outcome.calls.last()?.sent_ms == 530_000 and stored_by_grower(outcome) == [2000]
}

test "extra machines that aren't ready until after the rain change nothing" {
  cart = Cart { ..samples.cart, start: CartStart { field: 0, cell: cell(1, 0), ready_in_s: 1001 } }
  truck = Truck { ..samples.truck, start: TruckStart { place: :gate(0), ready_in_s: 1001 } }
  comparison = combines.compare(second_field_first(), cart, truck)
  for change in [comparison.extra_cart, comparison.extra_truck] {
    expect change.acres_cut == 0.0 and change.stored_kg == 0
    expect change.halted_ms == 0 and change.cut_by_ms == 0
  }
}

fn refusal(cart_start: CartStart?, truck_start: TruckStart?) -> Text {
  (cart, truck) =
    (Cart { ..samples.cart, start: cart_start }, Truck { ..samples.truck, start: truck_start })
  _ = combines.compare(second_field_first(), cart, truck) catch problem { return "{problem}" }
  "accepted"
}

test "an extra machine's start is checked like any other" {
  expect refusal(CartStart { field: 1, cell: cell(1, 1) }, none)
    == "the start of cart 1 isn't on open ground"
  expect refusal(none, TruckStart { place: :gate(2) })
    == "the start of truck 1 is at a field that the job doesn't have"
}

test "an extra machine has to be empty" {
  expect refusal(CartStart { field: 1, cell: cell(0, 3), kg: 1 }, none)
    == "the start of cart 1 is loaded, though an extra machine has to be empty"
  expect refusal(none, TruckStart { place: :store, kg_by_grower: [1] })
    == "the start of truck 1 is loaded, though an extra machine has to be empty"
  expect refusal(
    CartStart { field: 1, cell: cell(0, 3) },
    TruckStart { place: :store, kg_by_grower: [0] },
  ) == "accepted"
}

// Where the trucks go in jobs with several fields, of which some have no cart.

import /combines
import /src/job { CartStart, Field, Grower, Harvester, HarvesterStart, Job, Kg, Truck, TruckStart }
import /src/moves { Event, RoadTrip }
import /src/readings { moves_of }
import /src/samples { cell, field, short_day }
import ./days { day, rectangle }
import ./judges { expect_end, watch_dispatcher }
import ./referee { refereed }

// Has a harvester starting on each field's gate, and the only cart in the first.
fn harvester_in_each(fields: [Field]) -> Job {
  Job {
    ..day(fields),
    harvesters: List.filled_by(fields.size, index => Harvester {
      ..days.harvester,
      start: HarvesterStart { field: index, cell: cell(0, 0), heading: :east },
    }),
  }
}

// The only cart is on the second of two gates, and a harvester there has 800 kg for it.
fn cart_in_second(truck_start: TruckStart) -> Job {
  var job = short_day(List.filled(2, field(["....", "G..."])))
  job.harvesters[0].start = HarvesterStart { field: 1, cell: cell(1, 3), heading: :east, kg: 800 }
  job.carts[0].start = CartStart { field: 1, cell: cell(1, 0) }
  job.trucks[0].start = truck_start
  job
}

// The same, with another harvester waiting in the first field.
fn grain_in_both(truck_start: TruckStart) -> Job {
  var job = cart_in_second(truck_start)
  start = HarvesterStart { field: 0, cell: cell(1, 3), heading: :east, kg: 800 }
  job.harvesters.push(Harvester { ..samples.harvester, start })
  job
}

// Returns the trucks' trips to the gates and to the store.
fn truck_trips(job: Job) -> List<Event> {
  moves_of(job).filter(
    event => event.move is :go_to_field(RoadTrip { machine: :truck(_), .. }) | :go_to_store(_)
  )
}

// Returns those that have begun by 16 s, which is when the cart in the second field is held.
fn trips_until_held(job: Job) -> List<Event> {
  truck_trips(job).filter(event => event.start_ms <= 16_000)
}

fn to_gate(index: Size, start_s: Int, end_s: Int, truck: Size = 0) -> Event {
  trip = RoadTrip { machine: :truck(truck), field: index }
  Event { start_ms: start_s * 1000, end_ms: end_s * 1000, move: :go_to_field(trip) }
}

fn to_store(start_s: Int, end_s: Int, truck: Size = 0) -> Event {
  Event { start_ms: start_s * 1000, end_ms: end_s * 1000, move: :go_to_store(truck) }
}

test "with three fields and one cart, the trucks keep to its field, and a third gains acres" {
  job = harvester_in_each(List.filled(3, Field { ..rectangle(60, 60), from_previous_s: 1200 }))
  comparison = combines.compare(job, days.cart, days.truck)
  expect comparison.as_it_is.acres_cut > 100.0 and comparison.extra_truck.acres_cut > 0.0
  watch_dispatcher(each(job, job.with_truck(days.truck)))
}

test "a truck goes from the store to the field that has the cart, and not to an earlier one" {
  job = grain_in_both(TruckStart { place: :store })
  expect truck_trips(job)[0] == to_gate(1, start_s: 0, end_s: 60)
  expect_end(job, ended_s: 194, stored_kg: 1600)
}

test "trucks that wait in a field without a cart don't leave just to even them out" {
  var job = grain_in_both(TruckStart { place: :gate(0) })
  job.trucks = List.filled(3, job.trucks[0])
  expect trips_until_held(job) == [to_gate(1, start_s: 16, end_s: 46)]
  watch_dispatcher(job)
}

test "a truck that's 100 kg short of full takes a finished field's grain straight to the store" {
  job = Job {
    ..day([rectangle(10, 25), Field { ..rectangle(60, 60), from_previous_s: 1200 }]),
    rain_in_s: 14_400,
    trucks: [days.truck],
  }

  trip = truck_trips(job)[0]
  expect trip.move == :go_to_store(0)
  expect refereed(job.until(trip.end_ms / 1000 + 601)).growers[0].stored_kg == 24_900
  expect refereed(job).acres_cut > 30.0
}

test "a truck that's exactly half full goes on to the next field" {
  job = cart_in_second(TruckStart { place: :gate(0), kg_by_grower: [2500] })
  expect truck_trips(job)[0] == to_gate(1, start_s: 0, end_s: 30)
  expect_end(job, ended_s: 114, stored_kg: 3300)
}

test "with a kilogram more, it goes to the store first" {
  job = cart_in_second(TruckStart { place: :gate(0), kg_by_grower: [2501] })
  expect truck_trips(job)[0] == to_store(start_s: 0, end_s: 60)
  expect_end(job, ended_s: 224, stored_kg: 3301)
}

test "a truck with 500 kg doesn't stand all day in a field without a cart" {
  var job = harvester_in_each(List.filled(2, Field { ..rectangle(60, 60), to_store_s: 1200 }))
  job.trucks[1].start = TruckStart { place: :gate(1), kg_by_grower: [500] }
  expect refereed(job).acres_cut > 70.0
  watch_dispatcher(job)
}

test "one that's over half full leaves for the store when a cart is held elsewhere" {
  job = grain_in_both(TruckStart { place: :gate(0), kg_by_grower: [2501] })
  expect truck_trips(job)[0] == to_store(start_s: 16, end_s: 76)
  expect_end(job, ended_s: 290, stored_kg: 4101)
}

// Has a truck with this load at the first gate, and an empty one after it in the job's order.
fn part_load_then_empty(kg: Kg) -> Job {
  var job = grain_in_both(TruckStart { place: :gate(0), kg_by_grower: [kg] })
  job.trucks.push(Truck { ..job.trucks[0], start: none })
  job
}

test "a part load is called before an empty truck that comes after it" {
  job = part_load_then_empty(2500)
  expect trips_until_held(job) == [to_gate(1, start_s: 16, end_s: 46)]
  watch_dispatcher(job)
}

test "if it's over half full or can't share, it goes to the store, and the next is called too" {
  var strangers = part_load_then_empty(1)
  strangers.growers.push(Grower { shares_with: [] })
  strangers.fields[1].grower = 1

  job = each(part_load_then_empty(2501), strangers)
  expect trips_until_held(job)
    == [to_gate(1, start_s: 16, end_s: 46, truck: 1), to_store(start_s: 16, end_s: 76)]
  watch_dispatcher(job)
}

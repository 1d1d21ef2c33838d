// Where the trucks go. The sections follow the rules for trucks in NOTES.md.

import /combines
import /src/job {
  Cart, CartStart, Field, Grower, Harvester, HarvesterStart, Job, Kg, Truck, TruckPlace, TruckStart,
}
import /src/moves { Event, Machine, RoadTrip }
import /src/readings { first_move, moves_of, stored_by_grower }
import /src/samples { cell, field, second_field_first, short_day }
import ./days { day, rectangle }
import ./judges { expect_end, watch_dispatcher }
import ./referee { refereed }

// Has a harvester starting on each field's gate, and the only cart in the first.
fn harvester_in_each(fields: [Field]) -> Job {
  Job {
    ..day(fields),
    harvesters: List.filled_by(fields.size, index => Harvester {
      ..days.harvester,
      start: HarvesterStart { field: index, cell: cell(0, 0), heading: :east },
    }),
  }
}

// The only cart is on the second of two gates, and a harvester there has 800 kg for it.
fn cart_in_second(truck_start: TruckStart) -> Job {
  var job = short_day(List.filled(2, field(["....", "G..."])))
  job.harvesters[0].start = HarvesterStart { field: 1, cell: cell(1, 3), heading: :east, kg: 800 }
  job.carts[0].start = CartStart { field: 1, cell: cell(1, 0) }
  job.trucks[0].start = truck_start
  job
}

// The same, with another harvester waiting in the first field.
fn grain_in_both(truck_start: TruckStart) -> Job {
  var job = cart_in_second(truck_start)
  start = HarvesterStart { field: 0, cell: cell(1, 3), heading: :east, kg: 800 }
  job.harvesters.push(Harvester { ..samples.harvester, start })
  job
}

// Each of two fields has a harvester with 800 kg and a cart on its gate. The trucks start empty.
fn two_crews(truck_places: [TruckPlace], cart_fields: [Size] = [0, 1]) -> Job {
  job = short_day(List.filled(2, field(["....", "G..."])))
  Job {
    ..job,
    harvesters: List.filled_by(2, index => Harvester {
      ..samples.harvester,
      start: HarvesterStart { field: index, cell: cell(1, 3), heading: :east, kg: 800 },
    }),
    carts: cart_fields.map(index => Cart {
      ..samples.cart,
      start: CartStart { field: index, cell: cell(1, 0) },
    }),
    trucks: truck_places.map(place => Truck { ..job.trucks[0], start: TruckStart { place } }),
  }
}

// Returns the trucks' trips to the gates and to the store.
fn truck_trips(job: Job) -> List<Event> {
  moves_of(job).filter(
    event => event.move is :go_to_field(RoadTrip { machine: :truck(_), .. }) | :go_to_store(_)
  )
}

// Returns those that begin at 0 s.
fn trips_at_once(job: Job) -> List<Event> { truck_trips(job).filter(event => event.start_ms == 0) }

// Returns those that have begun by 16 s, which is when the cart in the second field is held.
fn trips_until_held(job: Job) -> List<Event> {
  truck_trips(job).filter(event => event.start_ms <= 16_000)
}

fn to_gate(index: Size, start_s: Int, end_s: Int, truck: Size = 0) -> Event {
  trip = RoadTrip { machine: :truck(truck), field: index }
  Event { start_ms: start_s * 1000, end_ms: end_s * 1000, move: :go_to_field(trip) }
}

fn to_store(start_s: Int, end_s: Int, truck: Size = 0) -> Event {
  Event { start_ms: start_s * 1000, end_ms: end_s * 1000, move: :go_to_store(truck) }
}

// ---- A load that can't be added to goes to the store ----

// A cart of one grower's grain and a truck with another's are at the first one's gate.
fn two_growers_at_the_gate() -> Job {
  var job = Job { ..short_day([field(["....", "G..."])]), harvesters: [] }
  job.growers.push(Grower { shares_with: [] })
  job.carts[0].start = CartStart { field: 0, cell: cell(1, 0), kg: 1000 }
  job.trucks[0].start = TruckStart { place: :gate(0), kg_by_grower: [0, 2000] }
  job
}

test "a truck whose load can't share with its field's grain leaves at once, and comes back" {
  job = two_growers_at_the_gate()
  expect first_move(job, _ => true) == Event { start_ms: 0, end_ms: 60_000, move: :go_to_store(0) }

  outcome = refereed(job)
  expect outcome.ended_ms == 225_000 and stored_by_grower(outcome) == [1000, 2000]
}

test "a part load is topped up first if its grower and the field's list each other" {
  var job = two_growers_at_the_gate()
  (job.growers[0].shares_with, job.growers[1].shares_with) = ([1], [0])
  outcome = refereed(job)
  expect outcome.ended_ms == 85_000 and stored_by_grower(outcome) == [1000, 2000]
}

test "a part load doesn't wait for crop that no machine could bring it" {
  var job = short_day([field(["....", "G444"])])
  job.trucks[0].start = TruckStart { place: :gate(0), kg_by_grower: [2000] }
  for short in [Job { ..job, harvesters: [] }, Job { ..job, carts: [] }] {
    expect first_move(short, move => move is :tip(_))?.end_ms == 80_000
  }

  expect first_move(job, move => move is :go_to_store(_))?.start_ms != 0
}

test "a part load doesn't wait for a harvester that has broken down" {
  var job = short_day([field(["....", "G444"])])
  job.harvesters[0].start = HarvesterStart {
    field: 0,
    cell: cell(1, 0),
    heading: :east,
    ready_in_s: 1001,
  }

  job.trucks[0].start = TruckStart { place: :gate(0), kg_by_grower: [2000] }
  expect first_move(job, move => move is :tip(_))?.end_ms == 80_000
}

test "with no harvester, a cart's load is stored though crop still stands" {
  var job = Job { ..short_day([field(["....", "G444"])]), harvesters: [] }
  job.carts[0].start = CartStart { field: 0, cell: cell(0, 3), kg: 1000 }
  outcome = refereed(job)
  expect stored_by_grower(outcome) == [1000] and outcome.ended_ms == 1_000_000
}

// ---- Held carts call the trucks of a field without a cart (rule 8) ----

// Each field has a harvester. The only cart is full in the second, and the only truck has a part
// load in the first.
fn cart_and_truck_apart() -> Job {
  var job = second_field_first()
  job.harvesters.push(samples.harvester)
  job.carts[0].start = CartStart { field: 1, cell: cell(1, 0), kg: 3000 }
  job.trucks[0].start = TruckStart { place: :gate(0), kg_by_grower: [100] }
  job
}

test "a part load and a held cart don't wait for each other in different fields" {
  job = cart_and_truck_apart()
  expect first_move(job, move => move is :load_truck(_))?.start_ms == 30_000
  expect stored_by_grower(refereed(job)) == [5500]
}

test "a part load that can't share with a held cart's comes by way of the store" {
  var job = cart_and_truck_apart()
  job.growers.push(Grower { shares_with: [] })
  job.fields[1].grower = 1
  expect first_move(job, move => move is :go_to_store(_))?.start_ms == 0
  expect stored_by_grower(refereed(job)) == [1300, 4200]
}

test "a truck that's over half full leaves for the store when a cart is held elsewhere" {
  job = grain_in_both(TruckStart { place: :gate(0), kg_by_grower: [2501] })
  expect truck_trips(job)[0] == to_store(start_s: 16, end_s: 76)
  expect_end(job, ended_s: 290, stored_kg: 4101)
}

// Has a truck with this load at the first gate, and an empty one after it in the job's order.
fn part_load_then_empty(kg: Kg) -> Job {
  var job = grain_in_both(TruckStart { place: :gate(0), kg_by_grower: [kg] })
  job.trucks.push(Truck { ..job.trucks[0], start: none })
  job
}

test "a part load is called before an empty truck that comes after it" {
  job = part_load_then_empty(2500)
  expect trips_until_held(job) == [to_gate(1, start_s: 16, end_s: 46)]
  watch_dispatcher(job)
}

test "a called truck that's over half full or can't share goes to the store, and the next comes" {
  var strangers = part_load_then_empty(1)
  strangers.growers.push(Grower { shares_with: [] })
  strangers.fields[1].grower = 1

  job = each(part_load_then_empty(2501), strangers)
  expect trips_until_held(job)
    == [to_gate(1, start_s: 16, end_s: 46, truck: 1), to_store(start_s: 16, end_s: 76)]
  watch_dispatcher(job)
}

test "an empty truck's room counts in full for two held carts whose loads can't share" {
  var job = two_crews([:gate(0), :gate(0)], cart_fields: [1, 1])
  partners: List<List<Size>> = [[1], [0, 2], [1]]
  job.growers = partners.map(list => Grower { shares_with: list })
  for edit plot in job.fields { plot.grower = 1 }
  job.harvesters.truncate(1)
  job.carts[0].start = CartStart { field: 1, cell: cell(1, 0), carried_kg_by_grower: [1000] }
  job.carts[1].start = CartStart { field: 1, cell: cell(1, 0), carried_kg_by_grower: [0, 0, 1000] }

  expect trips_at_once(job) == [to_gate(1, start_s: 0, end_s: 30)]
  expect first_move(job, move => move is :load_truck(loading) and loading.cart == 1)?.start_ms
    == 115_000
  expect stored_by_grower(refereed(job)) == [1000, 800, 1000]
  expect_end(job, ended_s: 200, stored_kg: 1000)
}

test "a truck with 500 kg doesn't stand all day in a field without a cart" {
  var job = harvester_in_each(List.filled(2, Field { ..rectangle(60, 60), to_store_s: 1200 }))
  job.trucks[1].start = TruckStart { place: :gate(1), kg_by_grower: [500] }
  expect refereed(job).acres_cut > 70.0
  watch_dispatcher(job)
}

// Has two carts and two trucks, and a small field far from the store before a large one near it.
fn short_of_trucks(first_columns: Int, harvesters: Size, rain_in_s: Int) -> Job {
  Job {
    ..day([Field { ..rectangle(30, first_columns), to_store_s: 1800 }, rectangle(80, 80)]),
    strip_cm: 914,
    rain_in_s,
    harvesters: List.filled(harvesters, large_harvester),
    carts: [large_cart, large_cart],
  }
}

const large_harvester = Harvester {
  tank_kg: 10_500,
  spout: :left,
  unload_kg_per_s: 120,
  cutting_m_per_h: 7000,
  driving_m_per_h: 14_000,
  turn_s: 12,
}

const large_cart = Cart { capacity_kg: 27_000, unload_kg_per_s: 250, driving_m_per_h: 18_000 }

test "a second cart gains acres for one harvester" {
  job = short_of_trucks(first_columns: 50, harvesters: 1, rain_in_s: 18_000)
  expect combines.plan(job).acres_cut > 53.3
  expect combines.compare(
    Job { ..job, carts: [large_cart] },
    large_cart,
    days.truck,
  ).extra_cart.acres_cut > 0.0
  watch_dispatcher(job)
}

test "a third cart gains acres for two harvesters" {
  job = short_of_trucks(first_columns: 40, harvesters: 2, rain_in_s: 14_400)
  expect combines.compare(job, large_cart, days.truck).extra_cart.acres_cut > 0.0
}

test "three harvesters aren't halted for hours by a truck that's in the wrong field" {
  job = short_of_trucks(first_columns: 60, harvesters: 3, rain_in_s: 18_000)
  expect combines.plan(job).acres_cut > 60.0
  watch_dispatcher(job)
}

test "the trucks go between growers who don't share, even with no road, and mix nothing" {
  set_time_limit(120s)
  var job = short_of_trucks(first_columns: 60, harvesters: 3, rain_in_s: 1_000_000)
  job.growers.push(Grower { shares_with: [] })
  job.fields[1].grower = 1
  job.fields[1].from_previous_s = each(600, 0)

  expect stored_by_grower(refereed(job)) == [179_900, 639_900]
  watch_dispatcher(job)
}

// ---- Trucks spread evenly over the fields that need them ----

test "trucks from the store go to each field in turn, if both have a cart or neither has" {
  places = List.filled(3, TruckPlace.store)
  for job in [two_crews(places), two_crews(places, cart_fields: [])] {
    expect trips_at_once(job) == [
      to_gate(0, start_s: 0, end_s: 60, truck: 0),
      to_gate(1, start_s: 0, end_s: 60, truck: 1),
      to_gate(0, start_s: 0, end_s: 60, truck: 2),
    ]
  }

  expect_end(two_crews(places), ended_s: 144, stored_kg: 1600)
}

test "trucks from the store all go to the only field that has a cart" {
  job = two_crews(List.filled(3, TruckPlace.store), cart_fields: [1])
  expect trips_at_once(job)
    == List.filled_by(3, truck => to_gate(1, start_s: 0, end_s: 60, truck: truck))
}

test "one of two trucks at the first gate leaves for the second, to even them out" {
  job = two_crews([:gate(0), :gate(0)])
  expect trips_at_once(job) == [to_gate(1, start_s: 0, end_s: 30)]
  expect_end(job, ended_s: 130, stored_kg: 1600)
}

test "trucks that are needed in the furthest field don't go back just to even them out" {
  job = two_crews([:gate(1), :gate(1)])
  expect trips_at_once(job).is_empty()
  expect_end(job, ended_s: 134, stored_kg: 1600)
}

// Has a truck at each gate, and the second field's harvester is ready in 1 s.
fn second_harvester_late() -> Job {
  var job = two_crews([:gate(0), :gate(1)])
  if edit job.harvesters[1].start is some(start) { start.ready_in_s = 1 }
  job
}

test "a cart and a truck leave a harvester that isn't ready, however short its wait" {
  job = second_harvester_late()
  for machine in [Machine.cart(1), Machine.truck(1)] {
    trip = RoadTrip { machine, field: 0 }
    expect first_move(job, move => move == :go_to_field(trip))?.start_ms == 0
  }

  expect_end(job, ended_s: 150, stored_kg: 1600)
}

test "a cart and a truck stay with a harvester that isn't ready, if they have the same wait" {
  var job = second_harvester_late()
  job.carts[1].start = CartStart { field: 1, cell: cell(1, 0), ready_in_s: 1 }
  job.trucks[1].start = TruckStart { place: :gate(1), ready_in_s: 1 }
  trips = moves_of(job).filter(event => event.move is :go_to_field(_) | :go_to_store(_))
  expect trips.all(event => event.start_ms >= 20_000)
  expect_end(job, ended_s: 130, stored_kg: 1600)
}

test "a truck goes from the store to the field that has the cart, and not to an earlier one" {
  job = grain_in_both(TruckStart { place: :store })
  expect truck_trips(job)[0] == to_gate(1, start_s: 0, end_s: 60)
  expect_end(job, ended_s: 194, stored_kg: 1600)
}

test "trucks that wait in a field without a cart don't leave just to even them out" {
  var job = grain_in_both(TruckStart { place: :gate(0) })
  job.trucks = List.filled(3, job.trucks[0])
  expect trips_until_held(job) == [to_gate(1, start_s: 16, end_s: 46)]
  watch_dispatcher(job)
}

test "a cart and a truck leave crop that nobody is cutting, and go to the harvester" {
  var job = second_field_first()
  job.carts[0].start = none
  for trip in [
    RoadTrip { machine: :cart(0), field: 1 },
    RoadTrip { machine: :truck(0), field: 1 },
  ] {
    expect first_move(job, move => move == :go_to_field(trip))?.start_ms == 0
  }

  expect stored_by_grower(refereed(job)) == [2400]
}

test "a loaded cart gets a truck, even in a field that no harvester has come to" {
  var job = second_field_first()
  job.harvesters[0].start = none
  job.carts[0].start = CartStart { field: 1, cell: cell(0, 3), kg: 3000 }
  expect stored_by_grower(refereed(job)) == [5400]
}

test "with three fields and one cart, the trucks keep to its field, and a third gains acres" {
  job = harvester_in_each(List.filled(3, Field { ..rectangle(60, 60), from_previous_s: 1200 }))
  comparison = combines.compare(job, days.cart, days.truck)
  expect comparison.as_it_is.acres_cut > 100.0 and comparison.extra_truck.acres_cut > 0.0
  watch_dispatcher(each(job, job.with_truck(days.truck)))
}

// ---- A part load only goes on to another field if it's no more than half a truck ----

test "a truck that's exactly half full goes on to the next field" {
  job = cart_in_second(TruckStart { place: :gate(0), kg_by_grower: [2500] })
  expect truck_trips(job)[0] == to_gate(1, start_s: 0, end_s: 30)
  expect_end(job, ended_s: 114, stored_kg: 3300)
}

test "a truck that's a kilogram over half full goes to the store first" {
  job = cart_in_second(TruckStart { place: :gate(0), kg_by_grower: [2501] })
  expect truck_trips(job)[0] == to_store(start_s: 0, end_s: 60)
  expect_end(job, ended_s: 224, stored_kg: 3301)
}

test "a truck that's 100 kg short of full takes a finished field's grain straight to the store" {
  job = Job {
    ..day([rectangle(10, 25), Field { ..rectangle(60, 60), from_previous_s: 1200 }]),
    rain_in_s: 14_400,
    trucks: [days.truck],
  }

  trip = truck_trips(job)[0]
  expect trip.move == :go_to_store(0)
  expect refereed(job.until(trip.end_ms / 1000 + 601)).growers[0].stored_kg == 24_900
  expect refereed(job).acres_cut > 30.0
}

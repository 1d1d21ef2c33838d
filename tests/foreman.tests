// Judges the dispatcher's choices, which the referee can't do, as it sees neither the machines that
// wait nor the moves that were passed over. This file judges the trucks and the road trips, and
// calls on the lookout and the timekeeper for the rest. They go by the farm, the moves under way
// and what crew.fakes shows, and not by the dispatcher's counts.

import /combines
import /src/crew { Crew }
import /src/farm { Farm }
import /src/job { Job }
import /src/moves { Event, Machine, TruckLoading }
import /src/roster { Cause }
import ./lookout { Lookout }
import ./timekeeper { Timekeeper, is_loaded_at_gate, is_sent }

// What's at one field or on the road to it.
data Tally {
  has_harvester: Bool = false,
  carts: Int = 0,
  trucks: Int = 0,
  // The trucks that stand at its gate, and aren't being loaded.
  standing_trucks: List<Size> = [],
  // Its grain that hasn't reached a cart, and that hasn't reached a truck, including the crop.
  uncollected_kg: Int,
  unhauled_kg: Int,
  // The grain in the carts that are held at its gate.
  held_kg: Int = 0,
  // The room in its trucks, apart from what's being filled.
  room_kg: Int = 0,
}

// Plays a job out, and looks round each time that the clock is about to run.
pub fn watch(job: Job) {
  outcome = combines.plan(job)
  var farm = Farm.new(job)
  var crew = Crew.new(job)
  var timekeeper = Timekeeper.new(job)
  var lookout = Lookout()
  loop {
    (move_count, sent) = (crew.roster.under_way.size, sent_carts(farm, crew))
    crew.dispatch(farm)
    lookout.look(farm, crew, timekeeper, sent)
    fields = tally(farm, crew, timekeeper, crew.roster.under_way)
    expect_no_truck_wasted(farm, fields)

    for index in move_count..crew.roster.under_way.size {
      before = tally(farm, crew, timekeeper, crew.roster.under_way[..index])
      match crew.roster.under_way[index].move {
        :go_to_field(trip) => match trip.machine {
          :harvester(_) => {}
          :cart(cart) => expect_fair_cart_trip(farm.carts[cart].field, trip.field, before)
          :truck(truck) => expect_fair_truck_trip(truck, trip.field, farm, before)
        }
        :go_to_store(truck) => expect_fair_haul(truck, farm, before)
        :load_truck(loading) => expect_fullest_truck(loading, farm, before)
        else => {}
      }
    }

    activities = timekeeper.look(farm, crew, fields.map(field => blame(field, fields)))
    for machine, activity in activities { expect crew.roster.activity(machine) == activity }

    // The plan's sheets stop when the last grain is stored, though the trucks may still be moving.
    from_ms = crew.roster.now_ms
    ended = crew.run_clock(farm)
    if from_ms < outcome.ended_ms { timekeeper.book(activities, crew.roster.now_ms - from_ms) }
    if ended.is_empty() { break }

    for event in ended {
      timekeeper.note_end(event.move, farm)
      farm.apply(event.move)
    }
  }

  timekeeper.expect_sheets(outcome)
}

fn sent_carts(farm: Farm, crew: Crew) -> List<Bool> {
  List.filled_by(farm.carts.size, cart => is_sent(farm, crew, cart))
}

fn expect_no_truck_wasted(farm: Farm, fields: [Tally]) {
  for field in fields {
    expect field.held_kg == 0 or field.standing_trucks.is_empty()
  }

  if fields.any(field => not spare_trucks(farm, field).is_empty()) {
    for field in fields { expect field.held_kg <= field.room_kg }
  }
}

// Returns the trucks that rule 8 could call away from a field.
fn spare_trucks(farm: Farm, field: Tally) -> List<Size> {
  field.standing_trucks.filter(truck => field.carts == 0 and farm.grain.trucks[truck].kg == 0)
}

// Judges a cart that sets off for another field, by how the fields were just before it did.
fn expect_fair_cart_trip(from: Size, to: Size, fields: [Tally]) {
  expect least_served(fields, field => field.uncollected_kg, field => field.carts) == to
  expect fields[from].uncollected_kg == 0
    or (fields[from + 1..].any(field => field.has_harvester)
      and fields[from].carts > fields[to].carts + 1)
}

// The same for a truck.
fn expect_fair_truck_trip(truck: Size, to: Size, farm: Farm, fields: [Tally]) {
  load = farm.grain.trucks[truck]
  :gate(from) = farm.trucks[truck] else {
    expect load.kg == 0 and next_for_truck(fields) == to
    return
  }

  if load.kg > 0 {
    expect load.room_kg() > 0 and fields[from].unhauled_kg == 0
    expect next_for_truck(fields) == to
    return
  }

  if fields[from].carts == 0
      and fields.find_where(field => field.held_kg > field.room_kg) is some(earliest_short) {
    expect to == earliest_short
    for field in fields {
      expect spare_trucks(farm, field).all(other => other >= truck)
    }
  } else {
    // Nothing else takes it from grain, unless the crew has moved on and it evens out the trucks.
    expect next_for_truck(fields) == to
    expect fields[from].unhauled_kg == 0
      or (fields[from + 1..].any(field => field.has_harvester)
        and fields[from].trucks > fields[to].trucks + 1)
  }
}

// Judges a truck that sets off for the store.
fn expect_fair_haul(truck: Size, farm: Farm, fields: [Tally]) {
  load = farm.grain.trucks[truck]
  :gate(from) = farm.trucks[truck] else panic("it's at the store already")
  expect load.kg > 0
  if load.room_kg() == 0 { return }

  expect fields[from].unhauled_kg == 0
  next = next_for_truck(fields) else return
  (growers, newcomer) = (farm.job.growers, farm.job.fields[next].grower)
  expect any owner, kg in load.kg_by_grower {
    kg > 0
      and owner != newcomer
      and not (growers[owner].shares_with.has(newcomer)
        and growers[newcomer].shares_with.has(owner))
  }
}

fn next_for_truck(fields: [Tally]) -> Size? {
  least_served(fields, field => field.unhauled_kg, field => field.trucks)
}

// Returns the field with the fewest machines, of those with grain that the crew has got to. If
// there are none, it's the next field with grain.
fn least_served(fields: [Tally], kg: fn(Tally) -> Int, machines: fn(Tally) -> Int) -> Size? {
  var reached = List<Size>()
  for index, field in fields {
    if kg(field) > 0 and fields[index..].any(later => later.has_harvester) { reached.push(index) }
  }

  reached.min_by(index => machines(fields[index])) else fields.find_where(field => kg(field) > 0)
}

fn expect_fullest_truck(loading: TruckLoading, farm: Farm, fields: [Tally]) {
  room_kg = farm.grain.trucks[loading.truck].room_kg()
  expect loading.kg > 0 and loading.kg == min(room_kg, farm.grain.carts[loading.cart].kg)
  for other in fields[farm.carts[loading.cart].field].standing_trucks {
    expect farm.grain.trucks[other].room_kg() >= room_kg or farm.grain.trucks[other].room_kg() == 0
  }
}

// A harvester that no cart is coming to waits for a truck just when the carts that it depends on
// do. Those are its own field's, or all of them if that has none.
fn blame(own: Tally, fields: [Tally]) -> Cause {
  held_kg = if own.carts > 0 { own.held_kg } else { fields.sum(field => field.held_kg) }
  if held_kg > 0 { :no_truck } else { :no_cart }
}

fn tally(farm: Farm, crew: Crew, timekeeper: Timekeeper, under_way: [Event]) -> List<Tally> {
  var busy = Set<Machine>()
  var fields = List.filled_by(farm.fields.size, index => Tally {
    uncollected_kg: timekeeper.uncollected_kg(farm, index),
    unhauled_kg: timekeeper.unhauled_kg(farm, index),
  })

  // The field that each machine on the road is bound for, or none for the store.
  var bound_for = Map<Machine, Size?>()
  for event in under_way {
    (first, second) = event.move.machines()
    busy.extend([first, second else first])
    match event.move {
      :go_to_field(trip) => bound_for[trip.machine] = trip.field
      :go_to_store(truck) => bound_for[:truck(truck)] = none
      :load_truck(loading) => fields[farm.carts[loading.cart].field].room_kg -= loading.kg
      else => {}
    }
  }

  for harvester, pose in farm.harvesters {
    fields[
      if bound_for.get(:harvester(harvester)) is some(some(to)) { to } else { pose.field }
    ].has_harvester = true
  }

  for cart, place in farm.carts {
    edit field = fields[if bound_for.get(:cart(cart)) is some(some(to)) { to } else { place.field }]
    field.carts += 1
    if not busy.has(:cart(cart)) and is_loaded_at_gate(farm, crew, cart) {
      field.held_kg += farm.grain.carts[cart].kg
    }
  }

  for truck, place in farm.trucks {
    last_at: Size? = if place is :gate(index) { index } else { none }
    index = (bound_for.get(:truck(truck)) else last_at) else continue
    fields[index].trucks += 1
    fields[index].room_kg += farm.grain.trucks[truck].room_kg()
    if not busy.has(:truck(truck)) { fields[index].standing_trucks.push(truck) }
  }

  fields
}

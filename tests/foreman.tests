// Judges the dispatcher's choices, which the referee can't do, as it sees neither the machines that
// wait nor the moves that were passed over. This file judges the trucks and the road trips, and
// calls on the lookout and the timekeeper for the rest. They go by the farm, the moves under way
// and what crew.fakes shows, and not by the dispatcher's counts.

import /combines
import /src/crew { Crew }
import /src/farm { Farm }
import /src/job { Job }
import /src/moves { Event, Machine, TruckLoading }
import /src/roster { Cause }
import ./lookout { Lookout }
import ./timekeeper { Timekeeper, is_loaded_at_gate, is_sent, may_join, may_load, may_share }

// What's at one field or on the road to it, leaving out the machines that aren't ready.
data Tally {
  has_harvester: Bool = false,
  // Whether a harvester has ever been at a later field, or set out for one.
  is_passed: Bool = false,
  carts: Int = 0,
  trucks: Int = 0,
  // The trucks that stand at its gate, and aren't being loaded.
  standing_trucks: List<Size> = [],
  // Its grain that hasn't reached a cart, and that hasn't reached a truck, including the crop.
  uncollected_kg: Int,
  unhauled_kg: Int,
  // The carts that are held at its gate, and the grain in them.
  held_carts: List<Size> = [],
  held_kg: Int = 0,
  // The room in its trucks, apart from what's being filled.
  room_kg: Int = 0,
}

// Returns the grain that a cart is needed for, which takes a harvester to bring it.
fn Tally.for_carts_kg(self) -> Int {
  if @has_harvester { @uncollected_kg } else { 0 }
}

fn Tally.for_trucks_kg(self) -> Int { @for_carts_kg() + @unhauled_kg - @uncollected_kg }

// Says that a field has grain for a truck, and a cart to load it with.
fn Tally.can_load(self) -> Bool { @for_trucks_kg() > 0 and @carts > 0 }

// Plays a job out, and looks round each time that the clock is about to run.
pub fn watch(job: Job) {
  outcome = combines.plan(job)
  var farm = Farm.new(job)
  var crew = Crew.new(job)
  var timekeeper = Timekeeper.new(job)
  var lookout = Lookout()
  var furthest = 0
  loop {
    (move_count, sent) = (crew.roster.under_way.size, sent_carts(farm, crew))
    crew.dispatch(farm)
    lookout.look(farm, crew, timekeeper, sent)
    fields = tally(farm, crew, timekeeper, crew.roster.under_way, furthest)
    expect_no_truck_wasted(fields)
    expect fields.all(field => field.held_carts.all(cart => not may_carry_on(cart, farm, fields)))

    for index in move_count..crew.roster.under_way.size {
      before = tally(farm, crew, timekeeper, crew.roster.under_way[..index], furthest)
      match crew.roster.under_way[index].move {
        :go_to_field(trip) => match trip.machine {
          :harvester(_) => expect_earliest_free_crop(trip.field, farm, crew, timekeeper)
          :cart(cart) => expect_fair_cart_trip(cart, trip.field, farm, before)
          :truck(truck) => expect_fair_truck_trip(truck, trip.field, farm, timekeeper, before)
        }
        :go_to_store(truck) => expect_fair_haul(truck, farm, timekeeper, before)
        :load_truck(loading) => expect_fullest_truck(loading, farm, before)
        else => {}
      }
    }

    furthest = fields.count(field => field.is_passed)
    activities = timekeeper.look(farm, crew, fields.map(field => blame(field, fields)))
    for machine, activity in activities { expect crew.roster.activity(machine) == activity }

    // The plan's sheets stop when the last grain is stored, though the trucks may still be moving.
    from_ms = crew.roster.now_ms
    ended = crew.run_clock(farm)
    if from_ms < outcome.ended_ms { timekeeper.book(activities, crew.roster.now_ms - from_ms) }
    if ended.is_empty() and not crew.roster.has_arrival() { break }

    timekeeper.note_time(crew.roster.now_ms)

    for event in ended {
      timekeeper.note_end(event.move, farm)
      farm.apply(event.move)
    }
  }

  timekeeper.expect_sheets(outcome)
}

fn sent_carts(farm: Farm, crew: Crew) -> List<Bool> {
  List.filled_by(farm.carts.size, cart => is_sent(farm, crew, cart))
}

fn expect_no_truck_wasted(fields: [Tally]) {
  for field in fields {
    expect field.held_kg == 0 or field.standing_trucks.is_empty()
  }

  if not spare_trucks(fields).is_empty() {
    for field in fields { expect field.held_kg <= field.room_kg }
  }
}

// Returns the trucks that rule 8 could call away, whatever they have aboard.
fn spare_trucks(fields: [Tally]) -> List<Size> {
  fields.filter(field => field.carts == 0).flat_map(field => field.standing_trucks)
}

// Judges a harvester that sets off for another field.
fn expect_earliest_free_crop(to: Size, farm: Farm, crew: Crew, timekeeper: Timekeeper) {
  for earlier in 0..to { expect not timekeeper.has_free_crop(farm, crew, earlier) }
}

// Judges a cart that sets off for another field, by how the fields were just before it did.
fn expect_fair_cart_trip(cart: Size, to: Size, farm: Farm, fields: [Tally]) {
  from = farm.carts[cart].field
  if farm.grain.carts[cart].kg > 0 {
    expect may_carry_on(cart, farm, fields)
    for truck in fields[from].standing_trucks {
      expect farm.grain.trucks[truck].room_kg() == 0 or not may_load(farm, truck, cart)
    }
  }

  expect next_for_cart(fields) == to
  expect not is_needed(from, fields, field => field.for_carts_kg())
    or fields[from].carts > fields[to].carts + 1
}

// Says that a loaded cart is to leave its field if it has no truck to load.
fn may_carry_on(cart: Size, farm: Farm, fields: [Tally]) -> Bool {
  from = farm.carts[cart].field
  fields[from].uncollected_kg == 0
    and farm.grain.carts[cart].kg <= farm.job.carts[cart].carry_on_kg
    and next_for_cart(fields) is some(to)
    and may_share(farm, farm.grain.carts[cart], farm.fields[to].grower)
}

fn next_for_cart(fields: [Tally]) -> Size? {
  least_served(fields, field => field.for_carts_kg(), field => field.carts)
}

// Judges a truck that sets off for a field.
fn expect_fair_truck_trip(
  truck: Size,
  to: Size,
  farm: Farm,
  timekeeper: Timekeeper,
  fields: [Tally],
) {
  // Whatever sends it, it doesn't go where nothing can load it while it could be loaded elsewhere.
  expect fields[to].carts > 0 or not fields.any(field => field.can_load())

  load = farm.grain.trucks[truck]
  :gate(from) = farm.trucks[truck] else {
    expect load.kg == 0 and next_for_truck(fields) == to
    return
  }

  if load.kg > 0 {
    expect not is_over_half_full(farm, truck)
    expect suits(farm, truck, from, fields) and suits(farm, truck, to, fields)
    expect timekeeper.could_bring_more(farm)
  }

  expect judge_leaving(truck, from, farm, fields) == to
}

// Judges a truck that leaves a gate though it could be loaded more, and returns where it's wanted.
fn judge_leaving(truck: Size, from: Size, farm: Farm, fields: [Tally]) -> Size? {
  if fields[from].carts == 0
      and fields.find_where(field => field.held_kg > field.room_kg) is some(earliest_short) {
    expect spare_trucks(fields).all(other => other >= truck)
    return earliest_short
  }

  next = next_for_truck(fields)
  if is_needed(from, fields, field => field.for_trucks_kg()) {
    // Nothing else takes it from grain, unless it's empty, the crew has moved on and it evens out
    // the trucks. A field without a cart only counts for that if no other has one.
    expect farm.grain.trucks[truck].kg == 0 and fields[from].is_passed
    expect next is some(to)
      and fields[from].trucks > fields[to].trucks + 1
      and (fields[from].carts > 0 or fields[to].carts == 0)
  }

  next
}

// Judges a truck that sets off for the store.
fn expect_fair_haul(truck: Size, farm: Farm, timekeeper: Timekeeper, fields: [Tally]) {
  load = farm.grain.trucks[truck]
  :gate(from) = farm.trucks[truck] else panic("it's at the store already")
  expect load.kg > 0
  if load.room_kg() == 0
      or not suits(farm, truck, from, fields)
      or not timekeeper.could_bring_more(farm) {
    return
  }

  next = judge_leaving(truck, from, farm, fields) else return
  expect is_over_half_full(farm, truck) or not suits(farm, truck, next, fields)
}

fn is_over_half_full(farm: Farm, truck: Size) -> Bool {
  2 * farm.grain.trucks[truck].kg > farm.job.trucks[truck].capacity_kg
}

// Says that a truck's load may share with a field's grain, and with that of each cart held there.
fn suits(farm: Farm, truck: Size, field: Size, fields: [Tally]) -> Bool {
  may_join(farm, truck, field) and fields[field].held_carts.all(cart => may_load(farm, truck, cart))
}

fn next_for_truck(fields: [Tally]) -> Size? {
  if fields.any(field => field.can_load()) {
    return fields.find_min_by(field => (not field.can_load(), field.trucks))
  }

  least_served(fields, field => field.for_trucks_kg(), field => field.trucks)
}

// Returns the field with the fewest machines, of those with grain for them. If there are none, it's
// the earliest with crop.
fn least_served(fields: [Tally], kg: fn(Tally) -> Int, machines: fn(Tally) -> Int) -> Size? {
  var reached = List<Size>()
  for index, field in fields {
    if kg(field) > 0 { reached.push(index) }
  }

  reached.min_by(index => machines(fields[index]))
    else fields.find_where(field => field.uncollected_kg > 0)
}

// Says that a field has grain for a machine, or that it has crop and no field has any such grain.
fn is_needed(index: Size, fields: [Tally], kg: fn(Tally) -> Int) -> Bool {
  kg(fields[index]) > 0
    or (fields[index].uncollected_kg > 0 and fields.all(field => kg(field) == 0))
}

fn expect_fullest_truck(loading: TruckLoading, farm: Farm, fields: [Tally]) {
  room_kg = farm.grain.trucks[loading.truck].room_kg()
  expect loading.kg > 0 and loading.kg == min(room_kg, farm.grain.carts[loading.cart].kg)
  for other in fields[farm.carts[loading.cart].field].standing_trucks {
    expect farm.grain.trucks[other].room_kg() >= room_kg
      or farm.grain.trucks[other].room_kg() == 0
      or not may_load(farm, other, loading.cart)
  }
}

// A harvester that no cart is coming to waits for a truck just when the carts that it depends on
// do. Those are its own field's, or all of them if that has none.
fn blame(own: Tally, fields: [Tally]) -> Cause {
  held_kg = if own.carts > 0 { own.held_kg } else { fields.sum(field => field.held_kg) }
  if held_kg > 0 { :no_truck } else { :no_cart }
}

// `furthest` is the last field that any harvester had got to before this moment.
fn tally(
  farm: Farm,
  crew: Crew,
  timekeeper: Timekeeper,
  under_way: [Event],
  furthest: Int,
) -> List<Tally> {
  var busy = Set<Machine>()
  var fields = List.filled_by(farm.fields.size, index => Tally {
    uncollected_kg: timekeeper.uncollected_kg(farm, index),
    unhauled_kg: timekeeper.unhauled_kg(farm, under_way, index),
  })

  // The field that each machine on the road is bound for, or none for the store.
  var bound_for = Map<Machine, Size?>(), filling_kg = Map<Size, Int>()
  for event in under_way {
    (first, second) = event.move.machines()
    busy.extend([first, second else first])
    match event.move {
      :go_to_field(trip) => bound_for[trip.machine] = trip.field
      :go_to_store(truck) => bound_for[:truck(truck)] = none
      :load_truck(loading) => filling_kg[loading.truck] = loading.kg
      else => {}
    }
  }

  var lead = furthest
  for harvester, pose in farm.harvesters {
    if not timekeeper.is_ready(farm, :harvester(harvester)) { continue }
    index = if bound_for.get(:harvester(harvester)) is some(some(to)) { to } else { pose.field }
    fields[index].has_harvester = true
    lead = max(lead, max(index, pose.field))
  }

  for edit field in fields[..lead] { field.is_passed = true }

  for cart, place in farm.carts {
    if not timekeeper.is_ready(farm, :cart(cart)) { continue }
    edit field = fields[if bound_for.get(:cart(cart)) is some(some(to)) { to } else { place.field }]
    field.carts += 1
    if not busy.has(:cart(cart)) and is_loaded_at_gate(farm, crew, cart) {
      field.held_carts.push(cart)
      field.held_kg += farm.grain.carts[cart].kg
    }
  }

  for truck, place in farm.trucks {
    if not timekeeper.is_ready(farm, :truck(truck)) { continue }
    last_at: Size? = if place is :gate(index) { index } else { none }
    index = (bound_for.get(:truck(truck)) else last_at) else continue
    fields[index].trucks += 1
    if suits(farm, truck, index, fields) {
      fields[index].room_kg += farm.grain.trucks[truck].room_kg() - (filling_kg.get(truck) else 0)
    }

    if not busy.has(:truck(truck)) { fields[index].standing_trucks.push(truck) }
  }

  fields
}

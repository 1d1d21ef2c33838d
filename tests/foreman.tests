// Judges which truck is loaded, and each trip by road that's made or passed over.

import /src/crew { Crew }
import /src/farm { Farm }
import /src/moves { TruckLoading }
import ./survey { Survey, Tally, may_load, may_share, suits }

// Returns the grain that a cart is needed for, which takes a harvester to bring it.
fn Tally.for_carts_kg(self) -> Int {
  if @has_harvester { @uncollected_kg } else { 0 }
}

fn Tally.for_trucks_kg(self) -> Int { @for_carts_kg() + @unhauled_kg - @uncollected_kg }

// Says that a field has grain for a truck, and a cart to load it with.
fn Tally.can_load(self) -> Bool { @for_trucks_kg() > 0 and @carts > 0 }

// Looks round once every machine has chosen. The moves under way from `first_new` on have just
// begun, and `fields` has the totals with all of them.
pub fn look(farm: Farm, crew: Crew, survey: Survey, fields: [Tally], first_new: Size) {
  expect_no_truck_wasted(fields)
  expect fields.all(field => field.held_carts.all(cart => not may_carry_on(cart, farm, fields)))

  for index in first_new..crew.roster.under_way.size {
    before = survey.tally(farm, crew, crew.roster.under_way[..index])
    match crew.roster.under_way[index].move {
      :go_to_field(trip) => match trip.machine {
        :harvester(_) => expect_earliest_free_crop(trip.field, farm, crew, survey)
        :cart(cart) => expect_fair_cart_trip(cart, trip.field, farm, before)
        :truck(truck) => expect_fair_truck_trip(truck, trip.field, farm, survey, before)
      }
      :go_to_store(truck) => expect_fair_haul(truck, farm, survey, before)
      :load_truck(loading) => expect_fullest_truck(loading, farm, before)
      else => {}
    }
  }
}

fn expect_no_truck_wasted(fields: [Tally]) {
  for field in fields {
    expect field.held_kg == 0 or field.standing_trucks.is_empty()
  }

  if not spare_trucks(fields).is_empty() {
    for field in fields { expect field.held_kg <= field.room_kg }
  }
}

// Returns the trucks that rule 8 could call away, whatever they have aboard.
fn spare_trucks(fields: [Tally]) -> List<Size> {
  fields.filter(field => field.carts == 0).flat_map(field => field.standing_trucks)
}

// Judges a harvester that sets off for another field.
fn expect_earliest_free_crop(to: Size, farm: Farm, crew: Crew, survey: Survey) {
  for earlier in 0..to { expect not survey.has_free_crop(farm, crew, earlier) }
}

// Judges a cart that sets off for another field, by how the fields were just before it did.
fn expect_fair_cart_trip(cart: Size, to: Size, farm: Farm, fields: [Tally]) {
  from = farm.carts[cart].field
  if farm.grain.carts[cart].kg > 0 {
    expect may_carry_on(cart, farm, fields)
    for truck in fields[from].standing_trucks {
      expect farm.grain.trucks[truck].room_kg() == 0 or not may_load(farm, truck, cart)
    }
  }

  expect next_for_cart(fields) == to
  expect not is_needed(from, fields, field => field.for_carts_kg())
    or fields[from].carts > fields[to].carts + 1
}

// Says that a loaded cart is to leave its field if it has no truck to load.
fn may_carry_on(cart: Size, farm: Farm, fields: [Tally]) -> Bool {
  from = farm.carts[cart].field
  fields[from].uncollected_kg == 0
    and farm.grain.carts[cart].kg <= farm.job.carts[cart].carry_on_kg
    and next_for_cart(fields) is some(to)
    and may_share(farm, farm.grain.carts[cart], farm.fields[to].grower)
}

fn next_for_cart(fields: [Tally]) -> Size? {
  least_served(fields, field => field.for_carts_kg(), field => field.carts)
}

// Judges a truck that sets off for a field.
fn expect_fair_truck_trip(truck: Size, to: Size, farm: Farm, survey: Survey, fields: [Tally]) {
  // Whatever sends it, it doesn't go where nothing can load it while it could be loaded elsewhere.
  expect fields[to].carts > 0 or not fields.any(field => field.can_load())

  load = farm.grain.trucks[truck]
  :gate(from) = farm.trucks[truck] else {
    expect load.kg == 0 and next_for_truck(fields) == to
    return
  }

  if load.kg > 0 {
    expect not is_over_half_full(farm, truck)
    expect suits(farm, truck, from, fields) and suits(farm, truck, to, fields)
    expect survey.could_bring_more(farm)
  }

  expect judge_leaving(truck, from, farm, fields) == to
}

// Judges a truck that leaves a gate though it could be loaded more, and returns where it's wanted.
fn judge_leaving(truck: Size, from: Size, farm: Farm, fields: [Tally]) -> Size? {
  if fields[from].carts == 0
      and fields.find_where(field => field.held_kg > field.room_kg) is some(earliest_short) {
    expect spare_trucks(fields).all(other => other >= truck)
    return earliest_short
  }

  next = next_for_truck(fields)
  if is_needed(from, fields, field => field.for_trucks_kg()) {
    // Nothing else takes it from grain, unless it's empty, the crew has moved on and it evens out
    // the trucks. A field without a cart only counts for that if no other has one.
    expect farm.grain.trucks[truck].kg == 0 and fields[from].is_passed
    expect next is some(to)
      and fields[from].trucks > fields[to].trucks + 1
      and (fields[from].carts > 0 or fields[to].carts == 0)
  }

  next
}

// Judges a truck that sets off for the store.
fn expect_fair_haul(truck: Size, farm: Farm, survey: Survey, fields: [Tally]) {
  load = farm.grain.trucks[truck]
  :gate(from) = farm.trucks[truck] else panic("it's at the store already")
  expect load.kg > 0
  if load.room_kg() == 0
      or not suits(farm, truck, from, fields)
      or not survey.could_bring_more(farm) {
    return
  }

  next = judge_leaving(truck, from, farm, fields) else return
  expect is_over_half_full(farm, truck) or not suits(farm, truck, next, fields)
}

fn is_over_half_full(farm: Farm, truck: Size) -> Bool {
  2 * farm.grain.trucks[truck].kg > farm.job.trucks[truck].capacity_kg
}

fn next_for_truck(fields: [Tally]) -> Size? {
  if fields.any(field => field.can_load()) {
    return fields.find_min_by(field => (not field.can_load(), field.trucks))
  }

  least_served(fields, field => field.for_trucks_kg(), field => field.trucks)
}

// Returns the field with the fewest machines, of those with grain for them. If there are none, it's
// the earliest with crop.
fn least_served(fields: [Tally], kg: fn(Tally) -> Int, machines: fn(Tally) -> Int) -> Size? {
  var reached = List<Size>()
  for index, field in fields {
    if kg(field) > 0 { reached.push(index) }
  }

  reached.min_by(index => machines(fields[index]))
    else fields.find_where(field => field.uncollected_kg > 0)
}

// Says that a field has grain for a machine, or that it has crop and no field has any such grain.
fn is_needed(index: Size, fields: [Tally], kg: fn(Tally) -> Int) -> Bool {
  kg(fields[index]) > 0
    or (fields[index].uncollected_kg > 0 and fields.all(field => kg(field) == 0))
}

fn expect_fullest_truck(loading: TruckLoading, farm: Farm, fields: [Tally]) {
  room_kg = farm.grain.trucks[loading.truck].room_kg()
  expect loading.kg > 0 and loading.kg == min(room_kg, farm.grain.carts[loading.cart].kg)
  for other in fields[farm.carts[loading.cart].field].standing_trucks {
    expect farm.grain.trucks[other].room_kg() >= room_kg
      or farm.grain.trucks[other].room_kg() == 0
      or not may_load(farm, other, loading.cart)
  }
}

// Watches the machines that stand idle, which the referee can't do, as waiting isn't a move. It
// goes by the farm, the moves under way and what crew.fakes shows, and not by the dispatcher's
// counts.

import /combines
import /src/crew { Crew }
import /src/farm { Farm }
import /src/job { Job }
import /src/moves { Machine }
import /src/roster { Cause }
import ./timekeeper { Timekeeper, is_held }

// What's at one field or on the road to it.
data Tally {
  has_cart: Bool = false,
  has_empty_truck_standing: Bool = false,
  // The grain in the carts that are held at its gate.
  held_kg: Int = 0,
  // The room in its trucks, apart from what's being filled.
  room_kg: Int = 0,
}

// Plays a job out, and looks round each time that the clock is about to run.
pub fn watch(job: Job) {
  outcome = combines.plan(job)
  var farm = Farm.new(job), crew = Crew.new(job), timekeeper = Timekeeper.new(job)
  loop {
    crew.dispatch(farm)
    fields = tally(farm, crew)
    expect_no_truck_wasted(fields)
    activities = timekeeper.look(farm, crew, fields.map(field => blame(field, fields)))
    for machine, activity in activities { expect crew.roster.activity(machine) == activity }

    // The plan's sheets stop when the last grain is stored, though the trucks may still be moving.
    from_ms = crew.roster.now_ms
    ended = crew.run_clock(farm)
    if from_ms < outcome.ended_ms { timekeeper.book(activities, crew.roster.now_ms - from_ms) }
    if ended.is_empty() { break }

    for event in ended {
      timekeeper.note_end(event.move, farm)
      farm.apply(event.move)
    }
  }

  timekeeper.expect_sheets(outcome)
}

fn expect_no_truck_wasted(fields: [Tally]) {
  if fields.any(field => field.has_empty_truck_standing and not field.has_cart) {
    for field in fields { expect field.held_kg <= field.room_kg }
  }
}

// A harvester that no cart is coming to waits for a truck just when the carts that it depends on
// do. Those are its own field's, or all of them if that has none.
fn blame(own: Tally, fields: [Tally]) -> Cause {
  held_kg = if own.has_cart { own.held_kg } else { fields.sum(field => field.held_kg) }
  if held_kg > 0 { :no_truck } else { :no_cart }
}

fn tally(farm: Farm, crew: Crew) -> List<Tally> {
  roster = crew.roster
  var fields = List.filled(farm.fields.size, Tally {})

  // The field that each machine on the road is bound for, or none for the store.
  var bound_for = Map<Machine, Size?>()
  for event in roster.under_way {
    match event.move {
      :go_to_field(trip) => bound_for[trip.machine] = trip.field
      :go_to_store(truck) => bound_for[:truck(truck)] = none
      :load_truck(loading) => fields[farm.carts[loading.cart].field].room_kg -= loading.kg
      else => {}
    }
  }

  for cart, place in farm.carts {
    edit field = fields[if bound_for.get(:cart(cart)) is some(some(to)) { to } else { place.field }]
    field.has_cart = true
    if is_held(farm, crew, cart) { field.held_kg += farm.grain.carts[cart].kg }
  }

  for truck, place in farm.trucks {
    last_at: Size? = if place is :gate(index) { index } else { none }
    index = (bound_for.get(:truck(truck)) else last_at) else continue
    load = farm.grain.trucks[truck]
    fields[index].room_kg += load.room_kg()
    if load.kg == 0 and not roster.is_busy(:truck(truck)) {
      fields[index].has_empty_truck_standing = true
    }
  }

  fields
}

// Watches the machines that stand idle, which the referee can't do, as waiting isn't a move. It
// goes by the farm, the moves under way and what crew.fakes shows, and not by the dispatcher's
// counts.

import /combines
import /src/crew { Crew }
import /src/farm { Farm }
import /src/job { Job }
import /src/moves { Event, Machine, RoadTrip }
import /src/roster { Cause }
import ./lookout { Lookout }
import ./timekeeper { Timekeeper, is_loaded_at_gate, is_sent }

// What's at one field or on the road to it.
data Tally {
  has_harvester: Bool = false,
  has_cart: Bool = false,
  // The empty trucks that stand at its gate.
  empty_trucks: List<Size> = [],
  // The grain in the carts that are held at its gate.
  held_kg: Int = 0,
  // The room in its trucks, apart from what's being filled.
  room_kg: Int = 0,
}

// Plays a job out, and looks round each time that the clock is about to run.
pub fn watch(job: Job) {
  outcome = combines.plan(job)
  var farm = Farm.new(job)
  var crew = Crew.new(job)
  var timekeeper = Timekeeper.new(job)
  var lookout = Lookout()
  loop {
    (move_count, call_count, sent) =
      (crew.roster.under_way.size, crew.calls.size, sent_carts(farm, crew))
    crew.dispatch(farm)
    lookout.look(farm, crew, timekeeper, sent)
    fields = tally(farm, crew, crew.roster.under_way)
    expect_no_truck_wasted(fields)

    // A cart that's sent or let go at this same moment may or may not have been held when a truck
    // left.
    if crew.calls.size == call_count and sent_carts(farm, crew) == sent {
      for index in move_count..crew.roster.under_way.size {
        if crew.roster.under_way[index].move is :go_to_field(trip) {
          expect_fair_trip(
            trip,
            farm,
            tally(farm, crew, crew.roster.under_way[..index]),
            timekeeper,
          )
        }
      }
    }

    activities = timekeeper.look(farm, crew, fields.map(field => blame(field, fields)))
    for machine, activity in activities { expect crew.roster.activity(machine) == activity }

    // The plan's sheets stop when the last grain is stored, though the trucks may still be moving.
    from_ms = crew.roster.now_ms
    ended = crew.run_clock(farm)
    if from_ms < outcome.ended_ms { timekeeper.book(activities, crew.roster.now_ms - from_ms) }
    if ended.is_empty() { break }

    for event in ended {
      timekeeper.note_end(event.move, farm)
      farm.apply(event.move)
    }
  }

  timekeeper.expect_sheets(outcome)
}

fn sent_carts(farm: Farm, crew: Crew) -> List<Bool> {
  List.filled_by(farm.carts.size, cart => is_sent(farm, crew, cart))
}

fn expect_no_truck_wasted(fields: [Tally]) {
  if fields.any(field => not field.empty_trucks.is_empty() and not field.has_cart) {
    for field in fields { expect field.held_kg <= field.room_kg }
  }
}

// Judges an empty truck that leaves a gate, by how the fields were just before it did.
fn expect_fair_trip(trip: RoadTrip, farm: Farm, fields: [Tally], timekeeper: Timekeeper) {
  :truck(truck) = trip.machine else return
  :gate(from) = farm.trucks[truck] else return
  if farm.grain.trucks[truck].kg > 0 { return }

  if not fields[from].has_cart
      and fields.find_where(field => field.held_kg > field.room_kg) is some(earliest_short) {
    expect trip.field == earliest_short
    for field in fields {
      expect field.has_cart or field.empty_trucks.all(other => other >= truck)
    }
  } else {
    // Nothing else takes it from grain in the field that the crew has got to.
    expect timekeeper.unhauled_kg(farm, from) == 0
      or fields[from + 1..].any(field => field.has_harvester)
  }
}

// A harvester that no cart is coming to waits for a truck just when the carts that it depends on
// do. Those are its own field's, or all of them if that has none.
fn blame(own: Tally, fields: [Tally]) -> Cause {
  held_kg = if own.has_cart { own.held_kg } else { fields.sum(field => field.held_kg) }
  if held_kg > 0 { :no_truck } else { :no_cart }
}

fn tally(farm: Farm, crew: Crew, under_way: [Event]) -> List<Tally> {
  var fields = List.filled(farm.fields.size, Tally {}), busy = Set<Machine>()

  // The field that each machine on the road is bound for, or none for the store.
  var bound_for = Map<Machine, Size?>()
  for event in under_way {
    (first, second) = event.move.machines()
    busy.extend([first, second else first])
    match event.move {
      :go_to_field(trip) => bound_for[trip.machine] = trip.field
      :go_to_store(truck) => bound_for[:truck(truck)] = none
      :load_truck(loading) => fields[farm.carts[loading.cart].field].room_kg -= loading.kg
      else => {}
    }
  }

  for harvester, pose in farm.harvesters {
    fields[
      if bound_for.get(:harvester(harvester)) is some(some(to)) { to } else { pose.field }
    ].has_harvester = true
  }

  for cart, place in farm.carts {
    edit field = fields[if bound_for.get(:cart(cart)) is some(some(to)) { to } else { place.field }]
    field.has_cart = true
    if not busy.has(:cart(cart)) and is_loaded_at_gate(farm, crew, cart) {
      field.held_kg += farm.grain.carts[cart].kg
    }
  }

  for truck, place in farm.trucks {
    last_at: Size? = if place is :gate(index) { index } else { none }
    index = (bound_for.get(:truck(truck)) else last_at) else continue
    load = farm.grain.trucks[truck]
    fields[index].room_kg += load.room_kg()
    if load.kg == 0 and not busy.has(:truck(truck)) { fields[index].empty_trucks.push(truck) }
  }

  fields
}

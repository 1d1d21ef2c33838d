// Foresees each harvester's stop for itself, and judges which carts are sent, and to whom.

import /src/crew { Crew, cart_sent_to, route_of }
import /src/farm { Farm }
import /src/grid { Cell }
import /src/moves { Machine }
import ./survey { Survey, is_sent }

// Where and when a harvester will have to stop without a cart, and what it will hold.
data Stop { field: Size, cell: Cell, at_ms: Int, kg: Int }

pub type Lookout {
  // The stops that were in sight, with no cart sent, when the clock last ran.
  unserved: Map<Size, Stop> = Map(),
  calls_seen: Size = 0,
}

pub fn Lookout.new() -> Lookout { Lookout {} }

// `was_sent` says which carts had been sent before this moment.
pub fn Lookout.look(edit self, farm: Farm, crew: Crew, survey: Survey, was_sent: [Bool]) {
  calls = crew.calls[@calls_seen..]
  @calls_seen = crew.calls.size

  for index, call in calls {
    stop =
      stop_ahead(farm, crew, survey, call.harvester) else panic("a cart is only sent to a stop")
    expect (call.sent_ms, call.field, call.stop_kg) == (crew.roster.now_ms, stop.field, stop.kg)
    expect could_serve(farm, call.cart, stop) and survey.is_ready(farm, :cart(call.cart))

    // A harvester that has already stopped keeps its place in the queue.
    due_ms = @unserved.get(call.harvester)?.at_ms else call.stop_ms
    expect call.stop_ms == max(due_ms, call.sent_ms)
    @unserved.retain((harvester, _) => harvester != call.harvester)
    for _, other in @unserved {
      expect other.at_ms >= due_ms or not could_serve(farm, call.cart, other)
    }

    for cart in 0..farm.carts.size {
      is_left = not was_sent[cart] and not calls[..=index].any(earlier => earlier.cart == cart)
      if is_left and (is_free(farm, crew, survey, cart) or calls.any(later => later.cart == cart)) {
        expect drive_ms(farm, call.cart, stop) <= drive_ms(farm, cart, stop)
          or not could_serve(farm, cart, stop)
      }
    }
  }

  for harvester in 0..farm.harvesters.size {
    if cart_sent_to(crew, harvester) is not none { continue }
    stop = stop_ahead(farm, crew, survey, harvester) else continue
    _ = @unserved.get_or_insert(harvester, stop)
    for cart in 0..farm.carts.size {
      expect not is_free(farm, crew, survey, cart)
        or is_sent(farm, crew, cart)
        or not could_serve(farm, cart, stop)
    }
  }
}

// Says that a cart is ready, and isn't making a move.
fn is_free(farm: Farm, crew: Crew, survey: Survey, cart: Size) -> Bool {
  survey.is_ready(farm, :cart(cart)) and crew.roster.under_way.all(event => {
    (first, second) = event.move.machines()
    first != :cart(cart) and second != Machine.cart(cart)
  })
}

// Says that a cart is in the right field, and is empty or has room for over 70% of the tankful.
fn could_serve(farm: Farm, cart: Size, stop: Stop) -> Bool {
  kg = farm.grain.carts[cart].kg
  farm.carts[cart].field == stop.field
    and (kg == 0 or (farm.job.carts[cart].capacity_kg - kg) * 10 > stop.kg * 7)
}

// Returns a cart's time to a stop if nothing were in the way.
fn drive_ms(farm: Farm, cart: Size, stop: Stop) -> Int {
  farm.carts[cart].cell.distance(stop.cell) * farm.job.step_ms(farm.job.carts[cart].driving_m_per_h)
}

// Walks a harvester's route to the cell that wouldn't fit, or to the end of its work in the field.
fn stop_ahead(farm: Farm, crew: Crew, survey: Survey, harvester: Size) -> Stop? {
  if not survey.is_ready(farm, :harvester(harvester)) { return none }

  (pose, machine) = (farm.harvesters[harvester], farm.job.harvesters[harvester])
  own_move =
    crew.roster.under_way.first_where(event => event.move.machines().0 == :harvester(harvester))
  var heading = pose.heading
  var stop = Stop {
    field: pose.field,
    cell: pose.cell,
    at_ms: own_move?.start_ms else crew.roster.now_ms,
    kg: farm.grain.tanks[harvester].kg,
  }

  for step in route_of(crew, harvester) {
    if stop.kg + step.kg() > machine.tank_kg { return stop }
    if step.heading != heading { stop.at_ms += machine.turn_s * 1000 }
    stop.at_ms += farm.job.step_ms(
      if step.crop_kg is none { machine.driving_m_per_h } else { machine.cutting_m_per_h }
    )
    stop.kg += step.kg()
    (stop.cell, heading) = (step.cell, step.heading)
  }

  if stop.kg > 0 and not survey.has_free_crop(farm, crew, pose.field) { stop } else { none }
}

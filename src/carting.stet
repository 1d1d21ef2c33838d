// Sends the carts to the harvesters, and steers them.

part of crew

type CartWork {
  step_ms: Int,
  // The cells that it has yet to set off for.
  way: Deque<Cell> = Deque(),
  is_sent: Bool = false,
}

// A cart that was sent to a harvester, and the prediction that it was sent on.
pub data Call {
  sent_ms: Int,
  harvester: Size,
  cart: Size,
  field: Size,
  // When the harvester would have to stop without a cart, and what its tank would hold. If it has
  // already stopped, the time is `sent_ms`.
  stop_ms: Int,
  stop_kg: Int,
  // Where the cart is to wait for it, and when both should be there. The cart can be late if it
  // counts on another harvester's cutting, and that one is unloaded in the meantime.
  cell: Cell,
  meet_ms: Int,
  // Whether they were to meet on the move, or else at the stop.
  is_moving: Bool,
}

// Gives the nearest free cart to each harvester that needs one, starting with the first to stop.
fn Crew.send_carts(edit self, farm: Farm) {
  var needs = List<(Size, Stage)>()
  for harvester in 0..@harvesters.size {
    if @foresee_stop(farm, harvester) is some(stop) { needs.push((harvester, stop)) }
  }

  needs.sort_by(((_, stop)) => stop.at_ms)
  for (harvester, stop) in needs {
    var able = List<Size>()
    for cart in 0..@carts.size {
      if @can_serve(farm, cart, farm.harvesters[harvester].field, stop) { able.push(cart) }
    }

    nearest = able.min_by(cart => farm.carts[cart].cell.distance(stop.cell) * @carts[cart].step_ms)
    if nearest is some(cart) { @send(farm, cart, harvester) }
  }
}

// Returns the stop that's ahead of a harvester, if it's in sight and no cart has been sent.
fn Crew.foresee_stop(edit self, farm: Farm, harvester: Size) -> Stage? {
  work = @harvesters[harvester]
  if work.appointment is not none or not @roster.is_ready(:harvester(harvester)) { return none }
  if work.stop is not none { return work.stop }

  tank = farm.grain.tanks[harvester]
  will_fill = work.route_kg > tank.room_kg()
  will_finish = tank.kg + work.route_kg > 0 and not @has_free_crop(farm.harvesters[harvester].field)
  if not (will_fill or will_finish) { return none }

  stop = @forecast(farm, harvester).stop
  @harvesters[harvester].stop = stop
  stop
}

fn Crew.forecast(self, farm: Farm, harvester: Size) -> Forecast {
  work = @harvesters[harvester]
  pose = farm.harvesters[harvester]
  tank = farm.grain.tanks[harvester]
  at_ms = if @roster.is_busy(:harvester(harvester)) { work.route_from_ms } else { @roster.now_ms }
  start = Stage { cell: pose.cell, heading: pose.heading, at_ms, tank_kg: tank.kg }
  Forecast.of(start, work.route, work.gait, tank.capacity_kg)
}

fn Crew.can_serve(self, farm: Farm, cart: Size, field: Size, stop: Stage) -> Bool {
  load = farm.grain.carts[cart]
  not @roster.is_busy(:cart(cart))
    and not @carts[cart].is_sent
    and farm.carts[cart].field == field
    and (load.kg == 0 or load.room_kg() > worth_a_trip_kg(stop.tank_kg))
}

fn Crew.send(edit self, farm: Farm, cart: Size, harvester: Size) {
  field = farm.carts[cart].field
  var openings = Openings()
  for other, pose in farm.harvesters {
    if pose.field != field { continue }
    for (cell, at_ms) in @forecast(farm, other).cuts { openings[cell] = at_ms }
  }

  forecast = @forecast(farm, harvester)
  request = Request {
    field: farm.fields[field],
    openings,
    route: @harvesters[harvester].route,
    forecast,
    gait: @harvesters[harvester].gait,
    unload_kg_per_s: farm.job.harvesters[harvester].unload_kg_per_s,
  }

  offer = Offer {
    cell: farm.carts[cart].cell,
    now_ms: @roster.now_ms,
    step_ms: @carts[cart].step_ms,
  }

  meeting = meetings.choose(request, offer)
  @calls.push(Call {
    sent_ms: @roster.now_ms,
    harvester,
    cart,
    field,
    stop_ms: forecast.stop.at_ms,
    stop_kg: forecast.stop.tank_kg,
    cell: meeting.cell,
    meet_ms: meeting.at_ms,
    is_moving: meeting.is_moving,
  })

  @harvesters[harvester].appointment = Appointment {
    cart,
    cell: meeting.cell,
    steps_before: meeting.steps_before,
  }

  @harvesters[harvester].stop = none
  @carts[cart].is_sent = true
  @carts[cart].way = Deque.of(meeting.way)
}

fn Crew.steer_cart(edit self, farm: Farm, cart: Size) {
  place = farm.carts[cart]
  field = farm.fields[place.field]
  is_loaded = farm.grain.carts[cart].kg > 0
  if not @carts[cart].is_sent and @carts[cart].way.is_empty() {
    // A cart that could begin loading a truck has already done so.
    may_leave = not is_loaded or @has_leftover(farm, cart)
    next = if may_leave { @next_field_for_cart(place.field) } else { none }

    // The next field's grain would go in on top of the leftover, so the growers have to allow that.
    if next is some(to)
        and place.cell == field.gate
        and farm.grain.carts[cart].accepts(farm.grain.growers, farm.fields[to].grower) {
      @move_cart_on(farm, cart, to)
      return
    }

    if is_loaded or next is not none {
      @carts[cart].way = Deque.of(paths.to_gate(field, place.cell))
    }
  }

  edit work = @carts[cart]
  if work.way.first() is some(to) and field.is_open(to) {
    _ = work.way.pop_front()
    @roster.begin(:drive(Drive { cart, to }), work.step_ms, :driving)
  } else if is_loaded and not work.is_sent {
    @roster.wait(:cart(cart), :no_truck)
  } else if @workload.fields[place.field].to_collect_kg > 0 {
    @roster.wait(:cart(cart), :no_grain)
  } else {
    @roster.wait(:cart(cart), :no_work)
  }
}

// Says that a cart stands loaded at a gate, waiting for a truck.
fn Crew.is_held(self, farm: Farm, cart: Size) -> Bool {
  place = farm.carts[cart]
  not @roster.is_busy(:cart(cart))
    and not @carts[cart].is_sent
    and farm.grain.carts[cart].kg > 0
    and place.cell == farm.fields[place.field].gate
}

// Returns the carts that are held at a field's gate, or at any gate.
fn Crew.held_carts(self, farm: Farm, field: Size? = none) -> HeldCarts {
  HeldCarts { crew: self, farm, field }
}

// Each waiting machine asks for these after every move, so making a list would slow a plan down.
type HeldCarts { crew: read Crew, farm: read Farm, field: Size?, next_cart: Size = 0 }

HeldCarts is Iterator {
  fn next(edit self) -> Size? {
    for cart in @next_cart..@farm.carts.size {
      if (@field is none or @field == @farm.carts[cart].field) and @crew.is_held(@farm, cart) {
        @next_cart = cart + 1
        return cart
      }
    }

    none
  }
}

// Says why no cart has been sent to a harvester in this field.
fn Crew.why_no_cart(self, farm: Farm, field: Size) -> Cause {
  // A field without a cart could be served by one from any other.
  has_cart = @workload.fields[field].has_cart()
  held = if has_cart { @held_carts(farm, field) } else { @held_carts(farm) }
  if held.first() is none { :no_cart } else { :no_truck }
}

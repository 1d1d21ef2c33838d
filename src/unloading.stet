// Decides what a harvester does about the cart that has been sent to it.

part of crew

type Appointment {
  cart: Size,
  // Where the cart will wait, and how many steps the harvester has to take before they meet.
  cell: Cell,
  steps_before: Int,
}

// Returns true if the harvester is unloading, or has stopped for its cart. Otherwise it's to carry
// on with its route, and the cart is let go if they're done or have missed each other.
fn Crew.keep_appointment(edit self, farm: Farm, harvester: Size, appointment: Appointment) -> Bool {
  if appointment.steps_before > 0 { return false }

  cart = appointment.cart
  has_arrived = not @roster.is_busy(:cart(cart)) and @carts[cart].way.is_empty()
  if has_arrived and farm.carts[cart] == farm.under_spout(harvester) {
    if @begin_unloading(farm, harvester, cart) { return true }
  } else if @must_be_emptied(farm, harvester) {
    @point_spout(farm, harvester, appointment.cell)
    return true
  } else if @is_about_to_turn(farm, harvester) {
    return false
  }

  @harvesters[harvester].appointment = none
  @carts[cart].is_sent = false
  @carts[cart].way.clear()
  false
}

fn Crew.is_about_to_turn(self, farm: Farm, harvester: Size) -> Bool {
  @harvesters[harvester].route.first() is some(step)
    and step.heading != farm.harvesters[harvester].heading
}

// Has a stopped harvester turn its spout to where its cart will be, and then wait.
fn Crew.point_spout(edit self, farm: Farm, harvester: Size, cell: Cell) {
  pose = farm.harvesters[harvester]
  gait = @harvesters[harvester].gait
  heading = Heading.all.first_where(way => pose.cell.beside(way, gait.spout) == cell)
    else panic("a harvester only stops for a cart that was sent to its side")
  if heading == pose.heading {
    @roster.wait(:harvester(harvester), :cart_on_its_way)
    return
  }

  is_on_route = @harvesters[harvester].route.first()?.heading == heading
  @roster.begin(
    :turn(Turn { harvester, heading }),
    gait.turn_ms,
    if is_on_route { :driving } else { :idle(:spout_blocked) },
  )
}

// Unloads into a cart that's under the spout, on the move if it can. Returns false if the cart
// should go.
fn Crew.begin_unloading(edit self, farm: Farm, harvester: Size, cart: Size) -> Bool {
  tank = farm.grain.tanks[harvester]
  cart_room_kg = farm.grain.carts[cart].room_kg()
  most_kg = min(tank.kg, cart_room_kg)
  if most_kg == 0 { return false }

  if @step_alongside(farm, harvester) is some((step, cart_to)) {
    if step.kg() > tank.room_kg() {
      // It stands only until there's room for the next cell.
      @unload_standing(
        farm,
        StandingUnload { harvester, cart, kg: min(most_kg, step.kg() - tank.room_kg()) },
        :unloading,
      )
      return true
    }

    ms = max(@harvesters[harvester].gait.step_ms(step), @carts[cart].step_ms)
    spout_kg = farm.job.harvesters[harvester].unload_kg_per_s * ms / 1000
    kg = min(spout_kg, min(tank.kg + step.kg(), cart_room_kg))
    move: Move = :unload_moving(MovingUnload { harvester, to: step.cell, cart, cart_to, kg })
    @roster.begin(move, ms, if step.crop_kg is none { :driving } else { :working })
    return true
  }

  // A tank that's still nearly full would soon need another cart, so it's emptied here.
  if not @must_be_emptied(farm, harvester) and tank.kg <= worth_a_trip_kg(tank.capacity_kg) {
    return false
  }

  cause: Cause = if @harvesters[harvester].route.is_empty() { :unloading } else { :spout_blocked }
  @unload_standing(farm, StandingUnload { harvester, cart, kg: most_kg }, cause)
  true
}

// Returns the harvester's next step and the cart's cell beside it, if they can take it together.
fn Crew.step_alongside(self, farm: Farm, harvester: Size) -> (Step, Cell)? {
  pose = farm.harvesters[harvester]
  step = try @harvesters[harvester].route.first()
  cart_to = step.cell.beside(step.heading, @harvesters[harvester].gait.spout)
  if step.heading == pose.heading and farm.fields[pose.field].is_open(cart_to) {
    (step, cart_to)
  } else {
    none
  }
}

fn Crew.unload_standing(edit self, farm: Farm, unload: StandingUnload, cause: Cause) {
  ms = transfer_ms(unload.kg, farm.job.harvesters[unload.harvester].unload_kg_per_s)
  @harvesters[unload.harvester].route_from_ms += ms
  @roster.begin(:unload_standing(unload), ms, :idle(cause))
}

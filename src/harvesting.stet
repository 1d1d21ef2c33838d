// Steers the harvesters.

part of crew

type HarvesterWork {
  gait: Gait,
  // The steps that it has yet to finish, and what they'll yield.
  route: Deque<Step> = Deque(),
  route_kg: Int = 0,
  // While it's making a move, the time that its route runs from.
  route_from_ms: Int = 0,
  // The stop that has been foreseen, until a cart is sent.
  stop: Stage? = none,
  appointment: Appointment? = none,
}

fn Crew.steer_harvester(edit self, farm: Farm, harvester: Size) {
  @plan_ahead(farm, harvester)
  @harvesters[harvester].route_from_ms = @roster.now_ms
  if @harvesters[harvester].appointment is some(appointment) {
    if @keep_appointment(farm, harvester, appointment) { return }
  }

  if @must_be_emptied(farm, harvester) {
    @roster.wait(:harvester(harvester), :no_cart)  // `dispatch` may yet put it down to the truck.
  } else if @harvesters[harvester].route.first() is some(step) {
    @take_step(farm, harvester, step)
  } else if @has_free_crop(farm.harvesters[harvester].field) {
    @roster.wait(:harvester(harvester), :no_way_in)
  } else if not @move_harvester_on(farm, harvester) {
    @roster.wait(:harvester(harvester), :no_work)
  }
}

fn Crew.has_free_crop(self, field: Size) -> Bool { @fields[field].shares.free_cells > 0 }

// Says whether a harvester can't go on, as its tank is full or it has finished its part of a field.
fn Crew.must_be_emptied(self, farm: Farm, harvester: Size) -> Bool {
  tank = farm.grain.tanks[harvester]
  if @harvesters[harvester].route.first() is some(step) { return step.kg() > tank.room_kg() }
  tank.kg > 0 and not @has_free_crop(farm.harvesters[harvester].field)
}

// Adds a strip to a route that's getting short. A full tank has to be foreseen early enough for a
// cart to cross the field, but a longer route would keep crop from the other harvesters.
fn Crew.plan_ahead(edit self, farm: Farm, harvester: Size) {
  pose = farm.harvesters[harvester]
  field = farm.fields[pose.field]
  if not @has_free_crop(pose.field) { return }

  // A route that went right round the crop that's left would shut the others out of it.
  half_a_lap = 2 * @fields[pose.field].shares.free_cells.isqrt()
  edit work = @harvesters[harvester]
  if work.route.size >= min((field.rows + field.columns) / 2, half_a_lap) { return }

  (cell, heading) =
    work.route.last().map(step => (step.cell, step.heading)) else (pose.cell, pose.heading)
  seeker = Seeker { harvester, gait: work.gait, cell, heading }
  for step in @fields[pose.field].shares.take_strip(field, seeker) else [] {
    work.route.push_back(step)
    work.route_kg += step.kg()
  }
}

fn Crew.take_step(edit self, farm: Farm, harvester: Size, step: Step) {
  gait = @harvesters[harvester].gait
  if step.heading != farm.harvesters[harvester].heading {
    @roster.begin(:turn(Turn { harvester, heading: step.heading }), gait.turn_ms, :driving)
    return
  }

  move: Move = :advance(Advance { harvester, to: step.cell })
  @roster.begin(move, gait.step_ms(step), if step.crop_kg is none { :driving } else { :working })
}

// Takes a step that has ended off a harvester's route, and any crop that it cut off its field.
fn Crew.cross_off_step(edit self, farm: Farm, harvester: Size) {
  edit work = @harvesters[harvester]
  step = work.route.pop_front() else panic("a harvester only advances along its route")
  work.route_kg -= step.kg()
  if edit work.appointment is some(appointment) { appointment.steps_before -= 1 }
  if step.crop_kg is none { return }

  index = farm.harvesters[harvester].field
  edit field = @fields[index]
  field.shares.note_cut(farm.job.fields[index], step.cell)
  field.standing_cells -= 1
  if field.standing_cells == 0 { field.cut_by_ms = @roster.now_ms }
}

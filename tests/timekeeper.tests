// Keeps a second set of time sheets, by the words in NOTES.md and on `Cause`. It works out what
// each machine is doing from the farm, the moves and the harvesters' routes, and never asks the
// roster.

import /src/crew { Crew, cart_sent_to, route_of }
import /src/farm { Farm }
import /src/grain { Load }
import /src/grid { Cell, Heading }
import /src/job { Job }
import /src/moves { Event, Machine, Move }
import /src/outcome { Outcome }
import /src/roster { Activity, Cause, TimeSheet }

pub type Timekeeper {
  sheets: Map<Machine, TimeSheet>,
  // What each machine that's making a move is doing, as it was judged when the move began.
  busy: Map<Machine, Activity> = Map(),
  // The crop that stands in each field.
  standing_cells: List<Int>,
  standing_kg: List<Int>,
  now_ms: Int = 0,
}

pub fn Timekeeper.new(job: Job) -> Timekeeper {
  var sheets = Map<Machine, TimeSheet>()
  for index in 0..job.harvesters.size { sheets[:harvester(index)] = TimeSheet {} }
  for index in 0..job.carts.size { sheets[:cart(index)] = TimeSheet {} }
  for index in 0..job.trucks.size { sheets[:truck(index)] = TimeSheet {} }
  Timekeeper {
    sheets,
    standing_cells: job.fields.map(field => field.crop_cells()),
    standing_kg: job.fields.map(field => field.crop_kg()),
  }
}

pub fn Timekeeper.is_ready(self, farm: Farm, machine: Machine) -> Bool {
  ready_in_s = match machine {
    :harvester(index) => farm.job.harvesters[index].start?.ready_in_s
    :cart(index) => farm.job.carts[index].start?.ready_in_s
    :truck(index) => farm.job.trucks[index].start?.ready_in_s
  }

  (ready_in_s else 0) <= @now_ms / 1000
}

pub fn Timekeeper.note_time(edit self, now_ms: Int) { @now_ms = now_ms }

// Returns what every machine is doing, once each has been given a move or left to wait. `blame` is
// what rule 9 says of a wait in each field.
pub fn Timekeeper.look(
  edit self,
  farm: Farm,
  crew: Crew,
  blame: [Cause],
) -> Map<Machine, Activity> {
  for event in crew.roster.under_way {
    (first, second) = event.move.machines()
    if @busy.has(first) { continue }
    @busy[first] = activity_in(event.move, farm, crew)
    if second is some(taker) { @busy[taker] = :working }
  }

  var activities = copy @busy
  for machine, _ in @sheets {
    if @busy.has(machine) { continue }
    activities[machine] = :idle(match machine {
      _ if not @is_ready(farm, machine) => :not_ready
      :harvester(index) => @why_harvester_waits(farm, crew, index, blame)
      :cart(index) => @why_cart_waits(farm, crew, index)
      :truck(index) => @why_truck_waits(farm, crew, index)
    })
  }

  activities
}

fn activity_in(move: Move, farm: Farm, crew: Crew) -> Activity {
  match move {
    :turn(turn) => {
      is_onward = route_of(crew, turn.harvester).first()?.heading == turn.heading
      if is_onward { :driving } else { :idle(:spout_blocked) }
    }
    :advance(_) | :unload_moving(_) => if crop_cut_by(move, farm) is none {
      :driving
    } else {
      :working
    }
    :unload_standing(unload) => :idle(
      if is_spout_blocked(farm, crew, unload.harvester) { :spout_blocked } else { :unloading }
    )
    :drive(_) | :go_to_field(_) | :go_to_store(_) => :driving
    :load_truck(_) | :tip(_) => :working
  }
}

// Returns the field and the yield of the cell that a move is cutting, if it is.
fn crop_cut_by(move: Move, farm: Farm) -> (Size, Int)? {
  (harvester, to) = match move {
    :advance(advance) => (advance.harvester, advance.to)
    :unload_moving(unload) => (unload.harvester, unload.to)
    else => return none
  }

  field = farm.harvesters[harvester].field
  if farm.fields[field].at(to) is :crop(kg) { (field, Int(kg)) } else { none }
}

// Says that a harvester has further to go, but that no cart could take the next step beside it.
fn is_spout_blocked(farm: Farm, crew: Crew, harvester: Size) -> Bool {
  pose = farm.harvesters[harvester]
  step = route_of(crew, harvester).first() else return false
  step.heading != pose.heading
    or not farm.fields[pose.field].is_open(farm.under_spout(harvester).cell.next(pose.heading))
}

fn Timekeeper.why_harvester_waits(
  self,
  farm: Farm,
  crew: Crew,
  harvester: Size,
  blame: [Cause],
) -> Cause {
  field = farm.harvesters[harvester].field
  tank_kg = farm.grain.tanks[harvester].kg
  if route_of(crew, harvester).first() is some(step) {
    // With somewhere to go, it only stops for a full tank.
    expect tank_kg + step.kg() > farm.job.harvesters[harvester].tank_kg
  } else if @has_free_crop(farm, crew, field) {
    expect not can_reach_free_crop(farm, crew, harvester)
    return :no_way_in
  } else if tank_kg == 0 {
    for other in 0..farm.fields.size { expect not @has_free_crop(farm, crew, other) }
    return :no_work
  }

  if cart_sent_to(crew, harvester) is none { blame[field] } else { :cart_on_its_way }
}

// Says that a field has crop that's on no harvester's route.
pub fn Timekeeper.has_free_crop(self, farm: Farm, crew: Crew, field: Size) -> Bool {
  var cells = @standing_cells[field]
  for harvester, pose in farm.harvesters {
    if pose.field == field {
      cells -= route_of(crew, harvester).count(step => step.crop_kg is not none)
    }
  }

  cells > 0
}

// Says that open ground leads from a harvester to crop that's on nobody's route.
fn can_reach_free_crop(farm: Farm, crew: Crew, harvester: Size) -> Bool {
  start = farm.harvesters[harvester]
  var seen = Set<Cell>(), pending: List<Cell> = [start.cell]
  for other, pose in farm.harvesters {
    if pose.field != start.field { continue }
    for step in route_of(crew, other) {
      if step.crop_kg is not none { seen.add(step.cell) }
    }
  }

  while pending.pop() is some(cell) {
    if not seen.add(cell) { continue }
    match farm.fields[start.field].at(cell) {
      :crop(_) => return true
      :open => pending.extend(Heading.all.map(heading => cell.next(heading)))
      :blocked => {}
    }
  }

  false
}

fn Timekeeper.why_cart_waits(self, farm: Farm, crew: Crew, cart: Size) -> Cause {
  if is_loaded_at_gate(farm, crew, cart) { return :no_truck }
  if @uncollected_kg(farm, farm.carts[cart].field) > 0 { :no_grain } else { :no_work }
}

// Says that a cart is loaded and at a gate, and that no harvester is expecting it. If it isn't
// making a move, it's held.
pub fn is_loaded_at_gate(farm: Farm, crew: Crew, cart: Size) -> Bool {
  place = farm.carts[cart]
  place.cell == farm.fields[place.field].gate
    and farm.grain.carts[cart].kg > 0
    and not is_sent(farm, crew, cart)
}

pub fn is_sent(farm: Farm, crew: Crew, cart: Size) -> Bool {
  any harvester in 0..farm.harvesters.size { cart_sent_to(crew, harvester) == cart }
}

fn Timekeeper.why_truck_waits(self, farm: Farm, crew: Crew, truck: Size) -> Cause {
  load = farm.grain.trucks[truck]
  if farm.trucks[truck] is :gate(field) and @unhauled_kg(farm, crew.roster.under_way, field) > 0 {
    expect load.kg < farm.job.trucks[truck].capacity_kg and may_join(farm, truck, field)
    expect load.kg == 0 or @could_bring_more(farm)
    return :no_grain
  }

  expect load.kg == 0
  :no_work
}

// Says that each grower with grain in a truck has agreed to share with a field's grower.
pub fn may_join(farm: Farm, truck: Size, field: Size) -> Bool {
  may_share(farm, farm.grain.trucks[truck], farm.job.fields[field].grower)
}

// The same, with each grower who has grain in a cart.
pub fn may_load(farm: Farm, truck: Size, cart: Size) -> Bool {
  every owner, kg in farm.grain.carts[cart].kg_by_grower {
    kg == 0 or may_share(farm, farm.grain.trucks[truck], owner)
  }
}

pub fn may_share(farm: Farm, load: Load, newcomer: Size) -> Bool {
  growers = farm.job.growers
  every owner, kg in load.kg_by_grower {
    kg == 0
      or owner == newcomer
      or (growers[owner].shares_with.has(newcomer) and growers[newcomer].shares_with.has(owner))
  }
}

// Says that a cart is ready, and that it's loaded or a harvester is ready too.
pub fn Timekeeper.could_bring_more(self, farm: Farm) -> Bool {
  has_harvester = any index in 0..farm.harvesters.size { @is_ready(farm, :harvester(index)) }
  any cart, load in farm.grain.carts {
    @is_ready(farm, :cart(cart)) and (has_harvester or load.kg > 0)
  }
}

// Returns a field's grain that's standing, or in the tank of a harvester that's ready.
pub fn Timekeeper.uncollected_kg(self, farm: Farm, field: Size) -> Int {
  var kg = @standing_kg[field]
  for harvester, pose in farm.harvesters {
    if pose.field == field and @is_ready(farm, :harvester(harvester)) {
      kg += farm.grain.tanks[harvester].kg
    }
  }

  kg
}

// The same, with what's in the carts that are in it or on the road to it.
pub fn Timekeeper.unhauled_kg(self, farm: Farm, under_way: [Event], field: Size) -> Int {
  var kg = @uncollected_kg(farm, field)
  for cart, load in farm.grain.carts {
    if field_of(cart, farm, under_way) == field and @is_ready(farm, :cart(cart)) { kg += load.kg }
  }

  kg
}

// Returns the field that a cart is in, or on the road to.
fn field_of(cart: Size, farm: Farm, under_way: [Event]) -> Size {
  for event in under_way {
    if event.move is :go_to_field(trip) and trip.machine == :cart(cart) { return trip.field }
  }

  farm.carts[cart].field
}

pub fn Timekeeper.book(edit self, activities: Map<Machine, Activity>, ms: Int) {
  for machine, activity in activities {
    edit sheet = @sheets.get(machine) else panic("no such machine")
    match activity {
      :working => sheet.working_ms += ms
      :driving => sheet.driving_ms += ms
      :idle(cause) => sheet.idle_ms[Int(cause)] += ms
    }
  }
}

// Notes a move that has ended, before the farm has been told.
pub fn Timekeeper.note_end(edit self, move: Move, farm: Farm) {
  (first, second) = move.machines()
  @busy.retain((machine, _) => machine != first and machine != second)
  if crop_cut_by(move, farm) is some((field, kg)) {
    @standing_cells[field] -= 1
    @standing_kg[field] -= kg
  }
}

pub fn Timekeeper.expect_sheets(self, outcome: Outcome) {
  for machine, sheet in @sheets {
    expect sheet == match machine {
      :harvester(index) => outcome.harvesters[index]
      :cart(index) => outcome.carts[index]
      :truck(index) => outcome.trucks[index]
    }
  }
}

// Keeps a second set of time sheets, by the words in NOTES.md and on `Cause`. It works out what
// each machine is doing from the farm, the moves and the harvesters' routes, and never asks the
// roster.

import /src/crew { Crew, cart_sent_to, route_of }
import /src/farm { Farm }
import /src/grid { Cell, Heading }
import /src/job { Job }
import /src/moves { Machine, Move }
import /src/outcome { Outcome }
import /src/roster { Activity, Cause, TimeSheet }
import ./survey { Survey, Tally, crop_cut_by, is_loaded_at_gate, may_join }

pub type Timekeeper {
  sheets: Map<Machine, TimeSheet>,
  // What each machine that's making a move is doing, as it was judged when the move began.
  busy: Map<Machine, Activity> = Map(),
}

pub fn Timekeeper.new(job: Job) -> Timekeeper {
  var sheets = Map<Machine, TimeSheet>()
  for index in 0..job.harvesters.size { sheets[:harvester(index)] = TimeSheet {} }
  for index in 0..job.carts.size { sheets[:cart(index)] = TimeSheet {} }
  for index in 0..job.trucks.size { sheets[:truck(index)] = TimeSheet {} }
  Timekeeper { sheets }
}

// Returns what every machine is doing, once each has been given a move or left to wait.
pub fn Timekeeper.look(
  edit self,
  farm: Farm,
  crew: Crew,
  survey: Survey,
  fields: [Tally],
) -> Map<Machine, Activity> {
  for event in crew.roster.under_way {
    (first, second) = event.move.machines()
    if @busy.has(first) { continue }
    @busy[first] = activity_in(event.move, farm, crew)
    if second is some(taker) { @busy[taker] = :working }
  }

  var activities = copy @busy
  for machine, _ in @sheets {
    if @busy.has(machine) { continue }
    activities[machine] = :idle(match machine {
      _ if not survey.is_ready(farm, machine) => :not_ready
      :harvester(index) => why_harvester_waits(farm, crew, survey, index, fields)
      :cart(index) => why_cart_waits(farm, crew, survey, index)
      :truck(index) => why_truck_waits(farm, crew, survey, index)
    })
  }

  activities
}

fn activity_in(move: Move, farm: Farm, crew: Crew) -> Activity {
  match move {
    :turn(turn) => {
      is_onward = route_of(crew, turn.harvester).first()?.heading == turn.heading
      if is_onward { :driving } else { :idle(:spout_blocked) }
    }
    :advance(_) | :unload_moving(_) => if crop_cut_by(move, farm) is none {
      :driving
    } else {
      :working
    }
    :unload_standing(unload) => :idle(
      if is_spout_blocked(farm, crew, unload.harvester) { :spout_blocked } else { :unloading }
    )
    :drive(_) | :go_to_field(_) | :go_to_store(_) => :driving
    :load_truck(_) | :tip(_) => :working
  }
}

// Says that a harvester has further to go, but that no cart could take the next step beside it.
fn is_spout_blocked(farm: Farm, crew: Crew, harvester: Size) -> Bool {
  pose = farm.harvesters[harvester]
  step = route_of(crew, harvester).first() else return false
  step.heading != pose.heading
    or not farm.fields[pose.field].is_open(farm.under_spout(harvester).cell.next(pose.heading))
}

fn why_harvester_waits(
  farm: Farm,
  crew: Crew,
  survey: Survey,
  harvester: Size,
  fields: [Tally],
) -> Cause {
  field = farm.harvesters[harvester].field
  tank_kg = farm.grain.tanks[harvester].kg
  if route_of(crew, harvester).first() is some(step) {
    // With somewhere to go, it only stops for a full tank.
    expect tank_kg + step.kg() > farm.job.harvesters[harvester].tank_kg
  } else if survey.has_free_crop(farm, crew, field) {
    expect not can_reach_free_crop(farm, crew, harvester)
    return :no_way_in
  } else if tank_kg == 0 {
    for other in 0..farm.fields.size { expect not survey.has_free_crop(farm, crew, other) }
    return :no_work
  }

  if cart_sent_to(crew, harvester) is none {
    blame(fields[field], fields)
  } else {
    :cart_on_its_way
  }
}

// A harvester that no cart is coming to waits for a truck just when the carts that it depends on
// do. Those are its own field's, or all of them if that has none.
fn blame(own: Tally, fields: [Tally]) -> Cause {
  held_kg = if own.carts > 0 { own.held_kg } else { fields.sum(field => field.held_kg) }
  if held_kg > 0 { :no_truck } else { :no_cart }
}

// Says that open ground leads from a harvester to crop that's on nobody's route.
fn can_reach_free_crop(farm: Farm, crew: Crew, harvester: Size) -> Bool {
  start = farm.harvesters[harvester]
  var seen = Set<Cell>(), pending: List<Cell> = [start.cell]
  for other, pose in farm.harvesters {
    if pose.field != start.field { continue }
    for step in route_of(crew, other) {
      if step.crop_kg is not none { seen.add(step.cell) }
    }
  }

  while pending.pop() is some(cell) {
    if not seen.add(cell) { continue }
    match farm.fields[start.field].at(cell) {
      :crop(_) => return true
      :open => pending.extend(Heading.all.map(heading => cell.next(heading)))
      :blocked => {}
    }
  }

  false
}

fn why_cart_waits(farm: Farm, crew: Crew, survey: Survey, cart: Size) -> Cause {
  if is_loaded_at_gate(farm, crew, cart) { return :no_truck }
  if survey.uncollected_kg(farm, farm.carts[cart].field) > 0 { :no_grain } else { :no_work }
}

fn why_truck_waits(farm: Farm, crew: Crew, survey: Survey, truck: Size) -> Cause {
  load = farm.grain.trucks[truck]
  if farm.trucks[truck] is :gate(field)
      and survey.unhauled_kg(farm, crew.roster.under_way, field) > 0 {
    expect load.kg < farm.job.trucks[truck].capacity_kg and may_join(farm, truck, field)
    expect load.kg == 0 or survey.could_bring_more(farm)
    return :no_grain
  }

  expect load.kg == 0
  :no_work
}

pub fn Timekeeper.book(edit self, activities: Map<Machine, Activity>, ms: Int) {
  for machine, activity in activities {
    edit sheet = @sheets.get(machine) else panic("no such machine")
    match activity {
      :working => sheet.working_ms += ms
      :driving => sheet.driving_ms += ms
      :idle(cause) => sheet.idle_ms[Int(cause)] += ms
    }
  }
}

pub fn Timekeeper.note_end(edit self, move: Move) {
  (first, second) = move.machines()
  @busy.retain((machine, _) => machine != first and machine != second)
}

pub fn Timekeeper.expect_sheets(self, outcome: Outcome) {
  for machine, sheet in @sheets {
    expect sheet == match machine {
      :harvester(index) => outcome.harvesters[index]
      :cart(index) => outcome.carts[index]
      :truck(index) => outcome.trucks[index]
    }
  }
}

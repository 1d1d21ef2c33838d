// Replays a plan's moves against the rules in NOTES.md. It calls none of the library's logic, and
// unlike the farm, it also judges the times.

import /combines
import /src/grid { Cell, Heading }
import /src/job { CartStart, HarvesterStart, Job, Kg, TruckStart }
import /src/moves { Event, Machine }
import /src/outcome { Account, Outcome }
import /src/roster { Cause, TimeSheet }

const the_store = -1

type Body {
  field: Int = 0,
  cell: Cell,
  heading: Heading = :east,
  capacity_kg: Int,
  kg_by_grower: List<Int>,
  ready_in_s: Int = 0,
  // The seconds of a truck's next tip that were done before the start.
  tip_done_s: Int = 0,
  free_ms: Int = 0,
  busy_ms: Int = 0,
}

pub type Referee {
  job: Job,
  bodies: Map<Machine, Body>,
  cut_at_ms: Map<(Int, Cell), Int> = Map(),
  stored_kg: List<Int>,
  last_end_ms: Int = 0,
}

pub fn Referee.new(job: Job) -> Referee {
  nothing = List.filled(job.growers.size, 0)
  body = Body { cell: job.fields[0].gate, capacity_kg: 0, kg_by_grower: nothing }
  var bodies = Map<Machine, Body>()
  for i, one in job.harvesters {
    var tank = Body { ..body, capacity_kg: one.tank_kg }
    if one.start is some(start) {
      (tank.field, tank.cell, tank.heading) = (start.field, start.cell, start.heading)
      tank.ready_in_s = start.ready_in_s
      tank.kg_by_grower[job.fields[start.field].grower] = start.kg
    }

    bodies[:harvester(i)] = tank
  }

  for i, one in job.carts {
    var cart = Body { ..body, capacity_kg: one.capacity_kg }
    if one.start is some(start) {
      (cart.field, cart.cell, cart.ready_in_s) = (start.field, start.cell, start.ready_in_s)
      cart.kg_by_grower[job.fields[start.field].grower] = start.kg
      for grower, kg in start.carried_kg_by_grower { cart.kg_by_grower[grower] += kg }
    }

    bodies[:cart(i)] = cart
  }

  for i, one in job.trucks {
    var truck = Body { ..body, capacity_kg: one.capacity_kg }
    if one.start is some(start) {
      truck.field = if start.place is :gate(field) { field } else { the_store }
      truck.ready_in_s = start.ready_in_s
      for grower, kg in start.kg_by_grower { truck.kg_by_grower[grower] = kg }
      if truck.field == the_store and truck.kg_by_grower.sum() > 0 {
        truck.tip_done_s = start.tip_done_s
      }
    }

    bodies[:truck(i)] = truck
  }

  Referee { job, bodies, stored_kg: nothing }
}

// Plans a job, with a referee watching.
pub fn refereed(job: Job) -> Outcome {
  var referee = Referee.new(job)
  outcome = combines.plan_moves(job, event => referee.watch(event))
  referee.expect_outcome(outcome)
  outcome
}

fn Referee.body(self, machine: Machine) -> edit Body {
  @bodies.get(machine) else panic("no such machine")
}

pub fn Referee.watch(edit self, event: Event) {
  expect 0 <= event.start_ms <= event.end_ms <= @job.rain_in_s * 1000
  expect @last_end_ms <= event.end_ms
  @last_end_ms = event.end_ms
  ms = event.end_ms - event.start_ms

  match event.move {
    :turn(turn) => {
      @occupy(:harvester(turn.harvester), event)
      expect ms == @job.harvesters[turn.harvester].turn_s * 1000
      expect @body(:harvester(turn.harvester)).heading != turn.heading
      @body(:harvester(turn.harvester)).heading = turn.heading
    }
    :advance(advance) => @expect_speed(@advance(advance.harvester, advance.to, event), ms)
    :drive(drive) => @expect_speed(@drive(drive.cart, drive.to, event), ms)
    :unload_moving(unload) => {
      @expect_alongside(unload.harvester, unload.cart)
      harvester_speed = @advance(unload.harvester, unload.to, event)
      cart_speed = @drive(unload.cart, unload.cart_to, event)
      @expect_speed(min(harvester_speed, cart_speed), ms)
      @unload(unload.harvester, unload.cart, unload.kg, ms)

      // The spout runs all the way, unless the tank is emptied or the cart filled.
      (tank, cart) = (@body(:harvester(unload.harvester)), @body(:cart(unload.cart)))
      expect (unload.kg + 1) * 1000 > @job.harvesters[unload.harvester].unload_kg_per_s * ms
        or tank.kg_by_grower.sum() == 0
        or cart.kg_by_grower.sum() == cart.capacity_kg
    }
    :unload_standing(unload) => {
      @occupy(:harvester(unload.harvester), event)
      @occupy(:cart(unload.cart), event)
      expect_just_enough(ms, unload.kg * 1000, @job.harvesters[unload.harvester].unload_kg_per_s)
      @unload(unload.harvester, unload.cart, unload.kg, ms)
    }
    :load_truck(loading) => {
      @occupy(:cart(loading.cart), event)
      @occupy(:truck(loading.truck), event)
      cart = @body(:cart(loading.cart))
      expect cart.cell == @job.fields[cart.field].gate
        and @body(:truck(loading.truck)).field == cart.field
      expect_just_enough(ms, loading.kg * 1000, @job.carts[loading.cart].unload_kg_per_s)
      @pour(:cart(loading.cart), :truck(loading.truck), loading.kg)
    }
    :go_to_field(trip) => @travel(trip.machine, trip.field, event)
    :go_to_store(truck) => @travel(:truck(truck), the_store, event)
    :tip(truck) => {
      @occupy(:truck(truck), event)
      done_s = replace(edit @body(:truck(truck)).tip_done_s, 0)
      expect @body(:truck(truck)).field == the_store
      expect done_s * 1000 + ms == @job.trucks[truck].tip_s * 1000
      for grower in 0..@job.growers.size {
        kg = replace(edit @body(:truck(truck)).kg_by_grower[grower], 0)
        @stored_kg[grower] += kg
      }
    }
  }
}

fn Referee.occupy(edit self, machine: Machine, event: Event) {
  edit body = @body(machine)
  expect body.free_ms <= event.start_ms and body.ready_in_s <= event.start_ms / 1000
  body.free_ms = event.end_ms
  body.busy_ms += event.end_ms - event.start_ms
}

// Returns the crop that stands in a cell at a time, or none if it's open. It can't be blocked.
fn Referee.crop_at(self, index: Int, cell: Cell, at_ms: Int) -> Int? {
  field = @job.fields[index]
  expect 0 <= cell.row < field.rows and 0 <= cell.column < field.columns
  ground = field.ground[cell.row * field.columns + cell.column]
  expect ground is not :blocked
  if @cut_at_ms.get((index, cell)) is some(cut_ms) and cut_ms <= at_ms { return none }
  if ground is :crop(kg) { kg } else { none }
}

// Returns the rows and columns that a heading goes by.
table vector(heading: Heading) -> (Int, Int) {
  :north => (-1, 0)
  :east  => (0, 1)
  :south => (1, 0)
  :west  => (0, -1)
}

fn offset(from: Cell, to: Cell) -> (Int, Int) { (to.row - from.row, to.column - from.column) }

// Checks that there's something to do, that `ms` is long enough for it, and that no less would be.
fn expect_just_enough(ms: Int, amount: Int, per_ms: Int) {
  expect amount > 0 and per_ms * (ms - 1) < amount <= per_ms * ms
}

fn Referee.expect_speed(self, m_per_h: Int, ms: Int) {
  expect_just_enough(ms, @job.strip_cm * 3_600_000, m_per_h * 100)
}

// Returns the speed that the harvester can do on that ground.
fn Referee.advance(edit self, harvester: Size, to: Cell, event: Event) -> Int {
  @occupy(:harvester(harvester), event)
  body = @body(:harvester(harvester))
  machine = @job.harvesters[harvester]
  expect offset(body.cell, to) == vector(body.heading)
  @body(:harvester(harvester)).cell = to

  kg = @crop_at(body.field, to, event.start_ms) else return machine.driving_m_per_h
  expect not @cut_at_ms.has((body.field, to))
  @cut_at_ms[(body.field, to)] = event.end_ms
  @fill(:harvester(harvester), @job.fields[body.field].grower, kg)
  machine.cutting_m_per_h
}

// Returns the speed that the cart can do.
fn Referee.drive(edit self, cart: Size, to: Cell, event: Event) -> Int {
  @occupy(:cart(cart), event)
  body = @body(:cart(cart))
  (rows, columns) = offset(body.cell, to)
  expect rows.abs() + columns.abs() == 1
  expect @crop_at(body.field, to, event.start_ms) is none
  @body(:cart(cart)).cell = to
  @job.carts[cart].driving_m_per_h
}

fn Referee.expect_alongside(self, harvester: Size, cart: Size) {
  (driver, follower) = (@body(:harvester(harvester)), @body(:cart(cart)))
  (rows, columns) = vector(driver.heading)
  spout = if @job.harvesters[harvester].spout is :left {
    (-columns, rows)
  } else {
    (columns, -rows)
  }

  expect driver.field == follower.field and offset(driver.cell, follower.cell) == spout
}

fn Referee.unload(edit self, harvester: Size, cart: Size, kg: Int, ms: Int) {
  @expect_alongside(harvester, cart)
  expect kg * 1000 <= @job.harvesters[harvester].unload_kg_per_s * ms
  @pour(:harvester(harvester), :cart(cart), kg)
}

fn Referee.pour(edit self, from: Machine, to: Machine, kg: Int) {
  held = copy @body(from).kg_by_grower
  expect 0 <= kg <= held.sum()

  // Each grower's grain goes in proportion, with the running total rounded down.
  var poured_kg = 0
  for grower, held_kg in held {
    if held_kg == 0 { continue }
    share_kg = kg * held[..=grower].sum() / held.sum() - poured_kg
    poured_kg += share_kg
    @body(from).kg_by_grower[grower] -= share_kg
    @fill(to, grower, share_kg)
  }
}

fn Referee.fill(edit self, machine: Machine, grower: Size, kg: Int) {
  @body(machine).kg_by_grower[grower] += kg
  load = @body(machine).kg_by_grower
  expect load.sum() <= @body(machine).capacity_kg
  for a, a_kg in load {
    for b, b_kg in load {
      if a != b and a_kg > 0 and b_kg > 0 { expect @job.growers[a].shares_with.has(b) }
    }
  }
}

fn Referee.travel(edit self, machine: Machine, to: Int, event: Event) {
  @occupy(machine, event)
  body = @body(machine)
  (low, high) = (min(body.field, to), max(body.field, to))
  var road_s = 0
  if low == the_store {
    road_s = @job.fields[high].to_store_s
  } else {
    for index in low + 1..high + 1 { road_s += @job.fields[index].from_previous_s }
  }

  expect event.end_ms - event.start_ms == road_s * 1000
  if machine is not :truck(_) {
    most_kg = if machine is :cart(cart) { @job.carts[cart].carry_on_kg } else { 0 }
    expect body.cell == @job.fields[body.field].gate and body.kg_by_grower.sum() <= most_kg
  }

  cell = if to == the_store { body.cell } else { @job.fields[to].gate }
  @bodies[machine] = Body { ..body, field: to, cell, heading: :east }
}

// Checks that an outcome says what the moves came to.
pub fn Referee.expect_outcome(self, outcome: Outcome) {
  for grower in 0..@job.growers.size { expect outcome.growers[grower] == @account(grower) }

  expect outcome.fields.size == @job.fields.size
  var standing_cells = 0
  for index, field in outcome.fields {
    cut_times = @cut_at_ms.filter_map(((within, _), ms) => if within == index { ms } else { none })
    standing = @job.fields[index].ground.count(ground => ground is :crop(_)) - cut_times.size
    @expect_acres(field.acres_cut, cut_times.size)
    @expect_acres(field.acres_standing, standing)
    expect field.cut_by_ms == if standing == 0 { some(cut_times.max() else 0) } else { none }
    standing_cells += standing
  }

  @expect_acres(outcome.acres_cut, @cut_at_ms.size)
  @expect_acres(outcome.acres_standing, standing_cells)
  if outcome.cut_by_ms is some(ms) { expect ms == (@cut_at_ms.values().max() else 0) }
  expect (outcome.cut_by_ms is none) == (outcome.acres_standing > 0.0)

  is_all_stored = standing_cells == 0 and @bodies.all((_, body) => body.kg_by_grower.sum() == 0)
  expect outcome.ended_ms == if is_all_stored { @last_end_ms } else { @job.rain_in_s * 1000 }
  for machine, body in @bodies {
    sheet = match machine {
      :harvester(index) => outcome.harvesters[index]
      :cart(index) => outcome.carts[index]
      :truck(index) => outcome.trucks[index]
    }

    expect sheet.working_ms + sheet.driving_ms + sheet.idle_ms.sum() == outcome.ended_ms
    was_ready = body.ready_in_s <= outcome.ended_ms / 1000
    expect sheet.idle_ms[Int(Cause.not_ready)]
      == if was_ready { body.ready_in_s * 1000 } else { outcome.ended_ms }

    // Only a finished move, or the one that the end cut short, can count as anything but idle.
    expect sheet.working_ms + sheet.driving_ms <= body.busy_ms + outcome.ended_ms - body.free_ms
  }

  var all = TimeSheet {}
  for sheet in outcome.harvesters {
    all.working_ms += sheet.working_ms
    all.driving_ms += sheet.driving_ms
    for cause, ms in sheet.idle_ms { all.idle_ms[cause] += ms }
  }

  expect outcome.all_harvesters == all
}

// Returns the job that's left after the moves that it has seen, if that's to begin at `time_s`.
// `under_way` has the moves that have begun by then, and not ended.
pub fn Referee.job_left(self, time_s: Int, under_way: [Event]) -> Job {
  var job = Job { ..@job, rain_in_s: @job.rain_in_s - time_s }
  for (index, cell), _ in @cut_at_ms {
    edit field = job.fields[index]
    field.ground[cell.row * field.columns + cell.column] = :open
  }

  for machine, body in @bodies {
    (field, cell, kg) = (body.field, body.cell, body.kg_by_grower.sum())
    ready_in_s = max(time_s, max(body.ready_in_s, (body.free_ms + 999) / 1000)) - time_s
    match machine {
      :harvester(index) => job.harvesters[index].start = HarvesterStart {
        field,
        cell,
        heading: body.heading,
        kg,
        ready_in_s,
      }
      :cart(index) => {
        owner = job.fields[field].grower
        var start = CartStart { field, cell, kg: body.kg_by_grower[owner], ready_in_s }
        if start.kg < kg {
          start.carried_kg_by_grower = body.kg_by_grower.map(part_kg => Kg(part_kg))
          start.carried_kg_by_grower[owner] = 0
        }

        job.carts[index].start = start
      }
      :truck(index) => job.trucks[index].start = TruckStart {
        place: if field == the_store { :store } else { :gate(field) },
        kg_by_grower: body.kg_by_grower.map(part_kg => Kg(part_kg)),
        ready_in_s,
        tip_done_s: match under_way.first_where(event => event.move == :tip(index)) {
          some(tip) => body.tip_done_s + (time_s * 1000 - tip.start_ms) / 1000
          none if body.ready_in_s > time_s => @job.truck_start(@job.trucks[index]).tip_done_s
          none => 0
        },
      }
    }
  }

  job
}

fn Referee.expect_acres(self, acres: F64, cells: Int) {
  exact = F64(cells) * (F64(@job.strip_cm) / 100.0).powi(2) / 4046.8564224
  expect (acres - exact).abs() < 1e-9
}

fn Referee.account(self, grower: Size) -> Account {
  var account = Account {
    standing_kg: 0,
    in_tanks_kg: 0,
    in_carts_kg: 0,
    in_trucks_kg: 0,
    stored_kg: @stored_kg[grower],
  }

  for index, field in @job.fields {
    for position, ground in field.ground {
      cell = Cell { row: position / field.columns, column: position % field.columns }
      if field.grower == grower and ground is :crop(kg) and not @cut_at_ms.has((index, cell)) {
        account.standing_kg += kg
      }
    }
  }

  for machine, body in @bodies {
    match machine {
      :harvester(_) => account.in_tanks_kg += body.kg_by_grower[grower]
      :cart(_) => account.in_carts_kg += body.kg_by_grower[grower]
      :truck(_) => account.in_trucks_kg += body.kg_by_grower[grower]
    }
  }

  account
}

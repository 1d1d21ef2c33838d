// Decides what each machine does next. It only reads the farm, which judges each move as it ends.

part harvesting, unloading, carting, trucking, roads

import ./farm { Farm }
import ./forecast { Forecast, Stage }
import ./grid { Cell, Heading }
import ./job { Field, Job }
import ./meetings { Offer, Request, worth_a_trip_kg }
import ./moves {
  Advance, Drive, Event, Machine, Move, MovingUnload, RoadTrip, StandingUnload, TruckLoading, Turn,
}
import ./paths { Openings }
import ./roster { Cause, Roster }
import ./strips { Gait, Seeker, Shares, Step }

// What's left to do in one field.
pub type FieldWork {
  shares: Shares,
  pub readonly standing_cells: Int,
  // When its last crop was cut.
  pub readonly cut_by_ms: Int?,
  // The grain that hasn't reached a cart yet, and that hasn't reached a truck, including the crop.
  // They leave out the loads of machines that aren't ready.
  to_collect_kg: Int,
  to_haul_kg: Int,
  // Whether a harvester has started in it or set out for it. From then on it has one, until its
  // last grain is in a cart.
  is_begun: Bool = false,
  // The carts that are ready, and in it or on the road to it.
  cart_count: Int = 0,
  // Whether a cart has ever carried grain into it. Until then, all of its grain is its grower's.
  has_carried_grain: Bool = false,
}

fn FieldWork.needs_cart(self) -> Bool { @is_begun and @to_collect_kg > 0 }
fn FieldWork.needs_truck(self) -> Bool { @needs_cart() or @to_haul_kg > @to_collect_kg }

fn FieldWork.new(field: Field) -> FieldWork {
  standing_cells = field.crop_cells()
  kg = field.crop_kg()
  FieldWork {
    shares: Shares.new(field),
    standing_cells,
    cut_by_ms: if standing_cells == 0 { 0 } else { none },
    to_collect_kg: kg,
    to_haul_kg: kg,
  }
}

pub type Crew {
  pub readonly roster: Roster,
  pub readonly fields: List<FieldWork>,
  pub readonly calls: List<Call> = [],
  harvesters: List<HarvesterWork>,
  carts: List<CartWork>,
  trucks: List<TruckWork>,
  // The fields that need a truck, in the job's order. They include all that need a cart.
  active_fields: List<Size> = [],
  // The furthest field that has been begun.
  lead_field: Size = 0,
}

pub fn Crew.new(job: Job) -> Crew {
  Crew {
    roster: Roster.new(job),
    fields: job.fields.map(FieldWork.new),
    harvesters: List.filled_by(job.harvesters.size, index => HarvesterWork {
      gait: Gait.of(job, index),
    }),
    carts: job.carts.map(cart => CartWork { step_ms: job.step_ms(cart.driving_m_per_h) }),
    trucks: job.trucks.map(truck => TruckWork { tip_done_s: job.truck_start(truck).saved_s() }),
  }
}

// Begins to count a machine that has become ready, and its load as work that's left to do.
fn Crew.take_on(edit self, job: Job, machine: Machine) {
  match machine {
    :harvester(harvester) => {
      start = job.harvester_start(job.harvesters[harvester])
      @fields[start.field].to_collect_kg += start.kg
      @fields[start.field].to_haul_kg += start.kg
      @begin_field(start.field)
    }
    :cart(cart) => {
      start = job.cart_start(job.carts[cart])
      @fields[start.field].to_haul_kg += start.total_kg()
      @fields[start.field].cart_count += 1
      if start.total_kg() > start.kg { @fields[start.field].has_carried_grain = true }
      @review_field(start.field)
    }
    :truck(truck) => if job.truck_start(job.trucks[truck]).place is :gate(field) {
      @trucks[truck].field = field
    }
  }
}

// Gives each free machine a move, or else a reason to wait.
pub fn Crew.dispatch(edit self, farm: Farm) {
  claim @roster.now_ms == old @roster.now_ms

  while @roster.admit() is some(machine) { @take_on(farm.job, machine) }

  // One machine's choice can free or call another, so this goes round until nothing more changes.
  loop {
    before = (@roster.under_way.size, @calls.size)
    for harvester in 0..@harvesters.size {
      if not @roster.is_busy(:harvester(harvester)) { @steer_harvester(farm, harvester) }
    }

    for cart in 0..@carts.size { @load_truck(farm, cart) }
    @send_carts(farm)
    for cart in 0..@carts.size {
      if not @roster.is_busy(:cart(cart)) { @steer_cart(farm, cart) }
    }

    for truck in 0..@trucks.size {
      if not @roster.is_busy(:truck(truck)) { @steer_truck(farm, truck) }
    }

    if (@roster.under_way.size, @calls.size) == before and not @has_outdated_wait(farm) { break }
  }

  // Which carts are held is only known once every machine has chosen.
  for harvester, pose in farm.harvesters {
    if @roster.activity(:harvester(harvester)) == :idle(:no_cart) {
      @roster.wait(:harvester(harvester), @why_no_cart(farm, pose.field))
    }
  }
}

// Says that a harvester is waiting for a way to free crop that has since been taken. A full
// harvester can take the last strip without beginning a move.
fn Crew.has_outdated_wait(self, farm: Farm) -> Bool {
  any harvester, pose in farm.harvesters {
    @roster.activity(:harvester(harvester)) == :idle(:no_way_in) and not @has_free_crop(pose.field)
  }
}

// Runs the clock until a move ends, a machine is ready or the rain comes, and returns the moves
// that ended.
pub fn Crew.run_clock(edit self, farm: Farm) -> List<Event> {
  claim old @roster.now_ms <= @roster.now_ms <= farm.job.rain_in_s * 1000
  claim every event in result { event.end_ms == @roster.now_ms }

  ended = @roster.run_clock(farm.job.rain_in_s * 1000)
  for event in ended { @note(farm, event.move) }
  ended
}

// Takes a move that has ended off the lists of what's left to do.
fn Crew.note(edit self, farm: Farm, move: Move) {
  match move {
    :advance(advance) => @note_step(farm, advance.harvester)
    :unload_moving(unload) => {
      @note_step(farm, unload.harvester)
      @fields[farm.carts[unload.cart].field].to_collect_kg -= unload.kg
    }
    :unload_standing(unload) => @fields[farm.carts[unload.cart].field].to_collect_kg -= unload.kg
    :load_truck(loading) => {
      field = farm.carts[loading.cart].field
      @fields[field].to_haul_kg -= loading.kg
      @review_field(field)
    }
    :turn(_) | :drive(_) | :go_to_field(_) | :go_to_store(_) | :tip(_) => {}
  }
}

fn transfer_ms(kg: Int, kg_per_s: Int) -> Int { (kg * 1000).ceil_div(kg_per_s) }

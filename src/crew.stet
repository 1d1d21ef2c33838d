// Decides what each machine does next. It only reads the farm, which judges each move as it ends.

part harvesting, unloading, carting, trucking, truck_routes, roads

import ./farm { Farm }
import ./forecast { Forecast, Stage }
import ./grid { Cell, Heading }
import ./job { Field, Job }
import ./meetings { Offer, Request, worth_a_trip_kg }
import ./moves {
  Advance, Drive, Event, Machine, Move, MovingUnload, RoadTrip, StandingUnload, TruckLoading, Turn,
}
import ./paths { Openings }
import ./roster { Cause, Roster }
import ./strips { Gait, Seeker, Shares, Step }
import ./workload { Workload }

// What's left to cut in one field.
pub type FieldWork {
  shares: Shares,
  pub readonly standing_cells: Int,
  // When its last crop was cut.
  pub readonly cut_by_ms: Int?,
}

fn FieldWork.new(field: Field) -> FieldWork {
  standing_cells = field.crop_cells()
  FieldWork {
    shares: Shares.new(field),
    standing_cells,
    cut_by_ms: if standing_cells == 0 { 0 } else { none },
  }
}

pub type Crew {
  pub readonly roster: Roster,
  pub readonly fields: List<FieldWork>,
  pub readonly calls: List<Call> = [],
  harvesters: List<HarvesterWork>,
  carts: List<CartWork>,
  trucks: List<TruckWork>,
  workload: Workload,
}

pub fn Crew.new(job: Job) -> Crew {
  Crew {
    roster: Roster.new(job),
    fields: job.fields.map(FieldWork.new),
    harvesters: List.filled_by(job.harvesters.size, index => HarvesterWork {
      gait: Gait.of(job, index),
    }),
    carts: job.carts.map(cart => CartWork { step_ms: job.step_ms(cart.driving_m_per_h) }),
    trucks: job.trucks.map(truck => TruckWork {
      tip_done_s: job.truck_start(truck).tip_time_saved_s(),
    }),
    workload: Workload.new(job.fields),
  }
}

// Begins to count a machine that has become ready, and its load as work that's left to do.
fn Crew.take_on(edit self, farm: Farm, machine: Machine) {
  match machine {
    :harvester(harvester) =>
      @workload.add_harvester(farm.harvesters[harvester].field, farm.grain.tanks[harvester])
    :cart(cart) => @workload.add_cart(farm.carts[cart].field, farm.grain.carts[cart])
    :truck(truck) => if farm.trucks[truck] is :gate(field) { @assign_truck(truck, field) }
  }
}

// Gives each free machine a move, or else a reason to wait.
pub fn Crew.dispatch(edit self, farm: Farm) {
  claim @roster.now_ms == old @roster.now_ms

  while @roster.admit() is some(machine) { @take_on(farm, machine) }

  // One machine's choice can free or call another, so this goes round until nothing more changes.
  loop {
    before = (@roster.under_way.size, @calls.size)
    for harvester in 0..@harvesters.size {
      if not @roster.is_busy(:harvester(harvester)) { @steer_harvester(farm, harvester) }
    }

    for cart in 0..@carts.size { @load_truck(farm, cart) }
    @send_carts(farm)
    for cart in 0..@carts.size {
      if not @roster.is_busy(:cart(cart)) { @steer_cart(farm, cart) }
    }

    for truck in 0..@trucks.size {
      if not @roster.is_busy(:truck(truck)) { @steer_truck(farm, truck) }
    }

    if (@roster.under_way.size, @calls.size) == before and not @has_outdated_wait(farm) { break }
  }

  // Which carts are held is only known once every machine has chosen.
  for harvester, pose in farm.harvesters {
    if @roster.activity(:harvester(harvester)) == :idle(:no_cart) {
      @roster.wait(:harvester(harvester), @why_no_cart(farm, pose.field))
    }
  }
}

// Says that a harvester is waiting for a way to free crop that has since been taken. A full
// harvester can take the last strip without beginning a move.
fn Crew.has_outdated_wait(self, farm: Farm) -> Bool {
  any harvester, pose in farm.harvesters {
    @roster.activity(:harvester(harvester)) == :idle(:no_way_in) and not @has_free_crop(pose.field)
  }
}

// Runs the clock until a move ends, a machine is ready or the rain comes, and returns the moves
// that ended.
pub fn Crew.run_clock(edit self, farm: Farm) -> List<Event> {
  claim old @roster.now_ms <= @roster.now_ms <= farm.job.rain_in_s * 1000
  claim every event in result { event.end_ms == @roster.now_ms }

  ended = @roster.run_clock(farm.job.rain_in_s * 1000)
  for event in ended { @cross_off(farm, event.move) }
  ended
}

// Takes a move that has ended off the lists of what's left to do.
fn Crew.cross_off(edit self, farm: Farm, move: Move) {
  match move {
    :advance(advance) => @cross_off_step(farm, advance.harvester)
    :unload_moving(unload) => {
      @cross_off_step(farm, unload.harvester)
      @workload.tank_to_cart(farm.carts[unload.cart].field, unload.kg)
    }
    :unload_standing(unload) => @workload.tank_to_cart(farm.carts[unload.cart].field, unload.kg)
    :load_truck(loading) => @workload.cart_to_truck(farm.carts[loading.cart].field, loading.kg)
    :turn(_) | :drive(_) | :go_to_field(_) | :go_to_store(_) | :tip(_) => {}
  }
}

fn transfer_ms(kg: Int, kg_per_s: Int) -> Int { (kg * 1000).ceil_div(kg_per_s) }

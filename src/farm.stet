// The crop, the machines and the grain at one moment. The only way to change them is `apply`, which
// refuses a move that breaks a rule, so the code that chooses the moves needn't be trusted.

import ./grain { Ledger, limits_of }
import ./grid { Cell, Heading, Side }
import ./job { Field, Ground, Job, Kg, TruckPlace }
import ./moves { Move, MovingUnload, RoadTrip, StandingUnload, TruckLoading }
import ./replay { Scene, advanced, after, opening }
import ./rules { has_fair_loads, is_alongside, is_fair_drive, is_fair_move }

pub data Place { field: Size, cell: Cell }
pub data Pose { field: Size, cell: Cell, heading: Heading }

pub type Breach =
  | not_next_cell
  | no_way
  | not_alongside
  | not_at_gate
  | not_at_store
  | over_carry_on

pub type Farm {
  pub readonly job: Job,
  // The job's fields as they are now, with open ground where the crop has been cut.
  pub readonly fields: List<Field>,
  pub readonly harvesters: List<Pose>,
  pub readonly carts: List<Place>,
  pub readonly trucks: List<TruckPlace>,
  pub readonly grain: Ledger,
}
  claim every method { @job == old @job }
  claim @grain.growers == @job.growers and @fields.size == @job.fields.size
  // **No overflow.** Each load's limit is the one that the job gives.
  claim @grain.limits() == limits_of(@job)
  // **No trampling.** Every cart is on open ground.
  claim every cart in @carts {
    cart.field < @fields.size and @fields[cart.field].is_open(cart.cell)
  }
  // **Every kilogram** of a grower's that isn't standing is in the ledger under their name.
  claim every grower in 0..@grain.cut_kg.size {
    grain_kg(@job, grower) == crop_kg(@fields, grower) + @grain.cut_kg[grower]
  }

// Returns all of a grower's grain in a job, whether it's standing or aboard at the start.
pub spec fn grain_kg(job: Job, grower: Int) -> Int {
  aboard = replay.first_stock(job)
  crop_kg(job.fields, grower)
    + aboard.tanks.sum(load => load.get(grower) else 0)
    + aboard.carts.sum(load => load.get(grower) else 0)
    + aboard.trucks.sum(load => load.get(grower) else 0)
}

pub spec fn crop_kg(fields: [Field], grower: Int) -> Int {
  fields.sum(field => if field.grower == grower { field.ground.sum(kg_on) } else { 0 })
}

spec fn kg_on(ground: Ground) -> Int {
  if ground is :crop(kg) { kg } else { 0 }
}

pub spec fn Farm.scene(self) -> Scene {
  Scene { fields: @fields, harvesters: @harvesters, carts: @carts, grain: @grain.stock() }
}

pub proof fn loads_are_fair(farm: Farm) { claim has_fair_loads(farm.job, farm.scene().grain) }

// The job has to have passed `problems.check`.
pub fn Farm.new(job: Job) -> Farm {
  claim result.job == job and result.scene() == opening(job)

  harvesters = job.harvesters.map(harvester => {
    start = job.harvester_start(harvester)
    Pose { field: start.field, cell: start.cell, heading: start.heading }
  })

  carts = job.carts.map(cart => {
    start = job.cart_start(cart)
    Place { field: start.field, cell: start.cell }
  })

  if not carts.all(cart => job.fields[cart.field].is_open(cart.cell)) {
    panic("a checked job's carts start on open ground")
  }

  Farm {
    job,
    fields: job.fields,
    harvesters,
    carts,
    trucks: job.trucks.map(truck => job.truck_start(truck).place),
    grain: Ledger.new(job),
  }
}

// Returns the place that a harvester's spout is over.
pub fn Farm.under_spout(self, harvester: Size) -> Place {
  pose = @harvesters[harvester]
  Place {
    field: pose.field,
    cell: pose.cell.beside(pose.heading, @job.harvesters[harvester].spout),
  }
}

pub fn Farm.apply(edit self, move: Move) {
  // A move that's let through does just what it says.
  claim if succeeds { @scene() == after((old self).scene(), move) }
  claim if succeeds { is_fair_move(@job, (old self).scene(), move) }

  // **No trampling.** No cart gets past standing crop by skipping a cell.
  claim @carts.size == old @carts.size
  claim every cart in 0..@carts.size {
    is_fair_drive(old @fields, (old @carts)[cart], @carts[cart])
  }

  // **Alongside.** A cart only gains grain, and a tank only loses it, with the cart under the spout
  // both before and after the move.
  claim @grain.carts.size == old @grain.carts.size and @grain.tanks.size == old @grain.tanks.size
  claim every cart in 0..@grain.carts.size {
    if @grain.carts[cart].kg > (old @grain.carts)[cart].kg {
      any harvester in 0..@harvesters.size {
        is_alongside(@job, (old self).scene(), harvester, cart)
          and is_alongside(@job, @scene(), harvester, cart)
      }
    }
  }

  claim every harvester in 0..@grain.tanks.size {
    if @grain.tanks[harvester].kg < (old @grain.tanks)[harvester].kg {
      any cart in 0..@carts.size {
        is_alongside(@job, (old self).scene(), harvester, cart)
          and is_alongside(@job, @scene(), harvester, cart)
      }
    }
  }

  // **Carry-on.** Whatever the move, no cart turns up in another field with more than it may take.
  claim every cart in 0..@carts.size {
    if @carts[cart].field != (old @carts)[cart].field {
      @grain.carts[cart].kg <= @job.carts[cart].carry_on_kg
    }
  }

  match move {
    :turn(turn) => @harvesters[turn.harvester].heading = turn.heading
    :advance(advance) => @advance(advance.harvester, advance.to)
    :drive(drive) => @drive(drive.cart, drive.to)
    :unload_moving(unload) => @unload_moving(unload)
    :unload_standing(unload) => @unload(unload.harvester, unload.cart, unload.kg)
    :load_truck(loading) => @load_truck(loading)
    :go_to_field(trip) => @go_to_field(trip)
    :go_to_store(truck) => @trucks[truck] = :store
    :tip(truck) => @tip(truck)
  }
}

fn Farm.advance(edit self, harvester: Size, to: Cell) {
  claim if succeeds { @scene() == advanced((old self).scene(), harvester, to) }

  pose = @harvesters[harvester]
  if to != pose.cell.next(pose.heading) { fail Breach.not_next_cell }

  match @fields[pose.field].at(to) {
    :blocked => fail Breach.no_way
    :open => {}
    :crop(kg) => {
      @grain.reap(harvester, @fields[pose.field].grower, kg)
      index = @fields[pose.field].index_of(to)
      @fields[pose.field].ground[index] = :open
    }
  }

  @harvesters[harvester].cell = to
}

fn Farm.drive(edit self, cart: Size, to: Cell) {
  place = @carts[cart]
  if place.cell.distance(to) != 1 { fail Breach.not_next_cell }
  if not @fields[place.field].is_open(to) { fail Breach.no_way }
  @carts[cart].cell = to
}

fn Farm.unload(edit self, harvester: Size, cart: Size, kg: Kg) {
  if @carts[cart] != @under_spout(harvester) { fail Breach.not_alongside }
  @grain.tank_to_cart(harvester, cart, @fields[@carts[cart].field].grower, kg)
}

// The cart has to be alongside at both ends of the step.
fn Farm.unload_moving(edit self, unload: MovingUnload) {
  if @carts[unload.cart] != @under_spout(unload.harvester) { fail Breach.not_alongside }
  @drive(unload.cart, unload.cart_to)
  @advance(unload.harvester, unload.to)
  @unload(unload.harvester, unload.cart, unload.kg)
}

fn Farm.load_truck(edit self, loading: TruckLoading) {
  place = @carts[loading.cart]
  if place.cell != @fields[place.field].gate or @trucks[loading.truck] != :gate(place.field) {
    fail Breach.not_at_gate
  }

  @grain.cart_to_truck(loading.cart, loading.truck, loading.kg)
}

fn Farm.go_to_field(edit self, trip: RoadTrip) {
  gate = @fields[trip.field].gate
  if not @fields[trip.field].is_open(gate) { fail Breach.no_way }

  match trip.machine {
    :harvester(harvester) => {
      pose = @harvesters[harvester]
      if pose.cell != @fields[pose.field].gate { fail Breach.not_at_gate }
      @harvesters[harvester] = Pose { field: trip.field, cell: gate, heading: :east }
    }
    :cart(cart) => {
      place = @carts[cart]
      if place.cell != @fields[place.field].gate { fail Breach.not_at_gate }
      if @grain.carts[cart].kg > @job.carts[cart].carry_on_kg { fail Breach.over_carry_on }
      @carts[cart] = Place { field: trip.field, cell: gate }
    }
    :truck(truck) => @trucks[truck] = :gate(trip.field)
  }
}

fn Farm.tip(edit self, truck: Size) {
  if @trucks[truck] != :store { fail Breach.not_at_store }
  @grain.truck_to_store(truck)
}

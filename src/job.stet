// What the planner supplies. The upper limits are far beyond any farm, and only keep the
// arithmetic from overflowing.

import ./grid { Cell, Heading, Side }

pub type Kg = Int where 0 <= it <= 1_000_000_000
pub type CapacityKg = Int where 1 <= it <= 1_000_000_000
pub type KgPerSecond = Int where 1 <= it <= 1_000_000_000
pub type MetersPerHour = Int where 1 <= it <= 1_000_000_000
pub type Seconds = Int where 0 <= it <= 1_000_000_000

// A time that's only compared with others, so it needs no upper limit. The road to a field can take
// longer than any one stretch of it.
pub type LongSeconds = Int where 0 <= it

// A weight that's only compared with others, so it needs no upper limit.
pub type LimitKg = Int where 0 <= it
pub type WidthCm = Int where 1 <= it <= 10_000
pub type CellCount = Int where 1 <= it <= 1_000_000

pub type Ground =
  // A headland, a lane or stubble, which any machine may drive on.
  | open
  // A pond, a wood or someone else's land.
  | blocked
  // Standing crop, with what the cell will yield.
  | crop(Kg)

pub data Field {
  // A position in the job's growers.
  grower: Size,
  rows: CellCount,
  columns: CellCount,
  // The map, a row at a time from the north.
  ground: List<Ground>,
  // The open cell where machines come in, and where trucks are loaded.
  gate: Cell,
  // The road time between the gate and the store, one way.
  to_store_s: Seconds,
  // The road time from the field before this one in the job. The first field's isn't used.
  from_previous_s: Seconds,
} where ground.size == rows * columns, "a field's ground must have rows * columns cells"

pub data Grower {
  // The growers whose grain may share a load with this one's, if they say the same.
  shares_with: List<Size>,
}

// Where a harvester begins, and with how much of that field's grower's grain. Until it's ready it
// does nothing, and the others work as if it and its load weren't there.
pub data HarvesterStart {
  field: Size,
  cell: Cell,
  heading: Heading,
  kg: Kg = 0,
  ready_in_s: LongSeconds = 0,
}

// Where a cart begins, and with how much of that field's grower's grain. Until it's ready it does
// nothing, and the others work as if it and its load weren't there.
pub data CartStart {
  field: Size,
  cell: Cell,
  kg: Kg = 0,
  ready_in_s: LongSeconds = 0,
  // What it has carried in from other growers' fields, on top of `kg`. The list is in the order of
  // the job's growers, and those after its end have nothing aboard.
  carried_kg_by_grower: List<Kg> = [],
}

pub fn CartStart.total_kg(self) -> Int { @kg + @carried_kg_by_grower.sum(kg => Int(kg)) }

pub type TruckPlace = gate(Size) | store

// Where a truck begins, and with whose grain. Until it's ready it does nothing, and the others work
// as if it and its load weren't there.
pub data TruckStart {
  place: TruckPlace,
  // In the order of the job's growers. Those after the end of the list have nothing aboard.
  kg_by_grower: List<Kg> = [],
  ready_in_s: LongSeconds = 0,
  // The whole seconds of its tip that are done, which can't be more than its `tip_s`. If it starts
  // loaded at the store, its first tip is that much shorter. Otherwise this changes nothing.
  tip_done_s: LongSeconds = 0,
}

// Returns the seconds that come off the truck's first tip.
pub fn TruckStart.tip_time_saved_s(self) -> LongSeconds {
  if @place is :store and @kg_by_grower.any(kg => kg > 0) { @tip_done_s } else { 0 }
}

pub data Harvester {
  tank_kg: CapacityKg,
  spout: Side,
  unload_kg_per_s: KgPerSecond,
  cutting_m_per_h: MetersPerHour,
  // Its speed over open ground.
  driving_m_per_h: MetersPerHour,
  // The time for each change of heading.
  turn_s: Seconds,
  start: HarvesterStart? = none,
}

pub data Cart {
  capacity_kg: CapacityKg,
  unload_kg_per_s: KgPerSecond,
  driving_m_per_h: MetersPerHour,
  start: CartStart? = none,
  // The most that it may take on the road, to go on from a finished field without waiting for a
  // truck. It may be more than the cart holds.
  carry_on_kg: LimitKg = 0,
}

pub data Truck {
  capacity_kg: CapacityKg,
  // The time to weigh and empty it at the store.
  tip_s: Seconds,
  start: TruckStart? = none,
}

// A harvest to plan. A machine without a start is ready at once, empty, at the first field's gate.
pub data Job {
  // The width of a strip, which is also the side of a cell.
  strip_cm: WidthCm,
  // The working time that's left before the rain.
  rain_in_s: Seconds,
  growers: List<Grower>,
  // The fields, in the order to harvest them.
  fields: List<Field>,
  harvesters: List<Harvester>,
  carts: List<Cart>,
  trucks: List<Truck>,
}

pub fn Job.with_cart(self, cart: Cart) -> Job {
  claim result.carts == @carts + [cart] and Job { ..result, carts: @carts } == self

  Job { ..self, carts: @carts + [cart] }
}

pub fn Job.with_truck(self, truck: Truck) -> Job {
  claim result.trucks == @trucks + [truck] and Job { ..result, trucks: @trucks } == self

  Job { ..self, trucks: @trucks + [truck] }
}

// The rain only cuts a plan short, so this job's plan is the first part of the whole one.
pub fn Job.until(self, time_s: Seconds) -> Job { Job { ..self, rain_in_s: time_s } }

// These three return where a machine begins, whether or not it was given a start. The default is
// spelled out again only by the claims and the tests, which have to stay apart from this code.
pub fn Job.harvester_start(self, harvester: Harvester) -> HarvesterStart {
  harvester.start else HarvesterStart { field: 0, cell: @fields[0].gate, heading: :east }
}

pub fn Job.cart_start(self, cart: Cart) -> CartStart {
  cart.start else CartStart { field: 0, cell: @fields[0].gate }
}

pub fn Job.truck_start(self, truck: Truck) -> TruckStart {
  truck.start else TruckStart { place: :gate(0) }
}

pub fn Field.has(self, cell: Cell) -> Bool { 0 <= cell.row < @rows and 0 <= cell.column < @columns }

pub fn Field.index_of(self, cell: Cell) -> Int {
  require @has(cell)

  cell.row * @columns + cell.column
}

// Everything beyond the map's edge is blocked.
pub fn Field.at(self, cell: Cell) -> Ground {
  if @has(cell) { @ground[@index_of(cell)] } else { :blocked }
}

pub fn Field.is_open(self, cell: Cell) -> Bool {
  claim result
    == (0 <= cell.column < @columns
      and @ground.get(cell.row * @columns + cell.column) is some(:open))

  @at(cell) is :open
}

pub fn Field.crop_cells(self) -> Int { @ground.count(ground => ground is :crop(_)) }

pub fn Field.crop_kg(self) -> Int { @ground.sum(ground => Int(ground.yield_kg())) }

// Returns what cutting this ground would put in a tank.
pub fn Ground.yield_kg(self) -> Kg {
  if self is :crop(kg) { kg } else { 0 }
}

// Returns the time to cross one cell, rounded up so that it's never 0.
pub fn Job.step_ms(self, speed: MetersPerHour) -> Int { (@strip_cm * 36_000).ceil_div(speed) }

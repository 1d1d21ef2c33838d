// Finds what's wrong with a job before any of it is planned.

import ./grid { Cell, Heading }
import ./job { Cart, Field, Harvester, Job, Kg, Truck }
import ./moves { Machine }
import ./paths

pub data FieldCell { field: Size, cell: Cell }

// What's wrong with a machine's start.
pub table StartFault | words: Str {
  unknown_field      | "is at a field that the job doesn't have"
  unknown_grower     | "has grain of a grower that the job doesn't have"
  not_open           | "isn't on open ground"
  cut_off            | "isn't joined to the gate by open ground"
  overloaded         | "has more grain than the machine holds"
  not_shared         | "mixes grain that its growers don't allow to share a load"
  hemmed_in          | "is loaded, and has no open cell beside it for a cart"
  not_empty          | "is loaded, though an extra machine has to be empty"
  over_tip_time      | "has more seconds of its tip done than the tip takes"
}

pub data BadStart { machine: Machine, fault: StartFault }

// Why a job can't be planned. Fields, growers and machines are counted from 0.
pub type Problem =
  | no_fields
  // This field names a grower that the job doesn't have.
  | unknown_grower(Size)
  // This grower shares with one that the job doesn't have.
  | unknown_partner(Size)
  // This field's gate is off the map, blocked or in the crop.
  | gate_not_open(Size)
  // Blocked ground cuts this crop off from the gate.
  | unreachable_crop(FieldCell)
  // This cell yields more than the whole tank of a harvester that's ready by the rain.
  | yield_over_tank(FieldCell)
  | bad_start(BadStart)
  // The job was asked for at a time when the rain has already come.
  | time_after_rain

Problem is Shown {
  fn text(self) -> Text {
    match self {
      :no_fields => "the job has no fields"
      :unknown_grower(field) => "field {field} names a grower that the job doesn't have"
      :unknown_partner(grower) => "grower {grower} shares with one that the job doesn't have"
      :gate_not_open(field) => "the gate of field {field} isn't on open ground"
      :unreachable_crop(at) => "the crop at {describe(at)} can't be reached from the gate"
      :yield_over_tank(at) => "the crop at {describe(at)} yields more than a whole tank"
      :bad_start(bad) => "the start of {name_of(bad.machine)} {bad.fault.words}"
      :time_after_rain => "that time is after the rain"
    }
  }
}

fn describe(at: FieldCell) -> Text {
  "row {at.cell.row}, column {at.cell.column} of field {at.field}"
}

fn name_of(machine: Machine) -> Text {
  match machine {
    :harvester(index) => "harvester {index}"
    :cart(index) => "cart {index}"
    :truck(index) => "truck {index}"
  }
}

pub fn check(job: Job) fails Problem {
  if job.fields.is_empty() { fail :no_fields }
  for index, grower in job.growers {
    if grower.shares_with.any(other => other >= job.growers.size) { fail :unknown_partner(index) }
  }

  // A harvester that isn't ready until after the rain cuts nothing, so its tank rules nothing out.
  working = job.harvesters.filter(one => job.harvester_start(one).ready_in_s <= job.rain_in_s)
  smallest_tank = working.map(harvester => harvester.tank_kg).min()
  for index, field in job.fields {
    if field.grower >= job.growers.size { fail :unknown_grower(index) }
    if not field.is_open(field.gate) { fail :gate_not_open(index) }

    is_reached = reach_from_gate(field)
    for position, ground in field.ground {
      :crop(kg) = ground else continue
      cell = Cell { row: position / field.columns, column: position % field.columns }
      if not is_reached[position] { fail :unreachable_crop(FieldCell { field: index, cell }) }
      if smallest_tank is some(tank_kg) and kg > tank_kg {
        fail :yield_over_tank(FieldCell { field: index, cell })
      }
    }
  }

  for index, harvester in job.harvesters {
    refuse(:harvester(index), harvester_fault(job, harvester))
  }

  for index, cart in job.carts { refuse(:cart(index), cart_fault(job, cart)) }
  for index, truck in job.trucks { refuse(:truck(index), truck_fault(job, truck)) }
}

// Checks the machines that a comparison would add to a job that has passed `check`. Each is named
// as the last of its kind. A load would count as grain that the extra machine had gained.
pub fn check_extras(job: Job, cart: Cart, truck: Truck) fails Problem {
  (new_cart, new_truck) = (Machine.cart(job.carts.size), Machine.truck(job.trucks.size))
  refuse(new_cart, cart_fault(job, cart))
  if job.cart_start(cart).total_kg() > 0 { refuse(new_cart, :not_empty) }

  refuse(new_truck, truck_fault(job, truck))
  if job.truck_start(truck).kg_by_grower.any(kg => kg > 0) { refuse(new_truck, :not_empty) }
}

fn refuse(machine: Machine, found: StartFault?) fails Problem {
  if found is some(fault) { fail :bad_start(BadStart { machine, fault }) }
}

fn harvester_fault(job: Job, harvester: Harvester) -> StartFault? {
  start = try harvester.start
  if place_fault(job, start.field, start.cell) is some(fault) { return fault }
  if start.kg > harvester.tank_kg { return :overloaded }

  has_room_beside = Heading.all.any(way => job.fields[start.field].is_open(start.cell.next(way)))
  if start.kg > 0 and not has_room_beside { :hemmed_in } else { none }
}

fn cart_fault(job: Job, cart: Cart) -> StartFault? {
  start = try cart.start
  if place_fault(job, start.field, start.cell) is some(fault) { return fault }
  if start.carried_kg_by_grower.size > job.growers.size { return :unknown_grower }
  if start.total_kg() > cart.capacity_kg { return :overloaded }

  // It will be given this field's grain, even if it has none yet.
  mixing_fault(job, owners_of(start.carried_kg_by_grower) + [job.fields[start.field].grower])
}

fn place_fault(job: Job, index: Size, cell: Cell) -> StartFault? {
  field = job.fields.get(index) else return :unknown_field
  if not field.is_open(cell) { return :not_open }
  if paths.find_gate(field, cell) is none { :cut_off } else { none }
}

fn truck_fault(job: Job, truck: Truck) -> StartFault? {
  start = try truck.start
  if start.place is :gate(field) and field >= job.fields.size { return :unknown_field }
  if start.kg_by_grower.size > job.growers.size { return :unknown_grower }
  if start.kg_by_grower.sum(kg => Int(kg)) > truck.capacity_kg { return :overloaded }
  if start.tip_done_s > truck.tip_s { return :over_tip_time }
  mixing_fault(job, owners_of(start.kg_by_grower))
}

fn owners_of(kg_by_grower: [Kg]) -> List<Size> {
  var owners = List<Size>()
  for grower, kg in kg_by_grower {
    if kg > 0 { owners.push(grower) }
  }

  owners
}

fn mixing_fault(job: Job, owners: [Size]) -> StartFault? {
  is_agreed = owners.all(a => owners.all(b => a == b or job.growers[a].shares_with.has(b)))
  if is_agreed { none } else { :not_shared }
}

// Says for each cell whether a harvester could get there, cutting its way if it has to.
fn reach_from_gate(field: Field) -> List<Bool> {
  var is_reached = List.filled(field.ground.size, false), pending: List<Cell> = [field.gate]
  while pending.pop() is some(cell) {
    if field.at(cell) is :blocked or is_reached[field.index_of(cell)] { continue }
    is_reached[field.index_of(cell)] = true
    for heading in Heading.all { pending.push(cell.next(heading)) }
  }

  is_reached
}

// Finds what's wrong with a job before any of it is planned.

import ./grid { Cell, Heading }
import ./job { Field, Job }

pub data FieldCell { field: Size, cell: Cell }

// Why a job can't be planned. Fields and growers are counted from 0.
pub type Problem =
  | no_fields
  // This field names a grower that the job doesn't have.
  | unknown_grower(Size)
  // This grower shares with one that the job doesn't have.
  | unknown_partner(Size)
  // This field's gate is off the map, blocked or in the crop.
  | gate_not_open(Size)
  // Blocked ground cuts this crop off from the gate.
  | unreachable_crop(FieldCell)
  // This cell yields more than some harvester's whole tank.
  | yield_over_tank(FieldCell)

Problem is Shown {
  fn text(self) -> Text {
    match self {
      :no_fields => "the job has no fields"
      :unknown_grower(field) => "field {field} names a grower that the job doesn't have"
      :unknown_partner(grower) => "grower {grower} shares with one that the job doesn't have"
      :gate_not_open(field) => "the gate of field {field} isn't on open ground"
      :unreachable_crop(at) => "the crop at {describe(at)} can't be reached from the gate"
      :yield_over_tank(at) => "the crop at {describe(at)} yields more than a whole tank"
    }
  }
}

fn describe(at: FieldCell) -> Text {
  "row {at.cell.row}, column {at.cell.column} of field {at.field}"
}

pub fn check(job: Job) fails Problem {
  if job.fields.is_empty() { fail :no_fields }
  for index, grower in job.growers {
    if grower.shares_with.any(other => other >= job.growers.size) { fail :unknown_partner(index) }
  }

  smallest_tank = job.harvesters.map(harvester => harvester.tank_kg).min()
  for index, field in job.fields {
    if field.grower >= job.growers.size { fail :unknown_grower(index) }
    if not field.is_open(field.gate) { fail :gate_not_open(index) }

    is_reached = reach_from_gate(field)
    for position, ground in field.ground {
      :crop(kg) = ground else continue
      cell = Cell { row: position / field.columns, column: position % field.columns }
      if not is_reached[position] { fail :unreachable_crop(FieldCell { field: index, cell }) }
      if smallest_tank is some(tank_kg) and kg > tank_kg {
        fail :yield_over_tank(FieldCell { field: index, cell })
      }
    }
  }
}

// Says for each cell whether a harvester could get there, cutting its way if it has to.
fn reach_from_gate(field: Field) -> List<Bool> {
  var is_reached = List.filled(field.ground.size, false), pending: List<Cell> = [field.gate]
  while pending.pop() is some(cell) {
    if field.at(cell) is :blocked or is_reached[field.index_of(cell)] { continue }
    is_reached[field.index_of(cell)] = true
    for heading in Heading.all { pending.push(cell.next(heading)) }
  }

  is_reached
}

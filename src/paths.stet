// Finds the quickest way over ground that's open, or soon will be.

import ./grid { Cell, Heading }
import ./job { Field }

// The time at which each cell of standing crop is expected to have been cut.
pub type Openings = Map<Cell, Int>

pub data Trip { from: Cell, to: Cell, start_ms: Int, step_ms: Int }

// The cells to enter, in order, which leaves out the one that the trip starts in.
pub data Way { cells: List<Cell>, arrive_ms: Int }

// Returns when a cell can be driven on, or none if that isn't in sight.
pub fn opens_ms(field: Field, openings: Openings, cell: Cell) -> Int? {
  if field.is_open(cell) { 0 } else { openings.get(cell) }
}

data Visit { cell: Cell, came_from: Cell, at_ms: Int, steps_left: Int, best_end_ms: Int }

// Breaking ties toward the goal keeps the search narrow, and breaking the rest by position gives
// straight lines in place of staircases.
fn is_better(a: Visit, b: Visit) -> Bool {
  (a.best_end_ms, a.steps_left, a.cell.row, a.cell.column)
    < (b.best_end_ms, b.steps_left, b.cell.row, b.cell.column)
}

fn Trip.visit(self, cell: Cell, came_from: Cell, at_ms: Int) -> Visit {
  steps_left = cell.distance(@to)
  Visit { cell, came_from, at_ms, steps_left, best_end_ms: at_ms + steps_left * @step_ms }
}

// Searches by A*. The way may include waiting at the edge of the crop until it has been cut.
pub fn quickest(field: Field, openings: Openings, trip: Trip) -> Way? {
  var came_from = Map<Cell, Cell>(), pending = Heap<Visit>()
  pending.push(trip.visit(trip.from, trip.from, trip.start_ms), is_better)

  while pending.pop(is_better) is some(visit) {
    if came_from.has(visit.cell) { continue }
    came_from[visit.cell] = visit.came_from
    if visit.cell == trip.to {
      return Way { cells: retrace(came_from, trip), arrive_ms: visit.at_ms }
    }

    for heading in Heading.all {
      next = visit.cell.next(heading)
      open_ms = opens_ms(field, openings, next) else continue
      if came_from.has(next) { continue }
      pending.push(
        trip.visit(next, visit.cell, max(visit.at_ms, open_ms) + trip.step_ms),
        is_better,
      )
    }
  }

  none
}

fn retrace(came_from: Map<Cell, Cell>, trip: Trip) -> List<Cell> {
  var cells = List<Cell>(), cell = trip.to
  while cell != trip.from {
    cells.push(cell)
    cell = came_from.get(cell) else panic("each visited cell has one before it")
  }

  cells.reverse()
  cells
}

// Returns the way to the gate over ground that's open now, if there is one.
pub fn find_gate(field: Field, from: Cell) -> Way? {
  quickest(field, Map(), Trip { from, to: field.gate, start_ms: 0, step_ms: 1 })
}

// Returns the way to the gate from a cell that a machine has started in or driven to.
pub fn to_gate(field: Field, from: Cell) -> List<Cell> {
  way = find_gate(field, from) else panic("open ground joins every machine to the gate")
  way.cells
}

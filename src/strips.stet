// Shares out a field's crop among its harvesters, one straight strip at a time.
//
// A harvester takes the strip that loses the least time for each cell that it cuts, and a cell with
// crop under the spout counts as a loss, since no cart can run beside it. On a plain field, that
// takes it round and round with the spout outward, so the crop shrinks toward the middle.
//
// That choice can't tell a long strip from a very long one, and one harvester's strip bars the
// others from the corner at its end. So a harvester also takes a much longer strip that begins
// round that corner, or a narrow field could be cut crosswise from end to end.

import ./grid { Cell, Heading, Side, turned }
import ./job { Field, Job, Kg }

// How one harvester moves.
pub data Gait { spout: Side, cut_ms: Int, drive_ms: Int, turn_ms: Int }

pub fn Gait.of(job: Job, harvester: Size) -> Gait {
  machine = job.harvesters[harvester]
  Gait {
    spout: machine.spout,
    cut_ms: job.step_ms(machine.cutting_m_per_h),
    drive_ms: job.step_ms(machine.driving_m_per_h),
    turn_ms: machine.turn_s * 1000,
  }
}

// A harvester's move into one cell. `crop_kg` is none if that will be open ground by then.
pub data Step { cell: Cell, heading: Heading, crop_kg: Kg? }

pub fn Step.kg(self) -> Kg { @crop_kg else 0 }

pub fn Gait.step_ms(self, step: Step) -> Int {
  if step.crop_kg is none { @drive_ms } else { @cut_ms }
}

pub fn Gait.turning_ms(self, from: Heading, to: Heading) -> Int {
  if from == to { 0 } else { @turn_ms }
}

// Says which harvester is to cut each cell of a field.
pub type Shares {
  owners: List<Size?>,
  pub readonly free_cells: Int,
  // The harvesters that found no way to any free crop. A search that fails covers the whole field,
  // so theirs isn't repeated until it could succeed.
  shut_out: Set<Size> = Set(),
  // Ground that was open from the start, and that a cut is known to have led into. Every harvester
  // can get there, so it can't be a new way to any crop.
  explored: Set<Cell> = Set(),
}

pub fn Shares.new(field: Field) -> Shares {
  Shares { owners: List<Size?>.filled(field.ground.size, none), free_cells: field.crop_cells() }
}

// A harvester that's looking for a strip, at the end of the route that it already has.
pub data Seeker { harvester: Size, gait: Gait, cell: Cell, heading: Heading }

// A cell that the search has reached from the one at position `previous`.
data Reached { cell: Cell, heading: Heading, previous: Size, steps: Int, spent_ms: Int }

// A strip that begins next to the reached cell at position `from`.
data Strip { from: Size, heading: Heading, length: Int, loss_ms_per_cell: Int }

// Strips longer than this are all equally good, which limits how far the search has to look.
const long_strip = 10

// Gives a harvester its next strip, and any that goes with it round the corner. Returns the steps
// that take it there and cut them, or none if no free crop can be reached yet.
pub fn Shares.take_strip(edit self, field: Field, seeker: Seeker) -> List<Step>? {
  if @shut_out.has(seeker.harvester) { return none }
  (reached, found) = @search(field, seeker)
  strip = found else {
    @shut_out.add(seeker.harvester)
    return none
  }

  var steps = approach(reached, strip.from)
  steps.append(@assign(field, seeker.harvester, reached[strip.from].cell, strip.heading))
  end = steps[steps.size - 1].cell
  if @way_round_corner(field, strip, end, seeker.gait.spout) is some(heading) {
    steps.append(@assign(field, seeker.harvester, end, heading))
  }

  steps
}

// Gives a harvester the free crop that's straight ahead of a cell, and returns the steps that cut
// it.
fn Shares.assign(
  edit self,
  field: Field,
  harvester: Size,
  from: Cell,
  heading: Heading,
) -> List<Step> {
  var steps = List<Step>(), cell = from.next(heading)
  while @is_free(field, cell) {
    steps.push(Step { cell, heading, crop_kg: field.at(cell).yield_kg() })
    @owners[field.index_of(cell)] = harvester
    cell = cell.next(heading)
  }

  @free_cells -= steps.size
  steps
}

// Returns the way to turn at the end of a strip for one that's over twice as long, if there is one.
fn Shares.way_round_corner(self, field: Field, strip: Strip, end: Cell, spout: Side) -> Heading? {
  // A single cell is only a way through a row, and the rest of the row would wall the others off.
  if strip.length == 1 { return none }

  for side in Side.all {
    heading = turned(strip.heading, side)
    first = end.next(heading)
    (length, blind_cells) = @measure(field, first, heading, spout)

    // It mustn't be blind, unless it's along the field's edge, where it would be either way.
    is_on_edge = field.at(first.next(strip.heading)) is :blocked
    if length > max(2 * strip.length, long_strip) and (blind_cells == 0 or is_on_edge) {
      return heading
    }
  }

  none
}

// Notes that a cell has been cut, which may let a harvester through to free crop, either at once or
// across a clearing. `uncut` is the field as it was at the start.
pub fn Shares.note_cut(edit self, uncut: Field, cell: Cell) {
  if @shut_out.is_empty() { return }

  var pending: List<Cell> = [cell]
  while pending.pop() is some(here) {
    for heading in Heading.all {
      next = here.next(heading)
      if @is_free(uncut, next) { @shut_out.clear() }
      if uncut.is_open(next) and @explored.add(next) { pending.push(next) }
    }
  }
}

// Looks outward from the seeker, until just driving further would lose more than the best strip.
fn Shares.search(self, field: Field, seeker: Seeker) -> (List<Reached>, Strip?) {
  gait = seeker.gait
  start = Reached { cell: seeker.cell, heading: seeker.heading, previous: 0, steps: 0, spent_ms: 0 }
  var reached: List<Reached> = [start], seen = Set.of([seeker.cell]), best: Strip? = none

  var position = 0
  while reached.get(position) is some(here) {
    if best is some(strip) and here.steps * gait.drive_ms / long_strip >= strip.loss_ms_per_cell {
      break
    }

    for heading in Heading.all {
      next = here.cell.next(heading)
      turned_ms = here.spent_ms + gait.turning_ms(here.heading, heading)
      if @is_free(field, next) {
        (length, blind_cells) = @measure(field, next, heading, gait.spout)
        loss_ms_per_cell = turned_ms / min(length, long_strip) + blind_cells * gait.cut_ms / length
        if best is some(strip) and strip.loss_ms_per_cell <= loss_ms_per_cell { continue }
        best = Strip { from: position, heading, length, loss_ms_per_cell }
      } else if @is_way_for(field, next, seeker.harvester) and seen.add(next) {
        spent_ms = turned_ms + gait.drive_ms
        reached.push(Reached {
          cell: next,
          heading,
          previous: position,
          steps: here.steps + 1,
          spent_ms,
        })
      }
    }

    position += 1
  }

  (reached, best)
}

// Returns the length of the strip that begins at `first`, and how many of its cells are blind,
// which means that no cart could be under the spout.
fn Shares.measure(self, field: Field, first: Cell, heading: Heading, spout: Side) -> (Int, Int) {
  var cell = first, length = 0, blind_cells = 0
  while @is_free(field, cell) {
    beside = cell.beside(heading, spout)
    if field.at(beside) is :blocked or @is_free(field, beside) { blind_cells += 1 }
    length += 1
    cell = cell.next(heading)
  }

  (length, blind_cells)
}

fn Shares.is_free(self, field: Field, cell: Cell) -> Bool {
  field.at(cell) is :crop(_) and @owners[field.index_of(cell)] is none
}

// A harvester counts on its own strips being cut, but never on another's, so none waits for another
// in the middle of its route.
fn Shares.is_way_for(self, field: Field, cell: Cell, harvester: Size) -> Bool {
  match field.at(cell) {
    :open => true
    :blocked => false
    :crop(_) => @owners[field.index_of(cell)] == harvester
  }
}

fn approach(reached: [Reached], last: Size) -> List<Step> {
  var steps = List<Step>(), position = last
  while position > 0 {
    here = reached[position]
    steps.push(Step { cell: here.cell, heading: here.heading, crop_kg: none })
    position = here.previous
  }

  steps.reverse()
  steps
}

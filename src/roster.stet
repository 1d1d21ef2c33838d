// Keeps the clock, the moves that are under way, and how each machine has spent its time.

import ./job { Job, LongSeconds }
import ./moves { Event, Machine, Move }

// Why a machine is standing idle.
pub type Cause =
  // A harvester has to be emptied, no cart is free to come, and `no_truck` doesn't apply.
  | no_cart
  // A harvester has to be emptied, and its cart hasn't arrived.
  | cart_on_its_way
  // A loaded cart is held at a gate, waiting for a truck. Or a harvester that has to be emptied has
  // had no cart sent, and one is held at its own gate, or at any gate if its field has no cart.
  | no_truck
  // A harvester has stopped to unload, since no cart could run beside it here.
  | spout_blocked
  // A harvester has stopped to unload for another reason, as at the end of a field.
  | unloading
  // A harvester can't reach any free crop until another has cut a way in.
  | no_way_in
  // A cart or a truck is waiting for grain.
  | no_grain
  // Nothing is left for this machine to do.
  | no_work
  // This machine's start says that it isn't ready yet.
  | not_ready

export const cause_count = 9

pub type Activity = working | driving | idle(Cause)

// How a machine spent its time, or how several did.
pub data TimeSheet {
  // Cutting, or for a cart or a truck, taking on grain or handing it over.
  working_ms: Int = 0,
  // Moving or turning without working, in a field or on the road.
  driving_ms: Int = 0,
  // Indexed by Cause.
  idle_ms: [Int; cause_count] = [0; cause_count],
}

fn TimeSheet.add(edit self, activity: Activity, ms: Int) {
  claim total_ms(self) == total_ms(old self) + ms
  claim if ms >= 0 and is_never_negative(old self) { is_never_negative(self) }

  match activity {
    :working => @working_ms += ms
    :driving => @driving_ms += ms
    :idle(cause) => @idle_ms[Int(cause)] += ms
  }
}

// A machine counts as busy until it has been admitted, so nothing can be asked of it.
data Worker {
  is_busy: Bool = true,
  activity: Activity = :idle(:not_ready),
  sheet: TimeSheet = TimeSheet {},
}

data Arrival { machine: Machine, at_s: LongSeconds }

pub type Roster {
  pub readonly now_ms: Int = 0,
  harvesters: List<Worker>,
  carts: List<Worker>,
  trucks: List<Worker>,
  pub readonly under_way: List<Event> = [],
  // The machines that haven't been admitted, with the soonest last.
  awaited: List<Arrival>,
}
  // **Every moment** of every machine is on its sheet once.
  claim every worker in @harvesters { covers(worker.sheet, @now_ms) }
  claim every worker in @carts { covers(worker.sheet, @now_ms) }
  claim every worker in @trucks { covers(worker.sheet, @now_ms) }
  claim @now_ms >= 0
  // The clock never passes the end of a move, so it never has to run backward.
  claim every event in @under_way { event.end_ms >= @now_ms }

// Says that a sheet adds up to `ms`, with no negative entry to make up for one that's too large.
pub spec fn covers(sheet: TimeSheet, ms: Int) -> Bool {
  total_ms(sheet) == ms and is_never_negative(sheet)
}

spec fn total_ms(sheet: TimeSheet) -> Int {
  sheet.working_ms + sheet.driving_ms + sheet.idle_ms.sum()
}

spec fn is_never_negative(sheet: TimeSheet) -> Bool {
  sheet.working_ms >= 0 and sheet.driving_ms >= 0 and every ms in sheet.idle_ms { ms >= 0 }
}

// The job has to have passed `problems.check`.
pub fn Roster.new(job: Job) -> Roster {
  var awaited = List<Arrival>()
  for index, one in job.harvesters {
    awaited.push(Arrival { machine: :harvester(index), at_s: job.harvester_start(one).ready_in_s })
  }

  for index, one in job.carts {
    awaited.push(Arrival { machine: :cart(index), at_s: job.cart_start(one).ready_in_s })
  }

  for index, one in job.trucks {
    awaited.push(Arrival { machine: :truck(index), at_s: job.truck_start(one).ready_in_s })
  }

  awaited.sort_by(arrival => -arrival.at_s)
  Roster {
    awaited,
    harvesters: List.filled(job.harvesters.size, Worker {}),
    carts: List.filled(job.carts.size, Worker {}),
    trucks: List.filled(job.trucks.size, Worker {}),
  }
}

fn Roster.worker(self, machine: Machine) -> edit Worker {
  match machine {
    :harvester(index) => @harvesters[index]
    :cart(index) => @carts[index]
    :truck(index) => @trucks[index]
  }
}

pub fn Roster.is_busy(self, machine: Machine) -> Bool { @worker(machine).is_busy }
pub fn Roster.activity(self, machine: Machine) -> Activity { @worker(machine).activity }

// Returns when the next machine is ready, if that's by `limit_ms`.
fn Roster.next_arrival_ms(self, limit_ms: Int) -> Int? {
  at_s = (try @awaited.last()).at_s
  if at_s <= limit_ms / 1000 { at_s * 1000 } else { none }
}

// Says that a machine is ready, and has yet to be admitted.
pub fn Roster.has_arrival(self) -> Bool { @next_arrival_ms(@now_ms) is not none }

// Frees a machine that has become ready, if there is one, and returns it.
pub fn Roster.admit(edit self) -> Machine? {
  if not @has_arrival() { return none }

  machine = (try @awaited.pop()).machine
  edit worker = @worker(machine)
  (worker.is_busy, worker.activity) = (false, :idle(:no_work))
  machine
}

pub fn Roster.is_ready(self, machine: Machine) -> Bool { @activity(machine) != :idle(:not_ready) }

pub fn Roster.sheet(self, machine: Machine) -> TimeSheet {
  claim covers(result, @now_ms)

  @worker(machine).sheet
}

// Begins a move now. If it has a second machine, that one is taking on grain, which counts as work.
pub fn Roster.begin(edit self, move: Move, ms: Int, activity: Activity) {
  require ms >= 0

  (first, second) = move.machines()
  @occupy(first, activity)
  if second is some(machine) { @occupy(machine, :working) }
  @under_way.push(Event { start_ms: @now_ms, end_ms: @now_ms + ms, move })
}

fn Roster.occupy(edit self, machine: Machine, activity: Activity) {
  edit worker = @worker(machine)
  if worker.is_busy { panic("a machine makes one move at a time") }
  (worker.is_busy, worker.activity) = (true, activity)
}

// Records why a machine that isn't making a move is idle, from now on.
pub fn Roster.wait(edit self, machine: Machine, cause: Cause) {
  @worker(machine).activity = :idle(cause)
}

// Runs the clock until a move ends or a machine is ready, but not past `limit_ms`, and returns the
// moves that end then. Each machine that's ready has to have been admitted.
pub fn Roster.run_clock(edit self, limit_ms: Int) -> List<Event> {
  require limit_ms >= @now_ms and not @has_arrival()
  claim old @now_ms <= @now_ms <= limit_ms and every event in result { event.end_ms == @now_ms }

  var until_ms = @next_arrival_ms(limit_ms) else limit_ms
  for event in @under_way { until_ms = min(until_ms, event.end_ms) }

  passed_ms = until_ms - @now_ms
  book(edit @harvesters, passed_ms)
  book(edit @carts, passed_ms)
  book(edit @trucks, passed_ms)
  @now_ms = until_ms

  ended = @under_way.filter(event => event.end_ms == until_ms)
  @under_way.retain(event => event.end_ms != until_ms)
  for event in ended {
    (first, second) = event.move.machines()
    @worker(first).is_busy = false
    if second is some(machine) { @worker(machine).is_busy = false }
  }

  ended
}

// Puts the time that has passed on each machine's sheet, under what it's doing.
fn book(edit workers: [Worker], ms: Int) {
  claim every index, worker in workers {
    total_ms(worker.sheet) == total_ms((old workers)[index].sheet) + ms
  }

  claim every index, worker in workers {
    if ms >= 0 and is_never_negative((old workers)[index].sheet) { is_never_negative(worker.sheet) }
  }

  for edit worker in workers { worker.sheet.add(worker.activity, ms) }
}

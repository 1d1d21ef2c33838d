// Keeps the clock, the moves that are under way, and how each machine has spent its time.

import ./job { Job }
import ./moves { Event, Machine, Move }

// Why a machine is standing idle.
pub type Cause =
  // A harvester has to be emptied, no cart is free to come, and `no_truck` doesn't apply.
  | no_cart
  // A harvester has to be emptied, and its cart hasn't arrived.
  | cart_on_its_way
  // A loaded cart is held at a gate, waiting for a truck. Or a harvester that has to be emptied has
  // had no cart sent, and one is held at its own gate, or at any gate if its field has no cart.
  | no_truck
  // A harvester has stopped to unload, since no cart could run beside it here.
  | spout_blocked
  // A harvester has stopped to unload for another reason, as at the end of a field.
  | unloading
  // A harvester can't reach any free crop until another has cut a way in.
  | no_way_in
  // A cart or a truck is waiting for grain.
  | no_grain
  // Nothing is left for this machine to do.
  | no_work

export const cause_count = 8

pub type Activity = working | driving | idle(Cause)

// How a machine spent its time, or how several did.
pub data TimeSheet {
  // Cutting, or for a cart or a truck, taking on grain or handing it over.
  working_ms: Int = 0,
  // Moving or turning without working, in a field or on the road.
  driving_ms: Int = 0,
  // Indexed by Cause.
  idle_ms: [Int; cause_count] = [0; cause_count],
}

pub fn TimeSheet.add(edit self, activity: Activity, ms: Int) {
  match activity {
    :working => @working_ms += ms
    :driving => @driving_ms += ms
    :idle(cause) => @idle_ms[Int(cause)] += ms
  }
}

data Worker {
  is_busy: Bool = false,
  activity: Activity = :idle(:no_work),
  sheet: TimeSheet = TimeSheet {},
}

pub type Roster {
  pub readonly now_ms: Int = 0,
  harvesters: List<Worker>,
  carts: List<Worker>,
  trucks: List<Worker>,
  pub readonly under_way: List<Event> = [],
}
  // **Every moment** of every machine is on its sheet once.
  claim every worker in @harvesters { total_ms(worker.sheet) == @now_ms }
  claim every worker in @carts { total_ms(worker.sheet) == @now_ms }
  claim every worker in @trucks { total_ms(worker.sheet) == @now_ms }

spec fn total_ms(sheet: TimeSheet) -> Int {
  sheet.working_ms + sheet.driving_ms + sheet.idle_ms.sum()
}

pub fn Roster.new(job: Job) -> Roster {
  Roster {
    harvesters: List.filled(job.harvesters.size, Worker {}),
    carts: List.filled(job.carts.size, Worker {}),
    trucks: List.filled(job.trucks.size, Worker {}),
  }
}

fn Roster.worker(self, machine: Machine) -> edit Worker {
  match machine {
    :harvester(index) => @harvesters[index]
    :cart(index) => @carts[index]
    :truck(index) => @trucks[index]
  }
}

pub fn Roster.is_busy(self, machine: Machine) -> Bool { @worker(machine).is_busy }
pub fn Roster.activity(self, machine: Machine) -> Activity { @worker(machine).activity }
pub fn Roster.sheet(self, machine: Machine) -> TimeSheet { @worker(machine).sheet }

// Begins a move now. If it has a second machine, that one is taking on grain, which counts as work.
pub fn Roster.begin(edit self, move: Move, ms: Int, activity: Activity) {
  (first, second) = move.machines()
  @occupy(first, activity)
  if second is some(machine) { @occupy(machine, :working) }
  @under_way.push(Event { start_ms: @now_ms, end_ms: @now_ms + ms, move })
}

fn Roster.occupy(edit self, machine: Machine, activity: Activity) {
  edit worker = @worker(machine)
  if worker.is_busy { panic("a machine makes one move at a time") }
  (worker.is_busy, worker.activity) = (true, activity)
}

// Records why a machine that isn't making a move is idle, from now on.
pub fn Roster.wait(edit self, machine: Machine, cause: Cause) {
  @worker(machine).activity = :idle(cause)
}

// Runs the clock until the next moves end, and returns them. If none ends by `limit_ms`, it runs
// the clock to there and returns nothing.
pub fn Roster.run_clock(edit self, limit_ms: Int) -> List<Event> {
  claim @now_ms <= limit_ms and every event in result { event.end_ms == @now_ms }

  var until_ms = limit_ms
  for event in @under_way { until_ms = min(until_ms, event.end_ms) }

  passed_ms = until_ms - @now_ms
  for edit worker in @harvesters { worker.sheet.add(worker.activity, passed_ms) }
  for edit worker in @carts { worker.sheet.add(worker.activity, passed_ms) }
  for edit worker in @trucks { worker.sheet.add(worker.activity, passed_ms) }
  @now_ms = until_ms

  ended = @under_way.filter(event => event.end_ms == until_ms)
  @under_way.retain(event => event.end_ms != until_ms)
  for event in ended {
    (first, second) = event.move.machines()
    @worker(first).is_busy = false
    if second is some(machine) { @worker(machine).is_busy = false }
  }

  ended
}

// Reads what the tests need from a plan. It judges nothing.

import /combines
import ./job { Job }
import ./moves { Event, Move }
import ./outcome { Outcome }
import ./roster { Cause, TimeSheet }

// Returns a plan's moves, in the order that they end.
pub fn moves_of(job: Job) -> List<Event> {
  var moves = List<Event>()
  _ = combines.plan_moves(job, event => moves.push(event))
  moves
}

// Returns the first of a plan's moves that passes a test.
pub fn first_move(job: Job, is_wanted: fn(Move) -> Bool) -> Event? {
  moves_of(job).first_where(event => is_wanted(event.move))
}

pub fn stored_by_grower(outcome: Outcome) -> List<Int> {
  outcome.growers.map(account => account.stored_kg)
}

pub fn idle_ms(sheet: TimeSheet, cause: Cause) -> Int { sheet.idle_ms[Int(cause)] }

// Plays a job out, one move at a time.

import ./crew { Crew }
import ./farm { Farm }
import ./job { Job }
import ./moves { Event }
import ./outcome { Outcome, accounts_for }

// Calls `visit` with each move as it ends. The job has to have passed `problems.check`.
pub fn run(job: Job, visit: fn(Event)) -> Outcome {
  claim accounts_for(result, job)

  var farm = Farm.new(job), crew = Crew.new(job)
  while not is_over(farm, crew) {
    crew.dispatch(farm)
    ended = crew.run_clock(farm)
    if ended.is_empty() { break }

    for event in ended {
      farm.apply(event.move) catch _ { panic("the crew chose a move that breaks a rule") }
      visit(event)
    }
  }

  Outcome.of(farm, crew)
}

fn is_over(farm: Farm, crew: Crew) -> Bool {
  crew.fields.all(field => field.standing_cells == 0) and farm.grain.stored_kg == farm.grain.cut_kg
}

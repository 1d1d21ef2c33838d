// Plays a job out, one move at a time.

import ./crew { Crew }
import ./farm { Farm, loads_are_fair }
import ./job { Job }
import ./moves { Event, is_in_order }
import ./outcome { Outcome, accounts_for, shows }
import ./replay { replay }
import ./rules { keeps_the_rules }

// The job has to have passed `problems.check`.
pub fn outcome_of(job: Job) -> Outcome {
  claim accounts_for(result, job) and follows_its_moves(result, job)
  claim result.growers.map(account => account.stored_kg) == end_of(job).0.grain.stored_kg

  (farm, crew) = end_of(job)
  Outcome.of(farm, crew)
}

// Returns the farm and the crew as the plan leaves them. The job has to have passed
// `problems.check`.
pub fn end_of(job: Job) -> (Farm, Crew) {
  claim result.0.job == job

  play(job, _ => {})
}

// Calls `visit` with each move as it ends. The job has to have passed `problems.check`.
pub fn run(job: Job, visit: fn(Event)) -> Outcome {
  claim accounts_for(result, job) and follows_its_moves(result, job)

  // `visit` hears of each move that the farm has let through, once, and of no other.
  claim report.calls.size == Farm.apply.calls.size
  claim before report(event, _) {
    report.calls.size + 1 == Farm.apply.calls.size
      and last Farm.apply(move: move) returned _
      and move == event.move
  }

  (farm, crew) = play(job, visit)
  Outcome.of(farm, crew)
}

fn play(job: Job, visit: fn(Event)) -> (Farm, Crew) {
  claim result.0.job == job and result.0.scene() == replay(job, visited())
  claim result.1.roster.now_ms <= job.rain_in_s * 1000
  claim is_in_order(visited(), result.1.roster.now_ms) and keeps_the_rules(job, visited())

  var farm = Farm.new(job), crew = Crew.new(job)
  spec var events: [Event] = []
  while not is_over(farm, crew) {
    invariant visited() == events and report.calls.size == Farm.apply.calls.size
    invariant is_in_order(events, crew.roster.now_ms) and farm.scene() == replay(job, events)
    invariant keeps_the_rules(job, events)

    crew.dispatch(farm)
    ended = crew.run_clock(farm)
    if ended.is_empty() and not crew.roster.has_arrival() { break }

    for event in ended {
      invariant visited() == events and report.calls.size == Farm.apply.calls.size

      farm.apply(event.move) catch _ { panic("the crew chose a move that breaks a rule") }
      _ = report(event, visit)
      spec events = events + [event]
      proof loads_are_fair(farm)
    }
  }

  (farm, crew)
}

// A claim can't name a parameter's calls, so `visit` is only called from here. The event is
// returned so that `visited` can list it.
fn report(event: Event, visit: fn(Event)) -> Event {
  claim result == event

  visit(event)
  event
}

// Returns the events that `visit` has been given so far.
spec fn visited() -> [Event] { report.calls.filter_map(call => call.result) }

// Says that an outcome is what the visited moves come to, and that none of those breaks a rule.
pub spec fn follows_its_moves(outcome: Outcome, job: Job) -> Bool {
  is_in_order(visited(), outcome.ended_ms)
    and shows(outcome, job, replay(job, visited()))
    and keeps_the_rules(job, visited())
}

fn is_over(farm: Farm, crew: Crew) -> Bool {
  crew.fields.all(field => field.standing_cells == 0) and farm.grain.stored_kg == farm.grain.cut_kg
}

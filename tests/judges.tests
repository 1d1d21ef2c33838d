// Has the foreman, the lookout and the timekeeper judge the dispatcher's choices. The referee can't
// do that, as it sees neither the machines that wait nor the moves that were passed over.

import /combines
import /src/crew { Crew }
import /src/farm { Farm }
import /src/job { Job }
import ./foreman
import ./lookout { Lookout }
import ./referee { refereed }
import ./survey { Survey, is_sent }
import ./timekeeper { Timekeeper }

// Plays a job out, and has the three of them look round each time that the clock is about to run.
pub fn watch_dispatcher(job: Job) {
  outcome = combines.plan(job)
  var farm = Farm.new(job), crew = Crew.new(job), survey = Survey.new(job)
  var lookout = Lookout(), timekeeper = Timekeeper.new(job)
  loop {
    first_new = crew.roster.under_way.size
    was_sent = List.filled_by(farm.carts.size, cart => is_sent(farm, crew, cart))
    crew.dispatch(farm)

    fields = survey.tally(farm, crew, crew.roster.under_way)
    lookout.look(farm, crew, survey, was_sent)
    foreman.look(farm, crew, survey, fields, first_new)
    activities = timekeeper.look(farm, crew, survey, fields)
    for machine, activity in activities { expect crew.roster.activity(machine) == activity }

    // The plan's sheets stop when the last grain is stored, though the trucks may still be moving.
    from_ms = crew.roster.now_ms
    ended = crew.run_clock(farm)
    if from_ms < outcome.ended_ms { timekeeper.book(activities, crew.roster.now_ms - from_ms) }
    if ended.is_empty() and not crew.roster.has_arrival() { break }

    survey.move_on(fields, crew.roster.now_ms)
    for event in ended {
      survey.note_end(event.move, farm)
      timekeeper.note_end(event.move)
      farm.apply(event.move)
    }
  }

  timekeeper.expect_sheets(outcome)
}

// Checks when a plan ends and what its first grower has stored, with all four judges watching.
pub fn expect_end(job: Job, ended_s: Int, stored_kg: Int) {
  outcome = refereed(job)
  expect outcome.ended_ms == ended_s * 1000 and outcome.growers[0].stored_kg == stored_kg
  watch_dispatcher(job)
}

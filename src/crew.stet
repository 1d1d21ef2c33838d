// Decides what each machine does next. It only reads the farm, which judges each move as it ends.

part harvesting

import ./farm { Farm }
import ./job { Field, Job }
import ./moves { Advance, Move, Turn }
import ./roster { Roster }
import ./strips { Gait, Seeker, Shares, Step }

// What's left to do in one field.
pub type FieldWork {
  shares: Shares,
  pub readonly standing_cells: Int,
  // When its last crop was cut.
  pub readonly cut_by_ms: Int?,
}

fn FieldWork.new(field: Field) -> FieldWork {
  standing_cells = field.crop_cells()
  FieldWork {
    shares: Shares.new(field),
    standing_cells,
    cut_by_ms: if standing_cells == 0 { 0 } else { none },
  }
}

pub type Crew {
  pub readonly roster: Roster,
  pub readonly fields: List<FieldWork>,
  harvesters: List<HarvesterWork>,
}

pub fn Crew.new(job: Job) -> Crew {
  Crew {
    roster: Roster.new(job),
    fields: job.fields.map(FieldWork.new),
    harvesters: List.filled_by(job.harvesters.size, index => HarvesterWork {
      gait: Gait.of(job, index),
    }),
  }
}

// Gives each free machine a move, or else a reason to wait.
pub fn Crew.dispatch(edit self, farm: Farm) {
  for harvester in 0..@harvesters.size {
    if not @roster.is_busy(:harvester(harvester)) { @steer_harvester(farm, harvester) }
  }
}

// Runs the clock until the next moves end, or else to the rain, and returns those that ended.
pub fn Crew.run_clock(edit self, farm: Farm) -> List<moves.Event> {
  ended = @roster.run_clock(farm.job.rain_in_s * 1000)
  for event in ended { @note(farm, event.move) }
  ended
}

// Takes a move that has ended off the lists of what's left to do.
fn Crew.note(edit self, farm: Farm, move: Move) {
  if move is :advance(advance) { @note_step(farm, advance.harvester) }
}

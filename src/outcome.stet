// What a harvest has come to, at the rain or when the last grain is stored.

import ./crew { Call, Crew }
import ./farm { Farm, crop_kg, grain_kg }
import ./grain { kg_in }
import ./job { Field, Job }
import ./replay { Scene }
import ./roster { TimeSheet, cause_count, covers }

pub data FieldOutcome {
  acres_cut: F64,
  acres_standing: F64,
  // When its last crop was cut, or none if the rain came first.
  cut_by_ms: Int?,
}

// Where one grower's grain is, including what was aboard at the start.
pub data Account {
  standing_kg: Int,
  in_tanks_kg: Int,
  in_carts_kg: Int,
  in_trucks_kg: Int,
  stored_kg: Int,
}

// Each list is in the job's order.
pub data Outcome {
  acres_cut: F64,
  acres_standing: F64,
  // When the last crop was cut, or none if the rain came first.
  cut_by_ms: Int?,
  // When the last grain was stored, or else when the rain came. Each time sheet adds up to this.
  ended_ms: Int,
  fields: List<FieldOutcome>,
  growers: List<Account>,
  harvesters: List<TimeSheet>,
  carts: List<TimeSheet>,
  trucks: List<TimeSheet>,
  // The harvesters' sheets added together.
  all_harvesters: TimeSheet,
  // Each time that a cart was sent to a harvester, in order.
  calls: List<Call>,
}

// Says that an outcome leaves out none of a job's grain or time, and counts nothing after the rain.
pub spec fn accounts_for(outcome: Outcome, job: Job) -> Bool {
  has_all_grain(outcome, job)
    and has_full_sheets(outcome, job)
    and 0 <= outcome.ended_ms <= job.rain_in_s * 1000
}

// Says that each grower's account adds up to what the job's maps and starts give them.
pub spec fn has_all_grain(outcome: Outcome, job: Job) -> Bool {
  outcome.growers.size == job.growers.size
    and every grower, account in outcome.growers { total_kg(account) == grain_kg(job, grower) }
}

spec fn total_kg(account: Account) -> Int {
  account.standing_kg
    + account.in_tanks_kg
    + account.in_carts_kg
    + account.in_trucks_kg
    + account.stored_kg
}

// Says that each of the job's machines has a sheet that covers the time to the end, and that the
// harvesters' total is right.
pub spec fn has_full_sheets(outcome: Outcome, job: Job) -> Bool {
  outcome.harvesters.size == job.harvesters.size
    and outcome.carts.size == job.carts.size
    and outcome.trucks.size == job.trucks.size
    and (every sheet in outcome.harvesters { covers(sheet, outcome.ended_ms) })
    and (every sheet in outcome.carts { covers(sheet, outcome.ended_ms) })
    and (every sheet in outcome.trucks { covers(sheet, outcome.ended_ms) })
    and is_total(outcome.all_harvesters, outcome.harvesters)
}

spec fn is_total(sum: TimeSheet, sheets: [TimeSheet]) -> Bool {
  sum.working_ms == sheets.sum(sheet => sheet.working_ms)
    and sum.driving_ms == sheets.sum(sheet => sheet.driving_ms)
    and every cause in 0..cause_count {
      sum.idle_ms[cause] == sheets.sum(sheet => sheet.idle_ms[cause])
    }
}

// Says that an outcome gives the acres and the grain that are in a scene.
pub spec fn shows(outcome: Outcome, job: Job, scene: Scene) -> Bool {
  opaque
  shows_acres(outcome, job, scene)
    and every grower, account in outcome.growers { shows_grain(account, grower, scene) }
}

spec fn shows_grain(account: Account, grower: Int, scene: Scene) -> Bool {
  account.standing_kg == crop_kg(scene.fields, grower)
    and account.in_tanks_kg == scene.grain.tanks.sum(load => load.get(grower) else 0)
    and account.in_carts_kg == scene.grain.carts.sum(load => load.get(grower) else 0)
    and account.in_trucks_kg == scene.grain.trucks.sum(load => load.get(grower) else 0)
    and account.stored_kg == scene.grain.stored.get(grower)
}

spec fn shows_acres(outcome: Outcome, job: Job, scene: Scene) -> Bool {
  outcome.fields.size == job.fields.size
    and scene.fields.size == job.fields.size
    and (every index, field in outcome.fields {
      standing = cells_of_crop(scene.fields[index])
      identical(field.acres_standing, acres(job, standing))
        and identical(field.acres_cut, acres(job, cells_of_crop(job.fields[index]) - standing))
    })
    and identical(outcome.acres_cut, outcome.fields.sum(field => field.acres_cut))
    and identical(outcome.acres_standing, outcome.fields.sum(field => field.acres_standing))
}

spec fn cells_of_crop(field: Field) -> Int { field.ground.count(ground => ground is :crop(_)) }

pub fn Outcome.of(farm: Farm, crew: Crew) -> Outcome {
  claim shows(result, farm.job, farm.scene())
  claim has_all_grain(result, farm.job)
  claim result.growers.map(account => account.stored_kg) == farm.grain.stored_kg
  claim has_full_sheets(result, farm.job) and result.ended_ms == crew.roster.now_ms

  job = farm.job
  fields = List.filled_by(job.fields.size, index => {
    standing_cells = farm.fields[index].crop_cells()
    FieldOutcome {
      acres_cut: acres(job, job.fields[index].crop_cells() - standing_cells),
      acres_standing: acres(job, standing_cells),
      cut_by_ms: crew.fields[index].cut_by_ms,
    }
  })

  cut_times = fields.filter_map(field => field.cut_by_ms)
  harvesters = List.filled_by(job.harvesters.size, index => crew.roster.sheet(:harvester(index)))
  Outcome {
    acres_cut: fields.sum(field => field.acres_cut),
    acres_standing: fields.sum(field => field.acres_standing),
    cut_by_ms: if cut_times.size == fields.size { cut_times.max() } else { none },
    ended_ms: crew.roster.now_ms,
    fields,
    growers: List.filled_by(job.growers.size, grower => account(farm, grower)),
    harvesters,
    carts: List.filled_by(job.carts.size, index => crew.roster.sheet(:cart(index))),
    trucks: List.filled_by(job.trucks.size, index => crew.roster.sheet(:truck(index))),
    all_harvesters: total(harvesters),
    calls: crew.calls,
  }
}

const square_cm_per_acre = 40_468_564.224

fn acres(job: Job, cells: Int) -> F64 {
  F64(cells) * F64(job.strip_cm * job.strip_cm) / square_cm_per_acre
}

fn account(farm: Farm, grower: Size) -> Account {
  require grower < farm.job.growers.size
  claim total_kg(result) == grain_kg(farm.job, grower)
  claim shows_grain(result, grower, farm.scene())

  Account {
    standing_kg: farm.fields.sum(field => if field.grower == grower { field.crop_kg() } else { 0 }),
    in_tanks_kg: kg_in(farm.grain.tanks, grower),
    in_carts_kg: kg_in(farm.grain.carts, grower),
    in_trucks_kg: kg_in(farm.grain.trucks, grower),
    stored_kg: farm.grain.stored_kg[grower],
  }
}

fn total(sheets: [TimeSheet]) -> TimeSheet {
  claim is_total(result, sheets)

  var idle_ms = [0; cause_count]
  for cause in 0..cause_count { idle_ms[cause] = sheets.sum(sheet => sheet.idle_ms[cause]) }
  TimeSheet {
    working_ms: sheets.sum(sheet => sheet.working_ms),
    driving_ms: sheets.sum(sheet => sheet.driving_ms),
    idle_ms,
  }
}

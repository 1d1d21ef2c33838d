// Holds the plans for random jobs to the rules.

import /combines
import /src/crew { Call }
import /src/extras { Change }
import /src/grid { Cell }
import /src/job { Cart, Field, Ground, Grower, Harvester, Job, Truck }
import /src/moves { Event }
import /src/outcome { Outcome }
import /src/readings { moves_of, stored_by_grower }
import /src/roster { Cause }
import /src/samples
import ./jobs { all_kinds_of_job, carrying_jobs, random_job, scattered, scattered_jobs, tight_job }
import ./judges { watch_dispatcher }
import ./referee { refereed }

fn expect_all_stored(job: Job) {
  outcome = refereed(job)
  expect outcome.acres_standing == 0.0 and outcome.ended_ms < job.rain_in_s * 1000
  for account in outcome.growers {
    expect account.standing_kg + account.in_tanks_kg + account.in_carts_kg + account.in_trucks_kg
      == 0
  }
}

test "in dry weather, all of the crop is stored without breaking a rule" (seed: u64) {
  expect_all_stored(random_job(seed))
}

test "the same holds for a fixed run of jobs" {
  set_time_limit(120s)
  for seed in 0..400 { expect_all_stored(random_job(u64(seed))) }
}

test "no truck stands in vain, and every moment is put under the right cause" (seed: u64) {
  watch_dispatcher(random_job(seed))
}

test "the foreman finds no fault with a fixed run of jobs" {
  set_time_limit(120s)
  for seed in 0..400 { watch_dispatcher(random_job(u64(seed))) }
}

test "the same goes for jobs that are short of carts and trucks" (seed: u64) {
  watch_dispatcher(tight_job(seed))
  expect_all_stored(tight_job(seed))
}

test "the foreman finds no fault with a fixed run of those" {
  set_time_limit(120s)
  for seed in 0..1000 { watch_dispatcher(tight_job(u64(seed))) }
}

test "from any start, everything is stored, and the foreman finds no fault" (seed: u64) {
  for job in scattered_jobs(seed) {
    expect_all_stored(job)
    watch_dispatcher(job)
  }
}

test "the same holds for a fixed run of starts" {
  set_time_limit(120s)
  for seed in 0..600 {
    for job in scattered_jobs(u64(seed)) {
      expect_all_stored(job)
      watch_dispatcher(job)
    }
  }
}

test "the same holds when carts carry their leftovers on" (seed: u64) {
  set_time_limit(120s)
  for job in carrying_jobs(seed) {
    expect_all_stored(job)
    watch_dispatcher(job)
  }
}

test "the same holds for a fixed run of carry-on weights" {
  set_time_limit(120s)
  for seed in 0..400 {
    for job in carrying_jobs(u64(seed)) {
      expect_all_stored(job)
      watch_dispatcher(job)
    }
  }
}

// Random jobs seldom fill a cart on the gate itself, where it's held without making another move.
test "the foreman finds no fault where all of the crop is next to the gate" {
  row = "4".repeat(each(0..3)) + "G" + "4".repeat(each(0..3))
  watch_dispatcher(Job {
    ..samples.job_of(List.filled(each(1, 2), samples.field([row]))),
    harvesters: List.filled(each(2, 3), samples.harvester),
    carts: List.filled(each(1, 2), Cart { ..samples.cart, capacity_kg: each(400, 3000) }),
    trucks: List.filled(each(0, 1), Truck { ..samples.truck, capacity_kg: 400 }),
  })
}

test "the rules hold whenever the rain comes, and later rain never loses acres" (
  seed: u64,
  rain_in_s: u8,
) {
  job = Job { ..random_job(seed), rain_in_s: Int(rain_in_s) * 5 }
  expect refereed(job).acres_cut <= refereed(Job { ..job, rain_in_s: job.rain_in_s + 60 }).acres_cut
}

// The rain comes in the second that one of the moves ends, which is often its very moment.
test "the rain only cuts a plan short, and keeps a move that ends as it comes" (
  seed: u64,
  position: u16,
) {
  set_time_limit(120s)
  for dry in all_kinds_of_job(seed) {
    moves = moves_of(dry)
    if moves.is_empty() { continue }
    wet = Job { ..dry, rain_in_s: moves[Int(position) % moves.size].end_ms / 1000 }
    expect moves_of(wet) == moves.filter(event => event.end_ms <= wet.rain_in_s * 1000)
    _ = refereed(wet)
    watch_dispatcher(wet)
  }
}

test "the rules hold with none of one kind of machine" (seed: u64) {
  job = random_job(seed)
  for short in [
    Job { ..job, harvesters: [] },
    Job { ..job, carts: [] },
    Job { ..job, trucks: [] },
  ] {
    expect refereed(short).growers.all(account => account.stored_kg == 0)
  }
}

test "with no harvester, or no cart, the grain aboard the rest is still stored" (seed: u64) {
  for job in scattered_jobs(seed) + carrying_jobs(seed) {
    for account in refereed(Job { ..job, harvesters: [] }).growers {
      expect account.in_carts_kg == 0 and account.in_trucks_kg == 0
    }

    expect refereed(Job { ..job, carts: [] }).growers.all(account => account.in_trucks_kg == 0)
    watch_dispatcher(Job { ..job, harvesters: [] })
    watch_dispatcher(Job { ..job, carts: [] })
  }
}

fn expect_change(change: Change, before: Outcome, after: Outcome) {
  expect change.outcome == after
  expect change.acres_cut == after.acres_cut - before.acres_cut
  expect change.stored_kg == stored_by_grower(after).sum() - stored_by_grower(before).sum()
  expect change.halted_ms == halted_ms(after) - halted_ms(before)
  expect change.cut_by_ms == later_by_ms(before, after)
}

// Returns the time that the harvesters had work to do, but weren't cutting or driving.
fn halted_ms(outcome: Outcome) -> Int {
  outcome.harvesters.sum(
    sheet => outcome.ended_ms
      - sheet.working_ms
      - sheet.driving_ms
      - sheet.idle_ms[Int(Cause.no_work)]
      - sheet.idle_ms[Int(Cause.not_ready)]
  )
}

fn later_by_ms(before: Outcome, after: Outcome) -> Int? {
  (try after.cut_by_ms) - (try before.cut_by_ms)
}

test "a comparison gives the differences between three plans" {
  seed = u64(each(0..30))
  job = Job {
    ..each(random_job(seed), scattered(random_job(seed), seed)),
    rain_in_s: each(600, 1_000_000_000),
  }

  (cart, truck) = (samples.cart, samples.truck)
  comparison = combines.compare(job, cart, truck)
  before = refereed(job)
  expect comparison.as_it_is == before and combines.plan(job) == before
  expect_change(comparison.extra_cart, before, refereed(Job { ..job, carts: job.carts + [cart] }))
  expect_change(comparison.extra_truck, before, refereed(Job {
    ..job,
    trucks: job.trucks + [truck],
  }))
}

data Unload { start_ms: Int, end_ms: Int, harvester: Size, cart: Size, is_moving: Bool }

fn unload_in(event: Event) -> Unload? {
  (harvester, cart, is_moving) = match event.move {
    :unload_moving(unload) => (unload.harvester, unload.cart, true)
    :unload_standing(unload) => (unload.harvester, unload.cart, false)
    else => return none
  }

  Unload { start_ms: event.start_ms, end_ms: event.end_ms, harvester, cart, is_moving }
}

// A cart may count on another harvester's cutting, which that one's unloading can put off. The
// prediction only allows for a standing unload that has already begun.
fn could_upset(unload: Unload, call: Call) -> Bool {
  unload.harvester != call.harvester
    and unload.start_ms < call.meet_ms
    and if unload.is_moving { unload.end_ms > call.sent_ms } else { unload.start_ms > call.sent_ms }
}

fn expect_meetings_as_predicted(job: Job) {
  unloads = moves_of(job).filter_map(unload_in)
  starts = Set.of(unloads.map(unload => (unload.start_ms, unload.harvester, unload.cart)))
  for call in combines.plan(job).calls {
    if call.is_moving { expect call.meet_ms < call.stop_ms }

    // A harvester that has stopped may have to turn its spout to the cart first.
    turned_ms = call.stop_ms + job.harvesters[call.harvester].turn_s * 1000
    latest_ms = if call.is_moving { call.meet_ms } else { max(call.meet_ms, turned_ms) }
    expect starts.has((call.meet_ms, call.harvester, call.cart))
      or starts.has((latest_ms, call.harvester, call.cart))
      or unloads.any(unload => could_upset(unload, call))
  }
}

fn with_one_harvester(job: Job) -> Job { Job { ..job, harvesters: job.harvesters[..1] } }

test "a lone harvester's cart starts unloading at the time that was predicted" (seed: u64) {
  expect_meetings_as_predicted(with_one_harvester(random_job(seed)))
}

test "with several, it does unless another is unloaded first" (seed: u64) {
  expect_meetings_as_predicted(random_job(seed))
}

test "that holds from any start too" (seed: u64) {
  for job in scattered_jobs(seed) { expect_meetings_as_predicted(job) }
}

test "a cart that waits for another harvester's cutting allows for that one's standing unload" {
  expect_meetings_as_predicted(random_job(7_362_336_206_250_713_801))
}

test "a harvester that passes its cart on the way to their meeting doesn't send it off" {
  expect_meetings_as_predicted(with_one_harvester(random_job(2760)))
}

test "the smallest and largest numbers that a job allows can be planned" {
  most = 1_000_000_000
  (kg, rate, speed, seconds) = (each(1, most), each(1, most), each(1, most), each(0, most))
  ground: List<Ground> = [:open, :open, :open, :open, :crop(kg), :crop(kg)]
  gate = Cell { row: 1, column: 0 }
  field = Field {
    grower: 0,
    rows: 2,
    columns: 3,
    ground,
    gate,
    to_store_s: seconds,
    from_previous_s: seconds,
  }

  harvester = Harvester {
    tank_kg: kg,
    spout: :left,
    unload_kg_per_s: rate,
    cutting_m_per_h: speed,
    driving_m_per_h: speed,
    turn_s: seconds,
  }

  outcome = combines.plan(Job {
    strip_cm: each(1, 10_000),
    rain_in_s: most,
    growers: [Grower { shares_with: [] }],
    fields: [field, field],
    harvesters: [harvester],
    carts: [Cart { capacity_kg: kg, unload_kg_per_s: rate, driving_m_per_h: each(1, most) }],
    trucks: [Truck { capacity_kg: kg, tip_s: seconds }],
  })

  expect outcome.acres_cut > 0.0
  if seconds == 0 and kg <= rate { expect outcome.growers[0].stored_kg == 4 * kg }
}

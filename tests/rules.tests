// Has the judges hold the plans for random jobs to the rules.

import /src/job { Cart, Job, Truck }
import /src/readings { moves_of }
import /src/samples
import ./jobs { JobKind, all_kinds_of_job, carrying_jobs, jobs_of_kind, random_job, scattered_jobs }
import ./judges { watch_dispatcher }
import ./referee { refereed }

fn expect_all_stored(job: Job) {
  outcome = refereed(job)
  expect outcome.acres_standing == 0.0 and outcome.ended_ms < job.rain_in_s * 1000
  for account in outcome.growers {
    expect account.standing_kg + account.in_tanks_kg + account.in_carts_kg + account.in_trucks_kg
      == 0
  }
}

fn expect_no_fault(kind: JobKind, seed: u64) {
  for job in jobs_of_kind(kind, seed) {
    expect_all_stored(job)
    watch_dispatcher(job)
  }
}

test "in dry weather, any kind of job has all of its grain stored, and no judge finds a fault" (
  seed: u64,
) {
  set_time_limit(120s)
  kind = each(JobKind.all)
  expect_no_fault(kind, seed *% u64(kind.seeds_per_draw) +% u64(each(0..kind.seeds_per_draw)))
}

test "a fixed run of each kind of job has all of its grain stored, and no judge finds a fault" {
  set_time_limit(120s)
  kind = each(JobKind.all)
  expect_no_fault(kind, u64(each(0..kind.fixed_seeds)))
}

// Random jobs seldom fill a cart on the gate itself, where it's held without making another move.
test "the foreman finds no fault where all of the crop is next to the gate" {
  row = "4".repeat(each(0..3)) + "G" + "4".repeat(each(0..3))
  watch_dispatcher(Job {
    ..samples.job_of(List.filled(each(1, 2), samples.field([row]))),
    harvesters: List.filled(each(2, 3), samples.harvester),
    carts: List.filled(each(1, 2), Cart { ..samples.cart, capacity_kg: each(400, 3000) }),
    trucks: List.filled(each(0, 1), Truck { ..samples.truck, capacity_kg: 400 }),
  })
}

test "the rules hold whenever the rain comes, and later rain never loses acres" (
  seed: u64,
  rain_in_s: u8,
) {
  job = Job { ..random_job(seed), rain_in_s: Int(rain_in_s) * 5 }
  expect refereed(job).acres_cut <= refereed(Job { ..job, rain_in_s: job.rain_in_s + 60 }).acres_cut
}

// The rain comes in the second that one of the moves ends, which is often its very moment.
test "the rain only cuts a plan short, and keeps a move that ends as it comes" (
  seed: u64,
  position: u16,
) {
  set_time_limit(120s)
  for dry in all_kinds_of_job(seed) {
    moves = moves_of(dry)
    if moves.is_empty() { continue }
    wet = Job { ..dry, rain_in_s: moves[Int(position) % moves.size].end_ms / 1000 }
    expect moves_of(wet) == moves.filter(event => event.end_ms <= wet.rain_in_s * 1000)
    _ = refereed(wet)
    watch_dispatcher(wet)
  }
}

test "the rules hold with none of one kind of machine" (seed: u64) {
  job = random_job(seed)
  for short in [
    Job { ..job, harvesters: [] },
    Job { ..job, carts: [] },
    Job { ..job, trucks: [] },
  ] {
    expect refereed(short).growers.all(account => account.stored_kg == 0)
  }
}

test "with no harvester, or no cart, the grain aboard the rest is still stored" (seed: u64) {
  for job in scattered_jobs(seed) + carrying_jobs(seed) {
    for account in refereed(Job { ..job, harvesters: [] }).growers {
      expect account.in_carts_kg == 0 and account.in_trucks_kg == 0
    }

    expect refereed(Job { ..job, carts: [] }).growers.all(account => account.in_trucks_kg == 0)
    watch_dispatcher(Job { ..job, harvesters: [] })
    watch_dispatcher(Job { ..job, carts: [] })
  }
}

// Takes jobs at a given time, and plans them again.

import random
import /combines { job_at }
import /src/job { CartStart, Grower, Field, HarvesterStart, Job, Truck, TruckStart }
import /src/readings { moves_of }
import /src/samples { cell, field, last_loads, second_field_first, short_day }
import ./jobs { all_kinds_of_job }
import ./judges { watch_dispatcher }
import ./referee { Referee, refereed }

test "the job at a time has each machine where it is, and a truck on the road at its destination" {
  var expected = Job { ..last_loads(), rain_in_s: 950 }
  expected.harvesters[0].start = HarvesterStart { field: 0, cell: cell(1, 3), heading: :east }
  expected.carts[0].start = CartStart { field: 0, cell: cell(1, 0), kg: 1800 }
  expected.trucks[0].start = TruckStart { place: :gate(0), kg_by_grower: [0], ready_in_s: 30 }
  expect job_at(last_loads(), 50) == expected

  outcome = refereed(expected)
  expect outcome.ended_ms == 119_000 and outcome.growers[0].stored_kg == 1800
}

test "a transfer that hasn't ended is dropped, but a tip's seconds are kept" {
  var expected = Job { ..last_loads(), rain_in_s: 995 }
  expected.trucks[0].start = TruckStart { place: :store, kg_by_grower: [2000], tip_done_s: 5 }
  expect job_at(last_loads(), 5) == expected
}

test "a time after the plan's end gives the finished state" {
  time_s = each(169, 170, 1000)
  var expected = Job { ..last_loads(), rain_in_s: 1000 - time_s }
  expected.harvesters[0].start = HarvesterStart { field: 0, cell: cell(1, 3), heading: :east }
  expected.carts[0].start = CartStart { field: 0, cell: cell(1, 0) }
  expected.trucks[0].start = TruckStart { place: :store, kg_by_grower: [0] }
  expect job_at(last_loads(), time_s) == expected
}

test "a time after the rain is refused, as is a bad job" {
  expect job_at(last_loads(), each(1001, Int.max_value())) fails :time_after_rain
  expect job_at(short_day([]), 0) fails :no_fields
}

test "a machine that still isn't ready keeps the rest of its wait" {
  var job = last_loads()
  job.carts[0].start = CartStart { field: 0, cell: cell(0, 3), kg: 1000, ready_in_s: 100 }
  later = job_at(job, 40)
  expect later.carts[0].start == CartStart { field: 0, cell: cell(0, 3), kg: 1000, ready_in_s: 60 }
  expect later.trucks[0].start?.ready_in_s == 40
}

test "a machine that isn't ready by the plan's end keeps the rest of its wait" {
  var job = last_loads()
  job.carts.push(samples.cart)
  job.carts[1].start = CartStart { field: 0, cell: cell(0, 0), ready_in_s: 900 }
  expect job_at(job, 600).carts[1].start?.ready_in_s == 300
}

test "a truck that's only about to set off isn't on the road yet" {
  expect job_at(last_loads(), 20).trucks[0].start == TruckStart { place: :store, kg_by_grower: [0] }
  expect job_at(last_loads(), 21).trucks[0].start
    == TruckStart { place: :gate(0), kg_by_grower: [0], ready_in_s: 59 }
}

test "an arrival is rounded up to a second" {
  var job = last_loads()
  job.carts[0].start = CartStart { field: 0, cell: cell(0, 3), kg: 1001 }

  // The truck is loaded by 89.005 s, and so reaches the store at 149.005 s.
  expect job_at(job, 100).trucks[0].start
    == TruckStart { place: :store, kg_by_grower: [1801], ready_in_s: 50 }
}

test "cut cells are open, and one that's being cut still stands" {
  expect job_at(second_field_first(), 9).fields
    == [field(["....", "G444"]), field(["....", "G.44"])]
}

test "a wait may be longer than any one road" {
  far = Field { ..field(["G."]), from_previous_s: 1_000_000_000 }
  job = short_day([far, far, far, field(["..", "G1"])])
  later = job_at(job, 10)
  expect later.harvesters[0].start
    == HarvesterStart { field: 3, cell: cell(1, 0), heading: :east, ready_in_s: 2_000_000_020 }
  expect refereed(later).acres_cut == 0.0
}

fn square_field(grower: Size) -> Field {
  var map: List<Text> = ["G" + "1".repeat(19)]
  map.grow_to(20, "1".repeat(20))
  field(map.map(line => line[..]), grower)
}

fn has_grain(job: Job) -> Bool { combines.plan(job).ended_ms > 0 }

test "a job that's replanned every five minutes stores all of each grower's grain" {
  set_time_limit(120s)
  var job = Job { ..short_day([square_field(0), square_field(1)]), rain_in_s: 100_000 }
  job.growers.push(Grower { shares_with: [] })
  job = Job {
    ..job,
    harvesters: job.harvesters + job.harvesters,
    carts: job.carts + job.carts,
    trucks: job.trucks + job.trucks,
  }

  var stored_kg = [0, 0]
  while has_grain(job) {
    for grower, account in refereed(Job { ..job, rain_in_s: 300 }).growers {
      stored_kg[grower] += account.stored_kg
    }

    job = job_at(job, 300)
  }

  expect stored_kg == [39_900, 39_900]
}

// Works out the job at a time from the plan's moves.
fn job_by_referee(job: Job, time_s: Int) -> Job {
  var referee = Referee.new(job)
  begun = moves_of(job).filter(event => event.start_ms <= time_s * 1000)
  for event in begun.filter(event => event.end_ms <= time_s * 1000) { referee.watch(event) }

  // A load that's never ready keeps the plan going, so that every road trip is seen to end.
  start = TruckStart { place: :store, kg_by_grower: [1], ready_in_s: Int.max_value() }
  stop_ms = min(time_s * 1000, combines.plan(job).ended_ms)
  for event in moves_of(job.with_truck(Truck { ..samples.truck, start })) {
    if event.move is :go_to_field(_) | :go_to_store(_) and event.start_ms < stop_ms < event.end_ms {
      referee.watch(event)
    }
  }

  referee.job_left(time_s, begun.filter(event => event.end_ms > time_s * 1000))
}

// The time is close to the end of one of the moves, and is often its very moment.
test "the job at any time is the one that the referee works out" (seed: u64, position: u16) {
  for job in all_kinds_of_job(seed) {
    moves = moves_of(job)
    if moves.is_empty() { continue }
    for event in [moves[Int(position) % moves.size], moves[moves.size - 1]] {
      time_s = event.end_ms / 1000 + Int(position) % 2
      expect job_at(job, time_s) == job_by_referee(job, time_s)
    }
  }
}

// Returns a grower's grain that's standing or aboard.
fn grain_kg(job: Job, grower: Size) -> Int {
  var kg = job.fields.sum(plot => if plot.grower == grower { plot.crop_kg() } else { 0 })
  for one in job.harvesters {
    if one.start is some(start) and job.fields[start.field].grower == grower { kg += start.kg }
  }

  for one in job.carts {
    start = one.start else continue
    if job.fields[start.field].grower == grower { kg += start.kg }
    kg += start.carried_kg_by_grower.get(grower) else 0
  }

  for one in job.trucks {
    if one.start is some(start) { kg += start.kg_by_grower.get(grower) else 0 }
  }

  kg
}

fn expect_replanning_to_lose_nothing(seed: u64) {
  var rng = random.new(seed)
  for first in all_kinds_of_job(seed) {
    var job = copy first
    for _ in 0..3 {
      time_s = rng.below(combines.plan(job).ended_ms / 2000 + 2)
      later = job_at(job, time_s)
      expect combines.find_problem(later) is none
      for grower, account in refereed(Job { ..job, rain_in_s: time_s }).growers {
        expect account.stored_kg + grain_kg(later, grower) == grain_kg(job, grower)
      }

      job = later
    }

    watch_dispatcher(job)
    for grower, account in refereed(job).growers {
      expect account.stored_kg == grain_kg(job, grower)
    }
  }
}

test "replanning loses and invents nothing, is never refused, and still stores it all" (seed: u64) {
  expect_replanning_to_lose_nothing(seed)
}

test "replanning a fixed run of jobs loses and invents nothing, and still stores it all" {
  set_time_limit(120s)
  for seed in 0..150 { expect_replanning_to_lose_nothing(u64(seed)) }
}

// Replans while a truck is tipping, which has to keep the part that's done.

import random
import /combines { job_at }
import /src/job { Cart, CartStart, Job, LongSeconds, TruckPlace, TruckStart }
import /src/problems { BadStart }
import /src/readings { first_move, moves_of }
import /src/samples { cell, field, last_loads, short_day }
import ./days { day, rectangle }
import ./jobs { carrying_jobs, scattered_jobs }
import ./judges { expect_end }

fn at_store(tip_done_s: LongSeconds, ready_in_s: LongSeconds = 0) -> TruckStart {
  TruckStart { place: :store, kg_by_grower: [2000], ready_in_s, tip_done_s }
}

// Has no machine but a truck, which tips in 20 s.
fn lone_truck(start: TruckStart) -> Job {
  var job = Job { ..short_day([field(["....", "G..."])]), harvesters: [], carts: [] }
  job.trucks[0].start = start
  job
}

test "the job during a tip has the grain aboard, and the seconds that are done" {
  later = job_at(lone_truck(at_store(0)), 15)
  expect later.trucks[0].start == at_store(15)
  expect_end(later, ended_s: 5, stored_kg: 2000)
  expect job_at(later, 3).trucks[0].start == at_store(18)
  expect job_at(later, 5).trucks[0].start == TruckStart { place: :store, kg_by_grower: [0] }
}

test "a whole tip may be done, but no more" {
  expect_end(lone_truck(at_store(20)), ended_s: 0, stored_kg: 2000)

  place = each(TruckPlace.store, TruckPlace.gate(0))
  problem =
    combines.find_problem(lone_truck(TruckStart { ..at_store(each(21, Int.max_value())), place }))
  expect "{try problem}"
    == "the start of truck 0 has more seconds of its tip done than the tip takes"
}

// The harvester and the cart have their last loads, and the truck starts empty.
fn empty_truck(place: TruckPlace, tip_done_s: LongSeconds) -> Job {
  var job = last_loads()
  job.trucks[0].start = TruckStart { place, tip_done_s }
  job
}

test "an empty truck's seconds of a tip change nothing, but too many are still refused" {
  (plain, tipped) = (empty_truck(:gate(0), 0), empty_truck(:gate(0), 20))
  expect combines.plan(tipped) == combines.plan(plain) and moves_of(tipped) == moves_of(plain)

  too_many = empty_truck(each(TruckPlace.gate(0), TruckPlace.store), 21)
  expect combines.plan(too_many) fails :bad_start(BadStart {
    machine: :truck(0),
    fault: :over_tip_time,
  })
}

test "the seconds of a tip are ignored at a gate" {
  job = lone_truck(TruckStart { ..at_store(15), place: :gate(0) })
  expect_end(job, ended_s: 80, stored_kg: 2000)
  expect job_at(job, each(0, 30, 60)).trucks[0].start?.tip_done_s == 0
}

test "the seconds that are done only shorten the first tip, and not if the truck starts empty" {
  var job = lone_truck(at_store(15))
  job.carts = [Cart { ..samples.cart, start: CartStart { field: 0, cell: cell(1, 0), kg: 1000 } }]
  expect_end(job, ended_s: 150, stored_kg: 3000)

  job.trucks[0].start = TruckStart { ..at_store(15), kg_by_grower: [0] }
  expect_end(job, ended_s: 145, stored_kg: 1000)
}

test "a truck that isn't ready keeps its seconds, and adds to them once it is" {
  job = lone_truck(at_store(15, ready_in_s: 100))
  expect job_at(job, 99).trucks[0].start == at_store(15, ready_in_s: 1)
  expect job_at(job, 100).trucks[0].start == at_store(15)
  expect job_at(job, 102).trucks[0].start == at_store(17)
}

test "an empty truck keeps its seconds of a tip until it's ready, though the plan has ended" {
  job = lone_truck(TruckStart { place: :gate(0), ready_in_s: 100, tip_done_s: 15 })
  expect job_at(job, 99).trucks[0].start?.tip_done_s == 15
  expect job_at(job, 100).trucks[0].start?.tip_done_s == 0
}

test "a day that's replanned every five minutes stores its grain, though a tip takes ten" {
  set_time_limit(120s)
  var job = Job { ..day([rectangle(60, 60)]), rain_in_s: 14_400 }, stored_kg = 0
  while job.rain_in_s > 0 {
    stored_kg += combines.plan(job.until(300)).growers[0].stored_kg
    job = job_at(job, 300)
  }

  expect stored_kg >= 200_000
}

test "however often a tip is replanned, it ends within a second of when it would have" (seed: u64) {
  var rng = random.new(seed)
  for first in scattered_jobs(seed) + carrying_jobs(seed) {
    tips = moves_of(first).filter(event => event.move is :tip(_) and event.end_ms > event.start_ms)
    tip = rng.choice(tips) else continue

    var job = copy first, passed_s = 0, time_s = tip.start_ms.ceil_div(1000) + rng.below(20)
    while time_s * 1000 < tip.end_ms {
      job = job_at(job, time_s - passed_s)
      rest = try first_move(job, move => move == tip.move)
      expect rest.start_ms == 0 and tip.end_ms <= time_s * 1000 + rest.end_ms < tip.end_ms + 1000
      (passed_s, time_s) = (time_s, time_s + rng.below(40))
    }
  }
}

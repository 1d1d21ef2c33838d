// Compares the plans for random jobs with and without a machine that isn't ready (rule 10).

import /combines
import /src/job { Job, LongSeconds }
import /src/outcome { Outcome }
import /src/readings { moves_of }
import ./jobs { carrying_jobs, random_job, scattered_jobs }

type Kind = harvester | cart | truck

// Takes one machine out of a job.
fn without(take job: Job, kind: Kind, index: Size) -> Job {
  match kind {
    :harvester => _ = job.harvesters.remove(index)
    :cart => _ = job.carts.remove(index)
    :truck => _ = job.trucks.remove(index)
  }

  job
}

// Makes one machine wait where it starts, and may take its load away.
fn delayed(
  take job: Job,
  kind: Kind,
  index: Size,
  ready_in_s: LongSeconds,
  keeps_load: Bool,
) -> Job {
  match kind {
    :harvester => {
      var start = job.harvester_start(job.harvesters[index])
      (start.ready_in_s, start.kg) = (ready_in_s, if keeps_load { start.kg } else { 0 })
      job.harvesters[index].start = start
    }
    :cart => {
      var start = job.cart_start(job.carts[index])
      (start.ready_in_s, start.kg) = (ready_in_s, if keeps_load { start.kg } else { 0 })
      if not keeps_load { start.carried_kg_by_grower.clear() }
      job.carts[index].start = start
    }
    :truck => {
      var start = job.truck_start(job.trucks[index])
      start.ready_in_s = ready_in_s
      if not keeps_load { start.kg_by_grower.clear() }
      job.trucks[index].start = start
    }
  }

  job
}

fn last_of(job: Job, kind: Kind) -> Size {
  match kind {
    :harvester => job.harvesters.size - 1
    :cart => job.carts.size - 1
    :truck => job.trucks.size - 1
  }
}

// Gives the outcome that's left if one machine is struck out, and those after it move up.
fn struck_out(take outcome: Outcome, kind: Kind, index: Size) -> Outcome {
  match kind {
    :harvester => {
      sheet = outcome.harvesters.remove(index)
      for cause, ms in sheet.idle_ms { outcome.all_harvesters.idle_ms[cause] -= ms }
    }
    :cart => _ = outcome.carts.remove(index)
    :truck => _ = outcome.trucks.remove(index)
  }

  for edit call in outcome.calls {
    if kind == :harvester and call.harvester > index { call.harvester -= 1 }
    if kind == :cart and call.cart > index { call.cart -= 1 }
  }

  outcome
}

test "an empty machine that isn't ready until after the rain changes nothing for the others" (
  seed: u64,
  kind: Kind,
  position: u8,
) {
  for dry in scattered_jobs(seed) + [random_job(seed)] + carrying_jobs(seed) {
    for rain_in_s in [400, 1_000_000] {
      job = Job { ..dry, rain_in_s }
      index = Int(position) % (last_of(job, kind) + 1)
      outcome = combines.plan(delayed(job, kind, index, rain_in_s + 1, keeps_load: false))
      expect struck_out(outcome, kind, index) == combines.plan(without(job, kind, index))
    }
  }
}

test "until a loaded machine is ready, the others make the moves that they would without it" (
  seed: u64,
  kind: Kind,
  wait_s: u8,
) {
  for job in scattered_jobs(seed) + carrying_jobs(seed) {
    (index, ready_in_s) = (last_of(job, kind), Int(wait_s) * 4)
    short = without(job, kind, index)
    until_ms = min(ready_in_s * 1000, combines.plan(short).ended_ms)
    moves = moves_of(delayed(job, kind, index, ready_in_s, keeps_load: true))
    expect moves.filter(event => event.end_ms < until_ms)
      == moves_of(short).filter(event => event.end_ms < until_ms)
  }
}

test "a start that's ready at once, empty, at the first gate, is the same as none" (
  seed: u64,
  kind: Kind,
) {
  job = random_job(seed)
  expect combines.plan(delayed(job, kind, 0, 0, keeps_load: true)) == combines.plan(job)
}

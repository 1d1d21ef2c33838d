// Holds each meeting of a cart and a harvester to the time that was predicted for it.

import /combines
import /src/crew { Call }
import /src/job { Job }
import /src/moves { Event }
import /src/readings { moves_of }
import ./jobs { random_job, scattered_jobs }

data Unload { start_ms: Int, end_ms: Int, harvester: Size, cart: Size, is_moving: Bool }

fn unload_in(event: Event) -> Unload? {
  (harvester, cart, is_moving) = match event.move {
    :unload_moving(unload) => (unload.harvester, unload.cart, true)
    :unload_standing(unload) => (unload.harvester, unload.cart, false)
    else => return none
  }

  Unload { start_ms: event.start_ms, end_ms: event.end_ms, harvester, cart, is_moving }
}

// A cart may count on another harvester's cutting, which that one's unloading can put off. The
// prediction only allows for a standing unload that has already begun.
fn could_upset(unload: Unload, call: Call) -> Bool {
  unload.harvester != call.harvester
    and unload.start_ms < call.meet_ms
    and if unload.is_moving { unload.end_ms > call.sent_ms } else { unload.start_ms > call.sent_ms }
}

fn expect_meetings_as_predicted(job: Job) {
  unloads = moves_of(job).filter_map(unload_in)
  starts = Set.of(unloads.map(unload => (unload.start_ms, unload.harvester, unload.cart)))
  for call in combines.plan(job).calls {
    if call.is_moving { expect call.meet_ms < call.stop_ms }

    // A harvester that has stopped may have to turn its spout to the cart first.
    turned_ms = call.stop_ms + job.harvesters[call.harvester].turn_s * 1000
    latest_ms = if call.is_moving { call.meet_ms } else { max(call.meet_ms, turned_ms) }
    expect starts.has((call.meet_ms, call.harvester, call.cart))
      or starts.has((latest_ms, call.harvester, call.cart))
      or unloads.any(unload => could_upset(unload, call))
  }
}

fn with_one_harvester(job: Job) -> Job { Job { ..job, harvesters: job.harvesters[..1] } }

test "a lone harvester's cart starts unloading at the time that was predicted" (seed: u64) {
  expect_meetings_as_predicted(with_one_harvester(random_job(seed)))
}

test "unloading starts at the predicted time, unless another harvester is unloaded first" (
  seed: u64,
) {
  expect_meetings_as_predicted(random_job(seed))
}

test "from any start, unloading begins as predicted, unless another is unloaded first" (seed: u64) {
  for job in scattered_jobs(seed) { expect_meetings_as_predicted(job) }
}

test "a cart that waits for another harvester's cutting allows for that one's standing unload" {
  expect_meetings_as_predicted(random_job(7_362_336_206_250_713_801))
}

test "a harvester that passes its cart on the way to their meeting doesn't send it off" {
  expect_meetings_as_predicted(with_one_harvester(random_job(2760)))
}

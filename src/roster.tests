import ./job { TruckStart }
import ./moves { TruckLoading }
import ./samples { field, job_of }

expect Cause.all.size == cause_count

fn all_admitted(job: Job) -> Roster {
  var roster = Roster.new(job)
  while roster.admit() is not none {}
  roster
}

test "a move holds both of its machines until it ends" {
  var roster = all_admitted(job_of([field(["G"])]))
  loading: Move = :load_truck(TruckLoading { cart: 0, truck: 0, kg: 1 })
  roster.begin(loading, 40, :working)
  roster.wait(:harvester(0), :no_cart)
  expect roster.is_busy(:cart(0))
    and roster.is_busy(:truck(0))
    and not roster.is_busy(:harvester(0))

  expect roster.run_clock(40) == [Event { start_ms: 0, end_ms: 40, move: loading }]
  expect not roster.is_busy(:cart(0)) and not roster.is_busy(:truck(0))
  expect roster.sheet(:truck(0)) == TimeSheet { working_ms: 40 }
  expect roster.sheet(:harvester(0)).idle_ms[Int(Cause.no_cart)] == 40
}

test "a move that the limit cuts short takes up time, but doesn't end" {
  var roster = all_admitted(job_of([field(["G"])]))
  roster.begin(:go_to_store(0), 41, :driving)
  expect roster.run_clock(40).is_empty() and roster.now_ms == 40
  expect roster.sheet(:truck(0)) == TimeSheet { driving_ms: 40 }
}

test "the clock stops for a machine that becomes ready, and not before" {
  var job = job_of([field(["G"])])
  job.trucks[0].start = TruckStart { place: :store, ready_in_s: 2 }
  var roster = all_admitted(job)
  expect roster.run_clock(1999).is_empty() and roster.admit() is none
  expect roster.is_busy(:truck(0)) and not roster.is_ready(:truck(0))

  expect roster.run_clock(each(2000, 9000)).is_empty() and roster.now_ms == 2000
  expect roster.admit() == :truck(0) and not roster.is_busy(:truck(0))
  expect roster.sheet(:truck(0)).idle_ms[Int(Cause.not_ready)] == 2000
}

import ./samples { cart, field, job_of, truck }

fn long_field(to_store_s: Int) -> Job {
  var job = job_of([field([".".repeat(61), "G" + "2".repeat(60)])])
  job.fields[0].to_store_s = to_store_s
  job
}

test "with the store far away, a truck saves more than a cart" {
  comparison =
    compare(Job { ..long_field(3600), carts: [Cart { ..cart, capacity_kg: 1000 }] }, cart, truck)
  (by_cart, by_truck) = (comparison.extra_cart, comparison.extra_truck)
  expect (try by_truck.cut_by_ms) < -7000 * 1000 and by_truck.halted_ms < -7000 * 1000
  expect (try by_cart.cut_by_ms) > (try by_truck.cut_by_ms)
  expect by_truck.acres_cut == 0.0 and by_truck.stored_kg == 0
  expect by_truck.outcome.trucks.size == 2 and by_truck.outcome.carts.size == 1
}

test "with the store close by, a cart cuts more acres before the rain, and a truck doesn't" {
  comparison = compare(Job { ..long_field(1), rain_in_s: 300 }, cart, truck)
  expect comparison.extra_cart.acres_cut > 0.0 and comparison.extra_cart.halted_ms < 0
  expect comparison.extra_cart.cut_by_ms is none
  expect comparison.extra_truck.acres_cut == 0.0
}

test "a first truck gets all of the grain stored" {
  comparison = compare(Job { ..long_field(60), trucks: [] }, cart, truck)
  expect comparison.extra_truck.stored_kg == 12_000 and comparison.extra_cart.stored_kg == 0
}

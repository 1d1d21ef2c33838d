import ./job { Cart }
import ./outcome { Account }
import ./readings { idle_ms, stored_by_grower }
import ./samples { field, job_of }

test "with no cart, a harvester cuts until its tank is full, and then waits for the rain" {
  outcome = outcome_of(Job { ..job_of([field(["G33333"])]), carts: [], rain_in_s: 100 })
  expect outcome.growers[0]
    == Account { standing_kg: 600, in_tanks_kg: 900, in_carts_kg: 0, in_trucks_kg: 0, stored_kg: 0 }
  expect outcome.all_harvesters.working_ms == 15_000
    and idle_ms(outcome.all_harvesters, :no_cart) == 85_000
  expect outcome.cut_by_ms is none and outcome.ended_ms == 100_000

  // Three cells are 300 square meters.
  expect outcome.acres_cut.to_fixed(5) == "0.07413"
    and outcome.acres_standing.to_fixed(5) == "0.04942"
}

test "a cell only counts if it's finished by the rain" {
  job = job_of([field(["G11111"])])
  expect outcome_of(Job { ..job, rain_in_s: 0 }).growers[0].standing_kg == 500
  expect outcome_of(Job { ..job, rain_in_s: 9 }).growers[0].standing_kg == 400
  expect outcome_of(Job { ..job, rain_in_s: 10 }).growers[0].standing_kg == 300
}

test "a second harvester waits for the first to cut a way in" {
  job = job_of([field(["G000", "#0##", "#0##"])])
  outcome = outcome_of(Job { ..job, harvesters: List.filled(2, samples.harvester) })
  expect outcome.acres_standing == 0.0 and idle_ms(outcome.harvesters[1], :no_way_in) == 5000
}

test "a job with no crop is over at once" {
  outcome = outcome_of(job_of([field(["G."])]))
  expect outcome.cut_by_ms == 0 and outcome.ended_ms == 0
}

fn with_big_cart(map: [Str]) -> Job {
  Job {
    ..job_of([field(map)]),
    carts: [Cart { ..samples.cart, capacity_kg: 100_000 }],
    trucks: [],
    rain_in_s: 1000,
  }
}

test "a cart on the spout side keeps a harvester from ever stopping for a full tank" {
  outcome = outcome_of(with_big_cart([".".repeat(31), "G" + "1".repeat(30)]))
  expect outcome.cut_by_ms == 30 * 5000 and outcome.growers[0].in_carts_kg == 3000

  first = outcome.calls[0]
  expect first.is_moving and first.stop_ms == 50_000 and first.stop_kg == 1000
}

test "a cart on the other side can't, so the harvester turns to unload behind it" {
  outcome = outcome_of(with_big_cart(["G" + "1".repeat(15), ".".repeat(16)]))

  // It loses 3 s to turn, 10 s to unload and 3 s to turn back.
  expect outcome.cut_by_ms == 15 * 5000 + 16_000 and outcome.growers[0].in_carts_kg == 1500
  expect idle_ms(outcome.all_harvesters, :spout_blocked) >= 13_000
}

test "a cart that's smaller than the tank takes what it can" {
  job = Job {
    ..with_big_cart(["....", "G555"]),
    carts: [Cart { ..samples.cart, capacity_kg: 300 }],
  }

  expect outcome_of(job).growers[0].in_carts_kg == 300
}

test "of two carts at the gate, the one that would get there sooner is sent" {
  var job = with_big_cart(["...", "G44"])
  job.carts.push(job.carts[0])
  slower = each(0, 1)
  job.carts[slower].driving_m_per_h = 18_000
  expect outcome_of(job).calls[0].cart == 1 - slower
}

test "a harvest that can be followed by hand" {
  outcome = outcome_of(job_of([field(["...", "G44"])]))

  // The cart meets the harvester after one cell, and they cut the other side by side, by 10 s. The
  // last 300 kg take 3 s, the gate 3 s, the truck 4 s, the road 60 s and the tipping 20 s.
  expect outcome.cut_by_ms == 10_000 and outcome.ended_ms == 100_000
  expect outcome.growers[0].stored_kg == 800
  expect outcome.trucks[0].driving_ms == 60_000 and idle_ms(outcome.trucks[0], :no_grain) == 16_000
  expect idle_ms(outcome.all_harvesters, :unloading) == 3000
}

test "when the store is far away, the idle time is put down to the truck" {
  var job = job_of([field([".".repeat(41), "G" + "5".repeat(40)])])
  job.fields[0].to_store_s = 3600
  outcome = outcome_of(job)
  expect outcome.growers[0].stored_kg == 20_000
  expect idle_ms(outcome.all_harvesters, :no_truck) > 2 * 7000 * 1000
  expect idle_ms(outcome.all_harvesters, :no_cart) < 600 * 1000
}

fn two_neighbors() -> Job {
  job_of([field(["...", "G44"]), field(["...", "G33"], grower: 1)])
}

fn trips_to_store(job: Job) -> Int {
  var trips = 0
  _ = run(job, event => if event.move is :tip(_) { trips += 1 })
  trips
}

test "a truck takes a part load to the store before it takes another grower's grain" {
  var job = two_neighbors()
  job.growers[each(0, 1)].shares_with = [0, 1]
  expect trips_to_store(job) == 2
  expect stored_by_grower(outcome_of(job)) == [800, 600, 0]
}

test "growers who both allow it share a truck, and each gets their own grain" {
  var job = two_neighbors()
  (job.growers[0].shares_with, job.growers[1].shares_with) = ([1], [0])
  expect trips_to_store(job) == 1
  expect stored_by_grower(outcome_of(job)) == [800, 600, 0]
}

test "the crew drives past a field that has no crop" {
  outcome = outcome_of(job_of([field(["G."]), field(["G."]), field(["..", "G1"])]))
  expect outcome.fields.map(field => field.cut_by_ms) == [0, 0, 2 * 30_000 + 5000]
}

test "a harvester with no strip left moves on while another finishes" {
  job = job_of([field([".".repeat(21), "G" + "1".repeat(20)]), field(["..", "G1"], grower: 1)])
  outcome = outcome_of(Job { ..job, harvesters: List.filled(2, samples.harvester) })
  expect outcome.fields.map(field => field.cut_by_ms) == [100_000, 35_000]
  expect stored_by_grower(outcome) == [2000, 100, 0]
}

test "a harvester that gets to a small block first doesn't keep it all" {
  var map: List<Text> = ["G" + ".".repeat(199)]
  for _ in 0..24 { map.push("." + "0".repeat(24) + ".".repeat(175)) }
  map.push(".".repeat(200))

  // The first field holds one of the two back.
  job = job_of([field(["G" + "0".repeat(22)]), field(map.map(line => line[..]))])
  outcome = outcome_of(Job { ..job, harvesters: List.filled(2, samples.harvester) })
  expect idle_ms(outcome.all_harvesters, :no_way_in) == 0
}

// The harvester fills up in the second field, and there's no truck.
fn without_trucks(first_map: [Str]) -> Job {
  Job { ..job_of([field(first_map), field(["....", "G444"])]), trucks: [], rain_in_s: 300 }
}

test "waiting for a cart that's held at the last field's gate is put down to the truck" {
  outcome = outcome_of(without_trucks(["...", "G44"]))
  expect idle_ms(outcome.carts[0], :no_truck) == 284_000
  expect idle_ms(outcome.all_harvesters, :no_truck) == 240_000
  expect idle_ms(outcome.all_harvesters, :no_cart) == 0
}

test "with no cart to be held, a wait is put down to the cart, though there's no truck either" {
  outcome = outcome_of(Job { ..without_trucks(["...", "G.."]), carts: [] })
  expect idle_ms(outcome.all_harvesters, :no_cart) == 260_000
  expect idle_ms(outcome.all_harvesters, :no_truck) == 0
}

test "a cart that another harvester fills on the gate is held from that moment" {
  outcome = outcome_of(Job {
    ..job_of([field(["4G44"])]),
    harvesters: List.filled(2, samples.harvester),
    carts: [Cart { ..samples.cart, capacity_kg: 400 }],
    trucks: [],
    rain_in_s: 100,
  })

  // The first harvester stops at 10 s, and the second has filled the cart by 15 s.
  expect idle_ms(outcome.carts[0], :no_truck) == 85_000
  expect idle_ms(outcome.harvesters[0], :no_truck) == 85_000
  expect idle_ms(outcome.harvesters[0], :no_cart) == 5000
}

// The first harvester is shut out from 10 s. At 13 s the second takes the last strip, but is too
// full to set off for it, so no move begins or ends.
fn last_strip_taken_by_a_full_harvester(bottom_row: Str) -> Job {
  Job {
    ..job_of([field(["#99", "9.#", bottom_row])]),
    harvesters: List.filled(2, samples.harvester),
    carts: [],
    rain_in_s: 100,
  }
}

test "a harvester that's shut out waits for a cart as soon as the last strip is taken" {
  sheet = outcome_of(last_strip_taken_by_a_full_harvester("G55")).harvesters[0]
  expect idle_ms(sheet, :no_way_in) == 3000 and idle_ms(sheet, :no_cart) == 87_000
}

test "an empty harvester that's shut out leaves for the next field once the last strip is taken" {
  var job = last_strip_taken_by_a_full_harvester("G00")
  job.fields.push(field(["G1"]))

  // It takes 3 s to turn, 4 s to the gate, 30 s on the road and 5 s to cut.
  expect outcome_of(job).fields[1].cut_by_ms == 13_000 + 42_000
}

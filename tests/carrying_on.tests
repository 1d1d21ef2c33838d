// Plans in which a cart may take its leftover on to the next field, and that can be followed by
// hand.

import /combines
import /src/job { Cart, CartStart, Grower, HarvesterStart, Job, Kg, Truck, TruckStart }
import /src/moves { Event, Move, RoadTrip, TruckLoading }
import /src/problems { BadStart, StartFault }
import /src/readings { first_move, idle_ms, moves_of, stored_by_grower }
import /src/samples { cell, field, short_day }
import ./jobs { carrying_jobs }
import ./judges { watch_dispatcher }
import ./referee { refereed }

// The cart has a leftover on the first gate, and the harvester waits for it in the second field.
fn leftover() -> Job {
  var job = short_day(List.filled(2, field(["....", "G..."])))
  job.harvesters[0].start = HarvesterStart { field: 1, cell: cell(1, 3), heading: :east, kg: 800 }
  job.carts[0].start = CartStart { field: 0, cell: cell(1, 0), kg: 1000 }
  job.carts[0].carry_on_kg = 1000
  job.trucks[0].start = TruckStart { place: :store, ready_in_s: 200 }
  job
}

// Returns when a cart first sets off by road.
fn leaves_ms(job: Job, cart: Size = 0) -> Int? {
  first_move(job, move => move is :go_to_field(trip) and trip.machine == :cart(cart))?.start_ms
}

test "a cart takes its leftover on at once, and works in the next field" {
  var job = leftover()
  job.carts[0].carry_on_kg = each(1000, 9000, Int.max_value())
  moves = moves_of(job)
  trip = RoadTrip { machine: :cart(0), field: 1 }
  expect moves[0] == Event { start_ms: 0, end_ms: 30_000, move: :go_to_field(trip) }
  expect moves.last_where(event => event.move is :unload_standing(_))?.end_ms == 42_000
  expect moves.last_where(event => event.move is :drive(_))?.end_ms == 46_000

  outcome = refereed(job)
  expect idle_ms(outcome.harvesters[0], :no_cart) == 30_000
  expect idle_ms(outcome.harvesters[0], :no_truck) == 0 and outcome.carts[0].driving_ms == 38_000
  expect outcome.ended_ms == 349_000 and stored_by_grower(outcome) == [1800]
  expect outcome == combines.plan(leftover())
}

test "with a kilogram too much, or no carry-on weight, a cart waits for the truck" {
  var job = leftover()
  plain = Cart { ..samples.cart, start: job.carts[0].start }
  job.carts[0] = each(plain, Cart { ..plain, carry_on_kg: 999 })
  outcome = refereed(job)
  expect idle_ms(outcome.harvesters[0], :no_truck) == 260_000
  expect outcome.ended_ms == 395_000 and stored_by_grower(outcome) == [1800]
}

test "a cart loads a truck that's at the gate before it carries on" {
  var job = leftover()
  job.trucks[0].start = TruckStart { place: :gate(0) }
  expect leaves_ms(job) == 5000 and combines.job_at(job, 6).carts[0].start?.kg == 0
  expect refereed(job).ended_ms == 135_000
}

test "a cart carries on what the truck at the gate has no room for" {
  var job = leftover()
  job.carts[0].carry_on_kg = 500
  job.trucks[0].start = TruckStart { place: :gate(0), kg_by_grower: [4400] }
  expect leaves_ms(job) == 3000 and combines.job_at(job, 4).carts[0].start?.kg == 400

  outcome = refereed(job)
  expect outcome.ended_ms == 229_000 and stored_by_grower(outcome) == [6200]
}

test "a cart that may carry on doesn't wait for a truck that's on the road" {
  var job = leftover()
  job.carts[0].start = CartStart { field: 0, cell: cell(1, 3), kg: 1000 }
  job.trucks[0].start = TruckStart { place: :store }
  to_first_gate = RoadTrip { machine: :truck(0), field: 0 }
  expect moves_of(job).has(Event { start_ms: 0, end_ms: 60_000, move: :go_to_field(to_first_gate) })
  expect leaves_ms(job) == 3000

  outcome = refereed(job)
  expect outcome.ended_ms == 179_000 and stored_by_grower(outcome) == [1800]
}

test "a cart that may carry on doesn't wait for a truck that another cart is loading" {
  var job = leftover()
  job.carts = job.carts + job.carts
  job.trucks[0].start = TruckStart { place: :gate(0) }
  expect leaves_ms(job, cart: 1) == 0 and stored_by_grower(refereed(job)) == [2800]
}

test "a cart with a leftover stays if it would go nowhere when empty" {
  var job = leftover()
  job.harvesters[0].start = HarvesterStart { field: 1, cell: cell(1, 3), heading: :east }
  outcome = refereed(job)
  expect leaves_ms(job) is none and idle_ms(outcome.carts[0], :no_truck) == 260_000
  expect outcome.ended_ms == 345_000 and stored_by_grower(outcome) == [1000]
}

test "a held cart leaves as soon as it has somewhere to go" {
  var job = leftover()
  job.harvesters[0].start = HarvesterStart {
    field: 1,
    cell: cell(1, 3),
    heading: :east,
    kg: 800,
    ready_in_s: 50,
  }

  expect leaves_ms(job) == 50_000 and stored_by_grower(refereed(job)) == [1800]
}

test "a loaded cart stays while its own field has grain to collect" {
  var job = Job { ..leftover(), rain_in_s: 100 }
  job.fields[0] = field(["....", "G..4"])
  outcome = refereed(job)
  expect moves_of(job).is_empty() and outcome.carts[0].driving_ms == 0
  expect idle_ms(outcome.carts[0], :no_truck) == 100_000
  expect idle_ms(outcome.harvesters[0], :no_truck) == 100_000
}

test "the job at a time keeps the load and the carry-on weight of a cart on the road" {
  later = combines.job_at(leftover(), 10)
  expect later.carts[0].start == CartStart { field: 1, cell: cell(1, 0), kg: 1000, ready_in_s: 20 }
  expect later.carts[0].carry_on_kg == 1000

  outcome = refereed(later)
  expect outcome.ended_ms == 339_000 and stored_by_grower(outcome) == [1800]
}

test "a comparison's extra cart carries on" {
  var job = Job { ..leftover(), carts: [] }
  job.harvesters.push(samples.harvester)
  job.harvesters[1].start = HarvesterStart { field: 0, cell: cell(1, 3), heading: :east, kg: 500 }
  cart = Cart { ..samples.cart, carry_on_kg: 500 }
  outcome = combines.compare(job, cart, samples.truck).extra_cart.outcome
  expect outcome == refereed(job.with_cart(cart))
  expect idle_ms(outcome.all_harvesters, :no_truck) == 0 and stored_by_grower(outcome) == [1300]
}

// Grower 1 shares with growers 0 and 2, who don't share with each other. The second field is 1's.
fn neighbors() -> Job {
  var job = leftover()
  partners: List<List<Size>> = [[1], [0, 2], [1]]
  job.growers = partners.map(list => Grower { shares_with: list })
  job.fields[1].grower = 1
  job
}

// The cart starts on the second gate, with grain that it has carried in.
fn carried_in(kg: Kg, carried_kg_by_grower: [Kg]) -> Job {
  var job = neighbors()
  job.carts[0].start = CartStart { field: 1, cell: cell(1, 0), kg, carried_kg_by_grower }
  job
}

test "grain that a cart starts with is stored under its own grower's name" {
  expect stored_by_grower(refereed(carried_in(100, [700]))) == [700, 900, 0]
  expect stored_by_grower(refereed(carried_in(100, [0, 20, 3]))) == [0, 920, 3]
}

test "a start is refused if the grain that was carried in doesn't fit or may not share" {
  var lone = carried_in(0, [1])
  lone.growers[each(0, 1)].shares_with = []
  cases: List<(Job, StartFault)> = [
    (carried_in(1, [3000]), :overloaded),
    (carried_in(0, [0, 0, 0, 0]), :unknown_grower),
    (carried_in(0, [1, 0, 1]), :not_shared),
    (lone, :not_shared),
  ]

  for (job, fault) in cases {
    expect combines.find_problem(job) == :bad_start(BadStart { machine: :cart(0), fault })
  }
}

test "an extra cart can't have carried grain in" {
  extra = carried_in(0, [1]).carts[0]
  expect combines.compare(neighbors(), extra, samples.truck) fails :bad_start(BadStart {
    machine: :cart(1),
    fault: :not_empty,
  })
}

test "a part load that can't share with a held cart's goes to the store, and the truck returns" {
  var job = carried_in(2000, [1000])
  job.trucks[0].start = TruckStart { place: :gate(1), kg_by_grower: [0, 0, 500] }
  expect moves_of(job)[0] == Event { start_ms: 0, end_ms: 60_000, move: :go_to_store(0) }
  expect stored_by_grower(refereed(job)) == [1000, 2800, 500]
}

test "a part load that has to make way first takes what it may, and no spare truck is called" {
  var job = carried_in(2000, [1000])
  job.carts.push(Cart { ..samples.cart, start: CartStart { field: 1, cell: cell(1, 0), kg: 400 } })
  job.trucks[0].start = TruckStart { place: :gate(1), kg_by_grower: [0, 0, 500] }
  job.trucks.grow_by(2, Truck { ..samples.truck, capacity_kg: 3000 })
  job.harvesters[0].start = HarvesterStart { field: 0, cell: cell(1, 3), heading: :east, kg: 800 }

  first_moves = moves_of(job).filter(event => event.start_ms == 0).map(event => event.move)
  expect first_moves == [
    :load_truck(TruckLoading { cart: 1, truck: 0, kg: 400 }),
    :go_to_field(RoadTrip { machine: :truck(1), field: 1 }),
  ]

  watch_dispatcher(job)
}

test "a part load makes way for a leftover that has come by road" {
  var job = neighbors()
  job.trucks[0].start = TruckStart { place: :gate(1), kg_by_grower: [0, 0, 500] }
  expect first_move(job, move => move is :go_to_store(_))?.start_ms == 46_000
  expect stored_by_grower(refereed(job)) == [1000, 800, 500]
}

test "a leftover goes on to a neighbor who shares, and stays under its own grower's name" {
  expect moves_of(neighbors()) == moves_of(leftover())
  expect stored_by_grower(refereed(neighbors())) == [1000, 800, 0]

  on_the_road = combines.job_at(neighbors(), 10)
  expect on_the_road.carts[0].start
    == CartStart { field: 1, cell: cell(1, 0), ready_in_s: 20, carried_kg_by_grower: [1000, 0, 0] }
  mixed = combines.job_at(neighbors(), 50)
  expect mixed.carts[0].start
    == CartStart { field: 1, cell: cell(1, 0), kg: 800, carried_kg_by_grower: [1000, 0, 0] }
  expect stored_by_grower(refereed(each(on_the_road, mixed))) == [1000, 800, 0]
}

test "a leftover waits for the truck unless its grower and the next field's list each other" {
  var job = neighbors()
  job.growers[each(0, 1)].shares_with = []
  outcome = refereed(job)
  expect idle_ms(outcome.harvesters[0], :no_truck) == 260_000
    and stored_by_grower(outcome) == [1000, 800, 0]

  var plain = copy job
  plain.carts[0].carry_on_kg = 0
  expect outcome == combines.plan(plain)
}

test "a mixed leftover only goes on to a grower who shares with all of its owners" {
  var job = neighbors()
  job.fields.push(field(["....", "G..4"], grower: 2))
  job.carts[0].carry_on_kg = 3000
  third_gate: Move = :go_to_field(RoadTrip { machine: :cart(0), field: 2 })
  expect first_move(job, move => move == third_gate)?.start_ms == 269_000
  expect stored_by_grower(refereed(job)) == [1000, 800, 400]

  job.growers = List.filled(3, Grower { shares_with: [0, 1, 2] })
  expect (try first_move(job, move => move == third_gate)).start_ms < 60_000
  expect stored_by_grower(refereed(job)) == [1000, 800, 400]
}

test "a truck that takes half of a mixed load gets half of each grower's grain" {
  var job = Job { ..neighbors(), rain_in_s: 300 }
  job.trucks[0].capacity_kg = 900
  accounts = refereed(job).growers
  expect accounts.map(account => account.in_trucks_kg) == [500, 400, 0]
  expect accounts.map(account => account.in_carts_kg) == [500, 400, 0]
}

test "growers who all share get the moves that one grower would" (seed: u64) {
  for job in carrying_jobs(seed) {
    together = Job { ..job, growers: List.filled(3, Grower { shares_with: [0, 1, 2] }) }
    var alone = copy together
    for edit plot in alone.fields { plot.grower = 0 }
    expect moves_of(together) == moves_of(alone)
  }
}

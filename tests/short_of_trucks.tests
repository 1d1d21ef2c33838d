// A crew that changes fields with too few trucks, on jobs of a real size.

import /combines
import /src/job { Cart, Field, Grower, Harvester, Job }
import /src/readings { stored_by_grower }
import ./days { rectangle, truck }
import ./judges { watch_dispatcher }
import ./referee { refereed }

const harvester = Harvester {
  tank_kg: 10_500,
  spout: :left,
  unload_kg_per_s: 120,
  cutting_m_per_h: 7000,
  driving_m_per_h: 14_000,
  turn_s: 12,
}

const cart = Cart { capacity_kg: 27_000, unload_kg_per_s: 250, driving_m_per_h: 18_000 }

// Has two carts and two trucks, and a small field far from the store before a large one near it.
fn two_fields(first_columns: Int, harvesters: Size, rain_in_s: Int) -> Job {
  Job {
    strip_cm: 914,
    rain_in_s,
    growers: [Grower { shares_with: [] }],
    fields: [Field { ..rectangle(30, first_columns), to_store_s: 1800 }, rectangle(80, 80)],
    harvesters: List.filled(harvesters, harvester),
    carts: [cart, cart],
    trucks: [truck, truck],
  }
}

test "a second cart gains acres for one harvester" {
  job = two_fields(first_columns: 50, harvesters: 1, rain_in_s: 18_000)
  expect combines.plan(job).acres_cut > 53.3
  expect combines.compare(Job { ..job, carts: [cart] }, cart, truck).extra_cart.acres_cut > 0.0
  watch_dispatcher(job)
}

test "a third cart gains acres for two harvesters" {
  job = two_fields(first_columns: 40, harvesters: 2, rain_in_s: 14_400)
  expect combines.compare(job, cart, truck).extra_cart.acres_cut > 0.0
}

test "three harvesters aren't halted for hours by a truck that's in the wrong field" {
  job = two_fields(first_columns: 60, harvesters: 3, rain_in_s: 18_000)
  expect combines.plan(job).acres_cut > 60.0
  watch_dispatcher(job)
}

test "the trucks go between growers who don't share, even with no road, and mix nothing" {
  set_time_limit(120s)
  var job = two_fields(first_columns: 60, harvesters: 3, rain_in_s: 1_000_000)
  job.growers.push(Grower { shares_with: [] })
  job.fields[1].grower = 1
  job.fields[1].from_previous_s = each(600, 0)

  expect stored_by_grower(refereed(job)) == [179_900, 639_900]
  watch_dispatcher(job)
}

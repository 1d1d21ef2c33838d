// Small jobs for the tests, with round numbers. A cell is 10 m, which a harvester cuts in 5 s and
// drives in 2 s, and a cart drives in 1 s.

import ./grid { Cell }
import ./job {
  Cart, CartStart, Field, Ground, Grower, Harvester, HarvesterStart, Job, Truck, TruckStart,
}

// Reads a map, where G is the gate, `.` is open, # is blocked, and a digit is crop that yields that
// many hundred kilograms.
pub fn field(map: [Str], grower: Size = 0) -> Field {
  var ground = List<Ground>(), gate = Cell { row: -1, column: -1 }
  for row, line in map {
    for column, mark in line.bytes {
      if mark == 'G' { gate = Cell { row, column } }
      ground.push(match mark {
        'G' | '.' => :open
        '#' => :blocked
        else => :crop(100 * Int(mark - '0'))
      })
    }
  }

  Field {
    grower,
    rows: map.size,
    columns: map[0].size,
    ground,
    gate,
    to_store_s: 60,
    from_previous_s: 30,
  }
}

pub const harvester = Harvester {
  tank_kg: 1000,
  spout: :left,
  unload_kg_per_s: 100,
  cutting_m_per_h: 7200,
  driving_m_per_h: 18_000,
  turn_s: 3,
}

pub const cart = Cart { capacity_kg: 3000, unload_kg_per_s: 200, driving_m_per_h: 36_000 }
pub const truck = Truck { capacity_kg: 6000, tip_s: 20 }

// Has one machine of each kind, three growers who don't share, and a dry day.
pub fn job_of(fields: [Field]) -> Job {
  Job {
    strip_cm: 1000,
    rain_in_s: 86_400,
    growers: List.filled(3, Grower { shares_with: [] }),
    fields,
    harvesters: [harvester],
    carts: [cart],
    trucks: [truck],
  }
}

pub fn cell(row: Int, column: Int) -> Cell { Cell { row, column } }

// Has one grower, one machine of each kind with no start, a truck of 5,000 kg, and rain in 1,000 s.
pub fn short_day(fields: [Field]) -> Job {
  Job {
    ..job_of(fields),
    rain_in_s: 1000,
    growers: [Grower { shares_with: [] }],
    trucks: [Truck { ..truck, capacity_kg: 5000 }],
  }
}

// The crop has all been cut, and each machine starts with some of it. The cart is under the spout.
pub fn last_loads() -> Job {
  var job = short_day([field(["....", "G..."])])
  job.harvesters[0].start = HarvesterStart { field: 0, cell: cell(1, 3), heading: :east, kg: 800 }
  job.carts[0].start = CartStart { field: 0, cell: cell(0, 3), kg: 1000 }
  job.trucks[0].start = TruckStart { place: :store, kg_by_grower: [2000] }
  job
}

// Has two fields of crop, with the harvester and the cart on the second one's gate.
pub fn second_field_first() -> Job {
  var job = short_day(List.filled(2, field(["....", "G444"])))
  job.harvesters[0].start = HarvesterStart { field: 1, cell: cell(1, 0), heading: :east }
  job.carts[0].start = CartStart { field: 1, cell: cell(1, 0) }
  job
}

// Makes days of a real size, with the machines of hosts/c/planner.c.

import /src/grid { Cell }
import /src/job { Cart, Field, Ground, Grower, Harvester, Job, Truck }

pub const harvester = Harvester {
  tank_kg: 9000,
  spout: :left,
  unload_kg_per_s: 110,
  cutting_m_per_h: 6500,
  driving_m_per_h: 14_000,
  turn_s: 10,
}

pub const cart = Cart { capacity_kg: 25_000, unload_kg_per_s: 250, driving_m_per_h: 18_000 }
pub const truck = Truck { capacity_kg: 25_000, tip_s: 600 }

// Has 100 kg of crop in every cell but its gate's, and those of its edge if it has a headland.
pub fn rectangle(
  rows: Int,
  columns: Int,
  has_headland: Bool = false,
  gate: Cell = Cell { row: 0, column: 0 },
) -> Field {
  ground = List.filled_by(rows * columns, index => {
    cell = Cell { row: index / columns, column: index % columns }
    is_inside = 0 < cell.row < rows - 1 and 0 < cell.column < columns - 1
    if cell == gate or (has_headland and not is_inside) { Ground.open } else { Ground.crop(100) }
  })

  Field { grower: 0, rows, columns, ground, gate, to_store_s: 600, from_previous_s: 600 }
}

// Has one grower, one harvester, one cart and two trucks, and eight hours before the rain.
pub fn day(fields: [Field]) -> Job {
  Job {
    strip_cm: 900,
    rain_in_s: 28_800,
    growers: [Grower { shares_with: [] }],
    fields,
    harvesters: [harvester],
    carts: [cart],
    trucks: [truck, truck],
  }
}

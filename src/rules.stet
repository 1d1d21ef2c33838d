// States the rules for carts and loads in terms of a plan's moves. Only claims use this.

import ./farm { Place }
import ./job { Field, Job }
import ./moves { Event, Machine, Move }
import ./replay { Scene, Stock, after, replay }

// Says that no move in a list breaks a rule, given those that came before it.
pub spec fn keeps_the_rules(job: Job, events: [Event]) -> Bool {
  last = events.last() else return true
  earlier = events[..events.size - 1]
  keeps_the_rules(job, earlier)
    and is_fair_move(job, replay(job, earlier), last.move)
    and has_fair_loads(job, replay(job, events).grain)
}

pub spec fn is_fair_move(job: Job, scene: Scene, move: Move) -> Bool {
  opaque
  next = after(scene, move)

  // **No trampling.**
  is_fair_driving = next.carts.size == scene.carts.size and every cart, place in next.carts {
    is_fair_drive(scene.fields, scene.carts[cart], place) and is_on_open_ground(next.fields, place)
  }

  // **Alongside.**
  (harvester, cart) = match move {
    :unload_moving(unload) => (unload.harvester, unload.cart)
    :unload_standing(unload) => (unload.harvester, unload.cart)
    :go_to_field(trip) => return is_fair_driving and is_light_enough(job, scene, trip.machine)
    else => return is_fair_driving
  }

  is_fair_driving
    and is_alongside(job, scene, harvester, cart)
    and is_alongside(job, next, harvester, cart)
}

// **Carry-on.** Says that a machine, if it's a cart, holds no more than it may take on the road.
spec fn is_light_enough(job: Job, scene: Scene, machine: Machine) -> Bool {
  :cart(cart) = machine else return true
  load = scene.grain.carts.get(cart) else return false
  job.carts.get(cart) is some(given) and load.sum() <= given.carry_on_kg
}

spec fn is_on_open_ground(fields: [Field], place: Place) -> Bool {
  fields.get(place.field) is some(field) and field.is_open(place.cell)
}

// Says that a cart is in the cell next to a harvester, on the side that its spout is.
pub spec fn is_alongside(job: Job, scene: Scene, harvester: Int, cart: Int) -> Bool {
  pose = scene.harvesters.get(harvester) else return false
  place = scene.carts.get(cart) else return false
  machine = job.harvesters.get(harvester) else return false
  south = place.cell.row - pose.cell.row
  east = place.cell.column - pose.cell.column
  (ahead, to_the_right) = match pose.heading {
    :north => (-south, east)
    :east => (east, south)
    :south => (south, -east)
    :west => (-east, -south)
  }

  place.field == pose.field
    and ahead == 0
    and to_the_right == if machine.spout is :right { 1 } else { -1 }
}

// Says that a cart stayed put, took one step onto ground that was already open, or went by road
// from one gate to another.
pub spec fn is_fair_drive(fields: [Field], from: Place, to: Place) -> Bool {
  left = fields.get(from.field) else return false
  entered = fields.get(to.field) else return false
  steps = (to.cell.row - from.cell.row).abs() + (to.cell.column - from.cell.column).abs()
  (from.field == to.field and steps <= 1 and entered.is_open(to.cell))
    or (from.cell == left.gate and to.cell == entered.gate)
}

pub spec fn has_fair_loads(job: Job, stock: Stock) -> Bool {
  opaque
  stock.tanks.size == job.harvesters.size
    and stock.carts.size == job.carts.size
    and stock.trucks.size == job.trucks.size
    and (every index, load in stock.tanks {
      is_fair_load(job, load, job.harvesters[index].tank_kg)
    })
    and (every index, load in stock.carts { is_fair_load(job, load, job.carts[index].capacity_kg) })
    and (every index, load in stock.trucks {
      is_fair_load(job, load, job.trucks[index].capacity_kg)
    })
}

// **No overflow,** and **no mixing.**
spec fn is_fair_load(job: Job, kg_by_grower: [Int], capacity_kg: Int) -> Bool {
  kg_by_grower.size == job.growers.size
    and kg_by_grower.sum() <= capacity_kg
    and every a, a_kg in kg_by_grower {
      a_kg >= 0 and every b, b_kg in kg_by_grower {
        if a != b and a_kg > 0 and b_kg > 0 { job.growers[a].shares_with.has(b) }
      }
    }
}

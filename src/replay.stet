// Says what a list of moves comes to, from the job and the moves alone, as the planner would work
// it out for its maps. Only claims use this, and it shares no code with the farm.

import ./farm { Place, Pose }
import ./grid { Cell }
import ./job { Field, Job, Kg }
import ./moves { Event, Move }

// The maps, the machines and the grain at one moment.
pub spec data Scene {
  fields: List<Field>,
  harvesters: List<Pose>,
  carts: List<Place>,
  grain: Stock,
}

// The kilograms in each load, and in the store, by grower.
pub spec data Stock {
  tanks: List<List<Int>>,
  carts: List<List<Int>>,
  trucks: List<List<Int>>,
  stored: List<Int>,
}

pub spec fn replay(job: Job, events: [Event]) -> Scene {
  last = events.last() else return opening(job)
  after(replay(job, events[..events.size - 1]), last.move)
}

pub spec fn opening(job: Job) -> Scene {
  gate = job.fields.first()?.gate else Cell { row: 0, column: 0 }
  Scene {
    grain: first_stock(job),
    fields: job.fields,
    harvesters: job.harvesters.map(one => match one.start {
      some(start) => Pose { field: start.field, cell: start.cell, heading: start.heading }
      none => Pose { field: 0, cell: gate, heading: :east }
    }),
    carts: job.carts.map(one => match one.start {
      some(start) => Place { field: start.field, cell: start.cell }
      none => Place { field: 0, cell: gate }
    }),
  }
}

// A move that names a machine or a field that isn't there changes nothing.
pub spec fn after(scene: Scene, move: Move) -> Scene {
  opaque
  match move {
    :turn(turn) => {
      pose = scene.harvesters.get(turn.harvester) else return scene
      with_pose(scene, turn.harvester, Pose { ..pose, heading: turn.heading })
    }
    :advance(advance) => advanced(scene, advance.harvester, advance.to)
    :drive(drive) => driven(scene, drive.cart, drive.to)
    :unload_moving(unload) => {
      moved = advanced(driven(scene, unload.cart, unload.cart_to), unload.harvester, unload.to)
      unloaded(moved, unload.harvester, unload.cart, unload.kg)
    }
    :unload_standing(unload) => unloaded(scene, unload.harvester, unload.cart, unload.kg)
    :load_truck(loading) => Scene {
      ..scene,
      grain: cart_to_truck(scene.grain, loading.cart, loading.truck, loading.kg),
    }
    :go_to_field(trip) => {
      cell = scene.fields.get(trip.field)?.gate else return scene
      match trip.machine {
        :harvester(harvester) =>
          with_pose(scene, harvester, Pose { field: trip.field, cell, heading: :east })
        :cart(cart) => with_place(scene, cart, Place { field: trip.field, cell })
        :truck(_) => scene
      }
    }
    :go_to_store(_) => scene
    :tip(truck) => Scene { ..scene, grain: tipped(scene.grain, truck) }
  }
}

// Any crop that a harvester enters is cut, and nothing else changes a map.
pub spec fn advanced(scene: Scene, harvester: Int, to: Cell) -> Scene {
  pose = scene.harvesters.get(harvester) else return scene
  field = scene.fields.get(pose.field) else return scene
  moved = with_pose(scene, harvester, Pose { ..pose, cell: to })
  position = to.row * field.columns + to.column
  some(:crop(kg)) = field.ground.get(position) else return moved
  cut = Field { ..field, ground: field.ground.with_item_at(position, :open) }
  Scene {
    ..moved,
    fields: scene.fields.with_item_at(pose.field, cut),
    grain: reaped(scene.grain, harvester, field.grower, kg),
  }
}

pub spec fn driven(scene: Scene, cart: Int, to: Cell) -> Scene {
  place = scene.carts.get(cart) else return scene
  with_place(scene, cart, Place { ..place, cell: to })
}

pub spec fn unloaded(scene: Scene, harvester: Int, cart: Int, kg: Int) -> Scene {
  grower = grower_at(scene, cart) else return scene
  Scene { ..scene, grain: tank_to_cart(scene.grain, harvester, cart, grower, kg) }
}

// Returns whose field a cart is in.
spec fn grower_at(scene: Scene, cart: Int) -> Int? {
  place = try scene.carts.get(cart)
  scene.fields.get(place.field)?.grower
}

spec fn with_pose(scene: Scene, harvester: Int, pose: Pose) -> Scene {
  if scene.harvesters.get(harvester) is none { return scene }
  Scene { ..scene, harvesters: scene.harvesters.with_item_at(harvester, pose) }
}

spec fn with_place(scene: Scene, cart: Int, place: Place) -> Scene {
  if scene.carts.get(cart) is none { return scene }
  Scene { ..scene, carts: scene.carts.with_item_at(cart, place) }
}

pub spec fn first_stock(job: Job) -> Stock {
  Stock {
    tanks: job.harvesters.map(
      one => field_load(job, one.start?.field else 0, one.start?.kg else 0, [])
    ),
    carts: job.carts.map(one => {
      carried = one.start?.carried_kg_by_grower else []
      field_load(job, one.start?.field else 0, one.start?.kg else 0, carried)
    }),
    trucks: job.trucks.map(one => listed_load(job, one.start?.kg_by_grower else [])),
    stored: job.growers.map(_ => 0),
  }
}

pub spec fn field_load(job: Job, field: Int, kg: Int, carried: [Kg]) -> [Int] {
  range_list(0, job.growers.size).map(grower => {
    (carried.get(grower) else 0) + if job.fields.get(field)?.grower == grower { kg } else { 0 }
  })
}

pub spec fn listed_load(job: Job, given: [Kg]) -> [Int] {
  range_list(0, job.growers.size).map(grower => given.get(grower) else 0)
}

pub spec fn reaped(stock: Stock, tank: Int, grower: Int, kg: Int) -> Stock {
  Stock { ..stock, tanks: added(stock.tanks, tank, grower, kg) }
}

pub spec fn tank_to_cart(stock: Stock, tank: Int, cart: Int, grower: Int, kg: Int) -> Stock {
  Stock {
    ..stock,
    tanks: added(stock.tanks, tank, grower, -kg),
    carts: added(stock.carts, cart, grower, kg),
  }
}

pub spec fn cart_to_truck(stock: Stock, cart: Int, truck: Int, kg: Int) -> Stock {
  from = stock.carts.get(cart) else return stock
  to = stock.trucks.get(truck) else return stock
  left = range_list(0, from.size).map(grower => (from.get(grower) else 0) - share(from, grower, kg))
  loaded = range_list(0, to.size).map(grower => (to.get(grower) else 0) + share(from, grower, kg))
  Stock {
    ..stock,
    carts: stock.carts.with_item_at(cart, left),
    trucks: stock.trucks.with_item_at(truck, loaded),
  }
}

// Returns a grower's share of `kg` of a load. It's in proportion, with the running total of the
// shares rounded down.
pub spec fn share(load: [Int], grower: Int, kg: Int) -> Int {
  if load.sum() <= 0 or not (0 <= grower < load.size) { return 0 }
  kg * load[..grower + 1].sum() / load.sum() - kg * load[..grower].sum() / load.sum()
}

pub spec fn tipped(stock: Stock, truck: Int) -> Stock {
  load = stock.trucks.get(truck) else return stock
  Stock {
    ..stock,
    trucks: stock.trucks.with_item_at(truck, load.map(_ => 0)),
    stored: range_list(0, stock.stored.size)
      .map(grower => (stock.stored.get(grower) else 0) + (load.get(grower) else 0)),
  }
}

spec fn added(loads: [List<Int>], index: Int, grower: Int, kg: Int) -> [List<Int>] {
  load = loads.get(index) else return loads
  held = load.get(grower) else return loads
  loads.with_item_at(index, load.with_item_at(grower, held + kg))
}

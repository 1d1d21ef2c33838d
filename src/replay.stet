// Says what a list of moves comes to, from the job and the moves alone, as the planner would work
// it out for its maps. Only claims use this, and it shares no code with the farm.

import ./farm { Place, Pose }
import ./grid { Cell }
import ./job { Field, Job }
import ./moves { Event, Move }

// The maps and the machines at one moment.
pub spec data Scene { fields: List<Field>, harvesters: List<Pose>, carts: List<Place> }

pub spec fn replay(job: Job, events: [Event]) -> Scene {
  last = events.last() else return opening(job)
  after(replay(job, events[..events.size - 1]), last.move)
}

pub spec fn opening(job: Job) -> Scene {
  gate = job.fields.first()?.gate else Cell { row: 0, column: 0 }
  Scene {
    fields: job.fields,
    harvesters: job.harvesters.map(_ => Pose { field: 0, cell: gate, heading: :east }),
    carts: job.carts.map(_ => Place { field: 0, cell: gate }),
  }
}

// A move that names a machine or a field that isn't there changes nothing.
pub spec fn after(scene: Scene, move: Move) -> Scene {
  opaque
  match move {
    :turn(turn) => {
      pose = scene.harvesters.get(turn.harvester) else return scene
      with_pose(scene, turn.harvester, Pose { ..pose, heading: turn.heading })
    }
    :advance(advance) => advanced(scene, advance.harvester, advance.to)
    :drive(drive) => driven(scene, drive.cart, drive.to)
    :unload_moving(unload) =>
      advanced(driven(scene, unload.cart, unload.cart_to), unload.harvester, unload.to)
    :go_to_field(trip) => {
      cell = scene.fields.get(trip.field)?.gate else return scene
      match trip.machine {
        :harvester(harvester) =>
          with_pose(scene, harvester, Pose { field: trip.field, cell, heading: :east })
        :cart(cart) => with_place(scene, cart, Place { field: trip.field, cell })
        :truck(_) => scene
      }
    }
    :unload_standing(_) | :load_truck(_) | :go_to_store(_) | :tip(_) => scene
  }
}

// Any crop that a harvester enters is cut, and nothing else changes a map.
pub spec fn advanced(scene: Scene, harvester: Int, to: Cell) -> Scene {
  pose = scene.harvesters.get(harvester) else return scene
  field = scene.fields.get(pose.field) else return scene
  moved = with_pose(scene, harvester, Pose { ..pose, cell: to })
  position = to.row * field.columns + to.column
  some(:crop(_)) = field.ground.get(position) else return moved
  cut = Field { ..field, ground: field.ground.with_item_at(position, :open) }
  Scene { ..moved, fields: scene.fields.with_item_at(pose.field, cut) }
}

pub spec fn driven(scene: Scene, cart: Int, to: Cell) -> Scene {
  place = scene.carts.get(cart) else return scene
  with_place(scene, cart, Place { ..place, cell: to })
}

spec fn with_pose(scene: Scene, harvester: Int, pose: Pose) -> Scene {
  if scene.harvesters.get(harvester) is none { return scene }
  Scene { ..scene, harvesters: scene.harvesters.with_item_at(harvester, pose) }
}

spec fn with_place(scene: Scene, cart: Int, place: Place) -> Scene {
  if scene.carts.get(cart) is none { return scene }
  Scene { ..scene, carts: scene.carts.with_item_at(cart, place) }
}

// The things that machines do. Machines and fields are named by their positions in the job.

import ./grid { Cell, Heading }
import ./job { Kg }

pub type Machine = harvester(Size) | cart(Size) | truck(Size)

pub data Turn { harvester: Size, heading: Heading }
pub data Advance { harvester: Size, to: Cell }
pub data Drive { cart: Size, to: Cell }
pub data MovingUnload { harvester: Size, to: Cell, cart: Size, cart_to: Cell, kg: Kg }
pub data StandingUnload { harvester: Size, cart: Size, kg: Kg }
pub data TruckLoading { cart: Size, truck: Size, kg: Kg }
pub data RoadTrip { machine: Machine, field: Size }

pub type Move =
  // A harvester turns where it stands.
  | turn(Turn)
  // A harvester goes one cell ahead, and cuts any crop that's there.
  | advance(Advance)
  // A cart goes to a neighboring cell.
  | drive(Drive)
  // A harvester advances with a cart alongside, and unloads into it on the way.
  | unload_moving(MovingUnload)
  | unload_standing(StandingUnload)
  // A cart loads a truck at the gate, with each grower's grain in proportion to what it holds.
  | load_truck(TruckLoading)
  // A machine goes by road to a field's gate, and a harvester arrives heading east.
  | go_to_field(RoadTrip)
  // This truck goes by road to the store.
  | go_to_store(Size)
  // This truck is emptied at the store.
  | tip(Size)

// A move, with its times from the start of the job.
pub data Event { start_ms: Int, end_ms: Int, move: Move }

// Says that moves are listed in the order that they end, and that all have ended by `ended_ms`.
pub spec fn is_in_order(events: [Event], ended_ms: Int) -> Bool {
  (every event in events { event.end_ms <= ended_ms })
    and every later in 1..events.size { events[later - 1].end_ms <= events[later].end_ms }
}

// Returns the machines that can do nothing else during a move.
pub fn Move.machines(self) -> (Machine, Machine?) {
  match self {
    :turn(turn) => (:harvester(turn.harvester), none)
    :advance(advance) => (:harvester(advance.harvester), none)
    :drive(drive) => (:cart(drive.cart), none)
    :unload_moving(unload) => (:harvester(unload.harvester), Machine.cart(unload.cart))
    :unload_standing(unload) => (:harvester(unload.harvester), Machine.cart(unload.cart))
    :load_truck(loading) => (:cart(loading.cart), Machine.truck(loading.truck))
    :go_to_field(trip) => (trip.machine, none)
    :go_to_store(truck) | :tip(truck) => (:truck(truck), none)
  }
}

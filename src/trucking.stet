// Loads the trucks, and starts them on the errands that truck_routes.stet chooses.

part of crew

type TruckWork {
  // The field that it's at or bound for. It's none for the store, or until it's ready.
  field: Size? = none,
  // The seconds of its next tip that were done before the start.
  tip_done_s: Int,
}

// Has a cart that's at the gate fill the fullest truck there, so that one can leave soonest.
fn Crew.load_truck(edit self, farm: Farm, cart: Size) {
  if not @is_held(farm, cart) { return }

  field = farm.carts[cart].field
  var ready = List<Size>()
  for truck, place in farm.trucks {
    is_there = place == :gate(field) and not @roster.is_busy(:truck(truck))
    if is_there and farm.grain.trucks[truck].room_kg() > 0 and may_take(farm, truck, cart) {
      ready.push(truck)
    }
  }

  truck = ready.min_by(index => farm.grain.trucks[index].room_kg()) else return
  kg = min(farm.grain.carts[cart].kg, farm.grain.trucks[truck].room_kg())
  ms = transfer_ms(kg, farm.job.carts[cart].unload_kg_per_s)
  @roster.begin(:load_truck(TruckLoading { cart, truck, kg }), ms, :working)
}

fn may_take(farm: Farm, truck: Size, cart: Size) -> Bool {
  farm.grain.trucks[truck].accepts_all(farm.grain.growers, farm.grain.carts[cart])
}

fn Crew.steer_truck(edit self, farm: Farm, truck: Size) {
  match @errand_for(farm, truck) {
    :wait(cause) => @roster.wait(:truck(truck), cause)
    :tip => {
      done_s = replace(edit @trucks[truck].tip_done_s, 0)
      @roster.begin(:tip(truck), (farm.job.trucks[truck].tip_s - done_s) * 1000, :working)
    }
    :to_store => {
      :gate(from) = farm.trucks[truck] else panic("a truck at the store isn't sent there")
      @assign_truck(truck, none)
      @roster.begin(:go_to_store(truck), farm.fields[from].to_store_s * 1000, :driving)
    }
    :to_field(to) => {
      @assign_truck(truck, to)
      if farm.trucks[truck] is :gate(from) {
        @take_road(farm, :truck(truck), from, to)
      } else {
        trip = RoadTrip { machine: :truck(truck), field: to }
        @roster.begin(:go_to_field(trip), farm.fields[to].to_store_s * 1000, :driving)
      }
    }
  }
}

fn Crew.assign_truck(edit self, truck: Size, field: Size?) {
  @workload.move_truck(@trucks[truck].field, field)
  @trucks[truck].field = field
}

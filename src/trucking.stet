// Loads the trucks, and sends them between the gates and the store.

part of crew

// Has a cart that's at the gate fill the fullest truck there, so that one can leave soonest.
fn Crew.load_truck(edit self, farm: Farm, cart: Size) {
  if not @is_waiting_to_load(farm, cart) { return }

  field = farm.carts[cart].field
  var ready = List<Size>()
  for truck, place in farm.trucks {
    is_free = not @roster.is_busy(:truck(truck)) and farm.grain.trucks[truck].room_kg() > 0
    if is_free and place == :gate(field) { ready.push(truck) }
  }

  truck = ready.min_by(index => farm.grain.trucks[index].room_kg()) else return
  kg = min(farm.grain.carts[cart].kg, farm.grain.trucks[truck].room_kg())
  ms = transfer_ms(kg, farm.job.carts[cart].unload_kg_per_s)
  @roster.begin(:load_truck(TruckLoading { cart, truck, kg }), ms, :working)
}

fn Crew.is_waiting_to_load(self, farm: Farm, cart: Size) -> Bool {
  place = farm.carts[cart]
  not @roster.is_busy(:cart(cart))
    and not @carts[cart].is_sent
    and farm.grain.carts[cart].kg > 0
    and place.cell == farm.fields[place.field].gate
}

fn Crew.steer_truck(edit self, farm: Farm, truck: Size) {
  load = farm.grain.trucks[truck]
  match farm.trucks[truck] {
    :store if load.kg > 0 =>
      @roster.begin(:tip(truck), farm.job.trucks[truck].tip_s * 1000, :working)
    :store => {
      trip = RoadTrip { machine: :truck(truck), field: 0 }
      @roster.begin(:go_to_field(trip), farm.fields[0].to_store_s * 1000, :driving)
    }
    :gate(field) => {
      if load.room_kg() > 0 and @fields[field].to_haul_kg > 0 {
        @roster.wait(:truck(truck), :no_grain)
      } else if load.kg > 0 {
        @roster.begin(:go_to_store(truck), farm.fields[field].to_store_s * 1000, :driving)
      } else {
        @roster.wait(:truck(truck), :no_work)
      }
    }
  }
}

// Loads the trucks, and sends them between the gates and the store.

part of crew

type TruckWork {
  // The field that it's at or bound for. It's none for the store, or until it's ready.
  field: Size? = none,
  // The seconds of its next tip that were done before the start.
  tip_done_s: Int,
}

fn Crew.assign_truck(edit self, truck: Size, field: Size?) {
  @workload.move_truck(@trucks[truck].field, field)
  @trucks[truck].field = field
}

// Has a cart that's at the gate fill the fullest truck there, so that one can leave soonest.
fn Crew.load_truck(edit self, farm: Farm, cart: Size) {
  if not @is_held(farm, cart) { return }

  field = farm.carts[cart].field
  var ready = List<Size>()
  for truck, place in farm.trucks {
    is_there = place == :gate(field) and not @roster.is_busy(:truck(truck))
    if is_there and farm.grain.trucks[truck].room_kg() > 0 and may_take(farm, truck, cart) {
      ready.push(truck)
    }
  }

  truck = ready.min_by(index => farm.grain.trucks[index].room_kg()) else return
  kg = min(farm.grain.carts[cart].kg, farm.grain.trucks[truck].room_kg())
  ms = transfer_ms(kg, farm.job.carts[cart].unload_kg_per_s)
  @roster.begin(:load_truck(TruckLoading { cart, truck, kg }), ms, :working)
}

fn may_take(farm: Farm, truck: Size, cart: Size) -> Bool {
  farm.grain.trucks[truck].accepts_all(farm.grain.growers, farm.grain.carts[cart])
}

// Returns how much of a field's grain a truck could take. That includes what the carts held there
// have carried in, or it could wait forever for more beside a cart that's waiting for it to empty.
fn Crew.room_for(self, farm: Farm, truck: Size, field: Size) -> Int {
  load = farm.grain.trucks[truck]
  if load.kg == 0 { return load.room_kg() }
  if not load.accepts(farm.grain.growers, farm.fields[field].grower) { return 0 }

  // This only saves the search. Until another grower's grain has been carried in, the carts there
  // hold nothing but the field's own, which the load has just been found to accept.
  if not @workload.fields[field].has_carried_grain { return load.room_kg() }

  if @held_carts(farm, field).all(cart => may_take(farm, truck, cart)) { load.room_kg() } else { 0 }
}

fn Crew.steer_truck(edit self, farm: Farm, truck: Size) {
  match farm.trucks[truck] {
    :store => @steer_truck_at_store(farm, truck)
    :gate(field) => @steer_truck_at_gate(farm, truck, field)
  }
}

fn Crew.steer_truck_at_store(edit self, farm: Farm, truck: Size) {
  if farm.grain.trucks[truck].kg > 0 {
    done_s = replace(edit @trucks[truck].tip_done_s, 0)
    @roster.begin(:tip(truck), (farm.job.trucks[truck].tip_s - done_s) * 1000, :working)
  } else if @next_field_for_truck(none) is some(field) {
    @assign_truck(truck, field)
    trip = RoadTrip { machine: :truck(truck), field }
    @roster.begin(:go_to_field(trip), farm.fields[field].to_store_s * 1000, :driving)
  } else {
    @roster.wait(:truck(truck), :no_work)
  }
}

fn Crew.steer_truck_at_gate(edit self, farm: Farm, truck: Size, field: Size) {
  is_loaded = farm.grain.trucks[truck].kg > 0
  if is_loaded and not (@room_for(farm, truck, field) > 0 and @can_top_up()) {
    @send_to_store(farm, truck, field)
    return
  }

  // No grain can reach a truck where there's no cart, so it goes where it's waited for.
  if not @has_cart(field) and @gate_short_of_trucks(farm) is some(short) {
    @send_to_field(farm, truck, field, short)
    return
  }

  // Crop that no harvester has set out for is only worth waiting at while no field is active.
  work = @workload.fields[field]
  is_needed = work.needs_truck() or (@workload.active_fields.is_empty() and work.to_collect_kg > 0)
  if not (is_loaded and is_needed) and @next_field_for_truck(field) is some(next) {
    @send_to_field(farm, truck, field, next)
  } else if is_needed {
    @roster.wait(:truck(truck), :no_grain)
  } else if is_loaded {
    @send_to_store(farm, truck, field)
  } else {
    @roster.wait(:truck(truck), :no_work)
  }
}

// A part load only goes on if it's no more than half a truck, and to a field whose grain may join
// it. Otherwise it goes to the store.
fn Crew.send_to_field(edit self, farm: Farm, truck: Size, from: Size, to: Size) {
  load = farm.grain.trucks[truck]
  if load.kg > load.room_kg() or @room_for(farm, truck, to) == 0 {
    @send_to_store(farm, truck, from)
    return
  }

  @assign_truck(truck, to)
  @take_road(farm, :truck(truck), from, to)
}

fn Crew.send_to_store(edit self, farm: Farm, truck: Size, from: Size) {
  @assign_truck(truck, none)
  @roster.begin(:go_to_store(truck), farm.fields[from].to_store_s * 1000, :driving)
}

// Says whether the crew could bring a truck more grain, which takes a cart and something to fill
// it.
fn Crew.can_top_up(self) -> Bool {
  (any cart in 0..@carts.size { @roster.is_ready(:cart(cart)) })
    and (not @workload.active_fields.is_empty()
      or any harvester in 0..@harvesters.size { @roster.is_ready(:harvester(harvester)) })
}

// Returns the earliest field whose held carts have more grain than its trucks have room for.
fn Crew.gate_short_of_trucks(self, farm: Farm) -> Size? {
  var short = List<Size>()
  for cart in @held_carts(farm) {
    field = farm.carts[cart].field
    if @held_kg(farm, field) > @truck_room_kg(farm, field) { short.push(field) }
  }

  short.min()
}

// Returns the grain in the carts that are held at a field's gate.
fn Crew.held_kg(self, farm: Farm, field: Size) -> Int {
  var kg = 0
  for cart in @held_carts(farm, field) { kg += farm.grain.carts[cart].kg }
  kg
}

// Returns the room in the trucks that are at a field or bound for it, less what's being loaded.
fn Crew.truck_room_kg(self, farm: Farm, field: Size) -> Int {
  var kg = 0
  for truck, work in @trucks {
    if work.field == field { kg += @room_for(farm, truck, field) }
  }

  for event in @roster.under_way {
    if event.move is :load_truck(loading) and @trucks[loading.truck].field == field {
      kg -= min(loading.kg, @room_for(farm, loading.truck, field))
    }
  }

  kg
}

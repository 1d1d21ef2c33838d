// Decides where each truck goes. It changes nothing, and trucking.stet carries the decision out.

part of crew

type Errand = tip | to_store | to_field(Size) | wait(Cause)

// Returns what a free truck is to do next.
fn Crew.errand_for(self, farm: Farm, truck: Size) -> Errand {
  load = farm.grain.trucks[truck]
  is_loaded = load.kg > 0
  :gate(here) = farm.trucks[truck] else {
    if is_loaded { return :tip }
    field = @field_with_fewest_trucks() else @workload.field_to_wait_in(none)
    return if field is some(to) { :to_field(to) } else { :wait(:no_work) }
  }

  // A load that can't be added to goes to the store.
  if is_loaded and (@room_for(farm, truck, here) == 0 or not @could_bring_more()) {
    return :to_store
  }

  to = @field_for_truck(farm, here, is_loaded)
    else return if is_loaded { :to_store } else { :wait(:no_work) }
  if to == here { return :wait(:no_grain) }

  // A part load only goes on if it's no more than half a truck, and may share where it's going.
  if load.kg > load.room_kg() or @room_for(farm, truck, to) == 0 { return :to_store }
  :to_field(to)
}

// Returns the field where a truck that's at this gate belongs, which may be this one. Returns none
// if no field has any grain for it, now or later.
fn Crew.field_for_truck(self, farm: Farm, here: Size, is_loaded: Bool) -> Size? {
  own = @workload.fields[here]

  // No grain can reach a truck where there's no cart, so it goes where it's waited for (rule 8).
  if not own.has_cart() and @gate_short_of_trucks(farm) is some(short) { return short }

  if not own.needs_truck() {
    return @field_with_fewest_trucks() else @workload.field_to_wait_in(here)
  }

  // It's needed here, so it only leaves to even the trucks out. A part load doesn't, and nor do the
  // trucks of the furthest field, or those that wait for a cart while another field has one.
  if is_loaded or here >= @workload.lead_field { return here }
  fewest = @field_with_fewest_trucks() else panic("this field needs trucks")
  other = @workload.fields[fewest]
  if other.has_cart() and not own.has_cart() { return here }
  if evens_out(own.truck_count, other.truck_count) { fewest } else { here }
}

// Returns the field with the fewest trucks, of those that need them, and the earliest in a tie.
// Only a cart can load a truck, so the fields that have one come first.
fn Crew.field_with_fewest_trucks(self) -> Size? {
  @workload.active_fields.min_by(field => {
    backlog = @workload.fields[field]
    (not backlog.has_cart(), backlog.truck_count)
  })
}

// Says whether the crew could bring a truck more grain, which takes a cart and something to fill
// it.
fn Crew.could_bring_more(self) -> Bool {
  (any cart in 0..@carts.size { @roster.is_ready(:cart(cart)) })
    and (not @workload.active_fields.is_empty()
      or any harvester in 0..@harvesters.size { @roster.is_ready(:harvester(harvester)) })
}

// Returns the earliest field whose held carts have more grain than its trucks have room for.
fn Crew.gate_short_of_trucks(self, farm: Farm) -> Size? {
  var short = List<Size>()
  for cart in @held_carts(farm) {
    field = farm.carts[cart].field
    if @held_kg(farm, field) > @truck_room_kg(farm, field) { short.push(field) }
  }

  short.min()
}

// Returns the grain in the carts that are held at a field's gate.
fn Crew.held_kg(self, farm: Farm, field: Size) -> Int {
  var kg = 0
  for cart in @held_carts(farm, field) { kg += farm.grain.carts[cart].kg }
  kg
}

// Returns the room in the trucks that are at a field or bound for it, less what's being loaded.
fn Crew.truck_room_kg(self, farm: Farm, field: Size) -> Int {
  var kg = 0
  for truck, work in @trucks {
    if work.field == field { kg += @room_for(farm, truck, field) }
  }

  for event in @roster.under_way {
    if event.move is :load_truck(loading) and @trucks[loading.truck].field == field {
      kg -= min(loading.kg, @room_for(farm, loading.truck, field))
    }
  }

  kg
}

// Returns how much of a field's grain a truck could take. That includes what the carts held there
// have carried in, or it could wait forever for more beside a cart that's waiting for it to empty.
fn Crew.room_for(self, farm: Farm, truck: Size, field: Size) -> Int {
  load = farm.grain.trucks[truck]
  if load.kg == 0 { return load.room_kg() }
  if not load.accepts(farm.grain.growers, farm.fields[field].grower) { return 0 }

  // This only saves the search. Until another grower's grain has been carried in, the carts there
  // hold nothing but the field's own, which the load has just been found to accept.
  if not @workload.fields[field].has_carried_grain { return load.room_kg() }

  if @held_carts(farm, field).all(cart => may_take(farm, truck, cart)) { load.room_kg() } else { 0 }
}

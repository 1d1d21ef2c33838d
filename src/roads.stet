// Moves the crew from field to field.
//
// Carts and trucks spread evenly over the fields that need them, and a tie goes to the earliest.
// Only a cart can load a truck, so the trucks keep to those of the fields that have one, if any do.
// A truck that's left in a field without a cart waits there for one, until it's called away to
// carts that have grain for it (trucking.stet).

part of crew

// Sends a harvester that has finished here, and is empty, toward the earliest field with free crop.
// Returns false if there's none.
fn Crew.move_harvester_on(edit self, farm: Farm, harvester: Size) -> Bool {
  pose = farm.harvesters[harvester]
  next = @fields.find_where(work => work.shares.free_cells > 0) else return false
  if pose.cell == farm.fields[pose.field].gate {
    @workload.add_harvester(next, farm.grain.tanks[harvester])
    @take_road(farm, :harvester(harvester), pose.field, next)
    return true
  }

  var from = pose.cell
  for cell in paths.to_gate(farm.fields[pose.field], from) {
    heading = from.heading_to(cell) else panic("a way goes from neighbor to neighbor")
    @harvesters[harvester].route.push_back(Step { cell, heading, crop_kg: none })
    from = cell
  }

  @take_step(farm, harvester, @harvesters[harvester].route[0])
  true
}

// Returns the field that an empty cart should leave this one for, if any.
fn Crew.next_field_for_cart(self, here: Size) -> Size? {
  @next_field(here, work => work.needs_cart(), field => @workload.fields[field].cart_count)
}

// Says that a cart's load is small enough for the road, and that its field has no more to collect.
fn Crew.has_leftover(self, farm: Farm, cart: Size) -> Bool {
  farm.grain.carts[cart].kg <= farm.job.carts[cart].carry_on_kg
    and @workload.fields[farm.carts[cart].field].to_collect_kg == 0
}

// Sends a cart off from its gate. From now on, it and its load count as the other field's.
fn Crew.move_cart_on(edit self, farm: Farm, cart: Size, to: Size) {
  from = farm.carts[cart].field
  @workload.remove_cart(from, farm.grain.carts[cart])
  @workload.add_cart(to, farm.grain.carts[cart])
  @take_road(farm, :cart(cart), from, to)
}

// Returns the field that a truck should leave this one for, if any. `here` is none at the store.
fn Crew.next_field_for_truck(self, here: Size?) -> Size? {
  is_any_served = @workload.active_fields.any(field => @has_cart(field))

  // The trucks of the furthest field, or of one that's left out for want of a cart, only leave it
  // by way of the store, or when they're called away.
  if here is some(field) and @workload.fields[field].needs_truck() {
    if field >= @workload.lead_field or (is_any_served and not @has_cart(field)) { return none }
  }

  @next_field(
    here,
    work => work.needs_truck() and (work.cart_count > 0 or not is_any_served),
    field => @workload.fields[field].truck_count,
  )
}

fn Crew.next_field(
  self,
  here: Size?,
  has_need: fn(Backlog) -> Bool,
  count_at: fn(Size) -> Int,
) -> Size? {
  staying_at = if here is some(field) and has_need(@workload.fields[field]) { here } else { none }
  if staying_at is not none and @workload.active_fields.size == 1 { return none }

  var least_served: Size? = none, fewest = 0
  for field in @workload.active_fields {
    if not has_need(@workload.fields[field]) { continue }
    count = count_at(field)
    if least_served is none or count < fewest { (least_served, fewest) = (field, count) }
  }

  best = least_served else {
    // It's needed nowhere yet, so it waits for the harvesters where there's crop.
    if here is some(field) and @workload.fields[field].to_collect_kg > 0 { return none }
    return @workload.fields.find_where(work => work.to_collect_kg > 0)
  }

  // A machine that's needed where it is only goes if that leaves the two fields more even.
  if staying_at is some(field) and count_at(field) <= fewest + 1 { none } else { best }
}

fn Crew.take_road(edit self, farm: Farm, machine: Machine, from: Size, to: Size) {
  between = farm.fields[min(from, to) + 1..max(from, to) + 1]
  ms = between.sum(field => field.from_previous_s * 1000)
  @roster.begin(:go_to_field(RoadTrip { machine, field: to }), ms, :driving)
}

// Moves the harvesters and the carts from field to field. truck_routes.stet has the trucks.

part of crew

// Sends a harvester that has finished here, and is empty, toward the earliest field with free crop.
// Returns false if there's none.
fn Crew.move_harvester_on(edit self, farm: Farm, harvester: Size) -> Bool {
  pose = farm.harvesters[harvester]
  next = @fields.find_where(work => work.shares.free_cells > 0) else return false
  if pose.cell == farm.fields[pose.field].gate {
    @workload.add_harvester(next, farm.grain.tanks[harvester])
    @take_road(farm, :harvester(harvester), pose.field, next)
    return true
  }

  var from = pose.cell
  for cell in paths.to_gate(farm.fields[pose.field], from) {
    heading = from.heading_to(cell) else panic("a way goes from neighbor to neighbor")
    @harvesters[harvester].route.push_back(Step { cell, heading, crop_kg: none })
    from = cell
  }

  @take_step(farm, harvester, @harvesters[harvester].route[0])
  true
}

// Returns the field that an empty cart should leave this one for, if any. Carts spread evenly over
// the fields that need them.
fn Crew.next_field_for_cart(self, here: Size) -> Size? {
  own = @workload.fields[here]

  // This only saves the search. If no other field is active, there's none to even out with.
  if own.needs_cart() and @workload.active_fields.size == 1 { return none }

  to = try (@field_with_fewest_carts() else @workload.field_to_wait_in(here))
  is_kept = own.needs_cart() and not evens_out(own.cart_count, @workload.fields[to].cart_count)
  if to == here or is_kept { none } else { to }
}

// Returns the field with the fewest carts, of those that need them, and the earliest in a tie.
fn Crew.field_with_fewest_carts(self) -> Size? {
  var best: Size? = none, fewest = 0
  for field in @workload.active_fields {
    backlog = @workload.fields[field]
    if backlog.needs_cart() and (best is none or backlog.cart_count < fewest) {
      (best, fewest) = (field, backlog.cart_count)
    }
  }

  best
}

// Says that two fields' counts of carts or trucks would be closer if one went between them.
fn evens_out(from_count: Int, to_count: Int) -> Bool { from_count > to_count + 1 }

// Says that a cart's load is small enough for the road, and that its field has no more to collect.
fn Crew.has_leftover(self, farm: Farm, cart: Size) -> Bool {
  farm.grain.carts[cart].kg <= farm.job.carts[cart].carry_on_kg
    and @workload.fields[farm.carts[cart].field].to_collect_kg == 0
}

// Sends a cart off from its gate. From now on, it and its load count as the other field's.
fn Crew.move_cart_on(edit self, farm: Farm, cart: Size, to: Size) {
  from = farm.carts[cart].field
  @workload.remove_cart(from, farm.grain.carts[cart])
  @workload.add_cart(to, farm.grain.carts[cart])
  @take_road(farm, :cart(cart), from, to)
}

fn Crew.take_road(edit self, farm: Farm, machine: Machine, from: Size, to: Size) {
  between = farm.fields[min(from, to) + 1..max(from, to) + 1]
  ms = between.sum(field => field.from_previous_s * 1000)
  @roster.begin(:go_to_field(RoadTrip { machine, field: to }), ms, :driving)
}

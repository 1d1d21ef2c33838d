// Works out the facts that the foreman, the lookout and the timekeeper go by, and judges nothing.
// They come from the farm, the moves and what crew.fakes shows, and never from the dispatcher's
// counts, so that a slip in those can't fool the judges too.

import /src/crew { Crew, cart_sent_to, route_of }
import /src/farm { Farm }
import /src/grain { Load }
import /src/job { Job }
import /src/moves { Event, Machine, Move }

pub type Survey {
  // The crop that stands in each field.
  standing_cells: List<Int>,
  standing_kg: List<Int>,
  // The last field that any harvester had got to before this moment.
  furthest_field: Int = 0,
  now_ms: Int = 0,
}

pub fn Survey.new(job: Job) -> Survey {
  Survey {
    standing_cells: job.fields.map(field => field.crop_cells()),
    standing_kg: job.fields.map(field => field.crop_kg()),
  }
}

// Moves on to a later time, from a moment at which the fields had these totals.
pub fn Survey.move_on(edit self, fields: [Tally], now_ms: Int) {
  @furthest_field = fields.count(field => field.is_passed)
  @now_ms = now_ms
}

// Notes a move that has ended, before the farm has been told.
pub fn Survey.note_end(edit self, move: Move, farm: Farm) {
  if crop_cut_by(move, farm) is some((field, kg)) {
    @standing_cells[field] -= 1
    @standing_kg[field] -= kg
  }
}

// Returns the field and the yield of the cell that a move is cutting, if it is.
pub fn crop_cut_by(move: Move, farm: Farm) -> (Size, Int)? {
  (harvester, to) = match move {
    :advance(advance) => (advance.harvester, advance.to)
    :unload_moving(unload) => (unload.harvester, unload.to)
    else => return none
  }

  field = farm.harvesters[harvester].field
  if farm.fields[field].at(to) is :crop(kg) { (field, Int(kg)) } else { none }
}

pub fn Survey.is_ready(self, farm: Farm, machine: Machine) -> Bool {
  ready_in_s = match machine {
    :harvester(index) => farm.job.harvesters[index].start?.ready_in_s
    :cart(index) => farm.job.carts[index].start?.ready_in_s
    :truck(index) => farm.job.trucks[index].start?.ready_in_s
  }

  (ready_in_s else 0) <= @now_ms / 1000
}

// Says that a field has crop that's on no harvester's route.
pub fn Survey.has_free_crop(self, farm: Farm, crew: Crew, field: Size) -> Bool {
  var cells = @standing_cells[field]
  for harvester, pose in farm.harvesters {
    if pose.field == field {
      cells -= route_of(crew, harvester).count(step => step.crop_kg is not none)
    }
  }

  cells > 0
}

// Says that a cart is ready, and that it's loaded or a harvester is ready too.
pub fn Survey.could_bring_more(self, farm: Farm) -> Bool {
  has_harvester = any index in 0..farm.harvesters.size { @is_ready(farm, :harvester(index)) }
  any cart, load in farm.grain.carts {
    @is_ready(farm, :cart(cart)) and (has_harvester or load.kg > 0)
  }
}

// Returns a field's grain that's standing, or in the tank of a harvester that's ready.
pub fn Survey.uncollected_kg(self, farm: Farm, field: Size) -> Int {
  var kg = @standing_kg[field]
  for harvester, pose in farm.harvesters {
    if pose.field == field and @is_ready(farm, :harvester(harvester)) {
      kg += farm.grain.tanks[harvester].kg
    }
  }

  kg
}

// Returns a field's uncollected grain, and what's in the carts that are in it or on the road to it.
pub fn Survey.unhauled_kg(self, farm: Farm, under_way: [Event], field: Size) -> Int {
  var kg = @uncollected_kg(farm, field)
  for cart, load in farm.grain.carts {
    if field_of(cart, farm, under_way) == field and @is_ready(farm, :cart(cart)) { kg += load.kg }
  }

  kg
}

// Returns the field that a cart is in, or on the road to.
fn field_of(cart: Size, farm: Farm, under_way: [Event]) -> Size {
  for event in under_way {
    if event.move is :go_to_field(trip) and trip.machine == :cart(cart) { return trip.field }
  }

  farm.carts[cart].field
}

// Says that a cart is loaded and at a gate, and that no harvester is expecting it. If it isn't
// making a move, it's held.
pub fn is_loaded_at_gate(farm: Farm, crew: Crew, cart: Size) -> Bool {
  place = farm.carts[cart]
  place.cell == farm.fields[place.field].gate
    and farm.grain.carts[cart].kg > 0
    and not is_sent(farm, crew, cart)
}

pub fn is_sent(farm: Farm, crew: Crew, cart: Size) -> Bool {
  any harvester in 0..farm.harvesters.size { cart_sent_to(crew, harvester) == cart }
}

// Says that each grower with grain in a truck has agreed to share with a field's grower.
pub fn may_join(farm: Farm, truck: Size, field: Size) -> Bool {
  may_share(farm, farm.grain.trucks[truck], farm.job.fields[field].grower)
}

// Says that each grower with grain in a truck has agreed to share with each who has some in a cart.
pub fn may_load(farm: Farm, truck: Size, cart: Size) -> Bool {
  every owner, kg in farm.grain.carts[cart].kg_by_grower {
    kg == 0 or may_share(farm, farm.grain.trucks[truck], owner)
  }
}

pub fn may_share(farm: Farm, load: Load, newcomer: Size) -> Bool {
  growers = farm.job.growers
  every owner, kg in load.kg_by_grower {
    kg == 0
      or owner == newcomer
      or (growers[owner].shares_with.has(newcomer) and growers[newcomer].shares_with.has(owner))
  }
}

// What's at one field or on the road to it, leaving out the machines that aren't ready.
pub data Tally {
  has_harvester: Bool = false,
  // Whether a harvester has ever been at a later field, or set out for one.
  is_passed: Bool = false,
  carts: Int = 0,
  trucks: Int = 0,
  // The trucks that stand at its gate, and aren't being loaded.
  standing_trucks: List<Size> = [],
  // Its grain that hasn't reached a cart, and that hasn't reached a truck, including the crop.
  uncollected_kg: Int,
  unhauled_kg: Int,
  // The carts that are held at its gate, and the grain in them.
  held_carts: List<Size> = [],
  held_kg: Int = 0,
  // The room in its trucks, apart from what's being filled.
  room_kg: Int = 0,
}

// Returns each field's totals, as they are with just these moves under way.
pub fn Survey.tally(self, farm: Farm, crew: Crew, under_way: [Event]) -> List<Tally> {
  var busy = Set<Machine>()
  var fields = List.filled_by(farm.fields.size, index => Tally {
    uncollected_kg: @uncollected_kg(farm, index),
    unhauled_kg: @unhauled_kg(farm, under_way, index),
  })

  // The field that each machine on the road is bound for, or none for the store.
  var bound_for = Map<Machine, Size?>(), filling_kg = Map<Size, Int>()
  for event in under_way {
    (first, second) = event.move.machines()
    busy.extend([first, second else first])
    match event.move {
      :go_to_field(trip) => bound_for[trip.machine] = trip.field
      :go_to_store(truck) => bound_for[:truck(truck)] = none
      :load_truck(loading) => filling_kg[loading.truck] = loading.kg
      else => {}
    }
  }

  var lead = @furthest_field
  for harvester, pose in farm.harvesters {
    if not @is_ready(farm, :harvester(harvester)) { continue }
    index = if bound_for.get(:harvester(harvester)) is some(some(to)) { to } else { pose.field }
    fields[index].has_harvester = true
    lead = max(lead, max(index, pose.field))
  }

  for edit field in fields[..lead] { field.is_passed = true }

  for cart, place in farm.carts {
    if not @is_ready(farm, :cart(cart)) { continue }
    edit field = fields[if bound_for.get(:cart(cart)) is some(some(to)) { to } else { place.field }]
    field.carts += 1
    if not busy.has(:cart(cart)) and is_loaded_at_gate(farm, crew, cart) {
      field.held_carts.push(cart)
      field.held_kg += farm.grain.carts[cart].kg
    }
  }

  for truck, place in farm.trucks {
    if not @is_ready(farm, :truck(truck)) { continue }
    last_at: Size? = if place is :gate(index) { index } else { none }
    index = (bound_for.get(:truck(truck)) else last_at) else continue
    fields[index].trucks += 1
    if suits(farm, truck, index, fields) {
      fields[index].room_kg += farm.grain.trucks[truck].room_kg() - (filling_kg.get(truck) else 0)
    }

    if not busy.has(:truck(truck)) { fields[index].standing_trucks.push(truck) }
  }

  fields
}

// Says that a truck's load may share with a field's grain, and with that of each cart held there.
pub fn suits(farm: Farm, truck: Size, field: Size, fields: [Tally]) -> Bool {
  may_join(farm, truck, field) and fields[field].held_carts.all(cart => may_load(farm, truck, cart))
}

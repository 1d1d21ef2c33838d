// Counts the grain that's left to move in each field, and says which fields need carts and trucks.
// It leaves out the machines that aren't ready, and their loads.

import ./grain { Load }
import ./job { Field }

// What's left to move in one field, and the machines that are in it or on the road to it.
pub type Backlog {
  grower: Size,
  // The grain that's standing or in a tank, and that's in a cart.
  pub readonly to_collect_kg: Int,
  in_carts_kg: Int = 0,
  // Whether a harvester has started in it or set out for it. From then on it has one, until its
  // last grain is in a cart.
  is_begun: Bool = false,
  pub readonly cart_count: Int = 0,
  pub readonly truck_count: Int = 0,
  // Whether a cart has ever brought another grower's grain into it.
  pub readonly has_carried_grain: Bool = false,
}

pub fn Backlog.has_cart(self) -> Bool { @cart_count > 0 }
pub fn Backlog.needs_cart(self) -> Bool { @is_begun and @to_collect_kg > 0 }
pub fn Backlog.needs_truck(self) -> Bool { @needs_cart() or @in_carts_kg > 0 }

pub type Workload {
  pub readonly fields: List<Backlog>,
  // The fields that need a truck, in the job's order. They include all that need a cart.
  pub readonly active_fields: List<Size> = [],
  // The furthest field that has been begun.
  pub readonly lead_field: Size = 0,
}

pub fn Workload.new(fields: [Field]) -> Workload {
  Workload {
    fields: fields.map(field => Backlog { grower: field.grower, to_collect_kg: field.crop_kg() }),
  }
}

// Returns where a cart or a truck that's needed nowhere yet waits for the harvesters. That's its
// own field if that has crop, and otherwise the earliest that has. `here` is none at the store.
pub fn Workload.field_to_wait_in(self, here: Size?) -> Size? {
  if here is some(field) and @fields[field].to_collect_kg > 0 { return here }
  @fields.find_where(backlog => backlog.to_collect_kg > 0)
}

// Counts a harvester that has become ready in a field, or has set out for it.
pub fn Workload.add_harvester(edit self, field: Size, tank: Load) {
  @lead_field = max(@lead_field, field)
  @update(field, backlog => {
    backlog.is_begun = true
    backlog.to_collect_kg += tank.kg
  })
}

// Counts a cart that has become ready in a field, or has set out for it.
pub fn Workload.add_cart(edit self, field: Size, load: Load) {
  @update(field, backlog => {
    backlog.cart_count += 1
    backlog.in_carts_kg += load.kg
    if load.kg > load.kg_by_grower[backlog.grower] { backlog.has_carried_grain = true }
  })
}

pub fn Workload.remove_cart(edit self, field: Size, load: Load) {
  @update(field, backlog => {
    backlog.cart_count -= 1
    backlog.in_carts_kg -= load.kg
  })
}

// Counts a truck at another field. None stands for the store, or for a truck that wasn't ready.
pub fn Workload.move_truck(edit self, from: Size?, to: Size?) {
  if from is some(field) { @update(field, backlog => backlog.truck_count -= 1) }
  if to is some(field) { @update(field, backlog => backlog.truck_count += 1) }
}

pub fn Workload.tank_to_cart(edit self, field: Size, kg: Int) {
  @update(field, backlog => {
    backlog.to_collect_kg -= kg
    backlog.in_carts_kg += kg
  })
}

pub fn Workload.cart_to_truck(edit self, field: Size, kg: Int) {
  @update(field, backlog => backlog.in_carts_kg -= kg)
}

// Every change to a field's counts goes through here, which keeps `active_fields` in step.
fn Workload.update(edit self, field: Size, change: fn(edit Backlog)) {
  was_active = @fields[field].needs_truck()
  change(edit @fields[field])
  if @fields[field].needs_truck() == was_active { return }

  if was_active {
    @active_fields.retain(other => other != field)
  } else {
    @active_fields.insert(@active_fields.partition_point(other => other < field), field)
  }
}

// Keeps track of whose grain is where. Nothing outside this module can add to a load or take from
// one.

import ./job { CapacityKg, Grower, Job, Kg }
import ./replay { Stock }

// Why grain can't be moved. A refusal changes nothing.
pub type Refusal = not_held | no_room | not_shared

// What one tank, cart or truck holds.
pub type Load {
  pub readonly capacity_kg: CapacityKg,
  pub readonly kg: Kg = 0,
  pub readonly kg_by_grower: List<Kg>,
}
  claim @kg == @kg_by_grower.sum()
  // **No overflow.**
  claim @kg <= @capacity_kg

fn Load.empty(capacity_kg: CapacityKg, grower_count: Size) -> Load {
  Load { capacity_kg, kg_by_grower: List.filled(grower_count, Kg(0)) }
}

// Returns a tank or a cart as it starts, with `kg` from the field that it's in on top of what it
// has carried in.
fn Load.in_field(job: Job, capacity_kg: CapacityKg, field: Size, kg: Kg, carried: [Kg]) -> Load {
  claim result.capacity_kg == capacity_kg and is_agreed(result, job.growers)
  claim result.kg_by_grower == replay.field_load(job, field, kg, carried)

  var load = Load.listed(job, capacity_kg, carried)
  if kg == 0 { return load }
  load.check_can_take(job.growers, job.fields[field].grower, kg) catch _ {
    panic("a checked job's loads fit, and are allowed")
  }

  load.add(job.fields[field].grower, kg)
  load
}

// Returns a load with the grain in a list by grower, which may leave out the last growers. It's a
// truck's as it starts, or what `in_field` adds to for a tank or a cart.
fn Load.listed(job: Job, capacity_kg: CapacityKg, given: [Kg]) -> Load {
  claim result.capacity_kg == capacity_kg and is_agreed(result, job.growers)
  claim result.kg_by_grower == replay.listed_load(job, given)

  var load = Load.empty(capacity_kg, job.growers.size)
  for grower, kg in given {
    invariant is_agreed(load, job.growers)

    if kg == 0 { continue }
    load.check_can_take(job.growers, grower, kg) catch _ {
      panic("a checked job's loads fit, and are allowed")
    }

    load.add(grower, kg)
  }

  load
}

pub fn Load.room_kg(self) -> Int { @capacity_kg - @kg }

fn Load.add(edit self, grower: Size, kg: Kg) {
  proved require kg <= @room_kg()

  @kg_by_grower[grower] += kg
  @kg += kg
}

fn Load.remove(edit self, grower: Size, kg: Kg) {
  @kg_by_grower[grower] -= kg
  @kg -= kg
}

fn Load.add_all(edit self, shares: [Kg]) {
  proved require shares.size == @kg_by_grower.size and shares.sum() <= @room_kg()
  claim @capacity_kg == old @capacity_kg and @kg_by_grower.size == shares.size
  claim every grower, kg in @kg_by_grower { kg == (old @kg_by_grower)[grower] + shares[grower] }

  for grower, kg in shares { @add(grower, kg) }
}

fn Load.remove_all(edit self, shares: [Kg]) {
  proved require shares.size == @kg_by_grower.size
  claim @capacity_kg == old @capacity_kg and @kg_by_grower.size == shares.size
  claim every grower, kg in @kg_by_grower { kg == (old @kg_by_grower)[grower] - shares[grower] }

  for grower, kg in shares { @remove(grower, kg) }
}

// Says whether every grower with grain in this load and `grower` have agreed to share.
pub fn Load.accepts(self, growers: [Grower], grower: Size) -> Bool {
  // Grain that's already there has been accepted, which saves a search for each cell that's cut.
  if @kg_by_grower[grower] > 0 { return true }
  every other in 0..growers.size {
    @kg_by_grower[other] == 0
      or (growers[other].shares_with.has(grower) and growers[grower].shares_with.has(other))
  }
}

// Says whether this load accepts the grain of every grower who has some in `other`.
pub fn Load.accepts_all(self, growers: [Grower], other: Load) -> Bool {
  every grower, kg in other.kg_by_grower { kg == 0 or @accepts(growers, grower) }
}

// Returns each grower's share of `kg` of this load. What's rounded off one share goes to the next.
fn Load.shares_of(self, kg: Kg) -> List<Kg> {
  require kg <= @kg
  claim result.size == @kg_by_grower.size and result.sum() == kg
  claim every grower, share_kg in result { share_kg <= @kg_by_grower[grower] }
  claim every grower, share_kg in result { share_kg == replay.share(@kg_by_grower, grower, kg) }

  if kg == @kg { return @kg_by_grower }

  var shares = List<Kg>(), carry = 0
  for grower, held_kg in @kg_by_grower {
    invariant 0 <= carry < @kg and shares.sum() * @kg + carry == kg * @kg_by_grower[..grower].sum()

    due = kg * held_kg + carry
    prove shares.sum() == kg * @kg_by_grower[..grower].sum() / @kg
    prove shares.sum() * @kg + due == kg * @kg_by_grower[..grower + 1].sum()
    prove shares.sum() + due / @kg == kg * @kg_by_grower[..grower + 1].sum() / @kg
    shares.push(due / @kg)
    carry = due % @kg
  }

  shares
}

fn Load.check_can_take(self, growers: [Grower], grower: Size, kg: Kg) fails Refusal {
  if kg > @room_kg() { fail :no_room }
  if not @accepts(growers, grower) { fail :not_shared }
}

// Says that nobody's grain is in this load beside that of a grower whom they haven't listed.
spec fn is_agreed(load: Load, growers: [Grower]) -> Bool {
  load.kg_by_grower.size == growers.size and every a in 0..growers.size {
    every b in 0..growers.size {
      if a != b and load.kg_by_grower[a] > 0 and load.kg_by_grower[b] > 0 {
        growers[a].shares_with.has(b)
      }
    }
  }
}

// Pouring from one load into another that accepts all of it brings no strangers together.
proof fn mixture_is_agreed(growers: [Grower], from: Load, to: Load, mixed: Load) {
  require is_agreed(from, growers) and is_agreed(to, growers) and to.accepts_all(growers, from)
  require mixed.kg_by_grower.size == growers.size and every grower, kg in mixed.kg_by_grower {
    if kg > 0 { from.kg_by_grower[grower] > 0 or to.kg_by_grower[grower] > 0 }
  }

  claim is_agreed(mixed, growers)
}

pub spec fn held_kg(loads: [Load], grower: Int) -> Int {
  loads.sum(load => load.kg_by_grower.get(grower) else 0)
}

pub type Ledger {
  pub readonly growers: List<Grower>,
  // This includes what was cut before the start, and was aboard then.
  pub readonly cut_kg: List<Int>,
  pub readonly tanks: List<Load>,
  pub readonly carts: List<Load>,
  pub readonly trucks: List<Load>,
  pub readonly stored_kg: List<Int>,
}
  claim @cut_kg.size == @growers.size and @stored_kg.size == @growers.size
  // **No mixing.**
  claim every load in @tanks { is_agreed(load, @growers) }
  claim every load in @carts { is_agreed(load, @growers) }
  claim every load in @trucks { is_agreed(load, @growers) }
  claim every method {
    @growers == old @growers and @limits() == (old self).limits()
  }
  // **Every kilogram.**
  claim every grower in 0..@growers.size {
    @cut_kg[grower]
      == held_kg(@tanks, grower)
        + held_kg(@carts, grower)
        + held_kg(@trucks, grower)
        + @stored_kg[grower]
  }

pub spec fn Ledger.stock(self) -> Stock {
  Stock {
    tanks: contents(@tanks),
    carts: contents(@carts),
    trucks: contents(@trucks),
    stored: @stored_kg,
  }
}

spec fn contents(loads: [Load]) -> [List<Int>] { loads.map(load => load.kg_by_grower) }

// The capacities of the tanks, the carts and the trucks.
pub spec data Limits { tanks: List<Int>, carts: List<Int>, trucks: List<Int> }

pub spec fn limits_of(job: Job) -> Limits {
  Limits {
    tanks: job.harvesters.map(harvester => harvester.tank_kg),
    carts: job.carts.map(cart => cart.capacity_kg),
    trucks: job.trucks.map(truck => truck.capacity_kg),
  }
}

pub spec fn Ledger.limits(self) -> Limits {
  Limits {
    tanks: @tanks.map(load => load.capacity_kg),
    carts: @carts.map(load => load.capacity_kg),
    trucks: @trucks.map(load => load.capacity_kg),
  }
}

// The job has to have passed `problems.check`.
pub fn Ledger.new(job: Job) -> Ledger {
  claim result.limits() == limits_of(job)
  claim result.growers == job.growers and result.stock() == replay.first_stock(job)

  tanks = job.harvesters.map(one => {
    start = job.harvester_start(one)
    Load.in_field(job, one.tank_kg, start.field, start.kg, [])
  })

  carts = job.carts.map(one => {
    start = job.cart_start(one)
    Load.in_field(job, one.capacity_kg, start.field, start.kg, start.carried_kg_by_grower)
  })

  trucks =
    job.trucks.map(one => Load.listed(job, one.capacity_kg, job.truck_start(one).kg_by_grower))
  cut_kg = List.filled_by(
    job.growers.size,
    grower => kg_in(tanks, grower) + kg_in(carts, grower) + kg_in(trucks, grower),
  )
  stored_kg = List.filled(job.growers.size, 0)
  Ledger { growers: job.growers, cut_kg, tanks, carts, trucks, stored_kg }
}

// Returns how much of a grower's grain is in some loads.
pub fn kg_in(loads: [Load], grower: Size) -> Int {
  claim result == held_kg(loads, grower)

  loads.sum(load => Int(load.kg_by_grower[grower]))
}

// Puts newly cut grain in a harvester's tank.
pub fn Ledger.reap(edit self, tank: Size, grower: Size, kg: Kg) {
  claim if succeeds {
    @stock() == replay.reaped((old self).stock(), tank, grower, kg)
  }

  @tanks[tank].check_can_take(@growers, grower, kg)
  @tanks[tank].add(grower, kg)
  @cut_kg[grower] += kg
}

pub fn Ledger.tank_to_cart(edit self, tank: Size, cart: Size, grower: Size, kg: Kg) {
  claim if succeeds {
    @stock() == replay.tank_to_cart((old self).stock(), tank, cart, grower, kg)
  }

  if kg > @tanks[tank].kg_by_grower[grower] { fail Refusal.not_held }
  @carts[cart].check_can_take(@growers, grower, kg)
  @tanks[tank].remove(grower, kg)
  @carts[cart].add(grower, kg)
}

// Grain can't be sorted once it's mixed, so the truck gets some of each grower's.
pub fn Ledger.cart_to_truck(edit self, cart: Size, truck: Size, kg: Kg) {
  claim if succeeds {
    @stock() == replay.cart_to_truck((old self).stock(), cart, truck, kg)
  }

  if kg > @carts[cart].kg { fail Refusal.not_held }
  if kg > @trucks[truck].room_kg() { fail Refusal.no_room }
  if not @trucks[truck].accepts_all(@growers, @carts[cart]) { fail Refusal.not_shared }

  shares = @carts[cart].shares_of(kg)
  spec (from, to) = (@carts[cart], @trucks[truck])
  @carts[cart].remove_all(shares)
  @trucks[truck].add_all(shares)
  proof mixture_is_agreed(@growers, from, to, @trucks[truck])
}

// Empties a truck, and credits each grower with their part of its load.
pub fn Ledger.truck_to_store(edit self, truck: Size) {
  claim @stock() == replay.tipped((old self).stock(), truck)

  load = @trucks[truck]
  @stored_kg =
    List.filled_by(@growers.size, grower => @stored_kg[grower] + load.kg_by_grower[grower])
  @trucks[truck] = Load.empty(load.capacity_kg, @growers.size)
}

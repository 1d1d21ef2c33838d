// Turns a plan that has been played partway back into a job.

import ./farm { Farm, grain_kg }
import ./grain { Load }
import ./harvest
import ./job {
  Cart, CartStart, Harvester, HarvesterStart, Job, Kg, LongSeconds, Seconds, Truck, TruckStart,
}
import ./moves { Machine }
import ./replay
import ./roster { Roster }

// Says that each grower's grain in `rest`, and what they have stored, add up to their grain in
// `job`.
pub spec fn is_rest_of(rest: Job, job: Job, stored_kg: [Int]) -> Bool {
  rest.growers == job.growers
    and stored_kg.size == job.growers.size
    and every grower, kg in stored_kg { kg + grain_kg(rest, grower) == grain_kg(job, grower) }
}

// The job has to have passed `problems.check`.
pub fn job_at(job: Job, time_s: Seconds) -> Job {
  require time_s <= job.rain_in_s
  claim is_rest_of(result, job, harvest.end_of(job.until(time_s)).0.grain.stored_kg)
  claim result.rain_in_s == job.rain_in_s - time_s

  (played, crew) = harvest.end_of(job.until(time_s))
  var farm = played
  arrivals = finish_road_trips(edit farm, crew.roster)
  handover = Handover { time_s, arrivals, tips_left_s: tips_left_s(crew.roster) }
  Job { ..job_of(farm, handover), rain_in_s: job.rain_in_s - time_s }
}

// Puts each machine that's partway along a road at its destination, and returns the second by which
// it would be there. A trip that begins just as the clock stops is dropped like any other move.
fn finish_road_trips(edit farm: Farm, roster: Roster) -> Map<Machine, Int> {
  claim farm.job == old farm.job and farm.grain.stored_kg == old farm.grain.stored_kg

  var arrivals = Map<Machine, Int>()
  for event in roster.under_way {
    if event.move is :go_to_field(_) | :go_to_store(_) and event.start_ms < roster.now_ms {
      farm.apply(event.move) catch _ { panic("the crew chose a move that breaks a rule") }
      arrivals[event.move.machines().0] = event.end_ms.ceil_div(1000)
    }
  }

  arrivals
}

// Returns the seconds that each truck that's tipping still needs, rounded up.
fn tips_left_s(roster: Roster) -> Map<Size, Int> {
  var left_s = Map<Size, Int>()
  for event in roster.under_way {
    if event.move is :tip(truck) {
      left_s[truck] = (event.end_ms - roster.now_ms).ceil_div(1000)
    }
  }

  left_s
}

data Handover {
  // When the new job begins, and when those on the road arrive, from the old job's start.
  time_s: Seconds,
  arrivals: Map<Machine, Int>,
  tips_left_s: Map<Size, Int>,
}

// `old_wait_s` is from the machine's start in the old job.
fn Handover.wait_s(self, machine: Machine, old_wait_s: LongSeconds) -> LongSeconds {
  ready_at_s = @arrivals.get(machine) else old_wait_s
  max(ready_at_s - @time_s, 0)
}

// A truck that's tipping has done all but what's left, and one that isn't ready keeps its figure.
fn Handover.tip_done_s(self, index: Size, tip_s: Seconds, old_start: TruckStart) -> LongSeconds {
  if @tips_left_s.get(index) is some(left_s) { return tip_s - left_s }
  if old_start.ready_in_s > @time_s { old_start.tip_done_s } else { 0 }
}

// Returns a farm's job with the maps as they are now, and each machine starting where it is.
fn job_of(farm: Farm, handover: Handover) -> Job {
  claim is_rest_of(result, farm.job, farm.grain.stored_kg)

  job = Job { ..farm.job, fields: farm.fields }
  harvesters = List.filled_by(job.harvesters.size, index => {
    (harvester, pose) = (job.harvesters[index], farm.harvesters[index])
    start = HarvesterStart {
      field: pose.field,
      cell: pose.cell,
      heading: pose.heading,
      kg: tank_kg(job, pose.field, farm.grain.tanks[index]),
      ready_in_s: handover.wait_s(:harvester(index), job.harvester_start(harvester).ready_in_s),
    }

    Harvester { ..harvester, start }
  })

  carts = List.filled_by(job.carts.size, index => {
    (cart, place) = (job.carts[index], farm.carts[index])
    (kg, carried_kg_by_grower) = cart_load(job, place.field, farm.grain.carts[index])
    start = CartStart {
      field: place.field,
      cell: place.cell,
      kg,
      ready_in_s: handover.wait_s(:cart(index), job.cart_start(cart).ready_in_s),
      carried_kg_by_grower,
    }

    Cart { ..cart, start }
  })

  trucks = List.filled_by(job.trucks.size, index => {
    truck = job.trucks[index]
    old_start = job.truck_start(truck)
    start = TruckStart {
      place: farm.trucks[index],
      kg_by_grower: farm.grain.trucks[index].kg_by_grower,
      ready_in_s: handover.wait_s(:truck(index), old_start.ready_in_s),
      tip_done_s: handover.tip_done_s(index, truck.tip_s, old_start),
    }

    Truck { ..truck, start }
  })

  rest = Job { ..job, harvesters, carts, trucks }
  prove replay.first_stock(rest).tanks == farm.grain.stock().tanks
  prove replay.first_stock(rest).carts == farm.grain.stock().carts
  prove replay.first_stock(rest).trucks == farm.grain.stock().trucks
  rest
}

// Returns what a tank holds, which a start puts down to its field's grower.
fn tank_kg(job: Job, field: Size, load: Load) -> Kg {
  require load.kg_by_grower.size == job.growers.size
  claim replay.field_load(job, field, result, []) == load.kg_by_grower

  owner = job.fields[field].grower
  if any grower, kg in load.kg_by_grower { kg > 0 and grower != owner } {
    panic("a harvester leaves a field empty")
  }

  load.kg_by_grower[owner]
}

// Returns what a cart holds of its field's grower's grain, and a list of the others' if it has any.
fn cart_load(job: Job, field: Size, load: Load) -> (Kg, List<Kg>) {
  require load.kg_by_grower.size == job.growers.size
  claim replay.field_load(job, field, result.0, result.1) == load.kg_by_grower

  var carried = copy load.kg_by_grower
  own_kg = replace(edit carried[job.fields[field].grower], 0)
  if carried.all(kg => kg == 0) { carried.clear() }
  (own_kg, carried)
}

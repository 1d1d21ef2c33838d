import ./forecast { Stage }
import ./samples { cell, field }

// A harvester leaves the gate at time 0, and cuts east along row 1 at 5 s and 100 kg a cell. Its
// tank is full at column 10, after 50 s.
fn meet(north_row: Str, cart: Offer) -> Meeting {
  map = field([north_row, "G111111111111111", ".111111111111111"])
  meet_on(map, east_along_row_1(15), cart)
}

fn east_along_row_1(length: Size) -> List<Step> {
  List.filled_by(length, i => Step { cell: cell(1, i + 1), heading: :east, crop_kg: 100 })
}

fn meet_on(map: Field, steps: [Step], cart: Offer, tank_kg: Int = 0) -> Meeting {
  gait = Gait { spout: :left, cut_ms: 5000, drive_ms: 2000, turn_ms: 3000 }
  route = Deque.of(steps)
  start = Stage { cell: map.gate, heading: :east, at_ms: 0, tank_kg }
  forecast = Forecast.of(start, route, gait, 1000)
  openings = Map.of_pairs(forecast.cuts)
  choose(Request { field: map, openings, route, forecast, gait, unload_kg_per_s: 100 }, cart)
}

fn cart_leaving_at(now_ms: Int) -> Offer { Offer { cell: cell(1, 0), now_ms, step_ms: 1000 } }

test "a cart meets the harvester on the move, once the tank is worth the trip" {
  meeting = meet("................", cart_leaving_at(0))
  expect meeting.is_moving and meeting.cell == cell(0, 7) and meeting.at_ms == 35_000
  expect meeting.steps_before == 7 and meeting.way.size == 8
}

test "a cart that leaves late meets it further on, or else at its stop" {
  later = meet("................", cart_leaving_at(35_000))
  expect later.is_moving and later.cell == cell(0, 9)

  too_late = meet("................", cart_leaving_at(45_000))
  expect not too_late.is_moving and too_late.cell == cell(0, 10) and too_late.at_ms == 56_000
}

test "a tank that would fill on a blind stretch is emptied before it" {
  meeting = meet("......1111111111", cart_leaving_at(0))
  expect meeting.is_moving and meeting.cell == cell(0, 4)
}

test "with crop under the spout all the way, the cart follows behind" {
  meeting = meet("1111111111111111", cart_leaving_at(0))
  expect not meeting.is_moving and meeting.cell == cell(1, 9) and meeting.at_ms == 50_000
}

test "a window that can't be reached in time isn't chosen" {
  // The only way to the clear cells is through the strip, behind the harvester.
  meeting = meet("1111111.........", cart_leaving_at(0))
  expect meeting.is_moving and meeting.cell == cell(0, 8)
}

test "a cart doesn't count on unloading round a corner" {
  map = field(["..........", "G11111111.", "111111111.", "111111111.", "111111111."])
  south = List.filled_by(3, i => Step { cell: cell(i + 2, 8), heading: :south, crop_kg: 100 })

  // The tank is worth the trip a cell before the corner, but one cell is too short to empty it.
  meeting = meet_on(map, east_along_row_1(8) + south, cart_leaving_at(0))
  expect meeting.is_moving and meeting.cell == cell(1, 9) and meeting.at_ms == 43_000
}

test "even a cart that's under the spout doesn't join a step that may be under way" {
  cart = Offer { cell: cell(0, 0), now_ms: 0, step_ms: 1000 }
  meeting = meet_on(field(["......", "G11111"]), east_along_row_1(5), cart, tank_kg: 700)
  expect meeting.is_moving and meeting.steps_before == 1
}

import ./job { Ground }
import ./samples { cell, field }

const around = field(["G1.", ".1.", "..."])
const across = Trip { from: cell(0, 0), to: cell(0, 2), start_ms: 0, step_ms: 10 }

test "the way goes around standing crop" {
  way = try quickest(around, Map(), across)
  expect way.cells == [cell(1, 0), cell(2, 0), cell(2, 1), cell(2, 2), cell(1, 2), cell(0, 2)]
  expect way.arrive_ms == 60
}

test "a cart waits for a short cut only if that's quicker" {
  soon = try quickest(around, Map.of_pairs([(cell(0, 1), 39)]), across)
  expect soon == Way { cells: [cell(0, 1), cell(0, 2)], arrive_ms: 59 }

  late = try quickest(around, Map.of_pairs([(cell(0, 1), 41)]), across)
  expect late.arrive_ms == 60
}

expect quickest(field(["G1.", ".#."]), Map(), across) is none
expect to_gate(around, cell(0, 0)).is_empty()

type Square = open | blocked | cut_at(u8)

test "no way is quicker than the one that's found" (squares: [Square; 16]) {
  var map = field(["G...", "....", "....", "...."]), openings = Openings()
  for index in 1..16 {
    if squares[index] is :blocked { map.ground[index] = :blocked }
    if squares[index] is :cut_at(ms) {
      map.ground[index] = Ground.crop(1)
      openings[cell(index / 4, index % 4)] = Int(ms)
    }
  }

  // The model tries every step from every cell, as often as there are cells.
  var earliest = Map.of_pairs([(0, 0)])
  for _ in 0..16 {
    for from, at_ms in copy earliest {
      for to in 1..16 {
        if (from / 4 - to / 4).abs() + (from % 4 - to % 4).abs() != 1 { continue }
        leave_ms = match squares[to] {
          :open => at_ms
          :blocked => continue
          :cut_at(ms) => max(at_ms, Int(ms))
        }

        earliest[to] = min(earliest.get(to) else leave_ms + 10, leave_ms + 10)
      }
    }
  }

  expect quickest(map, openings, Trip { ..across, to: cell(3, 3) })?.arrive_ms == earliest.get(15)
}

import ./samples { cell }

const gait = Gait { spout: :left, cut_ms: 5000, drive_ms: 2000, turn_ms: 3000 }
const start = Stage { cell: cell(0, 0), heading: :east, at_ms: 1000, tank_kg: 100 }

fn route() -> Deque<Step> {
  Deque.of([
    Step { cell: cell(0, 1), heading: :east, crop_kg: none },
    Step { cell: cell(1, 1), heading: :south, crop_kg: 400 },
    Step { cell: cell(2, 1), heading: :south, crop_kg: 500 },
  ])
}

test "a harvester stops before the cell that wouldn't fit" {
  forecast = Forecast.of(start, route(), gait, 999)
  expect forecast.stop == Stage { cell: cell(1, 1), heading: :south, at_ms: 11_000, tank_kg: 500 }
  expect forecast.stages.map(stage => stage.at_ms) == [1000, 6000]
  expect forecast.cuts == [(cell(1, 1), 11_000)]
}

test "a tank can be filled to the brim" {
  forecast = Forecast.of(start, route(), gait, 1000)
  expect forecast.stop == Stage { cell: cell(2, 1), heading: :south, at_ms: 16_000, tank_kg: 1000 }
}

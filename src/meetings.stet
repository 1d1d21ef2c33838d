// Chooses where a cart should meet a harvester.

import ./forecast { Forecast }
import ./grid { Cell }
import ./job { Field }
import ./paths { Openings, Trip, Way }
import ./strips { Gait, Step }

// A tank is worth a cart's trip once it's this full. The rest is slack, which lets one cart serve
// harvesters that fill at nearly the same time.
pub fn worth_a_trip_kg(full_kg: Int) -> Int { full_kg * 7 / 10 }

// A harvester that needs a cart, and the ground around it.
pub data Request {
  field: read Field,
  openings: read Openings,
  route: read Deque<Step>,
  forecast: read Forecast,
  gait: Gait,
  unload_kg_per_s: Int,
}

// A cart that's free to go.
pub data Offer { cell: Cell, now_ms: Int, step_ms: Int }

pub data Meeting {
  cell: Cell,
  way: List<Cell>,
  // When both machines will be there.
  at_ms: Int,
  // How many steps of its route the harvester takes before it.
  steps_before: Int,
  is_moving: Bool,
}

// A place where a cart could begin to run beside the harvester, and how much it would take.
data Window { steps_before: Int, cell: Cell, at_ms: Int, gain_kg: Int }

// Picks the best window that the cart can reach in time. If there's none, the cart goes to where
// the harvester will stop.
pub fn choose(request: Request, cart: Offer) -> Meeting {
  windows = request.windows()

  // A search is too costly to make for each window. So the last one's delay, over a direct drive,
  // is taken as the delay to any of them.
  var delay_ms = 0
  loop {
    in_time = windows.filter(window => cart.direct_ms(window.cell) + delay_ms <= window.at_ms)
    best = in_time.min_by(window => (-window.gain_kg, window.steps_before)) else break
    way = request.way_to(best.cell, cart)
    if way.arrive_ms <= best.at_ms {
      return Meeting {
        cell: best.cell,
        way: way.cells,
        at_ms: best.at_ms,
        steps_before: best.steps_before,
        is_moving: true,
      }
    }

    delay_ms = way.arrive_ms - cart.direct_ms(best.cell)
  }

  cell = request.cell_at_stop()
  way = request.way_to(cell, cart)
  Meeting {
    cell,
    way: way.cells,
    at_ms: max(way.arrive_ms, request.forecast.stop.at_ms),
    steps_before: request.forecast.stages.size,
    is_moving: false,
  }
}

fn Offer.direct_ms(self, to: Cell) -> Int { @now_ms + @cell.distance(to) * @step_ms }

fn Request.way_to(self, to: Cell, cart: Offer) -> Way {
  trip = Trip { from: cart.cell, to, start_ms: cart.now_ms, step_ms: cart.step_ms }
  paths.quickest(@field, @openings, trip) else panic("a cart can go wherever a harvester has been")
}

fn Request.is_clear(self, cell: Cell, at_ms: Int) -> Bool {
  paths.opens_ms(@field, @openings, cell) is some(open_ms) and open_ms <= at_ms
}

// Lists the windows that are worth stopping a cart for. It leaves out the first step of the route,
// which may be under way.
fn Request.windows(self) -> List<Window> {
  enough_kg = worth_a_trip_kg(@forecast.stop.tank_kg)
  var windows = List<Window>(), run_kg = 0

  // This goes backward, so that `run_kg` is what could be unloaded before the next turn or blind
  // cell.
  for index, step in reverse @route.map(step => step) {
    stage = @forecast.stages.get(index)
    at_ms = stage?.at_ms else @forecast.stop.at_ms
    if @route.get(index + 1)?.heading != step.heading { run_kg = 0 }

    ahead = step.cell.beside(step.heading, @gait.spout)
    cell = ahead.next(step.heading.opposite())
    if not (@is_clear(cell, at_ms) and @is_clear(ahead, at_ms)) {
      run_kg = 0
      continue
    }

    run_kg = min(run_kg + @unload_kg_per_s * @gait.step_ms(step) / 1000, enough_kg)
    gain_kg = min(run_kg, stage?.tank_kg else continue)
    if index > 0 and gain_kg > enough_kg / 3 {
      windows.push(Window { steps_before: index, cell, at_ms, gain_kg })
    }
  }

  windows
}

// Returns a cell beside the stop that the harvester can point its spout at. The best lets it drive
// on as it unloads, and the next best needs no turn.
fn Request.cell_at_stop(self) -> Cell {
  stop = @forecast.stop
  onward = @route.get(@forecast.stages.size)?.heading else stop.heading
  [onward, stop.heading, :north, :east, :south, :west]
      .map(heading => stop.cell.beside(heading, @gait.spout))
      .first_where(cell => @is_clear(cell, stop.at_ms))
    else panic("a harvester with grain has come from an open cell")
}

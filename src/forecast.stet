// Predicts where and when a harvester will have to stop, if no cart comes.

import ./grid { Cell, Heading }
import ./strips { Gait, Step }

// A harvester at one moment.
pub data Stage { cell: Cell, heading: Heading, at_ms: Int, tank_kg: Int }

pub data Forecast {
  // The harvester as it begins each step before the stop, having turned for it.
  stages: List<Stage>,
  // Where its tank has no room for the next cell, or else where its route ends.
  stop: Stage,
  // The cells that it cuts on the way, each with the time that it's done.
  cuts: List<(Cell, Int)>,
}

pub fn Forecast.of(start: Stage, route: Deque<Step>, gait: Gait, capacity_kg: Int) -> Forecast {
  var stages = List<Stage>(), cuts = List<(Cell, Int)>(), here = start
  for step in route {
    tank_kg = here.tank_kg + step.kg()
    if tank_kg > capacity_kg { break }

    turned_ms = here.at_ms + gait.turning_ms(here.heading, step.heading)
    stages.push(Stage { ..here, heading: step.heading, at_ms: turned_ms })
    here = Stage {
      cell: step.cell,
      heading: step.heading,
      at_ms: turned_ms + gait.step_ms(step),
      tank_kg,
    }

    if step.crop_kg is not none { cuts.push((step.cell, here.at_ms)) }
  }

  Forecast { stages, stop: here, cuts }
}

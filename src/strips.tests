import random
import ./samples { cell, field }

fn seeker_at_gate(map: Field, harvester: Size = 0, spout: Side = :left) -> Seeker {
  gait = Gait { spout, cut_ms: 5000, drive_ms: 2000, turn_ms: 3000 }
  Seeker { harvester, gait, cell: map.gate, heading: :east }
}

// Lets one harvester take every strip, and returns its whole route.
fn route(map: Field, spout: Side = :left) -> List<Step> {
  var shares = Shares.new(map), seeker = seeker_at_gate(map, spout: spout), steps = List<Step>()
  while shares.take_strip(map, seeker) is some(strip) {
    steps.extend(strip)
    last = strip[strip.size - 1]
    seeker = Seeker { ..seeker, cell: last.cell, heading: last.heading }
  }

  steps
}

// Spells a route by its headings, in capitals where it cuts.
fn spell(steps: [Step]) -> Text {
  steps
    .map(step => {
      letter = step.heading.name[..1]
      if step.crop_kg is none { "{letter}" } else { letter.upper_ascii() }
    })
    .join("")
}

const with_headland = field(["......", "G1111.", ".1111.", ".1111.", ".1111.", "......"])

test "a left spout goes clockwise, and faces the cut ground all the way in" {
  expect spell(route(with_headland)) == "EEEESSSWWWNNEESW"
}

test "a right spout goes counterclockwise" {
  expect spell(route(with_headland, :right)).ends_with("NNNWWWSSEENW")
}

// Returns the first route that a harvester is given.
fn first_route(lines: [Text], spout: Side) -> Text {
  map = field(lines.map(line => line[..]))
  var shares = Shares.new(map)
  spell(shares.take_strip(map, seeker_at_gate(map, spout: spout)) else [])
}

test "a strip comes with one round its corner that's over twice as long, and over ten cells" {
  (down, across) = (each(3, 6), each(10, 11, 12, 13))
  var lines: List<Text> = ["G" + "#".repeat(across)]
  lines.grow_by(down, "1".repeat(across + 1))
  lines.push(".".repeat(across + 1))
  onward = if across > 2 * down and across > 10 { "E".repeat(across) } else { "" }
  expect first_route(lines, :right) == "S".repeat(down) + onward
}

test "with crop under the spout, a strip only goes on round a corner along the field's edge" {
  var lines: List<Text> = ["G" + "#".repeat(12)]
  lines.grow_by(3, "1".repeat(13))
  expect first_route(lines, :left) == "SSS" + "E".repeat(12)

  lines.push(".".repeat(13))
  expect first_route(lines, :left) == "SSS"
}

test "a harvester that cuts through a single row leaves the rest of it to the others" {
  expect first_route(["G" + "#".repeat(12), "1".repeat(13), ".".repeat(13)], :right) == "S"
}

test "a harvester can't count on crossing another's strip" {
  map = field(["G11", "#1#"])
  var shares = Shares.new(map)
  expect spell(try shares.take_strip(map, seeker_at_gate(map))) == "EE"
  expect shares.take_strip(map, seeker_at_gate(map, harvester: 1)) is none
  expect spell(try shares.take_strip(map, seeker_at_gate(map))) == "eS"
  expect shares.free_cells == 0
}

test "a harvester that was shut out gets a strip once a way is cut" {
  uncut = field(["G11", each("#1#", "#.#"), "#1#"])
  var shares = Shares.new(uncut), map = copy uncut
  _ = shares.take_strip(map, seeker_at_gate(map))
  expect shares.take_strip(map, seeker_at_gate(map, harvester: 1)) is none

  map.ground[1] = :open
  shares.note_cut(uncut, cell(0, 1))
  expect spell(try shares.take_strip(map, seeker_at_gate(map, harvester: 1))).ends_with("S")
}

test "each cell is cut once, on a route with no gaps" {
  map = field(["11#11.1", "1.1#111", "11G11#1", "#1101.1", "1#11111"])
  steps = route(map, each(Side.all))
  cut = steps.filter(step => step.crop_kg is not none).map(step => step.cell)
  expect cut.size == Set.of(cut).size
  expect cut.size == map.crop_cells() - 1 and not cut.has(cell(4, 0))  // That one is walled in.

  var at = map.gate
  for step in steps {
    expect step.cell == at.next(step.heading) and map.at(step.cell) is not :blocked
    at = step.cell
  }
}

fn random_map(edit rng: random.Rng) -> Field {
  var map = field(List.filled(2 + rng.below(5), "G111111"))
  open_percent = rng.below(50)
  for edit ground in map.ground {
    ground = if rng.below(100) < open_percent { :open } else { :crop(100) }
    if rng.below(5) == 0 { ground = :blocked }
  }

  gate_index = map.index_of(map.gate)
  map.ground[gate_index] = :open
  map
}

// Three harvesters take strips and cut them, in a random order.
fn expect_shut_out_until_there_is_a_way(seed: u64) {
  var rng = random.new(seed)
  uncut = random_map(edit rng)
  var map = copy uncut, shares = Shares.new(uncut)
  var seekers = List.filled_by(3, harvester => seeker_at_gate(uncut, harvester))
  var routes = List.filled(3, Deque<Step>())
  for _ in 0..200 {
    harvester = rng.below(3)
    if rng.below(2) == 0 {
      for step in shares.take_strip(map, seekers[harvester]) else [] {
        (seekers[harvester].cell, seekers[harvester].heading) = (step.cell, step.heading)
        if step.crop_kg is not none { routes[harvester].push_back(step) }
      }
    } else if routes[harvester].pop_front() is some(step) {
      were_shut_out = shares.shut_out.keys()
      map.ground[uncut.index_of(step.cell)] = :open
      shares.note_cut(uncut, step.cell)
      for other in were_shut_out {
        (_, found) = shares.search(map, seekers[other])
        expect shares.shut_out.has(other) == (found is none)
      }
    }
  }
}

// Any later, and it would wait for nothing. Any sooner, and it would search the field in vain.
test "a harvester that's shut out may search again just when it would find a strip" (seed: u64) {
  expect_shut_out_until_there_is_a_way(seed)
}

test "in a fixed run of fields, a shut-out harvester searches again just when it would succeed" {
  for seed in 0..300 { expect_shut_out_until_there_is_a_way(u64(seed)) }
}

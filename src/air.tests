import ./grid { spot_at }
import ./testing/cells { flat_with }

// A room at rows 26 and 27, with a shaft up from its left end and perhaps from its right end too.
const room = (40, 26, 12, 2)
const left_shaft = (40, 20, 1, 6)
const right_shaft = (51, 20, 1, 6)
const middle: Spot = spot_at(46, 27)

fn with_chimney(take soil: Ground, x: Int, rows: Int) -> Ground {
  for y in 20 - rows..20 {
    for dx in [-1, 1] { soil[spot_at(x + dx, y)] = :wall }
  }

  soil
}

// Fills the mound with stale air at 30°C. Returns what's left of it in the room after 100 ticks, as
// a percentage, and the flow from left to right there.
fn aired(soil: Ground, wind: Int = 100, outside_celsius: Int = 30) -> (Int, Int) {
  places = ground.survey(soil)
  heat: Field = List.filled(cell_count, 30 * percent)
  forces = Forces { wind, outside_heat: outside_celsius * percent }
  var stale: Field =
    List.filled_by(cell_count, i => if places[i] is :indoors { 100 * percent } else { 0 })
  through = links(places, heat, forces)
  for _ in 0..3 * 100 { carry(edit stale, through, places, 0) }
  flow =
    through.filter(link => link.near == middle and link.far == middle + 1).sum(link => link.flow)
  (stale[middle] / percent, flow)
}

// The fastest that air flows anywhere in a breeze. It's as warm inside as out.
fn fastest_flow(soil: Ground) -> Int {
  places = ground.survey(soil)
  heat: Field = List.filled(cell_count, 30 * percent)
  forces = Forces { wind: 100, outside_heat: 30 * percent }
  links(places, heat, forces).map(link => link.flow.abs()).max() else panic("there's a room")
}

test "a sealed room keeps its air in a gale" {
  expect aired(flat_with([room]), wind: 400, outside_celsius: 5) == (100, 0)
}

test "one cell of wall seals a shaft, and so does a gap that's only a corner" {
  var plugged = flat_with([room, left_shaft])
  plugged[spot_at(40, 22)] = :wall
  expect aired(plugged) == (100, 0)
  expect aired(flat_with([room, (39, 20, 1, 6)])) == (100, 0)
}

test "a single shaft lets air mix, but has no draught however tall it is" {
  (stale, flow) =
    aired(with_chimney(flat_with([room, left_shaft]), 40, each(0, 8)), outside_celsius: 10)
  expect flow == 0 and 70 < stale < 100
}

test "a single chimney that's three cells wide has no draught" {
  var soil = flat_with([room, (40, 20, 3, 6)])
  for y in 12..20 {
    for x in [39, 43] { soil[spot_at(x, y)] = :wall }
  }

  expect fastest_flow(soil) == 0
}

test "level openings have no draught, whatever their widths and however high they are" (
  left: u8,
  right: u8,
  rows: u8,
) {
  // A width of 0 leaves the right one out.
  shafts = [(40, Int(left) % 4 + 1), (51, Int(right) % 5)].filter(((_, columns)) => columns > 0)
  var soil = flat_with([room] + shafts.map(((x, columns)) => (x, 20, columns, 6)))
  for (x, columns) in shafts {
    // The weather reaches one row into a wide shaft, so that needs one more row to be level.
    for y in 20 - Int(rows) % 12 - min(columns - 1, 1)..20 {
      for side in [x - 1, x + columns] { soil[spot_at(side, y)] = :wall }
    }
  }

  expect fastest_flow(soil) == 0
}

test "two openings at one height have no draught" {
  expect aired(flat_with([room, left_shaft, right_shaft])).1 == 0
}

test "wind draws air in at the low opening, and harder with a taller chimney" {
  both = flat_with([room, left_shaft, right_shaft])
  (short, tall) = (aired(with_chimney(both, 51, 2)), aired(with_chimney(both, 51, 8)))
  expect 0 < short.1 < tall.1 and tall.0 < short.0 and tall.0 < 20
  expect aired(with_chimney(both, 40, 8)).1 < 0
}

test "with no wind, a chimney draws on a cold night and runs backward on a hot day" {
  soil = with_chimney(flat_with([room, left_shaft, right_shaft]), 51, 6)
  expect aired(soil, wind: 0, outside_celsius: 10).1 > 0
  expect aired(soil, wind: 0, outside_celsius: 45).1 < 0
}

// Lays scents at random, and checks each tick against the rules in NOTES.md.
import ./colony {
  Colony, before_raid, cold_night, dying_builder, eventful, flood, hand_mud, remake, set_time,
}
import ./land { Land }
import ./marks { Mark }
import ./saves { Game }
import ./testing/cells { cell }
import ./testing/checks { checked_tick }
import ./testing/play { cover, run_until }
import ./testing/saving { check_carries_on }
import ./weather { day_ticks }

// A rectangle of scent in or around the nest, and how many ticks pass after it's laid.
type Stroke { mark: Mark, x: u8, y: u8, columns: u8, rows: u8, ticks: u8 }
type Strokes = List<Stroke> where it.size <= 6

fn play(edit colony: Colony, strokes: [Stroke]) {
  for stroke in strokes {
    cover(
      edit colony,
      stroke.mark,
      Int(stroke.x) % 24 - 12,
      Int(stroke.y) % 14 - 6,
      stroke.columns % 9 + 1,
      stroke.rows % 5 + 1,
    )
    for _ in 0..stroke.ticks % 40 + 10 { checked_tick(edit colony) }
  }

  check_carries_on(Game { colony }, 5)
}

// Digs around the foot of the shaft.
const digging = Stroke { mark: :dig, x: 11, y: 11, columns: 8, rows: 3, ticks: 39 }

// Builds over the top of the mound.
const roofing = Stroke { mark: :build, x: 8, y: 0, columns: 8, rows: 2, ticks: 39 }

test "no scent can make soil or air appear, or put anyone inside soil" (
  seed: u8,
  strokes: Strokes,
) {
  set_time_limit(240s)
  var colony = before_raid(seed)
  play(edit colony, strokes)
}

test "no digging or building freshens a sealed nest" (seed: u8, strokes: Strokes) {
  set_time_limit(240s)
  var colony = Colony.new(:savanna, seed)
  colony.lay(:build, cell(0, 0))
  run_until(edit colony, now => now.ground[cell(0, 0)] is :wall, most_ticks: day_ticks / 2)
  play(edit colony, strokes)

  // Those strokes may not have dug anything, so this one does.
  play(edit colony, [digging])
}

test "the rules hold in a flooded nest during a downpour and a raid, in any landscape" (
  place: Land,
  seed: u8,
  strokes: Strokes,
) {
  set_time_limit(240s)
  var colony = eventful(place, seed, wings: 3)
  flood(edit colony)
  play(edit colony, [digging])
  expect colony.weather().is_raining and colony.places().has(:flooded) and colony.ants.size > 0
  play(edit colony, strokes)
}

test "the rules hold while a swarm leaves through the builders, in any landscape" (
  place: Land,
  seed: u8,
  strokes: Strokes,
) {
  set_time_limit(240s)
  var colony = eventful(place, seed, wings: 24)
  play(edit colony, [Stroke { ..digging, ticks: 10 }])
  expect colony.fliers.size > 0
  play(edit colony, [roofing] + strokes)
}

// Vent scent in the garden, the first shaft and the queen's chamber.
const venting = [
  Stroke { mark: :vent, x: 4, y: 9, columns: 8, rows: 4, ticks: 0 },
  Stroke { mark: :vent, x: 13, y: 8, columns: 8, rows: 4, ticks: 0 },
]

test "the rules hold while a crowd with mud shuts vents all over the nest, and opens them again" (
  place: Land,
  seed: u8,
  strokes: Strokes,
) {
  set_time_limit(240s)
  var colony = Colony.new(place, seed)
  for y in 0..6 { remake(edit colony, cell(7, y), :air) }
  for at in 0..colony.termites.size {
    hand_mud(edit colony, at, if at % 2 == 0 { cell(0, at % 7) } else { cell(7, at % 7) })
  }

  set_time(edit colony, cold_night)
  play(edit colony, venting)
  expect colony.ground.count(material => material is :wall) > 1
  play(edit colony, strokes)
  set_time(edit colony, weather.Calendar {})
  play(edit colony, venting)
}

test "a worker that dies as it builds is still found to be the carrier" {
  var colony = dying_builder()
  colony.lay(:build, cell(14, -1))
  checked_tick(edit colony)
  expect colony.ground[cell(14, -1)] is :wall and colony.termites.all(termite => termite.id != 1)
}

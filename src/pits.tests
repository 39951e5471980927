// Holes that are open to the sky, and which of them may take spoil.
import ./colony { Colony, troubled }
import ./grid { Spot, cell_count, column, row }
import ./ground
import ./land { Land }
import ./testing/cells { cell }
import ./testing/checks { check_ways_out }
import ./testing/play { cover, run }
import ./testing/player { Player, after_keys, watching }

// A pit of six cells by three is marked to the right of the mound.
fn digging_a_pit(seed: Int) -> Player { after_keys("SLLDlllllkhhhhhklllll\x1b", seed) }

const pit: List<Spot> = List.filled_by(18, i => cell(12 + i % 6, i / 6))

test "a wide pit stays open, with or without a restart while it's being dug" {
  var player = digging_a_pit(each(7, 1, 2))
  expect player.app.colony.marks.keys().sorted() == pit
  run(edit player.app.colony, 40)
  if each(false, true) { player.save_and_load() }
  run(edit player.app.colony, 440)
  expect pit.count(spot => player.app.colony.ground[spot] is :air) == 18
  expect player.app.colony.pellets.is_empty()
}

test "after a restart, a pit can be built in, and takes no spoil from the nest" {
  var player = digging_a_pit(each(7, 1, 2))
  run(edit player.app.colony, 480)
  player.save_and_load()
  var colony = player.app.colony
  site = cell(14, 2)
  colony.lay(:build, site)
  run(edit colony, 240)
  expect colony.ground[site] is :wall

  heaped = colony.ground.count(material => material is :heap)
  cover(edit colony, :dig, 11, 6, 7, 2)
  run(edit colony, 480)
  expect colony.ground.count(material => material is :heap) == heaped + 14
  expect pit.all(spot => spot == site or colony.ground[spot] is :air)
}

// A rectangle that's dug from the surface, and how long the workers are left to it.
data Hole { x: u8, columns: u8, rows: u8, ticks: u8, is_then_saved: Bool }
type Holes = List<Hole> where it.size <= 2

test "spoil never lands where there was earth, whatever holes are dug in any landscape" (
  place: Land,
  seed: u8,
  first: Hole,
  more: Holes,
) {
  set_time_limit(240s)
  var player = watching(Colony.new(place, seed))
  untouched = copy player.app.colony.ground
  for hole in [first] + more {
    x = Int(hole.x) % 80 - 45
    top = row(ground.landing(untouched, land.shaft_x + x)) - land.ground_y
    cover(edit player.app.colony, :dig, x, top, 12 - hole.columns % 12, hole.rows % 4 + 2)
    for _ in 0..150 + hole.ticks % 100 {
      player.app.colony.tick()
      for spot in 0..cell_count {
        if untouched[spot] is :earth { expect player.app.colony.ground[spot] is not :heap }
      }
    }

    if hole.is_then_saved { player.save_and_load() }
  }
}

test "the founders' garden takes no spoil once it's bare, and its roof is dug away" {
  var colony = troubled(Colony.new(:savanna, each(1, 2, 3)), :no_food)
  cover(edit colony, :dig, -16, -4, 14, 9)
  run(edit colony, 900)
  expect colony.places()[cell(-7, 4)].is_outdoors
  for x in -9..-2 { expect colony.ground[cell(x, 4)] is :air }
}

test "a gap that's dug in the mound takes spoil again" {
  var colony = Colony.new(:savanna, 1)
  gap = cell(-4, -3)
  colony.lay(:dig, gap)
  while colony.ground[gap] is :heap { colony.tick() }
  cover(edit colony, :dig, 11, 6, 7, 2)
  run(edit colony, 480)
  expect colony.ground[gap] is :heap
}

test "a natural hollow takes spoil" {
  var colony = Colony.new(:ridge, 1)
  floor = List.filled_by(grid.width, x => ground.landing(colony.ground, x))
  hollow =
    floor.filter(spot => (column(spot) - land.shaft_x).abs() > 18 and row(spot) > land.ground_y)
  lowest = hollow.max_by(row) else panic("the ridge is hilly")
  cover(edit colony, :dig, column(lowest) - land.shaft_x - 9, -5, 5, 11)
  run(edit colony, 480)
  expect hollow.any(spot => colony.ground[spot] is :heap)
}

// A shaft that's sunk from the surface to one side of the nest, with a tunnel from its foot.
data Burrow { is_left: Bool, away: u8, columns: u8, depth: u8, length: u8, headroom: u8 }

test "a burrow that's dug apart from the nest stays open" (place: Land, seed: u8, burrow: Burrow) {
  set_time_limit(240s)
  var colony = Colony.new(place, seed)
  (columns, depth) = (Int(burrow.columns) % 2 + 1, Int(burrow.depth) % 4 + 3)
  (length, headroom) = (Int(burrow.length) % 8, Int(burrow.headroom) % 2 + 1)
  x = if burrow.is_left { -14 - Int(burrow.away) % 2 } else { 12 + Int(burrow.away) % 2 }
  cover(edit colony, :dig, x, 0, columns, depth)
  tunnel_x = if burrow.is_left { x - length } else { x + columns }
  cover(edit colony, :dig, tunnel_x, depth - headroom, length, headroom)
  planned = colony.marks.keys()

  // Spoil from the other side of the nest keeps coming after the burrow is done.
  cover(edit colony, :dig, if burrow.is_left { 12 } else { -17 }, 0, 6, 1)
  for _ in 0..200 {
    before = copy colony
    colony.tick()
    check_ways_out(before, colony)
    expect planned.all(spot => colony.ground[spot] is not :heap)
  }
}

// Walling the nest up and opening it again.
import ./colony { Colony }
import ./ground
import ./land
import ./testing/cells { cell }
import ./testing/play { cover, run, run_until }
import ./testing/player { Player, after_keys }
import ./testing/searches { soil }
import ./weather { day_ticks }

const plug = cell(0, 2)

fn is_open(colony: Colony) -> Bool { colony.opening_count(colony.places()) > 0 }

// A chamber of 13 cells by 2 is marked to the right of the queen's, apart from any rock in it.
fn digging_a_chamber(seed: Int) -> Player { after_keys("SjjjjLlllllDLLjHH\x1b", seed) }

// The shaft is marked for plugging after this many moments of digging, and the cursor is on it.
fn plugging(seed: Int, moments: Int) -> Player {
  var player = digging_a_chamber(seed)
  player.app.advance(moments)
  _ = player.press("Hhhhhhkkkkkb")
  player
}

test "a shaft that was plugged during a dig can be opened again" {
  var player = plugging(each(7, 1, 2), each(10, 5, 15, 25)), moments_sealed = 0
  for _ in 0..240 {
    player.app.advance(1)
    if not is_open(player.app.colony) { moments_sealed += 1 }
  }

  expect player.app.colony.ground[plug] is :wall and not is_open(player.app.colony)
  _ = player.press("d")
  player.app.advance(240)
  expect player.app.colony.ground[plug] is :air and is_open(player.app.colony)
  expect player.app.colony.queen.hunger < moments_sealed + 240
}

test "in a sealed nest, workers let their mud fall, and no soil is lost" {
  var player = plugging(7, 10)
  player.app.advance(240)
  colony = player.app.colony
  expect colony.termites.all(termite => termite.reason() is not :stuck)
  nest = ground.nest_around(land.queen_spot, colony.places())
  expect colony.pellets.size > 0 and colony.pellets.all(pellet => nest[pellet])
  expect soil(colony) == soil(Colony.new(:savanna, 7))
}

test "a worker that lets its mud fall says so, and leaves it on the map where it stood" {
  var player = plugging(7, 10), before = copy player.app.colony
  for _ in 0..240 {
    if not player.app.colony.pellets.is_empty() { break }
    before = player.app.colony
    player.app.advance(1)
  }

  at = player.app.colony.termites.find_where(termite => termite.reason() is :dropping_mud)
    else panic("nobody let any mud fall")
  (was, now) = (before.termites[at], player.app.colony.termites[at])
  expect was.needs.load is :mud and now.needs.load is :nothing
  expect now.spot == was.spot and player.app.colony.pellets.has(was.spot)
  player.app.inspected = now.id
  expect player.press("")
    .contains("Letting its mud fall: it smells no build scent, and no open air.")

  player.app.advance(240)
  expect player.press("").lines().any(line => line.contains("░") and line.contains(","))
}

test "a fallen load is built with, though the nest is still sealed" {
  var player = plugging(7, 10)
  player.app.advance(240)
  (site, loads) = (cell(15, 6), player.app.colony.pellets.size)
  player.app.cursor = site
  _ = player.press("b")
  player.app.advance(240)
  expect player.app.colony.ground[site] is :wall and not is_open(player.app.colony)
  expect player.app.colony.pellets.size == loads - 1
}

test "in an open nest, every load goes onto the mound" {
  var player = digging_a_chamber(each(7, 1, 2))
  marked = player.app.colony.marks.size
  for _ in 0..600 {
    player.app.advance(1)
    expect player.app.colony.pellets.is_empty()
  }

  expect player.app.colony.ground.count(material => material is :heap) == 42 + marked
}

test "a plug at any depth, and at any point in a dig, can be dug out" (
  seed: u8,
  depth: u8,
  columns: u8,
  ticks: u8,
) {
  set_time_limit(240s)
  var colony = Colony.new(:savanna, seed)
  site = cell(0, depth % 8 - 1)
  cover(edit colony, :dig, 11, 5, 12 - columns % 12, 3)
  run(edit colony, ticks % 30)
  colony.lay(:build, site)
  run_until(edit colony, now => now.ground[site] is :wall, most_ticks: day_ticks / 2)
  run(edit colony, 60)
  colony.lay(:dig, site)
  run_until(edit colony, now => now.ground[site] is :air, most_ticks: day_ticks / 2)
}

// Walling the nest up and opening it again, with the keys that a player would press.
import bytes
import gzip
import ./colony { Colony }
import ./grid { Side, Spot, beside }
import ./ground
import ./land
import ./saves { Game }
import ./testing/cells { cell }
import ./testing/play { cover, run, run_until }
import ./testing/player { Player, after_keys }
import ./testing/searches { freshest, soil }

const plug = cell(0, 2)

fn is_open(colony: Colony) -> Bool { colony.openings(colony.places()) > 0 }

// A chamber of 13 cells by 2 is marked to the right of the queen's, apart from any rock in it.
fn digging_a_chamber(seed: Int) -> Player { after_keys("SjjjjLlllllDLLjHH\x1b", seed) }

// The shaft is marked for plugging after this many moments of digging, and the cursor is on it.
fn plugging(seed: Int, moments: Int) -> Player {
  var player = digging_a_chamber(seed)
  player.app.advance(moments)
  _ = player.press("Hhhhhhkkkkkb")
  player
}

test "a shaft that was plugged during a dig can be opened again" {
  var player = plugging(each(7, 1, 2), each(10, 5, 15, 25)), moments_sealed = 0
  for _ in 0..240 {
    player.app.advance(1)
    if not is_open(player.app.colony) { moments_sealed += 1 }
  }

  expect player.app.colony.ground[plug] is :wall and not is_open(player.app.colony)
  _ = player.press("d")
  player.app.advance(240)
  expect player.app.colony.ground[plug] is :air and is_open(player.app.colony)
  expect player.app.colony.queen.hunger < moments_sealed + 240
}

test "in a sealed nest, workers let their mud fall, and no soil is lost" {
  var player = plugging(7, 10)
  player.app.advance(240)
  colony = player.app.colony
  expect colony.termites.all(termite => termite.reason() is not :stuck)
  nest = ground.nest_around(land.queen_spot, colony.places())
  expect colony.pellets.size > 0 and colony.pellets.all(pellet => nest[pellet])
  expect soil(colony) == soil(Colony.new(:savanna, 7))
}

test "a worker that lets its mud fall says so, and leaves it on the map where it stood" {
  var player = plugging(7, 10), before = copy player.app.colony
  for _ in 0..240 {
    if not player.app.colony.pellets.is_empty() { break }
    before = player.app.colony
    player.app.advance(1)
  }

  at = player.app.colony.termites.find_where(termite => termite.reason() is :dropping_mud)
    else panic("nobody let any mud fall")
  (was, now) = (before.termites[at], player.app.colony.termites[at])
  expect was.needs.load is :mud and now.needs.load is :nothing
  expect now.spot == was.spot and player.app.colony.pellets.has(was.spot)
  player.app.inspected = now.id
  expect player.press("")
    .contains("Letting its mud fall: it smells no build scent, and no open air.")

  player.app.advance(240)
  expect player.press("").lines().any(line => line.contains("░") and line.contains(","))
}

test "a fallen load is built with, though the nest is still sealed" {
  var player = plugging(7, 10)
  player.app.advance(240)
  (site, loads) = (cell(15, 6), player.app.colony.pellets.size)
  player.app.cursor = site
  _ = player.press("b")
  player.app.advance(240)
  expect player.app.colony.ground[site] is :wall and not is_open(player.app.colony)
  expect player.app.colony.pellets.size == loads - 1
}

test "in an open nest, every load goes onto the mound" {
  var player = digging_a_chamber(each(7, 1, 2))
  marked = player.app.colony.marks.size
  for _ in 0..600 {
    player.app.advance(1)
    expect player.app.colony.pellets.is_empty()
  }

  expect player.app.colony.ground.count(material => material is :heap) == 42 + marked
}

// The game wrote this 260 moments after `plugging(7, 10)`, before workers could let mud fall. It
// can't be made again.
const stuck_save: [u8] = embed "stuck_colony.save.gz"

test "a colony that was saved with every worker stuck digs itself out" {
  game = bytes.try_decode<Game>(gzip.decompress(stuck_save)) else panic("it can't be read")
  var colony = game.colony
  expect colony.termites.count(termite => termite.reason() is :stuck) == 21
  expect colony.termites.all(termite => termite.needs.load is :mud) and not is_open(colony)
  colony.lay(:dig, plug)
  run(edit colony, 240)
  expect is_open(colony)
}

test "a save from before there were vents keeps what each worker smelled" {
  game = bytes.try_decode<Game>(gzip.decompress(stuck_save)) else panic("it can't be read")
  for termite in game.colony.termites {
    whiff = termite.thought?.whiff else panic("it has had a turn")
    expect whiff.has(:queen) and whiff.has(:fungus) and not whiff.has(:open_air)
    expect not whiff.has(:vent_to_open) and not whiff.has(:vent_to_shut)
  }
}

test "in a colony from an older save, a new pit stays open" {
  game = bytes.try_decode<Game>(gzip.decompress(stuck_save)) else panic("it can't be read")
  var colony = game.colony
  colony.lay(:dig, plug)
  cover(edit colony, :dig, -20, 0, 6, 3)
  run(edit colony, 720)
  for y in 0..3 {
    for x in -20..-14 { expect colony.ground[cell(x, y)] is :air }
  }
}

// Checks that this cell's air is within the range of the open cells beside it, give or take 1%.
fn check_air_is_like_its_neighbors(colony: Colony, spot: Spot) {
  around = Side.all
    .filter_map(side => beside(spot, side))
    .filter(next => colony.ground[next] is :air)
    .map(next => colony.climate.at(next).stale)
  stale = colony.climate.at(spot).stale
  expect around.any(other => other - 1 <= stale) and around.any(other => stale <= other + 1)
}

test "digging in a sealed nest doesn't freshen its air" {
  var player = after_keys("SbjjjjLllllld")
  player.app.advance(480)
  _ = player.press("ld")
  var colony = player.app.colony
  face = player.app.cursor
  expect not is_open(colony) and colony.climate.at(land.queen_spot).stale > 40
  expect colony.ground[face] is :earth
  for _ in 0..60 {
    before = copy colony
    colony.tick()
    expect freshest(colony) >= freshest(before)
    if colony.ground[face] != before.ground[face] { check_air_is_like_its_neighbors(colony, face) }
  }

  expect colony.ground[face] is :air
}

test "a wall doesn't keep the air that it was built in" {
  var colony = Colony.new(:savanna, 7)
  wall = cell(5, 6)
  colony.lay(:forage, cell(-23, -3))
  run_until(edit colony, now => now.climate.at(wall).stale >= 50)
  colony.lay(:build, wall)
  run_until(edit colony, now => now.ground[wall] is :wall)
  cover(edit colony, :dig, 11, -2, 1, 9)
  for x in [-1, 1] { cover(edit colony, :build, x, -8, 1, 4) }
  run_until(edit colony, now => now.climate.at(wall + 1).stale <= 10)
  colony.lay(:dig, wall)
  run_until(edit colony, now => now.ground[wall] is :air)
  check_air_is_like_its_neighbors(colony, wall)
}

import ./colony { Colony }
import ./grid { Side, beside, spot_at }
import ./testing/cells { cell, flat_with }
import ./testing/play { cover, run_until }
import ./testing/player { after_keys }
import ./testing/searches { freshest }

const parched = Weather { celsius: 45.0, humidity: 5, wind: 100, is_raining: false }

fn after_a_day(take climate: Climate, soil: Ground, now: Weather) -> Climate {
  places = ground.survey(soil)
  for tick in 0..weather.day_ticks {
    climate.ventilate(places, now)
    if tick % seep_period == 0 { climate.seep(places, :savanna, water.dry()) }
  }

  climate
}

test "a deep room is sheltered from heat and drought" {
  climate = after_a_day(Climate.new(), flat_with([(20, 21, 6, 2), (60, 29, 6, 2)]), parched)
  (shallow, deep) = (climate.at(spot_at(22, 22)), climate.at(spot_at(62, 30)))
  expect shallow.celsius > 34 and shallow.damp < 55
  expect deep.celsius <= 30 and deep.damp >= 75
}

test "stale air doesn't seep through one cell of soil, though heat does" {
  var before = Climate.new()
  before.breathe(spot_at(20, 21), 500)
  climate = after_a_day(before, flat_with([(20, 21, 1, 1), (22, 21, 1, 1)]), parched)
  expect climate.at(spot_at(20, 21)).stale == 45 and climate.at(spot_at(22, 21)).stale == 0
  expect climate.at(spot_at(20, 21)).celsius > 34
}

// Digs the cell between two rooms of one cell each, which are 10% and 60% stale.
fn dug_between(flooded: [Spot]) -> Reading {
  (left, face, right) = (spot_at(20, 25), spot_at(21, 25), spot_at(22, 25))
  var soil = flat_with([(20, 25, 1, 1), (22, 25, 1, 1)]), climate = Climate.new()
  var places = ground.survey(soil)
  for spot in flooded { places[spot] = :flooded }
  (climate.stale[left], climate.stale[right]) = (10 * percent, 60 * percent)
  (climate.heat[face], climate.damp[face]) = (20 * percent, 92 * percent)
  soil[face] = :air
  climate.fill_dug(places, soil)
  climate.at(face)
}

test "a dug cell keeps its heat and moisture, and takes air from under water only if it has to" {
  (left, right) = (spot_at(20, 25), spot_at(22, 25))
  expect dug_between([left]) == Reading { celsius: 20, damp: 92, stale: 60 }
  expect dug_between([right]).stale == 10 and 10 <= dug_between([left, right]).stale <= 60
}

test "a cell that's dug from the open air is fresh, however many are breathing there" {
  var soil = flat_with([]), climate = Climate.new()
  places = ground.survey(soil)
  climate.breathe(spot_at(20, 19), 100)
  climate.stale[spot_at(20, 20)] = 50 * percent
  soil[spot_at(20, 20)] = :air
  climate.fill_dug(places, soil)
  expect climate.stale[spot_at(20, 20)] == 0
}

// Checks that this cell's air is within the range of the open cells beside it, give or take 1%.
fn check_air_is_like_its_neighbors(colony: Colony, spot: Spot) {
  around = Side.all
    .filter_map(side => beside(spot, side))
    .filter(next => colony.ground[next] is :air)
    .map(next => colony.climate.at(next).stale)
  stale = colony.climate.at(spot).stale
  expect around.any(other => other - 1 <= stale) and around.any(other => stale <= other + 1)
}

test "digging in a sealed nest doesn't freshen its air" {
  var player = after_keys("SbjjjjLllllld")
  player.app.advance(480)
  _ = player.press("ld")
  var colony = player.app.colony
  face = player.app.cursor
  expect colony.opening_count(colony.places()) == 0
    and colony.climate.at(land.queen_spot).stale > 40
  expect colony.ground[face] is :earth
  for _ in 0..60 {
    before = copy colony
    colony.tick()
    expect freshest(colony) >= freshest(before)
    if colony.ground[face] != before.ground[face] { check_air_is_like_its_neighbors(colony, face) }
  }

  expect colony.ground[face] is :air
}

test "a wall doesn't keep the air that it was built in" {
  var colony = Colony.new(:savanna, 7)
  wall = cell(5, 6)
  colony.lay(:forage, cell(-23, -3))
  run_until(edit colony, now => now.climate.at(wall).stale >= 50)
  colony.lay(:build, wall)
  run_until(edit colony, now => now.ground[wall] is :wall)
  cover(edit colony, :dig, 11, -2, 1, 9)
  for x in [-1, 1] { cover(edit colony, :build, x, -8, 1, 4) }
  run_until(edit colony, now => now.climate.at(wall + 1).stale <= 10)
  colony.lay(:dig, wall)
  run_until(edit colony, now => now.ground[wall] is :air)
  check_air_is_like_its_neighbors(colony, wall)
}

// Where there's a draught, as views 2 to 4 show it.
import random
import ./air { percent }
import ./climate { Climate }
import ./colony { Colony, remake, set_time }
import ./grid { Spot, cell_count, column, row, spot_at }
import ./ground { Ground, Places }
import ./land { Land }
import ./overlay
import ./testing/cells { cell, flat_with }
import ./testing/checks { check_balance }
import ./testing/nests { at_cold_nights, second_shaft }
import ./testing/play { cover, feed, forage, run }
import ./testing/player { after_keys }
import ./testing/searches { is_only_way }
import ./water
import ./weather { Calendar, day_ticks, hour_ticks, season_days }

fn arrows(colony: Colony) -> List<Str?> {
  overlay.draughts(colony.climate.links(colony.places(), colony.weather()))
}

// The arrows in the founders' shaft, from the top of the mound down to their floor.
fn first_shaft_arrows(colony: Colony) -> List<Str> {
  shown = arrows(colony)
  List.filled_by(land.ground_y + 8, up => cell(0, 7 - up)).filter_map(spot => shown[spot])
}

test "the only shaft shows no arrow all day, with a chamber dug under it" {
  set_time_limit(120s)
  var player = after_keys("SHHHHfLLLLJDjHHHHjLLLLD4", size: (80, 40))
  for _ in 0..1020 { player.app.advance(1) }
  expect player.app.colony.ground[cell(-24, 10)] is :air
  for _ in 0..day_ticks {
    lines = player.press(".").lines()
    (left, top) = player.app.corner else panic("it has been drawn")
    expect lines[2].contains(" stale air ")
    for y in -7..9 {
      glyph = lines[2 + row(cell(0, y)) - top].pad_end(80).char_list()[column(cell(0, y)) - left]
      expect glyph is not '↑' | '↓' | '←' | '→'
    }
  }
}

test "the only shaft shows no arrow through a cold day and night, with two galleries off its foot" {
  set_time_limit(120s)
  var colony = Colony.new(:savanna, 7)
  for y in 8..14 { remake(edit colony, cell(0, y), :air) }
  for x in -45..45 {
    for y in [9, 10, 12, 13] { remake(edit colony, cell(x, y), :air) }
  }

  set_time(edit colony, Calendar { seasons_past: 2 })
  forage(edit colony)
  for _ in 0..day_ticks {
    colony.tick()
    expect first_shaft_arrows(colony) == []
  }
}

type Change = shaft | gallery | chamber | chimney | roof | flood | heat(u8)
data Patch { change: Change, x: u8, y: u8, length: u8 }

// The patches are on a coarse grid, so that they often join.
fn cells_of(patch: Patch) -> List<Spot> {
  (x, y, length) = (20 + Int(patch.x) % 8 * 4, Int(patch.y) % 4 * 3, Int(patch.length))
  (left, top, columns, rows) = match patch.change {
    :shaft => (x, 20, 1 + length % 4 / 3, y + 4)
    :gallery => (x, 23 + y, 5 + length % 60, 1 + length % 2)
    :chamber | :heat(_) => (x, 22 + y, 2 + length % 9, 2 + length % 4)
    :chimney => (x - 1 + length % 2 * 2, 19 - y, 1, y + 1)
    :roof => (x - 1, 19 - y, 1 + length % 6, 1)
    :flood => (x, 23 + y, 1 + length % 2, 1)
  }

  List.filled_by(columns * rows, i => spot_at(left + i % columns, top + i / columns))
}

test "whatever is dug or built, in any weather, no air goes into a dead end or comes out of one" (
  place: Land,
  season: u8,
  tick: weather.TickOfDay,
  patches: List<Patch>,
) {
  set_time_limit(120s)
  var soil = flat_with([(20, 20, 1, 10), (20, 29, 20, 2)]), climate = Climate.new()
  var puddles = water.dry()
  now = weather.weather_at(Calendar { seasons_past: season, tick }, place)
  for patch in patches.first_items(16) {
    for spot in cells_of(patch) {
      match patch.change {
        :shaft | :gallery | :chamber => soil[spot] = :air
        :chimney | :roof => soil[spot] = :wall
        :flood => puddles[spot] = water.full
        :heat(degrees) => climate.heat[spot] = Int(degrees) % 101 * percent
      }
    }
  }

  var places: Places = ground.survey(soil)
  water.mark_flooded(edit places, puddles)
  climate.ventilate(places, now)
  through = climate.links(places, now)
  check_balance(through, places)
  for spot, arrow in overlay.draughts(through) {
    if arrow is not none and places[spot] is :indoors { expect not is_only_way(spot, places) }
  }
}

test "the draughts settle and balance when the whole map is caves, out to its edges" {
  set_time_limit(120s)
  var rng = random.new(each(1, 2, 3)), climate = Climate.new()
  solid_share = each(0.0, 0.1, 0.4)
  soil: Ground = List.filled_by(cell_count, spot => {
    is_roof = row(spot) == 6 and column(spot) % 30 > 3
    if is_roof or (row(spot) >= 2 and rng.chance(solid_share)) { :earth } else { :air }
  })

  for edit heat in climate.heat { heat = rng.below(101) * percent }
  places = ground.survey(soil)
  through = climate.links(places, weather.weather_at(Calendar {}, :ridge))
  check_balance(through, places)
  expect through.any(link => link.flow != 0)
}

test "a second opening freshens the queen's air" {
  var one_shaft = Colony.new(:savanna, 1), two_shafts = Colony.new(:savanna, 1)
  cover(edit two_shafts, :dig, 11, -2, 1, 9)
  run(edit one_shaft, 900)
  run(edit two_shafts, 900)
  expect two_shafts.climate.at(land.queen_spot).stale * 3
    < one_shaft.climate.at(land.queen_spot).stale
}

test "the draught dies within an hour of the vent's shutting, and passes the queen while it's open" {
  set_time_limit(240s)
  var colony = at_cold_nights(each(Land.all), 7), shut_for = 0, still_ticks = 0, aired_ticks = 0
  colony.lay(:vent, second_shaft)
  for _ in 0..season_days * day_ticks {
    feed(edit colony)
    colony.tick()
    shut_for = if colony.ground[second_shaft] is :wall { shut_for + 1 } else { 0 }
    if shut_for >= hour_ticks {
      expect first_shaft_arrows(colony) == []
      still_ticks += 1
    }

    if shut_for == 0 and arrows(colony)[land.queen_spot] is not none { aired_ticks += 1 }
  }

  expect still_ticks > day_ticks / 2 and aired_ticks > 2 * day_ticks
}

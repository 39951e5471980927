// How workers open and shut a vent.
import ./look
import ./testing/cells { cell, side_door }
import ./testing/checks { checked_tick }
import ./testing/play { forage, run, run_until }
import ./testing/player { line_at, watching }
import ./testing/searches { soil }
import ./weather { hour_ticks }

test "a shut vent is opened from either side, and its load goes onto the mound" {
  var colony = with_side_room(walled_in: each(0, 3), workers: 3)
  before = copy colony
  colony.lay(:vent, side_door)
  run_until(edit colony, now => now.ground[side_door] is :air)
  run(edit colony, 80)
  expect colony.is_vent(side_door) and colony.ground[side_door] is :air
  expect soil(colony) == soil(before) and colony.ground.count(found => found is :heap) == 42 + 1
}

test "vent scent never gets earth dug, even if a save has it on some" {
  var colony = Colony.new(:savanna, 1)
  for spot in [cell(0, 2), cell(0, 5)] { colony.lay(:vent, spot) }
  remake(edit colony, cell(0, 2), :earth)
  remake(edit colony, cell(0, 5), :wall)
  run(edit colony, 100)
  expect colony.ground[cell(0, 2)] is :earth and colony.ground[cell(0, 5)] is :air
}

test "view 5 shows a shut vent's scent only while it needs opening" {
  var colony = with_side_room(0, 3)
  colony.lay(:vent, side_door)
  screen = watching(colony).press("5")
  expect screen.count("·") > 40 and screen.lines()[2].ends_with(" alarm  vent")
  set_time(edit colony, cold_night)
  expect not watching(colony).press("5").contains("·")
}

test "a vent in the only shaft stays open through a cold night and a raid, and gives off no scent" {
  var colony = Colony.new(:savanna, 7), moments_held = 0, has_had_ants = false
  set_time(edit colony, Calendar { seasons_past: 2, day: 1, tick: weather.dusk - 1 })
  colony.lay(:vent, cell(0, 2))
  for _ in 0..day_ticks / 2 {
    set_stale(edit colony, 2000)
    colony.tick()
    expect colony.ground[cell(0, 2)] is :air and colony.vent_sources().is_empty()
    expect colony.termites.all(
      termite => termite.needs.load is not :mud and termite.reason() is not :fetching_vent_mud
    )
    if colony.vent_call() is :ants { has_had_ants = true }
    if look.describe(colony, cell(0, 2)).contains("holding back: it's the last way out") {
      moments_held += 1
    }
  }

  expect has_had_ants and moments_held == day_ticks / 2
}

test "a worker with mud waits for an ant or a termite to leave a vent, and then shuts it" {
  var colony = Colony.new(:savanna, each(1..6))
  vent = cell(14, -1)
  set_time(edit colony, cold_night)
  colony.lay(:vent, vent)
  hand_mud(edit colony, 0, vent + 1)
  if each(true, false) {
    add_ant(edit colony, Ant { spot: vent })
  } else {
    place_termite(edit colony, vent, winged)
  }

  colony.tick()
  expect colony.ground[vent] is :air
  expect colony.termites[0].reason() is :shutting_vent and colony.termites[0].spot == vent + 1
  for _ in 0..hour_ticks { checked_tick(edit colony) }
  expect colony.ground[vent] is :wall and colony.is_vent(vent)
}

test "a side room's vent holds back until the room is empty, and stays a wall once it's wiped" {
  var colony = Colony.new(:savanna, each(1..6))
  room = [cell(12, 7), cell(13, 7), cell(12, 6), cell(13, 6)]
  for spot in room[..] + [side_door] { remake(edit colony, spot, :air) }

  // A second shaft keeps the air fresh.
  for y in 0..6 { remake(edit colony, cell(10, y), :air) }
  place_termite(edit colony, cell(13, 7), winged)
  set_time(edit colony, cold_night)
  forage(edit colony)
  colony.lay(:vent, side_door)
  expect line_at(colony, side_door).contains("holding back: a termite")

  // A winged termite only ambles, and may stay for days. So the night lasts for as long as it does.
  while colony.ground[side_door] is :air {
    expect not colony.has_fallen()
    set_time(edit colony, cold_night)
    is_in_use = colony.termites.any(termite => room.has(termite.spot))
    expect colony.vent_call() is :cold and colony.vent_sources().is_empty() == is_in_use
    colony.tick()
  }

  expect colony.termites.all(termite => not room.has(termite.spot)) and colony.winged() == 1
  colony.wipe(side_door)
  forage(edit colony)
  run_until(edit colony, now => now.calendar.hour() == 15)
  expect colony.ground[side_door] is :wall
  colony.lay(:vent, side_door)
  run(edit colony, 3 * hour_ticks)
  expect colony.ground[side_door] is :air
}

test "nothing is planted or bedded in a vent or on top of one, and its footing isn't taken" {
  var colony = Colony.new(:savanna, 1)
  places = colony.places()
  expect colony.is_free_floor(cell(5, 7), :nursery, places)
  colony.ground[cell(5, 8)] = :wall
  colony.lay(:vent, cell(5, each(7, 8)))
  expect not colony.is_free_floor(cell(5, 7), :nursery, places)
  colony.lay(:vent, cell(-4, -4))
  expect not colony.is_spare_mud(cell(-4, -3), places)
}

// How workers open and shut a vent.
import ./colony { Colony, cell, cold_night, remake, run, set_time, side_door, with_side_room }
import ./random_play { soil }
import ./sealed_nest { run_until }
import ./view { watching }

test "a shut vent is opened from either side, and its load goes onto the mound" {
  var colony = with_side_room(walled_in: each(0, 3), workers: 3)
  before = copy colony
  colony.lay(:vent, side_door)
  run_until(edit colony, now => now.ground[side_door] is :air)
  run(edit colony, 80)
  expect colony.is_vent(side_door) and colony.ground[side_door] is :air
  expect soil(colony) == soil(before) and colony.ground.count(found => found is :heap) == 42 + 1
}

test "vent scent never gets earth dug, even if a save has it on some" {
  var colony = Colony.new(:savanna, 1)
  for spot in [cell(0, 2), cell(0, 5)] { colony.lay(:vent, spot) }
  remake(edit colony, cell(0, 2), :earth)
  remake(edit colony, cell(0, 5), :wall)
  run(edit colony, 100)
  expect colony.ground[cell(0, 2)] is :earth and colony.ground[cell(0, 5)] is :air
}

test "view 5 shows a shut vent's scent only while it needs opening" {
  var colony = with_side_room(0, 3)
  colony.lay(:vent, side_door)
  screen = watching(colony).press("5")
  expect screen.count("·") > 40 and screen.lines()[2].ends_with(" alarm  vent")
  set_time(edit colony, cold_night)
  expect not watching(colony).press("5").contains("·")
}

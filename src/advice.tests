import ./colony {
  before_raid, cold_night, drop_load, flood, gone_to_mold, hand_mud, place_termite, remake,
  set_damp, set_heat, set_time, with_bare_shaft, with_cold_young, with_egg,
}
import ./mind { Bent, Load, Needs }
import ./testing/cells { cell }
import ./testing/checks { check_weeding_advice }
import ./testing/nests { Site, add_vent, on_a_cold_night, second_shaft }
import ./testing/play { cover, feed, run }
import ./testing/player { after_keys, watching }
import ./testing/searches { obstacle_in }
import ./weather { hour_ticks }

test "the advice says why a scent is being ignored" {
  (mark, y, expected) =
    each((Mark.dig, 9, "Nobody can smell"), (Mark.build, -9, "Nobody can build"))
  var colony = Colony.new(:savanna, 1)
  cover(edit colony, mark, -14, y, 2, 1)
  run(edit colony, 1)
  expect advise(colony).contains(expected)
}

test "the advice says that nobody smells a new scent just when nobody is about to" (
  is_dig: Bool,
  x: u8,
  y: u8,
  ticks: u8,
) {
  var colony = Colony.new(:savanna, 1)
  run(edit colony, ticks % 3)
  (mark, scent): (Mark, Scent) = if is_dig { (:dig, :dig) } else { (:build, :build) }
  cover(edit colony, mark, Int(x) % 24 - 12, Int(y) % 18 - 9, 2, 2)
  has_warned = advise(colony).starts_with("Nobody can")
  is_laid = not colony.marks.is_empty()
  colony.tick()
  is_noticed =
    colony.termites.any(termite => termite.thought is some(thought) and thought.whiff.has(scent))
  expect has_warned == (is_laid and not is_noticed)
}

test "the advice notices a sealed nest" {
  var colony = Colony.new(:savanna, 1)
  colony.lay(:build, cell(0, -1))
  run(edit colony, 200)
  expect advise(colony).contains("sealed")
}

test "the advice says that a neglected nest is short of air and food" {
  var colony = Colony.new(:savanna, 1)
  expect emergency(colony) is none
  run(edit colony, 1100)
  expect advise(colony).contains("short of air")
  expect emergency(colony) is some(text) and text.contains("gardens are bare")
}

test "a queen who's under water isn't said to need another opening" {
  var colony = Colony.new(:savanna, 1)
  for _ in 0..200 {
    flood(edit colony)
    colony.tick()
  }

  flood(edit colony)
  expect emergency(colony) is some(text) and text.contains("under water")
}

test "whenever rain has filled the queen's cell, the advice is about water" {
  var colony = with_bare_shaft(each(3, 4)), hours_under = 0
  for _ in 0..72 {
    for x in [-23, 27] { colony.lay(:forage, cell(x, -3)) }
    run(edit colony, weather.hour_ticks)
    text = emergency(colony) else advise(colony)
    if colony.water[land.queen_spot] < water.full or text.starts_with("Ants") { continue }
    hours_under += 1
    expect text.lower_ascii().contains("water") or colony.has_fallen()
  }

  expect hours_under > 0
}

test "a raid is an emergency" {
  var colony = before_raid(1)
  run(edit colony, 1)
  expect emergency(colony) is some(text) and text.starts_with("Ants")
}

expect advise(gone_to_mold()).starts_with("Mold is choking")

test "the advice on mold says how many are weeding" {
  (weeders, expected) = each(
    (27, "Mold is choking the gardens. 27 workers are weeding them."),
    (1, "Mold is choking the gardens. 1 worker is weeding them."),
    (
      0,
      "Mold is choking the gardens, and nobody is weeding them. Wipe some scent (x) to free the workers.",
    ),
  )
  var colony = gone_to_mold()
  for at in 0..colony.termites.size { hand_mud(edit colony, at, cell(7, 7)) }
  for _ in 0..weeders {
    place_termite(edit colony, cell(5, 7), Needs { bent: :nurse })
  }

  colony.tick()
  expect colony.termites.count(termite => termite.reason() is :weeding) == weeders
  expect advise(colony) == expected
}

test "whoever is doing what, the advice on mold agrees with the inspector" (
  digging: u8,
  busy: u8,
  newcomers: List<(Bent, Load, Bool)>,
) {
  var colony = gone_to_mold()
  cover(edit colony, :dig, 11, 6, Int(digging) % 3, 2)
  for at in 0..Int(busy) % 22 { hand_mud(edit colony, at, cell(7, 7)) }
  for (bent, load, is_winged) in newcomers.first_items(30) {
    place_termite(edit colony, cell(5, 7), Needs {
      bent,
      load: if is_winged { :nothing } else { load },
      is_winged,
    })
  }

  expect advise(colony).contains("weeding")
  for _ in 0..5 {
    check_weeding_advice(colony)
    colony.tick()
  }
}

test "the advice to a new colony is that its nursery is cramped" {
  expect after_keys("S").guidance()
    == "The nursery is cramped. Dig chambers two cells high, within 10 cells of the queen."
}

test "the advice says when the young are too hot" {
  var colony = with_egg()
  set_heat(edit colony, 400)
  expect watching(colony).guidance()
    == "The young are too hot (2). Plug a vent (b), or give them a deeper nursery."
}

test "the advice says when the young are too dry" {
  var colony = with_egg()
  set_damp(edit colony, 15)
  expect watching(colony).guidance().starts_with("The young are too dry (3).")
}

test "the advice on cold young suggests vent scent, until there's a vent" {
  var player = watching(with_cold_young())
  screen = player.press("")
  expect screen.contains("too cold (2). Lay vent scent (v)") and screen.contains("way in.")
  _ = player.press("v")
  advice = advise(player.app.colony)
  expect advice.contains("too cold") and not advice.contains("vent")
}

test "the advice on cold young ignores a vent on a garden, but not one that's been shut" {
  set_time_limit(120s)
  var colony = on_a_cold_night()
  colony.wipe(second_shaft)
  colony.lay(:vent, cell(-6, 4))
  set_heat(edit colony, 170)
  expect advise(colony).contains("too cold (2). Lay vent scent (v) in a second shaft")
  colony.lay(:vent, second_shaft)
  for _ in 0..6 * hour_ticks {
    set_heat(edit colony, 170)
    expect advise(colony) == "The young are too cold (2). Make the draught take a longer way in."
    feed(edit colony)
    colony.tick()
  }

  expect colony.ground[second_shaft] is :wall
}

test "wherever my vents are, the advice on cold young suggests vent scent unless one can be shut" (
  sites: List<Site>,
) {
  set_time_limit(120s)
  var colony = with_cold_young()
  for site in sites.first_items(4) { add_vent(edit colony, site) }
  set_time(edit colony, cold_night)
  set_heat(edit colony, 170)
  can_shut_one = colony.marks.keys().any(spot => obstacle_in(colony, spot) is none)
  if colony.opening_count(colony.places()) > 0 {
    expect advise(colony).contains("Lay vent scent") == not can_shut_one
  }
}

test "the advice says when a vent needs shutting and there's no loose mud" {
  var colony = Colony.new(:savanna, 1)
  for spot in 0..grid.cell_count {
    if colony.ground[spot] is :heap { remake(edit colony, spot, :air) }
  }

  // One vent holds back, and the other has nothing to do until it's cold.
  colony.lay(:vent, cell(0, 2))
  set_time(edit colony, cold_night)
  expect not advise(colony).contains("mud")
  set_time(edit colony, weather.Calendar {})
  colony.lay(:vent, cell(14, -1))
  expect not advise(colony).contains("mud")

  set_time(edit colony, cold_night)
  expect watching(colony).press("").contains("A vent needs shutting, but there's no loose mud.")
  if each(true, false) {
    drop_load(edit colony, cell(2, 7))
  } else {
    hand_mud(edit colony, 0, cell(2, 7))
  }

  expect not advise(colony).contains("mud")
}

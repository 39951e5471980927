// What a vent calls for, and what the cursor's line says of it.
import ./colony {
  Ant, Call, Colony, add_ant, add_flier, add_hungry_larva, cold_night, flood, mason, place_termite,
  remake, set_damp, set_stale, set_time, with_cold_young, with_side_room,
}
import ./grid
import ./ground { Material }
import ./land
import ./mind { Needs }
import ./saves { Game }
import ./testing/cells { Near, cell, side_door }
import ./testing/nests { Site, add_vent }
import ./testing/player { after_keys, line_at, watching }
import ./testing/saving { reloaded }
import ./testing/searches { obstacle_in, ways_to }
import ./weather { Calendar, day_ticks }

// This is out on the plain, where shutting it would be in nobody's way.
const vent = cell(14, -1)

fn with_vent(calendar: Calendar) -> Colony {
  var colony = Colony.new(:savanna, 7)
  set_time(edit colony, calendar)
  colony.lay(:vent, vent) catch _ { panic("it's open air") }
  colony
}

test "a new vent says that it's open, and that it's warm enough" {
  expect after_keys("Sv")
    .press("")
    .contains("Open vent, calls to be open: it's warm enough. 28°C, 75% damp, 25% stale")
}

test "the first rule that applies decides a vent's call, and its line says which, even in a trail" {
  (is_sealed, is_stale, is_cold, has_ants) =
    (each(true, false), each(true, false), each(true, false), each(true, false))
  var colony = with_vent(if is_cold { cold_night } else { Calendar {} })
  if is_sealed { remake(edit colony, cell(0, 2), :wall) }
  if is_stale { set_stale(edit colony, 10_000) }
  if has_ants { add_ant(edit colony, Ant { spot: cell(20, -1) }) }
  is_shut = each(true, false)
  if is_shut { remake(edit colony, vent, :wall) }
  (_, call) = [
    (is_sealed, "open: the nest is sealed"),
    (is_stale, "open: the air is stale"),
    (is_cold, "shut: it's cold"),
    (has_ants, "shut: ants are raiding"),
    (true, "open: it's warm enough"),
  ].first_where(((applies, _)) => applies) else panic("the last always applies")
  line = line_at(colony, vent, each("", "V"))
  expect line.contains("{if is_shut { "Shut" } else { "Open" }} vent, calls to be {call}")
  expect not line.contains("…")
}

test "a vent calls to be shut for the cold just when the top line shows less than 16°C" {
  var colony = with_vent(Calendar {})
  for tick in 0..day_ticks {
    set_time(edit colony, Calendar { seasons_past: 2, tick })
    if (colony.weather().celsius - 16.0).abs() > 2.0 { continue }
    (before, _) = watching(colony).press("").lines()[0].cut_text("°C")
    shown = before.words().last()?.to_int() else panic("it shows the temperature")
    expect (colony.vent_call() is :cold) == (shown < 16)
  }
}

test "an ant that has prey, or has given up, doesn't keep a vent shut" {
  var colony = with_vent(Calendar {})
  add_ant(edit colony, Ant { spot: cell(20, -1), has_prey: true })
  add_ant(edit colony, Ant { spot: cell(20, -1), patience: 0 })
  expect colony.vent_call() is :warm
  add_ant(edit colony, Ant { spot: vent, patience: 1 })
  expect line_at(colony, vent).contains("calls to be shut: ants")
}

test "a flooded shaft doesn't make a vent call to be open for a sealed nest" {
  var colony = with_vent(cold_night)
  flood(edit colony)
  expect colony.vent_call() is :cold
}

// Lets a moment pass, and then makes the air this stale, in hundredths of a percent.
fn call_at(edit colony: Colony, hundredths: Int) -> Call {
  colony.tick()
  set_stale(edit colony, hundredths)
  colony.vent_call()
}

test "a vent calls to be open from when the air shows 45% stale until it shows 30%, across saves" {
  var colony = with_vent(cold_night)
  is_saved = each(false, true)
  for (hundredths, call) in [
    (3800, Call.cold),
    (4449, Call.cold),
    (4450, Call.stale),
    (3800, Call.stale),
    (3050, Call.stale),
    (3049, Call.cold),
    (3800, Call.cold),
  ] {
    expect call_at(edit colony, hundredths) == call
    if is_saved { colony = reloaded(Game { colony }).colony }
    expect colony.vent_call() == call
  }
}

test "stale air counts from before the vent was laid" {
  var colony = Colony.new(:savanna, 7)
  for hundredths in [4500, 3800] { _ = call_at(edit colony, hundredths) }
  colony.lay(:vent, vent)
  expect line_at(colony, vent).contains("the air is stale")
}

test "a vent in the only shaft holds back as the last way out, but only when it calls to be shut" {
  var colony = with_vent(cold_night)
  colony.lay(:vent, cell(0, 2))
  set_stale(edit colony, 2000)
  line = line_at(colony, cell(0, 2), each("", "V"))
  expect line.contains("Open vent, holding back: it's the last way out") and not line.contains("…")
  set_time(edit colony, Calendar {})
  expect line_at(colony, cell(0, 2)).contains("warm enough")
}

test "a vent holds back for a termite beyond it, but not for one that's in it or already cut off" {
  var colony = with_side_room(0, 3)
  set_time(edit colony, cold_night)
  remake(edit colony, side_door, :air)
  colony.lay(:vent, side_door)
  is_winged = each(false, true)
  for spot in [side_door, cell(-12, 9)] {
    place_termite(edit colony, spot, Needs { ..mason, is_winged })
  }

  expect line_at(colony, side_door).contains("Open vent, calls to be shut: it's cold")
  place_termite(edit colony, side_door + 1, Needs { ..mason, is_winged })
  line = line_at(colony, side_door, each("", "V"))
  expect line.contains("Open vent, holding back: a termite is beyond it") and not line.contains("…")
}

test "a vent that can't be shut says why, by day and on a cold night, in a line that fits" {
  (keys, why) = each(
    ("SHjjv", "a garden is in it"),
    ("SKKv", "it touches nothing solid"),
    ("Sjjjjjllllv", "young are in it"),
  )
  var player = after_keys(keys)
  add_hungry_larva(edit player.app.colony, cell(4, 7))
  if each(false, true) { set_time(edit player.app.colony, cold_night) }
  line = player.cursor_line(each("", "V")).trim_prefix("[vent trail, Esc ends] ")
  expect line.starts_with("Open vent, can't be shut: {why}") and not line.contains("…")
}

test "a vent's longest line leaves out its figures when they wouldn't fit" {
  var player = after_keys("SKKv")
  set_damp(edit player.app.colony, 100)
  set_stale(edit player.app.colony, 10_000)
  expect player.cursor_line() == "Open vent, can't be shut: it touches nothing solid"
}

test "a vent doesn't put a lid on a flier" {
  var colony = with_vent(cold_night)
  remake(edit colony, cell(14, 0), :air)
  expect colony.hold_at(vent) is none
  add_flier(edit colony, cell(14, 0))
  expect colony.hold_at(vent) == :termite
}

test "wherever the walls and the termites are, a vent holds back just when a plain search says to" (
  changes: List<(Near, Material)>,
  strays: List<(Near, Bool)>,
) {
  var colony = with_side_room(0, 1)
  set_time(edit colony, cold_night)
  for (near, is_winged) in strays {
    place_termite(edit colony, near.spot(), Needs { ..mason, is_winged })
  }

  for (near, material) in changes { remake(edit colony, near.spot(), material) }
  before = ways_to(land.queen_spot, colony.ground)
  expect (colony.vent_call() is :sealed) == not before[grid.width - 1]
  if not before[grid.width - 1] { return }
  for spot in [cell(0, 0), cell(0, 5), cell(-1, 4), cell(2, 7)]
      + changes.first_items(4).map(change => change.0.spot()) {
    if colony.ground[spot] is not :air or land.is_throne(spot) { continue }
    var shut = copy colony.ground
    shut[spot] = :wall
    after = ways_to(land.queen_spot, shut)
    parted = colony.termites.count(one => one.spot != spot and before[one.spot] != after[one.spot])
    expect match colony.hold_at(spot) {
      some(:last_way_out) => not after[grid.width - 1]
      some(:termite) => after[grid.width - 1] and parted > 0
      none => after[grid.width - 1] and parted == 0
    }

    colony.lay(:vent, spot)
    has_footing = ground.touches_solid(colony.ground, spot) and not colony.gardens.has(spot)
    expect colony.vent_sources().any(source => source.spot == spot)
      == (has_footing and after[grid.width - 1] and parted == 0)
  }
}

test "wherever a vent is, its line agrees with what it asks of workers" (
  sites: List<Site>,
  is_muggy: Bool,
) {
  set_time_limit(120s)
  var colony = with_cold_young()
  for site in sites.first_items(4) { add_vent(edit colony, site) }
  set_time(edit colony, cold_night)
  var by_day = copy colony
  set_time(edit by_day, Calendar {})
  if is_muggy {
    set_damp(edit by_day, 100)
    set_stale(edit by_day, 10_000)
  }

  for spot in colony.marks.keys() {
    line = line_at(colony, spot)
    has_scent =
      colony.vent_sources().any(source => source.spot == spot and source.scent is :vent_to_shut)
    expect line.starts_with("Open vent, calls to be shut") == has_scent
    obstacle = obstacle_in(colony, spot)
    for shown in [line, line_at(by_day, spot)] {
      expect shown.contains("can't") == (obstacle is not none) and not shown.contains("…")
      if obstacle is some(why) { expect shown.starts_with("Open vent, can't be shut: {why}") }
    }
  }
}

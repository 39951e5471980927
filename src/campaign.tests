// Whole games, played by laying scent as a player would.
import ./colony { Colony }
import ./grid { column, spot_at }
import ./land { Land }
import ./mind { Reason }
import ./overlay { Overlay }
import ./saves { Game }
import ./testing/cells { cell }
import ./testing/checks { check_weeding_advice, checked_tick }
import ./testing/play { cover, forage, run }
import ./testing/player { watching }
import ./testing/saving { check_carries_on }
import ./weather { Season, hour_ticks }

// Raises the alarm at the opening that the ants will reach first.
fn defend(edit colony: Colony) {
  ant = colony.ants.first_where(ant => ant.patience > 0) else return
  if not colony.marks.any((_, laid) => laid.mark is :alarm) or ant.patience > 300 {
    is_plugged = colony.ground[plug] is not :air
    colony.lay(
      :alarm,
      if column(ant.spot) > column(plug) and not is_plugged { cell(18, 1) } else { cell(0, 0) },
    ) catch _ {}
  }
}

const plug = spot_at(land.shaft_x + 18, land.ground_y + 3)

// Plugs the second shaft when the nursery is cold, and opens it again when the air gets stale.
fn regulate(edit colony: Colony) {
  reading = colony.climate.at(land.queen_spot)
  if reading.stale > 45 {
    colony.lay(:dig, plug) catch _ {}
  }

  if reading.celsius < 22 and reading.stale < 20 {
    colony.lay(:build, plug) catch _ {}
  }
}

// Widens the nursery, cuts a second shaft, and digs deep gardens and then a sump for the rain.
fn expand(edit colony: Colony, day: Int) {
  if day == 0 {
    cover(edit colony, :dig, 11, 6, 7, 2)
    cover(edit colony, :dig, 18, -2, 1, 10)
  }

  if day == 2 {
    cover(edit colony, :dig, 0, 8, 1, 3)
    cover(edit colony, :dig, -14, 9, 14, 2)
  }

  if day == 4 { cover(edit colony, :dig, 1, 9, 17, 2) }

  if day == 8 {
    cover(edit colony, :dig, 18, 8, 1, 4)
    cover(edit colony, :dig, 15, 12, 9, 2)
  }
}

type Care = ignored | fed | full

fn play(place: Land, seed: Int, care: Care, days: Int) -> Colony {
  play_with(place, seed, care, days, (edit colony) => run(edit colony, hour_ticks))
}

fn play_with(place: Land, seed: Int, care: Care, days: Int, pass_hour: fn(edit Colony)) -> Colony {
  var colony = Colony.new(place, seed)
  for day in 0..days {
    if care is :full { expand(edit colony, day) }
    for hour in 0..24 {
      if care is not :ignored {
        if hour % 12 == 0 { forage(edit colony) }
        defend(edit colony)
        if care is :full and day > 3 { regulate(edit colony) }
      }

      pass_hour(edit colony)
      if colony.has_swarmed() or colony.has_fallen() { return colony }
    }
  }

  colony
}

// Inspects a termite for each reason that any has, and finds its words on the screen.
fn check_inspector(colony: Colony) {
  var player = watching(colony), shown = Set<Reason>()
  expect player.press("").contains("Workers {colony.workers()} ")
  for at, termite in colony.termites {
    if shown.has(termite.reason()) { continue }
    shown.add(termite.reason())
    player.app.inspected = termite.id
    player.app.overlay = Overlay.all[at % Overlay.all.size]
    screen = player.press("")
    expect screen.contains(termite.reason().text) and screen.contains("Termite {termite.id}, ")
  }
}

// Plays to a swarm. Every tick is checked against the rules, and the game is saved and drawn at
// hours that move round the clock.
fn check_whole_game(place: Land) {
  var hours = 0, reasons = Set<Reason>(), seasons = Set<Season>()
  won = play_with(place, 1, :full, 40, (edit colony) => {
    for _ in 0..hour_ticks {
      checked_tick(edit colony)
      for termite in colony.termites { reasons.add(termite.reason()) }
    }

    seasons.add(colony.calendar.season())
    check_weeding_advice(colony)
    hours += 1
    if hours % 11 == 0 or colony.is_swarming {
      check_carries_on(Game { colony }, hour_ticks)
      check_inspector(colony)
    }
  })

  expect won.has_swarmed() and seasons.size == Season.all.size

  // Those three are for a nest that has gone wrong, and this game has no vent scent. All of them
  // have tests of their own.
  expect Reason.all.all(
    reason => reasons.has(reason)
      or reason is :returning_egg | :stuck | :dropping_mud
      or reason is :opening_vent | :fetching_vent_mud | :shutting_vent
  )
}

test "a colony that's looked after swarms in the savanna" {
  set_time_limit(240s)
  check_whole_game(:savanna)
}

test "a colony that's looked after swarms in the ridge" {
  set_time_limit(240s)
  check_whole_game(:ridge)
}

test "a colony that's looked after swarms in the floodplain" {
  set_time_limit(240s)
  check_whole_game(:floodplain)
}

test "a colony that's looked after swarms in every landscape from seeds 2 and 3" {
  set_time_limit(240s)
  expect play(each(Land.all), each(2, 3), :full, 40).has_swarmed()
}

test "an ignored colony falls" {
  set_time_limit(240s)
  colony = play(each(Land.all), each(1, 2, 3), :ignored, 10)
  expect colony.has_fallen() and not colony.has_swarmed()
}

test "a colony that's fed but never digs survives, and stays too small for wings" {
  set_time_limit(240s)
  colony = play(:savanna, 1, :fed, 25)
  expect not colony.has_fallen() and colony.winged() == 0 and colony.flown == 0
}

// Whole games, played by laying scent as a player would.
import ./colony { Colony, cell, cover, run }
import ./grid { column, spot_at }
import ./land { Land }
import ./weather { hour_ticks }

// Keeps forage scent on the plants that have most to give.
fn forage(edit colony: Colony) {
  for spot in colony.plants.filter_map((spot, plant) => if plant.loads >= 3 {
    spot
  } else {
    none
  }) {
    if column(spot) % 3 == 0 {
      colony.lay(:forage, spot) catch _ {}
    }
  }
}

// Raises the alarm at the opening that the ants will reach first.
fn defend(edit colony: Colony) {
  ant = colony.ants.first_where(ant => ant.patience > 0) else return
  if not colony.marks.any((_, laid) => laid.mark is :alarm) or ant.patience > 300 {
    is_vent_open = colony.ground[plug] is :air
    colony.lay(
      :alarm,
      if column(ant.spot) > column(plug) and is_vent_open { cell(18, 1) } else { cell(0, 0) },
    ) catch _ {}
  }
}

const plug = spot_at(land.shaft_x + 18, land.ground_y + 3)

// Plugs the vent when the nursery is cold, and opens it again when the air gets stale.
fn regulate(edit colony: Colony) {
  reading = colony.climate.at(land.queen_spot)
  if reading.stale > 45 {
    colony.lay(:dig, plug) catch _ {}
  }

  if reading.celsius < 22 and reading.stale < 20 {
    colony.lay(:build, plug) catch _ {}
  }
}

// Widens the nursery, cuts a vent, and digs deep gardens and then a sump for the rain.
fn expand(edit colony: Colony, day: Int) {
  if day == 0 {
    cover(edit colony, :dig, 11, 6, 7, 2)
    cover(edit colony, :dig, 18, -2, 1, 10)
  }

  if day == 2 {
    cover(edit colony, :dig, 0, 8, 1, 3)
    cover(edit colony, :dig, -14, 9, 14, 2)
  }

  if day == 4 { cover(edit colony, :dig, 1, 9, 17, 2) }

  if day == 8 {
    cover(edit colony, :dig, 18, 8, 1, 4)
    cover(edit colony, :dig, 15, 12, 9, 2)
  }
}

type Care = ignored | fed | full

fn play(place: Land, seed: Int, care: Care, days: Int) -> Colony {
  var colony = Colony.new(place, seed)
  for day in 0..days {
    if care is :full { expand(edit colony, day) }
    for hour in 0..24 {
      if care is not :ignored {
        if hour % 12 == 0 { forage(edit colony) }
        defend(edit colony)
        if care is :full and day > 3 { regulate(edit colony) }
      }

      run(edit colony, hour_ticks)
      if colony.has_swarmed() or colony.has_fallen() { return colony }
    }
  }

  colony
}

test "a colony that's looked after swarms in the savanna" {
  set_time_limit(240s)
  expect play(:savanna, 1, :full, 40).has_swarmed()
}

test "a colony that's looked after swarms in the ridge" {
  set_time_limit(240s)
  expect play(:ridge, 1, :full, 40).has_swarmed()
}

test "a colony that's looked after swarms in the floodplain" {
  set_time_limit(240s)
  expect play(:floodplain, 1, :full, 40).has_swarmed()
}

test "an ignored colony falls" {
  set_time_limit(240s)
  colony = play(each(Land.all), 1, :ignored, 10)
  expect colony.has_fallen() and not colony.has_swarmed()
}

test "a colony that's fed but never digs survives, and stays too small for wings" {
  set_time_limit(240s)
  colony = play(:savanna, 1, :fed, 25)
  expect not colony.has_fallen() and colony.winged() == 0 and colony.flown == 0
}

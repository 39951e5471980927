// A vent in the nest that the lessons show, through cold nights and raids.
import ./colony { Colony, hand_mud, move_to, set_stale, set_time }
import ./comfort
import ./grid
import ./land { Land }
import ./look
import ./mind { Reason }
import ./saves { Game }
import ./testing/cells { cell }
import ./testing/checks { check_crews, checked_tick }
import ./testing/nests { at_cold_nights, lessons_nest, on_a_cold_night, second_shaft }
import ./testing/play { feed, run, run_until }
import ./testing/player { after_keys, line_at, watching }
import ./testing/saving { reloaded }
import ./testing/searches { soil }
import ./weather { Calendar, day_ticks, hour_ticks, season_days }

const vent = second_shaft
const first_shaft = cell(0, 2)

expect after_keys("SLLLj").app.cursor == vent

test "the vent is shut by midnight and opened by the nearest by 11:00, for true reasons that name it" {
  set_time_limit(240s)
  (place, seed) = each((Land.savanna, 7), (Land.savanna, 1), (Land.ridge, 7), (Land.floodplain, 7))
  var colony = at_cold_nights(place, seed), shown = Set<Reason>()
  colony.lay(:vent, vent)
  loads = soil(colony)
  for _ in 0..3 * day_ticks + 5 * hour_ticks {
    feed(edit colony)
    before = copy colony
    colony.tick()
    check_crews(before, colony)
    expect soil(colony) == loads
    (day, tick) = (colony.calendar.day, colony.calendar.tick)
    if day is 0 | 2 and tick == 18 * hour_ticks { expect colony.ground[vent] is :wall }
    if day is 1 | 3 and tick == 5 * hour_ticks { expect colony.ground[vent] is :air }
    for termite in colony.termites {
      reason = termite.reason()
      if reason is :fetching_mud | :fetching_vent_mud { expect termite.needs.bent is :mason }
      if reason is not :fetching_vent_mud | :shutting_vent | :opening_vent or shown.has(reason) {
        continue
      }

      shown.add(reason)
      var player = watching(colony)
      player.app.inspected = termite.id
      expect player.press("").contains(reason.text) and reason.text.contains(" vent")
    }
  }

  expect shown.size == 3
}

// The young's average pace of growth in the queen's air, taken each hour for a season.
fn average_pace(take colony: Colony) -> F64 {
  var total = 0
  for _ in 0..24 * season_days {
    feed(edit colony)
    run(edit colony, hour_ticks)
    total += comfort.of_young(colony.climate.at(land.queen_spot)).percent
  }

  F64(total) / F64(24 * season_days)
}

test "vent scent speeds the young by ten points over the cold nights, in each landscape" {
  set_time_limit(240s)
  plain = at_cold_nights(each(Land.all), 7)
  var minded = copy plain
  minded.lay(:vent, vent)
  expect average_pace(minded) >= average_pace(plain) + 10.0
}

fn with_vent_shut() -> Colony {
  var colony = on_a_cold_night()
  run_until(edit colony, now => now.ground[vent] is :wall, is_fed: true)
  expect colony.calendar.day == 0 and line_at(colony, vent).contains("Shut vent, calls to be shut")
  colony
}

test "of two vents that are worked in the same moment, just one is shut" {
  set_time_limit(120s)
  var colony = on_a_cold_night()
  colony.lay(:vent, first_shaft)
  for at in 0..colony.termites.size { move_to(edit colony, at, cell(5, 7)) }
  hand_mud(edit colony, 0, first_shaft + each(-1, 1) * grid.width)
  hand_mud(edit colony, 1, vent + each(-1, 1) * grid.width)
  checked_tick(edit colony)
  expect colony.termites[..2].all(termite => termite.reason() is :shutting_vent)
  for _ in 0..2 * hour_ticks {
    expect [vent, first_shaft].count(spot => colony.ground[spot] is :wall) == 1
    expect colony.cut_off() == 0 and colony.opening_count(colony.places()) == 1
    checked_tick(edit colony)
  }
}

fn queens_air(colony: Colony) -> Int { colony.climate.at(land.queen_spot).stale }

test "stale air opens the vent on a cold night until it's fresh, though I leave and come back" {
  set_time_limit(120s)
  var colony = with_vent_shut()
  set_stale(edit colony, 3700)
  colony.tick()
  expect queens_air(colony) == 38 and colony.vent_call() is :cold
  set_stale(edit colony, 4500)
  expect line_at(colony, vent).contains("Shut vent, calls to be open: the air is stale")
  run_until(edit colony, now => queens_air(now) <= 38, is_fed: true)
  expect colony.ground[vent] is :air and colony.weather().celsius < 15.0
  colony = reloaded(Game { colony }).colony
  while queens_air(colony) > 30 {
    expect look.describe(colony, vent).contains("calls to be open: the air is stale")
    colony.tick()
  }

  expect line_at(colony, vent).contains("Open vent, calls to be shut: it's cold")
}

test "ants in a drought shut the vent, until all are dead or have turned for home" {
  set_time_limit(120s)
  var colony = lessons_nest(:savanna, 7), has_shut = false
  set_time(edit colony, Calendar { seasons_past: 1, day: 1, tick: weather.dusk - 1 })
  colony.lay(:vent, vent)
  colony.tick()
  expect line_at(colony, vent).contains("Open vent, calls to be shut: ants")
  while colony.ants.any(ant => not ant.has_prey and ant.patience > 0) {
    expect colony.vent_call() is :ants | :stale
    checked_tick(edit colony)
    if colony.ground[vent] is :wall { has_shut = true }
  }

  expect has_shut and line_at(colony, vent).contains("calls to be open")
}

test "walling up the other shaft opens the vent, which is then the last way out" {
  set_time_limit(120s)
  var colony = with_vent_shut()
  colony.lay(:build, first_shaft)
  run_until(edit colony, now => now.ground[first_shaft] is :wall, is_fed: true)
  expect line_at(colony, vent).contains("Shut vent, calls to be open: the nest is sealed")
  run_until(edit colony, now => now.ground[vent] is :air, is_fed: true)
  expect line_at(colony, vent).contains("Open vent, holding back: it's the last way out")
  for _ in 0..hour_ticks {
    expect colony.cut_off() == 0 and colony.ground[vent] is :air
    checked_tick(edit colony)
  }
}

import gzip
import ./colony { end_of_first_season, eventful, flood }
import ./testing/cells { cell }
import ./testing/play { cover, run }
import ./testing/saving { check_carries_on }

test "a game that's read back carries on exactly as the original does" {
  var game = Game { colony: Colony.new(:ridge, 5) }
  game.colony.lay(:dig, land.queen_spot + 2)
  game.colony.lay(:forage, 37)
  for _ in 0..250 { game.colony.tick() }
  check_carries_on(game, 250)
}

test "a game that's saved in a flood, a raid and a swarm carries on exactly" {
  var colony = eventful(each(Land.all), 1, wings: 24)
  flood(edit colony)
  colony.lay(:alarm, cell(3, -8))
  for _ in 0..20 { colony.tick() }
  expect colony.ants.size > 0 and colony.winged() > 0 and colony.fliers.size > 0
  expect colony.places().has(:flooded)
  check_carries_on(Game { colony }, 150)
}

test "a game that's saved while any lesson holds the season back carries on exactly" {
  check_carries_on(Game { colony: end_of_first_season(), lesson: each(Lesson.all) }, 10)
}

// An older version wrote this, before there were vents and before workers could let mud fall. Its
// shaft was plugged during a dig, which left every worker holding mud. It can't be made again.
const stuck_save: [u8] = embed "stuck_colony.save.gz"
const stuck_plug = cell(0, 2)

fn stuck_colony() -> Colony {
  game = bytes.try_decode<Game>(gzip.decompress(stuck_save)) else panic("it can't be read")
  game.colony
}

test "a colony from an older save with every worker stuck digs itself out" {
  var colony = stuck_colony()
  expect colony.termites.count(termite => termite.reason() is :stuck) == 21
  expect colony.termites.all(termite => termite.needs.load is :mud)
    and colony.opening_count(colony.places()) == 0
  colony.lay(:dig, stuck_plug)
  run(edit colony, 240)
  expect colony.opening_count(colony.places()) > 0
}

test "a save from before there were vents keeps what each worker smelled" {
  for termite in stuck_colony().termites {
    whiff = termite.thought?.whiff else panic("it has had a turn")
    expect whiff.has(:queen) and whiff.has(:fungus) and not whiff.has(:open_air)
    expect not whiff.has(:vent_to_open) and not whiff.has(:vent_to_shut)
  }
}

test "in a colony from an older save, a new pit stays open" {
  var colony = stuck_colony()
  colony.lay(:dig, stuck_plug)
  cover(edit colony, :dig, -20, 0, 6, 3)
  run(edit colony, 720)
  for y in 0..3 {
    for x in -20..-14 { expect colony.ground[cell(x, y)] is :air }
  }
}

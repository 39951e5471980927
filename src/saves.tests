import ./colony { end_of_first_season, eventful, flood }
import ./testing/cells { cell }
import ./testing/saving { check_carries_on }

test "a game that's read back carries on exactly as the original does" {
  var game = Game { colony: Colony.new(:ridge, 5) }
  game.colony.lay(:dig, land.queen_spot + 2)
  game.colony.lay(:forage, 37)
  for _ in 0..250 { game.colony.tick() }
  check_carries_on(game, 250)
}

test "so does one that's saved in a flood, a raid and a swarm" {
  var colony = eventful(each(Land.all), 1, wings: 24)
  flood(edit colony)
  colony.lay(:alarm, cell(3, -8))
  for _ in 0..20 { colony.tick() }
  expect colony.ants.size > 0 and colony.winged() > 0 and colony.fliers.size > 0
  expect colony.places().has(:flooded)
  check_carries_on(Game { colony }, 150)
}

test "so does one that's saved at any lesson, while that holds the season back" {
  check_carries_on(Game { colony: end_of_first_season(), lesson: each(Lesson.all) }, 10)
}

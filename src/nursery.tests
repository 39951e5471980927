// Eggs and larvae.
import ./testing/cells { cell }
import ./testing/play { cover, run }

test "eggs are carried to the nursery, fed, and grow into workers" {
  var colony = Colony.new(:savanna, 1)
  colony.lay(:forage, cell(-23, -3))

  // Without a second shaft, the young are short of air and take longer.
  cover(edit colony, :dig, 11, -2, 1, 9)
  run(edit colony, 600)
  expect colony.young.size == 5 and colony.young.all((spot, _) => row(spot) == row(land.queen_spot))
  expect colony.born == founders
  run(edit colony, 1000)
  expect colony.born > founders
}

test "an egg that there's no room for is taken back to the queen" {
  var colony = Colony.new(:savanna, 1)
  for x in 3..8 { colony.young[cell(x, 7)] = Young {} }
  colony.termites[5].needs.load = :egg
  colony.tick()
  expect colony.termites[5].reason() is :returning_egg
  run(edit colony, 20)
  expect colony.termites[5].needs.load is not :egg and colony.queen.eggs == 1
}

test "a larva that's never fed dies" {
  var colony = Colony.new(:savanna, 1)
  colony.gardens.clear()
  colony.young[cell(4, 7)] = Young { growth: growth_per_stage }
  run(edit colony, fatal_neglect - 1)
  expect colony.young.size == 1
  colony.tick()
  expect colony.young.is_empty() and colony.born == founders
}

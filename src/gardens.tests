// Foraging, and the fungus that it feeds.
import ./testing/cells { cell }
import ./testing/play { cover, run }

fn Colony.mulch_left(self) -> Int { @gardens.values().sum(garden => garden.mulch) }

test "leaves come home only if there's forage scent near a plant" {
  var colony = Colony.new(:savanna, 1)
  colony.lay(:forage, cell(14, -3))
  run(edit colony, 400)
  expect colony.plants == Colony.new(:savanna, 1).plants and colony.marks.is_empty()
  colony.lay(:forage, cell(-23, -3))
  run(edit colony, 300)
  expect colony.mulch_left() > 12
}

test "a new chamber away from the queen is planted, and a tunnel isn't" {
  var colony = Colony.new(:savanna, 1)
  cover(edit colony, :dig, -4, 7, 4, 1)
  cover(edit colony, :dig, -9, 6, 5, 2)
  colony.lay(:forage, cell(-23, -3))
  run(edit colony, 800)
  expect colony.gardens.has(cell(each(-9..-4), 7)) and not colony.gardens.has(cell(-3, 7))
}

test "workers weed the gardens before mold chokes them" {
  var colony = Colony.new(:savanna, 1)
  for _, edit garden in colony.gardens { garden.mold = smelly_mold }
  run(edit colony, 100)
  expect colony.gardens.all((_, garden) => garden.mold < 100)
}

test "a garden is lost if it's flooded, or its floor is dug away" {
  var colony = Colony.new(:savanna, 1)
  colony.water[cell(-9, 4)] = water.full
  colony.lay(:dig, cell(-5, 5))
  run(edit colony, 100)
  expect not colony.gardens.has(cell(-9, 4)) and not colony.gardens.has(cell(-5, 4))
}

// Meals for the workers and the queen.
import ./testing/play { run }

test "workers feed themselves and the queen from the gardens" {
  var colony = Colony.new(:savanna, 1)
  for _ in 0..700 {
    colony.tick()
    expect colony.queen.hunger < 200 and colony.termites.all(termite => termite.needs.hunger < 700)
  }

  expect colony.meals() < 42
}

test "with no food, the queen sickens" {
  var colony = Colony.new(:savanna, 1)
  colony.gardens.clear()
  run(edit colony, queen_starving + 99)
  expect colony.queen.health == full_health - 100
}

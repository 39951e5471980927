// How a termite walks and falls.
import ./testing/cells { cell }

test "a termite that's following a scent steps toward its source" (seed: u8) {
  var colony = Colony.new(:savanna, seed), spot = cell(-9, 3)
  places = colony.places()
  smells = scent.spread([source(:dig, cell(11, 7))], places)
  while smells[spot].of(:dig) < 149 {
    next = colony.step(spot, :dig, places, smells)
    expect next == spot or smells[next].of(:dig) == smells[spot].of(:dig) + 1
    spot = next
  }
}

test "a worker that loses its foothold says so, and keeps its load" {
  var colony = Colony.new(:savanna, 1)
  load = each(mind.Load.mud, mind.Load.leaves)
  colony.termites[0].needs.load = load
  colony.termites[0].spot = cell(14, -4)
  for y in -3..0 {
    colony.tick()
    expect colony.termites[0].reason() is :falling and colony.termites[0].spot == cell(14, y)
  }

  colony.tick()
  expect colony.termites[0].reason() is :tipping | :mulching and colony.pellets.is_empty()
}

test "a hungry worker that falls with a meal says that it's falling, and eats once it has landed" {
  var colony = Colony.new(:savanna, 1)
  colony.termites[0].needs = Needs { bent: :nurse, load: :fungus, hunger: mind.hungry }
  colony.termites[0].spot = cell(14, -2)
  colony.tick()
  expect colony.termites[0].reason() is :falling and colony.termites[0].needs.load is :fungus
  colony.tick()
  expect colony.termites[0].reason() is :snacking and colony.termites[0].needs.hunger == 0
}

test "a worker that falls through a scent still says that it's falling" {
  var colony = Colony.new(:savanna, 1)
  colony.termites[2].spot = cell(14, -3)

  // An alarm is left in mid-air if the heap under it is taken, and an ant falls as a termite does.
  if each(true, false) {
    colony.marks[cell(14, -3)] = marks.fresh(:alarm)
  } else {
    colony.ants.push(Ant { spot: cell(14, -3) })
  }

  colony.tick()
  expect colony.termites[2].reason() is :falling and colony.termites[2].spot == cell(14, -2)
}

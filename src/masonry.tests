// Digging, tipping spoil and building.
import ./testing/cells { cell }
import ./testing/play { cover, run }

fn Colony.count(self, material: Material) -> Int { @ground.count(found => found == material) }

fn Colony.doing(self, reason: Reason) -> Int {
  @termites.count(termite => termite.reason() == reason)
}

test "with no scent, nobody digs or builds" {
  var colony = Colony.new(:savanna, 1)
  run(edit colony, 200)
  expect colony.ground == Colony.new(:savanna, 1).ground
}

test "what's dug out is heaped on the mound, and leaves the shaft open" {
  var colony = Colony.new(:savanna, 1)
  cover(edit colony, :dig, -12, 7, 12, 2)
  run(edit colony, 500)
  expect colony.marks.is_empty() and colony.ground[cell(-12, 8)] is :air
  expect colony.count(:heap) == 42 + 24 and colony.count(:wall) == 0
  expect ground.landing(colony.ground, land.shaft_x) == cell(0, 7)
}

test "a large heap has no slits in it, and its shaft stays one cell wide" {
  var colony = Colony.new(:savanna, each(1, 2, 3))
  cover(edit colony, :dig, 0, 8, 1, 2)
  cover(edit colony, :dig, -15, 10, 30, 3)
  run(edit colony, 1400)
  places = colony.places()
  expect colony.count(:heap) > 120 and colony.opening_count(places) == 1
  for y in 0..land.ground_y - 2 {
    expect places[y * grid.width..(y + 1) * grid.width].count(place => place is :indoors) <= 3
  }
}

test "spoil isn't tipped down a shaft that was dug from the surface" {
  var colony = Colony.new(:savanna, each(1, 2, 3))
  cover(edit colony, :dig, 15, 0, 1, 4)
  cover(edit colony, :dig, 16, 3, 8, 1)
  run(edit colony, 600)
  expect ground.landing(colony.ground, land.shaft_x + 15) == cell(15, 3)
  expect colony.marks.is_empty() and colony.pellets.is_empty()
}

test "dig scent that's buried in the soil isn't smelled" {
  var colony = Colony.new(:savanna, 1)
  cover(edit colony, :dig, -12, 9, 4, 2)
  run(edit colony, 100)
  expect colony.marks.size == 8 and colony.doing(:digging) == 0
}

test "a chimney is built with mud from the heap" {
  var colony = Colony.new(:savanna, 1)
  for x in [-1, 1] { cover(edit colony, :build, x, -8, 1, 4) }
  run(edit colony, 400)
  expect colony.count(:wall) == 8 and colony.ground[cell(1, -8)] is :wall
  expect colony.count(:heap) == 42 - 8
  expect colony.places()[cell(0, -8)] is :indoors
}

test "nothing is built in mid-air" {
  var colony = Colony.new(:savanna, 1)
  cover(edit colony, :build, 15, -4, 3, 1)
  run(edit colony, 100)
  expect colony.count(:wall) == 0
}

test "mud that a dying worker drops can be built with" {
  var colony = Colony.new(:savanna, 1)
  colony.termites[0].needs.load = :mud
  colony.termites[0].age = lifespan
  colony.tick()
  expect colony.termites.size == founders - 1 and colony.pellets.size == 1
  colony.lay(:build, cell(10, 6))
  run(edit colony, 60)
  expect colony.pellets.is_empty() and colony.ground[cell(10, 6)] is :wall
}

test "builders leave mud that's marked for digging to the diggers, so its scent is used up" {
  var colony = Colony.new(:savanna, 1)
  places = colony.places()
  expect colony.is_spare_mud(cell(-4, -3), places)
  colony.lay(:dig, cell(-4, -3))
  expect not colony.is_spare_mud(cell(-4, -3), places)
}

test "nobody builds on a flier" {
  var colony = Colony.new(:savanna, each(1..9))
  site = cell(14, -1)
  colony.termites[0] = Termite { id: 1, spot: site + 1, needs: Needs { bent: :mason, load: :mud } }
  colony.fliers.push(site)
  colony.lay(:build, site)
  colony.tick()
  expect colony.fliers.all(flier => colony.ground[flier] is :air)
  run(edit colony, 20)
  expect colony.ground[site] is :wall
}

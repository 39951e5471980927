// When a swarm leaves, and where its fliers go.
import ./testing/cells { cell }
import ./testing/play { run }

test "a swarm needs twenty wings and a wet season" {
  (count, season, flown) =
    each((20, 3, 20), (22, 4, 22), (19, 3, 0), (20, 1, 0), (20, 2, 0), (20, 0, 0))
  var colony = with_wings(count, u32(season))
  run(edit colony, 100)
  expect colony.flown == flown and colony.winged() == count - flown
  expect colony.has_swarmed() == (flown > 0)
}

test "a swarm can't leave a sealed nest" {
  var colony = with_wings(20, 3)
  colony.ground[cell(0, 0)] = :wall
  run(edit colony, 100)
  expect colony.flown == 0
}

test "a flier doesn't slip between two walls that meet at a corner" {
  var colony = Colony.new(:savanna, each(1..9))
  pocket = cell(15, -2)
  for side in Side.all {
    colony.ground[beside(pocket, side) else panic("it's on the map")] = :wall
  }

  colony.fliers = List.filled(20, cell(14, -1))
  for _ in 0..20 {
    colony.tick()
    expect not colony.fliers.has(pocket)
  }
}

// The player isn't told of a swarm until its last flier has gone.
test "a swarm gets out of sight, though there's a hood over the shaft" {
  var colony = with_wings(20, 4)
  for x in -3..4 { colony.ground[cell(x, -8)] = :wall }
  for x in [-3, 3] { colony.ground[cell(x, -7)] = :wall }
  run(edit colony, day_ticks)
  expect colony.has_swarmed() and colony.fliers.is_empty()
}

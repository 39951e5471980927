import ./grid { spot_at }
import ./testing/cells { flat_with }

fn after_storm(soil: Ground) -> Water {
  var water: Water = dry(), rng = random.new(1)
  places = ground.survey(soil)
  for _ in 0..200 {
    rain(edit water, soil, places, edit rng)
    flow(edit water, places, edit rng)
  }

  water
}

fn with_walls(take soil: Ground, walls: [(Int, Int)]) -> Ground {
  for (x, y) in walls { soil[spot_at(x, y)] = :wall }
  soil
}

test "a rim keeps most of the rain out of a shaft, and a roof keeps all of it out" {
  bare = flat_with([(50, 20, 1, 5), (48, 25, 5, 2)])
  open = after_storm(bare).sum()
  rimmed = after_storm(with_walls(bare, [(49, 19), (51, 19)])).sum()
  expect 0 < rimmed < open / 3
  expect after_storm(with_walls(bare, [(49, 19), (49, 18), (50, 18)])).sum() == 0
}

test "a rim keeps most of the rain out of a shaft that's two cells wide" {
  bare = flat_with([(50, 20, 2, 5), (44, 25, 14, 2)])
  expect after_storm(with_walls(bare, [(49, 19), (52, 19)])).sum() < after_storm(bare).sum() / 2
}

// How many drops get in during 400 ticks of rain, if each is taken away as it comes.
fn drops_let_in(soil: Ground) -> Int {
  var rng = random.new(1), drops = 0
  places = ground.survey(soil)
  for _ in 0..400 {
    var water: Water = dry()
    rain(edit water, soil, places, edit rng)
    drops += water.sum()
  }

  drops
}

test "each side's rim keeps out its share of the rain, whatever the shaft's width" {
  (columns, rows) = (each(1..5), each(1, 2))
  bare = flat_with([(50, 20, columns, 5)])
  one_side = with_walls(bare, List.filled_by(rows, up => (49, 19 - up)))
  both_sides = with_walls(one_side, [(50 + columns, 19)])

  // A bare side lets in about 100 drops in that time.
  expect drops_let_in(bare) - drops_let_in(one_side) > 50
  expect drops_let_in(one_side) - drops_let_in(both_sides) > 50
}

test "water fills a pit before the floor beside it, and a full pit blocks the air" {
  soil = flat_with([(50, 20, 1, 5), (50, 25, 8, 2), (50, 27, 2, 6)])
  water = after_storm(soil)
  expect water[spot_at(51, 31)] == full and water[spot_at(56, 26)] == 0
  var places: Places = ground.survey(soil)
  mark_flooded(edit places, water)
  expect not places[spot_at(51, 31)].holds_air
}

test "a puddle soaks away once the rain stops" {
  soil = flat_with([(50, 20, 1, 5), (48, 25, 5, 2)])
  var water: Water = after_storm(soil), rng = random.new(1)
  places = ground.survey(soil)
  for _ in 0..2000 { flow(edit water, places, edit rng) }
  expect water.sum() == 0
}

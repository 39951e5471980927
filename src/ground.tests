import ./testing/cells { flat_with }

test "a shaft, and the wide room below it, are indoors" {
  places = survey(flat_with([(50, 20, 1, 5), (45, 25, 12, 2)]))
  expect places[spot_at(50, 18)] is :sky and places[spot_at(50, 19)] is :surface
  expect places[spot_at(50, each(20..27))] is :indoors
  expect places[spot_at(49, 20)] is :solid
}

test "a wide pit is outdoors, and a narrow one isn't" {
  expect survey(flat_with([(50, 20, 5, 3)]))[spot_at(52, 22)] is :surface
  expect survey(flat_with([(50, 20, 4, 3)]))[spot_at(52, 22)] is :indoors
}

test "rain lands at the bottom of a shaft" {
  expect landing(flat_with([(50, 20, 1, 5)]), 50) == spot_at(50, 24)
}

test "a shallow dip is outdoors" {
  expect survey(flat_with([(50, 20, each(1, 3), 1)]))[spot_at(50, 20)] is :surface
}

test "there's a way round a cell just when a wall in it would part none of the cells beside it" {
  middle = spot_at(each(0, 50), 30)
  var ground = flat_with([])
  for dy in -1..2 {
    for dx in -1..2 {
      if (dx, dy) != (0, 0) and shifted(middle, dx, dy) is some(near) and each(true, false) {
        ground[near] = :air
      }
    }
  }

  open = Side.all.filter_map(side => beside(middle, side)).filter(next => ground[next] is :air)
  expect has_way_round(ground, middle) == open.all(next => joined_to(open[0], ground)[next])
}

import ./grid { spot_at }
import ./testing/cells { flat_with }

// Two tunnels with a thin floor between them, joined at the left, and a third that's cut off.
fn dig_strength(sources: [Source], x: Int, y: Int) -> Int {
  places =
    ground.survey(flat_with([(10, 25, 10, 1), (10, 27, 10, 1), (10, 26, 1, 1), (21, 25, 5, 1)]))
  spread(sources, places)[spot_at(x, y)].of(:dig)
}

test "a scent goes round by the tunnel, and never through soil" {
  sources = [source(:dig, spot_at(19, 25))]
  expect dig_strength(sources, 18, 25) == 149 and dig_strength(sources, 19, 27) == 130
  expect dig_strength(sources, 21, 25) == 0
}

test "a scent in a wall is smelled on both sides, but not if it's buried" {
  expect dig_strength([source(:dig, spot_at(20, 25))], each(19, 21), 25) == 149
  expect dig_strength([source(:dig, spot_at(15, 23))], 15, 25) == 0
}

test "the strongest source wins, whichever comes first" {
  weak = Source { scent: :dig, spot: spot_at(12, 25), strength: 20 }
  strong = source(:dig, spot_at(19, 25))
  expect dig_strength([weak, strong], 11, 25) == 142 and dig_strength([strong, weak], 11, 25) == 142
}

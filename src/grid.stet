// Positions in the cutaway. Row 0 is the top of the sky.

pub const width = 120
pub const height = 44
pub const cell_count = width * height

// A cell, counted along each row from the top left.
pub type Spot = Int where 0 <= it < cell_count

pub table Side | dx: Int | dy: Int {
  up           | 0       | -1
  left         | -1      | 0
  right        | 1       | 0
  down         | 0       | 1
}

pub fn column(spot: Spot) -> Int { spot % width }
pub fn row(spot: Spot) -> Int { spot / width }

pub fn spot_at(x: Int, y: Int) -> Spot {
  require 0 <= x < width and 0 <= y < height

  y * width + x
}

// Returns none if that's off the map.
pub fn shifted(spot: Spot, dx: Int, dy: Int) -> Spot? {
  x = column(spot) + dx
  y = row(spot) + dy
  if 0 <= x < width and 0 <= y < height { spot_at(x, y) } else { none }
}

// Cells that meet only at a corner aren't beside each other, so nothing passes between them.
pub fn beside(spot: Spot, side: Side) -> Spot? {
  claim if result is some(next) { distance(spot, next) == 1 }

  match side {
    :up => if spot >= width { spot - width } else { none }
    :left => if column(spot) > 0 { spot - 1 } else { none }
    :right => if column(spot) < width - 1 { spot + 1 } else { none }
    :down => if spot < cell_count - width { spot + width } else { none }
  }
}

// The number of steps between two cells, if nothing is in the way.
pub fn distance(a: Spot, b: Spot) -> Int { (column(a) - column(b)).abs() + (row(a) - row(b)).abs() }

test "each side leads where its column says" (spot: Spot, side: Side) {
  expect beside(spot, side) == shifted(spot, side.dx, side.dy)
}

expect beside(spot_at(width - 1, 3), :right) is none

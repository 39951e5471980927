// Places on the map, and bare ground to test the physics in.
import /src/grid { Spot, cell_count, spot_at }
import /src/ground { Ground }
import /src/land

// Tests count cells from the top of the founders' shaft, which is at ground level.
pub fn cell(x: Int, y: Int) -> Spot { spot_at(land.shaft_x + x, land.ground_y + y) }

// The cell that's just past the right end of the queen's chamber.
pub const side_door = cell(11, 7)

// A cell in or around the nest.
pub data Near { x: u8, y: u8 }

pub fn Near.spot(self) -> grid.Spot { cell(Int(@x) % 16 - 4, Int(@y) % 14 - 5) }

// Flat earth from row 20 down, with these rectangles (x, y, columns, rows) dug out of it.
pub fn flat_with(holes: [(Int, Int, Int, Int)]) -> Ground {
  var ground: Ground =
    List.filled_by(cell_count, i => if i / grid.width < 20 { :air } else { :earth })
  for (x, y, columns, rows) in holes {
    for dy in 0..rows {
      for dx in 0..columns { ground[spot_at(x + dx, y + dy)] = :air }
    }
  }

  ground
}

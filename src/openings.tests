// How many openings a nest has.
import ./testing/cells { cell }
import ./testing/searches { ways_out }

test "a wide shaft with a roof over half of it is still one opening" {
  var colony = Colony.new(:savanna, 1)
  for y in -4..7 { colony.ground[cell(1, y)] = :air }
  for (x, y) in [(2, -5), (2, -6), (1, -6)] { colony.ground[cell(x, y)] = :wall }
  expect colony.opening_count(colony.places()) == 1
}

// A wall beside the shaft, with a roof that reaches from its top toward the other side.
data Rim { rows: u8, roof: u8 }

test "one shaft is one opening however it's rimmed and roofed, unless that seals it" (
  columns: u8,
  left: Rim,
  right: Rim,
) {
  var colony = Colony.new(:savanna, 1)
  wide = Int(columns) % 4 + 1
  for x in 0..wide {
    for y in -4..7 { colony.ground[cell(x, y)] = :air }
  }

  for (rim, x, inward) in [(left, -1, 1), (right, wide, -1)] {
    top = -3 - Int(rim.rows) % 6
    for y in top..0 { colony.ground[cell(x, y)] = :wall }
    for reach in 0..=Int(rim.roof) % 5 { colony.ground[cell(x + inward * reach, top)] = :wall }
  }

  is_open = ways_out(colony.ground)[land.queen_spot]
  expect colony.opening_count(colony.places()) == if is_open { 1 } else { 0 }
}

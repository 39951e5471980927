// The claims on a Colony are also tested as a save is read.
import ./testing/cells { cell }

test "a colony that has someone inside soil, or two termites with one id, can't be read" {
  var colony = Colony.new(:savanna, 1)
  expect bytes.try_decode<Colony>(bytes.encode(colony)) is not none
  match each(0..4) {
    0 => colony.termites[3].spot = cell(1, 2)
    1 => colony.ants.push(Ant { spot: cell(1, 2) })
    2 => colony.ground[land.queen_spot] = :wall
    else => colony.termites[3].id = colony.termites[4].id
  }

  expect bytes.try_decode<Colony>(bytes.encode(colony)) is none
}

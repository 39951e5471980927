// Ants, and the openings that they come in by.
import ./testing/cells { cell }
import ./testing/play { run }
import ./testing/searches { ways_out }

test "a new opening draws more ants" {
  var plain = before_raid(1), vented = before_raid(1)
  for y in 0..7 { vented.ground[cell(11, y)] = :air }
  expect plain.openings(plain.places()) == 1 and vented.openings(vented.places()) == 2
  plain.tick()
  vented.tick()
  expect plain.ants.size == 4 and vented.ants.size == 7
}

test "ants steal young unless the alarm is raised at the door" {
  seed = each(1, 2, 3)
  var idle = before_raid(seed), alarmed = before_raid(seed)
  run(edit idle, 400)
  run(edit alarmed, 50)
  alarmed.lay(:alarm, cell(0, -3))
  run(edit alarmed, 350)
  expect idle.stolen > 0 and alarmed.stolen == 0 and alarmed.ants.is_empty()
}

test "a wall keeps out ants that are already on their way" {
  var colony = before_raid(1)
  colony.tick()
  colony.lay(:build, cell(0, -1))
  run(edit colony, 400)
  expect colony.openings(colony.places()) == 0 and colony.stolen == 0
}

test "a wide shaft with a roof over half of it is still one opening" {
  var colony = Colony.new(:savanna, 1)
  for y in -4..7 { colony.ground[cell(1, y)] = :air }
  for (x, y) in [(2, -5), (2, -6), (1, -6)] { colony.ground[cell(x, y)] = :wall }
  expect colony.openings(colony.places()) == 1
}

// A wall beside the shaft, with a roof that reaches from its top toward the other side.
data Rim { rows: u8, roof: u8 }

test "one shaft is one opening however it's rimmed and roofed, unless that seals it" (
  columns: u8,
  left: Rim,
  right: Rim,
) {
  var colony = Colony.new(:savanna, 1)
  wide = Int(columns) % 4 + 1
  for x in 0..wide {
    for y in -4..7 { colony.ground[cell(x, y)] = :air }
  }

  for (rim, x, inward) in [(left, -1, 1), (right, wide, -1)] {
    top = -3 - Int(rim.rows) % 6
    for y in top..0 { colony.ground[cell(x, y)] = :wall }
    for reach in 0..=Int(rim.roof) % 5 { colony.ground[cell(x + inward * reach, top)] = :wall }
  }

  is_open = ways_out(colony.ground)[land.queen_spot]
  expect colony.openings(colony.places()) == if is_open { 1 } else { 0 }
}

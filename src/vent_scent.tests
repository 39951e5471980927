// Laying vent scent, and how it looks.
import ./colony { Colony, drop_load, remake }
import ./grid { Spot }
import ./land
import ./marks { Mark }
import ./testing/cells { cell }
import ./testing/play { forage, run }
import ./testing/player { after_keys, watching }
import ./weather { day_ticks }

// Where the cursor starts.
const shaft = cell(0, 2)

fn mark_at(colony: Colony, spot: Spot) -> Mark? { colony.marks.get(spot)?.mark }

test "vent scent outlasts five days and an alarm, until it's wiped" {
  var player = after_keys("Sv")
  for _ in 0..10 {
    forage(edit player.app.colony)
    run(edit player.app.colony, day_ticks / 2)
  }

  expect not player.app.colony.has_fallen() and player.app.colony.is_vent(shaft)
  expect player.press("a").contains("That would land on a vent")
  expect player.app.colony.is_vent(shaft)
  _ = player.press("x")
  expect mark_at(player.app.colony, shaft) is none
}

test "vent scent is refused on earth, loose mud, rock, the queen and the top of the sky" {
  (spot, contents, notice) = each(
    (cell(-1, 2), "Earth", "open space, or on a wall"),
    (cell(-1, -1), "Loose mud", "open space, or on a wall"),
    (grid.cell_count - 1, "Rock", "open space, or on a wall"),
    (land.queen_spot, "The queen", "disturb the queen"),
    (grid.width, "Air", "wind is too strong"),
  )
  var player = after_keys("S")
  player.app.cursor = spot
  expect player.press("").contains(contents)
  expect player.press("v").contains(notice) and player.app.colony.marks.is_empty()
}

test "V lays a trail of vent scent" {
  var player = after_keys("S")
  expect player.press("Vjj").contains("[vent trail")
  expect player.app.colony.marks.size == 3 and player.app.colony.is_vent(cell(0, each(2..5)))
}

test "b replaces an open vent and d a shut one, and no key changes the cell" {
  (is_shut, key, left) = each<(Bool, Str, Mark?)>(
    (false, "b", :build),
    (false, "d", :vent),
    (false, "x", none),
    (true, "d", :dig),
    (true, "b", :vent),
    (true, "a", :vent),
    (true, "x", none),
  )
  var player = after_keys("S")
  if is_shut { remake(edit player.app.colony, shaft, :wall) }
  before = copy player.app.colony.ground
  _ = player.press("v{key}")
  expect mark_at(player.app.colony, shaft) == left and player.app.colony.ground == before
}

test "forage or alarm scent is refused if it would fall on a vent, but not if it falls past one" {
  var colony = Colony.new(:savanna, 7)
  for vent in [cell(14, -1), shaft] { colony.lay(:vent, vent) }
  expect colony.lay(each(Mark.forage, Mark.alarm), cell(14, -6)) fails :on_vent
  colony.lay(:forage, shaft)
  expect mark_at(colony, cell(0, 7)) == :forage
  expect colony.is_vent(cell(14, -1)) and colony.is_vent(shaft)
}

test "an open vent, a shut vent and a wall each have a glyph of their own, in every view" {
  var colony = Colony.new(:savanna, 7)
  for x in [15, 16] { remake(edit colony, cell(x, -1), :wall) }
  for x in [14, 15] { colony.lay(:vent, cell(x, -1)) }
  drop_load(edit colony, cell(14, -1))
  screen = watching(colony).press(each("1", "2", "3", "4", "5"))
  expect screen.contains("□■▓") and screen.count("□") == 1 and screen.count("■") == 1
}

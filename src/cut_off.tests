// Workers who have no way back to the queen, and what the screen says of them.
import bytes
import ./advice
import ./colony {
  Colony, Trouble, flood, in_soft_rain, mason, place_termite, remake, troubled, with_side_room,
}
import ./ground { Material }
import ./land
import ./mind { Needs }
import ./testing/cells { Near, cell, side_door }
import ./testing/player { after_keys, watching }
import ./testing/searches { ways_to }

test "I'm warned when a plug has shut all the workers out, even in a lesson" {
  var player = after_keys(each("Sb", "b"), size: each((120, 50), (80, 24)))
  player.app.advance(60)
  expect player.app.colony.ground[cell(0, 2)] is :wall
  screen = player.press("")
  expect screen.contains(" 21 cut off") and not screen.contains("1/8")
  expect player.red_text().contains("21 workers are cut off")
    and player.red_text().contains("Dig (d) them a way back")
  expect player.press("i").contains(" 21 cut off")
}

test "the cut-off warning goes once the plug is dug out" {
  var player = after_keys("Sb")
  player.app.advance(60)
  expect player.press("d").contains("cut off")
  player.app.advance(240)
  expect player.app.colony.opening_count(player.app.colony.places()) == 1
  expect not player.press("").contains("cut off")
}

test "a few workers outside a plug are counted, and the advice is about the sealed nest" {
  var player = after_keys("SHHHfLLL")
  player.app.advance(120)
  _ = player.press("kkb")
  player.app.advance(120)
  screen = player.press("")
  expect screen.contains(" 5 cut off") and screen.contains("The nest is sealed.")
}

// The number before the words "cut off" on the top line, which no card or inspector covers.
fn shown_count(screen: Str) -> Int? {
  (before, rest) = screen.lines()[0].cut_text(" cut off")
  _ = try rest
  (try before.words().last()).to_int()
}

test "the cut-off warning comes once half of the workers are walled into a side room" {
  (walled_in, workers, is_warned) =
    each((10, 20, true), (10, 21, false), (1, 2, true), (1, 3, false))
  var player = watching(with_side_room(walled_in, workers))
  expect player.app.colony.opening_count(player.app.colony.places()) == 1
  expect shown_count(player.press("")) == walled_in
  expect player.red_text().contains("cut off") == is_warned
  expect player.press("").contains(advice.advise(player.app.colony).first_bytes(30)) != is_warned
}

test "workers who are beyond a flood, out foraging or in mid-air aren't cut off" {
  var colony = Colony.new(:savanna, 1)
  for spot in [cell(-8, 4), cell(-23, -3), cell(14, -9)] { place_termite(edit colony, spot, mason) }
  flood(edit colony)
  expect not watching(colony).press("").contains("cut off")
}

test "only a fallen colony, ants and the queen's air come before the cut-off warning" {
  (trouble, expected) = each(
    (Trouble.fallen, "The colony has fallen"),
    (Trouble.ants, "Ants (X)"),
    (Trouble.no_air, "The queen is suffocating"),
    (Trouble.under_water, "The queen is under water"),
    (Trouble.no_food, "20 workers are cut off"),
  )
  var player = watching(troubled(with_side_room(20, 21), trouble))
  expect player.red_text().starts_with(expected) and shown_count(player.press("")) == 20
}

test "the cut-off count hides nothing on a small screen, however full its top line is" {
  (year, day) = each((1, 1), (1, 100), (10, 5), (1000, 5))
  walled_in = each(1, 10, 100)
  var shut = watching(in_soft_rain(with_side_room(walled_in, 201), year, day))
  var open = watching(shut.app.colony)
  remake(edit open.app.colony, side_door, :air)
  keys = each("++++", "++++5", "++++i", "++++?")
  (with_count, without) = (shut.press(keys).lines(), open.press(keys).lines())
  expect shown_count(with_count[0]) == walled_in
  expect without[0].contains("rain") and without[0].contains("speed 16x")
  expect with_count[0].replace(" {walled_in} cut off ", " ").words().list()
    == without[0].words().list()

  // The door is the only other thing that differs.
  expect with_count[1..].join("\n").replace("▓", " ") == without[1..].join("\n").replace("▓", " ")
}

test "wherever walls and termites are, the cut-off count is true, and showing it changes nothing" (
  changes: List<(Near, Material)>,
  strays: List<(Near, Bool)>,
  plug: u8?,
  keys: u8,
) {
  var colony = with_side_room(0, 1)
  for (near, is_winged) in strays {
    place_termite(edit colony, near.spot(), Needs { ..mason, is_winged })
  }

  for (near, material) in changes { remake(edit colony, near.spot(), material) }
  if plug is some(depth) { remake(edit colony, cell(0, depth % 8), :wall) }
  ways = ways_to(land.queen_spot, colony.ground)
  workers = colony.termites.filter(termite => not termite.needs.is_winged)
  count = workers.count(worker => not ways[worker.spot])

  var player = watching(colony)
  player.app.lesson = if keys % 2 == 0 { :dig } else { none }
  expect player.red_text().starts_with("{count} worker") == (count * 2 >= workers.size)
  screen = player.press(["", "i", "?", "4", "X"][keys % 5])
  if count == 0 {
    expect not screen.contains("cut off")
  } else {
    expect shown_count(screen) == count
  }

  expect bytes.encode(player.app.colony) == bytes.encode(colony)
}

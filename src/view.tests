import bytes
import ./colony { before_raid, eventful, with_stray_ant, with_wings }
import ./testing/player { Player, after_keys, watching }

test "the cursor moves by arrows or letters, and the screen says what's under it" {
  var player = Player.new()
  expect player.press("").contains("Air")
  expect player.press(each("h", "\x1b[D")).contains("Earth")
  expect player.press("kkk").contains("Loose mud")
}

test "Shift with an arrow moves the cursor as far as a capital letter does" {
  var player = after_keys("S\x1b[1;2Djj")
  expect player.app.cursor == after_keys("SHjj").app.cursor
  expect player.cursor_line().starts_with("Fungus, 7 meals")
}

test "the cursor stays in view at every edge of the map" {
  var player = Player.new(each((80, 24), (200, 70), (20, 12)))
  frame = player.frame_after(each("H", "J", "K", "L").repeat(12))
  expect ui.highlighted_text(frame).trim().char_count() == 1
}

test "time runs at the chosen speed, and stops in a pause" {
  var player = Player.new()
  expect player.press("").contains("06:00")
  player.wait(3)
  expect player.press("++").contains("speed 4x")
  player.wait(5)
  expect player.press(" ").contains("PAUSED")
  player.wait(5)
  expect player.app.colony.calendar.tick == 23 and player.press("").contains("07:00")
  expect player.press("+++++").contains("speed 16x")
    and player.press("-------").contains("speed 1x")
}

test "= speeds time up as + does, and ends a pause" {
  var player = after_keys("S==")
  expect not player.app.is_paused and player.press("").lines()[0].contains("speed 4x")
}

test "a number key shows its overlay, and hides it again" {
  var player = Player.new()
  expect player.press("").contains("Air: 28°C, 75% damp, 25% stale")
  expect player.press("2").contains(" heat  10° ")
  expect player.press("4").contains(" stale air  0% ")
  expect not player.press("4").contains(" stale air  0% ")
}

test "a small letter lays one scent, and a capital lays a trail" {
  var player = Player.new()
  expect player.press(" hd").contains("dig scent") and player.app.colony.marks.size == 1
  expect player.press("DH").contains("[dig trail") and player.app.colony.marks.size == 7
  _ = player.press("\x1b")
  _ = player.press("hh")
  expect player.app.colony.marks.size == 7
  _ = player.press("XLLX")
  expect player.app.colony.marks.is_empty()
}

test "a trail's small letter ends it, and lays nothing more" {
  var player = after_keys("ShDh")
  expect player.cursor_line().starts_with("[dig trail, Esc ends]")
  expect not player.cursor_line("d").contains("trail")
  _ = player.press("h")
  expect player.app.colony.marks.values().map(laid => laid.mark) == [:dig, :dig]
}

test "a scent that can't go there says why" {
  expect Player.new().press("d").contains("Dig scent goes on earth or mud.")
  expect Player.new().press("hb").contains("needs an open space")
  expect Player.new().press("LlllJd").contains("disturb the queen")
  expect after_keys("SJJJJJd").cursor_line() == "Termites can't dig through rock."
}

test "a good scent that's laid in a pause isn't said to be out of reach" {
  expect not Player.new().press(each(".hd", ".b")).contains("Nobody can")
}

test "alarm scent fades in six hours" {
  var player = Player.new()
  _ = player.press("a+++")
  player.wait(14)
  expect player.app.colony.marks.size == 1
  player.wait(1)
  expect player.app.colony.marks.is_empty()
}

test "time slows down when ants appear" {
  var player = watching(before_raid(1))
  _ = player.press("++++")
  player.wait(1)
  expect player.press("").contains("speed 1x")
}

test "time slows down for a swarm, though an ant is still about" {
  var player = watching(with_stray_ant(with_wings(20, 4)))
  _ = player.press("++++")
  player.wait(1)
  expect player.app.colony.is_swarming and player.press("").contains("speed 1x")
}

test "time slows as each raid or swarm begins, and at no other time" {
  (colony, is_sudden) = each(
    (before_raid(1), true),
    (with_wings(20, 4), true),
    (eventful(:savanna, 1, wings: 24), true),
    (with_wings(19, 4), false),
  )
  var app = App { colony: if each(false, true) { with_stray_ant(colony) } else { colony } }
  for should_slow in [is_sudden, false] {
    app.speed = 4
    app.advance(16)
    expect (app.speed == 0) == should_slow
  }
}

test "the scent view shows how far a scent has spread" {
  var player = Player.new()
  expect not player.press("5").contains("·")
  expect player.press("a").count("·") > 40
}

const every_key = "hjklHJKLdbfavxDBFAVXi12345 +-.?S\r\x1b"

type Keys = List<u8> where it.size <= 25

test "keys never change anything but scent while time stands still, on any screen" (
  keys: Keys,
  size: u8,
) {
  set_time_limit(120s)
  var player = Player.new([(0, 0), (1, 1), (9, 7), (40, 12), (80, 24)][size % 5])
  player.app.lesson = :build
  for key in keys {
    typed = Char(every_key[key % every_key.size])
    if typed != '.' { _ = player.press("{typed}") }
  }

  var played = copy player.app.colony
  for spot in player.app.colony.marks.keys() { played.wipe(spot) }
  expect bytes.encode(played) == bytes.encode(Colony.new(:savanna, 1))
}

test "the line of keys and the help list the keys, and fit on a small screen" {
  var player = after_keys("S")
  keys = player.press("").lines()[23]
  for listed in [
    "d dig", "b build", "f forage", "a alarm", "v vent", "i inspect", "1-5 views", "+/- speed",
    "? help",
  ] {
    expect keys.contains(listed)
  }

  help = player.press("?")
  for listed in ["lay vent scent", "D B F A V X", "□ open vent", "■ shut vent", "Enter to go on"] {
    expect help.contains(listed)
  }

  expect help.lines()[0].contains("Red Savanna  Year 1  Soft rains, day 1  06:00")
}

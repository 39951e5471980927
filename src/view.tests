import bytes
import ./colony { before_raid, eventful, with_stray_ant, with_wings }
import ./testing/cells { cell }
import ./testing/player { Player, after_keys, watching }

test "the cursor moves by arrows or letters, and the screen says what's under it" {
  var player = Player.new()
  expect player.press("").contains("Air")
  expect player.press(each("h", "\x1b[D")).contains("Earth")
  expect player.press("kkk").contains("Loose mud")
}

test "the cursor stays in view at every edge of the map" {
  var player = Player.new(each((80, 24), (200, 70), (20, 12)))
  frame = player.frame_after(each("H", "J", "K", "L").repeat(12))
  expect ui.highlighted_text(frame).trim().char_count() == 1
}

test "time runs at the chosen speed, and stops in a pause" {
  var player = Player.new()
  expect player.press("").contains("06:00")
  player.wait(3)
  expect player.press("++").contains("speed 4x")
  player.wait(5)
  expect player.press(" ").contains("PAUSED")
  player.wait(5)
  expect player.app.colony.calendar.tick == 23 and player.press("").contains("07:00")
  expect player.press("+++++").contains("speed 16x")
    and player.press("-------").contains("speed 1x")
}

test "a number key shows its overlay, and hides it again" {
  var player = Player.new()
  expect player.press("").contains("Air: 28°C, 75% damp, 25% stale")
  expect player.press("2").contains(" heat  10° ")
  expect player.press("4").contains(" stale air  0% ")
  expect not player.press("4").contains(" stale air  0% ")
}

test "a small letter lays one scent, and a capital lays a trail" {
  var player = Player.new()
  expect player.press(" hd").contains("dig scent") and player.app.colony.marks.size == 1
  expect player.press("DH").contains("[dig trail") and player.app.colony.marks.size == 7
  _ = player.press("\x1b")
  _ = player.press("hh")
  expect player.app.colony.marks.size == 7
  _ = player.press("XLLX")
  expect player.app.colony.marks.is_empty()
}

test "a scent that can't go there says why" {
  expect Player.new().press("d").contains("Dig scent goes on earth or mud.")
  expect Player.new().press("hb").contains("needs an open space")
  expect Player.new().press("LlllJd").contains("disturb the queen")
}

test "a good scent that's laid in a pause isn't said to be out of reach" {
  expect not Player.new().press(each(".hd", ".b")).contains("Nobody can")
}

test "alarm scent fades in six hours" {
  var player = Player.new()
  _ = player.press("a+++")
  player.wait(14)
  expect player.app.colony.marks.size == 1
  player.wait(1)
  expect player.app.colony.marks.is_empty()
}

test "the inspector follows a termite, and gives the reason that it's acting on" {
  var player = Player.new()
  expect player.press(" hdi").contains("hasn't chosen anything yet")
  var seen = Set<Text>()
  for _ in 0..80 {
    screen = player.press(".")
    termite = player.app.inspected_termite() else panic("nobody dies this soon")
    expect player.app.cursor == termite.spot and screen.contains(termite.reason().text)
    if termite.reason() is :digging { expect screen.contains("Smells: dig:") }
    seen.add(termite.reason().name)
  }

  expect seen.has("digging") and seen.size > 1
}

test "i goes through every termite, and moving the cursor lets go" {
  var player = Player.new(), seen = Set<Int?>()
  for _ in 0..player.app.colony.termites.size {
    _ = player.press("i")
    seen.add(player.app.inspected)
  }

  expect seen.size == player.app.colony.termites.size
  expect not player.press("h").contains("Termite")
}

test "time slows down when ants appear" {
  var player = watching(before_raid(1))
  _ = player.press("++++")
  player.wait(1)
  expect player.press("").contains("speed 1x")
}

test "time slows down for a swarm, though an ant is still about" {
  var player = watching(with_stray_ant(with_wings(20, 4)))
  _ = player.press("++++")
  player.wait(1)
  expect player.app.colony.is_swarming and player.press("").contains("speed 1x")
}

test "time slows as each raid or swarm begins, and at no other time" {
  (colony, is_sudden) = each(
    (before_raid(1), true),
    (with_wings(20, 4), true),
    (eventful(:savanna, 1, wings: 24), true),
    (with_wings(19, 4), false),
  )
  var app = App { colony: if each(false, true) { with_stray_ant(colony) } else { colony } }
  for should_slow in [is_sudden, false] {
    app.speed = 4
    app.advance(16)
    expect (app.speed == 0) == should_slow
  }
}

test "the help stops time, and fits on a small screen" {
  var player = Player.new()
  screen = player.press("?")
  expect screen.contains("move the cursor") and screen.contains("Enter to go on")
  player.wait(5)
  expect player.app.colony.calendar.tick == 0 and not player.press("\r").contains("Enter to go on")
}

test "an ignored colony hears of the drought, and then falls" {
  var player = Player.new()
  expect player.next_card().contains("Drought, year 1")
  _ = player.press("\r")
  expect player.next_card().contains("The mound falls silent")
  expect player.press("\r").contains("The colony has fallen")
}

test "a swarm is celebrated once it's out of sight" {
  var player = watching(with_wings(20, 4))
  expect player.next_card().contains("20 winged termites have risen")
}

// Moves to each cell that the lesson suggests, presses this key there, and waits for the next
// lesson.
fn Player.follow_hints(edit self, key: Str) {
  lesson = @app.lesson else panic("the lessons ended early")
  for _ in 0..100 {
    if @app.lesson != lesson { return }

    // A chimney's hints move up as it grows.
    for spot in lesson.hints(@app.colony) {
      @app.cursor = spot
      _ = @press(key)
    }

    @app.advance(10)
    @app.check_lesson()
  }

  panic("the lesson on {lesson} didn't end")
}

test "doing as the lessons say gets through them all, with a healthy colony" {
  var player = after_keys("", seed: each(1, 2, 3, 4))
  expect player.press("").contains("1/8 Termites follow only scent")
  player.follow_hints("f")
  _ = player.press("i\x1b")
  player.wait(1)
  player.follow_hints("d")
  _ = player.press("4")
  player.wait(1)
  for key in ["d", "b", "d"] { player.follow_hints(key) }
  player.app.cursor = cell(0, 2)
  _ = player.press("a")
  player.follow_hints("a")
  expect player.app.lesson is none and player.app.colony.calendar.seasons_past == 0
  expect player.app.colony.workers() >= 21
    and player.app.colony.climate.at(land.queen_spot).stale < 30
}

test "the first season waits for the lessons, unless they're skipped" {
  var player = after_keys("", seed: 1)
  player.follow_hints("f")
  player.app.colony.lay(:forage, cell(27, -1))
  while player.app.colony.calendar.day < 6 { player.app.advance(16) }
  expect player.app.colony.calendar.seasons_past == 0
  _ = player.press("S")
  expect player.next_card().contains("Drought")
}

test "each lesson fits on a small screen" {
  var player = Player.new()
  player.app.lesson = each(lessons.Lesson.all)
  expect not player.press("").contains("…")
}

test "the scent view shows how far a scent has spread" {
  var player = Player.new()
  expect not player.press("5").contains("·")
  expect player.press("a").count("·") > 40
}

const every_key = "hjklHJKLdbfavxDBFAVXi12345 +-.?S\r\x1b"

type Keys = List<u8> where it.size <= 25

test "keys never change anything but scent while time stands still, on any screen" (
  keys: Keys,
  size: u8,
) {
  set_time_limit(120s)
  var player = Player.new([(0, 0), (1, 1), (9, 7), (40, 12), (80, 24)][size % 5])
  player.app.lesson = :build
  for key in keys {
    typed = Char(every_key[key % every_key.size])
    if typed != '.' { _ = player.press("{typed}") }
  }

  var played = copy player.app.colony
  for spot in player.app.colony.marks.keys() { played.wipe(spot) }
  expect bytes.encode(played) == bytes.encode(Colony.new(:savanna, 1))
}

import ./testing/cells { cell }
import ./testing/player { Player, after_keys }

// Moves to each cell that the lesson suggests, presses this key there, and waits for the next
// lesson.
fn Player.follow_hints(edit self, key: Str) {
  lesson = @app.lesson else panic("the lessons ended early")
  for _ in 0..100 {
    if @app.lesson != lesson { return }

    // A chimney's hints move up as it grows.
    for spot in lesson.hints(@app.colony) {
      @app.cursor = spot
      _ = @press(key)
    }

    @app.advance(10)
    @app.check_lesson()
  }

  panic("the lesson on {lesson} didn't end")
}

test "doing as the lessons say gets through them all, with a healthy colony" {
  var player = after_keys("", seed: each(1, 2, 3, 4))
  expect player.press("").contains("1/8 Termites follow only scent")
  player.follow_hints("f")
  _ = player.press("i\x1b")
  player.wait(1)
  player.follow_hints("d")
  _ = player.press("4")
  player.wait(1)
  for key in ["d", "b", "d"] { player.follow_hints(key) }
  player.app.cursor = cell(0, 2)
  _ = player.press("a")
  player.follow_hints("a")
  expect player.app.lesson is none and player.app.colony.calendar.seasons_past == 0
  expect player.app.colony.workers() >= 21
    and player.app.colony.climate.at(land.queen_spot).stale < 30
}

test "the first season waits for the lessons, unless they're skipped" {
  var player = after_keys("", seed: 1)
  player.follow_hints("f")
  player.app.colony.lay(:forage, cell(27, -1))
  while player.app.colony.calendar.day < 6 { player.app.advance(16) }
  expect player.app.colony.calendar.seasons_past == 0
  _ = player.press("S")
  expect player.next_card().contains("Drought")
}

test "each lesson fits on a small screen" {
  var player = Player.new()
  player.app.lesson = each(Lesson.all)
  expect not player.press("").contains("…")
}

test "the lesson on a second shaft is saved under the name that older saves have for it" {
  saved = bytes.encode(Lesson.second_shaft)
  expect bytes.may_have_name(saved, bytes.number_of_name("vent"))
  expect bytes.try_decode<Lesson>(saved) == :second_shaft
}

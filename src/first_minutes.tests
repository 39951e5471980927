// The first few minutes of play, as README.md gives them. Keep the two in step.
import ./grid { Spot, column, row }
import ./lessons { Lesson }
import ./testing/player { Player, after_keys }

const beats_in_ten_seconds = 66

// Lets time run until the lesson begins with these words, which has to be within so many beats.
fn Player.wait_for_lesson(edit self, words: Str, most_beats: Int) {
  for _ in 0..most_beats {
    if @guidance().starts_with(words) { return }
    @wait(1)
  }

  expect @guidance().starts_with(words)
}

fn Player.move_to(edit self, goal: Spot) {
  (across, down) = (column(goal) - column(@app.cursor), row(goal) - row(@app.cursor))
  _ = @press((if across < 0 { "\x1b[D" } else { "\x1b[C" }).repeat(across.abs()))
  _ = @press((if down < 0 { "\x1b[A" } else { "\x1b[B" }).repeat(down.abs()))
}

test "the README's first few minutes run as shown, whether I hurry or stop to read" {
  set_time_limit(240s)
  reading = each(0, 3 * beats_in_ten_seconds)
  var player = after_keys("", seed: 7)
  expect player.press("").lines()[0].contains("PAUSED")
  expect player.guidance().starts_with("1/8 Termites follow only scent.")

  expect player.cursor_line("HHHHlkkk").starts_with("Grass, 6 loads")
  expect Lesson.forage.hints(player.app.colony) == [player.app.cursor]
  expect player.cursor_line("f").ends_with("forage scent")

  expect player.press(" ").lines()[0].contains("speed 1x")
  player.wait_for_lesson("2/8 Green workers carry leaves home", beats_in_ten_seconds)
  player.wait(reading)

  expect player.press("i").lines().any(line => line.trim().starts_with("Smells:"))
  _ = player.press("\x1b")
  player.wait_for_lesson("3/8 The young need more floor near the queen.", 1)
  player.wait(reading)

  player.move_to(Lesson.dig.hints(player.app.colony).min() else panic("it has hints"))
  expect player.cursor_line("DLjH").starts_with("[dig trail, Esc ends]")
  expect Lesson.dig.hints(player.app.colony).is_empty()
  _ = player.press("\x1b")
  player.wait_for_lesson("4/8 Every load they dug is now on the mound.", 6 * beats_in_ten_seconds)

  expect player.press("4").lines()[2].starts_with(" stale air ")
  player.wait_for_lesson("5/8 Air needs a way in and a way out.", 1)
}

import ./colony { at_deaths_door, cold_night, set_time }
import ./testing/player { Player, after_keys }

test "the help stops time, and fits on a small screen" {
  var player = Player.new()
  screen = player.press("?")
  expect screen.contains("move the cursor") and screen.contains("Enter to go on")
  player.wait(5)
  expect player.app.colony.calendar.tick == 0 and not player.press("\r").contains("Enter to go on")
}

test "?, Esc and q each close the help, and leave the game paused on the screen" {
  var player = after_keys("S?")
  expect player.press("").contains("move the cursor")
  screen = player.press(each("?", "\x1b", "q"))
  expect not screen.contains("move the cursor") and not player.app.is_leaving
  expect screen.lines()[0].contains("06:00") and screen.lines()[0].contains("PAUSED")
}

test "an ignored colony hears of the drought, and then falls" {
  var player = Player.new()
  expect player.next_card().contains("Drought, year 1")
  _ = player.press("\r")
  expect player.next_card().contains("The mound falls silent")
  expect player.press("\r").contains("The colony has fallen")
}

test "the card says when the last worker is dead, and the one I was following is gone" {
  var player = after_keys("Si")
  player.app.colony = at_deaths_door(player.app.colony)
  expect player.app.inspected is not none
  expect player.press(".")
    .contains("The last worker is dead, and the scents fade from the tunnels.")
  expect player.cursor_line() == "That termite is gone."
}

test "the Cold nights card suggests vent scent, and doesn't suggest plugging a shaft" {
  var player = after_keys("S")
  set_time(edit player.app.colony, cold_night)
  player.app.card = :new_season
  screen = player.press("")
  expect screen.contains("Cold nights, year 1") and screen.contains("vent scent (v)")
  expect screen.contains("Enter to go on") and not screen.contains("plug")
}

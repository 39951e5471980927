import ./colony { cold_night, set_time }
import ./testing/player { Player, after_keys }

test "the help stops time, and fits on a small screen" {
  var player = Player.new()
  screen = player.press("?")
  expect screen.contains("move the cursor") and screen.contains("Enter to go on")
  player.wait(5)
  expect player.app.colony.calendar.tick == 0 and not player.press("\r").contains("Enter to go on")
}

test "an ignored colony hears of the drought, and then falls" {
  var player = Player.new()
  expect player.next_card().contains("Drought, year 1")
  _ = player.press("\r")
  expect player.next_card().contains("The mound falls silent")
  expect player.press("\r").contains("The colony has fallen")
}

test "the Cold nights card suggests vent scent, and doesn't suggest plugging a shaft" {
  var player = after_keys("S")
  set_time(edit player.app.colony, cold_night)
  player.app.card = :new_season
  screen = player.press("")
  expect screen.contains("Cold nights, year 1") and screen.contains("vent scent (v)")
  expect screen.contains("Enter to go on") and not screen.contains("plug")
}

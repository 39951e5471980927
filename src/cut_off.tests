// Workers who have no way back to the queen, and what the screen says of them.
import ./app { App }
import ./colony { cell }
import ./saves { Game }
import ./view { Player }

// A new colony in the savanna, from seed 7, after these keys.
fn after_keys(keys: Str, size: (Int, Int) = (80, 24)) -> Player {
  var player = Player.new(size)
  player.app = App.resume(Game.new(:savanna, 7))
  _ = player.press(keys)
  player
}

test "I'm warned when a plug has shut all the workers out, even in a lesson" {
  var player = after_keys(each("Sb", "b"), each((120, 50), (80, 24)))
  player.app.advance(60)
  expect player.app.colony.ground[cell(0, 2)] is :wall
  screen = player.press("")
  expect screen.contains(" 21 cut off") and not screen.contains("1/8")
  expect player.red_text().contains("21 workers are cut off")
    and player.red_text().contains("Dig (d) them a way back")
  expect player.press("i").contains(" 21 cut off")
}

test "the warning goes once the plug is dug out" {
  var player = after_keys("Sb")
  player.app.advance(60)
  expect player.press("d").contains("cut off")
  player.app.advance(240)
  expect player.app.colony.openings(player.app.colony.places()) == 1
  expect not player.press("").contains("cut off")
}

test "a few workers outside a plug are counted, and the advice is about the sealed nest" {
  var player = after_keys("SHHHfLLL")
  player.app.advance(120)
  _ = player.press("kkb")
  player.app.advance(120)
  screen = player.press("")
  expect screen.contains(" 5 cut off") and screen.contains("The nest is sealed.")
}

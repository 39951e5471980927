import ./testing/player { Player }

test "the inspector follows a termite, and gives the reason that it's acting on" {
  var player = Player.new()
  expect player.press(" hdi").contains("hasn't chosen anything yet")
  var seen = Set<Text>()
  for _ in 0..80 {
    screen = player.press(".")
    termite = player.app.inspected_termite() else panic("nobody dies this soon")
    expect player.app.cursor == termite.spot and screen.contains(termite.reason().text)
    if termite.reason() is :digging { expect screen.contains("Smells: dig:") }
    seen.add(termite.reason().name)
  }

  expect seen.has("digging") and seen.size > 1
}

test "i goes through every termite, and moving the cursor lets go" {
  var player = Player.new(), seen = Set<Int?>()
  for _ in 0..player.app.colony.termites.size {
    _ = player.press("i")
    seen.add(player.app.inspected)
  }

  expect seen.size == player.app.colony.termites.size
  expect not player.press("h").contains("Termite")
}

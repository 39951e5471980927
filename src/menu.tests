// The title screen. These run the real main, and read its screen between keys.
import tasks
import server/scenarios
import ./main
import ./testing/program { start_game }

test "k goes round from the first landscape to the last, and j comes back" with scenarios {
  scenarios.run(main.main, autostart: false, () => {
    game = start_game()
    expect game.shows("> Red Savanna")
    game.press("k")
    expect game.shows("> Reed Flats") and not game.shows("> Red Savanna")
    game.press("j")
    expect game.shows("> Red Savanna") and not game.shows("> Reed Flats")
  })
}

test "a second game with the same saves says so, and doesn't start" with scenarios {
  scenarios.run(main.main, autostart: false, () => {
    first = start_game()
    first.press(each("", "\r"))
    second = start_game()
    expect second.process.wait_for_exit(10s) == 1 and first.process.exit_code() is none
    expect second.shows("mound: another game is using the saves in saves")
  })
}

test "the title screen says in which year an ignored colony fell" with scenarios {
  set_time_limit(240s)
  scenarios.run(main.main, autostart: false, () => {
    game = start_game()
    for keys in ["\r", "S++++"] { game.press(keys) }
    while not game.shows("The queen is dead") {
      // Each season's card stops time, and each raid slows it.
      game.press(if game.shows("Enter to go on") { "\r" } else { "++++" })
      _ = tasks.sleep(3s)
    }

    for keys in ["\r", "q"] { game.press(keys) }
    expect game.shows("Red Savanna   fallen in year 1")
  })
}

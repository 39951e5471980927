// Leaving a game that can't be saved. These run the real main, and read its screen between keys.
import bytes
import io
import tasks
import server/scenarios { main_host, read_file_bytes }
import ./main
import ./saves { Game }
import ./testing/program { Running, start_game }

const title_line = "SCENTS OF THE TERMITE MOUND"
const card_title = "The colony isn't saved"

// How many moments old the saved colony is, on its first day.
fn saved_age() -> Int? {
  game = try bytes.try_decode<Game>(try read_file_bytes("saves/savanna.save"))
  game.colony.calendar.tick
}

// Saves a new colony, plays on for so many moments, renames the saves' folder and presses q.
fn failing_to_leave(moments: Size) -> Running {
  game = start_game()
  for keys in ["\r", "S", "q", "\r", ".".repeat(moments)] { game.press(keys) }
  io.rename("saves", "moved")
  game.press("q")
  game
}

test "if q can't save, I stay in the game, and can try again once I've mended the folder"
    with scenarios {
  set_time_limit(120s)
  scenarios.run(main.main, autostart: false, () => {
    game = failing_to_leave(240)
    expect game.process.exit_code() is none and game.shows(card_title)
    expect game.shows("no such file or folder")
    for _ in 0..3 { game.press("q") }
    expect game.process.exit_code() is none
      and game.shows("day 1  18:00")
      and game.shows("Not saved")
    io.rename("moved", "saves")
    game.press("q")
    expect game.shows(title_line)
    game.press("q")
    expect game.process.exit_code() == 0 and saved_age() == 240
    again = start_game()
    again.press("\r")
    expect again.shows("day 1  18:00")
  })
}

test "y gives up the unsaved play, even if it could be saved by then" with scenarios {
  is_mended_first = each(false, true)
  scenarios.run(main.main, autostart: false, () => {
    game = failing_to_leave(3)
    earlier = read_file_bytes("moved/savanna.save")
    expect game.process.exit_code() is none
    if is_mended_first { io.rename("moved", "saves") }
    game.press("y")
    expect game.process.exit_code() == 1
    expect game.shows(`mound: can't save: "saves/savanna.save": no such file or folder`)
    if not is_mended_first { io.rename("moved", "saves") }
    expect read_file_bytes("saves/savanna.save") == earlier and saved_age() == 0
  })
}

test "Ctrl-C and a signal try to save from the card, and end the program either way"
    with scenarios {
  (is_mended, is_signal) = (each(false, true), each(false, true))
  scenarios.run(main.main, autostart: false, () => {
    game = failing_to_leave(3)
    expect game.shows(card_title)
    if is_mended { io.rename("moved", "saves") }
    if is_signal { game.process.signal(:term) } else { game.press("\x03") }
    expect game.process.wait_for_exit(10s) is some(code) and code != 0
    expect game.shows("can't save") != is_mended
    if not is_mended { io.rename("moved", "saves") }
    expect saved_age() == if is_mended { 3 } else { 0 }
  })
}

table Step      | keys: Str {
  moment        | "."
  leave         | "q"
  enter         | "\r"
  escape        | "\x1b"
  yes           | "y"
  autosave      | ""
  break_or_mend | ""
}

type Steps = List<Step> where it.size <= 12

// What should be so, by the rules on saving in README.md and NOTES.md. Ages are in moments.
data Expected {
  age: Int = 0,
  saved_age: Int = 0,
  is_broken: Bool = true,
  has_failed: Bool = false,
  has_card: Bool = false,
}

fn Expected.try_saving(edit self) {
  @has_failed = @is_broken
  if not @is_broken { (@saved_age, @has_card) = (@age, false) }
}

// Either fills the disk or takes the saves' folder away, or undoes that.
fn set_broken(is_broken: Bool, by_filling: Bool) {
  if by_filling {
    main_host().edit_disk(disk => {
      disk.free_bytes = if is_broken { 0 } else { 1_000_000_000 }
    })
  } else if is_broken {
    io.rename("saves", "moved")
  } else {
    io.rename("moved", "saves")
  }
}

test "whatever I press and whenever the disk fails, only y on the card loses my play" (
  steps: Steps,
  by_filling: Bool,
) with scenarios {
  set_time_limit(240s)
  scenarios.run(main.main, autostart: false, () => {
    game = start_game()
    for keys in ["\r", "S", "q", "\r"] { game.press(keys) }
    set_broken(true, by_filling)
    var now = Expected {}
    for step in [Step.moment, Step.leave] + steps {
      game.press(step.keys)
      match step {
        :moment => if not now.has_card { now.age += 1 }
        :leave if not now.has_card => {
          now.try_saving()
          now.has_card = now.has_failed
          expect game.shows(title_line) != now.has_failed
          if not now.has_failed { game.press("\r") }
        }
        :leave | :enter | :escape => now.has_card = false
        :yes => if now.has_card {
          expect game.process.exit_code() == 1 and game.shows("can't save")
          break
        }
        :autosave => {
          _ = tasks.sleep(20s)
          now.try_saving()
        }
        :break_or_mend => {
          now.is_broken = not now.is_broken
          set_broken(now.is_broken, by_filling)
        }
      }

      expect game.process.exit_code() is none and game.shows("PAUSED")
      expect game.shows(card_title) == now.has_card and game.shows("Not saved") == now.has_failed
      if not now.is_broken { expect saved_age() == now.saved_age }
    }

    if now.is_broken { set_broken(false, by_filling) }
    expect saved_age() == now.saved_age
    if game.process.exit_code() is none {
      game.press("\x03")
      expect game.process.exit_code() == 130 and saved_age() == now.age
    }
  })
}

test "a failed save on q stops a running game, and it stays stopped" with scenarios {
  scenarios.run(main.main, autostart: false, () => {
    game = start_game()
    for keys in ["\r", "S"] { game.press(keys) }
    io.rename("saves", "moved")
    game.press("++++q")
    expect game.shows(card_title) and game.shows("Enter, Esc or q") and game.shows("y to give up")
    _ = tasks.sleep(5s)
    game.press("\r")
    _ = tasks.sleep(5s)
    expect game.shows("PAUSED") and game.shows("day 1  06:00") and not game.shows(card_title)
  })
}

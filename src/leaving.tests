// Leaving a game that can't be saved. These run the real main, and read its screen between keys.
import bytes
import io
import tasks
import extra/tui
import server/scenarios { HostProcess, main_host, read_file_bytes, start_command }
import ./main
import ./saves { Game }

type Running { process: HostProcess }

fn start_game() -> Running {
  game = Running { process: start_command("--saves saves --seed 7", has_terminal: true) }
  game.press("")
  game
}

fn Running.press(self, keys: Str) {
  @process.type_text(keys)
  _ = tasks.sleep(100ms)
}

fn Running.shows(self, text: Str) -> Bool {
  var pane = tui.Pane.new(80, 24, 0)
  _ = pane.push(@process.terminal_output().bytes)
  pane.frame(0).text().contains(text)
}

const title_line = "SCENTS OF THE TERMITE MOUND"
const card_title = "The colony isn't saved"

// How many moments old the saved colony is, on its first day.
fn saved_age() -> Int? {
  game = try bytes.try_decode<Game>(try read_file_bytes("saves/savanna.save"))
  game.colony.calendar.tick
}

// Saves a new colony, plays on for so many moments, renames the saves' folder and presses q.
fn failing_to_leave(moments: Size) -> Running {
  game = start_game()
  for keys in ["\r", "S", "q", "\r", ".".repeat(moments)] { game.press(keys) }
  io.rename("saves", "moved")
  game.press("q")
  game
}

test "if q can't save, I stay in the game, and can try again once I've mended the folder"
    with scenarios {
  set_time_limit(120s)
  scenarios.run(main.main, autostart: false, () => {
    game = failing_to_leave(240)
    expect game.process.exit_code() is none and game.shows(card_title)
    expect game.shows("no such file or folder")
    for _ in 0..3 { game.press("q") }
    expect game.process.exit_code() is none
      and game.shows("day 1  18:00")
      and game.shows("Not saved")
    io.rename("moved", "saves")
    game.press("q")
    expect game.shows(title_line)
    game.press("q")
    expect game.process.exit_code() == 0 and saved_age() == 240
    again = start_game()
    again.press("\r")
    expect again.shows("day 1  18:00")
  })
}

test "y gives up the unsaved play, even if it could be saved by then" with scenarios {
  is_mended_first = each(false, true)
  scenarios.run(main.main, autostart: false, () => {
    game = failing_to_leave(3)
    earlier = read_file_bytes("moved/savanna.save")
    expect game.process.exit_code() is none
    if is_mended_first { io.rename("moved", "saves") }
    game.press("y")
    expect game.process.exit_code() == 1
    expect game.shows(`mound: can't save: "saves/savanna.save": no such file or folder`)
    if not is_mended_first { io.rename("moved", "saves") }
    expect read_file_bytes("saves/savanna.save") == earlier and saved_age() == 0
  })
}

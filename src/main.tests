// These tests run the real main on a fake terminal. Time is simulated, so waiting takes no time.
import sockets { FakeSignals }
import system { FakeDisk, FakeEnv, FakeLog, FakeStdin, FakeStdout }
import tasks
import unix { FakeTerminal }
import extra/tui

with Env = FakeEnv { vars: Map(), arguments: ["--saves", "saves", "--seed", "1"] },
  Fs, Disk, FileInfo, FileControl = FakeDisk.new(),
  Log = FakeLog.new(),
  Signals = FakeSignals.new(),
  Stdin = FakeStdin { input: [], stays_open: true },
  Stdout, Console = FakeStdout.new(),
  Terminal = FakeTerminal.new()

// Types each of these a second after the last, and returns the exit code.
fn sit(keys: [Str]) -> u8 {
  // If a key were lost, the program would rightly keep running.
  run_as_written()
  for at, typed in keys { Stdin.after(1s * (at + 1), typed) }
  main()
}

fn saved_marks(place: Land = :savanna) -> Int? {
  saves.load("saves", place).map(game => game.colony.marks.size)
}

test "q saves and goes back to the title, and q there puts the terminal back" {
  expect sit(["\r", "hd", "q", "q"]) == 0 and Terminal.mode is :normal
  expect Stdout.out.contains("Savanna") and saved_marks() == 1 and saved_marks(:ridge) is none
}

test "each landscape carries on from its own save" {
  expect sit(["\r", "hd", "q", "j\r", "q", "q"]) == 0
  expect sit(["\r", "hhd", "q", "q"]) == 0
  expect saved_marks() == 2 and saved_marks(:ridge) == 0
}

test "a new colony replaces a saved one only after a y" {
  expect sit(["\r", "hd", "q", "n\r", "\x1b", "q"]) == 0 and saved_marks() == 1
  expect sit(["ny", "q", "q"]) == 0 and saved_marks() == 0
}

test "Ctrl-C saves, but isn't a success" {
  expect sit(["\r", "hd", "\x03"]) == 130 and saved_marks() == 1
}

test "the game is saved and the terminal is put back after SIGTERM" {
  Signals.after(3s, :term)
  _ = sit(["\r", "hd"])
  expect Terminal.mode is :normal and Signals.exit_signal == :term and saved_marks() == 1
}

test "a damaged save is reported and left alone" {
  expect sit(["\r", "q", "q"]) == 0
  whole = copy Fs.files["saves/savanna.save"]
  damaged = copy whole[..each(0, 10, whole.size - 1)]
  Fs.files["saves/savanna.save"] = damaged
  expect sit(["\r", "q", "q"]) == 1 and Fs.files["saves/savanna.save"] == damaged
  expect Log.lines.any(line => line.contains("savanna.save in saves is damaged"))
}

test "a save that's from another landscape, or is a folder, stops the game and changes no file" {
  expect sit(["\r", "q", "q"]) == 0
  if each(true, false) {
    Fs.files["saves/ridge.save"] = copy Fs.files["saves/savanna.save"]
  } else {
    io.make_folders("saves/ridge.save")
  }

  before = copy Fs.files
  expect sit(["\r", "hd", "q", "q"]) == 1 and Fs.files == before
}

test "two sittings leave the same save as one with the same keys" {
  // The first lesson is skipped or not, a cell is marked, and then time passes a moment at a time.
  first_keys = each("hd", "Shd")
  moments = List.filled(15, ".")
  expect sit(["\r", first_keys] + moments + moments + ["q", "q"]) == 0
  in_one = Fs.files.swap_remove("saves/savanna.save")
  expect sit(["\r", first_keys] + moments + ["q", "q"]) == 0
  expect sit(["\r"] + moments + ["q", "q"]) == 0
  expect Fs.files.get("saves/savanna.save") == in_one
  game = saves.load("saves", :savanna) else panic("it wasn't saved")
  expect game.colony.calendar.tick == 30 and (game.lesson is none) == (first_keys == "Shd")
}

test "a full disk is reported, during the game and at its end" {
  run_as_written()
  Fs.free_bytes = 0
  Stdin.after(1s, "\r")
  Stdin.after(30s, "q")
  Stdin.after(31s, "y")
  expect main() == 1 and Stdout.out.contains("saved:")
  expect Log.lines.any(line => line.contains("can't save"))
}

// What a terminal would show after all that's been written so far.
fn screen() -> Text {
  var pane = tui.Pane.new(80, 24, 0)
  _ = pane.push(Stdout.out)
  pane.frame(0).text()
}

// Starts a colony on a full disk, runs `watch` beside it, and then presses Ctrl-C.
fn on_a_full_disk(watch: fn()) {
  run_as_written()
  Fs.free_bytes = 0
  Stdin.after(1s, "\r")
  Stdin.after(50s, "\x03")
  _ = tasks.all(watch, () => main())
}

test "a failed save is shown while I'm following a termite" {
  Stdin.after(2s, "i")
  on_a_full_disk(() => {
    _ = tasks.sleep(25s)
    expect screen().contains("Termite") and screen().contains("Not saved")
  })
}

test "the screen says that a save has failed until one succeeds, whatever keys are pressed" {
  Stdin.after(each(2s, 23s), each("", "i", "h", "d", "Dhh", "x", "4", "?", "i\x1b"))
  on_a_full_disk(() => {
    _ = tasks.sleep(25s)
    expect screen().contains("Not saved")
    Fs.free_bytes = 1_000_000
    _ = tasks.sleep(20s)
    expect saved_marks() is not none and not screen().contains("Not saved")
  })
}

test "the program says so if there's no terminal" {
  Terminal.attached = false
  expect main() == 1 and Log.lines.any(line => line.contains("can't use the terminal"))
}

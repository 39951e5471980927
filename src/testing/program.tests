// The real main on a simulated machine, for a test that's inside `scenarios.run`.
import tasks
import extra/tui
import server/scenarios { HostProcess, start_command }

pub data Running { process: HostProcess }

pub fn start_game() -> Running {
  game = Running { process: start_command("--saves saves --seed 7", has_terminal: true) }
  game.press("")
  game
}

pub fn Running.press(self, keys: Str) {
  @process.type_text(keys)
  _ = tasks.sleep(100ms)
}

pub fn Running.shows(self, text: Str) -> Bool {
  var pane = tui.Pane.new(80, 24, 0)
  _ = pane.push(@process.terminal_output().bytes)
  pane.frame(0).text().contains(text)
}

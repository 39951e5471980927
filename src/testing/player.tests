// A player at the game's screen. A Session runs the view with no terminal.
import extra/term_ui as ui
import extra/tui
import /src/app { App }
import /src/colony { Colony }
import /src/grid { Spot }
import /src/saves { Game }
import /src/view
import ./saving { reloaded }

pub data Player { app: App, session: ui.Session }

pub fn Player.new(size: (Int, Int) = (80, 24)) -> Player {
  Player { app: App { colony: Colony.new(:savanna, 1) }, session: ui.Session.new(size) }
}

// A new game in the savanna, after these keys.
pub fn after_keys(keys: Str, seed: Int = 7, size: (Int, Int) = (80, 24)) -> Player {
  var player = Player.new(size)
  player.app = App.resume(Game.new(:savanna, seed))
  _ = player.press(keys)
  player
}

// A player who is looking at this colony, with no lesson and no pause.
pub fn watching(colony: Colony) -> Player {
  var player = Player.new()
  player.app.colony = colony
  player
}

// Returns the frame after these keys are typed.
pub fn Player.frame_after(edit self, keys: Str) -> tui.Frame {
  @session.send_keys(keys, uses_alt: false)
  @session.render((edit provider) => with ui.View = edit provider { view.show(edit @app) })
}

// Returns the text of that frame.
pub fn Player.press(edit self, keys: Str) -> Text { @frame_after(keys).text() }

// Lets the screen's clock run, which moves the game on unless it's paused.
pub fn Player.wait(edit self, beats: Int) {
  for _ in 0..beats {
    @session.advance(view.beat)
    _ = @frame_after("")
  }
}

// Runs the game as fast as it goes until a card is shown, and returns the screen.
pub fn Player.next_card(edit self) -> Text {
  while @app.card is none { @app.advance(16) }
  @press("")
}

// Saves the game and reads it back, as leaving and returning does.
pub fn Player.save_and_load(edit self) { @app = App.resume(reloaded(@app.game())) }

// All that's written in red below the map.
pub fn Player.red_text(edit self) -> Text {
  rows = @frame_after("").runs()
  rows.last_items(3)
    .flat_map(runs => runs.filter(run => run.style.color == :red))
    .map(run => run.text)
    .join(" ")
}

// The line that says what's under the cursor, on a screen of 24 rows, after these keys.
pub fn Player.cursor_line(edit self, keys: Str = "") -> Text { @press(keys).lines()[20].trim() }

// The lesson or the advice, which is wrapped over the two lines below that.
pub fn Player.guidance(edit self) -> Text {
  @press("").lines()[21..23].map(line => line.trim()).join(" ").trim()
}

// The cursor's line, with the cursor on this cell.
pub fn line_at(colony: Colony, spot: Spot, keys: Str = "") -> Text {
  var player = watching(colony)
  player.app.cursor = spot
  player.cursor_line(keys)
}

// What the screen shows, and what each key does.
import extra/term_ui as ui
import extra/tui
import ./app { App }
import ./grid { Side }
import ./picture

// Shift with a direction moves the cursor this far.
const leap = 6

pub fn show(edit app: App) {
  ui.label(" {app.colony.land.title}")
  ui.with_size((columns, rows) => {
    corner = app.scroll(columns, rows)
    ui.canvas((edit frame) => picture.draw(edit frame, app.colony, corner, app.cursor))
  })

  ui.label(" {app.colony.ground[app.cursor].title}")
  handle_cursor_keys(edit app)
  if ui.is_pressed(:char('q')) { ui.quit() }
}

fn handle_cursor_keys(edit app: App) {
  for side in Side.all {
    (arrow, letter, capital) = keys_for(side)
    if ui.is_pressed(arrow) or ui.is_pressed(:char(letter)) { app.move_cursor(side, 1) }
    if ui.is_pressed(arrow, mods: :shift) or ui.is_pressed(:char(capital)) {
      app.move_cursor(side, leap)
    }
  }
}

table keys_for(side: Side) -> (tui.Key, Char, Char) {
  :left  => (:left, 'h', 'H')
  :down  => (:down, 'j', 'J')
  :up    => (:up, 'k', 'K')
  :right => (:right, 'l', 'L')
}

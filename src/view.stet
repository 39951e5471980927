// What the screen shows, and what each key does.
import extra/term_ui as ui
import extra/tui
import ./advice
import ./app { App }
import ./cards
import ./colony { Colony, swarm_size }
import ./comfort
import ./grid { Side }
import ./inspector
import ./land
import ./lessons
import ./look
import ./marks { Mark }
import ./overlay { Overlay }
import ./picture

// Shift with a direction moves the cursor this far.
const leap = 6

// Time moves on once in each beat.
pub const beat = 150ms

// The columns between the margins of the smallest screen.
const narrowest_line = 78

const key_line = " d dig b build f forage a alarm v vent  i inspect  1-5 views  +/- speed  ? help"

pub fn show(edit app: App) {
  show_top_line(app)
  show_census(app.colony)
  ui.with_size((columns, rows) => {
    corner = app.scroll(columns, rows)
    ui.canvas((edit frame) => picture.draw(edit frame, app, corner))
  })

  if app.inspected_termite() is some(termite) {
    inspector.show(termite)
  } else {
    show_cursor_line(app)
    show_guidance(app)
  }

  if app.save_failure is some(failure) {
    ui.label(" Not saved: {failure}", style: tui.Style { color: :red, bold: true })
  } else {
    ui.label(key_line, style: tui.Style { dim: true })
  }

  if app.card is some(card) {
    match cards.show(card, app.colony) {
      some(:go_on) => app.card = none
      some(:give_up) => ui.quit()
      none => {}
    }
  } else {
    handle_keys(edit app)
  }
}

fn handle_keys(edit app: App) {
  handle_scent_keys(edit app)
  for shown in Overlay.all {
    if ui.is_pressed(:char(shown.key)) {
      app.overlay = if app.overlay == shown { :plain } else { shown }
    }
  }

  handle_cursor_keys(edit app)
  handle_time(edit app)
  if ui.is_pressed(:char('?')) { app.card = :help }
  if ui.is_pressed(:char('S')) { app.lesson = none }
  if ui.is_pressed(:char('q')) { app.is_leaving = true }
  if app.lesson is not none and ui.every("lesson", beat) { app.check_lesson() }
}

// Nothing covers the top line, and it has room to spare, so the cut-off workers are counted there.
fn show_top_line(app: App) {
  speed = if app.is_paused { "PAUSED" } else { "speed {app.ticks_per_beat()}x" }
  cut_off = app.colony.cut_off()
  count = if cut_off > 0 { " {cut_off} cut off " } else { "" }
  date = describe_date(app.colony)
  is_crowded = cut_off > 0 and "{date}{count}{speed}".char_count() > narrowest_line
  ui.row(padding: (1, 0), style: tui.Style { bold: true }, () => {
    ui.label(if is_crowded { date.replace("  ", " ") } else { date })
    ui.spacer()
    ui.label(count, style: tui.Style { color: :red })
    ui.label(speed, style: tui.Style { color: :yellow })
  })
}

fn describe_date(colony: Colony) -> Text {
  (calendar, now) = (colony.calendar, colony.weather())
  "{colony.land.title}  Year {calendar.year()}  {calendar.season().title}, "
    + "day {calendar.day + 1}  {calendar.hour().zero_pad(2)}:00  "
    + "{now.celsius.to_fixed(0)}°C{if now.is_raining { " rain" } else { "" }}"
}

fn show_census(colony: Colony) {
  reading = colony.climate.at(land.queen_spot)
  ui.row(gap: 2, padding: (1, 0), () => {
    ui.label(
      "Workers {colony.workers()}  Young {colony.young.size}  Winged {colony.winged()}/{swarm_size}"
    )
    ui.label(
      "Meals {colony.meals()}",
      style: gauge_style(colony.meals() * 200 / max(colony.termites.size, 1)),
    )
    ui.label("Queen {colony.queen.health / 10}%", style: gauge_style(colony.queen.health / 10))
    ui.label(
      "{reading.celsius}°C {reading.stale}% stale",
      style: gauge_style(comfort.of_young(reading).percent),
    )
  })
}

fn gauge_style(percent: Int) -> tui.Style {
  tui.Style { color: if percent >= 80 { :green } else if percent >= 35 { :yellow } else { :red } }
}

fn show_cursor_line(app: App) {
  ui.row(gap: 1, padding: (1, 0), () => {
    if app.trail is some(tool) {
      name = if tool is :lay(mark) { mark.name } else { "wipe" }
      ui.label("[{name} trail, Esc ends]", style: tui.Style { color: :yellow, bold: true })
    }

    ui.label(describe_cursor(app), width: :fill)
  })
}

fn describe_cursor(app: App) -> Text {
  if not app.notice.is_empty() { return app.notice }

  // Beside a trail's name, or with the widest figures, there's no room for a vent's air as well.
  line = look.describe(app.colony, app.cursor)
  is_crowded = app.trail is not none or line.char_count() > narrowest_line
  if is_crowded and look.describe_vent(app.colony, app.cursor) is some(vent) { vent } else { line }
}

fn show_guidance(app: App) {
  ui.column(height: :fixed(2), padding: (1, 0), () => {
    if advice.emergency(app.colony) is some(text) {
      ui.text(text, style: tui.Style { color: :red, bold: true })
    } else if app.lesson is some(lesson) {
      ui.text(
        "{Int(lesson) + 1}/{lessons.Lesson.all.size} {lessons.text(lesson)}",
        style: tui.Style { color: :yellow },
      )
    } else {
      ui.text(advice.advise(app.colony), style: tui.Style { color: :cyan })
    }
  })
}

fn handle_scent_keys(edit app: App) {
  for mark in Mark.all {
    if ui.is_pressed(:char(mark.key)) { app.dab(:lay(mark)) }
    if ui.is_pressed(:char(mark.trail_key)) { app.toggle_trail(:lay(mark)) }
  }

  if ui.is_pressed(:char('x')) { app.dab(:wipe) }
  if ui.is_pressed(:char('X')) { app.toggle_trail(:wipe) }
  if ui.is_pressed(:char('i')) { app.inspect() }
  if ui.is_pressed(:escape) { (app.trail, app.inspected) = (none, none) }
}

fn handle_time(edit app: App) {
  if ui.is_pressed(:char(' ')) { app.is_paused = not app.is_paused }
  if ui.is_pressed(:char('+')) or ui.is_pressed(:char('=')) { app.change_speed(1) }
  if ui.is_pressed(:char('-')) { app.change_speed(-1) }
  if not app.is_paused and ui.every("beat", beat) { app.advance(app.ticks_per_beat()) }
  if ui.is_pressed(:char('.')) {
    app.is_paused = true
    app.advance(1)
  }
}

fn handle_cursor_keys(edit app: App) {
  for side in Side.all {
    (arrow, letter, capital) = keys_for(side)
    if ui.is_pressed(arrow) or ui.is_pressed(:char(letter)) { app.move_cursor(side, 1) }
    if ui.is_pressed(arrow, mods: :shift) or ui.is_pressed(:char(capital)) {
      app.move_cursor(side, leap)
    }
  }
}

table keys_for(side: Side) -> (tui.Key, Char, Char) {
  :left  => (:left, 'h', 'H')
  :down  => (:down, 'j', 'J')
  :up    => (:up, 'k', 'K')
  :right => (:right, 'l', 'L')
}

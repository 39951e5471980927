// The title screen, where the player picks a landscape.
import extra/term_ui as ui
import extra/tui
import ./colony { Colony }
import ./land { Land }
import ./paint

pub data Menu {
  // For each landscape, a line about the colony that's saved there, if there is one.
  saved: List<Text?>,
  selected: Size = 0,
  is_confirming: Bool = false,
  choice: Choice? = none,
}

pub data Choice { land: Land, is_new: Bool }

const banner = [
  "           ▄█▄             ",
  "      ▄▄  ▐█ █▌            ",
  "     ▐██▌▄██ ██▄ ▄█▄       ",
  "   ▄▄███ ███ ███▄█ █▄▄     ",
  "ж▄██████▄ ▀▀ ▀▀▀▀ ▄████▄ж ж",
]

table description(place: Land) -> Str {
  :savanna    => "Soft earth and steady wind. Its first season teaches the scents."
  :ridge      => "Rocky and dry, with thin grass and a wind that chills."
  :floodplain => "Lush and damp, but the air is still and the ants are many."
}

pub fn summary(colony: Colony) -> Text {
  if colony.has_fallen() { return "fallen in year {colony.calendar.year()}" }
  swarmed = if colony.has_swarmed() { ", has swarmed" } else { "" }
  "year {colony.calendar.year()}, {colony.calendar.season().title}, {colony.workers()} workers{swarmed}"
}

pub fn show(edit menu: Menu) {
  mud = tui.Style { color: paint.color(0xD08A50) }
  ui.spacer()
  for line in banner { ui.label(line, style: mud, align: :center) }
  ui.label("SCENTS OF THE TERMITE MOUND", style: tui.Style { ..mud, bold: true }, align: :center)
  ui.label("Termites take no orders. Raise a winged swarm by scent alone.", align: :center)
  ui.row(padding: (0, 1), () => {
    ui.spacer()
    ui.column(width: :fixed(70), () => show_lands(menu))
    ui.spacer()
  })

  ui.label(
    "↑↓ choose   Enter play   n new colony   q quit",
    style: tui.Style { dim: true },
    align: :center,
  )
  ui.spacer()
  if menu.is_confirming { confirm(edit menu) } else { handle_keys(edit menu) }
}

fn show_lands(menu: Menu) {
  for at, place in Land.all {
    is_selected = at == menu.selected
    line = "{if is_selected { ">" } else { " " }} {place.title.pad_end(13)} {menu.saved[at] else "no colony yet"}"
    ui.label(line, style: tui.Style { bold: true, reverse: is_selected })
    ui.label("    {description(place)}", style: tui.Style { dim: true })
  }
}

fn handle_keys(edit menu: Menu) {
  count = Land.all.size
  if ui.is_pressed(:down) or ui.is_pressed(:char('j')) {
    menu.selected = (menu.selected + 1) % count
  }

  if ui.is_pressed(:up) or ui.is_pressed(:char('k')) {
    menu.selected = (menu.selected + count - 1) % count
  }

  has_colony = menu.saved[menu.selected] is not none
  if ui.is_pressed(:enter) { choose(edit menu, is_new: not has_colony) }
  if ui.is_pressed(:char('n')) {
    if has_colony { menu.is_confirming = true } else { choose(edit menu, is_new: true) }
  }

  if ui.is_pressed(:char('q')) { ui.quit() }
}

fn confirm(edit menu: Menu) {
  ui.dialog("confirm", "Start again?", () => {
    ui.text("The colony that's saved here will be lost. Press y to replace it, or Esc to keep it.")
    if ui.is_pressed(:char('y')) { choose(edit menu, is_new: true) }
    if ui.is_pressed(:escape) { menu.is_confirming = false }
  })
}

fn choose(edit menu: Menu, is_new: Bool) {
  menu.choice = Choice { land: Land.all[menu.selected], is_new }
  ui.quit()
}

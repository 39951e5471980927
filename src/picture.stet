// Draws the cutaway of soil and sky.
import extra/tui
import ./app { App }
import ./colony { Colony }
import ./figures
import ./grid { Spot, cell_count, column, height, row, spot_at, width }
import ./ground
import ./land { Land, ground_y }
import ./marks { Mark }
import ./overlay { Overlay, mark_color }
import ./paint { Rgb, Tile, blend, darker, speckle }
import ./plants
import ./sky
import ./water

const tunnel_color = 0x1A110C

table earth_color(place: Land) -> Rgb {
  :savanna    => 0x8A4B2C
  :ridge      => 0x86704A
  :floodplain => 0x5E4C36
}

// `corner` is the map's column and row at the top left of the frame.
pub fn draw(edit frame: tui.Frame, app: App, corner: (Int, Int)) {
  var tiles = map_tiles(app.colony, app.overlay)
  if app.lesson is some(lesson) {
    for spot in lesson.hints(app.colony) {
      tiles[spot] = Tile {
        glyph: "◇",
        ink: 0xFFFFFF,
        paper: darker(tiles[spot].paper, 0.3),
        is_bold: true,
      }
    }
  }

  for screen_y in 0..frame.rows {
    for screen_x in 0..frame.columns {
      (x, y) = (corner.0 + screen_x, corner.1 + screen_y)
      is_on_map = 0 <= x < width and 0 <= y < height
      tile = if is_on_map { tiles[spot_at(x, y)] } else { distant_tile(app.colony, x, y) }
      frame.put(screen_x, screen_y, tile.glyph, tile.style())
    }
  }

  draw_cursor(
    edit frame,
    tiles[app.cursor],
    column(app.cursor) - corner.0,
    row(app.cursor) - corner.1,
  )
  draw_legend(edit frame, app.overlay)
}

fn draw_legend(edit frame: tui.Frame, shown: Overlay) {
  if shown is :plain { return }
  frame.put(0, 0, " {shown.title} ", tui.Style { bold: true })
  for (label, color) in shown.legend() { frame.append(" {label} ", Tile { paper: color }.style()) }
}

fn map_tiles(colony: Colony, shown: Overlay) -> List<Tile> {
  places = colony.places()
  arrows = overlay.draughts(colony.climate.links(places, colony.weather()))
  var tiles = List.filled_by(cell_count, spot => {
    shown.tint(
      terrain_tile(colony, places, spot),
      places[spot],
      colony.climate.at(spot),
      arrows[spot],
    )
  })

  if shown is :plain { add_trees(edit tiles, colony, places) }
  if shown is :scents {
    smells = colony.smells_now()
    for spot in 0..cell_count {
      tiles[spot] = overlay.tint_by_scent(tiles[spot], smells[spot])
    }
  }

  for spot, laid in colony.marks {
    ink = mark_color(laid.mark)
    tiles[spot] = Tile {
      glyph: mark_glyph(laid.mark, colony.ground[spot]),
      ink,
      paper: blend(tiles[spot].paper, darker(ink, 0.55), 0.75),
    }
  }

  figures.add(edit tiles, colony, places)
  tiles
}

fn mark_glyph(mark: Mark, under: ground.Material) -> Text {
  if mark is not :vent { return "{mark.key}" }
  if under is :wall { "■" } else { "□" }
}

// The trunk is at the middle of the bottom row.
const acacia = [
  "   ▄▄███▄▄▄  ",
  "▄███████████▄",
  "   ╰─╮│╭─╯   ",
  "     ╰┼╯     ",
  "      │      ",
  "      │      ",
]

// Trees are only scenery, which stands behind everything else.
fn add_trees(edit tiles: List<Tile>, colony: Colony, places: ground.Places) {
  shadow = 0.6 * (1.0 - sky.daylight(colony.calendar))
  leaves = if colony.calendar.season() is :drought { 0x8C8A42 } else { 0x3F7A3A }
  for trunk in plants.trees {
    foot = ground.landing(colony.ground, trunk)
    for y, line in acacia {
      for x, glyph in line.char_list() {
        spot = grid.shifted(foot, x - 6, y + 1 - acacia.size) else continue
        if glyph == ' ' or not places[spot].is_outdoors { continue }
        ink = darker(if y < 2 { leaves } else { 0x5A3E28 }, shadow)
        tiles[spot] = Tile { glyph: "{glyph}", ink, paper: tiles[spot].paper }
      }
    }
  }
}

fn draw_cursor(edit frame: tui.Frame, under: Tile, x: Int, y: Int) {
  glyph = if under.glyph is " " | "░" | "▒" | "▓" { "+" } else { under.glyph[..] }
  style = Tile { ink: 0xFFFFFF, paper: 0x000000, is_bold: true }.style()
  frame.put(x, y, glyph, tui.Style { ..style, reverse: true })
}

fn terrain_tile(colony: Colony, places: ground.Places, spot: Spot) -> Tile {
  (x, y) = (column(spot), row(spot))
  soil = earth_color(colony.land)
  match colony.ground[spot] {
    :air if places[spot].is_outdoors => sky_tile(colony, x, y)
    :air if colony.water[spot] > 0 => puddle_tile(colony.water[spot])
    :air => Tile { paper: tunnel_color }
    :earth => textured("░", darker(soil, F64((y - ground_y) / 3) * 0.055), x, y)
    :heap => textured("▒", blend(soil, 0xD9A066, 0.45), x, y)
    :wall => textured("▓", blend(soil, 0xF0C890, 0.7), x, y)
    :rock => textured("#", 0x55565C, x, y)
  }
}

fn puddle_tile(depth: water.Depth) -> Tile {
  if depth == water.full { return Tile { glyph: "≈", ink: 0x6FA8E8, paper: 0x2A5FB0 } }
  Tile { glyph: ["▁", "▂", "▃", "▄", "▅", "▆", "▇"][depth - 1], ink: 0x2A5FB0, paper: tunnel_color }
}

fn textured(glyph: Str, base: Rgb, x: Int, y: Int) -> Tile {
  paper = darker(base, F64(speckle(x, y) % 3) * 0.035)
  Tile { glyph, ink: darker(paper, 0.16), paper }
}

fn sky_tile(colony: Colony, x: Int, y: Int) -> Tile {
  sky.tile(colony.calendar, colony.weather(), x, y)
}

// A terminal that's larger than the map shows more sky and soil around it, in shadow.
fn distant_tile(colony: Colony, x: Int, y: Int) -> Tile {
  if y < 0 { return sky_tile(colony, x, y) }
  nearest = spot_at(x.clamp(0, width - 1), min(y, height - 1))
  if colony.ground[nearest] is :air and y <= ground_y + 6 { return sky_tile(colony, x, y) }
  textured("░", darker(earth_color(colony.land), 0.6), x, y)
}

// Draws the living things over the map.
import ./colony { Colony, Garden }
import ./grid { Spot }
import ./ground { Places }
import ./land
import ./mind { Load }
import ./paint { Rgb, Tile, darker }
import ./plants { Plant }
import ./weather { Season }

const young_color = 0xCFEFFF
const wing_color = 0xFFE45A

type Figure { spot: Spot, glyph: Str, color: Rgb }

pub fn add(edit tiles: List<Tile>, colony: Colony, places: Places) {
  for figure in fixtures(colony) + termites(colony) {
    tiles[figure.spot] = figure.on(tiles[figure.spot].paper, places[figure.spot].is_outdoors)
  }

  for ant in colony.ants {
    ink = if ant.has_prey { young_color } else { 0x200000 }
    tiles[ant.spot] = Tile { glyph: "X", ink, paper: 0xE02818, is_bold: true }
  }
}

// To stand out, a figure is drawn darker against a bright sky, and has a shadow in an overlay.
fn Figure.on(self, paper: Rgb, is_outdoors: Bool) -> Tile {
  if not is_outdoors {
    return Tile { glyph: @glyph, ink: @color, paper: darker(paper, 0.55), is_bold: true }
  }

  ink = if paint.is_bright(paper) { darker(@color, 0.62) } else { @color }
  Tile { glyph: @glyph, ink, paper, is_bold: true }
}

fn fixtures(colony: Colony) -> List<Figure> {
  var figures = List<Figure>()
  for spot in colony.pellets {
    if colony.ground[spot] is :air and not colony.is_vent(spot) {
      figures.push(Figure { spot, glyph: ",", color: load_color(:mud) })
    }
  }

  for spot, plant in colony.plants {
    (glyph, color) = plant_figure(plant, colony.calendar.season())
    figures.push(Figure { spot, glyph, color })
  }

  for spot, garden in colony.gardens {
    glyph: Str = if garden.meals > 0 { "♣" } else { "∴" }
    figures.push(Figure { spot, glyph, color: garden_color(garden) })
  }

  for spot, young in colony.young {
    color = if young.neglect > 100 { 0xE07070 } else { young_color }
    figures.push(Figure { spot, glyph: if young.is_egg() { "o" } else { "c" }, color })
  }

  figures
}

fn termites(colony: Colony) -> List<Figure> {
  var figures = List<Figure>()
  for termite in colony.termites {
    figures.push(
      if termite.needs.is_winged {
        Figure { spot: termite.spot, glyph: "Y", color: wing_color }
      } else {
        Figure { spot: termite.spot, glyph: "ж", color: load_color(termite.needs.load) }
      }
    )
  }

  for spot in colony.fliers {
    is_upstroke = (spot + colony.calendar.tick) % 2 == 0
    figures.push(Figure { spot, glyph: if is_upstroke { "Y" } else { "T" }, color: wing_color })
  }

  for at, glyph in ["Q", "Ξ", "Ξ"] {
    figures.push(Figure { spot: land.queen_spot - 1 + at, glyph, color: 0xFFC9A0 })
  }

  figures
}

table load_color(load: Load) -> Rgb {
  :nothing => 0xF6EBD2
  :mud     => 0xF0903C
  :leaves  => 0x7BE05A
  :fungus  => 0xD9A8FF
  :egg     => 0x9FDCFF
}

fn plant_figure(plant: Plant, season: Season) -> (Str, Rgb) {
  if plant.kind is :wood {
    return (if plant.loads > 8 { "▄" } else { "▂" }, 0xB98550)
  }

  glyph = if plant.loads == 0 { "." } else if plant.loads < 4 { "v" } else { "Ψ" }
  (glyph, if season is :drought { 0xE0C860 } else { 0x58E048 })
}

fn garden_color(garden: Garden) -> Rgb {
  if garden.mold >= colony.smelly_mold {
    0x8E9AA8
  } else if garden.mulch > 0 {
    0x9BE8A0
  } else {
    0xC8B890
  }
}

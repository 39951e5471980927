// Draws the living things over the map.
import ./colony { Colony, Garden }
import ./grid { Spot }
import ./land
import ./mind { Load }
import ./paint { Rgb, Tile }
import ./plants { Plant }
import ./weather { Season }

const wing_color = 0xFFE45A

pub fn add(edit tiles: List<Tile>, colony: Colony) {
  for pellet in colony.pellets {
    if colony.ground[pellet] is :air { put(edit tiles, pellet, ",", load_color(:mud)) }
  }

  for spot, plant in colony.plants {
    (glyph, color) = plant_figure(plant, colony.calendar.season())
    put(edit tiles, spot, glyph, color)
  }

  for spot, garden in colony.gardens {
    put(edit tiles, spot, if garden.meals > 0 { "♣" } else { "∴" }, garden_color(garden))
  }

  for spot, young in colony.young {
    put(
      edit tiles,
      spot,
      if young.is_egg() { "o" } else { "c" },
      if young.neglect > 100 { 0xE07070 } else { 0xCFEFFF },
    )
  }

  for termite in colony.termites {
    (glyph, color) = if termite.needs.is_winged {
      ("Y", wing_color)
    } else {
      ("ж", load_color(termite.needs.load))
    }

    put(edit tiles, termite.spot, glyph, color)
  }

  for flier in colony.fliers {
    put(
      edit tiles,
      flier,
      if (flier + colony.calendar.tick) % 2 == 0 { "Y" } else { "T" },
      wing_color,
    )
  }

  for at, glyph in ["Q", "Ξ", "Ξ"] { put(edit tiles, land.queen_spot - 1 + at, glyph, 0xFFC9A0) }
  for ant in colony.ants {
    tiles[ant.spot] = Tile {
      glyph: "X",
      ink: if ant.has_prey { 0xCFEFFF } else { 0x200000 },
      paper: 0xE02818,
      is_bold: true,
    }
  }
}

// Against a bright sky, a pale figure is drawn darker so that it stands out.
fn put(edit tiles: List<Tile>, spot: Spot, glyph: Str, color: Rgb) {
  paper = tiles[spot].paper
  ink = if paint.is_bright(paper) { paint.darker(color, 0.62) } else { color }
  tiles[spot] = Tile { glyph, ink, paper, is_bold: true }
}

table load_color(load: Load) -> Rgb {
  :nothing => 0xF6EBD2
  :mud     => 0xF0903C
  :leaves  => 0x7BE05A
  :fungus  => 0xD9A8FF
  :egg     => 0x9FDCFF
}

fn plant_figure(plant: Plant, season: Season) -> (Str, Rgb) {
  if plant.kind is :wood {
    return (if plant.loads > 8 { "▄" } else { "▂" }, 0xB98550)
  }

  glyph = if plant.loads == 0 { "." } else if plant.loads < 4 { "v" } else { "Ψ" }
  (glyph, if season is :drought { 0xE0C860 } else { 0x58E048 })
}

fn garden_color(garden: Garden) -> Rgb {
  if garden.mold >= colony.smelly_mold {
    0x8E9AA8
  } else if garden.mulch > 0 {
    0x9BE8A0
  } else {
    0xC8B890
  }
}

// Draws the living things over the map.
import ./colony { Colony }
import ./grid { Spot }
import ./land
import ./mind { Load }
import ./paint { Rgb, Tile }

pub fn add(edit tiles: List<Tile>, colony: Colony) {
  for termite in colony.termites {
    put(edit tiles, termite.spot, "ж", load_color(termite.needs.load))
  }

  for at, glyph in ["Q", "Ξ", "Ξ"] { put(edit tiles, land.queen_spot - 1 + at, glyph, 0xFFC9A0) }
}

// Against a bright sky, a pale figure is drawn darker so that it stands out.
fn put(edit tiles: List<Tile>, spot: Spot, glyph: Str, color: Rgb) {
  paper = tiles[spot].paper
  ink = if paint.is_bright(paper) { paint.darker(color, 0.62) } else { color }
  tiles[spot] = Tile { glyph, ink, paper, is_bold: true }
}

table load_color(load: Load) -> Rgb {
  :nothing => 0xF6EBD2
  :mud     => 0xF0903C
}

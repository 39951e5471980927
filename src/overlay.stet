// The overlays that reveal heat, moisture stale air and the reach of the player's scents.
import ./air { Link }
import ./climate { Reading }
import ./grid { cell_count, column, row }
import ./ground { Place }
import ./marks { Mark }
import ./paint { Rgb, Tile, blend, darker }
import ./scent { Whiff }

pub table Overlay | key: Char | title: Str {
  plain           | '1'       | "plain"
  heat            | '2'       | "heat"
  damp            | '3'       | "moisture"
  stale           | '4'       | "stale air"
  scents          | '5'       | "scents"
}

// The color that stands for each of some values, from lowest to highest.
pub type Scale = List<(Int, Rgb)>

const heat_scale: Scale = [
  (10, 0x2440C8),
  (21, 0x3AA8D8),
  (29, 0x3FA860),
  (36, 0xE8C030),
  (44, 0xE03020),
]

const damp_scale: Scale = [(10, 0xD8B060), (40, 0xA09858), (65, 0x3F9C88), (95, 0x2458D0)]
const stale_scale: Scale = [(0, 0x2A8C9C), (30, 0x6A9A40), (55, 0xC89020), (85, 0xC02890)]

fn shade(scale: Scale, value: Int) -> Rgb {
  above = scale.find_where(((stop, _)) => stop >= value) else return scale[scale.size - 1].1
  if above == 0 { return scale[0].1 }
  (low, high) = (scale[above - 1], scale[above])
  blend(low.1, high.1, F64(value - low.0) / F64(high.0 - low.0))
}

// Returns the colors that explain the overlay, each with its label.
pub fn Overlay.legend(self) -> List<(Text, Rgb)> {
  match self {
    :plain => []
    :scents => Mark.all.map(mark => ("{mark.name}", mark_color(mark)))
    :heat => heat_scale.map(((value, color)) => ("{value}°", color))
    :damp => damp_scale.map(((value, color)) => ("{value}%", color))
    :stale => stale_scale.map(((value, color)) => ("{value}%", color))
  }
}

// A cell indoors shows its draught, or else the tens digit of its value.
pub fn Overlay.tint(self, base: Tile, place: Place, reading: Reading, draught: Str?) -> Tile {
  (value, color) = match self {
    :plain | :scents => return base
    :heat => (reading.celsius, shade(heat_scale, reading.celsius))
    :damp => (reading.damp, shade(damp_scale, reading.damp))
    :stale => (reading.stale, shade(stale_scale, reading.stale))
  }

  if place.is_outdoors {
    return Tile { ..base, paper: blend(base.paper, color, 0.45) }
  }

  if place is :solid {
    paper = if self is :stale { darker(base.paper, 0.6) } else { darker(color, 0.4) }
    return Tile { ..base, ink: darker(paper, 0.25), paper }
  }

  if draught is some(arrow) {
    return Tile { glyph: arrow, ink: 0xFFFFFF, paper: color, is_bold: true }
  }

  Tile { glyph: "{min(value / 10, 9)}", ink: darker(color, 0.3), paper: color }
}

pub table mark_color(mark: Mark) -> Rgb {
  :dig    => 0xFFD84A
  :build  => 0x7FE8F0
  :forage => 0x9CF56A
  :alarm  => 0xFF6A8A
  :vent   => 0xC8A0FF
}

// Colors a cell by whichever of the player's scents has come the fewest steps to reach it.
pub fn tint_by_scent(base: Tile, whiff: Whiff) -> Tile {
  dimmed = Tile { ..base, ink: darker(base.ink, 0.55), paper: darker(base.paper, 0.55) }
  present = Mark.all.flat_map(
    mark => mark.scents.filter(scent => whiff.has(scent)).map(scent => (mark, scent))
  )
  (mark, scent) =
    present.min_by(((_, scent)) => Int(scent.strength) - whiff.of(scent)) else return dimmed
  share = F64(whiff.of(scent)) / F64(scent.strength)
  Tile {
    glyph: "·",
    ink: mark_color(mark),
    paper: darker(mark_color(mark), 0.85 - 0.5 * share * share * share),
  }
}

// A slower flow than this isn't worth an arrow.
const least_draught = 8

// Returns an arrow for each cell that air is flowing through.
pub fn draughts(through: [Link]) -> List<Str?> {
  var flows = List.filled(cell_count, (0, 0))
  for link in through {
    rightward = (column(link.far) - column(link.near)) * link.flow
    downward = (row(link.far) - row(link.near)) * link.flow
    for spot in [link.near, link.far] {
      flows[spot] = (flows[spot].0 + rightward, flows[spot].1 + downward)
    }
  }

  flows.map(((x, y)) => arrow(x / 2, y / 2))
}

fn arrow(rightward: Int, downward: Int) -> Str? {
  if rightward.abs() + downward.abs() < least_draught { return none }
  if rightward.abs() > downward.abs() {
    return if rightward > 0 { "→" } else { "←" }
  }

  if downward > 0 { "↓" } else { "↑" }
}

test "an arrow points the way that the air goes" {
  up_a_shaft = [Link { near: 1000, far: 1000 + grid.width, flow: -40 }]
  expect draughts(up_a_shaft)[1000] == "↑" and draughts(up_a_shaft)[1001] is none
  expect draughts([Link { near: 1000, far: 1001, flow: 40 }])[1001] == "→"
}

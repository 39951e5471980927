// The three landscapes, and the small nest that a colony's founders have dug in one.
import random
import ./grid { Spot, cell_count, column, height, row, shifted, spot_at, width }
import ./ground { Ground }

// The water table is that many rows below the ground.
pub table Land | title: Str    | hills: F64 | boulders: Int | wind: Int | water_table: Int {
  savanna      | "Red Savanna" | 1.2        | 8             | 100       | 14
  ridge        | "Stony Ridge" | 3.4        | 46            | 150       | 21
  floodplain   | "Reed Flats"  | 0.4        | 2             | 55        | 11
}

// How fast grass grows there.
pub table lushness(land: Land) -> F64 {
  :savanna    => 1.0
  :ridge      => 0.7
  :floodplain => 1.4
}

pub table ants_per_opening(land: Land) -> Size {
  :savanna or :ridge => 3
  :floodplain        => 4
}

// The founders' shaft starts here, at the level of the ground.
pub const shaft_x = 60
pub const ground_y = 17

pub const queen_spot: Spot = spot_at(shaft_x + 9, ground_y + 7)

// The queen is three cells long, and never moves.
pub fn is_throne(spot: Spot) -> Bool { queen_spot - 1 <= spot <= queen_spot + 1 }

// Nothing is built above this row, so the sky is never cut in two.
pub const highest_row = 2

pub spec fn is_kept_open(spot: Spot) -> Bool { is_throne(spot) or row(spot) < highest_row }

pub spec fn is_under_throne(spot: Spot) -> Bool { spot >= width and is_throne(spot - width) }

spec fn has_open_sky(ground: Ground) -> Bool {
  every spot in 0..highest_row * width { ground[spot] is :air }
}

// The top of the sky is open, and so are the floors where the founders live and garden.
spec fn is_habitable(ground: Ground) -> Bool {
  has_open_sky(ground)
    and (every x in 0..11 { ground[spot_at(shaft_x + x, ground_y + 7)] is :air })
    and (every x in -9..0 { ground[spot_at(shaft_x + x, ground_y + 4)] is :air })
}

// Each is (x, y, columns, rows), measured from the top of the shaft.
const founders_digging: List<(Int, Int, Int, Int)> = [
  (0, 0, 1, 8),  // the shaft
  (-2, 4, 2, 1),
  (-9, 3, 7, 2),  // the garden
  (1, 7, 2, 1),
  (3, 6, 8, 2),  // the royal chamber
]

pub fn shape(land: Land, edit rng: random.Rng) -> Ground {
  claim is_habitable(result)

  var ground: Ground = List.filled(cell_count, :air)
  phase = rng.float() * 6.0
  for x in 0..width {
    for y in surface_row(land, x, phase)..height {
      ground[spot_at(x, y)] = if y >= height - 1 - rng.below(2) { :rock } else { :earth }
    }
  }

  for _ in 0..land.boulders { add_boulder(edit ground, edit rng) }
  dig_first_nest(edit ground)
  ground
}

// The ground is level around the nest, and rolls more the further it is from there.
fn surface_row(land: Land, x: Int, phase: F64) -> Int {
  claim result >= highest_row

  roughness = (F64((x - shaft_x).abs() - 18) / 16.0).clamp(0.0, 1.0)
  wave = (F64(x) / 9.0 + phase).sin() + 0.4 * (F64(x) / 4.0 + 2.0 * phase).sin()
  ground_y + ((land.hills * roughness * wave).round().to_int(-5, 5) else panic("hills are low"))
}

fn add_boulder(edit ground: Ground, edit rng: random.Rng) {
  claim if has_open_sky(old ground) { has_open_sky(ground) }

  center = spot_at(rng.below(width), rng.between(ground_y + 1, height - 1))
  radius = rng.between(1, 4)
  for dy in -1..2 {
    for dx in -radius..radius + 1 {
      spot = shifted(center, dx, dy) else continue
      is_inside = dx.abs() + 2 * dy.abs() <= radius
      if is_inside and ground[spot] is :earth and not is_near_nest(spot) { ground[spot] = :rock }
    }
  }
}

fn is_near_nest(spot: Spot) -> Bool {
  (column(spot) - shaft_x).abs() <= 18 and row(spot) <= ground_y + 10
}

// The cells that the founders dug, in ground that has just been shaped.
pub fn first_nest(ground: Ground) -> Set<Spot> {
  var cells = Set<Spot>()
  for spot in ground_y * width..cell_count {
    if ground[spot] is :air and is_near_nest(spot) { cells.add(spot) }
  }

  cells
}

// The founders' soil is all still there, in a low mound around the shaft.
fn dig_first_nest(edit ground: Ground) {
  claim if has_open_sky(old ground) { is_habitable(ground) }

  var loads = 0
  for (x, y, columns, rows) in founders_digging {
    hollow(edit ground, shaft_x + x, ground_y + y, columns, rows)
    loads += columns * rows
  }

  pile_up(edit ground, loads)
}

fn hollow(edit ground: Ground, left: Int, top: Int, columns: Int, rows: Int) {
  claim every spot in 0..cell_count {
    if (old ground)[spot] is :air
        or (left <= column(spot) < left + columns and top <= row(spot) < top + rows) {
      ground[spot] is :air
    }
  }

  for y in top..top + rows {
    for x in left..left + columns { ground[spot_at(x, y)] = :air }
  }
}

fn pile_up(edit ground: Ground, dug: Int) {
  // With no limit, a mound could reach the top of the sky.
  proved require dug <= 50
  claim if is_habitable(old ground) { is_habitable(ground) }

  var loads = dug, reach = 1
  while loads > 0 {
    invariant reach >= 1 and loads + 2 * reach <= 52

    for level in 0..(reach + 1) / 2 {
      for direction in [-1, 1] {
        if loads == 0 { return }
        ground[spot_at(shaft_x + direction * (reach - 2 * level), ground_y - 1 - level)] = :heap
        loads -= 1
      }
    }

    reach += 1
  }
}

test "the first mound is exactly the soil that came out of the nest" (land: Land, seed: u32) {
  var rng = random.new(seed)
  shaped = shape(land, edit rng)
  dug = first_nest(shaped).size
  expect dug == 42 and shaped.count(material => material is :heap) == dug
  expect shaped[queen_spot] is :air
}

// Rain that gets into the mound. It runs downhill, pools, and slowly soaks away.
import random
import ./grid { Side, Spot, beside, cell_count, width }
import ./ground { Ground, Places }

// The drops in one cell. Air can't get through a cell that's full.
pub type Depth = Int where 0 <= it <= full
pub const full = 8

// This much spoils a garden, or chills the young.
pub const harmful = 3

pub type Water = List<Depth> where it.size == cell_count

// The chance in each tick that a drop falls down an open shaft, that each unbanked side of its
// mouth lets one more run in, and that a puddle loses one to the soil.
const drop_chance = 0.1
const runoff_chance = 0.25
const soak_chance = 0.02

pub fn dry() -> Water { List.filled(cell_count, 0) }

// Rain gets in by each mouth that faces the sky. A rim of mud keeps most of it out, and a roof all.
pub fn rain(edit water: Water, soil: Ground, places: Places, edit rng: random.Rng) {
  for spot in width..cell_count {
    if places[spot] is not :indoors or not places[spot - width].is_outdoors { continue }
    bare_sides = [Side.left, Side.right].count(
      side => beside(spot, side) is some(bank) and is_bare(soil, bank)
    )
    if rng.chance(drop_chance + runoff_chance * F64(bare_sides)) and water[spot] < full {
      water[spot] += 1
    }
  }
}

// Whether this cell is part of a bank that has no mud on top. The top may be well above the mouth,
// since the weather reaches down into a wide shaft or past a lower rim.
fn is_bare(soil: Ground, bank: Spot) -> Bool {
  if soil[bank] is :air { return false }
  var top = bank
  while beside(top, :up) is some(above) and soil[above] is not :air { top = above }
  soil[top] is :earth | :rock
}

pub fn flow(edit water: Water, places: Places, edit rng: random.Rng) {
  for spot in reverse 0..cell_count {
    if water[spot] == 0 { continue }

    // Outdoors it drains away, and a new wall soaks up what it's built in.
    if places[spot] is not :indoors | :flooded {
      water[spot] = 0
      continue
    }

    if beside(spot, :down) is some(below) and places[below] is not :solid and water[below] < full {
      pour(edit water, spot, below, min(water[spot], full - water[below]))
    } else if rng.chance(soak_chance) {
      water[spot] -= 1
    } else if beside(spot, if rng.chance(0.5) { :left } else { :right }) is some(next) {
      if places[next] is not :solid and water[next] < water[spot] {
        pour(edit water, spot, next, 1)
      }
    }
  }
}

fn pour(edit water: Water, from: Spot, to: Spot, drops: Int) {
  water[from] -= drops
  water[to] += drops
}

pub fn mark_flooded(edit places: Places, water: Water) {
  for spot, depth in water {
    if depth == full and places[spot] is :indoors { places[spot] = :flooded }
  }
}

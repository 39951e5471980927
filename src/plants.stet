// The grass and dead wood that foragers bring home.
import random
import ./grid { Spot, beside }
import ./ground { Ground }
import ./land { Land, shaft_x }
import ./weather { Season }

pub table Kind | title: Str  | most_loads: Size {
  grass        | "Grass"     | 6
  wood         | "Dead wood" | 24
}

pub data Plant { kind: Kind, loads: Size }
pub type Plants = Map<Spot, Plant>

// The columns of the trees, and of the middle of each patch of grass.
pub const trees = [shaft_x - 35, shaft_x + 45]
const meadows = [shaft_x - 23, shaft_x + 27, shaft_x - 50, shaft_x + 54]

// The chance in each tick that a tuft of grass grows one load, in ordinary land.
table regrowth(season: Season) -> F64 {
  :rains    => 0.004
  :drought  => 0.0
  :cold     => 0.0012
  :downpour => 0.005
}

// Each season, grass seeds itself again where it was lost, and each tree drops a branch.
pub fn renew(edit plants: Plants, soil: Ground, grass_loads: Size) {
  for middle in meadows {
    for x in middle - 3..middle + 4 {
      _ = plants.get_or_insert(ground.landing(soil, x), Plant { kind: :grass, loads: grass_loads })
    }
  }

  for trunk in trees {
    for x in trunk + 1..trunk + 4 {
      plants[ground.landing(soil, x)] = Plant { kind: :wood, loads: Kind.wood.most_loads }
    }
  }
}

pub fn grow(edit plants: Plants, soil: Ground, season: Season, place: Land, edit rng: random.Rng) {
  plants.retain((spot, plant) => {
    soil[spot] is :air
      and ground.is_solid(soil, beside(spot, :down))
      and (plant.kind is :grass or plant.loads > 0)
  })

  for _, edit plant in plants {
    can_grow = plant.kind is :grass and plant.loads < Kind.grass.most_loads
    if can_grow and rng.chance(regrowth(season) * land.lushness(place)) { plant.loads += 1 }
  }
}

test "grass grows back in the rains, but not in a drought" {
  var rng = random.new(1), plants: Plants = Map()
  soil = land.shape(:savanna, edit rng)
  renew(edit plants, soil, 0)
  for _ in 0..500 { grow(edit plants, soil, :drought, :savanna, edit rng) }
  expect plants.all((_, plant) => plant.kind is :wood or plant.loads == 0)
  for _ in 0..500 { grow(edit plants, soil, :rains, :savanna, edit rng) }
  expect plants.count((_, plant) => plant.kind is :grass and plant.loads > 0) > 14
}

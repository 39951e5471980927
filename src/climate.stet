// The heat, moisture and stale air in every cell.
import bytes { Bytes }
import ./air { Field, Forces, Level, Link, Share, is_between, is_sealed, percent, toward }
import ./grid { Spot, cell_count, column, width }
import ./ground { Ground, Place, Places }
import ./land { Land }
import ./water { Water }
import ./weather { Weather }

pub data Climate { heat: Field, damp: Field, stale: Field }
pub Climate is Bytes { removed = ["pressures"] }

// What one cell is like, in whole degrees and percentages.
pub data Reading { celsius: Int, damp: Int, stale: Int }

// The deep soil stays like this in any weather.
const deep_heat = 29 * percent
const deep_damp = 92 * percent

// Air is carried this many times in a tick, and soil seeps once in this many ticks.
const puffs_per_tick = 3
pub const seep_period = 4

pub fn Climate.new() -> Climate {
  Climate {
    heat: List.filled(cell_count, 28 * percent),
    damp: List.filled(cell_count, 75 * percent),
    stale: List.filled(cell_count, 0),
  }
}

pub fn Climate.at(self, spot: Spot) -> Reading {
  Reading { celsius: whole(@heat[spot]), damp: whole(@damp[spot]), stale: whole(@stale[spot]) }
}

fn whole(level: Level) -> Int { (level + percent / 2) / percent }

fn forces(now: Weather) -> Forces {
  heat = (now.celsius * F64(percent)).to_int(0, 100 * percent)
    else panic("the weather is from 0 to 100°C")
  Forces { wind: now.wind, outside_heat: heat }
}

pub fn Climate.links(self, places: Places, now: Weather) -> List<Link> {
  air.links(places, @heat, forces(now))
}

// Moves the air for one tick.
pub fn Climate.ventilate(edit self, places: Places, now: Weather) {
  // The air in a sealed room only mixes. None of it gets fresher than the room's freshest, or
  // staler than its stalest, whatever the weather and the rest of the mound are doing.
  claim every room: Set<Spot>, low: Int, high: Int {
    if is_sealed(room, places) and is_between(old @stale, room, low, high) {
      is_between(@stale, room, low, high)
    }
  }

  outside = forces(now)
  humidity: Level = now.humidity * percent
  for spot, place in places {
    if place.is_outdoors {
      (@heat[spot], @damp[spot], @stale[spot]) = (outside.outside_heat, humidity, 0)
    }
  }

  through = @links(places, now)
  for _ in 0..puffs_per_tick {
    air.carry(edit @heat, through, places, outside.outside_heat)
    air.carry(edit @damp, through, places, humidity)
    air.carry(edit @stale, through, places, 0)
  }
}

// Fills each cell that has been dug out since `places` was surveyed with air from beside it. It
// keeps its own heat and moisture. This comes after a tick's breathing, since a crowd at the face
// would otherwise leave the new cell fresher than the one that they're in.
pub fn Climate.fill_dug(edit self, places: Places, soil: Ground) {
  proved require every spot in 0..cell_count {
    if places[spot] is :solid and soil[spot] is :air {
      any next in 0..cell_count { air.is_open_beside(spot, next, places, soil) }
    }
  }

  claim never panics
  claim @heat == old @heat and @damp == old @damp
  claim every spot in 0..cell_count {
    if places[spot] is :solid and soil[spot] is :air {
      air.is_like_its_neighbors(spot, @stale, places, soil)
    } else {
      @stale[spot] == (old @stale)[spot]
    }
  }

  for spot, place in places {
    if place is not :solid or soil[spot] is not :air { continue }

    // The air in a flooded cell is as old as the flood, so it's used only if there's no other.
    from = ground.find_beside(spot, next => soil[next] is :air and places[next].holds_air)
      else ground.find_beside(spot, next => soil[next] is :air and places[next] is :flooded)
      else panic("its digger is beside it")
    @stale[spot] = if places[from].is_outdoors { 0 } else { @stale[from] }
  }
}

// Lets heat and moisture pass slowly through soil, and between soil and air. Stale air doesn't.
pub fn Climate.seep(edit self, places: Places, place: Land, puddles: Water) {
  claim @stale == old @stale

  for spot, depth in puddles {
    if depth > 0 { @damp[spot] = 100 * percent }
  }

  conduct(edit @heat, places)
  conduct(edit @damp, places)
  for spot in (land.ground_y + place.water_table) * width..cell_count {
    if places[spot] is :solid { (@heat[spot], @damp[spot]) = (deep_heat, deep_damp) }
  }
}

fn conduct(edit field: Field, places: Places) {
  for spot in 0..cell_count {
    if column(spot) < width - 1 { touch(edit field, places, spot, spot + 1) }
    if spot < cell_count - width { touch(edit field, places, spot, spot + width) }
  }
}

inline fn touch(edit field: Field, places: Places, a: Spot, b: Spot) {
  if places[a].holds_air and places[b].holds_air { return }
  (at_a, at_b) = (field[a], field[b])
  field[a] = toward(at_a, at_b, uptake(places[a], places[b]))
  field[b] = toward(at_b, at_a, uptake(places[b], places[a]))
}

// How much of the difference a cell takes from the one beside it. Soil holds far more than air.
table uptake(cell: Place, other: Place) -> Share {
  :surface or :sky | _        => 0
  :indoors         | _        => 50
  _                | :indoors => 12
  _                | _        => 70
}

pub const stale_per_breath = 900

// This cell's air has been fouled by no more than so many breaths, and hasn't got any fresher.
pub spec fn is_breathed(before: Field, after: Field, spot: Spot, breaths: Int) -> Bool {
  before[spot] <= after[spot] <= before[spot] + breaths * stale_per_breath
}

// Something alive fouls and warms its cell. A worker's breath is 1.
pub fn Climate.breathe(edit self, spot: Spot, breaths: Size) {
  @stale[spot] = min(@stale[spot] + breaths * stale_per_breath, 100 * percent)
  @heat[spot] = min(@heat[spot] + breaths * 120, 100 * percent)
}

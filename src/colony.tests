// Helpers that set a colony up in ways that no player could. They're here, and not with the rest in
// src/testing/, because only this module's tests may write a Colony's fields.
import ./testing/cells { cell, side_door }

// --- Colonies to start from

// The founders' nest with none of the founders in it.
pub fn deserted(seed: Int) -> Colony {
  var colony = Colony.new(:savanna, seed)
  colony.termites.clear()
  colony
}

// A colony with a full nursery, a moment before the first real raid.
pub fn before_raid(seed: Int) -> Colony {
  var colony = Colony.new(:savanna, seed)
  colony.calendar = Calendar { seasons_past: 1, day: 1, tick: weather.dusk - 1 }
  for x in 3..8 { colony.young[cell(x, 7)] = Young {} }
  colony
}

// A colony with this many winged termites, a moment before dusk.
pub fn with_wings(count: Int, seasons_past: u32) -> Colony {
  var colony = Colony.new(:savanna, 1)
  colony.calendar = Calendar { seasons_past, tick: weather.dusk - 1 }
  for _ in 0..count { colony.add_termite(cell(5, 7), is_winged: true) }
  colony
}

// A colony in a rainy season with young, some wings, and workers who are about to die of age or
// hunger. A raid comes in a moment, and the swarm leaves too if there are wings enough.
pub fn eventful(place: Land, seed: Int, wings: Int) -> Colony {
  var colony = Colony.new(place, seed)
  colony.calendar = Calendar { seasons_past: 3, day: 1, tick: weather.dusk - 1 }
  for x in 3..8 {
    colony.young[cell(x, 7)] = Young { growth: stages * growth_per_stage - 300 * x, meals: 3 }
  }

  for n in 0..12 { colony.termites[n].age = lifespan - 5 * (n + 1) }
  colony.termites[12].needs.hunger = mind.starved - 3
  for n in 0..wings { colony.add_termite(cell(n % 8, 7), is_winged: true) }
  colony
}

// A colony in the last tick of its first season.
pub fn end_of_first_season() -> Colony {
  var colony = Colony.new(:savanna, 1)
  colony.calendar = Calendar { day: weather.season_days - 1, tick: day_ticks - 1 }
  colony
}

// A colony at the start of a downpour. Beside the queen is a second shaft this wide, with no rim.
pub fn with_bare_shaft(columns: Int) -> Colony {
  var colony = Colony.new(:savanna, 1)
  colony.calendar = Calendar { seasons_past: 3 }
  for x in 11..11 + columns {
    for y in 0..7 { colony.ground[cell(x, y)] = :air }
  }

  colony
}

// A colony of so many workers, some of whom are in a room beside the queen's with its door walled
// up.
pub fn with_side_room(walled_in: Size, workers: Size) -> Colony {
  var colony = Colony.new(:savanna, 1)
  colony.ground[side_door] = :wall
  colony.ground[side_door + 1] = :air
  colony.termites.clear()
  for n in 0..workers {
    colony.add_termite(if n < walled_in { side_door + 1 } else { cell(5, 7) }, is_winged: false)
  }

  colony
}

// A new colony with one new egg in its nursery.
pub fn with_egg() -> Colony {
  var colony = Colony.new(:savanna, 7)
  colony.young[cell(4, 7)] = Young {}
  colony
}

// A colony with one egg, whose cell is too cold for it.
pub fn with_cold_young() -> Colony {
  var colony = Colony.new(:savanna, 1)
  colony.young[cell(4, 7)] = Young {}
  colony.climate.heat[cell(4, 7)] = 18 * air.percent
  colony
}

// A colony whose gardens are all choked.
pub fn gone_to_mold() -> Colony {
  var colony = Colony.new(:savanna, 1)
  for _, edit garden in colony.gardens { garden.mold = choking_mold }
  colony
}

// A colony whose first worker is out on the plain with mud, and has one tick to live.
pub fn dying_builder() -> Colony {
  var colony = Colony.new(:savanna, 1)
  colony.termites[0] = Termite {
    id: 1,
    spot: cell(15, -1),
    needs: Needs { bent: :mason, load: :mud },
    age: lifespan - 1,
  }

  colony
}

// --- The same colony, with a difference

// Adds an ant from yesterday's raid, which has given up and isn't home yet.
pub fn with_stray_ant(take colony: Colony) -> Colony {
  colony.ants.push(Ant { spot: cell(-14, -1), patience: -150 })
  colony
}

// The same colony on an afternoon of soft rain, when the calendar is at its widest.
pub fn in_soft_rain(take colony: Colony, year: Int, day: Int) -> Colony {
  colony.calendar = Calendar { seasons_past: u32(4 * (year - 1)), day: u32(day - 1), tick: 200 }
  colony
}

pub type Trouble = fallen | ants | no_air | under_water | no_food

pub fn troubled(take colony: Colony, trouble: Trouble) -> Colony {
  match trouble {
    :fallen => colony.queen.health = 0
    :ants => colony.ants.push(Ant { spot: cell(-14, -1) })
    :no_air | :under_water => colony.climate.stale[land.queen_spot] = suffocating * air.percent
    :no_food => colony.gardens.clear()
  }

  if trouble is :under_water { flood(edit colony) }
  colony
}

// The same colony, except that every worker has one tick left to live.
pub fn at_deaths_door(take colony: Colony) -> Colony {
  for edit termite in colony.termites { termite.age = lifespan - 1 }
  colony
}

// The same colony, except that nobody will die of age or hunger in the next tick. No choice depends
// on that, so the same work is done, and all who did it are there to be asked.
pub fn reprieved(take colony: Colony) -> Colony {
  for edit termite in colony.termites {
    termite.age = 0
    termite.needs.hunger = min(termite.needs.hunger, mind.starved - 2)
  }

  colony
}

// --- Changing the time, the air and the ground

pub const cold_night = Calendar { seasons_past: 2, tick: 15 * weather.hour_ticks }

pub fn set_time(edit colony: Colony, calendar: Calendar) { colony.calendar = calendar }

// Makes every cell this hot, in tenths of a degree.
pub fn set_heat(edit colony: Colony, tenths: Int) {
  colony.climate.heat = List.filled(grid.cell_count, tenths * air.percent / 10)
}

// Makes every cell this damp.
pub fn set_damp(edit colony: Colony, percent: Int) {
  colony.climate.damp = List.filled(grid.cell_count, percent * air.percent)
}

// Makes all the air this stale, in hundredths of a percent.
pub fn set_stale(edit colony: Colony, hundredths: Int) {
  colony.climate.stale = List.filled(grid.cell_count, hundredths * air.percent / 100)
}

// Makes a cell of any material, unless something is in it, such as the queen.
pub fn remake(edit colony: Colony, spot: Spot, material: Material) {
  if colony.is_occupied(spot) or colony.is_furnished(spot) or land.is_throne(spot) { return }
  colony.ground[spot] = material
}

// Fills the foot of the shaft with water, up to the garden's door.
pub fn flood(edit colony: Colony) {
  for y in 5..8 { colony.water[cell(0, y)] = water.full }
  for x in 1..11 {
    for y in 6..8 {
      if colony.ground[cell(x, y)] is :air { colony.water[cell(x, y)] = water.full }
    }
  }
}

pub fn drop_load(edit colony: Colony, spot: Spot) { colony.pellets.push(spot) }

// --- Adding, moving and removing what lives there

pub const mason = Needs { bent: :mason }
pub const winged = Needs { ..mason, is_winged: true }

// Adds a termite with these needs, and opens its cell if need be.
pub fn place_termite(edit colony: Colony, spot: Spot, needs: Needs) {
  colony.ground[spot] = :air
  colony.add_termite(spot, needs.is_winged)
  colony.termites[colony.termites.size - 1].needs = needs
}

pub fn move_to(edit colony: Colony, at: Size, spot: Spot) { colony.termites[at].spot = spot }

// Puts one of the termites in this cell, holding mud.
pub fn hand_mud(edit colony: Colony, at: Size, spot: Spot) {
  colony.termites[at].spot = spot
  colony.termites[at].needs = Needs {
    ..colony.termites[at].needs,
    load: :mud,
    hunger: 0,
    exposure: 0,
  }
}

pub fn add_ant(edit colony: Colony, ant: Ant) { colony.ants.push(ant) }

pub fn add_ripe_garden(edit colony: Colony, spot: Spot) {
  colony.gardens[spot] = Garden { mulch: 2, meals: 7 }
}

pub fn add_hungry_larva(edit colony: Colony, spot: Spot) {
  colony.young[spot] = Young { growth: growth_per_stage }
}

pub fn add_flier(edit colony: Colony, spot: Spot) { colony.fliers.push(spot) }

pub fn lose_wings(edit colony: Colony) {
  colony.termites.retain(termite => not termite.needs.is_winged)
}

// Forgets what an older version didn't save about swarms.
pub fn forget_tally(edit colony: Colony) { colony.last_tally = none }

import ./testing/cells { cell, side_door }
import ./testing/play { cover, run }
import ./testing/searches { ways_out }

test "a second opening freshens the queen's air" {
  var closed = Colony.new(:savanna, 1), vented = Colony.new(:savanna, 1)
  cover(edit vented, :dig, 11, -2, 1, 9)
  run(edit closed, 900)
  run(edit vented, 900)
  expect vented.climate.at(land.queen_spot).stale * 3 < closed.climate.at(land.queen_spot).stale
}

// A colony with a full nursery, a moment before the first real raid.
pub fn before_raid(seed: Int) -> Colony {
  var colony = Colony.new(:savanna, seed)
  colony.calendar = Calendar { seasons_past: 1, day: 1, tick: weather.dusk - 1 }
  for x in 3..8 { colony.young[cell(x, 7)] = Young {} }
  colony
}

test "a new opening draws more ants" {
  var plain = before_raid(1), vented = before_raid(1)
  for y in 0..7 { vented.ground[cell(11, y)] = :air }
  expect plain.openings(plain.places()) == 1 and vented.openings(vented.places()) == 2
  plain.tick()
  vented.tick()
  expect plain.ants.size == 4 and vented.ants.size == 7
}

test "a wide shaft with a roof over half of it is still one opening" {
  var colony = Colony.new(:savanna, 1)
  for y in -4..7 { colony.ground[cell(1, y)] = :air }
  for (x, y) in [(2, -5), (2, -6), (1, -6)] { colony.ground[cell(x, y)] = :wall }
  expect colony.openings(colony.places()) == 1
}

// A wall beside the shaft, with a roof that reaches from its top toward the other side.
data Rim { rows: u8, roof: u8 }

test "one shaft is one opening however it's rimmed and roofed, unless that seals it" (
  columns: u8,
  left: Rim,
  right: Rim,
) {
  var colony = Colony.new(:savanna, 1)
  wide = Int(columns) % 4 + 1
  for x in 0..wide {
    for y in -4..7 { colony.ground[cell(x, y)] = :air }
  }

  for (rim, x, inward) in [(left, -1, 1), (right, wide, -1)] {
    top = -3 - Int(rim.rows) % 6
    for y in top..0 { colony.ground[cell(x, y)] = :wall }
    for reach in 0..=Int(rim.roof) % 5 { colony.ground[cell(x + inward * reach, top)] = :wall }
  }

  is_open = ways_out(colony.ground)[land.queen_spot]
  expect colony.openings(colony.places()) == if is_open { 1 } else { 0 }
}

test "ants steal young unless the alarm is raised at the door" {
  seed = each(1, 2, 3)
  var idle = before_raid(seed), alarmed = before_raid(seed)
  run(edit idle, 400)
  run(edit alarmed, 50)
  alarmed.lay(:alarm, cell(0, -3))
  run(edit alarmed, 350)
  expect idle.stolen > 0 and alarmed.stolen == 0 and alarmed.ants.is_empty()
}

test "a wall keeps out ants that are already on their way" {
  var colony = before_raid(1)
  colony.tick()
  colony.lay(:build, cell(0, -1))
  run(edit colony, 400)
  expect colony.openings(colony.places()) == 0 and colony.stolen == 0
}

// A colony with this many winged termites, a moment before dusk.
pub fn with_wings(count: Int, seasons_past: u32) -> Colony {
  var colony = Colony.new(:savanna, 1)
  colony.calendar = Calendar { seasons_past, tick: weather.dusk - 1 }
  for _ in 0..count { colony.add_termite(cell(5, 7), is_winged: true) }
  colony
}

// Adds an ant from yesterday's raid, which has given up and isn't home yet.
pub fn with_stray_ant(take colony: Colony) -> Colony {
  colony.ants.push(Ant { spot: cell(-14, -1), patience: -150 })
  colony
}

// A colony in a rainy season with young, some wings, and workers who are about to die of age or
// hunger. A raid comes in a moment, and the swarm leaves too if there are wings enough.
pub fn eventful(place: Land, seed: Int, wings: Int) -> Colony {
  var colony = Colony.new(place, seed)
  colony.calendar = Calendar { seasons_past: 3, day: 1, tick: weather.dusk - 1 }
  for x in 3..8 {
    colony.young[cell(x, 7)] = Young { growth: stages * growth_per_stage - 300 * x, meals: 3 }
  }

  for n in 0..12 { colony.termites[n].age = lifespan - 5 * (n + 1) }
  colony.termites[12].needs.hunger = mind.starved - 3
  for n in 0..wings { colony.add_termite(cell(n % 8, 7), is_winged: true) }
  colony
}

pub fn end_of_first_season() -> Colony {
  var colony = Colony.new(:savanna, 1)
  colony.calendar = Calendar { day: weather.season_days - 1, tick: day_ticks - 1 }
  colony
}

// A colony at the start of a downpour, with a vent of this width beside the queen and no rim on it.
pub fn with_bare_vent(columns: Int) -> Colony {
  var colony = Colony.new(:savanna, 1)
  colony.calendar = Calendar { seasons_past: 3 }
  for x in 11..11 + columns {
    for y in 0..7 { colony.ground[cell(x, y)] = :air }
  }

  colony
}

// Fills the foot of the shaft with water, up to the garden's door.
pub fn flood(edit colony: Colony) {
  for y in 5..8 { colony.water[cell(0, y)] = water.full }
  for x in 1..11 {
    for y in 6..8 {
      if colony.ground[cell(x, y)] is :air { colony.water[cell(x, y)] = water.full }
    }
  }
}

// A colony of so many workers, some of whom are in a room beside the queen's with its door walled
// up.
pub fn with_side_room(walled_in: Size, workers: Size) -> Colony {
  var colony = Colony.new(:savanna, 1)
  colony.ground[side_door] = :wall
  colony.ground[side_door + 1] = :air
  colony.termites.clear()
  for n in 0..workers {
    colony.add_termite(if n < walled_in { side_door + 1 } else { cell(5, 7) }, is_winged: false)
  }

  colony
}

pub type Trouble = fallen | ants | no_air | under_water | no_food

pub fn troubled(take colony: Colony, trouble: Trouble) -> Colony {
  match trouble {
    :fallen => colony.queen.health = 0
    :ants => colony.ants.push(Ant { spot: cell(-14, -1) })
    :no_air | :under_water => colony.climate.stale[land.queen_spot] = suffocating * air.percent
    :no_food => colony.gardens.clear()
  }

  if trouble is :under_water { flood(edit colony) }
  colony
}

// The same colony on an afternoon of soft rain, when the calendar is at its widest.
pub fn in_soft_rain(take colony: Colony, year: Int, day: Int) -> Colony {
  colony.calendar = Calendar { seasons_past: u32(4 * (year - 1)), day: u32(day - 1), tick: 200 }
  colony
}

// Makes a cell of any material, unless something is in it, such as the queen.
pub fn remake(edit colony: Colony, spot: Spot, material: Material) {
  if colony.is_occupied(spot) or colony.is_furnished(spot) or land.is_throne(spot) { return }
  colony.ground[spot] = material
}

pub const cold_night = Calendar { seasons_past: 2, tick: 15 * weather.hour_ticks }

pub fn set_time(edit colony: Colony, calendar: Calendar) { colony.calendar = calendar }

// Makes all the air this stale, in hundredths of a percent.
pub fn set_stale(edit colony: Colony, hundredths: Int) {
  colony.climate.stale = List.filled(grid.cell_count, hundredths * air.percent / 100)
}

pub fn add_ant(edit colony: Colony, ant: Ant) { colony.ants.push(ant) }

pub fn add_flier(edit colony: Colony, spot: Spot) { colony.fliers.push(spot) }

// Forgets what an older version didn't save about swarms.
pub fn forget_tally(edit colony: Colony) { colony.last_tally = none }

pub fn lose_wings(edit colony: Colony) {
  colony.termites.retain(termite => not termite.needs.is_winged)
}

pub fn move_to(edit colony: Colony, at: Size, spot: Spot) { colony.termites[at].spot = spot }

// Puts one of the termites in this cell, holding mud.
pub fn hand_mud(edit colony: Colony, at: Size, spot: Spot) {
  colony.termites[at].spot = spot
  colony.termites[at].needs = Needs {
    ..colony.termites[at].needs,
    load: :mud,
    hunger: 0,
    exposure: 0,
  }
}

// The founders' nest with none of the founders in it.
pub fn deserted(seed: Int) -> Colony {
  var colony = Colony.new(:savanna, seed)
  colony.termites.clear()
  colony
}

// Adds a termite with these needs, and opens its cell if need be.
pub fn add_worker(edit colony: Colony, spot: Spot, needs: Needs) {
  strand(edit colony, spot, needs.is_winged)
  colony.termites[colony.termites.size - 1].needs = needs
}

pub fn add_ripe_garden(edit colony: Colony, spot: Spot) {
  colony.gardens[spot] = Garden { mulch: 2, meals: 7 }
}

pub fn add_hungry_larva(edit colony: Colony, spot: Spot) {
  colony.young[spot] = Young { growth: growth_per_stage }
}

// Makes every cell this hot, in tenths of a degree.
pub fn set_heat(edit colony: Colony, tenths: Int) {
  colony.climate.heat = List.filled(grid.cell_count, tenths * air.percent / 10)
}

pub fn set_damp(edit colony: Colony, percent: Int) {
  colony.climate.damp = List.filled(grid.cell_count, percent * air.percent)
}

pub fn drop_load(edit colony: Colony, spot: Spot) { colony.pellets.push(spot) }

// Adds a termite, and opens its cell if need be.
pub fn strand(edit colony: Colony, spot: Spot, is_winged: Bool) {
  colony.ground[spot] = :air
  colony.add_termite(spot, is_winged)
}

// A colony whose first worker is out on the plain with mud, and has one tick to live.
pub fn dying_builder() -> Colony {
  var colony = Colony.new(:savanna, 1)
  colony.termites[0] = Termite {
    id: 1,
    spot: cell(15, -1),
    needs: Needs { bent: :mason, load: :mud },
    age: lifespan - 1,
  }

  colony
}

// The same colony, except that nobody will die of age or hunger in the next tick. No choice depends
// on that, so the same work is done, and all who did it are there to be asked.
pub fn reprieved(take colony: Colony) -> Colony {
  for edit termite in colony.termites {
    termite.age = 0
    termite.needs.hunger = min(termite.needs.hunger, mind.starved - 2)
  }

  colony
}

test "a swarm needs twenty wings and a wet season" {
  (count, season, flown) =
    each((20, 3, 20), (22, 4, 22), (19, 3, 0), (20, 1, 0), (20, 2, 0), (20, 0, 0))
  var colony = with_wings(count, u32(season))
  run(edit colony, 100)
  expect colony.flown == flown and colony.winged() == count - flown
  expect colony.has_swarmed() == (flown > 0)
}

test "a swarm can't leave a sealed nest" {
  var colony = with_wings(20, 3)
  colony.ground[cell(0, 0)] = :wall
  run(edit colony, 100)
  expect colony.flown == 0
}

test "a flier doesn't slip between two walls that meet at a corner" {
  var colony = Colony.new(:savanna, each(1..9))
  pocket = cell(15, -2)
  for side in Side.all {
    colony.ground[beside(pocket, side) else panic("it's on the map")] = :wall
  }

  colony.fliers = List.filled(20, cell(14, -1))
  for _ in 0..20 {
    colony.tick()
    expect not colony.fliers.has(pocket)
  }
}

// The player isn't told of a swarm until its last flier has gone.
test "a swarm gets out of sight, though there's a hood over the shaft" {
  var colony = with_wings(20, 4)
  for x in -3..4 { colony.ground[cell(x, -8)] = :wall }
  for x in [-3, 3] { colony.ground[cell(x, -7)] = :wall }
  run(edit colony, day_ticks)
  expect colony.has_swarmed() and colony.fliers.is_empty()
}

test "a colony that has someone inside soil, or two termites with one id, can't be read" {
  var colony = Colony.new(:savanna, 1)
  expect bytes.try_decode<Colony>(bytes.encode(colony)) is not none
  match each(0..4) {
    0 => colony.termites[3].spot = cell(1, 2)
    1 => colony.ants.push(Ant { spot: cell(1, 2) })
    2 => colony.ground[land.queen_spot] = :wall
    else => colony.termites[3].id = colony.termites[4].id
  }

  expect bytes.try_decode<Colony>(bytes.encode(colony)) is none
}

pub fn with_cold_young() -> Colony {
  var colony = Colony.new(:savanna, 1)
  colony.young[cell(4, 7)] = Young {}
  colony.climate.heat[cell(4, 7)] = 18 * air.percent
  colony
}

pub fn gone_to_mold() -> Colony {
  var colony = Colony.new(:savanna, 1)
  for _, edit garden in colony.gardens { garden.mold = choking_mold }
  colony
}

test "nothing is planted or bedded in a vent or on top of one, and its footing isn't taken" {
  var colony = Colony.new(:savanna, 1)
  places = colony.places()
  expect colony.is_free_floor(cell(5, 7), :nursery, places)
  colony.ground[cell(5, 8)] = :wall
  colony.lay(:vent, cell(5, each(7, 8)))
  expect not colony.is_free_floor(cell(5, 7), :nursery, places)
  colony.lay(:vent, cell(-4, -4))
  expect not colony.is_spare_mud(cell(-4, -3), places)
}

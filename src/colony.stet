// The whole simulated world. Other modules can look at it, but only this one can change it.
part crew, feeding, gardens, masonry, nursery, openings, raids, rules, swarm, vents, workers

import bytes { Bytes }
import random
import ./air
import ./climate { Climate }
import ./comfort
import ./grid { Side, Spot, beside, column, distance, row, shifted, spot_at }
import ./ground { Ground, Material, Places, Region, any_beside }
import ./land { Land }
import ./marks { Mark, Marks }
import ./mind { Bent, Needs, Reason, Thought }
import ./plants { Plants }
import ./scent { Scent, Smells, Source, source }
import ./water { Water }
import ./weather { Calendar, Weather, day_ticks }

pub type Colony {
  pub readonly land: Land,
  pub readonly calendar: Calendar = Calendar {},
  pub readonly ground: Ground,
  pub readonly climate: Climate = Climate.new(),
  pub readonly water: Water = water.dry(),
  pub readonly marks: Marks = Map(),
  pub readonly plants: Plants = Map(),
  pub readonly gardens: Map<Spot, Garden> = Map(),
  // Loads of mud that were let fall. They're too small to block anything, and can be picked up.
  pub readonly pellets: List<Spot> = [],
  pub readonly queen: Queen = Queen {},
  pub readonly young: Map<Spot, Young> = Map(),
  pub readonly termites: List<Termite> = [],
  pub readonly ants: List<Ant> = [],
  // How many of the young ants have ever carried off.
  pub readonly stolen: Size = 0,
  pub readonly is_swarming: Bool = false,
  // The winged termites that are still in sight, and how many have ever taken off.
  pub readonly fliers: List<Spot> = [],
  pub readonly flown: Size = 0,
  // How many termites there have ever been.
  pub readonly born: Size = 0,
  rng: random.Rng,
  // The cells that earth has been dug from. An older save has only those since it was first loaded.
  pub readonly dug: Set<Spot> = Set(),
  // Whether the nest needed airing a moment ago, which it goes on doing until its air is fresh.
  was_airing: Bool = false,
  // This is none until time has passed in a new colony or an older save, so read it by `tally`.
  last_tally: Tally? = none,
}
  // Nobody is ever inside soil or rock, and nor is a garden. `tick` claims that of fliers.
  claim every termite in @termites { @ground[termite.spot] is :air }
  claim every ant in @ants { @ground[ant.spot] is :air }
  claim every spot, _ in @young { @ground[spot] is :air }
  claim every spot, _ in @gardens { @ground[spot] is :air }
  // The queen's cells and the top of the sky, where ants drop in from, are always open.
  claim every spot in 0..grid.cell_count {
    if land.is_kept_open(spot) { @ground[spot] is :air }
  }
  claim every spot, laid in @marks { marks.may_lie_on(laid.mark, spot) }
  // No spoil ever lies where earth was dug. `tick` claims that all such cells are remembered.
  claim every spot in @dug { @ground[spot] is :air | :wall }
  // No two termites share an id, so the inspector can't take one for another.
  // allow(slow-guard): a colony has a few hundred termites at most
  claim every at, termite in @termites {
    termite.id <= @born and every earlier in 0..at { @termites[earlier].id < termite.id }
  }
  // Scent is the player's only tool. Apart from time passing, nothing else changes a colony.
  claim every pub method except [tick] { identical(self, Colony { ..old self, marks: @marks }) }

pub Colony is Bytes

const founders = 21

pub fn Colony.new(place: Land, seed: Int) -> Colony {
  var rng = random.new(seed)
  shaped = land.shape(place, edit rng)
  var colony = Colony { land: place, ground: shaped, rng, dug: land.first_nest(shaped) }
  plants.renew(edit colony.plants, shaped, plants.Kind.grass.most_loads)
  for x in -9..-3 {
    colony.gardens[spot_at(land.shaft_x + x, land.ground_y + 4)] = Garden { mulch: 2, meals: 7 }
  }

  // One shaft hasn't been enough to keep their air fresh.
  for spot, is_inside in ground.nest_around(land.queen_spot, colony.places()) {
    if is_inside { colony.climate.stale[spot] = 25 * air.percent }
  }

  // The founders are of different ages, so that they don't all eat or die at once.
  for n in 0..founders {
    colony.add_termite(land.queen_spot - 2 - n % 8, is_winged: false)
    colony.termites[n].age = n * lifespan / (2 * founders)
    colony.termites[n].needs.hunger = n * mind.hungry / founders
  }

  colony
}

pub fn Colony.weather(self) -> Weather { weather.weather_at(@calendar, @land) }

pub fn Colony.places(self) -> Places {
  claim every spot in 0..grid.cell_count { (result[spot] is :solid) == (@ground[spot] is not :air) }

  // The weather never reaches under a roof.
  claim every spot in 0..grid.cell_count {
    if ground.is_roofed(@ground, spot) { not result[spot].is_outdoors }
  }

  // A cell is flooded just when it's open, out of the weather and full of water.
  claim every spot in 0..grid.cell_count {
    (result[spot] is :flooded)
      == (@ground[spot] is :air and not result[spot].is_outdoors and @water[spot] == water.full)
  }

  // The sky is the part of the outdoors that has nothing to cling to.
  claim every spot in 0..grid.cell_count {
    (result[spot] is :sky) == (result[spot].is_outdoors and not ground.can_cling(@ground, spot))
  }

  // Any room that soil, mud and rock shut off from the sky is one that the claims on air cover.
  claim every room: Set<Spot> {
    if ground.is_walled_in(room, @ground) { air.is_sealed(room, result) }
  }

  var places: Places = ground.survey(@ground)
  water.mark_flooded(edit places, @water)
  prove every room: Set<Spot>, spot: Spot {
    if ground.is_walled_in(room, @ground) and room.has(spot) { ground.is_roofed(@ground, spot) }
  } by {
    ground.walls_make_a_roof(room, @ground, spot)
  }

  places
}

// This and `wipe` are all that the player can do to a colony.
pub fn Colony.lay(edit self, mark: Mark, aim: Spot) {
  spot = marks.target(mark, aim, @ground, @places())
  if mark is :forage | :alarm and @is_vent(spot) { fail marks.Refusal.on_vent }
  @marks[spot] = marks.fresh(mark)
}

pub fn Colony.wipe(edit self, spot: Spot) { _ = @marks.swap_remove(spot) }

// Time stops for a colony that has fallen.
pub fn Colony.tick(edit self, holds_season: Bool = false) {
  // Soil never appears or vanishes. No earth is ever put back, so every heap and wall was dug.
  claim @soil() == (old self).soil()
  claim is_only_worked(old @ground, @ground)

  // A cell counts as dug from the moment that its earth goes, and for ever. No other cell does.
  claim remembers_digging(old self, self)

  // Earth goes only from where there was dig scent, and wall from there or from a vent. Wall
  // appears only on build scent or in a vent.
  claim every spot in 0..grid.cell_count {
    if @ground[spot] != (old @ground)[spot] {
      ((old @ground)[spot] is :air | :heap
          or marks.is_marked(old @marks, spot, :dig)
          or (old self).is_shut_vent(spot))
        and (@ground[spot] is not :wall
          or marks.is_marked(old @marks, spot, :build)
          or (old self).is_vent(spot))
    }
  }

  // Vent scent never fades, and no work uses it up.
  claim marks.keeps_vents(old @marks, @marks)

  // The nest needs airing from when the queen's air shows 45% stale until it shows 30%.
  claim (old self).has_fallen()
    or @was_airing == {
      stale = (old @climate).at(land.queen_spot).stale
      stale >= 45 or (old @was_airing and stale > 30)
    }

  // The earth under the queen is never dug.
  claim every spot in 0..grid.cell_count {
    if land.is_under_throne(spot) and (old @ground)[spot] is :earth { @ground[spot] is :earth }
  }

  // Whatever soil leaves a cell or arrives in one, its carrier is beside that cell and says so. A
  // carrier that dies in this very tick, of age or hunger, is no longer there to ask.
  claim every spot in 0..grid.cell_count {
    if was_lifted(spot, old @ground, @ground) {
      (any termite in @termites { has_lifted(termite, spot, (old @ground)[spot], old @marks) })
        or is_dying_beside(old @termites, spot, :nothing)
    }
  }

  claim every spot in 0..grid.cell_count {
    if was_set(spot, old @ground, @ground) {
      (any termite in @termites { has_set(termite, spot, @ground[spot], old @marks) })
        or is_dying_beside(old @termites, spot, :mud)
    }
  }

  // A cell that's dug out has air like that of the cells beside it.
  claim every spot in 0..grid.cell_count {
    if (old @ground)[spot] is not :air and @ground[spot] is :air {
      air.is_like_its_neighbors(spot, @climate.stale, (old self).places(), @ground)
    }
  }

  // No air in a sealed room gets fresher than its freshest was, whatever is dug or built in it.
  claim every room: Set<Spot>, low: Int, spot: Spot {
    if air.is_sealed(room, (old self).places())
        and air.is_between(old @climate.stale, room, low, 100 * air.percent)
        and (room.has(spot) or air.is_enclosed(spot, room, (old self).places()))
        and @ground[spot] is :air {
      @climate.stale[spot] >= low
    }
  }

  // Nothing outside a sealed room fouls it. No cell of it gets staler than its stalest was, except
  // by the breath of what's living in that cell.
  claim every room: Set<Spot>, high: Int, spot: Spot {
    if air.is_sealed(room, (old self).places())
        and air.is_between(old @climate.stale, room, 0, high)
        and room.has(spot) {
      @climate.stale[spot] <= high + climate.stale_per_breath * (old self).most_breaths(spot)
    }
  }

  // Each termite chose from its own needs and this tick's scents in the cell where it stood. It
  // has done as its reason says, and has gone at most one step.
  claim Colony.smells.calls.size <= 1
  claim (old self).has_fallen()
    or any Colony.smells(_, surveyed, _, _) returned scents {
      surveyed == (old self).places() and every termite in @termites {
        any earlier: Termite {
          (old self).is_due_a_turn(earlier) and took_its_turn(earlier, termite, surveyed, scents)
        }
      }
    }

  // No ant jumps over a wall, and no flier is in one.
  claim every ant in @ants { has_walked(ant, old @ants) }
  claim (old self).has_fallen() or @has_clear_fliers()

  if @has_fallen() { return }

  // Workers answer the call that the player was last shown, before the air and the clock move on.
  from_vents = @vent_sources()
  @was_airing = @needs_airing()
  places = @places()
  @run_surroundings(places, holds_season)
  spec aired = @climate.stale
  @open_tally()
  @run_gardens()
  @run_queen()
  @run_nursery()
  @run_swarm(places)
  burrows = ground.burrows(land.queen_spot, @ground, places)
  smells = @smells(places, burrows, from_vents)
  @run_termites(places, burrows, smells)
  prove every room: Set<Spot>, low: Int {
    if air.is_sealed(room, places)
        and air.is_between(old @climate.stale, room, low, 100 * air.percent) {
      air.is_between(@climate.stale, room, low, 100 * air.percent)
    }
  }

  prove every spot in 0..grid.cell_count {
    @climate.stale[spot] <= aired[spot] + climate.stale_per_breath * (old self).most_breaths(spot)
  }

  @climate.fill_dug(places, @ground)
  @run_ants(places, smells)
  @remove_departed()
  @close_tally()
}

// The scents in every cell as things stand, with any that the player has just laid. A vent's is
// given at its full strength, and not cut down to reach just its crew.
pub fn Colony.smells_now(self) -> Smells {
  places = @places()
  burrows = ground.burrows(land.queen_spot, @ground, places)
  scent.spread(@sources(places, burrows) + @vent_sources(), places)
}

fn Colony.smells(self, places: Places, burrows: Region, from_vents: [Source]) -> Smells {
  // What's claimed of how a scent spreads is true of the scents that termites are given.
  claim any scent.spread(origins, through) returned _ {
    through == places and scent.is_traceable(result, origins, places)
  }

  others = @sources(places, burrows)
  if from_vents.any(vent => vent.scent is :vent_to_open) {
    @smells_with_crews(others, from_vents, places)
  } else {
    scent.spread(others + from_vents, places)
  }
}

// All that gives off a scent, apart from vents.
fn Colony.sources(self, places: Places, burrows: Region) -> List<Source> {
  var sources: List<Source> = [source(:queen, land.queen_spot)]
  @add_masonry_sources(edit sources, places, burrows)
  @add_garden_sources(edit sources, places)
  @add_feeding_sources(edit sources)
  @add_nursery_sources(edit sources, places)
  @add_raid_sources(edit sources)
  @add_swarm_sources(edit sources, places)
  sources
}

// The part of a tick that would go on with no colony there: time, scent, weather and plants.
fn Colony.run_surroundings(edit self, places: Places, holds_season: Bool) {
  claim marks.has_no_new_orders(old @marks, @marks) and marks.keeps_vents(old @marks, @marks)
  claim every room: Set<Spot>, low: Int, high: Int {
    if air.is_sealed(room, places) and air.is_between(old @climate.stale, room, low, high) {
      air.is_between(@climate.stale, room, low, high)
    }
  }

  @calendar.advance(holds_season)
  marks.fade(edit @marks)
  now = @weather()
  if now.is_raining { water.rain(edit @water, @ground, places, edit @rng) }
  water.flow(edit @water, places, edit @rng)
  @climate.ventilate(places, now)
  if @calendar.tick % climate.seep_period == 0 { @climate.seep(places, @land, @water) }
  if @calendar.day == 0 and @calendar.tick == 0 { plants.renew(edit @plants, @ground, 0) }
  plants.grow(edit @plants, @ground, @calendar.season(), @land, edit @rng)
}

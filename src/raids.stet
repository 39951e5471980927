// Ants. They come at dusk, in greater numbers the more openings the nest has, and follow the smell
// of the young through whichever opening is nearest to it.
part of colony

pub data Ant {
  spot: Spot,
  health: Int = 16,
  // It turns for home when this runs out, or once it has prey.
  patience: Int = ant_patience,
  has_prey: Bool = false,
}

const ant_patience = 330

pub fn Ant.has_just_come(self) -> Bool { @patience == ant_patience - 1 }
pub fn Ant.is_leaving(self) -> Bool { @has_prey or @patience <= 0 }

// An ant that can't get home dies this long after it gave up.
const ant_endurance = day_ticks

// It takes this many alarmed biters to hold an ant where it is.
const pinning_crowd = 3

// How many ants come at dusk on this day. The first season has only a lone scout.
pub fn raid_size(calendar: Calendar, place: Land, openings: Size) -> Int {
  claim if openings == 0 { result == 0 }

  if openings == 0 { return 0 }
  if calendar.seasons_past == 0 {
    return if calendar.day >= 2 { 1 } else { 0 }
  }

  if calendar.day % 2 == 0 { return 0 }
  calendar.year() + land.ants_per_opening(place) * openings
}

fn Colony.run_ants(edit self, places: Places, smells: Smells) {
  claim @soil() == (old self).soil()
  claim are_unharmed_or_killed(old @termites, @termites)
  claim every ant in @ants { has_walked(ant, old @ants) }

  if @calendar.tick == weather.dusk {
    edge = ground.landing(@ground, if @rng.chance(0.5) { 0 } else { grid.width - 1 })
    for _ in 0..raid_size(@calendar, @land, @opening_count(places)) {
      @ants.push(Ant { spot: edge })
    }
  }

  for at in 0..@ants.size {
    var ant = @ants[at]
    ant.patience -= 1
    if ant.health > 0 and not @fight(ant.spot) and not @plunder(edit ant) and @rng.chance(0.7) {
      ant.spot = if places[ant.spot] is :sky {
        @fallen(ant.spot)
      } else {
        @step(ant.spot, if ant.is_leaving() { :ant_trail } else { :prey }, places, smells)
      }
    }

    @ants[at] = ant
  }

  @ants.retain(ant => {
    is_home = ant.is_leaving() and (column(ant.spot) == 0 or column(ant.spot) == grid.width - 1)
    ant.health > 0 and ant.patience > -ant_endurance and not is_home
  })
}

// An ant strikes back at those that are biting it. Returns whether they're holding it there.
fn Colony.fight(edit self, spot: Spot) -> Bool {
  claim @soil() == (old self).soil()
  claim are_unharmed_or_killed(old @termites, @termites)

  var has_struck = false, holders = 0
  for edit termite in @termites {
    if termite.reason() is not :biting or distance(termite.spot, spot) > 1 { continue }
    if not has_struck and @rng.chance(0.03) { termite.is_gone = true }
    has_struck = true
    if termite.thought is some(thought) and thought.whiff.has(:alarm) { holders += 1 }
  }

  holders >= pinning_crowd
}

// Seizes one of the young, or bites the queen if there are none. Returns whether it did either.
fn Colony.plunder(edit self, edit ant: Ant) -> Bool {
  if ant.is_leaving() { return false }
  if within_reach(ant.spot, spot => @young.has(spot)) is some(spot) {
    _ = @young.swap_remove(spot)
    ant.has_prey = true
    @stolen += 1
    return true
  }

  if not @young.is_empty() or within_reach(ant.spot, land.is_throne) is none { return false }
  @queen.health = max(@queen.health - 1, 0)
  true
}

// A fight keeps the alarm scent around it fresh.
fn Colony.bite(edit self, from: Spot) -> Bool {
  claim marks.keeps_vents(old @marks, @marks)

  at = @ants.find_where(ant => distance(ant.spot, from) <= 1) else return false
  if @rng.chance(0.3) { @ants[at].health -= 1 }
  for spot, edit laid in @marks {
    if laid.mark is :alarm and distance(spot, from) <= Scent.ant.strength {
      laid = marks.fresh(:alarm)
    }
  }

  true
}

fn Colony.add_raid_sources(self, edit sources: List<Source>) {
  for spot, laid in @marks {
    if laid.mark is :alarm { sources.push(source(:alarm, spot)) }
  }

  if @ants.is_empty() { return }
  for ant in @ants { sources.push(source(:ant, ant.spot)) }
  for spot, _ in @young { sources.push(source(:prey, spot)) }
  if @young.is_empty() { sources.push(source(:prey, land.queen_spot)) }
  for x in [0, grid.width - 1] { sources.push(source(:ant_trail, ground.landing(@ground, x))) }
}

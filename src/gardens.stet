// Foraging, and the fungus gardens that turn what's foraged into meals.
part of colony

pub data Garden {
  // How many more meals its leaves will make.
  mulch: Size = 0,
  meals: Size = 0,
  growth: Size = 0,
  mold: Size = 0,
}

const meals_per_load = 2
const most_mulch = 6
const most_meals = 8

// A meal takes 110 ticks to grow at 100%.
const growth_per_meal = 110 * 100

// Mold is smelled from the first of these, and stops the fungus at the second.
pub const smelly_mold = 600
pub const choking_mold = 1200

// Foragers harvest the plants within this many cells of forage scent.
const forage_reach = 5

// The floor of a chamber is nursery within this many cells of the queen, and garden beyond that.
pub const nursery_reach = 10

pub type Floor = nursery | garden

// Says what this cell is good for. A chamber is at least two cells high and wide, and has a roof.
pub fn Colony.floor_at(self, spot: Spot, places: Places) -> Floor? {
  if places[spot] is not :indoors or not ground.is_solid(@ground, beside(spot, :down)) {
    return none
  }

  is_roomy = [-1, 1].any(dx => [(0, -1), (dx, 0), (dx, -1)].all(((x, y)) => {
    shifted(spot, x, y) is some(next) and places[next] is :indoors
  }))

  if not is_roomy or land.is_throne(spot) or ground.landing(@ground, column(spot)) == spot {
    return none
  }

  if distance(spot, land.queen_spot) <= nursery_reach { :nursery } else { :garden }
}

// Nothing is put on a floor that's wet, or that's about to be dug away or built on.
fn Colony.is_free_floor(self, spot: Spot, floor: Floor, places: Places) -> Bool {
  @floor_at(spot, places) == floor
    and @ground[spot] is :air
    and not @is_furnished(spot)
    and @water[spot] == 0
    and not marks.is_marked(@marks, beside(spot, :down), :dig)
    and not marks.is_marked(@marks, spot, :build)
    and not (@is_vent(spot) or @is_vent(beside(spot, :down)))
}

fn Colony.is_furnished(self, spot: Spot) -> Bool { @gardens.has(spot) or @young.has(spot) }

pub fn Colony.meals(self) -> Int { @gardens.values().sum(garden => garden.meals) }

fn Colony.run_gardens(edit self) {
  claim every spot in 0..grid.cell_count {
    climate.is_breathed(
      old @climate.stale,
      @climate.stale,
      spot,
      if (old @gardens).has(spot) { 2 } else { 0 },
    )
  }

  @gardens.retain(
    (spot, _) => @water[spot] < water.harmful and ground.is_solid(@ground, beside(spot, :down))
  )
  for spot, edit garden in @gardens {
    invariant every cell in 0..grid.cell_count {
      climate.is_breathed(
        old @climate.stale,
        @climate.stale,
        cell,
        if (old @gardens).has(cell) and not _rest.has(cell) { 2 } else { 0 },
      )
    }

    reading = @climate.at(spot)
    garden.mold = min(garden.mold + if reading.damp > 90 { 3 } else { 1 }, choking_mold)
    if garden.mulch == 0 or garden.meals >= most_meals or garden.mold == choking_mold { continue }
    @climate.breathe(spot, 2)
    garden.growth += comfort.of_fungus(reading).percent
    if garden.growth >= growth_per_meal {
      garden = Garden { ..garden, mulch: garden.mulch - 1, meals: garden.meals + 1, growth: 0 }
    }
  }
}

// Returns the forage scent that covers this plant, if there's anything on it to take.
fn Colony.forage_mark_for(self, spot: Spot) -> Spot? {
  if (try @plants.get(spot)).loads == 0 { return none }
  for at, laid in @marks {
    if laid.mark is :forage and (column(at) - column(spot)).abs() <= forage_reach { return at }
  }

  none
}

// A harvest renews the scent that led to it, and a wasted trip wears that scent away.
fn Colony.harvest(edit self, edit termite: Termite) -> Bool {
  claim marks.keeps_vents(old @marks, @marks)
  claim if termite != old termite {
    is_done_within_reach(:foraging, termite.spot, old self, self)
  }

  spot = within_reach(termite.spot, spot => @forage_mark_for(spot) is not none) else {
    if edit @marks.get(termite.spot) is some(laid) and laid.mark is :forage {
      laid.ticks_left -= 10
    }

    return false
  }

  if not @rng.chance(0.25) { return true }
  if @forage_mark_for(spot) is some(at) { @marks[at] = marks.fresh(:forage) }
  if edit @plants.get(spot) is some(plant) { plant.loads -= 1 }
  termite.needs.load = :leaves
  prove shows_job_done(:foraging, spot, old self, self)
  true
}

fn Colony.wants_leaves(self, spot: Spot) -> Bool {
  @gardens.get(spot) is some(garden) and garden.mulch + meals_per_load <= most_mulch
}

fn Colony.mulch(edit self, edit termite: Termite, places: Places) -> Bool {
  claim if result {
    is_done_within_reach(:mulching, termite.spot, old self, self)
  }

  spot = within_reach(termite.spot, spot => @wants_leaves(spot))
    else within_reach(termite.spot, spot => @is_free_floor(spot, :garden, places))
    else return false
  @gardens.get_or_insert(spot, Garden {}).mulch += meals_per_load
  termite.needs.load = :nothing
  prove shows_job_done(:mulching, spot, old self, self)
  true
}

fn Colony.is_moldy(self, spot: Spot) -> Bool {
  @gardens.get(spot) is some(garden) and garden.mold >= smelly_mold
}

fn Colony.weed(edit self, from: Spot) -> Bool {
  spot = within_reach(from, spot => @is_moldy(spot)) else return false
  if @rng.chance(0.1) and edit @gardens.get(spot) is some(garden) { garden.mold = 0 }
  true
}

fn Colony.add_garden_sources(self, edit sources: List<Source>, places: Places) {
  // This is weaker than the plants that it covers, so that foragers go on to those.
  for spot, laid in @marks {
    if laid.mark is :forage {
      sources.push(Source { scent: :forage, spot, strength: Scent.forage.strength - 20 })
    }
  }

  for spot, _ in @plants {
    if @forage_mark_for(spot) is not none { sources.push(source(:forage, spot)) }
  }

  for spot, _ in @gardens {
    if @wants_leaves(spot) { sources.push(source(:garden, spot)) }
    if @is_moldy(spot) { sources.push(source(:mold, spot)) }
  }

  for spot, place in places {
    if place is :indoors and @is_free_floor(spot, :garden, places) {
      sources.push(source(:garden, spot))
    }
  }
}

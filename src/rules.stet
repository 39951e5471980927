// The terms that the claims on a tick are stated in. None of this is compiled into the game.
part of colony

// This termite is in the colony, or is what one of its young would grow up into.
spec fn Colony.is_due_a_turn(self, termite: Termite) -> Bool {
  @termites.has(termite) or @is_newborn(termite)
}

spec fn Colony.is_newborn(self, termite: Termite) -> Bool {
  @young.get(termite.spot) is some(young)
    and termite.id > @born
    and termite.needs == Needs { bent: termite.needs.bent, is_winged: young.is_winged }
    and termite.age == 0
    and not termite.is_gone
}

// A termite's thought was made from its own needs, a moment on, and the scents where it stood.
spec fn chose_for_itself(before: Termite, after: Termite, places: Places, smells: Smells) -> Bool {
  after.id == before.id
    and after.thought is some(thought)
    and thought.whiff == smells[before.spot]
    and thought.needs.bent == before.needs.bent
    and thought.needs.is_winged == before.needs.is_winged
    and thought.needs.load == before.needs.load
    and thought.needs.hunger == before.needs.hunger + 1
    and (thought.needs.exposure - before.needs.exposure).abs() <= 1
    and thought.needs.is_falling == (places[before.spot] is :sky)
}

// What finishing the job that a reason names does to a termite, written out from the reason's
// words.
spec fn needs_when_done(reason: Reason, needs: Needs) -> Needs {
  match reason {
    :digging | :fetching_mud | :opening_vent | :fetching_vent_mud => Needs { ..needs, load: :mud }
    :foraging => Needs { ..needs, load: :leaves }
    :fetching_meal => Needs { ..needs, load: :fungus }
    :fetching_egg => Needs { ..needs, load: :egg }
    :building | :tipping | :dropping_mud | :mulching | :discarding => Needs {
      ..needs,
      load: :nothing,
    }
    :feeding_queen | :feeding_young | :returning_meal => Needs { ..needs, load: :nothing }
    :bedding_egg | :returning_egg | :shutting_vent => Needs { ..needs, load: :nothing }
    :eating => Needs { ..needs, hunger: 0 }
    :snacking => Needs { ..needs, load: :nothing, hunger: 0 }
    :wandering | :going_home | :sheltering | :waiting | :stuck | :falling => needs
    :weeding | :rallying | :biting | :flying => needs
  }
}

// A termite has finished the job that it names without moving, or else is as it was when it chose.
// A job that needs nothing but its load is always finished, and a fall is straight down.
spec fn did_as_it_says(before: Termite, after: Termite) -> Bool {
  after.thought is some(thought) and {
    is_done =
      after.spot == before.spot and after.needs == needs_when_done(thought.reason, thought.needs)
    is_on_its_way = after.needs == thought.needs
    (thought.reason is :falling) == thought.needs.is_falling and match thought.reason {
      :snacking | :discarding | :dropping_mud => is_done
      :falling =>
        is_on_its_way and (after.spot == before.spot or after.spot == before.spot + grid.width)
      else => is_done or is_on_its_way
    }
  }
}

spec fn took_its_turn(before: Termite, after: Termite, places: Places, smells: Smells) -> Bool {
  chose_for_itself(before, after, places, smells)
    and did_as_it_says(before, after)
    and distance(before.spot, after.spot) <= 1
    and after.age <= before.age + 1
    and (after.is_gone == before.is_gone or after.reason() is :flying | :biting)
}

// What finishing that job does to the cell that it's done in. A load comes from somewhere and goes
// somewhere, unless the reason says that it's eaten or dropped.
spec fn shows_job_done(reason: Reason, spot: Spot, before: Colony, after: Colony) -> Bool {
  match reason {
    :digging => before.ground[spot].is_soil and after.ground[spot] is :air
    :fetching_mud | :fetching_vent_mud => (before.ground[spot] is :heap
        and after.ground[spot] is :air)
      or (before.pellets.has(spot) and after.pellets.size == before.pellets.size - 1)
    :building | :shutting_vent => before.ground[spot] is :air and after.ground[spot] is :wall
    :opening_vent => before.ground[spot] is :wall and after.ground[spot] is :air
    :tipping => before.ground[spot] is :air and after.ground[spot] is :heap
    :dropping_mud => after.pellets == before.pellets + [spot]
    :foraging => after.loads_at(spot) == before.loads_at(spot) - 1
    :mulching => after.mulch_at(spot) > before.mulch_at(spot)
    :eating | :fetching_meal => after.meals_at(spot) == before.meals_at(spot) - 1
    :returning_meal => after.meals_at(spot) == before.meals_at(spot) + 1
    :feeding_queen => land.is_throne(spot) and before.queen.hunger > 0 and after.queen.hunger == 0
    :feeding_young => before.young.get(spot) is some(larva)
      and larva.is_hungry()
      and after.young.get(spot) is some(fed)
      and fed.meals == larva.meals + 1
    :fetching_egg => land.is_throne(spot) and after.queen.eggs == before.queen.eggs - 1
    :returning_egg => land.is_throne(spot) and after.queen.eggs == before.queen.eggs + 1
    :bedding_egg => not before.young.has(spot) and after.young.has(spot)
    else => false
  }
}

spec fn is_done_within_reach(reason: Reason, from: Spot, before: Colony, after: Colony) -> Bool {
  reason is :snacking | :discarding or any spot in 0..grid.cell_count {
    distance(spot, from) <= 1 and shows_job_done(reason, spot, before, after)
  }
}

spec fn Colony.loads_at(self, spot: Spot) -> Int { @plants.get(spot)?.loads else 0 }
spec fn Colony.mulch_at(self, spot: Spot) -> Int { @gardens.get(spot)?.mulch else 0 }
spec fn Colony.meals_at(self, spot: Spot) -> Int { @gardens.get(spot)?.meals else 0 }

// No open cell beside `from` smells more of this scent than both `from` and `to` do.
spec fn is_best_step(
  from: Spot,
  to: Spot,
  scent: Scent,
  smells: Smells,
  places: Places,
  soil: Ground,
) -> Bool {
  every side: Side {
    if beside(from, side) is some(next) and places[next].is_walkable and soil[next] is :air {
      smells[next].of(scent) <= max(smells[from].of(scent), smells[to].of(scent))
    }
  }
}

// The most breaths that can be taken in this cell in a tick. A larva takes two, and a worker's one
// as well in the tick that it grows up.
spec fn Colony.most_breaths(self, spot: Spot) -> Int {
  (if spot == land.queen_spot { 6 } else { 0 })
    + (if @gardens.has(spot) { 2 } else { 0 })
    + (if @young.has(spot) { 3 } else { 0 })
    + crowd(@termites, spot)
}

spec fn crowd(termites: [Termite], spot: Spot) -> Int {
  termites.count(termite => termite.spot == spot)
}

// Soil has been taken out of this cell, or put into it. In one tick, both can happen.
spec fn was_lifted(spot: Spot, before: Ground, after: Ground) -> Bool {
  after[spot] != before[spot] and before[spot] is not :air
}

spec fn was_set(spot: Spot, before: Ground, after: Ground) -> Bool {
  after[spot] != before[spot] and after[spot] is not :air
}

// The dug cells are those that were already, and those whose earth has gone since.
spec fn remembers_digging(before: Colony, after: Colony) -> Bool {
  every spot in 0..grid.cell_count {
    after.dug.has(spot)
      == (before.dug.has(spot)
        or (before.ground[spot] is :earth and after.ground[spot] is not :earth))
  }
}

// This termite is beside the cell and holds a new load of mud, for a reason that fits what was
// there.
spec fn has_lifted(termite: Termite, spot: Spot, was: Material, orders: Marks) -> Bool {
  distance(termite.spot, spot) == 1 and termite.needs.load is :mud and match termite.reason() {
    :digging => marks.is_marked(orders, spot, :dig)
    :fetching_mud | :fetching_vent_mud => was is :heap
    :opening_vent => was is :wall and marks.is_marked(orders, spot, :vent)
    else => false
  }
}

// This termite is beside the cell and has put its mud down, for a reason that fits what's there
// now.
spec fn has_set(termite: Termite, spot: Spot, now: Material, orders: Marks) -> Bool {
  distance(termite.spot, spot) == 1 and termite.needs.load is :nothing and match termite.reason() {
    :building => now is :wall and marks.is_marked(orders, spot, :build)
    :shutting_vent => now is :wall and marks.is_marked(orders, spot, :vent)
    :tipping => now is :heap
    else => false
  }
}

// Each change to the ground is the work of one of these termites, who have had their turns.
spec fn is_work_of(termites: [Termite], before: Ground, after: Ground, orders: Marks) -> Bool {
  (every spot in 0..grid.cell_count {
    if was_lifted(spot, before, after) {
      any termite in termites { has_lifted(termite, spot, before[spot], orders) }
    }
  })
    and (every spot in 0..grid.cell_count {
      if was_set(spot, before, after) {
        any termite in termites { has_set(termite, spot, after[spot], orders) }
      }
    })
}

// One of these termites is beside the cell with this load, and its next turn will be its last.
spec fn is_dying_beside(termites: [Termite], spot: Spot, load: mind.Load) -> Bool {
  any termite in termites {
    distance(termite.spot, spot) == 1
      and termite.needs.load == load
      and (termite.is_gone
        or termite.age + 1 >= lifespan
        or termite.needs.hunger + 1 >= mind.starved)
  }
}

// Nothing has happened to any termite, except that one which was attacking may have been killed.
spec fn are_unharmed_or_killed(before: [Termite], after: [Termite]) -> Bool {
  after.size == before.size and every at, termite in before {
    after[at] == termite
      or (termite.reason() is :biting and after[at] == Termite { ..termite, is_gone: true })
  }
}

// This isn't a claim on the type, since an older save can have a flier that was built over.
spec fn Colony.has_clear_fliers(self) -> Bool {
  every flier in @fliers { @ground[flier] is :air }
}

// This ant is at most a step from where one of these was, or from the edge that raids come from.
spec fn has_walked(ant: Ant, before: [Ant]) -> Bool {
  column(ant.spot) <= 1
    or column(ant.spot) >= grid.width - 2
    or any earlier in before { distance(earlier.spot, ant.spot) <= 1 }
}

// A chain of open cells joins the queen to the top of the sky.
spec fn reaches_sky(soil: Ground) -> Bool { ground.is_joined(land.queen_spot, 0, soil) }

// The four rules for a vent's call, written out from NOTES.md.
spec fn call_by_the_rules(colony: Colony) -> Call {
  stale = colony.climate.at(land.queen_spot).stale
  if not reaches_sky(colony.ground) { return :sealed }
  if stale >= 45 or (stale > 30 and colony.was_airing) { return :stale }
  if colony.weather().celsius.round() < 16.0 { return :cold }
  if any ant in colony.ants { not ant.has_prey and ant.patience > 0 } { :ants } else { :warm }
}

// Each termite that's joined to the queen would still be in this ground, unless it's in the vent.
spec fn Colony.keeps_termites_joined(self, soil: Ground, vent: Spot) -> Bool {
  (every termite in @termites {
    termite.spot == vent or stays_joined(termite.spot, @ground, soil)
  }) and every flier in @fliers { flier == vent or stays_joined(flier, @ground, soil) }
}

spec fn stays_joined(spot: Spot, before: Ground, after: Ground) -> Bool {
  if ground.is_joined(land.queen_spot, spot, before) {
    ground.is_joined(land.queen_spot, spot, after)
  }
}

// If a vent has been filled, the nest isn't sealed and no termite at all has lost its way home.
spec fn shuts_vents_safely(before: Colony, after: Ground) -> Bool {
  every vent in 0..grid.cell_count {
    if before.is_vent(vent) and before.ground[vent] is :air and after[vent] is not :air {
      reaches_sky(after)
        and (every termite in before.termites { stays_joined(termite.spot, before.ground, after) })
        and every flier in before.fliers { stays_joined(flier, before.ground, after) }
    }
  }
}

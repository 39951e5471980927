// What each termite does in a tick: it sniffs, decides, and then acts on its reason.
part of colony

pub data Termite {
  id: Int,
  spot: Spot,
  needs: Needs,
  age: Size = 0,
  // It was killed or flew off in this tick.
  is_gone: Bool = false,
  // Its latest choice, which is what it acted on. It's none until the termite has had a turn.
  thought: Thought? = none,
}

pub fn Termite.reason(self) -> Reason { @thought?.reason else :wandering }

pub const lifespan = 20 * day_ticks

// A termite's exposure rises in air that's outside this range.
const coldest_bearable = 11
const hottest_bearable = 39

// Termites pause now and then, which keeps a crowd from walking as one.
const step_chance = 0.85

fn Colony.add_termite(edit self, spot: Spot, is_winged: Bool) {
  proved require @ground[spot] is :air

  bent = [Bent.mason, Bent.forager, Bent.nurse][@born % 3]
  @born += 1
  @termites.push(Termite { id: @born, spot, needs: Needs { bent, is_winged } })
}

// How many workers have no way to the queen. This is for the player, and no termite knows it.
pub fn Colony.cut_off(self) -> Size {
  claim result == @termites.count(termite => {
    not termite.needs.is_winged and not ground.is_joined(land.queen_spot, termite.spot, @ground)
  })

  joined = ground.joined_to(land.queen_spot, @ground)
  @termites.count(termite => not termite.needs.is_winged and not joined[termite.spot])
}

fn Colony.run_termites(edit self, places: Places, burrows: Region, smells: Smells) {
  proved require burrows[land.queen_spot]
  claim @soil() == (old self).soil()
  claim is_only_worked(old @ground, @ground)
  claim remembers_digging(old self, self)
  claim if (old self).has_clear_fliers() { @has_clear_fliers() }
  claim every spot in 0..grid.cell_count {
    climate.is_breathed(old @climate.stale, @climate.stale, spot, crowd(old @termites, spot))
  }

  claim marks.keeps_vents(old @marks, @marks)
  claim @termites.size == old @termites.size
  claim is_work_of(@termites, old @ground, @ground, old @marks)
  claim every at, termite in @termites {
    took_its_turn((old @termites)[at], termite, places, smells)
  }

  for at in 0..@termites.size {
    invariant marks.has_no_new_orders(old @marks, @marks) and marks.keeps_vents(old @marks, @marks)
    invariant every spot in 0..grid.cell_count {
      if was_lifted(spot, old @ground, @ground) {
        any done in 0..at {
          has_lifted(@termites[done], spot, (old @ground)[spot], old @marks)
        }
      }
    }

    invariant every spot in 0..grid.cell_count {
      if was_set(spot, old @ground, @ground) {
        any done in 0..at { has_set(@termites[done], spot, @ground[spot], old @marks) }
      }
    }

    invariant every later in at..@termites.size { @termites[later] == (old @termites)[later] }
    invariant every done in 0..at {
      took_its_turn((old @termites)[done], @termites[done], places, smells)
    }

    invariant every spot in 0..grid.cell_count {
      climate.is_breathed(
        old @climate.stale,
        @climate.stale,
        spot,
        crowd((old @termites)[..at], spot),
      )
    }

    @take_turn(at, places, burrows, smells)
  }
}

fn Colony.take_turn(edit self, at: Size, places: Places, burrows: Region, smells: Smells) {
  proved require at < @termites.size and burrows[land.queen_spot]
  claim @soil() == (old self).soil()
  claim is_only_worked(old @ground, @ground)
  claim remembers_digging(old self, self)
  claim if (old self).has_clear_fliers() { @has_clear_fliers() }
  claim every spot in 0..grid.cell_count {
    climate.is_breathed(
      old @climate.stale,
      @climate.stale,
      spot,
      if spot == (old @termites)[at].spot { 1 } else { 0 },
    )
  }

  claim @termites == (old @termites).with_item_at(at, @termites[at])
  claim took_its_turn((old @termites)[at], @termites[at], places, smells)

  claim marks.has_no_new_orders(old @marks, @marks) and marks.keeps_vents(old @marks, @marks)

  // This is of the ground and the termites as the last turn left them, so it holds however many
  // vents are worked in one tick.
  claim shuts_vents_safely(old self, @ground)

  // It changes the ground in one cell at most, by lifting a load out of it or setting one into it.
  claim every spot in 0..grid.cell_count {
    if @ground[spot] != (old @ground)[spot] {
      @ground == (old @ground).with_item_at(spot, @ground[spot])
        and if @ground[spot] is :air {
          has_lifted(@termites[at], spot, (old @ground)[spot], old @marks)
        } else {
          (old @ground)[spot] is :air and has_set(@termites[at], spot, @ground[spot], old @marks)
        }
    }
  }

  // If its load or its hunger has changed, the job that it names was done within its reach.
  claim if @termites[at].thought is some(chosen) and @termites[at].needs != chosen.needs {
    is_done_within_reach(chosen.reason, @termites[at].spot, old self, self)
  }

  // One that's going to eat never walks past a meal.
  claim every spot in 0..grid.cell_count {
    if @termites[at].reason() is :eating
        and distance(spot, (old @termites)[at].spot) <= 1
        and (old self).meals_at(spot) > 0 {
      @termites[at].needs.hunger == 0
    }
  }

  // A termite that walks takes the best step toward the scent that its reason names.
  claim if @termites[at].reason().follows is some(scent)
      and @termites[at].spot != (old @termites)[at].spot {
    is_best_step((old @termites)[at].spot, @termites[at].spot, scent, smells, places, @ground)
  }

  // One that says it's falling has dropped, unless something has just been put under it.
  claim if @termites[at].reason() is :falling
      and beside((old @termites)[at].spot, :down) is some(below) {
    @termites[at].spot == below or @ground[below] is not :air
  }

  var termite = @termites[at]
  termite.feel(edit @climate, places)
  thought = mind.decide(termite.needs, smells[termite.spot], termite.reason())
  termite.thought = thought
  if termite.needs.is_falling {
    termite.spot = @fallen(termite.spot)
  } else if not @work(edit termite, thought, places, burrows) {
    termite.spot = @step(termite.spot, thought.reason.follows, places, smells)
  }

  @termites[at] = termite
}

fn Termite.feel(edit self, edit around: Climate, places: Places) {
  if not @needs.is_winged { @age += 1 }
  @needs.hunger += 1
  around.breathe(@spot, 1)
  is_bearable = coldest_bearable <= around.at(@spot).celsius <= hottest_bearable
  change = if is_bearable { -1 } else { 1 }
  @needs.exposure = (@needs.exposure + change).clamp(0, mind.unbearable)
  @needs.is_falling = places[@spot] is :sky
}

fn Termite.has_departed(self) -> Bool {
  @is_gone or @age >= lifespan or @needs.hunger >= mind.starved
}

// Mud that a termite was carrying stays where it died.
fn Colony.remove_departed(edit self) {
  claim @soil() == (old self).soil()
  claim @termites == (old @termites).filter(termite => not termite.has_departed())

  var living = List<Termite>()
  for termite in @termites {
    if not termite.has_departed() {
      living.push(termite)
    } else if termite.needs.load is :mud {
      @pellets.push(termite.spot)
    }
  }

  @termites = living
}

// Does the job that this thought calls for. Returns false if there's none within reach.
fn Colony.work(
  edit self,
  edit termite: Termite,
  thought: Thought,
  places: Places,
  burrows: Region,
) -> Bool {
  proved require thought.needs == termite.needs and burrows[land.queen_spot]
  claim @soil_at_rest() + mud_held(termite) == (old self).soil_at_rest() + mud_held(old termite)
  claim identical(@termites, old @termites)
  claim if (old self).has_clear_fliers() and (old @ground)[termite.spot] is :air {
    @has_clear_fliers()
  }

  claim marks.has_no_new_orders(old @marks, @marks) and marks.keeps_vents(old @marks, @marks)
  claim termite.needs == thought.needs
    or (result and termite.needs == needs_when_done(thought.reason, thought.needs))
  claim is_only_worked(old @ground, @ground)
  claim remembers_digging(old self, self)

  claim shuts_vents_safely(old self, @ground)

  claim if termite.needs != thought.needs {
    is_done_within_reach(thought.reason, termite.spot, old self, self)
  }

  claim every spot in 0..grid.cell_count {
    if thought.reason is :eating
        and distance(spot, termite.spot) <= 1
        and (old self).meals_at(spot) > 0 {
      termite.needs.hunger == 0
    }
  }

  // A cell changes only within this termite's reach, and for the reason that it gives.
  claim every spot in 0..grid.cell_count {
    if @ground[spot] != (old @ground)[spot] {
      distance(spot, termite.spot) <= 1 and match @ground[spot] {
        :air => (thought.reason is :digging and marks.is_marked(old @marks, spot, :dig))
          or (thought.reason is :fetching_mud | :fetching_vent_mud and (old @ground)[spot] is :heap)
          or (thought.reason is :opening_vent and (old self).is_shut_vent(spot))
        :wall => (thought.reason is :building and marks.is_marked(old @marks, spot, :build))
          or (thought.reason is :shutting_vent and (old self).is_vent(spot))
        :heap => thought.reason is :tipping
        :earth | :rock => false
      }
    }
  }

  match thought.reason {
    :digging => @dig(edit termite)
    :fetching_mud | :fetching_vent_mud => @fetch_mud(edit termite, places)
    :building => @build(edit termite)
    :tipping => @tip(edit termite, burrows)
    :dropping_mud => @drop_mud(edit termite)
    :opening_vent => @open_vent(edit termite)
    :shutting_vent => @shut_vent(edit termite)
    :foraging => @harvest(edit termite)
    :mulching => @mulch(edit termite, places)
    :weeding => @weed(termite.spot)
    :discarding => {
      termite.needs.load = :nothing
      true
    }
    :eating => @eat(edit termite)
    :snacking => {
      termite.needs = Needs { ..termite.needs, load: :nothing, hunger: 0 }
      true
    }
    :fetching_meal => @fetch_meal(edit termite)
    :feeding_queen => @feed_queen(edit termite)
    :returning_meal => @return_meal(edit termite)
    :feeding_young => @feed_young(edit termite)
    :fetching_egg => @fetch_egg(edit termite)
    :bedding_egg => @bed_egg(edit termite, places)
    :returning_egg => @return_egg(edit termite)
    :biting => @bite(termite.spot)
    :flying => @take_off(edit termite, places)
    :wandering | :waiting | :stuck => @rng.chance(0.7)
    :going_home | :sheltering | :rallying | :falling => false
  }
}

// Returns the first cell that passes the test, of this one and the four beside it.
fn within_reach(spot: Spot, test: fn(Spot) -> Bool) -> Spot? {
  if test(spot) { spot } else { ground.find_beside(spot, test) }
}

// Returns the next cell on the way up a scent, or any cell if none smells stronger than this one.
fn Colony.step(edit self, from: Spot, follows: Scent?, places: Places, smells: Smells) -> Spot {
  claim result == from or (distance(from, result) == 1 and @ground[result] is :air)
  claim if result != from and follows is some(scent) {
    is_best_step(from, result, scent, smells, places, @ground)
  }

  if not @rng.chance(step_chance) { return from }
  var best = from, strongest = -1
  first = @rng.below(4)
  for turn in 0..4 {
    next = beside(from, Side.all[(first + turn) % 4]) else continue

    // The places were surveyed before this tick's building, so the ground has the last word.
    if not places[next].is_walkable or @ground[next] is not :air { continue }
    strength = if follows is some(scent) and smells[next].of(scent) > smells[from].of(scent) {
      smells[next].of(scent)
    } else {
      0
    }

    if strength > strongest { (best, strongest) = (next, strength) }
  }

  best
}

// Something whose foothold has been carried off drops by a cell in each tick.
fn Colony.fallen(self, spot: Spot) -> Spot {
  if beside(spot, :down) is some(below) and @ground[below] is :air { below } else { spot }
}

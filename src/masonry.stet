// Digging, hauling and building. Only `lift_mud` and `set_mud` ever change the ground.
part of colony

// The chance in each tick that a digger works a load of earth free.
const dig_chance = 0.15

// All of the soil that there is: in the ground, lying in pellets, and in termites' jaws.
pub spec fn Colony.soil(self) -> Int {
  @soil_at_rest() + @termites.count(termite => termite.needs.load is :mud)
}

spec fn Colony.soil_at_rest(self) -> Int {
  @ground.count(material => material is :earth | :heap | :wall) + @pellets.size
}

spec fn mud_held(termite: Termite) -> Int {
  if termite.needs.load is :mud { 1 } else { 0 }
}

// Rock stays as it was, and there's no new earth or rock.
pub spec fn is_only_worked(before: Ground, after: Ground) -> Bool {
  every spot in 0..grid.cell_count {
    after[spot] == before[spot]
      or (before[spot] is not :rock and after[spot] is :air | :heap | :wall)
  }
}

fn Colony.lift_mud(edit self, edit termite: Termite, spot: Spot) {
  require termite.needs.load is :nothing and @ground[spot].is_soil

  if @ground[spot] is :earth { @dug.add(spot) }
  @ground[spot] = :air
  termite.needs.load = :mud
}

fn Colony.set_mud(edit self, edit termite: Termite, spot: Spot, material: Material) {
  require termite.needs.load is :mud and @ground[spot] is :air and material is :heap | :wall
  proved require not (@is_occupied(spot) or @is_furnished(spot) or land.is_kept_open(spot))
  proved require material is :wall or not @dug.has(spot)
  claim if (old self).has_clear_fliers() { @has_clear_fliers() }

  @ground[spot] = material
  termite.needs.load = :nothing
}

fn Colony.can_dig(self, spot: Spot) -> Bool {
  @ground[spot].is_soil and marks.is_marked(@marks, spot, :dig)
}

fn Colony.dig(edit self, edit termite: Termite) -> Bool {
  claim marks.keeps_vents(old @marks, @marks)
  claim if termite != old termite { is_done_within_reach(:digging, termite.spot, old self, self) }

  face = within_reach(termite.spot, spot => @can_dig(spot)) else return false
  if @rng.chance(dig_chance) {
    @lift_mud(edit termite, face)
    _ = @marks.swap_remove(face)
  }

  true
}

// Mud is taken from the outside of a heap, but not from the lining of a shaft, from under a site
// or a vent, or from a cell that's waiting to be dug.
fn Colony.is_spare_mud(self, spot: Spot, places: Places) -> Bool {
  above = beside(spot, :up) else return false
  @ground[spot] is :heap
    and places[above].is_outdoors
    and @ground[above] is :air
    and not (marks.is_marked(@marks, above, :build) or @is_vent(above) or @marks.has(spot))
    and not any_beside(spot, next => places[next] is :indoors | :flooded)
    and not land.is_throne(above)
}

fn Colony.fetch_mud(edit self, edit termite: Termite, places: Places) -> Bool {
  claim if result {
    is_done_within_reach(:fetching_mud, termite.spot, old self, self)
  }

  if @pellets.find_where(pellet => distance(pellet, termite.spot) <= 1) is some(at) {
    _ = @pellets.swap_remove(at)
    termite.needs.load = :mud
    return true
  }

  spot = within_reach(termite.spot, spot => @is_spare_mud(spot, places)) else return false
  @lift_mud(edit termite, spot)
  prove shows_job_done(:fetching_mud, spot, old self, self)
  true
}

fn Colony.drop_mud(edit self, edit termite: Termite) -> Bool {
  claim if result {
    is_done_within_reach(:dropping_mud, termite.spot, old self, self)
  }

  @pellets.push(termite.spot)
  termite.needs.load = :nothing
  prove shows_job_done(:dropping_mud, termite.spot, old self, self)
  true
}

// A new piece of wall has to join something solid.
fn Colony.can_take_wall(self, spot: Spot) -> Bool {
  @ground[spot] is :air and ground.touches_solid(@ground, spot) and not @is_furnished(spot)
}

fn Colony.is_site(self, spot: Spot) -> Bool {
  marks.is_marked(@marks, spot, :build) and @can_take_wall(spot)
}

fn Colony.is_occupied(self, spot: Spot) -> Bool {
  @termites.any(termite => termite.spot == spot)
    or @ants.any(ant => ant.spot == spot)
    or @fliers.has(spot)
}

// A termite waits beside a site that someone is standing on, and steps off one that it's on itself.
// If it walked on instead, a crowd would never leave the site clear.
fn Colony.build(edit self, edit termite: Termite) -> Bool {
  claim marks.keeps_vents(old @marks, @marks)
  claim if termite != old termite {
    is_done_within_reach(:building, termite.spot, old self, self)
  }

  site = within_reach(termite.spot, spot => @is_site(spot) and not @is_occupied(spot))
    else return is_next_to(termite.spot, spot => @is_site(spot))
  @set_mud(edit termite, site, :wall)
  _ = @marks.swap_remove(site)
  true
}

fn is_next_to(spot: Spot, test: fn(Spot) -> Bool) -> Bool {
  not test(spot) and any_beside(spot, test)
}

// Loose mud lies outdoors at a gentle slope, or banked against the lip of a shaft. So it piles up
// into a mound by itself, and never covers an opening, refills a hole in the earth, or buries what
// the player has planned or built.
fn Colony.is_tip(self, spot: Spot, burrows: Region) -> Bool {
  below = beside(spot, :down) else return false
  @ground[spot] is :air
    and @ground[below] is not :air
    and ground.landing(@ground, column(spot)) == spot
    and row(spot) >= land.highest_row
    and not (burrows[spot] or @dug.has(spot))
    and not any_beside(spot, next => burrows[next] or @ground[next] is :wall or @marks.has(next))
    and not (@marks.has(spot) or @plants.has(spot) or @is_furnished(spot))
    and @is_banked(spot, -1, burrows)
    and @is_banked(spot, 1, burrows)
}

// Near a shaft, each layer is laid from the lip outward, so that the shaft stays as narrow as it
// is.
fn Colony.is_banked(self, spot: Spot, direction: Int, burrows: Region) -> Bool {
  for reach in 1..5 {
    base = shifted(spot, direction * reach, 1) else return false
    if burrows[base] {
      return reach == 1 or ground.is_solid(@ground, shifted(spot, direction, 0))
    }

    if @ground[base] is :air { return reach > 2 }
  }

  true
}

fn Colony.tip(edit self, edit termite: Termite, burrows: Region) -> Bool {
  proved require burrows[land.queen_spot]
  claim if termite != old termite { is_done_within_reach(:tipping, termite.spot, old self, self) }

  spot = within_reach(termite.spot, spot => @is_tip(spot, burrows) and not @is_occupied(spot))
    else return is_next_to(termite.spot, spot => @is_tip(spot, burrows))
  @set_mud(edit termite, spot, :heap)
  true
}

fn Colony.add_masonry_sources(self, edit sources: List<Source>, places: Places, burrows: Region) {
  for spot, _ in @marks {
    if @can_dig(spot) { sources.push(source(:dig, spot)) }
    if @is_site(spot) { sources.push(source(:build, spot)) }
  }

  for pellet in @pellets { sources.push(source(:loose_mud, pellet)) }
  for x in 0..grid.width {
    top = ground.landing(@ground, x)
    if @is_tip(top, burrows) { sources.push(source(:open_air, top)) }
    if beside(top, :down) is some(below) and @is_spare_mud(below, places) {
      sources.push(source(:loose_mud, below))
    }
  }
}

// Digging, hauling and building. Only `lift_mud` and `set_mud` ever change the ground.
part of colony

// The chance in each tick that a digger works a load of earth free.
const dig_chance = 0.15

fn Colony.lift_mud(edit self, edit termite: Termite, spot: Spot) {
  require termite.needs.load is :nothing and @ground[spot].is_soil

  @ground[spot] = :air
  termite.needs.load = :mud
}

fn Colony.set_mud(edit self, edit termite: Termite, spot: Spot, material: Material) {
  require termite.needs.load is :mud and @ground[spot] is :air and material is :heap | :wall

  @ground[spot] = material
  termite.needs.load = :nothing
}

fn Colony.can_dig(self, spot: Spot) -> Bool {
  @ground[spot].is_soil and marks.is_marked(@marks, spot, :dig)
}

fn Colony.dig(edit self, edit termite: Termite) -> Bool {
  face = within_reach(termite.spot, spot => @can_dig(spot)) else return false
  if @rng.chance(dig_chance) {
    @lift_mud(edit termite, face)
    _ = @marks.swap_remove(face)
  }

  true
}

// Mud is taken from the outside of a heap, but not from the lining of a shaft or from under a site.
fn Colony.is_spare_mud(self, spot: Spot, places: Places) -> Bool {
  above = beside(spot, :up) else return false
  @ground[spot] is :heap
    and places[above].is_outdoors
    and @ground[above] is :air
    and not marks.is_marked(@marks, above, :build)
    and not borders_indoors(spot, places)
    and not land.is_throne(above)
}

fn borders_indoors(spot: Spot, places: Places) -> Bool {
  Side.all.any(side => beside(spot, side) is some(next) and places[next] is :indoors | :flooded)
}

fn Colony.fetch_mud(edit self, edit termite: Termite, places: Places) -> Bool {
  if @pellets.find_where(pellet => distance(pellet, termite.spot) <= 1) is some(at) {
    _ = @pellets.swap_remove(at)
    termite.needs.load = :mud
    return true
  }

  spot = within_reach(termite.spot, spot => @is_spare_mud(spot, places)) else return false
  @lift_mud(edit termite, spot)
  true
}

// A new piece of wall has to join something solid.
fn Colony.is_site(self, spot: Spot) -> Bool {
  @ground[spot] is :air
    and marks.is_marked(@marks, spot, :build)
    and ground.touches_solid(@ground, spot)
    and not @is_furnished(spot)
}

fn Colony.is_occupied(self, spot: Spot) -> Bool {
  @termites.any(termite => termite.spot == spot) or @ants.any(ant => ant.spot == spot)
}

fn Colony.build(edit self, edit termite: Termite) -> Bool {
  site =
    within_reach(termite.spot, spot => @is_site(spot) and not @is_occupied(spot)) else return false
  @set_mud(edit termite, site, :wall)
  _ = @marks.swap_remove(site)
  true
}

// Loose mud lies outdoors at a gentle slope, or banked against the lip of a shaft. So it piles up
// into a mound by itself, and never covers an opening.
fn Colony.is_tip(self, spot: Spot, places: Places) -> Bool {
  below = beside(spot, :down) else return false
  places[spot] is :surface
    and @ground[spot] is :air
    and @ground[below] is not :air
    and row(spot) >= marks.highest_row
    and not borders_indoors(spot, places)
    and not @marks.has(spot)
    and not @marks.has(below)
    and not land.is_throne(spot)
    and not @plants.has(spot)
    and not @is_furnished(spot)
    and is_banked(below, -1, places)
    and is_banked(below, 1, places)
}

fn is_banked(base: Spot, direction: Int, places: Places) -> Bool {
  for reach in 1..3 {
    next = shifted(base, direction * reach, 0) else return false
    if places[next] is not :solid { return not places[next].is_outdoors }
  }

  true
}

fn Colony.tip(edit self, edit termite: Termite, places: Places) -> Bool {
  spot = within_reach(termite.spot, spot => @is_tip(spot, places) and not @is_occupied(spot))
    else return false
  @set_mud(edit termite, spot, :heap)
  true
}

fn Colony.add_masonry_sources(self, edit sources: List<Source>, places: Places) {
  for spot, _ in @marks {
    if @can_dig(spot) { sources.push(source(:dig, spot)) }
    if @is_site(spot) { sources.push(source(:build, spot)) }
  }

  for pellet in @pellets { sources.push(source(:loose_mud, pellet)) }
  for x in 0..grid.width {
    top = ground.landing(@ground, x)
    if @is_tip(top, places) { sources.push(source(:open_air, top)) }
    if beside(top, :down) is some(below) and @is_spare_mud(below, places) {
      sources.push(source(:loose_mud, below))
    }
  }
}

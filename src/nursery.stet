// The colony's life cycle. The queen lays, a nurse carries the egg to the nursery floor, and there
// it hatches into a larva that needs three meals to grow up.
part of colony

pub data Young {
  is_winged: Bool = false,
  growth: Size = 0,
  meals: Size = 0,
  // This rises while it's hungry or can't grow at all, and falls otherwise.
  neglect: Size = 0,
}

// There are four stages, each of which takes 220 ticks at 100%. The first is the egg, and each of
// the others begins with a meal.
const growth_per_stage = 220 * 100
const stages = 4
const fatal_neglect = day_ticks

const laying_period = 60
const most_eggs = 3

pub fn Young.is_egg(self) -> Bool { @growth < growth_per_stage }
pub fn Young.is_hungry(self) -> Bool { @growth / growth_per_stage > @meals }
pub fn Young.percent_grown(self) -> Int { @growth * 100 / (stages * growth_per_stage) }

fn Colony.run_nursery(edit self) {
  claim @soil() == (old self).soil()
  claim every spot in 0..grid.cell_count {
    climate.is_breathed(
      old @climate.stale,
      @climate.stale,
      spot,
      if (old @young).has(spot) { 2 } else { 0 },
    )
  }

  claim every spot in 0..grid.cell_count {
    crowd(@termites, spot)
      <= crowd(old @termites, spot) + if (old @young).has(spot) { 1 } else { 0 }
  }

  claim every termite in @termites { (old self).is_due_a_turn(termite) }

  if @calendar.tick % laying_period == 0 and @queen.reserves > 0 and @queen.eggs < most_eggs {
    @queen.reserves -= 1
    @queen.eggs += 1
  }

  var grown = List<(Spot, Bool)>()
  for spot, edit young in @young {
    invariant every cell in 0..grid.cell_count {
      climate.is_breathed(
        old @climate.stale,
        @climate.stale,
        cell,
        if (old @young).has(cell) and not _rest.has(cell) { 2 } else { 0 },
      )
    }

    invariant every cell, larva in @young { (old @young).get(cell)?.is_winged == larva.is_winged }
    invariant every adult in grown { (old @young).get(adult.0)?.is_winged == adult.1 }
    invariant every cell in 0..grid.cell_count {
      grown.count(adult => adult.0 == cell)
        <= if (old @young).has(cell) and not _rest.has(cell) { 1 } else { 0 }
    }

    @climate.breathe(spot, 2)
    pace = if young.is_hungry() or @water[spot] >= water.harmful {
      0
    } else {
      comfort.of_young(@climate.at(spot)).percent
    }

    young.growth += pace
    young.neglect = if pace == 0 { young.neglect + 1 } else { max(young.neglect - 1, 0) }
    if young.growth >= stages * growth_per_stage { grown.push((spot, young.is_winged)) }
  }

  for at, (spot, is_winged) in grown {
    invariant @born >= old @born
    invariant every termite in @termites { (old self).is_due_a_turn(termite) }
    invariant every cell in 0..grid.cell_count {
      crowd(@termites, cell)
        == crowd(old @termites, cell) + grown[..at].count(adult => adult.0 == cell)
    }

    _ = @young.swap_remove(spot)
    @add_termite(spot, is_winged)
  }

  @young.retain((_, young) => young.neglect < fatal_neglect)
}

fn Colony.fetch_egg(edit self, edit termite: Termite) -> Bool {
  claim if result {
    is_done_within_reach(:fetching_egg, termite.spot, old self, self)
  }

  if @queen.eggs == 0 or within_reach(termite.spot, land.is_throne) is none { return false }
  @queen.eggs -= 1
  termite.needs.load = :egg
  prove within_reach(termite.spot, land.is_throne) is some(throne)
    and shows_job_done(:fetching_egg, throne, old self, self)
  true
}

fn Colony.bed_egg(edit self, edit termite: Termite, places: Places) -> Bool {
  claim if result {
    is_done_within_reach(:bedding_egg, termite.spot, old self, self)
  }

  spot =
    within_reach(termite.spot, spot => @is_free_floor(spot, :nursery, places)) else return false
  is_winged = @raises_wings()
  @young[spot] = Young { is_winged }
  termite.needs.load = :nothing
  true
}

fn Colony.return_egg(edit self, edit termite: Termite) -> Bool {
  claim if result {
    is_done_within_reach(:returning_egg, termite.spot, old self, self)
  }

  if within_reach(termite.spot, land.is_throne) is none { return false }
  @queen.eggs += 1
  termite.needs.load = :nothing
  prove within_reach(termite.spot, land.is_throne) is some(throne)
    and shows_job_done(:returning_egg, throne, old self, self)
  true
}

fn Colony.feed_young(edit self, edit termite: Termite) -> Bool {
  claim if result {
    is_done_within_reach(:feeding_young, termite.spot, old self, self)
  }

  spot = within_reach(termite.spot, spot => @young.get(spot) is some(young) and young.is_hungry())
    else return false
  if edit @young.get(spot) is some(young) { young.meals += 1 }
  termite.needs.load = :nothing
  true
}

fn Colony.add_nursery_sources(self, edit sources: List<Source>, places: Places) {
  if @queen.eggs > 0 { sources.push(source(:eggs, land.queen_spot)) }
  for spot, young in @young {
    if young.is_hungry() { sources.push(source(:hungry_young, spot)) }
  }

  for spot, place in places {
    if place is :indoors and @is_free_floor(spot, :nursery, places) {
      sources.push(source(:nursery, spot))
    }
  }
}

// Meals: who gets hungry, how food reaches them, and what happens if it doesn't.
part of colony

pub data Queen {
  // The ticks since she ate.
  hunger: Size = 0,
  health: Health = full_health,
  // The meals that she has eaten and not yet turned into eggs.
  reserves: Size = 0,
  // The eggs beside her that are waiting to be carried to the nursery.
  eggs: Size = 0,
}

pub const full_health = 1000
pub type Health = Int where 0 <= it <= full_health

// The queen smells of hunger after the first of these, and loses health after the second.
const queen_peckish = 60
pub const queen_starving = 2 * day_ticks

// She also loses health in air that's this stale.
pub const suffocating = 85

const most_reserves = 3

fn Colony.run_queen(edit self) {
  @queen.hunger += 1
  @climate.breathe(land.queen_spot, 6)
  is_suffering =
    @queen.hunger >= queen_starving or @climate.at(land.queen_spot).stale >= suffocating
  @queen.health = (@queen.health + if is_suffering { -1 } else { 1 }).clamp(0, full_health)
}

fn Colony.has_meal(self, spot: Spot) -> Bool {
  @gardens.get(spot) is some(garden) and garden.meals > 0
}

// Returns false if there's no meal within reach.
fn Colony.take_meal(edit self, from: Spot) -> Bool {
  claim if result { is_done_within_reach(:eating, from, old self, self) }
  claim every spot in 0..grid.cell_count {
    if distance(spot, from) <= 1 and (old self).meals_at(spot) > 0 { result }
  }

  spot = within_reach(from, spot => @has_meal(spot)) else return false
  if edit @gardens.get(spot) is some(garden) { garden.meals -= 1 }
  prove shows_job_done(:eating, spot, old self, self)
  true
}

fn Colony.eat(edit self, edit termite: Termite) -> Bool {
  if not @take_meal(termite.spot) { return false }
  termite.needs.hunger = 0
  true
}

fn Colony.fetch_meal(edit self, edit termite: Termite) -> Bool {
  if not @take_meal(termite.spot) { return false }
  termite.needs.load = :fungus
  true
}

fn Colony.return_meal(edit self, edit termite: Termite) -> Bool {
  claim if result {
    is_done_within_reach(:returning_meal, termite.spot, old self, self)
  }

  spot = within_reach(termite.spot, spot => @gardens.has(spot)) else return false
  if edit @gardens.get(spot) is some(garden) { garden.meals += 1 }
  termite.needs.load = :nothing
  true
}

fn Colony.feed_queen(edit self, edit termite: Termite) -> Bool {
  claim if result {
    is_done_within_reach(:feeding_queen, termite.spot, old self, self)
  }

  if @queen.hunger < queen_peckish or within_reach(termite.spot, land.is_throne) is none {
    return false
  }

  @queen = Queen { ..@queen, hunger: 0, reserves: min(@queen.reserves + 1, most_reserves) }
  termite.needs.load = :nothing
  prove within_reach(termite.spot, land.is_throne) is some(throne)
    and shows_job_done(:feeding_queen, throne, old self, self)
  true
}

// Her scent grows stronger the longer she goes unfed.
fn Colony.add_feeding_sources(self, edit sources: List<Source>) {
  for spot, _ in @gardens {
    if @has_meal(spot) { sources.push(source(:fungus, spot)) }
  }

  if @queen.hunger >= queen_peckish {
    strength = u8(min(110 + @queen.hunger / 4, Int(Scent.hungry_queen.strength)))
    sources.push(Source { scent: :hungry_queen, spot: land.queen_spot, strength })
  }
}

// The terms that the claims on a tick are stated in. None of this is compiled into the game.
part of colony

// This termite is in the colony, or is what one of its young would grow up into.
spec fn Colony.is_due_a_turn(self, termite: Termite) -> Bool {
  @termites.has(termite) or @is_newborn(termite)
}

spec fn Colony.is_newborn(self, termite: Termite) -> Bool {
  @young.get(termite.spot) is some(young)
    and termite.id > @born
    and termite.needs == Needs { bent: termite.needs.bent, is_winged: young.is_winged }
    and termite.age == 0
    and not termite.is_gone
}

// A termite's thought was made from its own needs, a moment on, and the scents where it stood.
spec fn chose_for_itself(before: Termite, after: Termite, places: Places, smells: Smells) -> Bool {
  after.id == before.id
    and after.thought is some(thought)
    and thought.whiff == smells[before.spot]
    and thought.needs.bent == before.needs.bent
    and thought.needs.is_winged == before.needs.is_winged
    and thought.needs.load == before.needs.load
    and thought.needs.hunger == before.needs.hunger + 1
    and (thought.needs.exposure - before.needs.exposure).abs() <= 1
    and thought.needs.is_falling == (places[before.spot] is :sky)
}

spec fn took_its_turn(before: Termite, after: Termite, places: Places, smells: Smells) -> Bool {
  chose_for_itself(before, after, places, smells) and distance(before.spot, after.spot) <= 1
}

// The most breaths that can be taken in this cell in a tick. A larva takes two, and a worker's one
// as well in the tick that it grows up.
spec fn Colony.most_breaths(self, spot: Spot) -> Int {
  (if spot == land.queen_spot { 6 } else { 0 })
    + (if @gardens.has(spot) { 2 } else { 0 })
    + (if @young.has(spot) { 3 } else { 0 })
    + crowd(@termites, spot)
}

spec fn crowd(termites: [Termite], spot: Spot) -> Int {
  termites.count(termite => termite.spot == spot)
}

// Nothing has happened to any termite, except that one which was attacking may have been killed.
spec fn are_unharmed_or_killed(before: [Termite], after: [Termite]) -> Bool {
  after.size == before.size and every at, termite in before {
    after[at] == termite
      or (termite.reason() is :biting and after[at] == Termite { ..termite, is_gone: true })
  }
}

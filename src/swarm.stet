// How a colony's story ends: with a winged swarm, or with the death of its queen.
part of colony

// With this many workers, two eggs in three are raised to have wings.
pub const strong_colony = 55

// This many winged termites make a swarm. A colony raises a few spares, and then stops.
pub const swarm_size = 20
const most_winged = swarm_size + 4

pub fn Colony.winged(self) -> Int { @termites.count(termite => termite.needs.is_winged) }
pub fn Colony.workers(self) -> Int { @termites.size - @winged() }

pub fn Colony.has_swarmed(self) -> Bool { @flown >= swarm_size }
pub fn Colony.has_fallen(self) -> Bool { @queen.health == 0 or @workers() == 0 }

// How many count toward the next swarm so far, or how many were in one that has flown since dusk.
pub type Tally = counting(Size) | complete(Size)

pub fn Colony.tally(self) -> Tally {
  if @last_tally is some(tally) { return tally }
  if not @has_swarmed() { return :counting(@flown) }

  // An older save can't tell its swarms apart, so the count starts with one that has yet to leave.
  if @fliers.is_empty() and @winged() >= swarm_size { :counting(0) } else { :complete(@flown) }
}

// Readies the tally for those who take off in this tick. An older save's is worked out from how
// many have wings, so this comes before any of the young grow up.
fn Colony.open_tally(edit self) {
  tally = @tally()
  is_next_swarm = tally is :complete(_) and @calendar.tick == weather.dusk
  @last_tally = if is_next_swarm { :counting(0) } else { tally }
}

// A swarm is complete once enough have flown and none is in sight. This comes after the termites'
// turns, so that one who takes off as the last goes out of sight is counted with it.
fn Colony.close_tally(edit self) {
  if @last_tally is some(:counting(count)) and count >= swarm_size and @fliers.is_empty() {
    @last_tally = :complete(count)
  }
}

fn Colony.raises_wings(edit self) -> Bool {
  coming = @young.count((_, young) => young.is_winged)
  @workers() >= strong_colony and @winged() + coming < most_winged and @rng.below(3) < 2
}

// A swarm leaves at dusk after rain, and never before the colony has seen a drought.
pub fn is_swarming_weather(calendar: Calendar) -> Bool {
  calendar.seasons_past > 0 and calendar.season().rain_hours > 0
}

fn Colony.run_swarm(edit self, places: Places) {
  // A flier can't go down, so it would never get out from under a hood.
  claim every flier in @fliers { places[flier].is_outdoors }

  if @calendar.tick == weather.dusk {
    @is_swarming = is_swarming_weather(@calendar) and @winged() >= swarm_size
  }

  if @calendar.tick == 0 { @is_swarming = false }

  // One night's swarm is complete before the next can begin, however slowly it has risen.
  if @calendar.tick == weather.dusk - 1 { @fliers.clear() }

  // Those in the air flutter up and away on the wind. One that's been roofed over is lost to sight.
  var airborne = List<Spot>()
  for flier in @fliers {
    if not places[flier].is_outdoors { continue }
    next = shifted(flier, @rng.between(-1, 1), if @rng.chance(0.2) { -1 } else { 0 }) else continue
    airborne.push(if places[next].is_outdoors { next } else { flier })
  }

  @fliers = airborne
}

fn Colony.take_off(edit self, edit termite: Termite, places: Places) -> Bool {
  if not places[termite.spot].is_outdoors { return false }
  termite.is_gone = true
  @fliers.push(termite.spot)
  @flown += 1

  // Those who leave once a swarm is complete aren't counted.
  if @last_tally is some(:counting(count)) { @last_tally = :counting(count + 1) }
  true
}

fn Colony.add_swarm_sources(self, edit sources: List<Source>, places: Places) {
  if not @is_swarming { return }
  for spot, place in places {
    if place is :surface { sources.push(source(:wet_earth, spot)) }
  }
}

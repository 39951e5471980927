// Points out the colony's most pressing problem, and what might help.
import ./colony {
  Colony, Floor, choking_mold, nursery_reach, strong_colony, suffocating, swarm_size,
}
import ./comfort { Comfort }
import ./grid { column }
import ./ground { Places }
import ./land
import ./marks { Mark }
import ./scent { Scent, Smells }
import ./water

// The young or the fungus are worth a word when they grow more slowly than this.
const poor_growth = 65

// About this much nursery floor can take every egg that a well-fed queen lays.
pub const ample_nursery = 11

// Returns what needs the player right now, which comes even before a lesson.
pub fn emergency(colony: Colony) -> Text? {
  if colony.has_fallen() {
    return "The colony has fallen. Press q, and then n to found another."
  }

  if colony.ants.first_where(ant => not ant.is_leaving()) is some(ant) {
    side = if column(ant.spot) < land.shaft_x { "left" } else { "right" }
    return "Ants (X) on the {side}! Lay alarm (a) in the opening that they'll reach first, or wall it up (b)."
  }

  if colony.climate.at(land.queen_spot).stale >= suffocating {
    return if colony.water[land.queen_spot] == water.full {
      "The queen is under water! Dig (d) a pit beside her to drain it, and rim or roof the openings (b)."
    } else {
      "The queen is suffocating! Dig (d) a way from her chamber to the open air."
    }
  }

  cut_off = colony.cut_off()
  if cut_off * 2 >= colony.workers() {
    return "{cut_off.with_noun("worker is", "workers are")} cut off from the queen! Dig (d) them a way back."
  }

  if colony.meals() == 0 and not has_mark(colony, :forage) {
    return "The gardens are bare! Lay forage scent (f) on grass or dead wood."
  }

  none
}

pub fn advise(colony: Colony) -> Text {
  places = colony.places()
  idle_scent(colony)
    else about_nest(colony, places)
    else about_food(colony)
    else about_growth(colony, places)
}

fn has_mark(colony: Colony, mark: Mark) -> Bool { colony.marks.any((_, laid) => laid.mark == mark) }

pub fn floor_count(colony: Colony, places: Places, floor: Floor) -> Int {
  var count = 0
  for spot in 0..grid.cell_count {
    if colony.floor_at(spot, places) == floor { count += 1 }
  }

  count
}

fn is_smelled(colony: Colony, smells: Smells, scent: Scent) -> Bool {
  colony.termites.any(termite => smells[termite.spot].has(scent))
}

// Explains a scent that nobody can act on.
fn idle_scent(colony: Colony) -> Text? {
  smells = colony.smells_now()
  has_mud = is_smelled(colony, smells, :loose_mud)
    or colony.termites.any(termite => termite.needs.load is :mud)
  if not has_mud and colony.vent_sources().any(source => source.scent is :vent_to_shut) {
    return "A vent needs shutting, but there's no loose mud. Have some dug (d)."
  }

  if has_mark(colony, :dig) and not is_smelled(colony, smells, :dig) {
    return "Nobody can smell your dig scent. It has to touch a tunnel or the open air, side to side."
  }

  if not has_mark(colony, :build) { return none }
  if not is_smelled(colony, smells, :build) {
    return "Nobody can build on your scent. It needs a clear cell that touches something solid."
  }

  if has_mud { none } else { "There's no loose mud to build with. Have some dug (d)." }
}

fn about_nest(colony: Colony, places: Places) -> Text? {
  if colony.is_swarming and colony.winged() > 0 and colony.opening_count(places) > 0 {
    return "The swarm is leaving!"
  }

  if colony.opening_count(places) == 0 {
    return "The nest is sealed. No ants get in, but no air or food does either."
  }

  if is_flooding(colony) {
    return "Water is pooling, and ruins what it covers. Rim or roof the openings (b), or dig a pit below them for it."
  }

  young = shared_trouble(colony.young.keys().map(spot => comfort.of_young(colony.climate.at(spot))))
  match try young {
    :stale => "The young are short of air (4). A draught needs two openings at different heights, and a taller chimney draws harder."
    :cold if has_working_vent(colony) =>
      "The young are too cold (2). Make the draught take a longer way in."
    :cold => "The young are too cold (2). Lay vent scent (v) in a second shaft, and workers will shut it on cold nights. Or make the draught take a longer way in."
    :hot => "The young are too hot (2). Plug a vent (b), or give them a deeper nursery."
    :dry => "The young are too dry (3). Plug a vent (b), or give them a deeper nursery."
  }
}

fn has_working_vent(colony: Colony) -> Bool {
  colony.marks.any((spot, laid) => laid.mark is :vent and colony.obstacle_at(spot) is none)
}

// Water in a pit of its own does no harm, so this looks only beside what's alive.
fn is_flooding(colony: Colony) -> Bool {
  (colony.gardens.keys() + colony.young.keys() + [land.queen_spot]).any(
    spot => ground.any_beside(spot, next => colony.water[next] >= water.harmful - 1)
  )
}

// Returns the trouble of the worst off, if they're doing badly on the whole.
fn shared_trouble(states: [Comfort]) -> comfort.Trouble? {
  if states.sum(state => state.percent) >= poor_growth * states.size { return none }
  (try states.min_by(state => state.percent)).trouble
}

fn about_food(colony: Colony) -> Text? {
  if not has_mark(colony, :forage) and colony.gardens.any((_, garden) => garden.mulch == 0) {
    return "The gardens need leaves. Lay forage scent (f) on grass or dead wood."
  }

  if colony.gardens.count((_, garden) => garden.mold == choking_mold) * 3 > colony.gardens.size {
    weeders = colony.termites.count(termite => termite.reason() is :weeding)
    return if weeders == 0 {
      "Mold is choking the gardens, and nobody is weeding them. Wipe some scent (x) to free the workers."
    } else {
      "Mold is choking the gardens. {weeders.with_noun("worker is", "workers are")} weeding them."
    }
  }

  trouble = try shared_trouble(
    colony.gardens.keys().map(spot => comfort.of_fungus(colony.climate.at(spot)))
  )
  if trouble is :stale {
    return "The fungus is short of air (4). Lead a draught past it."
  }

  "The fungus is {trouble.title}. Deep soil stays mild and damp, if it's out of the draught."
}

fn about_growth(colony: Colony, places: Places) -> Text {
  if floor_count(colony, places, :garden) * 3 < colony.termites.size {
    return "There are too few gardens. Dig chambers two cells high, more than {nursery_reach} cells from the queen."
  }

  if floor_count(colony, places, :nursery) < ample_nursery {
    return "The nursery is cramped. Dig chambers two cells high, within {nursery_reach} cells of the queen."
  }

  if colony.winged() >= swarm_size {
    return "The swarm is ready. Keep it fed until dusk in a rainy season."
  }

  "With {strong_colony} workers, the colony raises winged young. {swarm_size} of those will swarm at dusk in a rainy season."
}

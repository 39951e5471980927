// Plain searches and counts to compare the game's with. Don't merge one with the code that it
// checks, since a slip would then change both.
import /src/colony { Colony }
import /src/grid { Side, Spot, beside, cell_count }
import /src/ground { Ground, Places }
import /src/land

// Which cells a chain of open cells joins to this one.
pub fn ways_to(goal: Spot, soil: Ground) -> List<Bool> {
  var reached = List.filled(cell_count, false), frontier: List<Spot> = [goal]
  while frontier.pop() is some(spot) {
    if reached[spot] or soil[spot] is not :air { continue }
    reached[spot] = true
    for side in Side.all {
      if beside(spot, side) is some(next) { frontier.push(next) }
    }
  }

  reached
}

// Which cells have a way to the top of the sky.
pub fn ways_out(soil: Ground) -> List<Bool> { ways_to(0, soil) }

// The fewest steps from each cell to one that's beside this vent, found without any scent.
pub fn walks_to(goal: Spot, places: Places) -> Map<Spot, Int> {
  var walks = Map<Spot, Int>(), ring: List<Spot> = [goal], steps = 0
  while not ring.is_empty() {
    var next_ring = List<Spot>()
    for next in ring.flat_map(spot => Side.all.filter_map(side => beside(spot, side))) {
      if places[next].is_walkable and not walks.has(next) {
        walks[next] = steps
        next_ring.push(next)
      }
    }

    ring = next_ring
    steps += 1
  }

  walks
}

// Whether a wall in this cell would leave its two open neighbors with no way to each other.
pub fn is_only_way(spot: Spot, places: Places) -> Bool {
  [from, to] = open_beside(spot, places) else return false
  var seen = Set.of([spot, from]), frontier: List<Spot> = [from]
  while frontier.pop() is some(last) {
    for next in open_beside(last, places) {
      if next == to { return false }
      if not seen.has(next) {
        seen.add(next)
        frontier.push(next)
      }
    }
  }

  true
}

fn open_beside(spot: Spot, places: Places) -> List<Spot> {
  Side.all.filter_map(side => beside(spot, side)).filter(next => places[next].holds_air)
}

// All the loads of soil that there are, wherever they are.
pub fn soil(colony: Colony) -> Int {
  colony.ground.count(material => material is :earth | :heap | :wall)
    + colony.termites.count(termite => termite.needs.load is :mud)
    + colony.pellets.size
}

pub fn nest_cells(colony: Colony) -> List<Spot> {
  var cells = List<Spot>()
  for spot, is_inside in ground.nest_around(land.queen_spot, colony.places()) {
    if is_inside { cells.push(spot) }
  }

  cells
}

// How stale the freshest cell of the nest is.
pub fn freshest(colony: Colony) -> Int {
  nest_cells(colony).map(spot => colony.climate.stale[spot]).min()
    else panic("the queen has a cell")
}

// The places in the colony's list of those that are opening a vent.
pub fn openers(colony: Colony) -> List<Int> {
  var found = List<Int>()
  for at, termite in colony.termites {
    if termite.reason() is :opening_vent { found.push(at) }
  }

  found
}

// Why a vent in this cell can't be shut, in the screen's words, or none if it can.
pub fn obstacle_in(colony: Colony, spot: Spot) -> Text? {
  if colony.gardens.has(spot) { return "a garden is in it" }
  if colony.young.has(spot) { return "young are in it" }
  has_no_footing = colony.ground[spot] is :air and not ground.touches_solid(colony.ground, spot)
  if has_no_footing { "it touches nothing solid" } else { none }
}

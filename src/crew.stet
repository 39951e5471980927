// How a vent that needs opening gets its crew, which is the three nearest free workers. They take
// no orders, so the vent gives off only as much scent as will reach them. In each tick:
//
// 1. `free_workers` finds those that would open a vent if they smelled one.
// 2. `take_crew` picks the nearest of them for each vent.
// 3. `strength_for` weakens that vent's scent, so that it runs out before the next free worker.
// 4. `break_ties` keeps it from any worker that was passed over, though it's as near as the crew.
//
// Each termite then chooses as it always does, from what it smells.
part of colony

const crew_size = 3

// How many workers in each cell would open a vent if they smelled one.
type FreeWorkers = Map<Spot, Int>

// The free workers in one cell, and how many steps a vent's scent takes to get there.
data Crowd { spot: Spot, steps: Int, workers: Int }

spec fn head_count(crowds: [Crowd]) -> Int { crowds.sum(crowd => crowd.workers) }

// The scents in every cell, with those of the vents to open reaching just their crews.
fn Colony.smells_with_crews(self, others: [Source], vents: [Source], places: Places) -> Smells {
  claim any scent.spread(origins, through) returned _ {
    through == places and scent.is_traceable(result, origins, places)
  }

  // Who's free to open a vent depends on what else they smell.
  free = @free_workers(places, scent.spread(others, places))
  var sources = copy others, passed_over = copy free
  for vent in vents {
    var crowds = crowds_in_range(vent, free, places)
    crew = take_crew(edit crowds)
    for crowd in crew { _ = passed_over.swap_remove(crowd.spot) }
    sources.push(Source { ..vent, strength: strength_for(vent, crew, crowds) })
  }

  var smells: Smells = scent.spread(sources, places)
  break_ties(edit smells, passed_over)
  smells
}

// Each worker is judged by the needs that it will have when its turn comes, so that a vent never
// waits for one that's about to get hungry. That takes in the warmth of the others' breath.
fn Colony.free_workers(self, places: Places, smells: Smells) -> FreeWorkers {
  var free = FreeWorkers(), around = copy @climate
  for termite in @termites {
    var due = copy termite
    due.feel(edit around, places)
    if mind.would_open_vent(due.needs, smells[due.spot], due.reason()) { free.increment(due.spot) }
  }

  free
}

// The free workers that a vent's scent would reach at its full strength.
fn crowds_in_range(vent: Source, free: FreeWorkers, places: Places) -> List<Crowd> {
  smells = scent.spread([vent], places)
  free.filter_map((spot, workers) => if smells[spot].has(vent.scent) {
    Crowd { spot, steps: Int(vent.strength) - smells[spot].of(vent.scent), workers }
  } else {
    none
  })
}

// Takes a vent's crew out of these crowds, nearest first. Workers in one cell smell the same, so a
// crowd can't be split. Of those that are equally near, it takes the largest that isn't too many,
// or else the smallest.
fn take_crew(edit crowds: List<Crowd>) -> List<Crowd> {
  claim is_permutation(result + crowds, old crowds)

  // Nobody is passed over for one that's farther, or while there are fewer than three.
  claim every taken in result {
    every left in crowds { taken.steps <= left.steps }
  }

  claim crowds.is_empty() or head_count(result) >= 3

  // It stops as soon as it has three.
  claim result.is_empty() or head_count(result[..result.size - 1]) < 3

  var crew = List<Crowd>(), wanted = crew_size
  while wanted > 0 {
    invariant is_permutation(crew + crowds, old crowds) and wanted == 3 - head_count(crew)

    at = crowds.find_min_by(
      crowd => (crowd.steps, crowd.workers > wanted, (crowd.workers - wanted).abs())
    ) else break
    wanted -= crowds[at].workers
    crew.push(crowds.remove(at))
  }

  crew
}

// A vent's scent has to reach all of its crew, and should stop short of the rest. It's left as
// strong as that allows, so that a lone worker between two vents can tell which is nearer.
fn strength_for(vent: Source, crew: [Crowd], rest: [Crowd]) -> u8 {
  needed = if crew.last() is some(farthest) { farthest.steps + 1 } else { 0 }
  allowed = rest.map(crowd => crowd.steps).min() else Int(vent.strength)
  u8(max(needed, allowed))
}

// A worker that was passed over can be just as near as the last of a crew, and then no strength
// reaches one and not the other. The scent gets to it with its very last step, which is left out.
fn break_ties(edit smells: Smells, passed_over: FreeWorkers) {
  claim every sources: List<Source>, places: Places {
    if scent.is_traceable(old smells, sources, places) {
      scent.is_traceable(smells, sources, places)
    }
  }

  for spot, _ in passed_over {
    if smells[spot].of(:vent_to_open) == 1 { smells[spot].strengths[Int(Scent.vent_to_open)] = 0 }
  }
}

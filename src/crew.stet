// How a vent that needs opening calls just three workers. They take no orders, so it's done by
// giving off only as much scent as will reach them.
import ./grid { Spot }
import ./ground { Places }
import ./scent { Scent, Source }

const crew_size = 3

// How many workers in each cell would open a vent if they smelled one.
pub type FreeWorkers = Map<Spot, Int>

// The free workers in one cell, and how many steps a vent's scent takes to get there.
data Crowd { spot: Spot, steps: Int, workers: Int }

spec fn head_count(crowds: [Crowd]) -> Int { crowds.sum(crowd => crowd.workers) }

// The scent that the vents give off, and the cells with free workers that none of it is meant for.
pub data Calls { sources: List<Source>, missed: List<(Scent, Spot)> }

// Weakens each vent's call so that it runs out before the first worker that isn't needed. It's left
// as strong as it can be, so that a lone worker between two vents can tell which is nearer.
pub fn narrow(from_vents: [Source], free: FreeWorkers, places: Places) -> Calls {
  var sources = List<Source>(), unneeded = copy free
  for call in from_vents {
    var crowds = within_call(call, free, places), reach = 0
    for crowd in take_crew(edit crowds) {
      _ = unneeded.swap_remove(crowd.spot)
      reach = crowd.steps + 1
    }

    next = crowds.map(crowd => crowd.steps).min() else Int(call.strength)
    sources.push(Source { ..call, strength: u8(max(reach, next)) })
  }

  Calls { sources, missed: unneeded.map((spot, _) => (Scent.vent_to_open, spot)) }
}

fn within_call(call: Source, free: FreeWorkers, places: Places) -> List<Crowd> {
  smells = scent.spread([call], places)
  free.filter_map((spot, workers) => if smells[spot].has(call.scent) {
    Crowd { spot, steps: Int(call.strength) - smells[spot].of(call.scent), workers }
  } else {
    none
  })
}

// Takes out the crowds that a vent calls, nearest first. Workers in one cell smell the same, so a
// crowd can't be split. Of those that are equally near, it takes the largest that isn't too many,
// or else the smallest.
fn take_crew(edit crowds: List<Crowd>) -> List<Crowd> {
  claim is_permutation(result + crowds, old crowds)

  // Nobody is passed over for one that's farther, or while there are fewer than three.
  claim every taken in result {
    every left in crowds { taken.steps <= left.steps }
  }

  claim crowds.is_empty() or head_count(result) >= 3

  // It stops as soon as it has three.
  claim result.is_empty() or head_count(result[..result.size - 1]) < 3

  var crew = List<Crowd>(), wanted = crew_size
  while wanted > 0 {
    invariant is_permutation(crew + crowds, old crowds) and wanted == 3 - head_count(crew)

    at = crowds.find_min_by(
      crowd => (crowd.steps, crowd.workers > wanted, (crowd.workers - wanted).abs())
    ) else break
    wanted -= crowds[at].workers
    crew.push(crowds.remove(at))
  }

  crew
}

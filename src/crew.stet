// How a vent that needs opening calls just three workers. They take no orders, so it's done by
// giving off only as much scent as will reach them.
import ./grid { Spot }
import ./ground { Places }
import ./scent { Source }

const crew_size = 3

// How many workers in each cell would open a vent if they smelled one.
pub type FreeWorkers = Map<Spot, Int>

// The free workers in one cell, and how many steps a vent's scent takes to get there.
data Crowd { spot: Spot, steps: Int, workers: Int }

// Weakens a vent's call so that it runs out before the first worker that isn't needed. It's left as
// strong as it can be, so that a lone worker between two vents can tell which is nearer.
pub fn narrow(call: Source, free: FreeWorkers, places: Places) -> Source {
  var wanted = crew_size, farthest = 0
  for crowd in within_call(call, free, places).sorted_by(crowd => crowd.steps) {
    if wanted <= 0 and crowd.steps > farthest {
      return Source { ..call, strength: u8(crowd.steps) }
    }

    wanted -= crowd.workers
    farthest = crowd.steps
  }

  call
}

fn within_call(call: Source, free: FreeWorkers, places: Places) -> List<Crowd> {
  smells = scent.spread([call], places)
  free.filter_map((spot, workers) => if smells[spot].has(call.scent) {
    Crowd { spot, steps: Int(call.strength) - smells[spot].of(call.scent), workers }
  } else {
    none
  })
}

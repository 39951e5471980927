// How a scent spreads from its sources.
import bytes { Bytes }
import ./grid { Side, Spot, beside, cell_count, distance }
import ./ground { Places }

// The first four and the last two are the player's, and the colony makes the rest. A scent carries
// for as many steps as its strength. Saves hold them by position, so a new one needs a new Whiff.
pub table Scent | title: Str     | strength: u8 {
  dig           | "dig"          | 150
  build         | "build"        | 150
  forage        | "forage"       | 170
  alarm         | "alarm"        | 70
  queen         | "queen"        | 250
  loose_mud     | "loose mud"    | 250
  open_air      | "open air"     | 250
  garden        | "garden"       | 250
  mold          | "mold"         | 120
  fungus        | "fungus"       | 250
  hungry_queen  | "hungry queen" | 240
  hungry_young  | "hungry young" | 135
  eggs          | "eggs"         | 135
  nursery       | "nursery"      | 250
  ant           | "ant"          | 7
  prey          | "young"        | 250
  ant_trail     | "ant trail"    | 250
  wet_earth     | "wet earth"    | 250
  vent_to_open  | "vent to open" | 200
  vent_to_shut  | "vent to shut" | 250
}

pub data Source { scent: Scent, spot: Spot, strength: u8 }

pub fn source(scent: Scent, spot: Spot) -> Source {
  Source { scent, spot, strength: scent.strength }
}

// How strong each scent is in one cell.
pub data Whiff { strengths: [u8; Scent.all.size] = [0; Scent.all.size] }

pub Whiff is Bytes {
  version = 2
  fn upgrade(take old: WhiffV1) -> Whiff {
    var whiff = Whiff {}
    for at, strength in old.strengths { whiff.strengths[at] = strength }
    whiff
  }
}

// A whiff as it was saved before there were vents.
data WhiffV1 { strengths: [u8; 18] = [0; 18] }
pub WhiffV1 is Bytes

pub fn Whiff.of(self, scent: Scent) -> Int { @strengths[Int(scent)] }
pub fn Whiff.has(self, scent: Scent) -> Bool { @of(scent) > 0 }

pub type Smells = List<Whiff> where it.size == cell_count

pub spec fn is_traceable(smells: Smells, sources: [Source], places: Places) -> Bool {
  every spot in 0..cell_count {
    every scent: Scent {
      strength = smells[spot].of(scent)
      strength == 0
        or sources.any(
          origin => origin.scent == scent and origin.spot == spot and origin.strength == strength
        )
        or (places[spot].is_walkable and any next in 0..cell_count {
          distance(spot, next) == 1 and smells[next].of(scent) > strength
        })
    }
  }
}

// A scent goes only where a termite could walk, and loses 1 with each step. Its source may be in a
// wall, and is then smelled from the cells beside it.
pub fn spread(sources: [Source], places: Places) -> Smells {
  // A scent that isn't at its source has come from a cell beside it, where it's stronger. So it
  // never passes through soil, and there's always a way up it.
  claim is_traceable(result, sources, places)

  var smells: Smells = List.filled(cell_count, Whiff {}), queue = List<Spot>()
  for scent in Scent.all {
    at = Int(scent)
    queue.clear()
    for each_source in sources {
      if each_source.scent != scent
          or each_source.strength <= smells[each_source.spot].strengths[at] {
        continue
      }

      smells[each_source.spot].strengths[at] = each_source.strength
      queue.push(each_source.spot)
    }

    var done = 0
    while done < queue.size {
      spot = queue[done]
      done += 1
      weaker = smells[spot].strengths[at] - 1
      for side in Side.all {
        invariant is_traceable(smells, sources, places) and smells[spot].of(scent) > weaker

        next = beside(spot, side) else continue
        if places[next].is_walkable and smells[next].strengths[at] < weaker {
          smells[next].strengths[at] = weaker
          queue.push(next)
        }
      }
    }
  }

  smells
}

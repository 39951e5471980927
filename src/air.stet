// How air moves through the mound.
//
// Wind sucks harder at a high opening than at a low one, and air that's warmer than the weather
// rises. Air goes as nearly as it can where those two forces push it, but as much has to leave each
// cell as enters it. So there's a draught only where air has both a way in and a way out. Elsewhere
// it just mixes, or circles.
part air_rules

import ./eddies { Eddies, Push }
import ./grid { Side, Spot, beside, cell_count, distance, row }
import ./ground { Ground, Places }
import ./land { ground_y }

// An amount of something that air carries. For heat, each percent is a degree Celsius.
pub type Level = Int where 0 <= it <= 100 * percent
pub const percent = 10_000

pub type Field = List<Level> where it.size == cell_count

// A share of a cell's air, in thousandths.
pub type Share = Int where 0 <= it <= 1000

// A pair of cells between which air can pass. A positive flow is from `near` to `far`.
pub data Link { near: Spot, far: Spot, flow: Int }

pub data Forces { wind: Int, outside_heat: Level }

// The share that two cells swap in still air, and the most that a draught can add to that.
const mixing = 220
const max_flow = 600

// How hard each point of wind draws at an opening, for each row that it is above the ground.
const suction_per_row = 300

// How hard air rises through one row, for each degree that it's warmer than the weather. So air
// that's 24°C warmer pushes as hard as an ordinary breeze, of 100 points, draws.
const lift_per_degree = 1250

// The force that it takes to drive one unit of flow through a link.
const resistance = 64.0

// Returns how hard warm air pushes from `spot` toward `next`, which is beside it. That's 0 if
// they're level, and negative if the air would rather go the other way.
fn lift(heat: Field, forces: Forces, spot: Spot, next: Spot) -> Int {
  warmth = (heat[spot] + heat[next]) / 2 - forces.outside_heat
  (row(spot) - row(next)) * warmth * lift_per_degree / percent
}

// Returns how hard the wind draws air out into this cell.
fn suction(places: Places, forces: Forces, spot: Spot) -> Int {
  if places[spot].is_outdoors { (ground_y - row(spot)) * forces.wind * suction_per_row } else { 0 }
}

// Returns the cell on this side if air can pass to it, unless that cell lists the link itself.
fn linked_to(places: Places, near: Spot, side: Side) -> Spot? {
  far = try beside(near, side)
  if not places[far].holds_air or (places[far] is :indoors and far < near) { none } else { far }
}

// The flow that the wind and the heat would drive through each link, if nothing held it back.
fn pushes(places: Places, heat: Field, forces: Forces) -> List<Push> {
  var found = List<Push>()
  for near, place in places {
    if place is not :indoors { continue }
    for side in Side.all {
      far = linked_to(places, near, side) else continue
      force = suction(places, forces, far) + lift(heat, forces, near, far)
      (from, to) = eddies.ends(near, side)
      found.push(Push { from, to, flow: F64(force) / resistance })
    }
  }

  found
}

// Lists each link of an indoor cell once.
pub fn links(places: Places, heat: Field, forces: Forces) -> List<Link> {
  claim every link in result { is_real(link, places) }
  claim is_balanced(result, places)

  settled = eddies.settle(places, pushes(places, heat, forces))
  var found = List<Link>()
  for near, place in places {
    invariant is_listed(found, places, settled, 4 * near)

    if place is not :indoors { continue }
    for at, side in Side.all {
      invariant is_listed(found, places, settled, 4 * near + at)

      far = linked_to(places, near, side) else continue
      found.push(Link { near, far, flow: eddies.flow_out(settled, near, side) })
    }
  }

  prove every room: Set<Spot> {
    if (every spot in room { places[spot] is :indoors }) {
      room_outflow(found, room, cell_count) == 0
    }
  } by {
    rooms_balance(found, room, cell_count)
  }

  found
}

pub fn toward(from: Level, to: Level, share: Share) -> Level {
  claim min(from, to) <= result <= max(from, to)

  from + (to - from) * share / 1000
}

// The share of a cell's air that comes from the next. It has a limit, however tall the chimney is.
fn share_brought(inflow: Int) -> Share { mixing + inflow.clamp(0, max_flow) }

// Moves what the air carries through each link, and then renews the air outdoors.
pub fn carry(edit field: Field, through: [Link], places: Places, outside: Level) {
  proved require every link in through { is_real(link, places) }
  proved require is_balanced(through, places)
  claim every room: Set<Spot>, low: Int, high: Int {
    if is_sealed(room, places) and is_between(old field, room, low, high) {
      is_between(field, room, low, high)
    }
  }

  for link in through {
    (near, far) = (field[link.near], field[link.far])
    field[link.near] = toward(near, far, share_brought(-link.flow))
    field[link.far] = if places[link.far].is_outdoors {
      outside
    } else {
      toward(far, near, share_brought(link.flow))
    }
  }
}

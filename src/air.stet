// How air moves through the mound.
//
// Wind sucks harder at a high opening than at a low one, and air that's warmer than the weather
// rises. Air goes as nearly as it can where those two forces push it, but as much has to leave each
// cell as enters it. So there's a draught only where air has both a way in and a way out. Elsewhere
// it just mixes, or circles.
import ./eddies { Eddies, Push }
import ./grid { Side, Spot, beside, cell_count, distance, row }
import ./ground { Ground, Places }
import ./land { ground_y }

// An amount of something that air carries. For heat, each percent is a degree Celsius.
pub type Level = Int where 0 <= it <= 100 * percent
pub const percent = 10_000

pub type Field = List<Level> where it.size == cell_count

// A share of a cell's air, in thousandths.
pub type Share = Int where 0 <= it <= 1000

// A pair of cells between which air can pass. A positive flow is from `near` to `far`.
pub data Link { near: Spot, far: Spot, flow: Int }

pub data Forces { wind: Int, outside_heat: Level }

// The share that two cells swap in still air, and the most that a draught can add to that.
const mixing = 220
const max_flow = 600

// The pressure that an ordinary breeze takes away for each row of height, and that one unit of
// flow needs.
const suction_per_row = 300
const resistance = 64.0

// A room is sealed if it's all indoors, flooded or not, and air can't get from it to any cell
// outside it.
pub spec fn is_sealed(room: Set<Spot>, places: Places) -> Bool {
  every spot in room {
    places[spot] is :indoors | :flooded and every next in 0..cell_count {
      if distance(spot, next) == 1 and places[next].holds_air { room.has(next) }
    }
  }
}

pub spec fn is_between(field: Field, room: Set<Spot>, low: Int, high: Int) -> Bool {
  every spot in room { low <= field[spot] <= high }
}

// This cell is soil that's beside nothing but the room and more soil, so digging it only widens the
// room.
pub spec fn is_enclosed(spot: Spot, room: Set<Spot>, places: Places) -> Bool {
  places[spot] is :solid and every next in 0..cell_count {
    if distance(spot, next) == 1 and places[next] is not :solid { room.has(next) }
  }
}

// A cell's air is no fresher than the freshest open cell beside it, and no staler than the stalest.
// Only those count that were open in `places` and are still open in `soil`.
pub spec fn is_like_its_neighbors(spot: Spot, stale: Field, places: Places, soil: Ground) -> Bool {
  (any next in 0..cell_count {
    is_open_beside(spot, next, places, soil) and staleness(next, stale, places) <= stale[spot]
  })
    and (any next in 0..cell_count {
      is_open_beside(spot, next, places, soil) and staleness(next, stale, places) >= stale[spot]
    })
}

pub spec fn is_open_beside(spot: Spot, next: Spot, places: Places, soil: Ground) -> Bool {
  distance(spot, next) == 1 and places[next] is not :solid and soil[next] is :air
}

spec fn staleness(spot: Spot, stale: Field, places: Places) -> Int {
  if places[spot].is_outdoors { 0 } else { stale[spot] }
}

spec fn is_real(link: Link, places: Places) -> Bool {
  distance(link.near, link.far) == 1 and places[link.near].holds_air and places[link.far].holds_air
}

// Returns how hard warm air pushes from `spot` toward the cell on this side of it.
fn lift(heat: Field, forces: Forces, spot: Spot, next: Spot) -> Int {
  (row(spot) - row(next)) * ((heat[spot] + heat[next]) / 2 - forces.outside_heat) / 8
}

// Returns how hard the wind draws air out into this cell.
fn suction(places: Places, forces: Forces, spot: Spot) -> Int {
  if places[spot].is_outdoors { (ground_y - row(spot)) * forces.wind * suction_per_row } else { 0 }
}

pub proof fn wind_is_level(places: Places, forces: Forces, a: Spot, b: Spot) {
  // The wind pulls alike on all the open air at one height.
  claim if places[a].is_outdoors and places[b].is_outdoors and row(a) == row(b) {
    suction(places, forces, a) == suction(places, forces, b)
  }
}

// Returns the cell on this side if air can pass to it, unless that cell lists the link itself.
fn linked_to(places: Places, near: Spot, side: Side) -> Spot? {
  far = try beside(near, side)
  if not places[far].holds_air or (places[far] is :indoors and far < near) { none } else { far }
}

fn pushes(places: Places, heat: Field, forces: Forces) -> List<Push> {
  var found = List<Push>()
  for near, place in places {
    if place is not :indoors { continue }
    for side in Side.all {
      far = linked_to(places, near, side) else continue
      force = suction(places, forces, far) + lift(heat, forces, near, far)
      (from, to) = eddies.ends(near, side)
      found.push(Push { from, to, flow: F64(force) / resistance })
    }
  }

  found
}

// As much air comes out of any set of indoor cells as goes in, so none blows into a dead end.
spec fn is_balanced(through: [Link], places: Places) -> Bool {
  every room: Set<Spot> {
    if (every spot in room { places[spot] is :indoors }) {
      room_outflow(through, room, cell_count) == 0
    }
  }
}

// How much more air leaves this cell than enters it.
spec fn outflow(through: [Link], spot: Spot) -> Int {
  through.sum(link => {
    (if link.near == spot { link.flow } else { 0 }) - (if link.far == spot { link.flow } else { 0 })
  })
}

// The same for the cells of a room that come before `end`. Links between two of them cancel out.
spec fn room_outflow(through: [Link], room: Set<Spot>, end: Int) -> Int {
  through.sum(link => {
    (if room.has(link.near) and link.near < end { link.flow } else { 0 })
      - (if room.has(link.far) and link.far < end { link.flow } else { 0 })
  })
}

proof fn room_grows(through: [Link], room: Set<Spot>, spot: Spot) {
  claim room_outflow(through, room, spot + 1)
    == room_outflow(through, room, spot) + (if room.has(spot) { outflow(through, spot) } else { 0 })
  decreases through.size

  if through.size > 0 { room_grows(through[..through.size - 1], room, spot) }
}

proof fn rooms_balance(through: [Link], room: Set<Spot>, end: Int) {
  require 0 <= end <= cell_count, every spot in room { outflow(through, spot) == 0 }
  claim room_outflow(through, room, end) == 0
  decreases end

  if end > 0 {
    rooms_balance(through, room, end - 1)
    room_grows(through, room, end - 1)
  }
}

// These are the flows across the first so many sides, counting four to a cell.
spec fn is_listed(through: [Link], places: Places, settled: Eddies, sides: Int) -> Bool {
  every spot: Spot {
    if places[spot] is :indoors {
      outflow(through, spot)
        == listed_flow(places, settled, spot, :up, sides)
          + listed_flow(places, settled, spot, :left, sides)
          + listed_flow(places, settled, spot, :right, sides)
          + listed_flow(places, settled, spot, :down, sides)
    }
  }
}

spec fn listed_flow(places: Places, settled: Eddies, spot: Spot, side: Side, sides: Int) -> Int {
  next = beside(spot, side) else return 0
  position = if places[next] is :indoors and next < spot {
    4 * next + 3 - Int(side)
  } else {
    4 * spot + Int(side)
  }

  (from, to) = eddies.ends(spot, side)
  if places[next].holds_air and position < sides { settled[to] - settled[from] } else { 0 }
}

// Lists each link of an indoor cell once.
pub fn links(places: Places, heat: Field, forces: Forces) -> List<Link> {
  claim every link in result { is_real(link, places) }
  claim is_balanced(result, places)

  settled = eddies.settle(places, pushes(places, heat, forces))
  var found = List<Link>()
  for near, place in places {
    invariant is_listed(found, places, settled, 4 * near)

    if place is not :indoors { continue }
    for at, side in Side.all {
      invariant is_listed(found, places, settled, 4 * near + at)

      far = linked_to(places, near, side) else continue
      found.push(Link { near, far, flow: eddies.flow_out(settled, near, side) })
    }
  }

  prove every room: Set<Spot> {
    if (every spot in room { places[spot] is :indoors }) {
      room_outflow(found, room, cell_count) == 0
    }
  } by {
    rooms_balance(found, room, cell_count)
  }

  found
}

pub fn toward(from: Level, to: Level, share: Share) -> Level {
  claim min(from, to) <= result <= max(from, to)

  from + (to - from) * share / 1000
}

// The share of a cell's air that comes from the next. It has a limit, however tall the chimney is.
fn share_brought(inflow: Int) -> Share { mixing + inflow.clamp(0, max_flow) }

// Moves what the air carries through each link, and then renews the air outdoors.
pub fn carry(edit field: Field, through: [Link], places: Places, outside: Level) {
  proved require every link in through { is_real(link, places) }
  proved require is_balanced(through, places)
  claim every room: Set<Spot>, low: Int, high: Int {
    if is_sealed(room, places) and is_between(old field, room, low, high) {
      is_between(field, room, low, high)
    }
  }

  for link in through {
    (near, far) = (field[link.near], field[link.far])
    field[link.near] = toward(near, far, share_brought(-link.flow))
    field[link.far] = if places[link.far].is_outdoors {
      outside
    } else {
      toward(far, near, share_brought(link.flow))
    }
  }
}

// The terms that the claims on air are stated in, and their proofs. None of this is compiled into
// the game.
part of air

// A room is sealed if it's all indoors, flooded or not, and air can't get from it to any cell
// outside it.
pub spec fn is_sealed(room: Set<Spot>, places: Places) -> Bool {
  every spot in room {
    places[spot] is :indoors | :flooded and every next in 0..cell_count {
      if distance(spot, next) == 1 and places[next].holds_air { room.has(next) }
    }
  }
}

pub spec fn is_between(field: Field, room: Set<Spot>, low: Int, high: Int) -> Bool {
  every spot in room { low <= field[spot] <= high }
}

// This cell is soil that's beside nothing but the room and more soil, so digging it only widens the
// room.
pub spec fn is_enclosed(spot: Spot, room: Set<Spot>, places: Places) -> Bool {
  places[spot] is :solid and every next in 0..cell_count {
    if distance(spot, next) == 1 and places[next] is not :solid { room.has(next) }
  }
}

// A cell's air is no fresher than the freshest open cell beside it, and no staler than the stalest.
// Only those count that were open in `places` and are still open in `soil`.
pub spec fn is_like_its_neighbors(spot: Spot, stale: Field, places: Places, soil: Ground) -> Bool {
  (any next in 0..cell_count {
    is_open_beside(spot, next, places, soil) and staleness(next, stale, places) <= stale[spot]
  })
    and (any next in 0..cell_count {
      is_open_beside(spot, next, places, soil) and staleness(next, stale, places) >= stale[spot]
    })
}

pub spec fn is_open_beside(spot: Spot, next: Spot, places: Places, soil: Ground) -> Bool {
  distance(spot, next) == 1 and places[next] is not :solid and soil[next] is :air
}

spec fn staleness(spot: Spot, stale: Field, places: Places) -> Int {
  if places[spot].is_outdoors { 0 } else { stale[spot] }
}

spec fn is_real(link: Link, places: Places) -> Bool {
  distance(link.near, link.far) == 1 and places[link.near].holds_air and places[link.far].holds_air
}

// As much air comes out of any set of indoor cells as goes in, so none blows into a dead end.
spec fn is_balanced(through: [Link], places: Places) -> Bool {
  every room: Set<Spot> {
    if (every spot in room { places[spot] is :indoors }) {
      room_outflow(through, room, cell_count) == 0
    }
  }
}

// How much more air leaves this cell than enters it.
spec fn outflow(through: [Link], spot: Spot) -> Int {
  through.sum(link => {
    (if link.near == spot { link.flow } else { 0 }) - (if link.far == spot { link.flow } else { 0 })
  })
}

// The same for the cells of a room that come before `end`. Links between two of them cancel out.
spec fn room_outflow(through: [Link], room: Set<Spot>, end: Int) -> Int {
  through.sum(link => {
    (if room.has(link.near) and link.near < end { link.flow } else { 0 })
      - (if room.has(link.far) and link.far < end { link.flow } else { 0 })
  })
}

pub proof fn wind_is_level(places: Places, forces: Forces, a: Spot, b: Spot) {
  // The wind pulls alike on all the open air at one height.
  claim if places[a].is_outdoors and places[b].is_outdoors and row(a) == row(b) {
    suction(places, forces, a) == suction(places, forces, b)
  }
}

proof fn room_grows(through: [Link], room: Set<Spot>, spot: Spot) {
  claim room_outflow(through, room, spot + 1)
    == room_outflow(through, room, spot) + (if room.has(spot) { outflow(through, spot) } else { 0 })
  decreases through.size

  if through.size > 0 { room_grows(through[..through.size - 1], room, spot) }
}

proof fn rooms_balance(through: [Link], room: Set<Spot>, end: Int) {
  require 0 <= end <= cell_count, every spot in room { outflow(through, spot) == 0 }
  claim room_outflow(through, room, end) == 0
  decreases end

  if end > 0 {
    rooms_balance(through, room, end - 1)
    room_grows(through, room, end - 1)
  }
}

// These are the flows across the first so many sides, counting four to a cell.
spec fn is_listed(through: [Link], places: Places, settled: Eddies, sides: Int) -> Bool {
  every spot: Spot {
    if places[spot] is :indoors {
      outflow(through, spot)
        == listed_flow(places, settled, spot, :up, sides)
          + listed_flow(places, settled, spot, :left, sides)
          + listed_flow(places, settled, spot, :right, sides)
          + listed_flow(places, settled, spot, :down, sides)
    }
  }
}

// The flow out through this side, or 0 if it hasn't been listed yet. A link between two indoor
// cells is listed by the earlier one.
spec fn listed_flow(places: Places, settled: Eddies, spot: Spot, side: Side, sides: Int) -> Int {
  next = beside(spot, side) else return 0
  position = if places[next] is :indoors and next < spot {
    sides_before(next, opposite(side))
  } else {
    sides_before(spot, side)
  }

  (from, to) = eddies.ends(spot, side)
  if places[next].holds_air and position < sides { settled[to] - settled[from] } else { 0 }
}

// How many sides `links` has looked at before it comes to this one.
spec fn sides_before(spot: Spot, side: Side) -> Int { 4 * spot + Int(side) }

spec fn opposite(side: Side) -> Side {
  match side {
    :up => :down
    :down => :up
    :left => :right
    :right => :left
  }
}

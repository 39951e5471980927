// What each cell is made of, and which open cells count as being indoors.
import ./grid { Side, Spot, beside, cell_count, column, distance, height, shifted, spot_at, width }

// A heap is loose mud that workers tipped outside, and a wall is mud that they built with.
pub table Material | is_soil: Bool | title: Str {
  air              | false         | "Air"
  earth            | true          | "Earth"
  heap             | true          | "Loose mud"
  wall             | true          | "Mud wall"
  rock             | false         | "Rock"
}

pub type Ground = List<Material> where it.size == cell_count

// Termites can stand anywhere indoors, and outdoors wherever there's something to cling to.
pub table Place | is_walkable: Bool | is_outdoors: Bool | holds_air: Bool {
  solid         | false             | false             | false
  indoors       | true              | false             | true
  flooded       | true              | false             | false
  surface       | true              | true              | true
  sky           | false             | true              | true
}

pub type Places = List<Place> where it.size == cell_count

// The weather reaches down into a gap that's at least this wide. A narrower one is a shaft,
// though the weather still reaches one row into it unless it's a deep crack.
const open_gap = 5

// There's soil or rock somewhere above this cell, in its column.
pub spec fn is_roofed(ground: Ground, spot: Spot) -> Bool {
  spot >= width and (ground[spot - width] is not :air or is_roofed(ground, spot - width))
}

// These cells are open, have nothing but each other and soil or rock beside them, and don't reach
// the top of the sky.
pub spec fn is_walled_in(room: Set<Spot>, ground: Ground) -> Bool {
  every spot in room {
    spot >= width and ground[spot] is :air and every next in 0..cell_count {
      if distance(spot, next) == 1 and ground[next] is :air { room.has(next) }
    }
  }
}

// There's soil or rock in this cell or one of the eight around it.
pub spec fn can_cling(ground: Ground, spot: Spot) -> Bool {
  any dy in -1..2 {
    any dx in -1..2 {
      shifted(spot, dx, dy) is some(near) and ground[near] is not :air
    }
  }
}

// Air is only where the ground is open, and a cell is outdoors only if all of those above it are.
spec fn is_faithful(places: Places, ground: Ground) -> Bool {
  every spot in 0..cell_count {
    places[spot].holds_air == (ground[spot] is :air)
      and places[spot] is not :flooded
      and if places[spot].is_outdoors { spot < width or places[spot - width].is_outdoors }
  }
}

spec fn is_open_to_sky(places: Places, x: Int, y: Int) -> Bool {
  y == 0 or places[(y - 1) * width + x].is_outdoors
}

pub proof fn walls_make_a_roof(room: Set<Spot>, ground: Ground, spot: Spot) {
  require is_walled_in(room, ground), room.has(spot)
  claim is_roofed(ground, spot)
  decreases spot

  if ground[spot - width] is :air { walls_make_a_roof(room, ground, spot - width) }
}

pub fn survey(ground: Ground) -> Places {
  claim is_faithful(result, ground)
  claim every spot in 0..cell_count {
    if result[spot].is_outdoors { not is_roofed(ground, spot) }
  }

  claim every spot in 0..cell_count {
    if result[spot].is_outdoors { (result[spot] is :surface) == can_cling(ground, spot) }
  }

  var places: Places =
    List.filled_by(cell_count, i => if ground[i] is :air { :indoors } else { :solid })

  // Whether the weather comes down this column as far as the row that's being surveyed.
  var is_exposed = [true; width]
  for y in 0..height {
    invariant is_faithful(places, ground)

    var start = 0
    for x in 0..width + 1 {
      invariant is_faithful(places, ground) and 0 <= start <= x
      invariant if x > width { start == x }
      invariant every i in start..min(x, width) { is_exposed[i] and ground[y * width + i] is :air }
      invariant every i in 0..width {
        if is_exposed[i] {
          is_open_to_sky(places, i, if i < start { y + 1 } else { y })
        }
      }

      if x < width and is_exposed[x] and ground[spot_at(x, y)] is :air { continue }
      is_wide = x - start >= open_gap or start == 0 or x == width
      for inside in start..x {
        spot = spot_at(inside, y)
        is_exposed[inside] = is_wide
        if is_wide or x - start > 1 or is_solid(ground, beside(spot, :down)) {
          places[spot] = if has_foothold(ground, spot) { :surface } else { :sky }
        }
      }

      if x < width { is_exposed[x] = false }
      start = x + 1
    }
  }

  places
}

fn has_foothold(ground: Ground, spot: Spot) -> Bool {
  claim result == can_cling(ground, spot)

  for dy in -1..2 {
    for dx in -1..2 {
      if is_solid(ground, shifted(spot, dx, dy)) { return true }
    }
  }

  false
}

pub fn is_solid(ground: Ground, spot: Spot?) -> Bool { spot is some(at) and ground[at] is not :air }

pub fn touches_solid(ground: Ground, spot: Spot) -> Bool {
  Side.all.any(side => is_solid(ground, beside(spot, side)))
}

// The open cells beside this one are all joined to each other by the eight cells around it.
pub fn has_way_round(ground: Ground, spot: Spot) -> Bool {
  // Going round, a run of open cells ends at a side unless the corner and the next side are open.
  ends = Side.all.count(side => {
    (dx, dy) = (side.dx, side.dy)
    is_open(ground, shifted(spot, dx, dy))
      and not (is_open(ground, shifted(spot, dx - dy, dy + dx))
        and is_open(ground, shifted(spot, -dy, dx)))
  })

  ends <= 1
}

fn is_open(ground: Ground, spot: Spot?) -> Bool { spot is some(at) and ground[at] is :air }

// Returns where something that's dropped from the sky in this column would come to rest.
pub fn landing(ground: Ground, x: Int) -> Spot {
  claim column(result) == x and (result == x or ground[result] is :air)

  var spot = spot_at(x, 0)
  while beside(spot, :down) is some(below) and ground[below] is :air { spot = below }
  spot
}

// Whether each cell is in some part of the map.
pub type Region = List<Bool> where it.size == cell_count

// The cells that can be reached from the queen without going outdoors.
pub fn nest_around(queen: Spot, places: Places) -> Region { indoors_around([queen], places) }

// The nest, and every other shaft or room. A gap between two heaps isn't one, since it has no roof
// and no earth beside it.
pub fn burrows(queen: Spot, ground: Ground, places: Places) -> Region {
  claim result[queen]

  var starts: List<Spot> = [queen]
  for spot, place in places {
    if place is not :indoors | :flooded { continue }
    is_in_earth = [Side.left, Side.right].any(
      side => beside(spot, side) is some(next) and ground[next] is :earth | :rock
    )
    if is_in_earth or is_solid(ground, beside(spot, :up)) { starts.push(spot) }
  }

  indoors_around(starts, places)
}

fn indoors_around(starts: [Spot], places: Places) -> Region {
  claim every start in starts { result[start] }

  var region: Region = List.filled(cell_count, false), frontier = copy starts
  for start in starts { region[start] = true }
  while frontier.pop() is some(spot) {
    for side in Side.all {
      next = beside(spot, side) else continue
      if places[next] is :indoors | :flooded and not region[next] {
        region[next] = true
        frontier.push(next)
      }
    }
  }

  region
}

spec data Steps { count: Int }

// A chain of open cells, side by side, leads from `start` to this cell. Sky and water are open.
pub spec fn is_joined(start: Spot, spot: Spot, ground: Ground) -> Bool {
  any steps: Steps { is_within(steps.count, start, spot, ground) }
}

spec fn is_within(steps: Int, start: Spot, spot: Spot, ground: Ground) -> Bool {
  decreases steps

  spot == start
    or (steps > 0 and ground[spot] is :air and any last in 0..cell_count {
      distance(last, spot) == 1 and is_within(steps - 1, start, last, ground)
    })
}

// Each open cell beside this one is in the region.
spec fn is_explored(spot: Spot, region: Region, ground: Ground) -> Bool {
  every next in 0..cell_count {
    if distance(spot, next) == 1 and ground[next] is :air { region[next] }
  }
}

proof fn chain_grows(start: Spot, last: Spot, spot: Spot, ground: Ground) {
  require is_joined(start, last, ground), distance(last, spot) == 1, ground[spot] is :air
  claim is_joined(start, spot, ground)

  prove every steps: Steps {
    if is_within(steps.count, start, last, ground) { is_joined(start, spot, ground) }
  } by {
    longer = Steps { count: max(steps.count, 0) + 1 }
    prove is_within(longer.count, start, spot, ground)
    has_chain(longer, start, spot, ground)
  }
}

proof fn has_chain(steps: Steps, start: Spot, spot: Spot, ground: Ground) {
  require is_within(steps.count, start, spot, ground)
  claim is_joined(start, spot, ground)
}

proof fn chains_stay_inside(steps: Int, start: Spot, region: Region, ground: Ground) {
  require region[start]
  require every spot in 0..cell_count {
    if region[spot] { is_explored(spot, region, ground) }
  }

  claim every spot in 0..cell_count {
    if is_within(steps, start, spot, ground) { region[spot] }
  }

  decreases steps

  if steps > 0 { chains_stay_inside(steps - 1, start, region, ground) }
}

pub fn joined_to(start: Spot, ground: Ground) -> Region {
  claim every spot in 0..cell_count { result[spot] == is_joined(start, spot, ground) }

  var region: Region = List.filled(cell_count, false), frontier: List<Spot> = [start]
  region[start] = true
  while frontier.pop() is some(spot) {
    invariant region[start] and every waiting in frontier { region[waiting] }
    invariant every found in 0..cell_count {
      if region[found] {
        is_joined(start, found, ground)
          and (frontier.has(found) or is_explored(found, region, ground))
      }
    }

    for side in Side.all {
      next = beside(spot, side) else continue
      if ground[next] is :air and not region[next] {
        proof chain_grows(start, spot, next, ground)
        region[next] = true
        frontier.push(next)
      }
    }
  }

  prove every steps: Steps, spot: Spot {
    if is_within(steps.count, start, spot, ground) { region[spot] }
  } by {
    chains_stay_inside(steps.count, start, region, ground)
  }

  region
}

pub fn any_beside(spot: Spot, test: fn(Spot) -> Bool) -> Bool {
  Side.all.any(side => beside(spot, side) is some(next) and test(next))
}

pub fn find_beside(spot: Spot, test: fn(Spot) -> Bool) -> Spot? {
  for side in Side.all {
    if beside(spot, side) is some(next) and test(next) { return next }
  }

  none
}

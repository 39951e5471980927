// Finds draughts by adding up eddies, which is known as a stream function.
//
// An eddy is air that circles one corner of the grid, so the flow across a cell's side is the
// difference between the eddies at its two ends. Whatever their strengths, as much air then leaves
// each cell as enters it. All the corners along one wall share an eddy, so no air crosses it.
import graph { UnionFind }
import ./grid { Side, Spot, beside, cell_count, width }
import ./ground { Places }

// A corner has the number of the cell that it's at the top left of. So the map's left and right
// edges share their corners, which is harmless, since they're one wall.
pub type Corner = Int where 0 <= it < corner_count
const corner_count = cell_count + width + 1

// The strength of the eddy at each corner.
pub type Eddies = List<Int> where it.size == corner_count

// The side of a cell that runs between two corners, and the flow that would go out through it if
// nothing else were in the way.
pub data Push { from: Corner, to: Corner, flow: F64 }

// The search ends when no eddy is pushed harder than about this, in units of flow.
const tolerance = 0.01

// The corners at the ends of a cell's side, going clockwise.
pub fn ends(spot: Spot, side: Side) -> (Corner, Corner) {
  match side {
    :up => (spot, spot + 1)
    :right => (spot + 1, spot + width + 1)
    :down => (spot + width + 1, spot + width)
    :left => (spot + width, spot)
  }
}

pub fn flow_out(eddies: Eddies, spot: Spot, side: Side) -> Int {
  (from, to) = ends(spot, side)
  eddies[to] - eddies[from]
}

// Water and the edge of the map are walls too.
pub fn is_wall(places: Places, spot: Spot, side: Side) -> Bool {
  not (beside(spot, side) is some(next) and places[next].holds_air)
}

// Returns the eddies whose flows come closest to these pushes.
pub fn settle(places: Places, pushes: [Push]) -> Eddies {
  claim every spot: Spot, side: Side {
    if places[spot] is :indoors and is_wall(places, spot, side) {
      flow_out(result, spot, side) == 0
    }
  }

  leader = leaders(places)
  strengths =
    closest_fit(pushes.map(push => Push { ..push, from: leader[push.from], to: leader[push.to] }))
  leader.map(corner => strengths[corner])
}

// If this side of an indoor cell is a wall, its two ends are in one set.
spec fn is_tied(walls: UnionFind, places: Places, spot: Spot, side: Side) -> Bool {
  (from, to) = ends(spot, side)
  if places[spot] is :indoors and is_wall(places, spot, side) {
    walls.smallest_in_set(from) == walls.smallest_in_set(to)
  } else {
    true
  }
}

// For each corner, the one that stands for all those along its wall, or itself if it's on none.
fn leaders(places: Places) -> List<Size> {
  claim result.size == corner_count
  claim every spot: Spot, side: Side {
    if places[spot] is :indoors and is_wall(places, spot, side) {
      result[ends(spot, side).0] == result[ends(spot, side).1]
    }
  }

  var walls = UnionFind.new()
  for spot, place in places {
    if place is not :indoors { continue }
    for at, side in Side.all {
      invariant every done in 0..spot {
        every other: Side { is_tied(walls, places, done, other) }
      }

      invariant every other: Side {
        if Int(other) < at { is_tied(walls, places, spot, other) }
      }

      (from, to) = ends(spot, side)
      if is_wall(places, spot, side) { _ = walls.union(from, to) }
    }
  }

  walls.labels(corner_count)
}

// Least squares by conjugate gradients. That takes a few rounds for each row of the tallest room,
// however long the tunnels are.
fn closest_fit(pushes: [Push]) -> Eddies {
  corners = Set.of(pushes.map(push => push.from) + pushes.map(push => push.to)).keys()
  var strengths = List.filled(corner_count, 0.0), heading = List.filled(corner_count, 0.0)

  // How hard each eddy is still being pushed round.
  var unmet = List.filled(corner_count, 0.0)
  for push in pushes { turn(edit unmet, push, push.flow) }
  var error = corners.sum(corner => unmet[corner].powi(2)), momentum = 0.0
  while error > tolerance.powi(2) {
    for corner in corners { heading[corner] = unmet[corner] + momentum * heading[corner] }
    step = error / pushes.sum(push => (heading[push.to] - heading[push.from]).powi(2))
    for corner in corners { strengths[corner] += step * heading[corner] }
    for push in pushes {
      turn(edit unmet, push, step * (heading[push.from] - heading[push.to]))
    }

    remaining = corners.sum(corner => unmet[corner].powi(2))
    (error, momentum) = (remaining, remaining / error)
  }

  var rounded: Eddies = List.filled(corner_count, 0)
  for corner in corners {
    rounded[corner] = strengths[corner].round().to_int() else panic("the pushes are finite")
  }

  rounded
}

// A push on a side turns the eddies at its two ends in opposite ways.
fn turn(edit unmet: List<F64>, push: Push, amount: F64) {
  unmet[push.from] -= amount
  unmet[push.to] += amount
}

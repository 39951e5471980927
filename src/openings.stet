// The nest's openings, which are its separate ways from the queen's chamber to the open air.
part of colony

pub fn Colony.opening_count(self, places: Places) -> Size { @openings(places).size }

// Returns the first cell of each opening.
pub fn Colony.openings(self, places: Places) -> List<Spot> {
  var cells = List<Spot>()
  for spot, is_inside in ground.nest_around(land.queen_spot, places) {
    if is_inside and any_beside(spot, next => places[next].is_outdoors) { cells.push(spot) }
  }

  var firsts = List<Spot>()
  while not cells.is_empty() {
    var frontier: List<Spot> = [cells.remove(0)]
    firsts.push(frontier[0])
    while frontier.pop() is some(spot) {
      frontier += cells.filter(other => are_joined(spot, other, places))
      cells.retain(other => not are_joined(spot, other, places))
    }
  }

  firsts
}

// These cells are side by side, or meet at a corner that has no soil in it.
fn are_joined(a: Spot, b: Spot, places: Places) -> Bool {
  (column(a) - column(b)).abs() <= 1
    and (row(a) - row(b)).abs() <= 1
    and places[spot_at(column(a), row(b))] is not :solid
    and places[spot_at(column(b), row(a))] is not :solid
}

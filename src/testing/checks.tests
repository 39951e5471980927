// Checks of the rules in NOTES.md, which any test can run on the colony that it has.
import /src/advice { advise }
import /src/air { Link }
import /src/colony { Colony, reprieved }
import /src/grid { Side, Spot, beside, cell_count, distance }
import /src/ground { Ground, Material, Places }
import /src/land
import /src/mind
import ./searches { freshest, nest_cells, openers, soil, walks_to, ways_out, ways_to }

// Lets a tick pass, and checks it against the rules on soil, walls, vents and air.
pub fn checked_tick(edit colony: Colony) {
  before = copy colony
  colony.tick()
  expect soil(colony) == soil(before)
  check_ground(before, colony)
  check_ways_out(before, colony)
  check_vents(before, colony)
  check_crews(before, colony)
  check_moves(before, colony)
  check_dug_air(before, colony)
  check_sealed_air(before, colony)
  places = colony.places()
  check_balance(colony.climate.links(places, colony.weather()), places)
}

// Every cell that changed has a termite beside it whose shown reason accounts for the change.
fn check_ground(before: Colony, after: Colony) {
  if after.ground == before.ground { return }
  var witness = reprieved(before)
  witness.tick()
  expect witness.ground == after.ground
  for spot in 0..cell_count {
    (was, now) = (before.ground[spot], after.ground[spot])
    if was == now { continue }
    expect was is not :rock and now is not :rock | :earth
    expect witness.termites.any(termite => {
      distance(termite.spot, spot) == 1 and explains(termite.reason(), now)
    })
  }
}

table explains(reason: mind.Reason, now: Material) -> Bool {
  :digging or :opening_vent           | :air  => true
  :fetching_mud or :fetching_vent_mud | :air  => true
  :building or :shutting_vent         | :wall => true
  :tipping                            | :heap => true
  _                                   | _     => false
}

// Only a wall, which the player asks for, ever shuts an open cell off from the sky.
pub fn check_ways_out(before: Colony, after: Colony) {
  if after.ground == before.ground { return }
  (had, has) = (ways_out(before.ground), ways_out(without_new_walls(before.ground, after.ground)))
  for spot in 0..cell_count {
    if had[spot] and after.ground[spot] is :air { expect has[spot] }
  }
}

fn without_new_walls(before: Ground, after: Ground) -> Ground {
  List.filled_by(cell_count, i => if after[i] is :wall { before[i] } else { after[i] })
}

// The walls that are new in vents leave the queen her way to the sky, and to every termite.
fn check_vents(before: Colony, after: Colony) {
  if after.ground == before.ground { return }
  shut: Ground = List.filled_by(cell_count, spot => {
    if after.ground[spot] is :air or before.is_vent(spot) {
      after.ground[spot]
    } else {
      before.ground[spot]
    }
  })

  (had, has) = (ways_to(land.queen_spot, before.ground), ways_to(land.queen_spot, shut))
  if had[0] { expect has[0] }
  for termite in after.termites {
    earlier = before.termites.first_where(earlier => earlier.id == termite.id) else continue
    if had[earlier.spot] { expect has[termite.spot] }
  }
}

// In the tick between these two, each vent that needed opening was answered by its three nearest
// free workers, and by others only if they shared a cell. Whether a worker was busy is read from
// what it then did.
pub fn check_crews(before: Colony, after: Colony) {
  vents =
    before.vent_sources().filter(source => source.scent is :vent_to_open).map(source => source.spot)
  if vents.is_empty() {
    expect openers(after).is_empty()
    return
  }

  // The dead can't be asked, and the newborn stood nowhere before.
  if after.born != before.born or after.termites.size != before.termites.size { return }
  var counted = List<(Spot, Bool)>()
  for at, termite in after.termites {
    needs = before.termites[at].needs
    is_busy = termite.reason() is :falling | :rallying | :biting | :eating | :sheltering
    if needs.load is :nothing and not needs.is_winged and not is_busy {
      counted.push((before.termites[at].spot, termite.reason() is :opening_vent))
    }
  }

  var may_answer = Set<Spot>()
  for goal in vents {
    walks = walks_to(goal, before.places())
    ranked = counted
      .filter_map(((spot, answers)) => walks.get(spot).map(steps => (steps, not answers, spot)))
      .filter(worker => worker.0 <= 198)
      .sorted()
    three = ranked.first_items(3)
    expect three.all(((_, is_idle, _)) => not is_idle)
    third = three.last() else continue
    may_answer.extend(ranked.filter(worker => worker.0 <= third.0).map(worker => worker.2))

    // There are more than three only if they can't be made three without splitting a cell.
    if vents.size == 1 and openers(after).size > 3 {
      tied = ranked.filter(worker => worker.0 == third.0).map(worker => worker.2)
      sizes = Set.of(tied).map(spot => tied.count(other => other == spot))
      var totals: List<Int> = [ranked.count(worker => worker.0 < third.0)]
      for size in sizes { totals += totals.map(total => total + size) }
      expect not totals.has(3)
      expect openers(after).size < 3 + (sizes.max() else 0)
    }
  }

  expect openers(after).size == counted.count(((spot, answers)) => answers and may_answer.has(spot))
}

fn check_moves(before: Colony, after: Colony) {
  for termite in after.termites {
    expect after.ground[termite.spot] is :air
    if before.termites.first_where(earlier => earlier.id == termite.id) is some(earlier) {
      expect distance(earlier.spot, termite.spot) <= 1
    }
  }

  expect after.ants.all(ant => after.ground[ant.spot] is :air)
  expect after.fliers.all(flier => after.ground[flier] is :air)
  expect after.young.all((spot, _) => after.ground[spot] is :air)
  expect after.gardens.all((spot, _) => after.ground[spot] is :air)
  expect after.ground[land.queen_spot] is :air
}

// Each cell that was dug has air within the range of the open cells beside it.
fn check_dug_air(before: Colony, after: Colony) {
  for spot in 0..cell_count {
    if before.ground[spot] is :air or after.ground[spot] is not :air { continue }
    places = before.places()
    around = Side.all
      .filter_map(side => beside(spot, side))
      .filter(next => before.ground[next] is :air and after.ground[next] is :air)
      .map(next => if places[next].is_outdoors { 0 } else { after.climate.stale[next] })
    stale = after.climate.stale[spot]
    expect around.any(other => other <= stale) and around.any(other => other >= stale)
  }
}

// A sealed nest gets no fresher, unless it's flooded or is dug through to another room.
fn check_sealed_air(before: Colony, after: Colony) {
  places = before.places()
  if before.opening_count(places) > 0 or places.has(:flooded) { return }
  (was, now) = (nest_cells(before), nest_cells(after))
  if now.any(spot => before.ground[spot] is :air and not was.has(spot)) { return }
  if after.opening_count(after.places()) == 0 { expect freshest(after) >= freshest(before) }
}

// As much air leaves each indoor cell as enters it.
pub fn check_balance(through: [Link], places: Places) {
  var gained = List.filled(cell_count, 0)
  for link in through {
    gained[link.near] -= link.flow
    gained[link.far] += link.flow
  }

  for spot, place in places {
    if place is :indoors { expect gained[spot] == 0 }
  }
}

// Whatever the advice says of weeding agrees with the reasons that the inspector gives.
pub fn check_weeding_advice(colony: Colony) {
  advice = advise(colony)
  if not advice.contains("weeding") { return }
  weeders = colony.termites.count(termite => termite.reason().text.starts_with("Weeding"))
  expect advice.contains("nobody") == (weeders == 0) and advice.contains("Wipe") == (weeders == 0)
  expect advice.words().filter_map(word => word.to_int()) == [weeders].filter(count => count > 0)
}

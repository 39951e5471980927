// Says in words what's in one cell.
import ./colony { Colony, choking_mold }
import ./comfort { Comfort }
import ./grid { Spot }
import ./land
import ./water

pub fn describe(colony: Colony, spot: Spot) -> Text {
  reading = colony.climate.at(spot)
  stale = if colony.ground[spot] is :air { ", {reading.stale}% stale" } else { "" }
  figures = "{reading.celsius}°C, {reading.damp}% damp{stale}"
  if describe_vent(colony, spot) is some(vent) { return "{vent}. {figures}" }
  scent = if colony.marks.get(spot) is some(laid) { ", {laid.mark.name} scent" } else { "" }
  "{contents(colony, spot)}: {figures}{scent}"
}

// Returns none if there's no vent there.
pub fn describe_vent(colony: Colony, spot: Spot) -> Text? {
  if not colony.is_vent(spot) { return none }
  if colony.obstacle_at(spot) is some(obstacle) {
    return "Open vent, can't be shut: {obstacle.why}"
  }

  (is_open, call) = (colony.ground[spot] is :air, colony.vent_call())
  if is_open and call.is_to_shut and colony.hold_at(spot) is some(hold) {
    return "Open vent, holding back: {hold.why}"
  }

  state = if is_open { "Open" } else { "Shut" }
  "{state} vent, calls to be {if call.is_to_shut { "shut" } else { "open" }}: {call.why}"
}

fn contents(colony: Colony, spot: Spot) -> Text {
  if colony.ants.any(ant => ant.spot == spot) { return "A raiding ant" }
  if land.is_throne(spot) { return "The queen, {colony.queen.health / 10}% healthy" }
  if colony.young.get(spot) is some(young) {
    state = if young.is_hungry() {
      "hungry"
    } else if colony.water[spot] >= water.harmful {
      "drowning"
    } else {
      health(comfort.of_young(colony.climate.at(spot)))
    }

    return "{if young.is_egg() { "Egg" } else { "Larva" }}, {young.percent_grown()}% grown, {state}"
  }

  if colony.gardens.get(spot) is some(garden) {
    state = if garden.mold == choking_mold {
      "moldy"
    } else if garden.mulch == 0 {
      "needs leaves"
    } else {
      health(comfort.of_fungus(colony.climate.at(spot)))
    }

    return "Fungus, {garden.meals.with_noun("meal", "meals")}, {state}"
  }

  if colony.plants.get(spot) is some(plant) {
    return "{plant.kind.title}, {plant.loads.with_noun("load", "loads")}"
  }

  if colony.water[spot] > 0 { return "Water" }
  match colony.floor_at(spot, colony.places()) {
    some(:nursery) => "Nursery floor"
    some(:garden) => "Garden floor"
    none => colony.ground[spot].title
  }
}

fn health(state: Comfort) -> Text {
  if state.trouble is some(trouble) {
    "{trouble.title} ({state.percent}% growth)"
  } else {
    "thriving"
  }
}

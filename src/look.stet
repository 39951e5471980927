// Says in words what's in one cell.
import ./colony { Colony }
import ./grid { Spot }

pub fn describe(colony: Colony, spot: Spot) -> Text {
  reading = colony.climate.at(spot)
  material = colony.ground[spot]
  stale = if material is :air { ", {reading.stale}% stale" } else { "" }
  scent = if colony.marks.get(spot) is some(laid) { ", {laid.mark.name} scent" } else { "" }
  "{material.title}: {reading.celsius}°C, {reading.damp}% damp{stale}{scent}"
}

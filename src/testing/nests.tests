// Nests with vents in them.
import /src/colony { Colony, add_hungry_larva, add_ripe_garden, cold_night, remake, set_time }
import /src/grid { Side, beside }
import /src/land { Land }
import /src/lessons { Lesson }
import /src/marks { Mark }
import /src/weather { day_ticks, season_days }
import ./cells { Near, cell }
import ./play { run_until }

// A cell in the second shaft of the lessons' nest, which is the place for a vent.
pub const second_shaft = cell(18, 3)

// The longer nursery, the second shaft with its chimney, and the deep garden.
pub fn lessons_nest(place: Land, seed: Int) -> Colony {
  var colony = Colony.new(place, seed)
  for (lesson, mark) in [
    (Lesson.dig, Mark.dig),
    (Lesson.second_shaft, Mark.dig),
    (Lesson.build, Mark.build),
    (Lesson.garden, Mark.dig),
  ] {
    for spot in lesson.hints(colony) {
      colony.lay(mark, spot) catch _ { panic("a hint takes its scent") }
    }

    run_until(edit colony, now => now.marks.all((_, laid) => laid.mark != mark), is_fed: true)
  }

  expect colony.opening_count(colony.places()) == 2 and colony.ground[second_shaft] is :air
  colony
}

// That nest, fed until the cold nights begin.
pub fn at_cold_nights(place: Land, seed: Int) -> Colony {
  var colony = lessons_nest(place, seed)
  run_until(
    edit colony,
    now => now.calendar.season() is :cold,
    most_ticks: 2 * season_days * day_ticks,
    is_fed: true,
  )
  colony
}

// That nest on a cold night, with a vent that has just been laid in its second shaft.
pub fn on_a_cold_night() -> Colony {
  var colony = lessons_nest(:savanna, 7)
  set_time(edit colony, cold_night)
  colony.lay(:vent, second_shaft) catch _ { panic("it's open air") }
  colony
}

// A vent, what's in its cell, and the cells beside it.
pub data Site { at: Near, has_garden: Bool, has_young: Bool, is_shut: Bool, is_cleared: Bool }

pub fn add_vent(edit colony: Colony, site: Site) {
  spot = site.at.spot()
  for side in Side.all {
    if site.is_cleared and beside(spot, side) is some(next) { remake(edit colony, next, :air) }
  }

  remake(edit colony, spot, if site.is_shut { :wall } else { :air })
  colony.lay(:vent, spot) catch _ { return }
  if colony.ground[spot] is :wall { return }
  if site.has_garden { add_ripe_garden(edit colony, spot) }
  if site.has_young { add_hungry_larva(edit colony, spot) }
}

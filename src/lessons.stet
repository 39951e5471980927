// The first season's lessons. Each ends when the colony shows that the player has done it.
import bytes { Bytes }
import ./advice { ample_nursery, floor_count }
import ./colony { Colony }
import ./grid { Side, Spot, beside, column, shifted, spot_at }
import ./ground
import ./land { ground_y, shaft_x }
import ./overlay { Overlay }

pub type Lesson = forage | inspect | dig | look | second_shaft | build | garden | alarm

// Saves know the lesson on a second shaft as "vent", though it has no vent scent in it.
pub Lesson is Bytes { second_shaft as "vent" }

pub table text(lesson: Lesson) -> Str {
  :forage       => "Termites follow only scent. Use the arrows to reach the ◇ on the grass to the left, press f for forage scent, then Space to start time."
  :inspect      => "Green workers carry leaves home to the fungus, which feeds everyone. Press i to see why one is doing what it does, then Esc."
  :dig          => "The young need more floor near the queen. Put dig scent on each ◇ with d, or press D to trail it as you move and Esc to stop."
  :look         => "Every load they dug is now on the mound. But all this breathing fouls the nest. Press 4 to see the stale air, and 4 again to hide it."
  :second_shaft => "Air needs a way in and a way out. Dig the ◇ cells up to the surface, and watch in view 4 as the wind draws air to the higher opening."
  :build        => "Rain will run into that bare hole. Lay build scent (b) on the ◇ cells, and workers will fetch loose mud to raise a chimney around it."
  :garden       => "A drought is coming, and deep soil stays damp (view 3). Dig the ◇ cells for a new garden. Press + to hurry time, and - to slow it."
  :alarm        => "Each opening lets in ants as well as air. Workers rally to alarm scent and fight there. Try it: press a inside the shaft."
}

pub fn Lesson.next(self) -> Lesson? { Lesson.all.get(Int(self) + 1) }

// `has_inspected` is true once the player has read a termite's reason and let it go.
pub fn Lesson.is_learned(self, colony: Colony, shown: Overlay, has_inspected: Bool) -> Bool {
  match self {
    :forage => colony.termites.any(termite => termite.needs.load is :leaves)
    :inspect => has_inspected
    :dig => floor_count(colony, colony.places(), :nursery) >= ample_nursery
    :look => shown is :stale
    :second_shaft => colony.opening_count(colony.places()) >= 2
    :build => colony.ground.count(material => material is :wall) >= 4
    :garden => floor_count(colony, colony.places(), :garden) >= 14
    :alarm => colony.termites.any(termite => termite.reason() is :rallying)
  }
}

// The cells that the lesson suggests laying scent on, and that don't have any yet.
pub fn Lesson.hints(self, colony: Colony) -> List<Spot> {
  cells: List<Spot> = match self {
    :forage => [ground.landing(colony.ground, shaft_x - 23)]
    :dig => soil_in(colony, 11, 6, 7, 2)
    :second_shaft => soil_in(colony, 11, 7, 8, 1) + soil_in(colony, 18, -4, 1, 11)
    :build => chimney_sites(colony)
    :garden => soil_in(colony, 0, 8, 1, 3) + soil_in(colony, -9, 9, 9, 2)
    :inspect | :look | :alarm => []
  }

  cells.filter(spot => not colony.marks.has(spot))
}

// The soil in a rectangle that's measured from the top of the founders' shaft.
fn soil_in(colony: Colony, x: Int, y: Int, columns: Size, rows: Size) -> List<Spot> {
  cells = List.filled_by(
    columns * rows,
    i => spot_at(shaft_x + x + i % columns, ground_y + y + i / columns),
  )
  cells.filter(spot => colony.ground[spot].is_soil)
}

// Two rows of wall on each side of the opening that's furthest from the founders' shaft.
fn chimney_sites(colony: Colony) -> List<Spot> {
  opening =
    colony.openings(colony.places()).max_by(spot => (column(spot) - shaft_x).abs()) else return []
  var sites = List<Spot>()
  for side in [Side.left, Side.right] {
    var rim = opening
    while colony.ground[rim] is :air and beside(rim, side) is some(next) { rim = next }
    sites += [-1, -2].filter_map(dy => shifted(rim, 0, dy))
  }

  sites.filter(spot => colony.ground[spot] is :air)
}

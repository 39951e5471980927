// What a player can do to a colony, which is to lay scent and let time pass.
import /src/colony { Colony }
import /src/grid { column }
import /src/marks { Mark }
import /src/weather { day_ticks }
import ./cells { cell }

// Lays a scent on each cell of a rectangle that will take it.
pub fn cover(edit colony: Colony, mark: Mark, x: Int, y: Int, columns: Int, rows: Int) {
  for dy in 0..rows {
    for dx in 0..columns {
      colony.lay(mark, cell(x + dx, y + dy)) catch _ {}
    }
  }
}

// Keeps forage scent on the plants that have most to give.
pub fn forage(edit colony: Colony) {
  for spot in colony.plants.filter_map((spot, plant) => if plant.loads >= 3 {
    spot
  } else {
    none
  }) {
    if column(spot) % 3 == 0 {
      colony.lay(:forage, spot) catch _ {}
    }
  }
}

// Lays forage scent twice a day, if it's called at every tick.
pub fn feed(edit colony: Colony) {
  if colony.calendar.tick % (day_ticks / 2) == 0 { forage(edit colony) }
}

pub fn run(edit colony: Colony, ticks: Int) {
  for _ in 0..ticks { colony.tick() }
}

// The test fails if this hasn't come true in `most_ticks`.
pub fn run_until(
  edit colony: Colony,
  is_done: fn(Colony) -> Bool,
  most_ticks: Int = 3 * day_ticks,
  is_fed: Bool = false,
) {
  for _ in 0..most_ticks {
    if is_done(colony) { return }
    if is_fed { feed(edit colony) }
    colony.tick()
  }

  panic("it didn't happen in {most_ticks} ticks")
}

// Saving a game and reading it back, without a file.
import bytes
import /src/saves { Game }

pub fn reloaded(game: Game) -> Game {
  bytes.try_decode<Game>(bytes.encode(game)) else panic("it can't be read")
}

// Saves the game and reads it back, and then plays both for so many ticks.
pub fn check_carries_on(take game: Game, ticks: Int) {
  var restored = reloaded(game)
  check_alike(restored, game)
  for _ in 0..ticks {
    game.colony.tick(holds_season: game.lesson is not none)
    restored.colony.tick(holds_season: restored.lesson is not none)
  }

  check_alike(restored, game)
}

// The bytes show the random generator and the order of each Map, but not a field that isn't saved.
fn check_alike(restored: Game, game: Game) {
  expect bytes.encode(restored) == bytes.encode(game) and restored.lesson == game.lesson
  (a, b) = (restored.colony, game.colony)
  expect (a.land, a.calendar, a.queen) == (b.land, b.calendar, b.queen)
  expect a.ground == b.ground and a.dug == b.dug and a.climate == b.climate and a.water == b.water
  expect a.marks == b.marks and a.plants == b.plants and a.gardens == b.gardens
  expect a.termites == b.termites and a.young == b.young and a.ants == b.ants
  expect a.pellets == b.pellets and a.fliers == b.fliers and a.is_swarming == b.is_swarming
  expect (a.stolen, a.flown, a.born) == (b.stolen, b.flown, b.born)
  expect a.vent_call() == b.vent_call() and a.tally() == b.tally()
}

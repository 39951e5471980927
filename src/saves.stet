// Saved games. Each landscape has one, in a file of its own.
import bytes { Bytes }
import io
import settings
import ./colony { Colony }
import ./land { Land }
import ./lessons { Lesson }

pub data Game { colony: Colony, lesson: Lesson? = none }
pub Game is Bytes { is_saved = true }

// The savanna is where the lessons are.
pub fn Game.new(place: Land, seed: Int) -> Game {
  Game { colony: Colony.new(place, seed), lesson: if place is :savanna { :forage } else { none } }
}

pub data Unreadable {}

pub fn default_folder() -> Path {
  settings.path("XDG_STATE_HOME/termite-mound")
    else settings.path("HOME/.local/state/termite-mound")
    else fail settings.invalid("HOME", "it isn't set")
}

// Returns none if no colony has been saved there.
pub fn load(folder: Path, place: Land) -> Game? {
  claim if succeeds and result is some(found) {
    found.colony.land == place and any io.read(_, _) returned contents {
      bytes.try_decode<Game>(contents) is some(read) and identical(read, found)
    }
  }

  // A file that's there is never taken for a missing one, which a new colony would replace.
  claim if succeeds and result is none { io.read failed io.Error { reason: :missing, .. } }

  saved = io.read("{folder}/{place.name}.save") catch io.Error { reason: :missing, .. } {
    return none
  }

  game = bytes.try_decode<Game>(saved) else fail Unreadable {}
  if game.colony.land != place { fail Unreadable {} }
  game
}

pub fn save(folder: Path, game: Game) {
  claim never uses files except [io.save]
  claim if succeeds {
    any io.save(_, contents, _) returned _ { contents == bytes.encode(game) }
  }

  io.save("{folder}/{game.colony.land.name}.save", bytes.encode(game))
}

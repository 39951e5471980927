// Walling the nest up and opening it again, with the keys that a player would press.
import bytes
import gzip
import ./app { App }
import ./colony { Colony, cell, run }
import ./saves { Game }
import ./view { Player }

const plug = cell(0, 2)

fn is_open(colony: Colony) -> Bool { colony.openings(colony.places()) > 0 }

fn new_player(seed: Int) -> Player {
  var player = Player.new()
  player.app = App.resume(Game.new(:savanna, seed))
  _ = player.press("S")
  player
}

// A chamber of 13 cells by 2 is marked, to the right of the queen's.
fn digging_a_chamber(seed: Int) -> Player {
  var player = new_player(seed)
  _ = player.press("jjjjLlllllDLLjHH\x1b")
  player
}

// The shaft is marked for plugging after this many moments of digging, and the cursor is on it.
fn plugging(seed: Int, moments: Int) -> Player {
  var player = digging_a_chamber(seed)
  player.app.advance(moments)
  _ = player.press("Hhhhhhkkkkkb")
  player
}

test "a shaft that was plugged during a dig can be opened again" {
  var player = plugging(each(7, 1, 2), each(10, 5, 15, 25)), moments_sealed = 0
  for _ in 0..240 {
    player.app.advance(1)
    if not is_open(player.app.colony) { moments_sealed += 1 }
  }

  expect player.app.colony.ground[plug] is :wall and not is_open(player.app.colony)
  _ = player.press("d")
  player.app.advance(240)
  expect player.app.colony.ground[plug] is :air and is_open(player.app.colony)
  expect player.app.colony.queen.hunger < moments_sealed + 240
}

// The game wrote this 260 moments after `plugging(7, 10)`, before workers could let mud fall. It
// can't be made again.
const stuck_save: [u8] = embed "stuck_colony.save.gz"

test "a colony that was saved with every worker stuck digs itself out" {
  game = bytes.try_decode<Game>(gzip.decompress(stuck_save)) else panic("it can't be read")
  var colony = game.colony
  expect colony.termites.count(termite => termite.reason() is :stuck) == 21
  expect colony.termites.all(termite => termite.needs.load is :mud) and not is_open(colony)
  colony.lay(:dig, plug)
  run(edit colony, 240)
  expect is_open(colony)
}

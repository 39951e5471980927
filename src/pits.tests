// Holes that are open to the sky, and which of them may take spoil.
import bytes
import ./app { App }
import ./colony { Colony, cell, cover, run }
import ./grid { Spot }
import ./saves { Game }
import ./view { Player, after_keys }

// A pit of six cells by three is marked to the right of the mound.
fn digging_a_pit(seed: Int) -> Player { after_keys("SLLDlllllkhhhhhklllll\x1b", seed) }

const pit: List<Spot> = List.filled_by(18, i => cell(12 + i % 6, i / 6))

// Saves the game and reads it back, as a restart does.
fn restart(edit player: Player) {
  game = bytes.try_decode<Game>(bytes.encode(player.app.game())) else panic("it can't be read")
  player.app = App.resume(game)
}

test "a wide pit stays open, with or without a restart while it's being dug" {
  var player = digging_a_pit(each(7, 1, 2))
  expect player.app.colony.marks.keys().sorted() == pit
  run(edit player.app.colony, 40)
  if each(false, true) { restart(edit player) }
  run(edit player.app.colony, 440)
  expect pit.count(spot => player.app.colony.ground[spot] is :air) == 18
  expect player.app.colony.pellets.is_empty()
}

test "after a restart, a pit can be built in, and takes no spoil from the nest" {
  var player = digging_a_pit(each(7, 1, 2))
  run(edit player.app.colony, 480)
  restart(edit player)
  var colony = player.app.colony
  site = cell(14, 2)
  colony.lay(:build, site)
  run(edit colony, 240)
  expect colony.ground[site] is :wall

  heaped = colony.ground.count(material => material is :heap)
  cover(edit colony, :dig, 11, 6, 7, 2)
  run(edit colony, 480)
  expect colony.ground.count(material => material is :heap) == heaped + 14
  expect pit.all(spot => spot == site or colony.ground[spot] is :air)
}

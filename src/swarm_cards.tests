// The card that says a swarm has flown.
import ./colony { forget_tally, lose_wings, place_termite, set_time, winged, with_wings }
import ./testing/cells { cell }
import ./testing/player { Player, watching }
import ./weather { Calendar, day_ticks, dusk }

test "a swarm is celebrated once it's out of sight" {
  var player = watching(with_wings(20, 4))
  expect player.next_card().contains("20 winged termites have risen")
}

// A player, and the count on each card that they've been shown.
type Watcher { player: Player = Player.new(), counts: List<Int> = [] }

fn Watcher.wait(edit self, ticks: Int) {
  for _ in 0..ticks {
    @player.app.advance(1)
    if @player.app.card is none { continue }
    screen = @player.press("")
    expect screen.contains("The swarm has flown!")
    (before, _) = screen.cut_text(" winged termites have risen")
    @counts.push(before.words().last()?.to_int() else panic("it has a count"))
    _ = @player.press("\r")
  }
}

fn Watcher.wait_for_empty_sky(edit self) {
  while not @player.app.colony.fliers.is_empty() { @wait(1) }
}

// Sets the clock, on a day of soft rains that has no raid.
fn Watcher.skip_to(edit self, tick: weather.TickOfDay) {
  set_time(edit @player.app.colony, Calendar { seasons_past: 4, tick })
}

// Goes through a dawn and the next dusk. Those who are walled in make it a night for swarming.
fn Watcher.begin_night(edit self) {
  @skip_to(day_ticks - 1)
  @wait(1)
  while @player.app.colony.winged() < 20 {
    place_termite(edit @player.app.colony, cell(-12, 9), winged)
  }

  @skip_to(dusk - 2)
  @wait(2)
}

// This many take off together, from the plain.
fn Watcher.release(edit self, count: Int) {
  flown = @player.app.colony.flown
  for _ in 0..count { place_termite(edit @player.app.colony, cell(14, -1), winged) }

  @wait(1)
  expect @player.app.colony.flown == flown + count
}

type SavePoint = unsaved | in_the_air | after_the_card

test "stragglers bring no card, and the next swarm's card counts only its own" {
  saved = each(SavePoint.all)
  var watcher = Watcher {}
  watcher.begin_night()
  watcher.release(22)
  if saved is :in_the_air { watcher.player.save_and_load() }
  expect watcher.counts == []
  watcher.wait_for_empty_sky()
  expect watcher.counts == [22]
  if saved is :after_the_card { watcher.player.save_and_load() }
  watcher.release(2)
  watcher.wait_for_empty_sky()
  expect watcher.counts == [22]
  watcher.begin_night()
  watcher.release(24)
  watcher.wait_for_empty_sky()
  expect watcher.counts == [22, 24]
}

test "fliers that are too few for a swarm count toward the next swarm" {
  var watcher = Watcher {}
  for (count, cards) in [(15, List<Int>()), (21, [36])] {
    watcher.begin_night()
    watcher.release(count)
    watcher.wait_for_empty_sky()
    expect watcher.counts == cards
  }
}

test "a swarm that's still in sight at the next dusk has a card of its own" {
  var watcher = Watcher {}
  watcher.begin_night()
  watcher.release(22)
  watcher.begin_night()
  watcher.release(24)
  watcher.wait_for_empty_sky()
  expect watcher.counts == [22, 24]
}

// A colony in which this many have just taken off, and no others have wings.
fn in_flight(flown: Int) -> Watcher {
  var watcher = Watcher {}
  watcher.player.app.colony = with_wings(20, 4)
  watcher.wait(1)
  lose_wings(edit watcher.player.app.colony)
  watcher.release(flown)
  watcher
}

fn Watcher.load_as_older_save(edit self) {
  forget_tally(edit @player.app.colony)
  @player.save_and_load()
  @counts.clear()
}

test "an older save with twenty flown gets no card until its next swarm" {
  var watcher = in_flight(22)
  if each(false, true) { watcher.wait_for_empty_sky() }
  watcher.load_as_older_save()
  watcher.release(2)
  watcher.wait_for_empty_sky()
  expect watcher.counts == []
  watcher.begin_night()

  // It may also have been saved at the very dusk when that swarm was to leave.
  if each(false, true) { watcher.load_as_older_save() }
  watcher.release(24)
  watcher.wait_for_empty_sky()
  expect watcher.counts == [24]
}

test "in an older save with fewer flown, they count toward its first swarm" {
  var watcher = in_flight(15)
  watcher.load_as_older_save()
  if each(false, true) { watcher.begin_night() }
  watcher.release(21)
  watcher.wait_for_empty_sky()
  expect watcher.counts == [36]
}

// Some take off, and more join them while they're in the air. All then get out of sight.
data Wave { first: u8, joiners: u8, saved: SavePoint }

// The last wave of a night may leave just before dawn.
data Night { waves: List<Wave>, ends_late: Bool }

test "however many fly and when, each swarm gets one card with its own count, across saves" (
  nights: List<Night>,
) {
  set_time_limit(240s)
  var watcher = Watcher {}, expected = List<Int>(), carried = 0
  for night in nights.first_items(3) {
    waves = night.waves.first_items(3)
    watcher.begin_night()
    var totals = List<Int>()
    for at, wave in waves {
      (first, joiners) = (Int(wave.first) % 25, Int(wave.joiners) % 12)
      watcher.skip_to(if night.ends_late and at == waves.size - 1 { day_ticks - 3 } else { dusk })
      watcher.release(first)
      if wave.saved is :in_the_air { watcher.player.save_and_load() }
      watcher.release(joiners)
      watcher.wait_for_empty_sky()
      if wave.saved is :after_the_card { watcher.player.save_and_load() }
      totals.push((totals.last() else carried) + first + joiners)
    }

    if totals.first_where(total => total >= 20) is some(total) {
      expected.push(total)
      carried = 0
    } else {
      carried = totals.last() else carried
    }

    expect watcher.counts == expected
  }
}

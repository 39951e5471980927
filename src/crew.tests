// Which workers answer a vent that needs opening.
import ./saves { Game }
import ./testing/cells { cell }
import ./testing/checks { check_crews, checked_tick }
import ./testing/play { run }
import ./testing/player { after_keys, watching }
import ./testing/saving { check_carries_on }
import ./testing/searches { openers }
import ./weather { hour_ticks }

const vent = cell(-30, 11)

// The cell of the tunnel that's this many steps from being beside the vent.
fn away(steps: Int) -> Spot { vent + 1 + steps }

fn dig_out(edit colony: Colony, x: Int, y: Int, columns: Int, rows: Int) {
  for dy in 0..rows {
    for dx in 0..columns { remake(edit colony, cell(x + dx, y + dy), :air) }
  }
}

fn shut_vent_at(edit colony: Colony, spot: Spot) {
  remake(edit colony, spot, :wall)
  colony.lay(:vent, spot) catch _ { panic("it's a wall") }
}

// A long tunnel under the nest, with a shut vent in it, on a warm morning.
fn tunnel(seed: Int = 1) -> Colony {
  var colony = deserted(seed)
  dig_out(edit colony, -55, 11, 110, 1)
  shut_vent_at(edit colony, vent)
  colony
}

fn with_masons(distances: [Int], seed: Int = 1) -> Colony {
  var colony = tunnel(seed)
  for steps in distances { place_termite(edit colony, away(steps), mason) }
  colony
}

fn reasons(colony: Colony) -> List<Reason> { colony.termites.map(termite => termite.reason()) }

fn next_openers(edit colony: Colony) -> List<Int> {
  checked_tick(edit colony)
  openers(colony)
}

test "the nearest three of six masons open a vent, and the inspector says so" {
  var colony = with_masons([4, 8, 12, 16, 20, 24], each(1..6))
  expect next_openers(edit colony) == [0, 1, 2]
  for at, termite in colony.termites {
    var player = watching(colony)
    player.app.inspected = termite.id
    expect player.press("").contains("Opening a vent") == (at < 3)
  }

  run(edit colony, 3 * hour_ticks - 1)
  expect colony.ground[vent] is :air
}

test "near nurses leave hungry young for a vent, and farther masons go to dig" {
  var colony = tunnel()
  for steps in [4, 8, 12] {
    place_termite(edit colony, away(steps), Needs { bent: :nurse })
  }

  for steps in [16, 20, 24] { place_termite(edit colony, away(steps), mason) }
  add_hungry_larva(edit colony, away(13))
  add_ripe_garden(edit colony, away(14))
  remake(edit colony, away(40) - grid.width, :earth)
  colony.lay(:dig, away(40) - grid.width)

  var unvented = copy colony
  unvented.wipe(vent)
  unvented.tick()
  expect reasons(unvented)[..3].all(reason => reason is :fetching_meal)

  run(edit colony, 4)
  expect reasons(colony)
    == [:opening_vent, :opening_vent, :opening_vent, :digging, :digging, :digging]
  expect colony.termites[2].spot < away(12) and colony.termites[3].spot > away(16)
}

test "a vent's three leave out a worker with leaves, and one that's going to eat" {
  var colony = deserted(1)
  dig_out(edit colony, -55, 11, 110, 1)
  add_ripe_garden(edit colony, away(50))
  place_termite(edit colony, away(4), Needs { ..mason, load: :leaves })
  place_termite(edit colony, away(8), Needs { ..mason, hunger: mind.hungry })
  colony.tick()
  expect reasons(colony) == [:mulching, :eating]
  for steps in [12, 16, 20, 24] { place_termite(edit colony, away(steps), mason) }
  shut_vent_at(edit colony, vent)
  expect next_openers(edit colony) == [2, 3, 4]
}

test "a vent's three leave out a worker that has just got hungry, unless it smells no fungus" {
  var colony = with_masons([8, 12, 16])
  place_termite(edit colony, away(4), Needs { ..mason, hunger: mind.hungry - 1 })
  has_fungus = each(true, false)
  if has_fungus { add_ripe_garden(edit colony, away(50)) }
  expect next_openers(edit colony) == if has_fungus { [0, 1, 2] } else { [0, 1, 3] }
}

test "a vent's three leave out a worker that's falling" {
  var colony = deserted(1)
  shut_vent_at(edit colony, cell(14, -1))
  for spot in [cell(14, -4), cell(18, -1), cell(19, -1), cell(20, -1), cell(21, -1)] {
    place_termite(edit colony, spot, mason)
  }

  expect next_openers(edit colony) == [1, 2, 3] and colony.termites[0].reason() is :falling
}

test "a vent's three leave out a termite that has wings, is rallying, or is biting an ant" {
  var colony = with_masons([76, 78, 80, 82])
  reason = each(Reason.waiting, Reason.rallying, Reason.biting)
  place_termite(edit colony, away(2), Needs { bent: :nurse, is_winged: reason is :waiting })
  if reason is :rallying { colony.lay(:alarm, away(0)) }
  if reason is :biting { add_ant(edit colony, Ant { spot: away(3), has_prey: true }) }
  expect next_openers(edit colony) == [0, 1, 2] and colony.termites[4].reason() == reason
}

test "a vent's three are the nearest by the tunnels, on either side of it" {
  var colony = tunnel()

  // This goes out along the tunnel, down, and back to a cell that's three below the vent.
  dig_out(edit colony, -16, 12, 1, 3)
  dig_out(edit colony, -30, 14, 14, 1)
  for y in 12..14 { remake(edit colony, cell(-30, y), :earth) }
  place_termite(edit colony, cell(-30, 14), mason)
  for spot in [away(10), each(away(14), vent - 1 - 14), away(18)] {
    place_termite(edit colony, spot, mason)
  }

  expect colony.smells_now()[cell(-30, 14)].of(:vent_to_open) == 199 - 30
  expect next_openers(edit colony) == [1, 2, 3]
}

test "a lone forager comes sixty steps to open a vent" {
  var colony = tunnel(each(1..6))
  place_termite(edit colony, away(60), Needs { bent: :forager })
  for _ in 0..7 * hour_ticks {
    if colony.ground[vent] is :wall { expect next_openers(edit colony) == [0] }
  }

  expect colony.ground[vent] is :air
}

test "a vent that needs opening is smelled from 198 steps away, and no farther" {
  var colony = tunnel()

  // The tunnel doubles back twice, and the first turn is 83 steps from the vent.
  dig_out(edit colony, 54, 12, 1, 2)
  dig_out(edit colony, -55, 13, 110, 1)
  dig_out(edit colony, -55, 14, 1, 2)
  dig_out(edit colony, -55, 15, 110, 1)
  for steps in [198, 199] {
    place_termite(edit colony, cell(-55 + steps - 196, 15), mason)
  }

  expect next_openers(edit colony) == [0]
}

test "a vent's three are picked afresh at each moment" {
  var colony = with_masons([20, 24, 28, 32])
  expect next_openers(edit colony) == [0, 1, 2]
  place_termite(edit colony, away(10), Needs { bent: each(Bent.all) })
  expect next_openers(edit colony) == [0, 1, 4]
}

test "a colony that's saved while a vent's three are on their way carries on exactly" {
  var colony = with_masons([4, 8, 12, 12, 16, 20])
  colony.tick()
  check_carries_on(Game { colony }, hour_ticks)
}

test "a tie for a vent's third place is broken, so as to make just three" {
  (inside, outside, expected) = each<(List<Int>, List<Int>, List<Int>)>(
    ([4, 8, 12], [12], [0, 1, 2]),
    ([4, 8, 12, 12], [12], [0, 1, 4]),
    ([4, 12], [12, 12], [0, 2, 3]),
    ([0, 0], [0, 0, 0], [2, 3, 4]),
  )
  var colony = with_masons(inside)
  for steps in outside { place_termite(edit colony, vent - 1 - steps, mason) }
  expect next_openers(edit colony) == expected
}

test "workers who share a cell smell the same, so all go to a vent until they draw apart" {
  var colony = with_masons([30, 40, 50, 50, 50, 51], each(1..6))
  expect next_openers(edit colony) == [0, 1, 2, 3, 4]
  run(edit colony, 25)
  expect colony.ground[vent] is :wall and openers(colony).size < 5
}

test "just after an alarm, a crowd that shares a cell goes to open one vent" {
  var player = after_keys("Sb")
  for keys in ["LLLkkka", "jjjHHHv"] {
    for _ in 0..60 { player.app.advance(1) }
    _ = player.press(keys)
  }

  for _ in 0..59 { player.app.advance(1) }
  before = copy player.app.colony
  _ = player.press(".")
  check_crews(before, player.app.colony)

  // Ten shared a cell as they chose, and their first step has begun to part them.
  cells = openers(player.app.colony).map(at => player.app.colony.termites[at].spot)
  expect Set.of(cells).map(spot => cells.count(other => other == spot)).sorted() == [2, 8]
}

test "a vent's three leave out a worker that its neighbors' breath has just driven to shelter" {
  var sheltered = 0
  for tenths in 380..420 {
    var colony = with_masons([8, 12, 16])
    dig_out(edit colony, 0, 8, 1, 3)
    for _ in 0..9 { place_termite(edit colony, away(4), winged) }

    place_termite(edit colony, away(4), Needs { ..mason, exposure: mind.unbearable - 1 })
    set_heat(edit colony, tenths)
    colony.tick()
    is_sheltering = colony.termites[12].reason() is :sheltering
    if is_sheltering { sheltered += 1 }
    expect openers(colony) == if is_sheltering { [0, 1, 2] } else { [0, 1, 12] }
  }

  expect 0 < sheltered < 40
}

const far_vent = vent + 62

test "each of two vents has its own three" {
  var colony = with_masons([3, 6, 9, 12, 57, 54, 51, 48], each(1..6))
  shut_vent_at(edit colony, far_vent)
  before = copy colony.termites
  expect next_openers(edit colony) == [0, 1, 2, 4, 5, 6]
  for at in 0..3 {
    expect colony.termites[at].spot <= before[at].spot
    expect colony.termites[at + 4].spot >= before[at + 4].spot
  }

  run(edit colony, 3 * hour_ticks)
  expect colony.ground[vent] is :air and colony.ground[far_vent] is :air
}

test "a worker that only the farther of two vents has in its three goes to that one" {
  var colony = with_masons([9, 10, 11, 12], each(1..9))
  shut_vent_at(edit colony, far_vent)
  expect next_openers(edit colony) == [0, 1, 2, 3]
  expect colony.termites[0].spot <= away(9) and colony.termites[3].spot >= away(12)
}

test "workers halfway between two vents don't dither" {
  var colony = with_masons(each<List<Int>>([30], [29, 30, 31], [28, 29, 31, 32]), each(1..6))
  shut_vent_at(edit colony, far_vent)
  run(edit colony, 4 * hour_ticks)
  expect colony.ground[vent] is :air or colony.ground[far_vent] is :air
  run(edit colony, 6 * hour_ticks)
  expect colony.ground[vent] is :air and colony.ground[far_vent] is :air
}

test "view 5 shows all the ground that a vent's scent could reach" {
  colony = with_masons([1, 2, 3, 4])
  expect colony.smells_now()[away(60)].of(:vent_to_open) == 199 - 60
}

type Plight = free | also_free | laden | peckish | winged
data Member { x: u8, y: u8, bent: Bent, plight: Plight }

test "whoever is where in a hall with vents in it, the nearest three answer each" (
  seed: u8,
  members: List<Member>,
  walls: List<(u8, u8, Bool)>,
) {
  set_time_limit(120s)
  var colony = deserted(seed)
  dig_out(edit colony, -6, 8, 9, 4)
  shut_vent_at(edit colony, cell(-2, 10))
  for (x, y, is_vent) in walls.first_items(8) {
    spot = cell(Int(x) % 9 - 6, Int(y) % 3 + 9)
    if is_vent { shut_vent_at(edit colony, spot) } else { remake(edit colony, spot, :wall) }
  }

  for member in members {
    spot = cell(Int(member.x) % 9 - 6, Int(member.y) % 4 + 8)
    needs = Needs { bent: member.bent }
    place_termite(edit colony, spot, match member.plight {
      :free | :also_free => needs
      :laden => Needs { ..needs, load: :leaves }
      :peckish => Needs { ..needs, hunger: mind.hungry - 2 }
      :winged => Needs { ..needs, is_winged: true }
    })
  }

  for _ in 0..6 { checked_tick(edit colony) }
}

// Ants, and what keeps them out.
import ./testing/cells { cell }
import ./testing/play { run }

test "a new opening draws more ants" {
  var one_shaft = before_raid(1), two_shafts = before_raid(1)
  for y in 0..7 { two_shafts.ground[cell(11, y)] = :air }
  expect one_shaft.opening_count(one_shaft.places()) == 1
    and two_shafts.opening_count(two_shafts.places()) == 2
  one_shaft.tick()
  two_shafts.tick()
  expect one_shaft.ants.size == 4 and two_shafts.ants.size == 7
}

test "ants steal young unless the alarm is raised at the door" {
  seed = each(1, 2, 3)
  var idle = before_raid(seed), alarmed = before_raid(seed)
  run(edit idle, 400)
  run(edit alarmed, 50)
  alarmed.lay(:alarm, cell(0, -3))
  run(edit alarmed, 350)
  expect idle.stolen > 0 and alarmed.stolen == 0 and alarmed.ants.is_empty()
}

test "a wall keeps out ants that are already on their way" {
  var colony = before_raid(1)
  colony.tick()
  colony.lay(:build, cell(0, -1))
  run(edit colony, 400)
  expect colony.opening_count(colony.places()) == 0 and colony.stolen == 0
}

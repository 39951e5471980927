import ./colony { before_raid, cell, cover, flood, gone_to_mold, run, with_bare_vent }
import ./weather

test "it says why a scent is being ignored" {
  (mark, y, expected) =
    each((Mark.dig, 9, "Nobody can smell"), (Mark.build, -9, "Nobody can build"))
  var colony = Colony.new(:savanna, 1)
  cover(edit colony, mark, -14, y, 2, 1)
  run(edit colony, 1)
  expect advise(colony).contains(expected)
}

test "it says that nobody smells a new scent just when nobody is about to" (
  is_dig: Bool,
  x: u8,
  y: u8,
  ticks: u8,
) {
  var colony = Colony.new(:savanna, 1)
  run(edit colony, ticks % 3)
  (mark, scent): (Mark, Scent) = if is_dig { (:dig, :dig) } else { (:build, :build) }
  cover(edit colony, mark, Int(x) % 24 - 12, Int(y) % 18 - 9, 2, 2)
  has_warned = advise(colony).starts_with("Nobody can")
  is_laid = not colony.marks.is_empty()
  colony.tick()
  is_noticed =
    colony.termites.any(termite => termite.thought is some(thought) and thought.whiff.has(scent))
  expect has_warned == (is_laid and not is_noticed)
}

test "it notices a sealed nest" {
  var colony = Colony.new(:savanna, 1)
  colony.lay(:build, cell(0, -1))
  run(edit colony, 200)
  expect advise(colony).contains("sealed")
}

test "a neglected nest runs short of air and food" {
  var colony = Colony.new(:savanna, 1)
  expect emergency(colony) is none
  run(edit colony, 1100)
  expect advise(colony).contains("short of air")
  expect emergency(colony) is some(text) and text.contains("gardens are bare")
}

test "a queen who's under water isn't said to need another opening" {
  var colony = Colony.new(:savanna, 1)
  for _ in 0..200 {
    flood(edit colony)
    colony.tick()
  }

  flood(edit colony)
  expect emergency(colony) is some(text) and text.contains("under water")
}

test "whenever rain has filled the queen's cell, the advice is about water" {
  var colony = with_bare_vent(each(3, 4)), hours_under = 0
  for _ in 0..72 {
    for x in [-23, 27] { colony.lay(:forage, cell(x, -3)) }
    run(edit colony, weather.hour_ticks)
    text = emergency(colony) else advise(colony)
    if colony.water[land.queen_spot] < water.full or text.starts_with("Ants") { continue }
    hours_under += 1
    expect text.lower_ascii().contains("water") or colony.has_fallen()
  }

  expect hours_under > 0
}

test "a raid is an emergency" {
  var colony = before_raid(1)
  run(edit colony, 1)
  expect emergency(colony) is some(text) and text.starts_with("Ants")
}

expect advise(gone_to_mold()).starts_with("Mold is choking")

// Where there's a draught, as views 2 to 4 show it.
import ./campaign { forage }
import ./colony { Colony, cell, remake, set_time }
import ./grid { column, row }
import ./land
import ./overlay
import ./view { after_keys }
import ./weather { Calendar, day_ticks }

pub fn arrows(colony: Colony) -> List<Str?> {
  overlay.draughts(colony.climate.openings(colony.places(), colony.weather()))
}

// The arrows in the founders' shaft, from the top of the mound down to their floor.
pub fn first_shaft_arrows(colony: Colony) -> List<Str> {
  shown = arrows(colony)
  List.filled_by(land.ground_y + 8, up => cell(0, 7 - up)).filter_map(spot => shown[spot])
}

test "the only shaft shows no arrow all day, with a chamber dug under it" {
  set_time_limit(120s)
  var player = after_keys("SHHHHfLLLLJDjHHHHjLLLLD4", size: (80, 40))
  for _ in 0..1020 { player.app.advance(1) }
  expect player.app.colony.ground[cell(-24, 10)] is :air
  for _ in 0..day_ticks {
    lines = player.press(".").lines()
    (left, top) = player.app.corner else panic("it has been drawn")
    expect lines[2].contains(" stale air ")
    for y in -7..9 {
      glyph = lines[2 + row(cell(0, y)) - top].pad_end(80).char_list()[column(cell(0, y)) - left]
      expect glyph is not '↑' | '↓' | '←' | '→'
    }
  }
}

test "nor does it through a day of cold nights, with two long galleries off its foot" {
  set_time_limit(120s)
  var colony = Colony.new(:savanna, 7)
  for y in 8..14 { remake(edit colony, cell(0, y), :air) }
  for x in -45..45 {
    for y in [9, 10, 12, 13] { remake(edit colony, cell(x, y), :air) }
  }

  set_time(edit colony, Calendar { seasons_past: 2 })
  forage(edit colony)
  for _ in 0..day_ticks {
    colony.tick()
    expect first_shaft_arrows(colony) == []
  }
}

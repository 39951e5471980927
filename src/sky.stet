// Paints the sky: its light, the sun and the moon, the stars, clouds and rain.
import math { pi }
import ./grid { width }
import ./land { ground_y }
import ./paint { Tile, blend, speckle }
import ./weather { Calendar, Weather, day_ticks, dusk }

// This is 0 at night and 1 by day, and it changes smoothly around dawn and dusk.
pub fn daylight(calendar: Calendar) -> F64 {
  elevation = (pi * F64(calendar.tick) / F64(dusk)).sin()

  // It goes in steps, so that the whole screen isn't sent again at every tick.
  ((0.55 + 1.6 * elevation).clamp(0.0, 1.0) * 12.0).round() / 12.0
}

pub fn tile(calendar: Calendar, now: Weather, x: Int, y: Int) -> Tile {
  light = daylight(calendar)
  lowness = (F64(y) / F64(ground_y)).clamp(0.0, 1.0)
  (top, horizon) = if now.is_raining { (0x3E4854, 0x7A8793) } else { day_colors(calendar.season()) }
  clear = blend(blend(0x070A1E, 0x1B2447, lowness), blend(top, horizon, lowness), light)
  twilight = 1.0 - (2.0 * light - 1.0).abs()
  paper =
    blend(clear, 0xF08A4B, if now.is_raining { 0.0 } else { 0.7 * twilight * lowness * lowness })

  if now.is_raining {
    is_drop = speckle(x + calendar.tick, y - calendar.tick) < 9
    return Tile { glyph: if is_drop { "/" } else { " " }, ink: 0x9DB9D8, paper }
  }

  if (x, y) == sun_or_moon(calendar) {
    (glyph, ink) = if calendar.is_night() { (")", 0xE8ECFF) } else { ("☼", 0xFFF2A8) }
    return Tile { glyph, ink, paper, is_bold: true }
  }

  if calendar.season() is not :drought and is_cloud(x - calendar.tick / 4, y) {
    return Tile { paper: blend(paper, 0xFFFFFF, 0.06 + 0.4 * light) }
  }

  if light < 0.3 and speckle(x, y) < 2 { return Tile { glyph: ".", ink: 0xAAB4DD, paper } }
  Tile { paper }
}

table day_colors(season: weather.Season) -> (paint.Rgb, paint.Rgb) {
  :rains    => (0x3F83CF, 0xA9D3EE)
  :drought  => (0x5E94C4, 0xEAD9A8)
  :cold     => (0x2F6FC4, 0xC4DDF2)
  :downpour => (0x55708F, 0xA3B4C2)
}

// Each crosses the middle of the map in half a day, low enough for a small terminal to show it.
fn sun_or_moon(calendar: Calendar) -> (Int, Int) {
  along = calendar.tick % dusk
  rise = (pi * F64(along) / F64(dusk)).sin() * 5.0
  (width / 6 + along * (width * 2 / 3) / dusk, ground_y - 2 - rise.to_int_clamped(0, 5))
}

// The clouds drift exactly once round in a day, so that they don't jump at dawn.
fn is_cloud(x: Int, y: Int) -> Bool {
  along = x.floor_mod(day_ticks / 4)
  [(12, 4), (40, 11), (66, 2), (95, 8)].any(((middle, base)) => {
    (y == base and (along - middle).abs() <= 6)
      or (y == base - 1 and (along - middle + 1).abs() <= 3)
  })
}

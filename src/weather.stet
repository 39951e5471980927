// The calendar, and the weather that it brings.
import math { tau }
import ./land { Land }

pub const hour_ticks = 20
pub const day_ticks = 24 * hour_ticks
pub const season_days = 5

// Days begin at dawn, which is at 6:00.
pub const dusk = 12 * hour_ticks

// Temperatures are in °C and humidity is a percentage. Rain begins in the middle of the afternoon.
pub table Season | title: Str    | coldest: F64 | hottest: F64 | humidity: Int | rain_hours: Int {
  rains          | "Soft rains"  | 22.0         | 32.0         | 70            | 2
  drought        | "Drought"     | 22.0         | 46.0         | 8             | 0
  cold           | "Cold nights" | 5.0          | 27.0         | 40            | 0
  downpour       | "Downpour"    | 20.0         | 29.0         | 92            | 11
}

// All three count from 0.
pub data Calendar { seasons_past: u32 = 0, day: u32 = 0, tick: TickOfDay = 0 }

pub type TickOfDay = Int where 0 <= it < day_ticks

pub fn Calendar.season(self) -> Season { Season.all[@seasons_past % 4] }
pub fn Calendar.year(self) -> Int { @seasons_past / 4 + 1 }
pub fn Calendar.hour(self) -> Int { (6 + @tick / hour_ticks) % 24 }
pub fn Calendar.is_night(self) -> Bool { @tick >= dusk }

// If `holds_season` is true, the season runs on past its last day.
pub fn Calendar.advance(edit self, holds_season: Bool = false) {
  @tick = (@tick + 1) % day_ticks
  if @tick != 0 { return }
  @day += 1
  if @day >= season_days and not holds_season { (@seasons_past, @day) = (@seasons_past + 1, 0) }
}

pub data Weather {
  celsius: F64,
  humidity: Int,
  // 100 is an ordinary breeze.
  wind: Int,
  is_raining: Bool,
}

pub fn weather_at(calendar: Calendar, place: Land) -> Weather {
  season = calendar.season()
  rain_start = 9 * hour_ticks
  is_raining = rain_start <= calendar.tick < rain_start + season.rain_hours * hour_ticks

  // This is 1 at 14:00, and 0 at 2:00.
  warmth = 0.5 + 0.5 * (tau * F64(calendar.tick - 8 * hour_ticks) / F64(day_ticks)).cos()
  Weather {
    celsius: season.coldest + (season.hottest - season.coldest) * warmth,
    humidity: if is_raining { 100 } else { season.humidity },
    wind: if calendar.is_night() { place.wind * 2 / 3 } else { place.wind },
    is_raining,
  }
}

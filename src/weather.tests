// The calendar after this many ticks.
fn after(ticks: Int) -> Calendar {
  var calendar = Calendar {}
  for _ in 0..ticks { calendar.advance() }
  calendar
}

const season_ticks = season_days * day_ticks

test "the seasons come round in a year" {
  expect [0, 1, 2, 3, 4].map(n => after(n * season_ticks).season())
    == [:rains, :drought, :cold, :downpour, :rains]
  expect after(4 * season_ticks - 1).year() == 1 and after(4 * season_ticks).year() == 2
}

test "a drought has scorching afternoons and no rain" {
  expect weather_at(after(season_ticks + 8 * hour_ticks), :savanna).celsius == 46.0
  expect not weather_at(after(season_ticks + each(0..24) * hour_ticks), :savanna).is_raining
}

test "cold nights are coldest before dawn" {
  calendar = after(2 * season_ticks + 20 * hour_ticks)
  expect calendar.hour() == 2 and weather_at(calendar, :savanna).celsius == 5.0
}

import ./grid { spot_at }
import ./ground { Ground, flat_with }
import ./weather

const parched = Weather { celsius: 45.0, humidity: 5, wind: 100, is_raining: false }

fn after_a_day(take climate: Climate, soil: Ground, now: Weather) -> Climate {
  places = ground.survey(soil)
  for tick in 0..weather.day_ticks {
    climate.ventilate(places, now)
    if tick % seep_period == 0 { climate.seep(places, :savanna, water.dry()) }
  }

  climate
}

test "a deep room is sheltered from heat and drought" {
  climate = after_a_day(Climate.new(), flat_with([(20, 21, 6, 2), (60, 29, 6, 2)]), parched)
  (shallow, deep) = (climate.at(spot_at(22, 22)), climate.at(spot_at(62, 30)))
  expect shallow.celsius > 34 and shallow.damp < 55
  expect deep.celsius <= 30 and deep.damp >= 75
}

test "stale air doesn't seep through one cell of soil, though heat does" {
  var before = Climate.new()
  before.breathe(spot_at(20, 21), 500)
  climate = after_a_day(before, flat_with([(20, 21, 1, 1), (22, 21, 1, 1)]), parched)
  expect climate.at(spot_at(20, 21)).stale == 45 and climate.at(spot_at(22, 21)).stale == 0
  expect climate.at(spot_at(20, 21)).celsius > 34
}

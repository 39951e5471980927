// The whole simulated world. Other modules can look at it, but only this one can change it.
import random
import ./climate { Climate }
import ./ground { Ground, Places }
import ./land { Land }
import ./weather { Calendar, Weather }

pub type Colony {
  pub readonly land: Land,
  pub readonly calendar: Calendar = Calendar {},
  pub readonly ground: Ground,
  pub readonly climate: Climate = Climate.new(),
  rng: random.Rng,
}

pub fn Colony.new(place: Land, seed: Int) -> Colony {
  var rng = random.new(seed)
  shaped = land.shape(place, edit rng)
  Colony { land: place, ground: shaped, rng }
}

pub fn Colony.weather(self) -> Weather { weather.weather_at(@calendar, @land) }

pub fn Colony.places(self) -> Places { ground.survey(@ground) }

pub fn Colony.tick(edit self) {
  @calendar.advance()
  places = @places()
  @climate.ventilate(places, @weather())
  if @calendar.tick % climate.seep_period == 0 { @climate.seep(places, @land) }
}

// The whole simulated world. Other modules can look at it, but only this one can change it.
import random
import ./climate { Climate }
import ./grid { Spot }
import ./ground { Ground, Places }
import ./land { Land }
import ./marks { Mark, Marks }
import ./water { Water }
import ./weather { Calendar, Weather }

pub type Colony {
  pub readonly land: Land,
  pub readonly calendar: Calendar = Calendar {},
  pub readonly ground: Ground,
  pub readonly climate: Climate = Climate.new(),
  pub readonly water: Water = water.dry(),
  pub readonly marks: Marks = Map(),
  rng: random.Rng,
}

pub fn Colony.new(place: Land, seed: Int) -> Colony {
  var rng = random.new(seed)
  shaped = land.shape(place, edit rng)
  Colony { land: place, ground: shaped, rng }
}

pub fn Colony.weather(self) -> Weather { weather.weather_at(@calendar, @land) }

pub fn Colony.places(self) -> Places {
  var places: Places = ground.survey(@ground)
  water.mark_flooded(edit places, @water)
  places
}

// This and `wipe` are all that the player can do to a colony.
pub fn Colony.lay(edit self, mark: Mark, aim: Spot) {
  claim identical(self, Colony { ..old self, marks: @marks })

  spot = marks.target(mark, aim, @ground, @places())
  @marks[spot] = marks.fresh(mark)
}

pub fn Colony.wipe(edit self, spot: Spot) {
  claim identical(self, Colony { ..old self, marks: @marks })

  _ = @marks.swap_remove(spot)
}

pub fn Colony.tick(edit self) {
  @calendar.advance()
  marks.fade(edit @marks)
  @run_weather(@places())
}

fn Colony.run_weather(edit self, places: Places) {
  now = @weather()
  if now.is_raining { water.rain(edit @water, @ground, places, edit @rng) }
  water.flow(edit @water, places, edit @rng)
  @climate.ventilate(places, now)
  if @calendar.tick % climate.seep_period == 0 { @climate.seep(places, @land, @water) }
}

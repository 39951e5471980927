// The whole simulated world. Other modules can look at it, but only this one can change it.
import random
import ./ground { Ground }
import ./land { Land }

pub type Colony { pub readonly land: Land, pub readonly ground: Ground, rng: random.Rng }

pub fn Colony.new(place: Land, seed: Int) -> Colony {
  var rng = random.new(seed)
  shaped = land.shape(place, edit rng)
  Colony { land: place, ground: shaped, rng }
}

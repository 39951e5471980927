// How well fungus and young termites do in a cell's climate.
import ./climate { Reading }

pub table Trouble | title: Str {
  cold            | "too cold"
  hot             | "too hot"
  dry             | "too dry"
  stale           | "short of air"
}

// `percent` is how fast it grows, and `trouble` is what holds it back the most.
pub data Comfort { percent: Percent, trouble: Trouble? }
pub type Percent = Int where 0 <= it <= 100

// Growth stops at the first value of each pair, and is at its best from the second.
data Tolerance { cold: (Int, Int), hot: (Int, Int), dry: (Int, Int), stale: (Int, Int) }

pub fn of_fungus(reading: Reading) -> Comfort {
  rate(reading, Tolerance { cold: (12, 22), hot: (44, 35), dry: (25, 55), stale: (100, 55) })
}

pub fn of_young(reading: Reading) -> Comfort {
  rate(reading, Tolerance { cold: (16, 25), hot: (42, 34), dry: (10, 35), stale: (70, 30) })
}

fn rate(reading: Reading, tolerance: Tolerance) -> Comfort {
  var worst = Comfort { percent: 100, trouble: none }
  for trouble in Trouble.all {
    percent = match trouble {
      :cold => ramp(reading.celsius, tolerance.cold)
      :hot => ramp(reading.celsius, tolerance.hot)
      :dry => ramp(reading.damp, tolerance.dry)
      :stale => ramp(reading.stale, tolerance.stale)
    }

    if percent < worst.percent { worst = Comfort { percent, trouble } }
  }

  worst
}

fn ramp(value: Int, limits: (Int, Int)) -> Percent {
  ((value - limits.0) * 100 / (limits.1 - limits.0)).clamp(0, 100)
}

expect of_young(Reading { celsius: 30, damp: 70, stale: 10 })
  == Comfort { percent: 100, trouble: none }

expect of_young(Reading { celsius: 24, damp: 70, stale: 50 })
  == Comfort { percent: 50, trouble: :stale }

expect of_fungus(Reading { celsius: 36, damp: 20, stale: 0 })
  == Comfort { percent: 0, trouble: :dry }

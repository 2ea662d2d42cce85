// Condenser temperatures in the plant file's unit, and the bands that they're sorted into.
import json { Json }

// A reading is kept in steps of 1/9000 °C, so that a thousandth of either unit is a whole number of
// them. A mean that's on the edge of two bands is then exactly on it.
pub const steps_per_celsius = 9000

pub table Unit | label: Str | steps_per_degree: Int     | freezing_point: Int {
  celsius      | "degC"     | steps_per_celsius         | 0
  fahrenheit   | "degF"     | steps_per_celsius * 5 / 9 | 32
}

pub Unit is Json {
  celsius as "degC"
  fahrenheit as "degF"
}

// The mean of a reading for each of `seconds`, which add up to `total` steps. It's a whole number
// of `parts` of a degree, and a half goes up even below zero.
pub fn Unit.mean(self, total: i128, seconds: Int, parts: Int) -> Int {
  require seconds > 0
  spec above_freezing = result - @freezing_point * parts
  claim (2 * above_freezing - 1) * (seconds * @steps_per_degree)
    <= 2 * total * parts
    < (2 * above_freezing + 1) * (seconds * @steps_per_degree)

  divisor = i128(seconds) * @steps_per_degree
  Int((2 * total * parts + divisor).floor_div(2 * divisor)) + @freezing_point * parts
}

pub type Width = Int where 1 <= it <= 100

// Band n has the temperatures from n widths up to, but not including, n + 1.
pub data Bands { unit: Unit, width: Width }

// The band of a mean, once it's rounded to the nearest hundredth.
pub fn Bands.of_mean(self, total: i128, seconds: Int) -> Int {
  require seconds > 0
  claim result == @band_for(total, seconds)
  claim @has_mean(result, total, seconds)

  hundredths = @unit.mean(total, seconds, parts: 100)
  band = hundredths.floor_div(100 * @width)
  prove 100 * (band * @width) <= hundredths < 100 * ((band + 1) * @width)
  prove @lowest_for(hundredths) * seconds <= total < @lowest_for(hundredths + 1) * seconds
  prove hundredths == @hundredths_for(total, seconds)
  band
}

// The claims have their own figures, so that they don't follow a slip in the table above.
pub spec fn Bands.band_for(self, total: Int, seconds: Int) -> Int {
  @hundredths_for(total, seconds).floor_div(100 * @width)
}

spec fn Bands.hundredths_for(self, total: Int, seconds: Int) -> Int {
  if seconds <= 0 { return 0 }
  match @unit {
    :celsius => (total + 45 * seconds).floor_div(90 * seconds)
    :fahrenheit => (total + 25 * seconds).floor_div(50 * seconds) + 3200
  }
}

pub spec fn Bands.has_mean(self, band: Int, total: Int, seconds: Int) -> Bool {
  @lowest_for(100 * (band * @width)) * seconds
    <= total
    < @lowest_for(100 * ((band + 1) * @width)) * seconds
}

// The lowest mean, in steps, that's rounded to `hundredths`.
spec fn Bands.lowest_for(self, hundredths: Int) -> Int {
  match @unit {
    :celsius => 90 * hundredths - 45
    :fahrenheit => 50 * (hundredths - 3200) - 25
  }
}

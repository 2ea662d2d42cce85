// Condenser temperatures, in the plant file's unit.
import json { Json }

// A reading is kept in steps of 1/9000 °C, so that a thousandth of either unit is a whole number of
// them. A mean that's on the edge of two bands is then exactly on it.
pub const steps_per_celsius = 9000

pub table Unit | label: Str {
  celsius      | "degC"
  fahrenheit   | "degF"
}

pub Unit is Json {
  celsius as "degC"
  fahrenheit as "degF"
}

pub type Width = Int where 1 <= it <= 100

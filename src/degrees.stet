// Condenser temperatures, in the plant file's unit.
import json { Json }

pub table Unit | label: Str {
  celsius      | "degC"
  fahrenheit   | "degF"
}

pub Unit is Json {
  celsius as "degC"
  fahrenheit as "degF"
}

pub type Width = Int where 1 <= it <= 100

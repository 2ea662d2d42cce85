// Converts what a server recorded to the units that a history keeps.
import ./degrees { steps_per_celsius }
import ./history { Value }

pub table Quantity | label: LogLine | lowest: Int             | highest: Int {
  flow             | "flow"         | -100_000_000            | 100_000_000
  // Outside this range the water isn't liquid, so it's a broken sensor or a marker such as -999.
  temperature      | "temperature"  | 0                       | 100_000
  // A condenser may be cooled by air, which can be below freezing.
  condenser        | "temperature"  | -50 * steps_per_celsius | 100 * steps_per_celsius
  power            | "power"        | -100_000_000            | 100_000_000
}

// A recorded number, less `zero` and times `scale`, is in a history's units. If `is_energy`, that
// gives joules, which still have to be spread over their interval.
pub data Unit { quantity: Quantity, scale: F64, zero: F64 = 0.0, is_energy: Bool = false }

const ml_per_us_gallon = 3_785.411784

// Names are matched exactly, since mW isn't MW.
table unit_named(name: Str) -> Unit? {
  "L/s" or "l/s"     => Unit { quantity: :flow, scale: 1e3 }
  "L/min" or "l/min" => Unit { quantity: :flow, scale: 1e3 / 60.0 }
  "m3/h" or "m³/h"   => Unit { quantity: :flow, scale: 1e6 / 3600.0 }
  "m3/s" or "m³/s"   => Unit { quantity: :flow, scale: 1e6 }
  "gpm"              => Unit { quantity: :flow, scale: ml_per_us_gallon / 60.0 }
  "degC" or "°C"     => Unit { quantity: :temperature, scale: 1e3 }
  "degF" or "°F"     => Unit { quantity: :temperature, scale: 1e3 / 1.8, zero: 32.0 }
  "K"                => Unit { quantity: :temperature, scale: 1e3, zero: 273.15 }
  "W"                => Unit { quantity: :power, scale: 1.0 }
  "kW"               => Unit { quantity: :power, scale: 1e3 }
  "MW"               => Unit { quantity: :power, scale: 1e6 }
  "Wh"               => Unit { quantity: :power, scale: 3.6e3, is_energy: true }
  "kWh"              => Unit { quantity: :power, scale: 3.6e6, is_energy: true }
  else               => none
}

pub fn find(name: Str, quantity: Quantity) -> Unit? {
  unit = try unit_named(name)
  if quantity is :condenser and unit.quantity is :temperature {
    return Unit { ..unit, quantity, scale: unit.scale * F64(steps_per_celsius) / 1e3 }
  }

  if unit.quantity == quantity { unit } else { none }
}

// Returns none for a number that a working sensor can't have measured.
pub fn Unit.convert(self, number: F64) -> Value? {
  scaled = ((number - @zero) * @scale).round()
  Value(try scaled.to_int(@quantity.lowest, @quantity.highest))
}

// The average power of a meter's interval.
pub fn Unit.average_watts(self, number: F64, interval_seconds: Int) -> Value? {
  @convert(if @is_energy { number / F64(interval_seconds) } else { number })
}

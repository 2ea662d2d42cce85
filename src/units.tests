fn converted(number: F64, name: Str, quantity: Quantity) -> Value? {
  (find(name, quantity) else panic("not a unit")).convert(number)
}

test converted {
  10.0, "L/s", :flow          => 10_000
  600.0, "L/min", :flow       => 10_000
  36.0, "m³/h", :flow         => 10_000
  0.01, "m3/s", :flow         => 10_000
  1000.0, "gpm", :flow        => 63_090
  6.5, "degC", :temperature   => 6_500
  44.0, "°F", :temperature    => 6_667
  212.0, "degF", :temperature => 100_000
  279.65, "K", :temperature   => 6_500
  1500.0, "W", :power         => 1_500
  1.5, "kW", :power           => 1_500
  0.0015, "MW", :power        => 1_500
}

test "each spelling of a unit means the same" {
  (one, other) = each(
    ("L/s", "l/s"),
    ("L/min", "l/min"),
    ("m3/h", "m³/h"),
    ("m3/s", "m³/s"),
    ("degC", "°C"),
    ("degF", "°F"),
  )
  expect unit_named(one) is not none and unit_named(one) == unit_named(other)
}

type Millidegrees = Int where 0 <= it <= 100_000

test "a temperature is the same on every scale" (millidegrees: Millidegrees) {
  celsius = F64(millidegrees) / 1000.0
  expect converted(celsius, "degC", :temperature) == millidegrees
  expect converted(celsius * 9.0 / 5.0 + 32.0, "degF", :temperature) == millidegrees
  expect converted(celsius + 273.15, "K", :temperature) == millidegrees
}

test "the possible numbers end just where the notes say" {
  expect converted(0.0, "degC", :temperature) == 0
  expect converted(each(-0.001, 100.001), "degC", :temperature) is none
  sign = each(-1, 1)
  expect converted(F64(sign) * 100.0, "m3/s", :flow) == sign * 100_000_000
  expect converted(F64(sign) * 100.000001, "m3/s", :flow) is none
  expect converted(F64(sign) * 100.0, "MW", :power) == sign * 100_000_000
  expect converted(F64(sign) * 100.000001, "MW", :power) is none
}

type Thousandths = Int where -50_000 <= it <= 100_000

test "a condenser's reading is exact to a thousandth of any degree" (thousandths: Thousandths) {
  number = F64(thousandths) / 1000.0
  expect converted(number, "degC", :condenser) == 9 * thousandths
  expect converted(number * 9.0 / 5.0 + 32.0, "degF", :condenser) == 9 * thousandths
  expect converted(number + 273.15, "K", :condenser) == 9 * thousandths
  expect converted(number, "°F", :condenser) == 5 * (thousandths - 32_000)
}

test "a condenser's reading is good from -50 to 100 °C" {
  (unit, lowest, highest) =
    each(("degC", -50.0, 100.0), ("degF", -58.0, 212.0), ("K", 223.15, 373.15))
  expect converted(lowest, unit, :condenser) == -450_000
  expect converted(highest, unit, :condenser) == 900_000
  expect converted(each(lowest - 0.001, highest + 0.001), unit, :condenser) is none
}

test "an impossible number has no value" {
  expect converted(each(-999.0, -0.1, 327.67), "degC", :temperature) is none
  expect converted(each(1e300, F64.infinity()), "gpm", :flow) is none
}

test "energy is spread over its interval, and power isn't" {
  expect find("kWh", :power)?.average_watts(25.0, 900) == 100_000
  expect find("Wh", :power)?.average_watts(25.0, 60) == 1_500
  expect find("kW", :power)?.average_watts(25.0, 900) == 25_000
}

test "a unit is never guessed" {
  expect find("kW", :flow) is none
  expect find(each("kW", "L/s"), :condenser) is none
  expect find(each("mW", "kVA", ""), :power) is none
}

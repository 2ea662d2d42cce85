// Where the band of one reading begins. The reading is in thousandths of the bands' unit.
fn band_start(thousandths: Int, unit: Unit, width: Width) -> Int {
  steps = if unit is :celsius { 9 * thousandths } else { 5 * (thousandths - 32_000) }
  Bands { unit, width }.of_mean(steps * 300, 300) * width
}

test band_start {
  19_994, :celsius, 2     => 18
  19_995, :celsius, 2     => 20
  -5, :celsius, 2         => 0
  -6, :celsius, 2         => -2
  -2_005, :celsius, 2     => -2
  -2_006, :celsius, 2     => -4
  -50_000, :celsius, 100  => -100
  100_000, :celsius, 1    => 100
  69_994, :fahrenheit, 5  => 65
  69_995, :fahrenheit, 5  => 70
  -5, :fahrenheit, 5      => 0
  -58_000, :fahrenheit, 5 => -60
}

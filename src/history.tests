// A history of `(second, value)` pairs. Other modules' tests use it too.
pub fn history_of(limit: Limit, readings: [(Int, Value?)]) -> History {
  var built = History(limit)
  for (at, value) in readings {
    built.add(Reading { at, value }) catch _ { panic("out of order") }
  }

  built
}

test "a reading holds from its own second until its limit" {
  sensor = history_of(60, [(100, 7)])
  expect sensor.at(99) == Held { signal: :silent, until: 100 }
  expect sensor.at(100) == Held { signal: :fresh(7), read_at: 100, until: 160 }
  expect sensor.at(159).signal == :fresh(7)
  expect sensor.at(160).signal == :silent
}

test "a newer reading or a fault ends a reading early" {
  sensor = history_of(60, [(100, 7), (110, 8), (120, none)])
  expect sensor.at(100) == Held { signal: :fresh(7), read_at: 100, until: 110 }
  expect sensor.at(110) == Held { signal: :fresh(8), read_at: 110, until: 120 }
  expect sensor.at(120) == Held { signal: :faulty, read_at: 120, until: 180 }
  expect sensor.at(180).signal == :silent
}

test "a sensor with no readings is silent" { expect History(60).at(0).signal == :silent }

test "of two readings in one second, the last is kept" {
  expect history_of(60, [(100, 7), (100, 8)]).readings == [Reading { at: 100, value: 8 }]
}

test "a reading from before the latest is refused" {
  var sensor = history_of(60, [(100, 7)])
  expect sensor.add(Reading { at: 99, value: 8 }) fails OutOfOrder {}
}

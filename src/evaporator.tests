import ./history { Value, history_of }

// One letter for each of 12 seconds, where a reading of flow holds for 2 s.
fn stopped(flow: [(Int, Value?)], entering: [(Int, Value?)]) -> Text {
  water = Water {
    flow: history_of(2, flow),
    entering: history_of(99, entering),
    leaving: history_of(99, [(-9, 7)]),
  }

  stops = water.stops_before(12)
  var letters = ""
  for start in 0..12 {
    letters.add(if history.overlap(stops, Span { start, end: start + 1 }) { "x" } else { "." })
  }

  letters
}

test "a stop lasts until the water is seen to be cooled" {
  expect stopped([(0, 5), (2, 0), (3, 5)], [(0, 12)]) == "..x........."
  expect stopped([(0, 5), (2, 0), (6, 5)], [(0, 12)]) == "..xxxx......"
}

test "a stop lasts however long the sensors are silent or faulty, and however early it began" {
  expect stopped([(2, 0)], [(0, 12)]) == "..xxxxxxxxxx"
  expect stopped([(2, 0), (3, none), (9, none), (10, 5)], [(0, 12)]) == "..xxxxxxxx.."
  expect stopped([(-1000, 0), (4, 5)], [(0, 12)]) == "xxxx........"
}

test "the temperatures can show a stop by themselves, but not a restart" {
  expect stopped([], [(0, 12), (2, 7), (4, 12)]) == "..xxxxxxxxxx"
}

test "a silent or faulty sensor isn't a stop" {
  expect stopped([(0, 5), (6, none)], [(0, 12), (9, none)]) == "............"
}

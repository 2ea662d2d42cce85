import ./history { Value }
import ./samples { history_of }

// One letter for each of 12 seconds, where a reading holds for 2 s and a stop is in doubt for 3 s.
fn stopped(flow: [(Int, Value?)], entering: [(Int, Value?)]) -> Text {
  water = Water {
    flow: history_of(2, flow),
    entering: history_of(99, entering),
    leaving: history_of(99, [(-9, 7)]),
  }

  stops = water.stops(Span { start: 0, end: 12 }, 3)
  var letters = ""
  for start in 0..12 {
    letters.add(if overlap(stops, Span { start, end: start + 1 }) { "x" } else { "." })
  }

  letters
}

test "a stop lasts until the water is seen to be cooled" {
  expect stopped([(0, 5), (2, 0), (3, 5)], [(0, 12)]) == "..x........."
  expect stopped([(0, 5), (2, 0), (6, 5)], [(0, 12)]) == "..xxxx......"
}

test "a stop is only in doubt for so long, even if it began before the span" {
  expect stopped([(2, 0)], [(0, 12)]) == "..xxxxx....."
  expect stopped([(-4, 0)], [(0, 12)]) == "x..........."
}

test "the temperatures can show a stop by themselves, but not a restart" {
  expect stopped([], [(0, 12), (2, 7), (4, 12)]) == "..xxxxx....."
}

test "a silent or faulty sensor isn't a stop" {
  expect stopped([(0, 5), (6, none)], [(0, 12), (9, none)]) == "............"
}

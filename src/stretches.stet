// The stretches of time that the engineer leaves out of one chiller's evidence. A list of them is
// in the plant file's order, which needn't be that of time, and they may overlap.
import ./history { History, Second, Span }

pub data Stretch { span: Span, why: Text }

// Why a second is left out, if it is, and the first second at which that may be different.
pub data HeldWhy { why: Text?, until: Second }

pub spec fn has(left_out: [Stretch], second: Int) -> Bool {
  any stretch in left_out { stretch.span.start <= second < stretch.span.end }
}

// Whether `why` is that of the first stretch that has `second`.
pub spec fn gives(left_out: [Stretch], second: Int, why: Str) -> Bool {
  any index, stretch in left_out {
    stretch.span.start <= second < stretch.span.end
      and stretch.why == why
      and not has(left_out[..index], second)
  }
}

// Whether the reading of `sensor` that holds at `second` was taken in time that's left out.
pub spec fn has_reading(left_out: [Stretch], sensor: History, second: Int) -> Bool {
  any index, reading in sensor.readings {
    sensor.holds(index, second) and has(left_out, reading.at)
  }
}

pub spec fn HeldWhy.is_true_of(self, left_out: [Stretch], second: Int) -> Bool {
  if @why is some(why) { gives(left_out, second, why) } else { not has(left_out, second) }
}

pub fn at(left_out: [Stretch], second: Second) -> HeldWhy {
  require second < Int.max_value()
  claim result.until > second
  claim every held in second..result.until { result.is_true_of(left_out, held) }

  var until = Int.max_value()
  for stretch in left_out {
    if second < stretch.span.start {
      until = min(until, stretch.span.start)
    } else if second < stretch.span.end {
      return HeldWhy { why: stretch.why, until: min(until, stretch.span.end) }
    }
  }

  HeldWhy { why: none, until }
}

// Whether any second of `span` is left out.
pub fn overlap(left_out: [Stretch], span: Span) -> Bool {
  claim result == any second in span.start..span.end { has(left_out, second) }

  prove every stretch in left_out { has(left_out, stretch.span.start) }

  left_out.any(stretch => stretch.span.start < span.end and span.start < stretch.span.end)
}

// Whether `times` are all left out, and have each left-out reading of `sensor` that holds later, in
// time that isn't.
pub spec fn are_held_over(times: Set<Second>, left_out: [Stretch], sensor: History) -> Bool {
  (every at: Second {
    if times.has(at) { has(left_out, at) }
  })
    and every index, reading in sensor.readings, second: Int {
      if sensor.holds(index, second) and has(left_out, reading.at) and not has(left_out, second) {
        times.has(reading.at)
      }
    }
}

// The time of the last reading in each stretch, which is the only one that can hold after it.
pub fn held_over(left_out: [Stretch], sensor: History) -> Set<Second> {
  claim are_held_over(result, left_out, sensor)

  var times = Set<Second>()
  for stretch in left_out {
    at = sensor.at(stretch.span.end - 1).read_at else continue
    if at >= stretch.span.start { times.add(at) }
  }

  times
}

// One sensor's readings, and what they say about any given second.

// A second, counted from the start of 1970 in UTC.
pub type Second = Int

// A time that the engineer gives, on the command line or in the plant file.
pub type WholeSecond = Moment
  where it == Moment.from_seconds(it.seconds()), "must be a whole second"

// A freshness limit, in seconds.
pub type Limit = Int where it >= 1

// A flow in mL/s, a temperature in thousandths of a degree Celsius, or a power in watts. The range
// is far beyond any chiller's: 100 m³/s, or 100 MW. A condenser's temperature is in finer steps,
// which degrees.stet gives.
pub type Value = Int where -100_000_000 <= it <= 100_000_000

// The seconds from `start` up to, but not including, `end`.
pub data Span { start: Second, end: Second } where start < end

pub fn Span.seconds(self) -> Int { @end - @start }

pub spec fn covers(spans: [Span], second: Int) -> Bool {
  any span in spans { span.start <= second < span.end }
}

pub spec fn are_in_order(spans: [Span]) -> Bool {
  every i in 0..spans.size, j in 0..i { spans[j].end <= spans[i].start }
}

// Whether any of `spans` has a second of `span`.
pub fn overlap(spans: [Span], span: Span) -> Bool {
  proved require are_in_order(spans)
  claim result == any second in span.start..span.end { covers(spans, second) }

  next = spans.get(spans.partition_point(one => one.end <= span.start)) else return false
  prove covers(spans, max(next.start, span.start))
  next.start < span.end
}

// A reading with no value is the sensor reporting a fault.
pub data Reading { at: Second, value: Value? }

pub type Signal = fresh(Value) | faulty | silent

// A signal, the time of its reading unless it's silent, and the first second at which it may be
// different.
pub data Held { signal: Signal, read_at: Second? = none, until: Second }

pub type History { pub readonly readings: List<Reading>, pub readonly limit: Limit }
  claim every i in 0..@readings.size, j in 0..i { @readings[j].at < @readings[i].at }

pub data OutOfOrder {}

pub fn History.new(limit: Limit) -> History {
  claim result.readings.is_empty() and result.limit == limit

  History { readings: [], limit }
}

// Adds the next reading. Of several in one second, the last is kept.
pub fn History.add(edit self, reading: Reading) {
  claim @limit == old @limit

  // Only a reading that's out of order is refused, and that changes nothing.
  claim fails == (old @readings).any(earlier => earlier.at > reading.at)
  claim if fails { @readings == old @readings }

  // The reading is kept with its own time and value or fault, and so is each from an earlier
  // second.
  claim if succeeds {
    @readings == (old @readings).filter(earlier => earlier.at < reading.at) + [reading]
  }

  if @readings.last() is some(latest) {
    if reading.at < latest.at { fail OutOfOrder {} }
    if reading.at == latest.at { _ = @readings.pop() }
  }

  @readings.push(reading)
}

pub spec fn History.has_reading_at(self, second: Int) -> Bool {
  any reading in @readings { reading.at == second }
}

// Whether reading `i` is the sensor's latest as of `second`, and is still within its limit.
pub spec fn History.holds(self, i: Int, second: Int) -> Bool {
  0 <= i < @readings.size
    and @readings[i].at <= second < @readings[i].at + @limit
    and (i + 1 == @readings.size or second < @readings[i + 1].at)
}

// Whether the reading that holds at `second` expires at `end`, or is replaced then if that's
// sooner.
pub spec fn History.lasts_until(self, second: Int, end: Int) -> Bool {
  any i in 0..@readings.size {
    expiry = @readings[i].at + @limit
    @holds(i, second)
      and end == if i + 1 < @readings.size { min(expiry, @readings[i + 1].at) } else { expiry }
  }
}

pub spec fn History.is_fresh(self, second: Int, value: Int) -> Bool {
  any i in 0..@readings.size {
    @holds(i, second) and @readings[i].value is some(read) and read == value
  }
}

pub spec fn History.is_faulty(self, second: Int) -> Bool {
  any i in 0..@readings.size { @holds(i, second) and @readings[i].value is none }
}

// Whether every reading up to `second` has expired.
pub spec fn History.is_silent(self, second: Int) -> Bool {
  every reading in @readings { reading.at + @limit <= second or reading.at > second }
}

pub spec fn History.shows(self, second: Int, signal: Signal) -> Bool {
  match signal {
    :fresh(value) => @is_fresh(second, value)
    :faulty => @is_faulty(second)
    :silent => @is_silent(second)
  }
}

// A sensor is never in two states at once, so a claim about one of them rules out the others.
pub proof fn History.shows_one_signal(self, second: Int, one: Signal, other: Signal) {
  claim if @shows(second, one) and @shows(second, other) { one == other }
}

pub fn History.at(self, second: Second) -> Held {
  require second < Int.max_value()
  claim result.until > second

  // A value is never carried past its limit, or past a newer reading.
  claim if result.signal is :fresh(value) {
    every held in second..result.until { @is_fresh(held, value) }
  }

  // Nor is it dropped early.
  claim if result.signal is not :silent { @lasts_until(second, result.until) }

  // `read_at` is the time of the one reading that holds, if any does.
  claim if result.read_at is some(at) {
    any i in 0..@readings.size { @holds(i, second) and @readings[i].at == at }
  }

  claim every i in 0..@readings.size, held in second..result.until {
    if @holds(i, held) { result.read_at == @readings[i].at }
  }

  // A sensor is only called faulty while its latest reading is a fault.
  claim if result.signal is :faulty {
    every held in second..result.until { @is_faulty(held) }
  }

  // A sensor is only called silent while every earlier reading has expired.
  claim if result.signal is :silent {
    every reading in @readings { reading.at + @limit <= second or reading.at >= result.until }
  }

  count = @readings.partition_point(reading => reading.at <= second)
  next = @readings.get(count)?.at else Int.max_value()
  latest = @readings.get(count - 1) else return Held { signal: :silent, until: next }
  expiry = latest.at + @limit
  if second >= expiry { return Held { signal: :silent, until: next } }

  signal: Signal = if latest.value is some(value) { :fresh(value) } else { :faulty }
  Held { signal, read_at: latest.at, until: min(next, expiry) }
}

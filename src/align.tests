import ./history { History, Limit, Reading, history_of }

test "10 L/s that's cooled by 5 K is 209.5 kW of cooling" {
  snapshot = Snapshot { flow: 10_000, entering: 12_000, leaving: 7_000, watts: 1 }
  expect snapshot.cooling_watts() == 209_500
}

fn absurdity_of(watts: Value, flow: Value, entering: Value, leaving: Value) -> Reason? {
  Snapshot { flow, entering, leaving, watts }.absurdity()
}

test "readings that make no physical sense are excluded" {
  expect absurdity_of(50_000, 0, 12_000, 7_000) == :no_flow
  expect absurdity_of(50_000, -9, 7_000, 12_000) == :no_flow
  expect absurdity_of(50_000, 10_000, 7_000, 7_000) == :not_cooling
  expect absurdity_of(10_475, 10_000, 12_000, 7_000) is none
  expect absurdity_of(10_474, 10_000, 12_000, 7_000) == :cop_too_high
}

test "any values can be judged" (watts: Value, flow: Value, entering: Value, leaving: Value) {
  snapshot = Snapshot { flow, entering, leaving, watts }
  if snapshot.absurdity() is none {
    expect watts > 0 and flow > 0 and entering > leaving and snapshot.cooling_watts() > 0
  }
}

// ## A model that judges each second by itself

// Each generated list holds the exceptions to a healthy plant, so that most runs reach every rule.
type Tick = Int where 0 <= it <= 39
type Short = Int where 1 <= it <= 4
type Mishap = skipped | fault | zero | high

const running_watts = 10

// A reading every `step` seconds, apart from the mishaps.
fn readings_with(mishaps: [(Tick, Mishap)], step: Int, usual: Value, limit: Limit) -> History {
  var readings = List<(Int, Value?)>()
  for at in 0..40 by step {
    match mishaps.first_where(((tick, _)) => tick / step == at / step)?.1 {
      none => readings.push((at, usual))
      some(:skipped) => {}
      some(:fault) => readings.push((at, none))
      some(:zero) => readings.push((at, 0))
      some(:high) => readings.push((at, usual * 5))
    }
  }

  history_of(limit, readings)
}

fn unexpired(sensor: History, second: Int) -> Reading? {
  sensor.readings.filter(reading => reading.at <= second < reading.at + sensor.limit).last()
}

// Looks `count` seconds away from `second` in `direction`, for a time when the chiller wasn't seen
// to run.
fn break_within(
  power: History,
  second: Int,
  direction: Int,
  count: Int,
  if_off: Reason,
) -> Reason? {
  for distance in 1..=count {
    watts = unexpired(power, second + direction * distance)?.value else return :near_power_gap
    if watts < running_watts { return if_off }
  }

  none
}

// What `second` shows of whether the water is stopped, if anything.
fn sign_of_stop(water: Water, second: Int) -> Bool? {
  flow = unexpired(water.flow, second)?.value
  if flow is some(rate) and rate <= 0 { return true }
  entering = try unexpired(water.entering, second)?.value
  leaving = try unexpired(water.leaving, second)?.value
  if entering <= leaving { return true }
  if flow is none { none } else { false }
}

// Looks back from `second` to the last sign of whether the water was stopped.
fn may_be_stopped(water: Water, second: Int) -> Bool {
  for earlier in reverse 0..=second {
    if sign_of_stop(water, earlier) is some(is_stopped) { return is_stopped }
  }

  false
}

fn model_verdict(
  power: History,
  startup: Int,
  five_minutes: Int,
  water: Water,
  condenser: History?,
  left_out: [Stretch],
  second: Int,
) -> Verdict {
  for stretch in left_out {
    if stretch.span.start <= second < stretch.span.end { return :left_out(stretch.why) }
  }

  interval = unexpired(power, second) else return :excluded(:power_missing)
  watts = interval.value else return :excluded(:power_missing)
  if watts < running_watts { return :excluded(:off) }
  unsettled = break_within(power, interval.at, -1, power.limit + startup, :starting)
    else break_within(power, second, 1, power.limit, :stopping)
  if unsettled is some(reason) { return :excluded(reason) }

  flow_reading = unexpired(water.flow, second) else return :excluded(:flow_silent)
  flow = flow_reading.value else return :excluded(:flow_faulty)
  entering_reading = unexpired(water.entering, second) else return :excluded(:entering_silent)
  entering = entering_reading.value else return :excluded(:entering_faulty)
  leaving_reading = unexpired(water.leaving, second) else return :excluded(:leaving_silent)
  leaving = leaving_reading.value else return :excluded(:leaving_faulty)
  var warmth: Value? = none
  var readings: List<Reading> = [flow_reading, entering_reading, leaving_reading]
  if condenser is some(sensor) {
    reading = unexpired(sensor, second) else return :excluded(:condenser_silent)
    if reading.value is none { return :excluded(:condenser_faulty) }
    warmth = reading.value
    readings.push(reading)
  }

  if flow <= 0 { return :excluded(:no_flow) }
  if entering <= leaving { return :excluded(:not_cooling) }
  if 4.19 * F64(flow) * F64(entering - leaving) / 1000.0 / F64(watts) > 20.0 {
    return :excluded(:cop_too_high)
  }

  if may_be_stopped(water, interval.at - startup) { return :excluded(:near_stop) }
  for near in interval.at - startup..interval.at + power.limit + five_minutes {
    if sign_of_stop(water, near) == true { return :excluded(:near_stop) }
  }

  for stretch in left_out {
    if readings.any(reading => stretch.span.start <= reading.at < stretch.span.end) {
      return :excluded(:left_out_reading)
    }
  }

  :usable(Snapshot { flow, entering, leaving, condenser: warmth, watts }, interval.at + power.limit)
}

data Mishaps {
  power: List<(Tick, Mishap)>,
  flow: List<(Tick, Mishap)>,
  entering: List<(Tick, Mishap)>,
  leaving: List<(Tick, Mishap)>,
  condenser: List<(Tick, Mishap)>,
}

// Each has its start, its length in steps of three seconds, and the number of its `why`.
type Listed = List<(Tick, Short, Short)> where it.size <= 4

fn slowed(sensor: History, pace: Limit) -> History {
  readings = sensor.readings.map(reading => (reading.at * pace, reading.value))
  history_of(sensor.limit * pace, readings)
}

fn slowed_span(span: Span, pace: Limit) -> Span {
  Span { start: span.start * pace, end: span.end * pace }
}

test "every second gets the model's verdict" (
  mishaps: Mishaps,
  listed: Listed,
  interval: Short,
  startup: Short,
  slack: Short,
  start: Tick,
) {
  power = readings_with(mishaps.power, interval, 40_000, interval)
  water = Water {
    flow: readings_with(mishaps.flow, 2, 10_000, 1 + slack),
    entering: readings_with(mishaps.entering, 3, 12_000, 2 + slack),
    leaving: readings_with(mishaps.leaving, 5, 7_000, 3 + slack),
  }

  condenser = each(none, some(readings_with(mishaps.condenser, 4, 171_000, 2 + slack)))
  period = Span { start: start - 5, end: 50 }
  omitted = listed.map(((from, steps, why)) => Stretch {
    span: Span { start: from, end: from + 3 * steps },
    why: "{why}",
  })

  left_out = each(List<Stretch>(), omitted)

  // All of that is shorter than five minutes, so it's also tried with 100 seconds for each one.
  pace = each(1, 100)
  records = Records {
    operation: Operation(slowed(power, pace), running_watts, (startup - 1) * pace),
    water: Water {
      flow: slowed(water.flow, pace),
      entering: slowed(water.entering, pace),
      leaving: slowed(water.leaving, pace),
    },
    condenser: condenser.map(sensor => slowed(sensor, pace)),
    left_out: left_out.map(stretch => Stretch { ..stretch, span: slowed_span(stretch.span, pace) }),
  }

  var verdicts = List<Verdict>()
  for segment in records.segments(slowed_span(period, pace)) {
    expect segment.span.seconds() % pace == 0
    verdict: Verdict = if segment.verdict is :usable(snapshot, end) {
      :usable(snapshot, end / pace)
    } else {
      segment.verdict
    }

    verdicts.grow_by(segment.span.seconds() / pace, verdict)
  }

  expect verdicts == List.filled_by(
    period.seconds(),
    i => model_verdict(power, startup - 1, 300 / pace, water, condenser, left_out, start - 5 + i),
  )
}

// Lines up a chiller's histories, and cuts the period into segments that are each usable, left out
// or excluded. The terms that its claims use are in specs/align.stet.
part specs/align

import ./evaporator { Water }
import ./history { History, Second, Signal, Span, Value }
import ./stretches { Stretch }
import ./operation { Operation, Phase }

// Water takes 4.19 J to warm 1 mL by 1 K, to within 0.5% from 0 to 20 °C.
const centijoules_per_ml_kelvin = 419

// The best chillers reach about 12 on a cold day, so more than this means that a sensor is wrong.
const max_plausible_cop = 20

// A chiller's power can fall this long before its water shows that it has stopped.
const shutdown_seconds = 300

// All that's known of one chiller. `condenser` is none if it has no such point.
pub data Records {
  operation: Operation,
  water: Water,
  condenser: History? = none,
  left_out: List<Stretch> = [],
}

// What excludes a second by itself. One that has several gets the first, except that the five about
// the power and the chiller's state count as one.
pub type Reason =
  | power_missing
  | off
  | starting
  | stopping
  | near_power_gap
  | flow_silent
  | flow_faulty
  | entering_silent
  | entering_faulty
  | leaving_silent
  | leaving_faulty
  | condenser_silent
  | condenser_faulty
  | no_flow
  | not_cooling
  | cop_too_high
  | near_stop
  | left_out_reading

// The readings that a usable segment rests on.
pub data Snapshot {
  flow: Value,
  entering: Value,
  leaving: Value,
  condenser: Value? = none,
  watts: Value,
}

pub type Verdict = usable(Snapshot) | left_out(why: Text) | excluded(Reason)

// `interval_end` tells one of the meter's intervals from another, in a segment that's usable or
// has too high an efficiency.
pub data Segment { span: Span, verdict: Verdict, interval_end: Second }

pub fn Snapshot.cooling_watts(self) -> Int {
  claim result == cooling_of(self)

  @flow * (@entering - @leaving) * centijoules_per_ml_kelvin / 100_000
}

pub fn Records.segments(self, period: Span) -> List<Segment> {
  // The segments cover the period with no gap and no overlap.
  claim result.size > 0
  claim result[0].span.start == period.start and result[result.size - 1].span.end == period.end
  claim every i in 1..result.size { result[i].span.start == result[i - 1].span.end }
  claim are_in_order(result)
  claim result.sum(segment => segment.span.end - segment.span.start) == period.end - period.start

  claim every segment in result {
    if segment.verdict is :usable(snapshot) {
      every second in segment.span.start..segment.span.end { @is_trustworthy(snapshot, second) }
    }
  }

  // A second that's left out gets its `why`, whatever its readings. Of the others, a usable second
  // makes physical sense, and an excluded second's reason is true of it.
  claim every segment in result {
    every second in segment.span.start..segment.span.end {
      if segment.verdict is :left_out(why) {
        stretches.gives(@left_out, second, why)
      } else {
        not stretches.has(@left_out, second) and @is_fair(segment.verdict, second)
      }
    }
  }

  claim every segment in result {
    if segment.verdict is :usable(snapshot) { is_plausible(snapshot) }
  }

  // No usable segment has any time that's left out.
  claim every segment in result, stretch in @left_out {
    if segment.verdict is :usable(_) {
      stretch.span.end <= segment.span.start or segment.span.end <= stretch.span.start
    }
  } by {
    prove stretches.has(@left_out, stretch.span.start)
    prove if segment.verdict is :usable(_) { not stretches.has(@left_out, segment.span.start) }
  }

  // Nor does it rest on a flow or a temperature that was read in such time.
  claim every segment in result, second in segment.span.start..segment.span.end {
    if segment.verdict is :usable(_) { not @has_left_out_reading(second) }
  }

  // No good second is lost, unless the engineer left out it or one of its readings.
  claim every segment in result, second in segment.span.start..segment.span.end, snapshot: Snapshot {
    if @is_good(snapshot, second) and not stretches.has(@left_out, second) {
      segment.verdict
        == if @has_left_out_reading(second) {
          :excluded(:left_out_reading)
        } else {
          :usable(snapshot)
        }
    }
  } by {
    @good_second_is_usable(segment.verdict, snapshot, second)
  }

  // A segment that's usable, or has too high an efficiency, lies within one of the meter's
  // intervals, and says which.
  claim every segment in result { @is_in_its_interval(segment) }

  // A usable segment is charged its whole interval's average power. None of that electricity was
  // taken while the chiller was off, starting or stopping.
  claim every segment in result {
    if segment.verdict is :usable(_) {
      every second in segment.interval_end - @operation.power.limit..segment.interval_end {
        @operation.is_settled(second)
      }
    }
  }

  // Nor did the water show a stop in that interval, in the startup time before it, or in the five
  // minutes after it.
  claim every segment in result {
    interval_start = segment.interval_end - @operation.power.limit
    if segment.verdict is :usable(_) {
      every second in interval_start - @operation.startup_seconds..segment.interval_end + 300 {
        not @water.is_seen_stopped(second)
      }
    }
  }

  // And after any earlier stop, however long ago, the water was seen to be cooled by the time that
  // startup time began.
  claim every segment in result, seen: Int {
    latest_start = segment.interval_end - @operation.power.limit - @operation.startup_seconds
    if segment.verdict is :usable(_) and seen < latest_start and @water.is_seen_stopped(seen) {
      any later in seen..=latest_start { @water.is_seen_cooled(later) }
    }
  } by {
    prove if segment.verdict is :usable(_) {
      not @water.may_be_stopped(
        segment.interval_end - @operation.power.limit - @operation.startup_seconds
      )
    }

    @water.stop_ends_in_cooling(
      seen,
      segment.interval_end - @operation.power.limit - @operation.startup_seconds,
    )
  }

  stops = @water.stops_before(period.end + @operation.power.limit + shutdown_seconds)
  held_over = @held_over_times()

  var found = List<Segment>(), start = period.start, held = stretches.at(@left_out, period.start)
  while start < period.end {
    invariant start <= held.until
    invariant every second in start..held.until { held.is_true_of(@left_out, second) }
    invariant if found.is_empty() {
      start == period.start
    } else {
      found[0].span.start == period.start and found[found.size - 1].span.end == start
    }

    // This searches the whole list, so it's only asked again when its answer may have changed.
    if start == held.until { held = stretches.at(@left_out, start) }
    rest = Span { start, end: min(held.until, period.end) }
    segment = if held.why is some(why) {
      Segment { span: rest, verdict: :left_out(why), interval_end: rest.end }
    } else {
      @first_segment(stops, held_over, rest)
    }

    start = segment.span.end
    found.push(segment)
  }

  found
}

// When the readings were taken that may hold after time that's left out. They're found once, since
// searching `left_out` for every reading would be slow.
fn Records.held_over_times(self) -> Set<Second> {
  claim @are_held_over(result)

  var times = stretches.held_over(@left_out, @water.flow)
  times.add_all(stretches.held_over(@left_out, @water.entering))
  times.add_all(stretches.held_over(@left_out, @water.leaving))
  if @condenser is some(sensor) { times.add_all(stretches.held_over(@left_out, sensor)) }
  times
}

// Returns the beginning of `rest`, up to the first change in any history.
fn Records.first_segment(self, stops: [Span], held_over: Set<Second>, rest: Span) -> Segment {
  proved require every second in rest.start..rest.end { not stretches.has(@left_out, second) }
  proved require @are_held_over(held_over)
  proved require @water.has_stops(stops, rest.end + @operation.power.limit + shutdown_seconds)
  claim result.span.start == rest.start and result.span.end <= rest.end
  claim if result.verdict is :usable(snapshot) {
    every second in result.span.start..result.span.end { @is_trustworthy(snapshot, second) }
  }

  claim every second in result.span.start..result.span.end { @is_fair(result.verdict, second) }

  claim if result.verdict is :usable(snapshot) { is_plausible(snapshot) }
  claim @is_in_its_interval(result)

  power = @operation.at(rest.start)
  flow = @water.flow.at(rest.start)
  entering = @water.entering.at(rest.start)
  leaving = @water.leaving.at(rest.start)
  warmth = @condenser?.at(rest.start)
  var end = min(min(rest.end, power.until), min(flow.until, min(entering.until, leaving.until)))
  if warmth is some(held) { end = min(end, held.until) }
  var verdict = judge(power.phase, flow.signal, entering.signal, leaving.signal, warmth?.signal)
  if verdict is :usable(_) {
    since = power.until - @operation.power.limit - @operation.startup_seconds
    read_at = [flow.read_at, entering.read_at, leaving.read_at, warmth?.read_at]
    if history.overlap(stops, Span { start: since, end: power.until + shutdown_seconds }) {
      verdict = :excluded(:near_stop)
    } else if read_at.any(time => time is some(at) and held_over.has(at)) {
      verdict = :excluded(:left_out_reading)
    }
  }

  Segment { span: Span { start: rest.start, end }, verdict, interval_end: power.until }
}

fn judge(
  phase: Phase,
  flow: Signal,
  entering: Signal,
  leaving: Signal,
  condenser: Signal? = none,
) -> Verdict {
  snapshot = Snapshot {
    watts: steady_watts(phase),
    flow: fresh_value(flow, silent: :flow_silent, faulty: :flow_faulty),
    entering: fresh_value(entering, silent: :entering_silent, faulty: :entering_faulty),
    leaving: fresh_value(leaving, silent: :leaving_silent, faulty: :leaving_faulty),
    condenser: condenser_value(condenser),
  } catch reason {
    return :excluded(reason)
  }

  if snapshot.flow <= 0 { return :excluded(:no_flow) }
  cooling = snapshot.cooling_watts()
  if cooling <= 0 { return :excluded(:not_cooling) }
  if cooling > max_plausible_cop * snapshot.watts { return :excluded(:cop_too_high) }
  :usable(snapshot)
}

fn steady_watts(phase: Phase) -> Value {
  match phase {
    :steady(watts) => watts
    :no_reading => fail Reason.power_missing
    :off => fail Reason.off
    :starting => fail Reason.starting
    :stopping => fail Reason.stopping
    :near_gap => fail Reason.near_power_gap
  }
}

fn condenser_value(signal: Signal?) -> Value? {
  fresh_value(try signal, silent: :condenser_silent, faulty: :condenser_faulty)
}

fn fresh_value(signal: Signal, silent: Reason, faulty: Reason) -> Value {
  match signal {
    :fresh(value) => value
    :silent => fail silent
    :faulty => fail faulty
  }
}

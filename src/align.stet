// Lines up a chiller's histories, and cuts the period into segments that are each usable, left out
// or excluded. The terms that its claims use are in specs/align.stet.
part specs/align

import ./evaporator { Water }
import ./history { Held, History, Second, Signal, Span, Value }
import ./operation { HeldPhase, Operation, Phase }
import ./stretches { Stretch }

// Water takes 4.19 J to warm 1 mL by 1 K, to within 0.5% from 0 to 20 °C.
const centijoules_per_ml_kelvin = 419

// The best chillers reach about 12 on a cold day, so more than this means that a sensor is wrong.
const max_plausible_cop = 20

// A chiller's power can fall this long before its water shows that it has stopped.
const shutdown_seconds = 300

// All that's known of one chiller. `condenser` is none if it has no such point.
pub data Records {
  operation: Operation,
  water: Water,
  condenser: History? = none,
  left_out: List<Stretch> = [],
}

// What excludes a second by itself. One that has several gets the first, except that the five about
// the power and the chiller's state count as one.
pub type Reason =
  | power_missing
  | off
  | starting
  | stopping
  | near_power_gap
  | flow_silent
  | flow_faulty
  | entering_silent
  | entering_faulty
  | leaving_silent
  | leaving_faulty
  | condenser_silent
  | condenser_faulty
  | no_flow
  | not_cooling
  | cop_too_high
  | near_stop
  | left_out_reading

// The readings that a usable segment rests on.
pub data Snapshot {
  flow: Value,
  entering: Value,
  leaving: Value,
  condenser: Value? = none,
  watts: Value,
}

// `interval_end` is the end of the meter's interval whose average power is in the snapshot.
pub type Verdict = usable(Snapshot, interval_end: Second) | left_out(why: Text) | excluded(Reason)

// Seconds in which nothing changes, so that they all get one verdict.
pub data Segment { span: Span, verdict: Verdict }

pub fn Snapshot.cooling_watts(self) -> Int {
  claim result == cooling_of(self)

  @flow * (@entering - @leaving) * centijoules_per_ml_kelvin / 100_000
}

pub fn Records.segments(self, period: Span) -> List<Segment> {
  // The segments cover the period with no gap and no overlap.
  claim are_in_order(result) and are_end_to_end(result, period)
  claim result.sum(segment => segment.span.end - segment.span.start) == period.end - period.start

  // Each second gets the verdict that the rules give it.
  claim every segment in result, second in segment.span.start..segment.span.end {
    @is_fair(segment.verdict, second)
  }

  // The other claims follow from that one. They stay because they name the harm that must never
  // happen, and would fail if `is_fair` and the code had the same slip.

  // No usable segment has any time that's left out.
  claim every segment in result, stretch in @left_out {
    if segment.verdict is :usable(_, _) {
      stretch.span.end <= segment.span.start or segment.span.end <= stretch.span.start
    }
  } by {
    prove stretches.has(@left_out, stretch.span.start)
    prove if segment.verdict is :usable(_, _) { not stretches.has(@left_out, segment.span.start) }
  }

  // No good second is lost, unless the engineer left out it or one of its readings.
  claim every segment in result, second in segment.span.start..segment.span.end, good: Snapshot {
    if @is_good(good, second) and not stretches.has(@left_out, second) {
      @keeps(segment.verdict, good, second)
    }
  } by {
    @good_second_is_kept(segment.verdict, good, second)
  }

  // A usable segment is charged its whole interval's average power. None of that electricity was
  // taken while the chiller was off, starting or stopping.
  claim every segment in result {
    if segment.verdict is :usable(_, end) {
      every second in end - @operation.power.limit..end { @operation.is_settled(second) }
    }
  }

  // Nor did the water show a stop in that interval, in the startup time before it, or in the five
  // minutes after it.
  claim every segment in result {
    if segment.verdict is :usable(_, end) {
      every second in @latest_start_for(end)..end + 300 { not @water.is_seen_stopped(second) }
    }
  }

  // And after any earlier stop, however long ago, the water was seen to be cooled by the time that
  // startup time began.
  claim every segment in result, seen: Int {
    if segment.verdict is :usable(_, end)
        and seen < @latest_start_for(end)
        and @water.is_seen_stopped(seen) {
      any later in seen..=@latest_start_for(end) { @water.is_seen_cooled(later) }
    }
  } by {
    if segment.verdict is :usable(_, end) {
      prove not @water.may_be_stopped(@latest_start_for(end))
      @water.stop_ends_in_cooling(seen, @latest_start_for(end))
    }
  }

  hazards = @hazards_for(period)
  var found = List<Segment>(), start = period.start, held = stretches.at(@left_out, period.start)
  while start < period.end {
    invariant start <= held.until
    invariant every second in start..held.until { held.is_true_of(@left_out, second) }
    invariant if found.is_empty() {
      start == period.start
    } else {
      found[0].span.start == period.start and found[found.size - 1].span.end == start
    }

    // This searches the whole list, so it's only asked again when its answer may have changed.
    if start == held.until { held = stretches.at(@left_out, start) }
    rest = Span { start, end: min(held.until, period.end) }
    segment = if held.why is some(why) {
      Segment { span: rest, verdict: :left_out(why) }
    } else {
      @first_segment(rest, hazards)
    }

    start = segment.span.end
    found.push(segment)
  }

  found
}

// What can exclude a second whose own readings are good: the stops in the water, and the times of
// the left-out readings that may hold after their stretch. They're found once, since searching for
// them at every reading would be slow.
data Hazards { stops: List<Span>, held_over: Set<Second> }

fn Records.hazards_for(self, period: Span) -> Hazards {
  claim @has_hazards(result, period.end)

  var held_over = stretches.held_over(@left_out, @water.flow)
  held_over.add_all(stretches.held_over(@left_out, @water.entering))
  held_over.add_all(stretches.held_over(@left_out, @water.leaving))
  if @condenser is some(sensor) { held_over.add_all(stretches.held_over(@left_out, sensor)) }
  stops = @water.stops_before(period.end + @operation.power.limit + shutdown_seconds)
  Hazards { stops, held_over }
}

// Returns the beginning of `rest`, up to the first change in any history.
fn Records.first_segment(self, rest: Span, hazards: Hazards) -> Segment {
  proved require every second in rest.start..rest.end { not stretches.has(@left_out, second) }
  proved require @has_hazards(hazards, rest.end)
  claim result.span.start == rest.start and result.span.end <= rest.end
  claim every second in result.span.start..result.span.end { @is_fair(result.verdict, second) }

  signals = Signals {
    power: @operation.at(rest.start),
    flow: @water.flow.at(rest.start),
    entering: @water.entering.at(rest.start),
    leaving: @water.leaving.at(rest.start),
    condenser: @condenser?.at(rest.start),
  }

  span = Span { start: rest.start, end: min(rest.end, signals.until()) }
  Segment { span, verdict: @judge(signals, hazards) }
}

// Tries the reasons in their order.
fn Records.judge(self, signals: Signals, hazards: Hazards) -> Verdict {
  proved require history.are_in_order(hazards.stops)

  snapshot = signals.snapshot() catch reason { return :excluded(reason) }
  if snapshot.absurdity() is some(reason) { return :excluded(reason) }

  interval_end = signals.power.until
  around = Span {
    start: interval_end - @operation.power.limit - @operation.startup_seconds,
    end: interval_end + shutdown_seconds,
  }

  if history.overlap(hazards.stops, around) { return :excluded(:near_stop) }
  if signals.any_was_read_at(hazards.held_over) { return :excluded(:left_out_reading) }
  :usable(snapshot, interval_end)
}

// Why these readings make no physical sense, if they don't.
fn Snapshot.absurdity(self) -> Reason? {
  if @flow <= 0 { return :no_flow }
  cooling = @cooling_watts()
  if cooling <= 0 { return :not_cooling }
  if cooling > max_plausible_cop * @watts { return :cop_too_high }
  none
}

// What each of a chiller's histories shows at one second.
data Signals { power: HeldPhase, flow: Held, entering: Held, leaving: Held, condenser: Held? }

// The first second at which any of them may be different.
fn Signals.until(self) -> Second {
  until = min(min(@power.until, @flow.until), min(@entering.until, @leaving.until))
  if @condenser is some(held) { min(until, held.until) } else { until }
}

fn Signals.any_was_read_at(self, times: Set<Second>) -> Bool {
  [@flow.read_at, @entering.read_at, @leaving.read_at, @condenser?.read_at].any(
    time => time is some(at) and times.has(at)
  )
}

// Fails with the first reason that the meter or a sensor has no good value.
fn Signals.snapshot(self) -> Snapshot {
  Snapshot {
    watts: steady_watts(@power.phase),
    flow: fresh_value(@flow.signal, silent: :flow_silent, faulty: :flow_faulty),
    entering: fresh_value(@entering.signal, silent: :entering_silent, faulty: :entering_faulty),
    leaving: fresh_value(@leaving.signal, silent: :leaving_silent, faulty: :leaving_faulty),
    condenser: condenser_value(@condenser?.signal),
  }
}

fn steady_watts(phase: Phase) -> Value {
  match phase {
    :steady(watts) => watts
    :no_reading => fail Reason.power_missing
    :off => fail Reason.off
    :starting => fail Reason.starting
    :stopping => fail Reason.stopping
    :near_gap => fail Reason.near_power_gap
  }
}

fn condenser_value(signal: Signal?) -> Value? {
  fresh_value(try signal, silent: :condenser_silent, faulty: :condenser_faulty)
}

fn fresh_value(signal: Signal, silent: Reason, faulty: Reason) -> Value {
  match signal {
    :fresh(value) => value
    :silent => fail silent
    :faulty => fail faulty
  }
}

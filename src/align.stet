// Lines up a chiller's histories, and cuts the period into segments that are each usable, left out
// or excluded. `condenser` is none throughout for a chiller that has no condenser point.
import ./evaporator { Water }
import ./history { History, Second, Signal, Span, Value }
import ./stretches { Stretch }
import ./operation { Operation, Phase }

// Water takes 4.19 J to warm 1 mL by 1 K, to within 0.5% from 0 to 20 °C.
const centijoules_per_ml_kelvin = 419

// The best chillers reach about 12 on a cold day, so more than this means that a sensor is wrong.
const max_plausible_cop = 20

// A chiller's power can fall this long before its water shows that it has stopped.
const shutdown_seconds = 300

// These are in the report's order. A second that has several gets the first, except that the five
// about the power and the chiller's state count as one. `near_implausible` and those after
// `near_stop` are given to an interval's usable seconds together, in account's own order. A second
// is also `near_left_out` by itself, if it would be usable but for a reading that's left out.
pub table Reason   | label: Str {
  power_missing    | "no power reading"
  off              | "chiller off"
  starting         | "starting up"
  stopping         | "shutting down"
  near_power_gap   | "next to a gap in power readings"
  flow_silent      | "flow sensor silent"
  flow_faulty      | "flow sensor faulty"
  entering_silent  | "entering temperature sensor silent"
  entering_faulty  | "entering temperature sensor faulty"
  leaving_silent   | "leaving temperature sensor silent"
  leaving_faulty   | "leaving temperature sensor faulty"
  condenser_silent | "condenser temperature sensor silent"
  condenser_faulty | "condenser temperature sensor faulty"
  no_flow          | "no water flowing"
  not_cooling      | "water not being cooled"
  implausible      | "efficiency too high to be true"
  near_implausible | "next to efficiency too high"
  near_stop        | "next to a stop in cooling"
  scrap            | "too little of the meter interval"
  near_left_out    | "next to time left out"
  cop_too_low      | "efficiency too low to be true"
}

// The readings that a usable segment rests on.
pub data Snapshot {
  flow: Value,
  entering: Value,
  leaving: Value,
  condenser: Value? = none,
  watts: Value,
}

pub type Verdict = usable(Snapshot) | left_out(why: Text) | excluded(Reason)

// `interval_end` tells one of the meter's intervals from another, in a segment that's usable or
// has too high an efficiency.
pub data Segment { span: Span, verdict: Verdict, interval_end: Second }

// The cooling in whole watts: 4.19 J for each mL and kelvin. The claims have their own figures, so
// that they don't follow a slip in the constants above.
pub spec fn cooling_of(snapshot: Snapshot) -> Int {
  snapshot.flow * (snapshot.entering - snapshot.leaving) * 419 / (100 * 1000)
}

pub spec fn is_plausible(snapshot: Snapshot) -> Bool {
  snapshot.flow > 0 and 0 < cooling_of(snapshot) <= 20 * snapshot.watts
}

pub fn Snapshot.cooling_watts(self) -> Int {
  claim result == cooling_of(self)

  @flow * (@entering - @leaving) * centijoules_per_ml_kelvin / 100_000
}

// There's a reading exactly when there's a sensor, and it's that sensor's fresh one.
spec fn is_condenser_at(reading: Value?, condenser: History?, second: Int) -> Bool {
  sensor = condenser else return reading is none
  reading is some(value) and sensor.is_fresh(second, value)
}

// Whether all that `snapshot` holds was fresh at `second`, with the chiller well inside a run.
spec fn is_trustworthy(
  snapshot: Snapshot,
  chiller: Operation,
  water: Water,
  condenser: History?,
  second: Int,
) -> Bool {
  water.flow.is_fresh(second, snapshot.flow)
    and water.entering.is_fresh(second, snapshot.entering)
    and water.leaving.is_fresh(second, snapshot.leaving)
    and is_condenser_at(snapshot.condenser, condenser, second)
    and chiller.power.is_fresh(second, snapshot.watts)
    and chiller.is_in(:steady(snapshot.watts), second)
}

// Whether the water may have stopped in the meter's interval that has `second`, in the startup time
// before that interval, or in the five minutes after it.
spec fn is_near_stop(chiller: Operation, water: Water, second: Int) -> Bool {
  interval = chiller.power.limit
  any end: Int {
    chiller.power.lasts_until(second, end)
      and any near in end - interval - chiller.startup_seconds..end + 300 {
        water.may_be_stopped(near)
      }
  }
}

// Whether a flow or a temperature that holds at `second` was read in time that's left out.
spec fn has_left_out_reading(
  water: Water,
  condenser: History?,
  left_out: [Stretch],
  second: Int,
) -> Bool {
  stretches.has_reading(left_out, water.flow, second)
    or stretches.has_reading(left_out, water.entering, second)
    or stretches.has_reading(left_out, water.leaving, second)
    or (condenser is some(sensor) and stretches.has_reading(left_out, sensor, second))
}

spec fn is_good(
  snapshot: Snapshot,
  chiller: Operation,
  water: Water,
  condenser: History?,
  second: Int,
) -> Bool {
  is_trustworthy(snapshot, chiller, water, condenser, second)
    and is_plausible(snapshot)
    and not is_near_stop(chiller, water, second)
}

// Whether `reason` is true of `second`.
spec fn applies(
  reason: Reason,
  chiller: Operation,
  water: Water,
  condenser: History?,
  second: Int,
) -> Bool {
  match reason {
    :power_missing => chiller.is_in(:no_reading, second)
    :off => chiller.is_in(:off, second)
    :starting => chiller.is_in(:starting, second)
    :stopping => chiller.is_in(:stopping, second)
    :near_power_gap => chiller.is_in(:near_gap, second)
    :flow_silent => water.flow.is_silent(second)
    :flow_faulty => water.flow.is_faulty(second)
    :entering_silent => water.entering.is_silent(second)
    :entering_faulty => water.entering.is_faulty(second)
    :leaving_silent => water.leaving.is_silent(second)
    :leaving_faulty => water.leaving.is_faulty(second)
    :condenser_silent => condenser is some(sensor) and sensor.is_silent(second)
    :condenser_faulty => condenser is some(sensor) and sensor.is_faulty(second)
    :no_flow | :not_cooling | :implausible => any snapshot: Snapshot {
      is_trustworthy(snapshot, chiller, water, condenser, second) and fails_check(reason, snapshot)
    }
    :near_stop => is_near_stop(chiller, water, second)
    :scrap | :near_left_out | :near_implausible | :cop_too_low => false
  }
}

spec fn fails_check(reason: Reason, snapshot: Snapshot) -> Bool {
  match reason {
    :no_flow => snapshot.flow <= 0
    :not_cooling => snapshot.flow > 0 and cooling_of(snapshot) <= 0
    :implausible => snapshot.flow > 0 and cooling_of(snapshot) > 20 * snapshot.watts
    else => false
  }
}

// A sensor is only blamed if the chiller is steady, and the sensors before it are fresh. A stop is
// only blamed if nothing else is wrong.
spec fn comes_first(
  reason: Reason,
  chiller: Operation,
  water: Water,
  condenser: History?,
  second: Int,
) -> Bool {
  is_steady = any watts: Value { chiller.is_in(:steady(watts), second) }
  has_flow = any flow: Int { water.flow.is_fresh(second, flow) }
  has_entering = any entering: Int { water.entering.is_fresh(second, entering) }
  has_leaving = any leaving: Int { water.leaving.is_fresh(second, leaving) }
  match reason {
    :flow_silent | :flow_faulty => is_steady
    :entering_silent | :entering_faulty => is_steady and has_flow
    :leaving_silent | :leaving_faulty => is_steady and has_flow and has_entering
    :condenser_silent | :condenser_faulty => is_steady and has_flow and has_entering and has_leaving
    :near_stop => any snapshot: Snapshot {
      is_trustworthy(snapshot, chiller, water, condenser, second) and is_plausible(snapshot)
    }
    else => true
  }
}

// Whether `verdict` is the one that `second` deserves, going by its readings.
spec fn is_fair(
  verdict: Verdict,
  chiller: Operation,
  water: Water,
  condenser: History?,
  left_out: [Stretch],
  second: Int,
) -> Bool {
  match verdict {
    :usable(snapshot) => is_good(snapshot, chiller, water, condenser, second)
      and not has_left_out_reading(water, condenser, left_out, second)
    :left_out(_) => false
    :excluded(:near_left_out) => has_left_out_reading(water, condenser, left_out, second)
      and any snapshot: Snapshot { is_good(snapshot, chiller, water, condenser, second) }
    :excluded(reason) => applies(reason, chiller, water, condenser, second)
      and comes_first(reason, chiller, water, condenser, second)
  }
}

// A good second can only fairly be excluded for a reading that's left out, and can't be usable with
// any other readings.
proof fn good_second_is_usable(
  verdict: Verdict,
  snapshot: Snapshot,
  chiller: Operation,
  water: Water,
  condenser: History?,
  left_out: [Stretch],
  second: Int,
) {
  require is_fair(verdict, chiller, water, condenser, left_out, second)
  claim if is_good(snapshot, chiller, water, condenser, second) {
    verdict
      == if has_left_out_reading(water, condenser, left_out, second) {
        :excluded(:near_left_out)
      } else {
        :usable(snapshot)
      }
  }
}

spec fn is_in_its_interval(segment: Segment, chiller: Operation) -> Bool {
  segment.verdict is not :usable(_) | :excluded(:implausible)
    or (segment.span.end <= segment.interval_end
      and chiller.power.lasts_until(segment.span.start, segment.interval_end))
}

pub fn segments(
  chiller: Operation,
  water: Water,
  condenser: History?,
  left_out: [Stretch],
  period: Span,
) -> List<Segment> {
  // The segments cover the period with no gap and no overlap.
  claim result.size > 0
  claim result[0].span.start == period.start and result[result.size - 1].span.end == period.end
  claim every i in 1..result.size { result[i].span.start == result[i - 1].span.end }
  claim result.sum(segment => segment.span.end - segment.span.start) == period.end - period.start

  claim every segment in result {
    if segment.verdict is :usable(snapshot) {
      every second in segment.span.start..segment.span.end {
        is_trustworthy(snapshot, chiller, water, condenser, second)
      }
    }
  }

  // A second that's left out gets its `why`, whatever its readings. Of the others, a usable second
  // makes physical sense, and an excluded second's reason is true of it.
  claim every segment in result {
    every second in segment.span.start..segment.span.end {
      if segment.verdict is :left_out(why) {
        stretches.gives(left_out, second, why)
      } else {
        not stretches.has(left_out, second)
          and is_fair(segment.verdict, chiller, water, condenser, left_out, second)
      }
    }
  }

  claim every segment in result {
    if segment.verdict is :usable(snapshot) { is_plausible(snapshot) }
  }

  // No usable segment has any time that's left out.
  claim every segment in result, stretch in left_out {
    if segment.verdict is :usable(_) {
      stretch.span.end <= segment.span.start or segment.span.end <= stretch.span.start
    }
  } by {
    prove stretches.has(left_out, stretch.span.start)
    prove if segment.verdict is :usable(_) { not stretches.has(left_out, segment.span.start) }
  }

  // Nor does it rest on a flow or a temperature that was read in such time.
  claim every segment in result, second in segment.span.start..segment.span.end {
    if segment.verdict is :usable(_) {
      not has_left_out_reading(water, condenser, left_out, second)
    }
  }

  // No good second is lost, unless the engineer left out it or one of its readings.
  claim every segment in result, second in segment.span.start..segment.span.end, snapshot: Snapshot {
    if is_good(snapshot, chiller, water, condenser, second)
        and not stretches.has(left_out, second) {
      segment.verdict
        == if has_left_out_reading(water, condenser, left_out, second) {
          :excluded(:near_left_out)
        } else {
          :usable(snapshot)
        }
    }
  } by {
    good_second_is_usable(segment.verdict, snapshot, chiller, water, condenser, left_out, second)
  }

  // A segment that's usable, or has too high an efficiency, lies within one of the meter's
  // intervals, and says which.
  claim every segment in result { is_in_its_interval(segment, chiller) }

  // A usable segment is charged its whole interval's average power. None of that electricity was
  // taken while the chiller was off, starting or stopping.
  claim every segment in result {
    if segment.verdict is :usable(_) {
      every second in segment.interval_end - chiller.power.limit..segment.interval_end {
        chiller.is_settled(second)
      }
    }
  }

  // Nor did the water show a stop in that interval, in the startup time before it, or in the five
  // minutes after it.
  claim every segment in result {
    interval_start = segment.interval_end - chiller.power.limit
    if segment.verdict is :usable(_) {
      every second in interval_start - chiller.startup_seconds..segment.interval_end + 300 {
        not water.is_seen_stopped(second)
      }
    }
  }

  // And after any earlier stop, however long ago, the water was seen to be cooled by the time that
  // startup time began.
  claim every segment in result, seen: Int {
    latest_start = segment.interval_end - chiller.power.limit - chiller.startup_seconds
    if segment.verdict is :usable(_) and seen < latest_start and water.is_seen_stopped(seen) {
      any later in seen..=latest_start { water.is_seen_cooled(later) }
    }
  } by {
    prove if segment.verdict is :usable(_) {
      not water.may_be_stopped(segment.interval_end - chiller.power.limit - chiller.startup_seconds)
    }

    water.stop_ends_in_cooling(
      seen,
      segment.interval_end - chiller.power.limit - chiller.startup_seconds,
    )
  }

  stops = water.stops_before(period.end + chiller.power.limit + shutdown_seconds)
  held_over = held_over_times(water, condenser, left_out)

  var found = List<Segment>(), start = period.start, held = stretches.at(left_out, period.start)
  while start < period.end {
    invariant start <= held.until
    invariant every second in start..held.until { held.is_true_of(left_out, second) }
    invariant if found.is_empty() {
      start == period.start
    } else {
      found[0].span.start == period.start and found[found.size - 1].span.end == start
    }

    // This searches the whole list, so it's only asked again when its answer may have changed.
    if start == held.until { held = stretches.at(left_out, start) }
    rest = Span { start, end: min(held.until, period.end) }
    segment = if held.why is some(why) {
      Segment { span: rest, verdict: :left_out(why), interval_end: rest.end }
    } else {
      first_segment(chiller, water, condenser, left_out, stops, held_over, rest)
    }

    start = segment.span.end
    found.push(segment)
  }

  found
}

spec fn are_held_over(
  times: Set<Second>,
  water: Water,
  condenser: History?,
  left_out: [Stretch],
) -> Bool {
  stretches.are_held_over(times, left_out, water.flow)
    and stretches.are_held_over(times, left_out, water.entering)
    and stretches.are_held_over(times, left_out, water.leaving)
    and if condenser is some(sensor) {
      stretches.are_held_over(times, left_out, sensor)
    } else {
      true
    }
}

// When the readings were taken that may hold after time that's left out. They're found once, since
// searching `left_out` for every reading would be slow.
fn held_over_times(water: Water, condenser: History?, left_out: [Stretch]) -> Set<Second> {
  claim are_held_over(result, water, condenser, left_out)

  var times = stretches.held_over(left_out, water.flow)
  times.add_all(stretches.held_over(left_out, water.entering))
  times.add_all(stretches.held_over(left_out, water.leaving))
  if condenser is some(sensor) { times.add_all(stretches.held_over(left_out, sensor)) }
  times
}

// Returns the beginning of `rest`, up to the first change in any history.
fn first_segment(
  chiller: Operation,
  water: Water,
  condenser: History?,
  left_out: [Stretch],
  stops: [Span],
  held_over: Set<Second>,
  rest: Span,
) -> Segment {
  proved require every second in rest.start..rest.end { not stretches.has(left_out, second) }
  proved require are_held_over(held_over, water, condenser, left_out)
  proved require water.has_stops(stops, rest.end + chiller.power.limit + shutdown_seconds)
  claim result.span.start == rest.start and result.span.end <= rest.end
  claim if result.verdict is :usable(snapshot) {
    every second in result.span.start..result.span.end {
      is_trustworthy(snapshot, chiller, water, condenser, second)
    }
  }

  claim every second in result.span.start..result.span.end {
    is_fair(result.verdict, chiller, water, condenser, left_out, second)
  }

  claim if result.verdict is :usable(snapshot) { is_plausible(snapshot) }
  claim is_in_its_interval(result, chiller)

  power = chiller.at(rest.start)
  flow = water.flow.at(rest.start)
  entering = water.entering.at(rest.start)
  leaving = water.leaving.at(rest.start)
  warmth = condenser?.at(rest.start)
  var end = min(min(rest.end, power.until), min(flow.until, min(entering.until, leaving.until)))
  if warmth is some(held) { end = min(end, held.until) }
  var verdict = judge(power.phase, flow.signal, entering.signal, leaving.signal, warmth?.signal)
  if verdict is :usable(_) {
    since = power.until - chiller.power.limit - chiller.startup_seconds
    read_at = [flow.read_at, entering.read_at, leaving.read_at, warmth?.read_at]
    if evaporator.overlap(stops, Span { start: since, end: power.until + shutdown_seconds }) {
      verdict = :excluded(:near_stop)
    } else if read_at.any(time => time is some(at) and held_over.has(at)) {
      verdict = :excluded(:near_left_out)
    }
  }

  Segment { span: Span { start: rest.start, end }, verdict, interval_end: power.until }
}

fn judge(
  phase: Phase,
  flow: Signal,
  entering: Signal,
  leaving: Signal,
  condenser: Signal? = none,
) -> Verdict {
  snapshot = Snapshot {
    watts: steady_watts(phase),
    flow: fresh_value(flow, silent: :flow_silent, faulty: :flow_faulty),
    entering: fresh_value(entering, silent: :entering_silent, faulty: :entering_faulty),
    leaving: fresh_value(leaving, silent: :leaving_silent, faulty: :leaving_faulty),
    condenser: condenser_value(condenser),
  } catch reason {
    return :excluded(reason)
  }

  if snapshot.flow <= 0 { return :excluded(:no_flow) }
  cooling = snapshot.cooling_watts()
  if cooling <= 0 { return :excluded(:not_cooling) }
  if cooling > max_plausible_cop * snapshot.watts { return :excluded(:implausible) }
  :usable(snapshot)
}

fn steady_watts(phase: Phase) -> Value {
  match phase {
    :steady(watts) => watts
    :no_reading => fail Reason.power_missing
    :off => fail Reason.off
    :starting => fail Reason.starting
    :stopping => fail Reason.stopping
    :near_gap => fail Reason.near_power_gap
  }
}

fn condenser_value(signal: Signal?) -> Value? {
  fresh_value(try signal, silent: :condenser_silent, faulty: :condenser_faulty)
}

fn fresh_value(signal: Signal, silent: Reason, faulty: Reason) -> Value {
  match signal {
    :fresh(value) => value
    :silent => fail silent
    :faulty => fail faulty
  }
}

// The rules for judging a second, as align.stet's claims state them. None of this runs.
part of align

// The cooling in whole watts: 4.19 J for each mL and kelvin. The claims have their own figures, so
// that they don't follow a slip in align.stet's constants.
pub spec fn cooling_of(snapshot: Snapshot) -> Int {
  snapshot.flow * (snapshot.entering - snapshot.leaving) * 419 / (100 * 1000)
}

pub spec fn is_plausible(snapshot: Snapshot) -> Bool {
  snapshot.flow > 0 and 0 < cooling_of(snapshot) <= 20 * snapshot.watts
}

pub spec fn are_in_order(segments: [Segment]) -> Bool {
  every i in 0..segments.size, j in 0..i { segments[j].span.end <= segments[i].span.start }
}

spec fn are_end_to_end(segments: [Segment], period: Span) -> Bool {
  segments.size > 0
    and segments[0].span.start == period.start
    and segments[segments.size - 1].span.end == period.end
    and every i in 1..segments.size { segments[i].span.start == segments[i - 1].span.end }
}

// There's a reading exactly when there's a sensor, and it's that sensor's fresh one.
spec fn is_condenser_at(reading: Value?, condenser: History?, second: Int) -> Bool {
  sensor = condenser else return reading is none
  reading is some(value) and sensor.is_fresh(second, value)
}

// Whether all that `snapshot` holds was fresh at `second`, with the chiller well inside a run.
spec fn Records.is_trustworthy(self, snapshot: Snapshot, second: Int) -> Bool {
  @water.flow.is_fresh(second, snapshot.flow)
    and @water.entering.is_fresh(second, snapshot.entering)
    and @water.leaving.is_fresh(second, snapshot.leaving)
    and is_condenser_at(snapshot.condenser, @condenser, second)
    and @operation.power.is_fresh(second, snapshot.watts)
    and @operation.is_in(:steady(snapshot.watts), second)
}

// Whether the water may have stopped in the meter's interval that has `second`, in the startup time
// before that interval, or in the five minutes after it.
spec fn Records.is_near_stop(self, second: Int) -> Bool {
  interval = @operation.power.limit
  any end: Int {
    @operation.power.lasts_until(second, end)
      and any near in end - interval - @operation.startup_seconds..end + 300 {
        @water.may_be_stopped(near)
      }
  }
}

// Whether a flow or a temperature that holds at `second` was read in time that's left out.
spec fn Records.has_left_out_reading(self, second: Int) -> Bool {
  stretches.has_reading(@left_out, @water.flow, second)
    or stretches.has_reading(@left_out, @water.entering, second)
    or stretches.has_reading(@left_out, @water.leaving, second)
    or (@condenser is some(sensor) and stretches.has_reading(@left_out, sensor, second))
}

spec fn Records.is_good(self, snapshot: Snapshot, second: Int) -> Bool {
  @is_trustworthy(snapshot, second) and is_plausible(snapshot) and not @is_near_stop(second)
}

// Whether `reason` is true of `second`.
spec fn Records.applies(self, reason: Reason, second: Int) -> Bool {
  match reason {
    :power_missing => @operation.is_in(:no_reading, second)
    :off => @operation.is_in(:off, second)
    :starting => @operation.is_in(:starting, second)
    :stopping => @operation.is_in(:stopping, second)
    :near_power_gap => @operation.is_in(:near_gap, second)
    :flow_silent => @water.flow.is_silent(second)
    :flow_faulty => @water.flow.is_faulty(second)
    :entering_silent => @water.entering.is_silent(second)
    :entering_faulty => @water.entering.is_faulty(second)
    :leaving_silent => @water.leaving.is_silent(second)
    :leaving_faulty => @water.leaving.is_faulty(second)
    :condenser_silent => @condenser is some(sensor) and sensor.is_silent(second)
    :condenser_faulty => @condenser is some(sensor) and sensor.is_faulty(second)
    :no_flow | :not_cooling | :cop_too_high => any snapshot: Snapshot {
      @is_trustworthy(snapshot, second) and fails_check(reason, snapshot)
    }
    :near_stop => @is_near_stop(second)
    :left_out_reading => @has_left_out_reading(second)
  }
}

spec fn fails_check(reason: Reason, snapshot: Snapshot) -> Bool {
  match reason {
    :no_flow => snapshot.flow <= 0
    :not_cooling => snapshot.flow > 0 and cooling_of(snapshot) <= 0
    :cop_too_high => snapshot.flow > 0 and cooling_of(snapshot) > 20 * snapshot.watts
    else => false
  }
}

// A sensor is only blamed if the chiller is steady, and the sensors before it are fresh. A stop is
// only blamed if the readings are otherwise good, and a left-out reading if nothing else is wrong.
spec fn Records.comes_first(self, reason: Reason, second: Int) -> Bool {
  is_steady = any watts: Value { @operation.is_in(:steady(watts), second) }
  has_flow = any flow: Int { @water.flow.is_fresh(second, flow) }
  has_entering = any entering: Int { @water.entering.is_fresh(second, entering) }
  has_leaving = any leaving: Int { @water.leaving.is_fresh(second, leaving) }
  match reason {
    :flow_silent | :flow_faulty => is_steady
    :entering_silent | :entering_faulty => is_steady and has_flow
    :leaving_silent | :leaving_faulty => is_steady and has_flow and has_entering
    :condenser_silent | :condenser_faulty => is_steady and has_flow and has_entering and has_leaving
    :near_stop => any snapshot: Snapshot {
      @is_trustworthy(snapshot, second) and is_plausible(snapshot)
    }
    :left_out_reading => any snapshot: Snapshot { @is_good(snapshot, second) }
    else => true
  }
}

// Whether `verdict` is the one that `second` deserves. A second that's left out gets its `why`,
// whatever its readings. A usable one says which of the meter's intervals it's in.
spec fn Records.is_fair(self, verdict: Verdict, second: Int) -> Bool {
  is_listed = stretches.has(@left_out, second)
  match verdict {
    :left_out(why) => stretches.gives(@left_out, second, why)
    :usable(snapshot, interval_end) => not is_listed
      and @is_good(snapshot, second)
      and not @has_left_out_reading(second)
      and @operation.power.lasts_until(second, interval_end)
    :excluded(reason) => not is_listed and @applies(reason, second) and @comes_first(reason, second)
  }
}

// Whether `verdict` makes `second` usable with just these readings, unless one of them is left out.
spec fn Records.keeps(self, verdict: Verdict, good: Snapshot, second: Int) -> Bool {
  if @has_left_out_reading(second) { return verdict == :excluded(:left_out_reading) }
  verdict is :usable(snapshot, _) and snapshot == good
}

proof fn Records.good_second_is_kept(self, verdict: Verdict, good: Snapshot, second: Int) {
  require @is_fair(verdict, second)
  claim if @is_good(good, second) and not stretches.has(@left_out, second) {
    @keeps(verdict, good, second)
  }
}

// The latest that a chiller can start, and have settled by the meter's interval that ends at `end`.
spec fn Records.latest_start_for(self, end: Int) -> Int {
  end - @operation.power.limit - @operation.startup_seconds
}

// Whether `hazards` has all that bears on the seconds before `end`.
spec fn Records.has_hazards(self, hazards: Hazards, end: Int) -> Bool {
  @water.has_stops(hazards.stops, end + @operation.power.limit + 300)
    and @are_held_over(hazards.held_over)
}

spec fn Records.are_held_over(self, times: Set<Second>) -> Bool {
  stretches.are_held_over(times, @left_out, @water.flow)
    and stretches.are_held_over(times, @left_out, @water.entering)
    and stretches.are_held_over(times, @left_out, @water.leaving)
    and if @condenser is some(sensor) {
      stretches.are_held_over(times, @left_out, sensor)
    } else {
      true
    }
}

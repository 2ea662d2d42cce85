// When a chiller ran, going by its power meter, and which part of each run was steady.
import ./history { Held, History, Second, Span, Value, covers }

pub type Phase = steady(watts: Value) | off | starting | stopping | near_gap | no_reading

// A phase lasts `until` the end of the meter's interval, or of the gap.
pub data HeldPhase { phase: Phase, until: Second }

// Each power reading is the average over one of the meter's intervals, so the history's freshness
// limit is that interval.
pub type Operation {
  pub readonly power: History,
  pub readonly running_watts: Value,
  pub readonly startup_seconds: Size,
  runs: List<Span>,
}
  claim are_runs(@runs, @power, @running_watts)

pub fn Operation.new(
  take power: History,
  running_watts: Value,
  startup_seconds: Size,
) -> Operation {
  runs = find_runs(power, running_watts)
  Operation { power, running_watts, startup_seconds, runs }
}

pub spec fn is_running(power: History, running_watts: Int, second: Int) -> Bool {
  any watts: Int { watts >= running_watts and power.is_fresh(second, watts) }
}

// Whether `runs` are in order and apart, and have just the seconds in which the chiller is running.
spec fn are_runs(runs: [Span], power: History, running_watts: Int) -> Bool {
  are_apart(runs)
    and every run in runs {
      every second in run.start..run.end { is_running(power, running_watts, second) }
    }
    and every second: Int {
      if is_running(power, running_watts, second) { covers(runs, second) }
    }
}

spec fn are_apart(runs: [Span]) -> Bool {
  every i in 0..runs.size, j in 0..i { runs[j].end < runs[i].start }
}

// A gap in the meter ends a run, since the chiller may have stopped and started again during it.
fn find_runs(power: History, running_watts: Value) -> List<Span> {
  claim are_runs(result, power, running_watts)

  var runs = List<Span>()
  for index, reading in power.readings {
    invariant are_apart(runs)

    invariant every run in runs {
      index == power.readings.size or run.end <= power.readings[index].at
    }

    invariant every second: Int {
      if is_running(power, running_watts, second)
          and (index == power.readings.size or second < power.readings[index].at) {
        covers(runs, second)
      }
    }

    held = power.at(reading.at)
    :fresh(watts) = held.signal else continue
    if watts < running_watts { continue }

    var start = reading.at
    if runs.last() is some(latest) and latest.end == reading.at {
      start = latest.start
      _ = runs.pop()
    }

    runs.push(Span { start, end: held.until })
  }

  runs
}

// Whether the meter shows the chiller running from its startup time and one interval before
// `second`, until one interval after it.
pub spec fn Operation.is_settled(self, second: Int) -> Bool {
  every near in second - @startup_seconds - @power.limit..=second + @power.limit {
    is_running(@power, @running_watts, near)
  }
}

pub spec fn Operation.is_on(self, second: Int) -> Bool {
  is_running(@power, @running_watts, second)
}

pub spec fn Operation.is_off(self, second: Int) -> Bool {
  any watts: Int { watts < @running_watts and @power.is_fresh(second, watts) }
}

pub spec fn Operation.is_gap(self, second: Int) -> Bool {
  @power.is_silent(second) or @power.is_faulty(second)
}

// What `phase` says about `second`, which is in the meter's interval that ends at `end`.
spec fn Operation.has_phase(self, phase: Phase, second: Int, end: Int) -> Bool {
  before = end - @power.limit - @startup_seconds - @power.limit
  after = end + @power.limit
  match phase {
    :steady(watts) => @power.is_fresh(second, watts)
      and every near in before..after { @is_on(near) }
    :off => @is_off(second)
    :starting => @is_on(second) and any near in before..second { @is_off(near) }
    :stopping => @is_on(second) and any near in end..after { @is_off(near) }
    :near_gap => @is_on(second) and any near in before..after { @is_gap(near) }
    :no_reading => false
  }
}

// What each phase says about `second`.
pub spec fn Operation.is_in(self, phase: Phase, second: Int) -> Bool {
  if phase is :no_reading { return @is_gap(second) }
  any end: Int {
    @power.lasts_until(second, end) and @has_phase(phase, second, end)
  }
}

pub fn Operation.at(self, second: Second) -> HeldPhase {
  claim result.until > second
  claim if result.phase is :steady(watts) {
    every held in second..result.until { @power.is_fresh(held, watts) and @is_settled(held) }
  }

  claim every held in second..result.until { @is_in(result.phase, held) }
  claim if result.phase is :steady(_) {
    @power.lasts_until(second, result.until)
      and every held in result.until - @power.limit..result.until { @is_settled(held) }
  }

  Held { signal, until, .. } = @power.at(second)
  :fresh(watts) = signal else return HeldPhase { phase: :no_reading, until }
  run = @run_at(second) else return HeldPhase { phase: :off, until }

  // The meter can't say when in an interval the chiller started or stopped, and such an interval's
  // average would flatter it. So a run's first and last intervals are never steady. Nor is any part
  // of one that has some of the startup, since that's in its average too.
  settled_from = run.start + @power.limit + @startup_seconds
  settled_until = run.end - @power.limit
  if until - @power.limit < settled_from {
    phase: Phase = if @is_metered(run.start - 1) { :starting } else { :near_gap }
    return HeldPhase { phase, until }
  }

  if until > settled_until {
    phase: Phase = if @is_metered(run.end) { :stopping } else { :near_gap }
    return HeldPhase { phase, until }
  }

  HeldPhase { phase: :steady(watts), until }
}

fn Operation.run_at(self, second: Second) -> Span? {
  claim (result is none) == not @is_on(second)
  claim if result is some(run) {
    run.start <= second < run.end and every held in run.start..run.end { @is_on(held) }
  }

  claim if result is some(run) { not @is_on(run.start - 1) and not @is_on(run.end) }

  run = try @runs.get(@runs.partition_point(run => run.end <= second))
  if run.start <= second { run } else { none }
}

fn Operation.is_metered(self, second: Second) -> Bool { @power.at(second).signal is :fresh(_) }

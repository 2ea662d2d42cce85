// When a chiller ran, going by its power meter, and which part of each run was steady.
import ./history { Held, History, Second, Span, Value }

pub type Phase = steady(watts: Value) | off | starting | stopping | near_gap | no_reading

// A phase, and the first second at which it, or the meter's interval, may be different.
pub data HeldPhase { phase: Phase, until: Second }

// Each power reading is the average over one of the meter's intervals, so the history's freshness
// limit is that interval.
pub type Operation {
  pub readonly power: History,
  pub readonly running_watts: Value,
  pub readonly startup_seconds: Size,
  runs: List<Span>,
}
  claim every run in @runs {
    every second in run.start..run.end { is_running(@power, @running_watts, second) }
  }

pub fn Operation.new(
  take power: History,
  running_watts: Value,
  startup_seconds: Size,
) -> Operation {
  runs = find_runs(power, running_watts)
  Operation { power, running_watts, startup_seconds, runs }
}

pub spec fn is_running(power: History, running_watts: Int, second: Int) -> Bool {
  any watts: Int { watts >= running_watts and power.is_fresh(second, watts) }
}

// A gap in the meter ends a run, since the chiller may have stopped and started again during it.
fn find_runs(power: History, running_watts: Value) -> List<Span> {
  claim every run in result {
    every second in run.start..run.end { is_running(power, running_watts, second) }
  }

  var runs = List<Span>()
  for reading in power.readings {
    held = power.at(reading.at)
    :fresh(watts) = held.signal else continue
    if watts < running_watts { continue }

    var start = reading.at
    if runs.last() is some(latest) and latest.end == reading.at {
      start = latest.start
      _ = runs.pop()
    }

    runs.push(Span { start, end: held.until })
  }

  runs
}

// Whether the meter shows the chiller running from its startup time and one interval before
// `second`, until one interval after it.
pub spec fn Operation.is_settled(self, second: Int) -> Bool {
  every near in second - @startup_seconds - @power.limit..=second + @power.limit {
    is_running(@power, @running_watts, near)
  }
}

pub fn Operation.at(self, second: Second) -> HeldPhase {
  claim result.until > second
  claim if result.phase is :steady(watts) {
    every held in second..result.until { @power.is_fresh(held, watts) and @is_settled(held) }
  }

  Held { signal, until } = @power.at(second)
  :fresh(watts) = signal else return HeldPhase { phase: :no_reading, until }
  run = @run_at(second) else return HeldPhase { phase: :off, until }

  // The meter can't say when in an interval the chiller started or stopped, and such an interval's
  // average would flatter it. So a run's first and last intervals are never steady.
  settled_from = run.start + @power.limit + @startup_seconds
  settled_until = run.end - @power.limit
  if second < settled_from {
    phase: Phase = if @is_metered(run.start - 1) { :starting } else { :near_gap }
    return HeldPhase { phase, until: min(until, settled_from) }
  }

  if second >= settled_until {
    return HeldPhase { phase: if @is_metered(run.end) { :stopping } else { :near_gap }, until }
  }

  HeldPhase { phase: :steady(watts), until: min(until, settled_until) }
}

fn Operation.run_at(self, second: Second) -> Span? {
  run = try @runs.get(@runs.partition_point(run => run.end <= second))
  if run.start <= second { run } else { none }
}

fn Operation.is_metered(self, second: Second) -> Bool { @power.at(second).signal is :fresh(_) }

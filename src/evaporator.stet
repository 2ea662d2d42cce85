// The water that a chiller cools, and the stops that it shows. A meter only has averages, so it can
// miss a short stop. It misses a long one too, if the chiller draws enough on standby.
import ./history { History, Second, Signal, Span, are_in_order, covers }

// The flow through a chiller's evaporator, and the temperatures of the water that enters and
// leaves.
pub data Water { flow: History, entering: History, leaving: History }

type State = cooled | stopped | unknown

// A state, and the first second at which it may be different.
data HeldState { state: State, until: Second }

// Whether fresh readings show that no water flows, or that it isn't cooled.
pub spec fn Water.is_seen_stopped(self, second: Int) -> Bool {
  (any flow: Int { flow <= 0 and @flow.is_fresh(second, flow) })
    or any entering: Int, leaving: Int {
      entering <= leaving
        and @entering.is_fresh(second, entering)
        and @leaving.is_fresh(second, leaving)
    }
}

pub spec fn Water.is_seen_cooled(self, second: Int) -> Bool {
  (any flow: Int { flow > 0 and @flow.is_fresh(second, flow) })
    and any entering: Int, leaving: Int {
      entering > leaving
        and @entering.is_fresh(second, entering)
        and @leaving.is_fresh(second, leaving)
    }
}

// Sensors often fall silent during a stop, since nothing changes. So a stop may last until the
// water is seen to be cooled again, however long that takes.
pub spec fn Water.may_be_stopped(self, second: Int) -> Bool {
  any seen: Int { seen <= second and @is_uncooled_since(seen, second + 1) }
}

// Whether the water was seen to be stopped at `seen`, and not to be cooled again before `end`.
spec fn Water.is_uncooled_since(self, seen: Int, end: Int) -> Bool {
  @is_seen_stopped(seen) and every later in seen..end { not @is_seen_cooled(later) }
}

pub proof fn Water.stop_ends_in_cooling(self, seen: Int, second: Int) {
  claim if seen <= second and @is_seen_stopped(seen) and not @may_be_stopped(second) {
    any later in seen..=second { @is_seen_cooled(later) }
  }
}

// Whether `stops` are in order, and have just the seconds before `end` that may be in a stop.
pub spec fn Water.has_stops(self, stops: [Span], end: Int) -> Bool {
  are_in_order(stops) and every second: Int {
    if second < end { @may_be_stopped(second) == covers(stops, second) }
  }
}

// A stop may have begun at any time, so this goes back to the first reading.
pub fn Water.stops_before(self, end: Second) -> List<Span> {
  claim @has_stops(result, end)

  var stops = List<Span>(), start = @first_reading_or(end), is_stopped = false
  while start < end {
    invariant @has_stops(stops, start) and every stop in stops { stop.end <= start }
    invariant is_stopped == @may_be_stopped(start - 1)

    HeldState { state, until } = @state_at(start)
    match state {
      :stopped => is_stopped = true
      :cooled => is_stopped = false
      :unknown => {}
    }

    if is_stopped { stops.push(Span { start, end: until }) }
    start = until
  }

  stops
}

// The time of the first reading, or `end` if that's sooner.
fn Water.first_reading_or(self, end: Second) -> Second {
  claim every second: Int {
    if second < result { not @is_seen_stopped(second) }
  }

  flow = @flow.readings.first()?.at else end
  entering = @entering.readings.first()?.at else end
  leaving = @leaving.readings.first()?.at else end
  min(min(flow, entering), min(leaving, end))
}

fn Water.state_at(self, second: Second) -> HeldState {
  claim result.until > second
  claim every held in second..result.until {
    (result.state is :stopped) == @is_seen_stopped(held)
      and (result.state is :cooled) == @is_seen_cooled(held)
  }

  flow = @flow.at(second)
  entering = @entering.at(second)
  leaving = @leaving.at(second)
  HeldState {
    state: state_of(flow.signal, entering.signal, leaving.signal),
    until: min(flow.until, min(entering.until, leaving.until)),
  }
}

fn state_of(flow: Signal, entering: Signal, leaving: Signal) -> State {
  match (flow, entering, leaving) {
    (:fresh(rate), _, _) if rate <= 0 => :stopped
    (_, :fresh(before), :fresh(after)) if before <= after => :stopped
    (:fresh(_), :fresh(_), :fresh(_)) => :cooled
    else => :unknown
  }
}

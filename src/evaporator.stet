// The water that a chiller cools, and the stops that it shows. A meter only has averages, so it can
// miss a stop that's shorter than two of its intervals.
import ./history { History, Second, Signal, Span }

// The flow through a chiller's evaporator, and the temperatures of the water that enters and
// leaves.
pub data Water { flow: History, entering: History, leaving: History }

type State = cooled | stopped | unknown

// A state, and the first second at which it may be different.
data HeldState { state: State, until: Second }

// Whether fresh readings show that no water flows, or that it isn't cooled.
pub spec fn Water.is_seen_stopped(self, second: Int) -> Bool {
  (any flow: Int { flow <= 0 and @flow.is_fresh(second, flow) })
    or any entering: Int, leaving: Int {
      entering <= leaving
        and @entering.is_fresh(second, entering)
        and @leaving.is_fresh(second, leaving)
    }
}

pub spec fn Water.is_seen_cooled(self, second: Int) -> Bool {
  (any flow: Int { flow > 0 and @flow.is_fresh(second, flow) })
    and any entering: Int, leaving: Int {
      entering > leaving
        and @entering.is_fresh(second, entering)
        and @leaving.is_fresh(second, leaving)
    }
}

// Sensors often fall silent during a stop, since nothing changes. So a stop may last until the
// water is seen to be cooled again, or for `doubt_seconds` after the last sign of it.
pub spec fn Water.may_be_stopped(self, second: Int, doubt_seconds: Int) -> Bool {
  any seen in second - doubt_seconds..=second { @is_uncooled_since(seen, second + 1) }
}

// Whether the water was seen to be stopped at `seen`, and not to be cooled again before `end`.
spec fn Water.is_uncooled_since(self, seen: Int, end: Int) -> Bool {
  @is_seen_stopped(seen) and every later in seen..end { not @is_seen_cooled(later) }
}

// Whether `stops` are in order, and have just the seconds in `from..to` that may be in a stop.
pub spec fn Water.has_stops(self, stops: [Span], from: Int, to: Int, doubt_seconds: Int) -> Bool {
  are_in_order(stops) and every second in from..to {
    @may_be_stopped(second, doubt_seconds) == covers(stops, second)
  }
}

spec fn are_in_order(stops: [Span]) -> Bool {
  every i in 0..stops.size, j in 0..i { stops[j].end <= stops[i].start }
}

spec fn covers(stops: [Span], second: Int) -> Bool {
  any stop in stops { stop.start <= second < stop.end }
}

pub fn Water.stops(self, span: Span, doubt_seconds: Size) -> List<Span> {
  claim @has_stops(result, span.start, span.end, doubt_seconds)

  var stops = List<Span>(), start = span.start - doubt_seconds, doubt_end = start
  while start < span.end {
    invariant are_in_order(stops) and every stop in stops { stop.end <= start }

    // `doubt_end` comes from the last sign of a stop, unless the water has been cooled since.
    invariant doubt_end - doubt_seconds <= start
    invariant if start < doubt_end { @is_uncooled_since(doubt_end - doubt_seconds - 1, start) }
    invariant every seen in span.start - doubt_seconds..start {
      if @is_uncooled_since(seen, start) { seen + doubt_seconds < doubt_end }
    }

    HeldState { state, until } = @state_at(start)
    end = min(until, span.end)
    match state {
      :stopped => doubt_end = end + doubt_seconds
      :cooled => doubt_end = start
      :unknown => {}
    }

    if start < doubt_end { stops.push(Span { start, end: min(end, doubt_end) }) }
    start = end
  }

  stops
}

// Whether any of `stops` has a second of `span`.
pub fn overlap(stops: [Span], span: Span) -> Bool {
  proved require are_in_order(stops)
  claim result == any second in span.start..span.end { covers(stops, second) }

  next = stops.get(stops.partition_point(stop => stop.end <= span.start)) else return false
  prove covers(stops, max(next.start, span.start))
  next.start < span.end
}

fn Water.state_at(self, second: Second) -> HeldState {
  claim result.until > second
  claim every held in second..result.until {
    (result.state is :stopped) == @is_seen_stopped(held)
      and (result.state is :cooled) == @is_seen_cooled(held)
  }

  flow = @flow.at(second)
  entering = @entering.at(second)
  leaving = @leaving.at(second)
  HeldState {
    state: state_of(flow.signal, entering.signal, leaving.signal),
    until: min(flow.until, min(entering.until, leaving.until)),
  }
}

fn state_of(flow: Signal, entering: Signal, leaving: Signal) -> State {
  match (flow, entering, leaving) {
    (:fresh(rate), _, _) if rate <= 0 => :stopped
    (_, :fresh(before), :fresh(after)) if before <= after => :stopped
    (:fresh(_), :fresh(_), :fresh(_)) => :cooled
    else => :unknown
  }
}

// The meter server, which records each chiller's power at fixed intervals.
import error
import json { Json }
import web
import ./history { History, Reading, Span }
import ./units

// The interval isn't known until the server answers, so the first request allows for the longest.
const max_interval_seconds = 3600

type Interval = Int where 1 <= it <= max_interval_seconds

pub data Meters { api: web.Client }

// `values` has one item for each interval from `start` on, with null for one that was missed.
data Page is Json {
  unit: Text,
  interval_seconds: Interval,
  start: Moment,
  values: List<F64?>,
  has_more: Bool,
}

// Reads `period`, and enough on each side to tell whether a chiller was starting or stopping in it.
// A value says nothing about any interval but its own, so that's its freshness limit.
pub fn Meters.history(self, meter: Str, period: Span, startup_seconds: Size) -> History {
  from = period.start - startup_seconds - 2 * max_interval_seconds
  to = period.end + 2 * max_interval_seconds

  var page = @page(meter, from, to)
  var found = History(page.interval_seconds)
  loop {
    page.add_to(edit found)
    end = page.start.seconds() + page.values.size * page.interval_seconds
    if not page.has_more or end >= to { return found }
    if page.values.is_empty() { fail error.other("its pages never move on") }

    page = @page(meter, end, to)
    if page.interval_seconds != found.limit {
      fail error.other("its interval changes at {page.start}")
    }

    if page.start.seconds() < end { fail error.other("its pages overlap at {page.start}") }
  }
}

fn Meters.page(self, meter: Str, from_second: Int, to_second: Int) -> Page {
  from = Moment.from_seconds(from_second)
  to = Moment.from_seconds(to_second)
  @api.get_json<Page>("/intervals?meter={meter}&from={from}&to={to}")
}

fn Page.add_to(self, edit found: History) {
  unit = units.find(@unit, :power) else fail error.other("{@unit} isn't a known unit of power")
  for index, recorded in @values {
    number = recorded else continue
    at = @start.seconds() + index * @interval_seconds
    found.add(Reading { at, value: unit.average_watts(number, @interval_seconds) }) catch _ {
      panic("a page begins after the one before it")
    }
  }
}

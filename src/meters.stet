// The meter server, which records each chiller's power at fixed intervals.
import error
import json { Json }
import web
import ./history { History, Reading, Span }
import ./units

pub const max_interval_seconds = 3600

type IntervalSeconds = Int where 1 <= it <= max_interval_seconds

pub data Meters { api: web.Client }

// `values` has one item for each interval from `start` on, with null for one that was missed.
data Page is Json {
  unit: Text,
  interval_seconds: IntervalSeconds,
  start: Moment,
  values: List<F64?>,
  has_more: Bool,
}

// Reads the intervals in `span`.
// A value says nothing about any interval but its own, so that's its freshness limit.
pub fn Meters.history(self, meter: Str, span: Span) -> History {
  claim if succeeds {
    every Meters.page returned page { page.interval_seconds == result.limit }
  }

  // It asks for this meter, and for each page from the end of the one before.
  claim before Meters.page(_, asked, from, to) {
    asked == meter
      and to == span.end
      and if Meters.page called {
        last Meters.page returned page and from == page.start_of(page.values.size)
      } else {
        from == span.start
      }
  }

  // There's only a history if no page failed, and the last one said so or got far enough.
  claim if succeeds { Meters.page never failed }
  claim if succeeds {
    last Meters.page returned page
      and (not page.has_more or page.start_of(page.values.size) >= span.end)
  }

  // It has every value that was recorded, at the start of its own interval, and nothing else.
  claim if succeeds {
    every Meters.page returned page { page.is_in(result) }
  }

  claim if succeeds {
    every reading in result.readings {
      any Meters.page returned page { page.has(reading) }
    }
  }

  Span { start, end: to } = span

  var from = start, page = @page(meter, from, to)
  var found = History(page.interval_seconds)
  loop {
    invariant any Meters.page returned fetched { identical(fetched, page) }
    invariant every Meters.page returned fetched {
      identical(fetched, page) or fetched.is_in(found)
    }

    invariant every reading in found.readings {
      any Meters.page returned fetched { fetched.has(reading) }
    }

    page.add_to(edit found)
    end = page.start.seconds() + page.values.size * page.interval_seconds
    if not page.has_more or end >= to { return found }
    if page.values.is_empty() and end <= from { fail error.other("its pages never move on") }

    from = end
    page = @page(meter, from, to)
    if page.interval_seconds != found.limit {
      fail error.other("its interval changes at {page.start}")
    }

    if page.start.seconds() < end { fail error.other("its pages overlap at {page.start}") }
  }
}

fn Meters.page(self, meter: Str, from_second: Int, to_second: Int) -> Page {
  from = Moment.from_seconds(from_second)
  to = Moment.from_seconds(to_second)
  @api.get_json<Page>("/intervals?meter={meter}&from={from}&to={to}")
}

spec fn Page.start_of(self, index: Int) -> Int { @start.seconds() + index * @interval_seconds }

// Whether `reading` is the average power of one of this page's intervals, in this page's unit.
spec fn Page.is_read_as(self, index: Int, reading: Reading) -> Bool {
  @values.get(index) is some(some(number))
    and units.find(@unit, :power) is some(unit)
    and reading.at == @start_of(index)
    and reading.value == unit.average_watts(number, @interval_seconds)
}

spec fn Page.has(self, reading: Reading) -> Bool {
  any index in 0..@values.size { @is_read_as(index, reading) }
}

spec fn Page.is_in(self, power: History) -> Bool {
  every index, recorded in @values { recorded is none or power.has_reading_at(@start_of(index)) }
}

fn Page.add_to(self, edit found: History) {
  claim found.limit == old found.limit
  claim if succeeds { @is_in(found) }
  claim if succeeds {
    every second: Int {
      if (old found).has_reading_at(second) { found.has_reading_at(second) }
    }
  }

  claim if succeeds {
    every reading in found.readings { (old found.readings).has(reading) or @has(reading) }
  }

  unit = units.find(@unit, :power) else fail error.other("{@unit} isn't a known unit of power")
  for index, recorded in @values {
    number = recorded else continue
    at = @start.seconds() + index * @interval_seconds
    found.add(Reading { at, value: unit.average_watts(number, @interval_seconds) }) catch _ {
      panic("a page begins after the one before it")
    }
  }
}

// The trend server, which records a flow or a temperature whenever it changes.
import error
import json { Json }
import web
import ./history { History, Limit, Reading, Span }
import ./units { Quantity, Unit }

// A page may be empty, or all in one second, but a server that never moves on mustn't hang us.
const max_stalled_pages = 100

// A server whose pages are windows of time has an empty one for each window of a silence.
const shortest_window = 5m

pub data Trends { api: web.Client }

// `next` is null on the last page. It can't be left out, or a server that pages in some other way
// would seem to have gone silent after its first page.
data Page is Json { unit: Text, samples: List<Sample>, next: Text?? }

// `value` is null for a fault. A good sample can't leave it out, or a server that has another name
// for it would seem to have a faulty sensor.
data Sample is Json { time: Moment, value: F64??, status: Text = "ok" }

// Reads `span` and one freshness limit before it, since those readings may still be fresh in it.
pub fn Trends.history(self, point: Str, quantity: Quantity, limit: Limit, span: Span) -> History {
  claim if succeeds { result.limit == limit }

  // It asks for this point and all of that time, and follows each page's cursor.
  claim before Trends.page(_, asked, from, to, _) {
    asked == point and from.seconds() == span.start - limit and to.seconds() == span.end
  }

  claim before Trends.page(_, _, _, _, cursor) {
    if cursor is none {
      not Trends.page called
    } else {
      last Trends.page returned page and page.next == some(cursor)
    }
  }

  // There's only a history if no page failed, and the last one said so or followed one that got
  // past the span.
  claim if succeeds { Trends.page never failed }
  claim if succeeds {
    (last Trends.page returned page and page.next is some(none)) or is_past_end(1, span)
  }

  // It asks for nothing beyond that.
  claim before Trends.page(_, _, _, _, _) { not is_past_end(1, span) }

  // It has a reading for each second that has a sample, and each of its readings is a sample.
  claim if succeeds {
    every Trends.page returned page {
      every sample in page.samples { result.has_reading_at(sample.time.seconds()) }
    }
  }

  claim if succeeds {
    every reading in result.readings {
      any Trends.page returned page { page.has(reading, quantity) }
    }
  }

  from = Moment.from_seconds(span.start - limit)
  to = Moment.from_seconds(span.end)

  var found = History(limit), latest: Moment? = none, cursor: Text? = none, stalled_pages = 0
  var has_reached_end = false
  loop {
    invariant every Trends.page returned fetched {
      every sample in fetched.samples { found.has_reading_at(sample.time.seconds()) }
    }

    invariant has_reached_end == is_past_end(0, span) and not is_past_end(1, span)

    page = @page(point, from, to, cursor)
    size_before = found.readings.size
    page.add_to(edit found, edit latest, quantity)

    next = page.next else fail error.other("a page doesn't say whether it's the last")
    if next is none or has_reached_end { return found }

    // A stray date can make a page seem to reach the end, but then the next goes back in time.
    has_reached_end = page.samples.last() is some(sample) and sample.time >= to

    stalled_pages = if found.readings.size == size_before { stalled_pages + 1 } else { 0 }
    time_left = to - (latest else from)
    windows = if next == cursor { 0 } else { time_left.seconds() / shortest_window.seconds() }
    if not has_reached_end and stalled_pages >= max_stalled_pages + windows {
      fail error.other("its pages never move on")
    }

    cursor = next
  }
}

fn Trends.page(self, point: Str, from: Moment, to: Moment, cursor: Text?) -> Page {
  next = cursor else return @api.get_json<Page>("/history?point={point}&from={from}&to={to}")
  @api.get_json<Page>("/history?point={point}&from={from}&to={to}&cursor={next}")
}

// Whether the page that's `back` calls before the latest one reaches the end of `span`.
spec fn is_past_end(back: Size, span: Span) -> Bool {
  calls = Trends.page.calls
  back < calls.size
    and calls[calls.size - 1 - back].result is some(page)
    and page.samples.last() is some(sample)
    and sample.time.seconds() >= span.end
}

// Whether `reading` is one of this page's samples, in this page's unit.
spec fn Page.has(self, reading: Reading, quantity: Quantity) -> Bool {
  units.find(@unit, quantity) is some(unit)
    and any sample in @samples { sample.is_read_as(reading, unit) }
}

// `latest` is the exact time of the sample before this page.
fn Page.add_to(self, edit found: History, edit latest: Moment?, quantity: Quantity) {
  claim found.limit == old found.limit
  claim if succeeds {
    every sample in @samples { found.has_reading_at(sample.time.seconds()) }
  }

  claim if succeeds {
    every second: Int {
      if (old found).has_reading_at(second) { found.has_reading_at(second) }
    }
  }

  claim if succeeds {
    every reading in found.readings { (old found.readings).has(reading) or @has(reading, quantity) }
  }

  unit = units.find(@unit, quantity)
    else fail error.other("{@unit} isn't a known unit of {quantity.label}")
  for sample in @samples {
    if latest is some(time) and sample.time < time {
      fail error.other("the sample at {sample.time} is out of order")
    }

    latest = sample.time
    reading = sample.reading(unit)
    found.add(reading) catch _ { panic("a later time isn't in an earlier second") }
  }
}

spec fn Sample.is_ok(self) -> Bool { @status is "ok" | "OK" | "Ok" | "oK" }

// A reading is only a fault if the server says so, or its number is impossible.
spec fn Sample.is_read_as(self, reading: Reading, unit: Unit) -> Bool {
  if reading.at != @time.seconds() { return false }
  if not @is_ok() or @value is some(none) { return reading.value is none }
  @value is some(some(number)) and reading.value == unit.convert(number)
}

// A time is rounded down to its second, so a reading may expire a little early but never late.
fn Sample.reading(self, unit: Unit) -> Reading {
  claim fails == (@is_ok() and @value is none)
  claim if succeeds { @is_read_as(result, unit) }

  at = @time.seconds()
  if not @status.equals_no_case_ascii("ok") { return Reading { at, value: none } }
  recorded = @value else fail error.other("the sample at {@time} has no value")
  number = recorded else return Reading { at, value: none }
  Reading { at, value: unit.convert(number) }
}

// The trend server, which records a flow or a temperature whenever it changes.
import error
import json { Json }
import web
import ./history { History, Limit, Reading, Span }
import ./units { Quantity, Unit }

// A page may be empty, or all in one second, but a server that never moves on mustn't hang us.
const max_stalled_pages = 100

pub data Trends { api: web.Client }

// `next` is null on the last page. It can't be left out, or a server that pages in some other way
// would seem to have gone silent after its first page.
data Page is Json { unit: Text, samples: List<Sample>, next: Text?? }

// `value` is null for a fault. A good sample can't leave it out, or a server that has another name
// for it would seem to have a faulty sensor.
data Sample is Json { time: Moment, value: F64??, status: Text = "ok" }

// Reads all that bears on `period`, which includes earlier readings that are still fresh in it.
pub fn Trends.history(self, point: Str, quantity: Quantity, limit: Limit, period: Span) -> History {
  from = Moment.from_seconds(period.start - limit)
  to = Moment.from_seconds(period.end)

  var found = History(limit), latest: Moment? = none, stalled_pages = 0
  var page = @api.get_json<Page>("/history?point={point}&from={from}&to={to}")
  loop {
    unit = units.find(page.unit, quantity)
      else fail error.other("{page.unit} isn't a known unit of {quantity}")
    size_before = found.readings.size
    for sample in page.samples {
      if latest is some(time) and sample.time < time {
        fail error.other("the sample at {sample.time} is out of order")
      }

      latest = sample.time
      reading = sample.reading(unit)
      found.add(reading) catch _ { panic("a later time isn't in an earlier second") }
    }

    next = page.next else fail error.other("a page doesn't say whether it's the last")
    cursor = next else return found
    if latest is some(time) and time >= to { return found }

    stalled_pages = if found.readings.size == size_before { stalled_pages + 1 } else { 0 }
    if stalled_pages == max_stalled_pages { fail error.other("its pages never move on") }
    page = @api.get_json<Page>("/history?point={point}&from={from}&to={to}&cursor={cursor}")
  }
}

// A time is rounded down to its second, so a reading may expire a little early but never late.
fn Sample.reading(self, unit: Unit) -> Reading {
  at = @time.seconds()
  if @status != "ok" { return Reading { at, value: none } }
  recorded = @value else fail error.other("the sample at {@time} has no value")
  number = recorded else return Reading { at, value: none }
  Reading { at, value: unit.convert(number) }
}

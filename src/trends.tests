// The span begins with the second hour of 1970, and the freshness limit is ten minutes.
fn read_from(edit http: web.FakeHttp, hours: Int = 1) -> List<Reading> {
  server = Trends { api: web.Client { site: web.site("https://trends.example") } }
  with Http = edit http {
    server.history("CH 1/flow&x", :flow, 600, Span {
      start: 3600,
      end: 3600 + hours * 3600,
    }).readings
  }
}

fn read_pages(pages: [Text], hours: Int = 1) -> List<Reading> {
  var http = web.FakeHttp { replies: pages.map(body => web.reply(200, body)) }
  read_from(edit http, hours)
}

fn refusal(pages: [Text]) -> Text {
  _ = read_pages(pages) catch e { return e.operator_message() }
  "not refused"
}

fn page(samples: [Text], next: Str = "null", unit: Str = "L/s") -> Text {
  "\{\"unit\": \"{unit}\", \"samples\": [{samples.join(",")}], \"next\": {next}\}"
}

fn sample(time: Str, rest: Str = `"value": 1`) -> Text {
  "\{\"time\": \"1970-01-01T{time}\", {rest}\}"
}

test "it asks from one freshness limit before the span, and follows the cursor" {
  var http = web.FakeHttp {
    replies: [web.reply(200, page([], `"a+b=&"`)), web.reply(200, page([]))],
  }

  expect read_from(edit http) == []

  first = "https://trends.example/history?point=CH%201%2Fflow%26x"
    + "&from=1970-01-01T00%3A50%3A00.000Z&to=1970-01-01T02%3A00%3A00.000Z"
  expect http.sent.map(call => call.url) == [first, first + "&cursor=a%2Bb%3D%26"]
}

test "each page has its own unit, and may repeat the sample before it" {
  pages = [
    page([sample("01:00:00Z")], `"2"`),
    page([sample("01:00:00Z", `"value": 60`), sample("01:00:05Z", `"value": 120`)], unit: "L/min"),
  ]
  expect read_pages(pages) == [Reading { at: 3600, value: 1000 }, Reading { at: 3605, value: 2000 }]
}

test "a time may have an offset, and is rounded down" {
  expect read_pages([page([sample("03:00:00.9999999+02:00")])])[0].at == 3600
}

test "a null, a bad status and an impossible number are faults" {
  rest = each(`"value": null`, `"value": 1, "status": "overridden"`, `"value": 1e30`)
  expect read_pages([page([sample("01:00:00Z", rest)])]) == [Reading { at: 3600, value: none }]
}

test "a sample with no value at all is refused, unless its status says why" {
  expect refusal([
    page([sample("01:00:00Z", each(`"val": 1`, `"status": "ok"`, `"status": "OK"`))]),
  ]) == "the sample at 1970-01-01T01:00:00.000Z has no value"
  expect read_pages([page([sample("01:00:00Z", `"status": "fault"`)])])
    == [Reading { at: 3600, value: none }]
}

test "samples in one second have to be in order too, so that an older one never wins" {
  (newer, older) = (sample("01:00:00.9Z"), sample("01:00:00.1Z", `"value": 2`))
  expect read_pages([page([older, newer])]) == [Reading { at: 3600, value: 1000 }]

  why = "the sample at 1970-01-01T01:00:00.100Z is out of order"
  expect refusal([page([newer, older])]) == why
  expect refusal([page([newer], `"2"`), page([], `"3"`), page([older])]) == why
}

// The server has no third page, so asking for one would fail.
test "it stops one page after the end of the span, even if the server would go on" {
  at_end = page([sample("02:00:00Z")], `"2"`)
  expect read_pages([at_end, page([sample("02:00:01Z")], `"3"`)]).size == 2
  expect read_pages([at_end, page([], each(`"2"`, `"3"`, "null"))]).size == 1
}

test "a sensor's first sample after a silence may be long after the span" {
  late = page([`{"time": "1971-01-01T00:00:00Z", "value": 1}`], `"2"`)
  expect read_pages([late, page([], `"3"`)]).size == 1
}

test "the page after the end has to be readable, if there is one" {
  at_end = page([sample("02:00:00Z")], `"2"`)
  expect refusal([at_end, page([], unit: "degC")]) == `"degC" isn't a known unit of flow`
  expect refusal([at_end, `{"unit": "L/s", "samples": []}`])
    == "a page doesn't say whether it's the last"
  expect refusal([at_end, "<html>"]) != "not refused"
  expect refusal([at_end]) != "not refused"
  expect refusal([page([sample("02:00:00Z")])]) == "not refused"
}

test "a history that can't be trusted is refused" {
  expect refusal([page([], unit: "degC")]) == `"degC" isn't a known unit of flow`
  expect refusal([page([sample("01:00:01Z")], `"2"`), page([sample("01:00:00Z")])])
    == "the sample at 1970-01-01T01:00:00.000Z is out of order"
  expect refusal([`{"unit": "L/s", "samples": []}`]) == "a page doesn't say whether it's the last"
  expect refusal(List.filled(101, page([sample("01:00:00Z")], `"2"`))) == "its pages never move on"
}

test "a quiet sensor may have many empty pages, as long as there aren't 100 with one cursor" {
  quiet = List.filled(99, page([], `"2"`))
  pages = quiet + [page([sample("01:00:00Z")], `"2"`)] + quiet + [page([sample("01:00:01Z")])]
  expect read_pages(pages).size == 2
  expect refusal(quiet + [page([], `"2"`), page([])]) == "its pages never move on"
}

test "a server that has a page for each day can be read through a winter's silence" {
  winter = List.filled_by(120, day => page([], "\"{day}\""))
  spring = page([`{"time": "1970-05-01T12:00:00Z", "value": 1}`])
  expect read_pages(winter + [spring], hours: 121 * 24).size == 1
}

// The 70 minutes that it asks for have 14 windows, and there are 2 after a sample at 01:50.
test "a server that has new cursors for ever is refused" {
  endless = List.filled_by(200, index => page([], "\"{index}\""))
  late = page([sample("01:50:00Z")], `"late"`)
  expect refusal(endless[..113] + [page([])]) == "not refused"
  expect refusal(endless[..114] + [page([])]) == "its pages never move on"
  expect refusal([late] + endless[..101] + [page([])]) == "not refused"
  expect refusal([late] + endless[..102] + [page([])]) == "its pages never move on"
}

// ## Any samples, in any pages

// Steps of under a second put several samples in one, on either side of a page's end.
type Tenths = Int where 0 <= it <= 15

table FlowUnit | label: Str | per_liter_a_second: F64 {
  liters       | "L/s"      | 1.0
  cubic_meters | "m3/h"     | 3.6
  gallons      | "gpm"      | 15.850323141
}

type Event = flow(Tenths, liters: u8) | null(Tenths) | bad_status(Tenths) | new_page(FlowUnit)
type Events = List<Event> where it.size < 100

test "a history is each second's last sample, however it's paged and whatever its units" (
  events: Events,
) {
  var pages = List<Text>(), samples = List<Text>(), unit = FlowUnit.liters
  var ms = 3_600_000, last_by_second = Map<Int, Int?>()
  for event in events {
    (tenths, fields, value): (Int, Text, Int?) = match event {
      :flow(step, liters) =>
        (step, "\"value\": {F64(liters) * unit.per_liter_a_second}", Int(liters) * 1000)
      :null(step) => (step, `"value": null`, none)
      :bad_status(step) => (step, `"value": 1, "status": "stale"`, none)
      :new_page(next_unit) => {
        pages.push(page(samples, `"more"`, unit.label))
        samples.clear()
        unit = next_unit
        continue
      }
    }

    ms += tenths * 100
    samples.push("\{\"time\": \"{Moment.from_ms(ms)}\", {fields}\}")
    last_by_second[ms / 1000] = value
  }

  pages.push(page(samples, "null", unit.label))
  expect read_pages(pages) == last_by_second.map((at, value) => Reading { at, value })
}

type Minute = Int where 0 <= it < 24 * 60
type Window = Int where 5 <= it <= 30

test "a history is the same if each page is a window of time, however long its silences" (
  minutes: Set<Minute>,
  window: Window,
) {
  seconds = minutes.keys().sorted().map(minute => 3600 + minute * 60)
  var pages = List<Text>()
  for start in 3000..25 * 3600 by window * 60 {
    end = start + window * 60
    samples = seconds
      .filter(at => start <= at < end)
      .map(at => "\{\"time\": \"{Moment.from_seconds(at)}\", \"value\": 1\}")
    pages.push(page(samples, if end < 25 * 3600 { "\"{end}\"" } else { "null" }))
  }

  expect read_pages(pages, hours: 24) == seconds.map(at => Reading { at, value: 1000 })
}

type Count = Int where 2 <= it <= 12
type Position = Int where 0 <= it <= 10

// Each is later than every true sample: within the span, at its very end, and far beyond it.
table StrayDate | time: Str {
  within        | "1970-01-01T01:59:59Z"
  at_end        | "1970-01-01T02:00:00Z"
  beyond        | "2099-01-01T00:00:00Z"
}

test "a stray date is refused, wherever the pages end" (
  count: Count,
  position: Position,
  stray: StrayDate,
  page_ends: Set<Position>,
) {
  // There's always a true sample after the stray one.
  stray_at = position % (count - 1)
  var pages = List<Text>(), samples = List<Text>()
  for index in 0..count {
    time = if index == stray_at { "{stray.time}" } else { "1970-01-01T01:{10 + index}:00Z" }
    samples.push("\{\"time\": \"{time}\", \"value\": 1\}")
    if page_ends.has(index) {
      pages.push(page(samples, "\"{index}\""))
      samples.clear()
    }
  }

  expect refusal(pages + [page(samples)])
    == "the sample at 1970-01-01T01:{11 + stray_at}:00.000Z is out of order"
}

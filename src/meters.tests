// Reads from ten minutes before 1970 until 06:00 on its first day.
fn read_from(edit http: web.FakeHttp) -> History {
  server = Meters { api: web.Client { site: web.site("https://meters.example") } }
  with Http = edit http { server.history("M1", Span { start: -600, end: 21_600 }) }
}

fn answering(pages: [Text]) -> web.FakeHttp {
  web.FakeHttp { replies: pages.map(body => web.reply(200, body)) }
}

fn refusal(pages: [Text]) -> Text {
  var http = answering(pages)
  _ = read_from(edit http) catch e { return e.operator_message() }
  "not refused"
}

fn page(start: Str, values: Str, has_more: Bool, unit: Str = "kW", interval: Int = 900) -> Text {
  """
    \{"unit": "{unit}", "interval_seconds": {interval}, "start": "1970-01-01T{start}:00Z",
    "values": [{values}], "has_more": {has_more}\}
    """
}

test "it asks for the whole span, and for each page from the end of the last" {
  var http = answering([page("01:00", "1, null, 2", true), page("02:00", "1", false, unit: "kWh")])
  power = read_from(edit http)
  expect power.limit == 900
  expect power.readings == [
    Reading { at: 3600, value: 1000 },
    Reading { at: 5400, value: 2000 },
    Reading { at: 7200, value: 4000 },
  ]

  asked = "https://meters.example/intervals?meter=M1"
    + "&from=FROM%3A00.000Z&to=1970-01-01T06%3A00%3A00.000Z"
  expect http.sent.map(call => call.url)
    == [asked.replace("FROM", "1969-12-31T23%3A50"), asked.replace("FROM", "1970-01-01T01%3A45")]
}

test "a value isn't carried into an interval that the meter missed" {
  var http = answering([page("01:00", "1, null, 2", false)])
  power = read_from(edit http)
  expect power.at(4499).signal == :fresh(1000)
  expect power.at(4500).signal == :silent
}

test "it stops at the end of what it asked for, even if the server would go on" {
  expect refusal([page("05:45", "1", true)]) == "not refused"
}

test "a history that can't be trusted is refused" {
  first = page("01:00", "1, 2", true)
  expect refusal([page("01:00", "1", false, unit: "A")]) == `"A" isn't a known unit of power`
  expect refusal([first, first]) == "its pages overlap at 1970-01-01T01:00:00.000Z"
  expect refusal([first, page("01:30", "1", false, interval: 60)])
    == "its interval changes at 1970-01-01T01:30:00.000Z"
  expect refusal([first, page("01:30", "", true)]) == "its pages never move on"
  expect refusal(List.filled(2, page("01:00", "", true))) == "its pages never move on"
  expect refusal([page("01:00", "1", false, interval: each(0, 3601))]).contains("interval_seconds")
}

test "an empty page that begins later than it was asked to has moved on" {
  pages = [page("01:00", "1", true), page("02:00", "", true), page("02:00", "2", false)]
  expect refusal(pages) == "not refused"
}

// ## Any values, in any pages

data Slot { kilowatts: u8?, ends_page: Bool, is_next_page_energy: Bool }
type Slots = List<Slot> where it.size < 60

test "a history is the same however it's paged, and whether it's in power or energy" (
  slots: Slots,
  skips_missed: Bool,
) {
  var pages = List<Text>(), values = List<Text>(), first_minute = 0, is_energy = false
  var expected = List<Reading>()
  for minute, slot in slots {
    if slot.kilowatts is some(kilowatts) {
      values.push("{F64(kilowatts) / if is_energy { 60.0 } else { 1.0 }}")
      expected.push(Reading { at: 3600 + minute * 60, value: Int(kilowatts) * 1000 })
    } else if skips_missed and values.is_empty() {
      first_minute = minute + 1
    } else {
      values.push("null")
    }

    if slot.ends_page {
      pages.push(minutes_page(first_minute, values, is_energy, has_more: true))
      values.clear()
      first_minute = minute + 1
      is_energy = slot.is_next_page_energy
    }
  }

  pages.push(minutes_page(first_minute, values, is_energy, has_more: false))
  var http = answering(pages)
  expect read_from(edit http).readings == expected
}

fn minutes_page(first_minute: Int, values: [Text], is_energy: Bool, has_more: Bool) -> Text {
  unit = if is_energy { "kWh" } else { "kW" }
  page("01:{first_minute.zero_pad(2)}", values.join(","), has_more, unit, interval: 60)
}

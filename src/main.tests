// These tests run the real main against two fake servers, on a simulated network and clock.
import time
import server/scenarios {
  CommandResult, FakeResponse, PeerRequest, Peers, checkpoint, peer_address, run_command, set_peer,
  set_peer_behavior, Behavior, write_file,
}

with scenarios

// Runs `scene` on a simulated machine that has the tool, these settings and plant.json.
pub fn with_main(plant: Str, variables: [Text], scene: fn()) {
  files: [(Str, [u8])] = [("plant.json", plant)]
  scenarios.run(
    main,
    autostart: false,
    settings: variables.map(one => one[..]),
    files: files,
    scene,
  )
}

// ## The fake building
//
// Times are minutes from 2026-07-01 at 00:00 UTC. Both chillers cool their water from 12 to 7 °C.
// - A starts at minute 60 and stops at 600. It moves 10 L/s on 41.9 kW until 300, and then 20 L/s
//   on 104.75 kW.
// - B never stops. It moves 10 L/s on 52.375 kW until 300, and then 20 L/s on 69.833 kW. Its flow
//   sensor says nothing from 100 until 200, and its meter misses the interval at 450.

const midnight = Moment.from_seconds(1_782_864_000)

// From its page number `page` on, counting from 0, `source` has `wrong` in place of `right`.
data Damage { source: Text, page: Int, right: Text, wrong: Text }

shared type Building {
  page_size: Int = 25,
  has_us_units: Bool = false,
  damage: Damage? = none,
  pages_served: Map<Text, Int> = Map(),
}

Building is Peers {
  fn respond(edit self, request: PeerRequest) -> FakeResponse {
    var response = healthy_response(request, @page_size, @has_us_units)
    source = request.query.get("point") else parameter(request, "meter")
    if @damage is some(damage)
        and damage.source == source
        and (@pages_served.get(source) else 0) >= damage.page {
      response.body = response.body.replace(damage.right, damage.wrong)
    }

    @pages_served.increment(source)
    response
  }
}

fn healthy_response(request: PeerRequest, page_size: Int, has_us_units: Bool) -> FakeResponse {
  from = minute_in(request, "from")
  to = minute_in(request, "to")
  match (request.peer[..], request.route) {
    ("trends", ["GET", "history"]) => {
      first = request.query.get("cursor")?.to_int() else from.round_up(10)
      trend_page(parameter(request, "point"), first, to, page_size, has_us_units)
    }
    ("meters", ["GET", "intervals"]) =>
      meter_page(parameter(request, "meter"), from.ceil_div(15) * 15, to, page_size, has_us_units)
    else => FakeResponse { status: 404 }
  }
}

with Peers = Building {}

fn parameter(request: PeerRequest, name: Str) -> Text {
  request.query.get(name) else panic("a parameter is missing")
}

fn minute_in(request: PeerRequest, name: Str) -> Int {
  ((time.parse(parameter(request, name)) else panic("not a time")) - midnight).seconds() / 60
}

// There's a sample every ten minutes.
fn trend_page(point: Str, first: Int, to: Int, size: Int, has_us_units: Bool) -> FakeResponse {
  if point == "unknown" { return FakeResponse { status: 404 } }
  is_flow = point.ends_with("flow")
  end = min(first + size * 10, to)
  var samples = List<Text>()
  for minute in first..end by 10 {
    if point == "B-flow" and 100 <= minute < 200 { continue }
    liters = if minute < 300 { 10.0 } else { 20.0 }
    celsius = if point.ends_with("in") { 12.0 } else { 7.0 }
    value = match (is_flow, has_us_units) {
      (true, false) => liters
      (true, true) => liters * 15.850323
      (false, false) => celsius
      (false, true) => celsius * 1.8 + 32.0
    }

    samples.push("\{\"time\": \"{midnight + 1m * minute}\", \"value\": {value}\}")
  }

  unit = match (is_flow, has_us_units) {
    (true, false) => "L/s"
    (true, true) => "gpm"
    (false, false) => "degC"
    (false, true) => "degF"
  }

  next = if end < to { "\"{end}\"" } else { "null" }
  FakeResponse {
    body: "\{\"unit\": \"{unit}\", \"samples\": [{samples.join(",")}], \"next\": {next}\}",
  }
}

table kilowatts(meter: Str, minute: Int) -> F64? {
  "A" | 60..=299    => 41.9
  "A" | 300..=599   => 104.75
  "A" | _           => 0.4
  _   | 450         => none
  _   | -1000..=299 => 52.375
  _   | _           => 69.833
}

fn meter_page(meter: Str, first: Int, to: Int, size: Int, as_energy: Bool) -> FakeResponse {
  end = min(first + size * 15, to)
  var values = List<Text>()
  for minute in first..end by 15 {
    value = kilowatts(meter, minute).map(power => if as_energy { power / 4.0 } else { power })
    values.push(value.map(number => "{number}") else "null")
  }

  FakeResponse {
    body: """
      \{"unit": "{if as_energy { "kWh" } else { "kW" }}", "interval_seconds": 900,
      "start": "{midnight + 1m * first}", "values": [{values.join(",")}], "has_more": {end < to}\}
      """,
  }
}

// ## Running the tool

const plant_file = `
  {"chillers": [
    {"name": "A", "flow": "A-flow", "entering": "A-in", "leaving": "A-out", "meter": "A"},
    {"name": "B", "flow": "B-flow", "entering": "B-in", "leaving": "B-out", "meter": "B"}
  ]}
  `

const half_day = "plant.json --from 2026-07-01T00:00:00Z --to 2026-07-01T14:00:00+02:00"

fn with_building(more_settings: [Str], scene: fn()) {
  trends_url = "TRENDS_URL={peer_address("trends")}"
  meters_url = "METERS_URL={peer_address("meters")}"
  var variables: List<Str> = [trends_url, meters_url]
  variables.extend(more_settings)
  files: [(Str, [u8])] = [("plant.json", plant_file)]
  scenarios.run(main, autostart: false, settings: variables, files: files, scene)
}

fn refusal(exit_code: Int, message: Str) -> CommandResult {
  CommandResult { exit_code, stderr: "chillers: {message}\n" }
}

// A chiller's rows in the table of time, without their names and hours.
fn rows_of(run: CommandResult, chiller: Str) -> List<Text> {
  rows = run.stdout.lines().map(line => line.words().list())
  rows.filter(words => words.first() == chiller).map(words => words[1..words.size - 1].join(" "))
}

// Worked out by hand. A is steady from minute 105 to 585. B's last flow reading expires at 105, and
// its next comes at 200, which leaves 10 minutes of an interval. The gap in its meter costs it 15
// minutes before and 45 after.
const half_day_report = """
  From 2026-07-01T00:00:00.000Z to 2026-07-01T12:00:00.000Z

  A ranks first at 200-300 kW.
  B ranks first at 400-500 kW.
  A chiller needs 120 minutes of evidence at a load to be ranked there.

  Load (kW)  Chiller  Mean load   COP  kW/ton  Hours  Rank
  200-300    A              210  5.00   0.703   3.25  1
  200-300    B              210  4.00   0.879   3.25  2
  400-500    A              419  4.00   0.879   4.75  2
  400-500    B              419  6.00   0.586   5.75  1

  Chiller  Time                                        Seconds  Hours
  A        used                                          28800   8.00
  A        excluded: chiller off                         10800   3.00
  A        excluded: starting up                          2700   0.75
  A        excluded: shutting down                         900   0.25
  A        whole period                                  43200  12.00
  B        used                                          32400   9.00
  B        excluded: no power reading                      900   0.25
  B        excluded: next to a gap in power readings      3600   1.00
  B        excluded: flow sensor silent                   5700   1.58
  B        excluded: too little of the meter interval      600   0.16
  B        whole period                                  43200  12.00

  """

// ## Tests

test "the report is the same in any units and with any size of page" {
  Peers.page_size = each(1, 7, 1000)
  Peers.has_us_units = each(false, true)
  with_building([], () => {
    expect run_command(half_day) == CommandResult { stdout: half_day_report }
  })
}

// A now counts as off until minute 300, the temperatures are stale for one minute in ten, and the
// last flow reading before B's silence lasts exactly until the next.
test "each setting in the plant file takes effect" {
  choices = `
    {"freshness_minutes": {"flow": 110, "temperature": 9}, "startup_minutes": 5,
    "min_evidence_minutes": 230, "load_unit": "tons", "band_width": 50, "chillers"
    `
  file = plant_file.replace(`{"chillers"`, choices).replace(`"A"}`, `"A", "running_kw": 42}`)
  with_building([], () => {
    write_file("plant.json", file)
    expect run_command(half_day).stdout == """
      From 2026-07-01T00:00:00.000Z to 2026-07-01T12:00:00.000Z

      B ranks first at 100-150 tons.
      A chiller needs 230 minutes of evidence at a load to be ranked there.

      Load (tons)  Chiller  Mean load   COP  kW/ton  Hours  Rank
      50-100       B               60  4.00   0.879   4.50  nothing to compare with
      100-150      A              119  4.00   0.879   3.83  2
      100-150      B              119  6.00   0.586   5.40  1

      Chiller  Time                                          Seconds  Hours
      A        used                                            13800   3.83
      A        excluded: chiller off                           25200   7.00
      A        excluded: starting up                            1800   0.50
      A        excluded: shutting down                           900   0.25
      A        excluded: entering temperature sensor silent     1500   0.41
      A        whole period                                    43200  12.00
      B        used                                            35640   9.90
      B        excluded: no power reading                        900   0.25
      B        excluded: next to a gap in power readings        2700   0.75
      B        excluded: entering temperature sensor silent     3960   1.10
      B        whole period                                    43200  12.00

      """
  })
}

// The rows for a period that has one usable second, and one that's excluded for `reason`.
fn one_usable_and(reason: Str) -> List<Text> {
  [
    "used 0",
    "excluded: {reason} 1",
    "excluded: too little of the meter interval 1",
    "whole period 2",
  ]
}

test "whether a second is usable doesn't depend on where the period begins or ends" {
  with_building([], () => {
    starting = run_command("plant.json --from 2026-07-01T01:44:59Z --to 2026-07-01T01:45:01Z")
    stopping = run_command("plant.json --from 2026-07-01T09:44:59Z --to 2026-07-01T09:45:01Z")
    expect rows_of(starting, "A") == one_usable_and("starting up")
    expect rows_of(stopping, "A") == one_usable_and("shutting down")
  })
}

// A starts at minute 60, so after one interval and eight hours it's steady from 555.
test "a long startup time is judged from before the period too" {
  with_building([], () => {
    write_file(
      "plant.json",
      plant_file.replace(`{"chillers"`, `{"startup_minutes": 480, "chillers"`),
    )
    run = run_command("plant.json --from 2026-07-01T09:14:59Z --to 2026-07-01T09:15:01Z")
    expect rows_of(run, "A") == one_usable_and("starting up")
  })
}

test "a mistake in the command line or the plant file is refused before any call" {
  with_building([], () => {
    since = checkpoint()
    expect run_command("plant.json --from 2026-07-01T00:00:00Z --to 2026-07-01T00:00:00Z")
      == refusal(2, "--from has to be before --to (see --help)")
    expect run_command(half_day.replace("00:00Z", "00:00.5Z")).exit_code == 2
    expect run_command(half_day.replace("plant", "missing")).exit_code == 2
    write_file("plant.json", `{"chillers": []}`)
    expect run_command(half_day) == refusal(2, `"plant.json":1: chillers: can't be empty`)
    expect since.outgoing_calls("GET").is_empty()
  })
}

// Each of `chillers` is a name, and the point at its condenser if it has one.
fn plant_of(chillers: [(Str, Str?)], choices: Str = "") -> Text {
  entries = chillers.map(((name, point)) => {
    condenser = point.map(given => ", \"condenser\": \"{given}\"") else ""
    """
      \{"name": "{name}", "flow": "{name}-flow", "entering": "{name}-in", "leaving": "{name}-out",
      "meter": "{name}"{condenser}\}
      """
  })

  "\{\"chillers\": [{entries.join(",")}]{choices}\}"
}

fn expect_refused(file: Str, message: Str) {
  scenarios.run(main, autostart: false, files: [("plant.json", file)], () => {
    expect run_command(half_day) == refusal(2, message)
  })
}

test "if only some chillers have a condenser point, the first that doesn't is named" {
  expect_refused(
    plant_of([("North", "tower"), ("South", none), ("West", none)]),
    "South has no condenser: give every chiller one, or none",
  )
}

test "a condenser point can't be the chiller's own chilled water" {
  expect_refused(
    plant_of([("North", "tower"), ("South", "South-out")]),
    `"plant.json":3: condenser can't be the same sensor as entering or leaving`,
  )
}

test "a condenser band is at most 100 degrees wide" {
  expect_refused(
    plant_of([("North", "tower"), ("South", "tower")], `, "condenser_band_width": 101`),
    `"plant.json":3: condenser_band_width must be 1 to 100`,
  )
}

test "a condenser's unit is degC or degF" {
  expect_refused(
    plant_of([("North", "tower"), ("South", "tower")], `, "condenser_unit": "K"`),
    `"plant.json":3: condenser_unit must be degC or degF`,
  )
}

// An entry in `leave_out`. Its times are on the first day, such as "01:30" or "01:30:15".
fn stretch(chiller: Str?, from: Str, to: Str, why: Str) -> Text {
  whose = chiller.map(name => "\"chiller\": \"{name}\", ") else ""
  "\{{whose}\"from\": \"{on_the_day(from)}\", \"to\": \"{on_the_day(to)}\", \"why\": \"{why}\"\}"
}

fn on_the_day(clock: Str) -> Text {
  "2026-07-01T{clock}{if clock.size == 5 { ":00" } else { "" }}Z"
}

fn leaving_out(stretches: [Text]) -> Text { ", \"leave_out\": [{stretches.join(",")}]" }

const north_and_south: [(Str, Str?)] = [("North", none), ("South", none)]

test "a stretch for a chiller that the plant doesn't have is refused" {
  stretches = ["North", "West"].map(name => stretch(name, "01:00", "02:00", "meter test"))
  expect_refused(
    plant_of(north_and_south, leaving_out(stretches)),
    "leave_out names West, which isn't one of the chillers",
  )
}

test "a stretch that's malformed is refused, and its field is named" {
  (right, wrong, message) = each(
    ("2026-07-01T02:00:00Z", "2026-06-30T20:00:00-05:00", "from has to be before to"),
    ("T02", "T00", "from has to be before to"),
    ("meter test", " ", "why: can't be blank"),
    ("meter test", `meter\ntest`, "why: can't have control characters"),
    ("01:00:00Z", "01:00:00.5Z", "from: must be a whole second"),
    ("02:00:00Z", "02:00:00.5Z", "to: must be a whole second"),
    ("02:00:00Z", "02:00:00", "to must be a date and time, such as 2026-01-02T03:04:05Z"),
    (`"North"`, "1", "chiller must be a string"),
    (`"from": "2026-07-01T01:00:00Z", `, "", "from is needed"),
    (`"to": "2026-07-01T02:00:00Z", `, "", "to is needed"),
    (`, "why": "meter test"`, "", "why is needed"),
  )
  damaged = stretch("North", "01:00", "02:00", "meter test").replace(right, wrong)
  expect_refused(plant_of(north_and_south, leaving_out([damaged])), "\"plant.json\":3: {message}")
}

test "both servers have to be named" {
  scenarios.run(main, autostart: false, files: [("plant.json", plant_file)], () => {
    expect run_command(half_day) == refusal(2, "TRENDS_URL: isn't set")
  })
}

test "the trend server alone isn't enough" {
  trends_url = "TRENDS_URL={peer_address("trends")}"
  scenarios.run(
    main,
    autostart: false,
    settings: [trends_url],
    files: [("plant.json", plant_file)],
    () => {
      expect run_command(half_day) == refusal(2, "METERS_URL: isn't set")
    },
  )
}

test "a point that the server doesn't have isn't taken for a silent one" {
  with_building([], () => {
    write_file("plant.json", plant_file.replace("B-out", "unknown"))
    expect run_command(half_day)
      == refusal(1, "can't read unknown from the trend server: the peer refused it: 404")
  })
}

// ## Servers that fail

fn is_whole_or_nothing(run: CommandResult) -> Bool {
  if run.exit_code == 0 { run.stdout == half_day_report } else { run.stdout.is_empty() }
}

test "whatever fails, the report is right or there isn't one" {
  Peers.page_size = 40
  with_building([], () => {
    expect is_whole_or_nothing(simulate(() => run_command(half_day)))
  })
}

test "a server that fails now and then is asked again" {
  with_building([], () => {
    set_peer(each("trends", "meters"), :flaky(10))
    run = run_command(half_day)
    expect run.exit_code == 0 and run.stdout == half_day_report
  })
}

test "a server that stays broken is named, and there's no report" {
  with_building([], () => {
    (peer, source) = each(("trends", "A-flow from the trend"), ("meters", "A from the meter"))
    set_peer_behavior(
      peer,
      each(
        Behavior { response: :down },
        Behavior { response: :stall },
        Behavior { response: :status(401) },
        Behavior { response: :status(500) },
        Behavior { body: "<html>" },
      ),
    )
    run = run_command(half_day)
    expect run.exit_code == 1 and run.stdout.is_empty()
    expect run.stderr.contains("chillers: can't read {source} server: ")
  })
}

test "a server that has another name for `value` isn't taken for a faulty sensor" {
  body = `{"unit": "L/s", "samples": [{"time": "2026-07-01T00:00:00Z", "val": 1}], "next": null}`
  with_building([], () => {
    set_peer_behavior("trends", Behavior { body })
    why = "the sample at 2026-07-01T00:00:00.000Z has no value"
    expect run_command(half_day) == refusal(1, "can't read A-flow from the trend server: {why}")
  })
}

// These are the last chiller's, so by then there's a whole account that could have been printed.
fn expect_unreadable(damage: Damage, server: Str) {
  Peers.damage = damage
  with_building([], () => {
    run = run_command(half_day)
    expect run.exit_code == 1 and run.stdout.is_empty()
    expect run.stderr.starts_with("chillers: can't read {damage.source} from the {server} server: ")
  })
}

test "a trend page that's malformed is refused, whether it's the first, the last or one between" {
  (right, wrong) = each(
    (`"unit"`, `"other"`),
    (`"samples"`, `"other"`),
    (`"samples"`, `"samples": null, "other"`),
    (`"next"`, `"other"`),
    (`"time"`, `"other"`),
    (`"time"`, `"time": null, "other"`),
    (`"value"`, `"other"`),
    (`"value"`, `"value": "7", "other"`),
    (`degC`, `L/s`),
    ("]", ""),
  )
  expect_unreadable(Damage { source: "B-out", page: each(0..5), right, wrong }, "trend")
}

test "a meter page that's malformed is refused, whether it's the first, the last or one between" {
  (right, wrong) = each(
    (`"unit"`, `"other"`),
    (`"interval_seconds"`, `"other"`),
    (`"start"`, `"other"`),
    (`"values"`, `"other"`),
    (`"values"`, `"values": null, "other"`),
    (`"values"`, `"values": ["52"], "other"`),
    (`"has_more"`, `"other"`),
    (`"has_more"`, `"has_more": null, "other"`),
    (`kW`, `kVA`),
    ("]", ""),
  )
  expect_unreadable(Damage { source: "B", page: each(0, 1, 2), right, wrong }, "meter")
}

test "each token goes to its own server and nowhere else" {
  with_building(["TRENDS_TOKEN=placeholder-t", "METERS_TOKEN=placeholder-m"], () => {
    since = checkpoint()
    expect run_command(half_day).exit_code == 0
    expect since.outgoing_calls("GET /history")
      .all(call => call.header("authorization") == "Bearer placeholder-t")
    expect since.places_reached("placeholder-t") == [:peer("trends")]
    expect since.places_reached("placeholder-m") == [:peer("meters")]
  })
}

// Runs the tool with `token` and `address` for `server`, which is "TRENDS" or "METERS".
fn with_token(server: Str, token: Str, address: Str, scene: fn()) {
  other = if server == "TRENDS" { "METERS" } else { "TRENDS" }
  scenarios.run(
    main,
    autostart: false,
    settings: [
      "{server}_TOKEN={token}",
      "{server}_URL={address}",
      "{other}_URL={peer_address(other.lower_ascii())}",
    ],
    files: [("plant.json", plant_file)],
    scene,
  )
}

test "a token for a plain http address is refused in the engineer's own terms" {
  server = each("TRENDS", "METERS")
  with_token(server, "placeholder", "http://{server.lower_ascii()}.example", () => {
    since = checkpoint()
    expect run_command(half_day) == refusal(
      2,
      "{server}_TOKEN is set, so {server}_URL has to be an https or a loopback address",
    )
    expect since.outgoing_calls("GET").is_empty()
  })
}

table Host            | text: Str            | is_loopback: Bool {
  name                | "trends.example"     | false
  private             | "10.0.0.1"           | false
  unspecified         | "0.0.0.0"            | false
  below_localhost     | "a.localhost"        | false
  localhost_as_prefix | "localhost.example"  | false
  loopback_as_prefix  | "127.0.0.1.example"  | false
  mapped              | "[::ffff:127.0.0.1]" | false
  localhost           | "localhost"          | true
  capitals            | "LOCALHOST"          | true
  v4                  | "127.0.0.2"          | true
  v6                  | "[::1]"              | true
}

// Nothing answers at these addresses, so one that's accepted ends with exit code 1.
test "however an address is written, a token is refused just if it isn't https or loopback" {
  (scheme, is_encrypted) = each(
    ("http", false),
    ("HTTP", false),
    ("ws", false),
    ("https", true),
    ("HTTPS", true),
    ("wss", true),
  )
  host = each(Host.all)
  with_token("TRENDS", "placeholder", "{scheme}://{host.text}{each("", ":9/https")}", () => {
    run = run_command(half_day)
    if is_encrypted or host.is_loopback {
      expect run.exit_code == 1 and not run.stderr.contains("placeholder")
    } else {
      expect run
        == refusal(2, "TRENDS_TOKEN is set, so TRENDS_URL has to be an https or a loopback address")
    }
  })
}

test "a token that's malformed is named, and never shown" {
  (token, why) = each(
    (
      "Bearer placeholder",
      "it starts with the scheme, which is added automatically. Set it to just the token",
    ),
    (
      " placeholder",
      "it has to be 1 to 16,384 bytes, with no control characters, line breaks or surrounding spaces",
    ),
  )
  with_token("METERS", token, "https://meters.example", () => {
    expect run_command(half_day) == refusal(2, "\"METERS_TOKEN\": {why}")
  })
}

// ## Two steady chillers, and bad readings from the better one
//
// Each cools 20 L/s from 12 to 7 °C, which is 419 kW, and is sampled every minute. A takes 70 kW
// and B takes 80, in intervals of five minutes. The fields are changes to A's readings.

const odd_minute = 60

shared type Pair {
  odd_kilowatts: F64 = 70.0,  // for `odd_minutes` from `odd_minute`
  odd_minutes: Int = 5,
  odd_flow: List<(Int, Int?)> = [],  // L/s or a fault, by seconds from `odd_minute`
  flow_status: Text = "ok",
  sends_running_total: Bool = false,
  has_stray_date: Bool = false,  // on the last sample of the first page of flow
  ignores_to: Bool = false,      // on the whole trend server
}

// A page has four hours.
fn Pair.trend_page(self, point: Str, first: Int, to: Int) -> Text {
  end = if @ignores_to { first + 240 } else { min(first + 240, to) }
  (unit, usual) = match point.cut('-').1 else "" {
    "flow" => ("L/s", 20)
    "in" => ("degC", 12)
    else => ("degC", 7)
  }

  var values = Map<Int, Int?>()
  for minute in first..end { values[minute * 60] = usual }
  if point == "A-flow" and first <= odd_minute < end {
    for (late, value) in @odd_flow { values[odd_minute * 60 + late] = value }
  }

  samples = values.entry_list().sorted_by(entry => entry.key).map(entry => {
    value = entry.value.map(number => "{number}") else "null"
    is_stray = @has_stray_date and point == "A-flow" and first < 0 and entry.key == (end - 1) * 60
    at = if is_stray { "2099-01-01T00:00:00Z" } else { "{midnight + 1s * entry.key}" }
    status = if point == "A-flow" { @flow_status[..] } else { "ok" }
    "\{\"time\": \"{at}\", \"value\": {value}, \"status\": \"{status}\"\}"
  })

  next = if end < to or @ignores_to { "\"{end}\"" } else { "null" }
  "\{\"unit\": \"{unit}\", \"samples\": [{samples.join(",")}], \"next\": {next}\}"
}

fn Pair.meter_page(self, meter: Str, from: Int, to: Int) -> Text {
  first = from.ceil_div(5) * 5
  is_total = meter == "A" and @sends_running_total
  values = List.filled_by((to - first).ceil_div(5), index => {
    if meter == "B" { return "80" }
    if is_total { return "{5000 + 6 * index}" }
    if 0 <= first + index * 5 - odd_minute < @odd_minutes { "{@odd_kilowatts}" } else { "70" }
  })

  """
    \{"unit": "{if is_total { "kWh" } else { "kW" }}", "interval_seconds": 300,
    "start": "{midnight + 1m * first}", "values": [{values.join(",")}], "has_more": false\}
    """
}

Pair is Peers {
  fn respond(edit self, request: PeerRequest) -> FakeResponse {
    from = minute_in(request, "from")
    to = minute_in(request, "to")
    if request.query.get("meter") is some(meter) {
      return FakeResponse { body: @meter_page(meter, from, to) }
    }

    first = request.query.get("cursor")?.to_int() else from
    FakeResponse { body: @trend_page(parameter(request, "point"), first, to) }
  }
}

const six_hours = "plant.json --from 2026-07-01T00:00:00Z --to 2026-07-01T06:00:00Z"

// Checks the table of loads, without its kW/ton and hours, and A's part of the table of time.
fn expect_six_hours(loads: [Text], times: [Text]) {
  with_building([], () => {
    run = run_command(six_hours)
    expect run.exit_code == 0

    sections = run.stdout.split_text("\n\n").list()
    load_rows = sections[2].lines()[1..].map(line => line.words().list())
    expect load_rows.map(words => (words[..4] + words[6..]).join(" ")) == loads

    time_table = CommandResult { stdout: sections[3] }
    expect rows_of(time_table, "A") == times + ["whole period 21600"]
    expect rows_of(time_table, "B") == ["used 21600", "whole period 21600"]
  })
}

const true_loads: List<Text> = ["400-500 A 419 5.99 1", "400-500 B 419 5.24 2"]

test "a stray date at the end of a page isn't taken for a silent sensor"
    with Peers = Pair { has_stray_date: true } {
  with_building([], () => {
    why = "the sample at 2026-07-01T00:25:00.000Z is out of order"
    expect run_command(six_hours) == refusal(1, "can't read A-flow from the trend server: {why}")
  })
}

test "a trend server that ignores `to` and goes on for ever gets its report"
    with Peers = Pair { ignores_to: true } {
  expect_six_hours(true_loads, ["used 21600"])
}

test "a status of ok is good in any mix of capitals and small letters" with Peers = Pair {} {
  Peers.flow_status = each("OK", "oK", "Ok")
  expect_six_hours(true_loads, ["used 21600"])
}

test "any other status is a fault" with Peers = Pair {} {
  Peers.flow_status = each("okay", "OK ", "o", "")
  expect_six_hours(
    ["400-500 B 419 5.24 nothing to compare with"],
    ["used 0", "excluded: flow sensor faulty 21600"],
  )
}

// ## Chillers that run in different weather
//
// Each cools 20 L/s from 12 to 7 °C, which is 419 kW, and is sampled every minute. Its condenser is
// at 19 °C for its `mild_hours`, and then at 27 °C. The fields after the first two change A's.

// The table of loads, with one space between words and no headings.
fn load_rows(sections: [Text]) -> List<Text> {
  sections[2].lines()[1..].map(line => line.words().list().join(" "))
}

// These tests run the real main against two fake servers, on a simulated network and clock.
import time
import server/scenarios {
  CommandResult, FakeResponse, PeerRequest, Peers, checkpoint, peer_address, run_command, set_peer,
  set_peer_behavior, Behavior, write_file,
}

with scenarios

// Runs `scene` on a simulated machine that has the tool, these settings and plant.json.
pub fn with_main(plant: Str, variables: [Text], scene: fn()) {
  files: [(Str, [u8])] = [("plant.json", plant)]
  scenarios.run(
    main,
    autostart: false,
    settings: variables.map(one => one[..]),
    files: files,
    scene,
  )
}

// ## The fake building
//
// Times are minutes from 2026-07-01 at 00:00 UTC. Both chillers cool their water from 12 to 7 °C.
// - A starts at minute 60 and stops at 600. It moves 10 L/s on 41.9 kW until 300, and then 20 L/s
//   on 104.75 kW.
// - B never stops. It moves 10 L/s on 52.375 kW until 300, and then 20 L/s on 69.833 kW. Its flow
//   sensor says nothing from 100 until 200, and its meter misses the interval at 450.

const midnight = Moment.from_seconds(1_782_864_000)

// From its page number `page` on, counting from 0, `source` has `wrong` in place of `right`.
data Damage { source: Text, page: Int, right: Text, wrong: Text }

shared type Building {
  page_size: Int = 25,
  has_us_units: Bool = false,
  damage: Damage? = none,
  pages_served: Map<Text, Int> = Map(),
}

Building is Peers {
  fn respond(edit self, request: PeerRequest) -> FakeResponse {
    var response = healthy_response(request, @page_size, @has_us_units)
    source = request.query.get("point") else parameter(request, "meter")
    if @damage is some(damage)
        and damage.source == source
        and (@pages_served.get(source) else 0) >= damage.page {
      response.body = response.body.replace(damage.right, damage.wrong)
    }

    @pages_served.increment(source)
    response
  }
}

fn healthy_response(request: PeerRequest, page_size: Int, has_us_units: Bool) -> FakeResponse {
  from = minute_in(request, "from")
  to = minute_in(request, "to")
  match (request.peer[..], request.route) {
    ("trends", ["GET", "history"]) => {
      first = request.query.get("cursor")?.to_int() else from.round_up(10)
      trend_page(parameter(request, "point"), first, to, page_size, has_us_units)
    }
    ("meters", ["GET", "intervals"]) =>
      meter_page(parameter(request, "meter"), from.ceil_div(15) * 15, to, page_size, has_us_units)
    else => FakeResponse { status: 404 }
  }
}

with Peers = Building {}

fn parameter(request: PeerRequest, name: Str) -> Text {
  request.query.get(name) else panic("a parameter is missing")
}

fn minute_in(request: PeerRequest, name: Str) -> Int {
  ((time.parse(parameter(request, name)) else panic("not a time")) - midnight).seconds() / 60
}

// There's a sample every ten minutes.
fn trend_page(point: Str, first: Int, to: Int, size: Int, has_us_units: Bool) -> FakeResponse {
  if point == "unknown" { return FakeResponse { status: 404 } }
  is_flow = point.ends_with("flow")
  end = min(first + size * 10, to)
  var samples = List<Text>()
  for minute in first..end by 10 {
    if point == "B-flow" and 100 <= minute < 200 { continue }
    liters = if minute < 300 { 10.0 } else { 20.0 }
    celsius = if point.ends_with("in") { 12.0 } else { 7.0 }
    value = match (is_flow, has_us_units) {
      (true, false) => liters
      (true, true) => liters * 15.850323
      (false, false) => celsius
      (false, true) => celsius * 1.8 + 32.0
    }

    samples.push("\{\"time\": \"{midnight + 1m * minute}\", \"value\": {value}\}")
  }

  unit = match (is_flow, has_us_units) {
    (true, false) => "L/s"
    (true, true) => "gpm"
    (false, false) => "degC"
    (false, true) => "degF"
  }

  next = if end < to { "\"{end}\"" } else { "null" }
  FakeResponse {
    body: "\{\"unit\": \"{unit}\", \"samples\": [{samples.join(",")}], \"next\": {next}\}",
  }
}

table kilowatts(meter: Str, minute: Int) -> F64? {
  "A" | 60..=299    => 41.9
  "A" | 300..=599   => 104.75
  "A" | _           => 0.4
  _   | 450         => none
  _   | -1000..=299 => 52.375
  _   | _           => 69.833
}

fn meter_page(meter: Str, first: Int, to: Int, size: Int, as_energy: Bool) -> FakeResponse {
  end = min(first + size * 15, to)
  var values = List<Text>()
  for minute in first..end by 15 {
    value = kilowatts(meter, minute).map(power => if as_energy { power / 4.0 } else { power })
    values.push(value.map(number => "{number}") else "null")
  }

  FakeResponse {
    body: """
      \{"unit": "{if as_energy { "kWh" } else { "kW" }}", "interval_seconds": 900,
      "start": "{midnight + 1m * first}", "values": [{values.join(",")}], "has_more": {end < to}\}
      """,
  }
}

// ## Running the tool

const plant_file = `
  {"chillers": [
    {"name": "A", "flow": "A-flow", "entering": "A-in", "leaving": "A-out", "meter": "A"},
    {"name": "B", "flow": "B-flow", "entering": "B-in", "leaving": "B-out", "meter": "B"}
  ]}
  `

const half_day = "plant.json --from 2026-07-01T00:00:00Z --to 2026-07-01T14:00:00+02:00"

fn with_building(more_settings: [Str], scene: fn()) {
  trends_url = "TRENDS_URL={peer_address("trends")}"
  meters_url = "METERS_URL={peer_address("meters")}"
  var variables: List<Str> = [trends_url, meters_url]
  variables.extend(more_settings)
  files: [(Str, [u8])] = [("plant.json", plant_file)]
  scenarios.run(main, autostart: false, settings: variables, files: files, scene)
}

fn refusal(exit_code: Int, message: Str) -> CommandResult {
  CommandResult { exit_code, stderr: "chillers: {message}\n" }
}

// A chiller's rows in the table of time, without their names and hours.
fn rows_of(run: CommandResult, chiller: Str) -> List<Text> {
  rows = run.stdout.lines().map(line => line.words().list())
  rows.filter(words => words.first() == chiller).map(words => words[1..words.size - 1].join(" "))
}

// Worked out by hand. A is steady from minute 105 to 585. B's last flow reading expires at 105, and
// its next comes at 200, which leaves 10 minutes of an interval. The gap in its meter costs it 15
// minutes before and 45 after.
const half_day_report = """
  From 2026-07-01T00:00:00.000Z to 2026-07-01T12:00:00.000Z

  A ranks first at 200-300 kW.
  B ranks first at 400-500 kW.
  A chiller needs 120 minutes of evidence at a load to be ranked there.

  Load (kW)  Chiller  Mean load   COP  kW/ton  Hours  Rank
  200-300    A              210  5.00   0.703   3.25  1
  200-300    B              210  4.00   0.879   3.25  2
  400-500    A              419  4.00   0.879   4.75  2
  400-500    B              419  6.00   0.586   5.75  1

  Chiller  Time                                        Seconds  Hours
  A        used                                          28800   8.00
  A        excluded: chiller off                         10800   3.00
  A        excluded: starting up                          2700   0.75
  A        excluded: shutting down                         900   0.25
  A        whole period                                  43200  12.00
  B        used                                          32400   9.00
  B        excluded: no power reading                      900   0.25
  B        excluded: next to a gap in power readings      3600   1.00
  B        excluded: flow sensor silent                   5700   1.58
  B        excluded: too little of the meter interval      600   0.16
  B        whole period                                  43200  12.00

  """

// ## Tests

test "the report is the same in any units and with any size of page" {
  Peers.page_size = each(1, 7, 1000)
  Peers.has_us_units = each(false, true)
  with_building([], () => {
    expect run_command(half_day) == CommandResult { stdout: half_day_report }
  })
}

// A now counts as off until minute 300, the temperatures are stale for one minute in ten, and the
// last flow reading before B's silence lasts exactly until the next.
test "each setting in the plant file takes effect" {
  choices = `
    {"freshness_minutes": {"flow": 110, "temperature": 9}, "startup_minutes": 5,
    "min_evidence_minutes": 230, "load_unit": "tons", "band_width": 50, "chillers"
    `
  file = plant_file.replace(`{"chillers"`, choices).replace(`"A"}`, `"A", "running_kw": 42}`)
  with_building([], () => {
    write_file("plant.json", file)
    expect run_command(half_day).stdout == """
      From 2026-07-01T00:00:00.000Z to 2026-07-01T12:00:00.000Z

      B ranks first at 100-150 tons.
      A chiller needs 230 minutes of evidence at a load to be ranked there.

      Load (tons)  Chiller  Mean load   COP  kW/ton  Hours  Rank
      50-100       B               60  4.00   0.879   4.50  nothing to compare with
      100-150      A              119  4.00   0.879   3.83  2
      100-150      B              119  6.00   0.586   5.40  1

      Chiller  Time                                          Seconds  Hours
      A        used                                            13800   3.83
      A        excluded: chiller off                           25200   7.00
      A        excluded: starting up                            1800   0.50
      A        excluded: shutting down                           900   0.25
      A        excluded: entering temperature sensor silent     1500   0.41
      A        whole period                                    43200  12.00
      B        used                                            35640   9.90
      B        excluded: no power reading                        900   0.25
      B        excluded: next to a gap in power readings        2700   0.75
      B        excluded: entering temperature sensor silent     3960   1.10
      B        whole period                                    43200  12.00

      """
  })
}

// The rows for a period that has one usable second, and one that's excluded for `reason`.
fn one_usable_and(reason: Str) -> List<Text> {
  [
    "used 0",
    "excluded: {reason} 1",
    "excluded: too little of the meter interval 1",
    "whole period 2",
  ]
}

test "whether a second is usable doesn't depend on where the period begins or ends" {
  with_building([], () => {
    starting = run_command("plant.json --from 2026-07-01T01:44:59Z --to 2026-07-01T01:45:01Z")
    stopping = run_command("plant.json --from 2026-07-01T09:44:59Z --to 2026-07-01T09:45:01Z")
    expect rows_of(starting, "A") == one_usable_and("starting up")
    expect rows_of(stopping, "A") == one_usable_and("shutting down")
  })
}

// A starts at minute 60, so after one interval and eight hours it's steady from 555.
test "a long startup time is judged from before the period too" {
  with_building([], () => {
    write_file(
      "plant.json",
      plant_file.replace(`{"chillers"`, `{"startup_minutes": 480, "chillers"`),
    )
    run = run_command("plant.json --from 2026-07-01T09:14:59Z --to 2026-07-01T09:15:01Z")
    expect rows_of(run, "A") == one_usable_and("starting up")
  })
}

test "a mistake in the command line or the plant file is refused before any call" {
  with_building([], () => {
    since = checkpoint()
    expect run_command("plant.json --from 2026-07-01T00:00:00Z --to 2026-07-01T00:00:00Z")
      == refusal(2, "--from has to be before --to (see --help)")
    expect run_command(half_day.replace("00:00Z", "00:00.5Z")).exit_code == 2
    expect run_command(half_day.replace("plant", "missing")).exit_code == 2
    write_file("plant.json", `{"chillers": []}`)
    expect run_command(half_day) == refusal(2, `"plant.json":1: chillers: can't be empty`)
    expect since.outgoing_calls("GET").is_empty()
  })
}

// Each of `chillers` is a name, and the point at its condenser if it has one.
fn plant_of(chillers: [(Str, Str?)], choices: Str = "") -> Text {
  entries = chillers.map(((name, point)) => {
    condenser = point.map(given => ", \"condenser\": \"{given}\"") else ""
    """
      \{"name": "{name}", "flow": "{name}-flow", "entering": "{name}-in", "leaving": "{name}-out",
      "meter": "{name}"{condenser}\}
      """
  })

  "\{\"chillers\": [{entries.join(",")}]{choices}\}"
}

fn expect_refused(file: Str, message: Str) {
  scenarios.run(main, autostart: false, files: [("plant.json", file)], () => {
    expect run_command(half_day) == refusal(2, message)
  })
}

test "if only some chillers have a condenser point, the first that doesn't is named" {
  expect_refused(
    plant_of([("North", "tower"), ("South", none), ("West", none)]),
    "South has no condenser: give every chiller one, or none",
  )
}

test "a condenser point can't be the chiller's own chilled water" {
  expect_refused(
    plant_of([("North", "tower"), ("South", "South-out")]),
    `"plant.json":3: condenser can't be the same sensor as entering or leaving`,
  )
}

test "a condenser band is at most 100 degrees wide" {
  expect_refused(
    plant_of([("North", "tower"), ("South", "tower")], `, "condenser_band_width": 101`),
    `"plant.json":3: condenser_band_width must be 1 to 100`,
  )
}

test "a condenser's unit is degC or degF" {
  expect_refused(
    plant_of([("North", "tower"), ("South", "tower")], `, "condenser_unit": "K"`),
    `"plant.json":3: condenser_unit must be degC or degF`,
  )
}

// An entry in `leave_out`. Its times are on the first day, such as "01:30" or "01:30:15".
fn stretch(chiller: Str?, from: Str, to: Str, why: Str) -> Text {
  whose = chiller.map(name => "\"chiller\": \"{name}\", ") else ""
  "\{{whose}\"from\": \"{on_the_day(from)}\", \"to\": \"{on_the_day(to)}\", \"why\": \"{why}\"\}"
}

fn on_the_day(clock: Str) -> Text {
  "2026-07-01T{clock}{if clock.size == 5 { ":00" } else { "" }}Z"
}

fn leaving_out(stretches: [Text]) -> Text { ", \"leave_out\": [{stretches.join(",")}]" }

const north_and_south: [(Str, Str?)] = [("North", none), ("South", none)]

test "a stretch for a chiller that the plant doesn't have is refused" {
  stretches = ["North", "West"].map(name => stretch(name, "01:00", "02:00", "meter test"))
  expect_refused(
    plant_of(north_and_south, leaving_out(stretches)),
    "leave_out names West, which isn't one of the chillers",
  )
}

test "a stretch that's malformed is refused, and its field is named" {
  (right, wrong, message) = each(
    ("2026-07-01T02:00:00Z", "2026-06-30T20:00:00-05:00", "from has to be before to"),
    ("T02", "T00", "from has to be before to"),
    ("meter test", " ", "why: can't be blank"),
    ("meter test", `meter\ntest`, "why: can't have control characters"),
    ("01:00:00Z", "01:00:00.5Z", "from: must be a whole second"),
    ("02:00:00Z", "02:00:00.5Z", "to: must be a whole second"),
    ("02:00:00Z", "02:00:00", "to must be a date and time, such as 2026-01-02T03:04:05Z"),
    (`"North"`, "1", "chiller must be a string"),
    (`"from": "2026-07-01T01:00:00Z", `, "", "from is needed"),
    (`"to": "2026-07-01T02:00:00Z", `, "", "to is needed"),
    (`, "why": "meter test"`, "", "why is needed"),
  )
  damaged = stretch("North", "01:00", "02:00", "meter test").replace(right, wrong)
  expect_refused(plant_of(north_and_south, leaving_out([damaged])), "\"plant.json\":3: {message}")
}

test "both servers have to be named" {
  scenarios.run(main, autostart: false, files: [("plant.json", plant_file)], () => {
    expect run_command(half_day) == refusal(2, "TRENDS_URL: isn't set")
  })
}

test "the trend server alone isn't enough" {
  trends_url = "TRENDS_URL={peer_address("trends")}"
  scenarios.run(
    main,
    autostart: false,
    settings: [trends_url],
    files: [("plant.json", plant_file)],
    () => {
      expect run_command(half_day) == refusal(2, "METERS_URL: isn't set")
    },
  )
}

test "a point that the server doesn't have isn't taken for a silent one" {
  with_building([], () => {
    write_file("plant.json", plant_file.replace("B-out", "unknown"))
    expect run_command(half_day)
      == refusal(1, "can't read unknown from the trend server: the peer refused it: 404")
  })
}

// ## Servers that fail

fn is_whole_or_nothing(run: CommandResult) -> Bool {
  if run.exit_code == 0 { run.stdout == half_day_report } else { run.stdout.is_empty() }
}

test "whatever fails, the report is right or there isn't one" {
  Peers.page_size = 40
  with_building([], () => {
    expect is_whole_or_nothing(simulate(() => run_command(half_day)))
  })
}

test "a server that fails now and then is asked again" {
  with_building([], () => {
    set_peer(each("trends", "meters"), :flaky(10))
    run = run_command(half_day)
    expect run.exit_code == 0 and run.stdout == half_day_report
  })
}

test "a server that stays broken is named, and there's no report" {
  with_building([], () => {
    (peer, source) = each(("trends", "A-flow from the trend"), ("meters", "A from the meter"))
    set_peer_behavior(
      peer,
      each(
        Behavior { response: :down },
        Behavior { response: :stall },
        Behavior { response: :status(401) },
        Behavior { response: :status(500) },
        Behavior { body: "<html>" },
      ),
    )
    run = run_command(half_day)
    expect run.exit_code == 1 and run.stdout.is_empty()
    expect run.stderr.contains("chillers: can't read {source} server: ")
  })
}

test "a server that has another name for `value` isn't taken for a faulty sensor" {
  body = `{"unit": "L/s", "samples": [{"time": "2026-07-01T00:00:00Z", "val": 1}], "next": null}`
  with_building([], () => {
    set_peer_behavior("trends", Behavior { body })
    why = "the sample at 2026-07-01T00:00:00.000Z has no value"
    expect run_command(half_day) == refusal(1, "can't read A-flow from the trend server: {why}")
  })
}

// These are the last chiller's, so by then there's a whole account that could have been printed.
fn expect_unreadable(damage: Damage, server: Str) {
  Peers.damage = damage
  with_building([], () => {
    run = run_command(half_day)
    expect run.exit_code == 1 and run.stdout.is_empty()
    expect run.stderr.starts_with("chillers: can't read {damage.source} from the {server} server: ")
  })
}

test "a trend page that's malformed is refused, whether it's the first, the last or one between" {
  (right, wrong) = each(
    (`"unit"`, `"other"`),
    (`"samples"`, `"other"`),
    (`"samples"`, `"samples": null, "other"`),
    (`"next"`, `"other"`),
    (`"time"`, `"other"`),
    (`"time"`, `"time": null, "other"`),
    (`"value"`, `"other"`),
    (`"value"`, `"value": "7", "other"`),
    (`degC`, `L/s`),
    ("]", ""),
  )
  expect_unreadable(Damage { source: "B-out", page: each(0..5), right, wrong }, "trend")
}

test "a meter page that's malformed is refused, whether it's the first, the last or one between" {
  (right, wrong) = each(
    (`"unit"`, `"other"`),
    (`"interval_seconds"`, `"other"`),
    (`"start"`, `"other"`),
    (`"values"`, `"other"`),
    (`"values"`, `"values": null, "other"`),
    (`"values"`, `"values": ["52"], "other"`),
    (`"has_more"`, `"other"`),
    (`"has_more"`, `"has_more": null, "other"`),
    (`kW`, `kVA`),
    ("]", ""),
  )
  expect_unreadable(Damage { source: "B", page: each(0, 1, 2), right, wrong }, "meter")
}

test "each token goes to its own server and nowhere else" {
  with_building(["TRENDS_TOKEN=placeholder-t", "METERS_TOKEN=placeholder-m"], () => {
    since = checkpoint()
    expect run_command(half_day).exit_code == 0
    expect since.outgoing_calls("GET /history")
      .all(call => call.header("authorization") == "Bearer placeholder-t")
    expect since.places_reached("placeholder-t") == [:peer("trends")]
    expect since.places_reached("placeholder-m") == [:peer("meters")]
  })
}

// Runs the tool with `token` and `address` for `server`, which is "TRENDS" or "METERS".
fn with_token(server: Str, token: Str, address: Str, scene: fn()) {
  other = if server == "TRENDS" { "METERS" } else { "TRENDS" }
  scenarios.run(
    main,
    autostart: false,
    settings: [
      "{server}_TOKEN={token}",
      "{server}_URL={address}",
      "{other}_URL={peer_address(other.lower_ascii())}",
    ],
    files: [("plant.json", plant_file)],
    scene,
  )
}

test "a token for a plain http address is refused in the engineer's own terms" {
  server = each("TRENDS", "METERS")
  with_token(server, "placeholder", "http://{server.lower_ascii()}.example", () => {
    since = checkpoint()
    expect run_command(half_day) == refusal(
      2,
      "{server}_TOKEN is set, so {server}_URL has to be an https or a loopback address",
    )
    expect since.outgoing_calls("GET").is_empty()
  })
}

table Host            | text: Str            | is_loopback: Bool {
  name                | "trends.example"     | false
  private             | "10.0.0.1"           | false
  unspecified         | "0.0.0.0"            | false
  below_localhost     | "a.localhost"        | false
  localhost_as_prefix | "localhost.example"  | false
  loopback_as_prefix  | "127.0.0.1.example"  | false
  mapped              | "[::ffff:127.0.0.1]" | false
  localhost           | "localhost"          | true
  capitals            | "LOCALHOST"          | true
  v4                  | "127.0.0.2"          | true
  v6                  | "[::1]"              | true
}

// Nothing answers at these addresses, so one that's accepted ends with exit code 1.
test "however an address is written, a token is refused just if it isn't https or loopback" {
  (scheme, is_encrypted) = each(
    ("http", false),
    ("HTTP", false),
    ("ws", false),
    ("https", true),
    ("HTTPS", true),
    ("wss", true),
  )
  host = each(Host.all)
  with_token("TRENDS", "placeholder", "{scheme}://{host.text}{each("", ":9/https")}", () => {
    run = run_command(half_day)
    if is_encrypted or host.is_loopback {
      expect run.exit_code == 1 and not run.stderr.contains("placeholder")
    } else {
      expect run
        == refusal(2, "TRENDS_TOKEN is set, so TRENDS_URL has to be an https or a loopback address")
    }
  })
}

test "a token that's malformed is named, and never shown" {
  (token, why) = each(
    (
      "Bearer placeholder",
      "it starts with the scheme, which is added automatically. Set it to just the token",
    ),
    (
      " placeholder",
      "it has to be 1 to 16,384 bytes, with no control characters, line breaks or surrounding spaces",
    ),
  )
  with_token("METERS", token, "https://meters.example", () => {
    expect run_command(half_day) == refusal(2, "\"METERS_TOKEN\": {why}")
  })
}

// ## Two steady chillers, and bad readings from the better one
//
// Each cools 20 L/s from 12 to 7 °C, which is 419 kW, and is sampled every minute. A takes 70 kW
// and B takes 80, in intervals of five minutes. The fields are changes to A's readings.

const odd_minute = 60

shared type Pair {
  odd_kilowatts: F64 = 70.0,  // for `odd_minutes` from `odd_minute`
  odd_minutes: Int = 5,
  odd_flow: List<(Int, Int?)> = [],  // L/s or a fault, by seconds from `odd_minute`
  flow_status: Text = "ok",
  sends_running_total: Bool = false,
  has_stray_date: Bool = false,  // on the last sample of the first page of flow
  ignores_to: Bool = false,      // on the whole trend server
}

// A page has four hours.
fn Pair.trend_page(self, point: Str, first: Int, to: Int) -> Text {
  end = if @ignores_to { first + 240 } else { min(first + 240, to) }
  (unit, usual) = match point.cut('-').1 else "" {
    "flow" => ("L/s", 20)
    "in" => ("degC", 12)
    else => ("degC", 7)
  }

  var values = Map<Int, Int?>()
  for minute in first..end { values[minute * 60] = usual }
  if point == "A-flow" and first <= odd_minute < end {
    for (late, value) in @odd_flow { values[odd_minute * 60 + late] = value }
  }

  samples = values.entry_list().sorted_by(entry => entry.key).map(entry => {
    value = entry.value.map(number => "{number}") else "null"
    is_stray = @has_stray_date and point == "A-flow" and first < 0 and entry.key == (end - 1) * 60
    at = if is_stray { "2099-01-01T00:00:00Z" } else { "{midnight + 1s * entry.key}" }
    status = if point == "A-flow" { @flow_status[..] } else { "ok" }
    "\{\"time\": \"{at}\", \"value\": {value}, \"status\": \"{status}\"\}"
  })

  next = if end < to or @ignores_to { "\"{end}\"" } else { "null" }
  "\{\"unit\": \"{unit}\", \"samples\": [{samples.join(",")}], \"next\": {next}\}"
}

fn Pair.meter_page(self, meter: Str, from: Int, to: Int) -> Text {
  first = from.ceil_div(5) * 5
  is_total = meter == "A" and @sends_running_total
  values = List.filled_by((to - first).ceil_div(5), index => {
    if meter == "B" { return "80" }
    if is_total { return "{5000 + 6 * index}" }
    if 0 <= first + index * 5 - odd_minute < @odd_minutes { "{@odd_kilowatts}" } else { "70" }
  })

  """
    \{"unit": "{if is_total { "kWh" } else { "kW" }}", "interval_seconds": 300,
    "start": "{midnight + 1m * first}", "values": [{values.join(",")}], "has_more": false\}
    """
}

Pair is Peers {
  fn respond(edit self, request: PeerRequest) -> FakeResponse {
    from = minute_in(request, "from")
    to = minute_in(request, "to")
    if request.query.get("meter") is some(meter) {
      return FakeResponse { body: @meter_page(meter, from, to) }
    }

    first = request.query.get("cursor")?.to_int() else from
    FakeResponse { body: @trend_page(parameter(request, "point"), first, to) }
  }
}

const six_hours = "plant.json --from 2026-07-01T00:00:00Z --to 2026-07-01T06:00:00Z"

// Checks the table of loads, without its kW/ton and hours, and A's part of the table of time.
fn expect_six_hours(loads: [Text], times: [Text]) {
  with_building([], () => {
    run = run_command(six_hours)
    expect run.exit_code == 0

    sections = run.stdout.split_text("\n\n").list()
    load_rows = sections[2].lines()[1..].map(line => line.words().list())
    expect load_rows.map(words => (words[..4] + words[6..]).join(" ")) == loads

    time_table = CommandResult { stdout: sections[3] }
    expect rows_of(time_table, "A") == times + ["whole period 21600"]
    expect rows_of(time_table, "B") == ["used 21600", "whole period 21600"]
  })
}

const true_loads: List<Text> = ["400-500 A 419 5.99 1", "400-500 B 419 5.24 2"]

test "a stray date at the end of a page isn't taken for a silent sensor"
    with Peers = Pair { has_stray_date: true } {
  with_building([], () => {
    why = "the sample at 2026-07-01T00:25:00.000Z is out of order"
    expect run_command(six_hours) == refusal(1, "can't read A-flow from the trend server: {why}")
  })
}

test "a trend server that ignores `to` and goes on for ever gets its report"
    with Peers = Pair { ignores_to: true } {
  expect_six_hours(true_loads, ["used 21600"])
}

test "a status of ok is good in any mix of capitals and small letters" with Peers = Pair {} {
  Peers.flow_status = each("OK", "oK", "Ok")
  expect_six_hours(true_loads, ["used 21600"])
}

test "any other status is a fault" with Peers = Pair {} {
  Peers.flow_status = each("okay", "OK ", "o", "")
  expect_six_hours(
    ["400-500 B 419 5.24 nothing to compare with"],
    ["used 0", "excluded: flow sensor faulty 21600"],
  )
}

// ## Chillers that run in different weather
//
// Each cools 20 L/s from 12 to 7 °C, which is 419 kW, and is sampled every minute. Its condenser is
// at 19 °C for its `mild_hours`, and then at 27 °C. The fields after the first two change A's.

table Rival | meter: Str | mild_hours: Int | mild_kilowatts: F64 | warm_kilowatts: F64 {
  a         | "A"        | 4               | 60.0                | 88.0
  b         | "B"        | 2               | 55.0                | 80.0
  c         | "C"        | 3               | 45.0                | 100.0
  d         | "D"        | 1               | 55.0                | 80.0
}

fn rival(name: Str) -> Rival {
  Rival.all.first_where(one => one.meter == name) else panic("unknown")
}

shared type Seasons {
  page_minutes: Int = 240,
  condenser_unit: Text = "degC",
  steady_celsius: F64? = none,
  odd_celsius: List<(Int, F64?)> = [],  // a reading or a fault, by seconds from `odd_minute`
  last_minute: Int? = none,
}

fn Seasons.condenser_readings(self, name: Str, first: Int, end: Int) -> Map<Int, F64?> {
  var readings = Map<Int, F64?>()
  for minute in first..end {
    if name == "A" and @last_minute is some(last) and minute > last { break }
    usual = if minute < rival(name).mild_hours * 60 { 19.0 } else { 27.0 }
    readings[minute * 60] = if name == "A" { @steady_celsius else usual } else { usual }
  }

  if name == "A" and first <= odd_minute < end {
    for (late, celsius) in @odd_celsius { readings[odd_minute * 60 + late] = celsius }
  }

  readings
}

table on_scale(unit: Str, celsius: F64) -> F64 {
  "degF" | _ => celsius * 1.8 + 32.0
  "K"    | _ => celsius + 273.15
  _      | _ => celsius
}

fn Seasons.trend_page(self, point: Str, first: Int, to: Int) -> FakeResponse {
  (name, some(sensor)) = point.cut('-') else return FakeResponse { status: 404 }
  if sensor != "condenser" {
    return FakeResponse { body: Pair {}.trend_page(point, first, to) }
  }

  end = min(first + @page_minutes, to)
  readings = @condenser_readings(name, first, end).entry_list().sorted_by(entry => entry.key)
  samples = readings.map(entry => {
    value = entry.value.map(celsius => on_scale(@condenser_unit, celsius).to_fixed(6)) else "null"
    "\{\"time\": \"{midnight + 1s * entry.key}\", \"value\": {value}\}"
  })

  next = if end < to { "\"{end}\"" } else { "null" }
  FakeResponse {
    body: "\{\"unit\": \"{@condenser_unit}\", \"samples\": [{samples.join(",")}], \"next\": {next}\}",
  }
}

fn Rival.meter_page(self, from: Int, to: Int) -> Text {
  first = from.ceil_div(5) * 5
  values = List.filled_by((to - first).ceil_div(5), index => {
    "{if first + index * 5 < @mild_hours * 60 { @mild_kilowatts } else { @warm_kilowatts }}"
  })

  """
    \{"unit": "kW", "interval_seconds": 300, "start": "{midnight + 1m * first}",
    "values": [{values.join(",")}], "has_more": false\}
    """
}

Seasons is Peers {
  fn respond(edit self, request: PeerRequest) -> FakeResponse {
    from = minute_in(request, "from")
    to = minute_in(request, "to")

    // A damaged date mustn't have it make up years of readings.
    if to - from > 2 * 24 * 60 { return FakeResponse { status: 400 } }

    if request.query.get("meter") is some(meter) {
      return FakeResponse { body: rival(meter).meter_page(from, to) }
    }

    @trend_page(parameter(request, "point"), request.query.get("cursor")?.to_int() else from, to)
  }
}

const a_and_b: [(Str, Str?)] = [("A", "A-condenser"), ("B", "B-condenser")]

// The report's sections: the period, the summary, any table of loads, and the table of time.
fn sections_for(file: Str) -> List<Text> {
  var sections = List<Text>()
  with_building([], () => {
    write_file("plant.json", file)
    run = run_command(six_hours)
    expect run.exit_code == 0 and run.stderr.is_empty()
    for section in run.stdout.split_text("\n\n") { sections.push(section) }
  })

  sections
}

fn expect_times(sections: [Text], of_a: [Text]) {
  time_table = CommandResult { stdout: sections[3] }
  expect rows_of(time_table, "A") == of_a + ["whole period 21600"]
  expect rows_of(time_table, "B") == ["used 21600", "whole period 21600"]
}

test "a condenser's last reading only holds for the temperatures' freshness limit"
    with Peers = Seasons { last_minute: 180 } {
  sections = sections_for(plant_of(a_and_b))
  expect_times(sections, ["used 11700", "excluded: condenser temperature sensor silent 9900"])
  expect sections[1].lines()[0]
    == "B uses 8.3% less electricity than A, on 2.00 hours in like conditions."
}

test "that limit is the plant file's" with Peers = Seasons { last_minute: 180 } {
  expect_times(
    sections_for(plant_of(a_and_b, `, "freshness_minutes": {"flow": 60, "temperature": 5}`)),
    ["used 11100", "excluded: condenser temperature sensor silent 10500"],
  )
}

test "a condenser may be faulty for a quarter of an interval"
    with Peers = Seasons { odd_celsius: [(0, none), (60, none), (75, 19.0)] } {
  expect_times(sections_for(plant_of(a_and_b)), [
    "used 21525",
    "excluded: condenser temperature sensor faulty 75",
  ])
}

test "a condenser that's faulty for longer leaves too little of the interval"
    with Peers = Seasons { odd_celsius: [(0, none), (60, none), (76, 19.0)] } {
  expect_times(sections_for(plant_of(a_and_b)), [
    "used 21300",
    "excluded: condenser temperature sensor faulty 76",
    "excluded: too little of the meter interval 224",
  ])
}

test "a condenser below -50 °C is faulty" with Peers = Seasons { steady_celsius: -50.01 } {
  sections = sections_for(plant_of(a_and_b))
  expect not sections[2].contains(" A ")
  expect_times(sections, ["used 0", "excluded: condenser temperature sensor faulty 21600"])
}

test "a condenser point that can't be read is named, and there's no report"
    with Peers = Seasons { condenser_unit: "gpm" } {
  (point, why) = each(
    ("tower", "the peer refused it: 404"),
    ("A-condenser", `"gpm" isn't a known unit of temperature`),
  )
  with_building([], () => {
    write_file("plant.json", plant_of([("A", point), ("B", point)]))
    expect run_command(six_hours) == refusal(1, "can't read {point} from the trend server: {why}")
  })
}

// The table of loads, with one space between words and no headings.
fn load_rows(sections: [Text]) -> List<Text> {
  sections[2].lines()[1..].map(line => line.words().list().join(" "))
}

fn load_rows_of_a(file: Str) -> List<Text> {
  load_rows(sections_for(file)).filter(row => row.contains(" A "))
}

const like_for_like = """
  From 2026-07-01T00:00:00.000Z to 2026-07-01T06:00:00.000Z

  B uses 8.8% less electricity than A, on 4.00 hours in like conditions.
  B ranks first at 400-500 kW with the condenser at 18 to 20 degC.
  B ranks first at 400-500 kW with the condenser at 26 to 28 degC.
  A chiller needs 120 minutes of evidence at a load and condenser temperature to be ranked there.

  Load (kW)  Condenser (degC)  Chiller  Mean load  Mean condenser   COP  kW/ton  Hours  Rank
  400-500    18 to 20          A              419            19.0  6.98   0.504   4.00  2
  400-500    18 to 20          B              419            19.0  7.62   0.462   2.00  1
  400-500    26 to 28          A              419            27.0  4.76   0.739   2.00  2
  400-500    26 to 28          B              419            27.0  5.24   0.671   4.00  1

  Chiller  Time          Seconds  Hours
  A        used            21600   6.00
  A        whole period    21600   6.00
  B        used            21600   6.00
  B        whole period    21600   6.00

  """

test "like is compared with like, in any unit and with any size of page" with Peers = Seasons {} {
  Peers.condenser_unit = each("degC", "degF", "K")
  Peers.page_minutes = each(7, 1000)
  expect sections_for(plant_of(a_and_b)).join("\n\n") == like_for_like
}

test "whatever fails, the comparison is right or there isn't one"
    with Peers = Seasons { page_minutes: 1000 } {
  with_building([], () => {
    write_file("plant.json", plant_of(a_and_b))
    run = simulate(() => run_command(six_hours))
    expect run.stdout == if run.exit_code == 0 { like_for_like } else { "" }
  })
}

test "with no condenser points, the chiller that ran in mild weather ranks first"
    with Peers = Seasons {} {
  choices = each("", `, "condenser_unit": "degF", "condenser_band_width": 5`)
  sections = sections_for(plant_of([("A", none), ("B", none)], choices))
  expect sections[1..3].join("\n\n") == """
    A ranks first at 400-500 kW.
    A chiller needs 120 minutes of evidence at a load to be ranked there.

    Load (kW)  Chiller  Mean load   COP  kW/ton  Hours  Rank
    400-500    A              419  6.04   0.582   6.00  1
    400-500    B              419  5.85   0.602   6.00  2
    """
}

test "chillers that share a condenser point are in the same conditions" with Peers = Seasons {} {
  sections = sections_for(plant_of([("A", "B-condenser"), ("B", "B-condenser")]))
  expect load_rows(sections) == [
    "400-500 18 to 20 A 419 19.0 6.98 0.504 2.00 2",
    "400-500 18 to 20 B 419 19.0 7.62 0.462 2.00 1",
    "400-500 26 to 28 A 419 27.0 5.66 0.621 4.00 1",
    "400-500 26 to 28 B 419 27.0 5.24 0.671 4.00 2",
  ]
}

test "the minimum of evidence is for each condition" with Peers = Seasons {} {
  sections = sections_for(plant_of(a_and_b, `, "min_evidence_minutes": 121`))
  expect sections[1] == """
    A and B have too little evidence in like conditions.
    A chiller needs 121 minutes of evidence at a load and condenser temperature to be ranked there.
    """
  expect load_rows(sections) == [
    "400-500 18 to 20 A 419 19.0 6.98 0.504 4.00 nothing to compare with",
    "400-500 18 to 20 B 419 19.0 7.62 0.462 2.00 too little evidence",
    "400-500 26 to 28 A 419 27.0 4.76 0.739 2.00 too little evidence",
    "400-500 26 to 28 B 419 27.0 5.24 0.671 4.00 nothing to compare with",
  ]
}

test "four chillers are ranked in each condition, and compared in pairs" with Peers = Seasons {} {
  sections = sections_for(plant_of(a_and_b + [("C", "C-condenser"), ("D", "D-condenser")]))
  expect load_rows(sections) == [
    "400-500 18 to 20 A 419 19.0 6.98 0.504 4.00 3",
    "400-500 18 to 20 B 419 19.0 7.62 0.462 2.00 2",
    "400-500 18 to 20 C 419 19.0 9.31 0.378 3.00 1",
    "400-500 18 to 20 D 419 19.0 7.62 0.462 1.00 too little evidence",
    "400-500 26 to 28 A 419 27.0 4.76 0.739 2.00 3",
    "400-500 26 to 28 B 419 27.0 5.24 0.671 4.00 1",
    "400-500 26 to 28 C 419 27.0 4.19 0.839 3.00 4",
    "400-500 26 to 28 D 419 27.0 5.24 0.671 5.00 1",
  ]
  expect sections[1] == """
    B uses 8.8% less electricity than A, on 4.00 hours in like conditions.
    C uses 5.9% less electricity than A, on 5.00 hours in like conditions.
    D uses 9.1% less electricity than A, on 2.00 hours in like conditions.
    B uses 10.3% less electricity than C, on 5.00 hours in like conditions.
    B and D are level, on 4.00 hours in like conditions.
    D uses 20.0% less electricity than C, on 3.00 hours in like conditions.
    B ranks first at 400-500 kW with the condenser at 26 to 28 degC.
    C ranks first at 400-500 kW with the condenser at 18 to 20 degC.
    D ranks first at 400-500 kW with the condenser at 26 to 28 degC.
    A chiller needs 120 minutes of evidence at a load and condenser temperature to be ranked there.
    """
}

// 20 °C is 68 °F.
test "a steady condenser has one band, whatever unit it's sent in" with Peers = Seasons {} {
  (celsius, band, mean, rank) = each(
    (19.994, "18 to 20", "20.0", "2"),
    (19.995, "20 to 22", "20.0", "nothing to compare with"),
    (20.0, "20 to 22", "20.0", "nothing to compare with"),
    (-0.5, "-2 to 0", "-0.5", "nothing to compare with"),
    (-50.0, "-50 to -48", "-50.0", "nothing to compare with"),
  )
  Peers.steady_celsius = celsius
  Peers.condenser_unit = each("degC", "degF", "K")
  expect load_rows_of_a(plant_of(a_and_b)) == ["400-500 {band} A 419 {mean} 6.04 0.582 6.00 {rank}"]
}

test "the bands may be in degF" with Peers = Seasons {} {
  Peers.steady_celsius = (each(70.0, 69.995) - 32.0) / 1.8
  Peers.condenser_unit = each("degC", "degF")
  sections =
    sections_for(plant_of(a_and_b, `, "condenser_unit": "degF", "condenser_band_width": 5`))
  expect sections[2].starts_with("Load (kW)  Condenser (degF)  Chiller")
  expect load_rows(sections) == [
    "400-500 65 to 70 B 419 66.2 7.62 0.462 2.00 nothing to compare with",
    "400-500 70 to 75 A 419 70.0 6.04 0.582 6.00 nothing to compare with",
    "400-500 80 to 85 B 419 80.6 5.24 0.671 4.00 nothing to compare with",
  ]
}

test "a whole interval counts at its mean condenser temperature"
    with Peers = Seasons { odd_celsius: [(0, 24.0)] } {
  expect load_rows_of_a(plant_of(a_and_b)) == [
    "400-500 18 to 20 A 419 19.0 6.98 0.504 3.91 2",
    "400-500 20 to 22 A 419 20.0 6.98 0.504 0.08 too little evidence",
    "400-500 26 to 28 A 419 27.0 4.76 0.739 2.00 2",
  ]
}

// ## Time that's left out

test "time that's left out isn't evidence for the percentage" with Peers = Seasons {} {
  cleaning = stretch("A", "04:00", "04:30", "tube cleaning")
  sections = sections_for(plant_of(a_and_b, leaving_out([cleaning])))
  expect sections[1].lines()[0]
    == "B uses 8.3% less electricity than A, on 2.00 hours in like conditions."
  expect load_rows(sections).last_items(2) == [
    "400-500 26 to 28 A 419 27.0 4.76 0.739 1.50 too little evidence",
    "400-500 26 to 28 B 419 27.0 5.24 0.671 4.00 nothing to compare with",
  ]
}

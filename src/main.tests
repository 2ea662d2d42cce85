// These tests run the real main against two fake servers, on a simulated network and clock.
import time
import server/scenarios {
  CommandResult, FakeResponse, PeerRequest, Peers, checkpoint, peer_address, run_command, set_peer,
  set_peer_behavior, Behavior, write_file,
}

with scenarios

// Runs `scene` on a simulated machine that has the tool, these settings and plant.json.
pub fn with_main(plant: Str, variables: [Text], scene: fn()) {
  files: [(Str, [u8])] = [("plant.json", plant)]
  scenarios.run(
    main,
    autostart: false,
    settings: variables.map(one => one[..]),
    files: files,
    scene,
  )
}

// ## The fake building
//
// Times are minutes from 2026-07-01 at 00:00 UTC. Both chillers cool their water from 12 to 7 °C.
// - A starts at minute 60 and stops at 600. It moves 10 L/s on 41.9 kW until 300, and then 20 L/s
//   on 104.75 kW.
// - B never stops. It moves 10 L/s on 52.375 kW until 300, and then 20 L/s on 69.833 kW. Its flow
//   sensor says nothing from 100 until 200, and its meter misses the interval at 450.

const midnight = Moment.from_seconds(1_782_864_000)

// From its page number `page` on, counting from 0, `source` has `wrong` in place of `right`.
data Damage { source: Text, page: Int, right: Text, wrong: Text }

shared type Building {
  page_size: Int = 25,
  has_us_units: Bool = false,
  damage: Damage? = none,
  pages_served: Map<Text, Int> = Map(),
}

Building is Peers {
  fn respond(edit self, request: PeerRequest) -> FakeResponse {
    var response = healthy_response(request, @page_size, @has_us_units)
    source = request.query.get("point") else parameter(request, "meter")
    if @damage is some(damage)
        and damage.source == source
        and (@pages_served.get(source) else 0) >= damage.page {
      response.body = response.body.replace(damage.right, damage.wrong)
    }

    @pages_served.increment(source)
    response
  }
}

fn healthy_response(request: PeerRequest, page_size: Int, has_us_units: Bool) -> FakeResponse {
  from = minute_in(request, "from")
  to = minute_in(request, "to")
  match (request.peer[..], request.route) {
    ("trends", ["GET", "history"]) => {
      first = request.query.get("cursor")?.to_int() else from.round_up(10)
      trend_page(parameter(request, "point"), first, to, page_size, has_us_units)
    }
    ("meters", ["GET", "intervals"]) =>
      meter_page(parameter(request, "meter"), from.ceil_div(15) * 15, to, page_size, has_us_units)
    else => FakeResponse { status: 404 }
  }
}

with Peers = Building {}

fn parameter(request: PeerRequest, name: Str) -> Text {
  request.query.get(name) else panic("a parameter is missing")
}

fn minute_in(request: PeerRequest, name: Str) -> Int {
  ((time.parse(parameter(request, name)) else panic("not a time")) - midnight).seconds() / 60
}

// There's a sample every ten minutes.
fn trend_page(point: Str, first: Int, to: Int, size: Int, has_us_units: Bool) -> FakeResponse {
  if point == "unknown" { return FakeResponse { status: 404 } }
  is_flow = point.ends_with("flow")
  end = min(first + size * 10, to)
  var samples = List<Text>()
  for minute in first..end by 10 {
    if point == "B-flow" and 100 <= minute < 200 { continue }
    liters = if minute < 300 { 10.0 } else { 20.0 }
    celsius = if point.ends_with("in") { 12.0 } else { 7.0 }
    value = match (is_flow, has_us_units) {
      (true, false) => liters
      (true, true) => liters * 15.850323
      (false, false) => celsius
      (false, true) => celsius * 1.8 + 32.0
    }

    samples.push("\{\"time\": \"{midnight + 1m * minute}\", \"value\": {value}\}")
  }

  unit = match (is_flow, has_us_units) {
    (true, false) => "L/s"
    (true, true) => "gpm"
    (false, false) => "degC"
    (false, true) => "degF"
  }

  next = if end < to { "\"{end}\"" } else { "null" }
  FakeResponse {
    body: "\{\"unit\": \"{unit}\", \"samples\": [{samples.join(",")}], \"next\": {next}\}",
  }
}

table kilowatts(meter: Str, minute: Int) -> F64? {
  "A" | 60..=299    => 41.9
  "A" | 300..=599   => 104.75
  "A" | _           => 0.4
  _   | 450         => none
  _   | -1000..=299 => 52.375
  _   | _           => 69.833
}

fn meter_page(meter: Str, first: Int, to: Int, size: Int, as_energy: Bool) -> FakeResponse {
  end = min(first + size * 15, to)
  var values = List<Text>()
  for minute in first..end by 15 {
    value = kilowatts(meter, minute).map(power => if as_energy { power / 4.0 } else { power })
    values.push(value.map(number => "{number}") else "null")
  }

  FakeResponse {
    body: """
      \{"unit": "{if as_energy { "kWh" } else { "kW" }}", "interval_seconds": 900,
      "start": "{midnight + 1m * first}", "values": [{values.join(",")}], "has_more": {end < to}\}
      """,
  }
}

// ## Running the tool

const plant_file = `
  {"chillers": [
    {"name": "A", "flow": "A-flow", "entering": "A-in", "leaving": "A-out", "meter": "A"},
    {"name": "B", "flow": "B-flow", "entering": "B-in", "leaving": "B-out", "meter": "B"}
  ]}
  `

const half_day = "plant.json --from 2026-07-01T00:00:00Z --to 2026-07-01T14:00:00+02:00"

fn with_building(more_settings: [Str], scene: fn()) {
  trends_url = "TRENDS_URL={peer_address("trends")}"
  meters_url = "METERS_URL={peer_address("meters")}"
  var variables: List<Str> = [trends_url, meters_url]
  variables.extend(more_settings)
  files: [(Str, [u8])] = [("plant.json", plant_file)]
  scenarios.run(main, autostart: false, settings: variables, files: files, scene)
}

fn refusal(exit_code: Int, message: Str) -> CommandResult {
  CommandResult { exit_code, stderr: "chillers: {message}\n" }
}

// ## Tests

test "a mistake in the command line or the plant file is refused before any call" {
  with_building([], () => {
    since = checkpoint()
    expect run_command("plant.json --from 2026-07-01T00:00:00Z --to 2026-07-01T00:00:00Z")
      == refusal(2, "--from has to be before --to (see --help)")
    expect run_command(half_day.replace("00:00Z", "00:00.5Z")).exit_code == 2
    expect run_command(half_day.replace("plant", "missing")).exit_code == 2
    write_file("plant.json", `{"chillers": []}`)
    expect run_command(half_day) == refusal(2, `"plant.json":1: chillers: can't be empty`)
    expect since.outgoing_calls("GET").is_empty()
  })
}

// Each of `chillers` is a name, and the point at its condenser if it has one.
fn plant_of(chillers: [(Str, Str?)], choices: Str = "") -> Text {
  entries = chillers.map(((name, point)) => {
    condenser = point.map(given => ", \"condenser\": \"{given}\"") else ""
    """
      \{"name": "{name}", "flow": "{name}-flow", "entering": "{name}-in", "leaving": "{name}-out",
      "meter": "{name}"{condenser}\}
      """
  })

  "\{\"chillers\": [{entries.join(",")}]{choices}\}"
}

fn expect_refused(file: Str, message: Str) {
  scenarios.run(main, autostart: false, files: [("plant.json", file)], () => {
    expect run_command(half_day) == refusal(2, message)
  })
}

test "if only some chillers have a condenser point, the first that doesn't is named" {
  expect_refused(
    plant_of([("North", "tower"), ("South", none), ("West", none)]),
    "South has no condenser: give every chiller one, or none",
  )
}

test "a condenser point can't be the chiller's own chilled water" {
  expect_refused(
    plant_of([("North", "tower"), ("South", "South-out")]),
    `"plant.json":3: condenser can't be the same sensor as entering or leaving`,
  )
}

test "a condenser band is at most 100 degrees wide" {
  expect_refused(
    plant_of([("North", "tower"), ("South", "tower")], `, "condenser_band_width": 101`),
    `"plant.json":3: condenser_band_width must be 1 to 100`,
  )
}

test "a condenser's unit is degC or degF" {
  expect_refused(
    plant_of([("North", "tower"), ("South", "tower")], `, "condenser_unit": "K"`),
    `"plant.json":3: condenser_unit must be degC or degF`,
  )
}

// An entry in `leave_out`. Its times are on the first day, such as "01:30" or "01:30:15".
fn stretch(chiller: Str?, from: Str, to: Str, why: Str) -> Text {
  whose = chiller.map(name => "\"chiller\": \"{name}\", ") else ""
  "\{{whose}\"from\": \"{on_the_day(from)}\", \"to\": \"{on_the_day(to)}\", \"why\": \"{why}\"\}"
}

fn on_the_day(clock: Str) -> Text {
  "2026-07-01T{clock}{if clock.size == 5 { ":00" } else { "" }}Z"
}

fn leaving_out(stretches: [Text]) -> Text { ", \"leave_out\": [{stretches.join(",")}]" }

const north_and_south: [(Str, Str?)] = [("North", none), ("South", none)]

test "a stretch for a chiller that the plant doesn't have is refused" {
  stretches = ["North", "West"].map(name => stretch(name, "01:00", "02:00", "meter test"))
  expect_refused(
    plant_of(north_and_south, leaving_out(stretches)),
    "leave_out names West, which isn't one of the chillers",
  )
}

test "a stretch that's malformed is refused, and its field is named" {
  (right, wrong, message) = each(
    ("2026-07-01T02:00:00Z", "2026-06-30T20:00:00-05:00", "from has to be before to"),
    ("T02", "T00", "from has to be before to"),
    ("meter test", " ", "why: can't be blank"),
    ("meter test", `meter\ntest`, "why: can't have control characters"),
    ("01:00:00Z", "01:00:00.5Z", "from: must be a whole second"),
    ("02:00:00Z", "02:00:00.5Z", "to: must be a whole second"),
    ("02:00:00Z", "02:00:00", "to must be a date and time, such as 2026-01-02T03:04:05Z"),
    (`"North"`, "1", "chiller must be a string"),
    (`"from": "2026-07-01T01:00:00Z", `, "", "from is needed"),
    (`"to": "2026-07-01T02:00:00Z", `, "", "to is needed"),
    (`, "why": "meter test"`, "", "why is needed"),
  )
  damaged = stretch("North", "01:00", "02:00", "meter test").replace(right, wrong)
  expect_refused(plant_of(north_and_south, leaving_out([damaged])), "\"plant.json\":3: {message}")
}

test "both servers have to be named" {
  scenarios.run(main, autostart: false, files: [("plant.json", plant_file)], () => {
    expect run_command(half_day) == refusal(2, "TRENDS_URL: isn't set")
  })
}

test "the trend server alone isn't enough" {
  trends_url = "TRENDS_URL={peer_address("trends")}"
  scenarios.run(
    main,
    autostart: false,
    settings: [trends_url],
    files: [("plant.json", plant_file)],
    () => {
      expect run_command(half_day) == refusal(2, "METERS_URL: isn't set")
    },
  )
}

// ## Servers that fail

test "each token goes to its own server and nowhere else" {
  with_building(["TRENDS_TOKEN=placeholder-t", "METERS_TOKEN=placeholder-m"], () => {
    since = checkpoint()
    expect run_command(half_day).exit_code == 0
    expect since.outgoing_calls("GET /history")
      .all(call => call.header("authorization") == "Bearer placeholder-t")
    expect since.places_reached("placeholder-t") == [:peer("trends")]
    expect since.places_reached("placeholder-m") == [:peer("meters")]
  })
}

// Runs the tool with `token` and `address` for `server`, which is "TRENDS" or "METERS".
fn with_token(server: Str, token: Str, address: Str, scene: fn()) {
  other = if server == "TRENDS" { "METERS" } else { "TRENDS" }
  scenarios.run(
    main,
    autostart: false,
    settings: [
      "{server}_TOKEN={token}",
      "{server}_URL={address}",
      "{other}_URL={peer_address(other.lower_ascii())}",
    ],
    files: [("plant.json", plant_file)],
    scene,
  )
}

test "a token for a plain http address is refused in the engineer's own terms" {
  server = each("TRENDS", "METERS")
  with_token(server, "placeholder", "http://{server.lower_ascii()}.example", () => {
    since = checkpoint()
    expect run_command(half_day) == refusal(
      2,
      "{server}_TOKEN is set, so {server}_URL has to be an https or a loopback address",
    )
    expect since.outgoing_calls("GET").is_empty()
  })
}

table Host            | text: Str            | is_loopback: Bool {
  name                | "trends.example"     | false
  private             | "10.0.0.1"           | false
  unspecified         | "0.0.0.0"            | false
  below_localhost     | "a.localhost"        | false
  localhost_as_prefix | "localhost.example"  | false
  loopback_as_prefix  | "127.0.0.1.example"  | false
  mapped              | "[::ffff:127.0.0.1]" | false
  localhost           | "localhost"          | true
  capitals            | "LOCALHOST"          | true
  v4                  | "127.0.0.2"          | true
  v6                  | "[::1]"              | true
}

// Nothing answers at these addresses, so one that's accepted ends with exit code 1.
test "however an address is written, a token is refused just if it isn't https or loopback" {
  (scheme, is_encrypted) = each(
    ("http", false),
    ("HTTP", false),
    ("ws", false),
    ("https", true),
    ("HTTPS", true),
    ("wss", true),
  )
  host = each(Host.all)
  with_token("TRENDS", "placeholder", "{scheme}://{host.text}{each("", ":9/https")}", () => {
    run = run_command(half_day)
    if is_encrypted or host.is_loopback {
      expect run.exit_code == 1 and not run.stderr.contains("placeholder")
    } else {
      expect run
        == refusal(2, "TRENDS_TOKEN is set, so TRENDS_URL has to be an https or a loopback address")
    }
  })
}

test "a token that's malformed is named, and never shown" {
  (token, why) = each(
    (
      "Bearer placeholder",
      "it starts with the scheme, which is added automatically. Set it to just the token",
    ),
    (
      " placeholder",
      "it has to be 1 to 16,384 bytes, with no control characters, line breaks or surrounding spaces",
    ),
  )
  with_token("METERS", token, "https://meters.example", () => {
    expect run_command(half_day) == refusal(2, "\"METERS_TOKEN\": {why}")
  })
}

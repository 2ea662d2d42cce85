// Mistakes in the command line, the plant file or the settings, which all end with exit code 2.
import server/scenarios { Peers, checkpoint, peer_address, run_command, write_file }
import ../fixtures/building { Building }
import ../fixtures/tool { command, plant_file, refusal, stretch, with_plant }
import ../main { with_main }

with scenarios
with Peers = Building {}

// No server is named, so a plant file that's accepted is refused for that.
fn expect_refused(plant: Str, message: Str) {
  with_main(plant, [], () => { expect run_command(command()) == refusal(2, message) })
}

test "a mistake in the command line or the plant file is refused before any call" {
  with_plant(plant_file(), () => {
    since = checkpoint()
    expect run_command(command("0:00", "0:00"))
      == refusal(2, "--from has to be before --to (see --help)")
    expect run_command(command().replace(".000Z", ".5Z")).exit_code == 2
    expect run_command(command().replace("plant", "missing")).exit_code == 2
    write_file("plant.json", plant_file([]))
    expect run_command(command()) == refusal(2, `"plant.json":1: chillers: can't be empty`)
    expect since.outgoing_calls("GET").is_empty()
  })
}

test "a period is empty if its ends are the same moment in two time zones" {
  with_plant(plant_file(), () => {
    expect run_command("plant.json --from 2026-07-01T00:00:00Z --to 2026-06-30T19:00:00-05:00")
      == refusal(2, "--from has to be before --to (see --help)")
  })
}

// ## Chillers

test "two chillers can't share a meter" {
  expect_refused(
    plant_file().replace(`"meter": "B"`, `"meter": "A"`),
    `"plant.json":3: two have the same meter`,
  )
}

test "a chiller's running power has to be over 0" {
  expect_refused(
    plant_file().replace(`"meter": "B"`, `"meter": "B", "running_kw": 0`),
    `"plant.json":3: running_kw must be more than 0 and at most 100000`,
  )
}

test "a shared flow point and a stretch in another year are both accepted" {
  last_year = stretch("A", "1:00", "2:00", "meter test").replace("2026", "2025")
  plant = plant_file(leave_out: [last_year]).replace("B-flow", "A-flow")
  expect_refused(plant, "TRENDS_URL: isn't set")
}

// ## Condensers

test "if only some chillers have a condenser point, the first that doesn't is named" {
  expect_refused(
    plant_file(["North", "South", "West"], ["tower"]),
    "South has no condenser: give every chiller one, or none",
  )
}

test "a condenser point can't be the chiller's own chilled water" {
  expect_refused(
    plant_file(condensers: ["tower", "B-out"]),
    `"plant.json":3: condenser can't be the same sensor as entering or leaving`,
  )
}

test "a condenser band is at most 100 degrees wide" {
  expect_refused(
    plant_file(condensers: ["tower", "tower"], settings: `"condenser_band_width": 101`),
    `"plant.json":3: condenser_band_width must be 1 to 100`,
  )
}

test "a condenser's unit is degC or degF" {
  expect_refused(
    plant_file(condensers: ["tower", "tower"], settings: `"condenser_unit": "K"`),
    `"plant.json":3: condenser_unit must be degC or degF`,
  )
}

// ## Stretches

test "a stretch for a chiller that the plant doesn't have is refused" {
  stretches = ["North", "West"].map(name => stretch(name, "1:00", "2:00", "meter test"))
  expect_refused(
    plant_file(["North", "South"], leave_out: stretches),
    "leave_out names West, which isn't one of the chillers",
  )
}

test "a missing condenser point is named before a stretch's unknown chiller" {
  meter_test = stretch("West", "1:00", "2:00", "meter test")
  expect_refused(
    plant_file(["North", "South"], ["tower"], leave_out: [meter_test]),
    "South has no condenser: give every chiller one, or none",
  )
}

test "a stretch that's malformed is refused, and its field is named" {
  (right, wrong, message) = each(
    ("2026-07-01T02:00:00.000Z", "2026-06-30T20:00:00-05:00", "from has to be before to"),
    ("T02", "T00", "from has to be before to"),
    ("meter test", " ", "why: can't be blank"),
    ("meter test", `meter\ntest`, "why: can't have control characters"),
    ("01:00:00.000Z", "01:00:00.5Z", "from: must be a whole second"),
    ("02:00:00.000Z", "02:00:00.5Z", "to: must be a whole second"),
    ("02:00:00.000Z", "02:00:00", "to must be a date and time, such as 2026-01-02T03:04:05Z"),
    (`"North"`, "1", "chiller must be a string"),
    (`"from": "2026-07-01T01:00:00.000Z", `, "", "from is needed"),
    (`"to": "2026-07-01T02:00:00.000Z", `, "", "to is needed"),
    (`, "why": "meter test"`, "", "why is needed"),
  )
  damaged = stretch("North", "1:00", "2:00", "meter test").replace(right, wrong)
  expect_refused(
    plant_file(["North", "South"], leave_out: [damaged]),
    "\"plant.json\":3: {message}",
  )
}

// ## The servers' addresses

test "both servers have to be named" { expect_refused(plant_file(), "TRENDS_URL: isn't set") }

test "the trend server alone isn't enough" {
  with_main(plant_file(), ["TRENDS_URL={peer_address("trends")}"], () => {
    expect run_command(command()) == refusal(2, "METERS_URL: isn't set")
  })
}

test "a missing address is named before a token that can't be sent" {
  with_main(plant_file(), ["TRENDS_URL=http://trends.example", "TRENDS_TOKEN=placeholder"], () => {
    expect run_command(command()) == refusal(2, "METERS_URL: isn't set")
  })
}

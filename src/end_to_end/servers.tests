// Servers that fail, or whose pages are odd or malformed.
import server/scenarios { Behavior, CommandResult, Peers, run_command, set_peer, set_peer_behavior }
import ../fixtures/building { Building, Rewrite }
import ../fixtures/day { moment_at }
import ../fixtures/half_day
import ../fixtures/tool { plant_file, refusal, report_on, run_on, true_ranks, with_plant }

with scenarios
with Peers = half_day.building()

// ## Calls that fail

fn is_whole_or_nothing(run: CommandResult) -> Bool {
  if run.exit_code == 0 { run.stdout == half_day.report } else { run.stdout.is_empty() }
}

test "whatever fails, the report is right or there isn't one" {
  Peers.page_size = 40
  with_plant(plant_file(), () => {
    expect is_whole_or_nothing(simulate(() => run_command(half_day.command)))
  })
}

test "a server that fails now and then is asked again" {
  with_plant(plant_file(), () => {
    set_peer(each("trends", "meters"), :flaky(10))
    run = run_command(half_day.command)
    expect run.exit_code == 0 and run.stdout == half_day.report
  })
}

test "a server that stays broken is named, and there's no report" {
  with_plant(plant_file(), () => {
    (peer, source) = each(("trends", "A-flow from the trend"), ("meters", "A from the meter"))
    set_peer_behavior(
      peer,
      each(
        Behavior { response: :down },
        Behavior { response: :stall },
        Behavior { response: :status(401) },
        Behavior { response: :status(500) },
        Behavior { body: "<html>" },
      ),
    )
    run = run_command(half_day.command)
    expect run.exit_code == 1 and run.stdout.is_empty()
    expect run.stderr.contains("chillers: can't read {source} server: ")
  })
}

test "a point that the server doesn't have isn't taken for a silent one" {
  expect run_on(plant_file().replace("B-out", "unknown"))
    == refusal(1, "can't read unknown from the trend server: the peer refused it: 404")
}

// ## Malformed pages

test "a server that has another name for `value` isn't taken for a faulty sensor" {
  body = `{"unit": "L/s", "samples": [{"time": "2026-07-01T00:00:00Z", "val": 1}], "next": null}`
  with_plant(plant_file(), () => {
    set_peer_behavior("trends", Behavior { body })
    why = "the sample at 2026-07-01T00:00:00.000Z has no value"
    expect run_command(half_day.command)
      == refusal(1, "can't read A-flow from the trend server: {why}")
  })
}

// These are the last chiller's, so by then there's a whole account that could have been printed.
fn expect_unreadable(damage: Rewrite, server: Str) {
  Peers.rewrite = damage
  with_plant(plant_file(), () => {
    run = run_command(half_day.command)
    expect run.exit_code == 1 and run.stdout.is_empty()
    expect run.stderr.starts_with("chillers: can't read {damage.source} from the {server} server: ")
  })
}

test "a trend page that's malformed is refused, whether it's the first, the last or one between" {
  (before, after) = each(
    (`"unit"`, `"other"`),
    (`"samples"`, `"other"`),
    (`"samples"`, `"samples": null, "other"`),
    (`"next"`, `"other"`),
    (`"time"`, `"other"`),
    (`"time"`, `"time": null, "other"`),
    (`"value"`, `"other"`),
    (`"value"`, `"value": "7", "other"`),
    (`degC`, `L/s`),
    ("]", ""),
  )
  expect_unreadable(Rewrite { source: "B-out", page: each(0..5), before, after }, "trend")
}

test "a meter page that's malformed is refused, whether it's the first, the last or one between" {
  (before, after) = each(
    (`"unit"`, `"other"`),
    (`"interval_seconds"`, `"other"`),
    (`"start"`, `"other"`),
    (`"values"`, `"other"`),
    (`"values"`, `"values": null, "other"`),
    (`"values"`, `"values": ["52"], "other"`),
    (`"has_more"`, `"other"`),
    (`"has_more"`, `"has_more": null, "other"`),
    (`kW`, `kVA`),
    ("]", ""),
  )
  expect_unreadable(Rewrite { source: "B", page: each(0, 1, 2), before, after }, "meter")
}

// ## Where a trend ends

// The first page of flow ends with the sample at 0:24.
test "a stray date at the end of a page isn't taken for a silent sensor" with Peers = Building {} {
  Peers.rewrite = Rewrite {
    source: "A-flow",
    before: "{moment_at("0:24")}",
    after: "2099-01-01T00:00:00Z",
  }

  why = "the sample at 2026-07-01T00:25:00.000Z is out of order"
  expect run_on(plant_file()) == refusal(1, "can't read A-flow from the trend server: {why}")
}

test "a trend server that ignores `to` and goes on for ever gets its report"
    with Peers = Building { ignores_to: true } {
  report = report_on(plant_file())
  expect report.ranks() == true_ranks
  report.expect_times_of_a(["used 21600"])
}

// ## A sample's status

fn flow_status(status: Str) -> Rewrite {
  Rewrite { source: "A-flow", before: `"value"`, after: "\"status\": \"{status}\", \"value\"" }
}

test "a status of ok is good in any mix of capitals and small letters" with Peers = Building {} {
  Peers.rewrite = flow_status(each("ok", "OK", "oK", "Ok"))
  report = report_on(plant_file())
  expect report.ranks() == true_ranks
  report.expect_times_of_a(["used 21600"])
}

test "a status that isn't ok is a fault" with Peers = Building {} {
  Peers.rewrite = flow_status(each("okay", "OK ", "o", ""))
  report = report_on(plant_file())
  expect report.ranks() == ["400-500 B 419 5.24 nothing to compare with"]
  report.expect_times_of_a(["used 0", "excluded: flow sensor faulty 21600"])
}

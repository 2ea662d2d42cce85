// The whole report, the plant file's settings, and the edges of the period.
import server/scenarios { CommandResult, Peers, run_command }
import ../fixtures/half_day
import ../fixtures/tool { plant_file, report_on, with_plant }

with scenarios
with Peers = half_day.building()

test "the report is the same in any units and with any size of page" {
  Peers.page_size = each(1, 7, 1000)
  if each(false, true) {
    Peers.flow_unit = "gpm"
    Peers.temperature_unit = "degF"
    Peers.power_unit = "kWh"
  }

  with_plant(plant_file(), () => {
    expect run_command(half_day.command) == CommandResult { stdout: half_day.report }
  })
}

// A now counts as off until 5:00, the temperatures are stale for one minute in ten, and the last
// flow reading before B's silence lasts exactly until the next.
test "each setting in the plant file takes effect" {
  settings = `
    "freshness_minutes": {"flow": 110, "temperature": 9}, "startup_minutes": 5,
    "min_evidence_minutes": 230, "load_unit": "tons", "band_width": 50
    `
  with_plant(plant_file(settings: settings).replace(`"A"}`, `"A", "running_kw": 42}`), () => {
    expect run_command(half_day.command).stdout == """
      From 2026-07-01T00:00:00.000Z to 2026-07-01T12:00:00.000Z

      B ranks first at 100-150 tons.
      A chiller needs 230 minutes of evidence at a load to be ranked there.

      Load (tons)  Chiller  Mean load   COP  kW/ton  Hours  Rank
      50-100       B               60  4.00   0.879   4.50  nothing to compare with
      100-150      A              119  4.00   0.879   3.83  2
      100-150      B              119  6.00   0.586   5.40  1

      Chiller  Time                                          Seconds  Hours
      A        used                                            13800   3.83
      A        excluded: chiller off                           25200   7.00
      A        excluded: starting up                            1800   0.50
      A        excluded: shutting down                           900   0.25
      A        excluded: entering temperature sensor silent     1500   0.41
      A        whole period                                    43200  12.00
      B        used                                            35640   9.90
      B        excluded: no power reading                        900   0.25
      B        excluded: next to a gap in power readings        2700   0.75
      B        excluded: entering temperature sensor silent     3960   1.10
      B        whole period                                    43200  12.00

      """
  })
}

// The rows for a period that has one usable second, and one that's excluded for `reason`.
fn one_usable_and(reason: Str) -> List<Text> {
  [
    "used 0",
    "excluded: {reason} 1",
    "excluded: too little of the meter interval 1",
    "whole period 2",
  ]
}

test "whether a second is usable doesn't depend on where the period begins or ends" {
  expect report_on(plant_file(), "1:44:59", "1:45:01").times("A") == one_usable_and("starting up")
  expect report_on(plant_file(), "9:44:59", "9:45:01").times("A") == one_usable_and("shutting down")
}

// A starts at 1:00, so after one interval and eight hours it's steady from 9:15.
test "a long startup time is judged from before the period too" {
  report = report_on(plant_file(settings: `"startup_minutes": 480`), "9:14:59", "9:15:01")
  expect report.times("A") == one_usable_and("starting up")
}

// A chiller that stops and starts at any minute, and has to get its true COP.
import server/scenarios { Peers }
import ../fixtures/building { Building, Spell, always_reads, reads, silent }
import ../fixtures/day { at_minute }
import ../fixtures/tool { Report, plant_file, report_on }

with scenarios
with Peers = Building { sample_minutes: 10, power_unit: "W" }

// ## The chiller

// These are the water's times, in minutes.
data Stop { from: Int, minutes: Int }

fn Stop.end(self) -> Int { @from + @minutes }

// Once it's settled, A cools 10 L/s from 12 to 7 °C on 41.9 kW, which is a COP of 5. Its power
// falls `lag_minutes` before each stop, and is doubled for 20 minutes after it.
data Cycling {
  stops: List<Stop>,
  lag_minutes: Int = 0,
  standby_kilowatts: F64 = 0.0,
  keeps_pumping: Bool = false,
  is_quiet_when_stopped: Bool = false,
}

fn Cycling.spells(self) -> List<Spell> {
  stops = joined(@stops)
  var spells: List<Spell> = [always_reads("A", 41.9), always_reads("A-flow", 10.0)]
  for stop in stops {
    spells.extend([
      reads("A", at_minute(stop.end()), at_minute(stop.end() + 20), 83.8),
      reads("A", at_minute(stop.from - @lag_minutes), at_minute(stop.end()), @standby_kilowatts),
    ])
    spells.extend(@sensor_during(stop, "A-flow", 10.0, if @keeps_pumping { 10.0 } else { 0.0 }))
    spells.extend(@sensor_during(stop, "A-in", 12.0, if @keeps_pumping { 7.0 } else { 12.0 }))
    spells.extend(@sensor_during(stop, "A-out", 7.0, 7.0))
  }

  spells
}

// Every sensor has a sample as a stop begins, since a stop that nothing records looks just like a
// run with a silent sensor. A quiet one has no other until its value changes, or its next regular
// sample after the stop.
fn Cycling.sensor_during(self, stop: Stop, point: Str, running: F64, stopped: F64) -> List<Spell> {
  during = reads(point, at_minute(stop.from), at_minute(stop.end()), stopped)
  if not @is_quiet_when_stopped { return [during] }
  next = if stopped == running { stop.end().ceil_div(10) * 10 } else { stop.end() }
  [silent(point, at_minute(stop.from), at_minute(next)), Spell { ..during, end: during.start + 1 }]
}

// The stops in order, with those that overlap or touch as one.
fn joined(stops: [Stop]) -> List<Stop> {
  var apart = List<Stop>()
  for stop in stops.sorted_by(one => one.from) {
    if apart.last() is some(latest) and stop.from <= latest.end() {
      apart[apart.size - 1].minutes = max(latest.end(), stop.end()) - latest.from
    } else {
      apart.push(stop)
    }
  }

  apart
}

fn report_on_minutes(from: Int, to: Int) -> Report {
  report_on(plant_file(["A"]), at_minute(from), at_minute(to))
}

// Each row of loads, as far as its COP.
fn cops(report: Report) -> List<Text> { report.loads(without: ["kW/ton", "Hours", "Rank"]) }

const true_cop: List<Text> = ["200-300 A 210 5.00"]

// ## Single cases

// It starts at minute 110 and has settled by 130, so the hour from 120 has some of its startup.
test "none of a startup's electricity counts against a chiller" {
  Peers.interval_minutes = 60
  Peers.spells = Cycling { stops: [Stop { from: 0, minutes: 110 }] }.spells()
  report = report_on_minutes(0, 300)
  expect cops(report) == true_cop
  expect report.times("A") == [
    "used 7200",
    "excluded: chiller off 3600",
    "excluded: starting up 7200",
    "whole period 18000",
  ]
}

test "the last minute of an hourly interval is judged on all the hours that bear on it" {
  Peers.interval_minutes = 60
  Peers.spells = Cycling { stops: [] }.spells()
  most = report_on_minutes(15, 60)
  expect cops(most) == true_cop and most.times("A") == ["used 2700", "whole period 2700"]

  last = report_on_minutes(59, 60)
  expect cops(last).is_empty()
  expect last.times("A")
    == ["used 0", "excluded: too little of the meter interval 60", "whole period 60"]
}

// It's stopped from minute 65 to 95, but that hour's average power is far above `running_kw`.
test "a stop that's too short for the meter to show doesn't flatter a chiller" {
  Peers.interval_minutes = 60
  Peers.spells = Cycling { stops: [Stop { from: 65, minutes: 30 }] }.spells()
  report = report_on_minutes(0, 240)
  expect cops(report) == true_cop
  expect report.times("A") == [
    "used 10800",
    "excluded: no water flowing 1800",
    "excluded: next to a stop in cooling 1800",
    "whole period 14400",
  ]
}

test "a second stop during a startup begins the startup time again" {
  Peers.spells = Cycling {
    stops: [Stop { from: 8, minutes: 13 }, Stop { from: 25, minutes: 1 }],
    keeps_pumping: true,
    is_quiet_when_stopped: true,
  }.spells()

  report = report_on_minutes(45, 55)
  expect cops(report) == true_cop
  expect report.times("A")
    == ["used 300", "excluded: next to a stop in cooling 300", "whole period 600"]
}

// ## Any stops

type StopMinute = Int where 0 <= it <= 240
type StopLength = Int where 1 <= it <= 150
type Stops = List<(StopMinute, StopLength)> where it.size <= 3
type Lag = Int where 0 <= it <= 5
type Cut = Int where 1 <= it <= 420

table MeterInterval | minutes: Int {
  short             | 5
  usual             | 15
  hourly            | 60
}

// The seconds under each heading of the table of time, added up.
fn seconds_by_label(rows: [Text]) -> Map<Text, Int> {
  var totals = Map<Text, Int>()
  for row in rows {
    (label, number) = row.cut_last(' ')
    totals.get_or_insert(label, 0) += number?.to_int() else panic("a row ends with its seconds")
  }

  totals
}

test "however a chiller stops and starts, and wherever the period is cut, its COP is its true one" (
  stops: Stops,
  interval: MeterInterval,
  lag: Lag,
  seems_on_when_stopped: Bool,
  keeps_pumping: Bool,
  is_quiet_when_stopped: Bool,
  cut: Cut,
) {
  Peers.interval_minutes = interval.minutes
  Peers.spells = Cycling {
    stops: stops.map(((from, minutes)) => Stop { from, minutes }),
    lag_minutes: lag,
    standby_kilowatts: if seems_on_when_stopped { 12.0 } else { 0.0 },
    keeps_pumping,
    is_quiet_when_stopped,
  }.spells()

  // Every stop is long over by the end, so there's always some evidence.
  whole = report_on_minutes(0, 600)
  expect cops(whole) == true_cop

  parts = [report_on_minutes(0, cut), report_on_minutes(cut, 600)]
  expect parts.flat_map(cops).all(row => row == true_cop[0])

  // If the cut is in an interval that was used, each piece of under three quarters is lost.
  var expected = seconds_by_label(whole.times("A"))
  size = interval.minutes
  late = cut % size
  if report_on_minutes(cut - late, cut - late + size).times("A").has("used {size * 60}") {
    for minutes in [late, size - late] {
      if minutes == 0 or F64(minutes) >= 0.75 * F64(size) { continue }
      expected.get_or_insert("used", 0) -= minutes * 60
      expected.get_or_insert("excluded: too little of the meter interval", 0) += minutes * 60
    }
  }

  expect seconds_by_label(parts.flat_map(report => report.times("A"))) == expected
}

// Drawn stops are seldom both too short for the meter to show and just after an interval's edge.
test "a short stop that the water shows up to five minutes late never flatters a chiller" {
  Peers.interval_minutes = each(MeterInterval.all).minutes
  stop = Stop { from: each(59..=65), minutes: 1 }
  Peers.spells = Cycling { stops: [stop], lag_minutes: each(1..=5) }.spells()
  expect cops(report_on_minutes(0, 180)) == true_cop
}

test "a stop of any length that the meter doesn't show never counts against a chiller" {
  Peers.interval_minutes = each(MeterInterval.all).minutes
  Peers.spells = Cycling {
    stops: [Stop { from: each(-180, 60), minutes: each(1, 20, 45, 180, 300) }],
    standby_kilowatts: 12.0,
    keeps_pumping: each(false, true),
    is_quiet_when_stopped: true,
  }.spells()

  expect cops(report_on_minutes(0, 600)) == true_cop
}

// Stretches that the engineer leaves out, and the intervals and readings that they touch.
import server/scenarios { Peers }
import ../fixtures/building { Building, Spell, always_reads, faulty, reads, silent }
import ../fixtures/tool { Report, plant_file, report_on, stretch, true_ranks }

with scenarios
with Peers = Building {}

// ## The stretch's own time

test "an hour of a meter test only changes the winner if it isn't left out" {
  Peers.spells = [reads("A", "1:00", "2:00", 140.0)]
  whole = report_on(plant_file(settings: `"leave_out": []`))
  expect whole == report_on(plant_file())
  expect whole.loads() == ["400-500 A 419 5.13 0.685 6.00 2", "400-500 B 419 5.24 0.671 6.00 1"]

  report = report_on(plant_file(leave_out: [stretch("A", "1:00", "2:00", "meter test")]))
  expect report.loads() == ["400-500 A 419 5.99 0.588 5.00 1", "400-500 B 419 5.24 0.671 6.00 2"]
  report.expect_times_of_a(["used 18000", "excluded: left out (meter test) 3600"])
}

test "each why has one row for each chiller that it's for, in the order of the list" {
  Peers.spells = [reads("A", "1:00", "2:00", 140.0)]
  report = report_on(plant_file(leave_out: [
    stretch(none, "5:00", "5:30", "tower repair"),
    stretch("A", "1:00", "2:00", "meter test"),
    stretch("A", "3:00", "3:30", "meter test"),
  ]))
  expect report.loads() == ["400-500 A 419 5.99 0.588 4.00 1", "400-500 B 419 5.24 0.671 5.50 2"]
  expect report.sections[3] == """
    Chiller  Time                               Seconds  Hours
    A        used                                 14400   4.00
    A        excluded: left out (tower repair)     1800   0.50
    A        excluded: left out (meter test)       5400   1.50
    A        whole period                         21600   6.00
    B        used                                 19800   5.50
    B        excluded: left out (tower repair)     1800   0.50
    B        whole period                         21600   6.00

    """
}

test "being left out comes before a sensor's fault" {
  Peers.spells = [faulty("A-flow", "1:00", "2:30")]
  report = report_on(plant_file(leave_out: [stretch("A", "1:00", "2:00", "new sensor")]))
  report.expect_times_of_a([
    "used 16200",
    "excluded: left out (new sensor) 3600",
    "excluded: flow sensor faulty 1800",
  ])
}

// A's stretch puts "repair" first in the table, but mustn't give it any more of B's seconds.
test "a second in several stretches is counted once, under the first that's for its chiller" {
  report = report_on(plant_file(leave_out: [
    stretch("A", "4:00", "4:30", "repair"),
    stretch("B", "1:00", "2:00", "test"),
    stretch(none, "0:30", "2:30", "repair"),
    stretch("A", "2:00", "3:00", "repair"),
    stretch(none, "1:00", "1:30", "hidden"),
  ]))
  expect report.times("A")
    == ["used 10800", "excluded: left out (repair) 10800", "whole period 21600"]
  expect report.times("B") == [
    "used 14400",
    "excluded: left out (repair) 3600",
    "excluded: left out (test) 3600",
    "whole period 21600",
  ]
}

test "only the period's part of a stretch is counted" {
  report = report_on(plant_file(leave_out: [
    stretch("A", "0:00", "0:10", "early").replace("2026-07-01T00:00", "0001-01-01T00:00"),
    stretch(none, "6:00", "7:00", "after"),
    stretch("A", "5:30", "6:00", "late").replace("2026-07-01T06", "9999-12-31T06"),
  ]))
  report.expect_times_of_a([
    "used 19200",
    "excluded: left out (early) 600",
    "excluded: left out (late) 1800",
  ])
}

test "with everything left out, nobody is ranked" {
  report = report_on(plant_file(leave_out: [stretch(none, "0:00", "6:00", "refit")]))
  expect report.summary == ["No load has 120 minutes of evidence from each of two chillers."]
  expect report.load_table.is_empty()
  expect report.times(each("A", "B"))
    == ["used 0", "excluded: left out (refit) 21600", "whole period 21600"]
}

// ## Intervals that are partly left out

// The meter reads 3,000 kW for the minute of the test, so its interval's average is 656.
test "a left-out minute doesn't reach a COP through its interval's average power" {
  Peers.spells = [reads("A", "1:04", "1:05", 3000.0)]
  report = report_on(plant_file(leave_out: [stretch("A", "1:04", "1:05", "meter test")]))
  expect report.loads() == ["400-500 A 419 5.99 0.588 5.91 1", "400-500 B 419 5.24 0.671 6.00 2"]
  report.expect_times_of_a([
    "used 21300",
    "excluded: left out (meter test) 60",
    "excluded: next to time left out 240",
  ])
}

test "a left-out minute that's outside the period doesn't reach a COP through its interval" {
  (from, to, start, end) = each(("1:00", "1:01", "1:01", "1:10"), ("1:04", "1:05", "0:55", "1:04"))
  Peers.spells = [reads("A", from, to, 3000.0)]
  report = report_on(plant_file(["A"], leave_out: [stretch("A", from, to, "test")]), start, end)
  expect report.times("A")
    == ["used 300", "excluded: next to time left out 240", "whole period 540"]
}

// Each sensor is read as the stretch ends, so that no left-out reading holds after it.
test "what a stretch leaves of an interval is still too little if it's under three quarters" {
  Peers.spells = [
    reads("A-flow", "2:01:16", "2:02", 20.0),
    reads("A-in", "2:01:16", "2:02", 12.0),
    reads("A-out", "2:01:16", "2:02", 7.0),
    reads("A", "1:00", "1:05", each(70.0, 65_535.0)),
  ]
  report = report_on(plant_file(leave_out: [stretch("A", "1:03:45", "2:01:16", "meter test")]))
  report.expect_times_of_a([
    "used 17700",
    "excluded: left out (meter test) 3451",
    "excluded: too little of the meter interval 224",
    "excluded: next to time left out 225",
  ])
}

// ## Readings that hold after their stretch

// A's flow reads `liters` from 1:00 to 1:59, and its next sample is at `next`.
fn false_flow_until(next: Str, liters: F64 = 5.0) -> List<Spell> {
  [always_reads("B", 72.0), reads("A-flow", "1:00", "2:00", liters), silent("A-flow", "2:00", next)]
}

// It has one band for every load, and 1:00 to 2:00 is left out for A.
fn report_without_the_test() -> Report {
  test_hour = stretch("A", "1:00", "2:00", "test")
  report_on(plant_file(settings: `"band_width": 500`, leave_out: [test_hour]))
}

test "a false flow that's left out doesn't count after its stretch" {
  Peers.spells = false_flow_until("2:14")
  report = report_without_the_test()
  expect report.loads() == ["0-500 A 419 5.99 0.588 4.75 1", "0-500 B 419 5.82 0.604 6.00 2"]
  report.expect_times_of_a([
    "used 17100",
    "excluded: left out (test) 3600",
    "excluded: too little of the meter interval 60",
    "excluded: next to time left out 840",
  ])
}

test "the rest of an interval that a left-out reading holds in is judged as usual" {
  Peers.spells = false_flow_until("2:01")
  report_without_the_test().expect_times_of_a([
    "used 17940",
    "excluded: left out (test) 3600",
    "excluded: next to time left out 60",
  ])
}

test "a left-out flow that holds after its stretch can make an efficiency too high" {
  Peers.spells = [reads("A-flow", "1:00", "2:00", 100.0), silent("A-flow", "2:00", "2:01")]
  report = report_on(plant_file(leave_out: [stretch("A", "1:00", "2:00", "test")]))
  expect report.ranks() == true_ranks
  report.expect_times_of_a([
    "used 17700",
    "excluded: left out (test) 3600",
    "excluded: efficiency too high to be true 60",
    "excluded: next to efficiency too high 240",
  ])
}

fn report_at_one_tower(without: Text) -> Report {
  report_on(plant_file(condensers: ["tower", "tower"], leave_out: [without]))
}

test "a shared condenser's reading is only lost to the chiller that it's left out for" {
  Peers.spells = [silent("tower", "2:00", "2:10")]
  report_at_one_tower(stretch("A", "1:00", "2:00", "test")).expect_times_of_a([
    "used 17400",
    "excluded: left out (test) 3600",
    "excluded: next to time left out 600",
  ])
}

test "a reading from before a stretch still holds after it" {
  Peers.spells = [silent("tower", "1:00", "1:10")]
  report = report_at_one_tower(stretch("A", "1:00", "1:05", "test"))
  report.expect_times_of_a(["used 21300", "excluded: left out (test) 300"])
}

test "no sensor's reading counts if it's from a stretch before the period" {
  Peers.spells = [silent(each("A-flow", "A-in", "A-out", "tower"), "0:00", "0:05")]
  report = report_at_one_tower(stretch("A", "-0:10", "-0:00:59", "test"))
  report.expect_times_of_a(["used 21300", "excluded: next to time left out 300"])
}

// ## Stops in a stretch

test "a stop in time that's left out is still followed by its startup" {
  Peers.spells = [reads("A", "1:00", "2:00", 0.0)]
  report_on(plant_file(leave_out: [stretch("A", "1:00", "2:00", "repair")])).expect_times_of_a([
    "used 16200",
    "excluded: left out (repair) 3600",
    "excluded: starting up 1500",
    "excluded: shutting down 300",
  ])
}

test "a flow that's left out still shows a stop" {
  Peers.spells = false_flow_until("2:05", liters: 0.0)
  report_without_the_test().expect_times_of_a([
    "used 16200",
    "excluded: left out (test) 3600",
    "excluded: no water flowing 300",
    "excluded: next to a stop in cooling 1500",
  ])
}

test "a flow that's left out can end a stop" {
  Peers.spells = [reads("A-flow", "1:00", "1:10", 0.0)]
  report = report_on(plant_file(leave_out: [stretch("A", "1:00", "2:00", "test")]))
  expect report.ranks() == true_ranks
  report.expect_times_of_a([
    "used 17700",
    "excluded: left out (test) 3600",
    "excluded: next to a stop in cooling 300",
  ])
}

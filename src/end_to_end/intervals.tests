// Which of a meter's intervals are evidence: how much has to be usable, and at what COP.
import server/scenarios { Peers }
import ../fixtures/building { Building, always_reads, faulty, reads }
import ../fixtures/day { at_minute }
import ../fixtures/tool { plant_file, report_on, true_ranks }

with scenarios
with Peers = Building {}

test "with good readings, the better chiller ranks first" {
  report = report_on(plant_file())
  expect report.ranks() == true_ranks
  report.expect_times_of_a(["used 21600"])
}

// ## Three quarters of an interval

test "three quarters of an interval is enough" {
  Peers.spells = [faulty("A-flow", "1:00", "1:01:15")]
  report = report_on(plant_file())
  expect report.ranks() == true_ranks
  report.expect_times_of_a(["used 21525", "excluded: flow sensor faulty 75"])
}

test "less than three quarters of an interval is too little, whatever its power" {
  Peers.spells = [
    faulty("A-flow", "1:00", "1:01:16"),
    reads("A", "1:00", "1:05", each(70.0, 65_535.0)),
  ]
  report = report_on(plant_file())
  expect report.ranks() == true_ranks
  report.expect_times_of_a([
    "used 21300",
    "excluded: flow sensor faulty 76",
    "excluded: too little of the meter interval 224",
  ])
}

// The load is halved while the sensor is faulty, which is for half of the interval.
test "a scrap of an interval isn't charged the whole interval's power" {
  Peers.spells = [faulty("A-flow", "1:02:30", "1:05"), reads("A", "1:00", "1:05", 52.5)]
  report = report_on(plant_file())
  expect report.ranks() == true_ranks
  report.expect_times_of_a([
    "used 21300",
    "excluded: flow sensor faulty 150",
    "excluded: too little of the meter interval 150",
  ])
}

test "an interval that the period cuts short may be too little" {
  expect report_on(plant_file(), to: "5:58:20").times(each("A", "B"))
    == ["used 21300", "excluded: too little of the meter interval 200", "whole period 21500"]
}

// ## Efficiency that's too low

test "one absurd power value doesn't change the winner" {
  Peers.spells = [reads("A", "1:00", "1:05", each(65_535.0, 838.001))]
  report = report_on(plant_file())
  expect report.ranks() == true_ranks
  report.expect_times_of_a(["used 21300", "excluded: efficiency too low to be true 300"])
}

test "an interval with a COP of exactly 0.5 is used" {
  Peers.spells = [reads("A", "1:00", "1:05", 838.0)]
  report = report_on(plant_file())
  expect report.ranks() == ["400-500 A 419 5.19 2", "400-500 B 419 5.24 1"]
  report.expect_times_of_a(["used 21600"])
}

// A's values go up by 6 kWh in each interval, from 5,000.
test "a meter that sends a running total isn't ranked" {
  Peers.power_unit = "kWh"
  for index in 0..136 {
    from = index * 5 - 200
    Peers.spells.push(
      reads("A", at_minute(from), at_minute(from + 5), F64(5000 + 6 * index) * 12.0)
    )
  }

  report = report_on(plant_file())
  expect report.ranks() == ["400-500 B 419 5.24 nothing to compare with"]
  report.expect_times_of_a(["used 0", "excluded: efficiency too low to be true 21600"])
}

test "a few low seconds in an ordinary interval still count" {
  Peers.spells = [reads("A-flow", "1:00", "1:01", 1.0)]
  report = report_on(plant_file())
  expect report.ranks() == ["300-400 A 339 4.85 too little evidence"] + true_ranks
  report.expect_times_of_a(["used 21600"])
}

test "three quarters of an interval can still be too inefficient to be true" {
  Peers.spells = [faulty("A-flow", "1:00", "1:01:15"), reads("A", "1:00", "1:05", 65_535.0)]
  report = report_on(plant_file())
  expect report.ranks() == true_ranks
  report.expect_times_of_a([
    "used 21300",
    "excluded: flow sensor faulty 75",
    "excluded: efficiency too low to be true 225",
  ])
}

// ## Efficiency that's too high

test "a rise in load late in an interval doesn't put the better chiller second" {
  Peers.interval_minutes = 60
  for (name, low, mixed, high) in [("A", 17.5, 37.92, 140.0), ("B", 20.0, 43.33, 160.0)] {
    Peers.spells.extend([
      always_reads("{name}-flow", 5.0),
      reads("{name}-flow", "2:50", "4:00", 40.0),
      always_reads(name, low),
      reads(name, "2:00", "3:00", mixed),
      reads(name, "3:00", "4:00", high),
    ])
  }

  report = report_on(plant_file(condensers: ["A-condenser", "B-condenser"]))
  expect report.summary[0]
    == "A uses 12.5% less electricity than B, on 4.00 hours in like conditions."
  expect report.loads().first_items(2) == [
    "100-200 24 to 26 A 105 25.0 5.99 0.588 4.00 1",
    "100-200 24 to 26 B 105 25.0 5.24 0.671 4.00 2",
  ]
  report.expect_times_of_a([
    "used 18000",
    "excluded: efficiency too high to be true 600",
    "excluded: next to efficiency too high 3000",
  ])
}

test "a spike in flow costs its whole interval" {
  (end, spike, rest) = each(
    ("1:01", 60, "next to efficiency too high 240"),
    ("1:02", 120, "too little of the meter interval 180"),
  )
  Peers.spells = [reads("A-flow", "1:00", end, 100.0)]
  report = report_on(plant_file())
  expect report.ranks() == true_ranks
  report.expect_times_of_a([
    "used 21300",
    "excluded: efficiency too high to be true {spike}",
    "excluded: {rest}",
  ])
}

test "a spike in flow that's after the period doesn't cost the interval that the period cuts" {
  Peers.spells = [reads("A-flow", "5:59", "6:00", 100.0)]
  report = report_on(plant_file(), to: "5:59")
  expect report.ranks() == true_ranks
  expect report.times(each("A", "B")) == ["used 21540", "whole period 21540"]
}

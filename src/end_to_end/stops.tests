// Stops that the water shows, and the time around them. restarts.tests tries many more on
// a chiller whose true COP is known.
import server/scenarios { Peers }
import ../fixtures/building { Building, Spell, always_reads, reads, silent }
import ../fixtures/day { at_minute }
import ../fixtures/tool { plant_file, report_on, stretch, true_ranks }

with scenarios
with Peers = Building {}

// ## Before a stop

// B's water shows each of its stops two minutes late.
test "a shutdown that the water shows late doesn't put the worse chiller first" {
  Peers.spells = [always_reads("B", 74.0)]
  for stop in -240..540 by 60 {
    Peers.spells.extend([
      reads("B", at_minute(stop - 5), at_minute(stop), 44.4),
      reads("B", at_minute(stop), at_minute(stop + 5), 14.8),
      reads("B-flow", at_minute(stop), at_minute(stop + 4), 0.0),
    ])
  }

  report = report_on(plant_file())
  expect report.loads() == ["400-500 A 419 5.99 0.588 6.00 1", "400-500 B 419 5.66 0.621 3.00 2"]
  expect report.times("B") == [
    "used 10800",
    "excluded: no water flowing 1440",
    "excluded: efficiency too high to be true 360",
    "excluded: next to a stop in cooling 9000",
    "whole period 21600",
  ]
}

test "a stop costs each interval that has any of the five minutes before it" {
  (from, to) = each(("1:04:59", "1:05"), ("1:05", "1:05:01"))
  Peers.spells = [reads("A-flow", from, to, 0.0)]
  report = report_on(plant_file())
  expect report.ranks() == true_ranks
  report.expect_times_of_a([
    "used 19800",
    "excluded: no water flowing 1",
    "excluded: next to a stop in cooling 1799",
  ])
}

test "a stop that's under five minutes after the period costs its last interval" {
  Peers.spells = [reads("A-flow", "6:04:59", "6:05", 0.0)]
  report = report_on(plant_file())
  expect report.ranks() == true_ranks
  report.expect_times_of_a(["used 21300", "excluded: next to a stop in cooling 300"])
}

test "a stop that's five minutes after the period costs none of it" {
  Peers.spells = [reads("A-flow", "6:05", "6:05:01", 0.0)]
  report = report_on(plant_file())
  expect report.ranks() == true_ranks
  report.expect_times_of_a(["used 21600"])
}

// ## How long a stop lasts

// A's flow has one sample of 0 at 1:00, and no other until it restarts at 2:00.
fn stop_for_an_hour(kilowatts: F64) -> List<Spell> {
  [
    always_reads("B", 74.0),
    silent("A-flow", "1:00", "2:00"),
    reads("A-flow", "1:00", "1:00:01", 0.0),
    reads("A", "1:00", "2:00", kilowatts),
    reads("A", "2:00", "2:20", 140.0),
  ]
}

const loads_around_the_stop: List<Text> = [
  "400-500 A 419 5.99 0.588 4.58 1",
  "400-500 B 419 5.66 0.621 6.00 2",
]

test "the restart after a long stop that only the flow shows isn't used" {
  Peers.spells = stop_for_an_hour(12.0)
  report = report_on(plant_file())
  expect report.loads() == loads_around_the_stop
  report.expect_times_of_a([
    "used 16500",
    "excluded: flow sensor silent 2700",
    "excluded: no water flowing 900",
    "excluded: next to a stop in cooling 1500",
  ])
}

test "the restart after a long stop that's left out isn't used" {
  Peers.spells = stop_for_an_hour(140.0)
  report = report_on(plant_file(leave_out: [stretch("A", "1:00", "2:00", "test")]))
  expect report.loads() == loads_around_the_stop
  report.expect_times_of_a([
    "used 16500",
    "excluded: left out (test) 3600",
    "excluded: next to a stop in cooling 1500",
  ])
}

// The flow is read from the startup time, three hours and its freshness limit before the period.
test "a stop lasts into the period from as far back as the water is read" {
  (from, to, times) = each<(Str, Str, List<Text>)>(
    ("-3:35", "-3:34:59", ["used 20400", "excluded: next to a stop in cooling 1200"]),
    ("-3:36", "-3:35:59", ["used 21600"]),
  )
  Peers.spells = [silent("A-flow", from, "0:00"), reads("A-flow", from, to, 0.0)]
  report = report_on(plant_file())
  expect report.ranks() == true_ranks
  report.expect_times_of_a(times)
}

test "a long silence alone isn't a stop" {
  Peers.spells = [silent("A-flow", "1:01", "4:00")]
  report = report_on(plant_file())
  expect report.ranks() == true_ranks
  report.expect_times_of_a(["used 11700", "excluded: flow sensor silent 9900"])
}

import ./history { Value }

// Each L/s is 41.9 kW of cooling.
fn used(
  start: Int,
  end: Int,
  liters_per_second: Value,
  watts: Value,
  interval_end: Int,
) -> Stretch {
  sample = Sample { flow: liters_per_second * 1000, entering: 17_000, leaving: 7_000, watts }
  Stretch { span: Span { start, end }, verdict: :used(sample), interval_end }
}

fn excluded(start: Int, end: Int, reason: Reason) -> Stretch {
  Stretch { span: Span { start, end }, verdict: :excluded(reason), interval_end: end }
}

test "time and energy add up by band and by reason" {
  account = of_stretches(
    [
      excluded(0, 5, :off),
      used(5, 15, 1, 10_000, interval_end: 15),
      used(15, 25, 5, 40_000, interval_end: 25),
      excluded(25, 27, :flow_silent),
      used(27, 35, 2, 20_000, interval_end: 35),
      excluded(35, 42, :off),
    ],
    100_000,
  )

  expect account.used == Map.of_pairs([
    (0, Evidence { seconds: 18, cooling_joules: 1_089_400, electric_joules: 260_000 }),
    (2, Evidence { seconds: 10, cooling_joules: 2_095_000, electric_joules: 400_000 }),
  ])
  expect account.excluded_seconds == Map.of_pairs([(Reason.off, 12), (Reason.flow_silent, 2)])
  expect account.used_seconds() == 28
}

test "a load that swings within one of the meter's intervals counts at its average" {
  swing = [
    used(0, 4, 1, 25_000, interval_end: 10),
    excluded(4, 6, :flow_faulty),
    used(6, 10, 5, 25_000, interval_end: 10),
  ]
  expect of_stretches(swing, 100_000).used == Map.of_pairs([
    (1, Evidence { seconds: 8, cooling_joules: 1_005_600, electric_joules: 200_000 }),
  ])
}

test "a load on the edge of two bands is in the upper one" {
  steady = [used(0, 10, 1, 10_000, interval_end: 10)]
  expect of_stretches(steady, 41_900).used.keys() == [1]
  expect of_stretches(steady, 41_901).used.keys() == [0]
}

import ./plant { Chiller }

const day = Span { start: 0, end: 86_400 }

fn chiller(name: Str) -> Chiller {
  Chiller { name, flow: "flow", entering: "entering", leaving: "leaving", meter: name }
}

fn two_chillers() -> Plant { Plant { chillers: [chiller("A"), chiller("B")] } }

// A day with these `(seconds, kW of cooling, kW of electricity)`, and the chiller off for the rest.
fn day_of(loads: [(Int, Int, Int)]) -> Account {
  used = Map.of(loads, ((seconds, cooling, electric)) => {
    cooling_joules = i128(seconds * cooling * 1000)
    electric_joules = i128(seconds * electric * 1000)
    (Condition { load: cooling / 100 }, Evidence { seconds, cooling_joules, electric_joules })
  })

  off = 86_400 - 60 - loads.sum(load => load.0)
  Account { used, excluded_seconds: Map.of_pairs([(Reason.flow_silent, 60), (Reason.off, off)]) }
}

test "a whole report" {
  a = day_of([(7200, 1050, 210), (9000, 250, 50), (7199, 350, 35), (7200, 450, 90)])
  b = day_of([(7200, 240, 60), (7200, 360, 60), (7200, 1020, 170), (7200, 400, 80)])
  expect text(two_chillers(), day, [a, b]) == """
    From 1970-01-01T00:00:00.000Z to 1970-01-02T00:00:00.000Z

    A ranks first at 200-300, 400-500 kW.
    B ranks first at 400-500, 1000-1100 kW.
    A chiller needs 120 minutes of evidence at a load to be ranked there.

    Load (kW)  Chiller  Mean load    COP  kW/ton  Hours  Rank
    200-300    A              250   5.00   0.703   2.50  1
    200-300    B              240   4.00   0.879   2.00  2
    300-400    A              350  10.00   0.352   1.99  too little evidence
    300-400    B              360   6.00   0.586   2.00  nothing to compare with
    400-500    A              450   5.00   0.703   2.00  1
    400-500    B              400   5.00   0.703   2.00  1
    1000-1100  A             1050   5.00   0.703   2.00  2
    1000-1100  B             1020   6.00   0.586   2.00  1

    Chiller  Time                          Seconds  Hours
    A        used                            30599   8.49
    A        excluded: chiller off           55741  15.48
    A        excluded: flow sensor silent       60   0.01
    A        whole period                    86400  24.00
    B        used                            28800   8.00
    B        excluded: chiller off           57540  15.98
    B        excluded: flow sensor silent       60   0.01
    B        whole period                    86400  24.00

    """
}

test "chillers that never ran at the same load aren't ranked" {
  report = text(two_chillers(), day, [day_of([(9000, 250, 50)]), day_of([(9000, 350, 50)])])
  expect report.contains("No load has 120 minutes of evidence from each of two chillers.")
  expect not report.contains("ranks first")
}

test "with no evidence there's no table of loads" {
  expect not text(two_chillers(), day, [day_of([]), day_of([])]).contains("COP")
}

test "a chiller that never ran at a load takes nobody's place there" {
  plant = Plant { chillers: [chiller("A"), chiller("B"), chiller("C")] }
  a = day_of([(7200, 350, 50)])
  b = day_of([(7200, 250, 60), (7199, 350, 35)])
  c = day_of([(7200, 250, 50), (7200, 350, 70)])
  sections = text(plant, day, [a, b, c]).split_text("\n\n").list()
  expect sections[1] == """
    A ranks first at 300-400 kW.
    C ranks first at 200-300 kW.
    A chiller needs 120 minutes of evidence at a load to be ranked there.
    """
  expect sections[2] == """
    Load (kW)  Chiller  Mean load    COP  kW/ton  Hours  Rank
    200-300    B              250   4.17   0.844   2.00  2
    200-300    C              250   5.00   0.703   2.00  1
    300-400    A              350   7.00   0.502   2.00  1
    300-400    B              350  10.00   0.352   1.99  too little evidence
    300-400    C              350   5.00   0.703   2.00  2
    """
}

test "each reason is printed in its own words, beside its own seconds" {
  excluded_seconds = Map.of_pairs([
    (Reason.left_out_reading, 12),
    (Reason.condenser_faulty, 19),
    (Reason.condenser_silent, 18),
    (Reason.near_stop, 15),
    (Reason.cop_too_high, 14),
    (Reason.not_cooling, 13),
    (Reason.no_flow, 12),
    (Reason.leaving_faulty, 11),
    (Reason.leaving_silent, 10),
    (Reason.entering_faulty, 9),
    (Reason.entering_silent, 8),
    (Reason.flow_faulty, 7),
    (Reason.flow_silent, 6),
    (Reason.near_power_gap, 5),
    (Reason.stopping, 4),
    (Reason.starting, 3),
    (Reason.off, 2),
    (Reason.power_missing, 1),
  ])
  flawed_seconds = Map.of_pairs([
    (Flaw.partly_cop_too_high, 21),
    (Flaw.partly_left_out, 8),
    (Flaw.cop_too_low, 17),
    (Flaw.too_little_usable, 16),
  ])
  expect excluded_seconds.size == Reason.all.size and flawed_seconds.size == Flaw.all.size

  plant = Plant { chillers: [chiller("A")] }
  own = Account { used: Map(), excluded_seconds, flawed_seconds }
  expect time_table(plant, Span { start: 0, end: 231 }, [own]) == """
    Chiller  Time                                           Seconds  Hours
    A        used                                                 0   0.00
    A        excluded: no power reading                           1   0.00
    A        excluded: chiller off                                2   0.00
    A        excluded: starting up                                3   0.00
    A        excluded: shutting down                              4   0.00
    A        excluded: next to a gap in power readings            5   0.00
    A        excluded: flow sensor silent                         6   0.00
    A        excluded: flow sensor faulty                         7   0.00
    A        excluded: entering temperature sensor silent         8   0.00
    A        excluded: entering temperature sensor faulty         9   0.00
    A        excluded: leaving temperature sensor silent         10   0.00
    A        excluded: leaving temperature sensor faulty         11   0.00
    A        excluded: condenser temperature sensor silent       18   0.00
    A        excluded: condenser temperature sensor faulty       19   0.00
    A        excluded: no water flowing                          12   0.00
    A        excluded: water not being cooled                    13   0.00
    A        excluded: efficiency too high to be true            14   0.00
    A        excluded: next to efficiency too high               21   0.00
    A        excluded: next to a stop in cooling                 15   0.00
    A        excluded: too little of the meter interval          16   0.00
    A        excluded: next to time left out                     20   0.00
    A        excluded: efficiency too low to be true             17   0.00
    A        whole period                                       231   0.06

    """
}

// ## With condenser points

fn condensers_of(names: [Str]) -> Plant {
  Plant { chillers: names.map(name => Chiller { ..chiller(name), condenser: "tower" }) }
}

// Two hours at each of these `(kW of cooling, thousandths of a °C, kW of electricity)`.
fn runs_at(conditions: [(Int, Int, Int)]) -> Account {
  used = Map.of(conditions, ((cooling, thousandths, electric)) => {
    evidence = Evidence {
      seconds: 7200,
      cooling_joules: i128(7200 * cooling * 1000),
      electric_joules: i128(7200 * electric * 1000),
      condenser_total: i128(7200 * thousandths * 9),
    }

    (Condition { load: cooling / 100, condenser: thousandths.floor_div(2000) }, evidence)
  })

  Account { used, excluded_seconds: Map() }
}

test "rows go by load and then temperature, and first places by chiller and then temperature" {
  a = runs_at([(1050, 19_946, 210), (250, 19_000, 50), (1050, -2_250, 150), (250, -40, 50)])
  b = runs_at([(250, -50, 40), (250, 19_950, 60), (1050, 19_000, 250), (1050, -2_251, 175)])
  sections = text(condensers_of(["A", "B"]), day, [a, b]).split_text("\n\n").list()
  expect sections[1] == """
    A uses 12.4% less electricity than B, on 8.00 hours in like conditions.
    A ranks first at 1000-1100 kW with the condenser at -4 to -2 degC.
    A ranks first at 200-300, 1000-1100 kW with the condenser at 18 to 20 degC.
    B ranks first at 200-300 kW with the condenser at -2 to 0 degC.
    A chiller needs 120 minutes of evidence at a load and condenser temperature to be ranked there.
    """
  expect sections[2] == """
    Load (kW)  Condenser (degC)  Chiller  Mean load  Mean condenser   COP  kW/ton  Hours  Rank
    200-300    -2 to 0           A              250             0.0  5.00   0.703   2.00  2
    200-300    -2 to 0           B              250             0.0  6.25   0.563   2.00  1
    200-300    18 to 20          A              250            19.0  5.00   0.703   2.00  1
    200-300    18 to 20          B              250            20.0  4.17   0.844   2.00  2
    1000-1100  -4 to -2          A             1050            -2.2  7.00   0.502   2.00  1
    1000-1100  -4 to -2          B             1050            -2.3  6.00   0.586   2.00  2
    1000-1100  18 to 20          A             1050            19.9  5.00   0.703   2.00  1
    1000-1100  18 to 20          B             1050            19.0  4.20   0.837   2.00  2
    """
}

test "a lone chiller has no pair, and a pair with no evidence has too little" {
  needs = "A chiller needs 120 minutes of evidence at a load and condenser temperature to be ranked there."
  expect text(condensers_of(["A"]), day, [runs_at([(250, 19_000, 50)])]).split_text("\n\n").get(1)
    == needs
  sections =
    text(condensers_of(["B", "A"]), day, [runs_at([]), runs_at([])]).split_text("\n\n").list()
  expect sections[1] == "B and A have too little evidence in like conditions.\n{needs}"
  expect sections.size == 3
}

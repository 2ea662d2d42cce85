import ./plant { Chiller }

const day = Span { start: 0, end: 86_400 }

fn chiller(name: Str) -> Chiller {
  Chiller { name, flow: "flow", entering: "entering", leaving: "leaving", meter: name }
}

fn two_chillers() -> Plant { Plant { chillers: [chiller("A"), chiller("B")] } }

// A day with these `(seconds, kW of cooling, kW of electricity)`, and the chiller off for the rest.
fn day_of(loads: [(Int, Int, Int)]) -> Account {
  used = Map.of(loads, ((seconds, cooling, electric)) => {
    cooling_joules = i128(seconds * cooling * 1000)
    electric_joules = i128(seconds * electric * 1000)
    (cooling / 100, Evidence { seconds, cooling_joules, electric_joules })
  })

  off = 86_400 - 60 - loads.sum(load => load.0)
  Account { used, excluded_seconds: Map.of_pairs([(Reason.flow_silent, 60), (Reason.off, off)]) }
}

test "a whole report" {
  a = day_of([(7200, 1050, 210), (9000, 250, 50), (7199, 350, 35), (7200, 450, 90)])
  b = day_of([(7200, 240, 60), (7200, 360, 60), (7200, 1020, 170), (7200, 400, 80)])
  expect text(two_chillers(), day, [a, b]) == """
    From 1970-01-01T00:00:00.000Z to 1970-01-02T00:00:00.000Z

    A ranks first at 200-300, 400-500 kW.
    B ranks first at 400-500, 1000-1100 kW.
    A chiller needs 120 minutes of evidence at a load to be ranked there.

    Load (kW)  Chiller  Mean load    COP  kW/ton  Hours  Rank
    200-300    A              250   5.00   0.703   2.50  1
    200-300    B              240   4.00   0.879   2.00  2
    300-400    A              350  10.00   0.352   1.99  too little evidence
    300-400    B              360   6.00   0.586   2.00  nothing to compare with
    400-500    A              450   5.00   0.703   2.00  1
    400-500    B              400   5.00   0.703   2.00  1
    1000-1100  A             1050   5.00   0.703   2.00  2
    1000-1100  B             1020   6.00   0.586   2.00  1

    Chiller  Time                          Seconds  Hours
    A        used                            30599   8.49
    A        excluded: chiller off           55741  15.48
    A        excluded: flow sensor silent       60   0.01
    A        whole period                    86400  24.00
    B        used                            28800   8.00
    B        excluded: chiller off           57540  15.98
    B        excluded: flow sensor silent       60   0.01
    B        whole period                    86400  24.00

    """
}

test "chillers that never ran at the same load aren't ranked" {
  report = text(two_chillers(), day, [day_of([(9000, 250, 50)]), day_of([(9000, 350, 50)])])
  expect report.contains("No load has 120 minutes of evidence from each of two chillers.")
  expect not report.contains("ranks first")
}

test "with no evidence there's no table of loads" {
  expect not text(two_chillers(), day, [day_of([]), day_of([])]).contains("COP")
}

// Chillers that run in different weather, and are compared like with like.
import server/scenarios { Peers, run_command }
import ../fixtures/building { Building, Spell, always_reads, faulty, reads, silent }
import ../fixtures/tool { command, plant_file, refusal, report_on, run_on, stretch, with_plant }

with scenarios
with Peers = Building { spells: seasons() }

// Each chiller's condenser is at 19 °C until its weather turns, and then at 27 °C.
fn seasons() -> List<Spell> {
  [
    ("A", "4:00", 60.0, 88.0),
    ("B", "2:00", 55.0, 80.0),
    ("C", "3:00", 45.0, 100.0),
    ("D", "1:00", 55.0, 80.0),
  ].flat_map(((name, turn, mild_kilowatts, warm_kilowatts)) => [
    always_reads("{name}-condenser", 19.0),
    reads("{name}-condenser", turn, "24:00", 27.0),
    always_reads(name, mild_kilowatts),
    reads(name, turn, "24:00", warm_kilowatts),
  ])
}

const own_points: [Str] = ["A-condenser", "B-condenser"]

// ## Like with like

const like_for_like = """
  From 2026-07-01T00:00:00.000Z to 2026-07-01T06:00:00.000Z

  B uses 8.8% less electricity than A, on 4.00 hours in like conditions.
  B ranks first at 400-500 kW with the condenser at 18 to 20 degC.
  B ranks first at 400-500 kW with the condenser at 26 to 28 degC.
  A chiller needs 120 minutes of evidence at a load and condenser temperature to be ranked there.

  Load (kW)  Condenser (degC)  Chiller  Mean load  Mean condenser   COP  kW/ton  Hours  Rank
  400-500    18 to 20          A              419            19.0  6.98   0.504   4.00  2
  400-500    18 to 20          B              419            19.0  7.62   0.462   2.00  1
  400-500    26 to 28          A              419            27.0  4.76   0.739   2.00  2
  400-500    26 to 28          B              419            27.0  5.24   0.671   4.00  1

  Chiller  Time          Seconds  Hours
  A        used            21600   6.00
  A        whole period    21600   6.00
  B        used            21600   6.00
  B        whole period    21600   6.00

  """

test "like is compared with like, in any unit and with any size of page" {
  Peers.condenser_unit = each("degC", "degF", "K")
  Peers.page_size = each(7, 1000)
  expect report_on(plant_file(condensers: own_points)).sections.join("\n\n") == like_for_like
}

test "whatever fails, the comparison is right or there isn't one" {
  with_plant(plant_file(condensers: own_points), () => {
    run = simulate(() => run_command(command()))
    expect run.stdout == if run.exit_code == 0 { like_for_like } else { "" }
  })
}

test "with no condenser points, the chiller that ran in mild weather ranks first" {
  settings = each("", `"condenser_unit": "degF", "condenser_band_width": 5`)
  expect report_on(plant_file(settings: settings)).sections[1..3].join("\n\n") == """
    A ranks first at 400-500 kW.
    A chiller needs 120 minutes of evidence at a load to be ranked there.

    Load (kW)  Chiller  Mean load   COP  kW/ton  Hours  Rank
    400-500    A              419  6.04   0.582   6.00  1
    400-500    B              419  5.85   0.602   6.00  2
    """
}

test "chillers that share a condenser point are in the same conditions" {
  expect report_on(plant_file(condensers: ["B-condenser", "B-condenser"])).loads() == [
    "400-500 18 to 20 A 419 19.0 6.98 0.504 2.00 2",
    "400-500 18 to 20 B 419 19.0 7.62 0.462 2.00 1",
    "400-500 26 to 28 A 419 27.0 5.66 0.621 4.00 1",
    "400-500 26 to 28 B 419 27.0 5.24 0.671 4.00 2",
  ]
}

test "the minimum of evidence is for each condition" {
  report = report_on(plant_file(condensers: own_points, settings: `"min_evidence_minutes": 121`))
  expect report.summary == [
    "A and B have too little evidence in like conditions.",
    "A chiller needs 121 minutes of evidence at a load and condenser temperature to be ranked there.",
  ]
  expect report.loads() == [
    "400-500 18 to 20 A 419 19.0 6.98 0.504 4.00 nothing to compare with",
    "400-500 18 to 20 B 419 19.0 7.62 0.462 2.00 too little evidence",
    "400-500 26 to 28 A 419 27.0 4.76 0.739 2.00 too little evidence",
    "400-500 26 to 28 B 419 27.0 5.24 0.671 4.00 nothing to compare with",
  ]
}

test "four chillers are ranked in each condition, and compared in pairs" {
  names = ["A", "B", "C", "D"]
  report = report_on(plant_file(names, own_points + ["C-condenser", "D-condenser"]))
  expect report.loads() == [
    "400-500 18 to 20 A 419 19.0 6.98 0.504 4.00 3",
    "400-500 18 to 20 B 419 19.0 7.62 0.462 2.00 2",
    "400-500 18 to 20 C 419 19.0 9.31 0.378 3.00 1",
    "400-500 18 to 20 D 419 19.0 7.62 0.462 1.00 too little evidence",
    "400-500 26 to 28 A 419 27.0 4.76 0.739 2.00 3",
    "400-500 26 to 28 B 419 27.0 5.24 0.671 4.00 1",
    "400-500 26 to 28 C 419 27.0 4.19 0.839 3.00 4",
    "400-500 26 to 28 D 419 27.0 5.24 0.671 5.00 1",
  ]
  expect report.sections[1] == """
    B uses 8.8% less electricity than A, on 4.00 hours in like conditions.
    C uses 5.9% less electricity than A, on 5.00 hours in like conditions.
    D uses 9.1% less electricity than A, on 2.00 hours in like conditions.
    B uses 10.3% less electricity than C, on 5.00 hours in like conditions.
    B and D are level, on 4.00 hours in like conditions.
    D uses 20.0% less electricity than C, on 3.00 hours in like conditions.
    B ranks first at 400-500 kW with the condenser at 26 to 28 degC.
    C ranks first at 400-500 kW with the condenser at 18 to 20 degC.
    D ranks first at 400-500 kW with the condenser at 26 to 28 degC.
    A chiller needs 120 minutes of evidence at a load and condenser temperature to be ranked there.
    """
}

test "time that's left out isn't evidence for the percentage" {
  cleaning = stretch("A", "4:00", "4:30", "tube cleaning")
  report = report_on(plant_file(condensers: own_points, leave_out: [cleaning]))
  expect report.summary[0]
    == "B uses 8.3% less electricity than A, on 2.00 hours in like conditions."
  expect report.loads().last_items(2) == [
    "400-500 26 to 28 A 419 27.0 4.76 0.739 1.50 too little evidence",
    "400-500 26 to 28 B 419 27.0 5.24 0.671 4.00 nothing to compare with",
  ]
}

// ## Bands of temperature

fn loads_of_a() -> List<Text> {
  report_on(plant_file(condensers: own_points)).loads().filter(row => row.contains(" A "))
}

// 20 °C is 68 °F.
test "a steady condenser has one band, whatever unit it's sent in" {
  (celsius, band, mean, rank) = each(
    (19.994, "18 to 20", "20.0", "2"),
    (19.995, "20 to 22", "20.0", "nothing to compare with"),
    (20.0, "20 to 22", "20.0", "nothing to compare with"),
    (-0.5, "-2 to 0", "-0.5", "nothing to compare with"),
    (-50.0, "-50 to -48", "-50.0", "nothing to compare with"),
  )
  Peers.spells.push(always_reads("A-condenser", celsius))
  Peers.condenser_unit = each("degC", "degF", "K")
  expect loads_of_a() == ["400-500 {band} A 419 {mean} 6.04 0.582 6.00 {rank}"]
}

test "the bands may be in degF" {
  Peers.spells.push(always_reads("A-condenser", (each(70.0, 69.995) - 32.0) / 1.8))
  Peers.condenser_unit = each("degC", "degF")
  settings = `"condenser_unit": "degF", "condenser_band_width": 5`
  report = report_on(plant_file(condensers: own_points, settings: settings))
  expect report.sections[2].starts_with("Load (kW)  Condenser (degF)  Chiller")
  expect report.loads() == [
    "400-500 65 to 70 B 419 66.2 7.62 0.462 2.00 nothing to compare with",
    "400-500 70 to 75 A 419 70.0 6.04 0.582 6.00 nothing to compare with",
    "400-500 80 to 85 B 419 80.6 5.24 0.671 4.00 nothing to compare with",
  ]
}

test "a whole interval counts at its mean condenser temperature" {
  Peers.spells.push(reads("A-condenser", "1:00", "1:01", 24.0))
  expect loads_of_a() == [
    "400-500 18 to 20 A 419 19.0 6.98 0.504 3.91 2",
    "400-500 20 to 22 A 419 20.0 6.98 0.504 0.08 too little evidence",
    "400-500 26 to 28 A 419 27.0 4.76 0.739 2.00 2",
  ]
}

// ## A condenser sensor that's silent or faulty

test "a condenser's last reading only holds for the temperatures' freshness limit" {
  Peers.spells.push(silent("A-condenser", "3:01", "24:00"))
  report = report_on(plant_file(condensers: own_points))
  report.expect_times_of_a(["used 11700", "excluded: condenser temperature sensor silent 9900"])
  expect report.summary[0]
    == "B uses 8.3% less electricity than A, on 2.00 hours in like conditions."
}

test "a condenser's freshness limit is the plant file's for temperatures" {
  Peers.spells.push(silent("A-condenser", "3:01", "24:00"))
  settings = `"freshness_minutes": {"flow": 60, "temperature": 5}`
  report = report_on(plant_file(condensers: own_points, settings: settings))
  report.expect_times_of_a(["used 11100", "excluded: condenser temperature sensor silent 10500"])
}

test "a condenser may be faulty for a quarter of an interval" {
  Peers.spells.push(faulty("A-condenser", "1:00", "1:01:15"))
  report = report_on(plant_file(condensers: own_points))
  report.expect_times_of_a(["used 21525", "excluded: condenser temperature sensor faulty 75"])
}

test "a condenser that's faulty for over a quarter of an interval leaves too little of it" {
  Peers.spells.push(faulty("A-condenser", "1:00", "1:01:16"))
  report_on(plant_file(condensers: own_points)).expect_times_of_a([
    "used 21300",
    "excluded: condenser temperature sensor faulty 76",
    "excluded: too little of the meter interval 224",
  ])
}

test "a condenser below -50 °C is faulty" {
  Peers.spells.push(always_reads("A-condenser", -50.01))
  report = report_on(plant_file(condensers: own_points))
  expect not report.sections[2].contains(" A ")
  report.expect_times_of_a(["used 0", "excluded: condenser temperature sensor faulty 21600"])
}

test "a condenser point that can't be read is named, and there's no report" {
  Peers.condenser_unit = "gpm"
  (point, why) = each(
    ("unknown", "the peer refused it: 404"),
    ("A-condenser", `"gpm" isn't a known unit of temperature`),
  )
  expect run_on(plant_file(condensers: [point, point]))
    == refusal(1, "can't read {point} from the trend server: {why}")
}

import ./evaporator { Water }
import ./history { History, Value, history_of }
import ./operation { Operation }

// Each L/s is 41.9 kW of cooling.
fn usable(
  start: Int,
  end: Int,
  liters_per_second: Value,
  watts: Value,
  interval_end: Int,
) -> Segment {
  snapshot = Snapshot { flow: liters_per_second * 1000, entering: 17_000, leaving: 7_000, watts }
  Segment { span: Span { start, end }, verdict: :usable(snapshot, interval_end) }
}

fn excluded(start: Int, end: Int, reason: Reason) -> Segment {
  Segment { span: Span { start, end }, verdict: :excluded(reason) }
}

// The meter's intervals are 10 s long.
fn of_segments(segments: [Segment], band_watts: BandWatts) -> Account {
  Timeline { segments, interval_seconds: 10 }.add_up(Scale { band_watts })
}

test "time and energy add up by band and by reason" {
  account = of_segments(
    [
      excluded(0, 5, :off),
      usable(5, 15, 1, 10_000, interval_end: 15),
      usable(15, 25, 5, 40_000, interval_end: 25),
      excluded(25, 27, :flow_silent),
      usable(27, 35, 2, 20_000, interval_end: 35),
      excluded(35, 42, :off),
    ],
    band_watts: 100_000,
  )

  expect account.used == Map.of_pairs([
    (
      Condition { load: 0 },
      Evidence { seconds: 18, cooling_joules: 1_089_400, electric_joules: 260_000 },
    ),
    (
      Condition { load: 2 },
      Evidence { seconds: 10, cooling_joules: 2_095_000, electric_joules: 400_000 },
    ),
  ])
  expect account.excluded_seconds == Map.of_pairs([(Reason.off, 12), (Reason.flow_silent, 2)])
  expect account.flawed_seconds.is_empty()
  expect account.used_seconds() == 28
}

test "a load that swings within one of the meter's intervals counts at its average" {
  swing = [
    usable(0, 4, 1, 25_000, interval_end: 10),
    excluded(4, 6, :flow_faulty),
    usable(6, 10, 5, 25_000, interval_end: 10),
  ]
  expect of_segments(swing, band_watts: 100_000).used == Map.of_pairs([
    (
      Condition { load: 1 },
      Evidence { seconds: 8, cooling_joules: 1_005_600, electric_joules: 200_000 },
    ),
  ])
}

test "a load on the edge of two bands is in the upper one" {
  steady = [usable(0, 10, 1, 10_000, interval_end: 10)]
  expect of_segments(steady, band_watts: 41_900).used.keys() == [Condition { load: 1 }]
  expect of_segments(steady, band_watts: 41_901).used.keys() == [Condition { load: 0 }]
}

// ## A model that judges each of the meter's intervals by itself

// Flow and power are both in steps that are worth 41.9 kW, so a COP is the one over the other, and
// often lands on a limit. The top step of power is absurd, and so may one second's flow be.
const step_watts = 41_900

type FlowSteps = Int where 1 <= it <= 5
type PowerSteps = Int where 1 <= it <= 12
type Length = Int where 1 <= it <= 8
type Offset = Int where 0 <= it <= 7

// The condenser is near a whole degree, so that a mean often lands on the edge of a band.
type Degree = Int where -3 <= it <= 3
type Thousandths = Int where -10 <= it <= 1

// One of the meter's intervals, with readings for each second in which a sensor isn't faulty.
data Slot {
  power: PowerSteps,
  flows: [FlowSteps; 8],
  spike: Offset?,
  faults: Set<Offset>,
  degree: Degree,
  drift: [Thousandths; 8],
  condenser_fault: Offset?,
}

type Slots = List<Slot> where it.size <= 6

fn Slot.watts(self) -> Value {
  if @power == 12 { 65_535_000 } else { @power * step_watts }
}

fn Slot.flow_steps(self, late: Int) -> Int {
  if @spike == late { 100 } else { @flows[late] }
}

// The condenser's reading, in thousandths of a degree of any unit.
fn Slot.thousandths(self, late: Int) -> Int { @degree * 1000 + @drift[late] }

fn in_steps(thousandths: Int, unit: degrees.Unit) -> Value {
  if unit is :celsius { 9 * thousandths } else { 5 * (thousandths - 32_000) }
}

// The chiller is already running before the first slot, and goes on after the last. Its water's
// temperatures are read once, before any time that's left out.
fn account_of(
  slots: [Slot],
  length: Length,
  left_out: [Stretch],
  period: Span,
  bands: degrees.Bands,
  has_condenser: Bool,
) -> Account {
  var power = List<(Int, Value?)>(), flow = List<(Int, Value?)>(), warmth = List<(Int, Value?)>()
  for index in -1..=slots.size {
    power.push((index * length, slots.get(index)?.watts() else step_watts))
    slot = slots.get(index) else continue
    for late in 0..length {
      rate: Value? = if slot.faults.has(late) { none } else { slot.flow_steps(late) * 1000 }
      flow.push((index * length + late, rate))
      steps = in_steps(slot.thousandths(late), bands.unit)
      warmth.push((index * length + late, if slot.condenser_fault == late { none } else { steps }))
    }
  }

  water = Water {
    flow: history_of(1, flow),
    entering: history_of(100, [(-3, 17_000)]),
    leaving: history_of(100, [(-3, 7_000)]),
  }

  operation = Operation(history_of(length, power), 10_000, 0)
  condenser: History? = if has_condenser { history_of(1, warmth) } else { none }
  of_period(Records { operation, water, condenser, left_out }, period, 100_000, bands)
}

// Each has its start, its length and its `why`. Most are short, to leave most of an interval.
type Start = Int where -2 <= it <= 48
type Why = Int where 1 <= it <= 2
type Listed = List<(Start, Length, Why)> where it.size <= 3

fn stretches_in(listed: Listed) -> List<Stretch> {
  listed.map(((start, length, why)) => {
    Stretch { span: Span { start, end: start + max(1, 3 * length - 12) }, why: "why {why}" }
  })
}

fn why_at(left_out: [Stretch], second: Int) -> Text? {
  left_out.first_where(stretch => stretch.span.start <= second < stretch.span.end)?.why
}

// The evidence in each condition, and the seconds under each `why`, reason and flaw.
fn model_account(
  slots: [Slot],
  length: Length,
  left_out: [Stretch],
  period: Span,
  bands: degrees.Bands,
  has_condenser: Bool,
) -> (Map<Condition, Evidence>, Map<Text, Int>) {
  var used = Map<Condition, Evidence>(), excluded = Map<Text, Int>()
  for index, slot in slots {
    var seconds = 0, cooling = 0, readings = List<Int>(), has_left_out = false
    var has_too_high = false
    for late in 0..length {
      why = why_at(left_out, index * length + late)
      if why is not none { has_left_out = true }
      if not (period.start <= index * length + late < period.end) { continue }
      if why is some(label) {
        excluded.increment(label)
      } else if slot.faults.has(late) {
        excluded.increment("flow_faulty")
      } else if has_condenser and slot.condenser_fault == late {
        excluded.increment("condenser_faulty")
      } else if F64(slot.flow_steps(late) * step_watts) / F64(slot.watts()) > 20.0 {
        excluded.increment("cop_too_high")
        has_too_high = true
      } else {
        if has_condenser { readings.push(slot.thousandths(late)) }
        seconds += 1
        cooling += slot.flow_steps(late) * step_watts
      }
    }

    if seconds == 0 { continue }
    electricity = slot.watts() * seconds
    if F64(seconds) / F64(length) < 0.75 {
      excluded.get_or_insert("too_little_usable", 0) += seconds
    } else if has_left_out {
      excluded.get_or_insert("partly_left_out", 0) += seconds
    } else if has_too_high {
      excluded.get_or_insert("partly_cop_too_high", 0) += seconds
    } else if F64(cooling) / F64(electricity) < 0.5 {
      excluded.get_or_insert("cop_too_low", 0) += seconds
    } else {
      mean = (F64(readings.sum()) / F64(10 * seconds) + 0.5).floor() / 100.0
      condenser = if has_condenser { (mean / F64(bands.width)).floor().to_int() } else { none }
      edit total =
        used.get_or_insert(Condition { load: cooling / seconds / 100_000, condenser }, Evidence {})
      total.seconds += seconds
      total.cooling_joules += cooling
      total.electric_joules += electricity
      total.condenser_total += readings.sum(reading => Int(in_steps(reading, bands.unit)))
    }
  }

  (used, excluded)
}

test "whatever is read or missed, only the intervals that can be believed are evidence" (
  slots: Slots,
  length: Length,
  listed: Listed,
  cut_from_start: Offset,
  cut_from_end: Offset,
  bands: degrees.Bands,
) {
  end = slots.size * length - cut_from_end
  if end <= cut_from_start { return }
  period = Span { start: cut_from_start, end }
  has_condenser = each(false, true)
  left_out = each(List<Stretch>(), stretches_in(listed))
  found = account_of(slots, length, left_out, period, bands, has_condenser)
  var by_name =
    Map.of_pairs(found.excluded_seconds.map((reason, total) => ("{reason.name}", total)))
  for flaw, seconds in found.flawed_seconds { by_name["{flaw.name}"] = seconds }
  for why, seconds in found.left_out_seconds { by_name[why] = seconds }
  expect (found.used, by_name)
    == model_account(slots, length, left_out, period, bands, has_condenser)
}

// A false reading in one second also changes its interval's average power. That power decides
// whether a spike in the interval is too efficient, so with spikes only the evidence is the same.
test "false readings in time that's left out change nothing" (
  slots: Slots,
  length: Length,
  listed: Listed,
  lie: Slot,
  bands: degrees.Bands,
) {
  if slots.is_empty() { return }
  left_out = stretches_in(listed)
  has_spikes = each(false, true)
  true_slots = if has_spikes { slots } else { slots.map(slot => Slot { ..slot, spike: none }) }
  var misread = copy true_slots
  for second in 0..slots.size * length {
    if why_at(left_out, second) is none { continue }
    edit slot = misread[second / length]
    late = second % length
    slot.power = lie.power
    slot.flows[late] = lie.flows[late]
    slot.drift[late] = lie.drift[late]
  }

  period = Span { start: 0, end: slots.size * length }
  found = account_of(misread, length, left_out, period, bands, true)
  expected = account_of(true_slots, length, left_out, period, bands, true)
  expect if has_spikes { found.used == expected.used } else { found == expected }
}

// ## Sensors that are read now and then

type Pace = Int where 1 <= it <= 12

// A reading every `pace` seconds, which is `error` too high if it's taken in `left_out`.
fn misread_sensor(pace: Pace, truth: Value, error: Int, left_out: [Stretch]) -> History {
  var readings = List<(Int, Value?)>()
  for index in 0..60 / pace {
    at = index * pace - 2
    readings.push((at, if why_at(left_out, at) is none { truth } else { truth + error }))
  }

  history_of(12, readings)
}

test "a believable reading that's left out changes nothing, however long it holds" (
  paces: [Pace; 4],
  listed: Listed,
  start: Offset,
) {
  left_out = stretches_in(listed)
  var power = List<(Int, Value?)>()
  for at in -4..52 by 4 { power.push((at, 70_000)) }
  operation = Operation(history_of(4, power), 10_000, 0)
  bands = degrees.Bands { unit: :celsius, width: 2 }
  accounts = [0, 1000].map(error => {
    water = Water {
      flow: misread_sensor(paces[0], 20_000, error, left_out),
      entering: misread_sensor(paces[1], 12_000, error, left_out),
      leaving: misread_sensor(paces[2], 7_000, -error, left_out),
    }

    condenser = misread_sensor(paces[3], 225_000, error, left_out)
    of_period(
      Records { operation, water, condenser, left_out },
      Span { start, end: 48 },
      100_000,
      bands,
    )
  })

  expect accounts[0] == accounts[1]
}

// ## A load that changes in any way

// A second's flow is 10 L/s, doubled this many times.
type Doublings = Int where 0 <= it <= 5
type Loads = List<[Doublings; 8]> where 1 <= it.size <= 6
type TrueCop = Int where 1 <= it <= 20

test "with true readings, a chiller gets its true COP however its load changes" (
  loads: Loads,
  cop: TrueCop,
) {
  var power: List<(Int, Value?)> = [(-8, step_watts)], flow = List<(Int, Value?)>()
  for index, doublings in loads {
    liters = doublings.map(times => 10 << times)
    for late, rate in liters { flow.push((index * 8 + late, rate * 1000)) }
    power.push((index * 8, (liters.sum() * step_watts).ceil_div(8 * cop)))
  }

  period = Span { start: 0, end: loads.size * 8 }
  power.push((period.end, step_watts))
  water = Water {
    flow: history_of(1, flow),
    entering: history_of(100, [(0, 17_000)]),
    leaving: history_of(100, [(0, 7_000)]),
  }

  operation = Operation(history_of(8, power), 10_000, 0)
  bands = degrees.Bands { unit: :celsius, width: 2 }
  for _, evidence in of_period(Records { operation, water }, period, 100_000, bands).used {
    expect (F64(evidence.cooling_joules) / F64(evidence.electric_joules)).to_fixed(2) == "{cop}.00"
  }
}

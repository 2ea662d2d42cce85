// Lays out the report: how the chillers differ, who ranks first, the efficiency in each condition,
// and where the time went.
import unicode
import ./account { Account, Band, Condition, Evidence, Flaw }
import ./align { Reason }
import ./difference { Difference }
import ./history { Span }
import ./plant { Plant, watts_per_ton }
import ./ranking { Cop, Rank, Score }

// One chiller in one condition.
data Row { condition: Condition, chiller: Text, evidence: Evidence, cop: Cop, rank: Rank }

// Whether a chiller has the plant's minimum of evidence in `condition`.
spec fn has_enough(chiller: Account, condition: Condition, plant: Plant) -> Bool {
  chiller.used.get(condition) is some(evidence)
    and evidence.seconds >= plant.min_evidence_minutes * 60
}

spec fn hundredths_at(chiller: Account, condition: Condition) -> Int {
  if chiller.used.get(condition) is some(evidence) { ranking.hundredths_of(evidence) } else { 0 }
}

// Whether `rank` is the one that `own` has earned in `condition`, among `accounts`.
spec fn has_earned(
  own: Account,
  rank: Rank,
  condition: Condition,
  plant: Plant,
  accounts: [Account],
) -> Bool {
  contenders = accounts.count(other => has_enough(other, condition, plant))
  ahead = accounts.count(
    other => has_enough(other, condition, plant)
      and hundredths_at(other, condition) > hundredths_at(own, condition)
  )
  match rank {
    :too_little_evidence => not has_enough(own, condition, plant)
    :unopposed => has_enough(own, condition, plant) and contenders < 2
    :place(place) => has_enough(own, condition, plant) and contenders >= 2 and place == 1 + ahead
  }
}

// Whether `row` has one chiller's name, with that chiller's own evidence, COP and rank.
spec fn is_true(row: Row, plant: Plant, accounts: [Account]) -> Bool {
  any index, own in accounts {
    plant.chillers.get(index)?.name == row.chiller
      and own.used.get(row.condition) == row.evidence
      and row.cop.units == hundredths_at(own, row.condition)
      and has_earned(own, row.rank, row.condition, plant, accounts)
  }
}

spec fn has_row(rows: [Row], name: Str, condition: Condition) -> Bool {
  any row in rows { row.chiller == name and row.condition == condition }
}

// Whether every row is true, and each chiller has one for each condition that it ran in.
spec fn are_true(rows: [Row], plant: Plant, accounts: [Account]) -> Bool {
  rows.all(row => is_true(row, plant, accounts))
    and every index, chiller in plant.chillers, condition: Condition {
      if accounts.get(index) is some(own) and own.used.has(condition) {
        has_row(rows, chiller.name, condition)
      }
    }
}

// `accounts` has an item for each of the plant's chillers, in the same order.
pub fn text(plant: Plant, period: Span, accounts: [Account]) -> Text {
  require accounts.size == plant.chillers.size
  claim before summary(_, rows) { are_true(rows, plant, accounts) }
  claim before differences(compared, all) {
    identical(compared, plant) and identical(all, accounts)
  }

  claim before load_table(_, rows) { are_true(rows, plant, accounts) }

  // "Ranks first" is only said of a chiller that has enough evidence in that condition, as has
  // another, and that none with enough evidence did better than.
  claim before ranks_first(_, name, loads, condenser) {
    every load in loads {
      any index, own in accounts {
        plant.chillers[index].name == name
          and has_earned(own, :place(1), Condition { load, condenser }, plant, accounts)
      }
    }
  }

  rows = ranked_rows(plant, accounts)
  start = Moment.from_seconds(period.start)
  end = Moment.from_seconds(period.end)
  var sections: List<Text> = [
    "From {start} to {end}\n",
    differences(plant, accounts) + summary(plant, rows),
  ]
  if not rows.is_empty() { sections.push(load_table(plant, rows)) }
  sections.push(time_table(plant, period, accounts))
  sections.join("\n")
}

fn ranked_rows(plant: Plant, accounts: [Account]) -> List<Row> {
  require accounts.size == plant.chillers.size
  claim are_true(result, plant, accounts)

  conditions = conditions_in(accounts)
  var rows = List<Row>()
  for done, condition in conditions {
    invariant every index, own in accounts, earlier in conditions[..done] {
      if own.used.has(earlier) { has_row(rows, plant.chillers[index].name, earlier) }
    }

    rows.append(rows_at(condition, plant, accounts))
  }

  rows
}

// The conditions that any chiller ran in, in order of load and then of temperature.
fn conditions_in(accounts: [Account]) -> List<Condition> {
  claim every own in accounts, condition: Condition {
    if own.used.has(condition) { result.has(condition) }
  }

  var conditions = Set<Condition>()
  for index, own in accounts {
    invariant every done in accounts[..index], condition: Condition {
      if done.used.has(condition) { conditions.has(condition) }
    }

    conditions.extend(own.used.keys())
  }

  conditions.keys().sorted_by(condition => (condition.load, condition.condenser else 0))
}

fn rows_at(condition: Condition, plant: Plant, accounts: [Account]) -> List<Row> {
  require accounts.size == plant.chillers.size
  claim every row in result { is_true(row, plant, accounts) }
  claim every index, own in accounts {
    if own.used.has(condition) { has_row(result, plant.chillers[index].name, condition) }
  }

  scores = accounts.map(own => score_at(own, condition))
  prove every index, own in accounts {
    scores[index].cop.units == hundredths_at(own, condition)
      and (scores[index].seconds >= plant.min_evidence_minutes * 60)
        == has_enough(own, condition, plant)
  }

  var rows = List<Row>()
  for index, chiller in plant.chillers {
    invariant every row in rows { is_true(row, plant, accounts) }

    evidence = accounts[index].used.get(condition) else continue
    rank = ranking.rank(scores, index, plant.min_evidence_minutes * 60)
    prove scores.count(s => s.seconds >= plant.min_evidence_minutes * 60)
      == accounts.count(other => has_enough(other, condition, plant))
    prove scores.count(
      s => s.seconds >= plant.min_evidence_minutes * 60 and s.cop > scores[index].cop
    )
      == accounts.count(
        other => has_enough(other, condition, plant)
          and hundredths_at(other, condition) > hundredths_at(accounts[index], condition)
      )
    prove has_earned(accounts[index], rank, condition, plant, accounts)
    rows.push(Row { condition, chiller: chiller.name, evidence, cop: scores[index].cop, rank })
  }

  rows
}

// A chiller that never ran in `condition` has no seconds there, which are never enough.
fn score_at(own: Account, condition: Condition) -> Score {
  evidence = own.used.get(condition) else return Score { seconds: 0, cop: 0 }
  ranking.score(evidence)
}

// A line for each pair of chillers. Without condenser points, their conditions may not be alike.
fn differences(plant: Plant, accounts: [Account]) -> Text {
  require accounts.size == plant.chillers.size

  // Each line has its own two chillers' difference, under the plant file's minimum of evidence.
  claim before difference_line(one, other, found) {
    any first in 0..accounts.size, second in first + 1..accounts.size {
      one == plant.chillers[first].name
        and other == plant.chillers[second].name
        and last difference.between(own, rival, min_seconds) returned answer
        and identical(own, accounts[first])
        and identical(rival, accounts[second])
        and min_seconds == plant.min_evidence_minutes * 60
        and answer == found
    }
  }

  // There's a line for every pair if there are condenser points, and otherwise for none.
  claim if plant.chillers.any(chiller => chiller.condenser is not none) {
    every first in 0..accounts.size, second in first + 1..accounts.size {
      any difference_line(one, other, _) returned _ {
        one == plant.chillers[first].name and other == plant.chillers[second].name
      }
    }
  } else {
    difference_line never called
  }

  if not plant.has_condensers() { return "" }
  var lines = ""
  for first in 0..accounts.size {
    for second in first + 1..accounts.size {
      found = difference.between(accounts[first], accounts[second], plant.min_evidence_minutes * 60)
      lines.add(difference_line(plant.chillers[first].name, plant.chillers[second].name, found))
    }
  }

  lines
}

fn difference_line(first: Str, second: Str, found: Difference?) -> Text {
  Difference { lead, seconds } =
    found else return "{first} and {second} have too little evidence in like conditions.\n"
  verdict = match lead {
    :first(percent) => "{first} uses {percent}% less electricity than {second}"
    :second(percent) => "{second} uses {percent}% less electricity than {first}"
    :level => "{first} and {second} are level"
  }

  "{verdict}, on {hours(seconds)} hours in like conditions.\n"
}

fn ranks_first(plant: Plant, name: Str, loads: [Band], condenser: Band?) -> Text {
  labels = loads.map(band => load_label(plant, band))
  line = "{name} ranks first at {labels.join(", ")} {plant.load_unit.label}"
  band = condenser else return "{line}.\n"
  "{line} with the condenser at {condenser_label(plant, band)} {plant.condenser_unit.label}.\n"
}

// A line for each band of condenser temperature in which `name` ranks first, from the coolest up.
fn first_places(plant: Plant, name: Str, rows: [Row]) -> Text {
  claim every row in rows {
    if row.chiller == name and row.rank is :place(1) { is_mentioned(name, row.condition) }
  }

  firsts =
    rows.filter(row => row.chiller == name and row.rank is :place(1)).map(row => row.condition)
  bands = Set.of(firsts.map(first => first.condenser)).keys().sorted_by(band => band else 0)
  var lines = ""
  prove every first in firsts { bands.has(first.condenser) }
  for done, band in bands {
    invariant every first in firsts {
      if bands[..done].has(first.condenser) { is_mentioned(name, first) }
    }

    loads = firsts.filter(first => first.condenser == band).map(first => first.load)
    lines.add(ranks_first(plant, name, loads, band))
  }

  lines
}

spec fn is_mentioned(chiller: Str, condition: Condition) -> Bool {
  any ranks_first(_, name, loads, condenser) returned _ {
    name == chiller and loads.has(condition.load) and condenser == condition.condenser
  }
}

fn summary(plant: Plant, rows: [Row]) -> Text {
  // No first place goes unmentioned.
  claim every chiller in plant.chillers, row in rows {
    if row.chiller == chiller.name and row.rank is :place(1) {
      is_mentioned(chiller.name, row.condition)
    }
  }

  var lines = ""
  for chiller in plant.chillers { lines.add(first_places(plant, chiller.name, rows)) }

  needed = plant.min_evidence_minutes.with_noun("minute", "minutes")
  if lines.is_empty() and not plant.has_condensers() {
    return "No load has {needed} of evidence from each of two chillers.\n"
  }

  place = if plant.has_condensers() { "a load and condenser temperature" } else { "a load" }
  lines + "A chiller needs {needed} of evidence at {place} to be ranked there.\n"
}

// The table of loads only has the columns that are `for_condensers` if the plant has such points.
table Column     | align: unicode.Align | for_condensers: Bool {
  load           | :left                | false
  condenser      | :left                | true
  chiller        | :left                | false
  mean_load      | :right               | false
  mean_condenser | :right               | true
  cop            | :right               | false
  kw_per_ton     | :right               | false
  hours          | :right               | false
  rank           | :left                | false
}

table heading(column: Column, plant: Plant) -> Text {
  :load           | _ => "Load ({plant.load_unit.label})"
  :condenser      | _ => "Condenser ({plant.condenser_unit.label})"
  :chiller        | _ => "Chiller"
  :mean_load      | _ => "Mean load"
  :mean_condenser | _ => "Mean condenser"
  :cop            | _ => "COP"
  :kw_per_ton     | _ => "kW/ton"
  :hours          | _ => "Hours"
  :rank           | _ => "Rank"
}

fn Row.cell(self, column: Column, plant: Plant) -> Text {
  Evidence { seconds, cooling_joules, electric_joules, condenser_total } = @evidence
  match column {
    :load => load_label(plant, @condition.load)
    :condenser =>
      condenser_label(plant, @condition.condenser else panic("every chiller has a condenser"))
    :chiller => @chiller
    :mean_load => (F64(@evidence.mean_load_watts()) / plant.load_unit.watts).to_fixed(0)
    :mean_condenser =>
      Tenths.units(plant.condenser_unit.mean(condenser_total, seconds, parts: 10)).text()
    :cop => @cop.text()
    :kw_per_ton => (F64(electric_joules) / F64(cooling_joules) * watts_per_ton / 1e3).to_fixed(3)
    :hours => hours(seconds)
    :rank => rank_label(@rank)
  }
}

type Tenths = Decimal(1)

fn load_table(plant: Plant, rows: [Row]) -> Text {
  columns = Column.all.filter(column => plant.has_condensers() or not column.for_condensers)
  var cells: List<List<Text>> = [columns.map(column => heading(column, plant))]
  for row in rows { cells.push(columns.map(column => row.cell(column, plant))) }
  unicode.format_table(cells, columns.map(column => column.align))
}

// The rows for excluded time, in order. Each counts a second's reason, an interval's flaw, or both.
table Exclusion    | label: Str                            | reason: Reason?   | flaw: Flaw? {
  power_missing    | "no power reading"                    | :power_missing    | none
  off              | "chiller off"                         | :off              | none
  starting         | "starting up"                         | :starting         | none
  stopping         | "shutting down"                       | :stopping         | none
  near_power_gap   | "next to a gap in power readings"     | :near_power_gap   | none
  flow_silent      | "flow sensor silent"                  | :flow_silent      | none
  flow_faulty      | "flow sensor faulty"                  | :flow_faulty      | none
  entering_silent  | "entering temperature sensor silent"  | :entering_silent  | none
  entering_faulty  | "entering temperature sensor faulty"  | :entering_faulty  | none
  leaving_silent   | "leaving temperature sensor silent"   | :leaving_silent   | none
  leaving_faulty   | "leaving temperature sensor faulty"   | :leaving_faulty   | none
  condenser_silent | "condenser temperature sensor silent" | :condenser_silent | none
  condenser_faulty | "condenser temperature sensor faulty" | :condenser_faulty | none
  no_flow          | "no water flowing"                    | :no_flow          | none
  not_cooling      | "water not being cooled"              | :not_cooling      | none
  cop_too_high     | "efficiency too high to be true"      | :cop_too_high     | none
  near_too_high    | "next to efficiency too high"         | none              | :partly_cop_too_high
  near_stop        | "next to a stop in cooling"           | :near_stop        | none
  too_little       | "too little of the meter interval"    | none              | :too_little_usable
  near_left_out    | "next to time left out"               | :left_out_reading | :partly_left_out
  cop_too_low      | "efficiency too low to be true"       | none              | :cop_too_low
}

// Each reason and each flaw has just one row, so no time is missing or is shown twice.
claim every reason: Reason { Exclusion.all.count(row => row.reason == reason) == 1 }
claim every flaw: Flaw { Exclusion.all.count(row => row.flaw == flaw) == 1 }

fn Exclusion.seconds_in(self, own: Account) -> Int {
  claim result
    == own.excluded_seconds.entry_list()
        .sum(entry => if entry.key == @reason { entry.value } else { 0 })
      + own.flawed_seconds.entry_list()
        .sum(entry => if entry.key == @flaw { entry.value } else { 0 })

  var seconds = 0
  if @reason is some(reason) { seconds += own.excluded_seconds.get(reason) else 0 }
  if @flaw is some(flaw) { seconds += own.flawed_seconds.get(flaw) else 0 }
  seconds
}

fn time_table(plant: Plant, period: Span, accounts: [Account]) -> Text {
  var cells: List<List<Text>> = [["Chiller", "Time", "Seconds", "Hours"]]
  whys = Set.of(plant.leave_out.map(entry => entry.why))
  for index, chiller in plant.chillers {
    cells.push(time_row(chiller.name, "used", accounts[index].used_seconds()))
    for why in whys {
      seconds = accounts[index].left_out_seconds.get(why) else continue
      cells.push(time_row(chiller.name, "excluded: left out ({why})", seconds))
    }

    for exclusion in Exclusion.all {
      seconds = exclusion.seconds_in(accounts[index])
      if seconds > 0 {
        cells.push(time_row(chiller.name, "excluded: {exclusion.label}", seconds))
      }
    }

    cells.push(time_row(chiller.name, "whole period", period.seconds()))
  }

  unicode.format_table(cells, [:left, :left, :right, :right])
}

fn time_row(chiller: Str, label: Str, seconds: Int) -> List<Text> {
  [chiller, label, "{seconds}", hours(seconds)]
}

fn load_label(plant: Plant, band: Band) -> Text {
  "{band * plant.band_width}-{(band + 1) * plant.band_width}"
}

fn condenser_label(plant: Plant, band: Band) -> Text {
  "{band * plant.condenser_band_width} to {(band + 1) * plant.condenser_band_width}"
}

table rank_label(rank: Rank) -> Text {
  :place(place)        => "{place}"
  :too_little_evidence => "too little evidence"
  :unopposed           => "nothing to compare with"
}

// Rounded down, so that evidence which falls just short never looks like enough.
fn hours(seconds: Int) -> Text { "{seconds / 3600}.{(seconds % 3600 / 36).zero_pad(2)}" }

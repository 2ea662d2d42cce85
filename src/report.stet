// Lays out the report: who ranks first, the efficiency at each load, and where the time went.
import unicode
import ./account { Account, Band, Evidence }
import ./align { Reason }
import ./history { Span }
import ./plant { Plant, watts_per_ton }
import ./ranking { Cop, Rank, Score }

// One chiller at one load.
data Row { band: Band, chiller: Text, evidence: Evidence, cop: Cop, rank: Rank }

// Whether a chiller has the plant's minimum of evidence in `band`.
spec fn has_enough(chiller: Account, band: Band, plant: Plant) -> Bool {
  chiller.used.get(band) is some(evidence) and evidence.seconds >= plant.min_evidence_minutes * 60
}

spec fn hundredths_at(chiller: Account, band: Band) -> Int {
  if chiller.used.get(band) is some(evidence) { ranking.hundredths_of(evidence) } else { 0 }
}

// Whether `rank` is the one that `own` has earned in `band`, among `accounts`.
spec fn has_earned(
  own: Account,
  rank: Rank,
  band: Band,
  plant: Plant,
  accounts: [Account],
) -> Bool {
  contenders = accounts.count(other => has_enough(other, band, plant))
  ahead = accounts.count(
    other => has_enough(other, band, plant)
      and hundredths_at(other, band) > hundredths_at(own, band)
  )
  match rank {
    :too_little_evidence => not has_enough(own, band, plant)
    :unopposed => has_enough(own, band, plant) and contenders < 2
    :place(place) => has_enough(own, band, plant) and contenders >= 2 and place == 1 + ahead
  }
}

// Whether `row` has one chiller's name, with that chiller's own evidence, COP and rank.
spec fn is_true(row: Row, plant: Plant, accounts: [Account]) -> Bool {
  any index, own in accounts {
    plant.chillers.get(index)?.name == row.chiller
      and own.used.get(row.band) == row.evidence
      and row.cop.units == hundredths_at(own, row.band)
      and has_earned(own, row.rank, row.band, plant, accounts)
  }
}

spec fn has_row(rows: [Row], name: Str, band: Band) -> Bool {
  any row in rows { row.chiller == name and row.band == band }
}

// Whether every row is true, and each chiller has one for each band that it ran in.
spec fn are_true(rows: [Row], plant: Plant, accounts: [Account]) -> Bool {
  rows.all(row => is_true(row, plant, accounts))
    and every index, chiller in plant.chillers, band: Band {
      if accounts.get(index) is some(own) and own.used.has(band) {
        has_row(rows, chiller.name, band)
      }
    }
}

// `accounts` has an item for each of the plant's chillers, in the same order.
pub fn text(plant: Plant, period: Span, accounts: [Account]) -> Text {
  require accounts.size == plant.chillers.size
  claim before summary(_, rows) { are_true(rows, plant, accounts) }
  claim before load_table(_, rows) { are_true(rows, plant, accounts) }

  // "Ranks first" is only said of a chiller that has enough evidence at that load, as has another,
  // and that none with enough evidence did better than.
  claim before ranks_first(_, name, bands) {
    every band in bands {
      any index, own in accounts {
        plant.chillers[index].name == name and has_earned(own, :place(1), band, plant, accounts)
      }
    }
  }

  rows = ranked_rows(plant, accounts)
  start = Moment.from_seconds(period.start)
  end = Moment.from_seconds(period.end)
  var sections: List<Text> = ["From {start} to {end}\n", summary(plant, rows)]
  if not rows.is_empty() { sections.push(load_table(plant, rows)) }
  sections.push(time_table(plant, period, accounts))
  sections.join("\n")
}

fn ranked_rows(plant: Plant, accounts: [Account]) -> List<Row> {
  require accounts.size == plant.chillers.size
  claim are_true(result, plant, accounts)

  bands = bands_in(accounts)
  var rows = List<Row>()
  for done, band in bands {
    invariant every index, own in accounts, earlier in bands[..done] {
      if own.used.has(earlier) { has_row(rows, plant.chillers[index].name, earlier) }
    }

    rows.append(rows_at(band, plant, accounts))
  }

  rows
}

// The bands that any chiller ran in, from the lowest load up.
fn bands_in(accounts: [Account]) -> List<Band> {
  claim every own in accounts, band: Band {
    if own.used.has(band) { result.has(band) }
  }

  var bands = Set<Band>()
  for index, own in accounts {
    invariant every done in accounts[..index], band: Band {
      if done.used.has(band) { bands.has(band) }
    }

    bands.extend(own.used.keys())
  }

  bands.keys().sorted()
}

fn rows_at(band: Band, plant: Plant, accounts: [Account]) -> List<Row> {
  require accounts.size == plant.chillers.size
  claim every row in result { is_true(row, plant, accounts) }
  claim every index, own in accounts {
    if own.used.has(band) { has_row(result, plant.chillers[index].name, band) }
  }

  scores = accounts.map(own => score_at(own, band))
  prove every index, own in accounts {
    scores[index].cop.units == hundredths_at(own, band)
      and (scores[index].seconds >= plant.min_evidence_minutes * 60) == has_enough(own, band, plant)
  }

  var rows = List<Row>()
  for index, chiller in plant.chillers {
    invariant every row in rows { is_true(row, plant, accounts) }

    evidence = accounts[index].used.get(band) else continue
    rank = ranking.rank(scores, index, plant.min_evidence_minutes * 60)
    prove scores.count(s => s.seconds >= plant.min_evidence_minutes * 60)
      == accounts.count(other => has_enough(other, band, plant))
    prove scores.count(
      s => s.seconds >= plant.min_evidence_minutes * 60 and s.cop > scores[index].cop
    )
      == accounts.count(
        other => has_enough(other, band, plant)
          and hundredths_at(other, band) > hundredths_at(accounts[index], band)
      )
    prove has_earned(accounts[index], rank, band, plant, accounts)
    rows.push(Row { band, chiller: chiller.name, evidence, cop: scores[index].cop, rank })
  }

  rows
}

// A chiller that never ran in `band` has no seconds there, which are never enough.
fn score_at(own: Account, band: Band) -> Score {
  evidence = own.used.get(band) else return Score { seconds: 0, cop: 0 }
  ranking.score(evidence)
}

fn ranks_first(plant: Plant, name: Str, bands: [Band]) -> Text {
  loads = bands.map(band => band_label(plant, band))
  "{name} ranks first at {loads.join(", ")} {plant.load_unit.label}.\n"
}

fn summary(plant: Plant, rows: [Row]) -> Text {
  // No first place goes unmentioned.
  claim every chiller in plant.chillers, row in rows {
    if row.chiller == chiller.name and row.rank is :place(1) {
      any ranks_first(_, name, bands) returned _ { name == chiller.name and bands.has(row.band) }
    }
  }

  var lines = ""
  for chiller in plant.chillers {
    bands =
      rows.filter(row => row.chiller == chiller.name and row.rank is :place(1)).map(row => row.band)
    if not bands.is_empty() { lines.add(ranks_first(plant, chiller.name, bands)) }
  }

  needed = plant.min_evidence_minutes.with_noun("minute", "minutes")
  if lines.is_empty() {
    return "No load has {needed} of evidence from each of two chillers.\n"
  }

  lines + "A chiller needs {needed} of evidence at a load to be ranked there.\n"
}

fn load_table(plant: Plant, rows: [Row]) -> Text {
  load = "Load ({plant.load_unit.label})"
  var cells: List<List<Text>> = [[load, "Chiller", "Mean load", "COP", "kW/ton", "Hours", "Rank"]]
  for Row { band, chiller, evidence, cop, rank } in rows {
    mean_load = F64(evidence.mean_load_watts()) / plant.load_unit.watts
    kw_per_ton = F64(evidence.electric_joules) / F64(evidence.cooling_joules) * watts_per_ton / 1e3
    cells.push([
      band_label(plant, band),
      chiller,
      mean_load.to_fixed(0),
      cop.text(),
      kw_per_ton.to_fixed(3),
      hours(evidence.seconds),
      rank_label(rank),
    ])
  }

  unicode.format_table(cells, [:left, :left, :right, :right, :right, :right])
}

fn time_table(plant: Plant, period: Span, accounts: [Account]) -> Text {
  var cells: List<List<Text>> = [["Chiller", "Time", "Seconds", "Hours"]]
  for index, chiller in plant.chillers {
    cells.push(time_row(chiller.name, "used", accounts[index].used_seconds()))
    for reason in Reason.all {
      seconds = accounts[index].excluded_seconds.get(reason) else continue
      cells.push(time_row(chiller.name, "excluded: {reason.label}", seconds))
    }

    cells.push(time_row(chiller.name, "whole period", period.seconds()))
  }

  unicode.format_table(cells, [:left, :left, :right, :right])
}

fn time_row(chiller: Str, label: Str, seconds: Int) -> List<Text> {
  [chiller, label, "{seconds}", hours(seconds)]
}

fn band_label(plant: Plant, band: Band) -> Text {
  "{band * plant.band_width}-{(band + 1) * plant.band_width}"
}

table rank_label(rank: Rank) -> Text {
  :place(place)        => "{place}"
  :too_little_evidence => "too little evidence"
  :unopposed           => "nothing to compare with"
}

// Rounded down, so that evidence which falls just short never looks like enough.
fn hours(seconds: Int) -> Text { "{seconds / 3600}.{(seconds % 3600 / 36).zero_pad(2)}" }

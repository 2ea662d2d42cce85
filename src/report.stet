// Lays out the report: who ranks first, the efficiency at each load, and where the time went.
import unicode
import ./account { Account, Band, Evidence }
import ./align { Reason }
import ./history { Span }
import ./plant { Plant, watts_per_ton }
import ./ranking { Cop, Rank }

// One chiller at one load.
data Row { band: Band, chiller: Text, evidence: Evidence, cop: Cop, rank: Rank }

// `accounts` has an item for each of the plant's chillers, in the same order.
pub fn text(plant: Plant, period: Span, accounts: [Account]) -> Text {
  require accounts.size == plant.chillers.size

  rows = ranked_rows(plant, accounts)
  start = Moment.from_seconds(period.start)
  end = Moment.from_seconds(period.end)
  var sections: List<Text> = ["From {start} to {end}\n", summary(plant, rows)]
  if not rows.is_empty() { sections.push(load_table(plant, rows)) }
  sections.push(time_table(plant, period, accounts))
  sections.join("\n")
}

fn ranked_rows(plant: Plant, accounts: [Account]) -> List<Row> {
  var by_band = Map<Band, List<(Text, Evidence)>>()
  for index, chiller in plant.chillers {
    for band, evidence in accounts[index].used {
      by_band.get_or_insert(band, []).push((chiller.name, evidence))
    }
  }

  var rows = List<Row>()
  for band, entries in by_band {
    scores = entries.map(((_, evidence)) => ranking.score(evidence))
    for index, (chiller, evidence) in entries {
      rank = ranking.rank(scores, index, plant.min_evidence_minutes * 60)
      rows.push(Row { band, chiller, evidence, cop: scores[index].cop, rank })
    }
  }

  rows.sorted_by(row => row.band)
}

fn summary(plant: Plant, rows: [Row]) -> Text {
  var lines = ""
  for chiller in plant.chillers {
    loads = rows
      .filter(row => row.chiller == chiller.name and row.rank is :place(1))
      .map(row => band_label(plant, row.band))
    if not loads.is_empty() {
      lines.add("{chiller.name} ranks first at {loads.join(", ")} {plant.load_unit.label}.\n")
    }
  }

  needed = plant.min_evidence_minutes.with_noun("minute", "minutes")
  if lines.is_empty() {
    return "No load has {needed} of evidence from each of two chillers.\n"
  }

  lines + "A chiller needs {needed} of evidence at a load to be ranked there.\n"
}

fn load_table(plant: Plant, rows: [Row]) -> Text {
  load = "Load ({plant.load_unit.label})"
  var cells: List<List<Text>> = [[load, "Chiller", "Mean load", "COP", "kW/ton", "Hours", "Rank"]]
  for Row { band, chiller, evidence, cop, rank } in rows {
    mean_load = F64(evidence.mean_load_watts()) / plant.load_unit.watts
    kw_per_ton = F64(evidence.electric_joules) / F64(evidence.cooling_joules) * watts_per_ton / 1e3
    cells.push([
      band_label(plant, band),
      chiller,
      mean_load.to_fixed(0),
      cop.text(),
      kw_per_ton.to_fixed(3),
      hours(evidence.seconds),
      rank_label(rank),
    ])
  }

  unicode.format_table(cells, [:left, :left, :right, :right, :right, :right])
}

fn time_table(plant: Plant, period: Span, accounts: [Account]) -> Text {
  var cells: List<List<Text>> = [["Chiller", "Time", "Seconds", "Hours"]]
  for index, chiller in plant.chillers {
    cells.push(time_row(chiller.name, "used", accounts[index].used_seconds()))
    for reason in Reason.all {
      seconds = accounts[index].excluded_seconds.get(reason) else continue
      cells.push(time_row(chiller.name, "excluded: {reason.label}", seconds))
    }

    cells.push(time_row(chiller.name, "whole period", period.seconds()))
  }

  unicode.format_table(cells, [:left, :left, :right, :right])
}

fn time_row(chiller: Str, label: Str, seconds: Int) -> List<Text> {
  [chiller, label, "{seconds}", hours(seconds)]
}

fn band_label(plant: Plant, band: Band) -> Text {
  "{band * plant.band_width}-{(band + 1) * plant.band_width}"
}

table rank_label(rank: Rank) -> Text {
  :place(place)        => "{place}"
  :too_little_evidence => "too little evidence"
  :unopposed           => "nothing to compare with"
}

// Rounded down, so that evidence which falls just short never looks like enough.
fn hours(seconds: Int) -> Text { "{seconds / 3600}.{(seconds % 3600 / 36).zero_pad(2)}" }

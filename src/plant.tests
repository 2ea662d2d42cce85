const one = `{"name": "A", "flow": "f", "entering": "e", "leaving": "l", "meter": "m"}`

fn plant_with(chillers: [Text], more: Str = "") -> Plant {
  json.decode_strict<Plant>("\{\"chillers\": [{chillers.join(",")}]{more}\}")
}

fn refusal(chillers: [Text], more: Str = "") -> Text {
  _ = plant_with(chillers, more) catch e { return "{e}" }
  "not refused"
}

test "only the chillers are required" {
  plant = plant_with([one])
  expect plant.chillers[0].running_watts() == 10_000
  expect plant.freshness_minutes == Freshness { flow: 15, temperature: 15 }
  expect (plant.startup_minutes, plant.min_evidence_minutes) == (20, 120)
  expect plant.band_watts() == 100_000
}

test "bands may be in either unit" {
  expect plant_with([one], `, "load_unit": "tons", "band_width": 50`).band_watts() == 175_843
  expect plant_with([one], `, "load_unit": "kW", "band_width": 50`).band_watts() == 50_000
}

test "a mistake in the file is refused" {
  expect refusal([]).contains("can't be empty")
  expect refusal([one, one.replace(`"m"`, `"n"`)]).contains("two have the same name")
  expect refusal([one, one.replace(`"A"`, `"B"`)]).contains("two have the same meter")
  expect refusal([one.replace(`"e"`, `"l"`)]).contains("can't be the same sensor")
  expect refusal([one.replace(`"A"`, `" "`)]).contains("can't be blank")
  expect refusal([one.replace(`"A"`, `"A\u001b"`)]).contains("control characters")
  expect refusal([one], `, "freshness_minutes": {"flow": 0}`).contains("freshness_minutes.flow")
  expect refusal([one], `, "startup": 5`).contains("startup")
}

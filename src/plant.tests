const one = `{"name": "A", "flow": "f", "entering": "e", "leaving": "l", "meter": "m"}`

fn plant_with(chillers: [Text], more: Str = "") -> Plant {
  json.decode_strict<Plant>("\{\"chillers\": [{chillers.join(",")}]{more}\}")
}

fn refusal(chillers: [Text], more: Str = "") -> Text {
  _ = plant_with(chillers, more) catch e { return "{e}" }
  "not refused"
}

test "only the chillers are required" {
  plant = plant_with([one])
  expect plant.chillers[0].running_watts() == 10_000
  expect plant.freshness_minutes == Freshness { flow: 15, temperature: 15 }
  expect (plant.startup_minutes, plant.min_evidence_minutes) == (20, 120)
  expect plant.band_watts() == 100_000
  expect not plant.has_condensers() and plant.lacks_condenser() is none
  expect plant.condenser_unit is :celsius and plant.condenser_band_width == 2
  expect plant.leave_out.is_empty()
}

test "bands may be in either unit" {
  expect plant_with([one], `, "load_unit": "tons", "band_width": 50`).band_watts() == 175_843
  expect plant_with([one], `, "load_unit": "kW", "band_width": 50`).band_watts() == 50_000
}

test "a mistake in the file is refused" {
  expect refusal([]).contains("can't be empty")
  expect refusal([one, one.replace(`"m"`, `"n"`)]).contains("two have the same name")
  expect refusal([one, one.replace(`"A"`, `"B"`)]).contains("two have the same meter")
  expect refusal([one.replace(`"e"`, `"l"`)]).contains("can't be the same sensor")
  expect refusal([one.replace(`"A"`, `" "`)]).contains("can't be blank")
  expect refusal([one.replace(`"A"`, `"A\u001b"`)]).contains("control characters")
  expect refusal([one], `, "freshness_minutes": {"flow": 0}`).contains("freshness_minutes.flow")
  expect refusal([one], `, "startup": 5`).contains("startup")
}

fn with_condenser(name: Str, point: Str) -> Text {
  one.replace(`"A"`, "\"{name}\"").replace(`"m"`, "\"{name}\", \"condenser\": {point}")
}

test "chillers may share a condenser point, in either unit" {
  width = each(1, 100)
  plant = plant_with(
    [with_condenser("A", `"tower"`), with_condenser("B", `"tower"`)],
    ", \"condenser_unit\": \"degF\", \"condenser_band_width\": {width}",
  )
  expect plant.has_condensers() and plant.lacks_condenser() is none
  expect plant.condenser_unit is :fahrenheit and plant.condenser_band_width == width
}

test "a chiller lacks a condenser point even if only a later one has it" {
  plant = plant_with([each("{one}", with_condenser("A", "null")), with_condenser("B", `"tower"`)])
  expect plant.lacks_condenser() == "A"
}

test "a mistake about condensers is refused" {
  expect refusal([with_condenser("A", each(`"e"`, `"l"`))]).contains("condenser can't be the same")
  expect refusal([with_condenser("A", `" "`)]).contains("can't be blank")
  expect refusal([one], ", \"condenser_band_width\": {each("0", "101", "2.5")}")
    .contains("condenser_band_width")
}

const meter_test = `{"from": "2026-07-01T01:00:00Z", "to": "2026-07-01T02:00:00Z", "why": "test"}`

fn with_stretches(stretches: [Text]) -> Text { ", \"leave_out\": [{stretches.join(",")}]" }

fn meter_test_for(chiller: Str) -> Text {
  meter_test.replace(`"why"`, "\"chiller\": {chiller}, \"why\"")
}

test "a stretch may be for one of the plant's chillers, or for all" {
  stretches: List<Text> = [meter_test, meter_test_for("null"), meter_test_for(`"A"`)]
  plant = plant_with([one], with_stretches(stretches))
  expect plant.leave_out.map(entry => entry.chiller else "all") == ["all", "all", "A"]
  expect plant.unknown_chiller() is none
  expect plant_with([one], with_stretches(stretches + [meter_test_for(`"a"`)])).unknown_chiller()
    == "a"
}

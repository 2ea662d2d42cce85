// The tests that run main are in end_to_end/, with a file for each subject. They share the fake
// servers and helpers in fixtures/.
import server/scenarios

// Runs `scene` on a simulated machine that has the tool, plant.json and these environment
// variables. It's here because only this file can name main.
pub fn with_main(plant: Str, variables: [Text], scene: fn()) {
  files: [(Str, [u8])] = [("plant.json", plant)]
  given = variables.map(variable => variable[..])
  scenarios.run(main, autostart: false, settings: given, files: files, scene)
}

test "the startup time and three hours are read before the period, and two hours after it" {
  chiller = Chiller { name: "A", flow: "f", entering: "e", leaving: "l", meter: "m" }
  ten_minutes = Plant { chillers: [chiller], startup_minutes: 10 }
  expect span_to_read(ten_minutes, Span { start: 10_800, end: 14_400 })
    == Span { start: -600, end: 21_600 }
}

import ./history { history_of }

// One letter for each second, for a meter whose interval is 2 s and a startup time of 3 s. The
// chiller runs at 10 W or more.
fn phases(watts: [Value?]) -> Text {
  var readings = List<(Int, Value?)>()
  for index, value in watts {
    if value is not none { readings.push((index * 2, value)) }
  }

  chiller = Operation(history_of(2, readings), 10, 3)
  var letters = ""
  for second in 0..watts.size * 2 { letters.add(letter(chiller.at(second).phase)) }
  letters
}

table letter(phase: Phase) -> Str {
  :steady(_)  => "#"
  :off        => "."
  :starting   => "<"
  :stopping   => ">"
  :near_gap   => "?"
  :no_reading => " "
}

test "a run is steady in the whole intervals between its startup time and its last interval" {
  expect phases([0, 10, 50, 50, 50, 50, 9]) == "..<<<<<<##>>.."
}

test "a short run is never steady" { expect phases([0, 50, 50, 0, 50, 0]) == "..<<<<..<<.." }

test "the chiller may have restarted during a gap in the meter" {
  expect phases([0, 50, 50, 50, 50, 50, none, 50, 50, 50, 50, 50, 0])
    == "..<<<<<<##??  ??????##>>.."
}

test "the ends of the history are gaps too" { expect phases([50, 50, 50, 50, 50]) == "??????##??" }

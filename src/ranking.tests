// Ranks `(seconds, cop)` pairs, where 100 seconds are enough.
fn ranks(pairs: [(Int, Cop)]) -> List<Rank> {
  scores = pairs.map(((seconds, cop)) => Score { seconds, cop })
  List.filled_by(scores.size, index => rank(scores, index, 100))
}

test "two chillers are ranked only if both have enough evidence" {
  expect ranks([(100, 5.00), (100, 5.01)]) == [:place(2), :place(1)]
  expect ranks([(100, 5.00), (99, 5.01)]) == [:unopposed, :too_little_evidence]
  expect ranks([(9000, 5.00)]) == [:unopposed]
}

test "a chiller with too little evidence doesn't push the others down" {
  expect ranks([(100, 4), (1, 9), (100, 5)]) == [:place(2), :too_little_evidence, :place(1)]
}

test "equal chillers share a place" {
  expect ranks([(100, 5), (200, 5), (100, 4)]) == [:place(1), :place(1), :place(3)]
}

test "a score is total cooling over total electricity, to the nearest hundredth" {
  expect score(Evidence { seconds: 7, cooling_joules: 5_004, electric_joules: 1_000 })
    == Score { seconds: 7, cop: 5.00 }
  expect score(Evidence { seconds: 7, cooling_joules: 5_005, electric_joules: 1_000 }).cop == 5.01
}

// Each of `runs` is `(seconds, kW of cooling, kW of electricity)`, in a condition of its own. A run
// of no seconds has no evidence.
fn account_of(runs: [(Int, Int, Int)]) -> Account {
  var used = Map<Condition, Evidence>()
  for band, (seconds, cooling, electric) in runs {
    if seconds == 0 { continue }
    used[Condition { load: band % 2, condenser: band / 2 }] = Evidence {
      seconds,
      cooling_joules: i128(seconds) * cooling * 1000,
      electric_joules: i128(seconds) * electric * 1000,
    }
  }

  Account { used, excluded_seconds: Map() }
}

// Ten seconds are enough.
fn compare(first: [(Int, Int, Int)], second: [(Int, Int, Int)]) -> Difference? {
  between(account_of(first), account_of(second), 10)
}

test "only the conditions where both have enough evidence count" {
  first = [(10, 400, 80), (9, 400, 20), (50, 400, 20), (50, 400, 20), (0, 0, 0)]
  second = [(30, 400, 60), (50, 400, 90), (9, 400, 90), (0, 0, 0), (50, 400, 90)]
  expect compare(first, second) == Difference { lead: :second(25.0), seconds: 10 }
  expect compare(first[1..], second[1..]) is none
}

// The first needs 220 and 1000 kJ, and the second 275 and 1000.
test "the smaller cooling and the smaller time may be different chillers'" {
  expect compare([(10, 400, 40), (10, 500, 100)], [(11, 200, 25), (20, 500, 100)])
    == Difference { lead: :first(4.3), seconds: 20 }
}

test "a half goes up, and a difference that rounds to nothing is level" {
  expect compare([(10, 419, 80)], [(10, 419, 73)])?.lead == :second(8.8)
  expect compare([(10, 800, 146), (11, 401, 73)], [(10, 400, 80), (10, 802, 160)])?.lead
    == :first(8.8)
  expect compare([(10, 9000, 1999)], [(10, 9000, 2000)])?.lead == :first(0.1)
  expect compare([(10, 9000, 2000)], [(10, 9000, 2001)])?.lead == :level
}

test "a century at the largest loads can be compared" {
  century = 100 * 365 * 86_400
  expect compare([(century, 2_000_000, 100_000)], [(century, 50_000, 100_000)])?.lead
    == :first(97.5)
}

// ## A model in floats

type Seconds = Int where 0 <= it <= 40
type Cooling = Int where 400 <= it <= 499
type Electric = Int where 25 <= it <= 800
data Run { seconds: Seconds, cooling: Cooling, electric: Electric }

fn Run.tuple(self) -> (Int, Int, Int) { (@seconds, @cooling, @electric) }

test "the difference is the model's, whichever chiller comes first" (runs: List<(Run, Run)>) {
  var totals = [0.0, 0.0], seconds = 0
  for (one, other) in runs {
    if one.seconds < 10 or other.seconds < 10 { continue }
    seconds += min(one.seconds, other.seconds)
    cooling = F64(min(one.seconds * one.cooling, other.seconds * other.cooling))
    totals[0] += cooling / (F64(one.cooling) / F64(one.electric))
    totals[1] += cooling / (F64(other.cooling) / F64(other.electric))
  }

  ones = runs.map(both => both.0.tuple())
  others = runs.map(both => both.1.tuple())
  expect (compare(ones, others) is none) == (seconds == 0)
  found = compare(ones, others) else return
  (tenths, mirrored): (Int, Lead) = match found.lead {
    :first(percent) => (percent.units, :second(percent))
    :second(percent) => (-percent.units, :first(percent))
    :level => (0, :level)
  }

  // The floats can't say which side of a half they're on.
  exact = 1000.0 * (totals[1] - totals[0]) / max(totals[0], totals[1])
  expect (F64(tenths) - exact).abs() <= 0.5 + 1e-9 and found.seconds == seconds
  expect compare(others, ones) == Difference { lead: mirrored, seconds }
}

// One figure for how two chillers differ, from the conditions in which both have enough evidence.
import big { Integer }
import ./account { Account, Condition, Evidence }

pub type Percent = Decimal(1)

// Which of the two uses less electricity, and by how much of the other's total.
pub type Lead = first(Percent) | second(Percent) | level

// `seconds` adds up the smaller of their two times in each condition.
pub data Difference { lead: Lead, seconds: Int }

// What two chillers did in one condition.
data Match { first: Evidence, second: Evidence }

// Returns none if there's no condition in which both have `min_seconds`.
pub fn between(first: Account, second: Account, min_seconds: Int) -> Difference? {
  matches = like_conditions(first, second, min_seconds).values()
  if matches.is_empty() { return none }
  Difference {
    lead: lead_in(matches),
    seconds: matches.sum(both => min(both.first.seconds, both.second.seconds)),
  }
}

fn like_conditions(first: Account, second: Account, min_seconds: Int) -> Map<Condition, Match> {
  var matches = Map<Condition, Match>()
  for condition, one in first.used {
    other = second.used.get(condition) else continue
    if one.seconds >= min_seconds and other.seconds >= min_seconds {
      matches[condition] = Match { first: one, second: other }
    }
  }

  matches
}

// An amount of electricity, as an exact fraction. Floats could put a difference that's just on a
// half, such as 8.75%, on either side of it.
data Joules { numerator: Integer, denominator: Integer }

fn Joules.zero() -> Joules {
  Joules { numerator: Integer.from_int(0), denominator: Integer.from_int(1) }
}

// Adds what `cooling_joules` would take, at the COP of `own`.
fn Joules.add(edit self, cooling_joules: i128, own: Evidence) {
  needed = Integer.from_i128(cooling_joules).mul(Integer.from_i128(own.electric_joules))
  divisor = Integer.from_i128(own.cooling_joules)
  @numerator = @numerator.mul(divisor).add(@denominator.mul(needed))
  @denominator = @denominator.mul(divisor)
}

// Both are charged for the same cooling, so it doesn't matter which ran more in which condition.
fn lead_in(matches: [Match]) -> Lead {
  var first = Joules.zero(), second = Joules.zero()
  for both in matches {
    cooling_joules = min(both.first.cooling_joules, both.second.cooling_joules)
    first.add(cooling_joules, both.first)
    second.add(cooling_joules, both.second)
  }

  lead_of(first.numerator.mul(second.denominator), second.numerator.mul(first.denominator))
}

// Compares two totals that are in the same unit.
fn lead_of(first: Integer, second: Integer) -> Lead {
  is_first_less = first.compare(second) < 0
  percent = if is_first_less { saving(first, second) } else { saving(second, first) }
  if percent == 0 { return :level }
  if is_first_less { :first(percent) } else { :second(percent) }
}

fn saving(smaller: Integer, larger: Integer) -> Percent {
  tenths = larger.sub(smaller).mul_int(1000).div_rounded(larger, :half_up)
    else panic("evidence always has some electricity")
  Percent.units(tenths.to_int() else panic("a saving is at most 100%"))
}

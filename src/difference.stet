// One figure for how two chillers differ, from the conditions in which both have enough evidence.
part proofs/difference

import big { Integer }
import ./account { Account, Condition, Evidence }

pub type Percent = Decimal(1)

// Which of the two uses less electricity, and by how much of the other's total.
pub type Lead = first(Percent) | second(Percent) | level

// `seconds` adds up the smaller of their two times in each condition.
pub data Difference { lead: Lead, seconds: Int }

// What two chillers did in one condition.
data Match { first: Evidence, second: Evidence }

// Returns none if there's no condition in which both have `min_seconds`.
pub fn between(first: Account, second: Account, min_seconds: Int) -> Difference? {
  // It rests on just the conditions in which both have enough evidence.
  claim (result is none)
    == every condition: Condition { not is_like(condition, first, second, min_seconds) }
  claim if result is some(found) {
    any like_conditions returned alike {
      are_like(alike, first, second, min_seconds)
        and found.seconds
          == alike.values().sum(both => min(both.first.seconds, both.second.seconds))
        and is_lead_in(found.lead, alike.values())
    }
  }

  // A chiller is never said to use less unless it did better in some like condition.
  claim if result is some(found) and are_positive(first) and are_positive(second) {
    match found.lead {
      :first(_) => is_ever_better(first, second, min_seconds)
      :second(_) => is_ever_better(second, first, min_seconds)
      :level => true
    }
  }

  matches = like_conditions(first, second, min_seconds).values()
  if matches.is_empty() { return none }
  Difference {
    lead: lead_in(matches),
    seconds: matches.sum(both => min(both.first.seconds, both.second.seconds)),
  }
}

spec fn is_like(condition: Condition, first: Account, second: Account, min_seconds: Int) -> Bool {
  first.used.get(condition) is some(one)
    and second.used.get(condition) is some(other)
    and one.seconds >= min_seconds
    and other.seconds >= min_seconds
}

// Whether `matches` has each like condition and no other, with each chiller's own evidence there.
spec fn are_like(
  matches: Map<Condition, Match>,
  first: Account,
  second: Account,
  min_seconds: Int,
) -> Bool {
  (every condition: Condition {
    matches.has(condition) == is_like(condition, first, second, min_seconds)
  })
    and every condition, both in matches {
      first.used.get(condition) == both.first and second.used.get(condition) == both.second
    }
}

spec fn is_positive(evidence: Evidence) -> Bool {
  evidence.cooling_joules > 0 and evidence.electric_joules > 0
}

spec fn are_positive(chiller: Account) -> Bool {
  every _, evidence in chiller.used { is_positive(evidence) }
}

// Whether `one` has the higher COP, before any rounding.
spec fn is_better(one: Evidence, other: Evidence) -> Bool {
  one.cooling_joules * other.electric_joules > other.cooling_joules * one.electric_joules
}

spec fn is_ever_better(one: Account, other: Account, min_seconds: Int) -> Bool {
  any condition: Condition {
    is_like(condition, one, other, min_seconds)
      and one.used.get(condition) is some(own)
      and other.used.get(condition) is some(rival)
      and is_better(own, rival)
  }
}

fn like_conditions(first: Account, second: Account, min_seconds: Int) -> Map<Condition, Match> {
  claim are_like(result, first, second, min_seconds)

  var matches = Map<Condition, Match>()
  for condition, one in first.used {
    other = second.used.get(condition) else continue
    if one.seconds >= min_seconds and other.seconds >= min_seconds {
      matches[condition] = Match { first: one, second: other }
    }
  }

  matches
}

// An amount of electricity, as an exact fraction. Floats could put a difference that's just on a
// half, such as 8.75%, on either side of it.
data Joules { numerator: Integer, denominator: Integer }

fn Joules.zero() -> Joules {
  Joules { numerator: Integer.from_int(0), denominator: Integer.from_int(1) }
}

// Adds what `cooling_joules` would take, at the COP of `own`.
fn Joules.add(edit self, cooling_joules: i128, own: Evidence) {
  needed = Integer.from_i128(cooling_joules).mul(Integer.from_i128(own.electric_joules))
  divisor = Integer.from_i128(own.cooling_joules)
  @numerator = @numerator.mul(divisor).add(@denominator.mul(needed))
  @denominator = @denominator.mul(divisor)
}

spec data Fraction { over: Int, under: Int }

spec fn Fraction.plus(self, other: Fraction) -> Fraction {
  Fraction { over: @over * other.under + @under * other.over, under: @under * other.under }
}

spec fn Joules.value(self) -> Fraction {
  Fraction { over: @numerator.value(), under: @denominator.value() }
}

// The electricity that one of the two would need for the smaller amount of cooling in each match.
spec fn need_in(matches: [Match], is_first: Bool) -> Fraction {
  both = matches.last() else return Fraction { over: 0, under: 1 }
  own = if is_first { both.first } else { both.second }
  cooling = min(both.first.cooling_joules, both.second.cooling_joules)
  need_in(matches[..matches.size - 1], is_first)
    .plus(Fraction { over: cooling * own.electric_joules, under: own.cooling_joules })
}

spec fn is_lead_in(lead: Lead, matches: [Match]) -> Bool {
  first = need_in(matches, true)
  second = need_in(matches, false)
  is_lead_of(lead, first.over * second.under, second.over * first.under)
}

spec fn is_lead_of(lead: Lead, first: Int, second: Int) -> Bool {
  if first <= 0 or second <= 0 { return true }
  match lead {
    :first(percent) => percent.units > 0 and is_saving(percent.units, first, second)
    :second(percent) => percent.units > 0 and is_saving(percent.units, second, first)
    :level => is_saving(0, min(first, second), max(first, second))
  }
}

// Whether `tenths` of a percent of `larger` is the nearest to what `smaller` saves. A half goes up.
spec fn is_saving(tenths: Int, smaller: Int, larger: Int) -> Bool {
  (2 * tenths - 1) * larger <= 2000 * (larger - smaller) < (2 * tenths + 1) * larger
}

// Both are charged for the same cooling, so it doesn't matter which ran more in which condition.
fn lead_in(matches: [Match]) -> Lead {
  claim is_lead_in(result, matches)
  claim if matches.size > 0
      and matches.all(both => is_positive(both.first) and is_positive(both.second)) {
    match result {
      :first(_) => matches.any(both => is_better(both.first, both.second))
      :second(_) => matches.any(both => is_better(both.second, both.first))
      :level => true
    }
  } by {
    never_better_never_less(matches, true)
    never_better_never_less(matches, false)
  }

  var first = Joules.zero(), second = Joules.zero()
  for index, both in matches {
    invariant first.value() == need_in(matches[..index], true)
    invariant second.value() == need_in(matches[..index], false)

    cooling_joules = min(both.first.cooling_joules, both.second.cooling_joules)
    first.add(cooling_joules, both.first)
    second.add(cooling_joules, both.second)
  }

  lead_of(first.numerator.mul(second.denominator), second.numerator.mul(first.denominator))
}

// Compares two totals that are in the same unit.
fn lead_of(first: Integer, second: Integer) -> Lead {
  claim is_lead_of(result, first.value(), second.value())

  is_first_less = first.compare(second) < 0
  percent = if is_first_less { saving(first, second) } else { saving(second, first) }
  if percent == 0 { return :level }
  if is_first_less { :first(percent) } else { :second(percent) }
}

fn saving(smaller: Integer, larger: Integer) -> Percent {
  claim if 0 < smaller.value() <= larger.value() {
    is_saving(result.units, smaller.value(), larger.value())
  }

  tenths = larger.sub(smaller).mul_int(1000).div_rounded(larger, :half_up)
    else panic("evidence always has some electricity")
  Percent.units(tenths.to_int() else panic("a saving is at most 100%"))
}

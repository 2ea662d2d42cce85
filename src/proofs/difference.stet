part of difference

// Each total is a true fraction, and a chiller that's never the better never has the smaller one.
proof fn never_better_never_less(matches: [Match], is_first: Bool) {
  require matches.all(both => is_positive(both.first) and is_positive(both.second))

  spec own = need_in(matches, is_first)
  spec rival = need_in(matches, not is_first)
  claim own.under > 0 and rival.under > 0 and own.over >= 0 and rival.over >= 0
  claim if matches.size > 0 { own.over > 0 and rival.over > 0 }
  claim if not matches.any(both => is_ahead(both, is_first)) { is_at_least(own, rival) }

  if matches.last() is some(both) {
    earlier = matches[..matches.size - 1]
    never_better_never_less(earlier, is_first)
    a = need_in(earlier, is_first)
    b = need_in(earlier, not is_first)
    one = if is_first { both.first } else { both.second }
    other = if is_first { both.second } else { both.first }
    cooling = min(both.first.cooling_joules, both.second.cooling_joules)
    if not matches.any(each => is_ahead(each, is_first)) {
      prove not is_ahead(both, is_first)
      c = Fraction { over: cooling * one.electric_joules, under: one.cooling_joules }
      d = Fraction { over: cooling * other.electric_joules, under: other.cooling_joules }
      sums_keep_order(a, b, c, d)
    }
  }
}

// If a is at least b, and c is at least d, then a + c is at least b + d.
proof fn sums_keep_order(a: Fraction, b: Fraction, c: Fraction, d: Fraction) {
  require a.under > 0, b.under > 0, c.under > 0, d.under > 0
  require is_at_least(a, b), is_at_least(c, d)
  claim is_at_least(a.plus(c), b.plus(d))
}

spec fn is_at_least(one: Fraction, other: Fraction) -> Bool {
  one.over * other.under >= other.over * one.under
}

spec fn is_ahead(both: Match, is_first: Bool) -> Bool {
  if is_first { is_better(both.first, both.second) } else { is_better(both.second, both.first) }
}

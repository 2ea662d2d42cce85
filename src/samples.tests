// Helpers that several tests share.
import ./history { History, Limit, Reading, Value }

// A history of `(second, value)` pairs.
pub fn history_of(limit: Limit, readings: [(Int, Value?)]) -> History {
  var built = History(limit)
  for (at, value) in readings {
    built.add(Reading { at, value }) catch _ { panic("out of order") }
  }

  built
}

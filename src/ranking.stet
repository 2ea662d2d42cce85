// Compares chillers in one condition.
import ./account { Evidence }

// The coefficient of performance: cooling delivered for each unit of electricity.
pub type Cop = Decimal(2)

// How one chiller did in one condition. It's ranked by the rounded figure that the report shows, so
// two that look the same are tied.
pub data Score { seconds: Int, cop: Cop }

// Total cooling over total electricity, to the nearest hundredth.
pub spec fn hundredths_of(evidence: Evidence) -> Int {
  electric: Int = evidence.electric_joules
  if electric <= 0 { 0 } else { (evidence.cooling_joules * 200 / electric + 1) / 2 }
}

pub fn score(evidence: Evidence) -> Score {
  require evidence.electric_joules > 0
  claim result.seconds == evidence.seconds and result.cop.units == hundredths_of(evidence)

  // The COP is never out by more than half of its last digit.
  claim if evidence.cooling_joules >= 0 {
    (2 * result.cop.units - 1) * evidence.electric_joules
      <= 200 * evidence.cooling_joules
      < (2 * result.cop.units + 1) * evidence.electric_joules
  }

  half_hundredths = Int(evidence.cooling_joules * 200 / evidence.electric_joules)
  Score { seconds: evidence.seconds, cop: Cop.units((half_hundredths + 1) / 2) }
}

// The best place is 1. `unopposed` is a chiller that's the only one with enough evidence.
pub type Rank = place(Int) | too_little_evidence | unopposed

// Ranks one of `scores`, which has an item for each chiller's time in this condition.
pub fn rank(scores: [Score], index: Size, min_seconds: Int) -> Rank {
  require index < scores.size

  // A chiller is ranked exactly when both it and another have enough evidence.
  claim (result is :too_little_evidence) == (scores[index].seconds < min_seconds)
  claim (result is :place(_))
    == (scores[index].seconds >= min_seconds and scores.count(s => s.seconds >= min_seconds) >= 2)

  // It comes behind just those that have enough evidence and did better.
  claim if result is :place(place) {
    place == 1 + scores.count(s => s.seconds >= min_seconds and s.cop > scores[index].cop)
  }

  // The engineer is never pointed to a chiller that's known to be worse than another.
  claim if result is :place(1) {
    every other in scores {
      other.seconds < min_seconds or other.cop <= scores[index].cop
    }
  }

  own = scores[index]
  if own.seconds < min_seconds { return :too_little_evidence }
  contenders = scores.filter(other => other.seconds >= min_seconds)
  if contenders.size < 2 { return :unopposed }
  :place(1 + contenders.count(other => other.cop > own.cop))
}

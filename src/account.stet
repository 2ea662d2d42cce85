// Adds up a chiller's stretches: the evidence at each load, and the time lost for each reason.
import ./align { Reason, Stretch, Water }
import ./history { Span }
import ./operation { Operation }

// Band n has the loads from n band widths up to, but not including, n + 1.
pub type Band = Int
pub type BandWatts = Int where it >= 1

pub data Evidence { seconds: Int = 0, cooling_joules: i128 = 0, electric_joules: i128 = 0 }

pub fn Evidence.mean_load_watts(self) -> Int { Int(@cooling_joules / @seconds) }

fn Evidence.add(edit self, other: Evidence) {
  @seconds += other.seconds
  @cooling_joules += other.cooling_joules
  @electric_joules += other.electric_joules
}

pub data Account { used: Map<Band, Evidence>, excluded_seconds: Map<Reason, Int> }

pub fn Account.used_seconds(self) -> Int { @used.values().sum(evidence => evidence.seconds) }

pub fn of_period(chiller: Operation, water: Water, period: Span, band_watts: BandWatts) -> Account {
  // Every second of the period is counted once.
  claim result.used.values().sum(evidence => evidence.seconds)
      + result.excluded_seconds.values().sum()
    == period.end - period.start

  of_stretches(align.stretches(chiller, water, period), band_watts)
}

spec fn seconds_in(stretch: Stretch) -> Int { stretch.span.end - stretch.span.start }

spec fn used_in(stretch: Stretch) -> Int {
  if stretch.verdict is :used(_) { seconds_in(stretch) } else { 0 }
}

fn of_stretches(stretches: [Stretch], band_watts: BandWatts) -> Account {
  claim result.used.values().sum(evidence => evidence.seconds) == stretches.sum(used_in)
  claim result.excluded_seconds.values().sum() == stretches.sum(seconds_in) - stretches.sum(used_in)

  // The meter only gives an interval's average power, so the cooling is averaged over the same
  // interval before it picks a band. Otherwise a load that swings within an interval would make the
  // chiller look better than it is at high loads, and worse at low ones.
  var used = Map<Band, Evidence>()
  for interval in evidence_by_interval(stretches) {
    used.get_or_insert(interval.mean_load_watts() / band_watts, Evidence {}).add(interval)
  }

  Account { used, excluded_seconds: seconds_by_reason(stretches) }
}

fn evidence_by_interval(stretches: [Stretch]) -> List<Evidence> {
  claim result.sum(evidence => evidence.seconds) == stretches.sum(used_in)

  var intervals = List<Evidence>(), latest_end = 0
  for stretch in stretches {
    :used(sample) = stretch.verdict else continue
    if intervals.is_empty() or stretch.interval_end != latest_end { intervals.push(Evidence {}) }
    latest_end = stretch.interval_end

    seconds = stretch.span.seconds()
    intervals[intervals.size - 1].add(Evidence {
      seconds,
      cooling_joules: i128(sample.cooling_watts()) * seconds,
      electric_joules: i128(sample.watts) * seconds,
    })
  }

  intervals
}

fn seconds_by_reason(stretches: [Stretch]) -> Map<Reason, Int> {
  claim result.values().sum() == stretches.sum(seconds_in) - stretches.sum(used_in)

  var totals = Map<Reason, Int>()
  for stretch in stretches {
    if stretch.verdict is :excluded(reason) {
      totals.get_or_insert(reason, 0) += stretch.span.seconds()
    }
  }

  totals
}

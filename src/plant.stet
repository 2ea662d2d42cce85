// The plant file, in which the engineer lists the chillers and says what to trust.
import json { Json }
import ./degrees
import ./history { Span, WholeSecond }
import ./stretches { Stretch }

// A ton of refrigeration is 12,000 Btu an hour.
pub const watts_per_ton = 3_516.852842

// These ranges only keep the arithmetic in bounds. They're a year, and the most that a Value holds.
type Minutes = Int where 0 <= it <= 527_040
type PositiveMinutes = Minutes where it >= 1
type Kilowatts = Decimal(3) where 0 < it <= 100_000
type BandWidth = Int where 1 <= it <= 100_000

type Name = Text
  where not it.is_blank(), "can't be blank",
    not it.chars.any(c => c.is_unsafe_to_print()), "can't have control characters"

// `meter` is on the meter server, and the other sensors are points on the trend server.
pub data Chiller is Json {
  name: Name,
  flow: Name,
  entering: Name,
  leaving: Name,
  condenser: Name? = none,
  meter: Name,
  running_kw: Kilowatts = 10,
}
  where entering != leaving, "entering and leaving can't be the same sensor",
    condenser != entering and condenser != leaving,
    "condenser can't be the same sensor as entering or leaving"

pub fn Chiller.running_watts(self) -> Int { @running_kw.units }

pub data Freshness is Json { flow: PositiveMinutes = 15, temperature: PositiveMinutes = 15 }

pub table LoadUnit | label: Str | watts: F64 {
  kilowatts        | "kW"       | 1000.0
  tons             | "tons"     | watts_per_ton
}

LoadUnit is Json { kilowatts as "kW" }

type Chillers = List<Chiller>
  where it.size > 0, "can't be empty",
    Set.of(it.map(chiller => chiller.name)).size == it.size, "two have the same name",
    Set.of(it.map(chiller => chiller.meter)).size == it.size, "two have the same meter"

// A stretch as it's written in `leave_out`. With no `chiller`, it's for all of them.
pub data StretchEntry is Json {
  chiller: Name? = none,
  from: WholeSecond,
  to: WholeSecond,
  why: Name,
} where from < to, "from has to be before to"

pub data Plant is Json {
  chillers: Chillers,
  freshness_minutes: Freshness = Freshness {},
  startup_minutes: Minutes = 20,
  min_evidence_minutes: PositiveMinutes = 120,
  load_unit: LoadUnit = :kilowatts,
  band_width: BandWidth = 100,
  condenser_unit: degrees.Unit = :celsius,
  condenser_band_width: degrees.Width = 2,
  leave_out: List<StretchEntry> = [],
}

pub fn Plant.has_condensers(self) -> Bool {
  @chillers.any(chiller => chiller.condenser is not none)
}

// The two checks that aren't `where` rules like the others. A rule's message is fixed, and these
// have to name the chiller that's wrong.
pub fn Plant.mistake(self) -> Text? {
  if @lacks_condenser() is some(name) {
    return "{name} has no condenser: give every chiller one, or none"
  }

  "leave_out names {try @unknown_chiller()}, which isn't one of the chillers"
}

// The first chiller that has no condenser point, if another has one.
fn Plant.lacks_condenser(self) -> Name? {
  if not @has_condensers() { return none }
  @chillers.first_where(chiller => chiller.condenser is none)?.name
}

// The first name in `leave_out` that isn't a chiller's.
fn Plant.unknown_chiller(self) -> Name? {
  claim (result is none) == every entry in @leave_out {
    if entry.chiller is some(name) {
      any chiller in @chillers { chiller.name == name }
    }
  }

  for entry in @leave_out {
    name = entry.chiller else continue
    if not @chillers.any(chiller => chiller.name == name) { return name }
  }

  none
}

// Whether `entry` leaves out `second` for the chiller that's called `name`.
spec fn leaves_out(entry: StretchEntry, name: Str, second: Int) -> Bool {
  entry.from.seconds() <= second < entry.to.seconds()
    and if entry.chiller is some(named) { named == name } else { true }
}

pub fn Plant.stretches_of(self, name: Str) -> List<Stretch> {
  // A chiller loses all the time that's listed for it, and none that's only listed for another.
  claim every second: Int {
    stretches.has(result, second) == any entry in @leave_out { leaves_out(entry, name, second) }
  }

  // A second's `why` is that of a stretch that's for this chiller and has that second.
  claim every second: Int, why: Text {
    if stretches.gives(result, second, why) {
      any entry in @leave_out { entry.why == why and leaves_out(entry, name, second) }
    }
  }

  @leave_out.filter(entry => entry.chiller is none or entry.chiller == name).map(entry => Stretch {
    span: Span { start: entry.from.seconds(), end: entry.to.seconds() },
    why: entry.why,
  })
}

pub fn Plant.band_watts(self) -> Int {
  (F64(@band_width) * @load_unit.watts).round().to_int() else panic("a band's width is in range")
}

pub fn Plant.condenser_bands(self) -> degrees.Bands {
  degrees.Bands { unit: @condenser_unit, width: @condenser_band_width }
}

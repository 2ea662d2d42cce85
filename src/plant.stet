// The plant file, in which the engineer lists the chillers and says what to trust.
import json { Json }

// A ton of refrigeration is 12,000 Btu an hour.
pub const watts_per_ton = 3_516.852842

// These ranges only keep the arithmetic in bounds. They're a year, and the most that a Value holds.
type Minutes = Int where 0 <= it <= 527_040
type PositiveMinutes = Minutes where it >= 1
type Kilowatts = Decimal(3) where 0 < it <= 100_000
type BandWidth = Int where 1 <= it <= 100_000

type Name = Text
  where not it.is_blank(), "can't be blank",
    not it.chars.any(c => c.is_unsafe_to_print()), "can't have control characters"

// `flow`, `entering` and `leaving` are points on the trend server, and `meter` is on the other.
pub data Chiller is Json {
  name: Name,
  flow: Name,
  entering: Name,
  leaving: Name,
  meter: Name,
  running_kw: Kilowatts = 10,
} where entering != leaving, "entering and leaving can't be the same sensor"

pub fn Chiller.running_watts(self) -> Int { @running_kw.units }

pub data Freshness is Json { flow: PositiveMinutes = 15, temperature: PositiveMinutes = 15 }

pub table LoadUnit | label: Str | watts: F64 {
  kilowatts        | "kW"       | 1000.0
  tons             | "tons"     | watts_per_ton
}

LoadUnit is Json { kilowatts as "kW" }

type Chillers = List<Chiller>
  where it.size > 0, "can't be empty",
    Set.of(it.map(chiller => chiller.name)).size == it.size, "two have the same name",
    Set.of(it.map(chiller => chiller.meter)).size == it.size, "two have the same meter"

pub data Plant is Json {
  chillers: Chillers,
  freshness_minutes: Freshness = Freshness {},
  startup_minutes: Minutes = 20,
  min_evidence_minutes: PositiveMinutes = 120,
  load_unit: LoadUnit = :kilowatts,
  band_width: BandWidth = 100,
}

pub fn Plant.band_watts(self) -> Int {
  (F64(@band_width) * @load_unit.watts).round().to_int() else panic("a band's width is in range")
}

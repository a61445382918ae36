// The supplied swell data, which is one run of an ocean model. Its ranges are checked as it's read.
import json { Json }
import ./hours { Hour, HourNumber }

// These ranges are far wider than any sea, but refuse a model's markers for "no data", such as 999.
pub type Metres = Decimal(2)
pub type SwellHeight = Metres where 0 <= it <= 50
pub type Seconds = Decimal(2)
pub type Period = Seconds where 0 < it <= 60
pub type Bearing = Int where 0 <= it <= 360

pub const max_hours = 366 * 24
pub type HourCount = Int where 1 <= it <= max_hours

pub data Swell {
  arrives: Hour,
  direction: Bearing,  // where it comes from, in degrees clockwise from north
  period: Period,
  heights: List<SwellHeight>,  // offshore, for each hour from `arrives` on
}

// The swells on one stretch of coast, by name.
pub type Region = Map<Text, Swell>

pub data SwellData {
  computed_at: Moment,
  start: Hour,
  hours: HourCount,
  regions: Map<Text, Region>,
} where HourNumber.of(start.number + hours - 1) is not none, "the forecast runs past the year 9999"

// One swell at one hour.
pub data Reading {
  name: Text,
  arrives: Hour,
  direction: Bearing,
  period: Period,
  height: SwellHeight,
}

pub Swell is Json
pub SwellData is Json
pub Reading is Json

const max_lead = 24h * 7

// Returns what's wrong with `start`, if it's too far from `computed_at` to be meant.
pub fn SwellData.start_problem(self) -> Str? {
  claim (result is none) == is_timely(@computed_at, @start, @hours)

  lead = @start.start() - @computed_at
  if lead + 1h * @hours <= 0s {
    return "start is so early that the forecast is over by its computed_at"
  }

  if lead > max_lead { return "start is over 7 days after computed_at" }
  none
}

// Returns a reading of each swell that has arrived by this hour and isn't over.
pub fn readings_at(region: Region, hour: Hour) -> List<Reading> {
  claim are_readings_at(result, region, hour)

  region.filter_map((name, swell) => {
    height = try swell.heights.get(hour.number - swell.arrives.number)
    Reading {
      name,
      arrives: swell.arrives,
      direction: swell.direction,
      period: swell.period,
      height,
    }
  })
}

// ## Proofs

// Each reading is of a swell in the region at this hour, none is left out, and none is there twice.
pub spec fn are_readings_at(readings: [Reading], region: Region, hour: Hour) -> Bool {
  every reading in readings {
    region.get(reading.name) is some(swell) and is_reading_of(reading, swell, hour)
  }
    and every name, swell in region {
      if is_running(swell, hour) { readings.any(reading => reading.name == name) }
    }
    and readings.all_distinct(reading => reading.name)
}

// A forecast of this many hours isn't over when it's computed, and starts within 7 days.
pub spec fn is_timely(computed_at: Moment, start: Hour, hours: Int) -> Bool {
  hour_micros = 3600 * 1_000_000
  (start.number - 7 * 24) * hour_micros
    <= computed_at.micros()
    < (start.number + hours) * hour_micros
}

spec fn is_running(swell: Swell, hour: Hour) -> Bool {
  swell.arrives.number <= hour.number < swell.arrives.number + swell.heights.size
}

spec fn is_reading_of(reading: Reading, swell: Swell, hour: Hour) -> Bool {
  is_running(swell, hour)
    and reading.height == swell.heights[hour.number - swell.arrives.number]
    and reading.arrives == swell.arrives
    and reading.direction == swell.direction
    and reading.period == swell.period
}

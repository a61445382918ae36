// The supplied swell data, which is one run of an ocean model. Its ranges are checked as it's read.
import json { Json }
import ./hours { Hour, HourNumber }

// These ranges are far wider than any sea, but refuse a model's markers for "no data", such as 999.
pub type Metres = Decimal(2)
pub type SwellHeight = Metres where 0 <= it <= 50
pub type Seconds = Decimal(2)
pub type Period = Seconds where 0 < it <= 60
pub type Bearing = Int where 0 <= it <= 360

pub type HourCount = Int where 1 <= it <= 366 * 24

pub data Swell {
  arrives: Hour,
  direction: Bearing,  // where it comes from, in degrees clockwise from north
  period: Period,
  heights: List<SwellHeight>,  // offshore, for each hour from `arrives` on
}

// The swells on one stretch of coast, by name.
pub type Region = Map<Text, Swell>

pub data SwellData {
  computed_at: Moment,
  start: Hour,
  hours: HourCount,
  regions: Map<Text, Region>,
} where HourNumber.of(start.number + hours - 1) is not none, "the forecast runs past the year 9999"

// One swell at one hour.
pub data Reading {
  name: Text,
  arrives: Hour,
  direction: Bearing,
  period: Period,
  height: SwellHeight,
}

pub Swell is Json
pub SwellData is Json
pub Reading is Json

// Returns a reading of each swell that has arrived by this hour and isn't over.
pub fn readings_at(region: Region, hour: Hour) -> List<Reading> {
  claim every reading in result { region.has(reading.name) }

  region.filter_map((name, swell) => {
    height = try swell.heights.get(hour.number - swell.arrives.number)
    Reading {
      name,
      arrives: swell.arrives,
      direction: swell.direction,
      period: swell.period,
      height,
    }
  })
}

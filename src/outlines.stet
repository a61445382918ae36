// Recognizes a swell in a new forecast by its heights. An outline has no name, and no height from
// outside its forecast, so a match can't depend on either.
import json { Json }
import ./hours { Hour }
import ./surf { Calculation, Surf }
import ./swells { Bearing, HourCount, Period, Reading, SwellHeight }

// One swell, as far as one forecast shows it.
pub data Outline {
  start: Hour,  // This and `hours` are the forecast's.
  hours: HourCount,
  direction: Bearing,
  period: Period,
  runs_from: Hour,
  heights: List<SwellHeight>,  // offshore, for each hour of the forecast at which it runs
}

pub Outline is Json

// Returns the outline of the swell that this reading names, with the reading's direction and
// period. It's none if that swell doesn't run during these hours.
pub fn trace_swell(swell: Reading, forecast: [Surf]) -> Outline? {
  first = try forecast.find_where(surf => surf.swell_named(swell.name) is not none)
  var heights = List<SwellHeight>()
  for surf in forecast[first..] {
    reading = surf.swell_named(swell.name) else break
    heights.push(reading.height)
  }

  Outline {
    start: forecast[0].at,
    hours: try HourCount.of(forecast.size),
    direction: swell.direction,
    period: swell.period,
    runs_from: forecast[first].at,
    heights,
  }
}

// Returns the outline of each swell that runs during this calculation's forecast.
pub fn trace_all(calculation: Calculation) -> List<Outline> {
  calculation.arrivals.filter_map((name, arrives) => {
    first = try calculation.hours.get(max(arrives.number - calculation.start.number, 0))
    trace_swell(try first.swell_named(name), calculation.hours)
  })
}

// Returns none if the swell doesn't run at the hour with this number.
pub fn Outline.height_at(self, hour: Int) -> SwellHeight? { @heights.get(hour - @runs_from.number) }

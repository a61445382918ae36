// Sample swells for the tests, whose times are hours after midnight UTC on 2027-03-01.
import ./hours { Hour }
import ./surf { Calculation, Exposure }
import ./swells { Swell, SwellData, SwellHeight }

const midnight = Hour.read("2027-03-01T00:00:00Z") else panic("that's an hour")

pub fn hour(number: Int) -> Hour { Hour { number: midnight.number + number } }
pub fn moment(number: Int) -> Moment { Moment.from_seconds(hour(number).number * 3600) }

// At this beach, a `southerly` breaks at exactly its offshore height.
pub const south_facing = Exposure { se: 1, s: 1, sw: 1 }
pub const bondi = Exposure { e: 0.5, se: 0.9, s: 1 }

pub fn southerly(arrives: Int, heights: [SwellHeight]) -> Swell {
  Swell { arrives: hour(arrives), direction: 180, period: 10, heights }
}

// These swells are in the region "sydney", and there's no other.
pub fn swell_data(named: [(Str, Swell)], computed_at: Moment, start: Int, count: Int) -> SwellData {
  var model = SwellData { computed_at, start: hour(start), hours: count, regions: Map() }
  edit region = model.regions.get_or_insert("sydney", Map())
  for (name, swell) in named { region[name] = swell }
  model
}

pub fn calculation(
  named: [(Str, Swell)],
  computed_at: Int = 0,
  start: Int = 10,
  count: Int = 6,
  exposure: Exposure = south_facing,
) -> Calculation {
  model = swell_data(named, moment(computed_at), start, count)
  surf.calculate(model, model.regions["sydney"], exposure)
}

// Sample swells for the tests, whose times are hours after midnight UTC on 2027-03-01.
import ./hours { Hour }
import ./surf { Calculation, Exposure }
import ./swells { Region, Swell, SwellData, SwellHeight }

const midnight = Hour.read("2027-03-01T00:00:00Z") else panic("that's an hour")

pub fn hour(number: Int) -> Hour { Hour { number: midnight.number + number } }
pub fn moment(number: Int) -> Moment { Moment.from_seconds(hour(number).number * 3600) }

// At this beach, a `southerly` breaks at exactly its offshore height.
pub const south_facing = Exposure { se: 1, s: 1, sw: 1 }
pub const bondi = Exposure { e: 0.5, se: 0.9, s: 1 }

pub fn southerly(arrives: Int, heights: [SwellHeight]) -> Swell {
  Swell { arrives: hour(arrives), direction: 180, period: 10, heights }
}

pub fn calculation(
  named: [(Str, Swell)],
  computed_at: Int = 0,
  start: Int = 10,
  count: Int = 6,
  exposure: Exposure = south_facing,
) -> Calculation {
  var region = Map<Text, Swell>()
  for (name, swell) in named { region[name] = swell }
  model = SwellData {
    computed_at: moment(computed_at),
    start: hour(start),
    hours: count,
    regions: Map(),
  }

  surf.calculate(model, region, exposure)
}

// Works out a beach's hourly wave heights from the swells offshore and its exposure to them.
import json { Json }
import ./hours { Hour }
import ./swells { Bearing, Metres, Period, Reading, Region, SwellData }

pub type Height = Metres where it >= 0

pub type Ratio = Decimal(2)
pub type Share = Ratio where 0 <= it <= 10  // A reef can focus a swell, so this may be above 1.

// The share of a swell's height that reaches a beach, from each point of the compass.
pub data Exposure {
  n: Share = 0,
  ne: Share = 0,
  e: Share = 0,
  se: Share = 0,
  s: Share = 0,
  sw: Share = 0,
  w: Share = 0,
  nw: Share = 0,
}

// What was computed for one beach at one hour. The swell that's strongest there comes first.
pub data Surf { at: Hour, height: Height, swells: List<Reading> }

pub Exposure is Json
pub Surf is Json

// One beach's computed forecast.
pub type Calculation {
  pub readonly computed_at: Moment,
  pub readonly exposure: Exposure,
  pub readonly arrivals: Map<Text, Hour>,  // of each swell in the region, by its name
  pub readonly start: Hour,
  pub readonly hours: List<Surf>,
}
  claim not @hours.is_empty()
  claim every index, surf in @hours { surf.at.number == @start.number + index }
  claim every surf in @hours {
    every reading in surf.swells { @arrivals.has(reading.name) }
  }

pub fn calculate(model: SwellData, region: Region, exposure: Exposure) -> Calculation {
  claim result.computed_at == model.computed_at
  claim result.start == model.start and result.hours.size == model.hours
  claim result.exposure == exposure

  // Each hour's swells, and each swell's arrival, are those of the swell data.
  claim every surf in result.hours { swells.are_readings_at(surf.swells, region, surf.at) }
  claim every name: Text { result.arrivals.get(name) == region.get(name)?.arrives }

  claim every surf in result.hours {
    is_nearest_tenth(surf.height.units, surf.swells.sum(reading => exact_term(exposure, reading)))
  }

  claim every surf in result.hours { has_strongest_first(exposure, surf.swells) }

  var hours = List<Surf>()
  for index in 0..model.hours {
    invariant every surf in hours { swells.are_readings_at(surf.swells, region, surf.at) }
    invariant every surf in hours { has_strongest_first(exposure, surf.swells) }

    at = Hour { number: model.start.number + index }
    readings = swells.readings_at(region, at)
      .sorted_by(reading => (-exposure.energy_of(reading), reading.name[..]))
    hours.push(Surf { at, height: exposure.height_of(readings), swells: readings })
  }

  arrivals = Map.of_pairs(region.map((name, swell) => (name, swell.arrives)))
  Calculation { computed_at: model.computed_at, exposure, arrivals, start: model.start, hours }
}

pub spec fn Calculation.covers(self, hour: Hour) -> Bool {
  @start.number <= hour.number < @start.number + @hours.size
}

// Returns the surf at the hour with this number, or none if that's outside the forecast.
pub fn Calculation.at(self, hour: Int) -> read Surf? { @hours.get(hour - @start.number) }

// Returns the swell that's behind this surf, or none if the beach is flat.
pub fn Surf.main_swell(self) -> read Reading? {
  claim (result is none) == (@height == 0 or @swells.is_empty())
  claim if result is some(swell) { swell == @swells[0] }

  if @height == 0 { none } else { @swells.first() }
}

pub fn Surf.swell_named(self, name: Str) -> read Reading? {
  @swells.first_where(reading => reading.name == name)
}

// Swells add up by their energy, and not by their height. The result is to the nearest 0.1 m.
pub fn Exposure.height_of(self, readings: [Reading]) -> Height {
  claim is_nearest_tenth(result.units, readings.sum(reading => exact_term(self, reading)))

  energy = readings.sum(reading => @energy_of(reading))

  // Dropping these fractions can't change the result, since each halfway point is a whole
  // centimetre.
  centimetres = Int(energy / (whole_share * whole_share * neutral_period.units)).isqrt()
  Metres.units((centimetres + 5) / 10 * 10)
}

// A swell of this period breaks at the height that reaches the beach. A longer one breaks higher.
const neutral_period: Period = 10

const degrees_per_point = 45

// A share between two points of the compass is counted in parts that are small enough to be exact.
const whole_share = Share(1).units * degrees_per_point

// The energy that a swell brings to the beach goes with its period and the square of its height.
fn Exposure.energy_of(self, reading: Reading) -> i128 {
  claim result == exact_term(self, reading)

  reach = i128(reading.height.units * @share_from(reading.direction))
  reach * reach * reading.period.units
}

// Interpolates between the two nearest points of the compass. The result is out of `whole_share`.
fn Exposure.share_from(self, direction: Bearing) -> Int {
  claim result == exact_share(self, direction)

  points = [@n, @ne, @e, @se, @s, @sw, @w, @nw]
  before = points[direction / degrees_per_point % points.size]
  after = points[(direction / degrees_per_point + 1) % points.size]
  past = direction % degrees_per_point
  before.units * (degrees_per_point - past) + after.units * past
}

// ## Proofs

// A swell's (height × share)² × period / 10, as README.md has it. So that nothing is rounded, it's
// scaled up by `term_scale`.
spec fn exact_term(exposure: Exposure, reading: Reading) -> Int {
  reach = reading.height.units * exact_share(exposure, reading.direction)
  reach * reach * reading.period.units
}

// From square centimetres, for a share in hundredths over 45°, and a period in hundredths over 10
// s.
const term_scale = 4500 * 4500 * 1000

// Each point of the compass counts for less with each degree away from it, and for nothing at 45°.
spec fn exact_share(exposure: Exposure, direction: Int) -> Int {
  exposure.n.units * (nearness(direction, 0) + nearness(direction, 360))
    + exposure.ne.units * nearness(direction, 45)
    + exposure.e.units * nearness(direction, 90)
    + exposure.se.units * nearness(direction, 135)
    + exposure.s.units * nearness(direction, 180)
    + exposure.sw.units * nearness(direction, 225)
    + exposure.w.units * nearness(direction, 270)
    + exposure.nw.units * nearness(direction, 315)
}

spec fn nearness(direction: Int, point: Int) -> Int { max(45 - (direction - point).abs(), 0) }

// The root of the terms' sum is from 5 cm below this height to just under 5 cm above it.
spec fn is_nearest_tenth(height_cm: Int, terms: Int) -> Bool {
  low = max(height_cm - 5, 0)
  high = height_cm + 5
  height_cm % 10 == 0 and low * low * term_scale <= terms < high * high * term_scale
}

// The first swell has the largest term, and the first name of any that tie with it.
spec fn has_strongest_first(exposure: Exposure, readings: [Reading]) -> Bool {
  first = readings.first() else return true
  every other in readings {
    exact_term(exposure, other) < exact_term(exposure, first)
      or (exact_term(exposure, other) == exact_term(exposure, first) and first.name <= other.name)
  }
}

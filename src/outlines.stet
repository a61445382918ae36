// Recognizes a swell in a new forecast by its heights. An outline has no name, and no height from
// outside its forecast, so a match can't depend on either.
import json { Json }
import ./hours { Hour }
import ./surf { Calculation, Surf }
import ./swells { Bearing, HourCount, Period, SwellHeight, max_hours }

// One swell, as far as one forecast shows it.
pub data Outline {
  start: Hour,  // This and `hours` are the forecast's.
  hours: HourCount,
  direction: Bearing,
  period: Period,
  runs_from: Hour,
  heights: List<SwellHeight>,  // offshore, for each hour of the forecast at which it runs
}

pub Outline is Json

// Returns none if no swell of this name runs during these hours.
pub fn trace_swell(name: Str, direction: Bearing, period: Period, forecast: [Surf]) -> Outline? {
  first = try forecast.find_where(surf => surf.swell_named(name) is not none)
  var heights = List<SwellHeight>()
  for surf in forecast[first..] {
    reading = surf.swell_named(name) else break
    heights.push(reading.height)
  }

  Outline {
    start: forecast[0].at,
    hours: try HourCount.of(forecast.size),
    direction,
    period,
    runs_from: forecast[first].at,
    heights,
  }
}

// Returns the outline of each swell that runs during this calculation's forecast.
pub fn trace_all(calculation: Calculation) -> List<Outline> {
  calculation.arrivals.filter_map((name, arrives) => {
    first = try calculation.hours.get(max(arrives.number - calculation.start.number, 0))
    swell = try first.swell_named(name)
    trace_swell(name, swell.direction, swell.period, calculation.hours)
  })
}

// Returns none if the swell doesn't run at the hour with this number.
pub fn Outline.height_at(self, hour: Int) -> SwellHeight? { @heights.get(hour - @runs_from.number) }

// ## Matching

const max_shift = 24
pub type Shift = Int where -max_shift <= it <= max_shift  // in hours, and negative if it's earlier

// The shift at which an outline fits best, and each swell that it fits that well there.
pub data Match { shift: Shift, swells: List<Outline> }

// Tries each swell at each shift. Returns none if every try is skipped.
pub fn Outline.best_match(self, swells: [Outline]) -> Match? {
  var best: Rank? = none
  for swell in swells {
    for shift in -max_shift..=max_shift {
      rank = @rank(swell, shift) else continue
      best = min(rank, best else rank)
    }
  }

  (_, _, hours_early) = try best
  shift = -hours_early
  Match { shift, swells: swells.filter(swell => @rank(swell, shift) == best) }
}

// The lowest wins: the least misfit, then the smaller shift, and then the later one.
type Rank = (Int, Int, Shift)

// Misfits are counted in this many parts of a centimetre. Two means that differ do so by at least a
// whole part, so dropping what's left over never changes their order, or makes a tie.
const misfit_scale = max_hours * max_hours

// Returns none if this try is skipped.
fn Outline.rank(self, swell: Outline, shift: Shift) -> Rank? {
  (from, to) = try @compared_hours(swell, shift)
  var total = 0
  for hour in from..to {
    total += (swell.centimetres_at(hour) - @centimetres_at(hour - shift)).abs()
  }

  (total * misfit_scale / (to - from) + shift.abs() * misfit_scale, shift.abs(), -shift)
}

// Returns the range of hours at which either runs and that both forecasts cover, or none if there's
// no hour at which both run.
fn Outline.compared_hours(self, swell: Outline, shift: Shift) -> (Int, Int)? {
  covered_from = max(@start.number + shift, swell.start.number)
  covered_to = min(@start.number + @hours + shift, swell.start.number + swell.hours)
  (our_from, their_from) = (@runs_from.number + shift, swell.runs_from.number)
  (our_to, their_to) = (our_from + @heights.size, their_from + swell.heights.size)
  if max(max(our_from, their_from), covered_from) >= min(min(our_to, their_to), covered_to) {
    return none
  }

  (max(min(our_from, their_from), covered_from), min(max(our_to, their_to), covered_to))
}

fn Outline.centimetres_at(self, hour: Int) -> Int { @height_at(hour)?.units else 0 }

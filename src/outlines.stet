// Recognizes a swell in a new forecast by its heights. An outline has no name, and no height from
// outside its forecast, so a match can't depend on either.
import json { Json }
import ./hours { Hour }
import ./surf { Calculation, Exposure, Surf }
import ./swells { Bearing, HourCount, Period, Region, Swell, SwellData, SwellHeight, max_hours }

// One swell, as far as one forecast shows it.
pub data Outline {
  start: Hour,  // This and `hours` are the forecast's.
  hours: HourCount,
  direction: Bearing,
  period: Period,
  runs_from: Hour,
  heights: List<SwellHeight>,  // offshore, for each hour of the forecast at which it runs
}

pub Outline is Json

// Returns none if no swell of this name runs during these hours.
pub fn trace_swell(name: Str, direction: Bearing, period: Period, forecast: [Surf]) -> Outline? {
  claim (result is not none)
    == (forecast.size <= max_hours and forecast.any(surf => surf.swell_named(name) is not none))
  claim if result is some(outline) {
    outline.start == forecast[0].at
      and outline.hours == forecast.size
      and outline.direction == direction
      and outline.period == period
  }

  claim if result is some(outline) and runs_without_gaps(name, forecast) {
    outline.runs_from.number >= outline.start.number
      and outline.runs_from.number + outline.heights.size <= outline.start.number + outline.hours
      and every surf in forecast {
        outline.height_at(surf.at.number) == surf.swell_named(name)?.height
      }
  }

  first = try forecast.find_where(surf => surf.swell_named(name) is not none)
  var heights = List<SwellHeight>()
  for index, surf in forecast[first..] {
    invariant heights.size == index

    reading = surf.swell_named(name) else break
    heights.push(reading.height)
  }

  Outline {
    start: forecast[0].at,
    hours: try HourCount.of(forecast.size),
    direction,
    period,
    runs_from: forecast[first].at,
    heights,
  }
}

// Returns the outline of each swell that runs during this calculation's forecast.
pub fn trace_all(calculation: Calculation) -> List<Outline> {
  calculation.arrivals.filter_map((name, arrives) => trace_arrival(name, arrives, calculation))
}

fn trace_arrival(name: Str, arrives: Hour, calculation: Calculation) -> Outline? {
  first = try calculation.at(max(arrives.number, calculation.start.number))
  swell = try first.swell_named(name)
  trace_swell(name, swell.direction, swell.period, calculation.hours)
}

// Returns none if the swell doesn't run at the hour with this number.
pub fn Outline.height_at(self, hour: Int) -> SwellHeight? {
  claim never panics

  if hour < @runs_from.number { none } else { @heights.get(hour - @runs_from.number) }
}

// ## Matching

const max_shift = 24
pub type Shift = Int where -max_shift <= it <= max_shift  // in hours, and negative if it's earlier

// The shift at which an outline fits best, and each swell that it fits that well there.
pub data Match { shift: Shift, swells: List<Outline> }

// Tries each swell at each shift. Returns none if every try is skipped.
pub fn Outline.best_match(self, swells: [Outline]) -> Match? {
  claim is_best_match(result, self, swells)

  var best: Rank? = none
  for index, swell in swells {
    invariant every done in swells[..index] { is_no_worse(best, self, done, 25) }
    invariant best is none or any done in swells { is_rank_of(best, self, done) }

    for shift in -max_shift..max_shift + 1 {
      rank = @rank(swell, shift) else continue
      best = min(rank, best else rank)
    }
  }

  (_, _, hours_early) = try best
  shift = -hours_early
  proof ranks_are_exact(self)
  Match { shift, swells: swells.filter(swell => @rank(swell, shift) == best) }
}

// The lowest wins: the least misfit, then the smaller shift, and then the later one.
type Rank = (Int, Int, Shift)

// Misfits are counted in this many parts of a centimetre. Two means that differ do so by at least a
// whole part, so dropping what's left over never changes their order, or makes a tie.
const misfit_scale = max_hours * max_hours

// Returns none if this try is skipped.
fn Outline.rank(self, swell: Outline, shift: Shift) -> Rank? {
  claim never panics
  claim (result is not none) == is_tried(self, swell, shift)
  claim if result is some((misfit, distance, hours_early)) {
    count = compared_count(self, swell, shift)
    1 <= count <= max_hours
      and misfit * count <= misfit_total(self, swell, shift) * misfit_scale < (misfit + 1) * count
      and distance == shift.abs()
      and hours_early == -shift
  }

  (from, to) = try @compared_hours(swell, shift)
  var total = 0
  for hour in from..to {
    invariant total == range_list(from, hour).sum(each => difference_at(self, swell, shift, each))
    invariant 0 <= total <= 5000 * (hour - from)

    total += (swell.centimetres_at(hour) - @centimetres_at(hour - shift)).abs()
  }

  proof other_hours_add_nothing(self, swell, shift, from, to)
  (total * misfit_scale / (to - from) + shift.abs() * misfit_scale, shift.abs(), -shift)
}

// Returns the range of hours at which either runs and that both forecasts cover, or none if there's
// no hour at which both run.
fn Outline.compared_hours(self, swell: Outline, shift: Shift) -> (Int, Int)? {
  claim (result is not none) == is_tried(self, swell, shift)
  claim if result is some((from, to)) {
    swell.start.number <= from < to <= swell.start.number + swell.hours
      and every hour: Int { is_compared(self, swell, shift, hour) == (from <= hour < to) }
  }

  covered_from = max(@start.number + shift, swell.start.number)
  covered_to = min(@start.number + @hours + shift, swell.start.number + swell.hours)
  (our_from, their_from) = (@runs_from.number + shift, swell.runs_from.number)
  (our_to, their_to) = (our_from + @heights.size, their_from + swell.heights.size)
  both_from = max(max(our_from, their_from), covered_from)
  if both_from >= min(min(our_to, their_to), covered_to) { return none }
  prove swell.runs_at(both_from) and @runs_at(both_from - shift)

  (max(min(our_from, their_from), covered_from), min(max(our_to, their_to), covered_to))
}

fn Outline.centimetres_at(self, hour: Int) -> Int { @height_at(hour)?.units else 0 }

// ## Proofs

// The forecast's hours are in order, and so are those at which the swell runs, with none missing.
spec fn runs_without_gaps(name: Str, forecast: [Surf]) -> Bool {
  every index, surf in forecast { surf.at.number == forecast[0].at.number + index }
    and every first in 0..forecast.size {
      every last in first..forecast.size {
        if forecast[first].swell_named(name) is not none
            and forecast[last].swell_named(name) is not none {
          every between in first..last { forecast[between].swell_named(name) is not none }
        }
      }
    }
}

// The swells that are tried are those of the swell data, with their heights inside the forecast.
pub proof fn traces_the_swell_data(model: SwellData, region: Region, exposure: Exposure) {
  claim if surf.calculate(model, region, exposure) returns calculation
      and trace_all(calculation) returns traced {
    every outline in traced {
      any _, swell in region { is_outline_of(outline, swell, model) }
    }
      and every _, swell in region {
        if runs_during(swell, model) {
          any outline in traced { is_outline_of(outline, swell, model) }
        }
      }
  }

  if surf.calculate(model, region, exposure) returns calculation {
    prove every name, swell in region {
      every each in calculation.hours {
        each.swell_named(name)?.height == swell.heights.get(each.at.number - swell.arrives.number)
      }
    }

    prove every name, _ in region { runs_without_gaps(name, calculation.hours) }
    prove every name, swell in region {
      if trace_arrival(name, swell.arrives, calculation) returns traced {
        if traced is some(outline) {
          is_outline_of(outline, swell, model)
        } else {
          not runs_during(swell, model)
        }
      }
    } by {
      first = max(swell.arrives.number - model.start.number, 0)
      prove every hour in model.start.number..model.start.number + model.hours {
        calculation.hours[hour - model.start.number].at.number == hour
          and calculation.hours[hour - model.start.number].swell_named(name)?.height
            == swell.heights.get(hour - swell.arrives.number)
      }

      prove if first < model.hours and calculation.hours[first].swell_named(name) is some(reading) {
        reading.direction == swell.direction and reading.period == swell.period
      }
    }
  }
}

spec fn runs_during(swell: Swell, model: SwellData) -> Bool {
  max(swell.arrives.number, model.start.number)
    < min(swell.arrives.number + swell.heights.size, model.start.number + model.hours)
}

spec fn is_outline_of(outline: Outline, swell: Swell, model: SwellData) -> Bool {
  (start, end) = (model.start.number, model.start.number + model.hours)
  outline.start == model.start
    and outline.hours == model.hours
    and outline.direction == swell.direction
    and outline.period == swell.period
    and start <= outline.runs_from.number
    and outline.runs_from.number + outline.heights.size <= end
    and every hour in start..end {
      outline.height_at(hour) == swell.heights.get(hour - swell.arrives.number)
    }
}

// These are README.md's rules for a match, written apart from the code's.
spec fn Outline.covers(self, hour: Int) -> Bool { @start.number <= hour < @start.number + @hours }

spec fn Outline.runs_at(self, hour: Int) -> Bool {
  @covers(hour) and @runs_from.number <= hour < @runs_from.number + @heights.size
}

spec fn is_tried(outline: Outline, swell: Outline, shift: Int) -> Bool {
  any hour: Int { swell.runs_at(hour) and outline.runs_at(hour - shift) }
}

spec fn is_compared(outline: Outline, swell: Outline, shift: Int, hour: Int) -> Bool {
  swell.covers(hour)
    and outline.covers(hour - shift)
    and (swell.runs_at(hour) or outline.runs_at(hour - shift))
}

spec fn Outline.offshore_cm(self, hour: Int) -> Int {
  if @runs_at(hour) { @heights[hour - @runs_from.number].units } else { 0 }
}

spec fn compared_count(outline: Outline, swell: Outline, shift: Int) -> Int {
  range_list(swell.start.number, swell.start.number + swell.hours)
    .count(hour => is_compared(outline, swell, shift, hour))
}

spec fn difference_at(outline: Outline, swell: Outline, shift: Int, hour: Int) -> Int {
  if not is_compared(outline, swell, shift, hour) { return 0 }
  (swell.offshore_cm(hour) - outline.offshore_cm(hour - shift)).abs()
}

// The misfit in centimetres, times the number of hours that are compared.
spec fn misfit_total(outline: Outline, swell: Outline, shift: Int) -> Int {
  range_list(swell.start.number, swell.start.number + swell.hours)
      .sum(hour => difference_at(outline, swell, shift, hour))
    + shift.abs() * compared_count(outline, swell, shift)
}

// The two misfits are compared as exact fractions.
spec fn beats(
  outline: Outline,
  swell: Outline,
  shift: Int,
  rival: Outline,
  rival_shift: Int,
) -> Bool {
  ours = misfit_total(outline, swell, shift) * compared_count(outline, rival, rival_shift)
  theirs = misfit_total(outline, rival, rival_shift) * compared_count(outline, swell, shift)
  (ours, shift.abs(), -shift) < (theirs, rival_shift.abs(), -rival_shift)
}

spec fn is_best(outline: Outline, swell: Outline, shift: Int, swells: [Outline]) -> Bool {
  is_tried(outline, swell, shift) and every rival in swells {
    every rival_shift in -24..25 {
      not (is_tried(outline, rival, rival_shift)
        and beats(outline, rival, rival_shift, swell, shift))
    }
  }
}

// It has just the tries that no other one beats, and is none only if every try is skipped.
pub spec fn is_best_match(outcome: Match?, outline: Outline, swells: [Outline]) -> Bool {
  found = outcome else return every swell in swells {
    every shift in -24..25 { not is_tried(outline, swell, shift) }
  }

  not found.swells.is_empty()
    and every swell in found.swells {
      swells.has(swell) and is_best(outline, swell, found.shift, swells)
    }
    and every swell in swells {
      every shift in -24..25 {
        if is_best(outline, swell, shift, swells) {
          shift == found.shift and found.swells.has(swell)
        }
      }
    }
}

pub proof fn order_is_ignored(
  outline: Outline,
  swells: [Outline],
  reordered: [Outline],
  one: Match?,
  another: Match?,
) {
  require every swell in swells { reordered.has(swell) }
  require every swell in reordered { swells.has(swell) }
  require is_best_match(one, outline, swells) and is_best_match(another, outline, reordered)

  claim one?.shift == another?.shift
  claim if one is some(ours) and another is some(theirs) {
    every swell in ours.swells { theirs.swells.has(swell) }
  }

  if one is some(ours) {
    prove every swell in ours.swells { is_best(outline, swell, ours.shift, reordered) }
  }
}

spec fn is_no_worse(best: Rank?, outline: Outline, swell: Outline, until: Int) -> Bool {
  every shift in -24..min(until, 25) {
    if outline.rank(swell, shift) is some(rank) { best is some(least) and least <= rank }
  }
}

spec fn is_rank_of(best: Rank?, outline: Outline, swell: Outline) -> Bool {
  best is some((_, _, hours_early)) and outline.rank(swell, -hours_early) == best
}

proof fn other_hours_add_nothing(outline: Outline, swell: Outline, shift: Int, from: Int, to: Int) {
  require swell.start.number <= from < to <= swell.start.number + swell.hours
  require every hour: Int {
    is_compared(outline, swell, shift, hour) == (from <= hour < to)
  }

  claim compared_count(outline, swell, shift) == to - from
  claim misfit_total(outline, swell, shift)
    == range_list(from, to).sum(hour => difference_at(outline, swell, shift, hour))
      + shift.abs() * (to - from)

  (start, end) = (swell.start.number, swell.start.number + swell.hours)

  // The forecast is split into the hours before those that are compared, those, and the rest.
  range_list_join(start, from, to)
  range_list_join(start, to, end)
  prove range_list(from, to).count(hour => is_compared(outline, swell, shift, hour)) == to - from
  prove range_list(to, end).count(hour => is_compared(outline, swell, shift, hour)) == 0
  prove range_list(start, from).sum(hour => difference_at(outline, swell, shift, hour)) == 0
  prove range_list(to, end).sum(hour => difference_at(outline, swell, shift, hour)) == 0
}

// Misfits that are counted in whole parts are in the same order as the exact fractions.
proof fn scaling_keeps_the_order(
  a: Int,
  a_total: Int,
  a_count: Int,
  b: Int,
  b_total: Int,
  b_count: Int,
) {
  require 1 <= a_count <= max_hours and a * a_count <= a_total * misfit_scale < (a + 1) * a_count
  require 1 <= b_count <= max_hours and b * b_count <= b_total * misfit_scale < (b + 1) * b_count

  claim (a < b) == (a_total * b_count < b_total * a_count)

  // Both bounds are put over one denominator, which is no larger than the scale.
  prove a_count * b_count <= misfit_scale
  prove a * a_count * b_count <= a_total * b_count * misfit_scale < (a + 1) * a_count * b_count
}

proof fn ranks_are_exact(outline: Outline) {
  claim every swell: Outline, shift: Shift, rival: Outline, rival_shift: Shift {
    if outline.rank(swell, shift) is some(ours)
        and outline.rank(rival, rival_shift) is some(theirs) {
      (ours < theirs) == beats(outline, swell, shift, rival, rival_shift)
    }
  } by {
    if outline.rank(swell, shift) is some(ours)
        and outline.rank(rival, rival_shift) is some(theirs) {
      (total, count) = (misfit_total(outline, swell, shift), compared_count(outline, swell, shift))
      (rival_total, rival_count) =
        (misfit_total(outline, rival, rival_shift), compared_count(outline, rival, rival_shift))
      scaling_keeps_the_order(ours.0, total, count, theirs.0, rival_total, rival_count)
      scaling_keeps_the_order(theirs.0, rival_total, rival_count, ours.0, total, count)
    }
  }
}

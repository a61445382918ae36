// Recognizes a swell in a new forecast by its heights. An outline has no name, and no height from
// outside its forecast, so a match can't depend on either.
import json { Json }
import ./hours { Hour }
import ./surf { Calculation, Surf }
import ./swells { Bearing, HourCount, Period, SwellHeight, max_hours }

// One swell, as far as one forecast shows it.
pub data Outline {
  start: Hour,  // This and `hours` are the forecast's.
  hours: HourCount,
  direction: Bearing,
  period: Period,
  runs_from: Hour,
  heights: List<SwellHeight>,  // offshore, for each hour of the forecast at which it runs
}

pub Outline is Json

// Returns none if no swell of this name runs during these hours.
pub fn trace_swell(name: Str, direction: Bearing, period: Period, forecast: [Surf]) -> Outline? {
  first = try forecast.find_where(surf => surf.swell_named(name) is not none)
  var heights = List<SwellHeight>()
  for surf in forecast[first..] {
    reading = surf.swell_named(name) else break
    heights.push(reading.height)
  }

  Outline {
    start: forecast[0].at,
    hours: try HourCount.of(forecast.size),
    direction,
    period,
    runs_from: forecast[first].at,
    heights,
  }
}

// Returns the outline of each swell that runs during this calculation's forecast.
pub fn trace_all(calculation: Calculation) -> List<Outline> {
  calculation.arrivals.filter_map((name, arrives) => {
    first = try calculation.hours.get(max(arrives.number - calculation.start.number, 0))
    swell = try first.swell_named(name)
    trace_swell(name, swell.direction, swell.period, calculation.hours)
  })
}

// Returns none if the swell doesn't run at the hour with this number.
pub fn Outline.height_at(self, hour: Int) -> SwellHeight? { @heights.get(hour - @runs_from.number) }

// ## Matching

const max_shift = 24
pub type Shift = Int where -max_shift <= it <= max_shift  // in hours, and negative if it's earlier

// The shift at which an outline fits best, and each swell that it fits that well there.
pub data Match { shift: Shift, swells: List<Outline> }

// Tries each swell at each shift. Returns none if every try is skipped.
pub fn Outline.best_match(self, swells: [Outline]) -> Match? {
  claim (result is none) == every swell in swells {
    every shift in -24..25 { not is_tried(self, swell, shift) }
  }

  // It has just the tries that no other one beats.
  claim if result is some(found) {
    not found.swells.is_empty()
      and every swell in found.swells {
        swells.has(swell) and is_best(self, swell, found.shift, swells)
      }
      and every swell in swells {
        every shift in -24..25 {
          if is_best(self, swell, shift, swells) {
            shift == found.shift and found.swells.has(swell)
          }
        }
      }
  }

  var best: Rank? = none
  for index, swell in swells {
    invariant every done in swells[..index] { is_no_worse(best, self, done, 25) }
    invariant best is none or any done in swells { is_rank_of(best, self, done) }

    for shift in -max_shift..max_shift + 1 {
      invariant every done in swells[..index] { is_no_worse(best, self, done, 25) }
      invariant is_no_worse(best, self, swell, shift)
      invariant best is none or any done in swells { is_rank_of(best, self, done) }

      rank = @rank(swell, shift) else continue
      best = min(rank, best else rank)
    }
  }

  (_, _, hours_early) = try best
  shift = -hours_early
  proof ranks_are_exact(self)
  Match { shift, swells: swells.filter(swell => @rank(swell, shift) == best) }
}

// The lowest wins: the least misfit, then the smaller shift, and then the later one.
type Rank = (Int, Int, Shift)

// Misfits are counted in this many parts of a centimetre. Two means that differ do so by at least a
// whole part, so dropping what's left over never changes their order, or makes a tie.
const misfit_scale = max_hours * max_hours

// Returns none if this try is skipped.
fn Outline.rank(self, swell: Outline, shift: Shift) -> Rank? {
  claim never panics
  claim (result is not none) == is_tried(self, swell, shift)
  claim if result is some((misfit, distance, hours_early)) {
    count = compared_count(self, swell, shift)
    1 <= count <= max_hours
      and misfit * count <= misfit_total(self, swell, shift) * misfit_scale < (misfit + 1) * count
      and distance == shift.abs()
      and hours_early == -shift
  }

  (from, to) = try @compared_hours(swell, shift)
  var total = 0
  for hour in from..to {
    invariant total == range_list(from, hour).sum(each => difference_at(self, swell, shift, each))
    invariant 0 <= total <= 5000 * (hour - from)

    total += (swell.centimetres_at(hour) - @centimetres_at(hour - shift)).abs()
  }

  proof other_hours_add_nothing(self, swell, shift, from, to)
  (total * misfit_scale / (to - from) + shift.abs() * misfit_scale, shift.abs(), -shift)
}

// Returns the range of hours at which either runs and that both forecasts cover, or none if there's
// no hour at which both run.
fn Outline.compared_hours(self, swell: Outline, shift: Shift) -> (Int, Int)? {
  claim (result is not none) == is_tried(self, swell, shift)
  claim if result is some((from, to)) {
    swell.start.number <= from < to <= swell.start.number + swell.hours
      and every hour: Int { is_compared(self, swell, shift, hour) == (from <= hour < to) }
  }

  covered_from = max(@start.number + shift, swell.start.number)
  covered_to = min(@start.number + @hours + shift, swell.start.number + swell.hours)
  (our_from, their_from) = (@runs_from.number + shift, swell.runs_from.number)
  (our_to, their_to) = (our_from + @heights.size, their_from + swell.heights.size)
  both_from = max(max(our_from, their_from), covered_from)
  if both_from >= min(min(our_to, their_to), covered_to) { return none }
  prove swell.runs_at(both_from) and @runs_at(both_from - shift)

  (max(min(our_from, their_from), covered_from), min(max(our_to, their_to), covered_to))
}

fn Outline.centimetres_at(self, hour: Int) -> Int { @height_at(hour)?.units else 0 }

// ## Proofs

// These are README.md's rules for a match, written apart from the code's.
spec fn Outline.covers(self, hour: Int) -> Bool { @start.number <= hour < @start.number + @hours }

spec fn Outline.runs_at(self, hour: Int) -> Bool {
  @covers(hour) and @runs_from.number <= hour < @runs_from.number + @heights.size
}

pub spec fn is_tried(outline: Outline, swell: Outline, shift: Int) -> Bool {
  any hour: Int { swell.runs_at(hour) and outline.runs_at(hour - shift) }
}

spec fn is_compared(outline: Outline, swell: Outline, shift: Int, hour: Int) -> Bool {
  swell.covers(hour)
    and outline.covers(hour - shift)
    and (swell.runs_at(hour) or outline.runs_at(hour - shift))
}

spec fn Outline.offshore_cm(self, hour: Int) -> Int {
  if @runs_at(hour) { @heights[hour - @runs_from.number].units } else { 0 }
}

spec fn compared_count(outline: Outline, swell: Outline, shift: Int) -> Int {
  range_list(swell.start.number, swell.start.number + swell.hours)
    .count(hour => is_compared(outline, swell, shift, hour))
}

spec fn difference_at(outline: Outline, swell: Outline, shift: Int, hour: Int) -> Int {
  if not is_compared(outline, swell, shift, hour) { return 0 }
  (swell.offshore_cm(hour) - outline.offshore_cm(hour - shift)).abs()
}

// The misfit in centimetres, times the number of hours that are compared.
spec fn misfit_total(outline: Outline, swell: Outline, shift: Int) -> Int {
  range_list(swell.start.number, swell.start.number + swell.hours)
      .sum(hour => difference_at(outline, swell, shift, hour))
    + shift.abs() * compared_count(outline, swell, shift)
}

// The two misfits are compared as exact fractions.
spec fn beats(
  outline: Outline,
  swell: Outline,
  shift: Int,
  rival: Outline,
  rival_shift: Int,
) -> Bool {
  ours = misfit_total(outline, swell, shift) * compared_count(outline, rival, rival_shift)
  theirs = misfit_total(outline, rival, rival_shift) * compared_count(outline, swell, shift)
  (ours, shift.abs(), -shift) < (theirs, rival_shift.abs(), -rival_shift)
}

pub spec fn is_best(outline: Outline, swell: Outline, shift: Int, swells: [Outline]) -> Bool {
  is_tried(outline, swell, shift) and every rival in swells {
    every rival_shift in -24..25 {
      not (is_tried(outline, rival, rival_shift)
        and beats(outline, rival, rival_shift, swell, shift))
    }
  }
}

spec fn is_no_worse(best: Rank?, outline: Outline, swell: Outline, until: Int) -> Bool {
  every shift in -24..min(until, 25) {
    if outline.rank(swell, shift) is some(rank) { best is some(least) and least <= rank }
  }
}

spec fn is_rank_of(best: Rank?, outline: Outline, swell: Outline) -> Bool {
  best is some((_, _, hours_early)) and outline.rank(swell, -hours_early) == best
}

proof fn other_hours_add_nothing(outline: Outline, swell: Outline, shift: Int, from: Int, to: Int) {
  require swell.start.number <= from < to <= swell.start.number + swell.hours
  require every hour: Int {
    is_compared(outline, swell, shift, hour) == (from <= hour < to)
  }

  claim compared_count(outline, swell, shift) == to - from
  claim misfit_total(outline, swell, shift)
    == range_list(from, to).sum(hour => difference_at(outline, swell, shift, hour))
      + shift.abs() * (to - from)

  (start, end) = (swell.start.number, swell.start.number + swell.hours)
  range_list_join(start, from, to)
  range_list_join(start, to, end)
  prove range_list(start, from).count(hour => is_compared(outline, swell, shift, hour)) == 0
  prove range_list(from, to).count(hour => is_compared(outline, swell, shift, hour)) == to - from
  prove range_list(to, end).count(hour => is_compared(outline, swell, shift, hour)) == 0
  prove range_list(start, from).sum(hour => difference_at(outline, swell, shift, hour)) == 0
  prove range_list(to, end).sum(hour => difference_at(outline, swell, shift, hour)) == 0
}

// Misfits that are counted in whole parts are in the same order as the exact fractions.
proof fn scaling_keeps_the_order(
  a: Int,
  a_total: Int,
  a_count: Int,
  b: Int,
  b_total: Int,
  b_count: Int,
) {
  require 1 <= a_count <= max_hours and a * a_count <= a_total * misfit_scale < (a + 1) * a_count
  require 1 <= b_count <= max_hours and b * b_count <= b_total * misfit_scale < (b + 1) * b_count

  claim (a < b) == (a_total * b_count < b_total * a_count)

  prove a_count * b_count <= misfit_scale
  prove a * a_count * b_count <= a_total * b_count * misfit_scale < (a + 1) * a_count * b_count
  prove b * a_count * b_count <= b_total * a_count * misfit_scale < (b + 1) * a_count * b_count
}

proof fn ranks_are_exact(outline: Outline) {
  claim every swell: Outline, shift: Shift, rival: Outline, rival_shift: Shift {
    if outline.rank(swell, shift) is some(ours)
        and outline.rank(rival, rival_shift) is some(theirs) {
      (ours < theirs) == beats(outline, swell, shift, rival, rival_shift)
    }
  } by {
    if outline.rank(swell, shift) is some(ours)
        and outline.rank(rival, rival_shift) is some(theirs) {
      (total, count) = (misfit_total(outline, swell, shift), compared_count(outline, swell, shift))
      (rival_total, rival_count) =
        (misfit_total(outline, rival, rival_shift), compared_count(outline, rival, rival_shift))
      scaling_keeps_the_order(ours.0, total, count, theirs.0, rival_total, rival_count)
      scaling_keeps_the_order(theirs.0, rival_total, rival_count, ours.0, total, count)
    }
  }
}

// Decides what a new calculation means for one forecaster's correction.
import json { Json }
import ./hours { Hour }
import ./matching { Anchor, Tracking, match_for }
import ./surf { Calculation, Height, Surf }
import ./swells { Reading }
import ./tolerances { is_close, is_similar, is_within_limits, period_or_direction_change }

pub data Correction {
  at: Hour,
  // This is the height that was typed, and not a difference, so applying it again changes nothing.
  height: Height,
  // The computed hour that was corrected, or none if there wasn't one. It's never updated, so that
  // small changes in the swell add up, and a delay is always measured from the same point.
  made_for: Surf?,
  // This is set by the first save that judges it by its swell's shape, and is never updated either.
  anchor: Anchor? = none,
}

// Why a correction is no longer live.
pub table Reason    | explanation: Str {
  swell_gone        | "its swell is no longer forecast for that hour"
  height_changed    | "its swell's height has changed"
  period_changed    | "its swell's period has changed"
  direction_changed | "its swell's direction has changed"
  surf_changed      | "the swells now add up to a different height"
  outside_forecast  | "it now falls outside the forecast"
  hour_taken        | "it would move onto another correction"
  caught_up         | "the forecast has caught up with it"
  swell_unknown     | "there's no record of the swell that it was made for"
  hour_passed       | "its hour has passed"
  changed_by_hand   | "a forecaster changed or removed it"
}

pub Correction is Json
pub Reason is Json

pub type Fate = live(Hour) | outdated(Reason) | expired

pub fn Correction.fate(self, calculation: Calculation, now: Hour, tracking: Tracking) -> Fate {
  spec belongs = @destination(calculation, tracking)

  // It stays live exactly when its hour is in the forecast, and the swell there is much the same.
  claim (result is :live(_))
    == (@made_for is some(before)
      and calculation.hours.get(belongs - calculation.start.number) is some(after)
      and is_close(calculation.exposure.height_of(before.swells).units, after.height.units)
      and @has_much_the_same_swell(before, after, calculation, tracking))
  claim if result is :live(to) { calculation.covers(to) and to.number == belongs }

  // It never expires while it could still matter to a surfer, where it stands or where it belongs.
  claim (result is :expired)
    == (@at.number < now.number
      and belongs < now.number
      and calculation.hours.get(belongs - calculation.start.number) is none)

  number = @destination(calculation, tracking)
  surf = calculation.at(number) else {
    is_over = number < now.number and @at.number < now.number
    return if is_over { :expired } else { :outdated(:outside_forecast) }
  }

  made_for = @made_for else return :outdated(:swell_unknown)
  if made_for.main_swell() is some(was)
      and @swell_change(was, surf, calculation, tracking) is some(reason) {
    return :outdated(reason)
  }

  // Both heights use today's exposure, because tuning a beach isn't a change in the swell.
  before = calculation.exposure.height_of(made_for.swells)
  if is_similar(before, surf.height) { :live(surf.at) } else { :outdated(:surf_changed) }
}

// Returns those that are fit to stay live, each judged by itself.
pub fn still_fit(
  judged: [Correction],
  calculation: Calculation,
  now: Hour,
  tracking: Tracking,
) -> List<Correction> {
  claim every each in judged {
    result.has(each) == (each.fate(calculation, now, tracking) is :live(_))
  }

  claim every each in result { judged.has(each) }
  claim if judged.all_distinct(each => each.at) { result.all_distinct(each => each.at) }

  judged.filter(each => each.fate(calculation, now, tracking) is :live(_))
}

// Returns the number of the hour at which this belongs now. By name, that's the one that it was
// made for, plus however late its swell is. By shape, it's its anchor plus its outline's shift.
// With no record or no swell to go by, it's judged where it stands.
pub fn Correction.destination(self, calculation: Calculation, tracking: Tracking) -> Int {
  // The claims on `fate` go by this hour, so it's pinned down for those that don't stay live too.
  claim if @made_for is some(made_for) and made_for.main_swell() is some(swell) {
    if tracking is :by_shape(matches) {
      if @anchor is some(anchor) and match_for(self, matches) is some(found) {
        result - anchor.at.number == found.shift
      } else {
        result == @at.number
      }
    } else {
      match calculation.arrivals.get(swell.name) {
        some(arrives) if arrives.number > swell.arrives.number + 48 => result == @at.number
        some(arrives) if arrives.number > swell.arrives.number =>
          result - arrives.number == made_for.at.number - swell.arrives.number
        some(_) => result == made_for.at.number
        none => result == @at.number
      }
    }
  } else {
    result == (@made_for?.at else @at).number
  }

  made_for = @made_for else return @at.number
  swell = made_for.main_swell() else return made_for.at.number
  if tracking is :by_shape(matches) {
    anchor = @anchor else return @at.number
    found = match_for(self, matches) else return @at.number
    return anchor.at.number + found.shift
  }

  delay = delay_of(swell, calculation) else return @at.number
  made_for.at.number + max(delay, 0)
}

const max_delay = 48

// Returns how many hours later this swell now arrives, or none if it's gone. One that's later than
// `max_delay` is taken for another swell that has been given its name.
fn delay_of(was: Reading, calculation: Calculation) -> Int? {
  arrives = try calculation.arrivals.get(was.name)
  delay = arrives.number - was.arrives.number
  if delay <= max_delay { delay } else { none }
}

// Returns whether this computed height is far from both the correction and the one that it
// corrected. That can happen with no change in the swell, as when the beach's exposure is mended.
pub fn Correction.is_left_behind(self, computed: Height) -> Bool {
  claim never panics
  claim result
    == (@made_for is some(before)
      and not is_close(before.height.units, computed.units)
      and not is_close(@height.units, computed.units))

  made_for = @made_for else return false
  not is_similar(made_for.height, computed) and not is_similar(@height, computed)
}

// Returns how its swell has really changed, or none if it hasn't.
fn Correction.swell_change(
  self,
  was: Reading,
  after: Surf,
  calculation: Calculation,
  tracking: Tracking,
) -> Reason? {
  match tracking {
    :by_name => {
      if delay_of(was, calculation) is none { return :swell_gone }
      swell = after.swell_named(was.name) else return :swell_gone
      if not is_similar(was.height, swell.height) { return :height_changed }
      period_or_direction_change(was.period, was.direction, swell.period, swell.direction)
    }
    // These swells are within the other limits already, and any one of them will do.
    :by_shape(matches) => {
      found = match_for(self, matches) else return :swell_gone
      heights = found.swells.filter_map(swell => swell.height_at(after.at.number))
      if heights.is_empty() { return :swell_gone }
      if heights.any(height => is_similar(was.height, height)) { none } else { :height_changed }
    }
  }
}

// ## Proofs

// This is README.md's rule, written apart from the code's.
spec fn Correction.has_much_the_same_swell(
  self,
  before: Surf,
  after: Surf,
  calculation: Calculation,
  tracking: Tracking,
) -> Bool {
  was = before.main_swell() else return true
  if tracking is :by_shape(matches) {
    found = match_for(self, matches) else return false
    return found.swells.any(
      swell => swell.height_at(after.at.number) is some(height)
        and is_close(was.height.units, height.units)
    )
  }

  swell = after.swells.first_where(reading => reading.name == was.name) else return false
  arrives = calculation.arrivals.get(was.name) else return false
  arrives.number <= was.arrives.number + 48
    and is_close(was.height.units, swell.height.units)
    and is_within_limits(swell.period.units - was.period.units, swell.direction - was.direction)
}

// In a run by name, a correction whose swell is late is as far into it as when it was made. Any
// other is at the hour that it was made for.
pub proof fn moves_with_its_swell_by_name(
  correction: Correction,
  calculation: Calculation,
  now: Hour,
) {
  claim if correction.fate(calculation, now, :by_name) is :live(to)
      and correction.made_for is some(made_for) {
    if made_for.main_swell() is some(swell)
        and calculation.arrivals.get(swell.name) is some(arrives)
        and arrives.number > swell.arrives.number {
      to.number - arrives.number == made_for.at.number - swell.arrives.number
    } else {
      to == made_for.at
    }
  }
}

// Wherever earlier runs had left a correction, it's now live at the same hour, or not at all.
pub proof fn earlier_moves_leave_no_trace(
  correction: Correction,
  elsewhere: Hour,
  calculation: Calculation,
  now: Hour,
  tracking: Tracking,
) {
  claim if correction.fate(calculation, now, tracking) is :live(to) {
    Correction { ..correction, at: elsewhere }.fate(calculation, now, tracking) == :live(to)
  }
}

// A second run that finds the same arrivals, or the same matches, leaves it where the first put it.
pub proof fn one_delay_moves_it_once(
  correction: Correction,
  to: Hour,
  first: Calculation,
  second: Calculation,
  tracking: Tracking,
) {
  require to.number == correction.destination(first, tracking)
  require first.arrivals == second.arrivals

  claim Correction { ..correction, at: to }.destination(second, tracking) == to.number
}

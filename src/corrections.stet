// Decides what a new calculation means for one forecaster's correction.
import json { Json }
import ./hours { Hour, HourNumber }
import ./outlines { Match, Outline }
import ./surf { Calculation, Height, Surf }
import ./swells { Bearing, Period, Reading }
import ./tolerances { is_close, is_similar, is_within_limits, period_or_direction_change }

pub data Correction {
  at: Hour,
  // This is the height that was typed, and not a difference, so applying it again changes nothing.
  height: Height,
  // The computed hour that was corrected, or none if there wasn't one. It's never updated, so that
  // small changes in the swell add up, and a delay is always measured from the same point.
  made_for: Surf?,
  // This is set by the first save that judges it by its swell's shape, and is never updated either.
  anchor: Anchor? = none,
}

// The upload that a correction's outline is from, and the hour that its shifts count from.
pub data Anchor { computed_at: Moment, revision: Int = 0, at: Hour }

// Corrections with the same id share an outline, which makes them move together. The name is the
// swell's in that upload, and the direction and the period are those that they were made for.
pub data OutlineId {
  computed_at: Moment,
  revision: Int = 0,
  name: Text,
  direction: Bearing,
  period: Period,
}

// How a run finds each correction's swell in its calculation.
pub type Method = by_name | by_shape

// A method, with what it has found in one calculation. An outline with no match is left out.
pub type Tracking = by_name | by_shape(matches: Map<OutlineId, Match>)

// Why a correction is no longer live.
pub table Reason    | explanation: Str {
  swell_gone        | "its swell is no longer forecast for that hour"
  height_changed    | "its swell's height has changed"
  period_changed    | "its swell's period has changed"
  direction_changed | "its swell's direction has changed"
  surf_changed      | "the swells now add up to a different height"
  outside_forecast  | "it now falls outside the forecast"
  hour_taken        | "it would move onto another correction"
  caught_up         | "the forecast has caught up with it"
  swell_unknown     | "there's no record of the swell that it was made for"
  hour_passed       | "its hour has passed"
  changed_by_hand   | "a forecaster changed or removed it"
}

pub Correction is Json
pub Anchor is Json { omits_defaults = true }
pub OutlineId is Json { omits_defaults = true }
pub Reason is Json

pub type Fate = live(Hour) | outdated(Reason) | expired

pub fn Correction.fate(self, calculation: Calculation, now: Hour, tracking: Tracking) -> Fate {
  spec belongs = @destination(calculation, tracking)

  // It stays live exactly when its hour is in the forecast, and the swell there is much the same.
  claim (result is :live(_))
    == (@made_for is some(before)
      and calculation.hours.get(belongs - calculation.start.number) is some(after)
      and is_close(calculation.exposure.height_of(before.swells).units, after.height.units)
      and @has_much_the_same_swell(before, after, calculation, tracking))
  claim if result is :live(to) { calculation.covers(to) and to.number == belongs }

  // It never expires while it could still matter to a surfer, where it stands or where it belongs.
  claim (result is :expired)
    == (@at.number < now.number
      and belongs < now.number
      and calculation.hours.get(belongs - calculation.start.number) is none)

  number = @destination(calculation, tracking)
  surf = calculation.at(number) else {
    is_over = number < now.number and @at.number < now.number
    return if is_over { :expired } else { :outdated(:outside_forecast) }
  }

  made_for = @made_for else return :outdated(:swell_unknown)
  if made_for.main_swell() is some(was)
      and @swell_change(was, surf, calculation, tracking) is some(reason) {
    return :outdated(reason)
  }

  // Both heights use today's exposure, because tuning a beach isn't a change in the swell.
  before = calculation.exposure.height_of(made_for.swells)
  if is_similar(before, surf.height) { :live(surf.at) } else { :outdated(:surf_changed) }
}

// Returns those that are fit to stay live, each judged by itself.
pub fn still_fit(
  judged: [Correction],
  calculation: Calculation,
  now: Hour,
  tracking: Tracking,
) -> List<Correction> {
  claim every each in judged {
    result.has(each) == (each.fate(calculation, now, tracking) is :live(_))
  }

  claim every each in result { judged.has(each) }
  claim if judged.all_distinct(each => each.at) { result.all_distinct(each => each.at) }

  judged.filter(each => each.fate(calculation, now, tracking) is :live(_))
}

// Returns the number of the hour at which this belongs now. By name, that's the one that it was
// made for, plus however late its swell is. By shape, it's its anchor plus its outline's shift.
// With no record or no swell to go by, it's judged where it stands.
pub fn Correction.destination(self, calculation: Calculation, tracking: Tracking) -> Int {
  // The claims on `fate` go by this hour, so it's pinned down for those that don't stay live too.
  claim if @made_for is some(made_for) and made_for.main_swell() is some(swell) {
    if tracking is :by_shape(matches) {
      if @anchor is some(anchor) and @match_in(matches) is some(found) {
        result - anchor.at.number == found.shift
      } else {
        result == @at.number
      }
    } else {
      match calculation.arrivals.get(swell.name) {
        some(arrives) if arrives.number > swell.arrives.number + 48 => result == @at.number
        some(arrives) if arrives.number > swell.arrives.number =>
          result - arrives.number == made_for.at.number - swell.arrives.number
        some(_) => result == made_for.at.number
        none => result == @at.number
      }
    }
  } else {
    result == (@made_for?.at else @at).number
  }

  made_for = @made_for else return @at.number
  swell = made_for.main_swell() else return made_for.at.number
  if tracking is :by_shape(matches) {
    anchor = @anchor else return @at.number
    found = @match_in(matches) else return @at.number
    return anchor.at.number + found.shift
  }

  delay = delay_of(swell, calculation) else return @at.number
  made_for.at.number + max(delay, 0)
}

const max_delay = 48

// Returns how many hours later this swell now arrives, or none if it's gone. One that's later than
// `max_delay` is taken for another swell that has been given its name.
fn delay_of(was: Reading, calculation: Calculation) -> Int? {
  arrives = try calculation.arrivals.get(was.name)
  delay = arrives.number - was.arrives.number
  if delay <= max_delay { delay } else { none }
}

// Gives it an anchor at its own place in its swell, unless it has one. The arguments are those of
// the upload that it stands on.
pub fn Correction.anchored(
  self,
  computed_at: Moment,
  revision: Int,
  arrivals: Map<Text, Hour>,
) -> Correction {
  if @anchor is none and @place_in_swell(arrivals) is some(at) {
    Correction { ..self, anchor: Anchor { computed_at, revision, at } }
  } else {
    self
  }
}

// Returns the hour that's as far into its swell as when it was made. That's before the one where it
// stands if a save by name had the swell early. Returns none if it has no swell among these, or its
// record is too damaged to give an hour.
fn Correction.place_in_swell(self, arrivals: Map<Text, Hour>) -> Hour? {
  made_for = try @made_for
  was = try made_for.main_swell()
  arrives = try arrivals.get(was.name)
  Hour { number: try HourNumber.of(arrives.number + (made_for.at.number - was.arrives.number)) }
}

// Returns none if it has no outline.
pub fn Correction.outline_id(self) -> OutlineId? {
  claim if @anchor is some(anchor)
      and @made_for is some(before)
      and before.main_swell() is some(was) {
    result is some(id)
      and (id.computed_at, id.revision, id.direction, id.period)
        == (anchor.computed_at, anchor.revision, was.direction, was.period)
      and id.name == was.name
  } else {
    result is none
  }

  Anchor { computed_at, revision, .. } = try @anchor
  Reading { name, direction, period, .. } = try (try @made_for).main_swell()
  OutlineId { computed_at, revision, name, direction, period }
}

fn Correction.match_in(self, matches: Map<OutlineId, Match>) -> read Match? {
  matches.get(try @outline_id())
}

pub fn track(method: Method, saved: Map<OutlineId, Outline>, calculation: Calculation) -> Tracking {
  match method {
    :by_name => :by_name
    :by_shape => :by_shape(find_matches(saved, calculation))
  }
}

// Matches each outline once, however many corrections share it.
fn find_matches(saved: Map<OutlineId, Outline>, calculation: Calculation) -> Map<OutlineId, Match> {
  claim are_matches_of(result, saved, outlines.trace_all(calculation))

  swells = outlines.trace_all(calculation)
  var matches = Map<OutlineId, Match>()
  for id, outline in saved {
    if outline.best_match(swells.filter(swell => is_alike(outline, swell))) is some(found) {
      matches[id] = found
    }
  }

  matches
}

// Of two corrections that need one hour, the one with the lower rank gets it.
pub fn Correction.rank(self, calculation: Calculation, tracking: Tracking) -> (Int, Int) {
  ((@destination(calculation, tracking) - @at.number).abs(), @at.number)
}

// Returns whether this computed height is far from both the correction and the one that it
// corrected. That can happen with no change in the swell, as when the beach's exposure is mended.
pub fn Correction.is_left_behind(self, computed: Height) -> Bool {
  claim never panics
  claim result
    == (@made_for is some(before)
      and not is_close(before.height.units, computed.units)
      and not is_close(@height.units, computed.units))

  made_for = @made_for else return false
  not is_similar(made_for.height, computed) and not is_similar(@height, computed)
}

// Returns how its swell has really changed, or none if it hasn't.
fn Correction.swell_change(
  self,
  was: Reading,
  after: Surf,
  calculation: Calculation,
  tracking: Tracking,
) -> Reason? {
  match tracking {
    :by_name => {
      if delay_of(was, calculation) is none { return :swell_gone }
      swell = after.swell_named(was.name) else return :swell_gone
      if not is_similar(was.height, swell.height) { return :height_changed }
      period_or_direction_change(was.period, was.direction, swell.period, swell.direction)
    }
    // These swells are within the other limits already, and any one of them will do.
    :by_shape(matches) => {
      found = @match_in(matches) else return :swell_gone
      heights = found.swells.filter_map(swell => swell.height_at(after.at.number))
      if heights.is_empty() { return :swell_gone }
      if heights.any(height => is_similar(was.height, height)) { none } else { :height_changed }
    }
  }
}

fn is_alike(outline: Outline, swell: Outline) -> Bool {
  claim result == is_within_limits(
    swell.period.units - outline.period.units,
    swell.direction - outline.direction,
  )

  period_or_direction_change(outline.period, outline.direction, swell.period, swell.direction)
    is none
}

// ## Proofs

// This is README.md's rule, written apart from the code's.
spec fn Correction.has_much_the_same_swell(
  self,
  before: Surf,
  after: Surf,
  calculation: Calculation,
  tracking: Tracking,
) -> Bool {
  was = before.main_swell() else return true
  if tracking is :by_shape(matches) {
    found = @match_in(matches) else return false
    return found.swells.any(
      swell => swell.height_at(after.at.number) is some(height)
        and is_close(was.height.units, height.units)
    )
  }

  swell = after.swells.first_where(reading => reading.name == was.name) else return false
  arrives = calculation.arrivals.get(was.name) else return false
  arrives.number <= was.arrives.number + 48
    and is_close(was.height.units, swell.height.units)
    and is_within_limits(swell.period.units - was.period.units, swell.direction - was.direction)
}

// Each outline has its best match among the swells that are within the limits, and no other has
// one.
pub spec fn are_matches_of(
  matches: Map<OutlineId, Match>,
  saved: Map<OutlineId, Outline>,
  swells: [Outline],
) -> Bool {
  every id, _ in matches { saved.has(id) } and every id, outline in saved {
    outlines.is_best_match(
      matches.get(id),
      outline,
      swells.filter(swell => is_alike(outline, swell)),
    )
  }
}

// In a run by name, a correction whose swell is late is as far into it as when it was made. Any
// other is at the hour that it was made for.
pub proof fn moves_with_its_swell_by_name(
  correction: Correction,
  calculation: Calculation,
  now: Hour,
) {
  claim if correction.fate(calculation, now, :by_name) is :live(to)
      and correction.made_for is some(made_for) {
    if made_for.main_swell() is some(swell)
        and calculation.arrivals.get(swell.name) is some(arrives)
        and arrives.number > swell.arrives.number {
      to.number - arrives.number == made_for.at.number - swell.arrives.number
    } else {
      to == made_for.at
    }
  }
}

// Wherever earlier runs had left a correction, it's now live at the same hour, or not at all.
pub proof fn earlier_moves_leave_no_trace(
  correction: Correction,
  elsewhere: Hour,
  calculation: Calculation,
  now: Hour,
  tracking: Tracking,
) {
  claim if correction.fate(calculation, now, tracking) is :live(to) {
    Correction { ..correction, at: elsewhere }.fate(calculation, now, tracking) == :live(to)
  }
}

// A second run that finds the same arrivals, or the same matches, leaves it where the first put it.
pub proof fn one_delay_moves_it_once(
  correction: Correction,
  to: Hour,
  first: Calculation,
  second: Calculation,
  tracking: Tracking,
) {
  require to.number == correction.destination(first, tracking)
  require first.arrivals == second.arrivals

  claim Correction { ..correction, at: to }.destination(second, tracking) == to.number
}

// Two that were typed for one swell between two saves begin in step.
spec fn are_in_step(a: Correction, b: Correction) -> Bool {
  (some(a_for), some(b_for)) = (a.made_for, b.made_for) else return false
  (some(swell), some(other)) = (a_for.main_swell(), b_for.main_swell()) else return false
  Reading { ..swell, height: other.height } == other
    and a.at.number - a_for.at.number == b.at.number - b_for.at.number
    and match (a.anchor, b.anchor) {
      (none, none) => true
      (some(ours), some(theirs)) => ours.computed_at == theirs.computed_at
        and ours.revision == theirs.revision
        and ours.at.number - a_for.at.number == theirs.at.number - b_for.at.number
      else => false
    }
}

// Any save that leaves both live keeps them in step, both as it anchors and as it moves them. So
// they're always the same number of hours from where they were typed, however runs are mixed.
pub proof fn corrections_move_together(
  a: Correction,
  b: Correction,
  computed_at: Moment,
  revision: Int,
  arrivals: Map<Text, Hour>,
  calculation: Calculation,
  now: Hour,
  tracking: Tracking,
) {
  require are_in_step(a, b)

  spec a_anchored = a.anchored(computed_at, revision, arrivals)
  spec b_anchored = b.anchored(computed_at, revision, arrivals)
  claim if tracking is :by_shape(_)
      and a_anchored.fate(calculation, now, tracking) is :live(_)
      and b_anchored.fate(calculation, now, tracking) is :live(_) {
    are_in_step(a_anchored, b_anchored)
  }

  claim if a.fate(calculation, now, tracking) is :live(a_to)
      and b.fate(calculation, now, tracking) is :live(b_to) {
    are_in_step(Correction { ..a, at: a_to }, Correction { ..b, at: b_to })
  }
}

// Two calculations whose swells have the same outlines, in any order, give a correction the same
// hour, and both leave it live or neither does. An outline has no name, and no height from outside
// its forecast.
pub proof fn only_shapes_matter(
  correction: Correction,
  saved: Map<OutlineId, Outline>,
  one: Calculation,
  another: Calculation,
  swells: [Outline],
  other_swells: [Outline],
  matches: Map<OutlineId, Match>,
  other_matches: Map<OutlineId, Match>,
  now: Hour,
) {
  require one.start == another.start and one.exposure == another.exposure
  require one.hours.size == another.hours.size
  require every index, surf in one.hours { surf.height == another.hours[index].height }
  require every swell in swells { other_swells.has(swell) }
  require every swell in other_swells { swells.has(swell) }
  require are_matches_of(matches, saved, swells)
  require are_matches_of(other_matches, saved, other_swells)

  claim correction.destination(one, :by_shape(matches))
    == correction.destination(another, :by_shape(other_matches))
  claim if correction.fate(one, now, :by_shape(matches)) is :live(to) {
    correction.fate(another, now, :by_shape(other_matches)) == :live(to)
  }

  if correction.outline_id() is some(id) and saved.get(id) is some(outline) {
    alike = swells.filter(swell => is_alike(outline, swell))
    other_alike = other_swells.filter(swell => is_alike(outline, swell))
    outlines.order_is_ignored(outline, alike, other_alike, matches.get(id), other_matches.get(id))
  }
}

// Follows a correction's swell by its shape, for --match. This is the whole life of an outline:
// 1. The first save by shape gives the correction an anchor, which names the upload that it stood
//    on.
// 2. Its outline is traced from that upload, and saved for as long as a live correction has it.
// 3. Each save by shape matches that outline with the swells of its own calculation.
// Tracing a swell and measuring a fit need only heights, so they're in outlines.stet.
import json { Json }
import ./corrections { Correction }
import ./edits { live_corrections }
import ./hours { Hour, HourNumber, last_hour }
import ./merging { refreshed }
import ./outlines { Match, Outline }
import ./pages { Page, Upload, UploadId }
import ./surf { Calculation }
import ./swells { Bearing, Period, Reading }
import ./tolerances { is_within_limits, period_or_direction_change }

// How a run finds each correction's swell in its calculation.
pub type Method = by_name | by_shape

// A method, with what it has found in one calculation. An outline with no match is left out.
pub type Tracking = by_name | by_shape(matches: Map<OutlineId, Match>)

// ## Anchors

// The upload that a correction's outline is from, and the hour that its shifts count from.
pub data Anchor { upload: UploadId, at: Hour }

// Returns the live corrections. To judge them by shape, any that has a swell and no anchor gets
// one, at its own place in the last upload's swell.
pub fn corrections_to_judge(page: Page, method: Method) -> List<Correction> {
  claim result.size == live_corrections(page).size
  claim every index, correction in live_corrections(page) {
    Correction { ..result[index], anchor: correction.anchor } == correction
      and if method == :by_shape
          and correction.anchor is none
          and correction.made_for is some(made_for)
          and made_for.main_swell() is some(was)
          and page.last_upload is some(upload)
          and arrivals_in(upload).get(was.name) is some(arrives)
          and 0 <= arrives.number + made_for.at.number - was.arrives.number <= last_hour.number {
            result[index].anchor is some(anchor)
              and anchor.upload == upload.id()
              and anchor.at.number - arrives.number == made_for.at.number - was.arrives.number
          } else {
            result[index].anchor == correction.anchor
          }
  }

  if method == :by_shape and page.last_upload is some(upload) {
    arrivals = arrivals_in(upload)
    live_corrections(page).map(each => anchored(each, upload.id(), arrivals))
  } else {
    live_corrections(page)
  }
}

// Returns the arrival of each swell that runs during its hours, by name.
fn arrivals_in(upload: Upload) -> Map<Text, Hour> {
  claim every surf in upload.hours {
    every reading in surf.swells { result.has(reading.name) }
  }

  claim every name, arrives in result {
    upload.hours.any(surf => surf.swells.any(each => each.name == name and each.arrives == arrives))
  }

  var arrivals = Map<Text, Hour>()
  for surf in upload.hours {
    for reading in surf.swells { arrivals[reading.name] = reading.arrives }
  }

  arrivals
}

// Gives it an anchor at its own place in its swell, unless it has one. The arguments are those of
// the upload that it stands on.
fn anchored(correction: Correction, upload: UploadId, arrivals: Map<Text, Hour>) -> Correction {
  if correction.anchor is none and place_in_swell(correction, arrivals) is some(at) {
    Correction { ..correction, anchor: Anchor { upload, at } }
  } else {
    correction
  }
}

// Returns the hour that's as far into its swell as when it was made. That's before the one where it
// stands if a save by name had the swell early. Returns none if it has no swell among these, or its
// record is too damaged to give an hour.
fn place_in_swell(correction: Correction, arrivals: Map<Text, Hour>) -> Hour? {
  made_for = try correction.made_for
  was = try made_for.main_swell()
  arrives = try arrivals.get(was.name)
  Hour { number: try HourNumber.of(arrives.number + (made_for.at.number - was.arrives.number)) }
}

// ## Outlines

// Corrections with the same id share an outline, which makes them move together. The name is the
// swell's in that upload, and the direction and the period are those that they were made for.
pub data OutlineId { upload: UploadId, name: Text, direction: Bearing, period: Period }

// Returns none if it has no outline.
pub fn outline_id(correction: Correction) -> OutlineId? {
  claim if correction.anchor is some(anchor)
      and correction.made_for is some(before)
      and before.main_swell() is some(was) {
    result is some(id)
      and (id.upload, id.direction, id.period) == (anchor.upload, was.direction, was.period)
      and id.name == was.name
  } else {
    result is none
  }

  Anchor { upload, .. } = try correction.anchor
  Reading { name, direction, period, .. } = try (try correction.made_for).main_swell()
  OutlineId { upload, name, direction, period }
}

// Returns the outlines that were saved, and one for each correction that's only now been anchored.
pub fn outlines_to_match(page: Page, method: Method) -> Map<OutlineId, Outline> {
  claim every id, outline in result {
    page.last_upload is some(upload)
      and (upload.outlines.get(id) == outline or outline_from(upload, id) == outline)
  }

  // A saved outline is never updated, and a new one is the last upload's.
  claim if page.last_upload is some(upload) {
    every id, outline in upload.outlines { result.get(id) == outline }
      and every correction in corrections_to_judge(page, method) {
        if method == :by_shape
            and outline_id(correction) is some(id)
            and id.upload == upload.id()
            and not upload.outlines.has(id) {
          result.get(id) == outlines.trace_swell(id.name, id.direction, id.period, upload.hours)
        }
      }
  }

  upload = page.last_upload else return Map()
  var known = copy upload.outlines
  if method == :by_name { return known }

  ids = corrections_to_judge(page, method).filter_map(correction => outline_id(correction))
  for index, id in ids {
    invariant every saved, outline in upload.outlines { known.get(saved) == outline }
    invariant every each, outline in known {
      upload.outlines.has(each) or outline_from(upload, each) == outline
    }

    invariant every done in ids[..index] { known.has(done) or outline_from(upload, done) is none }

    if not known.has(id) and outline_from(upload, id) is some(outline) { known[id] = outline }
  }

  known
}

// Returns none if the outline isn't from this upload.
fn outline_from(upload: Upload, id: OutlineId) -> Outline? {
  if id.upload != upload.id() { return none }
  outlines.trace_swell(id.name, id.direction, id.period, upload.hours)
}

// Returns the outlines that a save keeps.
pub fn outlines_in_use(
  known: Map<OutlineId, Outline>,
  live: [Correction],
) -> Map<OutlineId, Outline> {
  claim keeps_outlines(known, result, live)

  in_use = Set.of(live.filter_map(placed => outline_id(placed)))
  known.filter((id, _) => in_use.has(id))
}

// ## Matches

pub fn track(page: Page, calculation: Calculation, method: Method) -> Tracking {
  claim match result {
    :by_name => method == :by_name
    :by_shape(matches) => method == :by_shape
      and are_matches_of(matches, outlines_to_match(page, method), outlines.trace_all(calculation))
  }

  match method {
    :by_name => :by_name
    :by_shape => :by_shape(find_matches(outlines_to_match(page, method), calculation))
  }
}

// Matches each outline once, however many corrections share it.
fn find_matches(saved: Map<OutlineId, Outline>, calculation: Calculation) -> Map<OutlineId, Match> {
  claim are_matches_of(result, saved, outlines.trace_all(calculation))

  swells = outlines.trace_all(calculation)
  var matches = Map<OutlineId, Match>()
  for id, outline in saved {
    if outline.best_match(swells.filter(swell => is_alike(outline, swell))) is some(found) {
      matches[id] = found
    }
  }

  matches
}

fn is_alike(outline: Outline, swell: Outline) -> Bool {
  claim result == is_within_limits(
    swell.period.units - outline.period.units,
    swell.direction - outline.direction,
  )

  period_or_direction_change(outline.period, outline.direction, swell.period, swell.direction)
    is none
}

// Returns none if it has no outline, or every try for that was skipped.
pub fn match_for(correction: Correction, matches: Map<OutlineId, Match>) -> read Match? {
  matches.get(try outline_id(correction))
}

// ## How a page writes anchors and outline ids
// Each has its upload's two fields among its own. `format.Flat` would write the same text, but it
// reads those two last, which changes the fault that's reported for some damaged pages.

pub data SavedAnchor { computed_at: Moment, revision: Int = 0, at: Hour }

pub data SavedOutlineId {
  computed_at: Moment,
  revision: Int = 0,
  name: Text,
  direction: Bearing,
  period: Period,
}

pub SavedAnchor is Json { omits_defaults = true }
pub SavedOutlineId is Json { omits_defaults = true }

pub Anchor is StandIn {
  fn stand_in(self) -> SavedAnchor {
    SavedAnchor { computed_at: @upload.computed_at, revision: @upload.revision, at: @at }
  }

  fn from_stand_in(take saved: SavedAnchor) -> Anchor? {
    SavedAnchor { computed_at, revision, at } = saved
    Anchor { upload: UploadId { computed_at, revision }, at }
  }
}

pub OutlineId is StandIn {
  fn stand_in(self) -> SavedOutlineId {
    UploadId { computed_at, revision } = @upload
    SavedOutlineId { computed_at, revision, name: @name, direction: @direction, period: @period }
  }

  fn from_stand_in(take saved: SavedOutlineId) -> OutlineId? {
    SavedOutlineId { computed_at, revision, name, direction, period } = take saved
    OutlineId { upload: UploadId { computed_at, revision }, name, direction, period }
  }
}

// ## Proofs

// A live correction keeps its outline, by either method, and no other outline is kept.
pub spec fn keeps_outlines(
  known: Map<OutlineId, Outline>,
  kept: Map<OutlineId, Outline>,
  live: [Correction],
) -> Bool {
  every placed in live {
    if outline_id(placed) is some(id) { kept.get(id) == known.get(id) }
  } and every id, _ in kept { live.any(placed => outline_id(placed) == id) }
}

// Each outline has its best match among the swells that are within the limits, and no other has
// one.
spec fn are_matches_of(
  matches: Map<OutlineId, Match>,
  saved: Map<OutlineId, Outline>,
  swells: [Outline],
) -> Bool {
  every id, _ in matches { saved.has(id) } and every id, outline in saved {
    outlines.is_best_match(
      matches.get(id),
      outline,
      swells.filter(swell => is_alike(outline, swell)),
    )
  }
}

// No saved outline can pass for one from the page's own upload, or from an upload to come.
spec fn has_true_outlines(page: Page) -> Bool {
  upload = page.last_upload else return true
  every id, outline in upload.outlines { is_true_outline(upload, id, outline) }
}

spec fn is_true_outline(upload: Upload, id: OutlineId, outline: Outline) -> Bool {
  if id.upload.computed_at != upload.computed_at {
    return id.upload.computed_at < upload.computed_at
  }

  if id.upload.revision != upload.revision { return id.upload.revision < upload.revision }
  outlines.trace_swell(id.name, id.direction, id.period, upload.hours) == outline
}

// That's true of a page with no outlines, and every save keeps it so.
pub proof fn outlines_stay_true(page: Page, calculation: Calculation, now: Hour, method: Method) {
  require has_true_outlines(page)
  require if page.last_upload is some(upload) { upload.computed_at <= calculation.computed_at }

  // The merge makes the second call itself.
  claim if refreshed(page, calculation, now, method) returns next
      and outlines_to_match(page, method) returns _ {
    has_true_outlines(next)
  }

  if refreshed(page, calculation, now, method) returns next
      and next.last_upload is some(saved)
      and outlines_to_match(page, method) returns known {
    prove every id, outline in known { is_true_outline(saved, id, outline) }
  }
}

// So a correction that's matched for the first time goes by the upload that it stood on, and never
// by an earlier one with the same computed_at.
pub proof fn first_match_goes_by_the_last_upload(page: Page) {
  require has_true_outlines(page)

  claim every index, correction in live_corrections(page) {
    if correction.anchor is none
        and outline_id(corrections_to_judge(page, :by_shape)[index]) is some(id)
        and page.last_upload is some(upload) {
      outlines_to_match(page, :by_shape).get(id)
        == outlines.trace_swell(id.name, id.direction, id.period, upload.hours)
    }
  }
}

// Two that were typed for one swell between two saves begin in step.
spec fn are_in_step(a: Correction, b: Correction) -> Bool {
  (some(a_for), some(b_for)) = (a.made_for, b.made_for) else return false
  (some(swell), some(other)) = (a_for.main_swell(), b_for.main_swell()) else return false
  Reading { ..swell, height: other.height } == other
    and a.at.number - a_for.at.number == b.at.number - b_for.at.number
    and match (a.anchor, b.anchor) {
      (none, none) => true
      (some(ours), some(theirs)) => ours.upload == theirs.upload
        and ours.at.number - a_for.at.number == theirs.at.number - b_for.at.number
      else => false
    }
}

// Any save that leaves both live keeps them in step, both as it anchors and as it moves them. So
// they're always the same number of hours from where they were typed, however runs are mixed.
pub proof fn corrections_move_together(
  a: Correction,
  b: Correction,
  upload: UploadId,
  arrivals: Map<Text, Hour>,
  calculation: Calculation,
  now: Hour,
  tracking: Tracking,
) {
  require are_in_step(a, b)

  spec a_anchored = anchored(a, upload, arrivals)
  spec b_anchored = anchored(b, upload, arrivals)
  claim if tracking is :by_shape(_)
      and a_anchored.fate(calculation, now, tracking) is :live(_)
      and b_anchored.fate(calculation, now, tracking) is :live(_) {
    are_in_step(a_anchored, b_anchored)
  }

  claim if a.fate(calculation, now, tracking) is :live(a_to)
      and b.fate(calculation, now, tracking) is :live(b_to) {
    are_in_step(Correction { ..a, at: a_to }, Correction { ..b, at: b_to })
  }
}

// Two calculations whose swells have the same outlines, in any order, give a correction the same
// hour, and both leave it live or neither does. An outline has no name, and no height from outside
// its forecast.
pub proof fn only_shapes_matter(
  correction: Correction,
  saved: Map<OutlineId, Outline>,
  one: Calculation,
  another: Calculation,
  swells: [Outline],
  other_swells: [Outline],
  matches: Map<OutlineId, Match>,
  other_matches: Map<OutlineId, Match>,
  now: Hour,
) {
  require one.start == another.start and one.exposure == another.exposure
  require one.hours.size == another.hours.size
  require every index, surf in one.hours { surf.height == another.hours[index].height }
  require every swell in swells { other_swells.has(swell) }
  require every swell in other_swells { swells.has(swell) }
  require are_matches_of(matches, saved, swells)
  require are_matches_of(other_matches, saved, other_swells)

  claim correction.destination(one, :by_shape(matches))
    == correction.destination(another, :by_shape(other_matches))
  claim if correction.fate(one, now, :by_shape(matches)) is :live(to) {
    correction.fate(another, now, :by_shape(other_matches)) == :live(to)
  }

  if outline_id(correction) is some(id) and saved.get(id) is some(outline) {
    alike = swells.filter(swell => is_alike(outline, swell))
    other_alike = other_swells.filter(swell => is_alike(outline, swell))
    outlines.order_is_ignored(outline, alike, other_alike, matches.get(id), other_matches.get(id))
  }
}

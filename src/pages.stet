// A beach's page on the site, and how a new calculation is merged into it.
import json { Json }
import ./catching_up { is_caught_up }
import ./corrections { Correction, Fate, Reason }
import ./edits { live_corrections, withdrawn_corrections }
import ./hours { Hour, last_hour }
import ./live_heights
import ./matching {
  Method, OutlineId, Tracking, corrections_to_judge, outline_id, outlines_in_use, outlines_to_match,
}
import ./notices { is_ended_by, is_over_a_day_after }
import ./outlines { Outline }
import ./surf { Calculation, Height, Surf }

pub data Page {
  heights: Map<Hour, Height> = Map(),  // These are the live values, which forecasters edit.
  warnings: json.RawJson? = none,
  outdated: List<Flag> = [],
  last_upload: Upload? = none,
  rest: json.Unknown = json.Unknown.empty(),
}

// This is saved in the same write as the heights, so any difference from them is a hand edit.
pub data Upload {
  computed_at: Moment,
  // How many times the page's calculation has been replaced by another with this computed_at. It
  // tells their outlines apart, or a new correction could be matched by an earlier one's heights.
  revision: Int = 0,
  hours: List<Surf>,
  corrections: List<Correction>,  // those that it published
  ended: List<Ending>,  // those that it or a recent one took off the page, for the list
  outlines: Map<OutlineId, Outline> = Map(),  // those of its corrections
}

// Tells apart all the calculations that a page has had.
pub data UploadId { computed_at: Moment, revision: Int }

pub fn Upload.id(self) -> UploadId { UploadId { computed_at: @computed_at, revision: @revision } }

// A correction that was taken off the site as OUTDATED, for a forecaster to look at.
pub data Flag {
  at: Hour,  // where it stood
  height: Height,
  reason: Reason,
  belonged_at: Hour? = none,  // Earlier releases didn't save this.
  // The command never sets this. If `rest` held one that was put there, its ending would have two.
  stray_date: Moment? = none,
  rest: json.Unknown = json.Unknown.empty(),
}

// A correction or a flag that's over, and is only kept so that it can be listed.
pub data Ending {
  at: Hour,
  height: Height,
  reason: Reason,
  // This and `rest` are its flag's, if it had one. Nothing goes by them.
  belonged_at: Hour? = none,
  // The computed_at of the calculation that ended it. A withdrawal has none until the next save,
  // and earlier releases didn't save it.
  ended_by: Moment? = none,
  rest: json.Unknown = json.Unknown.empty(),
}

pub Page is Json { is_saved = true }
pub Upload is Json { omits_defaults = true }
pub Flag is Json { stray_date as "ended_by" }
pub Ending is Json

// Reads a page as the site gave it. Few need tidying, which would double the work for a large one.
pub fn decode(body: [u8]) -> Page {
  json.decode<Page>(body) catch _ { json.decode<Page>(live_heights.tidied(body)) }
}

// The page has a height for each hour that was computed, with no gaps, and for no other.
pub spec fn Page.has_every_hour(self) -> Bool {
  upload = @last_upload else return false
  first = upload.hours.first() else return false
  every hour: Hour {
    @heights.has(hour) == (0 <= hour.number - first.at.number < upload.hours.size)
  }
}

pub spec fn Page.is_newer_than(self, other: Page) -> Bool {
  upload = @last_upload else return false
  replaced = other.last_upload else return true
  upload.computed_at > replaced.computed_at
}

// Both have the very same calculation, and the other lacks one of its hours.
pub spec fn Page.fills_in(self, other: Page) -> Bool {
  upload = @last_upload else return false
  replaced = other.last_upload else return false
  upload.computed_at == replaced.computed_at
    and upload.hours == replaced.hours
    and replaced.hours.any(surf => not other.heights.has(surf.at))
}

// They have different calculations with the same computed_at.
pub spec fn Page.mends(self, other: Page) -> Bool {
  upload = @last_upload else return false
  replaced = other.last_upload else return false
  upload.computed_at == replaced.computed_at and upload.hours != replaced.hours
}

// Returns the page that should replace this one.
pub fn Page.refreshed(self, calculation: Calculation, now: Hour, method: Method) -> Page {
  spec judged = corrections_to_judge(self, method)
  spec tracked = matching.track(self, calculation, method)
  spec valid = corrections.still_fit(judged, calculation, now, tracked)

  claim every hour: Hour { result.heights.has(hour) == calculation.covers(hour) }
  claim identical(result.warnings, @warnings) and identical(result.rest, @rest)
  claim result.last_upload is some(saved)
    and saved.computed_at == calculation.computed_at
    and saved.hours == calculation.hours

  // A different calculation with the same computed_at is a later revision.
  claim if @last_upload is some(replaced) and replaced.computed_at == calculation.computed_at {
    result.last_upload is some(saved)
      and if replaced.hours == calculation.hours {
        saved.revision == replaced.revision
      } else {
        saved.revision > replaced.revision
      }
  }

  // No correction is dropped.
  claim every correction in judged {
    result.last_upload is some(saved)
      and is_accounted_for(
        correction, saved.corrections, result.outdated, saved.ended, calculation, now, tracked,
      )
  }

  // A flag stays just as it is until both of its hours are over, and is then recorded as ended.
  claim every flag in @outdated {
    if flag.at.number < now.number and (flag.belonged_at else flag.at).number < now.number {
      result.last_upload is some(saved)
        and is_ended_by(calculation, saved.ended, flag.at, flag.height)
    } else {
      result.outdated.has(flag)
    }
  }

  // A correction doesn't vanish unremarked when a forecaster has changed or removed it.
  claim every each in withdrawn_corrections(self) {
    result.last_upload is some(saved)
      and is_ended_by(calculation, saved.ended, each.at, each.height)
  }

  // An ending may not have been printed. So it stays, with its date, until a calculation that's
  // over 24 hours newer is saved.
  claim if @last_upload is some(replaced) {
    result.last_upload is some(saved) and every each in replaced.ended {
      ended_by = each.ended_by else replaced.computed_at
      is_over_a_day_after(calculation, ended_by) or saved.ended.has(Ending { ..each, ended_by })
    }
  }

  claim result.last_upload is some(saved) and every each in saved.ended {
    each.ended_by is some(ended_by) and not is_over_a_day_after(calculation, ended_by)
  }

  // None is used twice. Each that's published is still valid, has the height that was typed, and
  // isn't one that the forecast has caught up with.
  claim result.last_upload is some(saved)
    and saved.corrections.size + result.outdated.size + saved.ended.size
      == judged.size
        + @outdated.size
        + withdrawn_corrections(self).size
        + notices.lasting_ending_count(self, calculation)
  claim result.last_upload is some(saved) and every placed in saved.corrections {
    result.heights.get(placed.at) == placed.height
      and judged.any(
        correction => continues(placed, correction)
          and correction.fate(calculation, now, tracked) == :live(placed.at)
          and not is_caught_up(correction, valid, calculation, tracked)
      )
  }

  claim result.last_upload is some(saved) and has_distinct_hours(saved.corrections)

  // A published correction keeps its outline, by either method, and no other outline is kept.
  claim result.last_upload is some(saved) and every placed in saved.corrections {
    if outline_id(placed) is some(id) {
      saved.outlines.get(id) == outlines_to_match(self, method).get(id)
    }
  }

  claim result.last_upload is some(saved)
    and every id, _ in saved.outlines { saved.corrections.any(placed => outline_id(placed) == id) }

  // Only matching puts one before the hour that it was made for, or over 48 hours after it.
  claim result.last_upload is some(saved) and every placed in saved.corrections {
    placed.made_for is some(made_for)
      and (method == :by_shape or 0 <= placed.at.number - made_for.at.number <= 48)
  }

  // One that the forecast has caught up with is flagged as such. Any other that's still valid is
  // published, unless another has its hour.
  claim every correction in judged {
    if valid.has(correction) and is_caught_up(correction, valid, calculation, tracked) {
      is_flagged_as_caught_up(result.outdated, correction)
    } else {
      result.last_upload is some(saved)
        and is_placed_if_valid(correction.fate(calculation, now, tracked), saved.corrections)
    }
  }

  // The one that has an hour is the nearest of those that need it.
  claim result.last_upload is some(saved) and every placed in saved.corrections {
    judged.any(
      winner => continues(placed, winner)
        and is_nearest(winner.at, placed.at, valid, calculation, now, tracked)
    )
  }

  // Every other hour has its computed height, so a correction leaves no copy behind.
  claim result.last_upload is some(saved) and every surf in calculation.hours {
    result.heights.get(surf.at) == surf.height
      or saved.corrections.any(placed => placed.at == surf.at)
  }

  var live = List<Correction>()
  var outdated = notices.lasting_flags(self, now)
  var ended = notices.endings_before_judging(self, calculation, now)
  spec notice_count = outdated.size + ended.size

  tracking = matching.track(self, calculation, method)
  standing = corrections_to_judge(self, method)
  fit = corrections.still_fit(standing, calculation, now, tracking)
  caught_up = catching_up.find(fit, calculation, tracking)
  prove every each in standing {
    caught_up.has(each.at) == (fit.has(each) and is_caught_up(each, fit, calculation, tracking))
  }

  found = standing.sorted_by(each => each.rank(calculation, tracking))
  for index, correction in found {
    invariant every placed in live { calculation.covers(placed.at) }
    invariant has_distinct_hours(live)
    invariant every done in found[..index] {
      is_accounted_for(done, live, outdated, ended, calculation, now, tracking)
    }

    invariant every placed in live {
      found.any(
        each => continues(placed, each)
          and each.fate(calculation, now, tracking) == :live(placed.at)
          and not caught_up.has(each.at)
      )
    }

    invariant every placed in live {
      found.any(
        each => continues(placed, each)
          and is_nearest(each.at, placed.at, fit, calculation, now, tracking)
      )
    }

    invariant every done in found[..index] {
      if caught_up.has(done.at) {
        is_flagged_as_caught_up(outdated, done)
      } else {
        is_placed_if_valid(done.fate(calculation, now, tracking), live)
      }
    }

    invariant every each in ended {
      each.ended_by is some(ended_by) and not is_over_a_day_after(calculation, ended_by)
    }

    invariant every each in notices.endings_before_judging(self, calculation, now) {
      ended.has(each)
    }

    invariant live.size + outdated.size + ended.size == notice_count + index

    match correction.fate(calculation, now, tracking) {
      _ if caught_up.has(correction.at) => {
        outdated.push(notices.flag_for(correction, :caught_up, calculation, tracking))
      }
      :live(hour) if live.any(other => other.at == hour) => {
        outdated.push(notices.flag_for(correction, :hour_taken, calculation, tracking))
      }
      :live(hour) => {
        prove every rival in found[..index] {
          caught_up.has(rival.at) or rival.fate(calculation, now, tracking) != :live(hour)
        }

        prove every rival in found[index..] {
          correction.rank(calculation, tracking) <= rival.rank(calculation, tracking)
        }

        prove is_nearest(correction.at, hour, fit, calculation, now, tracking)
        live.push(Correction { ..correction, at: hour })
      }
      :outdated(reason) =>
        outdated.push(notices.flag_for(correction, reason, calculation, tracking))
      :expired => ended.push(notices.expiry_of(correction, calculation))
    }
  }

  heights = corrected_heights(calculation, live)
  upload = Upload {
    computed_at: calculation.computed_at,
    revision: @revision_for(calculation),
    hours: calculation.hours,
    corrections: live,
    ended,
    outlines: outlines_in_use(outlines_to_match(self, method), live),
  }

  Page { ..self, heights, outdated, last_upload: upload }
}

fn Page.revision_for(self, calculation: Calculation) -> Int {
  upload = @last_upload else return 0
  if upload.computed_at != calculation.computed_at { return 0 }
  if upload.hours == calculation.hours { upload.revision } else { upload.revision + 1 }
}

fn corrected_heights(calculation: Calculation, live: [Correction]) -> Map<Hour, Height> {
  proved require every correction in live { calculation.covers(correction.at) }
  proved require has_distinct_hours(live)
  claim every hour: Hour { result.has(hour) == calculation.covers(hour) }
  claim every correction in live { result.get(correction.at) == correction.height }
  claim every surf in calculation.hours {
    result.get(surf.at) == surf.height or live.any(placed => placed.at == surf.at)
  }

  var heights = Map<Hour, Height>()
  for surf in calculation.hours { heights[surf.at] = surf.height }
  for correction in live { heights[correction.at] = correction.height }
  heights
}

// ## Proofs

// On a page that nobody has edited since it was saved, the corrections are just those that were
// published. So a computed height is never taken for one, and none gets a new record.
pub proof fn unedited_page_has_no_new_corrections(
  page: Page,
  calculation: Calculation,
  now: Hour,
  method: Method,
) {
  claim if page.refreshed(calculation, now, method) returns next
      and next.last_upload is some(saved) {
    every found in live_corrections(next) { saved.corrections.has(found) }
      and every placed in saved.corrections { live_corrections(next).has(placed) }
      and withdrawn_corrections(next).is_empty()
  }

  if page.refreshed(calculation, now, method) returns next and next.last_upload is some(saved) {
    prove every found in live_corrections(next) { saved.has_published(found.at, found.height) } by {
      surf = calculation.hours[found.at.number - calculation.start.number]
      prove surf.at == found.at
    }
  }
}

// A correction that's taken off the site before its surf has come is still flagged after the next
// refresh, whatever that calculation says.
pub proof fn flag_waits_for_the_surf(
  page: Page,
  first: Calculation,
  now: Hour,
  method: Method,
  second: Calculation,
  later: Hour,
  later_method: Method,
) {
  require now.number <= later.number

  claim if page.refreshed(first, now, method) returns next
      and next.last_upload is some(saved)
      and next.refreshed(second, later, later_method) returns after {
    every correction in corrections_to_judge(page, method) {
      saved.corrections.any(placed => continues(placed, correction))
        or max(
          correction.at.number,
          correction.destination(first, matching.track(page, first, method)),
        ) < later.number
        or after.outdated.any(flag => flag.at == correction.at and flag.height == correction.height)
    }
  }
}

pub spec fn Upload.has_published(self, at: Hour, height: Height) -> Bool {
  @corrections.any(placed => placed.at == at and placed.height == height)
}

// The correction is still live, or has a flag that says where it belongs. Or it's listed as ended,
// once it belongs outside the forecast, and both that hour and the one where it stood are over.
spec fn is_accounted_for(
  correction: Correction,
  live: [Correction],
  outdated: [Flag],
  ended: [Ending],
  calculation: Calculation,
  now: Hour,
  tracking: Tracking,
) -> Bool {
  belongs = correction.destination(calculation, tracking)
  is_over = max(correction.at.number, belongs) < now.number
    and calculation.hours.get(belongs - calculation.start.number) is none
  live.any(placed => continues(placed, correction))
    or is_flagged(outdated, correction, belongs)
    or (is_over and is_ended_by(calculation, ended, correction.at, correction.height))
}

spec fn is_flagged(outdated: [Flag], correction: Correction, belongs: Int) -> Bool {
  outdated.any(
    flag => flag.at == correction.at
      and flag.height == correction.height
      and flag.belonged_at is some(hour)
      and hour.number == min(max(belongs, 0), last_hour.number)
  )
}

spec fn is_flagged_as_caught_up(outdated: [Flag], correction: Correction) -> Bool {
  outdated.any(
    flag => flag.at == correction.at
      and flag.height == correction.height
      and flag.reason == :caught_up
  )
}

spec fn is_placed_if_valid(fate: Fate, live: [Correction]) -> Bool {
  :live(hour) = fate else return true
  live.any(placed => placed.at == hour)
}

// No rival for the hour stood nearer to it, or as near and earlier. One that the forecast has
// caught up with is no rival.
spec fn is_nearest(
  stood: Hour,
  hour: Hour,
  rivals: [Correction],
  calculation: Calculation,
  now: Hour,
  tracking: Tracking,
) -> Bool {
  distance = (stood.number - hour.number).abs()
  every rival in rivals {
    if rival.fate(calculation, now, tracking) returns fate {
      fate != :live(hour)
        or is_caught_up(rival, rivals, calculation, tracking)
        or (distance, stood.number) <= ((rival.at.number - hour.number).abs(), rival.at.number)
    }
  }
}

spec fn continues(placed: Correction, correction: Correction) -> Bool {
  placed.height == correction.height
    and identical(placed.made_for, correction.made_for)
    and placed.made_for is not none
    and placed.anchor == correction.anchor
}

spec fn has_distinct_hours(live: [Correction]) -> Bool {
  every later in 0..live.size {
    every earlier in 0..later { live[earlier].at != live[later].at }
  }
}

// Merges a new calculation into a beach's page.
import ./corrections { Correction, still_fit }
import ./edits { live_corrections, withdrawn_corrections }
import ./hours { Hour }
import ./matching { Method, corrections_to_judge, outlines_to_match, track }
import ./notices
import ./pages { Page, Upload }
import ./placing {
  Placement, continues, has_distinct_hours, is_accounted_for, is_live_if_it_may_be, is_rightly_live,
  place,
}
import ./surf { Calculation, Height }

// Returns the page that should replace this one.
pub fn refreshed(page: Page, calculation: Calculation, now: Hour, method: Method) -> Page {
  spec judged = corrections_to_judge(page, method)
  spec tracking = track(page, calculation, method)
  spec fit = still_fit(judged, calculation, now, tracking)
  spec withdrawn = withdrawn_corrections(page)

  claim identical(result.warnings, page.warnings) and identical(result.rest, page.rest)
  claim result.last_upload is some(saved) and is_next_upload(saved, page, calculation)
  claim result.last_upload is some(saved)
    and are_heights_of(result.heights, calculation, saved.corrections)

  // No correction is dropped, and none is taken off the site without cause.
  claim result.last_upload is some(saved) and every each in judged {
    is_accounted_for(
      each, saved.corrections, result.outdated, saved.ended, calculation, now, tracking,
    )
      and is_live_if_it_may_be(
        each, saved.corrections, result.outdated, fit, calculation, now, tracking,
      )
  }

  // None is live without cause.
  claim result.last_upload is some(saved) and every placed in saved.corrections {
    is_rightly_live(placed, judged, fit, calculation, now, tracking)
  }

  // None is used twice.
  claim result.last_upload is some(saved)
    and has_distinct_hours(saved.corrections)
    and saved.corrections.size + result.outdated.size + saved.ended.size
      == judged.size
        + page.outdated.size
        + withdrawn.size
        + notices.lasting_ending_count(page, calculation)

  // Flags, endings and outlines each stay for just as long as they should.
  claim result.last_upload is some(saved)
    and notices.keeps_flags(page.outdated, result.outdated, saved.ended, calculation, now)
    and notices.keeps_endings(page, withdrawn, saved.ended, calculation)
  claim result.last_upload is some(saved)
    and matching.keeps_outlines(outlines_to_match(page, method), saved.outlines, saved.corrections)

  Placement { live, flags, endings } = take place(
    corrections_to_judge(page, method),
    calculation,
    now,
    track(page, calculation, method),
  )
  heights = corrected_heights(calculation, live)
  outlines = matching.outlines_in_use(outlines_to_match(page, method), live)
  upload = Upload {
    computed_at: calculation.computed_at,
    revision: revision_for(page, calculation),
    hours: calculation.hours,
    corrections: live,
    ended: notices.endings_before_judging(page, calculation, now) + endings,
    outlines,
  }

  Page { ..page, heights, outdated: notices.lasting_flags(page, now) + flags, last_upload: upload }
}

fn revision_for(page: Page, calculation: Calculation) -> Int {
  upload = page.last_upload else return 0
  if upload.computed_at != calculation.computed_at { return 0 }
  if upload.hours == calculation.hours { upload.revision } else { upload.revision + 1 }
}

fn corrected_heights(calculation: Calculation, live: [Correction]) -> Map<Hour, Height> {
  proved require every correction in live { calculation.covers(correction.at) }
  proved require has_distinct_hours(live)
  claim are_heights_of(result, calculation, live)

  var heights = Map<Hour, Height>()
  for surf in calculation.hours { heights[surf.at] = surf.height }
  for correction in live { heights[correction.at] = correction.height }
  heights
}

// ## Proofs

// It records this calculation. A different one with the page's computed_at is a later revision.
pub spec fn is_next_upload(saved: Upload, page: Page, calculation: Calculation) -> Bool {
  saved.computed_at == calculation.computed_at
    and saved.hours == calculation.hours
    and if page.last_upload is some(replaced) and replaced.computed_at == calculation.computed_at {
      if replaced.hours == calculation.hours {
        saved.revision == replaced.revision
      } else {
        saved.revision > replaced.revision
      }
    }
}

// There's a height for just the hours of the calculation. Each live correction has its own, and
// every other hour has the computed one, so a correction leaves no copy behind.
pub spec fn are_heights_of(
  heights: Map<Hour, Height>,
  calculation: Calculation,
  live: [Correction],
) -> Bool {
  every hour: Hour { heights.has(hour) == calculation.covers(hour) }
    and every placed in live { heights.get(placed.at) == placed.height }
    and every surf in calculation.hours {
      heights.get(surf.at) == surf.height or live.any(placed => placed.at == surf.at)
    }
}

// On a page that nobody has edited since it was saved, the corrections are just those that were
// published. So a computed height is never taken for one, and none gets a new record.
pub proof fn unedited_page_has_no_new_corrections(
  page: Page,
  calculation: Calculation,
  now: Hour,
  method: Method,
) {
  claim if refreshed(page, calculation, now, method) returns next
      and next.last_upload is some(saved) {
    every found in live_corrections(next) { saved.corrections.has(found) }
      and every placed in saved.corrections { live_corrections(next).has(placed) }
      and withdrawn_corrections(next).is_empty()
  }

  if refreshed(page, calculation, now, method) returns next and next.last_upload is some(saved) {
    prove every found in live_corrections(next) { saved.has_published(found.at, found.height) } by {
      surf = calculation.hours[found.at.number - calculation.start.number]
      prove surf.at == found.at
    }

    prove every placed in saved.corrections { live_corrections(next).has(placed) } by {
      prove saved.has_published(placed.at, placed.height)
      prove live_corrections(next)
        .any(found => found.at == placed.at and found.height == placed.height)
    }
  }
}

// A correction that's taken off the site before its surf has come is still flagged after the next
// refresh, whatever that calculation says.
pub proof fn flag_waits_for_the_surf(
  page: Page,
  first: Calculation,
  now: Hour,
  method: Method,
  second: Calculation,
  later: Hour,
  later_method: Method,
) {
  require now.number <= later.number

  claim if refreshed(page, first, now, method) returns next
      and next.last_upload is some(saved)
      and refreshed(next, second, later, later_method) returns after {
    every correction in corrections_to_judge(page, method) {
      saved.corrections.any(placed => continues(placed, correction))
        or max(correction.at.number, correction.destination(first, track(page, first, method)))
          < later.number
        or after.outdated.any(flag => flag.at == correction.at and flag.height == correction.height)
    }
  }
}

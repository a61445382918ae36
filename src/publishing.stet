// Brings one beach's page up to date, while forecasters and other runs may be changing it.
import error
import json
import ./hours { Hour }
import ./matching { Method }
import ./merging { refreshed }
import ./pages { Page }
import ./site { Site }
import ./surf { Calculation }
import ./swells

pub type Outcome =
  | saved(Page)
  | up_to_date(Page)
  | superseded(Page)  // The site has a newer calculation.
  | not_saved(reason: Text)
  | unconfirmed(reason: Text)  // A save was sent, and may have taken effect.

const max_rounds = 5

// Each round starts again from the live page. That picks up an edit that beat the last save, and
// shows whether a save whose reply was lost took effect.
pub fn publish(
  live_site: Site,
  beach: Str,
  calculation: Calculation,
  now: Hour,
  method: Method,
  is_forced: Bool,
) -> Outcome {
  proved require swells.is_timely(
    calculation.computed_at, calculation.start, calculation.hours.size,
  )

  // What's saved is the merge of this beach's page, as it was last read, with this calculation. So
  // all that's proved of a merge is true of a save.
  claim before Site.save(_, seen, _) {
    last Site.fetch(_, name) returned latest and name == beach and identical(latest, seen)
  }

  claim before Site.save(_, seen, page) {
    last refreshed(live, merged_with, merged_at, merged_by) returned merged
      and identical(live, seen.page)
      and identical(merged_with, calculation)
      and merged_at == now
      and merged_by == method
      and identical(merged, page)
  }

  // Only a forced save replaces a different calculation with the same computed_at.
  claim before Site.save(_, seen, page) {
    is_forced or page.is_newer_than(seen.page) or page.fills_in(seen.page)
  }

  // Forced or not, it sends no save over a newer calculation, or over this one if it's all there.
  claim before Site.save(_, seen, _) {
    if seen.page.last_upload is some(upload) {
      upload.computed_at <= calculation.computed_at and not has_all_of(seen.page, calculation)
    }
  }

  // The outcome is true, and its page is the one that the site last took or gave.
  claim if result is :saved(page) {
    was_accepted(page) or (is_in_doubt() and was_read_last(page) and shows(page, calculation))
  }

  claim if result is :up_to_date(page) { was_read_last(page) and shows(page, calculation) }
  claim if result is :superseded(page) {
    was_read_last(page)
      and page.last_upload is some(upload)
      and upload.computed_at > calculation.computed_at
  }

  claim if result is :not_saved(_) {
    Site.save never returned true
      and (not is_in_doubt() or (not is_forced and lost_to_a_rival(calculation)))
  }

  claim if result is :unconfirmed(_) { is_in_doubt() }

  // A beach that's said to have this calculation has a height for each of its hours.
  claim if result is :saved(page) | :up_to_date(page) {
    every surf in calculation.hours { page.heights.has(surf.at) }
  }

  // It doesn't give up on a page that's older than the calculation without trying to save it.
  claim Site.fetch called
  claim after Site.fetch returned seen {
    Site.save called
      or (seen.page.last_upload is some(upload) and upload.computed_at >= calculation.computed_at)
  }

  // A forced run tries to save any page that has neither a newer calculation nor all of this one.
  claim after Site.fetch returned seen {
    not is_forced
      or Site.save called
      or has_all_of(seen.page, calculation)
      or (seen.page.last_upload is some(upload) and upload.computed_at > calculation.computed_at)
  }

  var may_have_saved = false, reason = ""
  for _ in 0..max_rounds {
    invariant may_have_saved == is_in_doubt()

    seen = live_site.fetch(beach) catch e {
      reason = match e {
        error.Error(failure) => failure.operator_message()
        json.Error(damage) => "its page can't be read: {damage.public_message()}"
      }

      break
    }

    if outcome_without_saving(seen.page, calculation, is_forced) is some(outcome) {
      return if may_have_saved and outcome is :up_to_date(ours) { :saved(ours) } else { outcome }
    }

    page = refreshed(seen.page, calculation, now, method)
    is_saved = live_site.save(seen, page) catch e {
      reason = e.operator_message()
      if e.had_no_effect() { break }
      may_have_saved = true
      continue
    }

    if is_saved { return :saved(page) }
    reason = "someone else kept changing the page"
  }

  if may_have_saved { :unconfirmed(reason) } else { :not_saved(reason) }
}

// Returns none if the calculation should be saved, because it's newer than the page's, or is the
// page's own and an hour has been deleted since, or is forced over another that's no newer.
fn outcome_without_saving(page: Page, calculation: Calculation, is_forced: Bool) -> Outcome? {
  upload = try page.last_upload
  if upload.computed_at < calculation.computed_at { return none }
  if upload.computed_at > calculation.computed_at { return :superseded(page) }
  if upload.hours != calculation.hours {
    if is_forced { return none }
    return :not_saved("the site has a different calculation with the same computed_at")
  }

  if upload.hours.all(surf => page.heights.has(surf.at)) { :up_to_date(page) } else { none }
}

// ## Proofs

// So `publish` never saves a calculation over the page that it has just saved.
pub proof fn one_save_is_enough(page: Page, calculation: Calculation, now: Hour, method: Method) {
  claim if refreshed(page, calculation, now, method) returns next { has_all_of(next, calculation) }
}

spec fn was_accepted(page: Page) -> Bool {
  last Site.save(_, _, sent) returned true and identical(sent, page)
}

spec fn was_read_last(page: Page) -> Bool {
  last Site.fetch returned seen and identical(seen.page, page)
}

spec fn is_in_doubt() -> Bool {
  any Site.save failed failure { not failure.had_no_effect() }
}

// The page has another calculation with this computed_at. So a save that's in doubt can no longer
// take effect, and if it did, a forced one has replaced it.
spec fn lost_to_a_rival(calculation: Calculation) -> Bool {
  last Site.fetch returned seen
    and seen.page.last_upload is some(upload)
    and upload.computed_at == calculation.computed_at
    and upload.hours != calculation.hours
}

spec fn shows(page: Page, calculation: Calculation) -> Bool {
  page.last_upload is some(upload)
    and upload.computed_at == calculation.computed_at
    and upload.hours == calculation.hours
}

spec fn has_all_of(page: Page, calculation: Calculation) -> Bool {
  shows(page, calculation) and every surf in calculation.hours { page.heights.has(surf.at) }
}

// Brings one beach's page up to date, while forecasters and other runs may be changing it.
import ./hours { Hour }
import ./pages { Page }
import ./site { Site }
import ./surf { Calculation }

pub type Outcome =
  | saved(Page)
  | up_to_date(Page)
  | superseded(Page)  // The site has a newer calculation.
  | not_saved(reason: Text)
  | unconfirmed(reason: Text)  // A save was sent, and may have taken effect.

pub fn publish(live_site: Site, beach: Str, calculation: Calculation, now: Hour) -> Outcome {
  seen = live_site.fetch(beach) catch e { return :not_saved(e.operator_message()) }
  if outcome_without_saving(seen.page, calculation) is some(outcome) { return outcome }

  page = seen.page.refreshed(calculation, now)
  is_saved = live_site.save(seen, page) catch e {
    reason = e.operator_message()
    return if e.had_no_effect() { :not_saved(reason) } else { :unconfirmed(reason) }
  }

  if is_saved { :saved(page) } else { :not_saved("someone else changed the page") }
}

// Returns none if the calculation is newer than the page's, and so should be saved.
fn outcome_without_saving(page: Page, calculation: Calculation) -> Outcome? {
  upload = try page.last_upload
  if upload.computed_at < calculation.computed_at { return none }
  if upload.computed_at > calculation.computed_at { return :superseded(page) }
  if upload.hours == calculation.hours { return :up_to_date(page) }
  :not_saved("the site has a different calculation with the same computed_at")
}

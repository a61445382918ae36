// The lives of flags and endings. A flag stays until its hours are over, and then becomes an
// ending. An ending stays for a day's worth of calculations.
import ./corrections { Correction, Reason }
import ./edits { withdrawn_corrections }
import ./hours { Hour, last_hour }
import ./matching { Tracking }
import ./pages { Ending, Flag, Page, Upload }
import ./surf { Calculation, Height }

// ## Flags

pub fn flag_for(
  correction: Correction,
  reason: Reason,
  calculation: Calculation,
  tracking: Tracking,
) -> Flag {
  // An hour after the year 9999 can't be saved. The last one stands in, as neither is ever over.
  // The first stands in for one before 1970, as both are over by the time that any other is.
  number = correction.destination(calculation, tracking).clamp(0, last_hour.number)
  Flag { at: correction.at, height: correction.height, reason, belonged_at: Hour { number } }
}

// Returns the page's flags that a save at this hour keeps.
pub fn lasting_flags(page: Page, now: Hour) -> List<Flag> {
  page.outdated.filter(flag => not has_passed(flag, now))
}

fn has_passed(flag: Flag, now: Hour) -> Bool {
  flag.at.number < now.number and (flag.belonged_at else flag.at).number < now.number
}

// ## Endings

pub fn expiry_of(correction: Correction, calculation: Calculation) -> Ending {
  Correction { at, height, .. } = correction
  Ending { at, height, reason: :hour_passed, ended_by: calculation.computed_at }
}

// Returns the endings that a save has whatever becomes of the live corrections: the page's recent
// ones, and a new one for each correction that was withdrawn and each flag that has passed.
pub fn endings_before_judging(page: Page, calculation: Calculation, now: Hour) -> List<Ending> {
  claim lasting_flags(page, now).size + result.size
    == page.outdated.size
      + withdrawn_corrections(page).size
      + lasting_ending_count(page, calculation)
  claim keeps_flags(page.outdated, lasting_flags(page, now), result, calculation, now)
  claim keeps_endings(page, withdrawn_corrections(page), result, calculation)

  proof each_flag_is_passed_or_not(page.outdated, now)
  new = withdrawn_corrections(page) + passed_flags(page, now)
  recent_endings(page, calculation)
    + new.map(each => Ending { ..each, ended_by: calculation.computed_at })
}

fn passed_flags(page: Page, now: Hour) -> List<Ending> {
  page.outdated.filter(flag => has_passed(flag, now)).map(flag => {
    Flag { at, height, belonged_at, rest, .. } = flag
    Ending { at, height, reason: :hour_passed, belonged_at, rest }
  })
}

// A run's list can be lost, so later ones repeat an ending for this long, going by computed_at.
const ending_lifetime = 24h

// Returns the endings of earlier saves that stay on the page when this calculation is saved.
fn recent_endings(page: Page, calculation: Calculation) -> List<Ending> {
  claim every kept in result {
    page.last_upload is some(upload)
      and upload.ended.any(
        each => kept == Ending { ..each, ended_by: each.ended_by else upload.computed_at }
      )
  }

  upload = page.last_upload else return []
  upload.ended
    .filter(each => calculation.computed_at - date_of(each, upload) <= ending_lifetime)
    .map(each => Ending { ..each, ended_by: date_of(each, upload) })
}

// Returns the computed_at of the calculation that an ending counts as ended by.
pub fn date_of(ending: Ending, upload: Upload) -> Moment { ending.ended_by else upload.computed_at }

// ## Proofs

// A flag stays just as it is until both of its hours are over, and is then recorded as ended.
pub spec fn keeps_flags(
  before: [Flag],
  outdated: [Flag],
  ended: [Ending],
  calculation: Calculation,
  now: Hour,
) -> Bool {
  every flag in before {
    if flag.at.number < now.number and (flag.belonged_at else flag.at).number < now.number {
      is_ended_by(calculation, ended, flag.at, flag.height)
    } else {
      outdated.has(flag)
    }
  }
}

// A correction doesn't vanish unremarked when a forecaster has withdrawn it. And since an ending
// may not have been printed, it stays, with its date, until a calculation over 24 hours newer is
// saved.
pub spec fn keeps_endings(
  page: Page,
  withdrawn: [Ending],
  ended: [Ending],
  calculation: Calculation,
) -> Bool {
  every each in withdrawn { is_ended_by(calculation, ended, each.at, each.height) }
    and every each in ended {
      each.ended_by is some(ended_by) and not is_over_a_day_after(calculation, ended_by)
    }
    and if page.last_upload is some(replaced) {
      every each in replaced.ended {
        ended_by = each.ended_by else replaced.computed_at
        is_over_a_day_after(calculation, ended_by) or ended.has(Ending { ..each, ended_by })
      }
    }
}

pub spec fn is_ended_by(
  calculation: Calculation,
  ended: [Ending],
  at: Hour,
  height: Height,
) -> Bool {
  ended.any(
    each => each.at == at and each.height == height and each.ended_by == calculation.computed_at
  )
}

spec fn is_over_a_day_after(calculation: Calculation, moment: Moment) -> Bool {
  calculation.computed_at.micros() - moment.micros() > 24 * 3600 * 1_000_000
}

pub spec fn lasting_ending_count(page: Page, calculation: Calculation) -> Int {
  upload = page.last_upload else return 0
  upload.ended.count(
    each => not is_over_a_day_after(calculation, each.ended_by else upload.computed_at)
  )
}

proof fn each_flag_is_passed_or_not(flags: [Flag], now: Hour) {
  claim flags.count(flag => has_passed(flag, now)) + flags.count(flag => not has_passed(flag, now))
    == flags.size
}

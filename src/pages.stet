// A beach's page on the site, and how a new calculation is merged into it.
import json { Json }
import ./corrections { Correction, Reason }
import ./hours { Hour }
import ./surf { Calculation, Height, Surf }

pub data Page {
  heights: Map<Hour, Height> = Map(),  // These are the live values, which forecasters edit.
  warnings: json.RawJson? = none,
  outdated: List<Notice> = [],
  last_upload: Upload? = none,
  rest: json.Unknown = json.Unknown.empty(),
}

// This is saved in the same write as the heights, so any difference from them is a hand edit.
pub data Upload {
  computed_at: Moment,
  hours: List<Surf>,
  corrections: List<Correction>,  // those that it published
  ended: List<Notice>,            // those that it took off the page, for its review list
}

// Records a correction that's no longer live.
pub data Notice {
  at: Hour,
  height: Height,
  reason: Reason,
  rest: json.Unknown = json.Unknown.empty(),
}

pub Page is Json
pub Upload is Json
pub Notice is Json

// The page has a height for each hour that was computed, with no gaps, and for no other.
pub spec fn Page.has_every_hour(self) -> Bool {
  upload = @last_upload else return false
  first = upload.hours.first() else return false
  every hour: Hour {
    @heights.has(hour) == (0 <= hour.number - first.at.number < upload.hours.size)
  }
}

pub spec fn Page.is_newer_than(self, other: Page) -> Bool {
  upload = @last_upload else return false
  replaced = other.last_upload else return true
  upload.computed_at > replaced.computed_at
}

// Returns the page that should replace this one.
pub fn Page.refreshed(self, calculation: Calculation, now: Hour) -> Page {
  claim every hour: Hour { result.heights.has(hour) == calculation.covers(hour) }
  claim identical(result.warnings, @warnings) and identical(result.rest, @rest)
  claim result.last_upload is some(saved)
    and saved.computed_at == calculation.computed_at
    and saved.hours == calculation.hours

  var live = List<Correction>()
  var outdated = @outdated.filter(flag => flag.at.number >= now.number)
  var ended = @withdrawn_corrections() + @passed_flags(now)

  // The latest go first, so that a correction never loses its hour to one that moves further.
  for correction in @corrections().sorted_by(each => -each.at.number) {
    invariant every placed in live { calculation.covers(placed.at) }

    match correction.fate(calculation, now) {
      :live(hour) if live.any(other => other.at == hour) => {
        outdated.push(notice(correction, :hour_taken))
      }
      :live(hour) => live.push(Correction { ..correction, at: hour })
      :outdated(reason) => outdated.push(notice(correction, reason))
      :expired => ended.push(notice(correction, :hour_passed))
    }
  }

  heights = corrected_heights(calculation, live)
  upload = Upload {
    computed_at: calculation.computed_at,
    hours: calculation.hours,
    corrections: live,
    ended,
  }

  Page { ..self, heights, outdated, last_upload: upload }
}

// Returns the corrections that are live, whether they were made before the last upload or since.
fn Page.corrections(self) -> List<Correction> {
  @heights.filter_map((at, height) => @correction_at(at, height))
}

// Returns none if this live height is just the one that was computed.
fn Page.correction_at(self, at: Hour, height: Height) -> Correction? {
  upload = @last_upload else return Correction { at, height, made_for: none }

  // This comes first, because a correction is still one when the computed height has come to match.
  if upload.corrections.first_where(each => each.at == at and each.height == height)
      is some(known) {
    return known
  }

  computed: read Surf? = upload.hours.first_where(surf => surf.at == at)
  if computed?.height == height { none } else { Correction { at, height, made_for: computed } }
}

fn Page.withdrawn_corrections(self) -> List<Notice> {
  upload = @last_upload else return []
  upload.corrections
    .filter(correction => @heights.get(correction.at) != correction.height)
    .map(correction => notice(correction, :changed_by_hand))
}

fn Page.passed_flags(self, now: Hour) -> List<Notice> {
  @outdated
    .filter(flag => flag.at.number < now.number)
    .map(flag => Notice { ..flag, reason: :hour_passed })
}

fn notice(correction: Correction, reason: Reason) -> Notice {
  Notice { at: correction.at, height: correction.height, reason }
}

fn corrected_heights(calculation: Calculation, live: [Correction]) -> Map<Hour, Height> {
  proved require every correction in live { calculation.covers(correction.at) }
  claim every hour: Hour { result.has(hour) == calculation.covers(hour) }

  var heights = Map<Hour, Height>()
  for surf in calculation.hours { heights[surf.at] = surf.height }
  for correction in live { heights[correction.at] = correction.height }
  heights
}

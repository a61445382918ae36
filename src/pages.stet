// A beach's page, as the site stores it.
import json { Json }
import ./corrections { Correction, Reason }
import ./hours { Hour }
import ./live_heights
import ./matching { OutlineId }
import ./outlines { Outline }
import ./surf { Height, Surf }

pub data Page {
  heights: Map<Hour, Height> = Map(),  // These are the live values, which forecasters edit.
  warnings: json.RawJson? = none,
  outdated: List<Flag> = [],
  last_upload: Upload? = none,
  rest: json.Unknown = json.Unknown.empty(),
}

// This is saved in the same write as the heights, so any difference from them is a hand edit.
pub data Upload {
  computed_at: Moment,
  // How many times the page's calculation has been replaced by another with this computed_at. It
  // tells their outlines apart, or a new correction could be matched by an earlier one's heights.
  revision: Int = 0,
  hours: List<Surf>,
  corrections: List<Correction>,  // those that it published
  ended: List<Ending>,  // those that it or a recent one took off the page, for the list
  outlines: Map<OutlineId, Outline> = Map(),  // those of its corrections
}

// Tells apart all the calculations that a page has had.
pub data UploadId { computed_at: Moment, revision: Int }

pub fn Upload.id(self) -> UploadId {
  claim result.computed_at == @computed_at and result.revision == @revision

  UploadId { computed_at: @computed_at, revision: @revision }
}

// A correction that was taken off the site as OUTDATED, for a forecaster to look at.
pub data Flag {
  at: Hour,  // where it stood
  height: Height,
  reason: Reason,
  belonged_at: Hour? = none,  // Earlier releases didn't save this.
  // This is an `ended_by` that someone else has put on a flag. It means nothing, but it's kept out
  // of `rest`, or the flag's ending would have that field twice.
  stray_date: Moment? = none,
  rest: json.Unknown = json.Unknown.empty(),
}

// A correction or a flag that's over, and is only kept so that it can be listed.
pub data Ending {
  at: Hour,
  height: Height,
  reason: Reason,
  // This and `rest` are its flag's, if it had one. Nothing goes by them.
  belonged_at: Hour? = none,
  // The computed_at of the calculation that ended it. A withdrawal has none until the next save,
  // and earlier releases didn't save it.
  ended_by: Moment? = none,
  rest: json.Unknown = json.Unknown.empty(),
}

pub Page is Json { is_saved = true }
pub Upload is Json { omits_defaults = true }
pub Flag is Json { stray_date as "ended_by" }
pub Ending is Json

// Reads a page as the site gave it. Few need tidying, which would double the work for a large one.
pub fn decode(body: [u8]) -> Page {
  json.decode<Page>(body) catch _ { json.decode<Page>(live_heights.tidied(body)) }
}

// ## Proofs

// The page has a height for each hour that was computed, with no gaps, and for no other.
pub spec fn Page.has_every_hour(self) -> Bool {
  upload = @last_upload else return false
  first = upload.hours.first() else return false
  every hour: Hour {
    @heights.has(hour) == (0 <= hour.number - first.at.number < upload.hours.size)
  }
}

pub spec fn Page.is_newer_than(self, other: Page) -> Bool {
  upload = @last_upload else return false
  replaced = other.last_upload else return true
  upload.computed_at > replaced.computed_at
}

// Both have the very same calculation, and the other lacks one of its hours.
pub spec fn Page.fills_in(self, other: Page) -> Bool {
  upload = @last_upload else return false
  replaced = other.last_upload else return false
  upload.computed_at == replaced.computed_at
    and upload.hours == replaced.hours
    and replaced.hours.any(surf => not other.heights.has(surf.at))
}

// They have different calculations with the same computed_at.
pub spec fn Page.mends(self, other: Page) -> Bool {
  upload = @last_upload else return false
  replaced = other.last_upload else return false
  upload.computed_at == replaced.computed_at and upload.hours != replaced.hours
}

pub spec fn Upload.has_published(self, at: Hour, height: Height) -> Bool {
  @corrections.any(placed => placed.at == at and placed.height == height)
}

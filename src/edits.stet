// Finds what forecasters have done to a page, by comparing its live heights with its last upload.
import ./corrections { Correction }
import ./hours { Hour }
import ./pages { Ending, Page }
import ./surf { Height, Surf }

// Returns the corrections that are live, whether they were made before the last upload or since.
pub fn live_corrections(page: Page) -> List<Correction> {
  // Every live height that the last upload didn't compute is found.
  claim every at, height in page.heights {
    (page.last_upload is some(upload)
        and upload.hours.any(surf => surf.at == at and surf.height == height))
      or result.any(found => found.at == at and found.height == height)
  }

  claim every found in result { page.heights.get(found.at) == found.height }
  claim result.all_distinct(found => found.at)

  // One that was published keeps its record. A new one is made for what was computed at its hour.
  claim every found in result {
    if page.last_upload is some(upload) {
      if upload.has_published(found.at, found.height) {
        upload.corrections.has(found)
      } else if found.made_for is some(surf) {
        upload.hours.has(surf) and surf.at == found.at and surf.height != found.height
      } else {
        every surf in upload.hours { surf.at != found.at }
      }
    } else {
      found.made_for is none
    }
  }

  claim every found in result {
    found.anchor is none or (page.last_upload is some(upload) and upload.corrections.has(found))
  }

  // A published one is found for as long as its height is live, even if that's the computed one.
  claim every at, height in page.heights {
    if page.last_upload is some(upload) and upload.has_published(at, height) {
      result.any(found => found.at == at and found.height == height)
    }
  }

  page.heights.filter_map((at, height) => correction_at(page, at, height))
}

// Returns none if this live height is just the one that was computed.
fn correction_at(page: Page, at: Hour, height: Height) -> Correction? {
  upload = page.last_upload else return Correction { at, height, made_for: none }

  // This comes first, because a correction is still one when the computed height has come to match.
  if upload.corrections.first_where(each => each.at == at and each.height == height)
      is some(known) {
    return known
  }

  computed: read Surf? = upload.hours.first_where(surf => surf.at == at)
  if computed?.height == height { none } else { Correction { at, height, made_for: computed } }
}

// Returns an ending, with no date yet, for each published correction that's been changed or
// removed.
pub fn withdrawn_corrections(page: Page) -> List<Ending> {
  // A published correction is withdrawn exactly when its height is no longer live.
  claim if page.last_upload is some(upload) {
    every placed in upload.corrections {
      page.heights.get(placed.at) == placed.height
        or result.any(each => each.at == placed.at and each.height == placed.height)
    }
  }

  claim every each in result {
    page.last_upload is some(upload)
      and upload.has_published(each.at, each.height)
      and page.heights.get(each.at) != each.height
      and each.reason == :changed_by_hand
  }

  upload = page.last_upload else return []
  upload.corrections
    .filter(correction => page.heights.get(correction.at) != correction.height)
    .map(correction => Ending {
      at: correction.at,
      height: correction.height,
      reason: :changed_by_hand,
    })
}

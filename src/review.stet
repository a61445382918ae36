// The review list, which tells forecasters what became of each beach.
import io
import printf
import ./corrections { Correction }
import ./edits { live_corrections, withdrawn_corrections }
import ./hours { Hour }
import ./notices
import ./pages { Ending, Flag, Page }
import ./publishing { Outcome }
import ./surf { Height, Surf }

// One beach's part of the list.
pub data Section { heading: Text, lines: List<Text>, is_published: Bool }

// One line about a correction.
data Entry { at: Hour, label: Text, height: Height, detail: Text }

pub fn section(beach: Str, outcome: Outcome) -> Section {
  claim match outcome {
    :saved(page) | :up_to_date(page) | :superseded(page) =>
      result.is_published and lists_everything(result.lines, page)
    :not_saved(_) | :unconfirmed(_) => not result.is_published
  }

  heading = printf.replace_control_chars("{beach}: {summary(outcome)}")
  match outcome {
    :saved(page) | :up_to_date(page) | :superseded(page) => {
      Section { heading, lines: lines_of(page), is_published: true }
    }
    :not_saved(_) | :unconfirmed(_) => Section { heading, lines: [], is_published: false }
  }
}

pub fn print(sections: [Section]) {
  claim io.printed() == sections.flat_map(each => bytes_of(each))

  for each in sections {
    Console.print(each.heading)
    for line in each.lines { Console.print(line) }
  }
}

fn summary(outcome: Outcome) -> Text {
  match outcome {
    :saved(_) => "saved"
    :up_to_date(_) => "already up to date"
    :superseded(_) => "left alone, since the site has a newer calculation"
    :not_saved(reason) => "NOT SAVED: {reason}"
    :unconfirmed(reason) => "NOT CONFIRMED, so run this again: {reason}"
  }
}

// These come from the page alone, so a list that was lost can be printed by running again.
fn lines_of(page: Page) -> List<Text> {
  claim lists_everything(result, page)

  published = page.last_upload?.corrections else []
  computed = page.last_upload?.hours else []
  ended = (page.last_upload?.ended else []) + withdrawn_corrections(page)
  listed = page.outdated.map(flag => flag_entry(flag))
    + live_corrections(page).map(correction => live_entry(correction, published, computed))
    + ended.map(ending => ended_entry(ending, page))

  spec unsorted = listed
  lines = listed.sorted_by(entry => entry.at.number).map(entry => entry.line())
  prove every entry in unsorted {
    has_line(lines, entry.at, entry.height, entry.label, entry.detail)
  }

  lines
}

fn live_entry(correction: Correction, published: [Correction], computed: [Surf]) -> Entry {
  Correction { at, height, made_for, .. } = correction
  if not published.has(correction) {
    Entry { at, label: "new", height, detail: "typed since the last upload" }
  } else if made_for is some(original)
      and computed.first_where(each => each.at == at) is some(surf)
      and correction.is_left_behind(surf.height) {
    detail =
      "made for {original.at} against a computed {original.height} m, which is now {surf.height} m"
    Entry { at, label: "CHECK", height, detail }
  } else if made_for is some(original) and at.number > original.at.number {
    Entry { at, label: "moved", height, detail: "made for {original.at}, but its swell is later" }
  } else if made_for is some(original) and at.number < original.at.number {
    Entry { at, label: "moved", height, detail: "made for {original.at}, but its swell is earlier" }
  } else {
    Entry { at, label: "kept", height, detail: "its swell is much the same" }
  }
}

fn flag_entry(flag: Flag) -> Entry {
  Entry { at: flag.at, label: "OUTDATED", height: flag.height, detail: flag.reason.explanation }
}

fn ended_entry(ending: Ending, page: Page) -> Entry {
  Ending { at, height, reason, .. } = ending
  if page.last_upload is some(upload) and notices.date_of(ending, upload) < upload.computed_at {
    Entry { at, label: "ended", height, detail: "{reason.explanation} (earlier refresh)" }
  } else {
    Entry { at, label: "ended", height, detail: reason.explanation }
  }
}

fn Entry.line(self) -> Text { "  {@at}  {@height} m  {@label.pad_end(8)}  {@detail}" }

// ## Proofs

// There's a line for each flag, each correction that's among the live heights and each that has
// ended, and no other.
spec fn lists_everything(lines: [Text], page: Page) -> Bool {
  published = page.last_upload?.corrections else []
  computed = page.last_upload?.hours else []
  ended = (page.last_upload?.ended else []) + withdrawn_corrections(page)
  every flag in page.outdated {
    has_line(lines, flag.at, flag.height, "OUTDATED", flag.reason.explanation)
  }
    and every correction in live_corrections(page) {
      has_live(lines, correction, published, computed)
    }
    and every ending in ended { has_ending(lines, ending, page) }
    and lines.size == page.outdated.size + live_corrections(page).size + ended.size
}

spec fn has_ending(lines: [Text], ending: Ending, page: Page) -> Bool {
  Ending { at, height, reason, .. } = ending
  if ending.ended_by is some(ended_by)
      and page.last_upload is some(upload)
      and ended_by < upload.computed_at {
    has_line(lines, at, height, "ended", "{reason.explanation} (earlier refresh)")
  } else {
    has_line(lines, at, height, "ended", reason.explanation)
  }
}

spec fn has_live(
  lines: [Text],
  correction: Correction,
  published: [Correction],
  computed: [Surf],
) -> Bool {
  Correction { at, height, made_for, .. } = correction
  if not published.has(correction) {
    has_line(lines, at, height, "new", "typed since the last upload")
  } else if made_for is some(original)
      and computed.first_where(each => each.at == at) is some(surf)
      and correction.is_left_behind(surf.height) {
    detail =
      "made for {original.at} against a computed {original.height} m, which is now {surf.height} m"
    has_line(lines, at, height, "CHECK", detail)
  } else if made_for is some(original) and at.number > original.at.number {
    has_line(lines, at, height, "moved", "made for {original.at}, but its swell is later")
  } else if made_for is some(original) and at.number < original.at.number {
    has_line(lines, at, height, "moved", "made for {original.at}, but its swell is earlier")
  } else {
    has_line(lines, at, height, "kept", "its swell is much the same")
  }
}

spec fn has_line(lines: [Text], at: Hour, height: Height, label: Str, detail: [u8]) -> Bool {
  opaque
  lines.any(line => line.bytes == "  {at}  {height} m  {label.pad_end(8)}  ".bytes + detail)
}

spec fn bytes_of(section: Section) -> [u8] {
  "{section.heading}\n".bytes + section.lines.flat_map(line => "{line}\n".bytes)
}

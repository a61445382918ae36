// The review list, which tells forecasters what became of each beach.
import printf
import ./corrections { Correction }
import ./hours { Hour }
import ./pages { Notice, Page }
import ./publishing { Outcome }
import ./surf { Height }

// One beach's part of the list.
pub data Section { text: Text, is_published: Bool }

// One line about a correction.
data Entry { at: Hour, label: Text, height: Height, detail: Text }

pub fn section(beach: Str, outcome: Outcome) -> Section {
  heading = printf.replace_control_chars("{beach}: {summary(outcome)}")
  match outcome {
    :saved(page) | :up_to_date(page) | :superseded(page) => {
      lines = entries(page).map(entry => entry.line())
      Section { text: ([heading] + lines).join("\n"), is_published: true }
    }
    :not_saved(_) | :unconfirmed(_) => Section { text: heading, is_published: false }
  }
}

fn summary(outcome: Outcome) -> Text {
  match outcome {
    :saved(_) => "saved"
    :up_to_date(_) => "already up to date"
    :superseded(_) => "left alone, since the site has a newer calculation"
    :not_saved(reason) => "NOT SAVED: {reason}"
    :unconfirmed(reason) => "NOT CONFIRMED, so run this again: {reason}"
  }
}

// These come from the page alone, so a list that was lost can be printed by running again.
fn entries(page: Page) -> List<Entry> {
  var listed = page.outdated.map(flag => notice_entry("OUTDATED", flag))
  if page.last_upload is some(upload) {
    listed += upload.corrections.map(correction => live_entry(correction))
    listed += upload.ended.map(notice => notice_entry("ended", notice))
  }

  listed.sorted_by(entry => entry.at.number)
}

fn live_entry(correction: Correction) -> Entry {
  Correction { at, height, made_for } = correction
  if made_for is some(original) and original.at != at {
    Entry { at, label: "moved", height, detail: "made for {original.at}, but its swell is later" }
  } else {
    Entry { at, label: "kept", height, detail: "its swell is much the same" }
  }
}

fn notice_entry(label: Str, notice: Notice) -> Entry {
  Entry { at: notice.at, label, height: notice.height, detail: notice.reason.explanation }
}

fn Entry.line(self) -> Text { "  {@at}  {@height} m  {@label.pad_end(8)}  {@detail}" }

// The review list, which tells forecasters what became of each beach.
import printf
import ./publishing { Outcome }

// One beach's part of the list.
pub data Section { text: Text, is_published: Bool }

pub fn section(beach: Str, outcome: Outcome) -> Section {
  heading = printf.replace_control_chars("{beach}: {summary(outcome)}")
  Section { text: heading, is_published: outcome is :saved(_) | :up_to_date(_) | :superseded(_) }
}

fn summary(outcome: Outcome) -> Text {
  match outcome {
    :saved(_) => "saved"
    :up_to_date(_) => "already up to date"
    :superseded(_) => "left alone, since the site has a newer calculation"
    :not_saved(reason) => "NOT SAVED: {reason}"
    :unconfirmed(reason) => "NOT CONFIRMED, so run this again: {reason}"
  }
}

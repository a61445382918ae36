// What the review list says. Stories build their lines from these, and don't spell them out.
import server/scenarios { CommandResult }
import ../samples { hour }
import ../surf { Height }

// ## Headings, besides "saved"

pub const up_to_date = "already up to date"
pub const left_alone = "left alone, since the site has a newer calculation"
pub const unreadable = "NOT SAVED: its page can't be read"

pub const rival_refused = CommandResult {
  exit_code: 1,
  stdout: "bondi: NOT SAVED: the site has a different calculation with the same computed_at\n",
}

// ## Reasons

pub const gone = "its swell is no longer forecast for that hour"
pub const changed = "its swell's height has changed"
pub const outside = "it now falls outside the forecast"
pub const caught_up = "the forecast has caught up with it"
pub const passed = "its hour has passed"
pub const withdrawn = "a forecaster changed or removed it"

// ## Lines
// Unless a story says otherwise, the correction is 2.6 m, and was made for 17:00.

pub fn kept(at: Int, height: Height = 2.6) -> Text {
  "  {hour(at)}  {height} m  kept      its swell is much the same"
}

pub fn moved(at: Int, way: Str, made_for: Int = 17, height: Height = 2.6) -> Text {
  "  {hour(at)}  {height} m  moved     made for {hour(made_for)}, but its swell is {way}"
}

pub fn to_check(at: Int, was: Height, now: Height, height: Height = 2.6) -> Text {
  detail = "made for {hour(17)} against a computed {was} m, which is now {now} m"
  "  {hour(at)}  {height} m  CHECK     {detail}"
}

pub fn typed_since(at: Int, height: Height = 2.6) -> Text {
  "  {hour(at)}  {height} m  new       typed since the last upload"
}

pub fn flagged(at: Int, why: Str, height: Height = 2.6) -> Text {
  "  {hour(at)}  {height} m  OUTDATED  {why}"
}

pub fn ended(at: Int, why: Str, height: Height = 2.6) -> Text {
  "  {hour(at)}  {height} m  ended     {why}"
}

pub fn ended_earlier(at: Int, why: Str, height: Height = 2.6) -> Text {
  "{ended(at, why, height)} (earlier refresh)"
}

// The lines above write hours and heights as the program does, so this pins down their text.
test "each kind of line is spelled out" {
  expect [
    kept(17),
    moved(16, "earlier"),
    to_check(17, was: 2, now: 3.2),
    typed_since(9, 0.4),
    flagged(24 + 17, changed),
    ended(17, withdrawn),
    ended_earlier(17, passed),
  ]
    == [
      "  2027-03-01T17:00:00Z  2.60 m  kept      its swell is much the same",
      "  2027-03-01T16:00:00Z  2.60 m  moved     made for 2027-03-01T17:00:00Z, but its swell is earlier",
      "  2027-03-01T17:00:00Z  2.60 m  CHECK     made for 2027-03-01T17:00:00Z against a computed 2.00 m, which is now 3.20 m",
      "  2027-03-01T09:00:00Z  0.40 m  new       typed since the last upload",
      "  2027-03-02T17:00:00Z  2.60 m  OUTDATED  its swell's height has changed",
      "  2027-03-01T17:00:00Z  2.60 m  ended     a forecaster changed or removed it",
      "  2027-03-01T17:00:00Z  2.60 m  ended     its hour has passed (earlier refresh)",
    ]
}

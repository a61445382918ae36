// The steps that stories are made of. Unless a story says otherwise:
// - The clock is at 12:10, and the forecast is 14 hours from 12:00.
// - There's one swell, `low`, from 180° at 10 s. It arrives at 14:00, and peaks at 2 m at 17:00.
// - There's one beach, bondi, whose exposure is 1 to `s`.
import json
import server/scenarios { CommandResult, Peers, peer_address, run_command, write_file }
import ../main { with_command }
import ../samples { hour, moment, southerly }
import ../surf { Height, Share }
import ../swells { Swell, SwellHeight }
import ./fake_site { FakeSite }

with scenarios
with Peers = FakeSite()

// ## Starting

pub const noon = moment(12)
pub const tomorrow = 24

// Every story runs inside this. The site has no pages yet.
pub fn with_site(story: fn()) {
  with_command(["SITE_URL={peer_address("site")}", "SITE_TOKEN=placeholder-token"], () => {
    wait_until(12, 10m)
    expose(1)
    story()
  })
}

// Saves a first calculation, and then has a forecaster type these heights at these hours.
pub fn start_with(
  typed: [(Int, Height)],
  named: [(Str, Swell)] = low(14),
  computed_at: Moment = noon,
  start: Int = 12,
  count: Int = 14,
) {
  expect refresh(named, "", computed_at, start, count).is_empty()
  for (at, height) in typed { Peers.correct(at, height) }
}

pub fn wait_until(at: Int, past: Duration = 0s) { scenarios.wait(moment(at) + past - Clock.now()) }

// ## The input files

pub const peaked: List<SwellHeight> = [0.5, 1, 1.5, 2, 1.5, 1, 0.5]
pub const grown: List<SwellHeight> = [0.75, 1.5, 2.25, 3, 2.25, 1.5, 0.75]  // by half
pub const steady: List<SwellHeight> = [2, 2, 2, 2, 2, 2, 2]

pub fn low(arrives: Int, heights: [SwellHeight] = peaked) -> List<(Str, Swell)> {
  [("low", southerly(arrives, heights))]
}

// The usual swell, under another name.
pub fn renamed(name: Str, arrives: Int) -> List<(Str, Swell)> {
  [(name, southerly(arrives, peaked))]
}

// With no `computed_at`, it's newer than the last. The site then expects saves to have its hours.
pub fn write_swells(
  named: [(Str, Swell)],
  computed_at: Moment? = none,
  start: Int = 12,
  count: Int = 14,
  file: Str = "swells",
) {
  if computed_at is none { scenarios.wait(1s) }
  model = samples.swell_data(named, computed_at else Clock.now(), start, count)
  write_file(file, json.encode(model))
  Peers.require_hours(start, count)
}

// Each beach has a name, a region, and an exposure to `s`. The swells are in the region "sydney".
pub fn write_beaches(beaches: [(Str, Str, Share)]) {
  members = beaches.map(((name, region, share)) => {
    "{json.quote(name)}:\{\"region\":\"{region}\",\"exposure\":\{\"s\":{share}\}\}"
  })

  write_file("beaches", "\{{members.join(",")}\}")
}

pub fn expose(share: Share) { write_beaches([("bondi", "sydney", share)]) }

// Changes the text of a file, for input that the steps above can't write.
pub fn edit_file(file: Str, before: Str, after: Str) {
  text = scenarios.read_file(file) else panic("it was written")
  expect text.contains(before)
  write_file(file, text.replace(before, after))
}

// ## Running the command

// Runs it on the files as they stand.
pub fn run(options: Str = "", file: Str = "swells") -> CommandResult {
  if options.contains("--force") { Peers.expect_mends() }
  run_command("{options} {file} beaches")
}

// Runs it, expects it to exit with 0 and give bondi this heading, and returns the other lines.
pub fn lines_under(heading: Str, options: Str = "", file: Str = "swells") -> List<Text> {
  ran = run(options, file)
  expect ran.exit_code == 0 and ran.stdout.lines()[0] == "bondi: {heading}"
  ran.stdout.lines()[1..].map(line => "{line}")
}

// Writes the swell data, expects it to be saved, and returns the lines that are listed.
pub fn refresh(
  named: [(Str, Swell)],
  options: Str = "",
  computed_at: Moment? = none,
  start: Int = 12,
  count: Int = 14,
) -> List<Text> {
  write_swells(named, computed_at, start, count)
  lines_under("saved", options)
}

// ## Reading the page

pub fn live_height(at: Int) -> Height? { Peers.page("bondi").heights.get(hour(at)) }

// Returns the usual forecast's 14 heights, which are these from hour `first`, and otherwise flat.
pub fn heights_from(first: Int, heights: [Height]) -> List<Height> {
  List.filled(first - 12, Height(0)) + heights + List.filled(26 - first - heights.size, Height(0))
}

// These tests run the real main against a fake site. Each begins on 2027-03-01 at 09:00 UTC.
import sim
import server/scenarios {
  CommandResult, FakeResponse, PeerRequest, Peers, peer_address, run_command, set_peer, write_file,
}
import ./samples { hour, moment, southerly }
import ./stories/fake_site { FakeSite, Mishap }
import ./surf { Height }
import ./swells { Swell, SwellHeight }

with scenarios
with Peers = FakeSite()

// Runs a story on a simulated machine that has the real command, and these environment variables.
pub fn with_command(settings: [Str], story: fn()) {
  scenarios.run(main, autostart: false, settings: settings, story)
}

// ## Running the command

const bondi = `{"bondi": {"region": "sydney", "exposure": {"s": 1}}}`

fn with_site(story: fn()) {
  settings: [Str] = ["SITE_URL={peer_address("site")}", "SITE_TOKEN=placeholder-token"]
  scenarios.run(main, autostart: false, settings: settings, files: [("beaches", bondi)], story)
}

fn one_swell(swell: Swell, computed_at: Moment, start: Int, count: Int) -> Text {
  var model = SwellData { computed_at, start: hour(start), hours: count, regions: Map() }
  model.regions.get_or_insert("sydney", Map())["low"] = swell
  json.encode(model)
}

// ## Corrections that end
// The clock is at 12:10, and each forecast has 14 hours, with a swell that's steady for seven.

fn wait_until(at: Int, past: Duration = 0s) { scenarios.wait(moment(at) + past - Clock.now()) }

fn with_afternoon(story: fn()) {
  with_site(() => {
    wait_until(12, 10m)
    story()
  })
}

const kept_at_three = "  2027-03-01T15:00:00Z  2.60 m  kept      its swell is much the same"
const withdrawn = "  2027-03-01T15:00:00Z  2.60 m  ended     a forecaster changed or removed it"
const withdrawn_earlier = "{withdrawn} (earlier refresh)"

const tomorrow = 24
const peaked: List<SwellHeight> = [0.5, 1, 1.5, 2, 1.5, 1, 0.5]

// ## Matching
// The clock is at 12:10, and each forecast has 14 hours from 12:00, unless a test says otherwise.

fn expose(share: Str) {
  write_file("beaches", bondi.replace("1", "{share}, \"sw\": {share}"))
}

// Runs the command, which has to exit with 0 under this heading, and returns the other lines.
fn lines_under(heading: Str, options: Str) -> List<Text> {
  ran = run_command("{options}swells beaches")
  expect ran.exit_code == 0 and ran.stdout.lines()[0] == "bondi: {heading}"
  ran.stdout.lines()[1..].map(line => "{line}")
}

fn peaking(arrives: Int) -> Swell { southerly(arrives, peaked) }

fn kept(at: Int, height: Height = 2.6) -> Text {
  "  {hour(at)}  {height} m  kept      its swell is much the same"
}

fn moved(at: Int, way: Str, made_for: Int = 17, height: Height = 2.6) -> Text {
  "  {hour(at)}  {height} m  moved     made for {hour(made_for)}, but its swell is {way}"
}

fn flagged(at: Int, why: Str, height: Height = 2.6) -> Text {
  "  {hour(at)}  {height} m  OUTDATED  {why}"
}

const changed = "its swell's height has changed"

// ## Forcing
// The clock is at 12:10, and each forecast has 14 hours from 12:00.

const noon = moment(12)

const rival_refused = CommandResult {
  exit_code: 1,
  stdout: "bondi: NOT SAVED: the site has a different calculation with the same computed_at\n",
}

fn write_swell(
  swell: Swell,
  computed_at: Moment = noon,
  name: Str = "low",
  file: Str = "swells",
  start: Int = 12,
) {
  write_file(file, one_swell(swell, computed_at, start, count: 14).replace("low", name))
}

// Starts from a saved calculation whose swell arrives at 14:00, and then has these heights typed.
fn with_saved(typed: [(Int, Height)], story: fn()) {
  with_afternoon(() => {
    Peers.require_hours(12, 14)
    write_swell(peaking(14))
    expect lines_under("saved", "").is_empty()
    for (at, height) in typed { Peers.correct(at, height) }
    Peers.expect_mends()
    story()
  })
}

fn forced(options: Str = "--force ") -> List<Text> { lines_under("saved", options) }

test "a mended exposure is saved with --force, and only once" {
  with_saved([], () => {
    before = Peers.stored["bondi"]
    expose("0.8")
    expect run_command("swells beaches") == rival_refused
    expect Peers.stored["bondi"] == before

    expect run_command("--force swells beaches") == CommandResult { stdout: "bondi: saved\n" }
    expect Peers.heights()[2..9] == [0.4, 0.8, 1.2, 1.6, 1.2, 0.8, 0.4]
    expect Peers.page("bondi").last_upload?.computed_at == noon

    for options in ["--force ", ""] { expect lines_under("already up to date", options).is_empty() }
    expose("1")
    expect run_command("swells beaches") == rival_refused
    expect Peers.saves_sent == 2
  })
}

test "a forced save keeps a warning, and marks a correction that it leaves behind" {
  with_saved([(17, 2.6)], () => {
    expose("1.6")
    expect forced() == [
      "  2027-03-01T17:00:00Z  2.60 m  CHECK     made for 2027-03-01T17:00:00Z against a computed 2.00 m, which is now 3.20 m",
    ]
    expect Peers.heights()[4..6] == [2.4, 2.6]
    expect Peers.page("bondi").warnings?.text() == `["Strong rip at 17"]`
  })
}

test "a forced save moves a correction whose swell is mended to be later" {
  with_saved([(17, 2.6)], () => {
    write_swell(peaking(16))
    expect forced() == [moved(19, "later")]
    expect Peers.heights()[5..8] == [1, 1.5, 2.6]
  })
}

test "a forced save flags a correction whose swell is mended to be higher" {
  with_saved([(17, 2.6)], () => {
    write_swell(southerly(14, [0.75, 1.5, 2.25, 3, 2.25, 1.5, 0.75]))
    expect forced() == [flagged(17, changed)]
    expect Peers.heights()[5] == 3
  })
}

test "--force can be given with --match, in either order" {
  with_saved([(17, 2.6)], () => {
    write_swell(peaking(13), name: "a")
    expect forced(each("--force --match ", "--match --force ")) == [moved(16, "earlier")]
  })
}

test "a forced save that loses a race is merged again" {
  with_saved([], () => {
    expose("0.8")
    Peers.plan(:edited_first(16, 1.9))
    expect forced() == [kept(16, 1.9)]
    expect Peers.heights()[4..6] == [1.9, 1.6] and Peers.saves_sent == 3
  })
}

test "--force saves only the beaches whose calculation is different" {
  with_saved([], () => {
    usual = Beach { region: "sydney", exposure: Exposure { s: 1 } }
    var beaches = Map.of_pairs([("b", usual), ("c", usual), ("d", usual)])
    write_file("beaches", json.encode(beaches))
    expect run_command("swells beaches").exit_code == 0

    before = Peers.stored
    beaches["b"].exposure.s = 0.8
    beaches["d"].region = "otway"
    write_file("beaches", json.encode(beaches))
    expect run_command("--force swells beaches") == CommandResult {
      exit_code: 1,
      stdout: "b: saved\nc: already up to date\nd: NOT SAVED: the swell data has no region \"otway\"\n",
    }

    expect before.keys().filter(beach => Peers.stored[beach] != before[beach]) == ["b"]
  })
}

test "--force makes no difference to a newer calculation, or to a new beach" {
  with_saved([(17, 2.6)], () => {
    before = Peers.stored["bondi"].body
    wait_until(18)
    write_swell(peaking(16), noon + 6h)
    write_file("beaches", `{"manly": {"region": "sydney", "exposure": {"s": 1}},` + bondi[1..])

    results = ["", "--force "].map(options => {
      Peers.store("bondi", before)
      Peers.remove_page("manly")
      ran = run_command("{options}swells beaches")
      expect ran.exit_code == 0
      expect ran.stdout.lines() == ["manly: saved", "bondi: saved", moved(19, "later")]
      (Peers.stored["bondi"].body, Peers.stored["manly"].body)
    })

    expect results[0] == results[1]
  })
}

test "--force doesn't put an older calculation over a newer one" {
  with_saved([(17, 2.6)], () => {
    if each(true, false) { Peers.delete_hour(22) }
    write_swell(peaking(16), noon - each(1s, 6h))
    expect lines_under("left alone, since the site has a newer calculation", "--force ")
      == ["  2027-03-01T17:00:00Z  2.60 m  new       typed since the last upload"]
    expect Peers.saves_sent == 1
  })
}

test "--force is no reason to save a beach, even one with an edit, unless an hour is missing" {
  with_saved([(17, 2.6)], () => {
    expect lines_under("already up to date", "--force ")
      == ["  2027-03-01T17:00:00Z  2.60 m  new       typed since the last upload"]

    Peers.delete_hour(22)
    expose(each("1", "0.9"))
    expect forced() == [kept(17)]
    expect lines_under("already up to date", "--force ") == [kept(17)]
    expect Peers.saves_sent == 2
  })
}

test "a forced command saves once, however finely its computed_at is written" {
  with_saved([], () => {
    moment_text = each("12:00:00.0005Z", "12:00:00.123456Z", "23:00:00.123456789+11:00")
    for arrives in [14, 16] {
      model = one_swell(peaking(arrives), noon + 1s, start: 12, count: 14)
      write_file("swells", model.replace("12:00:01Z", moment_text))
      expect forced().is_empty() and lines_under("already up to date", "--force ").is_empty()
    }

    expect Peers.saves_sent == 3
  })
}

test "--force doesn't get past bad input, or a page that can't be read" {
  with_saved([(17, 2.6)], () => {
    expose("0.8")
    Peers.store("bondi", Peers.stored["bondi"].body.replace("2.60", "-2.60"))
    ran = run_command("--force swells beaches")
    expect ran.exit_code == 1 and ran.stdout.starts_with("bondi: NOT SAVED: its page can't be read")

    if each(true, false) { expose("10.01") } else { write_swell(peaking(14), noon + 1h) }
    expect run_command("--force swells beaches").exit_code == 2
    expect Peers.saves_sent == 1
  })
}

test "a forced save dates an ending by its computed_at, which is still the page's after another" {
  with_saved([(15, 2.6)], () => {
    expose("0.9")
    expect forced() == [kept_at_three]
    Peers.delete_hour(15)
    for share in ["0.8", "0.7"] {
      expose(share)
      expect forced() == [withdrawn]
    }

    wait_until(tomorrow + 13)
    Peers.require_hours(tomorrow + 12, 14)
    write_swell(peaking(tomorrow + 14), noon + 24h, start: tomorrow + 12)
    expect lines_under("saved", "") == [withdrawn_earlier]
    expose("1")
    expect forced() == [withdrawn_earlier]
    write_swell(peaking(tomorrow + 14), noon + 24h + 1s, start: tomorrow + 12)
    expect forced().is_empty()
  })
}

test "with --match, a correction that's typed between two forced saves moves only with its swell" {
  with_saved([(17, 2.6)], () => {
    write_swell(peaking(16))
    expect forced("--force --match ") == [moved(19, "later")]

    Peers.correct(18, 1.9)
    expose("0.9")
    expect forced("--force --match ") == [kept(18, 1.9), moved(19, "later")]

    write_swell(peaking(15), noon + 1m, name: "a")
    expect lines_under("saved", "--match ") == [moved(17, "earlier", 18, 1.9), moved(18, "later")]
  })
}

test "a forced save whose reply is lost is confirmed, or made again if a rival's has come since" {
  with_saved([(17, 2.6)], () => {
    rival = samples.calculation([("low", peaking(15))], computed_at: 12, start: 12, count: 14)
    rival_page = json.encode(Peers.page("bondi").refreshed(rival, hour(12)))
    Peers.plan(each(Mishap.reply_lost, :stored_then_failed(after: 1s), :lost_to(rival_page)))
    write_swell(peaking(16))
    expect forced() == [moved(19, "later")]
    expect Peers.heights()[4..11] == [0.5, 1, 1.5, 2.6, 1.5, 1, 0.5]
  })
}

test "whatever fails, a forced run's report is true, and two runs save the beach once" {
  with_saved([(17, 2.6)], () => {
    before = Peers.stored["bondi"]
    write_swell(peaking(16))
    first = simulate(() => run_command("--force swells beaches"))
    scenarios.wait(1m)  // A save that's still on its way arrives.
    if first.stdout.contains("NOT SAVED") { expect Peers.stored["bondi"] == before }
    if first.exit_code == 0 { expect Peers.heights()[7] == 2.6 }

    again = run_command("--force swells beaches")
    expect again.exit_code == 0 and again.stdout.lines()[1..] == [moved(19, "later")]
    expect Peers.stored["bondi"].version == before.version + 1
  })
}

test "two forced runs, a newer one and a forecaster can act at once on a flaky site" {
  with_saved([(17, 2.6)], () => {
    write_swell(peaking(16), file: "late")
    write_swell(peaking(13), file: "early")
    write_swell(peaking(15), noon + 1m, file: "newer")
    commands = ["--force late", "--force early", "newer"]

    set_peer("site", :flaky(30))
    _ = simulate(only: [], () => tasks.map_index(4, actor => {
      _ = tasks.sleep(1ms * Sim.below(20))
      if commands.get(actor) is some(command) {
        _ = run_command("--match {command} beaches")
      } else {
        Peers.correct_onset(0.7)
      }
    }))

    set_peer("site", :ok)
    expect run_command("--match newer beaches").exit_code == 0
    scenarios.wait(1m)  // A save that's still on its way arrives.
    expect Peers.heights() == [0, 0, 0, 0.7, 1, 1.5, 2.6, 1.5, 1, 0.5, 0, 0, 0, 0]
    expect Peers.page("bondi").outdated.is_empty()
  })
}

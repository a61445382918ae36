// Runs with --force. A mend has the first calculation's computed_at, which is noon.
import json
import sim
import tasks
import server/scenarios { CommandResult, Peers, set_peer }
import ../merging { refreshed }
import ../samples { hour }
import ../surf { Share }
import ./fake_site { FakeSite, Mishap }
import ./lines {
  changed, ended, ended_earlier, flagged, kept, left_alone, moved, rival_refused, to_check,
  typed_since, unreadable, up_to_date, withdrawn,
}
import ./steps {
  edit_file, expose, grown, heights_from, lines_under, live_height, low, noon, refresh, renamed,
  run, start_with, tomorrow, wait_until, with_site, write_beaches, write_swells,
}

with scenarios
with Peers = FakeSite()

// ## When it saves

test "a mended exposure is saved with --force, and only once" {
  with_site(() => {
    start_with([])
    before = Peers.stored["bondi"]
    expose(0.8)
    expect run() == rival_refused
    expect Peers.stored["bondi"] == before

    expect run("--force") == CommandResult { stdout: "bondi: saved\n" }
    expect Peers.heights() == heights_from(14, [0.4, 0.8, 1.2, 1.6, 1.2, 0.8, 0.4])
    expect Peers.page("bondi").last_upload?.computed_at == noon

    for options in ["--force", ""] { expect lines_under(up_to_date, options).is_empty() }
    expose(1)
    expect run() == rival_refused
    expect Peers.saves_sent == 2
  })
}

test "--force saves only the beaches whose calculation is different" {
  with_site(() => {
    write_swells(low(14))
    write_beaches([("b", "sydney", 1), ("c", "sydney", 1), ("d", "sydney", 1)])
    expect run().exit_code == 0

    before = Peers.stored
    write_beaches([("b", "sydney", 0.8), ("c", "sydney", 1), ("d", "otway", 1)])
    expect run("--force") == CommandResult {
      exit_code: 1,
      stdout: "b: saved\nc: already up to date\nd: NOT SAVED: the swell data has no region \"otway\"\n",
    }

    expect before.keys().filter(beach => Peers.stored[beach] != before[beach]) == ["b"]
  })
}

test "--force makes no difference to a newer calculation, or to a new beach" {
  with_site(() => {
    start_with([(17, 2.6)])
    before = Peers.stored["bondi"].body
    wait_until(18)
    write_swells(low(16), noon + 6h)
    write_beaches([("manly", "sydney", 1), ("bondi", "sydney", 1)])

    results = ["", "--force"].map(options => {
      Peers.store("bondi", before)
      Peers.remove_page("manly")
      ran = run(options)
      expect ran.exit_code == 0
      expect ran.stdout.lines() == ["manly: saved", "bondi: saved", moved(19, "later")]
      (Peers.stored["bondi"].body, Peers.stored["manly"].body)
    })

    expect results[0] == results[1]
  })
}

test "--force doesn't put an older calculation over a newer one" {
  with_site(() => {
    start_with([(17, 2.6)])
    if each(true, false) { Peers.delete_hour(22) }
    write_swells(low(16), noon - each(1s, 6h))
    expect lines_under(left_alone, "--force") == [typed_since(17)]
    expect Peers.saves_sent == 1
  })
}

test "--force is no reason to save a beach, even one with an edit, unless an hour is missing" {
  with_site(() => {
    start_with([(17, 2.6)])
    expect lines_under(up_to_date, "--force") == [typed_since(17)]

    Peers.delete_hour(22)
    expose(each(1, 0.9))
    expect lines_under("saved", "--force") == [kept(17)]
    expect lines_under(up_to_date, "--force") == [kept(17)]
    expect Peers.saves_sent == 2
  })
}

test "a forced command saves once, however finely its computed_at is written" {
  with_site(() => {
    start_with([])
    moment_text = each("12:00:00.0005Z", "12:00:00.123456Z", "23:00:00.123456789+11:00")
    for arrives in [14, 16] {
      write_swells(low(arrives), noon + 1s)
      edit_file("swells", "12:00:01.000Z", moment_text)
      expect lines_under("saved", "--force").is_empty()
      expect lines_under(up_to_date, "--force").is_empty()
    }

    expect Peers.saves_sent == 3
  })
}

test "--force doesn't get past bad input, or a page that can't be read" {
  with_site(() => {
    start_with([(17, 2.6)])
    expose(0.8)
    Peers.store("bondi", Peers.stored["bondi"].body.replace("2.60", "-2.60"))
    ran = run("--force")
    expect ran.exit_code == 1 and ran.stdout.starts_with("bondi: {unreadable}")

    if each(true, false) {
      edit_file("beaches", "0.80", "10.01")
    } else {
      write_swells(low(14), noon + 1h)
    }

    expect run("--force").exit_code == 2
    expect Peers.saves_sent == 1
  })
}

// ## What becomes of corrections

test "a forced save keeps a warning, and marks a correction that it leaves behind" {
  with_site(() => {
    start_with([(17, 2.6)])
    expose(1.6)
    expect lines_under("saved", "--force") == [to_check(17, was: 2, now: 3.2)]
    expect live_height(16) == 2.4 and live_height(17) == 2.6
    expect Peers.page("bondi").warnings?.text() == `["Strong rip at 17"]`
  })
}

test "a forced save moves a correction whose swell is mended to be later" {
  with_site(() => {
    start_with([(17, 2.6)])
    expect refresh(low(16), "--force", noon) == [moved(19, "later")]
    expect Peers.heights() == heights_from(16, [0.5, 1, 1.5, 2.6, 1.5, 1, 0.5])
  })
}

test "a forced save flags a correction whose swell is mended to be higher" {
  with_site(() => {
    start_with([(17, 2.6)])
    expect refresh(low(14, grown), "--force", noon) == [flagged(17, changed)]
    expect live_height(17) == 3
  })
}

test "--force can be given with --match, in either order" {
  with_site(() => {
    start_with([(17, 2.6)])
    options = each("--force --match", "--match --force")
    expect refresh(renamed("a", 13), options, noon) == [moved(16, "earlier")]
  })
}

test "a forced save dates an ending by its computed_at, which is still the page's after another" {
  with_site(() => {
    start_with([(17, 2.6)])
    expose(0.9)
    expect lines_under("saved", "--force") == [kept(17)]
    Peers.delete_hour(17)
    for share in [Share(0.8), 0.7] {
      expose(share)
      expect lines_under("saved", "--force") == [ended(17, withdrawn)]
    }

    wait_until(tomorrow + 13)
    (next, start) = (low(tomorrow + 14), tomorrow + 12)
    expect refresh(next, "", noon + 24h, start) == [ended_earlier(17, withdrawn)]
    expose(1)
    expect lines_under("saved", "--force") == [ended_earlier(17, withdrawn)]
    expect refresh(next, "--force", noon + 24h + 1s, start).is_empty()
  })
}

test "with --match, a correction that's typed between two forced saves moves only with its swell" {
  with_site(() => {
    start_with([(17, 2.6)])
    expect refresh(low(16), "--force --match", noon) == [moved(19, "later")]

    Peers.correct(18, 1.9)
    expose(0.9)
    expect lines_under("saved", "--force --match") == [kept(18, 1.9), moved(19, "later")]
    expect refresh(renamed("a", 15), "--match")
      == [moved(17, "earlier", 18, 1.9), moved(18, "later")]
  })
}

// ## Races and failures

test "a forced save that loses a race is merged again" {
  with_site(() => {
    start_with([])
    expose(0.8)
    Peers.plan(:edited_first(16, 1.9))
    expect lines_under("saved", "--force") == [kept(16, 1.9)]
    expect live_height(16) == 1.9 and live_height(17) == 1.6 and Peers.saves_sent == 3
  })
}

test "a forced save whose reply is lost is confirmed, or made again if a rival's has come since" {
  with_site(() => {
    start_with([(17, 2.6)])
    rival = samples.calculation(low(15), computed_at: 12, start: 12, count: 14)
    rival_page = json.encode(refreshed(Peers.page("bondi"), rival, hour(12), :by_name))
    Peers.plan(each(Mishap.reply_lost, :stored_then_failed(after: 1s), :lost_to(rival_page)))
    expect refresh(low(16), "--force", noon) == [moved(19, "later")]
    expect Peers.heights() == heights_from(16, [0.5, 1, 1.5, 2.6, 1.5, 1, 0.5])
  })
}

test "whatever fails, a forced run's report is true, and two runs save the beach once" {
  with_site(() => {
    start_with([(17, 2.6)])
    before = Peers.stored["bondi"]
    write_swells(low(16), noon)
    first = simulate(() => run("--force"))
    scenarios.wait(1m)  // A save that's still on its way arrives.
    if first.stdout.contains("NOT SAVED") { expect Peers.stored["bondi"] == before }
    if first.exit_code == 0 { expect live_height(19) == 2.6 }

    again = run("--force")
    expect again.exit_code == 0 and again.stdout.lines()[1..] == [moved(19, "later")]
    expect Peers.stored["bondi"].version == before.version + 1
  })
}

test "two forced runs, a newer one and a forecaster can act at once on a flaky site" {
  with_site(() => {
    start_with([(17, 2.6)])
    write_swells(low(16), noon, file: "late")
    write_swells(low(13), noon, file: "early")
    write_swells(low(15), noon + 1m, file: "newer")
    runs = [("--match --force", "late"), ("--match --force", "early"), ("--match", "newer")]

    set_peer("site", :flaky(30))
    _ = simulate(only: [], () => tasks.map_index(4, actor => {
      _ = tasks.sleep(1ms * Sim.below(20))
      if runs.get(actor) is some((options, file)) {
        _ = run(options, file)
      } else {
        Peers.correct_onset(0.7)
      }
    }))

    set_peer("site", :ok)
    expect run("--match", "newer").exit_code == 0
    scenarios.wait(1m)  // A save that's still on its way arrives.
    expect Peers.heights() == heights_from(15, [0.7, 1, 1.5, 2.6, 1.5, 1, 0.5])
    expect Peers.page("bondi").outdated.is_empty()
  })
}

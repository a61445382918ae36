// Forecasters and runs that act at once, and a site that fails.
import json
import sim
import tasks
import server/scenarios { CommandResult, Peers, set_peer }
import ../merging { refreshed }
import ../pages { Page }
import ../samples { hour }
import ../surf { Height }
import ./fake_site { FakeSite, Mishap }
import ./lines { changed, flagged, moved, rival_refused }
import ./steps {
  grown, heights_from, live_height, low, noon, refresh, run, start_with, with_site, write_swells,
}

with scenarios
with Peers = FakeSite()

test "an edit between the read and the save is kept" {
  with_site(() => {
    start_with([(17, 2.6)])
    Peers.plan(:edited_first(18, 1.9))
    _ = refresh(low(15))
    expect Peers.heights() == heights_from(15, [0.5, 1, 1.5, 2.6, 1.9, 1, 0.5])
  })
}

test "a flag outlasts a save that has to be tried again" {
  with_site(() => {
    start_with([(17, 2.6)])
    _ = refresh(low(14, grown))
    Peers.plan(each(Mishap.edited_first(18, 1.9), :reply_lost, :refused(500)), times: each(1, 4))
    expect refresh(low(14, grown))[0] == flagged(17, changed)
    expect Peers.page("bondi").outdated.map(flag => flag.at) == [hour(17)]
  })
}

test "a page that's created between the read and the save isn't overwritten" {
  with_site(() => {
    Peers.plan(:edited_first(18, 1.9))
    write_swells(low(14))
    expect run().stdout.contains("1.90 m  OUTDATED")
  })
}

test "it gives up on a page that keeps changing" {
  with_site(() => {
    start_with([(17, 2.6)])
    Peers.plan(:edited_first(18, 1.9), times: 5)
    write_swells(low(14))
    expect run() == CommandResult {
      exit_code: 1,
      stdout: "bondi: NOT SAVED: someone else kept changing the page\n",
    }
  })
}

test "a save whose reply is lost is confirmed by reading the page" {
  with_site(() => {
    start_with([(17, 2.6)])
    Peers.plan(:reply_lost)
    expect refresh(low(15)) == [moved(18, "later")]
    expect Peers.heights() == heights_from(15, [0.5, 1, 1.5, 2.6, 1.5, 1, 0.5])
  })
}

test "a read and a save that a busy site turns away are tried again" {
  with_site(() => {
    start_with([(17, 2.6)])
    Peers.refuse_next_read(503)
    Peers.plan(:refused(429))
    expect refresh(low(16)) == [moved(19, "later")] and live_height(19) == 2.6
  })
}

test "if every save gets a server error, the beach is not confirmed" {
  with_site(() => {
    start_with([(17, 2.6)])
    before = Peers.stored["bondi"]
    Peers.plan(:refused(500), times: 1000)
    write_swells(low(16))
    ran = run()
    expect ran.exit_code == 1 and ran.stdout.lines().size == 1
    expect ran.stdout.starts_with("bondi: NOT CONFIRMED, so run this again: ")
    expect Peers.stored["bondi"] == before
  })
}

test "a refused save is told apart from one that's in doubt" {
  with_site(() => {
    start_with([(17, 2.6)])
    write_swells(low(14))
    Peers.plan(:refused(403))
    expect run().stdout.starts_with("bondi: NOT SAVED: ")

    Peers.plan(:refused(500))
    Peers.plan(:refused(403), times: 2)
    ran = run()
    expect ran.exit_code == 1 and ran.stdout.starts_with("bondi: NOT CONFIRMED")
  })
}

test "a save that's in doubt isn't taken for a rival's with the same computed_at" {
  with_site(() => {
    rival = samples.calculation(low(15), computed_at: 12, start: 12, count: 14)
    Peers.plan(:lost_to(json.encode(refreshed(Page {}, rival, hour(12), :by_name))))
    write_swells(low(14), noon)
    ran = run()
    expect ran.exit_code == 1 and ran.stdout == rival_refused.stdout
    expect Peers.heights() == heights_from(15, [0.5, 1, 1.5, 2, 1.5, 1, 0.5])
  })
}

test "whatever fails, the report is true, and running again moves a correction once" {
  with_site(() => {
    start_with([(17, 2.6)])
    write_swells(low(15))
    first = simulate(() => run())
    scenarios.wait(1m)  // A save that's still on its way arrives.

    corrected: List<Height> = [0.5, 1, 1.5, 2.6, 1.5, 1, 0.5]
    if first.stdout.contains("NOT SAVED") { expect Peers.heights() == heights_from(14, corrected) }
    if first.exit_code == 0 { expect Peers.heights() == heights_from(15, corrected) }

    again = run()
    expect again.exit_code == 0 and again.stdout.lines()[1..] == [moved(18, "later")]
    expect Peers.heights() == heights_from(15, corrected)
  })
}

test "two runs and a forecaster can act at once on a flaky site" {
  with_site(() => {
    start_with([(17, 2.6)])
    write_swells(low(14, [0.5, 1, 1.5, 2.1, 1.5, 1, 0.5]), noon + 1m, file: "older")
    write_swells(low(14, [0.5, 1, 1.5, 2.2, 1.5, 1, 0.5]), noon + 2m, file: "newer")
    set_peer("site", :flaky(30))
    _ = simulate(only: [], () => tasks.map_index(3, actor => {
      if actor == 0 {
        _ = tasks.sleep(1ms * Sim.below(20))
        Peers.correct(18, 1.9)
      } else {
        _ = run(file: if actor == 1 { "older" } else { "newer" })
      }
    }))

    set_peer("site", :ok)
    expect run(file: "newer").exit_code == 0
    scenarios.wait(1m)  // A save that's still on its way arrives.
    expect Peers.heights() == heights_from(14, [0.5, 1, 1.5, 2.6, 1.9, 1, 0.5])
    expect Peers.page("bondi").last_upload?.computed_at == noon + 2m
    expect Peers.page("bondi").warnings?.text() == `["Strong rip at 18"]`
  })
}

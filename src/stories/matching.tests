// Runs with --match.
import sim
import tasks
import server/scenarios { Peers, set_peer }
import ../samples { southerly }
import ../swells { Swell, SwellHeight }
import ./fake_site { FakeSite }
import ./lines { changed, flagged, gone, kept, moved, outside, to_check, typed_since, up_to_date }
import ./steps {
  edit_file, expose, grown, heights_from, lines_under, low, noon, peaked, refresh, renamed, run,
  start_with, tomorrow, with_site, write_swells,
}

with scenarios
with Peers = FakeSite()

test "with --match, a correction follows a swell that has a new name each time, later or earlier" {
  with_site(() => {
    start_with([(17, 2.6)])
    expect refresh(renamed("a", 14), "--match") == [kept(17)]
    expect refresh(renamed("b", 17), "--match") == [moved(20, "later")]
    expect refresh(renamed("c", 13), "--match") == [moved(16, "earlier")]
    expect Peers.heights() == heights_from(13, [0.5, 1, 1.5, 2.6, 1.5, 1, 0.5])
    expect lines_under(up_to_date, each("", "--match")) == [moved(16, "earlier")]
    expect refresh(renamed("d", 14), "--match") == [kept(17)]
  })
}

test "with --match, a swell whose first hours are cut off doesn't look late" {
  with_site(() => {
    start_with([(18, 1.9)])
    (options, line) = each(("--match", kept(18, 1.9)), ("", flagged(18, changed, 1.9)))
    expect refresh(low(16, peaked[2..]), options, start: 16) == [line]
  })
}

test "with --match, two corrections move together with their swell's shape, or are outdated" {
  with_site(() => {
    start_with([(16, 1.9), (17, 2.6)])
    if each(true, false) {
      expect refresh(low(14, [0.3, 0.4] + peaked), "--match")
        == [moved(18, "later", 16, 1.9), moved(19, "later")]
    } else {
      expect refresh(low(14, grown), "--match") == [flagged(16, changed, 1.9), flagged(17, changed)]
    }
  })
}

fn steady_but_for(at: Int, bump: SwellHeight) -> List<(Str, Swell)> {
  low(12, List.filled_by(14, index => if 12 + index == at { bump } else { 2 }))
}

test "with --match, a shift has to fit better by over 0.01 m an hour" {
  with_site(() => {
    (bump, line) = each((SwellHeight(2.07), kept(15)), (SwellHeight(2.08), moved(16, "later", 15)))
    start_with([(15, 2.6)], steady_but_for(15, bump))
    expect refresh(steady_but_for(16, bump), "--match") == [line]
  })
}

test "with --match, the later of two swells that fit as well wins, whatever they're called" {
  with_site(() => {
    start_with([(17, 2.6)])
    (early, late) = each(("a", "b"), ("b", "a"))
    expect refresh(renamed(early, 10) + renamed(late, 18), "--match") == [moved(21, "later")]
  })
}

test "with --match, a correction whose swell has come before the forecast is flagged" {
  with_site(() => {
    start_with([(15, 1.4)])
    expect refresh(renamed("a", 10), "--match") == [flagged(15, outside, 1.4)]
  })
}

test "with --match, a swell that has turned by over 20° since the correction was made is gone" {
  with_site(() => {
    edit_file("beaches", `"s":`, `"sw":1,"s":`)  // So the turn doesn't change the computed height.
    start_with([(17, 2.6)])
    late = southerly(16, peaked)
    expect refresh([("low", Swell { ..late, direction: 200 })], "--match") == [moved(19, "later")]
    expect refresh([("low", Swell { ..late, direction: 201 })], "--match") == [flagged(19, gone)]
  })
}

test "with --match, a swell is looked for up to 24 hours from where its outline had it" {
  with_site(() => {
    start_with([(17, 2.6)], count: 48)
    expect refresh(low(tomorrow + 14), "--match", count: 48) == [moved(tomorrow + 17, "later")]
    expect refresh(low(tomorrow + 21), "--match", count: 48) == [flagged(tomorrow + 17, gone)]
  })
}

test "with --match, two runs and a forecaster can act at once on a flaky site" {
  with_site(() => {
    start_with([(17, 2.6)])
    for (file, arrives) in [("older", 16), ("newer", 13)] {
      write_swells(renamed(file, arrives), file: file)
    }

    set_peer("site", :flaky(30))
    _ = simulate(only: [], () => tasks.map_index(3, actor => {
      if actor == 0 {
        _ = tasks.sleep(1ms * Sim.below(20))
        Peers.correct_onset(0.7)
      } else {
        _ = run("--match", if actor == 1 { "older" } else { "newer" })
      }
    }))

    set_peer("site", :ok)
    expect run("--match", "newer").exit_code == 0
    scenarios.wait(1m)  // A save that's still on its way arrives.
    expect Peers.heights() == heights_from(13, [0.7, 1, 1.5, 2.6, 1.5, 1, 0.5])
    expect Peers.page("bondi").outdated.is_empty()
  })
}

// ## Mixing runs with and without it

// This was saved before there were outlines. `low` is two hours late, and has moved 17:00 to 19:00.
const page_without_outlines: Str = embed "../golden/page-without-outlines.json"

test "runs with and without --match can be mixed, on a page that was saved before it" {
  with_site(() => {
    Peers.store("bondi", page_without_outlines)
    expect refresh(renamed("a", 17), "--match") == [moved(20, "later")]
    expect refresh(renamed("b", 13), "--match") == [moved(16, "earlier")]
    expect refresh(low(15)) == [moved(18, "later")]

    expose(1.6)
    expect refresh(renamed("c", 13), "--match") == [to_check(16, was: 2, now: 3.2)]
  })
}

test "--match alone is no reason to save a beach" {
  with_site(() => {
    start_with([(17, 2.6)])
    before = Peers.stored["bondi"]
    expect lines_under(up_to_date, "--match") == [typed_since(17)]
    expect Peers.stored["bondi"] == before
  })
}

test "filling in an hour moves no matched correction again, but judges by name without --match" {
  with_site(() => {
    start_with([(17, 2.6)])
    expect refresh(renamed("a", 13), "--match") == [moved(16, "earlier")]
    Peers.delete_hour(22)
    expect lines_under("saved", "--match") == [moved(16, "earlier")]
    Peers.delete_hour(22)
    expect lines_under("saved") == [flagged(16, gone)]
  })
}

// Its top is so flat that a save by name keeps a correction to it when it's an hour early.
const rounded: List<SwellHeight> = [1, 1.5, 1.8, 2, 1.8, 1.5, 1]

test "with --match, a shift counts from the correction's own place in a swell that was early" {
  with_site(() => {
    start_with([(17, 2.6)], low(14, rounded))
    expect refresh(low(13, rounded)) == [kept(17)]
    (arrives, line) = each((14, kept(17)), (13, moved(16, "earlier")), (16, moved(19, "later")))
    expect refresh(low(arrives, rounded), "--match") == [line]
  })
}

test "a mend that puts an early swell back on time keeps its correction" {
  with_site(() => {
    start_with([(17, 2.6)], low(14, rounded))
    expect refresh(low(13, rounded), computed_at: noon + 1m) == [kept(17)]
    expect refresh(low(14, rounded), "--force --match", noon + 1m) == [kept(17)]
  })
}

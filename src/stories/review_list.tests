// What the list says of a correction over its life, and for how long.
import sim
import tasks
import server/scenarios { Peers, set_peer }
import ../samples { hour, moment }
import ../surf { Share }
import ./fake_site { FakeSite }
import ./lines {
  changed, ended, ended_earlier, flagged, kept, left_alone, moved, passed, to_check, typed_since,
  up_to_date, withdrawn,
}
import ./steps {
  expose, grown, lines_under, live_height, low, noon, refresh, run, start_with, tomorrow,
  wait_until, with_site, write_swells,
}

with scenarios
with Peers = FakeSite()

test "the review list follows a correction as it's kept, moved and outdated" {
  with_site(() => {
    start_with([(17, 2.6)])
    expect refresh(low(14)) == [kept(17)]
    expect refresh(low(15)) == [moved(18, "later")]

    expect refresh(low(15, grown)) == [flagged(18, changed)]
    expect lines_under(up_to_date) == [flagged(18, changed)]
    expect refresh(low(15, grown)) == [flagged(18, changed)]

    wait_until(19)
    expect refresh(low(14)) == [ended(18, passed)]
    expect refresh(low(14)) == [ended_earlier(18, passed)]

    wait_until(tomorrow + 20)
    expect refresh(low(14), start: tomorrow + 20).is_empty()
  })
}

test "every correction is listed, whether the page is saved, up to date or newer" {
  with_site(() => {
    start_with([], low(12, [1, 1, 1, 1, 1, 1]))
    for at in 12..18 { Peers.correct(at, 2.6) }

    // Two hours have passed, two are much the same, and two have really changed.
    wait_until(14)
    listed = [
      ended(12, passed),
      ended(13, passed),
      kept(14),
      kept(15),
      flagged(16, changed),
      flagged(17, changed),
    ]
    expect refresh(low(12, [1, 1, 1, 1, 2, 2]), start: 14) == listed
    expect lines_under(up_to_date) == listed
    write_swells(low(12, [1, 1, 1, 1, 1, 1]), noon)
    expect lines_under(left_alone) == listed
  })
}

test "a page that needs no save is listed as it stands, with the edits since its last upload" {
  with_site(() => {
    start_with([(17, 2.6)])
    _ = refresh(low(14), computed_at: noon + 1m)
    Peers.correct(17, 3)
    Peers.correct(18, 1.9)

    (computed_at, heading) = each((noon + 1m, up_to_date), (noon, left_alone))
    write_swells(low(14), computed_at)
    expect lines_under(heading) == [typed_since(17, 3), ended(17, withdrawn), typed_since(18, 1.9)]
  })
}

test "a flagged correction that's typed again has two lines until its flag is deleted" {
  with_site(() => {
    start_with([(17, 2.6)])
    expect refresh(low(14, grown)) == [flagged(17, changed)]
    Peers.correct(17, 2.6)
    expect refresh(low(14, grown)) == [flagged(17, changed), kept(17)] and live_height(17) == 2.6
    Peers.delete_flags()
    expect refresh(low(14, grown)) == [kept(17)]
  })
}

// ## Corrections that end
// These calculations are old, so that the clock can't be what their 24 hours go by.

const days_ago = moment(-72)

// Has a save keep the correction at 17:00, and then a forecaster withdraw it.
fn keep_and_withdraw() {
  expect refresh(low(14), computed_at: days_ago - 1h) == [kept(17)]
  Peers.correct(17, 2)
}

test "an ended line is listed until a calculation that's over 24 hours newer is saved" {
  with_site(() => {
    start_with([(17, 2.6)], computed_at: days_ago - 2h)
    keep_and_withdraw()
    expect refresh(low(14), computed_at: days_ago) == [ended(17, withdrawn)]
    expect lines_under(up_to_date) == [ended(17, withdrawn)]
    expect refresh(low(14), computed_at: days_ago + 6h) == [ended_earlier(17, withdrawn)]
    expect refresh(low(14), computed_at: days_ago + 24h) == [ended_earlier(17, withdrawn)]
    expect refresh(low(14), computed_at: days_ago + 24h + 1s).is_empty()
  })
}

test "both runs list an ending, when a newer one overtakes the save that's in doubt" {
  with_site(() => {
    start_with([(17, 2.6)], computed_at: days_ago - 2h)
    keep_and_withdraw()
    Peers.plan(:stored_then_failed(after: 5s))
    lists = tasks.map_index(2, index => {
      _ = tasks.sleep(1s * index)
      write_swells(low(14), days_ago + 1m * index, file: "swells-{index}")
      lines_under(if index == 0 { left_alone } else { "saved" }, file: "swells-{index}")
    })

    for listed in lists { expect listed == [ended_earlier(17, withdrawn)] }
  })
}

test "whatever fails, two runs at once and the next each list an ending once" {
  with_site(() => {
    start_with([(17, 2.6)], computed_at: days_ago - 2h)
    keep_and_withdraw()
    for index in 0..2 {
      write_swells(low(14), days_ago + 1m * index, file: "swells-{index}")
    }

    set_peer("site", :flaky(30))
    runs = simulate(only: [], () => tasks.map_index(2, index => run(file: "swells-{index}")))
    for ran in runs.filter(each => each.exit_code == 0) {
      listed = ran.stdout.lines()
      expect listed.size == 2 and listed[1].starts_with(ended(17, withdrawn))
    }

    set_peer("site", :ok)
    scenarios.wait(1m)  // A save that's still on its way arrives.
    was_ended = Peers.page("bondi").last_upload?.computed_at != days_ago - 1h
    expect refresh(low(14), computed_at: days_ago + 1h)
      == [if was_ended { ended_earlier(17, withdrawn) } else { ended(17, withdrawn) }]
  })
}

// This was saved before an ending had a date, or a flag said where its correction belonged.
const undated_page: Str = embed "../golden/page-with-undated-notices.json"

test "a saved page's ended line counts as its calculation's, and its flag goes by the hour named" {
  with_site(() => {
    // It was computed two months before its forecast, which is no longer accepted.
    Peers.store(
      "bondi",
      undated_page.replace(`"computed_at":"2027-01-01`, `"computed_at":"2027-02-26`),
    )
    saved_at = Peers.page("bondi").last_upload?.computed_at else panic("it has an upload")
    same = low(12, [3; 7])
    write_swells(same, saved_at)
    expect lines_under(up_to_date) == [flagged(9, changed), ended(19, withdrawn, 0.5)]
    expect refresh(same, computed_at: saved_at + 6h)
      == [ended(9, passed), ended_earlier(19, withdrawn, 0.5)]
    expect refresh(same, computed_at: saved_at + 24h + 1s) == [ended_earlier(9, passed)]
  })
}

// ## Flags whose swell is still to come
// A correction at 09:00 is flagged, since its swell has grown. That's six hours late too, so the
// correction belongs at 15:00.

test "a flag stays until the hour where it belonged is over, even if its swell then shifts" {
  with_site(() => {
    start_with([(9, 2.6)], low(6), moment(6), start: 6)
    expect refresh(low(12, grown)) == [flagged(9, changed)]

    shifted = low(each(12, 14, 10), grown)
    for (at, past) in [(12, 40m), (15, 59m)] {
      wait_until(at, past)
      expect refresh(shifted) == [flagged(9, changed)]
      expect Peers.page("bondi").outdated.map(flag => flag.at) == [hour(9)]
    }

    wait_until(16)
    expect refresh(shifted) == [ended(9, passed)]
    expect Peers.page("bondi").outdated.is_empty()
  })
}

test "a flag that a forecaster deletes gets no more lines" {
  with_site(() => {
    start_with([(9, 2.6)], low(6), moment(6), start: 6)
    expect refresh(low(12, grown)) == [flagged(9, changed)]
    wait_until(12, 40m)
    expect refresh(low(14, grown)) == [flagged(9, changed)]

    wait_until(13)
    Peers.delete_flags()
    for at in [14, 16] {
      wait_until(at)
      expect refresh(low(14, grown)).is_empty()
    }
  })
}

// ## Corrections that the computed height has left behind

test "a correction that's left behind stays live, moves, and is listed as CHECK while that's so" {
  with_site(() => {
    expose(0.1)
    start_with([(17, 0.3)])
    expose(1.5)
    behind = to_check(17, was: 0.2, now: 3, height: 0.3)
    expect refresh(low(14)) == [behind]
    expect Peers.heights()[2..7] == [0.8, 1.5, 2.3, 0.3, 2.3]
    expect lines_under(up_to_date) == [behind]

    expose(0.1)
    write_swells(low(14), noon)
    expect lines_under(left_alone) == [behind]

    expose(1.5)
    expect refresh(low(16)) == [to_check(19, was: 0.2, now: 3, height: 0.3)]
    expose(0.1)
    expect refresh(low(16)) == [moved(19, "later", 17, 0.3)]
  })
}

test "a correction is kept while the computed height is near it, or near the one that it corrected" {
  with_site(() => {
    start_with([(17, 2.6)])
    mends: List<(Share, Text)> = [
      (1.3, kept(17)),
      (1.55, kept(17)),
      (1.6, to_check(17, was: 2, now: 3.2)),
      (0.8, kept(17)),
      (0.75, to_check(17, was: 2, now: 1.5)),
    ]
    for (share, line) in mends {
      expose(share)
      expect refresh(low(14)) == [line] and live_height(17) == 2.6
    }
  })
}

test "a height that's typed over one to check is new, and then goes by today's computed height" {
  with_site(() => {
    expose(0.1)
    start_with([(17, 0.3)])
    expose(1.5)
    _ = refresh(low(14))
    Peers.correct(17, 0.4)
    expect lines_under(up_to_date)[0] == typed_since(17, 0.4)
    expect refresh(low(14))[0] == kept(17, 0.4)
  })
}

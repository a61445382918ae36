// When a page is saved, and how one that's damaged, odd or missing is read.
import server/scenarios { CommandResult, Peers, set_peer }
import ../samples { hour }
import ./fake_site { FakeSite }
import ./lines {
  ended, flagged, kept, left_alone, moved, rival_refused, typed_since, unreadable, up_to_date,
  withdrawn,
}
import ./steps {
  grown, heights_from, lines_under, live_height, low, noon, refresh, run, start_with, with_site,
  write_beaches, write_swells,
}

with scenarios
with Peers = FakeSite()

// ## When a page is saved

test "a new beach gets a page" {
  with_site(() => {
    write_swells(low(14))
    expect run() == CommandResult { stdout: "bondi: saved\n" }
    expect Peers.heights() == [0, 0, 0.5, 1, 1.5, 2, 1.5, 1, 0.5, 0, 0, 0, 0, 0]
  })
}

test "a correction and a warning outlast a refresh" {
  with_site(() => {
    start_with([(17, 2.6)])
    _ = refresh(low(15))
    expect Peers.heights() == heights_from(15, [0.5, 1, 1.5, 2.6, 1.5, 1, 0.5])
    expect Peers.page("bondi").warnings?.text() == `["Strong rip at 17"]`
  })
}

test "only a newer calculation is saved" {
  with_site(() => {
    start_with([])
    expect run() == CommandResult { stdout: "bondi: {up_to_date}\n" }
    write_swells(low(14, grown), noon - 1h)
    expect run() == CommandResult { stdout: "bondi: {left_alone}\n" }
    write_swells(low(14, grown), noon)
    expect run() == rival_refused
    expect Peers.heights() == heights_from(14, [0.5, 1, 1.5, 2, 1.5, 1, 0.5])
  })
}

test "a deleted hour is filled in by the same calculation" {
  with_site(() => {
    start_with([(17, 2.6)])
    Peers.delete_hour(18)
    expect lines_under("saved") == [kept(17)]
    expect Peers.heights() == heights_from(14, [0.5, 1, 1.5, 2.6, 1.5, 1, 0.5])
    expect lines_under(up_to_date) == [kept(17)]
  })
}

test "filling in an hour moves no correction again, and loses no line of the list" {
  with_site(() => {
    start_with([(17, 2.6), (18, 1.9)])
    _ = refresh(low(15))
    for deleted in [19, 12] {
      Peers.delete_hour(deleted)
      expect lines_under("saved") == [moved(18, "later"), ended(19, withdrawn, 1.9)]
      expect Peers.heights() == heights_from(15, [0.5, 1, 1.5, 2.6, 1.5, 1, 0.5])
    }
  })
}

test "a deleted hour doesn't let an older or a rival calculation in" {
  with_site(() => {
    start_with([])
    Peers.delete_hour(18)
    write_swells(low(14, grown), noon - 1h)
    expect lines_under(left_alone).is_empty()
    write_swells(low(14, grown), noon)
    expect run() == rival_refused
    expect Peers.heights() == [0, 0, 0.5, 1, 1.5, 2, 1, 0.5, 0, 0, 0, 0, 0]
  })
}

// ## Pages that can't be read or saved

test "a beach with no swell data or a damaged page doesn't stop the others" {
  with_site(() => {
    write_beaches([("bells", "otway", 0), ("manly", "sydney", 0), ("bondi", "sydney", 1)])
    write_swells(low(14))
    Peers.store("manly", `{"heights": {"2027-03-01T12:00:00Z": "big"}}`)

    ran = run()
    expect ran.exit_code == 1
    listed = ran.stdout.lines()
    expect listed[0] == `bells: NOT SAVED: the swell data has no region "otway"`
    expect listed[1].starts_with("manly: NOT SAVED: ") and listed[1].contains("{hour(12)}")
    expect listed[2] == "bondi: saved"
    expect Peers.stored.get("manly")?.version == 1
  })
}

test "a page with any part that can't be read is left as it is" {
  with_site(() => {
    start_with([(17, 2.6)])
    (good, bad) = each(
      ("2.60", "-2.60"),
      ("2.60", "-2.605"),
      (`"height":2.00`, `"height":2.005`),
      (`"outdated":[]`, `"outdated":[{"at":"noon"}]`),
      (`"computed_at"`, `"computed"`),
      (`"warnings"`, `"warnings":["Shark"],"warnings"`),
    )
    damaged = Peers.stored["bondi"].body.replace(good, bad)
    Peers.store("bondi", damaged)

    write_swells(low(14))
    ran = run()
    expect ran.exit_code == 1 and ran.stdout.starts_with("bondi: {unreadable}")
    expect Peers.stored["bondi"].body == damaged
  })
}

test "a page without a strong ETag isn't saved" {
  with_site(() => {
    start_with([(17, 2.6)])
    (name, value) = each(("etag", `W/"1"`), ("etag", "*"), ("x-version", "1"))
    Peers.substitute_etag(name, value)
    write_swells(low(14))
    expect run() == CommandResult {
      exit_code: 1,
      stdout: "bondi: NOT SAVED: the site sent no strong ETag, so the page can't be saved safely\n",
    }
  })
}

test "a site that fails isn't taken for one with no page" {
  with_site(() => {
    start_with([(17, 2.6)])
    set_peer("site", each(:status(401), :status(500), :down, :stall))
    write_swells(low(14))
    ran = run()
    expect ran.exit_code == 1 and ran.stdout.starts_with("bondi: NOT SAVED: ")
  })
}

test "a beach that the site says is gone isn't put back" {
  with_site(() => {
    Peers.answer_missing_with(410)
    write_swells(low(14))
    ran = run()
    expect ran.exit_code == 1 and ran.stdout.starts_with("bondi: NOT SAVED: ")
    expect Peers.stored.is_empty()
  })
}

// ## Pages that the site has lost

test "a page that the site has lost is made again, with no lines" {
  with_site(() => {
    start_with([(17, 2.6)])
    Peers.remove_page("bondi")
    expect refresh(low(14)).is_empty() and live_height(17) == 2
  })
}

test "a page that has lost its last upload takes an older calculation, and every height is flagged" {
  with_site(() => {
    start_with([(17, 2.6)])
    Peers.lose_last_upload()
    had = heights_from(14, [0.5, 1, 1.5, 2.6, 1.5, 1, 0.5])
    why = "there's no record of the swell that it was made for"
    expect refresh(low(14), computed_at: noon - 1h)
      == List.filled_by(14, index => flagged(12 + index, why, had[index]))
    expect live_height(17) == 2
  })
}

// ## Odd heights on a page

test "a live height is read to the nearest 0.01 m, which is no reason to save" {
  with_site(() => {
    start_with([])
    Peers.write_height(15, "1.0000000000000002")
    Peers.write_height(16, "1.555")
    Peers.write_height(17, "2.4000000000000004")
    expect lines_under(up_to_date) == [typed_since(16, 1.56), typed_since(17, 2.4)]
    expect Peers.saves_sent == 1

    expect refresh(low(14)) == [kept(16, 1.56), kept(17, 2.4)]
    expect Peers.stored["bondi"].body.contains(
      "\"{hour(15)}\":1.00,\"{hour(16)}\":1.56,\"{hour(17)}\":2.40,"
    )
  })
}

test "a negative height makes a page unreadable, however small it is" {
  with_site(() => {
    start_with([])
    Peers.write_height(15, each("-1", "-0.001", "-2e-16"))
    ran = run()
    expect ran.exit_code == 1 and ran.stdout.starts_with("bondi: {unreadable}")
    expect ran.stdout.contains("{hour(15)}") and Peers.saves_sent == 1
  })
}

test "an hour that's null is a deleted one" {
  with_site(() => {
    start_with([(17, 2.6)])
    expect refresh(low(14)) == [kept(17)]
    Peers.write_height(17, "null")
    expect lines_under("saved") == [ended(17, withdrawn)]
    expect live_height(17) == 2
  })
}

test "an older calculation lists a correction that's been set to null as ended, and saves nothing" {
  with_site(() => {
    start_with([(17, 2.6)])
    expect refresh(low(14)) == [kept(17)]
    Peers.write_height(17, "null")
    write_swells(low(14), noon)
    expect lines_under(left_alone) == [ended(17, withdrawn)]
    expect Peers.saves_sent == 2
  })
}

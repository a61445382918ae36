// Swells that come late, and delays that a forecaster has already typed in.
import server/scenarios { Peers }
import ../edits { live_corrections }
import ../samples { hour, southerly }
import ../surf { Height }
import ../swells { Swell }
import ./fake_site { FakeSite }
import ./lines { caught_up, changed, flagged, gone, kept, moved, outside }
import ./steps {
  heights_from, live_height, low, peaked, refresh, renamed, start_with, steady, tomorrow,
  wait_until, with_site,
}

with scenarios
with Peers = FakeSite()

// ## A delay that shrinks

test "a correction comes back when its swell is back on time" {
  with_site(() => {
    start_with([(17, 2.6)])
    _ = refresh(low(17))
    expect refresh(low(14)) == [kept(17)]
    expect live_height(17) == 2.6 and live_height(20) == 0.5
    expect Peers.page("bondi").outdated.is_empty()
  })
}

test "a correction comes back with a steady swell too" {
  with_site(() => {
    start_with([(17, 2.6)], low(14, steady))
    _ = refresh(low(15, steady))
    expect refresh(low(14, steady)) == [kept(17)]
    expect live_height(17) == 2.6 and live_height(18) == 2
  })
}

test "a correction comes back part of the way, and only once" {
  with_site(() => {
    start_with([(17, 2.6)])
    _ = refresh(low(17))
    for _ in 0..2 {
      expect refresh(low(15)) == [moved(18, "later")]
      expect live_height(18) == 2.6 and live_height(20) == 1
    }
  })
}

test "a correction whose swell is now early is judged at the hour that it was made for" {
  with_site(() => {
    start_with([(17, 2.6)])
    _ = refresh(low(17))
    expect refresh(low(12)) == [flagged(20, changed)]
    expect live_height(17) == 1
  })
}

test "a correction comes back no further than the hour that it was made for" {
  with_site(() => {
    start_with([(17, 2.6)], low(14, steady))
    _ = refresh(low(17, steady))
    expect refresh(low(12, steady)) == [kept(17)]
    expect live_height(17) == 2.6
  })
}

test "a correction that would come back to before the forecast is flagged where it stood" {
  with_site(() => {
    start_with([(17, 2.6)])
    _ = refresh(low(17))
    wait_until(18, 10m)
    expect refresh(low(14), start: 18) == [flagged(20, outside)]
    expect live_height(20) == 0.5
  })
}

// ## A name that's used again

test "a correction follows its swell for 48 hours, and no further" {
  with_site(() => {
    start_with([(17, 0.8)], count: 168)
    late_by = each(48, 49, 120)
    listed = refresh(low(14 + late_by), count: 168)
    peak = live_height(17 + late_by)
    if late_by == 48 {
      expect listed == [moved(17 + 48, "later", 17, 0.8)] and peak == 0.8
    } else {
      expect listed == [flagged(17, gone, 0.8)] and peak == 2
    }
  })
}

// ## A delay that a forecaster has typed in

fn typed_from(first: Int, heights: [Height]) -> List<(Int, Height)> {
  List.filled_by(heights.size, index => (first + index, heights[index]))
}

// The swell that arrives at 14:00 is typed two hours later. That leaves 18:00 as it was.
const typed_delay: List<Height> = [0, 0, 0.5, 1, 1.5, 2, 1.5, 1, 0.5]

fn typed_delay_flags() -> List<Text> {
  typed_from(14, typed_delay).filter(((at, _)) => at != 18).map(((at, height)) => {
    why: Str = if at <= 20 { caught_up } else { "the swells now add up to a different height" }
    flagged(at, why, height)
  })
}

test "a delay that's typed in isn't counted again when the forecast agrees" {
  with_site(() => {
    start_with(typed_from(14, typed_delay))
    start = each(12, 16)
    (name, options) = each(("a", "--match"), ("low", ""))
    expect refresh(renamed(name, 16), options, start: start) == typed_delay_flags()
    expect Peers.heights()
      == List.filled(16 - start, Height(0)) + typed_delay[2..] + List.filled(start - 9, Height(0))
    expect live_corrections(Peers.page("bondi")).is_empty()
  })
}

test "three corrections are caught up with at a third of their distance, and no further" {
  with_site(() => {
    last = each(Height(1.25), 1.26)
    typed = typed_from(15, [0.25, 0.75, last])
    start_with(typed)
    expect refresh(low(16)) == typed.map(((at, height)) => {
      if last == 1.25 { flagged(at, caught_up, height) } else { moved(at + 2, "later", at, height) }
    })
  })
}

test "two corrections are too few to be caught up with" {
  with_site(() => {
    start_with(typed_from(16, [0.5, 1]))
    expect refresh(low(16)) == [moved(18, "later", 16, 0.5), moved(19, "later", 17, 1)]
  })
}

test "corrections that a save has moved are flagged once the forecast catches up" {
  with_site(() => {
    typed = typed_from(15, [0, 0.5, 1])
    start_with(typed)
    expect refresh(low(15)) == typed.map(((at, height)) => moved(at + 1, "later", at, height))
    expect refresh(low(16)) == typed.map(((at, height)) => flagged(at + 1, caught_up, height))
    expect Peers.page("bondi").outdated.map(flag => flag.belonged_at else hour(0))
      == [hour(17), hour(18), hour(19)]
    expect Peers.heights() == heights_from(16, [0.5, 1, 1.5, 2, 1.5, 1, 0.5])
  })
}

test "a swell that's typed earlier is caught up with only by --match, but is flagged either way" {
  with_site(() => {
    typed = typed_from(14, [1, 1.5, 2])
    start_with(typed)
    (options, why) = each(("--match", caught_up), ("", changed))
    expect refresh(low(13), options) == typed.map(((at, height)) => flagged(at, why, height))
    expect Peers.heights() == heights_from(13, [0.5, 1, 1.5, 2, 1.5, 1, 0.5])
  })
}

fn two_swells(late_by: Int) -> List<(Str, Swell)> {
  low(14 + late_by) + [("long", Swell { ..southerly(tomorrow + 6 + late_by, peaked), period: 14 })]
}

test "a correction to another swell still moves, beside those that are caught up with" {
  with_site(() => {
    start_with(
      typed_from(14, typed_delay) + [(tomorrow + 9, Height(2.6))],
      two_swells(0),
      count: 48,
    )
    expect refresh(two_swells(2), each("", "--match"), count: 48)
      == typed_delay_flags() + [moved(tomorrow + 11, "later", tomorrow + 9)]
  })
}

import ./samples { calculation, hour, southerly }
import ./surf { Exposure }
import ./swells { Swell }

const swell = southerly(11, [1, 2, 1])

// A forecaster has raised the swell's peak, at hour 12, from 2 m to 2.5 m.
fn raised_peak() -> Correction {
  Correction { at: hour(12), height: 2.5, made_for: calculation([("a", swell)]).hours[2] }
}

fn Correction.fate_by_name(self, next: Calculation, now: Int = 0) -> Fate {
  @fate(next, hour(now), :by_name)
}

fn fate_with(named: [(Str, Swell)]) -> Fate { raised_peak().fate_by_name(calculation(named)) }

test "a correction is kept up to each limit, and outdated past it" {
  expect fate_with([("a", southerly(11, [1, each(1.6, 2, 2.4), 1]))]) == :live(hour(12))
  expect fate_with([("a", Swell { ..swell, period: each(8, 12) })]) == :live(hour(12))
  expect fate_with([("a", Swell { ..swell, direction: each(160, 200) })]) == :live(hour(12))

  expect fate_with([("a", southerly(11, [1, each(1.59, 2.41), 1]))]) == :outdated(:height_changed)
  expect fate_with([("a", Swell { ..swell, period: each(7.9, 12.1) })])
    == :outdated(:period_changed)
  expect fate_with([("a", Swell { ..swell, direction: each(159, 201) })])
    == :outdated(:direction_changed)
}

test "it's outdated when its swell goes, or a large one joins it" {
  expect fate_with([]) == :outdated(:swell_gone)
  expect fate_with([("b", swell)]) == :outdated(:swell_gone)
  expect fate_with([("a", swell), ("b", southerly(12, [2]))]) == :outdated(:surf_changed)
  expect fate_with([("a", swell), ("b", southerly(12, [0.5]))]) == :live(hour(12))
}

test "it moves with a later swell, unless that has changed too or leaves the forecast" {
  expect fate_with([("a", southerly(14, [1, 2, 1]))]) == :live(hour(15))
  expect fate_with([("a", southerly(14, [1, 3, 1]))]) == :outdated(:height_changed)
  expect fate_with([("a", southerly(15, [1, 2, 1]))]) == :outdated(:outside_forecast)
}

test "it doesn't follow a swell to before the hour that it was made for" {
  expect fate_with([("a", southerly(10, [1, 2, 1]))]) == :outdated(:height_changed)
  expect fate_with([("a", southerly(10, [1, 2, 2]))]) == :live(hour(12))
}

test "one delay moves it once" {
  moved = Correction { ..raised_peak(), at: hour(13) }
  expect moved.fate_by_name(calculation([("a", southerly(12, [2, 2, 2]))])) == :live(hour(13))
}

test "it expires only when it's off the forecast and its hour is over" {
  later = calculation([("a", swell)], start: 13)
  expect raised_peak().fate_by_name(later, now: 13) == :expired
  expect raised_peak().fate_by_name(later, now: 12) == :outdated(:outside_forecast)
  expect raised_peak().fate_by_name(calculation([("a", swell)]), now: 13) == :live(hour(12))
}

test "one that would come back to before the forecast expires once both hours are over" {
  moved = Correction { ..raised_peak(), at: hour(14) }
  later = calculation([("a", swell)], start: 13)
  expect moved.fate_by_name(later, now: each(12, 13, 14)) == :outdated(:outside_forecast)
  expect moved.fate_by_name(later, now: 15) == :expired
}

test "it follows a late swell out of an hour that has passed" {
  later = calculation([("a", southerly(14, [1, 2, 1]))], start: 13)
  expect raised_peak().fate_by_name(later, now: 13) == :live(hour(15))
}

test "a correction to a flat hour lasts until a swell comes" {
  flat = Correction { at: hour(12), height: 0.5, made_for: calculation([]).hours[2] }
  expect flat.fate_by_name(calculation([])) == :live(hour(12))
  expect flat.fate_by_name(calculation([("a", swell)])) == :outdated(:surf_changed)
}

test "tuning the beach's exposure doesn't outdate it" {
  tuned = calculation([("a", swell)], exposure: Exposure { s: 0.5 })
  expect raised_peak().fate_by_name(tuned) == :live(hour(12))
}

test "a correction to a sheltered hour outlasts an exposure that lets its swell in" {
  made_for = calculation([("a", swell)], exposure: Exposure {}).hours[2]
  flat = Correction { at: hour(12), height: 0.3, made_for }
  expect flat.fate_by_name(calculation([("a", swell)])) == :live(hour(12))
}

test "it's left behind by a height that's past both limits of both of its own" {
  expect not raised_peak().is_left_behind(each(1.6, 3))
  expect raised_peak().is_left_behind(each(1.59, 3.01))

  made_for = calculation([("a", swell)], exposure: Exposure { s: 0.25 }).hours[2]
  small = Correction { at: hour(12), height: 0.7, made_for }
  expect not small.is_left_behind(each(0.3, 0.9))
  expect small.is_left_behind(each(0.29, 0.91))
}

test "a new exposure outdates it by letting in a swell that came since" {
  named = [("a", swell), ("b", Swell { ..swell, direction: 0 })]
  expect raised_peak().fate_by_name(calculation(named)) == :live(hour(12))
  opened = calculation(named, exposure: Exposure { n: 1, s: 1 })
  expect raised_peak().fate_by_name(opened) == :outdated(:surf_changed)
}

test "a lower exposure may outdate it, if its swell has changed within the limits" {
  named = [("a", southerly(11, [1, 2.4, 1]))]
  expect raised_peak().fate_by_name(calculation(named)) == :live(hour(12))
  lowered = calculation(named, exposure: Exposure { s: 0.62 })
  expect raised_peak().fate_by_name(lowered) == :outdated(:surf_changed)
}

test "the heights at the beach are compared as they're published, after rounding" {
  made_for = calculation([("a", southerly(12, [1.24]))]).hours[2]
  grown = calculation([("a", southerly(12, [1.45]))])
  expect Correction { ..raised_peak(), made_for }.fate_by_name(grown) == :outdated(:surf_changed)
}

// Some claims assume that `fate` returns, and a page can hold any record at all.
test "it's judged without a panic, whatever its record says" (
  height: Height,
  swells: List<Reading>,
  exposure: Exposure,
) {
  recorded = calculation([("a", swell)]).hours[2]
  made_for = Surf { at: recorded.at, height, swells: recorded.swells + swells }
  fate = Correction { ..raised_peak(), made_for }.fate_by_name(
    calculation([("a", swell)], exposure: exposure)
  )
  expect fate == :live(hour(12)) or (fate == :outdated(:surf_changed) and not swells.is_empty())
}

test "one that would move past the year 9999 is outside the forecast, unless its swell counts as gone" {
  last = Hour.read("9999-12-31T23:00:00Z") else panic("that's an hour")
  expect fate_with([("a", Swell { ..swell, arrives: last })]) == :outdated(:swell_gone)

  start = last.number - hour(0).number - 5
  made_for = calculation([("a", southerly(start, [1, 2, 1]))], start: start).hours[1]
  late = calculation([("a", Swell { ..swell, arrives: last })], start: start)
  expect Correction { at: made_for.at, height: 2.5, made_for }.fate_by_name(late)
    == :outdated(:outside_forecast)
}

test "it's outdated if nothing says what it was made for" {
  unknown = Correction { at: hour(12), height: 2.5, made_for: none }
  expect unknown.fate_by_name(calculation([("a", swell)])) == :outdated(:swell_unknown)
}

import ./corrections { Fate }
import ./samples { calculation, hour, moment, southerly }
import ./swells { Swell }

const swell = southerly(11, [1, 2, 1])

// Judges a correction to this hour of `swell`, whose outline is from the calculation that it's for.
fn fate_by_shape(named: [(Str, Swell)], at: Int = 12, start: Int = 10) -> Fate {
  forecast = calculation([("a", swell)]).hours
  anchor = Anchor { upload: UploadId { computed_at: moment(0), revision: 0 }, at: hour(at) }
  correction = Correction { at: hour(at), height: 2.5, made_for: forecast[at - 10], anchor }

  var saved = Map<OutlineId, Outline>()
  if outline_id(correction) is some(id) {
    saved[id] = outlines.trace_swell("a", 180, 10, forecast) else panic("it runs")
  }

  next = calculation(named, start: start)
  correction.fate(next, hour(0), :by_shape(find_matches(saved, next)))
}

test "by shape, it follows its swell either way, whatever that's called" {
  shift = each(-2..=3)
  expect fate_by_shape([("b", southerly(11 + shift, [1, 2, 1]))]) == :live(hour(12 + shift))
  expect fate_by_shape([("a", southerly(11, [0.1])), ("b", southerly(13, [1, 2, 1]))])
    == :live(hour(14))
}

test "by shape, only a swell that's within the limits of direction and period is tried" {
  late = southerly(12, [1, 2, 1])
  expect fate_by_shape([("a", Swell { ..late, period: each(8, 12) })]) == :live(hour(13))
  expect fate_by_shape([("a", Swell { ..late, direction: each(160, 200) })]) == :live(hour(13))
  expect fate_by_shape([("a", Swell { ..swell, period: each(7.99, 12.01) })])
    == :outdated(:swell_gone)
  expect fate_by_shape([("a", Swell { ..swell, direction: each(159, 201) })])
    == :outdated(:swell_gone)
}

test "by shape, it's judged by the same limits at the shift that wins" {
  expect fate_by_shape([("b", southerly(12, [1, each(1.6, 2.4), 1]))]) == :live(hour(13))
  expect fate_by_shape([("b", southerly(12, [1, each(1.59, 2.41), 1]))])
    == :outdated(:height_changed)
  expect fate_by_shape([("b", swell), ("c", southerly(12, [2]))]) == :outdated(:surf_changed)
  expect fate_by_shape([("b", southerly(11, [1, 2]))], at: 13) == :outdated(:swell_gone)
  expect fate_by_shape([("b", southerly(13, [2, 1]))], at: 11, start: 13)
    == :outdated(:outside_forecast)
}

test "of swells that tie, one that keeps it live wins, and else one that runs at its hour" {
  (first, second) = each(("b", "c"), ("c", "b"))
  short = southerly(11, [1, 2])
  expect fate_by_shape([(first, short), (second, southerly(11, [0, 2, 1]))], at: 13)
    == :live(hour(13))
  expect fate_by_shape([(first, short), (second, southerly(11, [1, 2, 2]))], at: 13)
    == :outdated(:height_changed)
}

test "of swells that tie, one whose height is within the limits gives the reason" {
  (first, second) = each(("b", "c"), ("c", "b"))
  tied = [(first, southerly(11, [1, 2, 2])), (second, southerly(11, [0, 2, 1]))]
  expect fate_by_shape(tied, at: 13) == :outdated(:surf_changed)
}

test "by shape, a correction to a flat hour stays where it is" {
  expect fate_by_shape([("b", southerly(12, [1, 2, 1]))], at: 10) == :live(hour(10))
  expect fate_by_shape([("b", southerly(10, [1, 2, 1]))], at: 10) == :outdated(:surf_changed)
}

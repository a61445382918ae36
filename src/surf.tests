import ./samples { bondi, calculation, southerly }
import ./swells { Swell, SwellHeight }

fn Calculation.heights(self) -> List<Height> { @hours.map(surf => surf.height) }

test "the beach is flat before a swell arrives and after it's over" {
  expect calculation([("a", southerly(12, [1, 2]))]).heights() == [0, 0, 1, 2, 0, 0]
  expect calculation([("a", southerly(9, [1, 2]))]).heights() == [2, 0, 0, 0, 0, 0]
}

test "heights are rounded to a tenth of a metre" {
  expect calculation([("a", southerly(10, [1.24, 1.25]))], count: 2).heights() == [1.2, 1.3]
}

fn one_height(
  exposure: Exposure,
  height: SwellHeight,
  direction: Bearing,
  period: Period,
) -> Height {
  swell = Swell { ..southerly(10, [height]), direction, period }
  calculation([("a", swell)], exposure: exposure).hours[0].height
}

test "a height is rounded only once, and an exact half goes up" {
  expect one_height(bondi, 3.7, 155, 15) == 4.3
  expect one_height(bondi, 3.2, 155, 14) == 3.6
  expect one_height(Exposure { s: 0.5 }, 2.5, 180, 10) == 1.3
}

test "the strongest swell is the first by name only on an exact tie" {
  (height, strongest) = each((SwellHeight(1), "a"), (SwellHeight(1.01), "b"))
  named = [("b", southerly(10, [height])), ("a", southerly(10, [1]))]
  expect calculation(named, exposure: Exposure { s: 0.5 }).hours[0].main_swell()?.name == strongest
}

test "swells add up by energy, and the strongest is behind the surf" {
  hours = calculation([("a", southerly(10, [3, 4])), ("b", southerly(10, [4, 3]))]).hours
  expect hours[0].height == 5 and hours[0].main_swell()?.name == "b"
  expect hours[1].height == 5 and hours[1].main_swell()?.name == "a"
}

test "a longer period breaks higher" {
  long = Swell { ..southerly(10, [2]), period: 14.4 }
  expect calculation([("a", long)], count: 1).heights() == [2.4]
}

test "a swell that can't reach the beach isn't behind anything" {
  surf = calculation([("a", southerly(10, [3]))], exposure: Exposure { n: 1 }).hours[0]
  expect surf.height == 0 and surf.main_swell() is none
}

test "exposure is interpolated, across north too" {
  exposure = Exposure { n: 0.9, ne: 0.45 }
  expect exposure.share_from(each(0, 360)) == whole_share * 9 / 10
  expect exposure.share_from(10) == whole_share * 8 / 10
  expect exposure.share_from(350) == whole_share * 7 / 10
  expect exposure.share_from(each(90, 180, 315)) == 0
}

test "the largest swells that the input allows don't overflow" {
  largest = Reading { name: "", arrives: samples.hour(0), direction: 0, period: 60, height: 50 }
  expect Exposure { n: 10 }.height_of(List.filled(600, largest)) == 30_000
}

test "many faint swells aren't each rounded away" {
  faint = Reading { name: "", arrives: samples.hour(0), direction: 0, period: 0.03, height: 1 }
  expect Exposure { n: 0.14 }.height_of(List.filled(62, faint)) == 0.1
}

// One swell's term in README.md's formula. It shares no code with the program.
fn float_term(exposure: Exposure, reading: Reading) -> F64 {
  Exposure { n, ne, e, se, s, sw, w, nw } = exposure
  var share = 0.0
  for index, point in [n, ne, e, se, s, sw, w, nw, n] {
    nearness = 1.0 - (F64(reading.direction) / 45.0 - F64(index)).abs()
    share += F64(point.units) / 100.0 * max(nearness, 0.0)
  }

  (F64(reading.height.units) / 100.0 * share).powi(2) * F64(reading.period.units) / 1000.0
}

const float_error = 1e-9

test "matches the formula in floating point" (exposure: Exposure, readings: List<Reading>) {
  var named = List<(Text, Swell)>()
  for index, reading in readings {
    Reading { direction, period, height, .. } = reading
    named.push(("{index}", Swell { ..southerly(10, [height]), direction, period }))
  }

  surf = calculation(
    named.map(((name, swell)) => (name[..], swell)),
    count: 1,
    exposure: exposure,
  ).hours[0]
  terms = readings.map(reading => float_term(exposure, reading))
  expect surf.height.units % 10 == 0
  expect (F64(surf.height.units) / 100.0 - terms.sum().sqrt()).abs() <= 0.05 + float_error
  if surf.main_swell() is some(main) {
    expect terms.all(term => term <= float_term(exposure, main) * (1.0 + float_error))
  }
}

import ./samples { calculation, hour, southerly }
import ./swells { Swell }

// The forecast covers hours 10 to 15.
fn outline(runs_from: Int, heights: [SwellHeight]) -> Outline {
  Outline {
    start: hour(10),
    hours: 6,
    direction: 180,
    period: 10,
    runs_from: hour(runs_from),
    heights,
  }
}

test "an outline has a swell's offshore heights, for just the hours of the forecast" {
  named = [
    ("over", southerly(8, [1, 2])),
    ("going", southerly(8, [1, 2, 3, 4])),
    ("sheltered", Swell { ..southerly(12, [0, 1.23]), direction: 0, period: 7 }),
    ("coming", southerly(15, [5, 6])),
    ("to come", southerly(16, [1])),
    ("empty", southerly(12, [])),
  ]
  expect trace_all(calculation(named)) == [
    outline(10, [3, 4]),
    Outline { ..outline(12, [0, 1.23]), direction: 0, period: 7 },
    outline(15, [5]),
  ]
}

test "a swell that a forecast doesn't have has no outline" {
  swell = calculation([("a", southerly(10, [1]))]).hours[0].swells[0]
  expect trace_swell(swell, calculation([("b", southerly(10, [1]))]).hours) is none
  expect trace_swell(swell, []) is none
}

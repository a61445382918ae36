import ./samples { calculation, hour, southerly }
import ./swells { Metres, Swell }

// The forecast covers hours 10 to 15.
fn outline(runs_from: Int, heights: [SwellHeight]) -> Outline {
  Outline {
    start: hour(10),
    hours: 6,
    direction: 180,
    period: 10,
    runs_from: hour(runs_from),
    heights,
  }
}

test "an outline has a swell's offshore heights, for just the hours of the forecast" {
  named = [
    ("over", southerly(8, [1, 2])),
    ("going", southerly(8, [1, 2, 3, 4])),
    ("sheltered", Swell { ..southerly(12, [0, 1.23]), direction: 0, period: 7 }),
    ("coming", southerly(15, [5, 6])),
    ("to come", southerly(16, [1])),
    ("empty", southerly(12, [])),
  ]
  expect trace_all(calculation(named)) == [
    outline(10, [3, 4]),
    Outline { ..outline(12, [0, 1.23]), direction: 0, period: 7 },
    outline(15, [5]),
  ]
}

test "a swell that a forecast doesn't have has no outline" {
  expect trace_swell("a", 180, 10, calculation([("b", southerly(10, [1]))]).hours) is none
  expect trace_swell("a", 180, 10, []) is none
}

// ## Matching

const peak = outline(12, [1, 2, 1])

test "a swell is found earlier or later, and one of another shape is passed over" {
  shift = each(-2, 0, 1)
  same = outline(12 + shift, [1, 2, 1])
  expect peak.best_match([outline(12, [2, 1, 2]), same]) == Match { shift, swells: [same] }
}

test "hours that either forecast doesn't cover are left out, and others count as 0 m" {
  cut = Outline { ..outline(13, [2, 1]), start: hour(13) }
  expect peak.rank(cut, 0)?.0 == 0
  expect cut.rank(peak, 0)?.0 == 0
  expect peak.rank(outline(13, [2, 1]), 0)?.0 == 100 * misfit_scale / 3
}

test "it looks 24 hours each way, and only where both run" {
  brief = Outline { ..outline(12, [0]), start: hour(-30), hours: 100 }
  (by, found) = each((-25, false), (-24, true), (24, true), (25, false))
  other = Outline { ..brief, runs_from: hour(12 + by), heights: [50] }
  expect brief.best_match([other])?.shift == if found { Shift(by) } else { none }
}

test "ties go to the smaller shift, and then the later one, and every swell that ties is kept" {
  one = outline(12, [1])
  expect one.best_match([outline(13, [1]), outline(12, [1.01])])?.shift == 0
  expect one.best_match([outline(13, [1]), outline(12, [1.02])])?.shift == 1
  expect one.best_match([outline(11, [1]), outline(13, [1])])?.shift == 1
  expect one.best_match([outline(13, [1]), outline(11, [1])])?.shift == 1

  tied: List<Outline> = [outline(12, [0.9]), outline(12, [1.1])]
  expect one.best_match(tied) == Match { shift: 0, swells: tied }
}

// The outline's forecast, and the swell's, last for a year.
fn long_outline(count: Int, first: SwellHeight, others: SwellHeight) -> Outline {
  Outline { ..outline(10, [first] + List.filled(count - 1, others)), hours: max_hours }
}

test "the nearest two misfits aren't taken for a tie, and the largest is exact" {
  flat = long_outline(1, 0, 0)
  (better, worse) = (long_outline(max_hours, 0.01, 0), long_outline(max_hours - 1, 0.01, 0))
  expect flat.best_match([worse, better]) == Match { shift: 0, swells: [better] }
  expect flat.rank(long_outline(max_hours, 50, 50), 0)?.0 == 5000 * misfit_scale
}

// ## A model of README.md's three steps of a match

type Start = Int where 0 <= it <= 40
type Length = Int where 1 <= it <= 12
type Lead = Int where -3 <= it <= 10
type Centimetres = Int where 0 <= it <= 6  // These are small, so that there are ties.

data Sketch { lead: Lead, heights: List<Centimetres> }
data Window { start: Start, hours: Length }

fn Window.covers(self, at: Int) -> Bool { @start <= at < @start + @hours }

fn Sketch.height_at(self, window: Window, at: Int) -> Int? {
  if window.covers(at) { try @heights.get(at - window.start - @lead) } else { none }
}

fn Sketch.traced(self, window: Window) -> List<Outline> {
  swell = southerly(window.start + @lead, @heights.map(cm => SwellHeight(Metres.units(cm))))
  trace_all(calculation([("a", swell)], start: window.start, count: window.hours))
}

const whole = 27720  // Every count of hours up to 12 divides this.

fn model_misfit(was: Sketch, then: Window, swell: Sketch, now: Window, shift: Int) -> Int? {
  pairs = List
    .filled_by(now.hours, index => now.start + index)
    .filter(at => then.covers(at - shift))
    .map(at => (was.height_at(then, at - shift), swell.height_at(now, at)))
    .filter(((a, b)) => a is not none or b is not none)
  if not pairs.any(((a, b)) => a is not none and b is not none) { return none }
  pairs.sum(((a, b)) => ((a else 0) - (b else 0)).abs()) * whole / pairs.size + shift.abs() * whole
}

test "any match is the model's" (was: Sketch, then: Window, sketches: List<Sketch>, now: Window) {
  [traced] = was.traced(then) else return
  tries = sketches.flat_map(swell => List.filled_by(49, index => index - 24).filter_map(shift => {
    misfit = try model_misfit(was, then, swell, now, shift)
    ((misfit, shift.abs(), -shift), swell)
  }))

  expected = tries.map(((rank, _)) => rank).min().map(least => Match {
    shift: -least.2,
    swells: tries.filter(((rank, _)) => rank == least).flat_map(((_, swell)) => swell.traced(now)),
  })

  expect traced.best_match(sketches.flat_map(swell => swell.traced(now))) == expected
}

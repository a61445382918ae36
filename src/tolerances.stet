// The limits past which a swell has really changed.
import ./corrections { Reason }
import ./surf { Height }
import ./swells { Bearing, Period, Seconds }

const height_tolerance: Height = 0.2
const height_tolerance_percent = 20
const period_tolerance: Seconds = 2
const direction_tolerance = 20

pub fn is_similar(before: Height, after: Height) -> Bool {
  claim never panics

  difference = (after - before).abs()
  difference <= height_tolerance
    or i128(difference.units) * 100 <= i128(before.units) * height_tolerance_percent
}

// Returns which of the two limits a swell has gone past, or none if it's within both.
pub fn period_or_direction_change(
  old_period: Period,
  old_direction: Bearing,
  period: Period,
  direction: Bearing,
) -> Reason? {
  if (period - old_period).abs() > period_tolerance { return :period_changed }
  if angle_between(old_direction, direction) > direction_tolerance { return :direction_changed }
  none
}

fn angle_between(a: Bearing, b: Bearing) -> Int {
  difference = (a - b).abs()
  min(difference, 360 - difference)
}

// ## Proofs

// These are README.md's limits, written apart from the code's.
pub spec fn is_close(before_cm: Int, after_cm: Int) -> Bool {
  -20 <= after_cm - before_cm <= 20 or 4 * before_cm <= 5 * after_cm <= 6 * before_cm
}

pub spec fn is_within_limits(period_change: Int, turn: Int) -> Bool {
  -200 <= period_change <= 200 and (-20 <= turn <= 20 or turn <= -340 or turn >= 340)
}

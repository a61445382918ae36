// Finds the corrections that were a forecaster's own way of shifting a swell. Once the forecast has
// shifted it too, moving them would count that twice.
import ./corrections { Correction, Tracking }
import ./surf { Calculation }

// ## Proofs

// This is README.md's rule, written apart from the code's. `fit` has every correction that's fit to
// stay live.
pub spec fn is_caught_up(
  correction: Correction,
  fit: [Correction],
  calculation: Calculation,
  tracking: Tracking,
) -> Bool {
  opaque
  counted = counted_with(correction, fit, calculation, tracking)
  counted.size >= 3
    and 3 * counted.sum(each => cm_from_computed(each, calculation))
      <= counted.sum(each => cm_from_corrected(each))
}

// Those of its group that were made for an hour of the new forecast.
spec fn counted_with(
  correction: Correction,
  fit: [Correction],
  calculation: Calculation,
  tracking: Tracking,
) -> [Correction] {
  fit.filter(
    each => are_grouped(correction, each, calculation, tracking)
      and each.made_for is some(made_for)
      and calculation.covers(made_for.at)
  )
}

spec fn are_grouped(
  a: Correction,
  b: Correction,
  calculation: Calculation,
  tracking: Tracking,
) -> Bool {
  (some(a_for), some(b_for)) = (a.made_for, b.made_for) else return false
  (some(a_swell), some(b_swell)) = (a_for.main_swell(), b_for.main_swell()) else return false
  shift = a.destination(calculation, tracking) - a_for.at.number
  shift != 0
    and b.destination(calculation, tracking) == b_for.at.number + shift
    and (a_swell.direction - b_swell.direction) is -360 | 0 | 360
    and a_swell.period == b_swell.period
}

spec fn cm_from_computed(correction: Correction, calculation: Calculation) -> Int {
  made_for = correction.made_for else return 0
  surf = calculation.hours.get(made_for.at.number - calculation.start.number) else return 0
  (correction.height.units - surf.height.units).abs()
}

spec fn cm_from_corrected(correction: Correction) -> Int {
  made_for = correction.made_for else return 0
  (correction.height.units - made_for.height.units).abs()
}

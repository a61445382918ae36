// Finds the corrections that were a forecaster's own way of shifting a swell. Once the forecast has
// shifted it too, moving them would count that twice.
import ./corrections { Correction }
import ./hours { Hour }
import ./matching { Tracking }
import ./surf { Calculation, Height }
import ./swells { Period }

// Corrections that belong at one shift from the hours that they were made for, and whose swells
// were alike then. They're caught up with together, or not at all.
data Group { shift: Int, direction: Int, period: Period }

// Adds up those of a group that were made for an hour of the new forecast. The sums are how many
// centimetres they are from the heights now computed there, and from those that they corrected.
data Tally { count: Int = 0, from_computed: i128 = 0, from_corrected: i128 = 0 }

const min_count = 3
const min_times_nearer = 3

// Of corrections that are fit to stay live, returns the hour where each stands that the forecast
// has caught up with.
pub fn find(fit: [Correction], calculation: Calculation, tracking: Tracking) -> Set<Hour> {
  claim every hour: Hour {
    result.has(hour)
      == fit.any(each => each.at == hour and is_caught_up(each, fit, calculation, tracking))
  }

  var tallies = Map<Group, Tally>()
  for index, correction in fit {
    invariant every group: Group {
      counted = counted_in(group, fit[..index], calculation, tracking)
      is_tally_of(tallies.get(group) else Tally {}, counted, calculation)
    }

    made_for = correction.made_for else continue
    computed = calculation.at(made_for.at.number) else continue
    group = group_of(correction, calculation, tracking) else continue
    edit tally = tallies.get_or_insert(group, Tally {})
    tally.count += 1
    tally.from_computed += distance(correction.height, computed.height)
    tally.from_corrected += distance(correction.height, made_for.height)
  }

  prove every correction in fit {
    is_caught_up(correction, fit, calculation, tracking)
      == (group_of(correction, calculation, tracking) is some(group)
        and tallies.get(group) is some(tally)
        and tally.count >= 3
        and 3 * tally.from_computed <= tally.from_corrected)
  } by {
    groups_agree(correction, fit, calculation, tracking)
  }

  Set.of(fit.filter_map(correction => {
    tally = try tallies.get(try group_of(correction, calculation, tracking))
    if tally.is_caught_up() { correction.at } else { none }
  }))
}

// Returns none if it belongs at the hour that it was made for.
fn group_of(correction: Correction, calculation: Calculation, tracking: Tracking) -> Group? {
  made_for = try correction.made_for
  swell = try made_for.main_swell()
  shift = correction.destination(calculation, tracking) - made_for.at.number
  if shift == 0 { return none }

  // North may be written as 0° or as 360°.
  Group { shift, direction: swell.direction % 360, period: swell.period }
}

fn Tally.is_caught_up(self) -> Bool {
  @count >= min_count and @from_computed * min_times_nearer <= @from_corrected
}

fn distance(a: Height, b: Height) -> Int { (a - b).abs().units }

// ## Proofs

// This is README.md's rule, written apart from the code's. `fit` has every correction that's fit to
// stay live.
pub spec fn is_caught_up(
  correction: Correction,
  fit: [Correction],
  calculation: Calculation,
  tracking: Tracking,
) -> Bool {
  opaque
  counted = counted_with(correction, fit, calculation, tracking)
  counted.size >= 3
    and 3 * counted.sum(each => cm_from_computed(each, calculation))
      <= counted.sum(each => cm_from_corrected(each))
}

// Those of its group that were made for an hour of the new forecast.
spec fn counted_with(
  correction: Correction,
  fit: [Correction],
  calculation: Calculation,
  tracking: Tracking,
) -> [Correction] {
  fit.filter(
    each => are_grouped(correction, each, calculation, tracking)
      and each.made_for is some(made_for)
      and calculation.covers(made_for.at)
  )
}

spec fn are_grouped(
  a: Correction,
  b: Correction,
  calculation: Calculation,
  tracking: Tracking,
) -> Bool {
  (some(a_for), some(b_for)) = (a.made_for, b.made_for) else return false
  (some(a_swell), some(b_swell)) = (a_for.main_swell(), b_for.main_swell()) else return false
  shift = a.destination(calculation, tracking) - a_for.at.number
  shift != 0
    and b.destination(calculation, tracking) == b_for.at.number + shift
    and (a_swell.direction - b_swell.direction) is -360 | 0 | 360
    and a_swell.period == b_swell.period
}

spec fn cm_from_computed(correction: Correction, calculation: Calculation) -> Int {
  made_for = correction.made_for else return 0
  surf = calculation.hours.get(made_for.at.number - calculation.start.number) else return 0
  (correction.height.units - surf.height.units).abs()
}

spec fn cm_from_corrected(correction: Correction) -> Int {
  made_for = correction.made_for else return 0
  (correction.height.units - made_for.height.units).abs()
}

spec fn counted_in(
  group: Group,
  fit: [Correction],
  calculation: Calculation,
  tracking: Tracking,
) -> [Correction] {
  fit.filter(
    each => group_of(each, calculation, tracking) == group
      and each.made_for is some(made_for)
      and calculation.covers(made_for.at)
  )
}

spec fn is_tally_of(tally: Tally, counted: [Correction], calculation: Calculation) -> Bool {
  tally.count == counted.size
    and tally.from_computed == counted.sum(each => cm_from_computed(each, calculation))
    and tally.from_corrected == counted.sum(each => cm_from_corrected(each))
}

proof fn groups_agree(
  correction: Correction,
  fit: [Correction],
  calculation: Calculation,
  tracking: Tracking,
) {
  claim counted_with(correction, fit, calculation, tracking)
    == if group_of(correction, calculation, tracking) is some(group) {
      counted_in(group, fit, calculation, tracking)
    } else {
      []
    }
}

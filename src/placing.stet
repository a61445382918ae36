// Decides what one save does with each live correction, given what the others need.
import ./catching_up { is_caught_up }
import ./corrections { Correction, Fate, still_fit }
import ./hours { Hour, last_hour }
import ./matching { Tracking }
import ./notices { expiry_of, flag_for, is_ended_by }
import ./pages { Ending, Flag }
import ./surf { Calculation }

// Each correction that's judged ends up in just one of these.
pub data Placement {
  live: List<Correction> = [],
  flags: List<Flag> = [],
  endings: List<Ending> = [],
}

// It takes the corrections, since each holds all of its hour's swells and is slow to copy.
pub fn place(
  take judged: List<Correction>,
  calculation: Calculation,
  now: Hour,
  tracking: Tracking,
) -> Placement {
  proved require judged.all_distinct(each => each.at)
  spec fit = still_fit(old judged, calculation, now, tracking)
  claim is_placement_of(result, old judged, old judged, fit, calculation, now, tracking)

  caught_up = catching_up.find(still_fit(judged, calculation, now, tracking), calculation, tracking)
  prove every each in judged {
    caught_up.has(each.at) == (fit.has(each) and is_caught_up(each, fit, calculation, tracking))
  }

  in_turn = judged.sorted_by(each => rank(each, calculation, tracking))
  var placement = Placement {}
  for index, correction in in_turn {
    invariant is_placement_of(
      placement,
      in_turn[..index],
      old judged,
      fit,
      calculation,
      now,
      tracking,
    )

    proof first_to_need_an_hour_is_nearest(
      in_turn, index, placement, fit, calculation, now, tracking,
    )
    placement.add(correction, caught_up, calculation, now, tracking)
  }

  placement
}

fn Placement.add(
  edit self,
  take correction: Correction,
  caught_up: Set<Hour>,
  calculation: Calculation,
  now: Hour,
  tracking: Tracking,
) {
  match correction.fate(calculation, now, tracking) {
    _ if caught_up.has(correction.at) => {
      @flags.push(flag_for(correction, :caught_up, calculation, tracking))
    }
    :live(hour) if @live.any(other => other.at == hour) => {
      @flags.push(flag_for(correction, :hour_taken, calculation, tracking))
    }
    :live(hour) => @live.push(Correction { ..correction, at: hour })
    :outdated(reason) => @flags.push(flag_for(correction, reason, calculation, tracking))
    :expired => @endings.push(expiry_of(correction, calculation))
  }
}

// Of two corrections that need one hour, the one with the lower rank gets it.
fn rank(correction: Correction, calculation: Calculation, tracking: Tracking) -> (Int, Int) {
  stood = correction.at.number
  ((correction.destination(calculation, tracking) - stood).abs(), stood)
}

// ## Proofs

// This says what has become of `done`, which are those of `judged` that have had their turn.
spec fn is_placement_of(
  placement: Placement,
  done: [Correction],
  judged: [Correction],
  fit: [Correction],
  calculation: Calculation,
  now: Hour,
  tracking: Tracking,
) -> Bool {
  Placement { live, flags, endings } = placement
  live.size + flags.size + endings.size == done.size
    and has_distinct_hours(live)
    and every each in done {
      is_accounted_for(each, live, flags, endings, calculation, now, tracking)
    }
    and every each in done {
      is_live_if_it_may_be(each, live, flags, fit, calculation, now, tracking)
    }
    and every placed in live {
      is_rightly_live(placed, judged, fit, calculation, now, tracking)
    }
    and every placed in live { calculation.covers(placed.at) }
    and every each in endings { each.ended_by == calculation.computed_at }
}

// The correction is still live, or has a flag that says where it belongs. Or it's listed as ended,
// once it belongs outside the forecast, and both that hour and the one where it stood are over.
pub spec fn is_accounted_for(
  correction: Correction,
  live: [Correction],
  outdated: [Flag],
  ended: [Ending],
  calculation: Calculation,
  now: Hour,
  tracking: Tracking,
) -> Bool {
  belongs = correction.destination(calculation, tracking)
  is_over = max(correction.at.number, belongs) < now.number
    and calculation.hours.get(belongs - calculation.start.number) is none
  live.any(placed => continues(placed, correction))
    or is_flagged(outdated, correction, belongs)
    or (is_over and is_ended_by(calculation, ended, correction.at, correction.height))
}

spec fn is_flagged(outdated: [Flag], correction: Correction, belongs: Int) -> Bool {
  outdated.any(
    flag => flag.at == correction.at
      and flag.height == correction.height
      and flag.belonged_at is some(hour)
      and hour.number == min(max(belongs, 0), last_hour.number)
  )
}

// One that the forecast has caught up with is flagged as such. Any other that's fit to stay live
// does, unless another has its hour.
pub spec fn is_live_if_it_may_be(
  correction: Correction,
  live: [Correction],
  outdated: [Flag],
  fit: [Correction],
  calculation: Calculation,
  now: Hour,
  tracking: Tracking,
) -> Bool {
  if fit.has(correction) and is_caught_up(correction, fit, calculation, tracking) {
    is_flagged_as_caught_up(outdated, correction)
  } else {
    is_placed_if_fit(correction.fate(calculation, now, tracking), live)
  }
}

spec fn is_flagged_as_caught_up(outdated: [Flag], correction: Correction) -> Bool {
  outdated.any(
    flag => flag.at == correction.at
      and flag.height == correction.height
      and flag.reason == :caught_up
  )
}

spec fn is_placed_if_fit(fate: Fate, live: [Correction]) -> Bool {
  :live(hour) = fate else return true
  live.any(placed => placed.at == hour)
}

// It's one of those that were judged, as it was typed. That one is fit to be live at this hour, the
// forecast hasn't caught up with it, and it's the nearest of those that need the hour. Only
// matching puts it before the hour that it was made for, or over 48 hours after it.
pub spec fn is_rightly_live(
  placed: Correction,
  judged: [Correction],
  fit: [Correction],
  calculation: Calculation,
  now: Hour,
  tracking: Tracking,
) -> Bool {
  made_for = placed.made_for else return false
  (tracking is :by_shape(_) or 0 <= placed.at.number - made_for.at.number <= 48)
    and judged.any(
      each => continues(placed, each)
        and each.fate(calculation, now, tracking) == :live(placed.at)
        and not is_caught_up(each, fit, calculation, tracking)
        and is_nearest(each.at, placed.at, fit, calculation, now, tracking)
    )
}

// No rival for the hour stood nearer to it, or as near and earlier. One that the forecast has
// caught up with is no rival.
spec fn is_nearest(
  stood: Hour,
  hour: Hour,
  rivals: [Correction],
  calculation: Calculation,
  now: Hour,
  tracking: Tracking,
) -> Bool {
  distance = (stood.number - hour.number).abs()
  every rival in rivals {
    if rival.fate(calculation, now, tracking) returns fate {
      fate != :live(hour)
        or is_caught_up(rival, rivals, calculation, tracking)
        or (distance, stood.number) <= ((rival.at.number - hour.number).abs(), rival.at.number)
    }
  }
}

pub spec fn continues(placed: Correction, correction: Correction) -> Bool {
  placed.height == correction.height
    and identical(placed.made_for, correction.made_for)
    and placed.made_for is not none
    and placed.anchor == correction.anchor
}

pub spec fn has_distinct_hours(live: [Correction]) -> Bool {
  every later in 0..live.size {
    every earlier in 0..later { live[earlier].at != live[later].at }
  }
}

proof fn first_to_need_an_hour_is_nearest(
  in_turn: [Correction],
  index: Int,
  placement: Placement,
  fit: [Correction],
  calculation: Calculation,
  now: Hour,
  tracking: Tracking,
) {
  require 0 <= index < in_turn.size
  require every each in fit { in_turn.has(each) }
  require every each in in_turn[..index] {
    is_live_if_it_may_be(each, placement.live, placement.flags, fit, calculation, now, tracking)
  }

  require every each in in_turn[index..] {
    rank(in_turn[index], calculation, tracking) <= rank(each, calculation, tracking)
  }

  claim if in_turn[index].fate(calculation, now, tracking) returns :live(hour)
      and not placement.live.any(other => other.at == hour) {
    is_nearest(in_turn[index].at, hour, fit, calculation, now, tracking)
  }
}

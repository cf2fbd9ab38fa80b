// Finds the speeds and shutter with the lowest score, and of those the ones nearest to the
// original. If that would add too many misleading frames, it goes by the fewest of those instead.
part proofs/plans

import ./choices { SpeedChoice }
import ./cost { Scoring, Total }
import ./ideal
import ./passes
import ./promises {
  has_lowest_score, has_tried_speeds, is_retake, is_right_pick, is_tried, keeps_direction,
  keeps_limits, keeps_steady, keeps_stops, keeps_to_marks, misleads_least, misleads_too_much,
}
import ./proofs/views
import ./routes { Plan, Search, are_choices }
import ./scene { Limits }
import ./shot { Cue, Shot }
import ./tally

pub fn suggest(original: Shot, limits: Limits) -> Shot {
  require original.shutter.is_at_most(limits.shutter)

  claim succeeds

  // It changes only the speeds and the shutter, within the limits, and to speeds that are tried.
  claim is_retake(result, original)
  claim keeps_limits(result, original, limits)
  claim keeps_to_marks(result, original, limits)
  claim has_tried_speeds(result, original, limits)

  // The schedule keeps its shape.
  claim keeps_steady(result, original)
  claim keeps_stops(result, original)
  claim keeps_direction(result, original)

  // It's never worse. So a shot with a score of 0 is left alone, and one that looks right never
  // gets a misleading frame.
  claim result == original or ideal.score(result) < ideal.score(original)
  claim not misleads_too_much(result, original)

  // No other combination should have been picked. With no drift, none has fewer misleading frames.
  claim is_right_pick(result, original, limits)

  // No choices are even listed for a good shot, so its limits can't make it slow.
  claim if ideal.score(original) == 0 {
    choices.speeds_for never called and choices.shutters_from never called
  }

  before = tally.of_shot(original)
  if before.score() == 0 { return original }

  lowest = best_shot(original, limits, misleading_first: before.misleading == 0)
  prove has_lowest_score(lowest, original, limits)
  if 4 * tally.of_shot(lowest).misleading <= 5 * before.misleading { return lowest }

  clearest = best_shot(original, limits, misleading_first: true)
  prove misleads_least(clearest, original, limits)
  if tally.of_shot(clearest).score() < before.score() { clearest } else { original }
}

// Returns the combination that costs least.
fn best_shot(original: Shot, limits: Limits, misleading_first: Bool) -> Shot {
  require original.shutter.is_at_most(limits.shutter)

  claim is_tried(result, original, limits)
  claim keeps_limits(result, original, limits), keeps_stops(result, original)
  claim result == original or is_better(result, original, misleading_first)
  claim every other: Shot {
    if is_tried(other, original, limits) { not is_better(other, result, misleading_first) }
  }

  speeds = original.cues.map(cue => choices.speeds_for(cue.speed, limits.speed, limits.step))
  shutters = choices.shutters_from(original.shutter, limits.shutter)
  scoring = Scoring { drift: original.drift, misleading_first }
  plans = passes.plans_for(original, scoring, shutters, speeds, passes.reaches_within(limits.speed))
  best = plans.find_min_by(plan => plan.cost) else panic("the original shutter is a choice")
  picks = plans[best].picks else panic("the last pass cuts off no plan")

  cues = List.filled_by(original.cues.size, at => Cue {
    frame: original.cues[at].frame,
    speed: speeds[at][picks[at]].speed,
  })

  suggested = Shot { ..original, shutter: shutters[best].shutter, cues }

  spec search = Search { original, scoring, shutter: shutters[best], speeds }
  proof cost_counts_frames(search, picks, suggested)
  proof effort_adds_up(search, picks, speeds.size - 1)

  // The original is among the plans and takes no effort, so only a better shot can beat it.
  proof original_is_free(Search { original, scoring, shutter: shutters[0], speeds }, plans[0])
  prove every other: Shot {
    if is_tried(other, original, limits) { not is_better(other, suggested, misleading_first) }
  } by {
    at = shutters.find_where(choice => choice.shutter == other.shutter) else 0
    beats_any_shot(Search { original, scoring, shutter: shutters[at], speeds }, plans[at], other)
  }

  suggested
}

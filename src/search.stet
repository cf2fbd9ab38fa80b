// Finds the speeds and shutter with the lowest score, and of those the ones nearest to the
// original. A misleading frame scores 2 and one at risk scores 1, counted over all the wheels. If
// that would add too many misleading frames, it goes by the fewest of those instead.
part proofs/plans

import ./choices { SpeedChoice, is_between, is_within }
import ./cost { Scoring, Total }
import ./ideal
import ./passes
import ./promises {
  has_lowest_score, is_retake, is_tried, is_unspoiled, keeps_direction, keeps_steady,
  misleads_least,
}
import ./proofs/views
import ./routes { Plan, Search, are_choices }
import ./scene { Limits }
import ./shot { Cue, Shot }
import ./tally

pub fn suggest(original: Shot, limits: Limits) -> Shot {
  require original.shutter.is_at_most(limits.shutter)

  claim succeeds
  claim result.wheels == original.wheels
    and result.fps == original.fps
    and result.tick == original.tick
    and result.drift == original.drift
    and result.cues.size == original.cues.size

  claim is_between(original.shutter, result.shutter, limits.shutter)
  claim every at in 0..original.cues.size {
    result.cues[at].frame == original.cues[at].frame
      and is_within(result.cues[at].speed, original.cues[at].speed, limits.speed)
  }

  // With a speedometer, a speed that's changed is on one of its marks.
  claim if limits.step is some(step) {
    every at, cue in result.cues {
      cue.speed == original.cues[at].speed or cue.speed % step == 0
    }
  }

  claim every at, cue in result.cues {
    choices.is_speed_tried(cue.speed, original.cues[at].speed, limits.speed, limits.step)
  }

  // Nothing is changed unless that lowers the score, so a good shot is left alone.
  claim result == original or ideal.score(result) < ideal.score(original)
  claim if ideal.score(original) == 0 { result == original }

  // No choices are even listed for a good shot, so its limits can't make it slow.
  claim if ideal.score(original) == 0 {
    choices.speeds_for never called and choices.shutters_from never called
  }

  // Misleading frames grow by a quarter at most, so a shot that looks right never gets one.
  claim 4 * ideal.misleading_frames(result) <= 5 * ideal.misleading_frames(original)
  claim is_unspoiled(result, original)

  // It has the lowest score, unless a shot with that score adds more than a quarter. Then it's the
  // one that misleads least, or the original if that one doesn't lower the score.
  claim has_lowest_score(result, original, limits)
    or (any dropped: Shot {
      has_lowest_score(dropped, original, limits)
        and 4 * ideal.misleading_frames(dropped) > 5 * ideal.misleading_frames(original)
    })
      and any clearest: Shot {
        misleads_least(clearest, original, limits)
          and result
            == if ideal.score(clearest) < ideal.score(original) { clearest } else { original }
      }

  // With no drift, only misleading frames count.
  claim if original.drift is none {
    result == original or ideal.misleading_frames(result) < ideal.misleading_frames(original)
  }

  claim every other: Shot {
    if original.drift is none and is_tried(other, original, limits) {
      ideal.misleading_frames(result) <= ideal.misleading_frames(other)
    }
  }

  // A steady speed stays steady, a stop stays a stop, and a wagon that moves keeps moving.
  claim keeps_steady(result, original)
  claim every at in 0..original.cues.size {
    (result.cues[at].speed == 0) == (original.cues[at].speed == 0)
  }

  // It never slows down where the original speeds up, or the reverse, even in a jump.
  claim keeps_direction(result, original)

  before = tally.of_shot(original)
  if before.score() == 0 { return original }

  lowest = best_shot(original, limits, misleading_first: before.misleading == 0)
  prove has_lowest_score(lowest, original, limits)
  if 4 * tally.of_shot(lowest).misleading <= 5 * before.misleading { return lowest }

  clearest = best_shot(original, limits, misleading_first: true)
  prove misleads_least(clearest, original, limits)
  if tally.of_shot(clearest).score() < before.score() { clearest } else { original }
}

// Returns the combination that costs least.
fn best_shot(original: Shot, limits: Limits, misleading_first: Bool) -> Shot {
  require original.shutter.is_at_most(limits.shutter)

  claim is_tried(result, original, limits)
  claim is_between(original.shutter, result.shutter, limits.shutter)
  claim every at, cue in original.cues {
    is_within(result.cues[at].speed, cue.speed, limits.speed)
      and (result.cues[at].speed == 0) == (cue.speed == 0)
  }

  claim result == original or is_better(result, original, misleading_first)
  claim every other: Shot {
    if is_tried(other, original, limits) { not is_better(other, result, misleading_first) }
  }

  speeds = original.cues.map(cue => choices.speeds_for(cue.speed, limits.speed, limits.step))
  shutters = choices.shutters_from(original.shutter, limits.shutter)
  scoring = Scoring { drift: original.drift, misleading_first }
  plans = passes.plans_for(original, scoring, shutters, speeds, passes.reaches_within(limits.speed))
  best = plans.find_min_by(plan => plan.cost) else panic("the original shutter is a choice")
  picks = plans[best].picks else panic("the last pass cuts off no plan")

  cues = List.filled_by(original.cues.size, at => Cue {
    frame: original.cues[at].frame,
    speed: speeds[at][picks[at]].speed,
  })

  suggested = Shot { ..original, shutter: shutters[best].shutter, cues }

  spec search = Search { original, scoring, shutter: shutters[best], speeds }
  proof cost_counts_frames(search, picks, suggested)
  proof effort_adds_up(search, picks, speeds.size - 1)

  // The original is among the plans and takes no effort, so only a better shot can beat it.
  proof original_is_free(Search { original, scoring, shutter: shutters[0], speeds }, plans[0])
  prove every other: Shot {
    if is_tried(other, original, limits) { not is_better(other, suggested, misleading_first) }
  } by {
    at = shutters.find_where(choice => choice.shutter == other.shutter) else 0
    beats_any_shot(Search { original, scoring, shutter: shutters[at], speeds }, plans[at], other)
  }

  suggested
}

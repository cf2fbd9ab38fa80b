// What a right suggestion is, in terms of the whole shot. Only claims use this.
import ./choices { is_between, is_within }
import ./ideal
import ./scene { Limits }
import ./shot { Shot }

// The two differ in nothing but their speeds and their shutters.
pub spec fn is_retake(other: Shot, original: Shot) -> Bool {
  other.wheels == original.wheels
    and other.fps == original.fps
    and other.tick == original.tick
    and other.drift == original.drift
    and other.cues.size == original.cues.size
    and every at in 0..original.cues.size { other.cues[at].frame == original.cues[at].frame }
}

pub spec fn keeps_limits(other: Shot, original: Shot, limits: Limits) -> Bool {
  is_between(original.shutter, other.shutter, limits.shutter)
    and other.cues.size == original.cues.size
    and every at, cue in original.cues { is_within(other.cues[at].speed, cue.speed, limits.speed) }
}

// With a speedometer, a speed that's changed is on one of its marks.
pub spec fn keeps_to_marks(other: Shot, original: Shot, limits: Limits) -> Bool {
  step = limits.step else return true
  other.cues.size == original.cues.size and every at, cue in other.cues {
    cue.speed == original.cues[at].speed or cue.speed % step == 0
  }
}

pub spec fn has_tried_speeds(other: Shot, original: Shot, limits: Limits) -> Bool {
  other.cues.size == original.cues.size and every at in 0..original.cues.size {
    choices.is_speed_tried(other.cues[at].speed, original.cues[at].speed, limits.speed, limits.step)
  }
}

// A steady speed stays steady.
pub spec fn keeps_steady(other: Shot, original: Shot) -> Bool {
  other.cues.size == original.cues.size and every at in 1..original.cues.size {
    if original.cues[at - 1].speed == original.cues[at].speed {
      other.cues[at - 1].speed == other.cues[at].speed
    }
  }
}

// A stop stays a stop, and a wagon that moves keeps moving.
pub spec fn keeps_stops(other: Shot, original: Shot) -> Bool {
  other.cues.size == original.cues.size
    and every at, cue in original.cues { (other.cues[at].speed == 0) == (cue.speed == 0) }
}

// Where the original's speed rises, the other's never falls, and where it falls, it never rises.
pub spec fn keeps_direction(other: Shot, original: Shot) -> Bool {
  other.cues.size == original.cues.size and every at in 1..original.cues.size {
    (if original.cues[at - 1].speed < original.cues[at].speed {
      other.cues[at - 1].speed <= other.cues[at].speed
    })
      and if original.cues[at - 1].speed > original.cues[at].speed {
        other.cues[at - 1].speed >= other.cues[at].speed
      }
  }
}

// One of the combinations that README.md says are tried.
pub spec fn is_tried(other: Shot, original: Shot, limits: Limits) -> Bool {
  is_retake(other, original)
    and keeps_steady(other, original)
    and keeps_direction(other, original)
    and choices.is_shutter_tried(other.shutter, original.shutter, limits.shutter)
    and has_tried_speeds(other, original, limits)
}

// It has over a quarter more misleading frames than the original.
pub spec fn misleads_too_much(other: Shot, original: Shot) -> Bool {
  4 * ideal.misleading_frames(other) > 5 * ideal.misleading_frames(original)
}

// If the original looks right, so does the other.
spec fn is_unspoiled(other: Shot, original: Shot) -> Bool {
  ideal.misleading_frames(original) > 0 or ideal.misleading_frames(other) == 0
}

pub spec fn has_lowest_score(filmed: Shot, original: Shot, limits: Limits) -> Bool {
  is_tried(filmed, original, limits) and every other: Shot {
    if is_tried(other, original, limits) and is_unspoiled(other, original) {
      ideal.score(filmed) <= ideal.score(other)
    }
  }
}

// It has the fewest misleading frames, and of those the fewest at risk.
pub spec fn misleads_least(filmed: Shot, original: Shot, limits: Limits) -> Bool {
  is_tried(filmed, original, limits) and every other: Shot {
    if is_tried(other, original, limits) {
      ideal.misleading_frames(filmed) < ideal.misleading_frames(other)
        or ideal.misleading_frames(filmed) == ideal.misleading_frames(other)
          and ideal.risky_frames(filmed) <= ideal.risky_frames(other)
    }
  }
}

// It has the lowest score, unless a shot with that score misleads too much. Then it's the one that
// misleads least, or the original if that one doesn't lower the score.
pub spec fn is_right_pick(pick: Shot, original: Shot, limits: Limits) -> Bool {
  has_lowest_score(pick, original, limits)
    or (any dropped: Shot {
      has_lowest_score(dropped, original, limits) and misleads_too_much(dropped, original)
    })
      and any clearest: Shot {
        misleads_least(clearest, original, limits)
          and pick
            == if ideal.score(clearest) < ideal.score(original) { clearest } else { original }
      }
}

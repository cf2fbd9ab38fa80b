// What a right suggestion is, in terms of the whole shot. Only claims use this.
import ./choices
import ./ideal
import ./scene { Limits }
import ./shot { Shot }

// The two differ in nothing but their speeds and their shutters.
pub spec fn is_retake(other: Shot, original: Shot) -> Bool {
  other.wheels == original.wheels
    and other.fps == original.fps
    and other.tick == original.tick
    and other.drift == original.drift
    and other.cues.size == original.cues.size
    and every at in 0..original.cues.size { other.cues[at].frame == original.cues[at].frame }
}

pub spec fn keeps_steady(other: Shot, original: Shot) -> Bool {
  other.cues.size == original.cues.size and every at in 1..original.cues.size {
    if original.cues[at - 1].speed == original.cues[at].speed {
      other.cues[at - 1].speed == other.cues[at].speed
    }
  }
}

// Where the original's speed rises, the other's never falls, and where it falls, it never rises.
pub spec fn keeps_direction(other: Shot, original: Shot) -> Bool {
  other.cues.size == original.cues.size and every at in 1..original.cues.size {
    (if original.cues[at - 1].speed < original.cues[at].speed {
      other.cues[at - 1].speed <= other.cues[at].speed
    })
      and if original.cues[at - 1].speed > original.cues[at].speed {
        other.cues[at - 1].speed >= other.cues[at].speed
      }
  }
}

// One of the combinations that README.md says are tried.
pub spec fn is_tried(other: Shot, original: Shot, limits: Limits) -> Bool {
  is_retake(other, original)
    and keeps_steady(other, original)
    and keeps_direction(other, original)
    and choices.is_shutter_tried(other.shutter, original.shutter, limits.shutter)
    and every at in 0..original.cues.size {
      choices.is_speed_tried(
        other.cues[at].speed,
        original.cues[at].speed,
        limits.speed,
        limits.step,
      )
    }
}

pub spec fn is_unspoiled(other: Shot, original: Shot) -> Bool {
  ideal.misleading_frames(original) > 0 or ideal.misleading_frames(other) == 0
}

pub spec fn has_lowest_score(filmed: Shot, original: Shot, limits: Limits) -> Bool {
  is_tried(filmed, original, limits) and every other: Shot {
    if is_tried(other, original, limits) and is_unspoiled(other, original) {
      ideal.score(filmed) <= ideal.score(other)
    }
  }
}

// It has the fewest misleading frames, and of those the fewest at risk.
pub spec fn misleads_least(filmed: Shot, original: Shot, limits: Limits) -> Bool {
  is_tried(filmed, original, limits) and every other: Shot {
    if is_tried(other, original, limits) {
      ideal.misleading_frames(filmed) < ideal.misleading_frames(other)
        or ideal.misleading_frames(filmed) == ideal.misleading_frames(other)
          and ideal.risky_frames(filmed) <= ideal.risky_frames(other)
    }
  }
}

// What is filmed, and how.
import ./fraction { Fraction, Natural, Positive }

pub type AboveZero = Fraction where it.top > 0

// The part of each frame's time for which the shutter is open. One is 360 degrees.
pub type Shutter = Fraction where 0 < it.top <= it.bottom

pub type Percent = Fraction where it.top / it.bottom < 100

pub data Wheel {
  name: Text,
  spokes: Positive,
  circumference: AboveZero,  // in meters
}

// The wagon's speed at the start of a frame, as a number of its shot's ticks.
pub data Cue { frame: Natural, speed: Natural }

// The time between two cues, in which the speed changes evenly. With no frames, it's a jump.
pub data Leg { start: Natural, frames: Natural, first_speed: Natural, last_speed: Natural }

pub data Shot {
  wheels: List<Wheel>,
  fps: AboveZero,
  shutter: Shutter,
  // A speed in meters per second, of which every cue's is a whole multiple.
  tick: AboveZero,
  // The last one is at the end of the shot, just after its last frame.
  cues: List<Cue>,
  // How far the real speed may be off, either way.
  drift: Percent? = none,
}
  where cues.size >= 2,
    cues[0].frame == 0,
    every at in 1..cues.size { cues[at - 1].frame <= cues[at].frame }

pub proof fn Shot.cues_in_order(self, first: Int, last: Int) {
  require 0 <= first <= last < @cues.size

  claim @cues[first].frame <= @cues[last].frame
}

pub fn Shot.frame_count(self) -> Natural { @cues[@cues.size - 1].frame }

pub spec fn Leg.joins(self, first: Cue, last: Cue) -> Bool {
  @start == first.frame
    and @start + @frames == last.frame
    and @first_speed == first.speed
    and @last_speed == last.speed
}

pub fn Shot.legs(self) -> List<Leg> {
  claim result.size == @cues.size - 1
  claim every at, leg in result { leg.joins(@cues[at], @cues[at + 1]) }

  List.filled_by(@cues.size - 1, at => leg_between(@cues[at], @cues[at + 1]))
}

pub fn Shot.leg_at(self, frame: Natural) -> Leg {
  require frame < @frame_count()

  claim result.start <= frame < result.start + result.frames
  claim any at in 1..@cues.size { result.joins(@cues[at - 1], @cues[at]) }
  claim every at in 0..@cues.size - 1 {
    if @cues[at].frame <= frame < @cues[at + 1].frame { result.joins(@cues[at], @cues[at + 1]) }
  }

  next = @cues.partition_point(cue => cue.frame <= frame)
  leg_between(@cues[next - 1], @cues[next])
}

pub fn leg_between(first: Cue, last: Cue) -> Leg {
  Leg {
    start: first.frame,
    frames: last.frame - first.frame,
    first_speed: first.speed,
    last_speed: last.speed,
  }
}

pub fn Shot.seconds_at(self, frame: Natural) -> F64 { F64(frame) / @fps.to_float() }

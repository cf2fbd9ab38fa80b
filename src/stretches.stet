// Groups a wheel's misleading frames into stretches for the report, and counts them for the search.
import ./fraction { Natural }
import ./halves { Probe, Question }
import ./ideal { counts, ramp_of }
import ./look { Band, Look }
import ./motion { Motion }
import ./proofs/halving
import ./runs { Run, are_apart, covers, listed_frames }
import ./shot { Leg, Shot, Wheel }
import ./wide { Wide }

// Frames that all have the same misleading look.
pub type Stretch = Run<Look>

// Returns what the report lists for one wheel.
pub fn of_wheel(shot: Shot, wheel: Wheel) -> List<Stretch> {
  // A frame is listed just if it's misleading, and then with its own look.
  claim every at in 0..shot.cues.size - 1 {
    every frame in shot.cues[at].frame..shot.cues[at + 1].frame {
      lists_rightly(result, frame, ideal.seen_in(shot, wheel, at, frame))
    }
  }

  claim every stretch in result { stretch.first < stretch.end <= shot.frame_count() }

  claim are_apart(result)
  claim listed_frames(result) == ideal.misleading_for(shot, wheel)

  misleading_stretches(motion.looks(shot, wheel))
}

fn misleading_stretches(looks: [Look]) -> List<Stretch> {
  runs.find(looks, seen => seen.is_misleading)
}

spec fn lists_rightly(stretches: [Stretch], frame: Int, seen: Look) -> Bool {
  covers(stretches, frame) == seen.is_misleading and every stretch in stretches {
    if stretch.first <= frame < stretch.end { stretch.value == seen }
  }
}

// Counts a leg's misleading frames. It may stop once it has found `enough`.
pub fn count_misleading(wheel: Motion, leg: Leg, enough: Int) -> Int {
  claim succeeds
  claim counts(result, ideal.misleading_in_ramp(wheel.rate(), wheel.shutter, ramp_of(leg)), enough)

  halves.count(Misleads { wheel, leg }, leg.frames, enough)
}

// Whether a frame misleads as planned.
data Misleads { wheel: read Motion, leg: Leg }

// A frame's look, the whole spokes in its advance and the band of its smear. If two frames agree on
// those, then so do all the frames between them.
data Sighting { look: Look, whole: Wide, band: Band }

Misleads is Question {
  Clue = Sighting

  spec fn is_yes(self, step: Int) -> Bool {
    @leg.frames > 0 and ideal.seen(@wheel.rate(), @wheel.shutter, ramp_of(@leg), step).is_misleading
  }

  spec fn is_true(self, probe: Probe<Sighting>) -> Bool {
    (rate, ramp, step) = (@wheel.rate(), ramp_of(@leg), probe.step)
    step < @leg.frames
      and probe.clue.look == ideal.seen(rate, @wheel.shutter, ramp, step)
      and probe.clue.whole.value() == ideal.advance(rate, ramp, step).whole()
      and probe.clue.band == ideal.smear(rate, @wheel.shutter, ramp, step).band()
      and ideal.advance(rate, ramp, step).top >= 0
  }

  fn probe(self, step: Natural) -> Probe<Sighting> {
    advance = @wheel.advance(@leg, step)
    smear = @wheel.smear(@leg, step)
    seen = look.judge(advance, smear)
    clue = Sighting { look: seen, whole: advance.whole(), band: look.band(smear) }
    Probe { step, is_yes: seen.is_misleading, clue }
  }

  fn are_alike(self, first: Probe<Sighting>, last: Probe<Sighting>) -> Bool {
    if first.clue != last.clue { return false }

    proof halving.all_the_same(@wheel.rate(), @wheel.shutter, ramp_of(@leg), first.step, last.step)
    true
  }
}

import ./fraction { Fraction }
import ./samples { drifting, wagon, wagon_wheel }

fn listed(filmed: Shot) -> List<(Int, Int, List<Look>)> {
  of_wheel(filmed, wagon_wheel())
    .map(run => (Int(run.first), Int(run.end), could_look(filmed, wagon_wheel(), run)))
}

test "a run goes on across a jump, and names its looks in order" {
  // The frames are forward, forward, blurred, backward, stopped and forward.
  speeds = [1060, 440, 2020, 900, 0, 440]
  cues = List.filled_by(12, at => ((at + 1) / 2, speeds[at / 2]))
  expect listed(drifting(wagon(cues), 3))
    == [(0, 3, [:frozen, :flickering, :crawling]), (5, 6, [:flickering])]
}

test "nothing is at risk with no drift, or one of 0%" (speeds: (u16, u16)) {
  filmed = wagon([(0, speeds.0 % 6000), (30, speeds.1 % 6000)])
  expect listed(filmed).is_empty() and listed(drifting(filmed, 0)).is_empty()
}

test "a stop is never at risk" {
  expect listed(drifting(wagon([(0, 0), (5, 0)]), 99)).is_empty()
}

test "a frame in which the speed changes is judged by its own smear" {
  // Each advances 1.4 spokes. Steadily that smears 1 spoke, but from a stop only 5/7.
  steady = wagon([(0, 1400), (1, 1400)], Fraction(5, 7))
  expect listed(drifting(steady, 5)).is_empty()
  expect listed(drifting(wagon([(0, 0), (1, 2800)], steady.shutter), 5)) == [(0, 1, [:flickering])]
}

type Speed = Int where 0 <= it <= 6000
type Frames = Int where 0 <= it <= 200
type Degrees = Int where 1 <= it <= 360
type Drift = Int where 0 <= it <= 99

// Returns the runs, and the number of unsafe frames, from each frame's own sweep.
fn frame_by_frame(filmed: Shot, factors: Factors) -> (List<(Int, Int, List<Look>)>, Int) {
  var runs = List<(Int, Int, List<Look>)>(), unsafe = 0
  for frame, seen in motion.looks(filmed, wagon_wheel()) {
    leg = filmed.leg_at(frame)
    swept = Motion(filmed, wagon_wheel()).sweep(leg, frame - leg.start, factors)
    if swept.hazard(Zone.all) is none { continue }

    unsafe += 1
    if seen.is_misleading { continue }
    if runs.is_empty() or runs[runs.size - 1].1 < frame { runs.push((frame, frame, [])) }

    (first, _, before) = runs.pop() else panic("there's a run")
    zones = Zone.all.filter(zone => before.has(zone.look) or swept.could_look(zone))
    runs.push((first, frame + 1, zones.map(zone => zone.look)))
  }

  (runs, unsafe)
}

test "halving agrees with judging each frame" (
  speeds: [Speed; 3],
  frames: [Frames; 2],
  degrees: Degrees,
  drift: Drift,
) {
  cues = [
    (0, Int(speeds[0])),
    (Int(frames[0]), Int(speeds[1])),
    (frames[0] + frames[1], Int(speeds[2])),
  ]
  for percent in [drift, drift / 10] {
    filmed = drifting(wagon(cues, Fraction(degrees, 360)), percent)
    factors = sweep.factors_within(Fraction(percent))
    counts = filmed.legs()
      .map(leg => count_unsafe(Motion(filmed, wagon_wheel()), leg, Fraction(percent), leg.frames))
    expect (listed(filmed), counts.sum()) == frame_by_frame(filmed, factors)
  }
}

import ./fraction { Fraction }
import ./samples { drifting, wagon, wagon_wheel }
import ./shot { Wheel }

fn limits(percent: Int, degrees: Int) -> Limits {
  Limits { speed: Fraction(percent), shutter: Fraction(degrees, 360) }
}

fn steady(speed: Int) -> Shot { wagon([(0, speed), (24, speed)]) }

// Counts frame by frame, as the report does.
fn misleading_frames(filmed: Shot) -> Int {
  filmed.wheels.flat_map(wheel => motion.looks(filmed, wheel)).count(seen => seen.is_misleading)
}

// Whether it speeds up anywhere that the original slows down, or the reverse.
fn turns_around(tried: Shot, original: Shot) -> Bool {
  for at in 1..original.cues.size {
    gain = original.cues[at].speed - original.cues[at - 1].speed
    if gain * (tried.cues[at].speed - tried.cues[at - 1].speed) < 0 { return true }
  }

  false
}

test "a frozen wheel is sped up just past crawling" {
  expect suggest(steady(1000), limits(10, 270)) == steady(1050)
  expect suggest(steady(1000), limits(5, 180)) == steady(1050)
}

test "a shot that can't be helped, or needs no help, is left alone" {
  expect suggest(steady(1000), limits(4, 300)) == steady(1000)
  expect suggest(steady(750), limits(10, 360)) == steady(750)
  expect suggest(steady(1200), limits(50, 360)) == steady(1200)
}

test "a longer shutter blurs a wheel whose speed can't change" {
  expect suggest(steady(1620), limits(0, 360))
    == Shot { ..steady(1620), shutter: Fraction(200, 360) }
  expect suggest(steady(1620), limits(0, 199)) == steady(1620)
}

test "the smaller of two cures is chosen" {
  expect suggest(steady(1782), limits(10, 360))
    == Shot { ..steady(1782), shutter: Fraction(185, 360) }
  expect suggest(steady(1455), limits(10, 360)) == steady(1448)
}

test "5 degrees of shutter counts the same as 1% of one cue's speed" {
  // Either 3.5% off both cues cures this, or a shutter of 220 degrees.
  shot_at = [180, 190].map(degrees => Shot { ..steady(1495), shutter: Fraction(degrees, 360) })
  expect suggest(shot_at[0], limits(10, 360)) == Shot { ..shot_at[0], cues: steady(1443).cues }
  expect suggest(shot_at[1], limits(10, 360)) == Shot { ..shot_at[1], shutter: Fraction(220, 360) }
}

type Speed = Int where 0 <= it <= 4000
type Frames = Int where 0 <= it <= 200
type Degrees = Int where 1 <= it <= 360

test "counting by halves agrees with counting each frame" (
  first: Speed,
  last: Speed,
  frames: Frames,
  degrees: Degrees,
) {
  filmed = wagon([(0, first), (frames, last)], Fraction(degrees, 360))
  expect count_misleading(Motion(filmed, wagon_wheel()), filmed.legs()[0], filmed.frame_count())
    == misleading_frames(filmed)
}

test "and on a ramp whose two ends look the same, but whose middle doesn't" {
  (first, last, degrees, ends) = each(
    (1520, 1950, 210, Look.backward),
    (1950, 1520, 210, Look.backward),
    (2100, 2800, 360, Look.blurred),
    (2800, 2100, 360, Look.blurred),
  )

  filmed = wagon([(0, first), (100, last)], Fraction(degrees, 360))
  looks = motion.looks(filmed, wagon_wheel())
  expect looks[0] == ends and looks[99] == ends
  expect 0 < misleading_frames(filmed) < 100
  expect count_misleading(Motion(filmed, wagon_wheel()), filmed.legs()[0], filmed.frame_count())
    == misleading_frames(filmed)
}

// Speeds on and near the edges of the looks. With so few, steady legs are common.
table Pace | speed: Int {
  stop     | 0
  walk     | 453
  trot     | 1000
  canter   | 1042
  gallop   | 1460
  bolt     | 1790
  runaway  | 2210
}

type FewFrames = Int where 0 <= it <= 12

test "no other choice of speeds and shutter is better" (paces: [Pace; 3], lengths: [FewFrames; 2]) {
  frames = [0, Int(lengths[0]), lengths[0] + lengths[1]]
  original = Shot {
    ..wagon(List.filled_by(3, at => (frames[at], paces[at].speed))),
    wheels: [wagon_wheel(), Wheel { name: "front", spokes: 10, circumference: Fraction(12, 5) }],
  }

  allowed = limits(1, 190)
  suggested = suggest(original, allowed)
  speeds = original.cues.map(cue => choices.speeds_near(cue.speed, allowed.speed))
  var all_costs = List<(Int, Int)>(), suggested_cost: (Int, Int)? = none
  for shutter in choices.shutters_from(original.shutter, allowed.shutter) {
    for a in speeds[0] {
      for b in speeds[1] {
        for c in speeds[2] {
          if paces[0] == paces[1] and a != b or paces[1] == paces[2] and b != c { continue }

          cues = [(frames[0], Int(a.speed)), (frames[1], Int(b.speed)), (frames[2], Int(c.speed))]
          tried = Shot { ..wagon(cues, shutter.shutter), wheels: original.wheels }
          if turns_around(tried, original) { continue }

          cost = (misleading_frames(tried), shutter.effort + a.effort + b.effort + c.effort)
          all_costs.push(cost)
          if tried == suggested { suggested_cost = cost }
        }
      }
    }
  }

  expect suggested_cost == all_costs.min()
  expect suggested == original or misleading_frames(suggested) < misleading_frames(original)
}

// Measures a change as NOTES.md does, in percent of one cue's speed, without `choices`' efforts.
fn size_of_change(original: Shot, changed: Shot) -> F64 {
  var size = 360.0 * (changed.shutter.to_float() - original.shutter.to_float()) / 5.0
  for at, cue in original.cues {
    size += 100.0 * F64((changed.cues[at].speed - cue.speed).abs()) / F64(cue.speed)
  }

  size
}

// Just below these, a little more speed or shutter blurs the wheel.
type NearlyBlurred = Int where 1710 <= it <= 1800
type Tenths = Int where 0 <= it <= 49

test "no cure is smaller, even if the shutter and the limits are between steps" (
  speed: NearlyBlurred,
  past_175: Tenths,
  past_185: Tenths,
  percent: Tenths,
) {
  original = Shot { ..steady(speed), shutter: Fraction(1750 + past_175, 3600) }
  allowed = Limits { speed: Fraction(percent, 10), shutter: Fraction(1850 + past_185, 3600) }
  suggested = suggest(original, allowed)
  for shutter in choices.shutters_from(original.shutter, allowed.shutter) {
    for choice in choices.speeds_near(speed, allowed.speed) {
      tried = Shot { ..steady(choice.speed), shutter: shutter.shutter }
      if misleading_frames(tried) > misleading_frames(suggested) { continue }

      // Each part of a change is measured to within a millionth.
      expect size_of_change(original, suggested) < size_of_change(original, tried) + 0.0004
    }
  }
}

// Here a speed of 10 is one spoke per frame. With such coarse ticks, a wide limit has few choices.
type CoarseSpeed = Int where 0 <= it <= 24
type FastSpeed = Int where 15 <= it <= 60
type WidePercent = Int where 0 <= it <= 15
type Legs = List<(FewFrames, CoarseSpeed?)> where 1 <= it.size <= 5

fn coarse(cues: [(Int, Int)], degrees: Int) -> Shot {
  Shot {
    ..wagon(cues, Fraction(degrees, 360)),
    wheels: [wagon_wheel(), Wheel { name: "front", spokes: 10, circumference: Fraction(13, 5) }],
    tick: Fraction(6, 10),
  }
}

// Returns every schedule of whole ticks within the limit that keeps a steady speed steady.
fn all_schedules(cues: [(Int, Int)], percent: Int) -> List<List<(Int, Int)>> {
  var schedules: List<List<(Int, Int)>> = [[]]
  for at, (frame, speed) in cues {
    reach = speed * percent / 100
    schedules = schedules.flat_map(before => {
      if at > 0 and cues[at - 1].1 == speed { return [before + [(frame, before[at - 1].1)]] }
      List.filled_by(2 * reach + 1, step => before + [(frame, speed - reach + step)])
    })
  }

  schedules
}

// This lists the combinations without `choices`, and counts them without `search`.
fn expect_fewest(cues: [(Int, Int)], percent: Int) {
  original = coarse(cues, 180)
  suggested = suggest(original, limits(percent, 183))
  shots = all_schedules(cues, percent)
    .flat_map(tried => [coarse(tried, 180), coarse(tried, 183)])
    .filter(filmed => not turns_around(filmed, original))
  expect shots.has(suggested)
  expect shots.map(filmed => misleading_frames(filmed)).min() == misleading_frames(suggested)
  expect suggested == original or misleading_frames(suggested) < misleading_frames(original)
}

test "no schedule within a wide limit is better" (
  start: CoarseSpeed,
  legs: Legs,
  percent: WidePercent,
) {
  var cues: List<(Int, Int)> = [(0, Int(start))]
  for (frames, speed) in legs {
    last = cues[cues.size - 1]
    cues.push((last.0 + frames, speed else last.1))  // With no speed, the leg is steady.
  }

  expect_fewest(cues, percent)
}

test "nor is one on ramps that go in and out of blur" (first: FastSpeed, last: FastSpeed) {
  expect_fewest([(0, Int(first)), (40, Int(last)), (45, Int(first))], 4)
}

test "nor is one for seven cues with a stop and a jump, or within 60%" {
  expect_fewest([(0, 0), (5, 10), (9, 10), (9, 17), (15, 8), (19, 15), (22, 15)], 20)
  expect_fewest([(0, 10), (6, 7), (12, 16)], 60)
}

// Counts frame by frame, as the report does.
fn score(filmed: Shot) -> Int {
  runs = filmed.wheels.flat_map(wheel => risks.of_wheel(filmed, wheel))
  2 * misleading_frames(filmed) + runs.sum(run => run.end - run.first)
}

test "a cure leaves room for the drift, which may go past the speed limit" {
  expect suggest(drifting(steady(1000), 2), limits(10, 180)) == drifting(steady(1075), 2)
  expect suggest(drifting(steady(1050), 2), limits(3, 180)) == drifting(steady(1076), 2)
}

test "a wheel is put at risk if that's all that the limits allow" {
  expect suggest(drifting(steady(1000), 2), limits(6, 180)) == drifting(steady(1050), 2)
}

type Drift = Int where 0 <= it <= 12

data Outcome { misleading: Int, score: Int, effort: Int }

// Measures a change in millionths of one cue's speed, of which a degree of shutter is 2,000.
fn outcome(filmed: Shot, original: Shot) -> Outcome {
  var effort = 720_000 * filmed.shutter.top / filmed.shutter.bottom
    - 720_000 * original.shutter.top / original.shutter.bottom
  for at, cue in original.cues {
    if cue.speed > 0 {
      effort += 1_000_000 * (filmed.cues[at].speed - cue.speed).abs() / cue.speed
    }
  }

  Outcome { misleading: misleading_frames(filmed), score: score(filmed), effort }
}

// Picks among these shots as README.md says to, and checks that the suggestion is such a pick.
// Returns whether the one with the lowest score had to be dropped.
fn expect_best(original: Shot, suggested: Shot, shots: [Shot]) -> Bool {
  own = outcome(original, original)
  tried = shots.filter(filmed => not turns_around(filmed, original))
  outcomes = tried
    .map(filmed => outcome(filmed, original))
    .filter(each => own.misleading > 0 or each.misleading == 0)

  clearest = outcomes.min_by(
    each => (each.misleading, each.score - 2 * each.misleading, each.effort)
  ) else panic("the original is tried")
  in_its_place = if clearest.score < own.score { clearest } else { own }

  // Shots with the same score and effort may differ in their misleading frames.
  lowest = outcomes.map(each => (each.score, each.effort)).min()
  picks = outcomes.filter(each => (each.score, each.effort) == lowest)
  right =
    picks.map(pick => if 4 * pick.misleading > 5 * own.misleading { in_its_place } else { pick })
  expect tried.has(suggested)
  expect right.has(outcome(suggested, original))
  expect suggested == original or score(suggested) < own.score
  not picks.has(outcome(suggested, original))
}

test "with a drift, no other choice is better, or as good for less" (
  paces: [Pace; 2],
  frames: FewFrames,
  drift: Drift,
) {
  original = Shot {
    ..drifting(wagon([(0, paces[0].speed), (frames, paces[1].speed)]), drift),
    wheels: [wagon_wheel(), Wheel { name: "front", spokes: 10, circumference: Fraction(12, 5) }],
  }

  allowed = limits(2, 190)
  var shots = List<Shot>()
  for shutter in choices.shutters_from(original.shutter, allowed.shutter) {
    for a in choices.speeds_near(paces[0].speed, allowed.speed) {
      for b in choices.speeds_near(paces[1].speed, allowed.speed) {
        if paces[0] == paces[1] and a != b { continue }

        cues = wagon([(0, Int(a.speed)), (frames, Int(b.speed))]).cues
        shots.push(Shot { ..original, shutter: shutter.shutter, cues })
      }
    }
  }

  _ = expect_best(original, suggest(original, allowed), shots)
}

fn expect_best_within(cues: [(Int, Int)], percent: Int, drift: Int) -> Bool {
  original = drifting(coarse(cues, 180), drift)
  shots = all_schedules(cues, percent)
    .flat_map(tried => [drifting(coarse(tried, 180), drift), drifting(coarse(tried, 183), drift)])
  expect_best(original, suggest(original, limits(percent, 183)), shots)
}

test "nor is any schedule within a wide limit" (
  speeds: [CoarseSpeed; 3],
  lengths: [FewFrames; 2],
  percent: WidePercent,
  drift: Drift,
) {
  cues = [
    (0, Int(speeds[0])),
    (Int(lengths[0]), Int(speeds[1])),
    (lengths[0] + lengths[1], Int(speeds[2])),
  ]
  _ = expect_best_within(cues, percent, drift)
}

test "nor is one for a start from a stop, where the lowest score can mislead too much" {
  var dropped = 0
  for speed in 10..=60 {
    for ramp in [2, 4, 7] {
      for drift in [3, 5, 8, 12] {
        cues = [(0, 0), (ramp, speed), (12, speed)]
        if expect_best_within(cues, 10, drift) { dropped += 1 }
      }
    }
  }

  expect dropped > 0  // Drawn shots seldom get there.
}

test "nor is one that takes more than a small change" (speeds: [CoarseSpeed; 2], drift: Drift) {
  _ = expect_best_within([(0, Int(speeds[0])), (6, Int(speeds[1])), (8, Int(speeds[1]))], 40, drift)
}

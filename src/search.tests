import ./fraction { Fraction }
import ./motion
import ./risks
import ./samples { drifting, wagon, wagon_wheel }
import ./shot { Shutter, Wheel }

fn limits(percent: Int, degrees: Int) -> Limits {
  Limits { speed: Fraction(percent), shutter: Fraction(degrees, 360) }
}

fn steady(speed: Int) -> Shot { wagon([(0, speed), (24, speed)]) }

// Counts frame by frame, as the report does.
fn misleading_frames(filmed: Shot) -> Int {
  filmed.wheels.flat_map(wheel => motion.looks(filmed, wheel)).count(seen => seen.is_misleading)
}

test "a frozen wheel is sped up just past crawling" {
  expect suggest(steady(1000), limits(10, 270)) == steady(1050)
  expect suggest(steady(1000), limits(5, 180)) == steady(1050)
}

test "a shot that can't be helped, or needs no help, is left alone" {
  expect suggest(steady(1000), limits(4, 300)) == steady(1000)
  expect suggest(steady(750), limits(10, 360)) == steady(750)
  expect suggest(steady(1200), limits(50, 360)) == steady(1200)
}

test "a longer shutter blurs a wheel whose speed can't change" {
  expect suggest(steady(1620), limits(0, 360))
    == Shot { ..steady(1620), shutter: Fraction(200, 360) }
  expect suggest(steady(1620), limits(0, 199)) == steady(1620)
}

test "the smaller of two cures is chosen" {
  expect suggest(steady(1782), limits(10, 360))
    == Shot { ..steady(1782), shutter: Fraction(185, 360) }
  expect suggest(steady(1455), limits(10, 360)) == steady(1448)
}

test "5 degrees of shutter counts the same as 1% of one cue's speed" {
  // Either 3.5% off both cues cures this, or a shutter of 220 degrees.
  shot_at = [180, 190].map(degrees => Shot { ..steady(1495), shutter: Fraction(degrees, 360) })
  expect suggest(shot_at[0], limits(10, 360)) == Shot { ..shot_at[0], cues: steady(1443).cues }
  expect suggest(shot_at[1], limits(10, 360)) == Shot { ..shot_at[1], shutter: Fraction(220, 360) }
}

test "a cure leaves room for the drift, which may go past the speed limit" {
  expect suggest(drifting(steady(1000), 2), limits(10, 180)) == drifting(steady(1075), 2)
  expect suggest(drifting(steady(1050), 2), limits(3, 180)) == drifting(steady(1076), 2)
}

test "a wheel is put at risk if that's all that the limits allow" {
  expect suggest(drifting(steady(1000), 2), limits(6, 180)) == drifting(steady(1050), 2)
}

// The rest of these tests compare the suggestion with every combination of speeds and shutter.

// Returns each shot that has one of these shutters and one of each cue's speeds, apart from those
// that make a steady speed unsteady or reverse a change of speed.
fn combinations(original: Shot, shutters: [Shutter], speeds: [List<Int>]) -> List<Shot> {
  var schedules: List<List<Cue>> = [[]]
  for at, cue in original.cues {
    schedules = schedules.flat_map(before => {
      speeds[at]
        .filter(speed => {
          if at == 0 { return true }

          gain = cue.speed - original.cues[at - 1].speed
          new_gain = speed - before[at - 1].speed
          new_gain == 0 or gain * new_gain > 0
        })
        .map(speed => before + [Cue { frame: cue.frame, speed }])
    })
  }

  schedules.flat_map(cues => shutters.map(shutter => Shot { ..original, shutter, cues }))
}

data Outcome { misleading: Int, score: Int, change: Int }

// Counts frame by frame, as the report does. It measures a change as NOTES.md does, without
// `choices`' efforts, in millionths of one cue's speed. A degree of shutter is 2,000 of those.
fn outcome(filmed: Shot, original: Shot) -> Outcome {
  var change = 720_000 * filmed.shutter.top / filmed.shutter.bottom
    - 720_000 * original.shutter.top / original.shutter.bottom
  for at, cue in original.cues {
    if cue.speed > 0 {
      change += 1_000_000 * (filmed.cues[at].speed - cue.speed).abs() / cue.speed
    }
  }

  misleading = misleading_frames(filmed)
  at_risk =
    filmed.wheels.flat_map(wheel => risks.of_wheel(filmed, wheel)).sum(run => run.end - run.first)
  Outcome { misleading, score: 2 * misleading + at_risk, change }
}

// Picks among these shots as README.md says to, and checks that the suggestion is such a pick.
// Returns whether the one with the lowest score had to be dropped.
fn expect_best(original: Shot, allowed: Limits, tried: [Shot]) -> Bool {
  own = outcome(original, original)
  outcomes = tried
    .map(filmed => outcome(filmed, original))
    .filter(each => own.misleading > 0 or each.misleading == 0)

  clearest = outcomes.min_by(
    each => (each.misleading, each.score - 2 * each.misleading, each.change)
  ) else panic("the original is tried")
  in_its_place = if clearest.score < own.score { clearest } else { own }

  // Shots with the same score and change may differ in their misleading frames.
  lowest = outcomes.map(each => (each.score, each.change)).min()
  picks = outcomes.filter(each => (each.score, each.change) == lowest)
  right =
    picks.map(pick => if 4 * pick.misleading > 5 * own.misleading { in_its_place } else { pick })

  suggested = suggest(original, allowed)
  found = outcome(suggested, original)
  expect tried.has(suggested)
  expect right.has(found)
  expect suggested == original or found.score < own.score
  not picks.has(found)
}

// Tries the speeds and shutters that `choices` offers.
fn expect_best_choice(original: Shot, allowed: Limits) {
  shutters = choices.shutters_from(original.shutter, allowed.shutter).map(choice => choice.shutter)
  speeds = original.cues.map(
    cue => choices.speeds_near(cue.speed, allowed.speed).map(choice => Int(choice.speed))
  )
  _ = expect_best(original, allowed, combinations(original, shutters, speeds))
}

// Speeds on and near the edges of the looks. With so few, steady legs are common.
table Pace | speed: Int {
  stop     | 0
  walk     | 453
  trot     | 1000
  canter   | 1042
  gallop   | 1460
  bolt     | 1790
  runaway  | 2210
}

type FewFrames = Int where 0 <= it <= 12
type Drift = Int where 0 <= it <= 12

fn two_wheeled(cues: [(Int, Int)], front_size: Fraction) -> Shot {
  front = Wheel { name: "front", spokes: 10, circumference: front_size }
  Shot { ..wagon(cues), wheels: [wagon_wheel(), front] }
}

test "no other choice of speeds and shutter is better" (paces: [Pace; 3], lengths: [FewFrames; 2]) {
  frames = [0, Int(lengths[0]), lengths[0] + lengths[1]]
  cues = List.filled_by(3, at => (frames[at], paces[at].speed))
  expect_best_choice(two_wheeled(cues, Fraction(12, 5)), limits(1, 190))
}

test "with a drift, no other choice is better, or as good for less" (
  paces: [Pace; 2],
  frames: FewFrames,
  drift: Drift,
) {
  cues = [(0, paces[0].speed), (Int(frames), paces[1].speed)]
  expect_best_choice(drifting(two_wheeled(cues, Fraction(12, 5)), drift), limits(2, 190))
}

// Just below these, a little more speed or shutter blurs the wheel.
type NearlyBlurred = Int where 1710 <= it <= 1800
type Tenths = Int where 0 <= it <= 49

test "no cure is smaller, even if the shutter and the limits are between steps" (
  speed: NearlyBlurred,
  past_175: Tenths,
  past_185: Tenths,
  percent: Tenths,
) {
  expect_best_choice(
    Shot { ..steady(speed), shutter: Fraction(1750 + past_175, 3600) },
    Limits { speed: Fraction(percent, 10), shutter: Fraction(1850 + past_185, 3600) },
  )
}

// Here a speed of 10 is one spoke per frame. With such coarse ticks, a wide limit has few choices.
fn coarse(cues: [(Int, Int)]) -> Shot {
  Shot { ..two_wheeled(cues, Fraction(13, 5)), tick: Fraction(6, 10) }
}

// Tries every whole number of ticks within the limit, and so doesn't rely on `choices`.
fn expect_best_within(original: Shot, percent: Int) -> Bool {
  allowed = limits(percent, 183)
  speeds = original.cues.map(cue => {
    reach = cue.speed * percent / 100
    List.filled_by(2 * reach + 1, step => cue.speed - reach + step)
  })

  expect_best(
    original,
    allowed,
    combinations(original, [original.shutter, allowed.shutter], speeds),
  )
}

type CoarseSpeed = Int where 0 <= it <= 24
type FastSpeed = Int where 15 <= it <= 60
type WidePercent = Int where 0 <= it <= 15
type Legs = List<(FewFrames, CoarseSpeed?)> where 1 <= it.size <= 5

test "no schedule within a wide limit is better" (
  start: CoarseSpeed,
  legs: Legs,
  percent: WidePercent,
) {
  var cues: List<(Int, Int)> = [(0, Int(start))]
  for (frames, speed) in legs {
    last = cues[cues.size - 1]
    cues.push((last.0 + frames, speed else last.1))  // With no speed, the leg is steady.
  }

  _ = expect_best_within(coarse(cues), percent)
}

test "no schedule is better on ramps that go in and out of blur" (
  first: FastSpeed,
  last: FastSpeed,
) {
  _ = expect_best_within(coarse([(0, Int(first)), (40, Int(last)), (45, Int(first))]), 4)
}

test "no schedule is better for seven cues with a stop and a jump, or within 60%" {
  seven = coarse([(0, 0), (5, 10), (9, 10), (9, 17), (15, 8), (19, 15), (22, 15)])
  _ = expect_best_within(seven, 20)
  _ = expect_best_within(coarse([(0, 10), (6, 7), (12, 16)]), 60)
}

test "with a drift, no schedule within a wide limit is better" (
  speeds: [CoarseSpeed; 3],
  lengths: [FewFrames; 2],
  percent: WidePercent,
  drift: Drift,
) {
  frames = [0, Int(lengths[0]), lengths[0] + lengths[1]]
  cues = List.filled_by(3, at => (frames[at], Int(speeds[at])))
  _ = expect_best_within(drifting(coarse(cues), drift), percent)
}

test "with a drift, the right schedule is picked from a stop, where the lowest score can mislead" {
  var dropped = 0
  for speed in 10..=60 {
    for ramp in [2, 4, 7] {
      for drift in [3, 5, 8, 12] {
        original = drifting(coarse([(0, 0), (ramp, speed), (12, speed)]), drift)
        if expect_best_within(original, 10) { dropped += 1 }
      }
    }
  }

  expect dropped > 0  // Drawn shots seldom get there.
}

test "with a drift, no schedule is better where a cure takes more than a small change" (
  speeds: [CoarseSpeed; 2],
  drift: Drift,
) {
  cues = [(0, Int(speeds[0])), (6, Int(speeds[1])), (8, Int(speeds[1]))]
  _ = expect_best_within(drifting(coarse(cues), drift), 40)
}

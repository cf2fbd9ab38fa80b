import ./look { Zone }
import ./samples { wagon, wagon_wheel }
import ./shot { Cue }

test "one spoke per frame is frozen, and the speeds on either side of it aren't" {
  expect looks(wagon([(0, 1000), (2, 1000)]), wagon_wheel()) == [:frozen, :frozen]
  expect looks(wagon([(0, 999), (1, 999)]), wagon_wheel()) == [:backward]
  expect looks(wagon([(0, 1001), (1, 1001)]), wagon_wheel()) == [:crawling]
}

test "a wheel freezes at a frame rate that no float can hold" {
  wheel = Wheel { name: "rear", spokes: 12, circumference: Fraction(3003, 1000) }
  video = Shot { ..wagon([(0, 1000), (1, 1000)]), fps: Fraction(24_000, 1001) }
  expect looks(video, wheel) == [:frozen]
}

test "a wagon that speeds up passes through each look" {
  // The advances are 0.25, 0.5, 0.75 and so on.
  expect looks(wagon([(0, 125), (9, 2375)]), wagon_wheel()) == [
    :forward,
    :flickering,
    :backward,
    :frozen,
    :forward,
    :flickering,
    :backward,
    :frozen,
    :blurred,
  ]
}

test "a jump in speed takes no frames" {
  expect looks(wagon([(0, 0), (1, 0), (1, 900), (2, 900)]), wagon_wheel()) == [:stopped, :backward]
}

test "products too long for the machine's integers are still exact" {
  long = Fraction(Int.max_value(), Int.max_value() - 1)
  wheel = Wheel { ..wagon_wheel(), circumference: long }
  at_rate = [long, Fraction(Int.max_value() - 1, Int.max_value()), Fraction(1)].map(fps => {
    looks(Shot { ..wagon([(0, 1), (1, 1)]), fps, tick: Fraction(1, 12) }, wheel)[0]
  })

  expect at_rate == [:backward, :frozen, :backward]
}

type Small = Int where 1 <= it <= 40

test "turns agree with the schoolbook distance, v t + a t t / 2" (
  speeds: (u8, u8),
  frames: Small,
  spokes: Small,
  size: (Small, Small),
  rate: (Small, Small),
  open: Small,
) {
  wheel = Wheel { name: "any", spokes, circumference: Fraction(size.0, size.1) }
  filmed = Shot {
    wheels: [wheel],
    fps: Fraction(rate.0, rate.1),
    shutter: Fraction(open, 40),
    tick: Fraction(5, 18),
    cues: [Cue { frame: 0, speed: speeds.0 }, Cue { frame: frames, speed: speeds.1 }],
  }

  frame_time = F64(rate.1) / F64(rate.0)
  speed = F64(speeds.0) / 3.6
  acceleration = (F64(speeds.1) / 3.6 - speed) / (F64(frames) * frame_time)
  gap = F64(size.0) / F64(size.1) / F64(spokes)
  for step in 0..frames {
    turned = [0.0, F64(open) / 40.0, 1.0].map(part => {
      time = (F64(step) + part) * frame_time
      (speed * time + acceleration * time * time / 2.0) / gap
    })

    motion = Motion(filmed, wheel)
    leg = filmed.legs()[0]
    expect (motion.smear(leg, step).to_float() - (turned[1] - turned[0])).abs() < 1e-6
    expect (motion.advance(leg, step).to_float() - (turned[2] - turned[0])).abs() < 1e-6
  }
}

test "each frame's position is exactly the last one's plus its advance" (legs: [(u8, u16); 4]) {
  var cues: List<(Int, Int)> = [(0, 700)]
  for (frames, speed) in legs { cues.push((cues[cues.size - 1].0 + frames % 5, Int(speed))) }

  filmed = wagon(cues)
  var expected = Spokes { parts: Wide(0), per_spoke: Wide(1) }
  for frame in 0..filmed.frame_count() {
    expect position(filmed, wagon_wheel(), frame).in_lowest_terms() == expected

    leg = filmed.leg_at(frame)
    advance = Motion(filmed, wagon_wheel()).advance(leg, frame - leg.start)
    expected = Spokes {
      parts: expected.parts.times(advance.per_spoke).plus(advance.parts.times(expected.per_spoke)),
      per_spoke: expected.per_spoke.times(advance.per_spoke),
    }.in_lowest_terms()
  }
}

test "with no drift, a frame could take just its own look" (speeds: (u16, u16), open: Small) {
  filmed = wagon([(0, speeds.0 % 6000), (9, speeds.1 % 6000)], Fraction(open, 40))
  for step, seen in looks(filmed, wagon_wheel()) {
    swept =
      Motion(filmed, wagon_wheel()).sweep(filmed.legs()[0], step, sweep.factors_within(Fraction(0)))
    for zone in Zone.all { expect swept.could_look(zone) == (zone.look == seen) }
  }
}

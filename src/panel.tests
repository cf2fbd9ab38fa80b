import ./samples { drifting, wagon, wagon_wheel }

fn picture(filmed: Shot, frame: Int) -> Canvas {
  Panel("test", filmed, :meters_per_second).draw(frame)
}

// Returns the brightness around a circle through the spokes, clockwise from three o'clock. It has
// 60 samples for each spoke.
fn circle(page: Canvas, wheel: Exposure) -> List<F64> {
  samples = 60 * wheel.spokes
  List.filled_by(samples, at => {
    angle = tau * F64(at) / F64(samples)
    x = wheel.x + 0.45 * wheel.radius * angle.cos()
    y = wheel.y + 0.45 * wheel.radius * angle.sin()
    F64(page.at(x.to_int_clamped(), y.to_int_clamped()).g)
  })
}

// Does what the eye does: finds the shift within half a spoke that best lines up two pictures.
// Returns it for each wheel, in spokes, clockwise.
fn seen_shifts(filmed: Shot, frame: Int) -> List<F64> {
  pages = [picture(filmed, frame), picture(filmed, frame + 1)]
  exposures(filmed, 0).map(wheel => {
    (before, after) = (circle(pages[0], wheel), circle(pages[1], wheel))
    size = before.size
    errors = List.filled_by(60, shift => {
      List
        .filled_by(size, at => (after[(at + size - 30 + shift) % size] - before[at]).powi(2))
        .sum()
    })

    F64((errors.find_min_by(error => error) else panic("there are shifts")) - 30) / 60.0
  })
}

test "the spokes in the pictures move as the report says" {
  (speed, seen, shift) = each(
    (200, Look.forward, 0.2),
    (700, Look.backward, -0.3),
    (900, Look.backward, -0.1),
    (1000, Look.frozen, 0.0),
    (1250, Look.forward, 0.25),
  )

  filmed = wagon([(0, speed), (24, speed)], Fraction(1, 4))
  expect motion.looks(filmed, wagon_wheel())[7] == seen
  expect (seen_shifts(filmed, 7)[0] - shift).abs() < 0.02
}

// At a speed of 1000, these advance by 1, 0.8 and 1.2 spokes per frame.
fn three_wheels(cues: [(Int, Int)]) -> Shot {
  Shot {
    ..wagon(cues, Fraction(1, 8)),
    wheels: [
      wagon_wheel(),
      Wheel { name: "middle", spokes: 8, circumference: Fraction(5, 2) },
      Wheel { name: "front", spokes: 12, circumference: Fraction(5, 2) },
    ],
  }
}

test "each of several wheels moves its own way, while the speed changes" {
  // In each schedule, frame 3 has an average speed of 1000.
  filmed = three_wheels(
    each<List<(Int, Int)>>(
      [(0, 930), (8, 1090)],
      [(0, 1070), (8, 910)],
      [(0, 0), (3, 410), (3, 990), (6, 1050)],
      [(0, 1070), (4, 990), (9, 1200)],
    )
  )

  expect filmed.wheels.map(wheel => motion.looks(filmed, wheel)[3])
    == [:frozen, :backward, :forward]
  shifts = seen_shifts(filmed, 3)
  for at, expected in [0.0, -0.2, 0.2] { expect (shifts[at] - expected).abs() < 0.02 }
}

type FewFrames = Int where 0 <= it <= 4
type Speed = Int where 0 <= it <= 3000

test "every wheel is placed by the distance along the road" (
  start: Speed,
  legs: [(FewFrames, Speed); 4],
) {
  var cues: List<(Int, Int)> = [(0, Int(start))]
  for (frames, speed) in legs { cues.push((cues[cues.size - 1].0 + frames, Int(speed))) }

  // Distances are in thousandths of the first wheel's gap, and times in frames.
  filmed = three_wheels(cues)
  var road = 0.0
  for at in 1..cues.size {
    ((first, from), (end, to)) = (cues[at - 1], cues[at])
    for frame in first..end {
      gain = F64(to - from) / F64(end - first)
      speed = F64(from) + gain * F64(frame - first)
      wheels = exposures(filmed, frame)
      for which, spokes in [0.001, 0.0008, 0.0012] {
        error = wheels[which].phase - road * spokes
        expect (error - error.round()).abs() < 1e-9
        expect (wheels[which].smear - (speed / 8.0 + gain / 128.0) * spokes).abs() < 1e-9
      }

      road += speed + gain / 2.0
    }
  }
}

test "each wheel's label and timeline have the colors of its own looks" {
  filmed = three_wheels([(0, 0), (1, 0), (1, 1000), (2, 1000), (2, 700), (3, 700)])
  looks: [[Look; 3]; 3] = [
    [:stopped, :frozen, :backward],
    [:stopped, :backward, :backward],
    [:stopped, :forward, :backward],
  ]

  page = picture(filmed, 1)
  for wheel, seen in looks {
    top = 450 + 86 * wheel / 3
    expect List.filled_by(100, x => page.at(364 + x, top + 6)).has(shading.srgb(color_of(seen[1])))
    for frame in 0..3 {
      expect page.at(40 + 150 * frame, top + 20) == shading.srgb(color_of(seen[frame]))
    }
  }
}

test "the caption has the speed as the frame starts, and the shutter's angle" {
  var expected = Canvas(width, height, backdrop)
  lettering.write(edit expected, "7.50 m/s", margin, 39.0, 2.0, dim)
  write_at_right(edit expected, "shutter 172.8 deg", 39.0, 2.0, dim)

  page = picture(wagon([(0, 0), (4, 1000), (8, 2000)], Fraction(12, 25)), 5)
  for y in 39..60 {
    expect List.filled_by(width, x => page.at(x, y))
      == List.filled_by(width, x => expected.at(x, y))
  }
}

test "a frozen wheel hasn't drifted an hour later, though the road has moved" {
  filmed = wagon([(0, 1000), (86_401, 1000)])
  expect exposures(filmed, 86_400) == exposures(filmed, 0)

  first = picture(filmed, 0)
  last = picture(filmed, 86_400)
  expect List.filled_by(width, x => first.at(x, 420) != last.at(x, 420)).has(true)
}

test "one misleading frame in a long shot shows on the timeline" {
  filmed = wagon([(0, 200), (5001, 200), (5001, 900), (5002, 900), (5002, 200), (10_000, 200)])
  page = picture(filmed, 0)
  expect List.filled_by(width, x => page.at(x, 475)).count(color => color.r > 0.8 and color.g < 0.2)
    == 1
}

test "any number of wheels fits in the view" {
  count = each(1, 3, 7, 200)
  wheels = List.filled_by(count, at => Wheel {
    name: "w{at}",
    spokes: at + 1,
    circumference: Fraction(at % 3 + 1),
  })

  filmed = Shot { ..wagon([(0, 0), (2, 900)]), wheels }
  expect picture(filmed, 1).width == width
  expect exposures(filmed, 1).all(wheel => {
    wheel.x - wheel.radius > view.left
      and wheel.x + wheel.radius < view.right
      and wheel.y - wheel.radius > view.top
  })
}

fn pixels(page: Canvas, top: Int, bottom: Int) -> List<Rgb> {
  List.filled_by(width * (bottom - top), at => page.at(at % width, top + at / width))
}

test "a frame at risk says so after its look, clear of a long name, and is drawn as planned" {
  (speed, name, label, color) = each(
    (1060, "the_near_rear_wheel_o", "forward at risk", at_risk),
    (1990, "the_near_rear_wheel_o", "blurred at risk", at_risk),
    (1200, "the_near_rear_wheel_of_t", "forward", shading.srgb(color_of(:forward))),
    (1040, "the_near_rear_wheel_of_t", "crawling", shading.srgb(color_of(:crawling))),
  )

  var expected = Canvas(width, height, backdrop)
  lettering.write(edit expected, name, margin, 450.0, 2.0, bright)
  write_at_right(edit expected, label, 450.0, 2.0, color)
  expect lettering.width("{name} {label}", 2.0) <= F64(width) - 2.0 * margin

  wheel = Wheel { ..wagon_wheel(), name: "the_near_rear_wheel_of_the_coach" }
  planned = Shot {
    ..wagon([(0, 440), (1, 440), (1, speed), (2, speed), (2, 440), (3, 440)]),
    wheels: [wheel],
  }

  page = picture(drifting(planned, 3), 1)
  expect pixels(page, 450, 465) == pixels(expected, 450, 465)
  expect pixels(page, 0, 450) == pixels(picture(planned, 1), 0, 450)
}

test "in a column of the timeline, a misleading frame wins, and then one at risk" {
  // Frames 3001 and 5001 are at risk, and 5002 is backward.
  var cues: List<(Int, Int)> = [(0, 200)]
  for (frame, speed) in [(3001, 440), (3002, 200), (5001, 440), (5002, 900), (5003, 200)] {
    cues.extend([(frame, cues[cues.size - 1].1), (frame, speed)])
  }

  cues.push((10_000, 200))
  bar = pixels(picture(drifting(wagon(cues), 3), 0), 475, 476)
  expect bar.count(color => color == at_risk) == 1 and bar[150] == at_risk
  expect bar[240] == shading.srgb(color_of(:backward))
  expect Look.all.all(seen => shading.srgb(color_of(seen)) != at_risk)
}

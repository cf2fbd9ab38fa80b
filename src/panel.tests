import ./samples { wagon, wagon_wheel }

fn picture(filmed: Shot, frame: Int) -> Canvas {
  Panel("test", filmed, :meters_per_second).draw(frame)
}

// Returns the brightness around a circle through the spokes, clockwise from three o'clock.
fn circle(filmed: Shot, frame: Int) -> List<F64> {
  page = picture(filmed, frame)
  wheel = exposures(filmed, 0)[0]
  List.filled_by(720, at => {
    angle = tau * F64(at) / 720.0
    x = wheel.x + 0.45 * wheel.radius * angle.cos()
    y = wheel.y + 0.45 * wheel.radius * angle.sin()
    F64(page.at(x.to_int_clamped(), y.to_int_clamped()).g)
  })
}

// Does what the eye does: finds the shift within half a spoke that best lines up two pictures.
// Returns it in spokes, clockwise.
fn seen_shift(filmed: Shot, frame: Int) -> F64 {
  before = circle(filmed, frame)
  after = circle(filmed, frame + 1)
  errors = List.filled_by(60, shift => {
    List.filled_by(720, at => (after[(at + 690 + shift) % 720] - before[at]).powi(2)).sum()
  })

  F64((errors.find_min_by(error => error) else panic("there are shifts")) - 30) / 60.0
}

test "the spokes in the pictures move as the report says" {
  (speed, seen, shift) = each(
    (200, Look.forward, 0.2),
    (700, Look.backward, -0.3),
    (900, Look.backward, -0.1),
    (1000, Look.frozen, 0.0),
    (1250, Look.forward, 0.25),
  )

  filmed = wagon([(0, speed), (24, speed)], Fraction(1, 4))
  expect motion.looks(filmed, wagon_wheel())[7] == seen
  expect (seen_shift(filmed, 7) - shift).abs() < 0.02
}

test "a frozen wheel hasn't drifted an hour later, though the road has moved" {
  filmed = wagon([(0, 1000), (86_401, 1000)])
  expect exposures(filmed, 86_400) == exposures(filmed, 0)

  first = picture(filmed, 0)
  last = picture(filmed, 86_400)
  expect List.filled_by(width, x => first.at(x, 420) != last.at(x, 420)).has(true)
}

test "one misleading frame in a long shot shows on the timeline" {
  filmed = wagon([(0, 200), (5001, 200), (5001, 900), (5002, 900), (5002, 200), (10_000, 200)])
  page = picture(filmed, 0)
  expect List.filled_by(width, x => page.at(x, 475)).count(color => color.r > 0.8 and color.g < 0.2)
    == 1
}

test "any number of wheels fits in the view" {
  count = each(1, 3, 7, 200)
  wheels = List.filled_by(count, at => Wheel {
    name: "w{at}",
    spokes: at + 1,
    circumference: Fraction(at % 3 + 1),
  })

  filmed = Shot { ..wagon([(0, 0), (2, 900)]), wheels }
  expect picture(filmed, 1).width == width
  expect exposures(filmed, 1).all(wheel => {
    wheel.x - wheel.radius > view.left
      and wheel.x + wheel.radius < view.right
      and wheel.y - wheel.radius > view.top
  })
}

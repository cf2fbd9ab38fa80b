const sample = """
  # Every kind of line.
  shutter 1/48 s
  fps 24
  wheel front 12 spokes circumference 300 cm
  wheel rear 14 spokes diameter 1.13 m  # pi is 355/113

  at 0 s speed 0 km/h
  at 1.02 s speed 21.6 km/h
  at 1.03 s speed 100/3 km/h
  limit speed 7.5%
  limit shutter 240 deg
  drift 2.5%
  speedometer 0.5 km/h
  """

test "every kind of line is read" {
  expect parse(sample) == Scene {
    shot: Shot {
      wheels: [
        Wheel { name: "front", spokes: 12, circumference: Fraction(3) },
        Wheel { name: "rear", spokes: 14, circumference: Fraction(355, 100) },
      ],
      fps: Fraction(24),
      shutter: Fraction(1, 2),
      tick: Fraction(5, 18 * 3000),
      cues: [
        Cue { frame: 0, speed: 0 },
        Cue { frame: 24, speed: 64_800 },
        Cue { frame: 25, speed: 100_000 },
      ],
      drift: Fraction(5, 2),
    },
    limits: Limits { speed: Fraction(15, 2), shutter: Fraction(2, 3), step: 1500 },
    speed_unit: :kilometers_per_hour,
    ticks_per_unit: 3000,
  }
}

test "a file from Windows reads the same" {
  expect parse("\u{feff}{sample.replace("\n", "\r\n")}") == parse(sample)
}

test "the limits have defaults, and the shutter's stops at a whole frame" {
  unlimited = sample.replace("limit", "#").replace("speedometer", "#")
  expect parse(unlimited).limits == Limits { speed: Fraction(10), shutter: Fraction(3, 4) }
  expect parse(unlimited.replace("1/48 s", "300 deg")).limits.shutter == Fraction(1)
}

// Returns the complaint about the sample with one change.
fn complaint(before: Str, after: Str) -> Text {
  _ = parse(sample.replace(before, after)) catch Mistake(mistake) {
    return if mistake.line_number is some(n) { "{n}: {mistake.message}" } else { mistake.message }
  }

  "none"
}

test "a mistake on a line is refused with its number" {
  expect complaint("fps", "fsp")
    == "3: expected fps, shutter, wheel, at, limit, drift or speedometer, but found 'fsp'"
  expect complaint("fps 24", "fps 0") == "3: fps has to be above 0"
  expect complaint("fps 24", "fps 24 25") == "3: expected the end of the line, but found '25'"
  expect complaint("fps 24", "fps 24\nfps 25") == "4: fps is given twice"
  expect complaint("fps 24", "fps 24.00000000000000000001")
    == "3: a number has too many digits to keep exact"
  expect complaint("12 spokes", "0 spokes") == "4: the number of spokes has to be above 0"
  expect complaint("12 spokes", "1.5 spokes") == "4: the number of spokes has to be whole"
  expect complaint("1.13 m", "0 m") == "5: the diameter has to be above 0"
  expect complaint("rear", "front") == "5: there's already a wheel named 'front'"
  expect complaint("at 0 s", "at 1 s") == "7: the schedule has to start at 0 s"
  expect complaint("1.03 s", "1 s") == "9: this time is earlier than the one before it"
  expect complaint("3 km/h", "3 mph") == "9: every speed has to be in km/h, as the first is"
  expect complaint("7.5%", "100%") == "10: the speed limit has to be below 100%"
  expect complaint("240 deg", "179 deg") == "11: the shutter is already longer than this limit"
  expect complaint("1/48 s", each("0 s", "1/23 s", "361 deg"))
    == "2: a shutter has to open, and for no longer than a frame (360 deg)"
}

test "a drift is from 0 to below 100%, and is given once at most" {
  expect parse(sample.replace("drift", "#")).shot.drift is none
  expect parse(sample.replace("2.5%", "0%")).shot.drift == Fraction(0)
  expect parse(sample.replace("2.5%", "99.99 %")).shot.drift == Fraction(9999, 100)
  expect complaint("2.5%", each("100%", "250%")) == "12: the drift has to be below 100%"
  expect complaint("2.5%", "-2%")
    == "12: expected a number such as 12, 0.75 or 1/48, but found '-2%'"
  expect complaint("2.5%", "2") == "12: expected a unit (%), but the line ends"
  expect complaint("2.5%", "2.5%\ndrift 2.5%") == "13: drift is given twice"
  expect complaint("2.5%", "2.00000000000000000001%")
    == "12: a number has too many digits to keep exact"
}

test "a speedometer's step is above 0, in thousandths of the cues' unit, and given once at most" {
  expect parse(sample.replace("0.5 km/h", "0.001km/h")).limits.step == 3
  expect parse(sample.replace("0.5 km/h", "1/8 km/h")).limits.step == 375
  expect complaint("0.5 km/h", "0 km/h") == "13: the speedometer's step has to be above 0"
  expect complaint("0.5 km/h", "-1 km/h")
    == "13: expected a number such as 12, 0.75 or 1/48, but found '-1'"

  // A third is refused even here, where it's a whole number of ticks.
  expect complaint("0.5 km/h", each("0.0005 km/h", "1.0001 km/h", "1/3 km/h"))
    == "13: the speedometer's step has to be a whole number of thousandths"
  expect complaint("0.5 km/h", each("0.5 mph", "5 m/s"))
    == "13: the speedometer's step has to be in km/h, as the speeds are"
  expect complaint("0.5 km/h", "0.5") == "13: expected a unit (m/s, km/h or mph), but the line ends"
  expect complaint("0.5 km/h", "0.5 km/h\nspeedometer 0.5 km/h") == "14: speedometer is given twice"
}

test "a speedometer may come before the cues, and it's still the line that's named" {
  rest = sample.replace("speedometer", "#")
  expect parse("speedometer 0.5 km/h\n{rest}") == parse(sample)
  expect parse("speedometer 0.5 mph\n{rest}") fails Mistake { line_number: 1, .. }
}

test "a step isn't refused for having more ticks than an Int holds" {
  expect parse(sample.replace("0.5 km/h", "9000000000000000000 km/h")).limits.step
    == 27_000_000_000_000_000_000_000
}

test "of two numbers that have too many digits together, the one with more is named" {
  (fps, before, after, line_number) = each(
    ("23.976023976024", "1/48 s", "0.0208333333333333 s", 2),
    ("23.976023976023978", "1/48 s", "0.02083 s", 3),
    ("23.976023976024", "240 deg", "0.0277777777777777 s", 11),
    ("23.976023976023978", "240 deg", "0.02777 s", 3),
    ("29.97", "1.03 s", "1.030000000000000001 s", 9),
    ("23.976023976023978", "1.03 s", "1001 s", 3),
  )

  expect parse(sample.replace("fps 24", "fps {fps}").replace(before, after)) fails Mistake {
    message: "a number has too many digits to keep exact",
    line_number,
  }
}

test "a speed that's too fine or too fast is named, wherever the trouble shows" {
  refusal = "a number has too many digits to keep exact"
  expect complaint("speed 0 km", "speed {each("1/999999999999989", "0.000000000000000001")} km")
    == "7: {refusal}"
  expect complaint("speed 0 km", "speed 1/99999999999989 km") == "7: {refusal}"

  // The first of these fits in ticks, but not with 7.5% added.
  expect complaint("21.6", each("3000000000000000", "4000000000000000")) == "8: {refusal}"
}

test "a shutter with too many digits to work out the default limit from is named" {
  text = sample
    .replace("limit", "#")
    .replace("1/48 s", "1/7000000000000000001 s")
    .replace("fps 24", "fps 25")
  expect parse(text) fails Mistake { line_number: 2, .. }
}

test "a scene that lacks something says what" {
  expect complaint("fps", "#") == "the scene needs a frame rate, on a line such as 'fps 24'"
  expect complaint("shutter 1", "#").starts_with("the scene needs a shutter time")
  expect complaint("wheel", "#").starts_with("the scene needs a wheel")
  expect complaint("at 1", "#").starts_with("the scene needs a speed at its start and at its end")
  expect complaint("at 1.0", "at 0.00") == "the schedule is shorter than a frame"
}

type Quarters = Int where -8 <= it <= 8

test "a cue is refused just if its nearest frame is past the limit, and it's the first" (
  offsets: [Quarters; 3],
) {
  // Each time is given in quarters of a frame.
  (top, bottom) = each((24, 1), (24_000, 1001), (1, 7))
  times = offsets.sorted().map(offset => 80_000_000 + offset)
  var text = "shutter 90 deg\nwheel rear 12 spokes diameter 1 m\nat 0 s speed 1 m/s\n"
  for time in times { text.add("at {time * bottom}/{4 * top} s speed 1 m/s\n") }
  text.add("fps {top}/{bottom}")

  if times.find_where(time => time >= 80_000_002) is some(first) {
    expect parse(text) fails Mistake {
      message: "a shot may have 20,000,000 frames at most, and this time is past that",
      line_number: 4 + first,
    }
  } else {
    expect parse(text).shot.frame_count() == (times[2] + 2) / 4
  }
}

test "a time is past the limit even if its frame has too many digits to work out" {
  text = sample
    .replace("fps 24", "fps 23.976023976024")
    .replace("1.03 s", each("99999999999 s", "999999999999999999 s"))
  expect parse(text) fails Mistake {
    message: "a shot may have 20,000,000 frames at most, and this time is past that",
    line_number: 9,
  }
}

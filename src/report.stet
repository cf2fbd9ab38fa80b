// Words the findings for the filmmaker.
import printf
import unicode
import ./fraction { Fraction }
import ./look { Spokes }
import ./motion { Motion }
import ./scene { Scene }
import ./shot { Shot, Shutter, Wheel }
import ./stretches { Stretch }

// A fraction with a larger denominator is easier to read as a decimal.
const largest_readable_bottom = 1000

pub fn write(given: Scene) -> Text {
  original = given.shot
  heading =
    "{original.frame_count().with_noun("frame", "frames")} at {original.fps.exact_text()} fps"
  """
    ORIGINAL: {heading}, shutter {shutter_text(original.shutter, original.fps)}

    {findings(original)}
    """
}

fn shutter_text(shutter: Shutter, fps: Fraction) -> Text {
  // Cameras give a shutter time as one over a number.
  per_second = fps.over(shutter)
  time = if 100 % per_second.bottom == 0 {
    "1/{per_second.exact_text()}"
  } else {
    "about 1/{per_second.to_float().to_fixed(2)}"
  }

  "{shutter.times(Fraction(360)).exact_text()} deg ({time} s)"
}

// Lists every misleading stretch, and then each wheel's total.
fn findings(filmed: Shot) -> Text {
  var rows: List<List<Text>> = [
    ["wheel", "frames", "seconds", "looks", "spokes per frame", "seen as"],
  ]
  var totals = List<Text>()
  for wheel in filmed.wheels {
    found = stretches.misleading_stretches(motion.looks(filmed, wheel))
    for stretch in found { rows.push(stretch_row(filmed, wheel, stretch)) }
    totals.push("{printable(wheel.name)} {found.sum(stretch => stretch.end - stretch.first)}")
  }

  if rows.size == 1 { return "No wheel is misleading.\n" }
  "{unicode.format_table(rows, [])}\nMisleading frames: {totals.join(", ")}.\n"
}

fn printable(name: Str) -> Text { printf.replace_control_chars(name) }

fn stretch_row(filmed: Shot, wheel: Wheel, stretch: Stretch) -> List<Text> {
  last = stretch.end - 1
  turning = Motion(filmed, wheel)
  var real = List<Spokes>()
  for frame in stretch.first..stretch.end {
    leg = filmed.leg_at(frame)
    real.push(turning.advance(leg, frame - leg.start))
  }

  [
    wheel.name,
    if last == stretch.first { "{last}" } else { "{stretch.first}-{last}" },
    "{filmed.seconds_at(stretch.first).to_fixed(2)}-{filmed.seconds_at(stretch.end).to_fixed(2)}",
    stretch.look.name,
    range_text(real, sign: ""),
    range_text(
      real.map(advance => advance.seeming()),
      sign: if stretch.look is :backward { "-" } else { "" },
    ),
  ]
}

fn range_text(amounts: [Spokes], sign: Str) -> Text {
  least = (amounts.min_by(amount => amount.to_float())
    else panic("a stretch has frames")).in_lowest_terms()
  most = (amounts.max_by(amount => amount.to_float())
    else panic("a stretch has frames")).in_lowest_terms()
  if least != most { return "{sign}{decimal(least)} to {sign}{decimal(most)}" }
  if least.per_spoke == 1 { return "{sign}{least.parts}" }
  if least.per_spoke > largest_readable_bottom { return "about {sign}{decimal(least)}" }
  "{sign}{least.parts}/{least.per_spoke}"
}

fn decimal(amount: Spokes) -> Text { amount.to_float().to_fixed(3) }

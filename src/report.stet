// Words the findings for the filmmaker.
import printf
import unicode
import ./fraction { Fraction, Natural, TooManyDigits }
import ./look { Spokes }
import ./motion { Motion }
import ./risks { Risk }
import ./runs { Run }
import ./safe_speeds
import ./scene { Scene }
import ./shot { Percent, Shot, Shutter, Wheel }
import ./stretches { Stretch }
import ./wide { Wide }

// A fraction with a larger denominator is easier to read as a decimal.
const largest_readable_bottom = 1000

pub fn write(given: Scene, suggested: Shot) -> Text {
  claim succeeds

  original = given.shot
  frames = original.frame_count().with_noun("frame", "frames")
  shutter = shutter_text(original.shutter, original.fps)
  heading = "ORIGINAL: {frames} at {original.fps.exact_text()} fps, shutter {shutter}"
  found = Findings(original)
  needs_change = found.misleading is not none or found.at_risk is not none

  var sections: List<Text> = ["{heading}\n"]
  sections.append(assessment(found, original.drift))
  if needs_change { sections.append(suggestion(given, suggested)) }
  if original.drift is not none and speeds_table(given, suggested) is some(speeds) {
    sections.push("SAFE SPEEDS\n\n{speeds}")
  }

  sections.join("\n")
}

// Says what's wrong with the original, if anything is.
fn assessment(take found: Findings, drift: Percent?) -> List<Text> {
  Findings { misleading, at_risk } = take found
  percent =
    drift else return [misleading else "No wheel is misleading, so nothing needs to change.\n"]

  none_at_risk: Text = if misleading is none {
    "No wheel is at risk, so nothing needs to change.\n"
  } else {
    "No wheel is at risk.\n"
  }

  [
    misleading else "No wheel is misleading.\n",
    "AT RISK: with a drift of {percent.exact_text()}%\n",
    at_risk else none_at_risk,
  ]
}

fn suggestion(given: Scene, suggested: Shot) -> List<Text> {
  original = given.shot
  percent = given.limits.speed.exact_text()
  steps = given.limits.step.map(step => ", in steps of {given.speed_text(Wide(step))},") else ""
  longest = shutter_text(given.limits.shutter, original.fps)
  remaining = Findings(suggested)
  var sections: List<Text> = [
    "SUGGESTION: with speeds within {percent}%{steps} and a shutter of up to {longest}\n",
    if suggested == original {
      "None of the changes that were tried helps.\n"
    } else {
      changes(given, suggested)
    },
    if remaining.misleading is some(left) {
      "STILL MISLEADING\n\n{left}"
    } else {
      "With these settings, no wheel is misleading.\n"
    },
  ]

  if remaining.at_risk is some(left) {
    sections.push("STILL AT RISK\n\n{left}")
  } else if suggested.drift is not none {
    sections.push("With these settings, no wheel is at risk.\n")
  }

  sections
}

// The settings are exact, so that they can be typed back into a scene.
fn changes(given: Scene, suggested: Shot) -> Text {
  original = given.shot
  var rows: List<List<Text>> = [["frame", "seconds", "speed", "suggested", "change"]]
  for at, cue in original.cues {
    speed = suggested.cues[at].speed
    rows.push([
      "{cue.frame}",
      original.seconds_at(cue.frame).to_fixed(2),
      given.speed_text(Wide(cue.speed)),
      given.speed_text(Wide(speed)),
      change_text(cue.speed, speed),
    ])
  }

  verb = if suggested.shutter == original.shutter {
    "Keep the shutter at"
  } else {
    "Open the shutter to"
  }

  "{unicode.format_table(rows, [])}\n{verb} {shutter_text(suggested.shutter, suggested.fps)}.\n"
}

fn change_text(before: Int, after: Int) -> Text {
  if after == before { return "none" }

  percent = 100.0 * F64((after - before).abs()) / F64(before)
  "{if after > before { "+" } else { "-" }}{percent.to_fixed(1)}%"
}

// Gives both an angle and a time. The first is always exact.
fn shutter_text(shutter: Shutter, fps: Fraction) -> Text {
  about_degrees = "(about {(360.0 * shutter.to_float()).to_fixed(2)} deg)"

  // Cameras give a shutter time as one over a number.
  about_time = "(about 1/{(fps.to_float() / shutter.to_float()).to_fixed(2)} s)"

  // A shutter that was written in one of the two ways may have too many digits in the other, and
  // the default limit may in both.
  degrees = shutter.times(Fraction(360)) catch TooManyDigits(_) {
    seconds = shutter.over(fps) catch TooManyDigits(_) {
      return "{360 * i128(shutter.top)}/{shutter.bottom} deg {about_time}"
    }

    return "{seconds.six_place_text()} s {about_degrees}"
  }

  per_second = fps.over(shutter) catch TooManyDigits(_) {
    return "{degrees.exact_text()} deg {about_time}"
  }

  match (is_in_hundredths(degrees), is_in_hundredths(per_second)) {
    (true, true) => "{degrees.exact_text()} deg (1/{per_second.exact_text()} s)"
    (false, true) => "1/{per_second.exact_text()} s {about_degrees}"
    (_, false) => "{degrees.exact_text()} deg {about_time}"
  }
}

fn is_in_hundredths(number: Fraction) -> Bool { 100 % number.bottom == 0 }

// A shot's two lists, each of which is none if it would be empty.
data Findings { misleading: Text?, at_risk: Text? }

fn Findings.new(filmed: Shot) -> Findings {
  Findings {
    misleading: list_runs(
      filmed,
      columns: ["looks", "spokes per frame", "seen as"],
      total: "Misleading frames",
      runs_of: wheel => stretches.of_wheel(filmed, wheel),
      describe: (wheel, stretch) => describe_stretch(filmed, wheel, stretch),
    ),
    at_risk: list_runs(
      filmed,
      columns: ["could look"],
      total: "Frames at risk",
      runs_of: wheel => risks.of_wheel(filmed, wheel),
      describe: (wheel, risk) => describe_risk(filmed, wheel, risk),
    ),
  }
}

// Lists every wheel's runs, and then each wheel's total. Returns none if there are no runs. A row
// has the wheel, the frames and the seconds, and `describe` fills in the other columns.
fn list_runs<T>(
  filmed: Shot,
  columns: [Text],
  total: Str,
  runs_of: fn(Wheel) -> List<Run<T>>,
  describe: fn(Wheel, Run<T>) -> List<Text>,
) -> Text? {
  var rows: List<List<Text>> = [["wheel", "frames", "seconds"]]
  rows[0].extend(columns)
  var totals = List<Text>()
  for wheel in filmed.wheels {
    found = runs_of(wheel)
    for run in found {
      frames = frames_text(run.first, run.end)
      rows.push(
        [wheel.name, frames, seconds_text(filmed, run.first, run.end)] + describe(wheel, run)
      )
    }

    totals.push("{printable(wheel.name)} {found.sum(run => run.end - run.first)}")
  }

  if rows.size == 1 { return none }
  "{unicode.format_table(rows, [])}\n{total}: {totals.join(", ")}.\n"
}

// Lists the speeds that each steady leg may be driven at. Returns none if there's no such leg.
fn speeds_table(given: Scene, filmed: Shot) -> Text? {
  var rows: List<List<Text>> = [["frames", "seconds", "speed", "slowest", "fastest"]]
  for leg in filmed.legs() {
    if leg.frames == 0 or leg.first_speed != leg.last_speed or leg.first_speed == 0 { continue }

    end = leg.start + leg.frames
    safe = safe_speeds.around(filmed, leg.first_speed)
    rows.push([
      frames_text(leg.start, end),
      seconds_text(filmed, leg.start, end),
      given.speed_text(Wide(leg.first_speed)),
      safe.map(speeds => given.speed_text(speeds.slowest)) else "none",
      safe.map(speeds => given.speed_text(speeds.fastest)) else "none",
    ])
  }

  if rows.size == 1 { return none }
  unicode.format_table(rows, [])
}

fn frames_text(first: Natural, end: Natural) -> Text {
  if end - 1 == first { "{first}" } else { "{first}-{end - 1}" }
}

fn seconds_text(filmed: Shot, first: Natural, end: Natural) -> Text {
  "{filmed.seconds_at(first).to_fixed(2)}-{filmed.seconds_at(end).to_fixed(2)}"
}

fn printable(name: Str) -> Text { printf.replace_control_chars(name) }

fn describe_risk(filmed: Shot, wheel: Wheel, risk: Risk) -> List<Text> {
  [risks.could_look(filmed, wheel, risk).map(seen => seen.name).join(", ")]
}

fn describe_stretch(filmed: Shot, wheel: Wheel, stretch: Stretch) -> List<Text> {
  turning = Motion(filmed, wheel)
  start = advance_in(filmed, turning, stretch.first)
  var real = Span(start), seeming = Span(start.seeming())
  for frame in stretch.first + 1..stretch.end {
    advance = advance_in(filmed, turning, frame)
    seeming.include(advance.seeming())
    real.include(advance)
  }

  [
    stretch.value.name,
    span_text(real, sign: ""),
    span_text(seeming, sign: if stretch.value is :backward { "-" } else { "" }),
  ]
}

fn advance_in(filmed: Shot, turning: Motion, frame: Natural) -> Spokes {
  leg = filmed.leg_at(frame)
  turning.advance(leg, frame - leg.start)
}

// The extremes of some amounts.
data Span { lowest: Spokes, highest: Spokes }

fn Span.new(amount: Spokes) -> Span { Span { lowest: amount, highest: amount } }

fn Span.include(edit self, take amount: Spokes) {
  size = amount.to_float()
  if size < @lowest.to_float() {
    @lowest = amount
  } else if size > @highest.to_float() {
    @highest = amount
  }
}

fn span_text(span: Span, sign: Str) -> Text {
  (least, most) = (span.lowest.in_lowest_terms(), span.highest.in_lowest_terms())
  if least != most { return "{sign}{decimal(least)} to {sign}{decimal(most)}" }
  if least.per_spoke == Wide(1) { return "{sign}{least.parts}" }
  if Wide(largest_readable_bottom).is_below(least.per_spoke) {
    return "about {sign}{decimal(least)}"
  }

  "{sign}{least.parts}/{least.per_spoke}"
}

fn decimal(amount: Spokes) -> Text { amount.to_float().to_fixed(3) }

// Words the findings for the filmmaker.
import printf
import unicode
import ./fraction { Fraction, Natural, TooManyDigits }
import ./look { Spokes }
import ./motion { Motion }
import ./risks
import ./safe_speeds
import ./scene { Scene }
import ./shot { Shot, Shutter, Wheel }
import ./stretches { Stretch }
import ./wide { Wide }

// A fraction with a larger denominator is easier to read as a decimal.
const largest_readable_bottom = 1000

pub fn write(given: Scene, suggested: Shot) -> Text {
  claim succeeds

  original = given.shot
  frames = original.frame_count().with_noun("frame", "frames")
  shutter = shutter_text(original.shutter, original.fps)
  heading = "ORIGINAL: {frames} at {original.fps.exact_text()} fps, shutter {shutter}"
  found = findings(original)
  at_risk = risk_findings(original)
  needs_change = found is not none or at_risk is not none
  ending = if needs_change { ".\n" } else { ", so nothing needs to change.\n" }

  var sections: List<Text> = ["{heading}\n"]
  if original.drift is some(drift) {
    sections.push(found else "No wheel is misleading.\n")
    sections.push("AT RISK: with a drift of {drift.exact_text()}%\n")
    sections.push(at_risk else "No wheel is at risk{ending}")
  } else {
    sections.push(found else "No wheel is misleading{ending}")
  }

  if needs_change { sections.append(suggestion(given, suggested)) }
  if original.drift is not none and speeds_table(given, suggested) is some(speeds) {
    sections.push("SAFE SPEEDS\n\n{speeds}")
  }

  sections.join("\n")
}

fn suggestion(given: Scene, suggested: Shot) -> List<Text> {
  original = given.shot
  percent = given.limits.speed.exact_text()
  steps = given.limits.step.map(step => ", in steps of {given.speed_text(Wide(step))},") else ""
  longest = shutter_text(given.limits.shutter, original.fps)
  var sections: List<Text> = [
    "SUGGESTION: with speeds within {percent}%{steps} and a shutter of up to {longest}\n",
    if suggested == original {
      "None of the changes that were tried helps.\n"
    } else {
      changes(given, suggested)
    },
    if findings(suggested) is some(left) {
      "STILL MISLEADING\n\n{left}"
    } else {
      "With these settings, no wheel is misleading.\n"
    },
  ]

  if risk_findings(suggested) is some(left) {
    sections.push("STILL AT RISK\n\n{left}")
  } else if suggested.drift is not none {
    sections.push("With these settings, no wheel is at risk.\n")
  }

  sections
}

// The settings are exact, so that they can be typed back into a scene.
fn changes(given: Scene, suggested: Shot) -> Text {
  original = given.shot
  var rows: List<List<Text>> = [["frame", "seconds", "speed", "suggested", "change"]]
  for at, cue in original.cues {
    speed = suggested.cues[at].speed
    rows.push([
      "{cue.frame}",
      original.seconds_at(cue.frame).to_fixed(2),
      given.speed_text(Wide(cue.speed)),
      given.speed_text(Wide(speed)),
      change_text(cue.speed, speed),
    ])
  }

  verb = if suggested.shutter == original.shutter {
    "Keep the shutter at"
  } else {
    "Open the shutter to"
  }

  "{unicode.format_table(rows, [])}\n{verb} {shutter_text(suggested.shutter, suggested.fps)}.\n"
}

fn change_text(before: Int, after: Int) -> Text {
  if after == before { return "none" }

  percent = 100.0 * F64((after - before).abs()) / F64(before)
  "{if after > before { "+" } else { "-" }}{percent.to_fixed(1)}%"
}

// Gives both an angle and a time. The first is always exact.
fn shutter_text(shutter: Shutter, fps: Fraction) -> Text {
  about_degrees = "(about {(360.0 * shutter.to_float()).to_fixed(2)} deg)"

  // Cameras give a shutter time as one over a number.
  about_time = "(about 1/{(fps.to_float() / shutter.to_float()).to_fixed(2)} s)"

  // A shutter that was written in one of the two ways may have too many digits in the other, and
  // the default limit may in both.
  degrees = shutter.times(Fraction(360)) catch TooManyDigits(_) {
    seconds = shutter.over(fps) catch TooManyDigits(_) {
      return "{360 * i128(shutter.top)}/{shutter.bottom} deg {about_time}"
    }

    return "{seconds.short_text()} s {about_degrees}"
  }

  per_second = fps.over(shutter) catch TooManyDigits(_) {
    return "{degrees.exact_text()} deg {about_time}"
  }

  match (is_short(degrees), is_short(per_second)) {
    (true, true) => "{degrees.exact_text()} deg (1/{per_second.exact_text()} s)"
    (false, true) => "1/{per_second.exact_text()} s {about_degrees}"
    (_, false) => "{degrees.exact_text()} deg {about_time}"
  }
}

fn is_short(number: Fraction) -> Bool { 100 % number.bottom == 0 }

// Lists every misleading stretch, and then each wheel's total. Returns none if there are none.
fn findings(filmed: Shot) -> Text? {
  var rows: List<List<Text>> = [
    ["wheel", "frames", "seconds", "looks", "spokes per frame", "seen as"],
  ]
  var totals = List<Text>()
  for wheel in filmed.wheels {
    found = stretches.of_wheel(filmed, wheel)
    for stretch in found { rows.push(stretch_row(filmed, wheel, stretch)) }
    totals.push("{printable(wheel.name)} {found.sum(stretch => stretch.end - stretch.first)}")
  }

  if rows.size == 1 { return none }
  "{unicode.format_table(rows, [])}\nMisleading frames: {totals.join(", ")}.\n"
}

// Lists every run of frames at risk, and then each wheel's total. Returns none if there are none.
fn risk_findings(filmed: Shot) -> Text? {
  var rows: List<List<Text>> = [["wheel", "frames", "seconds", "could look"]]
  var totals = List<Text>()
  for wheel in filmed.wheels {
    found = risks.of_wheel(filmed, wheel)
    for run in found {
      rows.push([
        wheel.name,
        frames_text(run.first, run.end),
        seconds_text(filmed, run.first, run.end),
        risks.could_look(filmed, wheel, run).map(seen => seen.name).join(", "),
      ])
    }

    totals.push("{printable(wheel.name)} {found.sum(run => run.end - run.first)}")
  }

  if rows.size == 1 { return none }
  "{unicode.format_table(rows, [])}\nFrames at risk: {totals.join(", ")}.\n"
}

// Lists the speeds that each steady leg may be driven at. Returns none if there's no such leg.
fn speeds_table(given: Scene, filmed: Shot) -> Text? {
  var rows: List<List<Text>> = [["frames", "seconds", "speed", "slowest", "fastest"]]
  for leg in filmed.legs() {
    if leg.frames == 0 or leg.first_speed != leg.last_speed or leg.first_speed == 0 { continue }

    end = leg.start + leg.frames
    safe = safe_speeds.around(filmed, leg.first_speed)
    rows.push([
      frames_text(leg.start, end),
      seconds_text(filmed, leg.start, end),
      given.speed_text(Wide(leg.first_speed)),
      safe.map(speeds => given.speed_text(speeds.slowest)) else "none",
      safe.map(speeds => given.speed_text(speeds.fastest)) else "none",
    ])
  }

  if rows.size == 1 { return none }
  unicode.format_table(rows, [])
}

fn frames_text(first: Natural, end: Natural) -> Text {
  if end - 1 == first { "{first}" } else { "{first}-{end - 1}" }
}

fn seconds_text(filmed: Shot, first: Natural, end: Natural) -> Text {
  "{filmed.seconds_at(first).to_fixed(2)}-{filmed.seconds_at(end).to_fixed(2)}"
}

fn printable(name: Str) -> Text { printf.replace_control_chars(name) }

fn stretch_row(filmed: Shot, wheel: Wheel, stretch: Stretch) -> List<Text> {
  turning = Motion(filmed, wheel)
  start = advance_in(filmed, turning, stretch.first)
  var real = Span(start), seeming = Span(start.seeming())
  for frame in stretch.first + 1..stretch.end {
    advance = advance_in(filmed, turning, frame)
    seeming.include(advance.seeming())
    real.include(advance)
  }

  [
    wheel.name,
    frames_text(stretch.first, stretch.end),
    seconds_text(filmed, stretch.first, stretch.end),
    stretch.value.name,
    span_text(real, sign: ""),
    span_text(seeming, sign: if stretch.value is :backward { "-" } else { "" }),
  ]
}

fn advance_in(filmed: Shot, turning: Motion, frame: Natural) -> Spokes {
  leg = filmed.leg_at(frame)
  turning.advance(leg, frame - leg.start)
}

// The extremes of some amounts.
data Span { lowest: Spokes, highest: Spokes }

fn Span.new(amount: Spokes) -> Span { Span { lowest: amount, highest: amount } }

fn Span.include(edit self, take amount: Spokes) {
  size = amount.to_float()
  if size < @lowest.to_float() {
    @lowest = amount
  } else if size > @highest.to_float() {
    @highest = amount
  }
}

fn span_text(span: Span, sign: Str) -> Text {
  (least, most) = (span.lowest.in_lowest_terms(), span.highest.in_lowest_terms())
  if least != most { return "{sign}{decimal(least)} to {sign}{decimal(most)}" }
  if least.per_spoke == Wide(1) { return "{sign}{least.parts}" }
  if Wide(largest_readable_bottom).is_below(least.per_spoke) {
    return "about {sign}{decimal(least)}"
  }

  "{sign}{least.parts}/{least.per_spoke}"
}

fn decimal(amount: Spokes) -> Text { amount.to_float().to_fixed(3) }

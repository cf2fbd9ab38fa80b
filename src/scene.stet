// Reads a scene file: a shot, and the limits on changing it. README.md describes the format.
import ./choices { Step }
import ./fraction { Fraction, Natural, Positive, TooManyDigits }
import ./shot { AboveZero, Cue, Percent, Shot, Shutter, Wheel }
import ./wide { Wide }
import ./words { Mistake, Quantity, Unit, Words }

pub data Limits {
  speed: Percent,      // how far each cue's speed may move, either way
  shutter: Shutter,    // the longest allowed. The shortest is the shot's own.
  step: Step? = none,  // with a speedometer, a changed speed is a multiple of this
}

pub data Scene { shot: Shot, limits: Limits, speed_unit: Unit, ticks_per_unit: Positive }

// Returns a speed as it would be written in this scene.
pub fn Scene.speed_text(self, ticks: Wide) -> Text {
  "{fraction.exact_text(ticks, @ticks_per_unit)} {@speed_unit.symbol}"
}

// A circle's exact size is no fraction. This is within one part in ten million.
const pi = Fraction { top: 355, bottom: 113 }

const max_frames = 20_000_000

const default_speed_limit = Fraction { top: 10 }
const default_shutter_growth = Fraction { top: 3, bottom: 2 }

// Suggested speeds can be this much finer than the unit, or more if the scene's own are.
const least_ticks_per_unit = 1000

data FpsLine { rate: AboveZero, line_number: Int }

// A shutter as it was written. It takes the frame rate, which may come later, to check it.
data ShutterLine { length: Quantity, line_number: Int }

data CueLine { seconds: Fraction, speed: Quantity, line_number: Int }

// It takes the cues, which may come later, to check its unit.
data SpeedometerLine { step: AboveZero, unit: Unit, line_number: Int }

// What the lines so far have said.
data Draft {
  fps: FpsLine? = none,
  shutter: ShutterLine? = none,
  wheels: List<Wheel> = [],
  cues: List<CueLine> = [],
  speed_limit: Percent? = none,
  shutter_limit: ShutterLine? = none,
  drift: Percent? = none,
  speedometer: SpeedometerLine? = none,
}

// Only a Mistake gets out, so every refusal for too many digits has been given its line.
pub fn parse(text: Str) -> Scene fails Mistake {
  claim if succeeds { result.shot.frame_count() <= 20_000_000 }

  var draft = Draft {}
  for index, line in text.trim_prefix("\u{feff}").lines() {
    line_number = index + 1
    draft.read(Words(line), line_number) catch e {
      fail match e {
        Mistake(mistake) => Mistake { ..mistake, line_number }
        TooManyDigits(_) => too_many_digits(line_number)
      }
    }
  }

  draft.finish()
}

fn too_many_digits(line_number: Int) -> Mistake {
  Mistake { message: "a number has too many digits to keep exact", line_number }
}

fn Draft.read(edit self, take words: Words, line_number: Int) {
  if words.is_empty() { return }

  match words.keyword(["fps", "shutter", "wheel", "at", "limit", "drift", "speedometer"])[..] {
    "fps" => set_once(edit @fps, "fps", read_fps(edit words, line_number))
    "shutter" => set_once(edit @shutter, "shutter", read_shutter(edit words, line_number))
    "wheel" => @add_wheel(read_wheel(edit words))
    "at" => @add_cue(read_cue(edit words, line_number))
    "drift" => set_once(edit @drift, "drift", read_percent(edit words, "the drift"))
    "speedometer" => {
      set_once(edit @speedometer, "speedometer", read_speedometer(edit words, line_number))
    }
    else => if words.keyword(["speed", "shutter"]) == "speed" {
      set_once(edit @speed_limit, "limit speed", read_percent(edit words, "the speed limit"))
    } else {
      set_once(edit @shutter_limit, "limit shutter", read_shutter(edit words, line_number))
    }
  }

  words.end()
}

fn set_once<T>(edit setting: T?, name: Str, take value: T) {
  if setting is not none { fail Mistake { message: "{name} is given twice" } }
  setting = value
}

fn above_zero(number: Fraction, name: Str) -> AboveZero {
  AboveZero.of(number) else fail Mistake { message: "{name} has to be above 0" }
}

fn read_fps(edit words: Words, line_number: Int) -> FpsLine {
  FpsLine { rate: above_zero(words.number(), "fps"), line_number }
}

fn read_shutter(edit words: Words, line_number: Int) -> ShutterLine {
  ShutterLine { length: words.quantity([:time, :angle]), line_number }
}

fn read_percent(edit words: Words, name: Str) -> Percent {
  Percent.of(words.quantity([:percentage]).amount)
    else fail Mistake { message: "{name} has to be below 100%" }
}

fn read_speedometer(edit words: Words, line_number: Int) -> SpeedometerLine {
  written = words.quantity([:speed])
  step = above_zero(written.amount, "the speedometer's step")
  if least_ticks_per_unit % step.bottom != 0 {
    fail Mistake { message: "the speedometer's step has to be a whole number of thousandths" }
  }

  SpeedometerLine { step, unit: written.unit, line_number }
}

fn read_wheel(edit words: Words) -> Wheel {
  name = words.word("the wheel's name")
  spokes = above_zero(words.number(), "the number of spokes")
  if spokes.bottom != 1 {
    fail Mistake { message: "the number of spokes has to be whole" }
  }

  _ = words.keyword(["spokes", "spoke"])

  measure = words.keyword(["diameter", "circumference"])
  size = above_zero(words.quantity([:length]).in_base_units(), "the {measure}")
  circumference = if measure == "diameter" { size.times(pi) } else { size }
  Wheel { name, spokes: spokes.top, circumference }
}

fn read_cue(edit words: Words, line_number: Int) -> CueLine {
  seconds = words.quantity([:time]).in_base_units()
  _ = words.keyword(["speed"])
  CueLine { seconds, speed: words.quantity([:speed]), line_number }
}

fn Draft.add_wheel(edit self, take wheel: Wheel) {
  if @wheels.any(other => other.name == wheel.name) {
    fail Mistake { message: "there's already a wheel named '{wheel.name}'" }
  }

  @wheels.push(wheel)
}

fn Draft.add_cue(edit self, cue: CueLine) {
  if @cues.last() is some(previous) {
    if not previous.seconds.is_at_most(cue.seconds) {
      fail Mistake { message: "this time is earlier than the one before it" }
    }

    if cue.speed.unit != previous.speed.unit {
      fail Mistake {
        message: "every speed has to be in {previous.speed.unit.symbol}, as the first is",
      }
    }
  } else if cue.seconds.top != 0 {
    fail Mistake { message: "the schedule has to start at 0 s" }
  }

  @cues.push(cue)
}

fn Draft.finish(self) -> Scene {
  fps = @fps else fail missing("a frame rate", "fps 24")
  shutter_line = @shutter else fail missing("a shutter time", "shutter 1/48 s")
  if @wheels.is_empty() {
    fail missing("a wheel", "wheel rear 14 spokes diameter 1.2 m")
  }

  if @cues.size < 2 {
    fail missing("a speed at its start and at its end", "at 0 s speed 20 km/h")
  }

  speed_unit = @cues[0].speed.unit
  per_unit = ticks_per_unit(@cues) catch TooManyDigits(_) { fail @too_fine() }
  tick = speed_unit.size().over(Fraction(per_unit)) catch TooManyDigits(_) { fail @too_fine() }
  speed_limit = @speed_limit else default_speed_limit
  var cues = List<Cue>()
  for cue in @cues {
    cues.push(Cue { frame: cue.frame(fps), speed: @ticks(cue, per_unit, speed_limit) })
  }

  shutter = shutter_line.part_of_frame(fps)
  filmed = Shot { wheels: @wheels, fps: fps.rate, shutter, tick, cues, drift: @drift }
  if filmed.frame_count() == 0 {
    fail Mistake { message: "the schedule is shorter than a frame" }
  }

  longest = @longest_shutter(shutter, fps) catch TooManyDigits(_) {
    fail shutter_line.too_long(fps)
  }

  step = @speedometer.map(line => line.ticks(speed_unit, per_unit))
  limits = Limits { speed: speed_limit, shutter: longest, step }
  Scene { shot: filmed, limits, speed_unit, ticks_per_unit: per_unit }
}

fn missing(what: Str, example: Str) -> Mistake {
  Mistake { message: "the scene needs {what}, on a line such as '{example}'" }
}

// A time is too long to multiply by the frame rate. It's the longer of the two that's named.
fn FpsLine.too_long_with(self, time: Fraction, line_number: Int) -> Mistake {
  too_many_digits(if @rate.digit_count() > time.digit_count() { @line_number } else { line_number })
}

// Returns the frame that's nearest to the cue's time.
fn CueLine.frame(self, fps: FpsLine) -> Natural {
  claim if succeeds { result <= max_frames }

  // This comes first, since a time that's far past the limit may also be too long to multiply.
  half_frames = 2 * i128(@seconds.top) * fps.rate.top / (i128(@seconds.bottom) * fps.rate.bottom)
  if half_frames > 2 * max_frames {
    fail Mistake {
      message: "a shot may have {max_frames.with_commas()} frames at most, and this time is past that",
      line_number: @line_number,
    }
  }

  frames = @seconds.times(fps.rate) catch TooManyDigits(_) {
    fail fps.too_long_with(@seconds, @line_number)
  }

  proof stays_under_the_limit(
    frames,
    @seconds.top * fps.rate.top,
    @seconds.bottom * fps.rate.bottom,
  )
  frames.rounded()
}

proof fn stays_under_the_limit(frames: Fraction, top: Int, bottom: Int) {
  require frames.equals(top, bottom), top >= 0, bottom > 0, 2 * top / bottom <= 2 * max_frames

  claim 2 * frames.top < (2 * max_frames + 1) * frames.bottom

  prove 2 * top < (2 * max_frames + 1) * bottom
}

// Returns a common denominator for all of the speeds.
fn ticks_per_unit(cues: [CueLine]) -> Positive {
  var common: Positive = least_ticks_per_unit
  for cue in cues {
    bottom = cue.speed.amount.bottom
    common = common.checked_mul(bottom / bottom.gcd(common)) else fail TooManyDigits {}
  }

  common
}

// Names the speed that does the most to make the common denominator large.
fn Draft.too_fine(self) -> Mistake {
  finest = @cues.max_by(cue => {
    bottom = cue.speed.amount.bottom
    bottom / bottom.gcd(least_ticks_per_unit)
  })

  too_many_digits(finest?.line_number else panic("a scene has cues"))
}

// Returns a cue's speed in ticks, with room for the search to add to it.
fn Draft.ticks(self, cue: CueLine, per_unit: Positive, limit: Percent) -> Natural {
  ticks = cue.speed.amount.times(Fraction(per_unit)) catch TooManyDigits(_) {
    fail @too_many_ticks(cue, per_unit)
  }

  if not choices.has_room(ticks.top, limit) { fail @too_many_ticks(cue, per_unit) }
  ticks.top
}

// Either this speed is huge, or a finer one has made the ticks tiny. The larger factor is named.
fn Draft.too_many_ticks(self, cue: CueLine, per_unit: Positive) -> Mistake {
  if cue.speed.amount.is_at_most(Fraction(per_unit, least_ticks_per_unit)) { return @too_fine() }
  too_many_digits(cue.line_number)
}

fn SpeedometerLine.ticks(self, speed_unit: Unit, per_unit: Positive) -> Step {
  if @unit != speed_unit {
    fail Mistake {
      message: "the speedometer's step has to be in {speed_unit.symbol}, as the speeds are",
      line_number: @line_number,
    }
  }

  // This is exact, since a thousandth is a whole number of ticks.
  i128(@step.top) * per_unit / @step.bottom
}

fn ShutterLine.too_long(self, fps: FpsLine) -> Mistake {
  if @length.unit.kind is :angle { return too_many_digits(@line_number) }
  fps.too_long_with(@length.amount, @line_number)
}

fn ShutterLine.part_of_frame(self, fps: FpsLine) -> Shutter {
  per_frame = if @length.unit.kind is :angle { Fraction(1, 360) } else { fps.rate }
  length = @length.in_base_units() catch TooManyDigits(_) { fail too_many_digits(@line_number) }
  open = length.times(per_frame) catch TooManyDigits(_) { fail @too_long(fps) }
  Shutter.of(open) else fail Mistake {
    message: "a shutter has to open, and for no longer than a frame (360 deg)",
    line_number: @line_number,
  }
}

fn Draft.longest_shutter(self, shutter: Shutter, fps: FpsLine) -> Shutter {
  line = @shutter_limit else {
    return Shutter.of(shutter.times(default_shutter_growth)) else Fraction(1)
  }

  longest = line.part_of_frame(fps)
  if not shutter.is_at_most(longest) {
    fail Mistake {
      message: "the shutter is already longer than this limit",
      line_number: line.line_number,
    }
  }

  longest
}

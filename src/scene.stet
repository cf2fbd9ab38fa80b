// Reads a scene file: a shot, and the limits on changing it. README.md describes the format.
import ./choices { Step }
import ./fraction { Fraction, Natural, Positive, TooManyDigits }
import ./shot { AboveZero, Cue, Percent, Shot, Shutter, Wheel }
import ./traced { Traced, too_many_digits }
import ./wide { Wide }
import ./words { Mistake, Unit, Words }

pub data Limits {
  speed: Percent,      // how far each cue's speed may move, either way
  shutter: Shutter,    // the longest allowed. The shortest is the shot's own.
  step: Step? = none,  // with a speedometer, a changed speed is a multiple of this
}

pub data Scene { shot: Shot, limits: Limits, speed_unit: Unit, ticks_per_unit: Positive }

// Returns a speed as it would be written in this scene.
pub fn Scene.speed_text(self, ticks: Wide) -> Text {
  "{fraction.exact_text(ticks, @ticks_per_unit)} {@speed_unit.symbol}"
}

// A circle's exact size is no fraction. This is within one part in ten million.
const pi = Fraction { top: 355, bottom: 113 }

const max_frames = 20_000_000

const default_speed_limit = Fraction { top: 10 }
const default_shutter_growth = Fraction { top: 3, bottom: 2 }

// Suggested speeds can be this much finer than the unit, or more if the scene's own are.
const least_ticks_per_unit = 1000

type FrameRate = Traced where it.value.top > 0

// A shutter as it was written. It takes the frame rate, which may come later, to check it.
data ShutterLine { length: Traced, unit: Unit }

data CueLine { seconds: Traced, speed: Traced, unit: Unit }

// It takes the cues, which may come later, to check its unit.
data SpeedometerLine { step: AboveZero, unit: Unit, line_number: Int }

// What the lines so far have said.
data Draft {
  fps: FrameRate? = none,
  shutter: ShutterLine? = none,
  wheels: List<Wheel> = [],
  cues: List<CueLine> = [],
  speed_limit: Percent? = none,
  shutter_limit: ShutterLine? = none,
  drift: Percent? = none,
  speedometer: SpeedometerLine? = none,
}

// Only a Mistake gets out, so every refusal for too many digits has been given its line.
pub fn parse(text: Str) -> Scene fails Mistake {
  claim if succeeds { result.shot.frame_count() <= 20_000_000 }

  var draft = Draft {}
  for index, line in text.trim_prefix("\u{feff}").lines() {
    line_number = index + 1
    draft.read(Words(line), line_number) catch e {
      fail match e {
        Mistake(mistake) => Mistake { ..mistake, line_number }
        TooManyDigits(_) => too_many_digits(line_number)
      }
    }
  }

  draft.finish()
}

fn Draft.read(edit self, take words: Words, line_number: Int) {
  if words.is_empty() { return }

  match words.keyword(["fps", "shutter", "wheel", "at", "limit", "drift", "speedometer"])[..] {
    "fps" => set_once(edit @fps, "fps", read_fps(edit words, line_number))
    "shutter" => set_once(edit @shutter, "shutter", read_shutter(edit words, line_number))
    "wheel" => @add_wheel(read_wheel(edit words))
    "at" => @add_cue(read_cue(edit words, line_number))
    "drift" => set_once(edit @drift, "drift", read_percent(edit words, "the drift"))
    "speedometer" => {
      set_once(edit @speedometer, "speedometer", read_speedometer(edit words, line_number))
    }
    else => if words.keyword(["speed", "shutter"]) == "speed" {
      set_once(edit @speed_limit, "limit speed", read_percent(edit words, "the speed limit"))
    } else {
      set_once(edit @shutter_limit, "limit shutter", read_shutter(edit words, line_number))
    }
  }

  words.end()
}

fn set_once<T>(edit setting: T?, name: Str, take value: T) {
  if setting is not none { fail Mistake { message: "{name} is given twice" } }
  setting = value
}

fn above_zero(number: Fraction, name: Str) -> AboveZero {
  AboveZero.of(number) else fail Mistake { message: "{name} has to be above 0" }
}

fn read_fps(edit words: Words, line_number: Int) -> FrameRate {
  Traced(above_zero(words.number(), "fps"), line_number)
}

fn read_shutter(edit words: Words, line_number: Int) -> ShutterLine {
  written = words.quantity([:time, :angle])
  ShutterLine { length: Traced(written.amount, line_number), unit: written.unit }
}

fn read_percent(edit words: Words, name: Str) -> Percent {
  Percent.of(words.quantity([:percentage]).amount)
    else fail Mistake { message: "{name} has to be below 100%" }
}

fn read_speedometer(edit words: Words, line_number: Int) -> SpeedometerLine {
  written = words.quantity([:speed])
  step = above_zero(written.amount, "the speedometer's step")
  if least_ticks_per_unit % step.bottom != 0 {
    fail Mistake { message: "the speedometer's step has to be a whole number of thousandths" }
  }

  SpeedometerLine { step, unit: written.unit, line_number }
}

fn read_wheel(edit words: Words) -> Wheel {
  name = words.word("the wheel's name")
  spokes = above_zero(words.number(), "the number of spokes")
  if spokes.bottom != 1 {
    fail Mistake { message: "the number of spokes has to be whole" }
  }

  _ = words.keyword(["spokes", "spoke"])

  measure = words.keyword(["diameter", "circumference"])
  size = above_zero(words.quantity([:length]).in_base_units(), "the {measure}")
  circumference = if measure == "diameter" { size.times(pi) } else { size }
  Wheel { name, spokes: spokes.top, circumference }
}

fn read_cue(edit words: Words, line_number: Int) -> CueLine {
  seconds = words.quantity([:time]).in_base_units()
  _ = words.keyword(["speed"])
  speed = words.quantity([:speed])
  CueLine {
    seconds: Traced(seconds, line_number),
    speed: Traced(speed.amount, line_number),
    unit: speed.unit,
  }
}

fn Draft.add_wheel(edit self, take wheel: Wheel) {
  if @wheels.any(other => other.name == wheel.name) {
    fail Mistake { message: "there's already a wheel named '{wheel.name}'" }
  }

  @wheels.push(wheel)
}

fn Draft.add_cue(edit self, cue: CueLine) {
  if @cues.last() is some(previous) {
    if not previous.seconds.value.is_at_most(cue.seconds.value) {
      fail Mistake { message: "this time is earlier than the one before it" }
    }

    if cue.unit != previous.unit {
      fail Mistake { message: "every speed has to be in {previous.unit.symbol}, as the first is" }
    }
  } else if cue.seconds.value.top != 0 {
    fail Mistake { message: "the schedule has to start at 0 s" }
  }

  @cues.push(cue)
}

fn Draft.finish(self) -> Scene {
  fps = @fps else fail missing("a frame rate", "fps 24")
  shutter_line = @shutter else fail missing("a shutter time", "shutter 1/48 s")
  if @wheels.is_empty() {
    fail missing("a wheel", "wheel rear 14 spokes diameter 1.2 m")
  }

  if @cues.size < 2 {
    fail missing("a speed at its start and at its end", "at 0 s speed 20 km/h")
  }

  speed_unit = @cues[0].unit
  per_unit = ticks_per_unit(@cues)
  per_meter_per_second = per_unit.scaled(speed_unit.size().inverse())
  tick = per_meter_per_second.value.inverse()
  speed_limit = @speed_limit else default_speed_limit
  var cues = List<Cue>()
  for cue in @cues {
    cues.push(Cue { frame: cue.frame(fps), speed: cue.ticks(per_unit, speed_limit) })
  }

  shutter = shutter_line.part_of_frame(fps)
  filmed = Shot { wheels: @wheels, fps: fps.value, shutter, tick, cues, drift: @drift }
  if filmed.frame_count() == 0 {
    fail Mistake { message: "the schedule is shorter than a frame" }
  }

  longest = if @shutter_limit is some(line) {
    line.limit_for(shutter, fps)
  } else {
    shutter_line.default_limit(fps)
  }

  step = @speedometer.map(line => line.ticks(speed_unit, per_unit.value.top))
  limits = Limits { speed: speed_limit, shutter: longest, step }
  Scene { shot: filmed, limits, speed_unit, ticks_per_unit: per_unit.value.top }
}

fn missing(what: Str, example: Str) -> Mistake {
  Mistake { message: "the scene needs {what}, on a line such as '{example}'" }
}

// Returns the frame that's nearest to the cue's time.
fn CueLine.frame(self, fps: FrameRate) -> Natural {
  claim if succeeds { result <= max_frames }

  // This comes first, since a time that's far past the limit may have too many digits to multiply.
  (time, rate) = (@seconds.value, fps.value)
  half_frames = 2 * i128(time.top) * rate.top / (i128(time.bottom) * rate.bottom)
  if half_frames > 2 * max_frames {
    fail Mistake {
      message: "a shot may have {max_frames.with_commas()} frames at most, and this time is past that",
      line_number: @seconds.line_number,
    }
  }

  frames = @seconds.times(fps).value
  proof stays_under_the_limit(frames, time.top * rate.top, time.bottom * rate.bottom)
  frames.rounded()
}

proof fn stays_under_the_limit(frames: Fraction, top: Int, bottom: Int) {
  require frames.equals(top, bottom), top >= 0, bottom > 0, 2 * top / bottom <= 2 * max_frames

  claim 2 * frames.top < (2 * max_frames + 1) * frames.bottom

  prove 2 * top < (2 * max_frames + 1) * bottom
}

// Returns a common denominator for all of the speeds. It's traced to the finest of them, which does
// the most to make it large.
fn ticks_per_unit(cues: [CueLine]) -> Traced {
  finest = cues.max_by(cue => cue.growth(least_ticks_per_unit)) else panic("a scene has cues")
  var common = Traced { ..finest.speed, value: Fraction(least_ticks_per_unit) }
  for cue in cues {
    common = common.scaled(Fraction(cue.growth(common.value.top)))
  }

  common
}

// Returns how many times more ticks a unit needs, for this speed to be a whole number of them.
fn CueLine.growth(self, per_unit: Positive) -> Positive {
  @speed.value.bottom / @speed.value.bottom.gcd(per_unit)
}

// Returns the cue's speed in ticks, with room for the search to add to it.
fn CueLine.ticks(self, per_unit: Traced, limit: Percent) -> Natural {
  // If they're too many, either a finer speed has made them tiny or this one is huge. So they're
  // traced to the larger factor.
  ticks = if @speed.value.is_at_most(Fraction(per_unit.value.top, least_ticks_per_unit)) {
    per_unit.scaled(@speed.value)
  } else {
    @speed.scaled(per_unit.value)
  }

  if not choices.has_room(ticks.value.top, limit) { fail too_many_digits(ticks.line_number) }
  ticks.value.top
}

fn SpeedometerLine.ticks(self, speed_unit: Unit, per_unit: Positive) -> Step {
  if @unit != speed_unit {
    fail Mistake {
      message: "the speedometer's step has to be in {speed_unit.symbol}, as the speeds are",
      line_number: @line_number,
    }
  }

  // This is exact, since a thousandth is a whole number of ticks.
  i128(@step.top) * per_unit / @step.bottom
}

// Returns how many frames long it is.
fn ShutterLine.frames(self, fps: FrameRate) -> Traced {
  length = @length.scaled(@unit.size())
  if @unit.kind is :angle { length.scaled(Fraction(1, 360)) } else { length.times(fps) }
}

fn ShutterLine.part_of_frame(self, fps: FrameRate) -> Shutter {
  Shutter.of(@frames(fps).value) else fail Mistake {
    message: "a shutter has to open, and for no longer than a frame (360 deg)",
    line_number: @length.line_number,
  }
}

fn ShutterLine.default_limit(self, fps: FrameRate) -> Shutter {
  Shutter.of(@frames(fps).scaled(default_shutter_growth).value) else Fraction(1)
}

fn ShutterLine.limit_for(self, shutter: Shutter, fps: FrameRate) -> Shutter {
  longest = @part_of_frame(fps)
  if not shutter.is_at_most(longest) {
    fail Mistake {
      message: "the shutter is already longer than this limit",
      line_number: @length.line_number,
    }
  }

  longest
}

// The speeds and shutters that a suggestion may choose from. This is where the limits are kept.
import ./fraction { Fraction, Natural }
import ./shot { Percent, Shutter }

// The ticks between two marks on a speedometer. A large step in fine ticks doesn't fit in an Int.
pub type Step = i128 where it > 0

// Effort measures how large a change is. One unit is a millionth of one cue's speed, and even the
// least change takes one.
pub data SpeedChoice { speed: Natural, effort: Natural }
pub data ShutterChoice { shutter: Shutter, effort: Natural }

const speed_notches = 200   // in 100%
const shutter_notches = 72  // in 360 degrees, so each is 5

pub const whole_speed_effort = 1_000_000
const whole_shutter_effort = 720_000  // So 5 degrees count the same as 1% of a speed.

pub spec fn is_within(speed: Int, original: Int, limit: Percent) -> Bool {
  100 * limit.bottom * max(speed - original, original - speed) <= limit.top * original
}

pub spec fn is_between(shortest: Shutter, shutter: Shutter, longest: Shutter) -> Bool {
  shortest.top * shutter.bottom <= shutter.top * shortest.bottom
    and shutter.top * longest.bottom <= longest.top * shutter.bottom
}

// README.md's steps of 0.5%, in whole ticks, and the limit itself.
spec fn is_on_notch(speed: Int, original: Int, limit: Percent) -> Bool {
  any notch in 0..201 {
    max(speed - original, original - speed) == change_at(notch, original, limit)
  }
}

spec fn change_at(notch: Int, original: Int, limit: Percent) -> Int {
  min(original * notch / 200, original * limit.top / (100 * limit.bottom))
}

// `mark` is the multiple of the step that's nearest to `speed`, or of two, the one that's nearer
// to the original.
spec fn rounds_to(speed: Int, mark: Int, original: Int, step: Step) -> Bool {
  moved = (mark - speed).abs()
  is_nearer = (mark - original).abs() < (2 * speed - mark - original).abs()
  mark % step == 0 and (2 * moved < step or (2 * moved == step and is_nearer))
}

// With a speedometer, each speed but the original is rounded, and has to stay within the limit.
pub spec fn is_speed_tried(speed: Int, original: Int, limit: Percent, speedometer: Step?) -> Bool {
  step = speedometer else return is_on_notch(speed, original, limit)
  speed == original
    or (is_within(speed, original, limit) and any near: Natural {
      near != original
        and is_on_notch(near, original, limit)
        and rounds_to(near, speed, original, step)
    })
}

// README.md's steps of 5 degrees, and the two ends.
pub spec fn is_shutter_tried(shutter: Shutter, original: Shutter, longest: Shutter) -> Bool {
  shutter == original
    or shutter == longest
    or (not shutter.is_at_most(original)
      and not longest.is_at_most(shutter)
      and any notch in 1..72 { shutter == Fraction(notch, 72) })
}

pub spec fn offers(choices: [SpeedChoice], speed: Int) -> Bool {
  any choice in choices { choice.speed == speed }
}

// Whether every speed within the limit fits in an Int.
pub fn has_room(original: Natural, limit: Percent) -> Bool {
  original.checked_add(furthest_change(original, limit)) is not none
}

fn furthest_change(original: Natural, limit: Percent) -> Int {
  Int(i128(original) * limit.top / (100 * i128(limit.bottom)))
}

// Returns the original speed, and then those every 0.5% below and above it, as far as the limit
// itself.
pub fn speeds_near(original: Natural, limit: Percent) -> List<SpeedChoice> {
  require has_room(original, limit)

  claim every choice in result { is_within(choice.speed, original, limit) }

  // The original comes first, and is the only choice that takes no effort.
  claim result.size > 0, result[0].speed == original
  claim every at, choice in result { (choice.effort == 0) == (at == 0) }

  claim every choice in result { (choice.speed == 0) == (original == 0) }
  claim every choice in result { is_on_notch(choice.speed, original, limit) }
  claim every at in 1..result.size { result[at].speed != original }
  claim every speed: Natural {
    if is_on_notch(speed, original, limit) { offers(result, speed) }
  }

  reach = furthest_change(original, limit)
  var choices: List<SpeedChoice> = [SpeedChoice { speed: original, effort: 0 }], last_change = 0
  for next in 1..speed_notches + 1 {
    invariant offers(choices, original - last_change), offers(choices, original + last_change)

    // Every step so far is offered, both ways.
    invariant every notch in 0..next {
      offers(choices, original - change_at(notch, original, limit))
        and offers(choices, original + change_at(notch, original, limit))
    }

    change = min(Int(i128(original) * next / speed_notches), reach)
    if change == last_change { continue }

    prove change == change_at(next, original, limit)
    effort = speed_effort(original, change)
    choices.push(SpeedChoice { speed: original - change, effort })
    choices.push(SpeedChoice { speed: original + change, effort })
    last_change = change
  }

  choices
}

// Returns the speeds that the search tries for a cue, with a speedometer or without.
pub fn speeds_for(original: Natural, limit: Percent, speedometer: Step?) -> List<SpeedChoice> {
  claim every choice in result { is_within(choice.speed, original, limit) }

  // The original comes first, and is the only choice that takes no effort.
  claim result.size > 0, result[0].speed == original
  claim every at, choice in result { (choice.effort == 0) == (at == 0) }

  claim every choice in result { (choice.speed == 0) == (original == 0) }
  claim every choice in result { is_speed_tried(choice.speed, original, limit, speedometer) }
  claim every speed: Natural {
    if is_speed_tried(speed, original, limit, speedometer) { offers(result, speed) }
  }

  step = speedometer else return speeds_near(original, limit)
  marks_near(original, limit, step)
}

// Returns the original speed, and then the mark that each of the speeds near it is rounded to.
fn marks_near(original: Natural, limit: Percent, step: Step) -> List<SpeedChoice> {
  claim result.size > 0, result[0].speed == original
  claim every at, choice in result { (choice.effort == 0) == (at == 0) }
  claim every choice in result { is_speed_tried(choice.speed, original, limit, step) }
  claim every speed: Natural {
    if is_speed_tried(speed, original, limit, step) { offers(result, speed) }
  }

  near = speeds_near(original, limit)
  reach = furthest_change(original, limit)
  var choices: List<SpeedChoice> = [near[0]]
  for at in 1..near.size {
    invariant every choice in choices { is_speed_tried(choice.speed, original, limit, step) }

    // The mark of every speed so far is offered, unless it's past the limit.
    invariant every done in 1..at {
      every speed: Natural {
        if rounds_to(near[done].speed, speed, original, step)
            and is_within(speed, original, limit) {
          offers(choices, speed)
        }
      }
    }

    mark = nearest_mark(near[at].speed, original, step)
    change = max(mark - original, original - mark)

    // Rounding can take a speed past the limit, or to a mark that's already a choice.
    if change > reach or choices.any(choice => choice.speed == mark) { continue }

    choices.push(SpeedChoice { speed: Int(mark), effort: speed_effort(original, Int(change)) })
  }

  choices
}

// A speed that's just halfway between two marks goes toward the original.
fn nearest_mark(speed: Natural, original: Natural, step: Step) -> i128 {
  proved require speed != original

  claim rounds_to(speed, result, original, step)
  claim every mark: Natural {
    if rounds_to(speed, mark, original, step) { mark == result }
  }

  down = speed % step
  up = step - down
  if down < up or (down == up and original < speed) { speed - down } else { speed + up }
}

fn speed_effort(original: Natural, change: Natural) -> Natural {
  max(Int(i128(change) * whole_speed_effort / original), 1)
}

// Returns the original shutter, each multiple of 5 degrees above it, and the longest allowed.
pub fn shutters_from(original: Shutter, longest: Shutter) -> List<ShutterChoice> {
  require original.is_at_most(longest)

  claim every choice in result { is_between(original, choice.shutter, longest) }
  claim every choice in result { is_shutter_tried(choice.shutter, original, longest) }

  // The original comes first, and is the only choice that takes no effort.
  claim result.size > 0, result[0].shutter == original
  claim every at, choice in result { (choice.effort == 0) == (at == 0) }
  claim every shutter: Shutter {
    if is_shutter_tried(shutter, original, longest) {
      any choice in result { choice.shutter == shutter }
    }
  }

  var choices: List<ShutterChoice> = [ShutterChoice { shutter: original, effort: 0 }]
  for notch in 1..shutter_notches {
    invariant every done in 1..notch {
      Fraction(done, 72).is_at_most(original)
        or longest.is_at_most(Fraction(done, 72))
        or any choice in choices { choice.shutter == Fraction(done, 72) }
    }

    shutter: Shutter = Fraction(notch, shutter_notches)
    if shutter.is_at_most(original) or longest.is_at_most(shutter) { continue }
    choices.push(ShutterChoice { shutter, effort: shutter_effort(original, shutter) })
  }

  if longest != original {
    choices.push(ShutterChoice { shutter: longest, effort: shutter_effort(original, longest) })
  }

  choices
}

fn shutter_effort(original: Shutter, longer: Shutter) -> Natural {
  from = i128(original.top) * whole_shutter_effort / original.bottom
  to = i128(longer.top) * whole_shutter_effort / longer.bottom
  max(Int(to - from), 1)
}

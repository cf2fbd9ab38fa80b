// The speeds and shutters that a suggestion may choose from. This is where the limits are kept.
import ./fraction { Fraction, Natural, TooManyDigits }
import ./scene { Percent }
import ./shot { Shutter }

// Effort measures how large a change is. One unit is 0.5% of one cue's speed.
pub data SpeedChoice { speed: Natural, effort: Natural }
pub data ShutterChoice { shutter: Shutter, effort: Natural }

const speed_notches = 200   // in 100%
const shutter_notches = 72  // in 360 degrees, so each is 5
const effort_per_shutter_notch = 2

pub spec fn is_within(speed: Int, original: Int, limit: Percent) -> Bool {
  100 * limit.bottom * max(speed - original, original - speed) <= limit.top * original
}

pub spec fn is_between(shortest: Shutter, shutter: Shutter, longest: Shutter) -> Bool {
  shortest.top * shutter.bottom <= shutter.top * shortest.bottom
    and shutter.top * longest.bottom <= longest.top * shutter.bottom
}

// Returns the original speed, and then those every 0.5% below and above it, as far as the limit
// itself.
pub fn speeds_near(original: Natural, limit: Percent) -> List<SpeedChoice> {
  claim if succeeds {
    every choice in result { is_within(choice.speed, original, limit) }
  }

  reach = Int(i128(original) * limit.top / (100 * i128(limit.bottom)))
  if original.checked_add(reach) is none { fail TooManyDigits {} }

  var choices: List<SpeedChoice> = [SpeedChoice { speed: original, effort: 0 }], last_change = 0
  for effort in 1..=speed_notches {
    change = min(Int(i128(original) * effort / speed_notches), reach)
    if change == last_change { continue }
    choices.push(SpeedChoice { speed: original - change, effort })
    choices.push(SpeedChoice { speed: original + change, effort })
    last_change = change
  }

  choices
}

// Returns the original shutter, each multiple of 5 degrees above it, and the longest allowed.
pub fn shutters_from(original: Shutter, longest: Shutter) -> List<ShutterChoice> {
  require original.is_at_most(longest)

  claim every choice in result { is_between(original, choice.shutter, longest) }

  var choices: List<ShutterChoice> = [ShutterChoice { shutter: original, effort: 0 }]
  for notch in 1..shutter_notches {
    shutter: Shutter = Fraction(notch, shutter_notches)
    if shutter.is_at_most(original) or longest.is_at_most(shutter) { continue }
    choices.push(ShutterChoice { shutter, effort: effort_per_shutter_notch * choices.size })
  }

  if longest != original {
    choices.push(ShutterChoice {
      shutter: longest,
      effort: effort_per_shutter_notch * choices.size,
    })
  }

  choices
}

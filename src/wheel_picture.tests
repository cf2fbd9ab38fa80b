import ./look { Spokes }
import ./wide { Wide }

// Returns the spokes' coverage at 100 places, clockwise from three o'clock to the next spoke.
fn gap(phase: F64, smear: F64) -> List<F64> {
  wheel = Exposure { x: 0.0, y: 0.0, radius: 200.0, spokes: 12, phase, smear }
  List.filled_by(100, at => {
    angle = F64(at) / 100.0 * tau / 12.0
    F64(wheel.spoke_coverage(150.0 * angle.cos(), 150.0 * angle.sin()))
  })
}

test "a sharp spoke is where its phase says" {
  seen = gap(0.3, 0.0)
  expect seen[each(25..=35)] > 0.999
  expect seen[each(0, 20, 40, 70)] < 0.001
}

test "a smear runs forward from there" {
  seen = gap(0.3, 0.5)
  expect seen[each(40..=70)] > 0.3
  expect seen[each(0, 20, 90)] < 0.001
}

test "a smear of one spoke leaves an even disk" {
  seen = gap(0.3, 1.0)
  expect seen.all(cover => (cover - seen[0]).abs() < 0.001)
}

test "blur spreads a spoke, and neither adds wood nor loses any" (phase: u8, smear: u8) {
  // A spoke is 12 pixels wide, and here they're a twelfth of a circle of radius 150 apart.
  average = gap(F64(phase) / 256.0, F64(smear) / 64.0).sum() / 100.0
  expect (average - 12.0 / (tau * 150.0 / 12.0)).abs() < 0.005
}

// Returns the strength of the wave that the spokes make, around a circle at this distance from the
// hub. It's what the eye follows from one frame to the next.
fn contrast(wheel: Exposure, distance: F64) -> F64 {
  samples = 400
  var across = 0.0, down = 0.0
  for at in 0..samples {
    place = tau * F64(at) / F64(samples)
    angle = place / F64(wheel.spokes)
    cover = F64(wheel.spoke_coverage(distance * angle.cos(), distance * angle.sin()))
    across += cover * place.cos()
    down += cover * place.sin()
  }

  length(across, down) / F64(samples)
}

fn is_called_blurred(smear_hundredths: Int) -> Bool {
  // This is an advance that's longer than the smear, and isn't frozen.
  advance = Spokes { parts: Wide(2 * smear_hundredths + 1), per_spoke: Wide(2) }
  look.judge(advance, Spokes { parts: Wide(smear_hundredths), per_spoke: Wide(100) }) is :blurred
}

test "a smear of one spoke leaves no pattern on a small wheel with many spokes either" {
  // This is the size of each of four wheels in a row.
  wheel = Exposure { x: 0.0, y: 0.0, radius: 45.0, spokes: 36, phase: 0.3, smear: 1.0 }
  expect contrast(wheel, 10.0) < 0.001 * contrast(Exposure { ..wheel, smear: 0.0 }, 10.0)
}

// The owner's "about a tenth". A smear of 0.9 or 1.8 spokes leaves 0.109.
const faint = 0.11

test "a wheel that's called blurred is painted with about a tenth of its contrast, or less" {
  sharp = Exposure { x: 0.0, y: 0.0, radius: 105.0, spokes: 12, phase: 0.3, smear: 0.0 }
  for hundredths in 0..1000 {
    if not is_called_blurred(hundredths) { continue }

    smeared = Exposure { ..sharp, smear: F64(hundredths) / 100.0 }
    expect contrast(smeared, 80.0) <= faint * contrast(sharp, 80.0)
  }
}

type SpokeCount = Int where 1 <= it <= 200
type Radius = Int where 5 <= it <= 105
type PercentOut = Int where 17 <= it <= 87  // The spokes show between the hub and the rim.

test "a blurred wheel of any size, with any number of spokes, is faint all along them" (
  spokes: SpokeCount,
  radius: Radius,
  out: PercentOut,
) {
  sharp = Exposure { x: 0.0, y: 0.0, radius: F64(radius), spokes, phase: 0.3, smear: 0.0 }
  distance = F64(radius * out) / 100.0

  // The samples err by less than 0.0001, which is far less than one step of a pixel's brightness.
  most = faint * contrast(sharp, distance) + 0.0001
  for hundredths in 0..400 by 10 {
    if not is_called_blurred(hundredths) { continue }

    expect contrast(Exposure { ..sharp, smear: F64(hundredths) / 100.0 }, distance) <= most
  }
}

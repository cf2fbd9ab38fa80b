// Paints a spoked wheel as one exposure records it. It rolls to the right, so it turns clockwise.
import math { tau }
import shading { Rgb, Rgba }
import ./canvas { Area, Canvas, coverage }

// The center and the radius are in pixels, and the turns in spokes.
pub data Exposure {
  x: F64,
  y: F64,
  radius: F64,
  spokes: Int,
  phase: F64,  // how far a spoke is past three o'clock as the shutter opens
  smear: F64,  // how far it goes before the shutter closes
}

const wood = shading.srgb(0x5a2412)
const rim = shading.srgb(0x8a3b1a)
const iron = shading.srgb(0x26242a)
const brass = shading.srgb(0xe0b050)

// The rings that are drawn over the spokes, with their inner and outer radii as parts of the
// wheel's.
data Ring { inner: F64, outer: F64, color: Rgb }

const rings = [
  Ring { inner: 0.87, outer: 0.98, color: rim },
  Ring { inner: 0.96, outer: 1.0, color: iron },
  Ring { inner: -1.0, outer: 0.17, color: rim },
  Ring { inner: -1.0, outer: 0.11, color: iron },
  Ring { inner: -1.0, outer: 0.05, color: brass },
]

const spoke_width = 0.06  // as a part of the radius
const spoke_length = 0.9

pub fn paint(edit page: Canvas, wheel: Exposure) {
  reach = wheel.radius + 1.0
  area = Area {
    left: wheel.x - reach,
    top: wheel.y - reach,
    right: wheel.x + reach,
    bottom: wheel.y + reach,
  }

  page.paint(area, (x, y) => wood.with_alpha(wheel.spoke_coverage(x - wheel.x, y - wheel.y)))
  for ring in rings {
    page.paint(area, (x, y) => {
      distance = length(x - wheel.x, y - wheel.y)
      depth = min(distance - ring.inner * wheel.radius, ring.outer * wheel.radius - distance)
      ring.color.with_alpha(coverage(depth))
    })
  }
}

fn length(x: F64, y: F64) -> F64 { (x * x + y * y).sqrt() }

// Returns the part of the exposure for which a spoke covers the pixel at this offset from the hub.
// It's an integral and not a set of samples, which could strobe just as the frames do.
fn Exposure.spoke_coverage(self, x: F64, y: F64) -> F32 {
  distance = length(x, y)
  if distance < 0.5 or distance > spoke_length * @radius { return 0.0 }

  // From here on, lengths are measured around the wheel, in spokes.
  pixel = F64(@spokes) / (tau * distance)
  width = min(spoke_width * @radius * pixel, 0.5)  // Crowded spokes are thinner.
  place = y.atan2(x) / tau * F64(@spokes) - @phase + width / 2.0
  smear = max(@smear, pixel / 1000.0)  // Too little to see, but enough to divide by.

  // This averages over the smear, and over the pixel's own width, which smooths a spoke's edges.
  // One wider sweep can't stand in for the two, since it would bring a blurred wheel's spokes back.
  opening = ripple(place + pixel / 2.0, width) - ripple(place - pixel / 2.0, width)
  closing = ripple(place - smear + pixel / 2.0, width) - ripple(place - smear - pixel / 2.0, width)
  F32(width + (opening - closing) / (smear * pixel))
}

// A spoke starts at each whole number. Returns the wood less its average, integrated twice up to
// `place`, which repeats with the spokes.
fn ripple(place: F64, width: F64) -> F64 {
  past = place - place.floor()
  covered = min(past, width)
  covered * (past - covered / 2.0) - width * past * (past + 1.0 - width) / 2.0
}

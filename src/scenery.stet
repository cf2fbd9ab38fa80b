// Paints what surrounds the wheels. The camera travels beside the wagon, so the land slides by.
import shading { vec2 }
import ./canvas { Area, Canvas, coverage }
import ./wheel_picture { Exposure }

const high_sky = shading.srgb(0x6fa8d8)
const low_sky = shading.srgb(0xfbe9c6)
const far_hills = shading.srgb(0xdcc0ae)
const plain = shading.srgb(0xecd3a0)
const road = shading.srgb(0xc39a62)
const stones = shading.srgb(0x6b4d30)
const planks = shading.srgb(0x6f9c94)
const timber = shading.srgb(0x3f5f5c)
const cloth = shading.srgb(0xfffaf0)
const cloth_shadow = shading.srgb(0xd2c4a8)

// Noise is worked out in short floats, so the land repeats before they lose its detail.
const land_period = 65_536.0
const road_samples = 12

// `traveled` is the distance so far, and `blur` the distance during the exposure, both in pixels.
pub fn paint_land(edit page: Canvas, area: Area, road_top: F64, traveled: F64, blur: F64) {
  horizon = road_top - 50.0
  page.paint(Area { ..area, bottom: horizon }, (_, y) => {
    high_sky.mix(low_sky, F32((y - area.top) / (horizon - area.top))).opaque()
  })

  page.paint(Area { ..area, top: horizon - 90.0, bottom: horizon }, (x, y) => {
    height = 90.0 * F64(land_noise((x + traveled / 40.0) / 110.0, 0.5))
    far_hills.with_alpha(coverage(y - horizon + height))
  })

  page.fill(Area { ..area, top: horizon, bottom: road_top }, plain)

  page.paint(Area { ..area, top: road_top }, (x, y) => {
    var stony: F32 = 0.0
    for sample in 0..road_samples {
      along = x + traveled + blur * F64(sample) / F64(road_samples)
      stony += shading.smoothstep(0.68, 0.82, land_noise(along / 16.0, y / 5.0))
    }

    road.mix(stones, stony / F32(road_samples)).opaque()
  })
}

fn land_noise(x: F64, y: F64) -> F32 { shading.noise(vec2(F32(x.floor_mod(land_period)), F32(y))) }

// Paints a covered wagon to fit the wheels, which run from left to right. `size` is the radius of
// the largest.
pub fn paint_wagon(edit page: Canvas, wheels: [Exposure], size: F64, road_top: F64) {
  last = wheels[wheels.size - 1]
  bed = Area {
    left: wheels[0].x - wheels[0].radius,
    top: road_top - 2.15 * size,
    right: last.x + last.radius,
    bottom: road_top - 1.55 * size,
  }

  paint_cover(edit page, bed, 0.9 * size)
  page.paint(bed, (_, y) => {
    across = ((y - bed.top) / (bed.bottom - bed.top) * 3.0).floor_mod(1.0)
    (if across > 0.88 { timber } else { planks }).opaque()
  })

  for wheel in wheels {
    half = 0.035 * size
    page.fill(
      Area { left: wheel.x - half, top: bed.top, right: wheel.x + half, bottom: wheel.y },
      timber,
    )
  }
}

// The cloth sags between five hoops, and leans out at each end.
fn paint_cover(edit page: Canvas, bed: Area, height: F64) {
  lean = 0.12 * height
  area = Area {
    left: bed.left - lean,
    top: bed.top - height,
    right: bed.right + lean,
    bottom: bed.top,
  }

  page.paint(area, (x, y) => {
    up = (bed.top - y) / height
    left = bed.left + lean * (1.0 - 2.0 * up)
    right = bed.right - lean * (1.0 - 2.0 * up)
    between_hoops = ((x - left) / (right - left) * 4.0).floor_mod(1.0)
    sag = 4.0 * between_hoops * (1.0 - between_hoops)
    depth = min(min(x - left, right - x), (1.0 - 0.08 * sag - up) * height)
    cloth_shadow.mix(cloth, F32(sag.sqrt() * (0.5 + 0.5 * up))).with_alpha(coverage(depth))
  })
}

// A picture to paint on. Its colors are in linear light, so that they blur as they do on film.
import shading { Rgb, Rgba }

pub type Canvas { pub readonly width: Size, pub readonly height: Size, pixels: List<Rgb> }

// In pixels, from the top left corner.
pub data Area { left: F64, top: F64, right: F64, bottom: F64 }

pub fn Canvas.new(width: Size, height: Size, color: Rgb) -> Canvas {
  Canvas { width, height, pixels: List.filled(width * height, color) }
}

pub fn Canvas.at(self, x: Int, y: Int) -> Rgb { @pixels[y * @width + x] }

// Lays `shade(x, y)` over each pixel whose center is in the area. The area may run off the canvas.
pub fn Canvas.paint(edit self, area: Area, shade: fn(F64, F64) -> Rgba) {
  left = area.left.round().to_int_clamped(0, @width)
  right = area.right.round().to_int_clamped(0, @width)
  for y in area.top.round().to_int_clamped(0, @height)..area.bottom.round()
      .to_int_clamped(0, @height) {
    for x in left..right {
      color = shade(F64(x) + 0.5, F64(y) + 0.5)
      edit pixel = @pixels[y * @width + x]
      pixel = pixel.mix(color.rgb(), color.a)
    }
  }
}

pub fn Canvas.fill(edit self, area: Area, color: Rgb) { @paint(area, (_, _) => color.opaque()) }

// Returns how much of a pixel a shape covers, if the pixel's center is `depth` inside its edge.
pub fn coverage(depth: F64) -> F32 { F32((depth + 0.5).clamp(0.0, 1.0)) }

// Returns a binary PPM file that has the two pictures side by side.
pub fn side_by_side_ppm(left: Canvas, right: Canvas) -> List<u8> {
  require left.height == right.height

  var file = "P6\n{left.width + right.width} {left.height}\n255\n".into_bytes()
  for y in 0..left.height {
    left.write_row(y, edit file)
    right.write_row(y, edit file)
  }

  file
}

fn Canvas.write_row(self, y: Int, edit file: List<u8>) {
  for pixel in @pixels[y * @width..(y + 1) * @width] {
    file.extend([srgb_byte(pixel.r), srgb_byte(pixel.g), srgb_byte(pixel.b)])
  }
}

// Converting to sRGB takes a power, which is too slow to work out for every pixel.
const brightest = 4095

const srgb_bytes: List<u8> = List.filled_by(brightest + 1, level => {
  u8((shading.gray(F32(level) / F32(brightest)).to_srgb().r * 255.0).round().to_int_clamped(0, 255))
})

fn srgb_byte(light: F32) -> u8 {
  srgb_bytes[(light * F32(brightest) + 0.5).to_int_clamped(0, brightest)]
}

test "two canvases are written side by side, in sRGB" {
  var left = Canvas(1, 2, shading.black)
  left.paint(
    Area { left: -5.0, top: 1.0, right: 5.0, bottom: 5.0 },
    (_, _) => shading.white.with_alpha(0.5),
  )
  file = side_by_side_ppm(left, Canvas(1, 2, shading.srgb(0x20a0ff)))
  expect file[..11] == "P6\n2 2\n255\n".bytes
  expect file[11..] == [0, 0, 0, 0x20, 0xa0, 0xff, 188, 188, 188, 0x20, 0xa0, 0xff]
}

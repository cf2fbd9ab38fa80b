// One half of a comparison frame: a caption, the wagon, and a timeline for each wheel.
import math { tau }
import shading { Rgb }
import ./canvas { Area, Canvas }
import ./fraction { Fraction, Natural }
import ./lettering
import ./look { Look }
import ./motion { Motion }
import ./risks { Risk }
import ./scenery
import ./shot { Leg, Shot, Wheel }
import ./wheel_picture { Exposure }
import ./words { Unit }

const width = 480
const height = 540
const margin = 16.0
const view = Area { left: 2.0, top: 62.0, right: 478.0, bottom: 440.0 }
const road_top = 404.0
const largest_radius = 105.0
const wheel_gap = 0.2  // as a part of the largest wheel's radius

const backdrop = shading.srgb(0x16181d)
const bright = shading.srgb(0xf4f1ea)
const dim = shading.srgb(0xa9adb6)
const at_risk = shading.srgb(0xff8a1f)

table color_of(seen: Look) -> u32 {
  :stopped    => 0x7d828c
  :forward    => 0x4cc38a
  :blurred    => 0x3f8f8a
  :frozen     => 0x9fd8ff
  :crawling   => 0xb79cf5
  :flickering => 0xf5c542
  :backward   => 0xf2554a
}

// One wheel's look in each frame, and its frames that are at risk.
data Timeline { looks: List<Look>, runs: List<Risk> }

fn Timeline.has_risk(self, first: Natural, end: Natural) -> Bool {
  @runs.get(@runs.partition_point(run => run.end <= first)) is some(run) and run.first < end
}

// In a long shot a column has several frames, and the worst of them mustn't be hidden.
fn Timeline.color(self, first: Natural, end: Natural) -> Rgb {
  if @looks[first..end].first_where(seen => seen.is_misleading) is some(seen) {
    return shading.srgb(color_of(seen))
  }

  if @has_risk(first, end) { at_risk } else { shading.srgb(color_of(@looks[first])) }
}

pub type Panel {
  title: Text,
  filmed: Shot,
  speed_unit: Unit,
  timelines: List<Timeline>,  // one for each wheel
}

pub fn Panel.new(title: Str, filmed: Shot, speed_unit: Unit) -> Panel {
  Panel {
    title,
    filmed,
    speed_unit,
    timelines: filmed.wheels.map(wheel => Timeline {
      looks: motion.looks(filmed, wheel),
      runs: risks.of_wheel(filmed, wheel),
    }),
  }
}

// Returns one frame as a PPM file.
pub fn comparison(left: Panel, right: Panel, frame: Natural) -> List<u8> {
  canvas.side_by_side_ppm(left.draw(frame), right.draw(frame))
}

fn Panel.draw(self, frame: Natural) -> Canvas {
  var page = Canvas(width, height, backdrop)
  @paint_caption(edit page, frame)
  paint_view(edit page, @filmed, frame)
  @paint_timelines(edit page, frame)
  page
}

fn Panel.paint_caption(self, edit page: Canvas, frame: Natural) {
  leg = @filmed.leg_at(frame)
  ticks = F64(leg.first_speed)
    + F64(leg.last_speed - leg.first_speed) * F64(frame - leg.start) / F64(leg.frames)
  speed = ticks * @filmed.tick.to_float() / @speed_unit.size().to_float()
  degrees = (360.0 * @filmed.shutter.to_float()).round_to(1)

  lettering.write(edit page, @title, margin, 10.0, 3.0, bright)
  write_at_right(edit page, "frame {frame}", 17.0, 2.0, dim)
  lettering.write(edit page, "{speed.to_fixed(2)} {@speed_unit.symbol}", margin, 39.0, 2.0, dim)
  write_at_right(edit page, "shutter {degrees} deg", 39.0, 2.0, dim)
}

fn write_at_right(edit page: Canvas, text: Str, top: F64, scale: F64, color: Rgb) {
  lettering.write(
    edit page,
    text,
    F64(width) - margin - lettering.width(text, scale) + scale,
    top,
    scale,
    color,
  )
}

fn paint_view(edit page: Canvas, filmed: Shot, frame: Natural) {
  wheels = exposures(filmed, frame)
  size = wheels.map(wheel => wheel.radius).max() else panic("a scene has a wheel")

  // The wheels roll without slipping, so any of them gives the distance along the road.
  pixels_per_spoke = tau * wheels[0].radius / F64(wheels[0].spokes)
  turned = motion.position(filmed, filmed.wheels[0], frame).to_float()
  scenery.paint_land(
    edit page,
    view,
    road_top,
    turned * pixels_per_spoke,
    wheels[0].smear * pixels_per_spoke,
  )
  scenery.paint_wagon(edit page, wheels, size, road_top)
  for wheel in wheels { wheel_picture.paint(edit page, wheel) }
}

// Stands the wheels in a row on the road, all at the largest scale that fits.
fn exposures(filmed: Shot, frame: Natural) -> List<Exposure> {
  radii = filmed.wheels.map(wheel => wheel.circumference.to_float() / tau)
  largest = radii.max() else panic("a scene has a wheel")
  gap = wheel_gap * largest
  row = 2.0 * radii.sum() + gap * F64(radii.size - 1)
  scale = min((F64(width) - 4.0 * margin) / row, largest_radius / largest)

  leg = filmed.leg_at(frame)
  var placed = List<Exposure>(), left = (F64(width) - row * scale) / 2.0
  for at, wheel in filmed.wheels {
    radius = radii[at] * scale
    placed.push(Exposure {
      x: left + radius,
      y: road_top + 1.0 - radius,
      radius,
      spokes: wheel.spokes,
      // The whole spokes are dropped exactly, so a frozen wheel never drifts.
      phase: motion.position(filmed, wheel, frame).left_over().to_float(),
      smear: Motion(filmed, wheel).smear(leg, frame - leg.start).to_float(),
    })

    left += 2.0 * radius + gap * scale
  }

  placed
}

// With more wheels the labels get smaller, and in the end there's only room for the bars.
fn Panel.paint_timelines(self, edit page: Canvas, frame: Natural) {
  top = view.bottom + 10.0
  row = min((F64(height) - top - 4.0) / F64(@timelines.size), 43.0)
  scale = if row >= 28.0 { 2.0 } else if row >= 14.0 { 1.0 } else { 0.0 }
  for at, timeline in @timelines {
    y = top + F64(at) * row
    if scale > 0.0 {
      // The longer label leaves less room for the name.
      (note, room) = if timeline.has_risk(frame, frame + 1) { (" at risk", 21) } else { ("", 24) }
      name = @filmed.wheels[at].name.first_bytes(room)
      label = "{timeline.looks[frame].name}{note}"
      lettering.write(edit page, name, margin, y, scale, bright)
      write_at_right(edit page, label, y, scale, timeline.color(frame, frame + 1))
    }

    bar = Area {
      left: margin,
      top: y + 9.0 * scale,
      right: F64(width) - margin,
      bottom: y + 0.8 * row,
    }

    paint_timeline(edit page, bar, timeline, frame)
  }
}

fn paint_timeline(edit page: Canvas, bar: Area, timeline: Timeline, frame: Natural) {
  frames = timeline.looks.size
  columns = (bar.right - bar.left).to_int_clamped(1, width)
  for column in 0..columns {
    first = column * frames / columns
    end = max((column + 1) * frames / columns, first + 1)
    x = bar.left + F64(column)
    page.fill(Area { ..bar, left: x, right: x + 1.0 }, timeline.color(first, end))
  }

  now = bar.left + F64(columns) * (F64(frame) + 0.5) / F64(frames)
  page.fill(Area { ..bar, left: now - 3.0, right: now + 3.0 }, backdrop)
  page.fill(
    Area { left: now - 1.0, top: bar.top - 2.0, right: now + 1.0, bottom: bar.bottom + 2.0 },
    bright,
  )
}

import tasks
import ./samples { drifting, wagon }
import ./scene { Limits }

// Writes the report with no more memory than a few bytes for each frame.
fn write_in_little_memory(filmed: Shot) -> Text {
  given = Scene {
    shot: filmed,
    limits: Limits { speed: Fraction(0), shutter: filmed.shutter },
    speed_unit: :meters_per_second,
    ticks_per_unit: 1000,
  }

  limits = tasks.Limits { memory: 50_000 + 4 * filmed.frame_count() }
  tasks.isolated(limits: limits, () => write(given, filmed))
}

test "a long stretch takes only a few bytes for each frame" {
  expect write_in_little_memory(wagon([(0, 900), (20_000, 900)])).ends_with(
    "rear   0-19999  0.00-833.33  backward  9/10              -1/10\n\nMisleading frames: rear 20000.\n"
  )
}

test "a long run of frames at risk takes only a few bytes for each frame" {
  expect write_in_little_memory(drifting(wagon([(0, 1060), (20_000, 1060)]), 2))
    .contains("rear   0-19999  0.00-833.33  crawling\n\nFrames at risk: rear 20000.\n")
}

type Speed = Int where 0 <= it <= 2500

test "any schedule takes only a few bytes for each frame, whatever its looks" (speeds: [Speed; 3]) {
  filmed = wagon([(0, Int(speeds[0])), (2000, Int(speeds[1])), (4000, Int(speeds[2]))])
  expect write_in_little_memory(filmed).starts_with("ORIGINAL: 4,000 frames")
}

type Places = Int where 0 <= it <= 15

// Returns a decimal that starts as given, and goes on with that many digits from `noise`.
fn longer(start: Str, places: Places, noise: u64) -> Text {
  "{start}{"{noise}".pad_start(15, '7').last_bytes(places)}"
}

test "a scene that can be read can be reported" (places: [Places; 2], noise: [u64; 2]) {
  (start, unit) = each(("0.02", "s"), ("20.", "ms"), ("172.", "deg"))
  text = """
    fps {longer("23.9", places[0], noise[0])}
    shutter {longer(start, places[1], noise[1])} {unit}
    wheel rear 12 spokes circumference 3 m
    at 0 s speed 5 m/s
    at 0.1 s speed 5 m/s
    """
  given = scene.parse(text) catch mistake {
    expect mistake.message == "a number has too many digits to keep exact"
    return
  }

  expect write(given, Shot { ..given.shot, shutter: given.limits.shutter })
    .contains("\nOpen the shutter to ")
}

test "a default shutter limit with too many digits as both an angle and a time is still exact" {
  given = scene.parse("""
    fps 24
    shutter 5000000000000000003/25000000000000000 deg
    wheel rear 12 spokes circumference 3 m
    at 0 s speed 5 m/s
    at 0.1 s speed 5 m/s
    """)
  expect write(given, given.shot)
    .contains(" up to 1800000000000000001080/6000000000000000000 deg (about 1/28.80 s)\n")
}

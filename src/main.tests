// These tests run the real main on a simulated machine.
import server/scenarios {
  CommandResult, read_file, read_file_bytes, run_command, start_command, write_file,
}

const wagon: [u8] = embed "../examples/wagon.scene"
const chase: [u8] = embed "../examples/chase.scene"

fn with_scene(text: [u8], commands: fn()) {
  scenarios.run(main, autostart: false, files: [("scene", text)], commands)
}

// A scene whose wheel advances one spoke per frame at 6 m/s.
fn one_wheel(schedule: Str) -> Text {
  "fps 24\nshutter 1/48 s\nwheel rear 12 spokes circumference 3 m\n{schedule}"
}

test "the wagon's report" with scenarios {
  with_scene(wagon, () => {
    expect run_command("scene") == CommandResult {
      stdout: """
        ORIGINAL: 48 frames at 24 fps, shutter 180 deg (1/48 s)

        wheel  frames  seconds    looks     spokes per frame  seen as
        rear   0-47    0.00-2.00  backward  175/184           -9/184
        front  0-47    0.00-2.00  frozen    1                 0

        Misleading frames: rear 48, front 48.

        SUGGESTION: with speeds within 12% and a shutter of up to 270 deg (1/32 s)

        frame  seconds  speed      suggested    change
        0      0.00     21.6 km/h  23.868 km/h  +10.5%
        48     2.00     21.6 km/h  23.868 km/h  +10.5%

        Keep the shutter at 180 deg (1/48 s).

        With these settings, no wheel is misleading.

        """,
    }
  })
}

test "what the suggestion can't cure is listed" with scenarios {
  with_scene(chase, () => {
    printed = run_command("scene").stdout
    expect printed.contains("\n48     2.00     15.5 mph  17.36 mph   +12.0%\n")
    expect printed.contains("\n144    6.01     27 mph    26.325 mph  -2.5%\n")
    expect printed.contains("\nOpen the shutter to 225 deg (about 1/38.36 s).\n")
    expect printed.ends_with("\nMisleading frames: rear 21, front 19.\n")

    // Typing the suggestion in gives just the stretches that were said to remain.
    remaining = printed.cut_text("STILL MISLEADING\n").1 else panic("nothing remains")
    retyped =
      chase.replace("15.5", "17.36").replace("27 mph", "26.325 mph").replace("180 deg", "225 deg")
    write_file("retyped", retyped)
    expect run_command("retyped").stdout.contains("{remaining}\nSUGGESTION")
  })
}

test "with no room to change, every stretch remains" with scenarios {
  schedule = "at 0s speed 6m/s\nat 1s speed 6m/s\nlimit speed 0%\nlimit shutter 1/48s"
  with_scene(one_wheel(schedule), () => {
    expect run_command("scene").stdout.ends_with("""
      None of the changes that were tried helps.

      STILL MISLEADING

      wheel  frames  seconds    looks   spokes per frame  seen as
      rear   0-23    0.00-1.00  frozen  1                 0

      Misleading frames: rear 24.

      """)
  })
}

test "a slower suggestion is shown with a minus" with scenarios {
  with_scene(one_wheel("at 0s speed 8.73m/s\nat 1s speed 8.73m/s"), () => {
    expect run_command("scene").stdout.contains("\n0      0.00     8.73 m/s  8.687 m/s  -0.5%\n")
  })
}

test "a little more shutter is preferred to twice as large a change of speed" with scenarios {
  text = one_wheel("at 0s speed 10.71m/s\nat 1s speed 10.71m/s").replace("fps 24", "fps 23.976")
  with_scene(text, () => {
    // From 179.82 degrees this counts as 1.04%. Adding 1% to both speeds is a cure too.
    printed = run_command("scene").stdout
    expect printed.contains("\nOpen the shutter to 185 deg ")
    expect printed.contains("\n0      0.00     10.71 m/s  10.71 m/s  none\n")
  })
}

test "a shutter is shown in the form that's exact" with scenarios {
  text = one_wheel("at 0s speed 1m/s\nat 1s speed 1m/s").replace("fps 24", "fps 24000/1001")
  with_scene(text, () => {
    expect run_command("scene").stdout.contains("shutter 1/48 s (about 179.82 deg)\n")
  })
}

test "a stretch whose speed changes shows its whole range" with scenarios {
  schedule = "at 0s speed 3.6m/s\nat 1s speed 5.4m/s\nat 2s speed 5.4m/s\nat 3s speed 3.6m/s"
  with_scene(one_wheel(schedule), () => {
    expect run_command("scene").stdout
      .contains("0-71    0.00-3.00  backward  0.606 to 0.900    -0.100 to -0.394\n")
  })
}

test "a shot that looks right has no stretches" with scenarios {
  with_scene(one_wheel("at 0s speed 0m/s\nat 1s speed 2m/s"), () => {
    expect run_command("scene").stdout
      == "ORIGINAL: 24 frames at 24 fps, shutter 180 deg (1/48 s)\n\nNo wheel is misleading, so nothing needs to change.\n"
  })
}

test "a wheel whose spokes show through the smear is backward, and a longer shutter cures it"
    with scenarios {
  with_scene(one_wheel("at 0 s speed 17.4 m/s\nat 1 s speed 17.4 m/s"), () => {
    expect run_command("scene") == CommandResult {
      stdout: """
        ORIGINAL: 24 frames at 24 fps, shutter 180 deg (1/48 s)

        wheel  frames  seconds    looks     spokes per frame  seen as
        rear   0-23    0.00-1.00  backward  29/10             -1/10

        Misleading frames: rear 24.

        SUGGESTION: with speeds within 10% and a shutter of up to 270 deg (1/32 s)

        frame  seconds  speed     suggested  change
        0      0.00     17.4 m/s  17.4 m/s   none
        24     1.00     17.4 m/s  17.4 m/s   none

        Open the shutter to 225 deg (1/38.4 s).

        With these settings, no wheel is misleading.

        """,
    }
  })
}

test "a wheel that smears just short of a whole spoke is blurred" with scenarios {
  with_scene(one_wheel("at 0 s speed 11.4 m/s\nat 1 s speed 11.4 m/s"), () => {
    expect run_command("scene").stdout
      == "ORIGINAL: 24 frames at 24 fps, shutter 180 deg (1/48 s)\n\nNo wheel is misleading, so nothing needs to change.\n"
  })
}

test "the ends of the blurred ranges are judged exactly" with scenarios {
  // Each is held for a second. They're on the ends of the ranges, just outside them, and frozen.
  speeds = "17.274 17.28 18 21.12 21.126 34.554 34.56 42.24 42.246 51.834 51.84".words().list()
  var text = one_wheel("limit speed 0%\nlimit shutter 112.5 deg\n").replace("1/48 s", "112.5 deg")
  for at, speed in speeds {
    text.add("at {at} s speed {speed} m/s\nat {at + 1} s speed {speed} m/s\n")
  }

  with_scene(text, () => {
    expect run_command("scene").stdout == """
      ORIGINAL: 264 frames at 24 fps, shutter 112.5 deg (1/76.8 s)

      wheel  frames   seconds     looks     spokes per frame  seen as
      rear   0-23     0.00-1.00   backward  2879/1000         -121/1000
      rear   48-71    2.00-3.00   frozen    3                 0
      rear   96-143   4.00-6.00   backward  3.521 to 5.759    -0.241 to -0.479
      rear   192-215  8.00-9.00   crawling  7041/1000         41/1000
      rear   216-239  9.00-10.00  backward  8639/1000         -361/1000

      Misleading frames: rear 144.

      SUGGESTION: with speeds within 0% and a shutter of up to 112.5 deg (1/76.8 s)

      None of the changes that were tried helps.

      STILL MISLEADING

      wheel  frames   seconds     looks     spokes per frame  seen as
      rear   0-23     0.00-1.00   backward  2879/1000         -121/1000
      rear   48-71    2.00-3.00   frozen    3                 0
      rear   96-143   4.00-6.00   backward  3.521 to 5.759    -0.241 to -0.479
      rear   192-215  8.00-9.00   crawling  7041/1000         41/1000
      rear   216-239  9.00-10.00  backward  8639/1000         -361/1000

      Misleading frames: rear 144.

      """
  })
}

test "a ramp goes in and out of blur" with scenarios {
  text = """
    fps 24
    shutter 270 deg
    wheel rear 12 spokes circumference 3 m
    at 0 s speed 7 m/s
    at 4 s speed 24 m/s
    limit speed 0%
    limit shutter 360 deg
    """
  with_scene(text, () => {
    expect run_command("scene").stdout == """
      ORIGINAL: 96 frames at 24 fps, shutter 270 deg (1/32 s)

      wheel  frames  seconds    looks       spokes per frame  seen as
      rear   10      0.42-0.46  flickering  189/128           61/128
      rear   11-27   0.46-1.17  backward    1.506 to 1.978    -0.022 to -0.494
      rear   28-29   1.17-1.25  crawling    2.008 to 2.037    0.008 to 0.037
      rear   60-61   2.50-2.58  backward    2.952 to 2.982    -0.018 to -0.048
      rear   62-63   2.58-2.67  crawling    3.011 to 3.041    0.011 to 0.041
      rear   77-78   3.21-3.29  flickering  3.454 to 3.484    0.454 to 0.484
      rear   79-82   3.29-3.46  backward    3.513 to 3.602    -0.398 to -0.487

      Misleading frames: rear 30.

      SUGGESTION: with speeds within 0% and a shutter of up to 360 deg (1/24 s)

      frame  seconds  speed   suggested  change
      0      0.00     7 m/s   7 m/s      none
      96     4.00     24 m/s  24 m/s     none

      Open the shutter to 360 deg (1/24 s).

      STILL MISLEADING

      wheel  frames  seconds    looks       spokes per frame  seen as
      rear   10      0.42-0.46  flickering  189/128           61/128
      rear   11-20   0.46-0.88  backward    1.506 to 1.772    -0.228 to -0.494
      rear   43-44   1.79-1.88  flickering  2.451 to 2.480    0.451 to 0.480
      rear   45-51   1.88-2.17  backward    2.510 to 2.687    -0.313 to -0.490

      Misleading frames: rear 20.

      """
  })
}

test "one shutter is found that blurs both wheels" with scenarios {
  text = """
    fps 24
    shutter 180 deg
    wheel rear 14 spokes diameter 54 in
    wheel front 12 spokes diameter 42 in
    at 0 s speed 27 mph
    at 3 s speed 27 mph
    limit speed 12%
    limit shutter 240 deg
    """
  with_scene(text, () => {
    expect run_command("scene").stdout == """
      ORIGINAL: 72 frames at 24 fps, shutter 180 deg (1/48 s)

      wheel  frames  seconds    looks     spokes per frame  seen as
      rear   0-71    0.00-3.00  backward  about 1.634       about -0.366

      Misleading frames: rear 72, front 0.

      SUGGESTION: with speeds within 12% and a shutter of up to 240 deg (1/36 s)

      frame  seconds  speed   suggested  change
      0      0.00     27 mph  27 mph     none
      72     3.00     27 mph  27 mph     none

      Open the shutter to 200 deg (1/43.2 s).

      With these settings, no wheel is misleading.

      """
  })
}

test "a shorter shutter isn't suggested, though it would blur the wheel" with scenarios {
  text = """
    fps 24
    shutter 180 deg
    wheel rear 12 spokes circumference 3 m
    at 0 s speed 17.4 m/s
    at 1 s speed 17.4 m/s
    limit speed 0%
    limit shutter 220 deg
    """
  with_scene(text, () => {
    expect run_command("scene").stdout == """
      ORIGINAL: 24 frames at 24 fps, shutter 180 deg (1/48 s)

      wheel  frames  seconds    looks     spokes per frame  seen as
      rear   0-23    0.00-1.00  backward  29/10             -1/10

      Misleading frames: rear 24.

      SUGGESTION: with speeds within 0% and a shutter of up to 220 deg (about 1/39.27 s)

      None of the changes that were tried helps.

      STILL MISLEADING

      wheel  frames  seconds    looks     spokes per frame  seen as
      rear   0-23    0.00-1.00  backward  29/10             -1/10

      Misleading frames: rear 24.

      """
  })
}

test "a wrong scene exits with 1, and one that can't be read with 2" with scenarios {
  with_scene(one_wheel("at 0s speed fast"), () => {
    expect run_command("scene") == CommandResult {
      exit_code: 1,
      stderr: "wheels: scene:4: expected a number such as 12, 0.75 or 1/48, but found 'fast'\n",
    }

    expect run_command("x")
      == CommandResult { exit_code: 2, stderr: "wheels: \"x\": no such file or folder\n" }
    expect run_command("").exit_code == 2
  })
}

test "a drift of 100% is a mistake in the scene" with scenarios {
  with_scene(one_wheel("drift 100%\nat 0 s speed 7 m/s\nat 1 s speed 7 m/s"), () => {
    expect run_command("scene")
      == CommandResult { exit_code: 1, stderr: "wheels: scene:4: the drift has to be below 100%\n" }
  })
}

test "a scene of long numbers is worked out, or refused if it can't be read exactly"
    with scenarios {
  text = """
    fps 23.976023976023978
    shutter 172.8 deg
    wheel rear 12 spokes circumference 3.141592653589793 m
    at 0 s speed 21.6000001 mph
    at 9 s speed 21.6000001 mph
    """
  with_scene(text, () => {
    expect run_command("scene").stdout.contains("rear   0-215   0.00-9.01  backward  about 1.538 ")

    // The shutter's part of a frame is this time times the frame rate, which takes 31 digits.
    write_file("scene", text.replace("172.8 deg", "0.0208333333333333 s"))
    expect run_command("scene") == CommandResult {
      exit_code: 1,
      stderr: "wheels: scene:2: a number has too many digits to keep exact\n",
    }
  })
}

test "a shutter time from a calculator is accepted" with scenarios {
  text = """
    fps 29.97
    shutter 0.0166667 s
    wheel rear 14 spokes diameter 54 in
    at 0 s speed 15.5 mph
    at 10 s speed 15.5 mph
    """
  with_scene(text, () => {
    result = run_command("scene")
    expect (result.exit_code, result.stderr) == (0, "")
    expect result.stdout.contains("rear   0-299   0.00-10.01  backward  about 0.751 ")
  })
}

test "so is one from a spreadsheet, though its angle is too long to print" with scenarios {
  text = one_wheel("at 0s speed 5m/s\nat 1s speed 5m/s")
    .replace("fps 24", "fps 23.976")
    .replace("1/48", "0.0208333333333333")
  with_scene(text, () => {
    result = run_command("scene")
    expect (result.exit_code, result.stderr) == (0, "")
    expect result.stdout.contains(" up to 624999999999999/20000000000000000 s (about 269.73 deg)\n")
  })
}

test "a scene that gets a report gets its last frame too" with scenarios {
  text = """
    fps 23.976023976024
    shutter 180 deg
    limit shutter 180 deg
    wheel rear 14 spokes diameter 46.2598 in
    at 0 s speed 15.53428 mph
    at 60 s speed 15.53428 mph
    """
  with_scene(text, () => {
    result = run_command("scene --out frames --first 1438")
    expect result.stdout.ends_with("No wheel is misleading, so nothing needs to change.\n")
    expect (result.exit_code, result.stderr) == (0, "wheels: wrote 1 frame\n")
  })
}

// Returns some pixels in the spokes of the front wheel, in one half of one of the wagon's frames.
fn front_spokes(path: Str, half: Int) -> List<u8> {
  file = read_file_bytes(path) else panic("{path} is missing")
  pixels = file.strip_prefix("P6\n960 540\n255\n") else panic("{path} has the wrong header")
  expect pixels.size == 960 * 540 * 3

  start = (370 * 960 + half * 480 + 310) * 3
  copy pixels[start..start + 90 * 3]
}

test "the frames show a frozen wheel beside a turning one" with scenarios {
  with_scene(wagon, () => {
    result = run_command("scene --out frames --first 46")
    expect result
      == CommandResult { stdout: run_command("scene").stdout, stderr: "wheels: wrote 2 frames\n" }
    expect read_file_bytes("frames/frame-00045.ppm") is none
    expect front_spokes("frames/frame-00046.ppm", 0) == front_spokes("frames/frame-00047.ppm", 0)
    expect front_spokes("frames/frame-00046.ppm", 1) != front_spokes("frames/frame-00047.ppm", 1)
  })
}

test "a frame is the same wherever the run starts" with scenarios {
  with_scene(chase, () => {
    expect run_command("scene --out a --first 30 --last 31").exit_code == 0
    expect run_command("scene --out b --first 31 --last 31").exit_code == 0
    expect read_file_bytes("a/frame-00031.ppm") == read_file_bytes("b/frame-00031.ppm")
    expect read_file_bytes("a/frame-00030.ppm") != read_file_bytes("b/frame-00031.ppm")
  })
}

test "frames from an earlier run are kept, and pointed out" with scenarios {
  with_scene(wagon, () => {
    write_file("frame-00900.ppm", "old")
    expect run_command("scene --out . --last 0").stderr
      == "wheels: wrote 1 frame\nwheels: the folder also has 1 frame from an earlier run\n"
    expect read_file("frame-00900.ppm") == "old"
  })
}

test "frames that aren't in the shot exit with 2, and ones that can't be saved with 3"
    with scenarios {
  with_scene(wagon, () => {
    expect run_command("scene --out frames {each("--last 48", "--first 48", "--first 3 --last 2")}")
      == CommandResult {
        exit_code: 2,
        stderr: "wheels: --first and --last have to be in order, from 0 to 47\n",
      }

    expect run_command("scene --last 3").exit_code == 2
    expect run_command("scene --out scene").exit_code == 3
  })
}

test "a reader that goes away ends the tool with 141" with scenarios {
  with_scene(wagon, () => {
    process = start_command("scene")
    process.close_output()
    expect process.wait_for_exit(1m) == 141
  })
}

const too_long = "a shot may have 20,000,000 frames at most, and this time is past that"

test "a shot with too many misleading frames to count is refused" with scenarios {
  // The count would overflow across two wheels in one leg, or across two legs.
  cues = each("at 0s speed 6m/s", "at 0s speed 6m/s\nat 150000000000000000s speed 6m/s")
  text =
    one_wheel("wheel front 12 spokes circumference 3 m\n{cues}\nat 300000000000000000s speed 6m/s")
  with_scene(text, () => {
    expect run_command("scene")
      == CommandResult { exit_code: 1, stderr: "wheels: scene:6: {too_long}\n" }
  })
}

test "a shot that's too long is refused at the first cue past the limit" with scenarios {
  text = """
    fps 25
    shutter 180 deg
    wheel rear 12 spokes circumference 3 m
    at 0 s speed 6 m/s
    at 800000.04 s speed 6 m/s
    at 99999999999 s speed 6 m/s
    """
  with_scene(text, () => {
    expect run_command("scene")
      == CommandResult { exit_code: 1, stderr: "wheels: scene:5: {too_long}\n" }

    write_file("scene", text.replace("800000.04", "800000"))
    expect run_command("scene")
      == CommandResult { exit_code: 1, stderr: "wheels: scene:6: {too_long}\n" }
  })
}

const too_many_digits = "a number has too many digits to keep exact"

test "a shutter time that's too long to multiply by the frame rate is named" with scenarios {
  text = one_wheel("at 0 s speed 6.25 m/s\nat 1 s speed 6.25 m/s")
    .replace("fps 24", "fps 23.976023976024")
    .replace("1/48", "0.0208333333333333")
  with_scene(text, () => {
    expect run_command("scene")
      == CommandResult { exit_code: 1, stderr: "wheels: scene:2: {too_many_digits}\n" }
  })
}

const short_lines: List<Text> = [
  "fps 24",
  "shutter 0.02 s",
  "wheel rear 12 spokes diameter 37 in",
  "at 0 s speed 13 mph",
  "at 0.1 s speed 13.5 mph",
  "limit speed 1%",
  "",
]

// Each replaces one of those lines, with more digits in place of the *.
table LongLine  | line_number: Int | pattern: Str {
  fps           | 1                | "fps 23.9*"
  seconds       | 2                | "shutter 0.020* s"
  milliseconds  | 2                | "shutter 20.* ms"
  degrees       | 2                | "shutter 172.* deg"
  diameter      | 3                | "wheel rear 12 spokes diameter 37.* in"
  fine_start    | 4                | "at 0 s speed 0.* mph"
  odd_start     | 4                | "at 0 s speed 1/1* mph"
  fast_start    | 4                | "at 0 s speed 920* mph"
  time          | 5                | "at 0.1* s speed 13.5 mph"
  fine_end      | 5                | "at 0.1 s speed 13.* mph"
  odd_end       | 5                | "at 0.1 s speed 1/1* mph"
  fast_end      | 5                | "at 0.1 s speed 920* mph"
  speed_limit   | 6                | "limit speed 1.*%"
  limit_seconds | 7                | "limit shutter 0.022* s"
  limit_degrees | 7                | "limit shutter 190.* deg"
}

// The frame rate multiplies each time, and the speeds are brought to a common denominator.
fn LongLine.multiplies(self, other: LongLine) -> Bool {
  self is :fps and other is :seconds | :milliseconds | :time | :limit_seconds
    or @line_number == 4 and other is :fine_end | :odd_end | :fast_end
}

type Places = Int where 6 <= it <= 18

data Change { line: LongLine, places: Places, noise: u64 }

// Returns the line that the command names, or none if it prints its report.
fn refused_line(changes: [Change]) -> Int? {
  var lines = short_lines
  for change in changes {
    digits = "{change.noise}".pad_start(18, '7').last_bytes(change.places)
    lines[change.line.line_number - 1] = change.line.pattern.replace("*", digits)
  }

  write_file("scene", lines.join("\n"))
  result = run_command("scene")
  if result.exit_code == 0 { return none }

  expect (result.exit_code, result.stdout) == (1, "")
  named = changes
    .map(change => change.line.line_number)
    .filter(number => result.stderr == "wheels: scene:{number}: {too_many_digits}\n")
  named.first() else panic("no long number is named by {result.stderr}")
}

test "every refusal for too many digits names a number that has to be shortened" (
  first: Change,
  second: Change,
) with scenarios {
  if first.line.line_number == second.line.line_number { return }

  with_scene("", () => {
    if refused_line([first, second]) is some(number) {
      // Of two that are multiplied, either will do. Otherwise it has to be too long by itself.
      named = if number == first.line.line_number { first } else { second }
      expect first.line.multiplies(second.line)
        or second.line.multiplies(first.line)
        or refused_line([named]) == number
    }
  })
}

fn expect_report(text: Str, report: Str) {
  with_scene(text, () => {
    expect run_command("scene") == CommandResult { stdout: report }
  })
}

test "a cure leaves room for the drift" with scenarios {
  text = """
    fps 24
    shutter 180 deg
    wheel rear 14 spokes circumference 3.68 m
    wheel front 12 spokes circumference 3 m
    at 0 s speed 21.6 km/h
    at 2 s speed 21.6 km/h
    limit speed 15%
    drift 2%
    """
  expect_report(text, """
    ORIGINAL: 48 frames at 24 fps, shutter 180 deg (1/48 s)

    wheel  frames  seconds    looks     spokes per frame  seen as
    rear   0-47    0.00-2.00  backward  175/184           -9/184
    front  0-47    0.00-2.00  frozen    1                 0

    Misleading frames: rear 48, front 48.

    AT RISK: with a drift of 2%

    No wheel is at risk.

    SUGGESTION: with speeds within 15% and a shutter of up to 270 deg (1/32 s)

    frame  seconds  speed      suggested    change
    0      0.00     21.6 km/h  24.408 km/h  +13.0%
    48     2.00     21.6 km/h  24.408 km/h  +13.0%

    Keep the shutter at 180 deg (1/48 s).

    With these settings, no wheel is misleading.

    With these settings, no wheel is at risk.

    SAFE SPEEDS

    frames  seconds    speed        slowest      fastest
    0-47    0.00-2.00  24.408 km/h  23.847 km/h  31.319 km/h

    """)
}

test "a shot that looks right but is at risk is changed" with scenarios {
  text = """
    drift 2%
    fps 24
    shutter 180 deg
    wheel rear 14 spokes circumference 3.68 m
    wheel front 12 spokes circumference 3 m
    at 0 s speed 23.868 km/h
    at 2 s speed 23.868 km/h
    """
  expect_report(text, """
    ORIGINAL: 48 frames at 24 fps, shutter 180 deg (1/48 s)

    No wheel is misleading.

    AT RISK: with a drift of 2%

    wheel  frames  seconds    could look
    rear   0-47    0.00-2.00  crawling

    Frames at risk: rear 48, front 0.

    SUGGESTION: with speeds within 10% and a shutter of up to 270 deg (1/32 s)

    frame  seconds  speed        suggested    change
    0      0.00     23.868 km/h  24.345 km/h  +2.0%
    48     2.00     23.868 km/h  24.345 km/h  +2.0%

    Keep the shutter at 180 deg (1/48 s).

    With these settings, no wheel is misleading.

    With these settings, no wheel is at risk.

    SAFE SPEEDS

    frames  seconds    speed        slowest      fastest
    0-47    0.00-2.00  24.345 km/h  23.847 km/h  31.319 km/h

    """)
}

test "with nothing at risk, there's no suggestion" with scenarios {
  text = """
    fps 24
    shutter 180 deg
    wheel rear 12 spokes circumference 3 m
    at 0 s speed 7 m/s
    at 1 s speed 7 m/s
    drift 10%
    """
  expect_report(text, """
    ORIGINAL: 24 frames at 24 fps, shutter 180 deg (1/48 s)

    No wheel is misleading.

    AT RISK: with a drift of 10%

    No wheel is at risk, so nothing needs to change.

    SAFE SPEEDS

    frames  seconds    speed  slowest  fastest
    0-23    0.00-1.00  7 m/s  6.3 m/s  8.699 m/s

    """)
}

test "what's still at risk is listed, and the ends of the drift count" with scenarios {
  text = """
    fps 24
    shutter 180 deg
    wheel rear 12 spokes circumference 3 m
    at 0 s speed 11.9 m/s
    at 1 s speed 11.9 m/s
    at 1 s speed 12.5 m/s
    at 2 s speed 12.5 m/s
    at 2 s speed 12.501 m/s
    at 3 s speed 12.501 m/s
    at 3 s speed 6.3 m/s
    at 4 s speed 6.3 m/s
    at 4 s speed 2.6 m/s
    at 5 s speed 2.6 m/s
    limit speed 0%
    limit shutter 180 deg
    drift 4%
    """
  expect_report(text, """
    ORIGINAL: 120 frames at 24 fps, shutter 180 deg (1/48 s)

    No wheel is misleading.

    AT RISK: with a drift of 4%

    wheel  frames  seconds    could look
    rear   0-47    0.00-2.00  frozen
    rear   72-119  3.00-5.00  flickering, crawling

    Frames at risk: rear 96.

    SUGGESTION: with speeds within 0% and a shutter of up to 180 deg (1/48 s)

    None of the changes that were tried helps.

    With these settings, no wheel is misleading.

    STILL AT RISK

    wheel  frames  seconds    could look
    rear   0-47    0.00-2.00  frozen
    rear   72-119  3.00-5.00  flickering, crawling

    Frames at risk: rear 96.

    SAFE SPEEDS

    frames  seconds    speed       slowest     fastest
    0-23    0.00-1.00  11.9 m/s    10.8 m/s    11.999 m/s
    24-47   1.00-2.00  12.5 m/s    12.001 m/s  14.699 m/s
    48-71   2.00-3.00  12.501 m/s  12.001 m/s  14.699 m/s
    72-95   3.00-4.00  6.3 m/s     6.3 m/s     8.699 m/s
    96-119  4.00-5.00  2.6 m/s     0 m/s       2.699 m/s

    """)
}

test "a ramp may gain a misleading frame to make three others safe" with scenarios {
  text = """
    fps 24
    shutter 180 deg
    wheel rear 12 spokes circumference 3 m
    at 0 s speed 0 m/s
    at 1 s speed 11.2 m/s
    at 3 s speed 11.2 m/s
    limit speed 5%
    limit shutter 180 deg
    drift 2%
    """
  expect_report(text, """
    ORIGINAL: 72 frames at 24 fps, shutter 180 deg (1/48 s)

    wheel  frames  seconds    looks     spokes per frame  seen as
    rear   6-12    0.25-0.54  backward  0.506 to 0.972    -0.028 to -0.494
    rear   19-22   0.79-0.96  backward  1.517 to 1.750    -0.250 to -0.483

    Misleading frames: rear 11.

    AT RISK: with a drift of 2%

    wheel  frames  seconds    could look
    rear   13      0.54-0.58  crawling
    rear   18      0.75-0.79  flickering
    rear   23      0.96-1.00  backward

    Frames at risk: rear 3.

    SUGGESTION: with speeds within 5% and a shutter of up to 180 deg (1/48 s)

    frame  seconds  speed     suggested  change
    0      0.00     0 m/s     0 m/s      none
    24     1.00     11.2 m/s  11.48 m/s  +2.5%
    72     3.00     11.2 m/s  11.48 m/s  +2.5%

    Keep the shutter at 180 deg (1/48 s).

    STILL MISLEADING

    wheel  frames  seconds    looks       spokes per frame  seen as
    rear   6-12    0.25-0.54  backward    0.518 to 0.997    -0.003 to -0.482
    rear   18      0.75-0.79  flickering  about 1.475       about 0.475
    rear   19-22   0.79-0.96  backward    1.555 to 1.794    -0.206 to -0.445

    Misleading frames: rear 12.

    With these settings, no wheel is at risk.

    SAFE SPEEDS

    frames  seconds    speed      slowest   fastest
    24-71   1.00-3.00  11.48 m/s  10.8 m/s  11.999 m/s

    """)
}

test "a shot that looks right isn't spoiled to make other wheels safe" with scenarios {
  text = """
    fps 24
    shutter 180 deg
    wheel rear 14 spokes circumference 3.8 m
    wheel front 12 spokes circumference 2.8 m
    wheel cart 16 spokes circumference 4.4 m
    at 0 s speed 13.7 m/s
    at 1 s speed 13.7 m/s
    limit speed 5%
    limit shutter 180 deg
    drift 5%
    """
  expect_report(text, """
    ORIGINAL: 24 frames at 24 fps, shutter 180 deg (1/48 s)

    No wheel is misleading.

    AT RISK: with a drift of 5%

    wheel  frames  seconds    could look
    rear   0-23    0.00-1.00  frozen
    front  0-23    0.00-1.00  backward, flickering
    cart   0-23    0.00-1.00  frozen

    Frames at risk: rear 24, front 24, cart 24.

    SUGGESTION: with speeds within 5% and a shutter of up to 180 deg (1/48 s)

    frame  seconds  speed     suggested   change
    0      0.00     13.7 m/s  13.015 m/s  -5.0%
    24     1.00     13.7 m/s  13.015 m/s  -5.0%

    Keep the shutter at 180 deg (1/48 s).

    With these settings, no wheel is misleading.

    STILL AT RISK

    wheel  frames  seconds    could look
    rear   0-23    0.00-1.00  frozen
    cart   0-23    0.00-1.00  frozen

    Frames at risk: rear 24, front 0, cart 24.

    SAFE SPEEDS

    frames  seconds    speed       slowest    fastest
    0-23    0.00-1.00  13.015 m/s  11.88 m/s  13.028 m/s

    """)
}

test "a drift of 0% puts nothing at risk" with scenarios {
  text = """
    fps 24
    shutter 180 deg
    wheel rear 12 spokes circumference 3 m
    at 0 s speed 0 m/s
    at 1 s speed 0 m/s
    at 1 s speed 2 m/s
    at 2 s speed 2 m/s
    at 2 s speed 4 m/s
    at 3 s speed 4 m/s
    at 3 s speed 17.4 m/s
    at 4 s speed 17.4 m/s
    limit speed 2%
    limit shutter 230 deg
    drift 0%
    """
  expect_report(text, """
    ORIGINAL: 96 frames at 24 fps, shutter 180 deg (1/48 s)

    wheel  frames  seconds    looks     spokes per frame  seen as
    rear   48-95   2.00-4.00  backward  0.667 to 2.900    -0.100 to -0.333

    Misleading frames: rear 48.

    AT RISK: with a drift of 0%

    No wheel is at risk.

    SUGGESTION: with speeds within 2% and a shutter of up to 230 deg (about 1/37.57 s)

    frame  seconds  speed     suggested  change
    0      0.00     0 m/s     0 m/s      none
    24     1.00     0 m/s     0 m/s      none
    24     1.00     2 m/s     2 m/s      none
    48     2.00     2 m/s     2 m/s      none
    48     2.00     4 m/s     4 m/s      none
    72     3.00     4 m/s     4 m/s      none
    72     3.00     17.4 m/s  17.4 m/s   none
    96     4.00     17.4 m/s  17.4 m/s   none

    Open the shutter to 225 deg (1/38.4 s).

    STILL MISLEADING

    wheel  frames  seconds    looks     spokes per frame  seen as
    rear   48-71   2.00-3.00  backward  2/3               -1/3

    Misleading frames: rear 24.

    With these settings, no wheel is at risk.

    SAFE SPEEDS

    frames  seconds    speed     slowest    fastest
    24-47   1.00-2.00  2 m/s     0 m/s      2.699 m/s
    48-71   2.00-3.00  4 m/s     none       none
    72-95   3.00-4.00  17.4 m/s  17.28 m/s  17.999 m/s

    """)
}

test "with no steady speed above 0, there are no safe speeds" with scenarios {
  schedule = "at 0s speed 0m/s\nat 1s speed 0m/s\nat 2s speed 2m/s\nat 2s speed 2m/s\ndrift 2%"
  with_scene(one_wheel(schedule), () => {
    expect run_command("scene").stdout.ends_with("at risk, so nothing needs to change.\n")
  })
}

test "safe speeds are as fine as the scene's own" with scenarios {
  with_scene(one_wheel("at 0s speed 7.0001m/s\nat 1s speed 7.0001m/s\ndrift 2%"), () => {
    expect run_command("scene").stdout.ends_with("  7.0001 m/s  6.3 m/s  8.6999 m/s\n")
  })
}

test "a wrong or second speedometer is a mistake in the scene" with scenarios {
  (lines, complaint) = each(
    ("speedometer 1 mph", "6: the speedometer's step has to be in km/h, as the speeds are"),
    ("speedometer 0 km/h", "6: the speedometer's step has to be above 0"),
    ("speedometer 1 km/h\nspeedometer 0.5 km/h", "7: speedometer is given twice"),
  )

  with_scene(one_wheel("at 0 s speed 20 km/h\nat 2 s speed 20 km/h\n{lines}"), () => {
    expect run_command("scene")
      == CommandResult { exit_code: 1, stderr: "wheels: scene:{complaint}\n" }
  })
}

test "the suggested speed is on a mark of the speedometer" with scenarios {
  text = """
    fps 24
    shutter 1/48 s
    wheel rear 14 spokes circumference 3.68 m
    wheel front 12 spokes circumference 3 m
    at 0 s speed 21.6 km/h
    at 2 s speed 21.6 km/h
    limit speed 12.5%
    limit shutter 270 deg
    speedometer 1 km/h
    """
  expect_report(text, """
    ORIGINAL: 48 frames at 24 fps, shutter 180 deg (1/48 s)

    wheel  frames  seconds    looks     spokes per frame  seen as
    rear   0-47    0.00-2.00  backward  175/184           -9/184
    front  0-47    0.00-2.00  frozen    1                 0

    Misleading frames: rear 48, front 48.

    SUGGESTION: with speeds within 12.5%, in steps of 1 km/h, and a shutter of up to 270 deg (1/32 s)

    frame  seconds  speed      suggested  change
    0      0.00     21.6 km/h  24 km/h    +11.1%
    48     2.00     21.6 km/h  24 km/h    +11.1%

    Keep the shutter at 180 deg (1/48 s).

    With these settings, no wheel is misleading.

    """)
}

test "a stop stays a stop with a speedometer, and a mark just on the limit is tried"
    with scenarios {
  text = """
    speedometer 0.5 mph
    fps 24
    shutter 180 deg
    wheel rear 14 spokes diameter 54 in
    wheel front 12 spokes diameter 42 in
    at 0 s speed 0 mph
    at 1 s speed 15 mph
    at 3 s speed 15 mph
    limit speed 20%
    limit shutter 180 deg
    """
  expect_report(text, """
    ORIGINAL: 72 frames at 24 fps, shutter 180 deg (1/48 s)

    wheel  frames  seconds    looks       spokes per frame  seen as
    rear   12      0.50-0.54  flickering  about 0.473       about 0.473
    rear   13-71   0.54-3.00  backward    0.511 to 0.908    -0.092 to -0.489
    front  11      0.46-0.50  flickering  about 0.479       about 0.479
    front  12-23   0.50-1.00  backward    0.521 to 0.980    -0.020 to -0.479
    front  24-71   1.00-3.00  crawling    about 1.000       about 0.000

    Misleading frames: rear 60, front 61.

    SUGGESTION: with speeds within 20%, in steps of 0.5 mph, and a shutter of up to 180 deg (1/48 s)

    frame  seconds  speed   suggested  change
    0      0.00     0 mph   0 mph      none
    24     1.00     15 mph  18 mph     +20.0%
    72     3.00     15 mph  18 mph     +20.0%

    Keep the shutter at 180 deg (1/48 s).

    STILL MISLEADING

    wheel  frames  seconds    looks       spokes per frame  seen as
    rear   10      0.42-0.46  flickering  about 0.477       about 0.477
    rear   11-21   0.46-0.92  backward    0.522 to 0.976    -0.024 to -0.478
    rear   22      0.92-0.96  crawling    about 1.021       about 0.021
    front  9       0.38-0.42  flickering  about 0.475       about 0.475
    front  10-19   0.42-0.83  backward    0.525 to 0.975    -0.025 to -0.475
    front  20      0.83-0.88  crawling    about 1.025       about 0.025

    Misleading frames: rear 13, front 12.

    """)
}

test "a mark is chosen that leaves room for the drift, and safe speeds stay in thousandths"
    with scenarios {
  text = """
    fps 24
    shutter 180 deg
    wheel rear 14 spokes circumference 3.68 m
    wheel front 12 spokes circumference 3 m
    at 0 s speed 24 km/h
    at 2 s speed 24 km/h
    limit speed 12.5%
    drift 2%
    speedometer 0.5 km/h
    """
  expect_report(text, """
    ORIGINAL: 48 frames at 24 fps, shutter 180 deg (1/48 s)

    No wheel is misleading.

    AT RISK: with a drift of 2%

    wheel  frames  seconds    could look
    rear   0-47    0.00-2.00  crawling

    Frames at risk: rear 48, front 0.

    SUGGESTION: with speeds within 12.5%, in steps of 0.5 km/h, and a shutter of up to 270 deg (1/32 s)

    frame  seconds  speed    suggested  change
    0      0.00     24 km/h  24.5 km/h  +2.1%
    48     2.00     24 km/h  24.5 km/h  +2.1%

    Keep the shutter at 180 deg (1/48 s).

    With these settings, no wheel is misleading.

    With these settings, no wheel is at risk.

    SAFE SPEEDS

    frames  seconds    speed      slowest      fastest
    0-47    0.00-2.00  24.5 km/h  23.847 km/h  31.319 km/h

    """)
}

test "a cue that's left alone keeps its speed, though it's between marks" with scenarios {
  text = """
    fps 24
    shutter 180 deg
    wheel rear 14 spokes circumference 3.68 m
    wheel front 12 spokes circumference 3 m
    at 0 s speed 8.1 km/h
    at 1 s speed 8.1 km/h
    at 1 s speed 34 km/h
    at 3 s speed 34 km/h
    limit speed 15%
    limit shutter 180 deg
    speedometer 1 km/h
    """
  expect_report(text, """
    ORIGINAL: 72 frames at 24 fps, shutter 180 deg (1/48 s)

    wheel  frames  seconds    looks       spokes per frame  seen as
    rear   24-71   1.00-3.00  flickering  about 1.497       about 0.497
    front  24-71   1.00-3.00  backward    85/54             -23/54

    Misleading frames: rear 48, front 48.

    SUGGESTION: with speeds within 15%, in steps of 1 km/h, and a shutter of up to 180 deg (1/48 s)

    frame  seconds  speed     suggested  change
    0      0.00     8.1 km/h  8.1 km/h   none
    24     1.00     8.1 km/h  8.1 km/h   none
    24     1.00     34 km/h   31 km/h    -8.8%
    72     3.00     34 km/h   31 km/h    -8.8%

    Keep the shutter at 180 deg (1/48 s).

    With these settings, no wheel is misleading.

    """)
}

test "with no other mark within the limit, no change of speed is suggested" with scenarios {
  text = """
    fps 24
    shutter 180 deg
    wheel rear 14 spokes circumference 3.68 m
    wheel front 12 spokes circumference 3 m
    at 0 s speed 35 km/h
    at 2 s speed 35 km/h
    limit speed 7%
    limit shutter 180 deg
    speedometer 5 km/h
    """
  expect_report(text, """
    ORIGINAL: 48 frames at 24 fps, shutter 180 deg (1/48 s)

    wheel  frames  seconds    looks     spokes per frame  seen as
    rear   0-47    0.00-2.00  backward  about 1.541       about -0.459
    front  0-47    0.00-2.00  backward  175/108           -41/108

    Misleading frames: rear 48, front 48.

    SUGGESTION: with speeds within 7%, in steps of 5 km/h, and a shutter of up to 180 deg (1/48 s)

    None of the changes that were tried helps.

    STILL MISLEADING

    wheel  frames  seconds    looks     spokes per frame  seen as
    rear   0-47    0.00-2.00  backward  about 1.541       about -0.459
    front  0-47    0.00-2.00  backward  175/108           -41/108

    Misleading frames: rear 48, front 48.

    """)
}

test "a cure isn't suggested if rounding takes it past the limit" with scenarios {
  // The fastest speed that's tried is 6.48 m/s, and 6.5 m/s would cure it.
  schedule = "at 0s speed 6m/s\nat 1s speed 6m/s\nlimit speed 8%\nspeedometer 0.5m/s"
  with_scene(one_wheel(schedule), () => {
    expect run_command("scene").stdout.contains("\nNone of the changes that were tried helps.\n")

    write_file("scene", one_wheel(schedule.replace("8%", "25/3%")))
    expect run_command("scene").stdout.contains("  6 m/s  6.5 m/s    +8.3%\n")
  })
}

// Returns the pixels in one half of a frame, below its title.
fn below_title(path: Str, half: Int) -> List<List<u8>> {
  file = read_file_bytes(path) else panic("{path} is missing")
  pixels = file.last_items(960 * (540 - 36) * 3)
  List.filled_by(540 - 36, row => copy pixels[(2 * row + half) * 480 * 3..][..480 * 3])
}

test "a suggestion's frames are those of its printed speeds, typed back in" with scenarios {
  schedule = "at 0s speed 21.6km/h\nat 2s speed 21.6km/h\nspeedometer 1km/h"
  with_scene(one_wheel(schedule), () => {
    expect run_command("scene --out a --first 47").stdout.contains("  21.6 km/h  23 km/h  ")

    write_file("retake", one_wheel(schedule.replace("21.6", "23")))
    expect run_command("retake --out b --first 47").stdout.ends_with("nothing needs to change.\n")
    expect below_title("a/frame-00047.ppm", 1) == below_title("b/frame-00047.ppm", 1)
    expect below_title("a/frame-00047.ppm", 0) != below_title("b/frame-00047.ppm", 0)
  })
}

test "ten minutes that are already right are left alone at once, though the limits are wide"
    with scenarios {
  var text = """
    fps 24
    shutter 180 deg
    wheel rear 14 spokes diameter 54 in
    wheel front 12 spokes diameter 42 in
    drift 1%
    limit speed 50%
    limit shutter 360 deg

    """
  for at in 0..=120 { text.add("at {5 * at} s speed {30 + at % 2} km/h\n") }
  expect_report(text, """
    ORIGINAL: 14,400 frames at 24 fps, shutter 180 deg (1/48 s)

    No wheel is misleading.

    AT RISK: with a drift of 1%

    No wheel is at risk, so nothing needs to change.

    """)
}

test "a small cure is found quickly, though the limits are wide" with scenarios {
  var text = """
    fps 24
    shutter 180 deg
    wheel rear 14 spokes diameter 54 in
    wheel front 12 spokes diameter 42 in
    drift 2%
    limit shutter 360 deg
    limit speed 90%

    """
  for at in 0..=12 { text.add("at {10 * at} s speed {30 + 5 * (at % 2)} mph\n") }
  expect_report(text, """
    ORIGINAL: 2,880 frames at 24 fps, shutter 180 deg (1/48 s)

    No wheel is misleading.

    AT RISK: with a drift of 2%

    wheel  frames     seconds        could look
    rear   0-16       0.00-0.71      backward
    rear   115-178    4.79-7.46      frozen
    rear   301-364    12.54-15.21    frozen
    rear   463-496    19.29-20.71    backward
    rear   595-658    24.79-27.46    frozen
    rear   781-844    32.54-35.21    frozen
    rear   943-976    39.29-40.71    backward
    rear   1075-1138  44.79-47.46    frozen
    rear   1261-1324  52.54-55.21    frozen
    rear   1423-1456  59.29-60.71    backward
    rear   1555-1618  64.79-67.46    frozen
    rear   1741-1804  72.54-75.21    frozen
    rear   1903-1936  79.29-80.71    backward
    rear   2035-2098  84.79-87.46    frozen
    rear   2221-2284  92.54-95.21    frozen
    rear   2383-2416  99.29-100.71   backward
    rear   2515-2578  104.79-107.46  frozen
    rear   2701-2764  112.54-115.21  frozen
    rear   2863-2879  119.29-120.00  backward
    front  0-28       0.00-1.21      frozen
    front  451-508    18.79-21.21    frozen
    front  931-988    38.79-41.21    frozen
    front  1411-1468  58.79-61.21    frozen
    front  1891-1948  78.79-81.21    frozen
    front  2371-2428  98.79-101.21   frozen
    front  2851-2879  118.79-120.00  frozen

    Frames at risk: rear 972, front 348.

    SUGGESTION: with speeds within 90% and a shutter of up to 360 deg (1/24 s)

    frame  seconds  speed   suggested   change
    0      0.00     30 mph  30.6 mph    +2.0%
    240    10.00    35 mph  32.375 mph  -7.5%
    480    20.00    30 mph  30.6 mph    +2.0%
    720    30.00    35 mph  32.375 mph  -7.5%
    960    40.00    30 mph  30.6 mph    +2.0%
    1200   50.00    35 mph  32.375 mph  -7.5%
    1440   60.00    30 mph  30.6 mph    +2.0%
    1680   70.00    35 mph  32.375 mph  -7.5%
    1920   80.00    30 mph  30.6 mph    +2.0%
    2160   90.00    35 mph  32.375 mph  -7.5%
    2400   100.00   30 mph  30.6 mph    +2.0%
    2640   110.00   35 mph  32.375 mph  -7.5%
    2880   120.00   30 mph  30.6 mph    +2.0%

    Keep the shutter at 180 deg (1/48 s).

    With these settings, no wheel is misleading.

    With these settings, no wheel is at risk.

    """)
}

test "a wagon that speeds up isn't told to slow down" with scenarios {
  text = """
    fps 24
    shutter 180 deg
    wheel rear 14 spokes diameter 47 in
    wheel front 12 spokes diameter 43 in
    at 0 s speed 60 km/h
    at 4 s speed 62 km/h
    """
  expect_report(text, """
    ORIGINAL: 96 frames at 24 fps, shutter 180 deg (1/48 s)

    wheel  frames  seconds    looks       spokes per frame  seen as
    rear   0-95    0.00-4.00  backward    2.593 to 2.678    -0.322 to -0.407
    front  25-84   1.04-3.54  flickering  2.450 to 2.500    0.450 to 0.500
    front  85-95   3.54-4.00  backward    2.501 to 2.509    -0.491 to -0.499

    Misleading frames: rear 96, front 71.

    SUGGESTION: with speeds within 10% and a shutter of up to 270 deg (1/32 s)

    frame  seconds  speed    suggested   change
    0      0.00     60 km/h  56.4 km/h   -6.0%
    96     4.00     62 km/h  56.42 km/h  -9.0%

    Keep the shutter at 180 deg (1/48 s).

    With these settings, no wheel is misleading.

    """)
}

test "a jump down may level off, but doesn't become a jump up" with scenarios {
  text = """
    fps 24
    shutter 180 deg
    wheel rear 14 spokes diameter 46 in
    wheel front 12 spokes diameter 37 in
    limit shutter 180 deg
    speedometer 0.5 km/h
    at 0 s speed 24 km/h
    at 0.5 s speed 24 km/h
    at 0.5 s speed 23 km/h
    at 1 s speed 21 km/h
    """
  expect_report(text, """
    ORIGINAL: 24 frames at 24 fps, shutter 180 deg (1/48 s)

    wheel  frames  seconds    looks     spokes per frame  seen as
    rear   12-13   0.50-0.58  crawling  1.004 to 1.012    0.004 to 0.012
    rear   14-23   0.58-1.00  backward  0.931 to 0.997    -0.003 to -0.069
    front  16-21   0.67-0.92  crawling  1.007 to 1.047    0.007 to 0.047
    front  22-23   0.92-1.00  backward  0.992 to 1.000    -0.000 to -0.008

    Misleading frames: rear 12, front 8.

    SUGGESTION: with speeds within 10%, in steps of 0.5 km/h, and a shutter of up to 180 deg (1/48 s)

    frame  seconds  speed    suggested  change
    0      0.00     24 km/h  25 km/h    +4.2%
    12     0.50     24 km/h  25 km/h    +4.2%
    12     0.50     23 km/h  25 km/h    +8.7%
    24     1.00     21 km/h  23 km/h    +9.5%

    Keep the shutter at 180 deg (1/48 s).

    STILL MISLEADING

    wheel  frames  seconds    looks     spokes per frame  seen as
    rear   19-23   0.79-1.00  crawling  1.019 to 1.048    0.019 to 0.048

    Misleading frames: rear 5, front 0.

    """)
}

test "a nearly clean shot isn't ruined to make its other frames safe" with scenarios {
  text = """
    fps 24
    shutter 360 deg
    wheel rear 14 spokes diameter 45 in
    wheel front 12 spokes diameter 44 in
    drift 5%
    at 0 s speed 60 km/h
    at 4 s speed 62 km/h
    """
  expect_report(text, """
    ORIGINAL: 96 frames at 24 fps, shutter 360 deg (1/24 s)

    wheel  frames  seconds    looks       spokes per frame  seen as
    front  93-95   3.88-4.00  flickering  2.451 to 2.452    0.451 to 0.452

    Misleading frames: rear 0, front 3.

    AT RISK: with a drift of 5%

    wheel  frames  seconds    could look
    rear   0-95    0.00-4.00  backward
    front  0-92    0.00-3.88  backward, flickering

    Frames at risk: rear 96, front 93.

    SUGGESTION: with speeds within 10% and a shutter of up to 360 deg (1/24 s)

    frame  seconds  speed    suggested   change
    0      0.00     60 km/h  60 km/h     none
    96     4.00     62 km/h  61.69 km/h  -0.5%

    Keep the shutter at 360 deg (1/24 s).

    With these settings, no wheel is misleading.

    STILL AT RISK

    wheel  frames  seconds    could look
    rear   0-95    0.00-4.00  backward
    front  0-95    0.00-4.00  backward, flickering

    Frames at risk: rear 96, front 96.

    """)
}

test "a shot stays as it is if the fewest misleading frames don't lower its score" with scenarios {
  text = """
    fps 24
    shutter 180 deg
    wheel rear 14 spokes diameter 54 in
    wheel front 12 spokes diameter 35 in
    limit shutter 180 deg
    drift 5%
    at 0 s speed 0 km/h
    at 1 s speed 49 km/h
    at 2 s speed 49 km/h
    """
  expect_report(text, """
    ORIGINAL: 48 frames at 24 fps, shutter 180 deg (1/48 s)

    wheel  frames  seconds    looks       spokes per frame  seen as
    rear   6       0.25-0.29  flickering  about 0.499       about 0.499
    rear   7-12    0.29-0.54  backward    0.576 to 0.960    -0.040 to -0.424
    rear   13      0.54-0.58  crawling    about 1.036       about 0.036
    rear   19      0.79-0.83  flickering  about 1.497       about 0.497
    rear   20-23   0.83-1.00  backward    1.574 to 1.804    -0.196 to -0.426
    front  4       0.17-0.21  flickering  about 0.457       about 0.457
    front  5-9     0.21-0.42  backward    0.558 to 0.965    -0.035 to -0.442
    front  14      0.58-0.63  flickering  about 1.472       about 0.472
    front  15-17   0.63-0.75  backward    1.574 to 1.777    -0.223 to -0.426

    Misleading frames: rear 13, front 10.

    AT RISK: with a drift of 5%

    wheel  frames  seconds    could look
    rear   18      0.75-0.79  flickering
    rear   24-47   1.00-2.00  backward
    front  10      0.42-0.46  crawling
    front  18-20   0.75-0.88  frozen, backward
    front  23-47   0.96-2.00  backward, flickering

    Frames at risk: rear 25, front 29.

    SUGGESTION: with speeds within 10% and a shutter of up to 180 deg (1/48 s)

    None of the changes that were tried helps.

    STILL MISLEADING

    wheel  frames  seconds    looks       spokes per frame  seen as
    rear   6       0.25-0.29  flickering  about 0.499       about 0.499
    rear   7-12    0.29-0.54  backward    0.576 to 0.960    -0.040 to -0.424
    rear   13      0.54-0.58  crawling    about 1.036       about 0.036
    rear   19      0.79-0.83  flickering  about 1.497       about 0.497
    rear   20-23   0.83-1.00  backward    1.574 to 1.804    -0.196 to -0.426
    front  4       0.17-0.21  flickering  about 0.457       about 0.457
    front  5-9     0.21-0.42  backward    0.558 to 0.965    -0.035 to -0.442
    front  14      0.58-0.63  flickering  about 1.472       about 0.472
    front  15-17   0.63-0.75  backward    1.574 to 1.777    -0.223 to -0.426

    Misleading frames: rear 13, front 10.

    STILL AT RISK

    wheel  frames  seconds    could look
    rear   18      0.75-0.79  flickering
    rear   24-47   1.00-2.00  backward
    front  10      0.42-0.46  crawling
    front  18-20   0.75-0.88  frozen, backward
    front  23-47   0.96-2.00  backward, flickering

    Frames at risk: rear 25, front 29.

    SAFE SPEEDS

    frames  seconds    speed    slowest      fastest
    24-47   1.00-2.00  49 km/h  47.867 km/h  49.266 km/h

    """)
}

test "speeds from a spreadsheet come back as decimals" with scenarios {
  text = """
    fps 24
    shutter 180 deg
    wheel rear 14 spokes circumference 3.68 m
    wheel front 12 spokes circumference 3 m
    drift 3%
    at 0 s speed 6.7055556 m/s
    at 2 s speed 6.7055556 m/s
    """
  expect_report(text, """
    ORIGINAL: 48 frames at 24 fps, shutter 180 deg (1/48 s)

    No wheel is misleading.

    AT RISK: with a drift of 3%

    wheel  frames  seconds    could look
    rear   0-47    0.00-2.00  crawling

    Frames at risk: rear 48, front 0.

    SUGGESTION: with speeds within 10% and a shutter of up to 270 deg (1/32 s)

    frame  seconds  speed          suggested      change
    0      0.00     6.7055556 m/s  6.8396664 m/s  +2.0%
    48     2.00     6.7055556 m/s  6.8396664 m/s  +2.0%

    Keep the shutter at 180 deg (1/48 s).

    With these settings, no wheel is misleading.

    With these settings, no wheel is at risk.

    SAFE SPEEDS

    frames  seconds    speed          slowest    fastest
    0-47    0.00-2.00  6.8396664 m/s  6.624 m/s  8.6999996 m/s

    """)
}

test "so do a frame rate, an angle and percentages, but 20/3 stays a fraction" with scenarios {
  text = """
    fps 23.976023976
    shutter 172.8000001 deg
    wheel front 12 spokes circumference 3 m
    drift 1.0000001%
    limit speed 10.0000001%
    limit shutter 200 deg
    at 0 s speed 20/3 m/s
    at 1 s speed 20/3 m/s
    at 1 s speed 5.9 m/s
    at 2 s speed 5.9 m/s
    """
  expect_report(text, """
    ORIGINAL: 48 frames at 23.976023976 fps, shutter 172.8000001 deg (about 1/49.95 s)

    wheel  frames  seconds    looks     spokes per frame  seen as
    front  24-47   1.00-2.00  backward  about 0.984       about -0.016

    Misleading frames: front 24.

    AT RISK: with a drift of 1.0000001%

    No wheel is at risk.

    SUGGESTION: with speeds within 10.0000001% and a shutter of up to 200 deg (about 1/43.16 s)

    frame  seconds  speed     suggested  change
    0      0.00     20/3 m/s  20/3 m/s   none
    24     1.00     20/3 m/s  20/3 m/s   none
    24     1.00     5.9 m/s   6.372 m/s  +8.0%
    48     2.00     5.9 m/s   6.372 m/s  +8.0%

    Keep the shutter at 172.8000001 deg (about 1/49.95 s).

    With these settings, no wheel is misleading.

    With these settings, no wheel is at risk.

    SAFE SPEEDS

    frames  seconds    speed      slowest    fastest
    0-23    0.00-1.00  20/3 m/s   6.294 m/s  8.691 m/s
    24-47   1.00-2.00  6.372 m/s  6.294 m/s  8.691 m/s

    """)
}

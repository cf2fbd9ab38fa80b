// These tests run the real main on a simulated machine.
import codec
import sha256
import server/scenarios {
  CommandResult, read_file, read_file_bytes, run_command, start_command, write_file,
}

const wagon: [u8] = embed "../examples/wagon.scene"
const chase: [u8] = embed "../examples/chase.scene"
const readme: Str = embed "../README.md"
const cases = embed "cases/"

fn with_scene(text: [u8], commands: fn()) {
  scenarios.run(main, autostart: false, files: [("scene", text)], commands)
}

// A scene whose wheel advances one spoke per frame at 6 m/s.
fn one_wheel(schedule: Str) -> Text {
  "fps 24\nshutter 1/48 s\nwheel rear 12 spokes circumference 3 m\n{schedule}"
}

fn expect_report(text: Str, report: Str) {
  with_scene(text, () => {
    expect run_command("scene") == CommandResult { stdout: report }
  })
}

// Runs cases/NAME.scene, which has to print just what's in cases/NAME.report.
fn expect_case(name: Str) {
  expect_report(case_file("{name}.scene"), case_file("{name}.report"))
}

fn case_file(path: Str) -> Text {
  cases.first_where(file => file.0 == path)?.1.utf8_lossy() else panic("{path} is missing")
}

// Misleading stretches

test "the wagon's report" with scenarios {
  with_scene(wagon, () => {
    expect run_command("scene") == CommandResult {
      stdout: """
        ORIGINAL: 48 frames at 24 fps, shutter 180 deg (1/48 s)

        wheel  frames  seconds    looks     spokes per frame  seen as
        rear   0-47    0.00-2.00  backward  175/184           -9/184
        front  0-47    0.00-2.00  frozen    1                 0

        Misleading frames: rear 48, front 48.

        SUGGESTION: with speeds within 12% and a shutter of up to 270 deg (1/32 s)

        frame  seconds  speed      suggested    change
        0      0.00     21.6 km/h  23.868 km/h  +10.5%
        48     2.00     21.6 km/h  23.868 km/h  +10.5%

        Keep the shutter at 180 deg (1/48 s).

        With these settings, no wheel is misleading.

        """,
    }
  })
}

test "README.md shows the wagon's scene, and the report that it gets" with scenarios {
  shown = readme.replace("\n    ", "\n")
  with_scene(wagon, () => {
    expect shown.contains("\n\n{wagon.utf8_lossy()}\n")
    expect shown.contains("\n\n{run_command("scene").stdout}\n")
  })
}

test "a shot that looks right has no stretches" with scenarios {
  expect_case("looks/right_throughout")
}

test "a stretch whose speed changes shows its whole range" with scenarios {
  schedule = "at 0s speed 3.6m/s\nat 1s speed 5.4m/s\nat 2s speed 5.4m/s\nat 3s speed 3.6m/s"
  with_scene(one_wheel(schedule), () => {
    expect run_command("scene").stdout
      .contains("0-71    0.00-3.00  backward  0.606 to 0.900    -0.100 to -0.394\n")
  })
}

test "a wheel whose spokes show through the smear is backward, and a longer shutter cures it"
    with scenarios {
  expect_case("looks/spokes_show_through_smear")
}

test "a wheel that smears just short of a whole spoke is blurred" with scenarios {
  expect_case("looks/smear_just_short_of_a_spoke")
}

test "the ends of the blurred ranges are judged exactly" with scenarios {
  expect_case("looks/ends_of_blurred_ranges")
}

test "a ramp goes in and out of blur" with scenarios {
  expect_case("looks/ramp_in_and_out_of_blur")
}

// Suggestions

test "what the suggestion can't cure is listed" with scenarios {
  with_scene(chase, () => {
    printed = run_command("scene").stdout
    expect printed.contains("\n48     2.00     15.5 mph  17.36 mph   +12.0%\n")
    expect printed.contains("\n144    6.01     27 mph    26.325 mph  -2.5%\n")
    expect printed.contains("\nOpen the shutter to 225 deg (about 1/38.36 s).\n")
    expect printed.ends_with("\nMisleading frames: rear 21, front 19.\n")

    // Typing the suggestion in gives just the stretches that were said to remain.
    remaining = printed.cut_text("STILL MISLEADING\n").1 else panic("nothing remains")
    retyped =
      chase.replace("15.5", "17.36").replace("27 mph", "26.325 mph").replace("180 deg", "225 deg")
    write_file("retyped", retyped)
    expect run_command("retyped").stdout.contains("{remaining}\nSUGGESTION")
  })
}

test "with no room to change, every stretch remains" with scenarios {
  schedule = "at 0s speed 6m/s\nat 1s speed 6m/s\nlimit speed 0%\nlimit shutter 1/48s"
  with_scene(one_wheel(schedule), () => {
    expect run_command("scene").stdout.ends_with("""
      None of the changes that were tried helps.

      STILL MISLEADING

      wheel  frames  seconds    looks   spokes per frame  seen as
      rear   0-23    0.00-1.00  frozen  1                 0

      Misleading frames: rear 24.

      """)
  })
}

test "a slower suggestion is shown with a minus" with scenarios {
  with_scene(one_wheel("at 0s speed 8.73m/s\nat 1s speed 8.73m/s"), () => {
    expect run_command("scene").stdout.contains("\n0      0.00     8.73 m/s  8.687 m/s  -0.5%\n")
  })
}

test "a little more shutter is preferred to twice as large a change of speed" with scenarios {
  text = one_wheel("at 0s speed 10.71m/s\nat 1s speed 10.71m/s").replace("fps 24", "fps 23.976")
  with_scene(text, () => {
    // From 179.82 degrees this counts as 1.04%. Adding 1% to both speeds is a cure too.
    printed = run_command("scene").stdout
    expect printed.contains("\nOpen the shutter to 185 deg ")
    expect printed.contains("\n0      0.00     10.71 m/s  10.71 m/s  none\n")
  })
}

test "one shutter is found that blurs both wheels" with scenarios {
  expect_case("suggestions/one_shutter_for_two_wheels")
}

test "a shorter shutter isn't suggested, though it would blur the wheel" with scenarios {
  expect_case("suggestions/no_shorter_shutter")
}

test "a wagon that speeds up isn't told to slow down" with scenarios {
  expect_case("suggestions/rise_stays_a_rise")
}

test "a jump down may level off, but doesn't become a jump up" with scenarios {
  expect_case("suggestions/jump_levels_off")
}

test "a small cure is found quickly, though the limits are wide" with scenarios {
  expect_case("suggestions/small_cure_in_wide_limits")
}

test "a cure is found that takes far more than a small change" with scenarios {
  expect_case("suggestions/large_cure")
}

test "ten minutes that are already right are left alone at once, though the limits are wide"
    with scenarios {
  var text = """
    fps 24
    shutter 180 deg
    wheel rear 14 spokes diameter 54 in
    wheel front 12 spokes diameter 42 in
    drift 1%
    limit speed 50%
    limit shutter 360 deg

    """
  for at in 0..=120 { text.add("at {5 * at} s speed {30 + at % 2} km/h\n") }
  expect_report(text, """
    ORIGINAL: 14,400 frames at 24 fps, shutter 180 deg (1/48 s)

    No wheel is misleading.

    AT RISK: with a drift of 1%

    No wheel is at risk, so nothing needs to change.

    """)
}

// Drift and safe speeds

test "with nothing at risk, there's no suggestion" with scenarios {
  expect_case("drift/nothing_at_risk")
}

test "a drift of 0% puts nothing at risk" with scenarios { expect_case("drift/zero_percent") }

test "a cure leaves room for the drift" with scenarios { expect_case("drift/cure_leaves_room") }

test "a shot that looks right but is at risk is changed" with scenarios {
  expect_case("drift/right_but_at_risk")
}

test "what's still at risk is listed, and the ends of the drift count" with scenarios {
  expect_case("drift/still_at_risk")
}

test "a ramp may gain a misleading frame to make three others safe" with scenarios {
  expect_case("drift/one_misleading_for_three_safe")
}

test "a shot that looks right isn't spoiled to make other wheels safe" with scenarios {
  expect_case("drift/right_shot_stays_right")
}

test "a suggestion may have just a quarter more misleading frames" with scenarios {
  expect_case("drift/just_a_quarter_more")
}

test "a nearly clean shot isn't ruined to make its other frames safe" with scenarios {
  expect_case("drift/nearly_clean_shot")
}

test "a shot stays as it is if the fewest misleading frames don't lower its score" with scenarios {
  expect_case("drift/fewest_misleading_is_no_better")
}

test "with no steady speed above 0, there are no safe speeds" with scenarios {
  schedule = "at 0s speed 0m/s\nat 1s speed 0m/s\nat 2s speed 2m/s\nat 2s speed 2m/s\ndrift 2%"
  with_scene(one_wheel(schedule), () => {
    expect run_command("scene").stdout.ends_with("at risk, so nothing needs to change.\n")
  })
}

test "safe speeds are as fine as the scene's own" with scenarios {
  with_scene(one_wheel("at 0s speed 7.0001m/s\nat 1s speed 7.0001m/s\ndrift 2%"), () => {
    expect run_command("scene").stdout.ends_with("  7.0001 m/s  6.3 m/s  8.6999 m/s\n")
  })
}

// A speedometer

test "the suggested speed is on a mark of the speedometer" with scenarios {
  expect_case("speedometer/on_a_mark")
}

test "a stop stays a stop with a speedometer, and a mark just on the limit is tried"
    with scenarios {
  expect_case("speedometer/stop_and_mark_on_the_limit")
}

test "a mark is chosen that leaves room for the drift, and safe speeds stay in thousandths"
    with scenarios {
  expect_case("speedometer/mark_leaves_room_for_drift")
}

test "a cue that's left alone keeps its speed, though it's between marks" with scenarios {
  expect_case("speedometer/own_speed_between_marks")
}

test "with no other mark within the limit, no change of speed is suggested" with scenarios {
  expect_case("speedometer/no_mark_within_limit")
}

test "a mark that cures one wheel is suggested, if the one that cures both is past the limit"
    with scenarios {
  expect_case("speedometer/cure_past_the_limit")
}

test "a cure isn't suggested if rounding takes it past the limit" with scenarios {
  // The fastest speed that's tried is 6.48 m/s, and 6.5 m/s would cure it.
  schedule = "at 0s speed 6m/s\nat 1s speed 6m/s\nlimit speed 8%\nspeedometer 0.5m/s"
  with_scene(one_wheel(schedule), () => {
    expect run_command("scene").stdout.contains("\nNone of the changes that were tried helps.\n")

    write_file("scene", one_wheel(schedule.replace("8%", "25/3%")))
    expect run_command("scene").stdout.contains("  6 m/s  6.5 m/s    +8.3%\n")
  })
}

// Printing numbers

test "a shutter is shown in the form that's exact" with scenarios {
  text = one_wheel("at 0s speed 1m/s\nat 1s speed 1m/s").replace("fps 24", "fps 24000/1001")
  with_scene(text, () => {
    expect run_command("scene").stdout.contains("shutter 1/48 s (about 179.82 deg)\n")
  })
}

test "a scene in feet and milliseconds at 24000/1001 fps keeps its shutter as a time"
    with scenarios {
  expect_case("numbers/feet_and_milliseconds")
}

test "speeds from a spreadsheet come back as decimals" with scenarios {
  expect_case("numbers/speeds_from_a_spreadsheet")
}

test "a frame rate, an angle and percentages come back as decimals, but 20/3 stays a fraction"
    with scenarios {
  expect_case("numbers/long_decimals_and_a_fraction")
}

test "a percentage with 18 places is a decimal, and one with 19 stays a fraction" with scenarios {
  expect_case("numbers/eighteen_digits")
}

test "a shutter time from a calculator is accepted" with scenarios {
  text = """
    fps 29.97
    shutter 0.0166667 s
    wheel rear 14 spokes diameter 54 in
    at 0 s speed 15.5 mph
    at 10 s speed 15.5 mph
    """
  with_scene(text, () => {
    result = run_command("scene")
    expect (result.exit_code, result.stderr) == (0, "")
    expect result.stdout.contains("rear   0-299   0.00-10.01  backward  about 0.751 ")
  })
}

test "a shutter time from a spreadsheet is accepted, though its angle has too many digits"
    with scenarios {
  text = one_wheel("at 0s speed 5m/s\nat 1s speed 5m/s")
    .replace("fps 24", "fps 23.976")
    .replace("1/48", "0.0208333333333333")
  with_scene(text, () => {
    result = run_command("scene")
    expect (result.exit_code, result.stderr) == (0, "")
    expect result.stdout.contains(" up to 624999999999999/20000000000000000 s (about 269.73 deg)\n")
  })
}

// Frames

// Returns some pixels in the spokes of the front wheel, in one half of one of the wagon's frames.
fn front_spokes(path: Str, half: Int) -> List<u8> {
  file = read_file_bytes(path) else panic("{path} is missing")
  pixels = file.strip_prefix("P6\n960 540\n255\n") else panic("{path} has the wrong header")
  expect pixels.size == 960 * 540 * 3

  start = (370 * 960 + half * 480 + 310) * 3
  copy pixels[start..start + 90 * 3]
}

test "the frames show a frozen wheel beside a turning one" with scenarios {
  with_scene(wagon, () => {
    result = run_command("scene --out frames --first 46")
    expect result
      == CommandResult { stdout: run_command("scene").stdout, stderr: "wheels: wrote 2 frames\n" }
    expect read_file_bytes("frames/frame-00045.ppm") is none
    expect front_spokes("frames/frame-00046.ppm", 0) == front_spokes("frames/frame-00047.ppm", 0)
    expect front_spokes("frames/frame-00046.ppm", 1) != front_spokes("frames/frame-00047.ppm", 1)
  })
}

// Returns the number and the SHA-256 of each of the wagon's frames that's in the folder.
fn saved_frames(folder: Str) -> List<(Int, Text)> {
  var saved = List<(Int, Text)>()
  for frame in 0..=48 {
    file = read_file_bytes("{folder}/frame-{frame.zero_pad(5)}.ppm") else continue
    saved.push((frame, codec.hex(sha256.sha256(file))))
  }

  saved
}

// If the drawing is meant to change, look at the new frames before you change these hashes.
test "just the chosen frames are written, and their bytes are as they were" with scenarios {
  with_scene(wagon, () => {
    expect run_command("scene --out frames --first 2 --last 3")
      == CommandResult { stdout: run_command("scene").stdout, stderr: "wheels: wrote 2 frames\n" }
    expect saved_frames("frames") == [
      (2, "390cab3338659dd64b0ea88df49b52fc5215f61bd350d05a9bf96d0efa27c4fe"),
      (3, "3fc2297eb35d60eda1275da052bcb7d1f2cda535042619d35dd9c51f25dcb6a5"),
    ]
  })
}

test "a frame is the same wherever the run starts" with scenarios {
  with_scene(chase, () => {
    expect run_command("scene --out a --first 30 --last 31").exit_code == 0
    expect run_command("scene --out b --first 31 --last 31").exit_code == 0
    expect read_file_bytes("a/frame-00031.ppm") == read_file_bytes("b/frame-00031.ppm")
    expect read_file_bytes("a/frame-00030.ppm") != read_file_bytes("b/frame-00031.ppm")
  })
}

// Returns the pixels in one half of a frame, below its title.
fn below_title(path: Str, half: Int) -> List<List<u8>> {
  file = read_file_bytes(path) else panic("{path} is missing")
  pixels = file.last_items(960 * (540 - 36) * 3)
  List.filled_by(540 - 36, row => copy pixels[(2 * row + half) * 480 * 3..][..480 * 3])
}

test "a suggestion's frames are those of its printed speeds, typed back in" with scenarios {
  schedule = "at 0s speed 21.6km/h\nat 2s speed 21.6km/h\nspeedometer 1km/h"
  with_scene(one_wheel(schedule), () => {
    expect run_command("scene --out a --first 47").stdout.contains("  21.6 km/h  23 km/h  ")

    write_file("retake", one_wheel(schedule.replace("21.6", "23")))
    expect run_command("retake --out b --first 47").stdout.ends_with("nothing needs to change.\n")
    expect below_title("a/frame-00047.ppm", 1) == below_title("b/frame-00047.ppm", 1)
    expect below_title("a/frame-00047.ppm", 0) != below_title("b/frame-00047.ppm", 0)
  })
}

test "a scene that gets a report gets its last frame too" with scenarios {
  text = """
    fps 23.976023976024
    shutter 180 deg
    limit shutter 180 deg
    wheel rear 14 spokes diameter 46.2598 in
    at 0 s speed 15.53428 mph
    at 60 s speed 15.53428 mph
    """
  with_scene(text, () => {
    result = run_command("scene --out frames --first 1438")
    expect result.stdout.ends_with("No wheel is misleading, so nothing needs to change.\n")
    expect (result.exit_code, result.stderr) == (0, "wheels: wrote 1 frame\n")
  })
}

test "frames from an earlier run are kept, and pointed out" with scenarios {
  with_scene(wagon, () => {
    write_file("frame-00900.ppm", "old")
    expect run_command("scene --out . --last 0").stderr
      == "wheels: wrote 1 frame\nwheels: the folder also has 1 frame from an earlier run\n"
    expect read_file("frame-00900.ppm") == "old"
  })
}

// Mistakes and exit codes

test "a wrong scene exits with 1, and one that can't be read with 2" with scenarios {
  with_scene(one_wheel("at 0s speed fast"), () => {
    expect run_command("scene") == CommandResult {
      exit_code: 1,
      stderr: "wheels: scene:4: expected a number such as 12, 0.75 or 1/48, but found 'fast'\n",
    }

    expect run_command("x")
      == CommandResult { exit_code: 2, stderr: "wheels: \"x\": no such file or folder\n" }
    expect run_command("").exit_code == 2
  })
}

test "a drift of 100% is a mistake in the scene" with scenarios {
  with_scene(one_wheel("drift 100%\nat 0 s speed 7 m/s\nat 1 s speed 7 m/s"), () => {
    expect run_command("scene")
      == CommandResult { exit_code: 1, stderr: "wheels: scene:4: the drift has to be below 100%\n" }
  })
}

test "a wrong or second speedometer is a mistake in the scene" with scenarios {
  (lines, complaint) = each(
    ("speedometer 1 mph", "6: the speedometer's step has to be in km/h, as the speeds are"),
    ("speedometer 0 km/h", "6: the speedometer's step has to be above 0"),
    ("speedometer 1 km/h\nspeedometer 0.5 km/h", "7: speedometer is given twice"),
  )

  with_scene(one_wheel("at 0 s speed 20 km/h\nat 2 s speed 20 km/h\n{lines}"), () => {
    expect run_command("scene")
      == CommandResult { exit_code: 1, stderr: "wheels: scene:{complaint}\n" }
  })
}

const too_long = "a shot may have 20,000,000 frames at most, and this time is past that"

test "a shot that's too long is refused at the first cue past the limit" with scenarios {
  text = """
    fps 25
    shutter 180 deg
    wheel rear 12 spokes circumference 3 m
    at 0 s speed 6 m/s
    at 800000.04 s speed 6 m/s
    at 99999999999 s speed 6 m/s
    """
  with_scene(text, () => {
    expect run_command("scene")
      == CommandResult { exit_code: 1, stderr: "wheels: scene:5: {too_long}\n" }

    write_file("scene", text.replace("800000.04", "800000"))
    expect run_command("scene")
      == CommandResult { exit_code: 1, stderr: "wheels: scene:6: {too_long}\n" }
  })
}

test "a shot that is billions of years long is refused for its length, and nothing overflows"
    with scenarios {
  // Its misleading frames wouldn't fit in an Int, across two wheels in one leg or across two legs.
  cues = each("at 0s speed 6m/s", "at 0s speed 6m/s\nat 150000000000000000s speed 6m/s")
  text =
    one_wheel("wheel front 12 spokes circumference 3 m\n{cues}\nat 300000000000000000s speed 6m/s")
  with_scene(text, () => {
    expect run_command("scene")
      == CommandResult { exit_code: 1, stderr: "wheels: scene:6: {too_long}\n" }
  })
}

test "frames that aren't in the shot exit with 2, and ones that can't be saved with 3"
    with scenarios {
  with_scene(wagon, () => {
    expect run_command("scene --out frames {each("--last 48", "--first 48", "--first 3 --last 2")}")
      == CommandResult {
        exit_code: 2,
        stderr: "wheels: --first and --last have to be in order, from 0 to 47\n",
      }

    expect saved_frames("frames").is_empty()
    expect run_command("scene --last 3").exit_code == 2
    expect run_command("scene --out scene").exit_code == 3
  })
}

test "a reader that goes away ends the tool with 141" with scenarios {
  with_scene(wagon, () => {
    process = start_command("scene")
    process.close_output()
    expect process.wait_for_exit(1m) == 141
  })
}

// Numbers with too many digits

const too_many_digits = "a number has too many digits to keep exact"

test "a scene of long numbers is worked out, or refused if it can't be read exactly"
    with scenarios {
  text = """
    fps 23.976023976023978
    shutter 172.8 deg
    wheel rear 12 spokes circumference 3.141592653589793 m
    at 0 s speed 21.6000001 mph
    at 9 s speed 21.6000001 mph
    """
  with_scene(text, () => {
    expect run_command("scene").stdout.contains("rear   0-215   0.00-9.01  backward  about 1.538 ")

    // The shutter's part of a frame is this time times the frame rate, which takes 31 digits.
    write_file("scene", text.replace("172.8 deg", "0.0208333333333333 s"))
    expect run_command("scene") == CommandResult {
      exit_code: 1,
      stderr: "wheels: scene:2: a number has too many digits to keep exact\n",
    }
  })
}

test "a shutter time with too many digits to multiply by the frame rate is named" with scenarios {
  text = one_wheel("at 0 s speed 6.25 m/s\nat 1 s speed 6.25 m/s")
    .replace("fps 24", "fps 23.976023976024")
    .replace("1/48", "0.0208333333333333")
  with_scene(text, () => {
    expect run_command("scene")
      == CommandResult { exit_code: 1, stderr: "wheels: scene:2: {too_many_digits}\n" }
  })
}

test "a speed that's too fine is named, and not the ordinary ones around it" with scenarios {
  text = """
    fps 24
    shutter 180 deg
    wheel rear 14 spokes circumference 3.68 m
    wheel front 12 spokes circumference 3 m
    at 0 s speed 21.6 km/h
    at 1 s speed 0.000000000000000001 km/h
    at 2 s speed 21.6 km/h
    """
  with_scene(text, () => {
    expect run_command("scene")
      == CommandResult { exit_code: 1, stderr: "wheels: scene:6: {too_many_digits}\n" }
  })
}

const short_lines: List<Text> = [
  "fps 24",
  "shutter 0.02 s",
  "wheel rear 12 spokes diameter 37 in",
  "at 0 s speed 13 mph",
  "at 0.1 s speed 13.5 mph",
  "limit speed 1%",
  "",
]

// Each replaces one of those lines, with more digits in place of the *.
table LongLine  | line_number: Int | pattern: Str {
  fps           | 1                | "fps 23.9*"
  seconds       | 2                | "shutter 0.020* s"
  milliseconds  | 2                | "shutter 20.* ms"
  degrees       | 2                | "shutter 172.* deg"
  diameter      | 3                | "wheel rear 12 spokes diameter 37.* in"
  fine_start    | 4                | "at 0 s speed 0.* mph"
  odd_start     | 4                | "at 0 s speed 1/1* mph"
  fast_start    | 4                | "at 0 s speed 920* mph"
  time          | 5                | "at 0.1* s speed 13.5 mph"
  fine_end      | 5                | "at 0.1 s speed 13.* mph"
  odd_end       | 5                | "at 0.1 s speed 1/1* mph"
  fast_end      | 5                | "at 0.1 s speed 920* mph"
  speed_limit   | 6                | "limit speed 1.*%"
  limit_seconds | 7                | "limit shutter 0.022* s"
  limit_degrees | 7                | "limit shutter 190.* deg"
}

// The frame rate multiplies each time, and the speeds are brought to a common denominator.
fn LongLine.multiplies(self, other: LongLine) -> Bool {
  self is :fps and other is :seconds | :milliseconds | :time | :limit_seconds
    or @line_number == 4 and other is :fine_end | :odd_end | :fast_end
}

type Places = Int where 6 <= it <= 18

data Change { line: LongLine, places: Places, noise: u64 }

// Returns the line that the command names, or none if it prints its report.
fn refused_line(changes: [Change]) -> Int? {
  var lines = short_lines
  for change in changes {
    digits = "{change.noise}".pad_start(18, '7').last_bytes(change.places)
    lines[change.line.line_number - 1] = change.line.pattern.replace("*", digits)
  }

  write_file("scene", lines.join("\n"))
  result = run_command("scene")
  if result.exit_code == 0 { return none }

  expect (result.exit_code, result.stdout) == (1, "")
  named = changes
    .map(change => change.line.line_number)
    .filter(number => result.stderr == "wheels: scene:{number}: {too_many_digits}\n")
  named.first() else panic("no long number is named by {result.stderr}")
}

test "every refusal for too many digits names a number that has to be shortened" (
  first: Change,
  second: Change,
) with scenarios {
  if first.line.line_number == second.line.line_number { return }

  with_scene("", () => {
    if refused_line([first, second]) is some(number) {
      // Of two that are multiplied, either will do. Otherwise it has too many digits by itself.
      named = if number == first.line.line_number { first } else { second }
      expect first.line.multiplies(second.line)
        or second.line.multiplies(first.line)
        or refused_line([named]) == number
    }
  })
}

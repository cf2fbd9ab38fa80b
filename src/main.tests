// These tests run the real main on a simulated machine.
import server/scenarios { CommandResult, run_command, start_command }

const wagon: [u8] = embed "../examples/wagon.scene"

fn with_scene(text: [u8], commands: fn()) {
  scenarios.run(main, autostart: false, files: [("scene", text)], commands)
}

// A scene whose wheel advances one spoke per frame at 6 m/s.
fn one_wheel(schedule: Str) -> Text {
  "fps 24\nshutter 1/48 s\nwheel rear 12 spokes circumference 3 m\n{schedule}"
}

test "the wagon's report" with scenarios {
  with_scene(wagon, () => {
    expect run_command("scene") == CommandResult {
      stdout: """
        ORIGINAL: 48 frames at 24 fps, shutter 180 deg (1/48 s)

        wheel  frames  seconds    looks     spokes per frame  seen as
        rear   0-47    0.00-2.00  backward  175/184           -9/184
        front  0-47    0.00-2.00  frozen    1                 0

        Misleading frames: rear 48, front 48.

        """,
    }
  })
}

test "a stretch whose speed changes shows its whole range" with scenarios {
  schedule = "at 0s speed 3.6m/s\nat 1s speed 5.4m/s\nat 2s speed 5.4m/s\nat 3s speed 3.6m/s"
  with_scene(one_wheel(schedule), () => {
    expect run_command("scene").stdout
      .contains("0-71    0.00-3.00  backward  0.606 to 0.900    -0.100 to -0.394\n")
  })
}

test "a shot that looks right has no stretches" with scenarios {
  with_scene(one_wheel("at 0s speed 0m/s\nat 1s speed 2m/s"), () => {
    expect run_command("scene").stdout
      == "ORIGINAL: 24 frames at 24 fps, shutter 180 deg (1/48 s)\n\nNo wheel is misleading.\n"
  })
}

test "a wrong scene exits with 1, and one that can't be read with 2" with scenarios {
  with_scene(one_wheel("at 0s speed fast"), () => {
    expect run_command("scene") == CommandResult {
      exit_code: 1,
      stderr: "wheels: scene:4: expected a number such as 12, 0.75 or 1/48, but found 'fast'\n",
    }

    expect run_command("x")
      == CommandResult { exit_code: 2, stderr: "wheels: \"x\": no such file or folder\n" }
    expect run_command("").exit_code == 2
  })
}

test "a scene that can't be worked out exactly is refused" with scenarios {
  text = """
    fps 23.976023976023978
    shutter 172.8 deg
    wheel rear 12 spokes circumference 3.141592653589793 m
    at 0 s speed 21.6000001 mph
    at 9 s speed 21.6000001 mph
    """
  with_scene(text, () => {
    expect run_command("scene") == CommandResult {
      exit_code: 1,
      stderr: "wheels: scene: its numbers have too many digits to work with exactly\n",
    }
  })
}

test "a reader that goes away ends the tool with 141" with scenarios {
  with_scene(wagon, () => {
    process = start_command("scene")
    process.close_output()
    expect process.wait_for_exit(1m) == 141
  })
}

// wheels SCENE [--out FOLDER] [--first FRAME] [--last FRAME]
//
// Only this module uses files. README.md describes the command.
import cli
import io
import parallel
import system
import ./fraction { Natural }
import ./panel { Panel }
import ./report
import ./scene
import ./search
import ./words { Mistake }

// Finds where spoked wheels will seem to freeze or turn backward on camera, and suggests a cure.
data Options {
  scene: cli.File,  // the wheels, the speed schedule and the camera
  out: cli.File?,   // write PPM frames that compare the original with the suggestion here
  first: Natural?,  // the first frame to write (default 0)
  last: Natural?,   // the last frame to write (default: the shot's last)
} where out is not none or (first is none and last is none), "--first and --last need --out"

Options is cli.Cli {
  scene as "SCENE", out as "-o --out FOLDER", first as "--first FRAME", last as "--last FRAME"
}

table Problem  | exit_code: u8 {
  wrong_scene  | 1
  wrong_frames | 2
  read_failed  | 2
  write_failed | 3
}

data Failure { problem: Problem, message: Text }

// Frames are drawn on all cores, this many at a time.
const frames_per_batch = 16

fn run(options: Options) {
  text = io.read_text(options.scene.path()) catch e {
    fail Failure { problem: :read_failed, message: "{e}" }
  }

  given = scene.parse(text)
  (first, last) = chosen_frames(options, given.shot.frame_count())
  suggested = search.suggest(given.shot, given.limits)
  print(report.write(given, suggested))

  if options.out is some(folder) {
    left = Panel("original", given.shot, given.speed_unit)
    right = Panel("suggestion", suggested, given.speed_unit)
    save_frames(folder.path(), left, right, first, last) catch io.Error(e) {
      fail Failure { problem: :write_failed, message: "the frames are incomplete: {e}" }
    }
  }
}

fn chosen_frames(options: Options, frame_count: Natural) -> (Natural, Natural) {
  first = options.first else 0
  last = options.last else frame_count - 1
  if not (first <= last < frame_count) {
    fail Failure {
      problem: :wrong_frames,
      message: "--first and --last have to be in order, from 0 to {frame_count - 1}",
    }
  }

  (first, last)
}

fn save_frames(folder: Path, left: Panel, right: Panel, first: Natural, last: Natural) {
  io.make_folders(folder)
  for start in first..=last by frames_per_batch {
    count = min(frames_per_batch, last - start + 1)
    for at, file in parallel.filled_by(count, at => panel.comparison(left, right, start + at)) {
      io.save("{folder}/frame-{(start + at).zero_pad(5)}.ppm", file, durable: false)
    }
  }

  written = last - first + 1
  io.print_error("wheels: wrote {written.with_noun("frame", "frames")}")

  // They would end up in a movie made from the folder, but they aren't ours to remove.
  older = io.list_names(folder).count(name => name.starts_with("frame-") and name.ends_with(".ppm"))
    - written
  if older > 0 {
    io.print_error(
      "wheels: the folder also has {older.with_noun("frame", "frames")} from an earlier run"
    )
  }
}

fn print(text: Str) {
  io.with_stdout(add => add(text)) catch e {
    fail Failure { problem: :write_failed, message: "the report is incomplete: {e}" }
  }
}

fn wrong_scene(file: cli.File, mistake: Mistake) -> Failure {
  line = if mistake.line_number is some(number) { ":{number}" } else { "" }
  Failure { problem: :wrong_scene, message: "{file.text()}{line}: {mistake.message}" }
}

fn main() -> u8 {
  options = cli.read<Options>("wheels") catch e { return cli.report(e) }
  run(options) catch e {
    failure = match e {
      Failure(other) => other
      Mistake(mistake) => wrong_scene(options.scene, mistake)
    }

    return io.report(failure.problem.exit_code, "wheels: {system.unquoted_line(failure.message)}")
  }

  0
}

// wheels SCENE
//
// Only this module uses files. README.md describes the command.
import cli
import io
import system
import ./fraction { TooManyDigits }
import ./report
import ./scene
import ./search
import ./words { Mistake }

// Finds where spoked wheels will seem to freeze or turn backward on camera, and suggests a cure.
data Options {
  scene: cli.File,  // the wheels, the speed schedule and the camera
}

Options is cli.Cli { scene as "SCENE" }

table Problem  | exit_code: u8 {
  wrong_scene  | 1
  read_failed  | 2
  write_failed | 3
}

data Failure { problem: Problem, message: Text }

fn run(options: Options) {
  text = io.read_text(options.scene.path()) catch e {
    fail Failure { problem: :read_failed, message: "{e}" }
  }

  given = scene.parse(text)
  suggested = search.suggest(given.shot, given.limits)
  print(report.write(given, suggested))
}

fn print(text: Str) {
  io.with_stdout(add => add(text)) catch e {
    fail Failure { problem: :write_failed, message: "the report is incomplete: {e}" }
  }
}

fn wrong_scene(file: cli.File, mistake: Mistake) -> Failure {
  line = if mistake.line_number is some(number) { ":{number}" } else { "" }
  Failure { problem: :wrong_scene, message: "{file.text()}{line}: {mistake.message}" }
}

fn main() -> u8 {
  options = cli.read<Options>("wheels") catch e { return cli.report(e) }
  run(options) catch e {
    failure = match e {
      Failure(other) => other
      Mistake(mistake) => wrong_scene(options.scene, mistake)
      TooManyDigits(_) => wrong_scene(options.scene, Mistake {
        message: "its numbers have too many digits to work with exactly",
      })
    }

    return io.report(failure.problem.exit_code, "wheels: {system.unquoted_line(failure.message)}")
  }

  0
}

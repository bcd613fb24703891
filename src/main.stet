// The command: reads a survey, and says what's in it.
import cli
import csv
import io
import system
import ./survey { Survey }

// Checks a radio hop over surveyed ground.
data Options {
  survey: cli.FileOrDash,  // a CSV file with the columns distance_m, ground_m, trees_m and name
}

Options is cli.Cli { survey as "SURVEY" }

type Failure { exit_code: u8, message: Text }

fn refusal(message: Str) -> Failure { Failure { exit_code: 2, message } }

fn read_survey(file: Path?) -> Survey {
  contents = io.reader_or_stdin(file).read_all() catch e { fail refusal("{e}") }
  text = contents.utf8() else fail refusal("the survey isn't UTF-8 text")
  survey.parse(text) catch e {
    fail refusal(match e {
      survey.Mistake(mistake) => "line {mistake.line}: {mistake.problem.message}"
      csv.ParseError(error) => "line {error.line}: {error.kind.message()}"
    })
  }
}

fn run(options: Options) -> u8 {
  path = read_survey(options.survey.path())
  io.print_error("{path.points.size} points over {path.length() / 1000} m")
  0
}

fn main() -> u8 {
  options = cli.read<Options>("radiopath") catch e { return cli.report(e) }
  run(options) catch failure {
    io.report(failure.exit_code, "radiopath: {system.unquoted_line(failure.message)}")
  }
}

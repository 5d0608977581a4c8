import cli
import io
import system
import ./findings
import ./parse

// Lists the flagged fields in each store's form.
data Options { file: cli.File }

Options is cli.Cli { file as "FILE" }

// The ways that a run can fail. Each one holds the message for the user.
type Failure = mistake(Text) | cannot_start(Text) | write_failed(Text)

fn run(options: Options) {
  text = io.read_text(options.file.path()) catch e { fail Failure.cannot_start("{e}") }
  stores = parse.crosswalks(text) catch mistake {
    fail Failure.mistake("line {mistake.line}: {mistake.message}")
  }

  for store in stores {
    io.write_stdout(findings.report(store)) catch e { fail Failure.write_failed("{e}") }
  }
}

// Prints the message on standard error, with any control characters escaped, and returns the code.
fn report_error(exit_code: u8, message: Str) -> u8 {
  io.report(exit_code, "crosswalk: {system.unquoted_line(message)}")
}

fn main() -> u8 {
  options = cli.read<Options>("crosswalk") catch e { return cli.report(e) }
  run(options) catch failure {
    return match failure {
      :mistake(message) => report_error(1, message)
      :cannot_start(message) => report_error(2, message)
      :write_failed(message) => report_error(3, message)
    }
  }

  0
}

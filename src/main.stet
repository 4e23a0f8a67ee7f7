// pipeshare [--json] [FILE]
//
// Reads a period as JSON, and prints its allocation.
import cli
import io
import json
import system
import ./allocation { allocate }
import ./period { Period }
import ./statement { statement }

// Divides what a shared pipeline landed among its fields, wells and owners, in kilograms.
data Options {
  file: cli.File?,  // the period, as JSON (default: standard input)
  as_json: Bool,    // print the whole allocation as JSON, component by component
}

Options is cli.Cli { file as "FILE", as_json as "--json" }

// The ways that a run can fail. Each one holds the message for the user.
type Failure = refused(Text) | read_failed(Text) | write_failed(Text)

fn run(options: Options) {
  input = io.reader_or_stdin(options.file?.path()).read_all() catch e {
    fail Failure.read_failed("{e}")
  }

  period = json.decode_strict<Period>(input) catch e { fail Failure.refused("{e}") }
  result = allocate(period) catch problem { fail Failure.refused(problem.message()) }
  output = if options.as_json {
    json.pretty(json.encode(result)) + "\n"
  } else {
    statement(period, result)
  }

  io.with_stdout(printer => printer(output)) catch e {
    fail Failure.write_failed("the output is incomplete: {e.text()}")
  }
}

// Prints the message on standard error, with any control characters escaped, and returns the code.
fn report_error(exit_code: u8, message: Str) -> u8 {
  io.report(exit_code, "pipeshare: {system.unquoted_line(message)}")
}

fn main() -> u8 {
  options = cli.read<Options>("pipeshare") catch e { return cli.report(e) }
  run(options) catch failure {
    return match failure {
      :refused(message) => report_error(1, message)
      :read_failed(message) => report_error(2, message)
      :write_failed(message) => report_error(3, message)
    }
  }

  0
}

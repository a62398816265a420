// The command: it reads the files, and writes what the other modules make of them.
import cli
import io
import system
import ./finding
import ./hall { Hall }
import ./input
import ./report

// Finds the pattern in a switching hall's cabling, and the cables that depart from it.
data Options {
  cables: cli.File,     // a CSV file with the columns "from" and "to", and a row for each cable
  customers: cli.File,  // the switches that face customers, one on each line
}

Options is cli.Cli { cables as "CABLES", customers as "CUSTOMERS" }

// The ways that a run can fail. Each one holds the message for the user.
type Failure = invalid(Text) | read_failed(Text) | write_failed(Text)

fn read_file<T: Owned>(file: cli.File, parse: fn(Str) -> T fails input.Invalid) -> T {
  text = io.read_text(file.path()) catch e { fail Failure.read_failed("{e}") }
  parse(text) catch e { fail Failure.invalid("{file.text()}: {e.message}") }
}

fn run(options: Options) {
  cables = read_file(options.cables, input.read_cables)
  customer_facing = read_file(options.customers, input.read_customer_facing)
  hall = Hall(cables, customer_facing)

  io.write_stdout(report.write(hall, finding.examine(hall))) catch e {
    fail Failure.write_failed("the output is incomplete: {e}")
  }
}

fn report_error(exit_code: u8, message: Str) -> u8 {
  io.report(exit_code, "fabric: {system.unquoted_line(message)}")
}

fn main() -> u8 {
  options = cli.read<Options>("fabric") catch e { return cli.report(e) }
  run(options) catch failure {
    return match failure {
      :invalid(message) => report_error(1, message)
      :read_failed(message) => report_error(2, message)
      :write_failed(message) => report_error(3, message)
    }
  }

  0
}

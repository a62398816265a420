// The command: it reads the files, and writes what the other modules make of them.
import cli
import io
import system
import ./finding { Finding }
import ./gaps
import ./hall { Hall }
import ./ignoring { Ignored }
import ./input
import ./picture
import ./references
import ./report
import ./wording

// Finds the pattern in a switching hall's cabling, and the cables that depart from it.
data Options {
  cables: cli.File,  // a CSV file with the columns "from" and "to", and a row for each cable
  customers: cli.File,  // the switches that face customers, one on each line
  svg: cli.FileOrDash?,  // where to write the picture
  references: List<cli.AnyText>,  // compare the hall with the group that holds this switch
  ignored: List<cli.AnyText>,  // leave this switch and its cables out of the check
}

Options is cli.Cli {
  cables as "CABLES",
  customers as "CUSTOMERS",
  svg as "--svg FILE",
  references as "--reference SWITCH",
  ignored as "--ignore SWITCH"
}

// The ways that a run can fail. Each one holds the message for the user.
type Failure = invalid(Text) | usage(Text) | read_failed(Text) | write_failed(Text)

fn read_input<T: Owned>(file: cli.File, parse: fn(Str) -> T fails input.Invalid) -> T {
  text = io.read_text(file.path()) catch e { fail Failure.read_failed("{e}") }
  parse(text) catch e { fail Failure.invalid("{file.text()}: {e.message}") }
}

fn write(out: Path?, text: Str) {
  io.save_or_print(out, add => add(text)) catch e { fail Failure.write_failed("{e}") }
}

fn refuse_to_overwrite(out: cli.File, source: cli.File) {
  is_same = io.is_same_file(out.path(), source.path()) catch e { fail Failure.write_failed("{e}") }
  if is_same { fail Failure.usage("--svg would overwrite {source.text()}") }
}

fn read_names(arguments: [cli.AnyText]) -> List<Text> {
  arguments.map(name => input.as_seen(name.text()))
}

fn refusal(option: Str, name: Str, problem: Str) -> Failure {
  :usage("{option} {wording.quoted_if_odd(name)}: the switch {problem}")
}

// Returns the hall that's checked, what's found in it, and what's left out of it.
fn examine(
  cables: [(Text, Text)],
  customers: [Text],
  options: Options,
) -> (Hall, Finding, Ignored) {
  (hall, ignored) = ignoring.set_aside(cables, customers, read_names(options.ignored))
  found = references.examine(hall, read_names(options.references), ignored)
  gaps.refuse_any(hall, found, ignored)
  (hall, found, ignored)
}

fn run(options: Options) {
  cables = read_input(options.cables, input.read_cables)
  customer_facing = read_input(options.customers, input.read_customer_facing)
  if options.svg?.file() is some(out) {
    refuse_to_overwrite(out, options.cables)
    refuse_to_overwrite(out, options.customers)
  }

  (hall, found, ignored) = examine(cables, customer_facing, options) catch e {
    fail match e {
      ignoring.Refused(switch) => refusal("--ignore", switch.name, switch.problem.message)
      references.Refused(switch) => refusal("--reference", switch.name, switch.problem.message)
    }
  }

  if options.svg is some(out) {
    write(out.path(), picture.svg(hall, found, ignored))
    if out.path() is none { return }
  }

  write(none, report.write(hall, found, ignored))
}

fn report_error(exit_code: u8, message: Str) -> u8 {
  io.report(exit_code, "fabric: {system.unquoted_line(message)}")
}

fn main() -> u8 {
  options = cli.read<Options>("fabric") catch e { return cli.report(e) }
  run(options) catch failure {
    return match failure {
      :invalid(message) => report_error(1, message)
      :usage(message) | :read_failed(message) => report_error(2, message)
      :write_failed(message) => report_error(3, message)
    }
  }

  0
}

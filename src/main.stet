// The command that drives the library. It exits with 0 whatever the verdict is, with 2 for input
// that it can't use, and with 3 if output was lost.
import cli
import io
import json { Json }
import system
import ./application { Application }
import ./letter
import ./report
import ./standards { Standards }

// Applies a landlord's standards to a household's application. Both are JSON files.
data Options {
  standards: cli.File,
  application: cli.FileOrDash,
  payments: Bool,  // list each payment, and what shows it
  json: Bool,      // print the whole report as JSON
}

Options is cli.Cli { standards as "STANDARDS", application as "APPLICATION" }

type BadInput { message: Text }

// Reading is strict, because a misspelled field that was skipped could change the decision.
fn load<T: Json + Owned>(what: Str, path: Path?) -> T {
  json.decode_strict<T>(io.reader_or_stdin(path).read_all()) catch e {
    fail BadInput { message: "can't read the {what}: {e}" }
  }
}

fn run(options: Options) -> Text {
  standards = load<Standards>("standards", options.standards.path())
  application = load<Application>("application", options.application.path())
  reviewed = report.review(standards, application)
  if options.json {
    json.pretty(json.encode(reviewed)) + "\n"
  } else {
    letter.write(reviewed, options.payments)
  }
}

fn main() -> u8 {
  options = cli.read<Options>("rental") catch e { return cli.report(e) }
  output = run(options) catch e {
    return io.report(2, "rental: {system.unquoted_line(e.message)}")
  }

  io.with_stdout(add => add(output)) catch e { return io.report(3, "rental: output was lost: {e}") }

  0
}

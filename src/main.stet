// runrules MBOX
//
// Reads a shift's alert emails, and prints the run rules' signals and the emails it couldn't read.
import cli
import io
import system
import ./mailbox
import ./report { Report }
import ./shift { Shift }

// Applies the Western Electric run rules to the controller alerts in an mbox file. Exits with 1 if
// there's a signal or an unreadable email.
data Options {
  mbox: cli.FileOrDash,  // the saved alerts, or - for standard input
}

Options is cli.Cli { mbox as "MBOX" }

fn run_alone(file: cli.FileOrDash) -> Report {
  var input = io.reader_or_stdin(file.path()), shift = Shift.new()
  mailbox.read_into(edit shift, () => input.next())
  Report.of(shift)
}

fn print_lines(lines: [Text]) {
  claim if succeeds { io.printed() == lines.flat_map(line => "{line}\n".bytes) }

  io.with_stdout(print => for line in lines { print("{line}\n") })
}

fn main() -> u8 {
  options = cli.read<Options>("runrules") catch e { return cli.report(e) }
  report = run_alone(options.mbox) catch e {
    return io.report(2, "runrules: {system.unquoted_line("{e}")}")
  }

  print_lines(report.lines) catch e {
    return io.report(2, "runrules: the report is incomplete: {e}")
  }

  if report.has_findings { 1 } else { 0 }
}

// runrules MBOX
//
// Reads a shift's alert emails, and prints the run rules' signals and the emails it couldn't read.
import cli
import io
import system
import extra/mbox
import ./alert
import ./emails
import ./report
import ./shift { Shift }

// Applies the Western Electric run rules to the controller alerts in an mbox file. Exits with 1 if
// there's a signal or an unreadable email.
data Options {
  mbox: cli.FileOrDash,  // the saved alerts, or - for standard input
}

Options is cli.Cli { mbox as "MBOX" }

fn read_shift(file: cli.FileOrDash) -> Shift {
  // The file is read to its end, and the shift has as many messages as were found in it.
  claim if succeeds {
    last mbox.Reader.next returned none
      and emails.split.calls.size == mbox.Reader.next.calls.size - 1
      and result.message_count() == emails_found()
  }

  var input = io.reader_or_stdin(file.path()), reader = mbox.Reader.new(), shift = Shift.new()

  // Neither one huge email nor a wrong Content-Length may hide the messages after it.
  reader.max_message_bytes = system.no_limit
  reader.trusts_content_length = false
  reader.keeps_quoting = true  // `emails.split` has to see which From lines were quoted.
  var end = emails.FileEnd.new()
  while reader.next(() => end.pass(try input.next())) is some(message) {
    invariant emails.split.calls.size == mbox.Reader.next.calls.size
    invariant shift.message_count() == emails_found()

    found = emails.split(message)
    for at, email in found {
      invariant shift.message_count() == emails_found() - found.size + at

      may_be_cut = at == found.size - 1 and end.is_open_at(reader.offset())
      shift.add(alert.read_message(email, may_be_cut))
    }
  }

  shift
}

spec fn emails_found() -> Int { emails.split.calls.sum(call => call.result?.size else 0) }

fn print_lines(lines: [Text]) {
  claim if succeeds { io.printed() == lines.flat_map(line => "{line}\n".bytes) }

  io.with_stdout(print => for line in lines { print("{line}\n") })
}

fn main() -> u8 {
  options = cli.read<Options>("runrules") catch e { return cli.report(e) }
  shift = read_shift(options.mbox) catch e {
    return io.report(2, "runrules: {system.unquoted_line("{e}")}")
  }

  signals = shift.signals()
  print_lines(report.lines(shift, signals)) catch e {
    return io.report(2, "runrules: the report is incomplete: {e}")
  }

  if signals.is_empty() and shift.skipped.is_empty() { 0 } else { 1 }
}

// runrules [--history FILE [--preview]] MBOX
//
// Reads a shift's alert emails, and prints the run rules' signals and the emails it couldn't read.
import cli
import io
import system
import ./history { History, Refusal, Run }
import ./mailbox
import ./report { Report }
import ./shift { Shift }

// Applies the Western Electric run rules to the controller alerts in an mbox file. Exits with 1 if
// there's a signal or an unreadable email.
data Options {
  history: cli.File?,    // carry runs on from the shifts in FILE, and record this one there
  preview: Bool,         // with --history, print the report but don't record the shift
  mbox: cli.FileOrDash,  // the saved alerts, or - for standard input
} where not preview or history is not none, "--preview needs --history"

Options is cli.Cli { history as "--history FILE", mbox as "MBOX" }

data DontSave {}
data HistoryError { problem: Text }

HistoryError is Shown {
  fn text(self) -> Text { "can't use the history {@problem}" }
}

// Any change to a file is made in one step, while other runs wait.
claim never uses files except [files.read, io.update]

fn run(options: Options) -> Report {
  claim if options.history is none { io.update never called }
  claim if options.preview { io.update never returned _ }

  // There's no report until the history has been saved.
  claim if succeeds and options.history is not none and not options.preview { io.update returned _ }

  var input = io.reader_or_stdin(options.mbox.path())
  file = options.history else {
    var shift = Shift.new()
    mailbox.read_into(edit shift, () => input.next())
    return Report.of(shift)
  }

  // All of it is read first, so that other runs aren't kept waiting by a slow pipe.
  done = run_with_history(file, input.read_all(), options.preview)
  Report { ..done.report, lines: done.report.lines + [last_line(done, options.preview)] }
}

fn last_line(done: Run, is_preview: Bool) -> Text {
  if not done.is_new { return "Already recorded as shift {done.shift}." }
  if is_preview { "Preview: not recorded." } else { "Recorded as shift {done.shift}." }
}

// Runs take turns, and the file is replaced in one step. A preview does all that a run does until
// it's time to save, so that it too is refused if the file is a pipe or its folder is missing.
fn run_with_history(file: cli.File, mbox: [u8], is_preview: Bool) -> Run {
  var done: Run? = none
  io.update(file.path(), saved => {
    var history = if saved is some(contents) { History.decode(contents) } else { History.new() }
    done = history.run(mbox)
    if is_preview { fail DontSave {} }
    history.encode()
  }) catch e {
    match e {
      DontSave(_) => {}
      Refusal(refusal) => fail HistoryError { problem: "\"{file.text()}\": {refusal.reason}" }
      io.Error(error) => fail HistoryError { problem: "{error}" }
      else => fail e
    }
  }

  done else panic("the update has called its function")
}

fn print_lines(lines: [Text]) {
  claim if succeeds { io.printed() == lines.flat_map(line => "{line}\n".bytes) }

  io.with_stdout(print => for line in lines { print("{line}\n") })
}

fn main() -> u8 {
  options = cli.read<Options>("runrules") catch e { return cli.report(e) }
  report = run(options) catch e {
    return io.report(2, "runrules: {system.unquoted_line("{e}")}")
  }

  print_lines(report.lines) catch e {
    return io.report(2, "runrules: the report is incomplete: {e}")
  }

  if report.has_findings { 1 } else { 0 }
}

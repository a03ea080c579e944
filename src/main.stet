// runrules [--history FILE [--preview]] MBOX
// runrules --history FILE --forget N
//
// Reads a shift's alert emails, and prints the run rules' signals and the emails it couldn't read.
import cli
import io
import system
import ./history { CantForget, History, Refusal, Run }
import ./mailbox
import ./report { Report }
import ./shift { Shift }

// It's text so that a number that's too large for an Int is refused as any unrecorded shift is.
type Digits = Text
  where not it.is_empty() and it.bytes.all(byte => byte.is_digit()),
    "has to be a whole number, that of a shift in the history"

// Applies the Western Electric run rules to the controller alerts in an mbox file. Exits with 1 if
// there's a signal or an unreadable email.
data Options {
  history: cli.File?,     // carry runs on from the shifts in FILE, and record this one there
  preview: Bool,          // with --history, print the report but don't record the shift
  forget: Digits?,        // with --history and no MBOX, take shift N out of the history
  mbox: cli.FileOrDash?,  // the saved alerts, or - for standard input
}
  where mbox is not none or forget is not none, "too few arguments for MBOX: expected 1",
    not preview or history is not none, "--preview needs --history",
    forget is none or history is not none, "--forget needs --history",
    forget is none or mbox is none, "--forget can't be given with an mbox",
    forget is none or not preview, "--forget can't be given with --preview"

Options is cli.Cli {
  history as "--history FILE", forget as "--forget N", mbox as "MBOX"
}

data DontSave {}
data HistoryError { problem: Text }

HistoryError is Shown {
  fn text(self) -> Text { "can't use the history {@problem}" }
}

fn history_error(file: cli.File, reason: Str) -> HistoryError {
  HistoryError { problem: "\"{file.text()}\": {reason}" }
}

// Any change to a file is made in one step, while other runs wait.
claim never uses files except [files.read, io.update]

fn run(options: Options) -> Report {
  claim if options.history is none { io.update never called }
  claim if options.preview { io.update never returned _ }

  // There's no report until the history has been saved.
  claim if succeeds and options.history is not none and not options.preview { io.update returned _ }

  if options.forget is some(digits) {
    return forget(options.history else panic("--forget has a history"), digits)
  }

  mbox = options.mbox else panic("every other command has an mbox")
  var input = io.reader_or_stdin(mbox.path())
  file = options.history else {
    var shift = Shift.new()
    mailbox.read_into(edit shift, () => input.next())
    return Report.of(shift)
  }

  // All of it is read first, so that other runs aren't kept waiting by a slow pipe.
  done = run_with_history(file, input.read_all(), options.preview)
  Report { ..done.report, lines: done.report.lines + [last_line(done, options.preview)] }
}

fn last_line(done: Run, is_preview: Bool) -> Text {
  if not done.is_new { return "Already recorded as shift {done.shift}." }
  if is_preview { "Preview: not recorded." } else { "Recorded as shift {done.shift}." }
}

// Runs take turns, and the file is replaced in one step. A preview does all that a run does until
// it's time to save, so that it too is refused if the file is a pipe or its folder is missing.
fn run_with_history(file: cli.File, mbox: [u8], is_preview: Bool) -> Run {
  var done: Run? = none
  io.update(file.path(), saved => {
    var history = if saved is some(contents) { History.decode(contents) } else { History.new() }
    done = history.run(mbox)
    if is_preview { fail DontSave {} }
    history.encode()
  }) catch e {
    match e {
      DontSave(_) => {}
      Refusal(refusal) => fail history_error(file, refusal.reason)
      io.Error(error) => fail HistoryError { problem: "{error}" }
      else => fail e
    }
  }

  done else panic("the update has called its function")
}

fn forget(file: cli.File, digits: Digits) -> Report {
  // Nothing is said to be forgotten until the shift has been taken out, and the history saved.
  claim if succeeds { History.forget returned _ and io.update returned _ }

  var number = 0, point_count = 0
  io.update(file.path(), saved => {
    var history = History.decode(saved else fail io.error(file.path(), :missing))
    number = digits.to_int() else fail CantForget.never_recorded
    point_count = history.forget(number)
    history.encode()
  }) catch e {
    fail match e {
      CantForget(why) => history_error(file, "shift {digits} can't be forgotten, as {why.reason()}")
      Refusal(refusal) => history_error(file, refusal.reason)
      io.Error(error) => HistoryError { problem: "{error}" }
    }
  }

  line = "Forgot shift {number}, which had {point_count.with_noun("point", "points")}."
  Report { lines: [line], has_findings: false }
}

fn print_lines(lines: [Text]) {
  claim if succeeds { io.printed() == lines.flat_map(line => "{line}\n".bytes) }

  io.with_stdout(print => for line in lines { print("{line}\n") })
}

fn main() -> u8 {
  options = cli.read<Options>("runrules") catch e { return cli.report(e) }
  report = run(options) catch e {
    return io.report(2, "runrules: {system.unquoted_line("{e}")}")
  }

  print_lines(report.lines) catch e {
    return io.report(2, "runrules: the report is incomplete: {e}")
  }

  if report.has_findings { 1 } else { 0 }
}

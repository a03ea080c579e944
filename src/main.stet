// runrules [--history FILE [--preview]] MBOX
// runrules --history FILE --forget N
//
// Reads a shift's alert emails, and prints the run rules' signals and the emails it couldn't read.
import cli
import io
import system
import ./history { CantForget, History, Refusal, Run }
import ./mailbox
import ./report { Report }
import ./shift { Shift }

// It's text so that a number that's too large for an Int is refused as any unrecorded shift is.
type Digits = Text
  where not it.is_empty() and it.bytes.all(byte => byte.is_digit()),
    "has to be a whole number, that of a shift in the history"

// Applies the Western Electric run rules to the controller alerts in an mbox file. Exits with 1 if
// there's a signal or an unreadable email.
data Options {
  history: cli.File?,     // carry runs on from the shifts in FILE, and record this one there
  preview: Bool,          // with --history, print the report but don't record the shift
  forget: Digits?,        // with --history and no MBOX, take shift N out of the history
  mbox: cli.FileOrDash?,  // the saved alerts, or - for standard input
}

Options is cli.Cli {
  history as "--history FILE", forget as "--forget N", mbox as "MBOX"
}

type Command =
  | report(mbox: cli.FileOrDash)
  | record(history: cli.File, mbox: cli.FileOrDash, is_preview: Bool)
  | forget(history: cli.File, shift: Digits)

fn Options.command(self) -> Command {
  match (@history, @mbox, @forget, @preview) {
    (none, some(mbox), none, false) => :report(mbox)
    (some(file), some(mbox), none, _) => :record(file, mbox, @preview)
    (some(file), none, some(digits), false) => :forget(file, digits)
    (_, none, none, _) => fail misuse("too few arguments for MBOX: expected 1")
    (none, _, _, true) => fail misuse("--preview needs --history")
    (none, _, some(_), _) => fail misuse("--forget needs --history")
    (_, some(_), some(_), _) => fail misuse("--forget can't be given with an mbox")
    (_, _, some(_), true) => fail misuse("--forget can't be given with --preview")
  }
}

fn misuse(message: LogLine) -> cli.Error { cli.invalid("runrules", message) }

data HistoryError { problem: Text }

HistoryError is Shown {
  fn text(self) -> Text { "can't use the history {@problem}" }
}

fn history_error(file: cli.File, reason: Str) -> HistoryError {
  HistoryError { problem: "\"{file.text()}\": {reason}" }
}

// Any change to a file is made in one step, while other runs wait.
claim never uses files except [files.read, io.update]

fn run(options: Options) -> Report {
  claim if options.history is none { io.update never called }
  claim if options.preview { io.update never returned _ }

  // There's no report until the history has been saved.
  claim if succeeds and options.history is not none and not options.preview { io.update returned _ }

  match options.command() {
    :report(mbox) => report_on(mbox)
    :record(file, mbox, is_preview) => record(file, mbox, is_preview)
    :forget(file, digits) => forget(file, digits)
  }
}

fn report_on(mbox: cli.FileOrDash) -> Report {
  var input = io.reader_or_stdin(mbox.path()), shift = Shift.new()
  mailbox.read_into(edit shift, () => input.next())
  Report.of(shift)
}

fn record(file: cli.File, mbox: cli.FileOrDash, is_preview: Bool) -> Report {
  // All of it is read first, so that other runs aren't kept waiting by a slow pipe.
  var input = io.reader_or_stdin(mbox.path())
  contents = input.read_all()
  done = update_history(
    file,
    may_create: true,
    is_preview: is_preview,
    (edit history) => history.run(contents),
  )
  Report { ..done.report, lines: done.report.lines + [last_line(done, is_preview)] }
}

fn last_line(done: Run, is_preview: Bool) -> Text {
  if not done.is_new { return "Already recorded as shift {done.shift}." }
  if is_preview { "Preview: not recorded." } else { "Recorded as shift {done.shift}." }
}

fn forget(file: cli.File, digits: Digits) -> Report {
  // Nothing is said to be forgotten until the shift has been taken out, and the history saved.
  claim if succeeds { History.forget returned _ and io.update returned _ }

  (number, point_count) = update_history(
    file,
    may_create: false,
    is_preview: false,
    (edit history) => {
      shift = digits.to_int() else fail CantForget.never_recorded
      (shift, history.forget(shift))
    },
  ) catch CantForget(why) {
    fail history_error(file, "shift {digits} can't be forgotten, as {why.reason()}")
  }

  line = "Forgot shift {number}, which had {point_count.with_noun("point", "points")}."
  Report { lines: [line], has_findings: false }
}

data DontSave {}

// Changes the history in a file, and returns what `change` did. Runs take turns, and the file is
// replaced in one step. A preview does all that a run does until it's time to save, so that it too
// is refused if the file is a pipe or its folder is missing.
fn update_history<T, E>(
  file: cli.File,
  may_create: Bool,
  is_preview: Bool,
  change: readonly fn(edit History) -> T fails E,
) -> T {
  var outcome: T? = none
  io.update(file.path(), saved => {
    if saved is none and not may_create { fail io.error(file.path(), :missing) }
    var history = if saved is some(contents) { History.decode(contents) } else { History.new() }
    outcome = change(edit history)
    if is_preview { fail DontSave {} }
    history.encode()
  }) catch e {
    match e {
      DontSave(_) => {}
      Refusal(refusal) => fail history_error(file, refusal.reason)
      io.Error(error) => fail HistoryError { problem: "{error}" }
      else => fail e
    }
  }

  outcome else panic("the update has called its function")
}

fn print_lines(lines: [Text]) {
  claim if succeeds { io.printed() == lines.flat_map(line => "{line}\n".bytes) }

  io.with_stdout(print => for line in lines { print("{line}\n") })
}

fn main() -> u8 {
  options = cli.read<Options>("runrules") catch e { return cli.report(e) }
  report = run(options) catch e {
    return match e {
      cli.Error(error) => cli.report(error)
      else => io.report(2, "runrules: {system.unquoted_line("{e}")}")
    }
  }

  print_lines(report.lines) catch e {
    return io.report(2, "runrules: the report is incomplete: {e}")
  }

  if report.has_findings { 1 } else { 0 }
}

// Taking a shift out of a history, with --forget.
import server/scenarios { CommandResult, check_all_or_nothing, run_command }
import ../main { with_tool }
import ../model
import ../samples { alert_email, in_sigmas }
import ./shifts { bore, days_report, run_shift, saved_history, with_shifts }

fn expect_not_forgotten(number: Str, reason: Str) {
  before = saved_history()
  start = "runrules: can't use the history \"line3.history\": shift {number} can't be forgotten"
  expect run_shift("--forget {number}")
    == CommandResult { exit_code: 2, stderr: "{start}, as {reason}\n" }
  expect saved_history() == before
}

test "a mistaken shift is forgotten, and its number isn't used again" with scenarios {
  first = bore(101, "10.01, 10.03") + bore(102, "9.94, 9.96")
  from_line9 = [
    (1, "9.97, 9.99"),
    (2, "10.04, 10.06"),
    (3, "10.24, 10.26"),
    (4, "10.26, 10.28"),
  ].map(((number, list)) => {
    alert_email(list, sender: "line9", chart: "Length", subgroup: number, id: "length{number}")
  })

  wrong = from_line9[..3].join("")
  third = bore(103, "10.03, 10.05") + bore(104, "10.22, 10.24")
  fourth = from_line9[0] + from_line9[3] + bore(105, "10.21, 10.23")
  quiet = "on 1 chart, 0 unreadable. 0 signals.\n"
  report = """
    Rule 2: two of three beyond 2 sigma, above the center line, on Bore from line3@plant.example
      shift 3, message 2, subgroup 104: mean 10.23 (center line 10, sigma 0.1)
      message 3, subgroup 105: mean 10.22 (center line 10, sigma 0.1)

    3 messages: 3 points on 2 charts, 0 unreadable. 1 signal.

    """
  with_tool(() => {
    expect run_shift("-", input: first)
      == CommandResult { stdout: "2 messages: 2 points {quiet}Recorded as shift 1.\n" }
    expect run_shift("-", input: wrong)
      == CommandResult { stdout: "3 messages: 3 points {quiet}Recorded as shift 2.\n" }
    expect run_shift("-", input: third)
      == CommandResult { stdout: "2 messages: 2 points {quiet}Recorded as shift 3.\n" }
    expect run_shift("--forget 2")
      == CommandResult { stdout: "Forgot shift 2, which had 3 points.\n" }
    expect_not_forgotten("2", "it's forgotten already")
    expect run_shift("-", input: fourth)
      == CommandResult { exit_code: 1, stdout: report + "Recorded as shift 4.\n" }
    expect run_shift("--forget 4")
      == CommandResult { stdout: "Forgot shift 4, which had 3 points.\n" }
    expect run_shift("-", input: fourth)
      == CommandResult { exit_code: 1, stdout: report + "Recorded as shift 5.\n" }
    expect run_shift("-", input: third)
      == CommandResult { stdout: "2 messages: 2 points {quiet}Already recorded as shift 3.\n" }
  })
}

test "--forget counts points as the summary does, and shift numbers go on when none is left"
    with scenarios {
  (count, words) = each((0, "0 points"), (1, "1 point"), (1000, "1,000 points"))
  with_shifts(() => {
    expect run_shift("-", input: in_sigmas("ERR") + in_sigmas("0").repeat(count)).stdout
      .contains(": {words} on ")
    expect run_shift("--forget 1")
      == CommandResult { stdout: "Forgot shift 1, which had {words}.\n" }
    expect run_shift("days.mbox")
      == CommandResult { stdout: days_report + "Recorded as shift 2.\n" }
  })
}

const advice = "To take it out, first forget the later shifts, newest first. Then run them again."

test "a shift that can't be forgotten is refused with the reason, and the advice works"
    with scenarios {
  with_shifts(() => {
    for name in ["days", "evening", "night"] { _ = run_shift("{name}.mbox") }
    for number in ["0", "4", "99999999999999999999"] {
      expect_not_forgotten(number, "it was never recorded")
    }

    expect_not_forgotten("1", "shift 2 has copies of its alerts, and they'd be lost. {advice}")
    expect_not_forgotten("2", "a later shift would have had other signals without it. {advice}")

    for number in [3, 2, 1] { expect run_shift("--forget {number}").exit_code == 0 }
    expect run_shift("evening.mbox").stdout
      == run_command("evening.mbox").stdout + "Recorded as shift 4.\n"
  })
}

test "of two shifts that share a signal, the later can be forgotten and the earlier can't"
    with scenarios {
  report = """
    Rule 2: two of three beyond 2 sigma, above the center line, on the chart from line3@plant.example
      shift 1, message 1, subgroup 101: mean 10.25 (center line 10, sigma 0.1)
      message 1, subgroup 102: mean 10.22 (center line 10, sigma 0.1)

    1 message: 1 point on 1 chart, 0 unreadable. 1 signal.
    Recorded as shift 2.

    """
  with_tool(() => {
    expect run_shift("-", input: alert_email("10.24, 10.26", subgroup: 101, id: "101"))
      == CommandResult {
        stdout: "1 message: 1 point on 1 chart, 0 unreadable. 0 signals.\nRecorded as shift 1.\n",
      }

    expect run_shift("-", input: alert_email("10.21, 10.23", subgroup: 102, id: "102"))
      == CommandResult { exit_code: 1, stdout: report }
    expect_not_forgotten("1", "a later shift would have had other signals without it. {advice}")
    expect run_shift("--forget 2")
      == CommandResult { stdout: "Forgot shift 2, which had 1 point.\n" }
  })
}

test "forgetting doesn't create a missing history" with scenarios {
  name = each("line3.history", "nowhere/line3.history")
  with_tool(() => {
    expect run_command("--history {name} --forget 1") == CommandResult {
      exit_code: 2,
      stderr: "runrules: can't use the history \"{name}\": no such file or folder\n",
    }

    expect scenarios.read_file_bytes(name) is none
  })
}

test "whatever is forgotten, the reports that stand have just the plain model's signals" (
  stretches: model.Stretches,
  cuts: model.Cuts,
  forgets: model.Forgets,
) with scenarios {
  var messages = model.messages_of(stretches)
  ends = model.shift_ends(messages.size, cuts)
  files = model.mboxes(messages, ends)
  var filed = Map<Int, Text>()
  with_tool(() => {
    for at, file in files {
      report = model.shift_report(messages, ends, at + 1)
      expect run_shift("-", input: file).stdout == "{report}Recorded as shift {at + 1}.\n"
      filed[at + 1] = report

      for number in model.due_after(at + 1, forgets) {
        without = model.without_shift(messages, ends, number)
        can_go = filed.has(number) and filed.all((shift, text) => {
          shift == number or text == model.shift_report(without, ends, shift)
        })

        before = saved_history()
        result = run_shift("--forget {number}")
        if can_go {
          expect result == CommandResult { stdout: model.forgot_line(messages, ends, number) }
          _ = filed.swap_remove(number)
          messages = without
        } else {
          expect result.exit_code == 2 and result.stdout == "" and saved_history() == before
        }
      }
    }
  })
}

test "whatever fails, the history is as it was or lacks just the forgotten shift" with scenarios {
  set_time_limit(120s)
  with_shifts(() => {
    for name in ["days", "morning"] { _ = run_shift("{name}.mbox") }
    check_all_or_nothing("--history line3.history --forget {each(1, 2)}", reads: [
      "--history line3.history --preview days.mbox",
      "--history line3.history --preview morning.mbox",
    ])
  })
}

test "a shift isn't said to be forgotten if the disk is full" with scenarios {
  with_shifts(() => {
    _ = run_shift("days.mbox")
    before = saved_history()
    scenarios.main_host().edit_disk(disk => disk.free_bytes = 0)
    result = run_shift("--forget 1")
    expect result.exit_code == 2 and result.stdout == "" and saved_history() == before
    expect result.stderr.starts_with("runrules: can't use the history ")
  })
}

// Carrying runs from one shift to the next, with --history and --preview.
import server/scenarios { CommandResult, check_all_or_nothing, check_concurrent, run_command }
import ../main { with_tool }
import ../model
import ./shifts { days, days_report, evening, run_shift, saved_history, with_shifts }

const morning_report = "1 message: 1 point on 1 chart, 0 unreadable. 0 signals.\n"

const evening_report = """
  Rule 2: two of three beyond 2 sigma, above the center line, on Bore from line3@plant.example
    shift 1, message 6, subgroup 105: mean 10.25 (center line 10, sigma 0.1)
    message 2, subgroup 106: mean 10.22 (center line 10, sigma 0.1)

  Rule 4: eight in a row, above the center line, on Bore from line3@plant.example
    shift 1, message 1, subgroup 101: mean 10.05 (center line 10, sigma 0.1)
    shift 1, message 2, subgroup 102: mean 10.03 (center line 10, sigma 0.1)
    shift 1, message 4, subgroup 103: mean 10.1 (center line 10, sigma 0.1)
    shift 1, message 5, subgroup 104: mean 10.06 (center line 10, sigma 0.1)
    shift 1, message 6, subgroup 105: mean 10.25 (center line 10, sigma 0.1)
    message 2, subgroup 106: mean 10.22 (center line 10, sigma 0.1)
    message 3, subgroup 107: mean 10.02 (center line 10, sigma 0.1)
    message 4, subgroup 108: mean 10.27 (center line 10, sigma 0.1)

  Unreadable emails
    message 1, "Bore 105": a copy of shift 1, message 6
    message 5, "Bore 109": Measurements has "ERR" where a number should be

  5 messages: 3 points on 1 chart, 2 unreadable. 2 signals.

  """

const night_report = """
  Rule 2: two of three beyond 2 sigma, above the center line, on Bore from line3@plant.example
    shift 2, message 4, subgroup 108: mean 10.27 (center line 10, sigma 0.1)
    message 1, subgroup 109: mean 10.24 (center line 10, sigma 0.1)

  Rule 3: four of five beyond 1 sigma, above the center line, on Bore from line3@plant.example
    shift 1, message 6, subgroup 105: mean 10.25 (center line 10, sigma 0.1)
    shift 2, message 2, subgroup 106: mean 10.22 (center line 10, sigma 0.1)
    shift 2, message 4, subgroup 108: mean 10.27 (center line 10, sigma 0.1)
    message 1, subgroup 109: mean 10.24 (center line 10, sigma 0.1)

  Rule 2: two of three beyond 2 sigma, below the center line, on Length from line3@plant.example
    shift 1, message 3, subgroup 7: mean 48.8 (center line 50, sigma 0.5)
    message 2, subgroup 8: mean 48.9 (center line 50, sigma 0.5)

  3 messages: 3 points on 2 charts, 0 unreadable. 3 signals.

  """

test "runs carry on from one shift to the next" with scenarios {
  with_shifts(() => {
    expect run_shift("days.mbox")
      == CommandResult { stdout: days_report + "Recorded as shift 1.\n" }
    expect run_shift("evening.mbox")
      == CommandResult { exit_code: 1, stdout: evening_report + "Recorded as shift 2.\n" }
    expect run_shift("--preview night.mbox")
      == CommandResult { exit_code: 1, stdout: night_report + "Preview: not recorded.\n" }
    expect run_shift("night.mbox")
      == CommandResult { exit_code: 1, stdout: night_report + "Recorded as shift 3.\n" }

    before = saved_history()
    expect run_shift("-", input: evening)
      == CommandResult { exit_code: 1, stdout: evening_report + "Already recorded as shift 2.\n" }
    expect run_shift("days.mbox")
      == CommandResult { stdout: days_report + "Already recorded as shift 1.\n" }
    expect run_shift("missing.mbox") == CommandResult {
      exit_code: 2,
      stderr: "runrules: \"missing.mbox\": no such file or folder\n",
    }

    expect saved_history() == before

    expect run_command("--history days.mbox morning.mbox") == CommandResult {
      exit_code: 2,
      stderr: "runrules: can't use the history \"days.mbox\": it's some other kind of file\n",
    }

    expect scenarios.read_file("days.mbox") == days
    expect run_shift("morning.mbox")
      == CommandResult { stdout: morning_report + "Recorded as shift 4.\n" }
  })
}

test "shift by shift, the whole output and the exit code match a plain model's" (
  stretches: model.Stretches,
  cuts: model.Cuts,
) with scenarios {
  messages = model.messages_of(stretches)
  ends = model.shift_ends(messages.size, cuts)
  with_tool(() => {
    for at, file in model.mboxes(messages, ends) {
      report = model.shift_report(messages, ends, at + 1)
      exit_code: u8 = if report.ends_with(" 0 unreadable. 0 signals.\n") { 0 } else { 1 }
      scenarios.write_file("shift.mbox", file)
      before = saved_history()
      expect run_shift("--preview shift.mbox")
        == CommandResult { exit_code, stdout: "{report}Preview: not recorded.\n" }
      expect saved_history() == before
      expect run_shift("shift.mbox")
        == CommandResult { exit_code, stdout: "{report}Recorded as shift {at + 1}.\n" }
      expect run_shift("--preview shift.mbox")
        == CommandResult { exit_code, stdout: "{report}Already recorded as shift {at + 1}.\n" }
    }
  })
}

test "an mbox that can't be read doesn't create a history" with scenarios {
  with_shifts(() => {
    result = run_shift(each("missing.mbox", "-"), input: "Sigma: 1\n")
    expect result.exit_code == 2 and result.stdout == "" and saved_history() is none
  })
}

test "a history that's empty, cut short or changed is refused and left alone" with scenarios {
  with_shifts(() => {
    _ = run_shift("days.mbox")
    whole = saved_history() else panic("the shift was recorded")
    var changed = copy whole
    changed[whole.size / 2] ^= 1
    (file, reason) = each(
      (List<u8>(), "it's empty"),
      (copy whole[..whole.size - 1], "it's damaged or cut short"),
      (changed, "it's damaged or cut short"),
    )

    scenarios.write_file("line3.history", file)
    expect run_shift(each("days.mbox", "evening.mbox", "--preview evening.mbox", "--forget 1"))
      == CommandResult {
        exit_code: 2,
        stderr: "runrules: can't use the history \"line3.history\": {reason}\n",
      }

    expect saved_history() == file
  })
}

test "a history in a missing folder gives no report, even in a preview" with scenarios {
  preview = each("", "--preview ")
  with_shifts(() => {
    expect run_command("--history nowhere/line3.history {preview}days.mbox") == CommandResult {
      exit_code: 2,
      stderr: "runrules: can't use the history \"nowhere/line3.history\": no such file or folder\n",
    }
  })
}

test "a full disk or a history that may not be read gives no report" with scenarios {
  with_shifts(() => {
    _ = run_shift("days.mbox")
    before = saved_history()
    is_full = each(true, false)
    scenarios.main_host().edit_disk(disk => {
      if is_full { disk.free_bytes = 0 } else { disk.denied = ["line3.history"] }
    })

    result =
      run_shift(if is_full { "night.mbox" } else { each("night.mbox", "--preview night.mbox") })
    expect result.exit_code == 2 and result.stdout == ""
    expect result.stderr.starts_with("runrules: can't use the history ")

    scenarios.main_host().edit_disk(disk => disk.denied = [])
    expect saved_history() == before
  })
}

test "whatever fails, the history is as it was or has the whole shift" with scenarios {
  set_time_limit(120s)
  with_shifts(() => {
    if each(false, true) { _ = run_shift("days.mbox") }

    // This shift has no findings, so a run that says `Recorded` exits with 0, and has to last.
    check_all_or_nothing("--history line3.history morning.mbox", reads: [
      "--history line3.history --preview morning.mbox",
      "--history line3.history --preview evening.mbox",
    ])
  })
}

table Concurrent | arguments: Str {
  evening        | "--history line3.history evening.mbox"
  night          | "--history line3.history night.mbox"
  preview        | "--history line3.history --preview night.mbox"
  forget         | "--history line3.history --forget 1"
}

test "two runs at once act as if one ran after the other" with scenarios {
  set_time_limit(120s)
  with_shifts(() => {
    if each(false, true) { _ = run_shift("days.mbox") }
    check_concurrent(each(Concurrent.all).arguments, each(Concurrent.all).arguments)
  })
}

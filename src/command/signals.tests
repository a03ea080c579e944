// How signals are found and printed.
import server/scenarios { CommandResult, run_command }
import ../main { expect_findings, with_tool }
import ../model
import ../samples { alert_email, in_sigmas, separator }

test "the file's order counts and dates don't, and each point has its own limits" with scenarios {
  input = in_sigmas("-2.5", "X-Chart: Bore\nDate: Thu, 7 Jan 2027 09:00:00 +0000") + alert_email(
    "-5",
    sender: "a",
    center_line: "0",
    sigma: "2",
    header: "X-Chart: Bore\nDate: Thu, 7 Jan 2027 08:00:00 +0000",
  )
  expected = """
    Rule 2: two of three beyond 2 sigma, below the center line, on Bore from a@plant.example
      message 1: mean -2.5 (center line 0, sigma 1)
      message 2: mean -5 (center line 0, sigma 2)

    2 messages: 2 points on 1 chart, 0 unreadable. 1 signal.

    """
  with_tool(() => {
    expect run_command("-", input: input) == CommandResult { exit_code: 1, stdout: expected }
  })
}

test "every signal is printed with its rule and all of its subgroups" with scenarios {
  means = ["3.5", "1.5", "0.5", "2.5", "2.1", "0.1", "0.2", "0.3", "-1.1", "-1.2", "-1.3", "-4"]
  var input = ""
  for at, mean in means { input.add(in_sigmas(mean, "X-Subgroup: S{at + 1}")) }

  expected = """
    Rule 1: one point beyond 3 sigma, above the center line, on the chart from a@plant.example
      message 1, subgroup S1: mean 3.5 (center line 0, sigma 1)

    Rule 2: two of three beyond 2 sigma, above the center line, on the chart from a@plant.example
      message 4, subgroup S4: mean 2.5 (center line 0, sigma 1)
      message 5, subgroup S5: mean 2.1 (center line 0, sigma 1)

    Rule 3: four of five beyond 1 sigma, above the center line, on the chart from a@plant.example
      message 1, subgroup S1: mean 3.5 (center line 0, sigma 1)
      message 2, subgroup S2: mean 1.5 (center line 0, sigma 1)
      message 4, subgroup S4: mean 2.5 (center line 0, sigma 1)
      message 5, subgroup S5: mean 2.1 (center line 0, sigma 1)

    Rule 4: eight in a row, above the center line, on the chart from a@plant.example
      message 1, subgroup S1: mean 3.5 (center line 0, sigma 1)
      message 2, subgroup S2: mean 1.5 (center line 0, sigma 1)
      message 3, subgroup S3: mean 0.5 (center line 0, sigma 1)
      message 4, subgroup S4: mean 2.5 (center line 0, sigma 1)
      message 5, subgroup S5: mean 2.1 (center line 0, sigma 1)
      message 6, subgroup S6: mean 0.1 (center line 0, sigma 1)
      message 7, subgroup S7: mean 0.2 (center line 0, sigma 1)
      message 8, subgroup S8: mean 0.3 (center line 0, sigma 1)

    Rule 1: one point beyond 3 sigma, below the center line, on the chart from a@plant.example
      message 12, subgroup S12: mean -4 (center line 0, sigma 1)

    Rule 3: four of five beyond 1 sigma, below the center line, on the chart from a@plant.example
      message 9, subgroup S9: mean -1.1 (center line 0, sigma 1)
      message 10, subgroup S10: mean -1.2 (center line 0, sigma 1)
      message 11, subgroup S11: mean -1.3 (center line 0, sigma 1)
      message 12, subgroup S12: mean -4 (center line 0, sigma 1)

    12 messages: 12 points on 1 chart, 0 unreadable. 6 signals.

    """
  with_tool(() => {
    expect run_command("-", input: input) == CommandResult { exit_code: 1, stdout: expected }
  })
}

test "a mean on a boundary is in the inner zone, and one on the center line breaks a run"
    with scenarios {
  lists = [
    "10.29, 10.31", "10.1, 10.3", "10.2", "10.05, 10.15", "10.1", "10.05", "10.02", "9.9, 10.1",
    "10.05", "9.7", "9.70, 9.70, 9.69",
  ]
  emails =
    List.filled_by(lists.size, at => alert_email(lists[at], subgroup: 101 + at, id: "{101 + at}"))
  report = """
    Rule 1: one point beyond 3 sigma, below the center line, on the chart from line3@plant.example
      message 11, subgroup 111: mean 9.697 (center line 10, sigma 0.1)

    Rule 2: two of three beyond 2 sigma, below the center line, on the chart from line3@plant.example
      message 10, subgroup 110: mean 9.7 (center line 10, sigma 0.1)
      message 11, subgroup 111: mean 9.697 (center line 10, sigma 0.1)

    11 messages: 11 points on 1 chart, 0 unreadable. 2 signals.

    """
  expect_findings(emails, report)
}

test "the whole report and the exit code match a plain model's" (stretches: model.Stretches)
    with scenarios {
  messages = model.messages_of(stretches)
  is_quiet = model.signals(messages).is_empty() and not messages.has(:junk)
  with_tool(() => {
    expect run_command("-", input: model.emails(messages).join(""))
      == CommandResult { exit_code: if is_quiet { 0 } else { 1 }, stdout: model.report(messages) }
  })
}

test "charts that differ in their name or their sender don't share a run" with scenarios {
  other = each("X-Chart: Depth", "Subject: No name", "X-Chart: Bore\nFrom: b@plant.example")
  input = in_sigmas("2.5", "X-Chart: Bore")
    + in_sigmas("2.6", other)
    + in_sigmas("0", other)
    + in_sigmas("2.7", "X-Chart: Bore")
  expected = """
    Rule 2: two of three beyond 2 sigma, above the center line, on Bore from a@plant.example
      message 1: mean 2.5 (center line 0, sigma 1)
      message 4: mean 2.7 (center line 0, sigma 1)

    4 messages: 4 points on 2 charts, 0 unreadable. 1 signal.

    """
  with_tool(() => {
    expect run_command("-", input: input) == CommandResult { exit_code: 1, stdout: expected }
  })
}

test "an alert from nobody is still a point" with scenarios {
  with_tool(() => {
    expect run_command("-", input: in_sigmas("4").replace(separator("a"), "From \n")).stdout
        .lines()[0]
      == "Rule 1: one point beyond 3 sigma, above the center line, on the chart from an unknown sender"
  })
}

test "an email can't put control characters in the report" with scenarios {
  with_tool(() => {
    expect run_command("-", input: in_sigmas("\u{1B}[2J", "Subject: =?utf-8?Q?a=0ARule_1?=")).stdout
        .lines()[1]
      == "  message 1, \"a\u{FFFD}Rule 1\": Measurements has \"\u{FFFD}[2J\" where a number should be"
  })
}

// These tests, and those in command/, run the real main on a simulated machine.
import server/scenarios { CommandResult, run_command }
import ./samples { in_sigmas }

const example: [u8] = embed "../examples/shift.mbox"

const example_report = """
  Rule 1: one point beyond 3 sigma, above the center line, on the chart from line3@plant.example
    message 4, subgroup 104: mean 10.41 (center line 10, sigma 0.1)

  Rule 2: two of three beyond 2 sigma, above the center line, on the chart from line3@plant.example
    message 2, subgroup 102: mean 10.3 (center line 10, sigma 0.1)
    message 4, subgroup 104: mean 10.41 (center line 10, sigma 0.1)

  Unreadable emails
    message 3, "Subgroup 103": Measurements has "ERR" where a number should be

  5 messages: 4 points on 1 chart, 1 unreadable. 2 signals.

  """

pub fn with_files(files: [(Str, [u8])], scene: fn()) {
  scenarios.run(main, autostart: false, files: files, scene)
}

pub fn with_tool(scene: fn()) { with_files([], scene) }

pub fn expect_findings(emails: [Text], report: Str) {
  with_tool(() => {
    expect run_command("-", input: emails.join(""))
      == CommandResult { exit_code: 1, stdout: report }
  })
}

pub fn summary_of(input: Str) -> Text {
  run_command("-", input: input).stdout.lines().last() else "no report"
}

test "a shift that has signals and an unreadable email exits with 1" with scenarios {
  with_tool(() => {
    scenarios.write_file("shift.mbox", example)
    expect run_command("shift.mbox") == CommandResult { exit_code: 1, stdout: example_report }
  })
}

test "a shift that's in control, or empty, exits with 0" with scenarios {
  with_tool(() => {
    expect run_command("-", input: in_sigmas("3") + in_sigmas("-3"))
      == CommandResult { stdout: "2 messages: 2 points on 1 chart, 0 unreadable. 0 signals.\n" }
    expect run_command("-", input: "")
      == CommandResult { stdout: "0 messages: 0 points on 0 charts, 0 unreadable. 0 signals.\n" }
  })
}

test "a file that's missing or isn't an mbox exits with 2" with scenarios {
  with_tool(() => {
    expect run_command("x")
      == CommandResult { exit_code: 2, stderr: "runrules: \"x\": no such file or folder\n" }
    not_an_mbox = CommandResult {
      exit_code: 2,
      stderr: "runrules: the file isn't an mbox, because it doesn't begin with a From line that ends in LF or CR LF\n",
    }

    expect run_command("-", input: "Sigma: 1\n") == not_an_mbox
    scenarios.write_file("readings.csv", "subgroup,mean\n101,10.4\n")
    expect run_command("readings.csv") == not_an_mbox
    expect run_command("").exit_code == 2
  })
}

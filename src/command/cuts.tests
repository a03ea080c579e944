// Files that were cut off, with or without more mail appended.
import codec
import server/scenarios { CommandResult, run_command }
import ../main { expect_findings, summary_of, with_tool }
import ../samples { alert_email, in_sigmas, separator }

const from_line4 = alert_email("10.25", sender: "line4")

fn high_pair(line: Int, first: Int, second: Int) -> Text {
  "Rule 2: two of three beyond 2 sigma, above the center line, "
    + "on the chart from line{line}@plant.example\n"
    + "  message {first}: mean 10.25 (center line 10, sigma 0.1)\n"
    + "  message {second}: mean 10.25 (center line 10, sigma 0.1)\n\n"
}

const cut_in_a_line = "the email ends in the middle of a line, so a number may be cut short"

test "an email that's cut off after a field's name is listed" with scenarios {
  expect_findings(
    [from_line4, "{separator("line3")}From: line3@plant.example\nX-Mailer: ", from_line4],
    "{high_pair(4, 1, 3)}Unreadable emails\n  message 2: {cut_in_a_line}\n\n"
      + "3 messages: 2 points on 1 chart, 1 unreadable. 1 signal.\n",
  )
}

test "an email that's cut off after an indent or X-Sigma is listed, but X-Mailbox-Line isn't a cut"
    with scenarios {
  start = "{separator("line3")}From: line3@plant.example\n"
  emails = [
    "{start}Received: by mail.plant.example\n\t",
    from_line4,
    "{start}X-Sigma: ",
    alert_email("10.0", sender: "line4"),
    "{separator("line4")}X-Mailbox-Line: {from_line4}",
  ]
  expect_findings(
    emails,
    "{high_pair(4, 2, 5)}Unreadable emails\n"
      + "  message 1: {cut_in_a_line}\n  message 3: {cut_in_a_line}\n\n"
      + "5 messages: 3 points on 1 chart, 2 unreadable. 1 signal.\n",
  )
}

const no_text = "the email has no plain text, and no measurements in its header"

test "an email that's cut off in its separator is listed, and the next keeps its sender"
    with scenarios {
  without_from = alert_email("10.25", header: "Subject: Alert")
  expect_findings(
    [without_from, "From line3@pla", without_from],
    "{high_pair(3, 1, 3)}Unreadable emails\n  message 2: {no_text}\n\n"
      + "3 messages: 2 points on 1 chart, 1 unreadable. 1 signal.\n",
  )
}

test "an email that's cut off at either end of its separator is listed, even if it's the first"
    with scenarios {
  expect_findings(
    [
      separator("line3").trim_end(),
      alert_email("10.25", sender: "line4", header: "Subject: Alert"),
      "From ",
      from_line4,
    ],
    "{high_pair(4, 2, 4)}Unreadable emails\n  message 1: {no_text}\n  message 3: {no_text}\n\n"
      + "4 messages: 2 points on 1 chart, 2 unreadable. 1 signal.\n",
  )
}

test "a file that's cut off doesn't give a false point" with scenarios {
  expected = """
    Unreadable emails
      message 2, "Alert": the email ends in the middle of a line, so a number may be cut short

    2 messages: 1 point on 1 chart, 1 unreadable. 0 signals.

    """
  with_tool(() => {
    expect run_command("-", input: in_sigmas("0") + in_sigmas("5e-2").trim_suffix("e-2\n\n"))
      == CommandResult { exit_code: 1, stdout: expected }
  })
}

test "a file that's cut off where its encoding broke a line doesn't give a false point"
    with scenarios {
  start = "{separator("a")}Content-Transfer-Encoding: quoted-printable\n\n"
    + "Center line: 10\nSigma: 0.1\nMeasurements: 10.1, 1=\n"
  with_tool(() => {
    expect summary_of(start + "0.1\n") == "1 message: 1 point on 1 chart, 0 unreadable. 0 signals."
    expect summary_of(start) == "1 message: 0 points on 0 charts, 1 unreadable. 0 signals."
  })
}

table Wrapping     | header: Str                                   | line_break: Str {
  base64           | "Content-Transfer-Encoding: base64"           | "\n"
  quoted_printable | "Content-Transfer-Encoding: quoted-printable" | "=\n"
  flowed           | "Content-Type: text/plain; format=flowed; delsp=yes" | " \n"
}

// The measurements are the last line, and are wrapped after every `width` bytes.
fn wrapped_email(wrapping: Wrapping, measurements: Str, width: Size) -> Text {
  start = "Center line: 0\nSigma: 1\nMeasurements: "
  (lead, rest) = if wrapping is :base64 {
    ("", codec.base64(start + measurements))
  } else {
    (start, measurements)
  }

  lines = rest.bytes.chunks(width).map(line => line.utf8_lossy())
  "{separator("a")}{wrapping.header}\n\n{lead}{lines.join(wrapping.line_break)}\n\n"
}

type Width = Int where 1 <= it <= 20

test "wherever a file is cut off, its last email gives the whole mean or is unreadable" (
  width: Width,
  wrapping: Wrapping,
  has_line_end: Bool,
  has_crlf: Bool,
) with scenarios {
  line_end = if has_crlf { "\r\n" } else { "\n" }
  file = wrapped_email(wrapping, "41.25;47.5;43.25" + if has_line_end { "\n" } else { "" }, width)
    .replace("\n", line_end)
  point = "  message 1: mean 44 (center line 0, sigma 1)"
  with_tool(() => {
    expect run_command("-", input: file).stdout.lines()[1] == point
    for size in separator("a").size..file.size {
      if not file[..size].ends_with("\n") and size % 7 != width % 7 { continue }
      lines = run_command("-", input: file[..size]).stdout.lines()
      expect lines[0] == "Unreadable emails" or lines[1] == point
    }
  })
}

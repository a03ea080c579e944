// These tests, and those in command/, run the real main on a simulated machine.
import codec
import extra/mbox
import server/scenarios { CommandResult, run_command }
import ./alert
import ./emails as splitting
import ./samples { alert_email, in_sigmas, separator, usual_header }

const example: [u8] = embed "../examples/shift.mbox"

const example_report = """
  Rule 1: one point beyond 3 sigma, above the center line, on the chart from line3@plant.example
    message 4, subgroup 104: mean 10.41 (center line 10, sigma 0.1)

  Rule 2: two of three beyond 2 sigma, above the center line, on the chart from line3@plant.example
    message 2, subgroup 102: mean 10.3 (center line 10, sigma 0.1)
    message 4, subgroup 104: mean 10.41 (center line 10, sigma 0.1)

  Unreadable emails
    message 3, "Subgroup 103": Measurements has "ERR" where a number should be

  5 messages: 4 points on 1 chart, 1 unreadable. 2 signals.

  """

pub fn with_files(files: [(Str, [u8])], scene: fn()) {
  scenarios.run(main, autostart: false, files: files, scene)
}

pub fn with_tool(scene: fn()) { with_files([], scene) }

pub fn expect_findings(emails: [Text], report: Str) {
  with_tool(() => {
    expect run_command("-", input: emails.join(""))
      == CommandResult { exit_code: 1, stdout: report }
  })
}

pub fn summary_of(input: Str) -> Text {
  run_command("-", input: input).stdout.lines().last() else "no report"
}

test "the README's example" with scenarios {
  with_tool(() => {
    scenarios.write_file("shift.mbox", example)
    expect run_command("shift.mbox") == CommandResult { exit_code: 1, stdout: example_report }
  })
}

test "a shift that's in control, or empty, exits with 0" with scenarios {
  with_tool(() => {
    expect run_command("-", input: in_sigmas("3") + in_sigmas("-3"))
      == CommandResult { stdout: "2 messages: 2 points on 1 chart, 0 unreadable. 0 signals.\n" }
    expect run_command("-", input: "")
      == CommandResult { stdout: "0 messages: 0 points on 0 charts, 0 unreadable. 0 signals.\n" }
  })
}

test "a Content-Length can't hide the next message" with scenarios {
  rest = "Lunch?\n\n{in_sigmas("1")}"
  input = "{separator("a")}Content-Length: {rest.size - 1}\n\n{rest}{in_sigmas("1")}"
  with_tool(() => {
    expect run_command("-", input: input).stdout
      .ends_with("3 messages: 2 points on 1 chart, 1 unreadable. 0 signals.\n")
  })
}

fn multipart_email(mean: Str) -> Text {
  "{separator("a")}From: a@plant.example\nContent-Type: multipart/mixed; boundary=b\n\n"
    + "--b\n\nCenter line: 0\nSigma: 1\nMeasurements: {mean}\n--b--\n\n"
}

test "an email isn't lost in the one before it" with scenarios {
  first = multipart_email("0")
  with_tool(() => {
    expect summary_of(first + in_sigmas("4").replace(separator("a"), "From root\n"))
      == "2 messages: 2 points on 2 charts, 0 unreadable. 1 signal."
    expect summary_of(first.trim_end() + in_sigmas("4"))
      == "2 messages: 2 points on 1 chart, 0 unreadable. 1 signal."
    expect summary_of(first + "From a@plant.example Thu Jan  7 06:0")
      == "2 messages: 1 point on 1 chart, 1 unreadable. 0 signals."
  })
}

test "an email with no From, Subject or Message-ID isn't lost in the one before it" with scenarios {
  emails = [
    alert_email("10.0", subgroup: 101),
    "From root\nX-Center-Line: 10\nX-Sigma: 0.1\nX-Measurements: 10.4\n\nSee the header.\n\n",
    "From root\nContent-Type: text/plain\n\nCenter line: 10\nSigma: 0.1\nMeasurements: 10.0\n\n",
  ]
  report = """
    Rule 1: one point beyond 3 sigma, above the center line, on the chart from root
      message 2: mean 10.4 (center line 10, sigma 0.1)

    3 messages: 3 points on 2 charts, 0 unreadable. 1 signal.

    """
  expect_findings(emails, report)
}

test "a subject with From and a date doesn't split its email" with scenarios {
  emails = [3, 4].map(line => {
    header = usual_header("line{line}", "Alert From Line {line} Thu Jan  7 06:00:00 2027", "{line}")
    alert_email("10.25", sender: "line{line}", header: header)
  })

  with_tool(() => {
    expect run_command("-", input: emails.join(""))
      == CommandResult { stdout: "2 messages: 2 points on 2 charts, 0 unreadable. 0 signals.\n" }
  })
}

const from_line4 = alert_email("10.25", sender: "line4")

fn high_pair(line: Int, first: Int, second: Int) -> Text {
  "Rule 2: two of three beyond 2 sigma, above the center line, "
    + "on the chart from line{line}@plant.example\n"
    + "  message {first}: mean 10.25 (center line 10, sigma 0.1)\n"
    + "  message {second}: mean 10.25 (center line 10, sigma 0.1)\n\n"
}

const cut_in_a_line = "the email ends in the middle of a line, so a number may be cut short"

test "an email that's cut off after a field's name is listed" with scenarios {
  expect_findings(
    [from_line4, "{separator("line3")}From: line3@plant.example\nX-Mailer: ", from_line4],
    "{high_pair(4, 1, 3)}Unreadable emails\n  message 2: {cut_in_a_line}\n\n"
      + "3 messages: 2 points on 1 chart, 1 unreadable. 1 signal.\n",
  )
}

test "so is one that's cut off after an indent or X-Sigma, but X-Mailbox-Line splits nothing"
    with scenarios {
  start = "{separator("line3")}From: line3@plant.example\n"
  emails = [
    "{start}Received: by mail.plant.example\n\t",
    from_line4,
    "{start}X-Sigma: ",
    alert_email("10.0", sender: "line4"),
    "{separator("line4")}X-Mailbox-Line: {from_line4}",
  ]
  expect_findings(
    emails,
    "{high_pair(4, 2, 5)}Unreadable emails\n"
      + "  message 1: {cut_in_a_line}\n  message 3: {cut_in_a_line}\n\n"
      + "5 messages: 3 points on 1 chart, 2 unreadable. 1 signal.\n",
  )
}

const no_text = "the email has no plain text, and no measurements in its header"

test "an email that's cut off in its separator is listed, and the next keeps its sender"
    with scenarios {
  without_from = alert_email("10.25", header: "Subject: Alert")
  expect_findings(
    [without_from, "From line3@pla", without_from],
    "{high_pair(3, 1, 3)}Unreadable emails\n  message 2: {no_text}\n\n"
      + "3 messages: 2 points on 1 chart, 1 unreadable. 1 signal.\n",
  )
}

test "that holds at either end of the separator, and in the first email" with scenarios {
  expect_findings(
    [
      separator("line3").trim_end(),
      alert_email("10.25", sender: "line4", header: "Subject: Alert"),
      "From ",
      from_line4,
    ],
    "{high_pair(4, 2, 4)}Unreadable emails\n  message 1: {no_text}\n  message 3: {no_text}\n\n"
      + "4 messages: 2 points on 1 chart, 2 unreadable. 1 signal.\n",
  )
}

type Layout = in_text | in_header | in_multipart | not_an_alert

// How an email is set off from the one before it.
table Joint     | rest_of_line: Str {
  usual         | "a@x Thu Jan  7 06:00:00 2027"
  just_a_name   | "root"
  unknown_date  | "a@x 07.01.2027 06:00:00"
  no_line_break | "a@x Thu Jan  7 06:00:00 2027"
}

// These only look like the start of an email.
table Decoy  | line: Str {
  nothing    | ""
  quoted     | ">From root\nSubject: Old\n"
  in_a_reply | "> From a@x Thu Jan  7 06:00:00 2027\n> Subject: Old\n"
  in_a_field | "X-Mailbox-Line: From a@x Thu Jan  7 06:00:00 2027\nSubject: Old\n"
  prose      | "From the line 3 controller\nDate: today\n"
  period     | "Period: From 2027-01-07 06:00:00\nSubject: Old\n"
}

// Each email is on a chart of its own, and is beyond 3 sigma, so that the report has to name it.
fn numbered_email(number: Int, layout: Layout, decoy: Decoy) -> Text {
  header = "Date: today\nFrom: line{number}@x\nSubject: Email {number}\n"
  fields = "Subgroup: S{number}\nCenter-Line: 0\nSigma: 1\nMeasurements: 4\n"
  text = "{decoy.line}Bye\n"
  match layout {
    :in_text => "{header}\n{fields}\n{text}"
    :in_header => "{header}{fields}\n{text}"
    :in_multipart =>
      "{header}Content-Type: multipart/mixed; boundary=b\n\n--b\n\n{fields}\n{text}--b--\n"
    :not_an_alert => "{header}\n{text}"
  }
}

type Emails = List<(Joint, Layout, Decoy)> where it.size <= 6

test "each email is in the report under its own number, however the file was put together" (
  emails: Emails,
  has_crlf: Bool,
) with scenarios {
  var file = "", expected = List<Text>()
  for at, (joint, layout, decoy) in emails {
    number = at + 1
    file.add(if at == 0 { separator("a") } else { "From {joint.rest_of_line}\n" })
    text = numbered_email(number, layout, decoy)
    is_cut = emails.get(at + 1) is some((:no_line_break, _, _))
    file.add(if is_cut { text.trim_end() } else { "{text}\n" })

    is_point = layout is :in_multipart or (layout is not :not_an_alert and not is_cut)
    expected.push(
      if is_point { "{number}, subgroup S{number}" } else { "{number}, \"Email {number}\"" }
    )
  }

  with_tool(() => {
    output =
      run_command("-", input: file.replace("\n", if has_crlf { "\r\n" } else { "\n" })).stdout
    named = output.lines()
      .filter_map(line => line.strip_prefix("  message ").map(rest => copy rest.cut(':').0))
    expect named.sorted() == expected
  })
}

// Any one of these fields shows that a header follows a separator.
table Mark     | line: Str {
  from         | "From: line3@x\n"
  subject      | "SUBJECT: Alert\n"
  message_id   | "Message-Id: <a@x>\n"
  measurements | "X-Measurements: 4\n"
  content_type | "content-type: text/plain\n"
}

table Unmarked | line: Str {
  date         | "Date: today\n"
  folded       | "Received: by x\n\tfor y\n"
  status       | "Status: RO\n"
}

type Marked = List<(Joint, List<Unmarked>, Mark)> where it.size <= 6

test "any one field that marks a header gets its email counted, after any separator" (
  emails: Marked,
  has_crlf: Bool,
) with scenarios {
  var file = multipart_email("0")
  for at, (joint, others, mark) in emails {
    // A multipart is whole without its last line break, and would hide what's appended to it.
    file.add(multipart_email("0").trim_end() + if joint is :no_line_break { "" } else { "\n\n" })
    file.add("From {joint.rest_of_line}\n{others.map(other => other.line).join("")}{mark.line}\n")
    file.add("Subgroup: S{at}\nCenter line: 0\nSigma: 1\nMeasurements: 4\n\n")
  }

  with_tool(() => {
    output =
      run_command("-", input: file.replace("\n", if has_crlf { "\r\n" } else { "\n" })).stdout
    for at in 0..emails.size {
      expect output.contains("message {3 + 2 * at}, subgroup S{at}: ")
    }

    expect output.contains(" 0 unreadable.")
  })
}

test "a file that's cut off doesn't give a false point" with scenarios {
  expected = """
    Unreadable emails
      message 2, "Alert": the email ends in the middle of a line, so a number may be cut short

    2 messages: 1 point on 1 chart, 1 unreadable. 0 signals.

    """
  with_tool(() => {
    expect run_command("-", input: in_sigmas("0") + in_sigmas("5e-2").trim_suffix("e-2\n\n"))
      == CommandResult { exit_code: 1, stdout: expected }
  })
}

test "a file that's cut off where its encoding broke a line doesn't give a false point"
    with scenarios {
  start = "{separator("a")}Content-Transfer-Encoding: quoted-printable\n\n"
    + "Center line: 10\nSigma: 0.1\nMeasurements: 10.1, 1=\n"
  with_tool(() => {
    expect summary_of(start + "0.1\n") == "1 message: 1 point on 1 chart, 0 unreadable. 0 signals."
    expect summary_of(start) == "1 message: 0 points on 0 charts, 1 unreadable. 0 signals."
  })
}

table Wrapping     | header: Str                                   | line_break: Str {
  base64           | "Content-Transfer-Encoding: base64"           | "\n"
  quoted_printable | "Content-Transfer-Encoding: quoted-printable" | "=\n"
  flowed           | "Content-Type: text/plain; format=flowed; delsp=yes" | " \n"
}

// The measurements are the last line, and are wrapped after every `width` bytes.
fn wrapped_email(wrapping: Wrapping, measurements: Str, width: Size) -> Text {
  start = "Center line: 0\nSigma: 1\nMeasurements: "
  (lead, rest) = if wrapping is :base64 {
    ("", codec.base64(start + measurements))
  } else {
    (start, measurements)
  }

  lines = rest.bytes.chunks(width).map(line => line.utf8_lossy())
  "{separator("a")}{wrapping.header}\n\n{lead}{lines.join(wrapping.line_break)}\n\n"
}

type Width = Int where 1 <= it <= 20

test "wherever a file is cut off, its last email gives the whole mean or is unreadable" (
  width: Width,
  wrapping: Wrapping,
  has_line_end: Bool,
  has_crlf: Bool,
) with scenarios {
  line_end = if has_crlf { "\r\n" } else { "\n" }
  file = wrapped_email(wrapping, "41.25;47.5;43.25" + if has_line_end { "\n" } else { "" }, width)
    .replace("\n", line_end)
  point = "  message 1: mean 44 (center line 0, sigma 1)"
  with_tool(() => {
    expect run_command("-", input: file).stdout.lines()[1] == point
    for size in separator("a").size..file.size {
      if not file[..size].ends_with("\n") and size % 7 != width % 7 { continue }
      lines = run_command("-", input: file[..size]).stdout.lines()
      expect lines[0] == "Unreadable emails" or lines[1] == point
    }
  })
}

// A long search can draw bytes that make a real alert.
fn is_alert(bytes: [u8]) -> Bool { alert.read_message(mbox.Message { bytes }) is :point(_) }

// It can also draw a separator that's appended to an unfinished line, which starts another email.
fn emails_in(bytes: [u8]) -> List<List<u8>> {
  if not bytes.split('\n').any(line => line.find_last_bytes("From ") is some(at) and at > 0) {
    return [concat([bytes, "\n"])]
  }

  var saved = List<u8>()
  mbox.write(mbox.Message { bytes }, edit saved)
  quoted = saved[saved.find_or_end('\n') + 1..saved.size - 1]
  splitting.split(mbox.Message { bytes: quoted }).map(email => email.bytes)
}

test "an appended separator starts an email even among junk" with scenarios {
  junk = "\u{0}From a ThuJan1 0:0:0 0000\nsubject:"
  expect emails_in(junk).size == 2
  with_tool(() => {
    expect listed_as_unreadable(run_command("-", input: "{separator("a")}{junk}\n\n").stdout)
      == ["1", "2"]
  })
}

// A signal's points look the same as these lines, but are above the heading.
fn listed_as_unreadable(report: Str) -> List<Text> {
  lines = report.lines()
  heading = lines.find("Unreadable emails") else return []
  lines[heading..].filter_map(
    line => line.strip_prefix("  message ").map(rest => copy rest.cut(':').0.cut(',').0)
  )
}

test "such an email can signal, and isn't then listed as unreadable" with scenarios {
  input = "{separator("a")}Centerline:0\nSigma:1\nMeasurements:4\n\n{separator("a")}\nLunch?\n\n"
  with_tool(() => {
    output = run_command("-", input: input).stdout
    expect output.lines()[1] == "  message 1: mean 4 (center line 0, sigma 1)"
    expect listed_as_unreadable(output) == ["2"]
  })
}

test "every message is a point or is listed, whatever it holds" (contents: List<List<u8>?>)
    with scenarios {
  var file = List<u8>(), junk_numbers = List<Text>(), count = 0
  for content in contents {
    if content is some(bytes) {
      mbox.write(mbox.Message { bytes }, edit file)
      for found in emails_in(bytes) {
        count += 1
        if not is_alert(found) { junk_numbers.push("{count}") }
      }
    } else {
      count += 1
      file.extend(in_sigmas("0"))
    }
  }

  with_tool(() => {
    scenarios.write_file("in", file)
    output = run_command("in").stdout
    expect listed_as_unreadable(output) == junk_numbers
    expect output.contains(": {count - junk_numbers.size} point")
  })
}

test "a file that's missing or isn't an mbox exits with 2" with scenarios {
  with_tool(() => {
    expect run_command("x")
      == CommandResult { exit_code: 2, stderr: "runrules: \"x\": no such file or folder\n" }
    expect run_command("-", input: "Sigma: 1\n") == CommandResult {
      exit_code: 2,
      stderr: "runrules: the file isn't an mbox, because it doesn't begin with a From line that ends in LF or CR LF\n",
    }

    expect run_command("").exit_code == 2
  })
}

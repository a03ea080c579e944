// Where one email ends and the next begins.
import server/scenarios { CommandResult, run_command }
import ../main { expect_findings, summary_of, with_tool }
import ../samples { alert_email, in_sigmas, separator, usual_header }

test "a Content-Length can't hide the next message" with scenarios {
  rest = "Lunch?\n\n{in_sigmas("1")}"
  input = "{separator("a")}Content-Length: {rest.size - 1}\n\n{rest}{in_sigmas("1")}"
  with_tool(() => {
    expect run_command("-", input: input).stdout
      .ends_with("3 messages: 2 points on 1 chart, 1 unreadable. 0 signals.\n")
  })
}

fn multipart_email(mean: Str) -> Text {
  "{separator("a")}From: a@plant.example\nContent-Type: multipart/mixed; boundary=b\n\n"
    + "--b\n\nCenter line: 0\nSigma: 1\nMeasurements: {mean}\n--b--\n\n"
}

test "an email isn't lost in the one before it" with scenarios {
  first = multipart_email("0")
  with_tool(() => {
    expect summary_of(first + in_sigmas("4").replace(separator("a"), "From root\n"))
      == "2 messages: 2 points on 2 charts, 0 unreadable. 1 signal."
    expect summary_of(first.trim_end() + in_sigmas("4"))
      == "2 messages: 2 points on 1 chart, 0 unreadable. 1 signal."
    expect summary_of(first + "From a@plant.example Thu Jan  7 06:0")
      == "2 messages: 1 point on 1 chart, 1 unreadable. 0 signals."
  })
}

test "an email with no From, Subject or Message-ID isn't lost in the one before it" with scenarios {
  emails = [
    alert_email("10.0", subgroup: 101),
    "From root\nX-Center-Line: 10\nX-Sigma: 0.1\nX-Measurements: 10.4\n\nSee the header.\n\n",
    "From root\nContent-Type: text/plain\n\nCenter line: 10\nSigma: 0.1\nMeasurements: 10.0\n\n",
  ]
  report = """
    Rule 1: one point beyond 3 sigma, above the center line, on the chart from root
      message 2: mean 10.4 (center line 10, sigma 0.1)

    3 messages: 3 points on 2 charts, 0 unreadable. 1 signal.

    """
  expect_findings(emails, report)
}

test "a subject with From and a date doesn't split its email" with scenarios {
  emails = [3, 4].map(line => {
    header = usual_header("line{line}", "Alert From Line {line} Thu Jan  7 06:00:00 2027", "{line}")
    alert_email("10.25", sender: "line{line}", header: header)
  })

  with_tool(() => {
    expect run_command("-", input: emails.join(""))
      == CommandResult { stdout: "2 messages: 2 points on 2 charts, 0 unreadable. 0 signals.\n" }
  })
}

type Layout = in_text | in_header | in_multipart | not_an_alert

// How an email is set off from the one before it.
table Joint     | rest_of_line: Str {
  usual         | "a@x Thu Jan  7 06:00:00 2027"
  just_a_name   | "root"
  unknown_date  | "a@x 07.01.2027 06:00:00"
  no_line_break | "a@x Thu Jan  7 06:00:00 2027"
}

// These only look like the start of an email.
table Decoy  | line: Str {
  nothing    | ""
  escaped    | ">From root\nSubject: Old\n"
  in_a_reply | "> From a@x Thu Jan  7 06:00:00 2027\n> Subject: Old\n"
  in_a_field | "X-Mailbox-Line: From a@x Thu Jan  7 06:00:00 2027\nSubject: Old\n"
  prose      | "From the line 3 controller\nDate: today\n"
  period     | "Period: From 2027-01-07 06:00:00\nSubject: Old\n"
}

// Each email is on a chart of its own, and is beyond 3 sigma, so that the report has to name it.
fn numbered_email(number: Int, layout: Layout, decoy: Decoy) -> Text {
  header = "Date: today\nFrom: line{number}@x\nSubject: Email {number}\n"
  fields = "Subgroup: S{number}\nCenter-Line: 0\nSigma: 1\nMeasurements: 4\n"
  text = "{decoy.line}Bye\n"
  match layout {
    :in_text => "{header}\n{fields}\n{text}"
    :in_header => "{header}{fields}\n{text}"
    :in_multipart =>
      "{header}Content-Type: multipart/mixed; boundary=b\n\n--b\n\n{fields}\n{text}--b--\n"
    :not_an_alert => "{header}\n{text}"
  }
}

type Emails = List<(Joint, Layout, Decoy)> where it.size <= 6

test "each email is in the report under its own number, however the file was put together" (
  emails: Emails,
  has_crlf: Bool,
) with scenarios {
  var file = "", expected = List<Text>()
  for at, (joint, layout, decoy) in emails {
    number = at + 1
    file.add(if at == 0 { separator("a") } else { "From {joint.rest_of_line}\n" })
    text = numbered_email(number, layout, decoy)
    is_cut = emails.get(at + 1) is some((:no_line_break, _, _))
    file.add(if is_cut { text.trim_end() } else { "{text}\n" })

    is_point = layout is :in_multipart or (layout is not :not_an_alert and not is_cut)
    expected.push(
      if is_point { "{number}, subgroup S{number}" } else { "{number}, \"Email {number}\"" }
    )
  }

  with_tool(() => {
    output =
      run_command("-", input: file.replace("\n", if has_crlf { "\r\n" } else { "\n" })).stdout
    named = output.lines()
      .filter_map(line => line.strip_prefix("  message ").map(rest => copy rest.cut(':').0))
    expect named.sorted() == expected
  })
}

// Any one of these fields shows that a header follows a separator.
table Mark     | line: Str {
  from         | "From: line3@x\n"
  subject      | "SUBJECT: Alert\n"
  message_id   | "Message-Id: <a@x>\n"
  measurements | "X-Measurements: 4\n"
  content_type | "content-type: text/plain\n"
}

table Unmarked | line: Str {
  date         | "Date: today\n"
  folded       | "Received: by x\n\tfor y\n"
  status       | "Status: RO\n"
}

type Marked = List<(Joint, List<Unmarked>, Mark)> where it.size <= 6

test "any one field that marks a header gets its email counted, after any separator" (
  emails: Marked,
  has_crlf: Bool,
) with scenarios {
  var file = multipart_email("0")
  for at, (joint, others, mark) in emails {
    // A multipart is whole without its last line break, and would hide what's appended to it.
    file.add(multipart_email("0").trim_end() + if joint is :no_line_break { "" } else { "\n\n" })
    file.add("From {joint.rest_of_line}\n{others.map(other => other.line).join("")}{mark.line}\n")
    file.add("Subgroup: S{at}\nCenter line: 0\nSigma: 1\nMeasurements: 4\n\n")
  }

  with_tool(() => {
    output =
      run_command("-", input: file.replace("\n", if has_crlf { "\r\n" } else { "\n" })).stdout
    for at in 0..emails.size {
      expect output.contains("message {3 + 2 * at}, subgroup S{at}: ")
    }

    expect output.contains(" 0 unreadable.")
  })
}

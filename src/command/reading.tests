// Reading an alert's fields, lists and encodings.
import server/scenarios
import ../main { expect_findings, summary_of, with_tool }
import ../samples { alert_email, separator, usual_header }

// Line 3's email about a subgroup. `rest` has any more of its header, a blank line and its body.
fn email_about(subgroup: Int, rest: Str) -> Text {
  "{separator("line3")}{usual_header("line3", "Subgroup {subgroup}", "{subgroup}")}\n{rest}\n\n"
}

const limits = "Center line: 10\nSigma: 0.1\n"

test "alerts that were sent in different ways join one run" with scenarios {
  emails = [
    email_about(
      101,
      "Content-Transfer-Encoding: base64\n\n"
        + "U3ViZ3JvdXA6IDEwMQpDZW50ZXIgbGluZTogMTAKU2lnbWE6IDAuMQpNZWFzdXJlbWVudHM6IDku\nODQ7IDkuODYK",
    ),
    email_about(
      102,
      "Content-Type: multipart/alternative; boundary=b\n\n"
        + "--b\nContent-Type: text/plain\n\nSubgroup: 102\n{limits}Measurements: 9.87 9.89\n"
        + "--b\nContent-Type: text/html\n\n<pre>\nMeasurements: 11\n</pre>\n--b--",
    ),
    email_about(103, "\nSubgroup: 103\ncentre_line: 1.0E+01\nSIGMA: .1\nMeasurements: 9.99 10.03"),
    email_about(
      104,
      "Content-Type: text/plain; format=flowed; delsp=yes\n\n"
        + "Subgroup: 104\n{limits}Measurements: 9.81, 9.8 \n3",
    ),
    email_about(105, "X-Sigma: 0.10\n\nSubgroup: 105\n{limits}Measurements: 9.85\n9.87"),
  ]
  report = """
    Rule 3: four of five beyond 1 sigma, below the center line, on the chart from line3@plant.example
      message 1, subgroup 101: mean 9.85 (center line 10, sigma 0.1)
      message 2, subgroup 102: mean 9.88 (center line 10, sigma 0.1)
      message 4, subgroup 104: mean 9.82 (center line 10, sigma 0.1)
      message 5, subgroup 105: mean 9.86 (center line 10, sigma 0.1)

    5 messages: 5 points on 1 chart, 0 unreadable. 1 signal.

    """
  expect_findings(emails, report)
}

test "each doubtful alert is listed with its reason" with scenarios {
  emails = [
    email_about(101, "\nSigma: 0.1\nMeasurements: 10.4"),
    email_about(102, "\nSigma: 0.1\nSubgroup: 102\n{limits}Measurements: 10.4"),
    email_about(103, "X-Center-Line: 11\n\nSubgroup: 103\n{limits}Measurements: 10.4"),
    alert_email("10.4", subgroup: 104, id: "104", sigma: "0"),
    alert_email("10.4\n\n9.6", subgroup: 105, id: "105"),
    email_about(
      106,
      "Content-Type: text/html\n\n<pre>\nSubgroup: 106\n{limits}Measurements: 10.4\n</pre>",
    ),
  ]
  report = """
    Unreadable emails
      message 1, "Subgroup 101": no value for Center line
      message 2, "Subgroup 102": Sigma is given more than once
      message 3, "Subgroup 103": the header and the text disagree about Center line
      message 4, "Subgroup 104": Sigma isn't above zero
      message 5, "Subgroup 105": Measurements may go on after a gap, at "9.6"
      message 6, "Subgroup 106": the email has no plain text, and no measurements in its header

    6 messages: 0 points on 0 charts, 6 unreadable. 0 signals.

    """
  expect_findings(emails, report)
}

test "one reading with a comma in it isn't taken for two" with scenarios {
  in_header = separator("line3")
    + "From: line3@plant.example\nSubject: Subgroup 103\n"
    + "X-Center-Line: 1200\nX-Sigma: 5\nX-Measurements: 1.201,5\n\nSee the header.\n\n"
  emails = [
    alert_email("10,1", subgroup: 101),
    alert_email("1,201.5", subgroup: 102, center_line: "1200", sigma: "5"),
    in_header,
    alert_email("10.1,10.7", subgroup: 104),
    alert_email("9,10,11", subgroup: 105),
    alert_email("9, 11", subgroup: 106),
  ]
  report = """
    Rule 1: one point beyond 3 sigma, above the center line, on the chart from line3@plant.example
      message 4, subgroup 104: mean 10.4 (center line 10, sigma 0.1)

    Unreadable emails
      message 1, "Subgroup 101": Measurements has "10,1", which may be one number
      message 2, "Subgroup 102": Measurements has "1,201.5", which may be one number
      message 3, "Subgroup 103": Measurements has "1.201,5", which may be one number

    6 messages: 3 points on 1 chart, 3 unreadable. 1 signal.

    """
  expect_findings(emails, report)
}

test "a list that's wrapped after a comma is read if its numbers have decimal points"
    with scenarios {
  report = """
    Rule 1: one point beyond 3 sigma, above the center line, on the chart from line3@plant.example
      message 1, subgroup 101: mean 10.55 (center line 10, sigma 0.1)

    Unreadable emails
      message 2, "Subgroup 102": Measurements has "10,4" where a number should be

    2 messages: 1 point on 1 chart, 1 unreadable. 1 signal.

    """
  expect_findings(
    [
      alert_email("10.4,10.5,\n10.6,10.7", subgroup: 101),
      alert_email("10,4,\n10,6", subgroup: 102),
    ],
    report,
  )
}

test "an email that's only three header fields is a point" with scenarios {
  with_tool(() => {
    expect summary_of("{separator("a")}Centerline:0\nSigma:1\nMeasurements:0\n\n")
      == "1 message: 1 point on 1 chart, 0 unreadable. 0 signals."
  })
}

fn quoted_printable_alert(charset: Str, chart: Str) -> Text {
  header = "From: line3@plant.example\nContent-Type: text/plain; charset={charset}\n"
    + "Content-Transfer-Encoding: quoted-printable"
  alert_email("10.25", chart: chart, header: header)
}

test "two charts' names that aren't valid in their charset don't become one" with scenarios {
  emails = ["utf-8", "windows-1251"].flat_map(charset => {
    ["=C4=EB=E8=ED=E0", "=CC=E0=F1=F1=E0"].map(name => quoted_printable_alert(charset, name))
  })

  report = """
    Unreadable emails
      message 1: Chart has a damaged encoding
      message 2: Chart has a damaged encoding

    4 messages: 2 points on 2 charts, 2 unreadable. 0 signals.

    """
  expect_findings(emails, report)
}

test "a bad byte matters in a chart's name in the header, and not on some other line"
    with scenarios {
  emails = [
    quoted_printable_alert("utf-8", "L=C3=A4nge\nTaken at 20 =B0C"),
    alert_email("10.25", header: "From: line3@plant.example\nX-Chart: =?utf-8?Q?L=E4nge?="),
    quoted_printable_alert("utf-8", "L=C3=A4nge"),
  ]
  report = """
    Rule 2: two of three beyond 2 sigma, above the center line, on Länge from line3@plant.example
      message 1: mean 10.25 (center line 10, sigma 0.1)
      message 3: mean 10.25 (center line 10, sigma 0.1)

    Unreadable emails
      message 2: Chart has a damaged encoding

    3 messages: 2 points on 1 chart, 1 unreadable. 1 signal.

    """
  expect_findings(emails, report)
}

fn header_alert(sigma: Str, measurements: Str, subject_line: Str = "") -> Text {
  "{separator("line3")}From: line3@plant.example\n{subject_line}X-Center-Line: 10\nX-Sigma: {sigma}\n"
    + "X-Measurements: =?utf-8?B?{measurements}?=\n\nAlert\n\n"
}

test "damaged Base64 in an alert's header field makes it unreadable" with scenarios {
  emails = [
    header_alert("0.1", "MTAuMCAxMC4wI"),
    header_alert("0.1", "MTAuMCAxMC4wIDEwLjkgMTAu*Q=="),
    header_alert("=?utf-8?B?MC4xM?=", "MTAuMCAxMC4wIDEwLjkgMTAuOQ=="),
    header_alert("0.1", "MTAuMCAxMC4wIDEwLjkgMTAuOQ", "Subject: =?utf-8?B?QWxlcnQhI?=\n"),
  ]
  report = """
    Rule 1: one point beyond 3 sigma, above the center line, on the chart from line3@plant.example
      message 4: mean 10.45 (center line 10, sigma 0.1)

    Unreadable emails
      message 1: Measurements has a damaged encoding
      message 2: Measurements has a damaged encoding
      message 3: Sigma has a damaged encoding

    4 messages: 1 point on 1 chart, 3 unreadable. 1 signal.

    """
  expect_findings(emails, report)
}

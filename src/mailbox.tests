import ./alert { Outcome }

// What came of each message, in the order of the file.
fn outcomes(file: Str) -> List<Outcome> {
  var shift = Shift.new(), unread: List<u8>? = copy file.bytes
  read_into(edit shift, () => unread.take())

  var found = shift.points.map(point => Outcome.point(point.alert))
  for skipped in shift.skipped {
    found.insert(skipped.message - 1, :unreadable(skipped.email))
  }

  found
}

fn with_line_ends(text: Str, has_crlf: Bool) -> Text {
  text.replace("\n", if has_crlf { "\r\n" } else { "\n" })
}

// The ways to write the usual date.
table Date | text: Str {
  asctime  | "Thu Jan  7 06:00:00 2027"
  zoned    | "Thu Jan 07 06:00:00 +0100 2027"
  imap     | "07-Jan-2027 06:00:00 +0000"
}

const limits = "Center line: 10\nSigma: 0.1\n"

// Each has a line that ends with a mention, and below it what could be an email's header.
table Mentioner | lead: Str          | is_in_text: Bool {
  subject       | "Subject: Alert "  | false
  glued         | "Subject: Alert"   | false
  x_field       | "X-Note: "         | false
  folded        | "Received: by\n\t" | false
  prose         | "It was sent "     | true
  indented      | "  "               | true
}

table Word | text: Str {
  line     | "Line"
  number   | "3"
  address  | "line3@x"
  dash     | "-"
}

// One word would make a whole separator.
type Words = List<Word> where it.size is 0 | 2 | 3

test "a good email is one point on its sender's chart, whatever it says short of a separator" (
  mentioner: Mentioner,
  words: Words,
  date: Date,
  has_crlf: Bool,
) {
  mention = "{mentioner.lead}From {words.map(word => "{word.text} ").join("")}{date.text}\n"
  lines = "{mention}Message-ID: <1@x>\n"
  (header, text) = if mentioner.is_in_text { ("", lines) } else { (lines, "") }
  file = "From a@x {date.text}\nDate: today\n{header}\n{text}{limits}Measurements: 10.25\n\n"
  expect outcomes(with_line_ends(file, has_crlf)) is [:point(point)]
    and point.chart.sender == "a@x"
    and point.subgroup.total.text() == "10.25"
}

// What an email may have below its From field.
table Extra    | lines: Str {
  x_field      | "X-Mailer: SPC 4\n"
  folded       | "Received: by x\n\tfor y\n"
  id           | "Message-ID: <1@x> (new)\n"
  mention      | "Subject: From Line 3 at six\n"
  alert_field  | "X-Sigma: 0.1\n"
  mailbox_line | "X-Mailbox-Line: From old@x Thu Jan  7 05:00:00 2027\n"
  folded_line  | "x-mailbox-line:\n From old@x Thu Jan  7 05:00:00 2027\n"
}

table Body  | lines: Str {
  plain     | "\nCenter line: 10\n  Sigma: 0.1\nMeasurements: 10.25\n"
  quoting   | "\n> Hi\n>From me\nCenter line: 10\nSigma: 0.1\nMeasurements: 10.25\n"
  in_header | "X-Center-Line: 10\nSigma: 0.1\nX-Measurements: 10.25\n\n"
  multipart | "Content-Type: multipart/mixed; boundary=b\n\n--b\n\n Center line: 10\nSigma: 0.1\nMeasurements: 10.25\n--b--\n"
}

type Extras = List<Extra> where it.size <= 3
data Email { date: Date, extras: Extras, body: Body }

fn Email.text(self) -> Text {
  "From cut@x {@date.text}\nFrom: cut@x\n{@extras.map(extra => extra.lines).join("")}{@body.lines}\n"
}

// README.md's limits: after these, a separator is only quoted.
fn ends_in_quotation(text: Str) -> Bool {
  line = text.cut_last('\n').1 else text
  (line.has('>') and line.trim_chars(ascii_set("> ")).is_empty())
    or (not line.is_empty() and text.trim_end().lower_ascii().ends_with("x-mailbox-line:"))
}

// What's above the email that gets cut. An unfinished line hides its separator from the reader.
table Before | text: Str {
  nothing    | ""
  whole      | "From first@x Thu Jan  7 05:00:00 2027\n\nCenter line: 1\nSigma: 1\nMeasurements: 1\n\n"
  unfinished | "From first@x Thu Jan  7 05:00:00 2027\nSubject: Al"
}

// It has no From field, so its chart shows whose separator it got.
fn next_alert(date: Date) -> Text {
  "From next@x {date.text}\nDate: today\nSubject: Next\n\n{limits}Measurements: 9.75\n\n"
}

test "wherever an email was cut off, appending mail changes neither it nor that mail" (
  before: Before,
  email: Email,
  next_date: Date,
  has_crlf: Bool,
) {
  start = with_line_ends(before.text, has_crlf)
  text = with_line_ends(email.text(), has_crlf)
  next = with_line_ends(next_alert(next_date), has_crlf)
  alone = outcomes(next)
  expect alone is [:point(_)]

  for size in text.find_or_end('\n') + 1..=text.size {
    if ends_in_quotation(text[..size]) { continue }
    cut = start + text[..size]
    expect outcomes(cut + next) == outcomes(cut) + alone
  }
}

type WholeSeparators = Int where 0 <= it <= 2

// Several saves in a row may have stopped at the end of their dates.
test "an email that was cut off in its separator is listed, and the next is read as if alone" (
  date: Date,
  whole_separators: WholeSeparators,
  next_date: Date,
  has_crlf: Bool,
) {
  start = with_line_ends(each(Before.nothing, Before.whole).text, has_crlf)
  separator = "From {each("cut@x", "-", "root")} {date.text}"
  next = with_line_ends(next_alert(next_date), has_crlf)
  expected =
    outcomes(start) + outcomes("From cut@x\n".repeat(1 + whole_separators)) + outcomes(next)
  for size in "From ".size..=separator.size {
    expect outcomes(start + separator[..size] + separator.repeat(whole_separators) + next)
      == expected
  }
}

test "a separator that was cut off at its very end is found in an unfinished line too" {
  has_crlf = each(false, true)
  cut = with_line_ends(each(Before.whole, Before.unfinished).text, has_crlf)
    + "From cut@x {Date.asctime.text}{each("", "\r")}"
  next = with_line_ends(next_alert(:asctime), has_crlf)
  expect outcomes(cut).size == 2
  expect outcomes(cut + next) == outcomes(cut) + outcomes(next)
}

test "a From field with a space before its colon isn't taken for a separator that was cut off" {
  next = next_alert(:asctime)
  expect outcomes("From cut@x\nFrom : cu{next}") is [:unreadable(_), last]
    and outcomes(next) == [last]
}

test "a separator inside a separator needs a header below it, like any other" {
  expect outcomes("From cut@{next_alert(:asctime).replace("Subject: Next\n", "")}").size == 1
}

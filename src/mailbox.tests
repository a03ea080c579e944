import ./alert { Outcome }

// What came of each message, in the order of the file.
fn outcomes(file: Str) -> List<Outcome> {
  var shift = Shift.new(), unread: List<u8>? = copy file.bytes
  read_into(edit shift, () => unread.take())

  var found = shift.points.map(point => Outcome.point(point.alert))
  for skipped in shift.skipped {
    found.insert(skipped.message - 1, :unreadable(skipped.email))
  }

  found
}

fn with_line_ends(text: Str, has_crlf: Bool) -> Text {
  text.replace("\n", if has_crlf { "\r\n" } else { "\n" })
}

// The ways to write the usual date.
table Date | text: Str {
  asctime  | "Thu Jan  7 06:00:00 2027"
  zoned    | "Thu Jan 07 06:00:00 +0100 2027"
  imap     | "07-Jan-2027 06:00:00 +0000"
}

const limits = "Center line: 10\nSigma: 0.1\n"

// Each has a line that ends with a mention, and below it what could be an email's header.
table Mentioner | lead: Str          | is_in_text: Bool {
  subject       | "Subject: Alert "  | false
  glued         | "Subject: Alert"   | false
  x_field       | "X-Note: "         | false
  folded        | "Received: by\n\t" | false
  prose         | "It was sent "     | true
  indented      | "  "               | true
}

table Word | text: Str {
  line     | "Line"
  number   | "3"
  address  | "line3@x"
  dash     | "-"
}

// One word would make a whole separator.
type Words = List<Word> where it.size is 0 | 2 | 3

test "a good email is one point on its sender's chart, whatever it says short of a separator" (
  mentioner: Mentioner,
  words: Words,
  date: Date,
  has_crlf: Bool,
) {
  mention = "{mentioner.lead}From {words.map(word => "{word.text} ").join("")}{date.text}\n"
  lines = "{mention}Message-ID: <1@x>\n"
  (header, text) = if mentioner.is_in_text { ("", lines) } else { (lines, "") }
  file = "From a@x {date.text}\nDate: today\n{header}\n{text}{limits}Measurements: 10.25\n\n"
  expect outcomes(with_line_ends(file, has_crlf)) is [:point(point)]
    and point.chart.sender == "a@x"
    and point.subgroup.total.text() == "10.25"
}

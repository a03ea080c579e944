// Reads one email as a controller's alert.
import extra/mbox
import extra/mime
import ./encoded_words
import ./fields { FieldError, Fields, header_field_named }
import ./measurements { ListError }
import ./number { Fraction }
import ./zones { Subgroup }

// Each controller has its own chart, or several if it names them.
pub data Chart { sender: Text, name: Text? }

// `label` is the controller's own name or number for the subgroup.
pub data Alert {
  chart: Chart,
  label: Text?,
  subgroup: Subgroup,
  message_id: List<u8>? = none,
  subject: Text? = none,
}

// What an alert shares with its copies. Some controllers reuse a Message-ID, so that isn't enough.
pub data Identity {
  message_id: List<u8>,
  chart: Chart,
  label: Text?,
  center_line: Text,
  sigma: Text,
  mean: Fraction,
}

// Returns none if the alert has no Message-ID, and so can't be known for a copy.
pub fn Alert.identity(self) -> Identity? {
  Identity {
    message_id: try @message_id,
    chart: @chart,
    label: @label,
    center_line: @subgroup.center_line.text(),
    sigma: @subgroup.sigma.text(),
    mean: @subgroup.exact_mean(),
  }
}

pub data Unreadable { subject: Text?, reason: Text }

pub type Outcome = point(Alert) | unreadable(Unreadable)

type EmailError = malformed(Text) | cut_off | no_plain_text

fn EmailError.reason(self) -> Text {
  match self {
    :malformed(how) => "the email is malformed: {how}"
    :cut_off => "the email ends in the middle of a line, so a number may be cut short"
    :no_plain_text => "the email has no plain text, and no measurements in its header"
  }
}

// No email can make this fail, so a bad one never stops the rest from being read.
// `may_be_cut` means that the file ends with this email, and without the blank line that closes
// one.
pub fn read_message(message: mbox.Message, may_be_cut: Bool = false) -> Outcome {
  (email, problems) = mime.parse(message.bytes, mime.Limits {})
  alert = read_alert(message, may_be_cut, email, problems) catch e {
    reason = match e {
      EmailError(error) => error.reason()
      FieldError(error) => error.reason()
      ListError(error) => error.reason()
      mime.DecodeError(error) => EmailError.malformed(error.message).reason()
    }

    return :unreadable(Unreadable { subject: email.headers.get_text("subject"), reason })
  }

  :point(alert)
}

fn read_alert(
  message: mbox.Message,
  may_be_cut: Bool,
  email: mime.Part,
  problems: [mime.RecoverableError],
) -> Alert {
  if problems.first() is some(problem) { fail EmailError.malformed("{problem}") }

  // A multipart's closing boundary already shows that it's whole.
  if not email.is_multipart and message.bytes.last() is some(last) and last != '\n' {
    fail EmailError.cut_off
  }

  header_fields = email.headers.fields()
  for field in header_fields { refuse_damaged_encoding(field) }
  header = header_fields.map(field => (field.name, header_text(field)))
  var fields = Fields.of_header(header)
  text = plain_text(email)
  if may_be_cut and stops_short(email, text) { fail EmailError.cut_off }
  if text.is_blank() and fields.get(:measurements) is none { fail EmailError.no_plain_text }
  fields.merge(Fields.of_text(text))

  Alert {
    chart: Chart { sender: sender(message, email), name: fields.get(:chart) },
    label: fields.get(:subgroup),
    subgroup: fields.subgroup(),
    message_id: message_id(header_fields),
    subject: email.headers.get_text("subject"),
  }
}

// Damaged Base64 loses bytes as it's decoded. A damaged Q word loses none, and what's left of it is
// never a number, but it would be another chart's name.
fn refuse_damaged_encoding(stored: mime.Field) {
  if not stored.value.contains("=?") { return }
  field = header_field_named(stored.name) else return
  if encoded_words.has_damaged_base64(stored.value)
      or (field is :chart and encoded_words.has_damaged_q(stored.value)) {
    fail FieldError.damaged(field)
  }
}

// Unfolds and decodes a field. A line break after a comma stays, since in a list it isn't the same
// as a space.
fn header_text(field: mime.Field) -> Text {
  var value = List<u8>()
  for line in field.value.split_inclusive('\n') {
    value.extend(if line.trim_end().ends_with(",") { line } else { line.trim_end_chars(line_end) })
  }

  mime.decode_header_text(value)
}

const line_end = ascii_set("\r\n")

// Returns none if it's missing or blank. It isn't decoded, since that could make two IDs alike.
fn message_id(header: [mime.Field]) -> List<u8>? {
  field = try header.first_where(field => field.name.equals_no_case_ascii("message-id"))
  id = field.unfolded_value()
  if id.is_empty() { none } else { id }
}

// An encoding breaks lines anywhere, so the stored lines can be whole when the text's last one
// isn't. Padding marks the end of Base64.
fn stops_short(email: mime.Part, text: Str) -> Bool {
  is_padded = email.headers.transfer_encoding() is :base64 and email.body.trim_end().ends_with("=")
  not (email.is_multipart or is_padded or text.is_empty() or text.ends_with("\n"))
}

fn plain_text(email: mime.Part) -> Text {
  var texts = List<Text>()
  for part in email.body_parts("text/plain") {
    if part.headers.content_type() != "text/plain" { continue }

    // A damaged transfer encoding could drop digits, so it fails. A wrong charset can't, and often
    // spoils only a sign such as ° on some other line. `Fields` refuses a chart's name that it
    // spoils.
    _ = part.decoded_body_strict()
    decoded = part.text_lossy()
    body = decoded.trim_prefix("\u{FEFF}")
    texts.push(rejoined(body, part.headers))
  }

  texts.join("\n\n")
}

// In flowed text, a space at the end of a line marks a break that a mail program made, and one at
// the start is only padding (RFC 3676). With delsp=yes the mark isn't part of the text, so the
// break may be anywhere, even in a number.
fn rejoined(body: Str, headers: mime.Headers) -> Text {
  if headers.param_lossy("content-type", "format")?.lower_ascii() != "flowed" { return body }

  deletes_space = headers.param_lossy("content-type", "delsp")?.lower_ascii() == "yes"
  lines = body.lines()
  var text = ""
  for at, padded in lines {
    line = padded.strip_prefix(" ") else padded
    is_wrapped = line.ends_with(" ") and not lines[at..].first_items(2).any(stands_alone)
    if not is_wrapped {
      text.add("{line}\n")
    } else {
      text.add(if deletes_space { line.trim_suffix(" ") } else { line })
    }
  }

  if body.ends_with("\n") { text } else { text.trim_suffix("\n") }
}

// A signature's dashes are never joined to another line. Nor are quoted lines, which hold no
// fields.
fn stands_alone(line: Str) -> Bool { line == "-- " or line.starts_with(">") }

// If the header names nobody, the mbox's separator line does.
fn sender(message: mbox.Message, email: mime.Part) -> Text {
  mailboxes = mime.parse_mailboxes_strict(email.headers.get("from") else [])
  (mailboxes.first()?.address else message.sender).lower_ascii()
}

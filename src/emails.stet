// The mbox reader only knows the usual separator lines, so what it takes for one message may hold
// several emails. This finds them, since the later ones would be lost without a word.
import extra/mbox

// Returns the emails in a message that still has its `>From ` quoting, and undoes that.
pub fn split(message: mbox.Message) -> List<mbox.Message> {
  claim result.size > 0

  var emails = List<mbox.Message>(), sender = message.sender, start = 0
  for separator in separators(message.bytes) {
    emails.push(mbox.Message { bytes: unquoted(message.bytes[start..separator.start]), sender })
    sender = message.bytes[separator.start..separator.end].words().get(1)?.utf8_lossy() else ""
    start = separator.end
  }

  emails.push(mbox.Message { bytes: unquoted(message.bytes[start..]), sender })
  emails
}

data Separator { start: Size, end: Size }

// Prose can begin with "From " too. So a separator has to lead to an email's header, unless the
// file was cut off in it.
fn separators(bytes: [u8]) -> List<Separator> {
  var found = List<Separator>(), candidate: Separator? = none, offset = 0
  for line in bytes.split_inclusive('\n') {
    if separator_start(line) is some(at) {
      separator = Separator { start: offset + at, end: offset + line.size }
      if line.ends_with("\n") { candidate = separator } else { found.push(separator) }
    } else if candidate is some(separator) {
      if identifies_email(line) {
        found.push(separator)
        candidate = none
      } else if not is_header_line(line) {
        candidate = none
      }
    }

    offset += line.size
  }

  found
}

// A separator is in the middle of a line if it was appended to a file with no final line break.
// There it needs its usual date, and mustn't be quoted by a reply or by a field such as
// X-Mailbox-Line.
fn separator_start(line: [u8]) -> Int? {
  if line.strip_prefix("From ") is some(rest) {
    return if rest.trim_start().starts_with(":") { none } else { 0 }
  }

  at = try line.find_last_bytes("From ")
  lead = line[..at].trim_chars(quote_marks)
  if lead.is_empty() or (lead.starts_with_no_case_ascii("x-") and lead.ends_with(":")) {
    return none
  }

  messages = mbox.parse(line[at..]) catch mbox.FormatError(_) { return none }
  if messages.any(message => message.received_at is not none) { at } else { none }
}

const quote_marks = ascii_set("> \t")

fn identifies_email(line: [u8]) -> Bool {
  ["from:", "subject:", "message-id:"].any(name => line.starts_with_no_case_ascii(name))
}

fn is_header_line(line: [u8]) -> Bool {
  if line.starts_with(" ") or line.starts_with("\t") { return true }
  line.cut(':') is (name, some(_)) and not name.has(' ')
}

fn unquoted(bytes: [u8]) -> List<u8> {
  var plain = List<u8>()
  for line in bytes.split_inclusive('\n') {
    is_quoted = line.trim_start_chars(">").starts_with("From ")
    plain.extend(if is_quoted { line.strip_prefix(">") else line } else { line })
  }

  plain
}

// Where emails start and end, in the cases that the mbox reader doesn't cover.
import extra/mbox

// The reader only knows the usual separator lines, so what it takes for one message may hold
// several emails. Returns them, from a message that still has its `>From ` quoting, and undoes
// that.
pub fn split(message: mbox.Message) -> List<mbox.Message> {
  claim result.size > 0

  var emails = List<mbox.Message>(), sender = message.sender, start = 0
  for separator in separators(message.bytes) {
    emails.push(mbox.Message { bytes: unquoted(message.bytes[start..separator.start]), sender })
    sender = message.bytes[separator.start..separator.end].words().get(1)?.utf8_lossy() else ""
    start = separator.end
  }

  emails.push(mbox.Message { bytes: unquoted(message.bytes[start..]), sender })
  emails
}

data Separator { start: Size, end: Size }

// Prose can begin with "From " too. So a separator has to lead to an email's header, unless the
// file was cut off in it.
fn separators(bytes: [u8]) -> List<Separator> {
  var found = List<Separator>(), candidate: Separator? = none, offset = 0
  for line in bytes.split_inclusive('\n') {
    if separator_start(line) is some(at) {
      separator = Separator { start: offset + at, end: offset + line.size }
      if line.ends_with("\n") { candidate = separator } else { found.push(separator) }
    } else if candidate is some(separator) {
      if identifies_email(line) {
        found.push(separator)
        candidate = none
      } else if not is_header_line(line) {
        candidate = none
      }
    }

    offset += line.size
  }

  found
}

// A separator is in the middle of a line if it was appended to a file with no final line break.
// There it needs its usual form, and mustn't be quoted by a reply or by a field such as
// X-Mailbox-Line.
fn separator_start(line: [u8]) -> Int? {
  if line.strip_prefix("From ") is some(rest) {
    return if rest.trim_start().starts_with(":") { none } else { 0 }
  }

  at = try final_separator(line)
  lead = line[..at].trim_chars(quote_marks)
  if lead.is_empty() or (lead.starts_with_no_case_ascii("x-") and lead.ends_with(":")) {
    return none
  }

  at
}

// Where the usual separator that ends this text starts.
fn final_separator(text: [u8]) -> Size? {
  last = try text.find_last_bytes("From ")
  if is_usual_separator(text[last..]) { return last }

  // The sender itself may end in From.
  earlier = try text[..last].find_last_bytes("From ")
  if is_usual_separator(text[earlier..]) { earlier } else { none }
}

// That's "From ", one word and the usual date. The reader's sender is all that's before the date.
fn is_usual_separator(text: [u8]) -> Bool {
  messages = mbox.parse(text) catch mbox.FormatError(_) { return false }
  messages.any(message => message.received_at is not none and message.sender.words().count() == 1)
}

const quote_marks = ascii_set("> \t")

// A bare Measurements isn't among these, since an alert's text may have it right below prose.
fn identifies_email(line: [u8]) -> Bool {
  ["from:", "subject:", "message-id:", "x-measurements:", "content-type:"].any(
    name => line.starts_with_no_case_ascii(name)
  )
}

fn is_header_line(line: [u8]) -> Bool {
  if line.starts_with(" ") or line.starts_with("\t") { return true }

  // A multipart's boundary may have a colon, and the Content-Type below it is only a part's.
  if line.starts_with("--") { return false }
  line.cut(':') is (name, some(_)) and not name.has(' ')
}

fn unquoted(bytes: [u8]) -> List<u8> {
  var plain = List<u8>()
  for line in bytes.split_inclusive('\n') {
    is_quoted = line.trim_start_chars(">").starts_with("From ")
    plain.extend(if is_quoted { line.strip_prefix(">") else line } else { line })
  }

  plain
}

// The end of what's been read. The mbox reader drops the blank line that closes a message, and
// doesn't say whether there was one.
pub type FileEnd { size: Int = 0, last_bytes: List<u8> = [] }

pub fn FileEnd.new() -> FileEnd { FileEnd {} }

// Moves past the file's next chunk, and returns it.
pub fn FileEnd.pass(edit self, take chunk: List<u8>) -> List<u8> {
  @size += chunk.size
  @last_bytes = concat([@last_bytes, chunk.last_items(3)]).last_items(3)
  chunk
}

// Whether a message that ends at this offset ends the file, with no blank line to close it.
pub fn FileEnd.is_open_at(self, offset: Int) -> Bool {
  offset == @size and not (@last_bytes.ends_with("\n\n") or @last_bytes.ends_with("\n\r\n"))
}

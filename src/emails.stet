// Where emails start and end, in the cases that the mbox reader doesn't cover.
import extra/mbox

// The reader only knows the usual separator lines, so what it takes for one message may hold
// several emails. Returns them, from a message that still has its `>From ` quoting, and undoes
// that.
pub fn split(message: mbox.Message) -> List<mbox.Message> {
  claim result.size > 0

  var senders = senders_above(message)
  var sender = senders.pop() else panic("the message has a separator"), start = 0
  var emails = senders.map(cut_off => mbox.Message { bytes: [], sender: cut_off })
  for separator in separators(message.bytes) {
    emails.push(mbox.Message { bytes: unquoted(message.bytes[start..separator.start]), sender })
    sender = separator.sender
    start = separator.end
  }

  emails.push(mbox.Message { bytes: unquoted(message.bytes[start..]), sender })
  emails
}

// Returns the sender of each separator in the line that the reader took for this message's. There
// are several if emails were cut off in theirs. The reader calls all that's before the last date
// the sender, so that gives the line back, and any usual date will do to finish it.
fn senders_above(message: mbox.Message) -> List<Text> {
  if message.received_at is not none and message.sender.contains("From ") {
    found = separators_in("From {message.sender} Thu Jan  1 00:00:00 1970", above: "")
    if found.any(separator => separator.start > 0)
        and (message.bytes.is_empty() or starts_with_header(message.bytes)) {
      return found.map(separator => separator.sender)
    }
  }

  [message.sender]
}

data Separator { start: Size, end: Size, sender: Text }

// Prose can begin with "From " too. So a separator has to lead to an email's header, unless the
// file was cut off in it.
fn separators(bytes: [u8]) -> List<Separator> {
  var found = List<Separator>(), offset = 0, above = bytes[..0]
  for line in bytes.split_inclusive('\n') {
    in_line = separators_in(line, above, offset)
    offset += line.size
    above = line
    if not in_line.is_empty()
        and (not line.ends_with("\n") or starts_with_header(bytes[offset..])) {
      found.append(in_line)
    }
  }

  found
}

// The header ends at the next separator, though the field that was cut off there still counts.
fn starts_with_header(bytes: [u8]) -> Bool {
  var above = bytes[..0]

  // Unlike split_inclusive, this goes no further than it's asked to.
  for line in bytes.split('\n') {
    if identifies_email(line) { return true }
    if not is_header_line(line) or not separators_in(line, above).is_empty() { return false }
    above = line
  }

  false
}

// A separator is in the middle of a line if it was appended to a file with no final line break.
// What's before it is read as the end of that file would be, so it may end in a separator too.
fn separators_in(line: [u8], above: [u8], offset: Size = 0) -> List<Separator> {
  var found = List<Separator>(), end = line.size
  while last_separator_start(line[..end], above) is some(start) {
    sender = line[start..end].words().get(1)?.utf8_lossy() else ""
    found.push(Separator { start: offset + start, end: offset + end, sender })
    end = start
  }

  found.reverse()
  found
}

fn last_separator_start(line: [u8], above: [u8]) -> Size? {
  if usual_separator_start(line) is some(at) and not is_quotation(line[..at], above) { return at }

  rest = try line.strip_prefix("From ")
  if rest.trim_start().starts_with(":") { none } else { 0 }
}

// Whether a separator is only quoted, by a reply or by X-Mailbox-Line, if it has `lead` before it
// in its line. That field may be folded, so that its name is on the line above.
fn is_quotation(lead: [u8], above: [u8]) -> Bool {
  words = lead.trim_start_chars(quote_marks)
  if not words.is_empty() { return is_mailbox_line_name(words) }
  lead.has('>') or is_mailbox_line_name(above)
}

const quote_marks = ascii_set("> \t")

fn is_mailbox_line_name(text: [u8]) -> Bool {
  name = "x-mailbox-line"
  text.starts_with_no_case_ascii(name) and text[name.size..].trim() == ":"
}

// Where the usual separator that ends this text starts.
fn usual_separator_start(text: [u8]) -> Size? {
  last = try text.find_last_bytes("From ")
  if is_usual_separator(text[last..]) { return last }

  // The sender itself may end in From.
  earlier = try text[..last].find_last_bytes("From ")
  if is_usual_separator(text[earlier..]) { earlier } else { none }
}

// That's "From ", one word and the usual date. The reader's sender is all that's before the date.
fn is_usual_separator(text: [u8]) -> Bool {
  messages = mbox.parse(text) catch mbox.FormatError(_) { return false }
  messages.any(message => message.received_at is not none and message.sender.words().count() == 1)
}

// A bare Measurements isn't among these, since an alert's text may have it right below prose.
fn identifies_email(line: [u8]) -> Bool {
  ["from:", "subject:", "message-id:", "x-measurements:", "content-type:"].any(
    name => line.starts_with_no_case_ascii(name)
  )
}

fn is_header_line(line: [u8]) -> Bool {
  if line.starts_with(" ") or line.starts_with("\t") { return true }

  // A multipart's boundary may have a colon, and the Content-Type below it is only a part's.
  if line.starts_with("--") { return false }
  line.cut(':') is (name, some(_)) and not name.has(' ')
}

fn unquoted(bytes: [u8]) -> List<u8> {
  var plain = List<u8>()
  for line in bytes.split_inclusive('\n') {
    is_quoted = line.trim_start_chars(">").starts_with("From ")
    plain.extend(if is_quoted { line.strip_prefix(">") else line } else { line })
  }

  plain
}

// What starts a message, in the cases that the mbox reader misses. A separator is either of these,
// and has to have an email's header below it, unless the file was cut off in it:
//
// - At the start of a line, "From " and anything after it.
// - At the end of a line, "From ", one word and the usual date. That's how mail looks once it's
//   appended to a file with no final line break.
import extra/mbox

pub data Separator { start: Size, end: Size, sender: Text }

// Returns the separators among what the reader took for one message's lines.
pub fn find(bytes: [u8]) -> List<Separator> {
  var found = List<Separator>(), offset = 0, above = bytes[..0]
  for line in bytes.split_inclusive('\n') {
    below: [u8]? = if line.ends_with("\n") { bytes[offset + line.size..] } else { none }
    found.append(in_line(line, above, below, offset))
    offset += line.size
    above = line
  }

  found
}

// Returns the sender of each separator in the line that the reader took for this message's. There
// are several if emails were cut off in theirs. The reader calls all that's before the last date
// the sender, so that gives the line back, and any usual date will do to finish it.
pub fn opening_senders(message: mbox.Message) -> List<Text> {
  if message.received_at is not none and message.sender.contains("From ") {
    below: [u8]? = if message.bytes.is_empty() { none } else { message.bytes[..] }
    found = in_line("From {message.sender} Thu Jan  1 00:00:00 1970", above: "", below: below)
    if found.any(separator => separator.start > 0) {
      return found.map(separator => separator.sender)
    }
  }

  [message.sender]
}

// Prose can have "From " too, so what's below the line decides. That's none if the file was cut off
// in this line.
fn in_line(line: [u8], above: [u8], below: [u8]?, offset: Size = 0) -> List<Separator> {
  found = candidates(line, above, offset)
  if not found.is_empty() and below is some(rest) and not starts_with_header(rest) { return [] }
  found
}

// Returns all that looks like a separator in a line that starts at `offset`. What's before an
// appended one was once the end of the file, so it may end in another.
fn candidates(line: [u8], above: [u8], offset: Size = 0) -> List<Separator> {
  var found = List<Separator>(), end = line.size
  while find_usual_ending(line[..end]) is some(start) and not is_quoted(line[..start], above) {
    found.push(Separator.of(line[start..end], offset + start))
    end = start
  }

  if is_from_line(line[..end]) { found.push(Separator.of(line[..end], offset)) }
  found.reverse()
  found
}

fn Separator.of(text: [u8], start: Size) -> Separator {
  Separator { start, end: start + text.size, sender: text.words().get(1)?.utf8_lossy() else "" }
}

// An old header may have a space before a field's colon, so "From : a@x" is only a From field.
fn is_from_line(line: [u8]) -> Bool {
  line.strip_prefix("From ") is some(rest) and not rest.trim_start().starts_with(":")
}

// If the text ends with "From ", one word and the usual date, returns where they start.
fn find_usual_ending(text: [u8]) -> Size? {
  last = try text.find_last_bytes("From ")
  if has_word_and_date(text[last..]) { return last }

  // The sender itself may end in From.
  earlier = try text[..last].find_last_bytes("From ")
  if has_word_and_date(text[earlier..]) { earlier } else { none }
}

// The reader knows the usual dates, and its sender is all that's between "From " and the date.
fn has_word_and_date(from_line: [u8]) -> Bool {
  messages = mbox.parse(from_line) catch mbox.FormatError(_) { return false }
  messages.any(message => message.received_at is not none and message.sender.words().count() == 1)
}

// Whether a separator is only quoted, by a reply or by X-Mailbox-Line, if it has `lead` before it
// in its line. That field may be folded, so that its name is on the line above.
fn is_quoted(lead: [u8], above: [u8]) -> Bool {
  words = lead.trim_start_chars(quote_marks)
  if not words.is_empty() { return is_mailbox_line_name(words) }
  lead.has('>') or is_mailbox_line_name(above)
}

const quote_marks = ascii_set("> \t")

fn is_mailbox_line_name(text: [u8]) -> Bool {
  name = "x-mailbox-line"
  text.starts_with_no_case_ascii(name) and text[name.size..].trim() == ":"
}

// The header ends at the next separator, though the field that was cut off there still counts.
fn starts_with_header(bytes: [u8]) -> Bool {
  var above = bytes[..0]

  // Unlike split_inclusive, this goes no further than it's asked to.
  for line in bytes.split('\n') {
    if identifies_email(line) { return true }
    if not is_header_line(line) or not candidates(line, above).is_empty() { return false }
    above = line
  }

  false
}

// A bare Measurements isn't among these, since an alert's text may have it right below prose.
fn identifies_email(line: [u8]) -> Bool {
  ["from:", "subject:", "message-id:", "x-measurements:", "content-type:"].any(
    name => line.starts_with_no_case_ascii(name)
  )
}

fn is_header_line(line: [u8]) -> Bool {
  if line.starts_with(" ") or line.starts_with("\t") { return true }

  // A multipart's boundary may have a colon, and the Content-Type below it is only a part's.
  if line.starts_with("--") { return false }
  line.cut(':') is (name, some(_)) and not name.has(' ')
}

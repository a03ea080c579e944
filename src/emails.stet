// Divides one of the mbox reader's messages into the emails that it holds.
import extra/mbox
import ./separators

// The reader only knows the usual separator lines, so what it takes for one message may hold
// several emails. Returns them, from a message that still has its `>From ` escapes, and undoes
// those.
pub fn split(message: mbox.Message) -> List<mbox.Message> {
  claim result.size > 0

  var senders = separators.opening_senders(message)
  var sender = senders.pop() else panic("the message has a separator"), start = 0
  var emails = senders.map(cut_off => mbox.Message { bytes: [], sender: cut_off })
  for separator in separators.find(message.bytes) {
    emails.push(mbox.Message { bytes: unescaped(message.bytes[start..separator.start]), sender })
    sender = separator.sender
    start = separator.end
  }

  emails.push(mbox.Message { bytes: unescaped(message.bytes[start..]), sender })
  emails
}

// An mbox escapes a line that starts with "From ", or with > marks and "From ", by adding a >.
fn unescaped(bytes: [u8]) -> List<u8> {
  var plain = List<u8>()
  for line in bytes.split_inclusive('\n') {
    is_escaped = line.trim_start_chars(">").starts_with("From ")
    plain.extend(if is_escaped { line.strip_prefix(">") else line } else { line })
  }

  plain
}

// Reads an mbox's messages into a shift.
import system
import extra/mbox
import ./alert
import ./emails
import ./file_end { FileEnd }
import ./shift { Shift }

// `source` returns the file's next chunk, or none at its end.
pub fn read_into<E>(edit shift: Shift, source: fn() -> List<u8>? fails E) {
  // The file is read to its end, and the shift gains as many messages as were found in it.
  claim if succeeds {
    last mbox.Reader.next returned none
      and emails.split.calls.size == mbox.Reader.next.calls.size - 1
      and shift.message_count() == old shift.message_count() + emails_found()
  }

  claim shift.has_start_of(old shift)

  var reader = mbox.Reader.new()

  // Neither one huge email nor a wrong Content-Length may hide the messages after it.
  reader.max_message_bytes = system.no_limit
  reader.trusts_content_length = false
  reader.keeps_quoting = true  // `emails.split` has to see which From lines were escaped.
  var end = FileEnd.new()
  while reader.next(() => end.pass(try source())) is some(message) {
    invariant emails.split.calls.size == mbox.Reader.next.calls.size
    invariant shift.message_count() == old shift.message_count() + emails_found()

    found = emails.split(message)
    for at, email in found {
      invariant shift.message_count()
        == old shift.message_count() + emails_found() - found.size + at

      may_be_cut = at == found.size - 1 and end.is_open_at(reader.offset())
      shift.add(alert.read_message(email, may_be_cut))
    }
  }
}

spec fn emails_found() -> Int { emails.split.calls.sum(call => call.result?.size else 0) }

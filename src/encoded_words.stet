// Finds damage in a header's encoded words, such as `=?utf-8?B?MTAuMA==?=` (RFC 2047).
// `mime.decode_header_text` is for display, so it passes over that and says nothing.
import codec

pub fn has_damaged_base64(value: [u8]) -> Bool {
  words_in(value, encoding: "B").any(word => not (word.is_closed and is_base64(word.text)))
}

pub fn has_damaged_q(value: [u8]) -> Bool {
  words_in(value, encoding: "Q").any(word => not (word.is_closed and is_q(word.text)))
}

// The text goes as far as the next question mark, whether or not that closes the word.
data Word { text: [u8], is_closed: Bool }

fn words_in(value: [u8], encoding: Str) -> List<Word> {
  var words = List<Word>()
  parts = value.split('?').list()
  for at in 3..parts.size {
    [before, charset, letter, text] = parts[at - 3..=at] else panic("that's four parts")

    // Padding and the end of a word, as in ==?=, don't start another.
    if before.ends_with("=")
        and not charset.starts_with("=")
        and letter.equals_no_case_ascii(encoding) {
      words.push(Word { text, is_closed: closes_word(parts[at + 1..]) })
    }
  }

  words
}

// A word ends with ?=. But in ?==?= the first question mark is a stray one, before the padding.
fn closes_word(following: [[u8]]) -> Bool {
  match following {
    [padding, end, ..] if padding.all(byte => byte == '=') and end.starts_with("=") => false
    [end, ..] => end.starts_with("=")
    [] => false
  }
}

// Whether an encoder could have written this, apart from any padding that it lacks.
fn is_base64(text: [u8]) -> Bool {
  bytes = codec.from_base64(text.trim_end_chars("=")) else return false
  codec.base64(bytes).bytes.starts_with(text)
}

// Each = has two hex digits after it.
fn is_q(text: [u8]) -> Bool {
  text.split('=').list()[1..].all(rest => rest.size >= 2 and codec.from_hex(rest[..2]) is not none)
}

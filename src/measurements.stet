// Reads a list of measurements: how far it goes, and what separates its items.
import ./number { Number }

pub type ListError = may_be_one_number(Text) | interrupted(Text)

pub fn ListError.reason(self) -> Text {
  match self {
    :may_be_one_number(list) => "Measurements has \"{list}\", which may be one number"
    :interrupted(line) => "Measurements may go on after a gap, at \"{line}\""
  }
}

// Returns the rest of a list, from the lines that follow its first. Mail programs wrap long lines,
// so it goes on until something clearly ends it: a blank line, a signature or a `Name: value` line.
pub fn continuation(following: [Str]) -> Text {
  end = following.find_where(ends_list) else following.size

  // If more numbers come next, that may have been only a gap, such as a reading that's missing.
  next = following[end..].first_where(line => not ends_list(line) or heads_numbers(line))
  if next is some(line) and is_only_numbers(line) { fail ListError.interrupted(line.trim()) }

  following[..end].join("\n")
}

fn ends_list(line: Str) -> Bool {
  text = line.trim()
  text == "" or text == "--" or (text.has(':') and text[0] is not '0'..='9' | '+' | '-' | '.')
}

// The numbers below a line such as "History:" or "History: 1 2" are that line's own.
fn heads_numbers(line: Str) -> Bool {
  line.cut(':').1 is some(value) and (value.is_blank() or is_only_numbers(value))
}

const list_separators = ascii_set(" \t\r,;")

fn is_only_numbers(text: Str) -> Bool {
  words = text.split_in(list_separators).filter(word => not word.is_empty())
  not words.is_empty() and words.all(is_number)
}

// Returns the list on one line, for `items`. A comma with no space after it may be a decimal comma,
// or set off thousands, and is only sure to separate numbers that have decimal points. All that
// follows from that is here.
pub fn on_one_line(written: Str) -> Text {
  // Such numbers may be wrapped after a comma, as in "1.5,2.5," above "3.5".
  lines = written.trim().split('\n').map(line => line.trim())
  if lines.size > 1 {
    unwrapped = lines.join("\n").replace(",\n", ",")
    if unwrapped.split(',').all(item => item.has('.') and is_number(item)) { return unwrapped }
  }

  // Any other line break is a space. So "10,1," above "10,2" has two kinds of separator, and an
  // item that isn't a number.
  list = written.words().list().join(" ")

  // A lone "10,1" or "1,201.5" would pass for two numbers.
  if list.cut(',') is (left, some(right))
      and is_number(left)
      and is_number(right)
      and not (left.has('.') and right.has('.')) {
    fail ListError.may_be_one_number(list)
  }

  list
}

// A list has one kind of separator throughout, which is the first of these that it has.
pub fn items(list: Str) -> List<Str> {
  separator = [";", ", ", ","].first_where(candidate => list.contains(candidate)) else " "
  list.split_text(separator).map(item => item.trim())
}

// Whether two lists have the same numbers, however they're written.
pub fn are_equal(a: Str, b: Str) -> Bool { canonical_items(a) == canonical_items(b) }

fn canonical_items(list: Str) -> List<Text> {
  items(list).map(item => Number.parse(item)?.text() else item)
}

fn is_number(text: Str) -> Bool { Number.parse(text) is not none }

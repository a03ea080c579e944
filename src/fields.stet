// The `Name: value` fields of an alert. Anything doubtful is refused, since a mean of the wrong
// numbers would look just like a real point.
import ./number { Number }
import ./zones { Subgroup }

pub table Field | title: Str {
  measurements  | "Measurements"
  center_line   | "Center line"
  sigma         | "Sigma"
  subgroup      | "Subgroup"
  chart         | "Chart"
}

// Case, spaces, hyphens and underscores don't matter in a name.
fn field_named(name: Str) -> Field? {
  match name.trim().lower_ascii().replace(" ", "").replace("-", "").replace("_", "") {
    "measurements" => :measurements
    "centerline" | "centreline" => :center_line
    "sigma" => :sigma
    "subgroup" => :subgroup
    "chart" => :chart
    else => none
  }
}

// In a header, a name may have X- before it.
pub fn header_field_named(name: Str) -> Field? { field_named(name.lower_ascii().trim_prefix("x-")) }

pub type FieldError =
  | missing(Field)
  | damaged(Field)
  | repeated(Field)
  | conflicting(Field)
  | not_a_number(Field, Text)
  | may_be_one_number(Text)
  | interrupted(Text)
  | sigma_not_positive

pub fn FieldError.reason(self) -> Text {
  match self {
    :missing(field) => "no value for {field.title}"
    :damaged(field) => "{field.title} has a damaged encoding"
    :repeated(field) => "{field.title} is given more than once"
    :conflicting(field) => "the header and the text disagree about {field.title}"
    :not_a_number(field, text) => "{field.title} has \"{text}\" where a number should be"
    :may_be_one_number(list) => "Measurements has \"{list}\", which may be one number"
    :interrupted(line) => "Measurements may go on after a gap, at \"{line}\""
    :sigma_not_positive => "Sigma isn't above zero"
  }
}

pub type Fields { values: Map<Field, Text> }

// Reads the fields in an email's text, and ignores its other lines.
pub fn Fields.of_text(text: Str) -> Fields {
  var fields = Fields { values: Map() }
  lines = text.lines()
  for at, line in lines {
    (name, some(value)) = line.cut(':') else continue
    field = field_named(name) else continue
    if field is :measurements {
      fields.add(field, "{value}\n{wrapped_measurements(lines[at + 1..])}")
    } else {
      fields.add(field, value)
    }
  }

  fields
}

// Reads the fields in an email's header.
pub fn Fields.of_header(header: [(Str, Text)]) -> Fields {
  var fields = Fields { values: Map() }
  for (name, value) in header {
    if header_field_named(name) is some(field) { fields.add(field, value) }
  }

  fields
}

// A field that's in both has to be the same in both.
pub fn Fields.merge(edit self, other: Fields) {
  for field in Field.all {
    value = other.get(field) else continue
    if @get(field) is some(own) and not field.values_agree(own, value) {
      fail FieldError.conflicting(field)
    }

    @values[field] = value
  }
}

// Numbers agree if they're equal, however they're written.
fn Field.values_agree(self, a: Str, b: Str) -> Bool {
  if self is :subgroup | :chart { return a == b }
  canonical_numbers(a) == canonical_numbers(b)
}

fn canonical_numbers(list: Str) -> List<Text> {
  split_measurements(list).map(item => Number.parse(item)?.text() else item)
}

// Mail programs wrap long lines, so the measurements go on until something clearly ends them: a
// blank line, a signature or another `Name: value` line.
fn wrapped_measurements(following: [Str]) -> Text {
  end = following.find_where(ends_list) else following.size

  // If more numbers come next, that may have been only a gap, such as a reading that's missing.
  next = following[end..].first_where(line => not ends_list(line) or heads_numbers(line))
  if next is some(line) and is_only_numbers(line) { fail FieldError.interrupted(line.trim()) }

  following[..end].join("\n")
}

fn ends_list(line: Str) -> Bool {
  text = line.trim()
  text == "" or text == "--" or (text.has(':') and text[0] is not '0'..='9' | '+' | '-' | '.')
}

// The numbers below a line such as "History:" or "History: 1 2" are that line's own.
fn heads_numbers(line: Str) -> Bool {
  line.cut(':').1 is some(value) and (value.is_blank() or is_only_numbers(value))
}

const list_separators = ascii_set(" \t\r,;")

fn is_only_numbers(text: Str) -> Bool {
  items = text.split_in(list_separators).filter(item => not item.is_empty())
  not items.is_empty() and items.all(is_number)
}

fn Fields.add(edit self, field: Field, value: Str) {
  // U+FFFD stands for any bytes that couldn't be decoded, so it could make two charts' names alike.
  if field is :chart and value.contains("\u{FFFD}") { fail FieldError.damaged(field) }
  if @values.has(field) { fail FieldError.repeated(field) }
  @values[field] = if field is :measurements { list_on_one_line(value) } else { on_one_line(value) }
}

fn on_one_line(value: Str) -> Text { value.words().list().join(" ") }

// A comma with no space after it could be a decimal comma, or set off thousands. It's only sure to
// separate if the numbers around it have decimal points.
fn list_on_one_line(value: Str) -> Text {
  lines = value.trim().split('\n').map(line => line.trim())
  if lines.size > 1 {
    unwrapped = lines.join("\n").replace(",\n", ",")
    if unwrapped.split(',').all(is_number_with_point) { return unwrapped }
  }

  list = on_one_line(value)
  if may_be_one_number(list) { fail FieldError.may_be_one_number(list) }
  list
}

fn may_be_one_number(list: Str) -> Bool {
  (left, some(right)) = list.cut(',') else return false
  is_number(left) and is_number(right) and not (left.has('.') and right.has('.'))
}

fn is_number(text: Str) -> Bool { Number.parse(text) is not none }

fn is_number_with_point(text: Str) -> Bool { text.has('.') and is_number(text) }

// Returns none if the field is missing or blank.
pub fn Fields.get(self, field: Field) -> Text? {
  value = try @values.get(field)
  if value.is_empty() { none } else { value }
}

fn Fields.required(self, field: Field) -> Text { @get(field) else fail FieldError.missing(field) }

pub fn Fields.subgroup(self) -> Subgroup {
  list = @required(:measurements)
  measurements = split_measurements(list).map(text => parse_number(:measurements, text))
  center_line = parse_number(:center_line, @required(:center_line))
  sigma = parse_number(:sigma, @required(:sigma))
  if sigma.units.sign() <= 0 { fail FieldError.sigma_not_positive }

  Subgroup.of(measurements, center_line, sigma)
}

// A list has one kind of separator throughout. That way, decimal commas as in "10,1, 10,2" are
// refused, and not read as four measurements.
fn split_measurements(list: Str) -> List<Str> {
  separator = [";", ", ", ","].first_where(candidate => list.contains(candidate)) else " "
  list.split_text(separator).map(item => item.trim())
}

fn parse_number(field: Field, text: Str) -> Number {
  Number.parse(text) else fail FieldError.not_a_number(field, text)
}

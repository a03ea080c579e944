// The `Name: value` fields of an alert. Anything doubtful is refused, since a mean of the wrong
// numbers would look just like a real point.
import ./measurements
import ./number { Number }
import ./zones { Subgroup }

pub table Field | title: Str     | kind: Kind {
  measurements  | "Measurements" | :list
  center_line   | "Center line"  | :number
  sigma         | "Sigma"        | :number
  subgroup      | "Subgroup"     | :label
  chart         | "Chart"        | :chart_name
}

// What a field holds. It decides how the value is read and compared.
pub type Kind = list | number | label | chart_name

// U+FFFD stands for any bytes that couldn't be decoded, so it could make two charts' names alike.
fn Kind.is_damaged(self, written: Str) -> Bool {
  self is :chart_name and written.contains("\u{FFFD}")
}

fn Kind.on_one_line(self, written: Str) -> Text {
  match self {
    :list => measurements.on_one_line(written)
    :number | :label | :chart_name => written.words().list().join(" ")
  }
}

fn Kind.values_agree(self, a: Str, b: Str) -> Bool {
  match self {
    :list | :number => measurements.are_equal(a, b)
    :label | :chart_name => a == b
  }
}

// Case, spaces, hyphens and underscores don't matter in a name.
fn field_named(name: Str) -> Field? {
  match name.trim().lower_ascii().replace(" ", "").replace("-", "").replace("_", "") {
    "measurements" => :measurements
    "centerline" | "centreline" => :center_line
    "sigma" => :sigma
    "subgroup" => :subgroup
    "chart" => :chart
    else => none
  }
}

// In a header, a name may have X- before it.
pub fn header_field_named(name: Str) -> Field? { field_named(name.lower_ascii().trim_prefix("x-")) }

pub type FieldError =
  | missing(Field)
  | damaged(Field)
  | repeated(Field)
  | conflicting(Field)
  | not_a_number(Field, Text)
  | sigma_not_positive

pub fn FieldError.reason(self) -> Text {
  match self {
    :missing(field) => "no value for {field.title}"
    :damaged(field) => "{field.title} has a damaged encoding"
    :repeated(field) => "{field.title} is given more than once"
    :conflicting(field) => "the header and the text disagree about {field.title}"
    :not_a_number(field, text) => "{field.title} has \"{text}\" where a number should be"
    :sigma_not_positive => "Sigma isn't above zero"
  }
}

pub type Fields { values: Map<Field, Text> }

// Reads the fields in an email's text, and ignores its other lines.
pub fn Fields.of_text(text: Str) -> Fields {
  var fields = Fields { values: Map() }
  lines = text.lines()
  for at, line in lines {
    (name, some(value)) = line.cut(':') else continue
    field = field_named(name) else continue
    if field.kind is :list {
      fields.add(field, "{value}\n{measurements.continuation(lines[at + 1..])}")
    } else {
      fields.add(field, value)
    }
  }

  fields
}

// Reads the fields in an email's header.
pub fn Fields.of_header(header: [(Str, Text)]) -> Fields {
  var fields = Fields { values: Map() }
  for (name, value) in header {
    if header_field_named(name) is some(field) { fields.add(field, value) }
  }

  fields
}

fn Fields.add(edit self, field: Field, written: Str) {
  if field.kind.is_damaged(written) { fail FieldError.damaged(field) }
  if @values.has(field) { fail FieldError.repeated(field) }
  @values[field] = field.kind.on_one_line(written)
}

// A field that's in both has to be the same in both.
pub fn Fields.merge(edit self, other: Fields) {
  for field in Field.all {
    value = other.get(field) else continue
    if @get(field) is some(own) and not field.kind.values_agree(own, value) {
      fail FieldError.conflicting(field)
    }

    @values[field] = value
  }
}

// Returns none if the field is missing or blank.
pub fn Fields.get(self, field: Field) -> Text? {
  value = try @values.get(field)
  if value.is_empty() { none } else { value }
}

fn Fields.required(self, field: Field) -> Text { @get(field) else fail FieldError.missing(field) }

pub fn Fields.subgroup(self) -> Subgroup {
  list = @required(:measurements)
  readings = measurements.items(list).map(text => parse_number(:measurements, text))
  center_line = parse_number(:center_line, @required(:center_line))
  sigma = parse_number(:sigma, @required(:sigma))
  if sigma.units.sign() <= 0 { fail FieldError.sigma_not_positive }

  Subgroup.of(readings, center_line, sigma)
}

fn parse_number(field: Field, text: Str) -> Number {
  Number.parse(text) else fail FieldError.not_a_number(field, text)
}

pub const limits = "Center line: 10\nSigma: 0.1\n"

pub fn subgroup_of(text: Str) -> Subgroup { Fields.of_text(text).subgroup() }

test "fields are found among other lines, however their names are spelled" {
  name = each("Center line", "CENTERLINE", "  centre_line ", "Center-Line")
  fields = Fields.of_text(
    "Hello,\r\nSubgroup:  7 A \r\n{name}: -4\r\n3 sigma: 6\r\nSigma:2\r\nChart:\r\nMeasurements: 1"
  )
  expect fields.subgroup().center_line.text() == "-4"
  expect fields.subgroup().sigma.text() == "2"
  expect fields.get(:subgroup) == "7 A"
  expect fields.get(:chart) is none
}

test "missing, repeated and impossible fields are refused" {
  expect subgroup_of(limits + each("", "Measurements:", "> Measurements: 1")) fails :missing(
    :measurements
  )
  expect subgroup_of("Measurements: 1\nSigma: 1") fails :missing(:center_line)
  expect subgroup_of("Measurements: 1\nCenter line: 1") fails :missing(:sigma)
  expect subgroup_of("{limits}Measurements: 1\nMeasurements: 1") fails :repeated(:measurements)
  expect subgroup_of(
    "Measurements: 1\nCenter line: 1\nSigma: " + each("0.0", "-1")
  ) fails :sigma_not_positive
}

test "no field may be given twice, or differ between the header and the text" {
  field = each(Field.all)
  expect Fields.of_text("{field.title}: 1\n{field.title}: 1") fails FieldError.repeated(_)

  var fields = Fields.of_text("{field.title}: 1")
  expect fields.merge(Fields.of_text("{field.title}: 2")) fails FieldError.conflicting(_)
}

table Notation   | suffix: Str {
  plain          | ""
  trailing_zeros | ".00"
  exponent       | "0E-1"
}

type Small = Int where -1 <= it <= 1
type Written = List<(Small, Notation)> where 1 <= it.size <= 2

fn field_with(field: Field, numbers: Written, separator: Str) -> Fields {
  list = numbers.map(((value, notation)) => "{value}{notation.suffix}").join(separator)
  Fields.of_text("{field.title}: {list}")
}

test "the header and the text agree just when their numbers are equal" (a: Written, b: Written) {
  field = each(Field.measurements, :center_line, :sigma)
  var fields = field_with(field, a, ", ")
  other = field_with(field, b, each(", ", ";"))
  if a.map(number => number.0) == b.map(number => number.0) {
    fields.merge(other)
  } else {
    expect fields.merge(other) fails FieldError.conflicting(_)
  }
}

test "names aren't compared as numbers" {
  field = each(Field.chart, :subgroup)
  var fields = Fields.of_text("{field.title}: 1.1")
  expect fields.merge(Fields.of_text("{field.title}: 1.10")) fails FieldError.conflicting(_)
}

pub fn reason_for(text: Str) -> Text {
  _ = subgroup_of(text) catch e {
    return match e {
      FieldError(error) => error.reason()
      measurements.ListError(error) => error.reason()
    }
  }

  "readable"
}

test "a field that's both repeated and doubtful has one reason" {
  expect reason_for("Chart: Bore\nChart: \u{FFFD}") == "Chart has a damaged encoding"
  expect reason_for("Measurements: 1\nMeasurements: 10,1") == "Measurements is given more than once"
  expect reason_for("Measurements: 1\nMeasurements: 1\n\n2")
    == "Measurements may go on after a gap, at \"2\""
}

test reason_for {
  "Measurements: 1\nSigma: 1"                 => "no value for Center line"
  "Measurements: 1\nCenter line: x\nSigma: 1" => "Center line has \"x\" where a number should be"
  "Measurements: 1\nCenter line: 1\nSigma: y" => "Sigma has \"y\" where a number should be"
  "Measurements: 1\nCenter line: 1\nSigma: 0" => "Sigma isn't above zero"
  "Measurements: 1; 2, 3\nCenter line: 1"     => "Measurements has \"2, 3\" where a number should be"
}

const limits = "Center line: 10\nSigma: 0.1\n"

fn subgroup_of(text: Str) -> Subgroup { Fields.of_text(text).subgroup() }

fn total_and_count(measurements: Str) -> Text {
  subgroup = subgroup_of("{limits}Measurements: {measurements}")
  "{subgroup.total.text()}/{subgroup.count}"
}

test "fields are found among other lines, however their names are spelled" {
  name = each("Center line", "CENTERLINE", "  centre_line ", "Center-Line")
  fields = Fields.of_text(
    "Hello,\r\nSubgroup:  7 A \r\n{name}: -4\r\n3 sigma: 6\r\nSigma:2\r\nChart:\r\nMeasurements: 1"
  )
  expect fields.subgroup().center_line.text() == "-4"
  expect fields.subgroup().sigma.text() == "2"
  expect fields.get(:subgroup) == "7 A"
  expect fields.get(:chart) is none
}

test "measurements are read in each way that they can be listed" {
  list = each("1.5, 2, -3", "1.5,2,-3", "1.5; 2;-3", "1.5  2\t-3", "1.5, 2,\n-3", "\n 1.5\n 2\n -3")
  ending = each("", "\n", "\n\n4 parts", "\nOperator: 4", "\n-- \nLine 4")
  expect total_and_count(list + ending) == "0.5/3"
}

test "a doubtful list is refused whole" {
  list = each(
    "1, ERR, 3",
    "1, , 3",
    "1, 2,",
    "1 2 mm",
    "1\nNaN\n3",
    "1 2\n3 Operator: Ann",
    "10,1 10,2",
    "10,1, 10,2",
    "10,1; 10,2",
    "10,1\n10,2",
    "1,234.5, 1,234.6",
  )
  expect total_and_count(list) fails FieldError.not_a_number(:measurements, _)
}

test "measurements aren't dropped for coming after a gap in the list" {
  expect reason_for("{limits}Measurements:\n10.4\n{each("", "--", "ERR: probe 2")}\n9.6\n")
    == "Measurements may go on after a gap, at \"9.6\""
}

test "numbers that belong to something else don't spoil the list" {
  rest = each("History:\n4 5", "History: 2, 3,\n4, 5", "\nHistory\n4 5", "-- \nAnn\n555 0100")
  expect total_and_count("1\n{rest}") == "1/1"
}

table Gap    | lines: Str {
  line_break | "\n"
  blank      | "\n\n"
  several    | "\r\n \r\n--\r\n\r\n"
  no_reading | "\n--\n"
  fault      | "\nERR: probe 2\n"
}

type Rows = List<(Gap, Hundredths)> where it.size > 0

test "a list of several rows is counted whole or refused, whatever is between them" (rows: Rows) {
  separator = each(" ", ", ", ";", ",")
  var text = "{limits}Measurements:", count = 0
  for (gap, values) in rows {
    if count > 0 { text.add(separator.trim() + gap.lines) }
    text.add(values.map(value => "{value}e-2").join(separator))
    count += values.size
  }

  subgroup = subgroup_of(text) catch _ {
    expect separator == "," or rows[1..].any(row => row.0 is not :line_break)
    return
  }

  expect subgroup.count == count
}

test "missing, repeated and impossible fields are refused" {
  expect subgroup_of(limits + each("", "Measurements:", "> Measurements: 1")) fails :missing(
    :measurements
  )
  expect subgroup_of("Measurements: 1\nSigma: 1") fails :missing(:center_line)
  expect subgroup_of("Measurements: 1\nCenter line: 1") fails :missing(:sigma)
  expect subgroup_of("{limits}Measurements: 1\nMeasurements: 1") fails :repeated(:measurements)
  expect subgroup_of(
    "Measurements: 1\nCenter line: 1\nSigma: " + each("0.0", "-1")
  ) fails :sigma_not_positive
}

type Hundredths = List<i16> where it.size > 0

test "every measurement of a long list is counted" (values: Hundredths) {
  items = List.filled(20, values).flat_map(list => list.map(value => "{value}e-2"))
  list = items.join(each(", ", ",", ";", " ; ", " ", "\n", ",\n", ";\n"))
  subgroup = subgroup_of("{limits}Measurements: {list}")
  expect subgroup.count == items.size
  expect subgroup.total.units_at(2).to_int() == 20 * values.sum(value => Int(value))
}

test "a wrapped line that starts like a number isn't dropped for having a colon" {
  start = each("2", "+2", "-2", ".2")
  expect total_and_count("1\n{start} at 06:00") fails FieldError.not_a_number(:measurements, _)
}

// This could be "10,1, 10,2" with decimal commas, wrapped at its space.
test "a wrapped list is refused if only some of its commas have a space or a line break" {
  expect total_and_count("10,1,\n10,2") fails FieldError.not_a_number(:measurements, "10,1")
}

test "space at the ends of a wrapped list's lines doesn't matter" {
  list = each("\n1.5,2.5,\n3.5", "1.5,2.5, \r\n\t3.5 \r\n", "1.5,\n  2.5,3.5\n\nBye")
  expect total_and_count(list) == "7.5/3"
}

test "decimal points don't excuse a wrapped list's other faults" {
  list = each(
    "1.5,2.5, 3.5",
    "1.5,2.5,\n3.5, 4.5",
    "1.5,2.5,\n3.5\n4.5",
    "1.5,2.5,\n3.5,",
    "1.5,2.5,\n3.5,n.a.",
  )
  expect total_and_count(list) fails FieldError.not_a_number(:measurements, "1.5,2.5")
}

test "two numbers that are plainly apart need no decimal points" {
  expect total_and_count(each("10, 1", "10 ,1", "10,\n1", "10\n,1", "10;1", "10 1")) == "11/2"
  expect total_and_count("10,ERR") fails FieldError.not_a_number(:measurements, "ERR")
}

test "no field may be given twice, or differ between the header and the text" {
  field = each(Field.all)
  expect Fields.of_text("{field.title}: 1\n{field.title}: 1") fails FieldError.repeated(_)

  var fields = Fields.of_text("{field.title}: 1")
  expect fields.merge(Fields.of_text("{field.title}: 2")) fails FieldError.conflicting(_)
}

table Notation   | suffix: Str {
  plain          | ""
  trailing_zeros | ".00"
  exponent       | "0E-1"
}

type Small = Int where -1 <= it <= 1
type Written = List<(Small, Notation)> where 1 <= it.size <= 2

fn field_with(field: Field, numbers: Written, separator: Str) -> Fields {
  list = numbers.map(((value, notation)) => "{value}{notation.suffix}").join(separator)
  Fields.of_text("{field.title}: {list}")
}

test "the header and the text agree just when their numbers are equal" (a: Written, b: Written) {
  field = each(Field.measurements, :center_line, :sigma)
  var fields = field_with(field, a, ", ")
  other = field_with(field, b, each(", ", ";"))
  if a.map(number => number.0) == b.map(number => number.0) {
    fields.merge(other)
  } else {
    expect fields.merge(other) fails FieldError.conflicting(_)
  }
}

test "names aren't compared as numbers" {
  field = each(Field.chart, :subgroup)
  var fields = Fields.of_text("{field.title}: 1.1")
  expect fields.merge(Fields.of_text("{field.title}: 1.10")) fails FieldError.conflicting(_)
}

fn reason_for(text: Str) -> Text {
  _ = subgroup_of(text) catch e { return e.reason() }
  "readable"
}

test "a field that's both repeated and doubtful has one reason" {
  expect reason_for("Chart: Bore\nChart: \u{FFFD}") == "Chart has a damaged encoding"
  expect reason_for("Measurements: 1\nMeasurements: 10,1") == "Measurements is given more than once"
  expect reason_for("Measurements: 1\nMeasurements: 1\n\n2")
    == "Measurements may go on after a gap, at \"2\""
}

test reason_for {
  "Measurements: 1\nSigma: 1"                 => "no value for Center line"
  "Measurements: 1\nCenter line: x\nSigma: 1" => "Center line has \"x\" where a number should be"
  "Measurements: 1\nCenter line: 1\nSigma: y" => "Sigma has \"y\" where a number should be"
  "Measurements: 1\nCenter line: 1\nSigma: 0" => "Sigma isn't above zero"
  "Measurements: 1; 2, 3\nCenter line: 1"     => "Measurements has \"2, 3\" where a number should be"
}

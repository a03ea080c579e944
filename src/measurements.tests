// Each list is read as an alert's text would give it.
import ./fields { FieldError, limits, reason_for, subgroup_of }

fn total_and_count(measurements: Str) -> Text {
  subgroup = subgroup_of("{limits}Measurements: {measurements}")
  "{subgroup.total.text()}/{subgroup.count}"
}

test "measurements are read in each way that they can be listed" {
  list = each("1.5, 2, -3", "1.5,2,-3", "1.5; 2;-3", "1.5  2\t-3", "1.5, 2,\n-3", "\n 1.5\n 2\n -3")
  ending = each("", "\n", "\n\n4 parts", "\nOperator: 4", "\n-- \nLine 4")
  expect total_and_count(list + ending) == "0.5/3"
}

test "a doubtful list is refused whole" {
  list = each(
    "1, ERR, 3",
    "1, , 3",
    "1, 2,",
    "1 2 mm",
    "1\nNaN\n3",
    "1 2\n3 Operator: Ann",
    "10,1 10,2",
    "10,1, 10,2",
    "10,1; 10,2",
    "10,1\n10,2",
    "1,234.5, 1,234.6",
  )
  expect total_and_count(list) fails FieldError.not_a_number(:measurements, _)
}

test "measurements aren't dropped for coming after a gap in the list" {
  expect reason_for("{limits}Measurements:\n10.4\n{each("", "--", "ERR: probe 2")}\n9.6\n")
    == "Measurements may go on after a gap, at \"9.6\""
}

test "numbers that belong to something else don't spoil the list" {
  rest = each("History:\n4 5", "History: 2, 3,\n4, 5", "\nHistory\n4 5", "-- \nAnn\n555 0100")
  expect total_and_count("1\n{rest}") == "1/1"
}

table Gap    | lines: Str {
  line_break | "\n"
  blank      | "\n\n"
  several    | "\r\n \r\n--\r\n\r\n"
  no_reading | "\n--\n"
  fault      | "\nERR: probe 2\n"
}

type Rows = List<(Gap, Hundredths)> where it.size > 0

test "a list of several rows is counted whole or refused, whatever is between them" (rows: Rows) {
  separator = each(" ", ", ", ";", ",")
  var text = "{limits}Measurements:", count = 0
  for (gap, values) in rows {
    if count > 0 { text.add(separator.trim() + gap.lines) }
    text.add(values.map(value => "{value}e-2").join(separator))
    count += values.size
  }

  subgroup = subgroup_of(text) catch _ {
    expect separator == "," or rows[1..].any(row => row.0 is not :line_break)
    return
  }

  expect subgroup.count == count
}

type Hundredths = List<i16> where it.size > 0

test "every measurement of a long list is counted" (values: Hundredths) {
  items = List.filled(20, values).flat_map(list => list.map(value => "{value}e-2"))
  list = items.join(each(", ", ",", ";", " ; ", " ", "\n", ",\n", ";\n"))
  subgroup = subgroup_of("{limits}Measurements: {list}")
  expect subgroup.count == items.size
  expect subgroup.total.units_at(2).to_int() == 20 * values.sum(value => Int(value))
}

test "a wrapped line that starts like a number isn't dropped for having a colon" {
  start = each("2", "+2", "-2", ".2")
  expect total_and_count("1\n{start} at 06:00") fails FieldError.not_a_number(:measurements, _)
}

// This could be "10,1, 10,2" with decimal commas, wrapped at its space.
test "a wrapped list is refused if only some of its commas have a space or a line break" {
  expect total_and_count("10,1,\n10,2") fails FieldError.not_a_number(:measurements, "10,1")
}

test "space at the ends of a wrapped list's lines doesn't matter" {
  list = each("\n1.5,2.5,\n3.5", "1.5,2.5, \r\n\t3.5 \r\n", "1.5,\n  2.5,3.5\n\nBye")
  expect total_and_count(list) == "7.5/3"
}

test "decimal points don't excuse a wrapped list's other faults" {
  list = each(
    "1.5,2.5, 3.5",
    "1.5,2.5,\n3.5, 4.5",
    "1.5,2.5,\n3.5\n4.5",
    "1.5,2.5,\n3.5,",
    "1.5,2.5,\n3.5,n.a.",
  )
  expect total_and_count(list) fails FieldError.not_a_number(:measurements, "1.5,2.5")
}

test "two numbers that are plainly apart need no decimal points" {
  expect total_and_count(each("10, 1", "10 ,1", "10,\n1", "10\n,1", "10;1", "10 1")) == "11/2"
  expect total_and_count("10,ERR") fails FieldError.not_a_number(:measurements, "ERR")
}

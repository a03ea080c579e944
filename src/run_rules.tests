// Each word is a point. +2 is beyond two sigma above the center line, and = is on the line.
fn zones_of(words: Str) -> List<Zone> {
  words.words().map(word => {
    if word == "=" { return Zone.on_center_line }
    sigmas = word[1..].to_int() else panic("{word} isn't a zone")
    Zone.beyond(if word.starts_with("+") { :above } else { :below }, sigmas)
  })
}

fn above(rule: Rule, words: Str) -> List<List<Size>> { find_signals(rule, :above, zones_of(words)) }

test "one point beyond three sigma" {
  expect above(:one_point, "+2 +3 +3 -3") == [[1], [2]]
  expect find_signals(:one_point, :below, zones_of("+2 +3 +3 -3")) == [[3]]
}

test "two of three beyond two sigma on one side" {
  expect above(:two_of_three, "+2 +2") == [[0, 1]]
  expect above(:two_of_three, "+2 -3 +3") == [[0, 2]]
  expect above(:two_of_three, "+2 +1 +1 +2 -2").is_empty()
}

test "four of five beyond one sigma on one side" {
  expect above(:four_of_five, "+1 +1 -1 +2 +3") == [[0, 1, 3, 4]]
  expect above(:four_of_five, "+1 +1 +0 +0 +1 +1").is_empty()
  expect above(:four_of_five, "+1 = +1 +1 = +1 +1") == [[2, 3, 5, 6]]
}

test "eight in a row on one side, which a point on the center line breaks" {
  expect above(:eight_in_a_row, "-0 " + "+0 ".repeat(8)) == [[1, 2, 3, 4, 5, 6, 7, 8]]
  expect above(:eight_in_a_row, "+0 ".repeat(7) + each("= ", "-0 ") + "+0 ".repeat(7)).is_empty()
}

test "overlapping windows don't fire a rule again" {
  expect above(:two_of_three, "= +2 +3 = =") == [[1, 2]]
  expect above(:two_of_three, "+2 +3 +2") == [[0, 1]]
  expect above(:two_of_three, "+2 +3 +2 +2") == [[0, 1], [2, 3]]
  expect above(:eight_in_a_row, "+0 ".repeat(15)).size == 1
  expect above(:eight_in_a_row, "+0 ".repeat(16)).size == 2
}

test "an empty chart has no signals" { expect above(each(Rule.all), "").is_empty() }

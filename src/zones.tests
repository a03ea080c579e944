fn parsed(text: Str) -> Number { Number.parse(text) else panic("{text} is a number") }

fn zone(total: Str, count: Size = 1) -> Zone {
  Subgroup { total: parsed(total), count, center_line: parsed("10"), sigma: parsed("0.1") }.zone()
}

test "a mean on a boundary is in the inner zone" {
  expect zone("10.000") == :on_center_line
  expect zone("10.1") == :beyond(:above, 0)
  expect zone("10.2") == :beyond(:above, 1)
  expect zone("10.3") == :beyond(:above, 2)
  expect zone("9.9") == :beyond(:below, 0)
  expect zone("9.8") == :beyond(:below, 1)
  expect zone("9.7") == :beyond(:below, 2)
  expect zone("30.9", count: 3) == :beyond(:above, 2)
}

test "a mean that's barely past a boundary is in the outer zone" {
  expect zone("10.00000000000000000000001") == :beyond(:above, 0)
  expect zone("10.10000000000000000000001") == :beyond(:above, 1)
  expect zone("9.79999999999999999999999") == :beyond(:below, 2)
  expect zone("30.90000000000000000000001", count: 3) == :beyond(:above, 3)
  expect zone("-1e999") == :beyond(:below, 3)
}

type Count = Int where 1 <= it <= 2000
type Tenths = Int where -3 <= it <= 3

test "the mean that's shown is in the same zone as the exact one" (
  count: Count,
  boundary: Tenths,
  nudge: Tenths,
) {
  total = parsed("{count * (100 + boundary) + nudge}e-1")
  exact = Subgroup { total, count, center_line: parsed("10"), sigma: parsed("0.1") }
  expect zone(exact.rounded_mean().text()) == exact.zone()
}

test "a mean is shown to enough places when its limits have more than it does" {
  subgroup = Subgroup.of([parsed("1"), parsed("0"), parsed("0")], parsed("0"), parsed("0.111"))
  expect subgroup.zone() == :beyond(:above, 3)
  expect subgroup.rounded_mean().text() == "0.3333"
}

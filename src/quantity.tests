test "units of one measure convert exactly" {
  expect parse("1.5", :kg) == parse("1500", :g)
  expect parse("1", :tbsp) == parse("3", :tsp)
  expect parse("0.015", :l) == parse("1", :tbsp)
  expect parse("1", :portion) == one
}

test "a number that's not positive, too fine or too large is refused" {
  expect parse(each("0", "-1", "0.0001", "1/2", "1,5", "", "9223372036854775"), :kg) is none
}

test "amounts are shown in the handiest exact unit" {
  expect show(1_500_000, :weight) == "1.5 kg"
  expect show(1_000_500, :weight) == "1000.5 g"
  expect show(250_000, :volume) == "250 ml"
  expect show(10_000, :count) == "10"
  expect show(0, :volume) == "0 ml"
}

test "what's shown reads back the same" (written: Quantity) {
  shown = show(written.amount, written.measure)
  (number, name) = shown.cut(' ')
  unit = Unit.from_name(name else "portions") else panic("a shown unit is in the table")
  expect parse(number, unit) == written
}

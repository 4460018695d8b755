test "prices are read in either country's style" {
  expect read("25") == 2500 and read("25,9") == 2590 and read("0,05") == 5
  expect read(each("25,90", "25.90")) == 2590
  expect read(each("1.250", "1250", "1.250,00", "1,250.00")) == 125_000
  expect read("999.999.999,99") == 99_999_999_999
}

test "what isn't a whole number of cents is refused" {
  expect read(each("1,250", "0.500", "12.34,00", "1,2,3", "1.250.00", "1234.567", "")) is none
  expect read(each("1000000000", "99999999999999999999999,00")) is none
}

expect format(125_005) == "R$ 1.250,05"

test "a price reads back as it was written" (cents: Cents) {
  expect read(format(cents).trim_prefix("R$ ")) == cents
}

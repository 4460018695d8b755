fn texts(line: Str) -> Text { split(line).map(token => token.text).join("|") }

test "a line is split into words, numbers and marks" {
  expect texts("X-Burger...R$1.250,90") == "X-Burger|.|.|.|R$|1.250,90"
  expect texts("Coca 600ml, 1/2 B12-R$\u{a0}3.") == "Coca|600|ml|,|1/2|B12|-|R$|3|."
  expect split("AÇAÍ")[0].key == "acai" and split("ate\u{301}")[0].key == "ate"
}

test "quotes keep a name whole, unless they mean inches" {
  expect texts(`Cachaça "51, ouro" “2”`) == "Cachaça|51, ouro|2"
  expect texts(`12" or 14"`) == `12|"|or|14|"`
}

expect join(split(`  Coca   "600" (zero)`)) == "Coca 600 (zero)"

test "the tokens of any line are in order and inside it" (line: Text) {
  var end = 0
  for token in split(line) {
    expect end <= token.start < token.end and line[token.start..token.end].contains(token.text)
    end = token.end
  }
}

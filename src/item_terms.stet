// What README.md says of the numbers in a line, for claims. These mustn't share code with `role`,
// which they check.
part of item

// As in "R$ 25", "25 reais", "25,00" or "+25".
spec fn is_typed_price(line: [Token], at: Int) -> Bool {
  before = line.get(at - 1)
  after = line.get(at + 1)
  line.get(at) is some(token)
    and token.kind is :number
    and if before?.kind == :currency or is_among(after, price_words) {
      true
    } else if has_two_places(token.text) {
      not is_among(after, large_units)
    } else {
      is_sign(before, "+") and after?.kind != :word
    }
}

// Nothing beside the number says that it's a price, a size, a count or an item number.
spec fn is_bare_number(line: [Token], at: Int) -> Bool {
  token = line.get(at) else return false
  before = line.get(at - 1)
  after = line.get(at + 1)
  is_item_number = if at == 0 {
    is_sign(after, ".)-–")
  } else {
    is_sign(before, "#°") or is_among(before, ["nº", "no", "numero", "number"])
  }

  is_counted = after is some(next)
    and if next.kind is :word {
      next.start == token.end
        or token.text == "1"
        or next.key.ends_with("s")
        or is_among(next, large_units)
        or is_among(next, small_units)
    } else {
      next.start == token.end and is_sign(next, `%"°`)
    }

  token.kind is :number
    and not (is_typed_price(line, at) or is_item_number)
    and (not is_counted or speaks_of_money(after, line.get(at + 2)))
}

// As in "3rs", "2 contos", "1 extra" or "1 a mais". These count nothing.
spec fn speaks_of_money(first: Token?, second: Token?) -> Bool {
  is_among(first, ["r", "rs", "brl", "conto", "contos", "pila", "pilas"])
    or is_among(first, ["extra", "adicional", "more", "mais", "apenas"])
    or (is_among(first, ["a"]) and is_among(second, ["mais"]))
}

spec fn has_two_places(digits: Str) -> Bool {
  digits.size >= 3 and digits[digits.size - 3] is ',' | '.'
}

spec fn is_among(token: Token?, words: [Str]) -> Bool {
  token is some(found) and found.is_word(words)
}

spec fn is_sign(token: Token?, marks: Str) -> Bool { token is some(found) and found.is_mark(marks) }

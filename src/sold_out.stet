// Reads the mark of an option that's sold out, as in "Bife 3,00 (esgotado)".
import ./item
import ./problem { Problem }
import ./size_row
import ./tokens { Token }

const words: List<Str> = ["esgotado", "esgotada", "esgotados", "esgotadas"]

// The mark as README.md gives it, for claims. This mustn't share code with `find_mark`.
pub spec fn has_mark(line: [Token]) -> Bool {
  any at in 0..line.size { starts_mark(line, at) }
}

spec fn starts_mark(line: [Token], at: Int) -> Bool {
  is_portuguese = line.get(at + 1)?.is_word(["esgotado", "esgotada", "esgotados", "esgotadas"])
      == true
    and line.get(at + 2)?.is_mark(")") == true
  is_english = line.get(at + 1)?.is_word(["sold"]) == true
    and line.get(at + 2)?.is_word(["out"]) == true
    and line.get(at + 3)?.is_mark(")") == true
  line.get(at)?.is_mark("(") == true and (is_portuguese or is_english)
}

// Returns an option's line without its mark, or none if it has no mark.
pub fn read(line: [Token]) -> List<Token>? {
  claim if succeeds { (result is not none) == has_mark(line) }

  (start, end) = find_mark(line) else {
    refuse_in(line)
    return none
  }

  rest = line[..start] + line[end..]
  refuse_in(rest)
  if not is_place_for_mark(rest, start) { fail Problem.misplaced_mark }
  rest
}

// Returns the line without its first mark, wherever that is.
pub fn without_mark(line: [Token]) -> List<Token> {
  (start, end) = find_mark(line) else return copy line
  line[..start] + line[end..]
}

// Returns where the first mark starts and ends.
fn find_mark(line: [Token]) -> (Size, Size)? {
  claim (result is not none) == has_mark(line)

  for at, token in line {
    if not token.is_mark("(") { continue }
    match line[at + 1..] {
      [word, close, ..] if word.is_word(words) and close.is_mark(")") => return (at, at + 3)
      [sold, out, close, ..]
        if sold.is_word(["sold"]) and out.is_word(["out"]) and close.is_mark(")") =>
          return (at, at + 4)
      else => {}
    }
  }

  none
}

// A mark comes after the whole of the name, or after the whole of the price or row. Inside a row,
// or after its slash, it may be meant for one size.
fn is_place_for_mark(line: [Token], at: Size) -> Bool {
  (start, end) = size_row.price_span(line) else (line.size, line.size)
  has_name = line[..min(at, start)].any(token => token.kind is not :mark)
  has_name
    and not line[at - 1].is_mark("/")
    and if at <= start {
      line[at..start].all(token => item.may_precede_price(token))
    } else {
      at >= end
    }
}

// Fails if the mark's words are anywhere in a line, outside double quotes.
pub fn refuse_in(line: [Token]) {
  if not line.any(token => token.key.contains("esgotad") or token.key.contains("sold")) { return }

  // "Bife-esgotado" and "sold-out" are each one token.
  typed = line.map(token => if token.kind is :word { token.key.replace("-", " ") } else { "_" })
  spaced = " {typed.join(" ")} "
  if spaced.contains(" sold out ") or words.any(word => spaced.contains(" {word} ")) {
    fail Problem.misplaced_mark
  }
}

// Finds the list on a line such as "escolha 1: arroz, feijão", and cuts it into options.
import ./item
import ./phrases
import ./problem { Problem }
import ./rule
import ./size_row
import ./sold_out
import ./tokens { Token }

// Words after "cada" or "each" which show that it doesn't start a name.
const ends_of_each: List<Str> = ["or", "ou", "and", "e", "one", "um", "uma"]

// Splits "choose two sides: rice, beans, fries" at its colon. "Sides: choose two" is all rule.
pub fn cut_from_rule(line: [Token], has_dash: Bool) -> ([Token], [Token])? {
  var colons = 0, list_at: Size? = none
  for at, token in line {
    if not token.is_mark(":") or at + 1 == line.size { continue }
    if phrases.is_inside_count(line, at) { continue }

    // The list comes after a rule, or after a title and a rule.
    colons += 1
    if colons > 2 { break }
    (head, listed) = (line[..at], line[at + 1..])
    if not rule.is_rule(head, has_dash) or rule.is_rule(listed, has_dash: false) { continue }

    // A title may be a rule by itself, as in "Extras: required: egg 2,00".
    if list_at is some(first) and not rule.is_rule(line[first + 1..at], has_dash: false) { break }
    list_at = at
  }

  colon = try list_at
  (line[..colon], line[colon + 1..])
}

// Splits at commas, semicolons, "or" and slashes, apart from those in brackets or in "c/ queijo".
pub fn split(listed: [Token]) -> List<[Token]> {
  var options = List<[Token]>(), start = 0, depth = 0
  for at, token in listed {
    if token.is_mark("([") { depth += 1 }
    if token.is_mark(")]") and depth > 0 { depth -= 1 }
    (before, after) = (listed[start..at], listed[at + 1..])
    if depth > 0 or not is_separator(token) or is_inside_price(before, after) { continue }
    if token.is_mark("/") and not slash_separates(before, token, after) { continue }
    options.push(before)
    start = at + 1
  }

  if depth > 0 { fail Problem.open_bracket }
  options.push(listed[start..])
  if options.any(option => has_row(option)) { fail Problem.row_in_list }
  options.filter(option => not option.is_empty())
}

fn has_row(option: [Token]) -> Bool {
  option.any(token => token.is_mark("/")) and size_row.has_prices(sold_out.without_mark(option))
}

fn is_separator(token: Token) -> Bool { token.is_mark(",;|/") or token.is_word(["or", "ou"]) }

fn slash_separates(before: [Token], slash: Token, after: [Token]) -> Bool {
  last = before.last() else return true
  next = after.first() else return true

  // "C/ queijo" and "p/ salada" are short for words, but "P/M/G" are sizes.
  if last.is_word(["c", "s", "w", "p"]) and not next.is_word(["m", "g"]) {
    if last.text[..] is "c" | "s" | "w" { return false }
    if last.end == slash.start {
      // The others may end a name too, as in "Vitamina C/Vitamina D".
      if last.text == "P" or slash.end == next.start { fail Problem.unclear_slash }
      return false
    }
  }

  following = after[..after.find_where(token => is_separator(token)) else after.size]
  if has_row(before + [slash] + following) { fail Problem.row_in_list }

  // "5,00/un" and "5,00 / kg" aren't followed by a free option.
  may_be_unit = slash.end == next.start or item.is_unit(next)
  if may_be_unit and item.has_price(before) and not item.has_price(following) {
    fail Problem.unclear_slash
  }

  true
}

// The slash in "3,00/cada" doesn't start an option called "cada".
fn is_inside_price(before: [Token], after: [Token]) -> Bool {
  after.first()?.is_word(item.each_words) == true
    and (after.size == 1 or after[1].kind is :mark or after[1].is_word(ends_of_each))
    and item.has_price(before)
}

// Sorts a line by what it was meant as. Whether it can be followed is for the reader to find out.
import unicode
import ./option_list
import ./phrases
import ./rule
import ./size_row
import ./tokens { Token }

const dashes = "-–—*•·+"

pub type LineKind =
  | blank  // A divider, such as "---", is blank too.
  | heading(name: Str)
  | description(words: Str)
  | sizes(listed: [Token])
  | body(Body)

// A dish, a rule or an option, which only the lines above can tell apart. `margin` is its indent
// and its dash, and `words` is the rest.
pub data Body { margin: Str, has_dash: Bool, words: [Token] }

// A rule's words, and the options that are listed after them, if any are.
pub data RuleLine { words: [Token], listed: [Token]? = none }

// `line` has the text's tokens.
pub fn of(text: Str, line: [Token], is_under_dish: Bool) -> LineKind {
  is_divider = line.size >= 3 and line.all(token => token.is_mark("-–—=_*"))
  if line.is_empty() or is_divider { return :blank }

  first = line[0]
  rest = text[first.end..]

  // "#1 Combo" is a dish.
  if first.is_mark("#") and rest.get(0)?.is_digit() != true {
    return :heading(unicode.trim(rest.trim_chars("#")))
  }

  if first.is_mark(">") { return :description(unicode.trim(rest)) }
  if is_sizes_line(line, is_under_dish) { return :sizes(line[2..]) }
  if first.is_mark(dashes) {
    :body(Body { margin: text[..first.end], has_dash: true, words: line[1..] })
  } else {
    :body(Body { margin: text[..first.start], has_dash: false, words: line })
  }
}

// Under a dish, "Tamanhos: escolha 1" is a group's title and its rule.
fn is_sizes_line(line: [Token], is_under_dish: Bool) -> Bool {
  [word, colon, ..] = line else return false
  if not (word.is_word(["tamanhos", "sizes"]) and colon.is_mark(":")) { return false }
  not is_under_dish
    or (not rule.is_rule(line, has_dash: false)
      and option_list.cut_from_rule(line, has_dash: false) is none)
}

// Returns the rule that a line looks like. That includes those that can never be followed, such as
// "até 1/2 molhos" and "até 3 pessoas", which would otherwise pass for a dish or a free option.
pub fn Body.as_rule(self, has_sizes: Bool) -> RuleLine? {
  if has_sizes and @rule_with_fraction() is some(words) { return RuleLine { words } }
  if option_list.cut_from_rule(@words, @has_dash) is some((words, listed)) {
    return RuleLine { words, listed }
  }

  if rule.is_rule(@words, @has_dash) or @is_note_on_servings() {
    RuleLine { words: @words }
  } else {
    none
  }
}

// If numbers in its fractions' places would make a line a rule, returns that rule as it was typed.
fn Body.rule_with_fraction(self) -> [Token]? {
  if not @words.any(token => token.is_fraction()) { return none }
  counted = phrases.with_fractions_as(@words, "2")
  head = option_list.cut_from_rule(counted, @has_dash)?.0 else counted[..]
  typed = @words[..head.size]
  if not (rule.is_rule(head, @has_dash) and phrases.has_fraction_for_count(typed)) { return none }
  _ = rule.read(head) catch _ { return none }
  typed
}

// With a dash or a price, "até 3 pessoas" is the name of an option or a dish.
fn Body.is_note_on_servings(self) -> Bool {
  not @has_dash
    and phrases.after_servings(@words) is some(rest)
    and size_row.price_span(rest) is none
}

// Splits a typed line into words, numbers and punctuation.
import text_search
import unicode

pub type Kind =
  | word
  | number    // Digits, with any points and commas between them.
  | currency  // R$ or $.
  | quoted    // Text in double quotes, which is only ever part of a name.
  | mark      // Any other single character.

// `key` is the text in lower case and without accents. `start` and `end` are bytes of the line.
pub data Token { kind: Kind, text: Text, key: Text, start: Size, end: Size }

const digits = ascii_set("0123456789")

pub fn split(line: Str) -> List<Token> {
  var found = List<Token>(), start = skip_space(line, 0)
  while char_at(line, start) is some(first) {
    (kind, end) = scan(line, start, first)
    typed = line[start..end]
    text = if kind is :quoted { without_quotes(typed) } else { typed }
    found.push(Token { kind, text, key: text_search.fold(text), start, end })
    start = skip_space(line, end)
  }

  found
}

// Returns where the next token starts, or else where the line ends.
pub fn skip_space(line: Str, from: Size) -> Size {
  var at = from
  while char_at(line, at) is some(c) and (c.is_space() or unicode.is_default_ignorable(c)) {
    at += c.utf8_size()
  }

  at
}

// Returns the kind of the token at `start`, and where it ends.
fn scan(line: Str, start: Size, first: Char) -> (Kind, Size) {
  next = start + first.utf8_size()
  if first == '$' { return (:currency, next) }
  if starts_currency(line, start) { return (:currency, start + 2) }
  if first is '0'..='9' { return scan_number(line, start) }
  if unicode.is_letter(first) { return (:word, word_end(line, next)) }

  // After a digit, a quote means inches.
  if first is '"' | '“' and not is_digit_at(line, start - 1) {
    closing = if first == '"' { `"` } else { "”" }
    if line[next..].find_bytes(closing) is some(size) {
      return (:quoted, next + size + closing.size)
    }
  }

  (:mark, next)
}

fn scan_number(line: Str, start: Size) -> (Kind, Size) {
  var end = start
  while is_digit_at(line, end)
      or (line.get(end) is some('.' | ',') and is_digit_at(line, end + 1)) {
    end += 1
  }

  // A fraction, as in "1/2 frango", can't be a price.
  is_fraction = line[start..end] == "1" and line.get(end) == '/' and is_digit_at(line, end + 1)
  if is_fraction and not is_digit_at(line, end + 2) { (:word, end + 2) } else { (:number, end) }
}

fn word_end(line: Str, from: Size) -> Size {
  var end = from
  while char_at(line, end) is some(c) and not starts_currency(line, end) {
    if starts_decimal(line, end) { break }
    next = end + c.utf8_size()
    joins = c is '-' | '\'' | '’'
      and char_at(line, next) is some(after)
      and unicode.is_letter(after)
      and not starts_currency(line, next)
    is_accent = c is '\u{300}'..='\u{36f}'
    if not (unicode.is_letter(c) or c is '0'..='9' or is_accent or joins) { break }
    end = next
  }

  end
}

// In "Burger20,00" the word ends before the 20, though "B12" is one word.
fn starts_decimal(line: Str, at: Size) -> Bool {
  if is_digit_at(line, at - 1) or not is_digit_at(line, at) { return false }
  end = line.bytes.skip(at, digits)
  line.get(end) is some('.' | ',') and is_digit_at(line, end + 1)
}

fn char_at(line: Str, at: Size) -> Char? { line.bytes.decode_char(at).map(found => found.0) }

fn is_digit_at(line: Str, at: Int) -> Bool { line.get(at) is some(byte) and byte.is_digit() }

fn starts_currency(line: Str, at: Size) -> Bool {
  line.get(at) is some('R' | 'r') and line.get(at + 1) == '$'
}

fn without_quotes(text: Str) -> Str {
  size = if text.starts_with(`"`) { 1 } else { "“".size }
  text[size..text.size - size]
}

pub fn Token.is_mark(self, marks: Str) -> Bool { @kind is :mark and marks.contains(@text) }

pub fn Token.is_word(self, keys: [Str]) -> Bool { @kind is :word and keys.has(@key) }

pub fn Token.is_fraction(self) -> Bool { @kind is :word and @text.has('/') }

// Returns the tokens as a name: in their own spelling, with one space for each gap.
pub fn join(tokens: [Token]) -> Text {
  var name = ""
  for i, token in tokens {
    if i > 0 and tokens[i - 1].end < token.start { name.add(" ") }
    name.add(token.text)
  }

  name
}

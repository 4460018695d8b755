// Reads a name and a price, which is how both a dish and an option are typed.
part item_terms

import ./money { Cents }
import ./problem { Problem, Query }
import ./tokens { Token }
import ./units { large_units, small_units }

pub data Item {
  name: Text,
  cents: Cents?,
  says_each: Bool = false,     // As in "3,00 cada".
  is_surcharge: Bool = false,  // As in "+2,00".
}

type Role = price | name | unclear

// These end in s, but they follow a price as readily as a count, as in "Borda 3 simples".
const not_plurals: List<Str> = ["gratis", "menos", "simples", "plus", "less"]

pub const each_words: List<Str> = ["each", "cada"]

// These may come between "cada" and a price.
const between_each_and_price: List<Str> = ["um", "uma", "one", "por", "a", "at", "for"]

// Words that make the number before them a price.
pub const price_words: List<Str> = each_words + ["reais", "real"]

// After these, a number may be a price however it's typed, as in "3rs" or "1 extra".
const amount_words: List<Str> = [
  "r", "rs", "brl", "conto", "contos", "pila", "pilas", "extra", "adicional", "more", "mais",
  "apenas",
]

const cents_words: List<Str> = ["centavo", "centavos", "cents"]

// As in "bolo meio quilo".
const amounts: List<Str> = ["meio", "um", "half", "one"]

// What people type between a name and its price.
const leaders = "-–—.…:=_|,;+(\t"

pub fn read(line: [Token]) -> Item {
  // A number is never guessed at, wherever it is in the line.
  claim if any at in 0..line.size { is_bare_number(line, at) } { fails }

  // A price is one that was typed as a price, and no such price is passed over.
  claim if succeeds {
    every at in 0..line.size {
      if is_typed_price(line, at) {
        result.cents is some(cents) and money.read(line[at].text) == cents
      }
    }
  }

  claim if succeeds and result.cents is not none {
    any at in 0..line.size { is_typed_price(line, at) }
  }

  // Only a number that isn't plainly a price is queried, and the answer goes in its place.
  claim if fails :size_or_price(query) {
    any at, token in line {
      token.kind is :number
        and not is_typed_price(line, at)
        and query.number == token.text
        and query.start == token.start
        and query.end == token.end
    }
  }

  var price_at: Size? = none
  for at, token in line {
    invariant every i in 0..at { is_typed_price(line, i) == (price_at == i) }
    invariant if price_at is some(i) { i < at }

    if token.kind is :currency and line.get(at + 1)?.kind != :number { fail Problem.no_amount }
    if token.kind is not :number { continue }
    if line.get(at + 1)?.is_word(cents_words) == true { fail Problem.price_in_centavos }
    if line.get(at - 1) is some(word) and word.kind is :word and word.end == token.start {
      fail Problem.joined_to_name(token.text)
    }

    match role(line, at) {
      :name => if is_two_numbers(token.text) { fail Problem.run_together(token.text) }
      :unclear =>
        fail Problem.size_or_price(Query { number: token.text, start: token.start, end: token.end })
      :price => {
        if price_at is not none { fail Problem.several_prices }
        price_at = at
      }
    }
  }

  at = price_at else {
    if any i in 0..line.size { is_rate(line, i) } { fail Problem.percentage }
    return Item { name: name_of(line), cents: none }
  }

  if line.get(at + 1)?.is_mark("%") == true { fail Problem.percentage }
  if not line[at + 1..].all(token => may_follow_price(token)) { fail Problem.words_after_price }

  start = if at > 0 and line[at - 1].kind is :currency { at - 1 } else { at }
  sign_at = line[..start].find_last_where(token => not token.is_mark("([")) else -1
  if is_minus(line, sign_at) { fail Problem.negative_price }
  cents = money.read(line[at].text) else fail Problem.bad_price(line[at].text)
  name = name_of(line[..start])
  if qualifier_in(line[..start]) is some(problem) { fail problem }
  if line.get(at + 1)?.is_mark("+") == true { fail Problem.typed_starting_price }
  Item {
    name,
    cents,
    says_each: line[at + 1..].any(token => token.is_word(each_words)),
    is_surcharge: ends_in_plus(line[..start]),
  }
}

// Returns whether the line has something that can only be a price.
pub fn has_price(line: [Token]) -> Bool {
  any at in 0..line.size { is_price(line, at) }
}

// As in "cada 3,00" or "cada um por R$ 3".
pub fn has_each_before_price(line: [Token]) -> Bool {
  var follows_each = false
  for at, token in line {
    if is_price(line, at) { return follows_each }
    if token.kind is :mark | :currency or token.is_word(between_each_and_price) { continue }
    follows_each = token.is_word(each_words)
  }

  false
}

pub fn may_precede_price(token: Token) -> Bool { token.is_mark(leaders) or token.is_mark("[") }

pub fn may_follow_price(token: Token) -> Bool { token.kind is :mark or token.is_word(price_words) }

// Returns whether a number is plainly a size, a count or an item number.
pub fn is_in_name(line: [Token], at: Size) -> Bool { role(line, at) is :name }

// A single letter is left out, since it may be a size.
pub fn is_unit(token: Token) -> Bool { token.key.size > 1 and units.is_known_in_names(token) }

// Returns whether "e" or "and" stands between other words, outside quotes and brackets.
pub fn joins_two_names(line: [Token]) -> Bool {
  first = line.find_where(token => is_name_word(token)) else return false
  last = line.find_last_where(token => is_name_word(token)) else panic("there's a first")
  var depth = 0
  for at, token in line {
    if token.is_mark("([") { depth += 1 }
    if token.is_mark(")]") and depth > 0 { depth -= 1 }

    // This isn't by key, since "é" is another word.
    is_and = token.kind is :word and token.text.lower_ascii() is "e" | "and"
    if is_and and depth == 0 and first < at < last { return true }
  }

  false
}

fn is_name_word(token: Token) -> Bool {
  token.kind is :word | :quoted and not token.is_word(price_words)
}

// A number is a price or a part of the name only when something around it says so. Its size never
// does: 35 is a fair price for a pizza, and a usual width.
fn role(line: [Token], at: Size) -> Role {
  require at < line.size and line[at].kind is :number
  claim (result is :price) == is_typed_price(line, at)
  claim if is_bare_number(line, at) { result is :unclear }

  if is_price(line, at) { return :price }

  // "1,50 L" is a size, but "89,90 kg" with no price after it may be the price of a kilo.
  if has_cents(line[at]) {
    return if has_price(line[at + 1..]) { :name } else { :unclear }
  }

  if counts_something(line, at) or is_label(line, at) { :name } else { :unclear }
}

pub fn is_price(line: [Token], at: Size) -> Bool {
  if line[at].kind is not :number { return false }
  before = line.get(at - 1)
  after = line.get(at + 1)
  if before?.kind == :currency or after?.is_word(price_words) == true { return true }
  if has_cents(line[at]) { return after?.is_word(large_units) != true }

  // "Bacon +3" has a price, but "Burger + 2 sucos" doesn't.
  before?.is_mark("+") == true and after?.kind != :word
}

fn has_cents(number: Token) -> Bool { number.text.get(number.text.size - 3) is some(',' | '.') }

// In "lata 5,00,600 ml", a price has run into the size of the next option.
fn is_two_numbers(digits: Str) -> Bool {
  digits.has(',')
    and digits.bytes.count(byte => not byte.is_digit()) > 1
    and money.read(digits) is none
}

// As in "600 ml", "7Up", "70%", "4 queijos" or "1 ovo".
fn counts_something(line: [Token], at: Size) -> Bool {
  after = line.get(at + 1) else return false
  is_joined = after.start == line[at].end
  if after.kind is not :word { return is_joined and after.is_mark(`%"°`) }
  if suggests_amount(line, at + 1) { return false }
  is_plural = after.key.size > 3 and after.key.ends_with("s") and not after.is_word(not_plurals)

  // A capital G may be the size "grande", as in "P 30 G 50".
  is_measure = after.is_word(large_units) or (after.is_word(small_units) and after.text != "G")
  is_joined or is_measure or is_plural or line[at].text == "1"
}

fn suggests_amount(line: [Token], at: Int) -> Bool {
  first = line.get(at) else return false
  first.is_word(amount_words)
    or (first.is_word(["a"]) and line.get(at + 1)?.is_word(["mais"]) == true)
}

// As in "50% a mais" or "-10%", but not "cacau 70%".
fn is_rate(line: [Token], at: Size) -> Bool {
  line[at].kind is :number
    and line.get(at + 1)?.is_mark("%") == true
    and (is_minus(line, at - 1)
      or suggests_amount(line, at + 2)
      or line[at + 2..].first_items(2).any(token => token.is_word(["off", "desconto", "menos"])))
}

// As in "Combo nº 2", or "12. Calabresa" at the start of a line.
fn is_label(line: [Token], at: Size) -> Bool {
  if at == 0 {
    return not line[0].text.has(',')
      and line.size > 2
      and line[1].is_mark(".)-–")
      and line[2].kind is :word
  }

  line[at - 1].is_mark("#°") or line[at - 1].is_word(["nº", "no", "numero", "number"])
}

// A dash is a minus if it touches what follows or opens a bracket, and isn't the end of a row of
// dashes.
fn is_minus(line: [Token], at: Int) -> Bool {
  dash = line.get(at) else return false
  before = line.get(at - 1)
  is_attached = dash.end == line[at + 1].start or before?.is_mark("([") == true
  dash.is_mark("−") or (dash.is_mark("-–‑") and is_attached and before?.is_mark("-") != true)
}

// A bracket may come between the plus and the price, as in "+ (R$ 2)".
fn ends_in_plus(line: [Token]) -> Bool {
  line.last_where(token => not token.is_mark("(["))?.is_mark("+") == true
}

// Returns what's wrong with a price that comes after these words.
fn qualifier_in(line: [Token]) -> Problem? {
  words = line.filter(token => token.kind is not :mark)
  if ends_in(words, ["desconto de", "menos", "minus", "discount of"]) { return :negative_price }
  if ends_in(words, [
    "partir de", "apartir de", "partir", "desde", "from", "starting at", "starts at",
  ]) {
    return :typed_starting_price
  }

  [.., amount, unit] = words[..] else return none
  is_amount = amount.is_word(amounts) or amount.text.bytes.any(byte => byte.is_digit())
  if unit.is_word(units.kilos) and not is_amount { :price_by_weight } else { none }
}

fn ends_in(words: [Token], endings: [Str]) -> Bool {
  last = words.last_items(2).map(word => if word.kind is :word { copy word.key } else { "_" })
  endings.any(ending => " {last.join(" ")}".ends_with(" {ending}"))
}

fn name_of(line: [Token]) -> Text {
  last = line.find_last_where(token => not token.is_mark(leaders)) else fail Problem.no_name
  name = tokens.join(line[..last + 1])
  if name.is_blank() or line.all(token => token.kind is :mark) { fail Problem.no_name }
  name
}

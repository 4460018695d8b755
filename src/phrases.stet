// Finds the phrases that a rule is made of, such as "up to three", in English or Portuguese.
part phrase_words, measures

import ./group { Charge }
import ./item
import ./tokens { Token }
import ./units

pub type Phrase =
  | choose
  | exactly(Size)
  | at_least(Size)
  | up_to(Size)
  | optional
  | required
  | halves
  | charge(Charge)
  | name(Text)
  | pause          // Punctuation.
  | stray(Text)    // Words that make no sense in a rule, though they may in a dish's name.
  | unknown(Text)  // Words about choosing or paying that can't be acted on.

// A term, and the tokens that it stands for.
data Span { term: Term, start: Size, end: Size }

fn span_at(line: [Token], start: Size) -> Span {
  if limit_at(line, start) is some(limit) { return limit }
  rest = line[start..]
  for (words, term) in idioms {
    if words.size <= rest.size
        and every i in 0..words.size { rest[i].kind is not :quoted and rest[i].key == words[i] } {
      return Span { term, start, end: start + words.size }
    }
  }

  token = rest[0]
  if token.kind is :number
      and rest.get(1) is some(suffix)
      and suffix.is_word(["º", "ª", "nd", "rd", "th"]) {
    return Span { term: :later, start, end: start + 2 }
  }

  Span { term: term_of(token), start, end: start + 1 }
}

// Reads a minimum or a maximum that has something before its count, as in "mín. 2", "no máximo: 2"
// or "a minimum of 2". The span ends where the count starts.
fn limit_at(line: [Token], start: Size) -> Span? {
  has_article = line[start].is_word(["a", "um"])
  at = if has_article or line[start].is_word(["no"]) { start + 1 } else { start }
  word = try line.get(at)
  if word.kind is not :word { return none }
  term = try limit_term(word.key)

  end = at + 1 + try line[at + 1..].find_where(token => not (token.is_mark(".:") or is_of(token)))
  if end == at + 1 or (has_article and not is_of(line[at + 1])) { return none }
  if not is_count(line[end]) or line.get(end + 1)?.is_word(["real", "reais"]) == true {
    return none
  }

  if ends_name(line, at, count_at: end) { none } else { Span { term, start, end } }
}

fn is_of(token: Token) -> Bool { token.is_word(["de", "of"]) }

// In "Pepsi Max de 2 litros" and "Combo Max: 2 burgers 40,00", Max isn't short for anything.
fn ends_name(line: [Token], at: Size, count_at: Size) -> Bool {
  before = line.get(at - 1) else return false
  counted = line.get(count_at + 1) else return false
  rest = line[count_at + 1..]
  line[at].text.lower_ascii() == "max"
    and term_of(before) is :word
    and not line[at + 1].is_mark(".")
    and (units.is_known_in_names(counted)
      or (not rest.any(token => token.is_mark(":")) and item.has_price(rest)))
}

// Returns whether a colon is part of a count, as in "mínimo: 2" or "até 15:30", and so doesn't
// start a list.
pub fn is_inside_count(line: [Token], colon: Size) -> Bool {
  word_at = line[..colon].find_last_where(token => not (token.is_mark(".") or is_of(token)))
  (word_at is some(at) and limit_at(line, at) is not none) or is_in_time_of_day(line, colon)
}

fn term_of(token: Token) -> Term {
  match token.kind {
    :word => word_term(token.key)
    :quoted => :word
    :currency => :other
    :number => if token.text.to_int() is some(n) and Size.of(n) is some(count) {
      :count(count)
    } else {
      :other
    }
    :mark if token.is_mark("-–—") => :dash
    :mark if token.is_mark(",;:()[]/|") => :pause
    :mark => :filler
  }
}

fn spans_in(line: [Token]) -> List<Span> {
  var spans = List<Span>(), start = 0
  while start < line.size {
    span = span_at(line, start)
    start = span.end
    spans.push(span)
  }

  spans
}

pub fn find(line: [Token]) -> List<Phrase> {
  spans = spans_in(line)
  terms = spans.map(span => span.term)
  var found = List<Phrase>(), at = 0, clause_end = 0
  while at < spans.size {
    if clause_end <= at {
      clause_end =
        at + (terms[at..].find_where(term => term is :pause | :dash) else terms.size - at)
    }

    at += add_next(edit found, line, spans[at..], terms[at..], clause: clause_end - at)
  }

  found
}

// Adds the phrase that the terms begin with, and returns how many of them it took. `clause` is
// how many come before the next punctuation.
fn add_next(
  edit found: List<Phrase>,
  line: [Token],
  spans: [Span],
  terms: [Term],
  clause: Size,
) -> Size {
  previous = found.last() else :pause

  // A charge may mention "half" or "two", but mustn't swallow "half and half" or a count before it.
  if (terms[0] is :charged | :word or line[spans[0].start].is_word(paying_words))
      and charge_in(line[spans[0].start..spans[clause - 1].end], found) is some(phrase)
      and not terms[..clause].has(:halves) {
    found.push(phrase)
    return clause
  }

  if offer_in(terms, previous) is some((free, noun_at, size)) {
    noun = spans[noun_at..size].filter(span => span.term is :word)
    if noun.first() is some(first) {
      found.push(name_from(line[first.start..noun[noun.size - 1].end]))
    }

    found.push(
      if free is some(count) {
        :charge(:sum(count))
      } else {
        :unknown(words(line, spans[0], spans[size - 1]))
      }
    )
    return size
  }

  (phrases, size): (List<Phrase>, Size) = match terms {
    [:count(low), :to | :dash | :up_to, :count(high), ..] if previous is :choose | :pause =>
      ([:at_least(low), :up_to(high)], 3)
    [:count(low), :either, :count(high), ..] if high - low == 1 and previous is :choose | :pause =>
      ([:at_least(low), :up_to(high)], 3)
    [:count(low), :or_more, ..] | [:at_least, :count(low), ..] => ([:at_least(low)], 2)
    [:up_to, :count(high), ..] if not counts_people(line, spans[1]) => ([:up_to(high)], 2)
    [:count(count), ..] if previous is :choose => ([:exactly(count)], 1)
    [:choose, ..] => ([:choose], 1)
    [:optional, ..] => ([:optional], 1)
    [:required, ..] => ([:required], 1)
    [:halves, ..] => ([:halves], 1)
    [:pause | :dash, ..] => ([:pause], 1)
    [:filler, ..]
      if previous is :choose | :exactly(_) | :up_to(_) and line[spans[0].start].is_mark("+<>≤≥") =>
        ([:stray(words(line, spans[0], spans[0]))], 1)
    [:filler | :to | :either, ..] => ([], 1)
    [:charged, ..] => ([:unknown(words(line, spans[0], spans[clause - 1]))], clause)
    [:word, ..] => {
      run = terms.find_where(term => term is not :word | :filler | :to | :either) else terms.size
      last = terms[..run].find_last_where(term => term is :word) else panic("the first is a word")
      ([name_from(line[spans[0].start..spans[last].end])], run)
    }
    else => ([:stray(words(line, spans[0], spans[0]))], 1)
  }

  found.append(phrases)
  size
}

fn name_from(typed: [Token]) -> Phrase {
  name = tokens.join(typed)
  hides_rule = typed.any(token => token.is_word(price_talk) or token.is_word(count_talk))
  if hides_rule { :stray(name) } else { :name(name) }
}

fn words(line: [Token], first: Span, last: Span) -> Text {
  tokens.join(line[first.start..last.end])
}

// "Serves up to 2 people" describes a dish.
fn counts_people(line: [Token], count: Span) -> Bool {
  line.get(count.end)?.is_word(people) == true
}

// Reads a clause such as "charged at the dearer half". It needs a word about paying, or the start
// of a rule before it.
fn charge_in(clause: [Token], before: [Phrase]) -> Phrase? {
  var is_dearer = false, is_average = false, is_about_paying = false
  for token in clause {
    if token.is_word(dearer_words) {
      is_dearer = true
    } else if token.is_word(average_words) {
      is_average = true
    } else if token.is_word(paying_words) or word_term(token.key) is :charged {
      is_about_paying = true
    } else if not (token.is_word(portion_words)
        or token.is_mark(".!")
        or word_term(token.key) is :filler | :to) {
      return none
    }
  }

  if is_dearer == is_average { return none }
  if not (is_about_paying or before.any(phrase => phrase is :halves | :exactly(_) | :up_to(_))) {
    return none
  }

  // In "escolha 2 batatas (média)", it may as well be a size.
  if not is_about_paying
      and clause.last_where(token => token.kind is :word)?.is_word(charge_or_size_words) == true {
    return :stray(tokens.join(clause))
  }

  :charge(if is_dearer { :dearest } else { :average })
}

// As in "2" or "dois".
pub fn is_count(token: Token) -> Bool { term_of(token) is :count(_) }

// As in "escolha 1/2 carne", where two numbers in the fraction's place would make two rules.
pub fn has_fraction_for_count(line: [Token]) -> Bool {
  line.any(token => token.is_fraction())
    and counts_in(with_fractions_as(line, "1")) != counts_in(with_fractions_as(line, "2"))
}

fn counts_in(line: [Token]) -> List<Phrase> {
  find(line).filter(phrase => phrase is :exactly(_) | :at_least(_) | :up_to(_) | :charge(_))
}

// Returns the line with a number for each fraction, apart from those that go on with a name, as in
// "porção de 1/2 kg" or "1/2 a 1/2".
pub fn with_fractions_as(line: [Token], digits: Str) -> List<Token> {
  var changed = copy line, name_word: read Token? = none
  for span in spans_in(line) {
    token = line[span.start]
    is_in_name = name_word is some(word) and (not word.is_fraction() or word.text == token.text)
    if token.is_fraction() and not is_in_name {
      changed[span.start] = Token { ..token, kind: :number, text: digits, key: digits }
    }

    if span.term is :word {
      name_word = token
    } else if span.term is not :filler | :to | :either {
      name_word = none
    }
  }

  changed
}

pub fn says_optional_or_required(token: Token) -> Bool {
  token.kind is :word and word_term(token.key) is :optional | :required
}

// "Sugar-free" counts, since it can't be told from "borda-grátis".
pub fn says_free(line: [Token]) -> Bool {
  line.any(token => token.kind is :word and token.key.split('-').any(word => means_free(word)))
}

fn means_free(word: Str) -> Bool { word_term(word) is :free or free_only_in_options.has(word) }

pub fn mentions_flavours(line: [Token]) -> Bool { line.any(token => token.is_word(flavour_words)) }

// As in "you pay for the dearer half". "Cara" needs its "mais", since cará is a vegetable.
pub fn compares_prices(line: [Token]) -> Bool {
  // Some charges are known for what they are only after the start of a rule.
  if line.size > 1 and charge_in(line, before: [:halves]) is some(:charge(_)) { return true }
  any at, token in line {
    token.is_word(comparing_words)
      or (token.is_word(["cara", "barata"]) and line.get(at - 1)?.is_word(["mais"]) == true)
      or (token.is_word(["valor", "preco"])
        and line.get(at - 1)?.is_word(["maior", "menor"]) == true)
  }
}

// Reads "first topping free" or "2 primeiros grátis". Returns how many are free, or none for an
// offer such as "third one free", with where its noun starts and how many terms it has.
fn offer_in(terms: [Term], previous: Phrase) -> (Size?, Size, Size)? {
  (free, noun_at): (Size?, Size) = match terms {
    [:first, :count(count), ..] | [:count(count), :first, ..] => (count, 2)
    [:first, ..] => (1, 1)
    [:count(count), ..] if previous is :pause => (count, 1)
    [:later, :count(1), ..] => (none, 2)
    [:later, ..] => (none, 1)
    else => return none
  }

  end = noun_at + try terms[noun_at..].find_where(term => term is not :word | :filler | :to)
  if terms[end] is :free { (free, noun_at, end + 1) } else { none }
}

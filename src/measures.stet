// Tells a note such as "2 a 3 pessoas" or "até 15h" from a rule, by what it counts.
part of phrases

// Of the words for people, only these make a note even when they're apart from its count, and keep
// "até 2 pessoas" from being a rule inside a name.
const people: List<Str> = ["people", "pessoas"]

const serving_words: List<Str> = ["serve", "serves"]

// Returns whether a rule counts people, time, weight or volume, which nobody chooses among.
pub fn counts_measure(line: [Token]) -> Bool {
  spans = spans_in(line)
  says_choose = spans.any(span => span.term is :choose)
  var follows_count = false, is_in_name = false
  for span in spans {
    if follows_count and is_measure(line, span.start) {
      if not (says_choose and describes_choice(line, span.start)) { return true }
    }

    if span.term is :filler { continue }
    follows_count = span.term is :count(_) | :or_more | :first and not is_in_name
    is_in_name = span.term is :word
  }

  // The noun may be apart from its count, as in "Pessoas: 2 a 3". But "Pessoas: escolha 1" is a
  // choice of size.
  if says_choose or not spans.any(span => span.term is :count(_)) { return false }
  nouns = spans.filter(span => span.term is :word or is_measure(line, span.start))
  line.any(token => token.is_word(people))
    or (nouns is [only]
      and (is_measure(line, only.start) or line[only.start].is_word(serving_words)))
}

// Returns the rest of a line that starts as "até 3 pessoas" does. That isn't read as a rule, since
// it may be part of a dish's or an option's name.
pub fn after_servings(line: [Token]) -> [Token]? {
  if not line.any(token => token.is_word(people)) { return none }
  said = spans_in(line).filter(span => {
    span.term is not :pause | :filler and not line[span.start].is_word(serving_words)
  })

  [limit, count, ..] = said[..] else return none
  if limit.term is :up_to and counts_people(line, count) { line[count.end + 1..] } else { none }
}

fn is_measure(line: [Token], at: Size) -> Bool {
  token = line[at]
  if token.kind is not :word { return is_in_time_of_day(line, at) }

  // In "máx 3 mín 1", it isn't minutes.
  if token.key == "min" and line.get(span_at(line, at).end) is some(next) and is_count(next) {
    return false
  }

  // As in "15h30", but not "1 H2O".
  is_hour_and_minutes = line.get(at - 1)?.end == token.start
    and token.key.starts_with("h")
    and token.key.get(1)?.is_digit() == true
  is_hour_and_minutes
    or units.is_measure(token.key)
    or tokens.join(line[at..].first_items(3)).lower_ascii() is "a.m" | "p.m"
}

// Returns whether this is the colon of "15:30h", and not of "escolha 1:10 unidades".
fn is_in_time_of_day(line: [Token], at: Size) -> Bool {
  if at == 0 { return false }
  [hour, colon, minutes, ..] = line[at - 1..] else return false
  colon.is_mark(":")
    and hour.kind is :number
    and minutes.kind is :number
    and minutes.text.size == 2
    and minutes.start == hour.end + 1
    and line[at + 2..].first_where(next => next.kind is not :mark)?.is_word(units.hours) != false
}

// In "escolha 1 G" the G is "grande", and "choose 1 pound cake" counts cakes. A plural or a
// short unit, as in "choose 1 kg rice", is still what's counted.
fn describes_choice(line: [Token], at: Size) -> Bool {
  if line[at].text == "G" and line[at - 1].end < line[at].start { return true }
  line.any(token => token.is_word(["choose", "pick", "select"]))
    and (line[at].text == "L" or (line[at].key.size > 3 and not line[at].key.ends_with("s")))
    and line.get(at + 1) is some(next)
    and term_of(next) is :word
    and not next.is_word(["for", "with", "in", "on"])
}

// Tells a group's title, as in "Molhos (escolha 1 molho)", from a dish's name with a rule after it.
part of rule

// A rule with one of these is in English, where a noun comes after the words that describe it.
const english_words: List<Str> = [
  "choose", "pick", "select", "up", "least", "most", "minimum", "maximum", "first", "free",
]

// These end a noun and its adjectives, as in "sabores de pizza".
const links: List<Str> = [
  "de", "do", "da", "dos", "das", "com", "sem", "para", "por", "em", "e", "ou",
  "of", "from", "with", "for", "in", "on", "and", "or",
]

// How a singular may end, and how its plural then does, without accents.
const plural_endings: List<(Str, Str)> = [
  ("", "s"),
  ("", "es"),
  ("ao", "oes"),
  ("ao", "aes"),
  ("l", "is"),
  ("il", "is"),
  ("m", "ns"),
  ("y", "ies"),
  ("f", "ves"),
]

// Returns whether a rule has a title and then counts something else.
pub fn may_be_dish(line: [Token]) -> Bool {
  found = phrases.find(line)
  [:name(name), ..] = found else return false
  if starts_with_rule(line, found) { return false }

  title = tokens.split(name)
  is_english = is_in_english(line)
  any at in 1..found.size {
    match found[at] {
      :halves => not phrases.mentions_flavours(title)
      :name(counted) => is_counted(found, at)
        and main_noun(counted, is_english) is some(noun)
        and not title.any(word => is_same_word(word.key, noun))
      else => false
    }
  }
}

fn is_in_english(line: [Token]) -> Bool { line.any(token => token.is_word(english_words)) }

// As in "Adicionais", "borda opcional", "Borda (opcional)" or "first topping free".
fn starts_with_rule(line: [Token], found: [Phrase]) -> Bool {
  if line[0].is_word(extras) and found[0] == :name(line[0].text) { return true }
  match found {
    [_, :optional | :required | :charge(:sum(_)) | :unknown(_), ..] => true
    [_, :pause, :optional | :required, ..] => {
      at = line.find_where(token => phrases.says_optional_or_required(token))
        else panic("a phrase was made from it")
      line.get(at + 1)?.is_mark(")]") == true
    }
    else => false
  }
}

// Returns the noun that a name is about, or none if it says nothing, as "opções" doesn't.
fn main_noun(name: Str, is_english: Bool) -> Text? {
  words = tokens.split(name).filter(token => token.kind is not :mark).map(token => copy token.key)

  // "Opção de carne" and "tipo de carne" are about meat.
  is_kind_of = words is [first, "de" | "of", ..]
    and (vague_nouns.has(first) or first[..] is "tipo" | "tipos" | "type" | "types")
  described = words[if is_kind_of { 2 } else { 0 }..].split_where(word => links.has(word))[0]
  noun = try if is_english { described.last() } else { described.first() }
  if vague_nouns.has(noun) { none } else { noun }
}

fn is_same_word(a: Str, b: Str) -> Bool { a == b or is_plural_of(a, b) or is_plural_of(b, a) }

fn is_plural_of(plural: Str, singular: Str) -> Bool {
  plural_endings.any(((one, many)) => {
    singular.strip_suffix(one) is some(stem) and plural.strip_suffix(many) == stem
  })
}

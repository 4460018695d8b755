// A group's name, and every way in which two names are compared.
import text_search
import ./tokens { Token }

// `words` are in lower case and without accents. `noun` is the one of them that's counted.
pub type Name { pub readonly text: Text, words: List<Text>, noun: Text? }

// Each of these is a rule by itself, for a group that's optional and unlimited.
pub const extras: List<Str> = [
  "extras", "add-ons", "toppings", "adicionais", "opcionais", "acrescimos", "coberturas",
  "complementos",
]

// One "cobertura" or "complemento" isn't an extra.
const one_extra: List<Str> = ["extra", "add-on", "topping", "adicional", "acrescimo"]

// Nouns that say nothing about which group is meant.
const vague_nouns: List<Str> = ["option", "options", "item", "items", "opcao", "opcoes", "itens"]

// A rule with one of these is in English, where a noun comes after the words that describe it.
const english_words: List<Str> = [
  "choose", "pick", "select", "up", "least", "most", "minimum", "maximum", "first", "free",
]

// These end a noun and its adjectives, as in "sabores de pizza".
const links: List<Str> = [
  "de", "do", "da", "dos", "das", "com", "sem", "para", "por", "em", "e", "ou",
  "of", "from", "with", "for", "in", "on", "and", "or",
]

// How a singular may end, and how its plural then does, without accents.
const plural_endings: List<(Str, Str)> = [
  ("", "s"),
  ("", "es"),
  ("ao", "oes"),
  ("ao", "aes"),
  ("l", "is"),
  ("il", "is"),
  ("m", "ns"),
  ("y", "ies"),
  ("f", "ves"),
]

// This is long enough to tell most nouns apart, and short enough to leave out a plural's ending, as
// in "porção" and "porções". Changing it changes the prices of menus that are already typed.
const stem_bytes = 4

// Reads a name that was found in a rule's line.
pub fn Name.in_line(line: [Token], text: Str) -> Name {
  var words = words_of(text.replace("-", " ").replace("'", " ").replace("’", " "))

  // A name never ends in an article, but this one tells "combo A" from "combo B".
  if any at in 1..line.size { line[at].text == "A" and text.ends_with(line[at - 1].text) } {
    words.push("a")
  }

  if words.is_empty() { words.push(text) }
  Name { text, words, noun: counted_noun(line, text) }
}

fn words_of(text: Str) -> List<Text> {
  tokens.split(text).filter(token => token.kind is not :mark).map(token => copy token.key)
}

// Returns the noun that a name is about, or none if it says nothing, as "opções" doesn't. The line
// gives its language.
fn counted_noun(line: [Token], text: Str) -> Text? {
  words = words_of(text)

  // "Opção de carne" and "tipo de carne" are about meat.
  is_kind_of = words is [first, "de" | "of", ..]
    and (vague_nouns.has(first) or first[..] is "tipo" | "tipos" | "type" | "types")
  described = words[if is_kind_of { 2 } else { 0 }..].split_where(word => links.has(word))[0]
  is_english = line.any(token => token.is_word(english_words))
  noun = try if is_english { described.last() } else { described.first() }
  if vague_nouns.has(noun) { none } else { noun }
}

pub fn is_vague(text: Str) -> Bool { vague_nouns.has(text_search.fold(text)) }

pub fn is_extras_word(word: Str) -> Bool { extras.has(word) or one_extra.has(word) }

// Returns whether a group of this name may be left out, as "adicional de queijo" and "sabores
// extras" may. A word in the middle may be a size, as in "sabores da extra grande".
pub fn Name.starts_or_ends_with_extras(self) -> Bool {
  typed = text_search.fold(@text)
  [typed.cut(' ').0, typed.cut_last(' ').1 else typed[..]].any(word => is_extras_word(word))
}

// Returns whether this means extras of any kind, and so is the same as any other name that does.
// That takes more than being left out does: "frutas extras" are fruit, and "extra large" is a size.
fn Name.means_any_extras(self) -> Bool {
  if @words is ["extra", "large" | "small" | "grande", ..] { return false }
  first = if @words is ["add", "on" | "ons", ..] { "add-on" } else { @words[0][..] }
  is_extras_word(first)
}

fn are_both_extras(a: Name, b: Name) -> Bool { a.means_any_extras() and b.means_any_extras() }

// Two rules are about one group only if their names are of the same kind, and agree. Both of those
// go by words. Below the group's options, two more questions are asked, which go by letters:
// `starts_group_below` and `is_plainly`.

// "Pizza broto" and "pizza grande" are of one kind, but "suco de laranja" and "laranja" aren't.
pub fn Name.is_same_kind(self, other: Name) -> Bool {
  is_same_word(@words[0], other.words[0])
    or (@noun is some(own) and other.noun is some(noun) and is_same_word(own, noun))
    or are_both_extras(self, other)
}

// A group may have several names, as in "Pizzas (escolha 1 pizza grande)". Another has to say no
// more than one of them does, or else contradict none.
pub fn Name.agrees_with(self, names: [Name]) -> Bool {
  names.any(name => @is_within(name)) or not names.any(name => @contradicts(name))
}

// As "pizza broto" does "pizza grande".
fn Name.contradicts(self, other: Name) -> Bool {
  @is_same_kind(other)
    and not (@is_within(other) or other.is_within(self) or are_both_extras(self, other))
}

// Returns whether each of this name's words is in the other, as a singular or a plural.
fn Name.is_within(self, other: Name) -> Bool {
  @words.all(own => other.words.any(word => is_same_word(own, word)))
}

// Below a group's options, even a name that agrees with the group's may be the next group's, as
// "hot sauce" is below "sauce", "pão de alho" below "pão", and "topping" below "premium toppings".
// One that starts as the group's does, such as "molho especial" below "molhos", never is.
pub fn Name.starts_group_below(self, above: Name) -> Bool {
  if @stem() == above.stem() { return false }
  if @means_any_extras() { not above.means_any_extras() } else { not @is_within(above) }
}

fn Name.stem(self) -> Text {
  text_search.fold(@text).trim_suffix("s").first_bytes(stem_bytes)
}

// Returns whether two names that agree leave no doubt that they're the same. One has to start with
// the whole of the other, so "molho" is plainly "molhos", but "pão" isn't plainly "pães".
pub fn Name.is_plainly(self, other: Name) -> Bool {
  (a, b) = (text_search.fold(@text), text_search.fold(other.text))
  a.starts_with(b) or b.starts_with(a) or are_both_extras(self, other)
}

// Returns whether a name in a line counts something that isn't among a title's words.
pub fn counts_other_than(title: [Token], line: [Token], text: Str) -> Bool {
  counted_noun(line, text) is some(noun) and not title.any(word => is_same_word(word.key, noun))
}

fn is_same_word(a: Str, b: Str) -> Bool { a == b or is_plural_of(a, b) or is_plural_of(b, a) }

fn is_plural_of(plural: Str, singular: Str) -> Bool {
  plural_endings.any(((one, many)) => {
    singular.strip_suffix(one) is some(stem) and plural.strip_suffix(many) == stem
  })
}

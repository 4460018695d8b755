// Tells whether two rules, or two clauses of one, are about the same thing.
part of rule

// `words` are in lower case and without accents. `noun` is the one that's counted.
data Name { text: Text, words: List<Text>, noun: Text? }

// Reads a name that was found in a rule's line.
fn name_in(line: [Token], text: Str) -> Name {
  typed = tokens.split(text.replace("-", " ").replace("'", " ").replace("’", " "))
  var words = typed.filter(token => token.kind is not :mark).map(token => copy token.key)

  // A name never ends in an article, but this one tells "combo A" from "combo B".
  if any at in 1..line.size { line[at].text == "A" and text.ends_with(line[at - 1].text) } {
    words.push("a")
  }

  if words.is_empty() { words.push(text) }
  Name { text, words, noun: main_noun(text, is_in_english(line)) }
}

// Returns whether each of this name's words is in the other, as a singular or a plural.
fn Name.is_within(self, other: Name) -> Bool {
  @words.all(own => other.words.any(word => is_same_word(own, word)))
}

fn Name.is_extra(self) -> Bool {
  if @words is ["extra", "large" | "small" | "grande", ..] { return false }
  first = if @words is ["add", "on" | "ons", ..] { "add-on" } else { @words[0][..] }
  is_extras_word(first)
}

// Words for extras all mean the same.
fn are_extras(a: Name, b: Name) -> Bool { a.is_extra() and b.is_extra() }

// "Pizza broto" and "pizza grande" are of one kind, but "suco de laranja" and "laranja" aren't.
fn Name.is_same_kind(self, other: Name) -> Bool {
  is_same_word(@words[0], other.words[0])
    or (@noun is some(own) and other.noun is some(noun) and is_same_word(own, noun))
    or are_extras(self, other)
}

// Below a group's options, even a name that agrees with the group's may be the next group's, as
// "hot sauce" is below "sauce", "pão de alho" below "pão", and "topping" below "premium toppings".
fn Name.starts_group_below(self, above: Name) -> Bool {
  if @stem() == above.stem() { return false }
  if @is_extra() { not above.is_extra() } else { not @is_within(above) }
}

fn Name.stem(self) -> Text { text_search.fold(@text).trim_suffix("s").first_bytes(4) }

// As "pizza broto" does "pizza grande".
fn Name.contradicts(self, other: Name) -> Bool {
  @is_same_kind(other)
    and not (@is_within(other) or other.is_within(self) or are_extras(self, other))
}

// A group may have several names, as in "Pizzas (escolha 1 pizza grande)". Another has to say no
// more than one of them does, or else contradict none.
fn Name.agrees_with(self, names: [Name]) -> Bool {
  names.any(name => @is_within(name)) or not names.any(name => @contradicts(name))
}

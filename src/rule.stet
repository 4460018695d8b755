// Reads the lines that say how a group's options are chosen and charged.
part title

import text_search
import unicode
import ./group { Charge, Terms }
import ./item
import ./name { Name, counts_other_than, extras, is_extras_word, is_vague }
import ./phrases { Phrase }
import ./problem { Problem }
import ./tokens { Token }

// What has been said about a group, on one line or on several.
pub type Rule {
  names: List<Name> = [],  // The group is called by the first.
  least: Size? = none,
  most: Size? = none,
  charge: Charge? = none,
  says_choose: Bool = false,
  is_optional: Bool = false,
  is_required: Bool = false,
  is_halves: Bool = false,
}

// Returns whether a line is a rule, and not a dish or an option. After a dash it takes more to be
// one, so that "- Cebola (opcional)" stays an option.
pub fn is_rule(line: [Token], has_dash: Bool) -> Bool {
  amount_to_rule(phrases.find(line), line, has_dash)
}

fn amount_to_rule(found: [Phrase], line: [Token], has_dash: Bool) -> Bool {
  if any at in 0..found.size { gives_instruction(found, at) } { return true }
  if has_dash or item.has_price(line) { return false }

  is_title(line) or any at in 0..found.size {
    found[at] is :optional | :required or is_halves_clause(found, at)
  }
}

// Returns whether a line that stands where an option would may have been meant as a rule.
pub fn may_be_rule(line: [Token], has_dash: Bool) -> Bool {
  found = phrases.find(line)
  if amount_to_rule(found, line, has_dash) { return true }
  if item.has_price(line) { return false }

  said = found.filter(phrase => phrase is not :pause)
  said is [:optional]
    or said.has(:required)
    or is_title(line)
    or line.last()?.is_word(["opcionais"]) == true
    or phrases.compares_prices(line)
}

// Returns whether a line that stands where a dish would may have been meant as an extra.
pub fn may_be_extra(line: [Token]) -> Bool {
  if line.any(token => phrases.says_optional_or_required(token) or token.is_word(["opcionais"])) {
    return true
  }

  for at, token in line {
    if token.is_mark(":") or item.is_price(line, at) {
      words = line[..at].filter(before => before.kind is not :mark | :currency)
      return words is [word] and word.kind is :word and is_extras_word(word.key)
    }
  }

  false
}

fn is_title(line: [Token]) -> Bool {
  line.last()?.is_mark(":") == true or (line.size == 1 and line[0].is_word(extras))
}

fn gives_instruction(found: [Phrase], at: Size) -> Bool {
  match found[at] {
    :choose => starts_clause(found, at)
    :exactly(_) | :at_least(_) | :up_to(_) | :charge(_) | :unknown(_) => true
    else => false
  }
}

// "Pizza meio a meio" is a dish's name.
fn is_halves_clause(found: [Phrase], at: Size) -> Bool {
  found[at] is :halves and starts_clause(found, at) and found.get(at + 1) is none | some(:pause)
}

fn starts_clause(found: [Phrase], at: Size) -> Bool { at == 0 or found[at - 1] is :pause }

// Every word has to be understood, since one that was skipped could change the price.
pub fn read(line: [Token]) -> Rule {
  if phrases.counts_measure(line) { fail Problem.counts_measure }
  if item.has_price(line) { fail Problem.priced_rule }
  found = phrases.find(line)
  if counts_other_than_title(line, found) { fail Problem.dish_or_group }
  var rule = Rule {}
  for at, phrase in found {
    said = match phrase {
      :choose => Rule { says_choose: true }
      :exactly(count) => Rule { least: count, most: count }
      :at_least(count) => Rule { least: count }
      :up_to(count) => Rule { most: count }
      :optional => Rule { is_optional: true }
      :required => Rule { is_required: true }
      :halves => Rule { is_halves: true }
      :charge(charge) => Rule { charge }
      :pause => continue
      :stray(words) | :unknown(words) => fail Problem.unknown_words(words)
      :name(text) if is_vague(text) => continue
      :name(text) => {
        name = Name.in_line(line, text)
        if not fits_names_before(name, rule.names, found, at) { fail Problem.unknown_words(text) }
        named(name)
      }
    }

    rule = rule.joined(said) else fail Problem.contradiction
  }

  rule
}

// "Opcionais" is a name by itself, and says that the group is optional too.
fn named(name: Name) -> Rule {
  Rule { names: [name], is_optional: text_search.fold(name.text).words().has("opcionais") }
}

// This is empty if the group has no name.
fn Rule.typed_name(self) -> Str {
  if @names.first() is some(name) { name.text } else { "" }
}

fn Rule.is_named_as_extras(self) -> Bool {
  @names.first() is some(name) and name.starts_or_ends_with_extras()
}

// Returns all that two rules say, or none if they disagree.
fn Rule.joined(take self, other: Rule) -> Rule? {
  if clash(@least, other.least) or clash(@most, other.most) or clash(@charge, other.charge) {
    return none
  }

  var names = take @names
  for name in other.names { names.push_unique(name) }
  Rule {
    names,
    least: @least else other.least,
    most: @most else other.most,
    charge: @charge else other.charge,
    says_choose: @says_choose or other.says_choose,
    is_optional: @is_optional or other.is_optional,
    is_required: @is_required or other.is_required,
    is_halves: @is_halves or other.is_halves,
  }
}

fn clash<T: Equal>(a: T?, b: T?) -> Bool { a is not none and b is not none and a != b }

// Returns this rule with a later line's added, or none if that line starts another group. Once a
// group has options, only a line about its charge can add to it.
pub fn Rule.continued_by(self, next: Rule, has_options: Bool) -> Rule? {
  if has_options and next != Rule { names: next.names, charge: try next.charge } { return none }
  if @says_choose and next.says_choose { return none }
  is_only_title = not has_options
    and @names.first() is some(title)
    and self == Rule { ..named(title), names: @names }
  if not is_only_title and @names.first() is some(own) and next.names.first() is some(other) {
    if not (other.is_same_kind(own) and next.names.all(name => name.agrees_with(@names))) {
      return none
    }

    if has_options and other.starts_group_below(own) { return none }
  }

  @joined(next)
}

// Returns whether an offer that could start a group isn't plainly about this one.
pub fn Rule.is_in_doubt_with(self, offer: Rule) -> Bool {
  offered = offer.names.first() else return false
  if offer.charge is not some(:sum(_)) { return false }
  own = @names.first() else return true
  not offered.is_plainly(own)
}

// Returns whether this gives the dearest or the average with no count, and doesn't start a group of
// another name.
pub fn Rule.is_charge_below(self, above: Rule) -> Bool {
  @charge is some(:dearest | :average)
    and (self == Rule { charge: @charge }
      or above.continued_by(self, has_options: true) is not none)
}

pub fn Rule.is_of_flavours(self) -> Bool {
  @is_halves or phrases.mentions_flavours(tokens.split(@typed_name()))
}

pub fn Rule.name(self) -> Text {
  name = @names.first() else return if @is_halves { "Flavours" } else { "Options" }
  first = unicode.first_graphemes(name.text, 1)
  unicode.upper(first) + name.text[first.size..]
}

pub fn Rule.terms(self) -> Terms {
  // No pizza is sold without a flavour, unless the menu says that it may be.
  claim if succeeds {
    if result.charge is :dearest | :average and result.least == 0 {
      @is_optional or @least == 0 or @is_named_as_extras()
    }
  }

  // What's required can't be left out, and what's optional can.
  claim if succeeds and @is_required { result.least >= 1 }
  claim if succeeds and @is_optional { result.least == 0 }

  // The counts are the ones that were typed, though "choose 2, optional" may be left empty.
  claim if succeeds and @most is some(most) { result.most == most }
  claim if succeeds and @least is some(least) and not @is_optional { result.least == least }

  // The charge is the one that was typed.
  claim if succeeds { result.charge == (@charge else :sum(0)) }

  // Nobody has to take something from a plain "up to" whose choices are added up.
  claim if @least is none and @most is some(count) and count > 0 {
    if @charge is none | some(:sum(_)) and not (@is_required or @is_halves) {
      succeeds and result.least == 0 and result.most == count
    }
  }

  (least, most) = @counts()
  if least > most or most == 0 or (@is_required and least == 0) or (@is_optional and least > 0) {
    fail Problem.contradiction
  }

  if @is_halves and most != 2 { fail Problem.contradiction }
  if @is_halves and @charge is not some(:dearest | :average) { fail Problem.halves_not_charged }
  Terms { least, most, charge: @charge else :sum(0) }
}

fn Rule.counts(self) -> (Size, Size) {
  (least, most) = @counts_if_wanted()
  (if @is_optional and least == most { 0 } else { least }, most)
}

fn Rule.counts_if_wanted(self) -> (Size, Size) {
  if @least is not none or @most is not none {
    return (@least else if @needs_one() { 1 } else { 0 }, @most else Size.largest())
  }

  if @is_halves { return (2, 2) }
  name = text_search.fold(@typed_name())
  is_singular = not name.is_empty() and not name.words().any(word => word.ends_with("s"))
  has_free = @charge is some(:sum(_))
  if is_singular and not has_free and (@says_choose or @is_required or @is_optional) {
    return (1, 1)
  }

  if @is_required or not (@is_optional or has_free or extras.has(name)) { fail Problem.how_many }
  if @says_choose and not (@is_optional or extras.has(name)) { fail Problem.how_many }
  (0, Size.largest())
}

// Returns whether a group that gives only an upper count takes at least one choice. One that's
// charged at the dearest or the average is what the dish is made of, as a pizza's flavours are.
fn Rule.needs_one(self) -> Bool {
  makes_the_dish =
    @is_halves or (@charge is some(:dearest | :average) and not @is_named_as_extras())
  @is_required or (makes_the_dish and not @is_optional)
}

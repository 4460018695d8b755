// Tells a group's title, as in "Molhos (escolha 1 molho)", from a dish's name with a rule after it.
part of rule

// Returns whether a line may be a dish's name and its rule, as "Marmita (escolha 1 carne)" may.
pub fn may_be_dish(line: [Token]) -> Bool { counts_other_than_title(line, phrases.find(line)) }

fn counts_other_than_title(line: [Token], found: [Phrase]) -> Bool {
  [:name(name), ..] = found else return false
  if starts_with_rule(line, found) { return false }

  title = tokens.split(name)
  any at in 1..found.size {
    match found[at] {
      :halves => not phrases.mentions_flavours(title)
      :name(counted) => is_counted(found, at) and counts_other_than(title, line, counted)
      else => false
    }
  }
}

// As in "Adicionais", "borda opcional", "Borda (opcional)" or "first topping free".
fn starts_with_rule(line: [Token], found: [Phrase]) -> Bool {
  if line[0].is_word(extras) and found[0] == :name(line[0].text) { return true }
  match found {
    [_, :optional | :required | :charge(:sum(_)) | :unknown(_), ..] => true
    [_, :pause, :optional | :required, ..] => {
      at = line.find_where(token => phrases.says_optional_or_required(token))
        else panic("a phrase was made from it")
      line.get(at + 1)?.is_mark(")]") == true
    }
    else => false
  }
}

// Returns whether the name that's `found[at]` is about the same group as those before it.
fn fits_names_before(name: Name, before: [Name], found: [Phrase], at: Size) -> Bool {
  first = before.first() else return true
  if not (starts_with_title(found) and is_counted(found, at)) {
    return name.is_same_kind(first) and name.agrees_with(before)
  }

  // In "Extras: escolha 1 queijo", the title names the group and "queijo" is only counted. But
  // what's offered can't contradict even the title.
  is_offered = found.get(at + 1) is some(:charge(:sum(_)))
  name.agrees_with(if is_offered { before } else { before[1..] })
}

fn starts_with_title(found: [Phrase]) -> Bool {
  found is [:name(text), :pause, ..] and not is_vague(text)
}

fn is_counted(found: [Phrase], at: Size) -> Bool {
  not starts_clause(found, at) or found.get(at + 1) is some(:charge(_))
}

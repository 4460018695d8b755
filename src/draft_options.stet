// The options that have been typed for a group, on their own lines or in a list. A sizes line's
// names are read and checked in the same way.
part of reading

data DraftOption { name: Text, description: Text = "", prices: BySize<Cents>, is_sold_out: Bool }

type DraftOptions {
  all: List<DraftOption> = [],
  names: Set<Text> = Set(),
  // This also counts those that couldn't be read, so that one slip doesn't make a group short too.
  typed_count: Size = 0,
}
  // No size has two options of one name.
  claim every j in 0..@all.size, i in 0..j {
    @all[i].name != @all[j].name or are_apart(@all[i].prices, @all[j].prices)
  }
  claim every option in @all { @names.has(text_search.fold(option.name)) }

fn DraftOptions.add(edit self, typed: [Token], has_dash: Bool, columns: [Column]) -> BySize<Item> {
  claim @all.size >= old @all.size and @all[..old @all.size] == old @all
  claim if succeeds { @unread() == (old self).unread() }
  claim if succeeds {
    @all.size == old @all.size + 1
      and @all[old @all.size].name == name_of(result)
      and @all[old @all.size].prices == prices_of(result)
  }

  // It's sold out exactly if it was marked.
  claim if succeeds { @all[old @all.size].is_sold_out == sold_out.has_mark(typed) }

  @typed_count += 1
  unmarked = sold_out.read(typed)
  is_sold_out = unmarked is not none
  line = if unmarked is some(rest) { rest[..] } else { typed }
  if rule.may_be_rule(line, has_dash)
      or option_list.cut_from_rule(line, has_dash: false) is not none {
    fail if is_sold_out { Problem.misplaced_mark } else { Problem.rule_or_option }
  }

  found = size_row.read_item(line, columns)
  option = DraftOption { name: name_of(found), prices: prices_of(found), is_sold_out }
  key = text_search.fold(option.name)
  if @names.has(key) {
    for other in @all {
      if text_search.fold(other.name) == key { option.check_apart_from(other) }
    }
  }

  @names.add(key)
  @all.push(option)
  found
}

// Two options may have one name only if no size has both.
fn DraftOption.check_apart_from(self, other: DraftOption) {
  claim succeeds == are_apart(other.prices, @prices)

  repeated = Problem.repeated_option(@name)
  match (@prices, other.prices) {
    (:row(cells), rest) | (rest, :row(cells)) => for column, cell in cells {
      if cell.value is not none and rest.at(column) is not none {
        fail repeated.in_size_of(cell.size)
      }
    }
    (:same(_), :same(_)) => fail repeated
  }
}

// A price with "cada" is also that of the unpriced options just before it.
fn DraftOptions.add_list(edit self, listed: [[Token]]) {
  claim @all.size >= old @all.size and @all[..old @all.size] == old @all
  claim if succeeds { @unread() == (old self).unread() }

  // A mark, unlike a price, is never shared.
  claim if succeeds {
    @all.size == old @all.size + listed.size and every i, line in listed {
      @all[old @all.size + i].is_sold_out == sold_out.has_mark(line)
    }
  }

  first_listed = @all.size
  var first_unpriced = first_listed
  for at, line in listed {
    invariant old @all.size <= first_unpriced <= @all.size
    invariant every i in first_unpriced..@all.size { @all[i].prices is :same(_) }

    // "Farofa e salada" is two options and "Romeu e Julieta" is one, but they look alike.
    if at + 1 == listed.size and item.joins_two_names(sold_out.without_mark(line)) {
      @typed_count += 2  // The group isn't called short for what may be two.
      fail Problem.one_option_or_two
    }

    // A list sets its options off from rules as plainly as a dash does.
    :same(found) = @add(line, has_dash: true, columns: []) else panic("a row needs columns")
    cents = found.cents else continue
    if item.has_each_before_price(sold_out.without_mark(line)) { fail Problem.each_before_price }
    if found.says_each {
      unpriced = listed[first_unpriced - first_listed..at]
      if unpriced.any(other => phrases.says_free(other)) { fail Problem.each_on_free }
      for edit option in @all[first_unpriced..] { option.prices = :same(cents) }
    }

    first_unpriced = @all.size
  }
}

fn DraftOptions.in_size(self, column: Size) -> List<Option> {
  claim result.all_distinct(option => option.name)
  claim result.size == sold_count(@all, column) and are_options_in(column, result, @all)
  claim result.count(option => option.is_sold_out) == sold_out_count(@all, column)

  var sold = List<Option>()
  for position, option in @all {
    invariant are_options_in(column, sold, @all[..position])

    cents = option.prices.at(column) else continue
    sold.push(Option {
      name: option.name,
      description: option.description,
      cents,
      is_sold_out: option.is_sold_out,
      position,
    })
  }

  sold
}

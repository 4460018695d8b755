// Finishes a dish whose last line has been read: settles its rules, and builds each size's dish.
part of reading

fn DraftDish.finish(self, edit lines: List<Line>) -> Entry {
  proved require @row < lines.size
    and @is_draft_of(lines)
    and @has_rows_below(lines.size)
    and @is_whole_or_marked(lines)
  claim has_same_lines(lines, old lines, @row)
  claim is_explained(result, lines) and if result is :held_up(row) { row >= @row }
  claim every row in @row..lines.size { is_true_of(lines[row].meaning, result) }

  var offers = List<BySize<Offer>>()
  for at, draft in @groups {
    invariant every row in @row..lines.size {
      match lines[row].meaning {
        :pending_rule => any i in at..@groups.size { @groups[i].is_rule_at(row) }
        :blank | :section(_) | :sizes(_) => false
        :dish(_, prices, _) => row == @row and prices is none
        :option(..) => lines[row].meaning == old lines[row].meaning
        :rule(_, shown) => is_never_short(shown) and offers.has(shown)
        else => true
      }
    }

    invariant has_problem_from(lines, @row)
      or (@is_whole()
        and offers.size == at
        and every i in 0..at { @groups[i].are_offers(offers[i]) })

    if draft.finish(edit lines, @columns) is some(own) { offers.push(own) }
  }

  if lines[@row..].find_where(line => line.meaning is :problem(_)) is some(offset) {
    return :held_up(@row + offset)
  }

  // So neither of these panics can happen.
  prove offers.size == @groups.size and @item is not none
  if offers.size != @groups.size { panic("a group with no offers has a problem on its lines") }
  found = @item else panic("a dish that can't be read has a problem")
  listing = @listing(found, offers) catch problem {
    lines[@row].meaning = :problem(problem)
    return :held_up(@row)
  }

  spec entry = Entry.ready(listing)
  prove every row in @row..lines.size {
    if lines[row].meaning is :option(..) | :rule(..) { is_true_of(lines[row].meaning, entry) }
  } by {
    shown_is_served(self, offers, entry, lines[row].meaning)
  }

  lines[@row].meaning = :dish(listing.name, listing.prices(), prices_of(found))
  :ready(listing)
}

// Settles the meaning of the group's rule lines, and returns none if its rule has a problem.
fn DraftGroup.finish(self, edit lines: List<Line>, columns: [Column]) -> BySize<Offer>? {
  proved require every row in @rows { row < lines.size }
  claim has_same_lines(lines, old lines, 0)

  // A group that's short in a size is marked on each of its rule's lines, and one that offers
  // enough in each is accepted.
  claim every row, line in lines {
    if @rule is not none and @rows.has(row) and old lines[row].meaning is not :problem(_) {
      @is_verdict(line.meaning, columns)
    } else {
      line.meaning == old lines[row].meaning
    }
  }

  claim if result is some(offers) { @has_offers(offers, columns) }
  claim every row in @rows {
    match lines[row].meaning {
      :rule(_, shown) => @rule is none or result == shown
      else => true
    }
  }

  claim if @rule is not none and result is none {
    every row in @rows { lines[row].meaning is :problem(_) }
  }

  said = try @rule

  // A line keeps the problem of an option that's listed on it.
  rows = @rows.filter(row => lines[row].meaning is not :problem(_))
  offers = @offers(columns) catch problem {
    for row in rows { lines[row].meaning = :problem(problem) }
    return none
  }

  for row in rows { lines[row].meaning = :rule(in_any_size(said).name(), offers) }
  offers
}

fn DraftGroup.offers(self, columns: [Column]) -> BySize<Offer> {
  claim if succeeds { @has_offers(result, columns) }
  claim if fails problem { @is_refusal(problem, columns) }

  if not @has_row() { return :same(@offer_in(0)) }
  by_size.row_of(columns, column => @offer_in(column))
}

fn DraftGroup.offer_in(self, column: Size) -> Offer {
  claim if succeeds { @is_offer_in(column, result) }
  claim if fails problem {
    @is_refusal_in(column, problem) and problem is not :size_or_price(_)
  }

  terms = @rule_in(column).terms()
  unread = @options.typed_count - @options.all.size
  marked = @options.all.count(option => option.is_sold_out and option.prices.at(column) is not none)
  offered = unread + @options.all.count(option => option.prices.at(column) is not none) - marked
  if terms.least > offered {
    if marked > 0 { fail Problem.too_few_left(terms.least, offered, marked) }
    fail Problem.too_few_options(terms.least, offered)
  }

  if not @has_options() { fail Problem.no_options }
  Offer { terms, offered, sold_out: marked }
}

fn DraftGroup.rule_in(self, column: Size) -> read Rule {
  rule_in(@rule else panic("its rule was read"), column)
}

// Makes a dish of each size that's sold, or just one if no line has a row.
fn DraftDish.listing(self, found: BySize<Item>, offers: [BySize<Offer>]) -> Listing {
  proved require @is_whole() and @are_offers(offers)
  claim if succeeds {
    every serving in result.servings {
      prices_of(found).at(serving.column) == serving.dish.base
        and serving.dish.description == @description
        and @are_groups_in(serving.column, serving.dish.groups, offers)
    }
  }

  // Each size that's sold is there once, in order.
  claim if succeeds and (found is :row(_) or @groups.any(group => group.has_row())) {
    every column in 0..@columns.size {
      if found.at(column) is not none { result.servings.any(serving => serving.column == column) }
    }
  }

  claim if succeeds {
    every i in 1..result.servings.size { result.servings[i - 1].column < result.servings[i].column }
  }

  has_sizes = found is :row(_) or @groups.any(group => group.has_row())
  name = name_of(found)
  var servings = List<Serving>()
  for column in 0..if has_sizes { @columns.size } else { 1 } {
    own = found.at(column) else continue
    size: Text? = if has_sizes { @columns[column].size } else { none }
    dish = Dish {
      name: if size is some(label) { "{name} ({label})" } else { name },
      description: @description,
      base: own.cents else 0,
      groups: @groups_in(column, offers),
    }

    if own.cents is none and dish.lowest_price() == 0 {
      problem: Problem = if dish.groups.is_empty() { :no_price } else { :free_order }
      fail problem.in_size_of(size)
    }

    servings.push(Serving { size, column, dish })
  }

  Listing { name, servings }
}

fn DraftDish.groups_in(self, column: Size, offers: [BySize<Offer>]) -> List<Group> {
  proved require @is_whole() and @are_offers(offers)
  claim @are_groups_in(column, result, offers)

  var groups = List<Group>()
  for at, draft in @groups {
    if draft.in_size(column, offers[at], position: at) is some(group) { groups.push(group) }
  }

  groups
}

// Returns none if the group is dropped from this size.
fn DraftGroup.in_size(self, column: Size, offers: BySize<Offer>, position: Size) -> Group? {
  proved require @are_offers(offers) and @options.unread() == 0
  claim offers.at(column) is some(offer)
    and (result is none) == (offer.offered + offer.sold_out == 0)
  claim if result is some(group) { @is_built_as(group, column, offers) }
  claim if result is none {
    every option in @options.all { option.prices.at(column) is none }
  }

  offer = offers.at(column) else panic("each size that's sold has an offer")
  if offer.is_empty() { return none }
  group = Group.of(@rule_in(column).name(), offer.terms, @options.in_size(column), position)
    else panic("it isn't short")
  group
}

// What the reader keeps true from line to line, so that a Reading's claims hold when it's done.
part of reading

spec fn Reader.texts(self) -> [Text] { @lines.map(line => line.text) }

// This holds between one line and the next.
spec fn Reader.is_sound(self) -> Bool {
  @is_ready_for_line()
    and if @dish is some(draft) {
      draft.row < @lines.size
        and draft.has_rows_below(@lines.size)
        and draft.is_whole_or_marked(@lines)
    }
}

// This holds even if the draft has part of a line that isn't in `lines` yet.
spec fn Reader.is_ready_for_line(self) -> Bool {
  settled = @dish?.row else @lines.size
  settled <= @lines.size
    and every row in 0..settled { is_accounted_for(@lines[row], @entries) }
    and every entry in @entries {
      is_explained(entry, @lines) and if entry is :held_up(row) { row < settled }
    }
    and if @dish is some(draft) {
      draft.is_draft_of(@lines)
        and draft.has_rows_below(@lines.size + 1)
        and every row in settled..@lines.size { @lines[row].entry == @entries.size }
    }
}

spec fn Reader.may_add(self, text: Str, meaning: Meaning) -> Bool {
  if @dish is some(draft) {
    draft.has_line(@lines.size, meaning) and draft.is_whole_or_marked(@lines)
  } else {
    meaning is :section(_) | :sizes(_) or (meaning is :blank and is_blank(text))
  }
}

spec fn DraftDish.is_draft_of(self, lines: [Line]) -> Bool {
  every row in @row..lines.size { @has_line(row, lines[row].meaning) }
}

spec fn DraftDish.has_line(self, row: Int, meaning: Meaning) -> Bool {
  match meaning {
    :pending_rule => @has_rule_at(row)
    :blank | :section(_) | :sizes(_) | :rule(..) => false
    :dish(_, prices, _) => row == @row and prices is none
    :option(name, prices, is_sold_out) => any i in 0..@groups.size {
      @groups[i].lists(name, prices, is_sold_out)
    }
    :description(_) | :problem(_) => true
  }
}

spec fn DraftDish.has_rule_at(self, row: Int) -> Bool {
  any i in 0..@groups.size { @groups[i].is_rule_at(row) }
}

spec fn DraftGroup.lists(self, name: Text, prices: BySize<Cents>, is_sold_out: Bool) -> Bool {
  @options.all.any(
    option => option.name == name and option.prices == prices and option.is_sold_out == is_sold_out
  )
}

spec fn DraftGroup.is_rule_at(self, row: Int) -> Bool {
  @rule is not none and @rows.any(own => own == row)
}

spec fn DraftDish.has_rows_below(self, end: Int) -> Bool {
  every group in @groups {
    every row in group.rows { @row < row < end }
  }
}

spec fn DraftDish.is_whole_or_marked(self, lines: [Line]) -> Bool {
  @is_whole() or has_problem_from(lines, @row)
}

// Nothing that was typed is missing from the draft.
spec fn DraftDish.is_whole(self) -> Bool {
  @item is not none and every group in @groups {
    group.rule is not none and group.rows.size > 0 and group.options.unread() == 0
  }
}

spec fn DraftOptions.unread(self) -> Int { @typed_count - @all.size }

spec fn has_problem_from(lines: [Line], first: Size) -> Bool {
  any row in first..lines.size { lines[row].meaning is :problem(_) }
}

// Only meanings have changed, and none above `first`.
spec fn has_same_lines(lines: [Line], before: [Line], first: Size) -> Bool {
  lines.size == before.size and every row, line in lines {
    line.text == before[row].text
      and line.entry == before[row].entry
      and (row >= first or line.meaning == before[row].meaning)
  }
}

// With no sizes line, a dish is sold in column 0 alone.
spec fn is_sold_in(columns: [Column], column: Int) -> Bool {
  if columns.is_empty() { column == 0 } else { columns.get(column)?.is_sold == true }
}

spec fn are_apart(a: BySize<Cents>, b: BySize<Cents>) -> Bool {
  every column: Size { a.at(column) is none or b.at(column) is none }
}

spec fn sold_count(options: [DraftOption], column: Size) -> Int {
  options.count(option => option.prices.at(column) is not none)
}

spec fn sold_out_count(options: [DraftOption], column: Size) -> Int {
  options.count(option => option.is_sold_out and option.prices.at(column) is not none)
}

spec fn DraftGroup.offered_in(self, column: Size) -> Int {
  @options.unread() + sold_count(@options.all, column) - sold_out_count(@options.all, column)
}

// What a rule's line is read as, once its group has ended.
spec fn DraftGroup.is_verdict(self, meaning: Meaning, columns: [Column]) -> Bool {
  match meaning {
    :rule(_, offers) => @has_offers(offers, columns)
    :problem(problem) => @is_refusal(problem, columns)
    else => false
  }
}

spec fn DraftGroup.has_offers(self, offers: BySize<Offer>, columns: [Column]) -> Bool {
  @are_offers(offers) and every column: Size {
    if is_sold_in(columns, column) { offers.at(column) is not none }
  }
}

spec fn DraftGroup.are_offers(self, offers: BySize<Offer>) -> Bool {
  every column: Size {
    if offers.at(column) is some(offer) { @is_offer_in(column, offer) }
  }
}

spec fn DraftGroup.is_offer_in(self, column: Size, offer: Offer) -> Bool {
  @rule is some(rules)
    and rules.at(column) is some(said)
    and said.terms() returns terms
    and offer.terms == terms
    and offer.offered == @offered_in(column)
    and offer.sold_out == sold_out_count(@options.all, column)
    and terms.least <= offer.offered
    and @options.typed_count > 0
}

// The problem is true of the size that it names, or of every size if it names none.
spec fn DraftGroup.is_refusal(self, problem: Problem, columns: [Column]) -> Bool {
  if @has_row() {
    any at, column in columns {
      column.is_sold
        and problem is :in_size(size, own)
        and size == column.size
        and @is_refusal_in(at, own)
    }
  } else {
    every column: Size { @is_refusal_in(column, problem) }
  }
}

spec fn DraftGroup.is_refusal_in(self, column: Size, problem: Problem) -> Bool {
  rules = @rule else return false
  said = rules.at(column) else return false
  offered = @offered_in(column)
  if said.terms() returns terms {
    if terms.least > offered {
      marked = sold_out_count(@options.all, column)
      match problem {
        :too_few_options(demanded, count) => (demanded, count, 0) == (terms.least, offered, marked)
        :too_few_left(demanded, count, gone) =>
          (demanded, count, gone) == (terms.least, offered, marked)
        else => false
      }
    } else {
      @options.typed_count == 0 and problem is :no_options
    }
  } else {
    true
  }
}

// A size has just the options that are sold in it, each at its own price there.
spec fn are_options_in(column: Size, options: [Option], typed: [DraftOption]) -> Bool {
  every option in options { typed.any(own => is_option_in(column, option, own)) }
    and every own in typed {
      if own.prices.at(column) is not none {
        options.any(option => is_option_in(column, option, own))
      }
    }
}

spec fn is_option_in(column: Size, option: Option, typed: DraftOption) -> Bool {
  option.name == typed.name
    and option.description == typed.description
    and option.is_sold_out == typed.is_sold_out
    and typed.prices.at(column) == option.cents
}

spec fn DraftGroup.is_built_as(self, group: Group, column: Size, offers: BySize<Offer>) -> Bool {
  offers.at(column) is some(offer)
    and is_group_of(group, offer)
    and are_options_in(column, group.options, @options.all)
}

spec fn DraftDish.are_offers(self, offers: [BySize<Offer>]) -> Bool {
  offers.size == @groups.size and every i in 0..offers.size { @groups[i].are_offers(offers[i]) }
}

// A size has each group that has an option in it, and no other.
spec fn DraftDish.are_groups_in(
  self,
  column: Size,
  groups: [Group],
  offers: [BySize<Offer>],
) -> Bool {
  offers.size == @groups.size
    and every group in groups {
      any i in 0..offers.size { @groups[i].is_built_as(group, column, offers[i]) }
    }
    and every i in 0..offers.size { @groups[i].is_among(groups, column, offers[i]) }
}

spec fn DraftGroup.is_among(self, groups: [Group], column: Size, offers: BySize<Offer>) -> Bool {
  offers.at(column) is some(offer)
    and if offer.offered + offer.sold_out == 0 {
      every option in @options.all { option.prices.at(column) is none }
    } else {
      groups.any(group => @is_built_as(group, column, offers))
    }
}

// What's shown beside an option or a rule is true of each size that the draft is built into.
proof fn shown_is_served(
  draft: DraftDish,
  offers: [BySize<Offer>],
  entry: Entry,
  meaning: Meaning,
) {
  require every serving in servings_of(entry) {
    draft.are_groups_in(serving.column, serving.dish.groups, offers)
  }

  require match meaning {
    :option(name, prices, is_sold_out) =>
      draft.groups.any(group => group.lists(name, prices, is_sold_out))
    :rule(_, shown) => is_never_short(shown) and offers.has(shown)
    else => false
  }

  claim is_true_of(meaning, entry)
}

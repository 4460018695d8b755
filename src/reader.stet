// Goes down the lines, keeping the dish and the group that are still being typed.
part of reading

// How a group's options are set off from dishes. Its first option decides. An indent is in columns.
type Style = dashed | indented(Size)

type DraftGroup {
  rule: BySize<Rule>?,  // This is none if its line couldn't be read.
  rows: List<Size>,
  options: DraftOptions = DraftOptions {},
  style: Style? = none,
  // The indent and the dash of its rule's latest line, and of its latest option's.
  rule_margin: Text,
  option_margin: Text? = none,
  is_closed: Bool = false,
  // Whether it was closed by an offer that may have been meant to start the next group.
  is_in_doubt: Bool = false,
}

type DraftDish {
  row: Size,
  item: BySize<Item>?,
  columns: List<Column>,  // This is empty if there's no sizes line.
  description: Text = "",
  groups: List<DraftGroup> = [],
}

// It isn't a Reading until its last dish has ended.
type Reader {
  lines: List<Line> = [],
  entries: List<Entry> = [],
  sections: List<Section> = [],
  sizes: SizesLine? = none,
  dish: DraftDish? = none,
}

fn Reader.add_line(edit self, text: Str) {
  proved require @is_sound()
  claim @is_sound() and @texts() == (old self).texts() + [text]

  meaning = @read_line(text, @lines.size) catch problem { :problem(problem) }
  entry: Size? = if @dish is not none {
    @entries.size
  } else if meaning is :blank {
    @lines.last()?.entry
  } else {
    none
  }

  @lines.push(Line { text, meaning, entry })
}

fn Reader.read_line(edit self, text: Str, row: Size) -> Meaning {
  proved require @is_sound() and row == @lines.size
  claim @is_ready_for_line() and @texts() == (old self).texts()
  claim if succeeds { @may_add(text, result) }

  line = tokens.split(text)
  match line_kind.of(text, line, is_under_dish: @dish is not none) {
    :blank => {
      @end_dish()
      :blank
    }
    :heading(name) => @start_section(name)
    :description(words) => @describe(words)
    :sizes(listed) => @start_sizes(listed, row)
    :body(body) => {
      if is_inside_option(text, above: @lines) { fail Problem.inside_option }
      @read_body(body, row)
    }
  }
}

// A line is a rule if it looks like one, an option if the group above takes it, and else a dish.
fn Reader.read_body(edit self, body: Body, row: Size) -> Meaning {
  proved require @is_sound() and row == @lines.size
  claim @is_ready_for_line() and @texts() == (old self).texts()
  claim if succeeds {
    @dish is some(draft) and draft.has_line(row, result) and draft.is_whole_or_marked(@lines)
  }

  if edit @dish is some(draft) and edit draft.groups.last() is some(group) and group.is_in_doubt {
    group.is_in_doubt = false
    fail Problem.after_unclear_offer
  }

  if @dish?.groups.last()?.sets_out_as_option(body) != true
      and body.as_rule(has_sizes: @sizes is not none) is some(line) {
    if @dish is none and rule.may_be_dish(line.words) { fail Problem.dish_or_group }
    edit draft = @dish else fail Problem.no_dish_above
    draft.add_rule_line(line, row, body.margin)
    return :pending_rule
  }

  style: Style = if body.has_dash { :dashed } else { :indented(tui.display_width(body.margin)) }
  if edit @dish is some(draft) and edit draft.groups.last() is some(group) and group.takes(style) {
    return group.add_option(body, style, draft.columns)
  }

  if body.has_dash { fail Problem.option_without_rule }
  @start_dish(body.words, row)
}

// Returns whether a line is indented below an option, as a list inside a list is.
fn is_inside_option(text: Str, above: [Line]) -> Bool {
  last = above.last_where(line => line.meaning is not :description(_)) else return false
  last.meaning is :option(..) and indent_of(text) >= indent_of(last.text) + 2
}

// Returns how many columns come before a line's first word, or its dash.
fn indent_of(text: Str) -> Size { tui.display_width(text[..tokens.skip_space(text, 0)]) }

fn Reader.start_section(edit self, name: Str) -> Meaning {
  proved require @is_sound()
  claim @is_sound() and @dish is none and @texts() == (old self).texts()
  claim if succeeds { result is :section(_) }

  @end_sizes()
  if name.is_empty() { fail Problem.no_name }
  @sections.push(Section { name, first_entry: @entries.size })
  :section(name)
}

fn Reader.start_dish(edit self, line: [Token], row: Size) -> Meaning {
  proved require @is_sound() and row == @lines.size
  claim @is_ready_for_line() and @texts() == (old self).texts()
  claim if succeeds {
    @dish is some(draft) and draft.has_line(row, result) and draft.is_whole()
  }

  @end_dish()

  // The lines below belong to this dish even if it can't be read.
  columns = @sizes?.columns else []
  @dish = DraftDish { row, item: none, columns }
  sold_out.refuse_in(line)
  found = size_row.read_item(line, columns)
  found.check(own => if own.is_surcharge { fail Problem.surcharge_without_rule })
  if rule.may_be_extra(line) { fail Problem.dish_or_extra }

  sold = List.filled_by(columns.size, at => Column {
    size: columns[at].size,
    is_sold: found.at(at) is not none,
  })

  @dish = DraftDish { row, item: found, columns: sold }
  :dish(name_of(found), none, prices_of(found))
}

fn name_of(found: BySize<Item>) -> Text { found.first()?.name else panic("it's sold in some size") }

fn prices_of(found: BySize<Item>) -> BySize<Cents> { found.map(own => own.cents else 0) }

// A description is of the option above it, or else of the dish.
fn Reader.describe(edit self, words: Str) -> Meaning {
  edit draft = @dish else fail Problem.no_dish_above
  if edit draft.groups.last() is some(group) and edit group.options.all.last() is some(option) {
    option.description = "{option.description} {words}".trim()
    return :description(option.name)
  }

  draft.description = "{draft.description} {words}".trim()
  :description(if draft.item is some(found) { name_of(found) } else { "the dish" })
}

fn DraftDish.add_rule_line(edit self, line: RuleLine, row: Size, margin: Str) {
  said = {
    sold_out.refuse_in(line.words)
    size_row.read_rule(line.words, @columns)
  } catch problem {
    // The options below still have a group, and so aren't each refused too.
    @groups.push(DraftGroup { rule: none, rows: [], rule_margin: margin })
    fail problem
  }

  if not @continue_last_group(said, line, row, margin) {
    @groups.push(DraftGroup { rule: said, rows: [row], rule_margin: margin })
  }

  listed = line.listed else return
  edit group = @groups.last() else panic("the rule is in a group")
  group.is_closed = true
  group.options.add_list(option_list.split(listed))
}

// Adds a rule to the last group's, or returns false if it starts another group.
fn DraftDish.continue_last_group(
  edit self,
  said: BySize<Rule>,
  line: RuleLine,
  row: Size,
  margin: Str,
) -> Bool {
  if line.listed is none and @may_misplace(in_any_size(said)) { fail Problem.charge_of_other_group }
  is_about_flavours = phrases.mentions_flavours(line.words)
    and @groups.any(group => group.rule is some(own) and in_any_size(own).is_of_flavours())

  edit group = @groups.last() else return false
  if line.listed is not none and group.has_options() { return false }
  so_far = group.rule else return false
  whole = continued(so_far, said, @columns, group.has_options()) else return false
  if group.has_options() {
    above = in_any_size(so_far)
    if is_about_flavours and not above.is_of_flavours() { fail Problem.charge_of_other_group }
    group.is_in_doubt = above.is_in_doubt_with(in_any_size(said))
    group.is_closed = true
  }

  group.rule = whole
  group.rows.push(row)
  group.rule_margin = margin
  true
}

// A rule's sizes differ only in their counts, so any of them will do for the rest.
fn in_any_size(said: BySize<Rule>) -> read Rule { said.first() else panic("a size is sold") }

fn rule_in(said: BySize<Rule>, column: Size) -> read Rule {
  said.at(column) else panic("each size that's sold has a rule")
}

fn DraftGroup.rule_in(self, column: Size) -> read Rule {
  rule_in(@rule else panic("its rule was read"), column)
}

// Returns a rule with a later line's added, or none if that line starts another group. It has to
// do the same in every size.
fn continued(
  so_far: BySize<Rule>,
  said: BySize<Rule>,
  columns: [Column],
  has_options: Bool,
) -> BySize<Rule>? {
  if so_far is :same(above) and said is :same(next) {
    return :same(try above.continued_by(next, has_options))
  }

  joined = by_size.row_of(
    columns,
    column => rule_in(so_far, column).continued_by(rule_in(said, column), has_options),
  )
  if joined.first() is none { return none }
  for at, column in columns {
    if column.is_sold and joined.at(at) is none {
      fail Problem.in_size(column.size, :contradiction)
    }
  }

  joined
}

// Returns whether a rule is a charge that follows the last group's options, but may be meant for an
// earlier group.
fn DraftDish.may_misplace(self, said: Rule) -> Bool {
  [.., _, last] = @groups[..] else return false
  above = in_any_size(last.rule else return false)
  last.has_options() and said.is_charge_below(above) and not above.is_of_flavours()
}

// Returns whether a line starts as the group's options do, and not as its rule does.
fn DraftGroup.sets_out_as_option(self, body: Body) -> Bool {
  if @is_closed or body.margin.is_empty() or body.margin == @rule_margin { return false }
  if @option_margin is some(usual) { body.margin == usual } else { body.has_dash }
}

fn DraftGroup.takes(self, style: Style) -> Bool {
  if @is_closed { return false }
  match (@style, style) {
    (none, _) | (_, :dashed) => true
    (some(:dashed), :indented(_)) => false
    (some(:indented(first)), :indented(indent)) =>
      indent >= first or indent > tui.display_width(@rule_margin)
  }
}

// Adds an option that has a line of its own, and returns what that line means.
fn DraftGroup.add_option(edit self, body: Body, style: Style, columns: [Column]) -> Meaning {
  claim @rule == old @rule and @rows == old @rows
  claim @options.all.size >= old @options.all.size
    and @options.all[..old @options.all.size] == old @options.all
  claim if succeeds { @options.unread() == (old @options).unread() }
  claim if succeeds {
    result is :option(name, prices, is_sold_out)
      and @lists(name, prices, is_sold_out)
      and is_sold_out == sold_out.has_mark(body.words)
  }

  @option_margin = body.margin

  // What came before the dashes was probably meant as a rule, and mustn't pass for a free option.
  if style is :dashed and @style is some(:indented(_)) {
    @options.typed_count += 1
    fail Problem.mixed_options
  }

  @style = @style else style
  _ = @options.add(body.words, body.has_dash, columns)
  added = @options.all.last() else panic("it was just added")
  :option(added.name, added.prices, added.is_sold_out)
}

fn DraftGroup.has_options(self) -> Bool { @options.typed_count > 0 }

fn DraftGroup.has_row(self) -> Bool {
  @rule is some(:row(_)) or @options.all.any(option => option.prices is :row(_))
}

// Settles the meaning of the group's rule lines, and returns none if its rule has a problem.
fn DraftGroup.finish(self, edit lines: List<Line>, columns: [Column]) -> BySize<Offer>? {
  proved require every row in @rows { row < lines.size }
  claim has_same_lines(lines, old lines, 0)

  // A group that's short in a size is marked on each of its rule's lines, and one that offers
  // enough in each is accepted.
  claim every row, line in lines {
    if @rule is not none and @rows.has(row) and old lines[row].meaning is not :problem(_) {
      @is_verdict(line.meaning, columns)
    } else {
      line.meaning == old lines[row].meaning
    }
  }

  claim if result is some(offers) { @has_offers(offers, columns) }
  claim every row in @rows {
    match lines[row].meaning {
      :rule(_, shown) => @rule is none or result == shown
      else => true
    }
  }

  claim if @rule is not none and result is none {
    every row in @rows { lines[row].meaning is :problem(_) }
  }

  said = try @rule

  // A line keeps the problem of an option that's listed on it.
  rows = @rows.filter(row => lines[row].meaning is not :problem(_))
  offers = @offers(columns) catch problem {
    for row in rows { lines[row].meaning = :problem(problem) }
    return none
  }

  for row in rows { lines[row].meaning = :rule(in_any_size(said).name(), offers) }
  offers
}

fn DraftGroup.offers(self, columns: [Column]) -> BySize<Offer> {
  claim if succeeds { @has_offers(result, columns) }
  claim if fails problem { @is_refusal(problem, columns) }

  if not @has_row() { return :same(@offer_in(0)) }
  by_size.row_of(columns, column => @offer_in(column))
}

fn DraftGroup.offer_in(self, column: Size) -> Offer {
  claim if succeeds { @is_offer_in(column, result) }
  claim if fails problem {
    @is_refusal_in(column, problem) and problem is not :size_or_price(_)
  }

  terms = @rule_in(column).terms()
  unread = @options.typed_count - @options.all.size
  marked = @options.all.count(option => option.is_sold_out and option.prices.at(column) is not none)
  offered = unread + @options.all.count(option => option.prices.at(column) is not none) - marked
  if terms.least > offered {
    if marked > 0 { fail Problem.too_few_left(terms.least, offered, marked) }
    fail Problem.too_few_options(terms.least, offered)
  }

  if not @has_options() { fail Problem.no_options }
  Offer { terms, offered, sold_out: marked }
}

// Returns none if the group is dropped from this size.
fn DraftGroup.in_size(self, column: Size, offers: BySize<Offer>, position: Size) -> Group? {
  proved require @are_offers(offers) and @options.unread() == 0
  claim offers.at(column) is some(offer)
    and (result is none) == (offer.offered + offer.sold_out == 0)
  claim if result is some(group) { @is_built_as(group, column, offers) }
  claim if result is none {
    every option in @options.all { option.prices.at(column) is none }
  }

  offer = offers.at(column) else panic("each size that's sold has an offer")
  if offer.is_empty() { return none }
  group = Group.of(@rule_in(column).name(), offer.terms, @options.in_size(column), position)
    else panic("it isn't short")
  group
}

fn Reader.end_dish(edit self) {
  proved require @is_sound()
  claim @is_sound() and @dish is none and @texts() == (old self).texts()

  draft = @dish.take() else return
  entry = draft.finish(edit @lines)
  @entries.push(entry)
}

fn DraftDish.finish(self, edit lines: List<Line>) -> Entry {
  proved require @row < lines.size
    and @is_draft_of(lines)
    and @has_rows_below(lines.size)
    and @is_whole_or_marked(lines)
  claim has_same_lines(lines, old lines, @row)
  claim is_explained(result, lines) and if result is :held_up(row) { row >= @row }
  claim every row in @row..lines.size { is_true_of(lines[row].meaning, result) }

  var offers = List<BySize<Offer>>()
  for at, draft in @groups {
    invariant every row in @row..lines.size {
      match lines[row].meaning {
        :pending_rule => any i in at..@groups.size { @groups[i].is_rule_at(row) }
        :blank | :section(_) | :sizes(_) => false
        :dish(_, prices, _) => row == @row and prices is none
        :option(..) => lines[row].meaning == old lines[row].meaning
        :rule(_, shown) => is_never_short(shown) and offers.has(shown)
        else => true
      }
    }

    invariant has_problem_from(lines, @row)
      or (@is_whole()
        and offers.size == at
        and every i in 0..at { @groups[i].are_offers(offers[i]) })

    if draft.finish(edit lines, @columns) is some(own) { offers.push(own) }
  }

  if lines[@row..].find_where(line => line.meaning is :problem(_)) is some(offset) {
    return :held_up(@row + offset)
  }

  // So neither of these panics can happen.
  prove offers.size == @groups.size and @item is not none
  if offers.size != @groups.size { panic("a group with no offers has a problem on its lines") }
  found = @item else panic("a dish that can't be read has a problem")
  listing = @listing(found, offers) catch problem {
    lines[@row].meaning = :problem(problem)
    return :held_up(@row)
  }

  spec entry = Entry.ready(listing)
  prove every row in @row..lines.size {
    if lines[row].meaning is :option(..) | :rule(..) { is_true_of(lines[row].meaning, entry) }
  } by {
    shown_is_served(self, offers, entry, lines[row].meaning)
  }

  lines[@row].meaning = :dish(listing.name, listing.prices(), prices_of(found))
  :ready(listing)
}

// Makes a dish of each size that's sold, or just one if no line has a row.
fn DraftDish.listing(self, found: BySize<Item>, offers: [BySize<Offer>]) -> Listing {
  proved require @is_whole() and @are_offers(offers)
  claim if succeeds {
    every serving in result.servings {
      prices_of(found).at(serving.column) == serving.dish.base
        and serving.dish.description == @description
        and @are_groups_in(serving.column, serving.dish.groups, offers)
    }
  }

  // Each size that's sold is there once, in order.
  claim if succeeds and (found is :row(_) or @groups.any(group => group.has_row())) {
    every column in 0..@columns.size {
      if found.at(column) is not none { result.servings.any(serving => serving.column == column) }
    }
  }

  claim if succeeds {
    every i in 1..result.servings.size { result.servings[i - 1].column < result.servings[i].column }
  }

  has_sizes = found is :row(_) or @groups.any(group => group.has_row())
  name = name_of(found)
  var servings = List<Serving>()
  for column in 0..if has_sizes { @columns.size } else { 1 } {
    own = found.at(column) else continue
    size: Text? = if has_sizes { @columns[column].size } else { none }
    dish = Dish {
      name: if size is some(label) { "{name} ({label})" } else { name },
      description: @description,
      base: own.cents else 0,
      groups: @groups_in(column, offers),
    }

    if own.cents is none and dish.lowest_price() == 0 {
      problem: Problem = if dish.groups.is_empty() { :no_price } else { :free_order }
      fail problem.in_size_of(size)
    }

    servings.push(Serving { size, column, dish })
  }

  Listing { name, servings }
}

fn DraftDish.groups_in(self, column: Size, offers: [BySize<Offer>]) -> List<Group> {
  proved require @is_whole() and @are_offers(offers)
  claim @are_groups_in(column, result, offers)

  var groups = List<Group>()
  for at, draft in @groups {
    if draft.in_size(column, offers[at], position: at) is some(group) { groups.push(group) }
  }

  groups
}

// Goes down the lines, and adds each to the dish that's being typed, or starts the next.
part of reading

// It isn't a Reading until its last dish has ended.
type Reader {
  lines: List<Line> = [],
  entries: List<Entry> = [],
  sections: List<Section> = [],
  sizes: SizesLine? = none,
  dish: DraftDish? = none,
}

fn Reader.add_line(edit self, text: Str) {
  proved require @is_sound()
  claim @is_sound() and @texts() == (old self).texts() + [text]

  meaning = @read_line(text, @lines.size) catch problem { :problem(problem) }
  entry: Size? = if @dish is not none {
    @entries.size
  } else if meaning is :blank {
    @lines.last()?.entry
  } else {
    none
  }

  @lines.push(Line { text, meaning, entry })
}

fn Reader.read_line(edit self, text: Str, row: Size) -> Meaning {
  proved require @is_sound() and row == @lines.size
  claim @is_ready_for_line() and @texts() == (old self).texts()
  claim if succeeds { @may_add(text, result) }

  line = tokens.split(text)
  match line_kind.of(text, line, is_under_dish: @dish is not none) {
    :blank => {
      @end_dish()
      :blank
    }
    :heading(name) => @start_section(name)
    :description(words) => @describe(words)
    :sizes(listed) => @start_sizes(listed, row)
    :body(body) => {
      if is_inside_option(text, above: @lines) { fail Problem.inside_option }
      @read_body(body, row)
    }
  }
}

// A line is a rule if it looks like one, an option if the group above takes it, and else a dish.
fn Reader.read_body(edit self, body: Body, row: Size) -> Meaning {
  proved require @is_sound() and row == @lines.size
  claim @is_ready_for_line() and @texts() == (old self).texts()
  claim if succeeds {
    @dish is some(draft) and draft.has_line(row, result) and draft.is_whole_or_marked(@lines)
  }

  if edit @dish is some(draft) and edit draft.groups.last() is some(group) and group.is_in_doubt {
    group.is_in_doubt = false
    fail Problem.after_unclear_offer
  }

  if @dish?.groups.last()?.sets_out_as_option(body) != true
      and body.as_rule(has_sizes: @sizes is not none) is some(line) {
    if @dish is none and rule.may_be_dish(line.words) { fail Problem.dish_or_group }
    edit draft = @dish else fail Problem.no_dish_above
    draft.add_rule_line(line, row, body.margin)
    return :pending_rule
  }

  style: Style = if body.has_dash { :dashed } else { :indented(tui.display_width(body.margin)) }
  if edit @dish is some(draft) and edit draft.groups.last() is some(group) and group.takes(style) {
    return group.add_option(body, style, draft.columns)
  }

  if body.has_dash { fail Problem.option_without_rule }
  @start_dish(body.words, row)
}

// Returns whether a line is indented below an option, as a list inside a list is.
fn is_inside_option(text: Str, above: [Line]) -> Bool {
  last = above.last_where(line => line.meaning is not :description(_)) else return false
  last.meaning is :option(..) and indent_of(text) >= indent_of(last.text) + 2
}

// Returns how many columns come before a line's first word, or its dash.
fn indent_of(text: Str) -> Size { tui.display_width(text[..tokens.skip_space(text, 0)]) }

fn Reader.start_section(edit self, name: Str) -> Meaning {
  proved require @is_sound()
  claim @is_sound() and @dish is none and @texts() == (old self).texts()
  claim if succeeds { result is :section(_) }

  @end_sizes()
  if name.is_empty() { fail Problem.no_name }
  @sections.push(Section { name, first_entry: @entries.size })
  :section(name)
}

fn Reader.start_dish(edit self, line: [Token], row: Size) -> Meaning {
  proved require @is_sound() and row == @lines.size
  claim @is_ready_for_line() and @texts() == (old self).texts()
  claim if succeeds {
    @dish is some(draft) and draft.has_line(row, result) and draft.is_whole()
  }

  @end_dish()

  // The lines below belong to this dish even if it can't be read.
  columns = @sizes?.columns else []
  @dish = DraftDish { row, item: none, columns }
  sold_out.refuse_in(line)
  found = size_row.read_item(line, columns)
  found.check(own => if own.is_surcharge { fail Problem.surcharge_without_rule })
  if rule.may_be_extra(line) { fail Problem.dish_or_extra }

  sold = List.filled_by(columns.size, at => Column {
    size: columns[at].size,
    is_sold: found.at(at) is not none,
  })

  @dish = DraftDish { row, item: found, columns: sold }
  :dish(name_of(found), none, prices_of(found))
}

// A description is of the option above it, or else of the dish.
fn Reader.describe(edit self, words: Str) -> Meaning {
  edit draft = @dish else fail Problem.no_dish_above
  if edit draft.groups.last() is some(group) and edit group.options.all.last() is some(option) {
    option.description = "{option.description} {words}".trim()
    return :description(option.name)
  }

  draft.description = "{draft.description} {words}".trim()
  :description(if draft.item is some(found) { name_of(found) } else { "the dish" })
}

fn Reader.end_dish(edit self) {
  proved require @is_sound()
  claim @is_sound() and @dish is none and @texts() == (old self).texts()

  draft = @dish.take() else return
  entry = draft.finish(edit @lines)
  @entries.push(entry)
}

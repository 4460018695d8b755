// A group that's still being typed, and which lines it takes as its options.
part of reading

// How a group's options are set off from dishes. Its first option decides. An indent is in columns.
type Style = dashed | indented(Size)

type DraftGroup {
  rule: BySize<Rule>?,  // This is none if its line couldn't be read.
  rows: List<Size>,
  options: DraftOptions = DraftOptions {},
  style: Style? = none,
  // The indent and the dash of its rule's latest line, and of its latest option's.
  rule_margin: Text,
  option_margin: Text? = none,
  is_closed: Bool = false,
  // Whether it was closed by an offer that may have been meant to start the next group.
  is_in_doubt: Bool = false,
}

fn DraftGroup.has_options(self) -> Bool { @options.typed_count > 0 }

fn DraftGroup.has_row(self) -> Bool {
  @rule is some(:row(_)) or @options.all.any(option => option.prices is :row(_))
}

// Returns whether a line starts as the group's options do, and not as its rule does.
fn DraftGroup.sets_out_as_option(self, body: Body) -> Bool {
  if @is_closed or body.margin.is_empty() or body.margin == @rule_margin { return false }
  if @option_margin is some(usual) { body.margin == usual } else { body.has_dash }
}

fn DraftGroup.takes(self, style: Style) -> Bool {
  if @is_closed { return false }
  match (@style, style) {
    (none, _) | (_, :dashed) => true
    (some(:dashed), :indented(_)) => false
    (some(:indented(first)), :indented(indent)) =>
      indent >= first or indent > tui.display_width(@rule_margin)
  }
}

// Adds an option that has a line of its own, and returns what that line means.
fn DraftGroup.add_option(edit self, body: Body, style: Style, columns: [Column]) -> Meaning {
  claim @rule == old @rule and @rows == old @rows
  claim @options.all.size >= old @options.all.size
    and @options.all[..old @options.all.size] == old @options.all
  claim if succeeds { @options.unread() == (old @options).unread() }
  claim if succeeds {
    result is :option(name, prices, is_sold_out)
      and @lists(name, prices, is_sold_out)
      and is_sold_out == sold_out.has_mark(body.words)
  }

  @option_margin = body.margin

  // What came before the dashes was probably meant as a rule, and mustn't pass for a free option.
  if style is :dashed and @style is some(:indented(_)) {
    @options.typed_count += 1
    fail Problem.mixed_options
  }

  @style = @style else style
  _ = @options.add(body.words, body.has_dash, columns)
  added = @options.all.last() else panic("it was just added")
  :option(added.name, added.prices, added.is_sold_out)
}

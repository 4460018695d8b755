// A dish that's still being typed, and which of its groups each rule belongs to.
part of reading

type DraftDish {
  row: Size,
  item: BySize<Item>?,
  columns: List<Column>,  // This is empty if there's no sizes line.
  description: Text = "",
  groups: List<DraftGroup> = [],
}

fn name_of(found: BySize<Item>) -> Text { found.first()?.name else panic("it's sold in some size") }

fn prices_of(found: BySize<Item>) -> BySize<Cents> { found.map(own => own.cents else 0) }

fn DraftDish.add_rule_line(edit self, line: RuleLine, row: Size, margin: Str) {
  claim if succeeds { @has_rule_at(row) }
  claim if succeeds and (old self).is_whole() { @is_whole() }

  said = {
    sold_out.refuse_in(line.words)
    size_row.read_rule(line.words, @columns)
  } catch problem {
    // The options below still have a group, and so aren't each refused too.
    @groups.push(DraftGroup { rule: none, rows: [], rule_margin: margin })
    fail problem
  }

  if not @continue_last_group(said, line, row, margin) {
    @groups.push(DraftGroup { rule: said, rows: [row], rule_margin: margin })
  }

  listed = line.listed else return
  edit group = @groups.last() else panic("the rule is in a group")
  group.is_closed = true
  group.options.add_list(option_list.split(listed))
}

// Adds a rule to the last group's, or returns false if it starts another group.
fn DraftDish.continue_last_group(
  edit self,
  said: BySize<Rule>,
  line: RuleLine,
  row: Size,
  margin: Str,
) -> Bool {
  if line.listed is none and @may_misplace(in_any_size(said)) { fail Problem.charge_of_other_group }
  is_about_flavours = phrases.mentions_flavours(line.words)
    and @groups.any(group => group.rule is some(own) and in_any_size(own).is_of_flavours())

  edit group = @groups.last() else return false
  if line.listed is not none and group.has_options() { return false }
  so_far = group.rule else return false
  whole = continued(so_far, said, @columns, group.has_options()) else return false
  if group.has_options() {
    above = in_any_size(so_far)
    if is_about_flavours and not above.is_of_flavours() { fail Problem.charge_of_other_group }
    group.is_in_doubt = above.is_in_doubt_with(in_any_size(said))
    group.is_closed = true
  }

  group.rule = whole
  group.rows.push(row)
  group.rule_margin = margin
  true
}

// Returns a rule with a later line's added, or none if that line starts another group. It has to
// do the same in every size.
fn continued(
  so_far: BySize<Rule>,
  said: BySize<Rule>,
  columns: [Column],
  has_options: Bool,
) -> BySize<Rule>? {
  if so_far is :same(above) and said is :same(next) {
    return :same(try above.continued_by(next, has_options))
  }

  joined = by_size.row_of(
    columns,
    column => rule_in(so_far, column).continued_by(rule_in(said, column), has_options),
  )
  if joined.first() is none { return none }
  for at, column in columns {
    if column.is_sold and joined.at(at) is none {
      fail Problem.in_size(column.size, :contradiction)
    }
  }

  joined
}

// Returns whether a rule is a charge that follows the last group's options, but may be meant for an
// earlier group.
fn DraftDish.may_misplace(self, said: Rule) -> Bool {
  [.., _, last] = @groups[..] else return false
  above = in_any_size(last.rule else return false)
  last.has_options() and said.is_charge_below(above) and not above.is_of_flavours()
}

// A rule's sizes differ only in their counts, so any of them will do for the rest.
fn in_any_size(said: BySize<Rule>) -> read Rule { said.first() else panic("a size is sold") }

fn rule_in(said: BySize<Rule>, column: Size) -> read Rule {
  said.at(column) else panic("each size that's sold has a rule")
}

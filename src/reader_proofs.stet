// What the reader keeps true from line to line, so that a Reading's claims hold when it's done.
part of reading

spec fn Reader.texts(self) -> [Text] { @lines.map(line => line.text) }

// This holds between one line and the next.
spec fn Reader.is_sound(self) -> Bool {
  @is_ready_for_line()
    and if @dish is some(draft) {
      draft.row < @lines.size
        and draft.has_rows_below(@lines.size)
        and draft.is_whole_or_marked(@lines)
    }
}

// This holds even if the draft has part of a line that isn't in `lines` yet.
spec fn Reader.is_ready_for_line(self) -> Bool {
  settled = @dish?.row else @lines.size
  settled <= @lines.size
    and every row in 0..settled { is_accounted_for(@lines[row], @entries) }
    and every entry in @entries {
      is_explained(entry, @lines) and if entry is :held_up(row) { row < settled }
    }
    and if @dish is some(draft) {
      draft.is_draft_of(@lines)
        and draft.has_rows_below(@lines.size + 1)
        and every row in settled..@lines.size { @lines[row].entry == @entries.size }
    }
}

spec fn Reader.may_add(self, text: Str, meaning: Meaning) -> Bool {
  if @dish is some(draft) {
    draft.has_line(@lines.size, meaning) and draft.is_whole_or_marked(@lines)
  } else {
    meaning is :section(_) | :sizes(_) or (meaning is :blank and is_blank(text))
  }
}

spec fn DraftDish.is_draft_of(self, lines: [Line]) -> Bool {
  every row in @row..lines.size { @has_line(row, lines[row].meaning) }
}

spec fn DraftDish.has_line(self, row: Int, meaning: Meaning) -> Bool {
  match meaning {
    :blank => @has_rule_at(row)
    :section(_) | :sizes(_) | :rule(..) => false
    :dish(_, prices, _) => row == @row and prices is none
    :option(name, cents) => any i in 0..@groups.size { lists(@groups[i].options, name, cents) }
    :description(_) | :problem(_) => true
  }
}

spec fn DraftDish.has_rule_at(self, row: Int) -> Bool {
  any i in 0..@groups.size { @groups[i].is_rule_at(row) }
}

spec fn DraftGroup.is_rule_at(self, row: Int) -> Bool {
  @rule is not none and @rows.any(own => own == row)
}

spec fn DraftDish.has_rows_below(self, end: Int) -> Bool {
  every group in @groups {
    every row in group.rows { @row < row < end }
  }
}

spec fn DraftDish.is_whole_or_marked(self, lines: [Line]) -> Bool {
  @is_whole() or has_problem_from(lines, @row)
}

// Nothing that was typed is missing from the draft.
spec fn DraftDish.is_whole(self) -> Bool {
  @item is not none and every group in @groups {
    group.rule is not none and group.rows.size > 0 and group.unread() == 0
  }
}

spec fn DraftGroup.unread(self) -> Int { @offered - @options.size }

spec fn has_problem_from(lines: [Line], first: Size) -> Bool {
  any row in first..lines.size { lines[row].meaning is :problem(_) }
}

// Only meanings have changed, and none above `first`.
spec fn has_same_lines(lines: [Line], before: [Line], first: Size) -> Bool {
  lines.size == before.size and every row, line in lines {
    line.text == before[row].text
      and line.entry == before[row].entry
      and (row >= first or line.meaning == before[row].meaning)
  }
}

// What a rule's line is read as, once its group has ended.
spec fn is_verdict(meaning: Meaning, said: Rule, offered: Size) -> Bool {
  if said.terms() returns terms {
    if terms.least > offered {
      meaning == :problem(:too_few_options(terms.least, offered))
    } else if offered == 0 {
      meaning == :problem(:no_options)
    } else {
      meaning is :rule(_, shown, count) and shown == terms and count == offered
    }
  } else {
    meaning is :problem(_)
  }
}

// Reads a whole menu: what each line means, and the dishes that the lines add up to.
part reader

import text_search
import unicode
import ./dish { Dish }
import ./group { Group, Option, Terms }
import ./item { Item }
import ./money { Cents }
import ./problem { Problem }
import ./rule { Rule }
import ./tokens { Token }

pub type Meaning =
  | blank
  | section(Text)
  | dish(name: Text, prices: (Int, Int)?)  // It has no prices while any of its lines has a problem.
  | description(of: Text)
  | rule(group: Text, terms: Terms, offered: Size)
  | option(name: Text, cents: Cents)
  | problem(Problem)

// `entry` is the dish that the line belongs to. Blank lines belong to the dish above them.
pub data Line { text: Text, meaning: Meaning, entry: Size? }

// A dish, or else the first of its lines that has a problem.
pub type Entry = ready(Dish) | held_up(row: Size)

// A section has the entries from `first_entry` up to the next section's.
pub data Section { name: Text, first_entry: Size }

pub type Reading {
  pub readonly lines: List<Line> = [],
  pub readonly entries: List<Entry> = [],
  pub readonly sections: List<Section> = [],
}

pub fn read(text: Str) -> Reading {
  var reader = Reader {}
  for line in text.split('\n') { reader.add_line(line) }
  reader.end_dish()
  take reader.reading
}

pub fn Reading.problem_rows(self) -> List<Size> {
  var rows = List<Size>()
  for row, line in @lines {
    if line.meaning is :problem(_) { rows.push(row) }
  }

  rows
}

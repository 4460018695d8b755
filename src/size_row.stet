// Reads a line that may have a row, as in "Mussarela 30,00 / 40,00". Each size's line is made by
// putting its entry in the row's place, and is then read as if it had been typed so.
import ./by_size { BySize, Column }
import ./item { Item }
import ./phrases
import ./problem { Problem, Query }
import ./rule { Rule }
import ./tokens { Token }

const not_sold = "-–—"

// The tokens of an entry, and which of them is its price or its count. A dash has neither.
data Entry { start: Size, end: Size, number: Size? }

data Row { entries: List<Entry> } where entries.size >= 2

fn Row.start(self) -> Size { @entries[0].start }

fn Row.end(self) -> Size { @entries[@entries.size - 1].end }

// Returns each run of entries that has slashes between them.
fn rows_in(line: [Token], entry_at: fn(Size) -> Entry?) -> List<Row> {
  if not line.any(token => token.is_mark("/")) { return [] }
  var rows = List<Row>(), at = 0
  while at < line.size {
    first = entry_at(at) else {
      at += 1
      continue
    }

    var entries: List<Entry> = [first]
    at = first.end
    while line.get(at)?.is_mark("/") == true and entry_at(at + 1) is some(next) {
      entries.push(next)
      at = next.end
    }

    if entries.size >= 2 { rows.push(Row { entries }) }
  }

  rows
}

fn Row.check_against(self, columns: [Column]) {
  if columns.is_empty() { fail Problem.no_sizes_line }
  if @entries.size != columns.size { fail Problem.row_length(@entries.size, columns.size) }
}

// Reads a dish or an option. `columns` is empty if there's no sizes line.
pub fn read_item(line: [Token], columns: [Column]) -> BySize<Item> {
  row = price_row(line) else return :same(read_one(line, columns))
  if row.bare_entry(line) is some(entry) {
    _ = item.read(row.line_with(entry, line))  // A number in the name is asked about first.
    number = line[entry.number else panic("a dash isn't bare")]
    fail Problem.size_or_price(Query { number: number.text, start: number.start, end: number.end })
  }

  row.check_against(columns)
  items = by_size.row_of(columns, column => {
    entry = row.entries[column]
    if entry.number is none { none } else { read_one(row.line_with(entry, line), columns) }
  })

  if items.first() is none { fail Problem.in_no_size }
  items
}

fn read_one(line: [Token], columns: [Column]) -> Item {
  found = item.read(line)
  if columns.is_empty() { return found }
  if has_loose_slash(line) { fail Problem.broken_row }
  if runs_on_from_fraction(line) { fail Problem.broken_counts }
  found
}

// Returns whether a line ends in a row that can only be of prices.
pub fn has_prices(line: [Token]) -> Bool {
  price_row(line) is some(row) and row.bare_entry(line) is none
}

// Returns where a line's row or price starts, and where its last number or dash ends. A bare number
// counts as a price here, so that it's still queried.
pub fn price_span(line: [Token]) -> (Size, Size)? {
  if price_row(line) is some(row) {
    last = row.entries[row.entries.size - 1]
    return (row.start(), if last.number is some(at) { at + 1 } else { last.end })
  }

  for at, token in reverse line {
    if token.kind is :number and not item.is_in_name(line, at) {
      return (if line.get(at - 1)?.kind == :currency { at - 1 } else { at }, at + 1)
    }
  }

  none
}

// A row of prices comes last, as a price does.
fn price_row(line: [Token]) -> Row? {
  last = line.find_last_where(token => not item.may_follow_price(token)) else -1
  rows_in(line, at => price_entry(line, at)).first_where(row => row.end() > last)
}

// As in "30,00", "+ R$ 2", "30 reais", "30" or "-".
fn price_entry(line: [Token], start: Size) -> Entry? {
  var at = start
  if line.get(at)?.is_mark("+") == true { at += 1 }
  if line.get(at)?.kind == :currency { at += 1 }
  token = try line.get(at)
  if token.is_mark(not_sold) { return Entry { start, end: at + 1, number: none } }
  if token.kind is not :number or item.is_in_name(line, at) { return none }

  var end = at + 1
  while line.get(end)?.is_word(item.price_words) == true { end += 1 }
  Entry { start, end, number: at }
}

// Returns the R$ before the row's first price, which marks them all.
fn Row.currency(self, line: [Token]) -> read Token? {
  first = try (try @entries.first_where(entry => entry.number is not none)).number
  line[@start()..first].first_where(token => token.kind is :currency)
}

// Returns the first entry with a number that nothing marks as a price.
fn Row.bare_entry(self, line: [Token]) -> Entry? {
  if @currency(line) is not none { return none }
  @entries.first_where(entry => entry.number is some(at) and not item.is_price(line, at))
}

// Returns the line with one price in the row's place.
fn Row.line_with(self, entry: Entry, line: [Token]) -> List<Token> {
  at = entry.number else panic("a size that isn't sold has no line")
  var own = copy line[..@start()]
  own.extend(line[entry.start..at])
  if @currency(line) is some(sign) and own.last()?.kind != :currency { own.push(sign) }
  own.extend(line[at..entry.end])
  own.extend(line[@end()..])
  own
}

// In "Camarão / / 75,00" or "Camarão x / x / 75,00", the price wasn't meant for every size.
fn has_loose_slash(line: [Token]) -> Bool {
  for at, token in reverse line {
    if token.is_mark("/") and line.get(at + 1)?.is_word(item.each_words) != true { return true }
    if not (item.may_follow_price(token) or token.kind is :currency or item.is_price(line, at)) {
      break
    }
  }

  false
}

// "Até 1/2/3 molhos" isn't read as a rule, and mustn't pass for a name.
fn runs_on_from_fraction(line: [Token]) -> Bool {
  any at in 2..line.size {
    line[at - 2].is_fraction()
      and line[at - 1].is_mark("/")
      and line[at].kind is :number
      and line[at].start == line[at - 2].end + 1
  }
}

// Reads a rule, any of whose counts may be a row.
pub fn read_rule(line: [Token], columns: [Column]) -> BySize<Rule> {
  rows = rows_in(line, at => count_entry(line, at))
  if not columns.is_empty() {
    for row in rows {
      if row.entries.any(entry => entry.number is none) { fail Problem.broken_counts }
      row.check_against(columns)
    }

    if phrases.has_fraction_for_count(line) { fail Problem.fraction_for_count }
  }

  if rows.is_empty() { return :same(rule.read(line)) }

  // With no sizes line, the slash in "até 4 / 2 grátis" is only punctuation.
  if columns.is_empty() {
    return :same(rule.read(line) catch _ { fail Problem.no_sizes_line })
  }

  by_size.row_of(columns, column => rule.read(with_counts(line, rows, column)))
}

// A dash or a fraction is taken for an entry with no count, so that it isn't passed over.
fn count_entry(line: [Token], start: Size) -> Entry? {
  token = try line.get(start)
  if phrases.is_count(token) { return Entry { start, end: start + 1, number: start } }
  if token.is_mark(not_sold) or token.is_fraction() {
    Entry { start, end: start + 1, number: none }
  } else {
    none
  }
}

// Returns the line with one size's count in each row's place.
fn with_counts(line: [Token], rows: [Row], column: Size) -> List<Token> {
  var own = List<Token>(), start = 0
  for row in rows {
    own.extend(line[start..row.start()])
    own.push(line[row.entries[column].start])
    start = row.end()
  }

  own.extend(line[start..])
  own
}

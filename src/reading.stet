// Reads a whole menu: what each line means, and the dishes that the lines add up to.
part reader, sizes_line, draft_dish, draft_group, draft_options, finishing, reader_proofs

import text_search
import extra/tui
import ./by_size { BySize, Column }
import ./dish { Dish }
import ./group { Group, Option, Terms }
import ./item { Item }
import ./line_kind { Body, RuleLine }
import ./listing { Listing, Serving }
import ./money { Cents }
import ./option_list
import ./phrases
import ./problem { Problem }
import ./rule { Rule }
import ./size_row
import ./sold_out
import ./tokens { Token }

pub type Meaning =
  | blank
  | section(Text)
  | sizes(List<Text>)
  // It has no lowest and highest price while any of its lines has a problem.
  | dish(name: Text, prices: (Int, Int)?, base: BySize<Cents>)
  | description(of: Text)
  // A later line may add to a rule, so it's this until its dish ends. A Reading has none.
  | pending_rule
  | rule(group: Text, offers: BySize<Offer>)
  | option(name: Text, prices: BySize<Cents>, is_sold_out: Bool)
  | problem(Problem)

// A group's terms, how many of its options can be chosen, and how many more are sold out.
pub data Offer { terms: Terms, offered: Size, sold_out: Size }

// A group is dropped from a size in which it has no options at all.
pub fn Offer.is_empty(self) -> Bool { @offered == 0 and @sold_out == 0 }

// `entry` is the dish that the line belongs to. Blank lines belong to the dish above them.
pub data Line { text: Text, meaning: Meaning, entry: Size? }

// A dish, or else the first of its lines that has a problem.
pub type Entry = ready(Listing) | held_up(row: Size)

// A section has the entries from `first_entry` up to the next section's.
pub data Section { name: Text, first_entry: Size }

pub type Reading {
  pub readonly lines: List<Line>,
  pub readonly entries: List<Entry>,
  pub readonly sections: List<Section>,
}
  // Each line is marked, or was read as something. No rule that's read demands more than it offers.
  claim every line in @lines { is_accounted_for(line, @entries) }
  // A dish is held up only by a line that's marked.
  claim every entry in @entries { is_explained(entry, @lines) }

spec fn is_accounted_for(line: Line, entries: [Entry]) -> Bool {
  match line.meaning {
    :blank => is_blank(line.text)
    :section(_) | :sizes(_) | :problem(_) => true
    else => line.entry is some(at) and at < entries.size and is_true_of(line.meaning, entries[at])
  }
}

// What's shown beside a line is true of the dish that it belongs to, unless that's held up.
spec fn is_true_of(meaning: Meaning, entry: Entry) -> Bool {
  match meaning {
    :blank | :section(_) | :sizes(_) | :pending_rule => false
    :dish(name, some((lowest, highest)), base) => entry is :ready(listing)
      and listing.name == name
      and listing.has_prices(lowest, highest)
      and every serving in listing.servings { base.at(serving.column) == serving.dish.base }
    :dish(_, none, _) => entry is :held_up(_)
    :option(name, prices, is_sold_out) => every serving in servings_of(entry) {
      if prices.at(serving.column) is some(cents) {
        serving.dish.groups.any(group => lists(group.options, name, cents, is_sold_out))
      }
    }
    :rule(_, offers) => is_never_short(offers) and every serving in servings_of(entry) {
      offers.at(serving.column) is some(offer)
        and (offer.offered + offer.sold_out == 0
          or serving.dish.groups.any(group => is_group_of(group, offer)))
    }
    :description(_) | :problem(_) => true
  }
}

pub spec fn servings_of(entry: Entry) -> [Serving] {
  if entry is :ready(listing) { listing.servings } else { [] }
}

spec fn is_never_short(offers: BySize<Offer>) -> Bool {
  every column: Size {
    if offers.at(column) is some(offer) { offer.terms.least <= offer.offered }
  }
}

spec fn lists(options: [Option], name: Text, cents: Cents, is_sold_out: Bool) -> Bool {
  options.any(
    option => option.name == name and option.cents == cents and option.is_sold_out == is_sold_out
  )
}

spec fn is_blank(text: Str) -> Bool { tokens.split(text).all(token => token.is_mark("-–—=_*")) }

spec fn is_group_of(group: Group, offer: Offer) -> Bool {
  group.options.size == offer.offered + offer.sold_out
    and group.offered == offer.offered
    and group.least == offer.terms.least
    and group.most == min(offer.terms.most, offer.offered)
    and group.charge == offer.terms.charge
}

spec fn is_explained(entry: Entry, lines: [Line]) -> Bool {
  if entry is :held_up(row) { row < lines.size and lines[row].meaning is :problem(_) }
}

pub fn read(text: Str) -> Reading {
  // Every typed line is there, in its place.
  claim result.lines.map(line => line.text) == text.parts('\n')

  var reader = Reader {}
  for line in text.split('\n') {
    // A Reading's claims already hold of the lines above the dish that's being read.
    invariant reader.is_sound()

    reader.add_line(line)
  }

  reader.end_sizes()
  Reading { lines: take reader.lines, entries: take reader.entries, sections: take reader.sections }
}

pub fn Reading.problem_rows(self) -> List<Size> {
  var rows = List<Size>()
  for row, line in @lines {
    if line.meaning is :problem(_) { rows.push(row) }
  }

  rows
}

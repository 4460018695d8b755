// Reads a line such as "tamanhos: P, M, G", which names the sizes of the dishes below it.
part of reading

// Its dishes are the entries from `first_entry` on.
data SizesLine { row: Size, columns: List<Column>, first_entry: Size }

fn Reader.start_sizes(edit self, listed: [Token], row: Size) -> Meaning {
  proved require @is_sound() and row == @lines.size
  claim @is_ready_for_line() and @dish is none and @texts() == (old self).texts()
  claim if succeeds { result is :sizes(_) }

  is_under_dish = @dish is not none
  @end_sizes()

  // The rows below have their sizes even if this line is out of place.
  names = size_names(listed)
  columns = names.map(size => Column { size })
  @sizes = SizesLine { row, columns, first_entry: @entries.size }
  if is_under_dish { fail Problem.sizes_under_dish }
  :sizes(names)
}

fn size_names(listed: [Token]) -> List<Text> {
  sold_out.refuse_in(listed)
  if item.has_price(listed) { fail Problem.priced_sizes }
  var sizes = DraftOptions {}
  sizes.add_list(option_list.split(listed))
  if sizes.all.size < 2 { fail Problem.too_few_sizes }
  sizes.all.map(size => copy size.name)
}

// Ends the last dish too.
fn Reader.end_sizes(edit self) {
  proved require @is_sound()
  claim @is_sound() and @dish is none and @texts() == (old self).texts()

  @end_dish()
  sizes = @sizes.take() else return

  // A dish that's held up may have a row that couldn't be read.
  is_unused =
    @entries[sizes.first_entry..].all(entry => entry is :ready(listing) and not listing.has_sizes())
  if is_unused and @lines[sizes.row].meaning is :sizes(_) {
    @lines[sizes.row].meaning = :problem(:unused_sizes)
  }
}

// Draws a dish with sizes, and types it twice: as a table, and one size at a time with no rows.
import sim
import ./drawn_menus { draw_cents, draw_name, typed_price, with_mark_if }
import ./drawn_rules { draw_rule, draw_rule_with_rows, one_of }
import ./export { PricedDish }
import ./helpers { all_dishes, dishes, exported, read }

const size_names: List<Str> = ["Broto", "Média", "500 ml", "G"]

// `alone` has each size's lines, or none if the dish leaves that size out.
data Typed { table: List<Text>, alone: List<List<Text>?> }

// Returns what follows a name, and the price in each size. It's sold in one of `among`.
fn draw_prices(among: [Bool], is_row: Bool) -> (Text, List<Int?>) {
  if not is_row {
    cents = draw_cents()
    return (typed_price(cents), among.map(_ => cents))
  }

  var prices: List<Int?> = among.map(_ => if Sim.below(5) == 0 { none } else { draw_cents() })
  prices[sim.one_of(List.filled_by(among.size, at => at).filter(at => among[at]))] = draw_cents()
  entries = prices.map(price => price.map(cents => typed_price(cents)) else one_of(["-", "–"]))
  (entries.join(one_of([" / ", "/"])), prices)
}

fn draw_dish(sizes: Int) -> Typed {
  name = draw_name(0)
  (row, prices) = draw_prices(List.filled(sizes, true), is_row: Sim.below(2) == 0)
  var typed = Typed {
    table: ["tamanhos: {size_names[..sizes].join(", ")}", "{name} {row}", "> Da casa"],
    alone: List.filled_by(sizes, at => {
      cents = try prices[at]
      lines: List<Text> = ["{name} ({size_names[at]}) {typed_price(cents)}", "> Da casa"]
      lines
    }),
  }

  // The first option has a row, so that the dish has sizes.
  for at in 0..=Sim.below(3) { typed.add_group(starts_with_row: at == 0) }
  typed
}

fn Typed.add_group(edit self, starts_with_row: Bool) {
  sizes = @alone.size
  (rule_lines, rules) = if Sim.below(2) == 0 {
    draw_rule_with_rows(sizes)
  } else {
    rule = draw_rule()
    ("{rule.count_clause}\n{rule.charge_clause}".trim(), List.filled(sizes, rule))
  }

  @table.push(rule_lines)
  var options = List.filled(sizes, List<Text>())
  (margin, sold) = (one_of(["- ", "  ", ""]), @alone.map(lines => lines is not none))
  fewest = if Sim.below(4) == 0 { 1 } else { rules.map(rule => rule.least + 1).max() else 1 }
  for at in 0..fewest + Sim.below(3) {
    name = draw_name(at)
    (row, prices) = draw_prices(sold, is_row: (starts_with_row and at == 0) or Sim.below(3) > 0)
    description = if Sim.below(4) == 0 { "\n> Opção {at}" } else { "" }
    is_sold_out = Sim.below(8) == 0
    @table.push(
      margin + with_mark_if(is_sold_out, name, one_of([" ", " - ", "... "]) + row) + description
    )
    for size, price in prices {
      if price is some(cents) {
        options[size].push(
          "- {with_mark_if(is_sold_out, name, " {typed_price(cents)}")}{description}"
        )
      }
    }
  }

  for size, rule in rules {
    if options[size].is_empty() and rule.least == 0 { continue }
    if edit @alone[size] is some(lines) {
      lines.push("{rule.count_clause}\n{rule.charge_clause}".trim())

      // Nothing that follows can make up for a group that has no options.
      lines.extend(if options[size].is_empty() { [""] } else { options[size] })
    }
  }
}

test "each size is exported as it would be if typed alone, or is named as the problem" (
  _seed: u64,
) {
  typed = draw_dish(sizes: 2 + Sim.below(3))
  var expected = List<PricedDish>(), refused = List<Str>()
  for size, lines in typed.alone {
    own = lines else continue
    if (exported(own.join("\n")) catch _ { none }) is some(menu) {
      expected.append(all_dishes(menu))
    } else {
      refused.push(size_names[size])
    }
  }

  table = typed.table.join("\n")
  found = read(table)
  if refused.is_empty() {
    expect dishes(table) == expected
    lowest = expected.map(dish => dish.starting_cents).min()
    highest = expected.map(dish => dish.highest_cents).max()
    expect found.lines[1].meaning is :dish(_, some((low, high)), _)
      and low == lowest
      and high == highest
    return
  }

  expect exported(table) fails _
  for row in found.problem_rows() {
    expect match found.lines[row].meaning {
      :problem(:in_size(size, :too_few_options(..) | :too_few_left(..))) => refused.has(size)
      :problem(:too_few_options(..) | :too_few_left(..)) => expected.is_empty()
      else => false
    }
  }
}

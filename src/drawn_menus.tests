// Draws whole menus, types them in many ways, and compares the export with what was drawn. Prices
// are found by trying every choice.
import json
import sim
import unicode
import ./drawn_rules { DrawnRule, draw_free_toppings, draw_rule, one_of }
import ./export { Menu, OptionGroup, PricedDish, PricedOption, Section }
import ./helpers { exported, read }
import ./problem { Problem }

// What a customer would pay for these choices.
fn model_bill(group: OptionGroup, chosen: [Int]) -> Int {
  if chosen.is_empty() { return 0 }
  match group.charge {
    :sum => chosen.sorted_by(cents => -cents).first_items(max(chosen.size - group.free, 0)).sum()
    :dearest => chosen.max() else panic("something is chosen")
    :average => (chosen.sum() + chosen.size - 1) / chosen.size
  }
}

fn on_offer(group: OptionGroup) -> List<PricedOption> {
  group.options.filter(option => option.sold_out is none)
}

fn every_bill(group: OptionGroup) -> List<Int> {
  var choices: List<List<Int>> = [[]]
  for option in on_offer(group) {
    choices.append(choices.map(chosen => chosen + [option.cents]))
  }

  choices
    .filter(chosen => group.min <= chosen.size <= group.max)
    .map(chosen => model_bill(group, chosen))
}

// Ties and free options are common, and so are odd cents for an average to round.
pub fn draw_cents() -> Int {
  sim.one_of([0, 0, 150, 150, 300, 499, 4001, 125_000, Sim.below(10_000)])
}

pub fn typed_price(cents: Int) -> Text {
  (reais, fraction) = (cents / 100, (cents % 100).zero_pad(2))
  grouped = reais.with_commas()
  var ways = [
    "{reais},{fraction}",
    "{grouped}.{fraction}",
    "R$ {grouped.replace(",", ".")},{fraction}",
    "r${reais}.{fraction}",
  ].map(way => way)
  if fraction == "00" { ways.append(["R$ {reais}", "{reais} reais"]) }
  sim.one_of(ways)
}

// `serial` makes it differ from the other names.
pub fn draw_name(serial: Int) -> Text {
  one_of([
    "Item_",
    "Pão_ de queijo",
    "Coca_ 600 ml",
    "4 queijos Extra_",
    "Açaí_ c/ mel",
    "X-Tudo_ nº 2",
    "Salada_ (alface, tomate)",
    "1/2 frango_",
    "Pizza_ \"35\"",
  ]).replace("_", "{serial}x")
}

// Returns an option's line. `price` is all that follows its name.
pub fn with_mark_if(is_sold_out: Bool, name: Str, price: Str) -> Text {
  if not is_sold_out { return name + price }
  mark = one_of([" (esgotado)", "(Esgotada)", " (esgotados)", " (ESGOTADAS)", " (sold out)"])
  if Sim.below(2) == 0 { name + mark + price } else { name + price + mark }
}

fn typed_option(name: Str, cents: Int, is_sold_out: Bool) -> Text {
  if cents == 0 and Sim.below(2) == 0 { return with_mark_if(is_sold_out, name, "") }
  price = one_of([" _", " - _", "..... _", " +_", " (+ _)"]).replace("_", typed_price(cents))
  with_mark_if(is_sold_out, name, price)
}

fn draw_description() -> Text? {
  if Sim.below(4) > 0 { return none }
  one_of(["Feito na hora", "Escolha 2, por R$ 5", "35"])
}

// `rule_lines` counts from the group's first line.
data TypedGroup { lines: List<Text>, rule_lines: List<Int>, group: OptionGroup }

type Layout = dashed | indented | flush | listed
type ChargePlace = same_line | line_above | line_below | after_options

fn TypedGroup.add_rule(edit self, text: Str) {
  for line in text.lines() {
    @rule_lines.push(@lines.size)
    @lines.push(if Sim.below(5) == 0 { unicode.upper(line) } else { line })
  }
}

// It may add some that are sold out too.
fn TypedGroup.add_options(edit self, count: Int, layout: Layout) {
  start = match layout {
    :dashed => one_of(["- ", "* ", "• ", "  – "])
    :indented => one_of(["  ", "\t"])
    :flush | :listed => ""
  }

  var marks = List.filled(count, false)
  for _ in 0..sim.one_of([0, 0, 1, 2]) { marks.insert(Sim.below(marks.size + 1), true) }
  for at, is_sold_out in marks {
    (name, cents) = (draw_name(at), draw_cents())
    description = if layout is :listed { none } else { draw_description() }
    sold_out: Bool? = if is_sold_out { true } else { none }
    @group.options.push(PricedOption { name: name.replace(`"`, ""), description, cents, sold_out })
    if layout is :listed {
      separator = if at == 0 { ": " } else { one_of([", ", "; ", " / ", " ou ", " or "]) }
      @lines[@lines.size - 1].add(separator + typed_option(name, cents, is_sold_out))
    } else {
      @lines.push(start + typed_option(name, cents, is_sold_out))
    }

    if description is some(words) { @lines.push("> {words}") }
  }
}

fn typed_group(rule: DrawnRule, offered: Int, is_first: Bool) -> TypedGroup {
  var typed = TypedGroup {
    lines: [],
    rule_lines: [],
    group: OptionGroup {
      name: "",
      min: rule.least,
      max: min(rule.most else offered, offered),
      charge: rule.charge,
      free: rule.free,
      options: [],
    },
  }

  // Straight after a group, a line with only a charge, or a name and a charge, may add to that one.
  // Below a later group's options, the dearest or the average is refused unless they're flavours.
  place = sim.one_of(ChargePlace.all.filter(each => match each {
    :line_above => is_first
    :same_line => is_first or not rule.is_only_a_name
    :line_below => true
    :after_options => is_first or rule.charge is :sum or rule.is_of_flavours
  }))

  (count, charge) = (rule.count_clause, rule.charge_clause)
  typed.add_rule(match place {
    _ if charge.is_empty() => count
    :same_line =>
      one_of(["<1>, <2>", "<1> (<2>)", "<1>; <2>"]).replace("<1>", count).replace("<2>", charge)
    :line_above => "{charge}\n{count}"
    :line_below => "{count}\n{charge}"
    :after_options => count
  })

  typed.add_options(offered, sim.one_of(Layout.all))
  if place is :after_options { typed.add_rule(charge) }
  typed
}

// `short_rules` has the row of each line whose group is short, and the problem to be shown there.
data TypedMenu {
  lines: List<Text> = [],
  sections: List<Section> = [],
  short_rules: List<(Int, Problem)> = [],
}

fn TypedMenu.add_dish(edit self, may_be_short: Bool) {
  groups = List.filled_by(Sim.below(4), at => {
    rule = if at == 0 and Sim.below(10) == 0 { draw_free_toppings() } else { draw_rule() }
    fewest = if may_be_short { 1 } else { max(rule.least, 1) }
    typed_group(rule, offered: fewest + Sim.below(3), is_first: at == 0)
  })

  // A short group has no bills, and its menu's prices aren't looked at.
  bills = groups.map(typed => every_bill(typed.group))
  lowest = bills.sum(each => each.min() else 0)
  highest = bills.sum(each => each.max() else 0)
  (name, base, description) = (draw_name(@lines.size), draw_cents(), draw_description())
  needs_price = base > 0 or lowest == 0
  @lines.push(
    if needs_price {
      name + one_of([" ", " - ", ": ", " ... "]) + typed_price(base)
    } else {
      name
    }
  )
  if description is some(words) { @lines.push("> {words}") }

  for typed in groups {
    (demanded, offered) = (typed.group.min, on_offer(typed.group).size)
    if demanded > offered {
      sold_out = typed.group.options.size - offered
      problem: Problem = if sold_out == 0 {
        :too_few_options(demanded, offered)
      } else {
        :too_few_left(demanded, offered, sold_out)
      }

      for line in typed.rule_lines { @short_rules.push((@lines.size + line, problem)) }
    }

    @lines.extend(typed.lines)
  }

  if @sections.is_empty() { @sections.push(Section { name: none, dishes: [] }) }
  @sections[@sections.size - 1].dishes.push(PricedDish {
    name: name.replace(`"`, ""),
    description,
    base_cents: base,
    starting_cents: base + lowest,
    highest_cents: base + highest,
    starting_order: [],
    groups: groups.map(typed => typed.group),
  })

  if not groups.is_empty() or Sim.below(2) == 0 { @lines.push(one_of(["", "  ", "-----"])) }
}

fn draw_menu(may_be_short: Bool) -> TypedMenu {
  var menu = TypedMenu {}
  for at in 0..=Sim.below(5) {
    if Sim.below(3) == 0 {
      menu.lines.push("{one_of(["# ", "## ", "#"])}Seção {at}")
      menu.sections.push(Section { name: "Seção {at}", dishes: [] })
    }

    menu.add_dish(may_be_short)
  }

  menu
}

fn expect_starting_order(dish: PricedDish) {
  var total = dish.base_cents
  expect dish.starting_order.size == dish.groups.size
  for at, group in dish.groups {
    chosen = on_offer(group).filter(option => dish.starting_order[at].has(option.name))
    expect group.min <= chosen.size <= group.max and chosen.size == dish.starting_order[at].size
    total += model_bill(group, chosen.map(option => option.cents))
  }

  expect total == dish.starting_cents
}

fn expect_exported_as_drawn(typed: TypedMenu) {
  written = exported(typed.lines.join("\n")).to_json()
  var menu = json.try_decode<Menu>(written) else panic("the export can't be read back")

  // Options may tie for the starting order, and no rule says what a group is called.
  for edit section in menu.sections {
    for edit dish in section.dishes {
      expect_starting_order(dish)
      dish.starting_order = []
      for edit group in dish.groups { group.name = "" }
    }
  }

  expect menu == Menu { currency: "BRL", sections: typed.sections }
}

// A test is run many times only if it has a parameter. One that fails shows the menu that it
// logged.
test "any menu is exported as it was meant, with the prices that trying every order gives" (
  _seed: u64,
) {
  expect_exported_as_drawn(draw_menu(may_be_short: false))
}

test "in any menu, just the groups that are short are marked, and they block the export" (
  _seed: u64,
) {
  typed = draw_menu(may_be_short: true)
  first = typed.short_rules.first() else return expect_exported_as_drawn(typed)

  found = read(typed.lines.join("\n"))
  expect found.problem_rows() == typed.short_rules.map(short => short.0)
  for (row, problem) in typed.short_rules { expect found.lines[row].meaning == :problem(problem) }

  expect export.menu_of(found) fails :unsettled(row) and row == first.0
}

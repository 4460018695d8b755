// The structured menu that's exported, as JSON.
part export_orders, export_proofs

import json { Json }
import ./dish { Dish, Order, order_cost }
import ./group { Group, Option, Picks, cost, picks_in_bounds, prices_of }
import ./listing { Serving }
import ./reading { Entry, Reading, servings_of }

pub data Menu { currency: Text, sections: List<Section> }

// Dishes above the first heading are in a section that has no name.
pub data Section { name: Text?, dishes: List<PricedDish> }

pub data PricedDish {
  name: Text,
  description: Text?,
  base_cents: Int,
  starting_cents: Int,
  highest_cents: Int,
  // The names of the options to choose from each group, to pay the starting price.
  starting_order: List<List<Text>>,
  groups: List<OptionGroup>,
}

pub type Charging = sum | dearest | average

pub data OptionGroup {
  name: Text,
  min: Int,
  max: Int,
  charge: Charging,
  free: Int,
  options: List<PricedOption>,
}

// `sold_out` is true or is left out.
pub data PricedOption { name: Text, description: Text?, cents: Int, sold_out: Bool? = none }

Menu is Json

// `row` is the first line that has a problem.
pub type Refusal = unsettled(row: Size) | no_dishes

pub fn menu_of(reading: Reading) -> Menu {
  // It's refused if any line has a problem, and otherwise only if there are no dishes.
  claim fails
    == (reading.entries.is_empty() or reading.lines.any(line => line.meaning is :problem(_)))

  // Each size of each dish that was read is written once, in order, and nothing else is.
  claim if succeeds { are_exports_of(dishes_in(result.sections), reading.entries) }

  // Each heading starts a section, which has the dishes that were read under it.
  claim if succeeds { has_sections_of(result.sections, reading) }

  if reading.lines.find_where(line => line.meaning is :problem(_)) is some(row) {
    fail Refusal.unsettled(row)
  }

  if reading.entries.is_empty() { fail Refusal.no_dishes }

  var sections = List<Section>()
  unheaded = reading.sections.first()?.first_entry else reading.entries.size
  if unheaded > 0 { sections.push(section_of(none, reading.entries[..unheaded])) }
  for at, section in reading.sections {
    invariant are_exports_of(
      dishes_in(sections),
      reading.entries[..reading.sections.get(at)?.first_entry else reading.entries.size],
    )

    end = reading.sections.get(at + 1)?.first_entry else reading.entries.size
    sections.push(section_of(section.name, reading.entries[section.first_entry..end]))
  }

  Menu { currency: "BRL", sections }
}

pub fn Menu.to_json(self) -> Text {
  claim json.means(result, self)

  json.pretty(json.encode(self)) + "\n"
}

fn section_of(take name: Text?, entries: [Entry]) -> Section {
  proved require every entry in entries { entry is :ready(_) }
  claim result.name == name and are_exports_of(result.dishes, entries)

  var dishes = List<PricedDish>()
  for entry in entries {
    :ready(listing) = entry else panic("a dish is held up only by a line that has a problem")
    dishes.append(listing.servings.map(serving => priced(serving.dish)))
  }

  Section { name, dishes }
}

fn priced(dish: Dish) -> PricedDish {
  claim dish.has_prices(result.starting_cents, result.highest_cents)
  claim is_export_of(result, dish) and is_honest(result)

  written = PricedDish {
    name: dish.name,
    description: unless_empty(dish.description),
    base_cents: dish.base,
    starting_cents: dish.lowest_price(),
    highest_cents: dish.highest_price(),
    starting_order: names_in(dish, dish.cheapest_order()),
    groups: dish.groups.map(group => option_group(group)),
  }

  proof order_by_names(written, dish, dish.cheapest_order(), written.starting_order)
  proof order_has_names(written, dish, dish.dearest_order())
  prove every order: NamedOrder {
    if can_order(written, order) {
      written.starting_cents <= bill(written, order) <= written.highest_cents
    }
  } by {
    order_by_picks(written, dish, order)
  }

  written
}

fn names_in(dish: Dish, order: [Picks]) -> NamedOrder {
  List.filled_by(order.size, at => order[at].map(pick => copy dish.groups[at].options[pick].name))
}

fn option_group(group: Group) -> OptionGroup {
  claim is_export_of_group(result, group)

  (charge, free): (Charging, Int) = match group.charge {
    :sum(count) => (:sum, count)
    :dearest => (:dearest, 0)
    :average => (:average, 0)
  }

  options = group.as_typed().map(at => {
    option = group.options[at]
    PricedOption {
      name: option.name,
      description: unless_empty(option.description),
      cents: option.cents,
      sold_out: if option.is_sold_out { true } else { none },
    }
  })

  spec typed = group.as_typed().map(at => group.options[at])
  prove typed.count(option => not option.is_sold_out) == group.offered
  OptionGroup { name: group.name, min: group.least, max: group.most, charge, free, options }
}

fn unless_empty(text: Str) -> Text? {
  if text.is_empty() { none } else { text }
}

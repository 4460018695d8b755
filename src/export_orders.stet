// How the delivery service would take an order and bill it, for claims. These follow README.md, and
// use nothing but what's exported, so they mustn't share code with the pricing that they check.
part of export

// The names of the options that are chosen from each of a dish's groups.
pub type NamedOrder = List<List<Text>>

// The dish's two prices are true to its own base price and groups.
spec fn is_honest(dish: PricedDish) -> Bool {
  is_offered = every group in dish.groups {
    0 <= group.min <= group.max <= group.options.count(option => option.sold_out is none)
      and group.options.all_distinct(option => option.name)
  }

  starts_as_said =
    can_order(dish, dish.starting_order) and bill(dish, dish.starting_order) == dish.starting_cents
  reaches_highest = any order: NamedOrder {
    can_order(dish, order) and bill(dish, order) == dish.highest_cents
  }

  stays_in_range = every order: NamedOrder {
    if can_order(dish, order) {
      dish.starting_cents <= bill(dish, order) <= dish.highest_cents
    }
  }

  is_offered and starts_as_said and reaches_highest and stays_in_range
}

spec fn can_order(dish: PricedDish, order: [List<Text>]) -> Bool {
  order.size == dish.groups.size
    and every i in 0..order.size { can_choose(dish.groups[i], order[i]) }
}

spec fn can_choose(group: OptionGroup, names: [Text]) -> Bool {
  group.min <= names.size <= group.max
    and names.all_distinct(name => name)
    and every name in names {
      group.options.any(option => option.name == name and option.sold_out is none)
    }
}

spec fn bill(dish: PricedDish, order: [List<Text>]) -> Int {
  dish.base_cents + groups_bill(dish.groups, order)
}

spec fn groups_bill(groups: [OptionGroup], order: [List<Text>]) -> Int {
  if groups.size == 0 or order.size != groups.size { return 0 }
  last = groups.size - 1
  groups_bill(groups[..last], order[..last]) + group_bill(groups[last], order[last])
}

spec fn group_bill(group: OptionGroup, names: [Text]) -> Int {
  cheapest_first = names.map(name => listed_price(group, name)).sorted()
  paid = cheapest_first[min(max(group.free, 0), names.size)..]
  if paid.size == 0 { return 0 }
  match group.charge {
    :sum => paid.sum()
    :dearest => paid[paid.size - 1]
    :average => paid.sum().ceil_div(paid.size)
  }
}

spec fn listed_price(group: OptionGroup, name: Text) -> Int {
  group.options.first_where(option => option.name == name)?.cents else 0
}

spec fn dishes_in(sections: [Section]) -> [PricedDish] {
  sections.flat_map(section => section.dishes)
}

spec fn servings_in(entries: [Entry]) -> [Serving] { entries.flat_map(entry => servings_of(entry)) }

spec fn are_exports_of(written: [PricedDish], entries: [Entry]) -> Bool {
  servings = servings_in(entries)
  are_all_ready = every entry in entries { entry is :ready(_) }
  are_all_ready and written.size == servings.size and every i in 0..servings.size {
    is_export_of(written[i], servings[i].dish)
      and is_honest(written[i])
      and servings[i].dish.has_prices(written[i].starting_cents, written[i].highest_cents)
  }
}

// The headed sections come last, and before them there's at most one, which has no name.
spec fn has_sections_of(written: [Section], reading: Reading) -> Bool {
  unheaded = written.size - reading.sections.size
  (unheaded == 0 or (unheaded == 1 and written[0].name is none))
    and every i, heading in reading.sections {
      written[unheaded + i].name == heading.name
        and heading.first_entry <= reading.entries.size
        and dishes_in(written[..unheaded + i]).size
          == servings_in(reading.entries[..heading.first_entry]).size
    }
}

// Nothing is added, dropped or changed. This doesn't say what order a group's options are in.
spec fn is_export_of(written: PricedDish, dish: Dish) -> Bool {
  written.name == dish.name
    and (written.description else "") == dish.description
    and written.base_cents == dish.base
    and written.groups.size == dish.groups.size
    and every i in 0..dish.groups.size { is_export_of_group(written.groups[i], dish.groups[i]) }
}

spec fn is_export_of_group(written: OptionGroup, group: Group) -> Bool {
  has_same_charge = match group.charge {
    :sum(free) => written.charge is :sum and written.free == free
    :dearest => written.charge is :dearest and written.free == 0
    :average => written.charge is :average and written.free == 0
  }

  has_same_charge
    and written.name == group.name
    and written.min == group.least
    and written.max == group.most
    and written.options.size == group.options.size
    and written.options.count(option => option.sold_out is none) == group.offered
    and written.options.all_distinct(option => option.name)
    and every a in written.options {
      any b in group.options { is_export_of_option(a, b) }
    }
    and every b in group.options {
      any a in written.options { is_export_of_option(a, b) }
    }
}

spec fn is_export_of_option(written: PricedOption, option: Option) -> Bool {
  written.name == option.name
    and (written.description else "") == option.description
    and written.cents == option.cents
    and written.sold_out == if option.is_sold_out { true } else { none }
}

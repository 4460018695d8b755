// Why an exported dish takes the same orders as the dish that was read, at the same prices.
part of export

spec fn are_names_of(group: Group, picks: [Size], names: [Text]) -> Bool {
  names.size == picks.size and every i in 0..picks.size {
    picks[i] < group.options.size and names[i] == group.options[picks[i]].name
  }
}

spec fn names_of(group: Group, picks: [Size]) -> [Text] {
  picks.map(pick => group.options.get(pick)?.name else "")
}

proof fn prices_are_listed(written: OptionGroup, group: Group) {
  require is_export_of_group(written, group)
  claim every option in group.options { listed_price(written, option.name) == option.cents }
}

proof fn same_bill(written: OptionGroup, group: Group, picks: Picks, names: [Text]) {
  require is_export_of_group(written, group), group.allows(picks)
  require is_permutation(names.map(name => listed_price(written, name)), prices_of(group, picks))
  claim group_bill(written, names) == cost(group, picks)

  picks_in_bounds(group, picks)
  prices = names.map(name => listed_price(written, name))
  permutation_transitive(prices.sorted(), prices, prices_of(group, picks))
}

proof fn choice_by_names(written: OptionGroup, group: Group, picks: Picks, names: [Text]) {
  require is_export_of_group(written, group), group.allows(picks), are_names_of(group, picks, names)
  claim can_choose(written, names)
  claim group_bill(written, names) == cost(group, picks)

  prices_are_listed(written, group)
  prove names.map(name => listed_price(written, name)) == prices_of(group, picks)
  same_bill(written, group, picks, names)
}

spec fn pick_named(group: Group, name: Text) -> Size {
  group.options.find_where(option => option.name == name) else 0
}

spec fn picks_named(group: Group, names: [Text]) -> [Size] {
  names.map(name => pick_named(group, name)).sorted()
}

proof fn choice_by_picks(written: OptionGroup, group: Group, names: [Text]) {
  require is_export_of_group(written, group), can_choose(written, names)
  claim group.allows(picks_named(group, names))
  claim group_bill(written, names) == cost(group, picks_named(group, names))

  found = names.map(name => pick_named(group, name))
  picks = picks_named(group, names)
  prove are_names_of(group, found, names)
  prove names.map(name => listed_price(written, name)) == prices_of(group, found)
  same_bill(written, group, picks, names)
}

proof fn order_by_names(written: PricedDish, dish: Dish, order: Order, names: NamedOrder) {
  require is_export_of(written, dish), dish.allows(order), names.size == order.size
  require every i in 0..order.size { are_names_of(dish.groups[i], order[i], names[i]) }
  claim can_order(written, names) and bill(written, names) == order_cost(dish, order)

  prove every i in 0..order.size {
    can_choose(written.groups[i], names[i])
      and group_bill(written.groups[i], names[i]) == cost(dish.groups[i], order[i])
  } by {
    choice_by_names(written.groups[i], dish.groups[i], order[i], names[i])
  }
}

proof fn order_has_names(written: PricedDish, dish: Dish, order: Order) {
  require is_export_of(written, dish), dish.allows(order)
  claim any names: NamedOrder {
    can_order(written, names) and bill(written, names) == order_cost(dish, order)
  }

  names: NamedOrder = range_list(0, order.size).map(i => names_of(dish.groups[i], order[i]))
  order_by_names(written, dish, order, names)
}

proof fn order_by_picks(written: PricedDish, dish: Dish, names: NamedOrder) {
  require is_export_of(written, dish), can_order(written, names)
  claim any order: Order {
    dish.allows(order) and order_cost(dish, order) == bill(written, names)
  }

  order: Order = range_list(0, names.size).map(i => picks_named(dish.groups[i], names[i]))
  prove every i in 0..order.size {
    dish.groups[i].allows(order[i])
      and group_bill(written.groups[i], names[i]) == cost(dish.groups[i], order[i])
  } by {
    choice_by_picks(written.groups[i], dish.groups[i], names[i])
  }
}

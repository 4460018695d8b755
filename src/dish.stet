// A dish with its groups of options, and what an order of it costs.
import ./group { Group, Picks, cost }
import ./money { Cents }

pub data Dish { name: Text, description: Text = "", base: Cents, groups: List<Group> }

// A choice from each of a dish's groups.
pub type Order = List<Picks>

// Returns whether this order can be placed.
pub fn Dish.allows(self, order: [Picks]) -> Bool {
  order.size == @groups.size and every i in 0..order.size { @groups[i].allows(order[i]) }
}

// What an order costs, for claims.
pub spec fn order_cost(dish: Dish, order: [Picks]) -> Int {
  dish.base + groups_cost(dish.groups, order)
}

spec fn groups_cost(groups: [Group], order: [Picks]) -> Int {
  if groups.size == 0 or order.size != groups.size { return 0 }
  last = groups.size - 1
  groups_cost(groups[..last], order[..last]) + cost(groups[last], order[last])
}

// Some order that can be placed costs each of the two prices, and none is outside them.
pub spec fn Dish.has_prices(self, lowest: Int, highest: Int) -> Bool {
  reaches_lowest = any order: Order { @allows(order) and order_cost(self, order) == lowest }
  reaches_highest = any order: Order { @allows(order) and order_cost(self, order) == highest }
  reaches_lowest and reaches_highest and every order: Order {
    if @allows(order) { lowest <= order_cost(self, order) <= highest }
  }
}

pub fn Dish.price(self, order: [Picks]) -> Int {
  require @allows(order)
  claim result == order_cost(self, order)

  var total = Int(@base)
  for i, group in @groups {
    invariant total == @base + groups_cost(@groups[..i], order[..i])

    total += group.price(order[i])
  }

  total
}

pub fn Dish.cheapest_order(self) -> Order {
  claim @allows(result)
  claim every order: Order {
    if @allows(order) { order_cost(self, result) <= order_cost(self, order) }
  }

  @groups.map(group => group.cheapest())
}

pub fn Dish.dearest_order(self) -> Order {
  claim @allows(result)
  claim every order: Order {
    if @allows(order) { order_cost(self, order) <= order_cost(self, result) }
  }

  @groups.map(group => group.dearest())
}

pub fn Dish.lowest_price(self) -> Int {
  // Some order that can be placed costs this, and none costs less.
  claim any order: Order { @allows(order) and order_cost(self, order) == result }
  claim every order: Order {
    if @allows(order) { result <= order_cost(self, order) }
  }

  // Whatever is free, the restaurant gets the dish's own price.
  claim result >= @base

  @price(@cheapest_order())
}

pub fn Dish.highest_price(self) -> Int {
  // Some order that can be placed costs this, and none costs more.
  claim any order: Order { @allows(order) and order_cost(self, order) == result }
  claim every order: Order {
    if @allows(order) { order_cost(self, order) <= result }
  }

  @price(@dearest_order())
}

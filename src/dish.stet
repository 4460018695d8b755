// A dish with its groups of options, and what an order of it costs.
import ./group { Group, Picks }
import ./money { Cents }

pub data Dish { name: Text, description: Text = "", base: Cents, groups: List<Group> }

// A choice from each of a dish's groups.
pub type Order = List<Picks>

// Returns whether this order can be placed.
pub fn Dish.allows(self, order: [Picks]) -> Bool {
  order.size == @groups.size and every i in 0..order.size { @groups[i].allows(order[i]) }
}

pub fn Dish.price(self, order: [Picks]) -> Int {
  require @allows(order)

  var total = Int(@base)
  for i, group in @groups { total += group.price(order[i]) }
  total
}

pub fn Dish.cheapest_order(self) -> Order { @groups.map(group => group.cheapest()) }

pub fn Dish.dearest_order(self) -> Order { @groups.map(group => group.dearest()) }

pub fn Dish.lowest_price(self) -> Int { @price(@cheapest_order()) }

pub fn Dish.highest_price(self) -> Int { @price(@dearest_order()) }

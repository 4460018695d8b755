// A dish as it's listed in the menu, in each size that it's sold in.
import ./dish { Dish, Order, order_cost }

// `column` is the size's place in its sizes line. A dish with no sizes has one serving, in
// column 0.
pub data Serving { size: Text? = none, column: Size = 0, dish: Dish }

pub data Listing { name: Text, servings: List<Serving> } where servings.size > 0

// Some order in some size costs each of the two prices, and none in any size is outside them.
pub spec fn Listing.has_prices(self, lowest: Int, highest: Int) -> Bool {
  @servings.any(serving => can_cost(serving.dish, lowest))
    and @servings.any(serving => can_cost(serving.dish, highest))
    and every serving in @servings, order: Order {
      if serving.dish.allows(order) { lowest <= order_cost(serving.dish, order) <= highest }
    }
}

spec fn can_cost(dish: Dish, cents: Int) -> Bool {
  any order: Order { dish.allows(order) and order_cost(dish, order) == cents }
}

pub fn Listing.has_sizes(self) -> Bool { @servings[0].size is not none }

// Returns the index of the serving that the lowest price belongs to.
pub fn Listing.cheapest(self) -> Size {
  @servings.find_min_by(serving => serving.dish.lowest_price()) else panic("there's a serving")
}

pub fn Listing.dearest(self) -> Size {
  @servings.find_max_by(serving => serving.dish.highest_price()) else panic("there's a serving")
}

// Returns the lowest and highest price over all sizes.
pub fn Listing.prices(self) -> (Int, Int) {
  claim @has_prices(result.0, result.1)

  (@servings[@cheapest()].dish.lowest_price(), @servings[@dearest()].dish.highest_price())
}

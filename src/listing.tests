import ./money { Cents }

fn priced(prices: [Cents]) -> Listing {
  servings = prices.map(base => Serving { dish: Dish { name: "Suco", base, groups: [] } })
  Listing { name: "Suco", servings }
}

test "the first size needn't be the cheapest, nor the last the dearest" {
  expect priced([600, 900, 500, 700]).prices() == (500, 900)
}

test "of two sizes that tie, the first is the cheapest or the dearest" {
  listing = priced([500, 900, 500, 900])
  expect listing.cheapest() == 0 and listing.dearest() == 1
}

import ./helpers { group_of }

fn pizza() -> Dish {
  crust = group_of(1, 1, :sum(0), [800, 300]) else panic("it offers enough")
  toppings = group_of(0, 2, :sum(1), [200, 500, 400]) else panic("it offers enough")
  Dish { name: "Pizza", base: 4000, groups: [crust, toppings] }
}

test "the lowest price includes required extras, and leaves out optional ones" {
  expect pizza().lowest_price() == 4300 and pizza().highest_price() == 5300
}

test "a dish with no groups has one price" {
  dish = Dish { name: "Coxinha", base: 750, groups: [] }
  expect dish.lowest_price() == 750 and dish.highest_price() == 750
}

test "an order has to answer every group" {
  expect pizza().allows([[1], [0, 2]]) and pizza().price([[1], [0, 2]]) == 5300
  expect not pizza().allows([[], [0]]) and not pizza().allows([[0]])
}

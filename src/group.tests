import ./helpers { group_of }

fn price_bounds(
  least: Size,
  most: Size,
  charge: Charge,
  prices: [Cents],
  sold_out: [Int] = [],
) -> (Int, Int)? {
  group = try group_of(least, most, charge, prices, sold_out)
  (group.price(group.cheapest()), group.price(group.dearest()))
}

test "two required sides cost at least the two cheapest" {
  expect price_bounds(2, 2, :sum(0), [400, 0, 600, 150]) == (150, 1000)
}

test "the free topping is the cheapest one chosen" {
  expect price_bounds(0, 3, :sum(1), [500, 200, 300, 400]) == (0, 900)
  expect price_bounds(2, 2, :sum(1), [500, 200, 300]) == (300, 500)
  expect price_bounds(1, 2, :sum(5), [500, 200]) == (0, 0)
}

test "two halves charged at the dearer start at the second cheapest flavour" {
  expect price_bounds(2, 2, :dearest, [5200, 4000, 4500]) == (4500, 5200)
}

test "an average is rounded up, and is highest with the fewest choices" {
  expect price_bounds(2, 2, :average, [4000, 4001, 5000]) == (4001, 4501)
  expect price_bounds(1, 3, :average, [4000, 4001, 5000]) == (4000, 5000)
}

test "a group can't demand more than it offers, but may allow more" {
  expect price_bounds(3, 3, :sum(0), [100, 200]) is none
  expect price_bounds(0, 5, :sum(0), [100, 200]) == (0, 300)
}

test "a choice with too few, too many, a repeat or a stranger isn't allowed" {
  group = group_of(1, 2, :sum(0), [1, 2, 3]) else panic("it offers enough")
  expect group.allows([0, 2]) and not group.allows([]) and not group.allows([0, 1, 2])
  expect not group.allows([1, 1]) and not group.allows([3])
}

test "a sold-out option is in no price, and doesn't make up a group's count" {
  expect price_bounds(1, 1, :sum(0), [100, 200, 300, 400], sold_out: [0, 3]) == (200, 300)
  expect price_bounds(2, 2, :sum(0), [100, 200], sold_out: [1]) is none
  expect price_bounds(0, 2, :sum(0), [100, 200], sold_out: [0, 1]) == (0, 0)
}

// The rules as README.md words them, for prices in any order.
fn model_price(charge: Charge, chosen: [Int]) -> Int {
  match charge {
    :sum(free) => {
      var paid = copy chosen
      for _ in 0..min(free, chosen.size) { _ = paid.remove(paid.find_min_by(p => p) else break) }
      paid.sum()
    }
    :dearest => chosen.max() else 0
    :average => if chosen.is_empty() { 0 } else { (chosen.sum() + chosen.size - 1) / chosen.size }
  }
}

type Few = Int where 0 <= it <= 7
type FewPrices = List<Cents> where it.size <= 7

test "prices agree with trying every choice" (
  least: Few,
  more: Few,
  charge: Charge,
  prices: FewPrices,
  marked: List<Few>,
) {
  sold_out = marked.first_items(each(0, 3)).map(at => Int(at))
  var totals = List<Int>()
  for mask in 0..1 << prices.size {
    is_chosen = List.filled_by(prices.size, i => ((mask >> i) & 1) == 1)
    var chosen = List<Int>()
    for i, price in prices {
      if is_chosen[i] { chosen.push(price) }
    }

    if not least <= chosen.size <= least + more { continue }
    can_choose = not sold_out.any(at => is_chosen.get(at) == true)
    group = group_of(least, least + more, charge, prices, sold_out) else {
      expect not can_choose
      continue
    }

    picks = group.as_typed().filter(pick => is_chosen[group.options[pick].position]).sorted()
    expect group.allows(picks) == can_choose
    if not can_choose { continue }
    totals.push(model_price(charge, chosen))
    expect group.price(picks) == totals.last()
  }

  range = price_bounds(least, least + more, charge, prices, sold_out)
  expect range.map(pair => pair.0) == totals.min() and range.map(pair => pair.1) == totals.max()
}

// What a choice costs, for claims, and why no choice beats `cheapest` or `dearest`.
part of group

pub spec fn cost(group: Group, picks: [Size]) -> Int {
  charged(group.charge, prices_of(group, picks))
}

pub spec fn prices_of(group: Group, picks: [Size]) -> [Int] {
  picks.map(pick => if pick < group.options.size { Int(group.options[pick].cents) } else { 0 })
}

// `prices` has the cheapest first.
spec fn charged(charge: Charge, prices: [Int]) -> Int {
  if prices.size == 0 { return 0 }
  match charge {
    :sum(free) => prices[min(free, prices.size)..].sum()
    :dearest => prices[prices.size - 1]
    :average => prices.sum().ceil_div(prices.size)
  }
}

spec fn is_rising(prices: [Int]) -> Bool {
  every i in 0..prices.size, j in i..prices.size { 0 <= prices[i] <= prices[j] }
}

// With their dearest ends lined up, each price in `low` has one in `high` that's no cheaper.
spec fn is_under(low: [Int], high: [Int]) -> Bool {
  low.size <= high.size
    and every i in 0..high.size { high[i] >= 0 }
    and every i in 0..low.size { low[i] <= high[high.size - low.size + i] }
}

proof fn sum_under(low: [Int], high: [Int]) {
  require is_under(low, high)
  claim low.sum() <= high.sum()

  if low.size > 0 { sum_under(low[..low.size - 1], high[..high.size - 1]) }
}

proof fn charged_under(charge: Charge, low: [Int], high: [Int]) {
  require is_under(low, high), charge is not :average or low.size == high.size or low.size == 0
  claim charged(charge, low) <= charged(charge, high)

  sum_under(low, high)
  if charge is :sum(free) {
    sum_under(low[min(free, low.size)..], high[min(free, high.size)..])
  }
}

proof fn rounding_keeps_order(a: Int, count_a: Int, b: Int, count_b: Int) {
  require count_a > 0, count_b > 0, a * count_b <= b * count_a
  claim a.ceil_div(count_a) <= b.ceil_div(count_b)

  high = b.ceil_div(count_b)
  prove b * count_a <= high * count_b * count_a
}

// The cheaper part of a list has an average no higher than the whole, and the rest no lower.
proof fn average_of_parts(prices: [Int], at: Int) {
  require is_rising(prices), 0 <= at <= prices.size
  claim if at > 0 { charged(:average, prices[..at]) <= charged(:average, prices) }
  claim if at < prices.size { charged(:average, prices) <= charged(:average, prices[at..]) }

  if 0 < at < prices.size {
    cheap = prices[..at].sum()
    dear = prices[at..].sum()
    rest = prices.size - at
    sum_bounds(prices[..at], price => price, 0, prices[at])
    sum_bounds(prices[at..], price => price, prices[at], prices[prices.size - 1])
    prove prices.sum() == cheap + dear

    // The price at the split is at least the cheap part's average, and at most the dear part's.
    prove cheap * rest <= dear * at
    rounding_keeps_order(cheap + dear, prices.size, dear, rest)
  }
}

// If the sold-out options are last, they start just after as many as are offered.
proof fn offered_come_first(options: [Option]) {
  require every i in 0..options.size, j in i..options.size {
    if options[i].is_sold_out { options[j].is_sold_out }
  }

  claim every i, option in options {
    option.is_sold_out == (i >= options.count(each => not each.is_sold_out))
  }

  if options.size > 0 { offered_come_first(options[..options.size - 1]) }
}

// Picks rise by at least one each time, so they can't crowd at either end.
pub proof fn picks_in_bounds(group: Group, picks: Picks) {
  require group.allows(picks)
  claim every i in 0..picks.size { i <= picks[i] <= group.offered - picks.size + i }
  claim is_rising(prices_of(group, picks))
}

proof fn none_is_cheaper(group: Group, first: Picks, picks: Picks) {
  require first.size == group.least, every i in 0..first.size { first[i] == i }
  require group.allows(picks)
  claim cost(group, first) <= cost(group, picks)

  low = prices_of(group, first)
  prices = prices_of(group, picks)
  picks_in_bounds(group, picks)
  if group.charge is :average and low.size > 0 {
    charged_under(:average, low, prices[..low.size])
    average_of_parts(prices, low.size)
  } else {
    charged_under(group.charge, low, prices)
  }
}

proof fn none_is_dearer(group: Group, last: Picks, picks: Picks) {
  require last.size
    == if group.charge is :average { min(max(group.least, 1), group.most) } else { group.most }
  require every i in 0..last.size { last[i] == group.offered - last.size + i }
  require group.allows(picks)
  claim cost(group, picks) <= cost(group, last)

  high = prices_of(group, last)
  prices = prices_of(group, picks)
  if group.charge is :average and prices.size > 0 {
    charged_under(:average, prices[prices.size - high.size..], high)
    average_of_parts(prices, prices.size - high.size)
  } else {
    charged_under(group.charge, prices, high)
  }
}

// A group of options, such as "choose two sides", and what a choice from it costs.
part group_proofs

import ./money { Cents }

// `position` is where the option was typed in its group, counted from 0.
pub data Option {
  name: Text,
  description: Text = "",
  cents: Cents,
  is_sold_out: Bool = false,
  position: Size,
}

pub type Charge =
  | sum(free: Size)  // Each choice is paid for, apart from this many of the cheapest.
  | dearest          // Only the dearest choice is paid for.
  | average          // The choices' average is paid, rounded up to a whole cent.

pub data Terms { least: Size, most: Size, charge: Charge } where least <= most

// A choice from a group: indexes of its options, in rising order, and so with the cheapest first.
pub type Picks = List<Size>

pub type Group {
  pub readonly name: Text,
  pub readonly options: List<Option>,
  // How many of the options can be chosen.
  pub readonly offered: Size,
  pub readonly least: Size,
  pub readonly most: Size,
  pub readonly charge: Charge,
  // Where it was typed in its dish, which is the same in every size.
  pub readonly position: Size,
}
  // No group demands more choices than it offers.
  claim @least <= @most <= @offered <= @options.size
  // The options that are offered are kept with the cheapest first, and the sold-out ones last.
  claim every i in 0..@offered, j in i..@offered { @options[i].cents <= @options[j].cents }
  claim every i, option in @options { option.is_sold_out == (i >= @offered) }
  claim @offered == @options.count(option => not option.is_sold_out)
  // A name stands for one option, so an order can be given by its names.
  claim @options.all_distinct(option => option.name)

// Returns none if the terms demand more choices than there are options that aren't sold out.
pub fn Group.of(name: Str, terms: Terms, options: [Option], position: Size = 0) -> Group? {
  proved require options.all_distinct(option => option.name)
  claim (result is none) == (terms.least > options.count(option => not option.is_sold_out))
  claim if result is some(group) {
    is_permutation(group.options, options)
      and group.offered == options.count(option => not option.is_sold_out)
      and group.least == terms.least
      and group.most == min(terms.most, group.offered)
      and group.charge == terms.charge
  }

  offered = options.count(option => not option.is_sold_out)
  if terms.least > offered { return none }
  sorted = options.sorted_by(option => (option.is_sold_out, option.cents))
  proof offered_come_first(sorted)
  Group {
    name,
    options: sorted,
    offered,
    least: terms.least,
    most: min(terms.most, offered),
    charge: terms.charge,
    position,
  }
}

// Returns whether a customer may make this choice: enough options, not too many, none that's sold
// out, and none twice.
pub fn Group.allows(self, picks: [Size]) -> Bool {
  @least <= picks.size <= @most
    and picks.all(pick => pick < @offered)
    and every i in 1..picks.size { picks[i - 1] < picks[i] }
}

pub fn Group.price(self, picks: [Size]) -> Int {
  require @allows(picks)
  claim result == cost(self, picks)

  if picks.is_empty() { return 0 }
  prices = picks.map(pick => Int(@options[pick].cents))
  match @charge {
    :sum(free) => prices[min(free, prices.size)..].sum()
    :dearest => prices[prices.size - 1]
    :average => prices.sum().ceil_div(prices.size)
  }
}

pub fn Group.cheapest(self) -> Picks {
  claim @allows(result)
  claim every picks: Picks {
    if @allows(picks) { cost(self, result) <= cost(self, picks) }
  } by {
    none_is_cheaper(self, result, picks)
  }

  List.filled_by(@least, i => i)
}

pub fn Group.dearest(self) -> Picks {
  claim @allows(result)
  claim every picks: Picks {
    if @allows(picks) { cost(self, picks) <= cost(self, result) }
  } by {
    none_is_dearer(self, result, picks)
  }

  // Each further choice is a cheaper one, and so brings an average down.
  count = if @charge is :average { min(max(@least, 1), @most) } else { @most }
  List.filled_by(count, i => @offered - count + i)
}

// Returns the indexes of the options, in the order that they were typed.
pub fn Group.as_typed(self) -> List<Size> {
  claim result.size == @options.size and result.all_distinct(i => i)
  claim every i in result { i < @options.size }
  claim every i in 0..@options.size { result.has(i) }
  claim is_permutation(result.map(i => @options[i]), @options)

  indexes = List.filled_by(@options.size, i => Size(i))
  prove indexes.map(i => @options[i]) == @options
  indexes.sorted_by(i => @options[i].position)
}

// Reads a menu for a test, and says what came of it.
import ./export { Menu, PricedDish }
import ./group { Charge, Group, Option, Terms }
import ./listing { Listing }
import ./money { Cents }
import ./problem { Problem }
import ./reading { Reading }
import ./wording

// A test that fails shows its log, and so the menu that it failed on.
pub fn read(menu: Str) -> Reading {
  Log.line("{menu}")
  reading.read(menu)
}

// Returns none if a line has a problem.
pub fn accepted(menu: Str) -> Reading? {
  found = read(menu)
  if found.problem_rows().is_empty() { found } else { none }
}

// Returns each problem, with its line counted from 1, and expects that any blocks the export.
pub fn problems(menu: Str) -> List<(Int, Problem)> {
  found = read(menu)
  rows = found.problem_rows()
  if not rows.is_empty() { expect export.menu_of(found) fails :unsettled(_) }
  rows.map(row => {
    :problem(problem) = found.lines[row].meaning else panic("it's a problem's row")
    (row + 1, problem)
  })
}

// Returns what's shown beside a line, counted from 1.
pub fn reading_of(menu: Str, line: Int) -> Text {
  wording.describe(read(menu).lines[line - 1].meaning).trim()
}

pub fn only_listing(found: Reading) -> Listing {
  [:ready(listing)] = found.entries else panic("it isn't one dish with no problems")
  listing
}

// Returns the groups of a menu's only dish, or none if the menu is refused.
pub fn groups_of(menu: Str) -> List<Group>? {
  only_listing(try accepted(menu)).servings[0].dish.groups
}

// Fails if the export is refused.
pub fn exported(menu: Str) -> Menu { export.menu_of(read(menu)) }

pub fn all_dishes(menu: Menu) -> List<PricedDish> {
  menu.sections.flat_map(section => copy section.dishes)
}

pub fn dishes(menu: Str) -> List<PricedDish> {
  expect problems(menu) == []
  all_dishes(exported(menu))
}

// Returns each exported dish's name, starting price and highest price. If no dish has sizes, it
// expects that their lines show the same.
pub fn prices(menu: Str) -> List<(Text, Int, Int)> {
  written = dishes(menu).map(dish => (copy dish.name, dish.starting_cents, dish.highest_cents))
  lines = reading.read(menu).lines
  shown = lines.filter_map(line => {
    :dish(name, some((lowest, highest)), _) = line.meaning else return none
    (name, lowest, highest)
  })

  if not lines.any(line => line.meaning is :sizes(_)) { expect shown == written }
  written
}

pub fn only_dish(menu: Str) -> PricedDish {
  [section] = exported(menu).sections else panic("the menu has one section")
  [dish] = section.dishes else panic("the menu has one dish")
  dish
}

// Returns the starting and highest prices of a menu's only dish.
pub fn price_range(menu: Str) -> (Int, Int) {
  dish = only_dish(menu)
  (dish.starting_cents, dish.highest_cents)
}

pub fn option_prices(menu: Str) -> List<Int> {
  only_dish(menu).groups.flat_map(group => group.options.map(option => option.cents))
}

// Builds a group with no menu, or returns none if it's short. `sold_out` has positions in `prices`.
pub fn group_of(
  least: Size,
  most: Size,
  charge: Charge,
  prices: [Cents],
  sold_out: [Int] = [],
) -> Group? {
  options = List.filled_by(prices.size, i => Option {
    name: "{i}",
    cents: prices[i],
    is_sold_out: sold_out.has(i),
    position: i,
  })

  Group.of("Test", Terms { least, most: max(least, most), charge }, options)
}

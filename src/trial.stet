// A trial order of one dish, which the user can change option by option.
import text_search
import ./dish { Dish, Order, order_cost }
import ./group { Group, Picks }
import ./listing { Listing }

pub type Trial {
  pub readonly listing: Listing,
  // The index of the serving that's being ordered.
  pub readonly chosen: Size,
  pub readonly order: Order,
  // The cursor: a group, or none for the choice of size, and the place of one of its options as
  // they were typed.
  pub readonly group: Size?,
  pub readonly place: Size = 0,
}
  claim @chosen < @listing.servings.size

// A trial starts as the order that the starting price belongs to.
pub fn Trial.new(take listing: Listing) -> Trial {
  chosen = listing.cheapest()
  Trial {
    chosen,
    order: listing.servings[chosen].dish.cheapest_order(),
    group: if listing.has_sizes() { none } else { 0 },
    listing,
  }
}

pub fn Trial.dish(self) -> read Dish { @listing.servings[@chosen].dish }

pub fn Trial.has_choices(self) -> Bool { @listing.has_sizes() or not @dish().groups.is_empty() }

// Returns none while the order can't be placed.
pub fn Trial.total(self) -> Int? {
  claim (result is not none) == @dish().allows(@order)
  claim if result is some(cents) { cents == order_cost(@dish(), @order) }

  // Nobody is quoted a price for something that's sold out.
  claim if result is not none {
    every at, group in @dish().groups {
      @order[at].all(pick => not group.options[pick].is_sold_out)
    }
  }

  if @dish().allows(@order) { @dish().price(@order) } else { none }
}

pub fn Trial.choose_cheapest(edit self) {
  // It can be placed, and no order in any size costs less.
  claim @listing == old @listing and @dish().allows(@order)
  claim every serving in @listing.servings, other: Order {
    if serving.dish.allows(other) {
      order_cost(@dish(), @order) <= order_cost(serving.dish, other)
    }
  }

  @choose_size(@listing.cheapest())
  @order = @dish().cheapest_order()
}

pub fn Trial.choose_dearest(edit self) {
  // It can be placed, and no order in any size costs more.
  claim @listing == old @listing and @dish().allows(@order)
  claim every serving in @listing.servings, other: Order {
    if serving.dish.allows(other) {
      order_cost(serving.dish, other) <= order_cost(@dish(), @order)
    }
  }

  @choose_size(@listing.dearest())
  @order = @dish().dearest_order()
}

// Keeps the choices that the new size offers. The cursor goes to that size, since the option that
// it was on may be gone.
fn Trial.choose_size(edit self, chosen: Size) {
  require chosen < @listing.servings.size
  claim @chosen == chosen and @listing == old @listing

  if chosen == @chosen { return }
  @order = @listing.servings[chosen].dish.groups.map(group => @picks_kept_in(group))
  (@chosen, @group, @place) = (chosen, none, chosen)
}

// Returns what's been chosen now, as picks of another size's group.
fn Trial.picks_kept_in(self, other: Group) -> Picks {
  at = @dish().groups.find_where(group => group.position == other.position) else return []
  names = Set.of(@order[at].map(pick => text_search.fold(@dish().groups[at].options[pick].name)))
  var picks = List<Size>()
  for pick, option in other.options {
    if names.has(text_search.fold(option.name)) and not option.is_sold_out { picks.push(pick) }
  }

  picks
}

// Returns how many sizes or options there are where the cursor is.
fn Trial.places(self) -> Size {
  at = @group else return @listing.servings.size
  @dish().groups.get(at)?.options.size else 0
}

// Moves to the next option, going on into the next group after a group's last.
pub fn Trial.move_right(edit self) {
  if @place + 1 < @places() { @place += 1 } else { @move_down() }
}

pub fn Trial.move_left(edit self) {
  if @place > 0 {
    @place -= 1
  } else {
    before = @group
    @move_up()
    if @group != before { @place = @places() - 1 }
  }
}

pub fn Trial.move_down(edit self) {
  next = (@group else -1) + 1
  if next < @dish().groups.size { (@group, @place) = (next, 0) }
}

pub fn Trial.move_up(edit self) {
  if @group is some(at) and at > 0 {
    @group = at - 1
  } else if @listing.has_sizes() {
    @group = none
  }

  @place = 0
}

// Chooses or drops the option at the cursor, unless it's sold out. Where only one may be chosen, it
// replaces the other.
pub fn Trial.toggle(edit self) {
  at_group = @group else return @choose_size(@place)
  group = @dish().groups.get(at_group) else return
  pick = group.as_typed()[@place]
  if group.options[pick].is_sold_out { return }
  takes_one = group.most == 1
  edit picks = @order[at_group]
  if picks.find(pick) is some(at) {
    _ = picks.remove(at)
    return
  }

  if takes_one { picks.clear() }
  picks.push(pick)
  picks.sort()
}

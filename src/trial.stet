// A trial order of one dish, which the user can change option by option.
import ./dish { Dish, Order, order_cost }
import ./listing { Listing }

pub type Trial {
  pub readonly listing: Listing,
  // The index of the serving that's being ordered.
  pub readonly chosen: Size,
  pub readonly order: Order,
  // The cursor: a group, and the place of one of its options as they were typed.
  pub readonly group: Size = 0,
  pub readonly place: Size = 0,
}
  claim @chosen < @listing.servings.size

// A trial starts as the order that the starting price belongs to.
pub fn Trial.new(take listing: Listing) -> Trial {
  chosen = listing.cheapest()
  Trial { chosen, order: listing.servings[chosen].dish.cheapest_order(), listing }
}

pub fn Trial.dish(self) -> read Dish { @listing.servings[@chosen].dish }

// Returns none while the order can't be placed.
pub fn Trial.total(self) -> Int? {
  claim (result is not none) == @dish().allows(@order)
  claim if result is some(cents) { cents == order_cost(@dish(), @order) }

  if @dish().allows(@order) { @dish().price(@order) } else { none }
}

pub fn Trial.choose_cheapest(edit self) { @order = @dish().cheapest_order() }

pub fn Trial.choose_dearest(edit self) { @order = @dish().dearest_order() }

// Moves to the next option, going on into the next group after a group's last.
pub fn Trial.move_right(edit self) {
  group = @dish().groups.get(@group) else return
  if @place + 1 < group.options.size { @place += 1 } else { @move_down() }
}

pub fn Trial.move_left(edit self) {
  if @place > 0 {
    @place -= 1
  } else if @group > 0 {
    @group -= 1
    @place = @dish().groups[@group].options.size - 1
  }
}

pub fn Trial.move_down(edit self) {
  if @group + 1 < @dish().groups.size { (@group, @place) = (@group + 1, 0) }
}

pub fn Trial.move_up(edit self) { (@group, @place) = (max(@group - 1, 0), 0) }

// Chooses or drops the option at the cursor. Where only one may be chosen, it replaces the other.
pub fn Trial.toggle(edit self) {
  group = @dish().groups.get(@group) else return
  pick = group.as_typed()[@place]
  edit picks = @order[@group]
  if picks.find(pick) is some(at) {
    _ = picks.remove(at)
    return
  }

  if group.most == 1 { picks.clear() }
  picks.push(pick)
  picks.sort()
}

import ./helpers { only_listing }
import ./reading
import ./sample_menus { halves_table, pizza_table, two_flavour_pizza }

fn trial_of(menu: Str) -> Trial { Trial.new(only_listing(reading.read(menu))) }

fn burger() -> Trial {
  menu = """
    Burger 20,00
    choose a bun: brioche 3,00, plain 1,00
    up to 2 toppings, first free: bacon 5,00, egg 2,00, cheese 3,00
    """
  trial_of(menu)
}

type Step = left | right | up | down | toggle | cheapest | dearest

fn after(steps: [Step], take start: Trial = burger()) -> Trial {
  var trial = start
  for step in steps {
    match step {
      :left => trial.move_left()
      :right => trial.move_right()
      :up => trial.move_up()
      :down => trial.move_down()
      :toggle => trial.toggle()
      :cheapest => trial.choose_cheapest()
      :dearest => trial.choose_dearest()
    }
  }

  trial
}

test "a trial starts at the lowest price, and can jump to the highest" {
  expect after([]).total() == 2100 and after([:dearest]).total() == 2800
  expect after([:dearest, :cheapest]).total() == 2100
}

test "choosing another bun replaces the first" { expect after([:toggle]).total() == 2300 }

test "the cheaper topping is free, whichever was chosen first" {
  expect after([:down, :toggle]).total() == 2100
  expect after([:down, :toggle, :right, :toggle]).total() == 2600
  expect after([:down, :right, :toggle, :left, :toggle]).total() == 2600
}

test "an order with too few choices or too many has no total" {
  expect after([:right, :toggle]).total() is none
  expect after([:down, :toggle, :right, :toggle, :right, :toggle]).total() is none
}

test "any total is within the dish's range" (steps: List<Step>) {
  if after(steps).total() is some(cents) { expect 2100 <= cents <= 2800 }
}

test "a pizza whose only flavour is dropped has no total" {
  var trial = trial_of(two_flavour_pizza)
  expect trial.total() == 4200
  trial.toggle()
  expect trial.total() is none
}

// The size, and then the names that are chosen from each group.
fn Trial.summary(self) -> Text {
  groups = List.filled_by(@order.size, at => {
    @order[at].map(pick => copy @dish().groups[at].options[pick].name).sorted().join("+")
  })

  "{@listing.servings[@chosen].size else ""}: {groups.join(", ")}"
}

test "changing size keeps the choices that the new size offers, and drops the others" {
  grande = after([:dearest], trial_of(pizza_table))
  expect grande.summary() == "Grande: Calabresa+Camarão+Mussarela, Catupiry"
  expect grande.total() == 8400

  media = after([:left, :toggle], grande)
  expect media.summary() == "Média: Calabresa+Camarão+Mussarela, Catupiry" and media.total() is none
  two_flavours = after([:down, :right, :toggle], media)
  expect two_flavours.total() == 6900

  broto = after([:up, :toggle], two_flavours)
  expect broto.summary() == "Broto: Mussarela" and broto.total() == 3000
  expect after([:right, :toggle], broto).summary() == "Média: Mussarela, "
}

test "L and H choose the size too, and the smallest isn't always the cheapest" {
  trial = trial_of(halves_table)
  expect trial.summary() == "Grande: Calabresa+Mussarela" and trial.total() == 4251
  expect after([:toggle], trial).summary() == "Broto: Calabresa"
  expect after([:toggle, :cheapest], trial).summary() == "Grande: Calabresa+Mussarela"
  expect after([:toggle, :dearest], trial).total() == 5751
}

// Its groups have the same name and options, and are priced in a different order in each size.
const twins = """
  sizes: P, M, G
  Prato - / 20,00 / 10,00
  até 2
  - Ovo - / 1,00 / -
  até 2
  - Ovo 1,00 / 2,00 / 9,00
  - Mel 1,00 / 3,00 / 8,00
  """

test "a choice stays in its own group and with its own option" {
  expect after([:toggle, :down, :toggle], trial_of(twins)).summary() == "M: Ovo, "
  expect after([:toggle, :down, :toggle, :up, :right, :toggle], trial_of(twins)).summary() == "G: "
  expect after([:down, :toggle, :up, :toggle], trial_of(twins)).summary() == "M: , Ovo"
}

// The egg is sold out in one size, and so are the cheapest and the dearest in both.
const sold_out = """
  sizes: P, G
  Prato 10,00 / 20,00
  escolha 1 / 2
  - Ovo 2,00 / -
  - Ovo - / 2,00 (esgotado)
  - Mel (esgotado)
  - Sal 3,00
  - Noz 4,00
  - Uva 9,00 (esgotada)
  """

test "changing size drops a choice that's sold out there" {
  expect trial_of(sold_out).summary() == "P: Ovo"
  expect after([:right, :toggle], trial_of(sold_out)).summary() == "G: "
  expect after([:dearest], trial_of(sold_out)).summary() == "G: Noz+Sal"
}

test "whatever is pressed, nothing that's sold out is chosen" (steps: List<Step>) {
  summary = after(steps, trial_of(sold_out)).summary()
  expect not (summary.contains("Mel") or summary.contains("Uva"))
  expect summary.starts_with("P") or not summary.contains("Ovo")
}

test "whatever is pressed in a dish with sizes, a total is within its size's range" (
  steps: List<Step>,
) {
  trial = after(steps, trial_of(each(pizza_table, twins, sold_out)))
  expect trial.order.size == trial.dish().groups.size and trial.place < trial.places()
  if trial.total() is some(cents) {
    expect trial.dish().lowest_price() <= cents <= trial.dish().highest_price()
  }
}

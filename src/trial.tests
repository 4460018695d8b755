import ./reading

fn burger() -> Trial {
  menu = """
    Burger 20,00
    choose a bun: brioche 3,00, plain 1,00
    up to 2 toppings, first free: bacon 5,00, egg 2,00, cheese 3,00
    """
  [:ready(listing)] = reading.read(menu).entries else panic("the burger has no problems")
  Trial.new(listing)
}

type Step = left | right | up | down | toggle | cheapest | dearest

fn after(steps: [Step]) -> Trial {
  var trial = burger()
  for step in steps {
    match step {
      :left => trial.move_left()
      :right => trial.move_right()
      :up => trial.move_up()
      :down => trial.move_down()
      :toggle => trial.toggle()
      :cheapest => trial.choose_cheapest()
      :dearest => trial.choose_dearest()
    }
  }

  trial
}

test "a trial starts at the lowest price, and can jump to the highest" {
  expect after([]).total() == 2100 and after([:dearest]).total() == 2800
  expect after([:dearest, :cheapest]).total() == 2100
}

test "choosing another bun replaces the first" { expect after([:toggle]).total() == 2300 }

test "the cheaper topping is free, whichever was chosen first" {
  expect after([:down, :toggle]).total() == 2100
  expect after([:down, :toggle, :right, :toggle]).total() == 2600
  expect after([:down, :right, :toggle, :left, :toggle]).total() == 2600
}

test "an order with too few choices or too many has no total" {
  expect after([:right, :toggle]).total() is none
  expect after([:down, :toggle, :right, :toggle, :right, :toggle]).total() is none
}

test "any total is within the dish's range" (steps: List<Step>) {
  if after(steps).total() is some(cents) { expect 2100 <= cents <= 2800 }
}

test "a pizza whose only flavour is dropped has no total" {
  menu = """
    Pizza grande
    escolha até 2 sabores, cobra-se o mais caro
    - Mussarela 40,00
    - Calabresa 45,00
    - Camarão 62,00
    escolha 1 borda: simples 2,00, catupiry 8,00
    """
  [:ready(listing)] = reading.read(menu).entries else panic("the pizza has no problems")
  var trial = Trial.new(listing)
  expect trial.total() == 4200
  trial.toggle()
  expect trial.total() is none
}

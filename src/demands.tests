// Types groups that demand a choice, or may be left empty, or have too few options.
import ./helpers { only_dish, price_range, problems, read }
import ./sample_menus { two_flavour_pizza }

test "a group that demands more than it offers holds up its dish, and no other" {
  menu = "Prato 25,00\nchoose three sides\n- Arroz\n- Feijão\n\nSuco 8,00"
  expect problems(menu) == [(2, :too_few_options(3, 2))]
  expect read(menu).entries is [:held_up(1), :ready(_)]
    and read(menu).lines[0].meaning == :dish("Prato", none, :same(2500))
  expect problems("Pizza\nmeio a meio, pela média\n- Atum 40,00") == [(2, :too_few_options(2, 1))]
  expect problems("Prato 25,00\nchoose two sides\nfirst topping free\n- A\n- B")
    == [(2, :too_few_options(2, 0))]
}

test "an option typed twice doesn't count as two" {
  expect problems("Prato 25,00\nchoose two\n- Feijão\n- FEIJAO")
    == [(4, :repeated_option("FEIJAO"))]
}

test "two demands in a row aren't taken for one" {
  menu = "Prato 25,00\nescolha 1 molho quente\nescolha 1 molho frio\n- Vinagrete"
  expect problems(menu) == [(2, :too_few_options(1, 0))]
}

test "a pizza of up to two flavours starts with one" {
  dish = only_dish(two_flavour_pizza)
  expect price_range(two_flavour_pizza) == (4200, 7000)
    and (dish.groups[0].min, dish.groups[0].max) == (1, 2)
  expect dish.starting_order == [["Mussarela"], ["simples"]]
}

test "a charge after the flavours still makes one of them required" {
  pizza = "Pizza grande\naté 2 sabores\n- Mussarela 40,00\n- Calabresa 45,00\ncobrado pela média"
  expect price_range(pizza) == (4000, 4500) and only_dish(pizza).groups[0].min == 1
}

fn priced_pizza(rule: Str) -> (Int, Int) {
  price_range("Pizza 30,00\n{rule}\n- Atum 4,00\n- Palmito 5,00")
}

test "a pizza with a price of its own needs a flavour too, unless its rule lets it go without" {
  expect priced_pizza("até 2 sabores, cobra-se o mais caro") == (3400, 3500)
  may_be_empty = each("até 2 sabores, opcional", "escolha de 0 a 2 sabores", "até 2 adicionais")
  expect priced_pizza("{may_be_empty}, cobra-se o mais caro") == (3000, 3500)
  expect priced_pizza("até 2 sabores") == (3000, 3900)
}

test "wherever its charge is given, a group is empty only if its rule allows that" {
  (count, least) = each(
    ("até 2 sabores", 1),
    ("choose up to 3 flavours", 1),
    ("no máximo 1", 1),
    ("até 2 extratos", 1),
    ("até 2 sabores da extra grande", 1),
    ("até 2 adicionais, obrigatório", 1),
    ("escolha 2 sabores", 2),
    ("Sabores (opcional)\naté 2", 0),
    ("escolha 0 a 2", 0),
    ("ACRÉSCIMOS\naté 2", 0),
    ("up to 1 topping", 0),
    ("até 2 adicionais de queijo", 0),
    ("até 2 sabores extras", 0),
  )
  charge = each("cobra-se o mais caro", "charged at the average")
  group = each(
    "{count}, {charge}\n- A 40,00\n- B 40,00",
    "{count}\n{charge}: A 40,00, B 40,00",
    "{charge}\n{count}\n- A 40,00\n- B 40,00",
    "{count}\n- A 40,00\n- B 40,00\n{charge}",
    "{count}: A, B 40,00 cada\n{charge}",
  )
  (name, base) = each(("Pizza", 0), ("Pizza 30,00", 3000))
  dish = only_dish("{name}\n{group}\nescolha 1 borda: simples 2,00")
  expect dish.groups[0].min == least
  expect dish.starting_cents == base + 200 + if least == 0 { 0 } else { 4000 }
}

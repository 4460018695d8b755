import ./helpers { prices, problems }

test "a menu with the spec's three rules is priced" {
  menu = """
    # Almoço
    Prato feito 25,00
    > Com arroz e feijão
    choose two sides
    - Farofa
    - Fritas 4,00
    - Salada 2,50
    Açaí 500 ml 18,00
    choose up to 3 toppings
    first topping free
    - Granola 2,00
    - Morango 4,00
    - Nutella 6,00
    - Paçoca 3,00

    # Pizzas
    Pizza meio a meio
    half and half, charged at the dearer half
    - Mussarela 40,00
    - Camarão 62,00
    - Calabresa 45,00
    """
  expect prices(menu)
    == [("Prato feito", 2750, 3150), ("Açaí 500 ml", 1800, 2800), ("Pizza meio a meio", 4500, 6200)]
  expect read(menu).sections
    == [Section { name: "Almoço", first_entry: 0 }, Section { name: "Pizzas", first_entry: 2 }]
}

test "options end at a blank line, or where their dashes or indent do" {
  options = each(
    "A 1,00\nB 2,00\n\n",
    "A 1,00\nB 2,00\n---\n",
    "  A 1,00\n  B 2,00\n",
    "* A 1,00\n* B 2,00\n",
  )
  expect prices("Suco 5,00\nchoose one\n{options}#1 Combo 9,00")
    == [("Suco", 600, 700), ("#1 Combo", 900, 900)]
}

test "a line about the charge may follow the options" {
  menu = "Açaí 10,00\nchoose 2 toppings\n- A 1,00\n- B 2,00\nfirst topping free"
  expect prices(menu) == [("Açaí", 1200, 1200)]
  expect problems("{menu}\n- C") == [(6, :option_without_rule)]
}

test "a group that demands more than it offers holds up its dish, and no other" {
  menu = "Prato 25,00\nchoose three sides\n- Arroz\n- Feijão\n\nSuco 8,00"
  expect problems(menu) == [(2, :too_few_options(3, 2))]
  expect read(menu).entries is [:held_up(1), :ready(_)]
    and read(menu).lines[0].meaning == :dish("Prato", none, :same(2500))
  expect problems("Pizza\nmeio a meio, pela média\n- Atum 40,00") == [(2, :too_few_options(2, 1))]
  expect problems("Prato 25,00\nchoose two sides\nfirst topping free\n- A\n- B")
    == [(2, :too_few_options(2, 0))]
}

test "an option typed twice doesn't count as two" {
  expect problems("Prato 25,00\nchoose two\n- Feijão\n- FEIJAO")
    == [(4, :repeated_option("FEIJAO"))]
}

test "a dish costs nothing only if it says so" {
  expect problems("PIZZAS\nAtum 40,00") == [(1, :no_price)]
  expect problems("Pizza\nup to 2 flavours\n- Atum 40,00") == [(1, :free_order)]
  expect prices("Ketchup 0,00") == [("Ketchup", 0, 0)]
}

test "a line that's out of place is reported" {
  expect problems("Suco 5,00\n- Gelo 1,00") == [(2, :option_without_rule)]
  expect problems("Suco 5,00\n\n{each("choose one", "> Natural")}") == [(3, :no_dish_above)]
  expect problems("Suco 5,00\nExtras") == [(2, :no_options)]
  expect problems("Sorvete 9,00\nchoose 1\nany way you like\n- Uva 2,00") == [(4, :mixed_options)]
}

test "a heading needs a name" {
  expect problems("#\nSuco 5,00") is [(1, problem)] and problem.message() == "This needs a name."
}

test "a surcharge that's in no group is reported" {
  above = each("", "Suco 8,00", "Suco 8,00\nextras\n- Gelo", "Suco 8,00\nextras: gelo")
  expect problems("{above}\nCom leite +2,00") is [(_, :surcharge_without_rule)]
}

test "a plus that isn't just before the price is no surcharge" {
  dish =
    each("Burger + 2 sucos 25,00", "Burger + suco R$ 25", "Combo+ ... 25,00", `"Combo +" 25,00`)
  expect prices(dish) is [(_, 2500, 2500)]
}

test "a line that can't be read is one problem, and doesn't spoil those below" {
  expect problems("Pizza 35\nchoose one\n- A") is [(1, :size_or_price(_))]
  expect problems("Pizza 35,00\nchoose two\n- A 3\n- B") is [(3, :size_or_price(_))]
  expect problems("Pizza 35,00\nchoose 1 or 3\n- A\n- B") == [(2, :unknown_words("3"))]
}

test "any text can be read" (text: Text) { expect read(text).lines.size == text.count("\n") + 1 }

test "two demands in a row aren't taken for one" {
  menu = "Prato 25,00\nescolha 1 molho quente\nescolha 1 molho frio\n- Vinagrete"
  expect problems(menu) == [(2, :too_few_options(1, 0))]
}

test "a topping is an extra" {
  expect prices("Açaí 10,00\nup to 2 extras\nfirst topping free\n- A 1,00\n- B 2,00")
    == [("Açaí", 1000, 1200)]
}

test "a very long line, as in a file that isn't a menu, is read in good time" {
  expect problems(each(`"a":1,`, "a b 3 ").repeat(20_000)).size == 1
}

test "the menu in README.md costs what it says" {
  menu = """
    # Almoço
    Prato feito 25,00
    > Com arroz e feijão
    choose two sides
    - Farofa
    - Batata frita 4,00
    - Salada 2,50
    extras: ovo 2,00, bacon 5,00

    Pizza grande
    half and half, charged at the dearer half
    - Mussarela 40,00
    - Calabresa 45,00
    - Camarão 62,00
    """
  expect prices(menu) == [("Prato feito", 2750, 3850), ("Pizza grande", 4500, 6200)]
}

test "words about paying aren't taken for the name of a group" {
  said = each(
    "escolha 2 sabores de pizza. Vale o maior valor.",
    "choose 2 toppings pay the dearer",
    "escolha 2, vale o menor valor",
  )
  expect problems("Pizza\n{said}\n- Atum 40,00\n- Palmito 50,00") is [(2, :unknown_words(_))]
}

test "words about how many aren't taken for the name of a group" {
  said = each("choose one or none", "escolha 2 ou menos", "choose twelve", "choose 2+ sides")
  expect problems("Prato 10,00\n{said}\n- A 3,00\n- B 4,00") is [(2, :unknown_words(_))]
}

test "obrigatório and opcional may be plural" {
  expect prices("Prato 10,00\naté 2 molhos obrigatórios: A 3,00, B 4,00") == [("Prato", 1300, 1700)]
  expect prices("Prato 10,00\nescolha 2 molhos opcionais: A 3,00, B 4,00")
    == [("Prato", 1000, 1700)]
}

test "the size média doesn't halve a price" {
  said = each("escolha 2 batatas (média)", "escolha 2 sabores da média")
  expect problems("Combo 10,00\n{said}\n- A 4,00\n- B 6,00") is [(2, :unknown_words(_))]
}

test "pela média may have a line of its own" {
  expect prices("Pizza\nescolha 2 sabores\npela média\nA 40,00\nB 50,00") == [("Pizza", 4500, 4500)]
}

test "a rule isn't taken for a free option" {
  expect problems("Prato 20,00\naté 2 molhos: alho 2,00, mel 3,00, obrigatório")
    == [(2, :rule_or_option)]
  note = each("* you pay for the dearer half", "- Borda (obrigatório)", "- Adicionais:")
  expect problems("Pizza\nescolha 2 sabores\n- A 40,00\n- B 50,00\n{note}")
    == [(5, :rule_or_option)]
}

test "an option isn't taken for a rule" {
  option = each("Pepsi Max 600", "Até 500 ml", "Escolha do chef", "1 molho grátis")
  expect problems("Combo 20,00\nescolha 1\n- Coca 2,00\n- {option}\n- Fanta 3,00")
    == [(4, :rule_or_option)]
}

test "a charge for the flavours isn't given to the crust" {
  pizza = "Pizza\nescolha 2 sabores: A 40,00, B 50,00\nescolha 1 borda: C 2,00, D 3,00"
  expect problems("{pizza}\ncobra-se o sabor mais caro") == [(4, :charge_of_other_group)]
}

test "an offer that starts a group doesn't make the group above free" {
  menu = "Açaí 10,00\nescolha 1: P 3,00, G 4,00\nadicionais, primeiro grátis\nMel 2,00\nUva 1,00"
  expect problems(menu) == [(4, :after_unclear_offer)]
}

test "an option that's still indented isn't a dish" {
  burger = "Burger 20,00\nescolha 1 molho"
  options = each("\tAlho 2,00\n  Mel 1,00", "   Alho 2,00\n  Mel 1,00")
  expect prices("{burger}\n{options}") == [("Burger", 2100, 2200)]
  expect problems("{burger}\n  Alho 2,00\n\tMel 1,00") == [(4, :inside_option)]
}

test "unless one is inside another, options run until a line is level with their rule" {
  level = each("", "  ", "\u{a0}\u{a0}")
  deeper: List<(Str, Int)> = [
    ("   ", 3),
    ("    ", 4),
    ("\t", 8),
    (" \t", 8),
    ("\t\t", 16),
    ("\u{a0}\u{a0}\u{a0}\u{a0}", 4),
  ]
  (a, b, c) = (each(deeper), each(deeper), each(deeper))
  options = "{a.0}A 3,00\n{b.0}B 2,00\n{c.0}C 1,00"
  menu = "{level}Prato 20,00\n{level}escolha 1\n{options}\n{level}Suco 8,00"
  if b.1 >= a.1 + 2 {
    expect problems(menu) == [(4, :inside_option)]
  } else if c.1 >= b.1 + 2 {
    expect problems(menu) == [(5, :inside_option)]
  } else {
    expect prices(menu) == [("Prato", 2100, 2300), ("Suco", 800, 800)]
  }
}

const flavours = "escolha 2 sabores\n- Mussarela 40,00\n- Calabresa 45,00"
const crust = "escolha 1 borda: fina 2,00, catupiry 8,00"

test "a charge at the foot of a dish isn't given to the crust or the extras" {
  last_group = each(crust, "adicionais: ovo 2,00, bacon 8,00")
  charge = each("cobra-se o mais caro", "cobrado pela média")
  expect problems("Pizza\n{flavours}\n{last_group}\n{charge}") == [(6, :charge_of_other_group)]
}

test "a charge may follow the flavours, wherever they are in the dish" {
  charged = "{flavours}\ncobra-se o mais caro"
  expect prices("Pizza\n{each("{charged}\n{crust}", "{crust}\n{charged}")}")
    == [("Pizza", 4700, 5300)]
}

const meats = "- Frango 18,00\n- Bife 22,00"

test "a dish with its rule on the same line isn't a group of the dish above" {
  line = each(
    "Marmita (escolha 1 carne)",
    "Pizza grande: escolha 1 sabor",
    "Pizza grande - até 2 sabores, cobra-se o mais caro",
    "Pizza grande (meio a meio, pela média)",
  )
  expect problems("Suco 8,00\n{line}\n{meats}") == [(2, :dish_or_group)]
  expect problems("{line}\n{meats}").first() == (1, :dish_or_group)
}

test "a dish's rule goes on the line below it" {
  expect prices("Suco 8,00\nMarmita\nescolha 1 carne\n{meats}")
    == [("Suco", 800, 800), ("Marmita", 1800, 2200)]
}

test "a title is a group's if nothing else is counted, or if it's a rule by itself" {
  (group, lowest, highest) = each(
    ("Molhos (até 2): alho 1,00, bbq 2,00", 2000, 2300),
    ("Molhos (escolha 1 molho): alho 1,00, bbq 2,00", 2100, 2200),
    ("Acompanhamentos (escolha 2 opções): arroz, feijão, ovo 2,00", 2000, 2200),
    ("Adicionais: escolha 1 queijo: prato, cheddar 2,00", 2000, 2200),
    ("Marmita (escolha 1)\n{meats}", 3800, 4200),
  )
  expect prices("Prato 20,00\n{group}") == [("Prato", lowest, highest)]
}

test "an extra isn't sold as a dish" {
  line = each(
    "Borda recheada (opcional) 8,00",
    "Adicional: bacon 3,00",
    "Adicionais - 3,00 cada",
    "Pizza com borda opcional 45,00",
  )
  expect problems("Pizza 40,00\n{line}") == [(2, :dish_or_extra)]
}

test "a dish may be named after an extra, and an optional crust is still a group" {
  dish =
    each(`"Pizza com borda opcional" 3,00`, "Adicional de bacon 3,00", "Bebida: coca, suco 3,00")
  expect prices("Pizza 40,00\n{dish}") is [(_, 4000, 4000), (_, 300, 300)]
  expect prices("Pizza 40,00\nBorda recheada (opcional): catupiry 8,00") == [("Pizza", 4000, 4800)]
}

const toppings = "- Granola 2,00\n- Paçoca 3,00"

test "coberturas and complementos may be left out, as toppings may" {
  (group, lowest, highest) = each(
    ("até 2 coberturas, cobra-se a mais cara\n{toppings}", 1500, 1800),
    ("Complementos: granola 2,00, paçoca 3,00", 1500, 2000),
    ("coberturas\n{toppings}", 1500, 2000),
    ("escolha 2 coberturas: granola 2,00, paçoca 3,00", 2000, 2000),
  )
  expect prices("Açaí 15,00\n{group}") == [("Açaí", lowest, highest)]
}

test "a dish may have coberturas in its name" {
  expect prices("Bolo com coberturas 15,00") == [("Bolo com coberturas", 1500, 1500)]
}

test "one cobertura or complemento isn't an extra" {
  word = each("cobertura", "complemento")
  expect prices("Açaí 15,00\naté 1 {word}, pela média\n{toppings}") == [("Açaí", 1700, 1800)]
  expect prices("{word}{each("", ": mel")} 3,00") is [(_, 300, 300)]
  expect prices("Açaí 15,00\nadicionais: mel 1,00\nprimeiro {word} grátis\n{toppings}")
    == [("Açaí", 1500, 1900)]
}

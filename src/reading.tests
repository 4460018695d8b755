import ./helpers { prices, problems }

test "a menu with the spec's three rules is priced" {
  menu = """
    # Almoço
    Prato feito 25,00
    > Com arroz e feijão
    choose two sides
    - Farofa
    - Fritas 4,00
    - Salada 2,50
    Açaí 500 ml 18,00
    choose up to 3 toppings
    first topping free
    - Granola 2,00
    - Morango 4,00
    - Nutella 6,00
    - Paçoca 3,00

    # Pizzas
    Pizza meio a meio
    half and half, charged at the dearer half
    - Mussarela 40,00
    - Camarão 62,00
    - Calabresa 45,00
    """
  expect prices(menu)
    == [("Prato feito", 2750, 3150), ("Açaí 500 ml", 1800, 2800), ("Pizza meio a meio", 4500, 6200)]
  expect read(menu).sections
    == [Section { name: "Almoço", first_entry: 0 }, Section { name: "Pizzas", first_entry: 2 }]
}

test "options end at a blank line, or where their dashes or indent do" {
  options = each(
    "A 1,00\nB 2,00\n\n",
    "A 1,00\nB 2,00\n---\n",
    "  A 1,00\n  B 2,00\n",
    "* A 1,00\n* B 2,00\n",
  )
  expect prices("Suco 5,00\nchoose one\n{options}#1 Combo 9,00")
    == [("Suco", 600, 700), ("#1 Combo", 900, 900)]
}

test "a line that's out of place is reported" {
  expect problems("Suco 5,00\n- Gelo 1,00") == [(2, :option_without_rule)]
  expect problems("Suco 5,00\n\n{each("choose one", "> Natural")}") == [(3, :no_dish_above)]
  expect problems("Suco 5,00\nExtras") == [(2, :no_options)]
  expect problems("Sorvete 9,00\nchoose 1\nany way you like\n- Uva 2,00") == [(4, :mixed_options)]
}

test "a heading needs a name" {
  expect problems("#\nSuco 5,00") is [(1, problem)] and problem.message() == "This needs a name."
}

test "a line that can't be read is one problem, and doesn't spoil those below" {
  expect problems("Pizza 35\nchoose one\n- A") is [(1, :size_or_price(_))]
  expect problems("Pizza 35,00\nchoose two\n- A 3\n- B") is [(3, :size_or_price(_))]
  expect problems("Pizza 35,00\nchoose 1 or 3\n- A\n- B") == [(2, :unknown_words("3"))]
}

test "any text can be read" (text: Text) { expect read(text).lines.size == text.count("\n") + 1 }

test "a topping is an extra" {
  expect prices("Açaí 10,00\nup to 2 extras\nfirst topping free\n- A 1,00\n- B 2,00")
    == [("Açaí", 1000, 1200)]
}

test "a very long line, as in a file that isn't a menu, is read in good time" {
  expect problems(each(`"a":1,`, "a b 3 ").repeat(20_000)).size == 1
}

test "the menu in README.md costs what it says" {
  menu = """
    # Almoço
    Prato feito 25,00
    > Com arroz e feijão
    choose two sides
    - Farofa
    - Batata frita 4,00
    - Salada 2,50
    extras: ovo 2,00, bacon 5,00

    Pizza grande
    half and half, charged at the dearer half
    - Mussarela 40,00
    - Calabresa 45,00
    - Camarão 62,00
    """
  expect prices(menu) == [("Prato feito", 2750, 3850), ("Pizza grande", 4500, 6200)]
}

test "words about paying aren't taken for the name of a group" {
  said = each(
    "escolha 2 sabores de pizza. Vale o maior valor.",
    "choose 2 toppings pay the dearer",
    "escolha 2, vale o menor valor",
  )
  expect problems("Pizza\n{said}\n- Atum 40,00\n- Palmito 50,00") is [(2, :unknown_words(_))]
}

test "words about how many aren't taken for the name of a group" {
  said = each("choose one or none", "escolha 2 ou menos", "choose twelve", "choose 2+ sides")
  expect problems("Prato 10,00\n{said}\n- A 3,00\n- B 4,00") is [(2, :unknown_words(_))]
}

test "obrigatório and opcional may be plural" {
  expect prices("Prato 10,00\naté 2 molhos obrigatórios: A 3,00, B 4,00") == [("Prato", 1300, 1700)]
  expect prices("Prato 10,00\nescolha 2 molhos opcionais: A 3,00, B 4,00")
    == [("Prato", 1000, 1700)]
}

test "the size média doesn't halve a price" {
  said = each("escolha 2 batatas (média)", "escolha 2 sabores da média")
  expect problems("Combo 10,00\n{said}\n- A 4,00\n- B 6,00") is [(2, :unknown_words(_))]
}

test "a rule isn't taken for a free option" {
  expect problems("Prato 20,00\naté 2 molhos: alho 2,00, mel 3,00, obrigatório")
    == [(2, :rule_or_option)]
  note = each("* you pay for the dearer half", "- Borda (obrigatório)", "- Adicionais:")
  expect problems("Pizza\nescolha 2 sabores\n- A 40,00\n- B 50,00\n{note}")
    == [(5, :rule_or_option)]
}

test "an option isn't taken for a rule" {
  option = each("Pepsi Max 600", "Até 500 ml", "Escolha do chef", "1 molho grátis")
  expect problems("Combo 20,00\nescolha 1\n- Coca 2,00\n- {option}\n- Fanta 3,00")
    == [(4, :rule_or_option)]
}

test "an option that's still indented isn't a dish" {
  burger = "Burger 20,00\nescolha 1 molho"
  options = each("\tAlho 2,00\n  Mel 1,00", "   Alho 2,00\n  Mel 1,00")
  expect prices("{burger}\n{options}") == [("Burger", 2100, 2200)]
  expect problems("{burger}\n  Alho 2,00\n\tMel 1,00") == [(4, :inside_option)]
}

test "unless one is inside another, options run until a line is level with their rule" {
  level = each("", "  ", "\u{a0}\u{a0}")
  deeper: List<(Str, Int)> = [
    ("   ", 3),
    ("    ", 4),
    ("\t", 8),
    (" \t", 8),
    ("\t\t", 16),
    ("\u{a0}\u{a0}\u{a0}\u{a0}", 4),
  ]
  (a, b, c) = (each(deeper), each(deeper), each(deeper))
  options = "{a.0}A 3,00\n{b.0}B 2,00\n{c.0}C 1,00"
  menu = "{level}Prato 20,00\n{level}escolha 1\n{options}\n{level}Suco 8,00"
  if b.1 >= a.1 + 2 {
    expect problems(menu) == [(4, :inside_option)]
  } else if c.1 >= b.1 + 2 {
    expect problems(menu) == [(5, :inside_option)]
  } else {
    expect prices(menu) == [("Prato", 2100, 2300), ("Suco", 800, 800)]
  }
}

const meats = "- Frango 18,00\n- Bife 22,00"

test "a dish with its rule on the same line isn't a group of the dish above" {
  line = each(
    "Marmita (escolha 1 carne)",
    "Pizza grande: escolha 1 sabor",
    "Pizza grande - até 2 sabores, cobra-se o mais caro",
    "Pizza grande (meio a meio, pela média)",
  )
  expect problems("Suco 8,00\n{line}\n{meats}") == [(2, :dish_or_group)]
  expect problems("{line}\n{meats}").first() == (1, :dish_or_group)
}

test "a dish's rule goes on the line below it" {
  expect prices("Suco 8,00\nMarmita\nescolha 1 carne\n{meats}")
    == [("Suco", 800, 800), ("Marmita", 1800, 2200)]
}

test "a title is a group's if nothing else is counted, or if it's a rule by itself" {
  (group, lowest, highest) = each(
    ("Molhos (até 2): alho 1,00, bbq 2,00", 2000, 2300),
    ("Molhos (escolha 1 molho): alho 1,00, bbq 2,00", 2100, 2200),
    ("Acompanhamentos (escolha 2 opções): arroz, feijão, ovo 2,00", 2000, 2200),
    ("Adicionais: escolha 1 queijo: prato, cheddar 2,00", 2000, 2200),
    ("Marmita (escolha 1)\n{meats}", 3800, 4200),
  )
  expect prices("Prato 20,00\n{group}") == [("Prato", lowest, highest)]
}

test "an extra isn't sold as a dish" {
  line = each(
    "Borda recheada (opcional) 8,00",
    "Adicional: bacon 3,00",
    "Adicionais - 3,00 cada",
    "Pizza com borda opcional 45,00",
  )
  expect problems("Pizza 40,00\n{line}") == [(2, :dish_or_extra)]
}

test "a dish may be named after an extra, and an optional crust is still a group" {
  dish =
    each(`"Pizza com borda opcional" 3,00`, "Adicional de bacon 3,00", "Bebida: coca, suco 3,00")
  expect prices("Pizza 40,00\n{dish}") is [(_, 4000, 4000), (_, 300, 300)]
  expect prices("Pizza 40,00\nBorda recheada (opcional): catupiry 8,00") == [("Pizza", 4000, 4800)]
}

const toppings = "- Granola 2,00\n- Paçoca 3,00"

test "coberturas and complementos may be left out, as toppings may" {
  (group, lowest, highest) = each(
    ("até 2 coberturas, cobra-se a mais cara\n{toppings}", 1500, 1800),
    ("Complementos: granola 2,00, paçoca 3,00", 1500, 2000),
    ("coberturas\n{toppings}", 1500, 2000),
    ("escolha 2 coberturas: granola 2,00, paçoca 3,00", 2000, 2000),
  )
  expect prices("Açaí 15,00\n{group}") == [("Açaí", lowest, highest)]
}

test "a dish may have coberturas in its name" {
  expect prices("Bolo com coberturas 15,00") == [("Bolo com coberturas", 1500, 1500)]
}

test "one cobertura or complemento isn't an extra" {
  word = each("cobertura", "complemento")
  expect prices("Açaí 15,00\naté 1 {word}, pela média\n{toppings}") == [("Açaí", 1700, 1800)]
  expect prices("{word}{each("", ": mel")} 3,00") is [(_, 300, 300)]
  expect prices("Açaí 15,00\nadicionais: mel 1,00\nprimeiro {word} grátis\n{toppings}")
    == [("Açaí", 1500, 1900)]
}

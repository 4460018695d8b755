import ./helpers { prices, problems }

test "a menu with the spec's three rules is priced" {
  menu = """
    # Almoço
    Prato feito 25,00
    > Com arroz e feijão
    choose two sides
    - Farofa
    - Fritas 4,00
    - Salada 2,50
    Açaí 500 ml 18,00
    choose up to 3 toppings
    first topping free
    - Granola 2,00
    - Morango 4,00
    - Nutella 6,00
    - Paçoca 3,00

    # Pizzas
    Pizza meio a meio
    half and half, charged at the dearer half
    - Mussarela 40,00
    - Camarão 62,00
    - Calabresa 45,00
    """
  expect prices(menu)
    == [("Prato feito", 2750, 3150), ("Açaí 500 ml", 1800, 2800), ("Pizza meio a meio", 4500, 6200)]
  expect read(menu).sections
    == [Section { name: "Almoço", first_entry: 0 }, Section { name: "Pizzas", first_entry: 2 }]
}

test "a line that's out of place is reported" {
  expect problems("Suco 5,00\n- Gelo 1,00") == [(2, :option_without_rule)]
  expect problems("Suco 5,00\n\n{each("choose one", "> Natural")}") == [(3, :no_dish_above)]
  expect problems("Suco 5,00\nExtras") == [(2, :no_options)]
  expect problems("Sorvete 9,00\nchoose 1\nany way you like\n- Uva 2,00") == [(4, :mixed_options)]
}

test "a heading needs a name" {
  expect problems("#\nSuco 5,00") is [(1, problem)] and problem.message() == "This needs a name."
}

test "a line that can't be read is one problem, and doesn't spoil those below" {
  expect problems("Pizza 35\nchoose one\n- A") is [(1, :size_or_price(_))]
  expect problems("Pizza 35,00\nchoose two\n- A 3\n- B") is [(3, :size_or_price(_))]
  expect problems("Pizza 35,00\nchoose 1 or 3\n- A\n- B") == [(2, :unknown_words("3"))]
}

test "any text can be read" (text: Text) { expect read(text).lines.size == text.count("\n") + 1 }

test "a very long line, as in a file that isn't a menu, is read in good time" {
  expect problems(each(`"a":1,`, "a b 3 ").repeat(20_000)).size == 1
}

test "the menu in README.md costs what it says" {
  menu = """
    # Almoço
    Prato feito 25,00
    > Com arroz e feijão
    choose two sides
    - Farofa
    - Batata frita 4,00
    - Salada 2,50
    extras: ovo 2,00, bacon 5,00

    Pizza grande
    half and half, charged at the dearer half
    - Mussarela 40,00
    - Calabresa 45,00
    - Camarão 62,00
    """
  expect prices(menu) == [("Prato feito", 2750, 3850), ("Pizza grande", 4500, 6200)]
}

// Types options in a list on their rule's line.
import ./drawn_lists { Listed, ListedOptions, in_reais, typed_list }
import ./helpers { exported, option_prices, price_range, prices, problems, read }

test "options may be listed on the rule's line" {
  listed = each(
    "P 30,00, M 40,00 ou G 50,00",
    "P 30,00 / M 40,00 / G 50,00",
    "P c/ sal 30,00; G (8 fatias, borda) 50,00;",
  )
  rule_text = each("choose one size", "Tamanho: escolha 1")
  expect prices("Pizza\n{rule_text}: {listed}\nSuco 8,00")
    == [("Pizza", 3000, 5000), ("Suco", 800, 800)]
  expect prices("Burger 20,00\nExtras: bacon +4, egg +2") == [("Burger", 2000, 2600)]
}

test "options on the rule's line are checked as any others are" {
  expect problems("Prato 25,00\nchoose three: rice, beans") == [(2, :too_few_options(3, 2))]
  expect problems("Prato 25,00\nchoose two: rice, fries 4, egg") is [(2, :size_or_price(_))]
  expect problems("Prato 25,00\nchoose two: rice, rice") == [(2, :repeated_option("rice"))]
  expect problems("Prato 25,00\nchoose one: rice\n- beans") == [(3, :option_without_rule)]
}

test "a rule that lists its own options doesn't add them to the group above" {
  menu = "Açaí 10,00\nchoose 1: small, large 5,00\nfirst free: granola 2,00, honey 3,00"
  expect prices(menu) == [("Açaí", 1000, 1800)]
}

test "a rule between a title and its list isn't part of the first option" {
  listed = "ovo 2,00, bacon 3,00"
  expect price_range("Burger 20,00\nAdicionais: obrigatório, até 2: {listed}") == (2200, 2500)
  expect price_range("Burger 20,00\naté 2\nAdicionais: obrigatório: {listed}") == (2200, 2500)
  expect price_range("Pizza\ncobra-se o mais caro\nToppings: meio a meio: {listed}") == (300, 300)
  expect exported("Burger 20,00\nAdicionais: obrigatório: {listed}") fails :unsettled(1)
}

test "a colon before an option's price doesn't start the list" {
  expect option_prices("Burger 20,00\n{each("extras", "até 2")}: ovo: 2,00, bacon: 3,00")
    == [200, 300]
}

test "a list isn't split inside an option" {
  option = each("Salada [alface, tomate]", "FRANGO C/ CATUPIRY", "Molho p/ salada")
  expect prices("Prato 20,00\nescolha 1: {option} 2,00, Fritas 3,00") == [("Prato", 2200, 2300)]
}

test "a price's unit isn't a free option, and an open bracket doesn't swallow a list" {
  listed = each("Suco 7,00, Coca 5,00/un", "Suco 7,00, Picanha 9,00/100g", "Ovo (frito, Bacon 2,00")
  expect problems("Prato 20,00\nescolha 1: {listed}") is [(2, _)]
}

test "an option in a list is read as it is on a line of its own, or is refused" {
  name = each(
    "Frango {each("c/ ", "C/ ", "C/", "s/ ", "S/", "W/ ", "p/ ", "p/", "P/ ")}sal",
    "Salada {each("(", "[")}alface{each(", ", " ou ", "/")}tomate{each(")", "]", "")}",
    "Pizza p/ 2 pessoas",
  )
  option = "{name} 2,00{each("", "/un", " / kg", "/100g", "/pessoa", " /fatia")}"
  listed = exported("Prato 20,00\nescolha 1: A 3,00, {option}, B 4,00") catch _ { return }
  expect exported("Prato 20,00\nescolha 1\n- A 3,00\n- {option}\n- B 4,00") == listed
}

test "a slash between sizes, or after a price, still starts an option" {
  expect option_prices("Suco 8,00\nescolha 1: {each("P/M/G", "p/m/g", "S/M/L", "P / M / G")}")
    == [0, 0, 0]
  expect option_prices("Suco 8,00\nescolha 1: P 1,00/M 2,00/600 ml 3,00 / G") == [100, 200, 300, 0]
}

test "two options aren't joined because the first ends in a letter" {
  listed = each("Vitamina C/Vitamina D", "Suco p/Suco g", "S/L", "Suco P/ Suco G")
  menu = "Prato 20,00\nescolha 1: {listed} 3,00"
  expect read(menu).lines[1].meaning == :problem(:unclear_slash)
}

test "a price that runs into the next option's number isn't exported as part of a name" (
  cents: u16,
) {
  price = each(in_reais(cents), in_reais(cents).replace(",", "."))
  next = each("600 ml", "4 queijos", "7Up", "1,5 L", "1 ovo")
  ending = each("", " 8,00")
  expect exported("Combo 20,00\nescolha 1: lata {price},{next}{ending}") fails :unsettled(1)
  expect option_prices("Combo 20,00\nescolha 1: lata {price}, {next} 8,00") == [cents, 800]
}

test "a list's last option is refused if 'e' or 'and' may make it two" {
  listed = each(
    "arroz e feijão",
    "rice, beans AND salad 2,00",
    "arroz, farofa 1,00 e salada 2,00",
    "farofa 1,00/cada e salada",
    "arroz, farofa (caseira) e salada,",
    `"arroz" e "feijão"`,
  )
  expect problems("Prato 25,00\nescolha 1: {listed}") == [(2, :one_option_or_two)]
}

test "any other 'e' or 'and' is part of a name" {
  options = each(
    ": arroz, salada (alface e tomate)",
    ": arroz, salada [alface e tomate]",
    ": arroz, “Romeu e Julieta”",
    ": arroz, Romeu-e-Julieta",
    ": arroz, pão que é bom",
    ": arroz, vitamina E 0 reais",
    ": fish and chips, rice",
    "\n- Arroz\n- Romeu e Julieta",
  )
  expect prices("Prato 25,00\nescolha 2{options}") == [("Prato", 2500, 2500)]
}

const marmita = "Marmita 20,00\nescolha 2 acompanhamentos: arroz 1,00, feijão 2,00"

test "a list that ends in 'this e that' isn't exported" {
  expect exported("{marmita}, farofa e salada") fails :unsettled(1)
  expect read("{marmita}, farofa e salada").problem_rows() == [1]
}

test "a comma makes two options, and quotes or an earlier place in the list make one" {
  expect price_range("{marmita}, farofa, salada") == (2000, 2300)
  expect price_range("{marmita}, \"farofa e salada\"") == (2100, 2300)
  expect price_range("Pastel\nescolha 1 sabor: Romeu e Julieta 9,00, carne 8,00") == (800, 900)
}

test "any list that ends as a sentence does is refused, and exports whole once it's mended" (
  options: ListedOptions,
  last: Listed,
) {
  rule = each("escolha 1", "Molhos: até 2", "escolha 2\nfirst free")
  listed = "Prato 20,00\n{rule}: {typed_list(options)}"
  ending = "{each("Outro", `"Outro"`, "Outro (com sal)")} {last.typed_price()}{each("", ";")}"
  run_together = "{listed} {each("e", "and", "E")} {ending}"
  expect exported(run_together) fails :unsettled(_)
  expect read(run_together).problem_rows() == [listed.count("\n")]
  expect option_prices("{listed}, {ending}").size == options.size + 1
}

test "a list may start with a number, straight after its colon" {
  first = each("10 unidades", "12. Frango", "70% cacau")
  expect prices("Coxinha\nescolha 1:{first} 9,00, 20 unidades 16,00") == [("Coxinha", 900, 1600)]
}

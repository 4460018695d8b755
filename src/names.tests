// Types two rules whose names may or may not mean the same thing. " | " stands for a new line.
import ./sizes { prices, problems }

const pizzas = "- Mussarela 40,00 | - Calabresa 45,00"

test "an offer of a small pizza doesn't give away a large one" {
  (rule, offer) = ("escolha 1 pizza grande", "1 pizza broto grátis")
  expect problems("Combo 10,00 | {rule} | {pizzas} | {offer}") == [(5, :no_options)]
  expect problems("Combo 10,00 | {offer} | {rule} | {pizzas}") == [(2, :no_options)]
  expect problems("Combo 10,00 | {rule}, {offer} | {pizzas}")
    == [(2, :unknown_words("pizza broto"))]
}

test "an offer of salami doesn't give away a salad" {
  menu = "Prato 20,00 | escolha 1 salada | primeiro salame grátis | - Verde 4,00 | - Caesar 6,00"
  expect problems(menu) == [(2, :too_few_options(1, 0))]
}

test "a group with no options is short, even above a rule whose name starts alike" {
  menu = each(
    "Combo 10,00 | escolha 2 pizzas salgadas | pizza doce (opcional): chocolate 15,00",
    "Prato 20,00 | escolha 2 saladas | salame (opcional): italiano 5,00",
  )
  expect problems(menu) == [(2, :too_few_options(2, 0))]
}

test "an offer may leave out words of its group's name" {
  offer = each("primeira pizza grátis", "1 pizza grande grátis")
  expect prices("Combo 10,00 | escolha 2 pizzas grandes | {pizzas} | {offer}")
    == [("Combo", 5500, 5500)]
}

test "an offer may have the singular, or another word for extras" {
  (rule, lowest) = each(
    ("escolha 2 porções | primeira porção grátis", 2500),
    ("escolha 2 pastéis | primeiro pastel grátis", 2500),
    ("adicionais | primeira cobertura grátis", 2000),
  )
  expect prices("Prato 20,00 | {rule} | - Ovo 2,00 | - Bacon 5,00") == [("Prato", lowest, 2500)]
}

// Types a title and a rule on one line, straight below a dish. The title may be the next dish's
// name.
import ./helpers { prices, problems, read }

const meats = "- Frango 18,00\n- Bife 22,00"

test "a dish with its rule on the same line isn't a group of the dish above" {
  line = each(
    "Marmita (escolha 1 carne)",
    "Pizza grande: escolha 1 sabor",
    "Pizza grande - até 2 sabores, cobra-se o mais caro",
    "Pizza grande (meio a meio, pela média)",
  )
  expect problems("Suco 8,00\n{line}\n{meats}") == [(2, :dish_or_group)]
  expect problems("{line}\n{meats}").first() == (1, :dish_or_group)
}

test "a dish's rule goes on the line below it" {
  expect prices("Suco 8,00\nMarmita\nescolha 1 carne\n{meats}")
    == [("Suco", 800, 800), ("Marmita", 1800, 2200)]
}

test "a title is a group's if nothing else is counted, or if it's a rule by itself" {
  (group, lowest, highest) = each(
    ("Molhos (até 2): alho 1,00, bbq 2,00", 2000, 2300),
    ("Molhos (escolha 1 molho): alho 1,00, bbq 2,00", 2100, 2200),
    ("Acompanhamentos (escolha 2 opções): arroz, feijão, ovo 2,00", 2000, 2200),
    ("Adicionais: escolha 1 queijo: prato, cheddar 2,00", 2000, 2200),
    ("Marmita (escolha 1)\n{meats}", 3800, 4200),
  )
  expect prices("Prato 20,00\n{group}") == [("Prato", lowest, highest)]
}

// <T> stands for the title, and <R> for the rule.
const layouts: List<Str> = ["<T> (<R>)", "<T>: <R>", "<T> - <R>", "<T>, <R>", "<T> [<R>]:"]

// <N> stands for what's counted.
const in_portuguese: List<Str> = [
  "escolha 1 <N>",
  "até 2 <N>, cobra-se o mais caro",
  "obrigatório, escolha de 1 a 2 <N>",
  "pelo menos 1 <N>",
  "até 2, primeiro <N> grátis",
]

const in_english: List<Str> = ["choose 1 <N>", "up to 2 <N>", "at least 1 <N>", "first <N> free"]
const halves: List<Str> = ["meio a meio, pela média", "half and half, charged at the dearer half"]

fn expect_line(line: Str, is_group: Bool) {
  for options in ["\n- A 1,00\n- B 2,00", ": A 1,00, B 2,00"] {
    text = "Suco 8,00\n{line.trim_suffix(":")}{options}"
    found = read(text)
    if is_group {
      expect found.entries is [:ready(listing)] and listing.servings[0].dish.groups.size == 1
    } else {
      expect found.problem_rows() == [1]
    }
  }
}

fn expect_titled(title: Str, rules: [Str], counted: Str, is_group: Bool) {
  for layout in layouts {
    for rule in rules {
      expect_line(
        layout.replace("<T>", title).replace("<R>", rule.replace("<N>", counted)),
        is_group,
      )
    }
  }
}

// Each is a singular and its plural. Some start alike.
const nouns: List<(Str, Str)> = [
  ("salada", "saladas"),
  ("salame", "salames"),
  ("sabor", "sabores"),
  ("pão", "pães"),
  ("porção", "porções"),
  ("pastel", "pastéis"),
  ("pasta", "pastas"),
  ("refil", "refis"),
  ("pudim", "pudins"),
  ("berry", "berries"),
  ("loaf", "loaves"),
]

test "a title is a group's if it has the noun that's counted, and is refused if it has another" {
  (own, counted) = (each(nouns), each(nouns))
  for title in [own.0, "Nossos {own.1} da casa"] {
    for noun in [counted.0, counted.1] {
      expect_titled(title, in_portuguese[..1], noun, is_group: own == counted)
    }
  }
}

test "the noun that's counted isn't a word that describes it" {
  (title, counted, is_group) = each(
    ("Pizza grande", "sabores de pizza", false),
    ("Pizza grande", "borda grande", false),
    ("Marmita", "opção de carne", false),
    ("Carnes", "tipo de carne", true),
    ("MOLHOS", "molho especial", true),
    ("Molhos", "opções diferentes", true),
    ("Molhos", "por pedido", true),
  )
  expect_titled(title, in_portuguese, counted, is_group)
}

test "in English, the noun that's counted comes after the words that describe it" {
  (title, counted, is_group) = each(
    ("Pizza", "pizza toppings", false),
    ("Fries", "sauce for fries", false),
    ("Sauces", "dipping sauce", true),
    ("Sauces", "sauce for fries", true),
  )
  expect_titled(title, in_english, counted, is_group)
}

test "half and half counts flavours" {
  (title, is_group) =
    each(("Pizza grande", false), ("Sabores da pizza", true), ("Flavor", true), ("Extras", true))
  expect_titled(title, halves, "", is_group)
  expect_line("{title} {each(halves)}", is_group)
}

test "any title may count options or items" {
  counted = each("opção", "opções", "item", "itens", "items", "option", "options")
  expect_titled("Marmita", in_portuguese + in_english, counted, is_group: true)
}

test "a title that's a rule by itself may count anything" {
  expect_titled(
    each("Adicionais", "TOPPINGS"),
    in_portuguese + in_english,
    "queijo",
    is_group: true,
  )
  expect_titled("Borda ({each("opcional", "obrigatória")})", ["até 1 <N>"], "sabor", is_group: true)
  expect_line("Acompanhamentos:\nescolha 2 guarnições", is_group: true)
}

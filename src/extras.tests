// Types an extra wherever a dish could start. It mustn't be sold alone. The words for extras
// are read alike in both languages.
import ./helpers { prices, problems, read }
import ./wording

test "a topping is an extra" {
  expect prices("Açaí 10,00\nup to 2 extras\nfirst topping free\n- A 1,00\n- B 2,00")
    == [("Açaí", 1000, 1200)]
}

test "an extra isn't sold as a dish" {
  line = each(
    "Borda recheada (opcional) 8,00",
    "Adicional: bacon 3,00",
    "Adicionais - 3,00 cada",
    "Pizza com borda opcional 45,00",
  )
  expect problems("Pizza 40,00\n{line}") == [(2, :dish_or_extra)]
}

test "a dish may be named after an extra, and an optional crust is still a group" {
  dish =
    each(`"Pizza com borda opcional" 3,00`, "Adicional de bacon 3,00", "Bebida: coca, suco 3,00")
  expect prices("Pizza 40,00\n{dish}") is [(_, 4000, 4000), (_, 300, 300)]
  expect prices("Pizza 40,00\nBorda recheada (opcional): catupiry 8,00") == [("Pizza", 4000, 4800)]
}

const toppings = "- Granola 2,00\n- Paçoca 3,00"

test "coberturas and complementos may be left out, as toppings may" {
  (group, lowest, highest) = each(
    ("até 2 coberturas, cobra-se a mais cara\n{toppings}", 1500, 1800),
    ("Complementos: granola 2,00, paçoca 3,00", 1500, 2000),
    ("coberturas\n{toppings}", 1500, 2000),
    ("escolha 2 coberturas: granola 2,00, paçoca 3,00", 2000, 2000),
  )
  expect prices("Açaí 15,00\n{group}") == [("Açaí", lowest, highest)]
}

test "a dish may have coberturas in its name" {
  expect prices("Bolo com coberturas 15,00") == [("Bolo com coberturas", 1500, 1500)]
}

test "one cobertura or complemento isn't an extra" {
  word = each("cobertura", "complemento")
  expect prices("Açaí 15,00\naté 1 {word}, pela média\n{toppings}") == [("Açaí", 1700, 1800)]
  expect prices("{word}{each("", ": mel")} 3,00") is [(_, 300, 300)]
  expect prices("Açaí 15,00\nadicionais: mel 1,00\nprimeiro {word} grátis\n{toppings}")
    == [("Açaí", 1500, 1900)]
}

const places: List<Str> = [
  "",
  "# Bordas\n",
  "Pizza 40,00\n",
  "Pizza 40,00\n\n",
  "Pizza 40,00\nescolha 1\n- Fina\n",
  "Pizza 40,00\nescolha 1: fina, grossa\n",
]

const typed_prices: List<Str> = [
  " 3,00", " - 3,00 cada", " R$ 3", " ... 3 reais", " (R$ 3,00)", ": 3,00",
]

// Tries the name in each place and with each price. It's a dish in all of them, or is refused in
// all.
fn expect_sold_alone(name: Str, is_sold: Bool) {
  for above in places {
    for price in typed_prices {
      text = "{above}{name}{price}"
      found = read(text)
      if is_sold {
        expect found.lines.last()?.meaning is some(:dish(_, some((300, 300)), _))
      } else {
        expect found.problem_rows() == [above.count("\n")]
      }
    }
  }
}

test "no dish says that it's optional or required, unless that's in quotes" {
  word = each(
    "optional",
    "required",
    "opcional",
    "OPCIONAIS",
    "obrigatório",
    "obrigatoria",
    "obrigatórios",
    "Obrigatórias",
  )
  name = each("Borda _", "_ borda", "Borda (_)", "Borda - _", "Pizza com borda _ de queijo")
  expect_sold_alone(name.replace("_", word), is_sold: false)
  expect_sold_alone(name.replace("_", "\"{word}\""), is_sold: true)
}

const one_extra: List<Str> = ["Extra", "Add-on", "Topping", "ADICIONAL", "Acréscimo"]

const many_extras: List<Str> = [
  "Extras", "Add-ons", "Toppings", "Adicionais", "acrescimos", "Coberturas", "Complementos",
]

test "no dish is called only by a word for extras, unless that's in quotes" {
  word = each(one_extra + many_extras)
  expect_sold_alone(each(word, "({word})"), is_sold: false)
  expect_sold_alone(each("\"{word}\"", "\"{word}\": bacon"), is_sold: true)
}

test "no dish has only a word for extras before its colon" {
  expect_sold_alone("{each(one_extra)}: {each("bacon", `"bacon"`, "ovo, bacon")}", is_sold: false)
}

test "a dish may have a word for extras among others" {
  name = each("_ de bacon", "Queijo _", "_ 600 ml", "_ #1", `_ "bacon"`, "Porção: _")
  expect_sold_alone(name.replace("_", each(one_extra + many_extras)), is_sold: true)
}

test "an option may still say that it's optional, or be called an extra" {
  option = each("Borda (opcional) 3,00", "Adicional 3,00")
  found = read("Pizza 40,00\naté 1{each("\n- ", "\n", ": ")}{option}")
  expect found.lines[0].meaning == :dish("Pizza", (4000, 4300), :same(4000))
}

// Lines to pair into menus. Each `_` becomes the word for toppings.
const shapes: List<Str> = [
  "",
  "Bolo com _ 9,00",
  "_ 3,00",
  "_",
  "_:",
  "- _",
  "- Mel 2,00\n- Uva 3,00",
  "_: mel 2,00, uva 3,00",
  "_ (escolha 1 fruta)",
  "escolha _",
  "escolha 2 _",
  "até 2 _",
  "até 2 _ de fruta, pela média",
  "até 2 frutas e _, cobra-se a mais cara",
  "2 _ grátis",
  "2 _ de fruta grátis",
  "adicionais",
  "até 2 extras",
  "primeiro adicional grátis",
  "cobra-se a mais cara",
]

// What each line is read as, with the word taken out of its names.
fn meanings(lines: [Str], word: Str) -> List<Text> {
  found = read("Açaí 15,00\n{lines.join("\n").replace("_", word)}")
  found.lines.map(line => wording.describe(line.meaning).lower_ascii().replace(word, "_"))
}

test "any menu is read the same with coberturas or complementos in place of toppings" {
  (first, options) = (each(shapes), "- Kiwi 1,00\n- Coco 4,00")
  for second in shapes {
    for lines in [[first, second, options], [first, options, second]] {
      expect meanings(lines, "coberturas") == meanings(lines, "toppings")
      expect meanings(lines, "complementos") == meanings(lines, "toppings")
    }
  }
}

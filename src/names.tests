// Types two rules whose names may or may not mean the same thing.
import ./helpers { dishes, prices, problems }

const pizzas = "- Mussarela 40,00\n- Calabresa 45,00"

test "an offer of a small pizza doesn't give away a large one" {
  (rule, offer) = ("escolha 1 pizza grande", "1 pizza broto grátis")
  expect problems("Combo 10,00\n{rule}\n{pizzas}\n{offer}") == [(5, :no_options)]
  expect problems("Combo 10,00\n{offer}\n{rule}\n{pizzas}") == [(2, :no_options)]
  expect problems("Combo 10,00\n{rule}, {offer}\n{pizzas}") == [(2, :unknown_words("pizza broto"))]
}

test "an offer of salami doesn't give away a salad" {
  menu = "Prato 20,00\nescolha 1 salada\nprimeiro salame grátis\n- Verde 4,00\n- Caesar 6,00"
  expect problems(menu) == [(2, :too_few_options(1, 0))]
}

test "a group with no options is short, even above a rule whose name starts alike" {
  menu = each(
    "Combo 10,00\nescolha 2 pizzas salgadas\npizza doce (opcional): chocolate 15,00",
    "Prato 20,00\nescolha 2 saladas\nsalame (opcional): italiano 5,00",
  )
  expect problems(menu) == [(2, :too_few_options(2, 0))]
}

test "an offer may leave out words of its group's name" {
  offer = each("primeira pizza grátis", "1 pizza grande grátis")
  expect prices("Combo 10,00\nescolha 2 pizzas grandes\n{pizzas}\n{offer}")
    == [("Combo", 5500, 5500)]
}

test "an offer may have the singular, or another word for extras" {
  (rule, lowest) = each(
    ("escolha 2 porções\nprimeira porção grátis", 2500),
    ("escolha 2 pastéis\nprimeiro pastel grátis", 2500),
    ("adicionais\nprimeira cobertura grátis", 2000),
  )
  expect prices("Prato 20,00\n{rule}\n- Ovo 2,00\n- Bacon 5,00") == [("Prato", lowest, 2500)]
}

// Each is a singular and its plural. No two in a list are the same thing.
const in_portuguese: List<(Str, Str)> = [
  ("pizza grande", "pizzas grandes"),
  ("pizza broto", "pizzas broto"),
  ("salada", "saladas"),
  ("salame", "salames"),
  ("pastel", "pastéis"),
  ("pasta", "pastas"),
  ("pão de queijo", "pães de queijo"),
  ("pão de alho", "pães de alho"),
  ("cachorro-quente", "cachorros-quentes"),
  ("combo A", "combos A"),
  ("combo B", "combos B"),
  ("extrato de café", "extratos de café"),
  ("extrato de malte", "extratos de malte"),
  (`"açaí 300"`, `"açaís 300"`),
  (`"açaí 500"`, `"açaís 500"`),
]

const in_english: List<(Str, Str)> = [
  ("large pizza", "large pizzas"),
  ("small pizza", "small pizzas"),
  ("large drink", "large drinks"),
  ("cheese", "cheeses"),
  ("cheesecake", "cheesecakes"),
  ("berry", "berries"),
  ("loaf", "loaves"),
]

// <R> demands two, <O> makes the first free, and <L> lists the options.
const layouts: List<Str> = [
  "<R>\n<O>\n<L>", "<O>\n<R>\n<L>", "<R>\n<L>\n<O>", "<R>, <O>\n<L>", "<R> (<O>)\n<L>",
]

fn expect_joined(layout: Str, rule: Str, offer: Str, is_joined: Bool) {
  menu = "Combo 10,00\n{layout.replace("<R>", rule).replace("<O>", offer).replace("<L>", pizzas)}"
  if is_joined {
    expect prices(menu) == [("Combo", 5500, 5500)]
  } else {
    expect problems(menu) != []
  }
}

test "only an offer of the same thing makes a group's choice free" {
  (things, rule, offer) =
    each((in_portuguese, "escolha 2 _", "1 _ grátis"), (in_english, "choose 2 _", "first _ free"))
  (own, other) = (each(things), each(things))
  for layout in layouts {
    expect_joined(layout, rule.replace("_", own.1), offer.replace("_", other.0), own == other)
  }
}

test "only the options of the same thing meet a group's demand" {
  (things, rule) = each((in_portuguese, "escolha 2 _"), (in_english, "choose 2 _"))
  (own, other) = (each(things), each(things))
  for next in ["_ (opcional)", "_ (required)", "first _ free", "up to 2 _"] {
    menu = "Combo 10,00\n{rule.replace("_", own.1)}\n{next.replace("_", other.0)}: A, B 2,00"
    expect problems(menu) == if own == other { [] } else { [(2, :too_few_options(2, 0))] }
  }
}

test "a shorter name between two others doesn't make them the same thing" {
  layout = each(
    "Pizzas:\n<R>\n<O>\n<L>",
    "Pizzas:\n<O>\n<R>\n<L>",
    "Pizzas (<R>)\n<L>\n<O>",
    "Pizzas da casa (<R>)\n<L>\n<O>",
    "<O>\nPizzas (<R>)\n<L>",
    "Pizzas: <R>, <O>\n<L>",
    "Nossas pizzas (<O>, <R>)\n<L>",
    "pizzas (required)\n<R>\n<O>\n<L>",
  )
  (rule, same, other) = each(
    ("escolha 2 pizzas grandes", "1 pizza grande grátis", "1 pizza broto grátis"),
    ("choose 2 large pizzas", "1 pizza free", "1 small pizza free"),
  )
  expect_joined(layout, rule, other, is_joined: false)
  expect_joined(layout, rule, same, is_joined: true)
}

test "a group that's named only by its title doesn't take an offer of another kind" {
  rule = "Pizzas grandes: escolha 2"
  layout = each(layouts)
  expect_joined(layout, rule, "1 pizza broto grátis", is_joined: false)
  expect_joined(layout, rule, "1 pizza grátis", is_joined: true)
}

test "an offer may leave out any word of a name but the noun that's counted" {
  (rule, offer, is_joined) = each(
    ("escolha 2 sucos de laranja", "1 suco grátis", true),
    ("escolha 2 sucos de laranja", "1 laranja grátis", false),
    ("escolha 2 pizzas doces", "1 doce grátis", false),
    ("escolha 2 ovos fritos", "1 ovo grátis", true),
    ("choose 2 large pizzas", "first pizza free", true),
    ("choose 2 extra large pizzas", "first large pizza free", true),
    ("choose 2 sauces for fries", "first fries free", false),
  )
  expect_joined(each(layouts), rule, offer, is_joined)
}

test "a title, a word for extras or a rule with no noun needn't have the other's words" {
  (rule, offer) = each(
    ("Pizzas da casa:\nescolha 2 pizzas grandes", "1 pizza da casa grátis"),
    ("Pizzas da casa (escolha 2 pizzas grandes)", "1 pizza grátis"),
    ("Acompanhamentos:\nescolha 2 guarnições", "primeiro acompanhamento grátis"),
    ("Adicionais: escolha 2 queijos", "primeira opção grátis"),
    ("escolha 2 adicionais de queijo", "first topping free"),
    ("escolha 2 adicionais doces", "primeiro adicional simples grátis"),
    ("Adicionais\nMolhos:\nescolha 2 molhos", "primeiro adicional grátis"),
    ("escolha 2", "1 pizza broto grátis"),
    ("escolha 2 pizzas grandes", "primeira grátis"),
  )
  expect_joined(each("<R>\n<O>\n<L>", "<R>\n<L>\n<O>"), rule, offer, is_joined: true)
}

test "below a group's options, an offer with a longer name, or of extras, starts its own group" {
  (rule, offer) = each(
    ("choose 1 sauce", "first extra sauce free"),
    ("choose 1 sauce", "first hot sauce free"),
    ("escolha 1 pão", "1 pão de alho grátis"),
    ("choose 1 premium topping", "first topping free"),
  )
  expect prices("Wings 20,00\n{rule}: A 2,00\n{offer}\n- B 1,00\n- C 3,00")
    == [("Wings", 2200, 2500)]
}

test "extra large is a size, and not a word for extras" {
  offer = each("1 extra small pizza free", "first topping free")
  expect_joined(each(layouts), "choose 2 extra large pizzas", offer, is_joined: false)
}

const two_options = "- A 2,00\n- B 3,00"

test "an offer that isn't plainly of the group above it has to end the dish" {
  (rule, offer) =
    each(("escolha 2 molhos", "1 molho especial grátis"), ("escolha 2 pães", "primeiro pão grátis"))
  menu = "Prato 20,00\n{rule}\n{two_options}\n{offer}"
  expect prices(menu) == [("Prato", 2300, 2300)]
  expect problems("{menu}\nSuco 5,00") is [(6, problem)]
    and problem.message().starts_with("Does the offer above start a group?")
}

test "a dish may follow an offer that's plainly of the group above it" {
  expect prices("Prato 20,00\nescolha 2 molhos\n{two_options}\nprimeiro molho grátis\nSuco 5,00")
    == [("Prato", 2300, 2300), ("Suco", 500, 500)]
}

test "a word for extras joins names only if it's first, but lets a group be empty if it's last" {
  offer = "primeiro adicional grátis\n{two_options}"
  expect prices("Açaí 15,00\nescolha 2 extras de fruta\n{offer}") == [("Açaí", 1800, 1800)]
  expect problems("Açaí 15,00\nescolha 2 frutas extras\n{offer}") == [(2, :too_few_options(2, 0))]

  averaged = "Açaí 15,00\naté 2 frutas extras, pela média\n{two_options}"
  expect prices(averaged) == [("Açaí", 1500, 1800)] and dishes(averaged)[0].groups[0].min == 0
}

const unlimited = Size.largest()

fn rule_of(line: Str) -> Rule { read(tokens.split(line)) }

fn reading(line: Str) -> (Text, Size, Size, Charge) {
  expect is_rule(tokens.split(line), has_dash: false)
  rule = rule_of(line)
  terms = rule.terms()
  (rule.name(), terms.least, terms.most, terms.charge)
}

test "the spec's three lines are read" {
  expect reading("choose two sides") == ("Sides", 2, 2, :sum(0))
  expect reading("first topping free") == ("Topping", 0, unlimited, :sum(1))
  expect reading("half and half, charged at the dearer half") == ("Flavours", 2, 2, :dearest)
}

test "a rule may have a title, and several clauses" {
  expect reading("Adicionais (até 3, primeiro grátis):") == ("Adicionais", 0, 3, :sum(1))
  expect reading("choose up to 3 toppings, first topping free") == ("Toppings", 0, 3, :sum(1))
  expect reading("Extras: escolha 1 sabor") == ("Extras", 1, 1, :sum(0))
  expect reading("Borda: escolha 1 sabor") fails :dish_or_group
  expect reading("Molhos - até 2 opções, obrigatório") == ("Molhos", 1, 2, :sum(0))
  expect reading("meio a meio, até 2 sabores, pela média") == ("Sabores", 1, 2, :average)
}

test "a count can go without saying" {
  expect reading(each("choose a sauce", "Sauce (required)")) == ("Sauce", 1, 1, :sum(0))
  expect reading(each("Borda opcional", "escolha 1 borda, opcional")) == ("Borda", 0, 1, :sum(0))
  expect reading(each("Extras", "extras:", "optional extras")) == ("Extras", 0, unlimited, :sum(0))
  expect reading(each("choose your sides", "Sides:", "Sides (required)", "choose")) fails :how_many
}

test "a rule that isn't wholly understood is refused" {
  expect reading("choose 2 scoops, may repeat") fails :unknown_words(_)
  expect reading("first topping free, then full price") fails :unknown_words("then full price")
  expect reading(each("up to 3 toppings 2,00 each", "Marmita (escolha 2) 25,00")) fails :priced_rule
  expect reading("half and half") fails :halves_not_charged
  contradiction = each(
    "choose 3 to 1",
    "choose 0",
    "choose 2, up to 3",
    "at least 1, optional",
    "half and half, choose 3",
  )
  expect reading(contradiction) fails :contradiction
}

test "names that only look like rules aren't rules" {
  name = each(
    "Pizza meio a meio",
    "Half and half pizza",
    "Meio a meio 50,00",
    "Gluten free base",
    "Média",
    "Moqueca (serve até 2 pessoas) 90,00",
    `"Escolha do chef" 45,00`,
    "Prato a sua escolha 25,00",
  )
  expect not is_rule(tokens.split(name), has_dash: false)
  expect not is_rule(tokens.split("Cebola (opcional)"), has_dash: true)
  expect is_rule(tokens.split("choose two sides"), has_dash: true)
}

fn continues(first: Str, second: Str, has_options: Bool) -> Bool {
  rule_of(first).continued_by(rule_of(second), has_options) is not none
}

test "a later line adds to a rule only if it's about the same group" {
  expect continues("choose up to 3 toppings", "first topping free", each(false, true))
  expect not continues("choose two sides", "first topping free", each(false, true))
  expect continues("Acompanhamentos:", "escolha 2 guarnições", has_options: false)
  expect not continues("choose two", "choose two", has_options: true)
}

test "each rule in README.md reads the same in Portuguese" {
  (english, portuguese) = each(
    ("choose two sides", "escolha 2 acompanhamentos"),
    ("choose 1 to 3", "escolha de 1 a 3"),
    ("up to 3 toppings", "até 3 coberturas"),
    ("up to 2 flavours, charged at the dearer", "até 2 sabores, cobra-se o mais caro"),
    ("at least 1", "pelo menos 1"),
    ("sauce (required)", "molho (obrigatório)"),
    ("extras", "adicionais"),
    ("first topping free", "primeira cobertura grátis"),
    ("half and half, charged at the dearer half", "meio a meio, cobra-se a metade mais cara"),
    ("half and half, charged at the average", "meio a meio, pela média"),
  )
  expect reading(english) is (_, least, most, charge)
    and reading(portuguese) == (rule_of(portuguese).name(), least, most, charge)
}

test "a charge needs no comma before it" {
  start = each("half and half", "flavours half and half", "choose two flavours")
  expect reading("{start} charged at the dearer half") is (_, 2, 2, :dearest)
}

test "a count that isn't understood is never taken for one" {
  expect reading(
    each("choose thirty wings", "escolha trinta coxinhas", "choose any")
  ) fails :how_many
  expect reading(each("choose eleven wings", "escolha onze coxinhas")) fails :unknown_words(_)
  expect reading(each("choose a dozen", "choose both sauces")) fails :unknown_words(_)
  expect reading("choose any two sides") == ("Sides", 2, 2, :sum(0))
}

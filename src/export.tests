import ./helpers { all_dishes, exported, only_dish, price_range, read }
import ./sample_menus { two_flavour_pizza }
import ./shuffled_lines { plain_shapes }

test "a dish is exported with its groups as typed, and the order that its price is for" {
  menu = """
    # Pratos
    Prato feito 25,00
    > Com arroz
    choose two sides, first free
    - Fritas 4,00
    > Crocantes
    - Salada 2,50
    - Farofa
    """
  expect json.encode(exported(menu))
    == [
      `{"currency":"BRL","sections":[{"name":"Pratos","dishes":[{"name":"Prato feito",`,
      `"description":"Com arroz","base_cents":2500,"starting_cents":2750,"highest_cents":2900,`,
      `"starting_order":[["Farofa","Salada"]],"groups":[{"name":"Sides","min":2,"max":2,`,
      `"charge":"sum","free":1,"options":[{"name":"Fritas","description":"Crocantes","cents":400},`,
      `{"name":"Salada","cents":250},{"name":"Farofa","cents":0}]}]}]}]}`,
    ].join("")
}

test "descriptions are joined, and one below a list is of its last option" {
  dish = only_dish("Prato 20,00\n> Com arroz\n> e feijão\nescolha 1: A, B 2,00\n> Picante")
  expect dish.description == "Com arroz e feijão"
  expect dish.groups[0].options.map(option => copy option.description) == [none, "Picante"]
}

test "only a sold-out option has the field that says so" {
  steak = Option { name: "Bife", cents: 300, is_sold_out: true, position: 0 }
  terms = group.Terms { least: 1, most: 2, charge: :sum(0) }
  meats = Group.of("Carne", terms, [steak, Option { name: "Peixe", cents: 500, position: 1 }])
    else panic("it offers enough")
  dishes: List<PricedDish> = [priced(Dish { name: "Prato", base: 0, groups: [meats] })]
  written = json.encode(Menu { currency: "BRL", sections: [Section { name: none, dishes }] })
  expect written.contains(`"starting_cents":500,"highest_cents":500,"starting_order":[["Peixe"]]`)
  expect written.contains(
    `{"name":"Bife","cents":300,"sold_out":true},{"name":"Peixe","cents":500}`
  )
}

test "every dish is in the section that it was typed in" {
  menu = exported("A 1,00\n# Empty\n# Drinks\nB 2,00\nC 3,00")
  sections = menu.sections.map(
    section => "{section.name else "-"}:{section.dishes.map(dish => dish.name).join("")}"
  )
  expect sections == ["-:A", "Empty:", "Drinks:BC"]
}

test "a short group, a query, a stray line or an empty menu blocks the export" {
  expect exported("Suco 8,00\nPrato 25,00\nchoose two: rice") fails :unsettled(2)
  expect exported("Suco 8,00\nCoca 600") fails :unsettled(1)
  expect exported("> Open late\nSuco 8,00") fails :unsettled(0)
  expect exported(each("", "# Drinks")) fails :no_dishes
}

test "a pizza of up to two flavours starts with one" {
  dish = only_dish(two_flavour_pizza)
  expect price_range(two_flavour_pizza) == (4200, 7000)
    and (dish.groups[0].min, dish.groups[0].max) == (1, 2)
  expect dish.starting_order == [["Mussarela"], ["simples"]]
}

test "a charge after the flavours still makes one of them required" {
  pizza = "Pizza grande\naté 2 sabores\n- Mussarela 40,00\n- Calabresa 45,00\ncobrado pela média"
  expect price_range(pizza) == (4000, 4500) and only_dish(pizza).groups[0].min == 1
}

fn priced_pizza(rule: Str) -> (Int, Int) {
  price_range("Pizza 30,00\n{rule}\n- Atum 4,00\n- Palmito 5,00")
}

test "a pizza with a price of its own needs a flavour too, unless its rule lets it go without" {
  expect priced_pizza("até 2 sabores, cobra-se o mais caro") == (3400, 3500)
  may_be_empty = each("até 2 sabores, opcional", "escolha de 0 a 2 sabores", "até 2 adicionais")
  expect priced_pizza("{may_be_empty}, cobra-se o mais caro") == (3000, 3500)
  expect priced_pizza("até 2 sabores") == (3000, 3900)
}

test "wherever its charge is given, a group is empty only if its rule allows that" {
  (count, least) = each(
    ("até 2 sabores", 1),
    ("choose up to 3 flavours", 1),
    ("no máximo 1", 1),
    ("até 2 extratos", 1),
    ("até 2 sabores da extra grande", 1),
    ("até 2 adicionais, obrigatório", 1),
    ("escolha 2 sabores", 2),
    ("Sabores (opcional)\naté 2", 0),
    ("escolha 0 a 2", 0),
    ("ACRÉSCIMOS\naté 2", 0),
    ("up to 1 topping", 0),
    ("até 2 adicionais de queijo", 0),
    ("até 2 sabores extras", 0),
  )
  charge = each("cobra-se o mais caro", "charged at the average")
  group = each(
    "{count}, {charge}\n- A 40,00\n- B 40,00",
    "{count}\n{charge}: A 40,00, B 40,00",
    "{charge}\n{count}\n- A 40,00\n- B 40,00",
    "{count}\n- A 40,00\n- B 40,00\n{charge}",
    "{count}: A, B 40,00 cada\n{charge}",
  )
  (name, base) = each(("Pizza", 0), ("Pizza 30,00", 3000))
  dish = only_dish("{name}\n{group}\nescolha 1 borda: simples 2,00")
  expect dish.groups[0].min == least
  expect dish.starting_cents == base + 200 + if least == 0 { 0 } else { 4000 }
}

test "a surcharge isn't exported as a dish" {
  menu = "Suco 8,00\nCom leite +2,00"
  expect exported(menu) fails :unsettled(1)
  expect read(menu).problem_rows() == [1]
}

test "a surcharge may be an option, and a dish may have a plus in its name" {
  expect price_range("Suco 8,00\nadicionais\nCom leite +2,00") == (800, 1000)
  expect price_range("Burger + suco 25,00") == (2500, 2500)
}

const surcharges: List<Str> = [
  " +2", " +2,00", " + R$ 2,00", " (+R$ 2)", "+2,00", " + 2 reais", " ... +2,00 cada", " + (R$ 2)",
  " [+ 2,00]",
]

test "wherever a surcharge is typed, it's an option's price or it blocks the export" {
  added = "{each("", "  ", "- ")}Leite{each(surcharges)}"
  for first in plain_shapes {
    for second in plain_shapes {
      lines = ["Prato 20,00", first.replace("_", "Um"), second.replace("_", "Outro"), added]
      menu = exported(lines.join("\n")) catch _ { continue }
      dishes = all_dishes(menu)
      expect dishes.all(dish => not dish.name.starts_with("Leite"))
      option = dishes.last()?.groups.last()?.options.last() else panic("it's in no group")
      expect option.name.starts_with("Leite") and option.cents == 200
    }
  }
}

test "a price in centavos isn't exported as a free option" {
  price =
    each("50 centavos", "+50 CENTAVOS", "(50 cents)", "1 centavo", "R$ 50 centavos", "50centavos")
  menu = "Pastel 8,00\nescolha 1 molho{each(": ", "\n- ")}Alho {price}"
  expect exported(menu) fails :unsettled(_)
  expect read(menu).lines.last()?.meaning == :problem(:price_in_centavos)
}

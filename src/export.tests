import ./helpers { exported, only_dish }

test "a dish is exported with its groups as typed, and the order that its price is for" {
  menu = """
    # Pratos
    Prato feito 25,00
    > Com arroz
    choose two sides, first free
    - Fritas 4,00
    > Crocantes
    - Salada 2,50
    - Farofa
    """
  expect json.encode(exported(menu))
    == [
      `{"currency":"BRL","sections":[{"name":"Pratos","dishes":[{"name":"Prato feito",`,
      `"description":"Com arroz","base_cents":2500,"starting_cents":2750,"highest_cents":2900,`,
      `"starting_order":[["Farofa","Salada"]],"groups":[{"name":"Sides","min":2,"max":2,`,
      `"charge":"sum","free":1,"options":[{"name":"Fritas","description":"Crocantes","cents":400},`,
      `{"name":"Salada","cents":250},{"name":"Farofa","cents":0}]}]}]}]}`,
    ].join("")
}

test "descriptions are joined, and one below a list is of its last option" {
  dish = only_dish("Prato 20,00\n> Com arroz\n> e feijão\nescolha 1: A, B 2,00\n> Picante")
  expect dish.description == "Com arroz e feijão"
  expect dish.groups[0].options.map(option => copy option.description) == [none, "Picante"]
}

test "only a sold-out option has the field that says so" {
  steak = Option { name: "Bife", cents: 300, is_sold_out: true, position: 0 }
  terms = group.Terms { least: 1, most: 2, charge: :sum(0) }
  meats = Group.of("Carne", terms, [steak, Option { name: "Peixe", cents: 500, position: 1 }])
    else panic("it offers enough")
  dishes: List<PricedDish> = [priced(Dish { name: "Prato", base: 0, groups: [meats] })]
  written = json.encode(Menu { currency: "BRL", sections: [Section { name: none, dishes }] })
  expect written.contains(`"starting_cents":500,"highest_cents":500,"starting_order":[["Peixe"]]`)
  expect written.contains(
    `{"name":"Bife","cents":300,"sold_out":true},{"name":"Peixe","cents":500}`
  )
}

test "every dish is in the section that it was typed in" {
  menu = exported("A 1,00\n# Empty\n# Drinks\nB 2,00\nC 3,00")
  sections = menu.sections.map(
    section => "{section.name else "-"}:{section.dishes.map(dish => dish.name).join("")}"
  )
  expect sections == ["-:A", "Empty:", "Drinks:BC"]
}

test "a short group, a query, a stray line or an empty menu blocks the export" {
  expect exported("Suco 8,00\nPrato 25,00\nchoose two: rice") fails :unsettled(2)
  expect exported("Suco 8,00\nCoca 600") fails :unsettled(1)
  expect exported("> Open late\nSuco 8,00") fails :unsettled(0)
  expect exported(each("", "# Drinks")) fails :no_dishes
}

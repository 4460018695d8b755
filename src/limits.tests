// Types a minimum or a maximum in each of its spellings.
import ./drawn_rules { maximum_spellings, minimum_spellings }
import ./export { Menu }
import ./helpers { dishes, prices, problems, read }

test "a minimum between a title and its list is in the starting price" {
  limit = each("mín. 2 opções", "mínimo de 2 opções", "mínimo: 2 itens")
  expect prices("Prato 20,00\nAcompanhamentos ({limit}): farofa, salada, fritas 4,00 cada")
    == [("Prato", 2800, 3200)]
}

test "mín. may have a row of counts" {
  group = "Complementos (mín. 1 / 2 itens): granola 2,00, paçoca 3,00"
  expect prices("tamanhos: P, G\nAçaí 10,00 / 15,00\n{group}")
    == [("Açaí (P)", 1200, 1500), ("Açaí (G)", 2000, 2000)]
}

test "a dish with a minimum is refused" {
  expect problems("Coxinha (mín. 10 unidades) 1,50") == [(1, :dish_or_group)]
}

test "a limit on a line of its own isn't an option" {
  (limit, lowest, highest) = each(
    ("mín. 2 itens", 2500, 2900),
    ("a minimum of 2 items", 2500, 2900),
    ("máx. 1 item", 2000, 2400),
    ("máximo de 1 item", 2000, 2400),
    ("mín. 1, máx. 2 itens", 2200, 2700),
  )
  menu = "Prato 20,00\nComplementos\n{limit}\nGranola 2,00\nPaçoca 3,00\nMorango 4,00"
  expect prices(menu) == [("Prato", lowest, highest)]
  expect dishes(menu)[0].groups[0].options.size == 3
}

// Some are followed, and some are refused.
const shapes: List<Str> = [
  "<MIN> 2 itens",
  "<MAX> dois molhos",
  "<MIN> 1, <MAX> 2 itens",
  "escolha <MIN> 1 e <MAX> 2",
  "escolha <MIN> 1 molho",
  "choose <MAX> 1 sauce",
  "- <MIN> 2 itens",
  "Molhos (<MIN> 2 opções)",
  "Molhos - <MAX> 2 opções",
  "Molhos: <MIN> 1, <MAX> 2 itens, primeiro grátis",
  "Adicionais: <MAX> 2 itens",
  "<MAX> 2 sabores, cobra-se o mais caro",
  "Molhos (<MIN> 1 / 2 itens, <MAX> 2 / 3)",
  "<MIN> 1/2 molhos",
  "<MIN> 4 itens",
  "Marmita (<MIN> 2 carnes)",
  "Coxinha (<MIN> 10 unidades) 1,50",
  "Molhos (<MAX> 2 cada)",
  "adicionais\n- Ovo (<MAX> 2 unidades) 2,00",
]

// Returns the export, or else the lines that block it.
fn outcome(shape: Str, minimum: Str, maximum: Str) -> (Menu?, List<Size>) {
  menu = shape.replace("<MIN>", minimum).replace("<MAX>", maximum)
  found = read(menu)
  (export.menu_of(found) catch _ { none }, found.problem_rows())
}

test "each spelling of a limit is followed or refused just as its plain word is" {
  (shape, options) =
    (each(shapes), each("", ": A 1,00, B, C 2,00 cada", ": A, B 2,00", "\nA 1,00\nB 2,00\nC"))
  for above in ["", "Complementos\n", "escolha 1 carne\nBife 3,00\n"] {
    menu = "tamanhos: P, G\nPrato 20,00 / 30,00\n{above}{shape}{options}"
    plain = outcome(menu, "mínimo", "máximo")
    for at, minimum in minimum_spellings {
      expect outcome(menu, minimum, maximum_spellings[at]) == plain
    }
  }
}

test "a name may end in Max or Máximo, before its size or its price" {
  dish = each(
    "Pepsi Max de 2 litros 12,00",
    "Pepsi Max: 600 ml 12,00",
    "Combo Max: 2 burgers 12,00",
    "Pepsi Max..... 12 reais",
    "Combo Máximo: 12 reais",
    "Combo Máximo: 12,00",
  )
  expect prices(dish) is [(_, 1200, 1200)]
}

test "an option may end in Max, before its size" {
  option = "Pepsi Max{each(" de 2 litros", " de 2 L", ": 600 ml")}"
  expect prices("Combo 20,00\nescolha 1{each(": ", "\n", "\n- ")}{option}")
    == [("Combo", 2000, 2000)]
}

test "a limit may come straight after a group's name" {
  limit = each("máx:", "MÁX de", "max.", "Max:", "max of")
  expect prices("Prato 20,00\nMolhos {limit} 1 molho: alho 2,00, mel 3,00")
    == [("Prato", 2000, 2300)]
}

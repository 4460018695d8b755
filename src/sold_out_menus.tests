// Types menus with sold-out options, and reads back the export.
import ./export { PricedOption }
import ./helpers { dishes, prices, problems, reading_of }

// Each dish's options, with their prices. One that's sold out has a star.
fn options(menu: Str) -> List<Text> {
  dishes(menu).map(dish => {
    listed = dish.groups.flat_map(group => copy group.options)
    listed
      .map(option => "{option.name} {option.cents}{if option.sold_out is none { "" } else { "*" }}")
      .join(", ")
  })
}

// Its fourth line is the steak's.
fn lunch(steak: Str) -> Text {
  "Prato feito 20,00\nescolha 1 carne\n- Frango\n- {steak}\n> Acebolado\n- Peixe 5,00"
}

test "a sold-out option is exported with its name, description and price" {
  menu = lunch(each("Bife 3,00 (esgotado)", "Bife (Esgotado) 3,00", "Bife R$ 3 (sold out)"))
  expect prices(menu) == [("Prato feito", 2000, 2500)]
  expect dishes(menu)[0].groups[0].options == [
    PricedOption { name: "Frango", description: none, cents: 0 },
    PricedOption { name: "Bife", description: "Acebolado", cents: 300, sold_out: true },
    PricedOption { name: "Peixe", description: none, cents: 500 },
  ]
  expect reading_of(menu, 2) == "pick 1 of 2 (1 more sold out) · Carne"
  expect reading_of(menu, 4) == "sold out · +R$ 3,00 · Bife"
}

test "the mark may follow the name or the price, however they're typed" {
  mark = each("(esgotada)", "(ESGOTADOS)", "( Esgotadas )", "(Sold  Out)")
  line = each(
    "Bife_3,00",
    "Bife _ ..... R$ 3",
    "Bife - _ +3",
    "Bife _ (+ R$ 3)",
    "Bife (+3,00) _",
    "Bife 3 reais _.",
    "Bife 3,00/cada _",
    "Bife 3,00 _ cada",
    `"Bife" _ 3,00`,
  )
  menu = "Prato 20,00\naté 2{each(": ", "\n", "\n  ", "\n- ")}{line.replace("_", mark)}"
  expect options(menu) == ["Bife 300*"]
}

test "a mark in a list is for one option, which still shares a price" {
  menu = "Açaí 12,00\naté 2 coberturas: granola (esgotada), paçoca 2,00 cada, morango 4,00,"
    + " nutella 6,00"
  expect prices(menu) == [("Açaí", 1200, 2200)]
  expect options(menu) == ["granola 200*, paçoca 200, morango 400, nutella 600"]
  expect options("Suco 8,00\nextras: mel, gelo 2,00 cada (esgotados) / vitamina E (sold out)")
    == ["mel 200, gelo 200*, vitamina E 0*"]
}

fn pizza(tuna: Str) -> Text {
  "tamanhos: P, M, G\nPizza\nescolha 1 sabor\n- Mussarela 30,00 / 40,00 / 50,00\n- {tuna}"
    + "\n- Camarão 52,00 / 62,00 / 75,00"
}

test "the mark holds in every size that has the option" {
  menu = pizza(each("Atum - / 45,00 / 55,00 (esgotado)", "Atum (esgotado) - / R$ 45 / 55"))
  expect options(menu) == [
    "Mussarela 3000, Camarão 5200",
    "Mussarela 4000, Atum 4500*, Camarão 6200",
    "Mussarela 5000, Atum 5500*, Camarão 7500",
  ]
  expect reading_of(menu, 5) == "sold out · P: not sold / M: +R$ 45,00 / G: +R$ 55,00 · Atum"
  expect options(pizza("Atum 35,00 / - / - (esgotado)"))[0].contains("Atum 3500*")
}

test "an option that's typed twice has a mark for each line" {
  expect options("tamanhos: P, G\nPizza 30,00\nextras\n- Ovo - / 3,00 (esgotado)\n- Ovo 2,00 / -")
    == ["Ovo 200", "Ovo 300*"]
  expect problems(lunch("Frango (esgotado)")) == [(4, :repeated_option("Frango"))]
}

test "neither price is of an order with a sold-out option" {
  menu = "Pizza\nmeio a meio, cobra-se o mais caro\n- Atum 30,00 (esgotado)\n- Milho 40,00"
    + "\n- Palmito 45,00\n- Camarão 70,00 (esgotado)"
  expect prices(menu) == [("Pizza", 4500, 4500)]
  expect dishes(menu)[0].starting_order == [["Milho", "Palmito"]]
  expect prices("Suco\nescolha 1: água (esgotada), uva 5,00") == [("Suco", 500, 500)]
}

test "a group that has too few options left blocks the export" {
  menu = "Prato 20,00\nescolha 2: arroz, feijão (esgotado)"
  expect problems(menu) == [(2, :too_few_left(2, 1, 1))]
  expect reading_of(menu, 2).starts_with("Demands 2 but offers 1, with 1 sold out.")
  expect problems("tamanhos: P, G\nSuco\nescolha 1\n- Uva 5,00 (esgotada)\n- Caju - / 6,00")
    == [(3, :in_size("P", :too_few_left(1, 0, 1)))]
}

test "an optional group is kept when all of it is sold out" {
  menu = "tamanhos: P, G\nPizza 30,00\nborda opcional\n- Catupiry - / 7,00 (esgotado)"
  expect options(menu) == ["", "Catupiry 700*"] and dishes(menu)[1].groups[0].max == 0
  expect prices(menu) == [("Pizza (P)", 3000, 3000), ("Pizza (G)", 3000, 3000)]
  expect reading_of(menu, 3) == "P: no options / G: all sold out · Borda"
}

test "the mark's words are refused anywhere else in an option" {
  line = each(
    "Bife esgotado 3,00",
    "Bife - sold out",
    "(esgotado) 3,00",
    "(esgotado)",
    "(esgotado) Bife 3,00",
    "R$ 3 (esgotado)",
    "Bife [esgotado]",
    "Bife (sold-out)",
    "Bife-esgotado",
    "Bife (esgotado hoje)",
    "Bife (esgotado) acebolado 3,00",
    "Bife (mal passado (esgotado))",
    "Coca 600 (esgotada) ml",
    "Bife R$ (esgotado) 3",
    "Bife (esgotado) 3,00 (esgotado)",
  )
  expect problems(lunch(line)) == [(4, :misplaced_mark)]
  expect problems("Prato 20,00\nescolha 1: frango, {line}, peixe") == [(2, :misplaced_mark)]
  expect reading_of(lunch(line), 4).contains("put (esgotado) or (sold out) just after its name")
}

test "a mark inside a row isn't given to every size" {
  row = each("- _ / 4,00 / 5,00", "3,00 / 4,00 _ / -", "3,00 / _ 4,00 / 5,00", "3,00 / 4,00 / _")
  expect problems(pizza("Atum {row.replace("_", "(esgotado)")}")) == [(5, :misplaced_mark)]
}

test "a dish, a rule or a size can't be marked" {
  expect problems(lunch("Bife").replace("carne", "carne (esgotada)")) == [(2, :misplaced_mark)]
  expect problems("Feijoada {each("(esgotada) 30,00", "30,00 sold out")}") == [(1, :misplaced_mark)]
  expect problems("tamanhos: P (esgotado), G\nSuco 5,00 / 8,00")
    == [(1, :misplaced_mark), (2, :no_sizes_line)]
  rule = each("Adicionais (esgotados)", "até 2 (esgotados): mel", "Molhos (sold out): até 2")
  expect problems("Prato 20,00\nescolha 1\nArroz\n{rule}") == [(4, :misplaced_mark)]
}

test "a marked option is checked as any other is" {
  expect problems(lunch(each("Bife 3 (esgotado)", "Bife (esgotado) 3"))) is [(4, :size_or_price(_))]
  row = each("1,00 / 2,00", "(1,00 / 2,00)")
  expect problems("tamanhos: P, G\nSuco 5,00 / 8,00\nextras: mel {row} (esgotado)")
    == [(3, :row_in_list)]
}

test "in quotes, a description or a heading, the words mark nothing" {
  expect options(lunch(`"Bife (esgotado)" 3,00`)) == ["Frango 0, Bife (esgotado) 300, Peixe 500"]
  described = lunch("Bife 3,00").replace("Acebolado", "Esgotado aos domingos")
  expect options("# Pratos (sold out)\n{described}") == ["Frango 0, Bife 300, Peixe 500"]
  name = each("Inesgotados", "Soldado out", "Unsold out", "Bife (esgotou)")
  expect options(lunch(name)) == ["Frango 0, {name} 0, Peixe 500"]
}

test "typed after any word of a menu, the mark is refused or marks just one option" {
  plain = """
    tamanhos: P, G
    Pizza 1,00 / 2,00
    até 1 / 2 sabores
    - Atum ralado - / R$ 45
    - 4 queijos + 3,00 / 4,00
    Bebidas: até 2: Coca 600 ml ou mate c/ limão 5,00 cada
    primeira grátis

    """

  bare = each("esgotado", "sold out")

  // The word before each mark that's accepted, and the option that it marks.
  var accepted = List<Text>()
  for at, byte in plain.bytes {
    if not byte.is_space() { continue }
    expect problems("{plain[..at]} {bare}{plain[at..]}") != []
    menu = "{plain[..at]} (esgotado){plain[at..]}"
    if problems(menu) != [] { continue }
    expect options(menu).map(dish => dish.replace("*", "")) == options(plain)
    [marked] = options(menu)[1].split(',').filter(option => option.has('*')) else panic("one is")
    accepted.push("{plain[..at].words().last() else ""}: {marked.trim()}")
  }

  expect accepted == [
    "ralado: Atum ralado 4500*",
    "45: Atum ralado 4500*",
    "queijos: 4 queijos 400*",
    "4,00: 4 queijos 400*",
    "ml: Coca 600 ml 500*",
    "limão: mate c/ limão 500*",
    "5,00: mate c/ limão 500*",
    "cada: mate c/ limão 500*",
  ]
}

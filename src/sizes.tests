// Types menus with sizes, and reads back the export.
import ./helpers { dishes, prices, problems, reading_of }
import ./problem { Problem }
import ./sample_menus { halves_table, pizza_table }

test "each size that's sold is a dish, and a dish with no row stays one" {
  menu = "tamanhos: P, M, G\nFeijoada - / 30,00/38,00\n> Com couve\nFrango 1/2 30,00"
  expect prices(menu)
    == [("Feijoada (M)", 3000, 3000), ("Feijoada (G)", 3800, 3800), ("Frango 1/2", 3000, 3000)]
  expect dishes(menu).map(dish => dish.description else "") == ["Com couve", "Com couve", ""]
  expect reading_of(menu, 1) == "Sizes: P / M / G"
  expect reading_of(menu, 2)
    == "R$ 30,00 to R$ 38,00 · Feijoada · P: not sold / M: R$ 30,00 / G: R$ 38,00"
}

test "single prices and counts hold for every size" {
  expect prices("sizes: P, G\nSuco 8,00 / 5,00\nescolha 1: mel 1,00, leite 2,00")
    == [("Suco (P)", 900, 1000), ("Suco (G)", 600, 700)]
}

test "sizes are listed as options are" {
  (listed, first, second) = each(
    ("P/G", "P", "G"),
    ("300 ml ou 1,5 L", "300 ml", "1,5 L"),
    (`"30"; "35"`, "30", "35"),
    ("Broto (4 fatias, fina), meio a meio", "Broto (4 fatias, fina)", "meio a meio"),
  )
  expect prices("{each("tamanhos", "SIZES", "  Tamanhos ")}: {listed}\nSuco 5,00 / 8,00")
    == [("Suco ({first})", 500, 500), ("Suco ({second})", 800, 800)]
}

test "a sizes line needs two or more different names, with no prices" {
  (listed, problem): (Str, Problem) = each(
    ("", :too_few_sizes),
    ("P", :too_few_sizes),
    ("P, p", :repeated_option("p")),
    ("P 5,00, G 8,00", :priced_sizes),
    ("P, M e G", :one_option_or_two),
  )
  expect problems("tamanhos: {listed}\nSuco 5,00 / 8,00") == [(1, problem), (2, :no_sizes_line)]
  expect problems("tamanhos: 300, 500\nSuco 5,00 / 8,00")[0] is (1, :size_or_price(_))
}

test "a sizes line is refused for what a list of options would be" {
  (listed, message) = each(
    ("P, opcional", "A rule or an option?"),
    ("P, G (500 ml", "A bracket in this list isn't closed."),
  )
  expect problems("tamanhos: {listed}\nSuco 5,00 / 8,00") is [(1, problem), (2, :no_sizes_line)]
    and problem.message().starts_with(message)
}

test "a sizes line comes first, or after a heading or a blank line" {
  sized = "tamanhos: P, G\nSuco 5,00 / 8,00"
  expect problems("Pastel 9,00\n{each("", "---", "# Sucos")}\n{sized}") == []
  expect problems("Pastel 9,00\n{sized}") == [(2, :sizes_under_dish)]
  expect problems("Pastel 9,00\nextras\n{each("- Ovo", "Ovo")}\n{sized}")
    == [(4, :sizes_under_dish)]
}

test "a sizes line holds until the next one, or a heading" {
  menu = "tamanhos: P, G\nA 1,00 / 2,00\n\nB - / 3,00\n\nsizes: S, M, L\nC - / - / 4,00"
  expect prices(menu).map(dish => copy dish.0) == ["A (P)", "A (G)", "B (G)", "C (L)"]
  expect problems("{menu}\n# Doces\nBanana - / - / 30,00") == [(9, :no_sizes_line)]
}

test "a sizes line that no dish uses is refused" {
  below = each("", "Suco 8,00", "# Sucos\nSuco 8,00", "sizes: S, L\nSuco 5,00 / 8,00")
  expect problems("tamanhos: P, G\n{below}") == [(1, :unused_sizes)]
}

test "under a dish, tamanhos may still be a group's title" {
  group = each(
    "Tamanhos: escolha 1: P 5,00, G 8,00",
    "Tamanhos:\nescolha 1\n- P 5,00\n- G 8,00",
    "Sizes: choose one\nP 5,00\nG 8,00",
    "escolha o tamanho: P 5,00 / G 8,00",
  )
  expect prices("Suco\n{group}") == [("Suco", 500, 800)]
}

const atum = "tamanhos: P, M, G\nAtum 31,00 / 41,00 / 51,00"

test "a row's prices are typed as any others are, and R$ before the first marks them all" {
  row = each(
    "30,00/40.00/50,00",
    "- 30,00 / 40,00 / 50,00",
    "..... (30,00 / 40,00 / 50,00)",
    "R$ 30 / 40 / 50",
    "R$30/R$40/R$50",
    "30 reais / R$ 40 / 50,00 cada",
  )
  expect prices("{atum}\nMussarela {row}")[3..]
    == [("Mussarela (P)", 3000, 3000), ("Mussarela (M)", 4000, 4000), ("Mussarela (G)", 5000, 5000)]
  expect prices("{atum}\nCoco {each("- / R$ 40 / -", "R$ – / 40 / —", "- -/40,00/-")}")[3..]
    == [("Coco (M)", 4000, 4000)]
}

test "a row that can't be given to the sizes is refused" {
  (line, problem): (Str, Problem) = each(
    ("Mussarela 30,00 / 40,00", :row_length(2, 3)),
    ("Mussarela - 30,00 / 40,00", :row_length(2, 3)),
    ("Mussarela 30,00 / 40,00 / 50,00 / 60,00", :row_length(4, 3)),
    ("Mussarela - / - / -", :in_no_size),
    ("Marmita P 18,00 / M 22,00 / G 26,00", :several_prices),
    ("Mussarela 20,00 30,00 / 40,00 / 50,00", :in_size("P", :several_prices)),
    ("Mussarela 30,00 / 40,00 / -50,00", :several_prices),
    ("Mussarela R$ 30 / 0,125 / 50", :in_size("M", :bad_price("0,125"))),
    ("Mussarela 30,00 / +40,00 / 50,00", :in_size("M", :surcharge_without_rule)),
    ("Mussarela desde - / 40,00 / 50,00", :in_size("M", :typed_starting_price)),
    ("Adicional - / 4,00 / 5,00", :dish_or_extra),
  )
  expect problems("{atum}\n{line}") == [(3, problem)]
}

test "a price with an entry missing beside it isn't given to every size" {
  row = each("/ / 75,00", "x / x / R$ 75", "- / - 75,00", "75,00 / /", "1/2/R$ 3")
  expect problems("{atum}\nCamarão {row}") == [(3, :broken_row)]
  expect prices("Camarão {row}").size == 1
}

test "a bare number in a row is queried, unless R$ comes before the first price" {
  (row, number) = each(
    ("30 / 40 / 50", "30"),
    ("30,00 / 40,00 / 50", "50"),
    ("30,00 / R$ 40 / 50", "50"),
    ("+30 / 40 / 50", "40"),
    ("30 / 40 / 50 reais", "30"),
    ("35 30 / 40 / 50", "35"),
    ("35 R$ 30 / 40 / 50", "35"),
  )
  expect problems("{atum}\nPizza {row}") is [(3, :size_or_price(query))] and query.number == number
}

test "a slash in a name isn't a row" {
  name = each("Frango 1/2", "Combo nº 1 / 2 sucos", "Doce -/- leite", "Açaí c/ mel")
  expect prices("{atum}\n{name} 9,00")[3..] == [(name, 900, 900)]
  expect prices("{atum}\n{name} - / 9,00 / -")[3..] == [("{name} (M)", 900, 900)]
}

test "more than one price points to the sizes line" {
  line = each("Suco 5,00 / 8,00", "Suco P 5,00 G 8,00")
  expect reading_of(line, 1).contains("sizes line") and reading_of(line, 1).contains("tamanhos:")
}

test "each size has its own options, and the smallest needn't be the cheapest" {
  expect prices(halves_table) == [("Pizza (Broto)", 4500, 4500), ("Pizza (Grande)", 4251, 5751)]
  expect dishes(halves_table).map(dish => copy dish.starting_order)
    == [[["Calabresa", "Camarão"]], [["Mussarela", "Calabresa"]]]
  expect reading_of(halves_table, 2) == "R$ 42,51 to R$ 57,51 · Pizza"
  expect reading_of(halves_table, 4) == "Broto: not sold / Grande: +R$ 40,00 · Mussarela"
}

test "a group that's short in one size blocks the export, unless the dish leaves that size out" {
  short = halves_table.replace("55,00", "-")
  expect problems(short) == [(3, :in_size("Broto", :too_few_options(2, 1)))]
  expect reading_of(short, 3).starts_with("In Broto: Demands 2 but offers 1.")
  expect prices(short.replace("Pizza", "Pizza - / 0,00")) == [("Pizza (Grande)", 4251, 5751)]
}

test "a group with no options in a size is dropped if it may be left empty, and is short if not" {
  menu = "tamanhos: P, G\nPizza 30,00\nborda opcional\n- Catupiry - / 7,00"
  expect dishes(menu).map(dish => dish.groups.size) == [0, 1]
  expect reading_of(menu, 3) == "P: no options / G: up to 1 of 1 · Borda"
  expect problems(menu.replace("opcional", "obrigatória"))
    == [(3, :in_size("P", :too_few_options(1, 0)))]
  expect problems("tamanhos: P, G\nPizza 30,00 / 40,00\nborda opcional") == [(3, :no_options)]
}

test "a size that could be ordered for nothing is refused" {
  expect problems("tamanhos: P, G\nSuco\nescolha 1\n- Uva 5,00 / 0,00")
    == [(2, :in_size("G", :free_order))]
}

test "an option that ends up in no size is refused" {
  vela = each("2,00 / -", "- / -")
  expect problems("tamanhos: P, G\nBolo - / 30,00\nadicionais\n- Vela {vela}\n- Calda 3,00")
    == [(4, :in_no_size)]
}

test "an option may be typed twice only if no size has both" {
  menu = "tamanhos: P, G\nPizza 30,00\nadicionais\n- Ovo - / 3,00\n- ovo"
  expect prices("{menu} 2,00 / -") == [("Pizza (P)", 3000, 3200), ("Pizza (G)", 3000, 3300)]
  expect problems("{menu} {each("2,00", "2,00 / 4,00", "- / 4,00")}")
    == [(5, :in_size("G", :repeated_option("ovo")))]
}

test "a description stays with its option, where that's sold" {
  menu = "tamanhos: P, G\nPizza 30,00\nadicionais\n- Ovo\n- Mel - / 3,00\n> Puro"
  expect dishes(menu).map(dish => dish.groups[0].options.map(option => option.description else ""))
    == [[""], ["", "Puro"]]
}

test "a row can't stand for a price in a list" {
  listed = each(
    "ovo 1,00 / 2,00 / 3,00",
    "ovo R$ 1 / 2 / 3, mel",
    "mel, ovo - / 2,00 / 3,00",
    "ovo 1,00/-/-",
    "ovo (- / - / 3,00)",
  )
  expect problems("{atum}\nadicionais: {listed}") == [(3, :row_in_list)]
}

test "a list's slashes still separate its options" {
  expect prices("{atum}\nescolha 1: lata 5,00 / 600 ml 8,00 / 12. Chá 6,00")[0]
    == ("Atum (P)", 3600, 3900)
}

test "a table of pizzas is typed once" {
  expect prices(pizza_table) == [
    ("Pizza (Broto)", 3000, 3200),
    ("Pizza (Média)", 4000, 6900),
    ("Pizza (Grande)", 5000, 8400),
  ]
  expect dishes(pizza_table)[0].groups is [flavours]
    and flavours.options.size == 2
    and flavours.max == 1
  expect reading_of(pizza_table, 2) == "R$ 30,00 to R$ 84,00 · Pizza"
}

const marmitas = "# Marmitas\ntamanhos: P, M, G\nMarmita R$ 18 / 22 / 26"
  + "\nescolha 1 / 2 / 2 carnes: frango, bife 3,00, peixe 5,00"
  + "\nFeijoada - / 30,00/38,00\nFrango 1/2 30,00"

test "a rule with a row may list its options" {
  expect prices(marmitas) == [
    ("Marmita (P)", 1800, 2300),
    ("Marmita (M)", 2500, 3000),
    ("Marmita (G)", 2900, 3400),
    ("Feijoada (M)", 3000, 3000),
    ("Feijoada (G)", 3800, 3800),
    ("Frango 1/2", 3000, 3000),
  ]
  expect reading_of(marmitas, 4) == "P: pick 1 of 3 / M: pick 2 of 3 / G: pick 2 of 3 · Carnes"
}

test "a size that's chosen as an option is still one dish" {
  above = each("", "{marmitas}\n")
  expect prices("{above}Suco\nescolha o tamanho: P 5,00 / G 8,00").last() == ("Suco", 500, 800)
}

test "how many are free may be a row" {
  menu = "sizes: 300 ml, 500 ml\nAçaí 12,00 / 17,00\n> Com banana\naté 4 coberturas,"
    + " primeiras 2 / 3 grátis: granola 2,00, paçoca 3,00, morango 4,00, nutella 6,00"
  expect prices(menu) == [("Açaí (300 ml)", 1200, 2200), ("Açaí (500 ml)", 1700, 2300)]
  expect dishes(menu).all(dish => dish.description == "Com banana")
}

fn with_rule(rule: Str) -> Text {
  "tamanhos: P, G\nPrato 10,00\n{rule}\n- A 1,00\n- B 2,00\n- C 4,00"
}

test "any of a rule's counts may be a row, on any of its lines" {
  (rule, small, large) = each(
    ("choose one / two sides", (1, 1, 0), (2, 2, 0)),
    ("escolha de 0 / 2 a 1 / 3", (0, 1, 0), (2, 3, 0)),
    ("até 2/3, primeiros 0 / 1 grátis", (0, 2, 0), (0, 3, 1)),
    ("mínimo 1 / 2\nmáximo 2", (1, 2, 0), (2, 2, 0)),
    ("Molhos:\naté 9\n2 / 1 grátis", (0, 3, 2), (0, 3, 1)),
  )
  groups = dishes(with_rule(rule)).flat_map(dish => copy dish.groups)
  expect groups.map(group => (group.min, group.max, group.free)) == [small, large]
}

test "a row of counts is refused unless it gives each size a rule that would be accepted" {
  (rule, problem): (Str, Problem) = each(
    ("escolha 1 / 2 / 3", :row_length(3, 2)),
    ("escolha 1 / 4", :in_size("G", :too_few_options(4, 3))),
    ("até 0 / 1", :in_size("P", :contradiction)),
    ("escolha de 2 a 3 / 1", :in_size("G", :contradiction)),
    ("até 2 / 3 molhos grátis", :in_size("P", :unknown_words("grátis"))),
    ("escolha 1 / - molhos", :broken_counts),
    ("até 3, - / 2 grátis", :broken_counts),
    ("escolha 1/2/3 molhos", :broken_counts),
    ("escolha 2/1/2 molhos", :broken_counts),
  )
  expect problems(with_rule(rule)) == [(3, problem)]
  expect problems("{atum}\naté 1/2/3 molhos: alho, mel 2,00") == [(3, :broken_counts)]
}

test "a fraction isn't taken for one choice in every size" {
  menu = "tamanhos: P, G\nMarmita 18,00 / 22,00\nescolha 1/2 carne: frango, bife 3,00, peixe 5,00"
  expect problems(menu) == [(3, :fraction_for_count)] and reading_of(menu, 3).contains("1 / 2")
  expect prices(menu.replace("1/2 carne", "1 / 2 carnes"))
    == [("Marmita (P)", 1800, 2300), ("Marmita (G)", 2500, 3000)]
}

test "below a sizes line, a fraction is refused in the place of any count" {
  rule = each(
    "choose 1/3 side",
    "escolha apenas 1/1 carne",
    "escolha 1/2",
    "Carnes: escolha 1/2 carnes",
    "até 1/2 molhos",
    "até 1/2 porções de 1/2 kg",
    "Molhos (no máximo 1/2)",
    "Adicionais: até 1/2",
    "molho obrigatório, pelo menos 1/2",
    "1/2 ou mais",
    "escolha de 1 a 1/2 carnes",
    "escolha 1 ou 1/2 carnes",
    "de 1/2 a 1/3 carnes",
    "até 3, primeiros 1/2 grátis",
    "até 2 / 3, 1/2 grátis",
    "1/2 primeiras grátis",
    "1/2 grátis",
  )
  above = each("Prato 10,00 / 12,00", "Suco 5,00 / 8,00\nPrato 10,00\nescolha 1\nArroz")
  menu = "tamanhos: P, G\n{above}\n{rule}{each(": A, B 2,00", "\n- A\n- B 2,00")}"
  expect problems(menu) == [(above.count("\n") + 3, :fraction_for_count)]
}

test "a fraction anywhere else in a rule is part of its name" {
  (rule, name) = each(
    ("escolha 1 porção de 1/2 kg", "Porção de 1/2 kg"),
    ("escolha 1 / 2 1/2 frangos", "1/2 frangos"),
    ("1/2 frango (opcional)", "1/2 frango"),
    ("escolha 2, 1/2 a 1/2", "1/2 a 1/2"),
    (`escolha "1/2" carne`, "1/2 carne"),
  )
  expect dishes(with_rule(rule).replace("10,00", "10,00 / 12,00"))[0].groups[0].name == name
}

test "a dish or an option with a fraction in its name isn't taken for a rule" {
  name = each("1/2 frango", "Pizza (1/2 a 1/2)", "Picanha até 1/2 kg", "Costela (1/2 a 1 kg)")
  expect prices("{atum}\n{name}{each(" 9,00", "\nescolha 1: A 9,00")}")[3..] == [(name, 900, 900)]
  option = "{each(": ", "\n", "\n- ")}{name}"
  expect dishes("{atum}\nescolha 1{option}")[0].groups[0].options[0].name == name
  expect problems("{atum}\nescolha 1 peso{each(": até 1/2 kg, 1 kg", "\n- Até 1/2 kg")}") == []
}

test "with no sizes line, a fraction after 'escolha' is still part of a name" {
  above = each("", "{atum}\n# Pratos\n")
  expect prices("{above}Prato 10,00\nescolha 1/2 frango: assado, frito 2,00").last()
    == ("Prato", 1000, 1200)
}

test "a count isn't checked in a size that the dish leaves out" {
  menu = with_rule("escolha {each("0", "9")} / 2").replace("10,00", "- / 10,00")
  expect prices(menu) == [("Prato (G)", 1300, 1600)]
  expect reading_of(menu, 3) == "P: not sold / G: pick 2 of 3 · Options"
}

test "a line can't add to a rule in one size, and start a group in another" {
  expect problems("{with_rule("até 3, primeiros 1 / 2 grátis")}\n2 grátis")
    == [(7, :in_size("P", :contradiction))]
}

test "with no sizes line a row of counts is refused, but a slash may still join two clauses" {
  expect problems("Prato 10,00\nescolha 1 / 2: A, B") == [(2, :no_sizes_line)]
  expect prices("Prato 10,00\naté 2 / 1 grátis: A 1,00, B 2,00") == [("Prato", 1000, 1200)]
}

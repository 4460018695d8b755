// Types notes on servings, times and amounts, which look like rules.
import ./helpers { prices, problems }

test "a note below a dish doesn't take the next dishes as its options" {
  note = each(
    "2 a 3 pessoas",
    "(2 a 3 pessoas)",
    "2 ou mais pessoas",
    "mínimo de 2 pessoas",
    "2 to 3 people",
    "Até 15h",
    "até 40 minutos",
    "1 a 2 kg",
  )
  expect problems("Moqueca 90,00\n{note}\nBobó 80,00\nVatapá 70,00") is [(2, problem)]
    and problem.message().contains("description")
  expect prices("Moqueca 90,00\n> {note}\nBobó 80,00\nVatapá 70,00")
    == [("Moqueca", 9000, 9000), ("Bobó", 8000, 8000), ("Vatapá", 7000, 7000)]
}

test "a dish or an option may say how many it serves" {
  expect prices("Bobó para 2 pessoas 80,00") == [("Bobó para 2 pessoas", 8000, 8000)]
  expect prices("Moqueca\nescolha 1 tamanho\n- 2 pessoas 90,00\n- 4 pessoas 160,00")
    == [("Moqueca", 9000, 16000)]
}

test "portions can't be told from a choice" {
  expect prices("Moqueca 90,00\n2 a 3 porções\nBobó 80,00\nVatapá 70,00")
    == [("Moqueca", 24000, 24000)]
}

const measures: List<Str> = [
  "pessoa", "PESSOAS", "person", "persons", "people", "adultos", "guests", "h", "hs", "hrs", "hora",
  "horas", "hour", "hours", "pm", "min", "min.", "mins", "minuto", "minutos", "minute", "minutes",
  "g", "gr", "gramas", "grams", "kg", "Kgs", "quilos", "kilograms", "oz", "ounces", "lb", "pounds",
  "ml", "mililitros", "L", "lt", "litro", "litros", "litres", "liters", "pess.", "ppl", "pints",
  "gallons",
]

// `_` stands for what's counted.
const counts: List<Str> = [
  "1 a 2 _",
  "(1-2_)",
  "de uma a duas _ por pedido",
  "entre 1 e 2 _",
  "1 or 2 _",
  "2 or more _",
  "até 2 _",
  "(up to 2 _)",
  "máx. 2 _",
  "pelo menos 1 _",
  "mín. 1, máx. 2 _",
  "escolha 2 _",
  "choose 2 _ of stew",
  "Serve: 1 a 2 _",
  "adicionais (1 a 2 _)",
  "1 a 2 (_)",
  "_ (1 a 2)",
]

const places: List<Str> = [
  "Moqueca 90,00",
  "Moqueca 90,00\n> Com pirão",
  "Moqueca 90,00\nescolha 1: arroz, pirão",
  "Moqueca 90,00\nescolha 1\n- Arroz",
  "Moqueca 90,00\nescolha 1\nArroz",
]

fn expect_refused_as_note(note: Str) {
  for above in places {
    for below in ["\nBobó 80,00\nVatapá 70,00", "\nescolha 1 molho: alho 2,00", ""] {
      menu = "{above}\n{note}{below}"
      expect problems(menu) is [(line, problem)]
        and line == above.count("\n") + 2
        and problem.message().contains("Make it a description")
    }
  }
}

test "however people, time, weight or volume are counted, the line is refused as a note" {
  measure = each(measures)
  for count in counts { expect_refused_as_note(count.replace("_", measure)) }
}

test "an offer of people, time, weight or volume is refused as a note" {
  // "Min" is also a word for a minimum, so it never makes an offer.
  measure = each(measures.filter(word => word is not "min" | "min."))
  expect_refused_as_note(each("2 {measure} grátis", "first {measure} free"))
  expect problems("Moqueca 90,00\n2 min grátis") is [(2, :size_or_price(_))]
}

test "a time of day, or a count of who's served, is refused as a note" {
  expect_refused_as_note(
    each(
      "até 15h30",
      "até 15:30h",
      "até 15:00 horas",
      "até 15:30",
      "up to 3 p.m.",
      "up to 3 o'clock",
      "Número de pessoas: 2 a 3",
      "2 to 3 hungry people",
      "Serve até 3",
      "Serves: 2-3",
    )
  )
}

test "a unit is counted even with another word after it" {
  expect_refused_as_note(each("up to 12 fl oz", "choose 1 kg rice", "up to 1 hour wait"))
}

test "a row of counts can't count people either" {
  menu = "tamanhos: P, G\nMoqueca 90,00 / 160,00\n{each("até", "mínimo")} 1 / 2 pessoas"
  expect problems("{menu}\nBobó 80,00\nVatapá 70,00") is [(3, _)]
}

test "a group's name may have a measure that isn't what's counted" {
  rule = each(
    "escolha 1 molho por pessoa",
    "escolha 1 refrigerante de litro",
    "escolha 1 porção de 1/2 kg",
    "escolha 1 G",
    "escolha 1 H2O",
    "choose 1 L pizza",
    "choose 1 pizza L",
    "choose 1 pound cake",
    `escolha 1 "litro"`,
    "escolha a hora",
    "Pessoas: escolha 1",
    "Happy hour (mín 1 máx 1)",
    "Hora do lanche (máx 1 mín 1)",
  )
  expect prices("Combo 10,00\n{rule}\n- A 1,00\n- B 2,00") == [("Combo", 1100, 1200)]
}

test "an option with a dash or a price, or in a list, may serve up to so many people" {
  options = each(
    "\n- até 2 pessoas\n- até 4 pessoas 70,00",
    "\naté 2 pessoas 0,00\naté 4 pessoas 70,00",
    ": até 2 pessoas, até 4 pessoas 70,00",
  )
  expect prices("Moqueca 90,00\nescolha 1 tamanho{options}") == [("Moqueca", 9000, 16000)]
}

test "a name and a rule don't know all the same units" {
  expect prices("Pizza 35 cm 40,00") == [("Pizza 35 cm", 4000, 4000)]
  expect problems("Chope 30 cl 9,00") is [(1, :size_or_price(query))] and query.number == "30"
  expect problems("Chope 9,00\naté 30 cl") == [(2, :counts_measure)]
  expect prices("Prato 20,00\naté 2 unidades: A 2,00, B 3,00") == [("Prato", 2000, 2500)]
}

// Types notes on servings, times and amounts, which look like rules. " | " stands for a new line.
import ./sizes { prices, problems }

test "a note below a dish doesn't take the next dishes as its options" {
  note = each(
    "2 a 3 pessoas",
    "(2 a 3 pessoas)",
    "2 ou mais pessoas",
    "mínimo de 2 pessoas",
    "2 to 3 people",
    "Até 15h",
    "até 40 minutos",
    "1 a 2 kg",
  )
  expect problems("Moqueca 90,00 | {note} | Bobó 80,00 | Vatapá 70,00") is [(2, problem)]
    and problem.message().contains("description")
  expect prices("Moqueca 90,00 | > {note} | Bobó 80,00 | Vatapá 70,00")
    == [("Moqueca", 9000, 9000), ("Bobó", 8000, 8000), ("Vatapá", 7000, 7000)]
}

test "a dish or an option may say how many it serves" {
  expect prices("Bobó para 2 pessoas 80,00") == [("Bobó para 2 pessoas", 8000, 8000)]
  expect prices("Moqueca | escolha 1 tamanho | - 2 pessoas 90,00 | - 4 pessoas 160,00")
    == [("Moqueca", 9000, 16000)]
}

test "portions can't be told from a choice" {
  expect prices("Moqueca 90,00 | 2 a 3 porções | Bobó 80,00 | Vatapá 70,00")
    == [("Moqueca", 24000, 24000)]
}

// Types a minimum or a maximum in each of its spellings. " | " stands for a new line.
import ./sizes { dishes, prices, problems }

test "a minimum between a title and its list is in the starting price" {
  limit = each("mín. 2 opções", "mínimo de 2 opções", "mínimo: 2 itens")
  expect prices("Prato 20,00 | Acompanhamentos ({limit}): farofa, salada, fritas 4,00 cada")
    == [("Prato", 2800, 3200)]
}

test "mín. may have a row of counts" {
  group = "Complementos (mín. 1 / 2 itens): granola 2,00, paçoca 3,00"
  expect prices("tamanhos: P, G | Açaí 10,00 / 15,00 | {group}")
    == [("Açaí (P)", 1200, 1500), ("Açaí (G)", 2000, 2000)]
}

test "a dish with a minimum is refused" {
  expect problems("Coxinha (mín. 10 unidades) 1,50") == [(1, :dish_or_group)]
}

test "a limit on a line of its own isn't an option" {
  (limit, lowest, highest) = each(
    ("mín. 2 itens", 2500, 2900),
    ("a minimum of 2 items", 2500, 2900),
    ("máx. 1 item", 2000, 2400),
    ("máximo de 1 item", 2000, 2400),
    ("mín. 1, máx. 2 itens", 2200, 2700),
  )
  menu = "Prato 20,00 | Complementos | {limit} | Granola 2,00 | Paçoca 3,00 | Morango 4,00"
  expect prices(menu) == [("Prato", lowest, highest)]
  expect dishes(menu)[0].groups[0].options.size == 3
}

// Types lists in which "cada" could charge the wrong options. " | " stands for a new line.
import ./sizes { prices, problems }

const crusts = "Pizza 40,00 | escolha 1 borda"

test "cada doesn't charge for an option that says it's free" {
  free = each("sem borda (grátis)", "simples grátis", "simples (inclusa)", "plain (free)")
  expect problems("{crusts}: {free}, catupiry, cheddar 8,00 cada") is [(2, problem)]
    and problem.message().contains("0,00")
    and problem.message().contains("quotes")
}

test "an option may be given as 0,00, be in a list with no cada, or have its name in quotes" {
  listed = each(
    "sem borda 0,00, catupiry, cheddar 8,00 cada",
    "sem borda (grátis), catupiry 8,00, cheddar 8,00",
  )
  expect prices("{crusts}: {listed}") == [("Pizza", 4000, 4800)]
  expect prices(`Prato 20,00 | choose 1 drink: "cola sugar free", juice 5,00 each`)
    == [("Prato", 2500, 2500)]
}

test "cada before a price doesn't leave the other options free" {
  cheeses = "escolha 1 queijo: cheddar, prato, mussarela"
  group = each("{cheeses}, cada 3,00", "adicionais: ovo, bacon cada 3,00")
  expect problems("Prato 20,00 | {group}") is [(2, _)]
  expect prices("Prato 20,00 | {cheeses} 3,00, cada") == [("Prato", 2300, 2300)]
}

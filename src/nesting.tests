// Indents a line below an option. " | " stands for a new line, and "→" for four spaces.
import ./sizes { prices, problems }

fn indented(menu: Str) -> Text { menu.replace("→", "    ") }

test "a list inside a list is refused" {
  steak = "Prato 20,00 | escolha 1 carne | - Bife 8,00"
  menu = each(
    "{steak} | →escolha 1 ponto | →- Mal passado | →- Bem passado | - Frango 2,00",
    "{steak} | →- Mal passado | →- Bem passado | - Frango 2,00",
    "{steak} | →com queijo 2,00",
    "Pizza | escolha 1 sabor | Mussarela 40,00 | →molho, queijo | escolha 1 borda: simples 2,00",
  )
  expect problems(indented(menu)) is [(4, problem)]
    and problem.message().contains("can't have choices of its own")
    and problem.message().contains(">")
}

test "a whole dish may be indented in steps" {
  meats = "→escolha 1 carne | →→- Bife 8,00 | →→→> Acebolado | →→- Frango 2,00"
  cooking = "→escolha 1 ponto | →→- Mal passado | →→- Bem passado"
  expect prices(indented("Prato 20,00 | {meats} | {cooking}")) == [("Prato", 2200, 2800)]
}

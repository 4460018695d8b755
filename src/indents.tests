// Types indents and dashes, which say where a group's options end, and whether a line is inside
// one. "→" stands for four spaces.
import ./helpers { prices, problems }

test "options end at a blank line, or where their dashes or indent do" {
  options = each(
    "A 1,00\nB 2,00\n\n",
    "A 1,00\nB 2,00\n---\n",
    "  A 1,00\n  B 2,00\n",
    "* A 1,00\n* B 2,00\n",
  )
  expect prices("Suco 5,00\nchoose one\n{options}#1 Combo 9,00")
    == [("Suco", 600, 700), ("#1 Combo", 900, 900)]
}

test "an option that's still indented isn't a dish" {
  burger = "Burger 20,00\nescolha 1 molho"
  options = each("\tAlho 2,00\n  Mel 1,00", "   Alho 2,00\n  Mel 1,00")
  expect prices("{burger}\n{options}") == [("Burger", 2100, 2200)]
  expect problems("{burger}\n  Alho 2,00\n\tMel 1,00") == [(4, :inside_option)]
}

test "unless one is inside another, options run until a line is level with their rule" {
  level = each("", "  ", "\u{a0}\u{a0}")
  deeper: List<(Str, Int)> = [
    ("   ", 3),
    ("    ", 4),
    ("\t", 8),
    (" \t", 8),
    ("\t\t", 16),
    ("\u{a0}\u{a0}\u{a0}\u{a0}", 4),
  ]
  (a, b, c) = (each(deeper), each(deeper), each(deeper))
  options = "{a.0}A 3,00\n{b.0}B 2,00\n{c.0}C 1,00"
  menu = "{level}Prato 20,00\n{level}escolha 1\n{options}\n{level}Suco 8,00"
  if b.1 >= a.1 + 2 {
    expect problems(menu) == [(4, :inside_option)]
  } else if c.1 >= b.1 + 2 {
    expect problems(menu) == [(5, :inside_option)]
  } else {
    expect prices(menu) == [("Prato", 2100, 2300), ("Suco", 800, 800)]
  }
}

fn indented(menu: Str) -> Text { menu.replace("→", "    ") }

test "a list inside a list is refused" {
  steak = "Prato 20,00\nescolha 1 carne\n- Bife 8,00"
  menu = each(
    "{steak}\n→escolha 1 ponto\n→- Mal passado\n→- Bem passado\n- Frango 2,00",
    "{steak}\n→- Mal passado\n→- Bem passado\n- Frango 2,00",
    "{steak}\n→com queijo 2,00",
    "Pizza\nescolha 1 sabor\nMussarela 40,00\n→molho, queijo\nescolha 1 borda: simples 2,00",
  )
  expect problems(indented(menu)) is [(4, problem)]
    and problem.message().contains("can't have choices of its own")
    and problem.message().contains(">")
}

test "a whole dish may be indented in steps" {
  meats = "→escolha 1 carne\n→→- Bife 8,00\n→→→> Acebolado\n→→- Frango 2,00"
  cooking = "→escolha 1 ponto\n→→- Mal passado\n→→- Bem passado"
  expect prices(indented("Prato 20,00\n{meats}\n{cooking}")) == [("Prato", 2200, 2800)]
}

// Each has the columns that it takes on the screen.
const indents: List<(Str, Int)> = [
  ("", 0),
  (" ", 1),
  ("  ", 2),
  ("\u{a0}\u{a0}", 2),
  ("   ", 3),
  ("       ", 7),
  ("\t", 8),
  (" \t", 8),
  ("\t  ", 10),
]

test "a line is inside an option just when it's two or more columns further in" {
  ((outer, columns), (inner, further)) = (each(indents), each(indents))
  dash = each("", "- ", "•   ")
  option = "Prato 20,00\nescolha 1 carne\n{outer}{dash}Bife 8,00"
  for between in ["", "\n> Acebolado\n\t\t> Com alho"] {
    rules: List<Text> = ["escolha 1 ponto: mal, bem", "primeira grátis"]
    for line in rules + ["{dash}Frango 2,00", "Suco 5,00"] {
      menu = "{option}{between}\n{inner}{line}"
      last = menu.count("\n") + 1
      is_set_out_as_option = columns > 0 and "{outer}{dash}" == inner
      expect problems(menu)
        == if further >= columns + 2 {
          [(last, :inside_option)]
        } else if is_set_out_as_option and rules.has(line) {
          [(last, :rule_or_option)]
        } else {
          []
        }
    }
  }
}

test "an option that's sold out or has a row can't have choices either" {
  option = each("Bife 8,00 (esgotado)", "Bife - / 8,00")
  menu = "tamanhos: P, G\nPrato 20,00 / 30,00\nadicionais\n- {option}\n→- Mal passado"
  expect problems(indented(menu)) is [(5, _)]
}

test "a description, a heading or a divider may be indented, and so may what follows a list" {
  rest = each(
    "\n- Bife 8,00\n→> Acebolado\nSuco 5,00",
    "\n- Bife 8,00\n→# Bebidas\n→Suco 5,00",
    "\n- Bife 8,00\n→---\n→Suco 5,00",
    "\n- Bife 8,00\n→\n→Suco 5,00",
    ": Bife 8,00\n→Suco 5,00",
    ": Bife 8,00\n> Acebolado\n→Suco 5,00",
    "\n- Bife 8,00\nescolha 1 ponto\n→- Mal passado\nSuco 5,00",
  )
  expect prices(indented("Prato 20,00\nescolha 1 carne{rest}"))
    == [("Prato", 2800, 2800), ("Suco", 500, 500)]
}

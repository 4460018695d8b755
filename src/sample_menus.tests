// Menus that several files of tests use. The first two are in README.md.

pub const two_flavour_pizza = """
  Pizza grande
  escolha até 2 sabores, cobra-se o mais caro
  - Mussarela 40,00
  - Calabresa 45,00
  - Camarão 62,00
  escolha 1 borda: simples 2,00, catupiry 8,00
  """

pub const pizza_table = """
  tamanhos: Broto, Média, Grande
  Pizza
  escolha até 1 / 2 / 3 sabores, cobra-se o mais caro
  - Mussarela 30,00 / 40,00 / 50,00
  - Calabresa 32,00 / 42,00 / 52,00
  - Camarão - / 62,00 / 75,00
  borda opcional
  - Catupiry - / 7,00 / 9,00
  """

// Its smallest size isn't its cheapest.
pub const halves_table = """
  tamanhos: Broto, Grande
  Pizza
  meio a meio, pela média
  - Mussarela - / 40,00
  - Calabresa 35,00 / 45,01
  - Camarão 55,00 / 70,00
  """

fn item(line: Str) -> (Text, Cents?) {
  found = read(tokens.split(line))
  (found.name, found.cents)
}

fn queried(line: Str) -> Text? {
  _ = item(line) catch problem {
    if problem is :size_or_price(query) { return copy line[query.start..query.end] }
  }

  none
}

test "a price is marked by its cents, R$, + or a word" {
  price = each("25,00", "25.00", "R$ 25", "r$25", "+25", "(+ R$ 25,00)", "25 reais", "25 cada")
  expect item("X-Burger{each(" ", " - ", "..... ", ": ", " ---")}{price}") == ("X-Burger", 2500)
}

test "a number that counts or measures something stays in the name" {
  name = each(
    "Coca 600 ml",
    "Coca 1,5L",
    "Coca 1,50 L",
    "7Up",
    "Pizza 4 queijos",
    "1/2 frango",
    `Pizza 12"`,
    "Cacau 70%",
    "Burger + 2 sucos",
    "Pão com 1 ovo",
    "Combo nº 2",
    "12. Calabresa",
    "Suco (300 ml)",
  )
  expect item("{name} 9,90") == (name, 990)
}

test "a name may have no price" {
  expect item("4 queijos") == ("4 queijos", none) and item("Lata 350ml") == ("Lata 350ml", none)
}

test "a number that could be a size or a price is queried" {
  expect queried("Coca-Cola 600") == "600" and queried("Coca 1,5") == "1,5"
  expect queried(each("Pizza 35", "Pizza 35 49,90", "Pizza (35)", "Pizza P 35 G 49,90")) == "35"
  expect queried("Picanha 89,90 kg") == "89,90" and queried("Pizza 30/40/50") == "30"
  expect item(`Coca "600" 8,00`) == ("Coca 600", 800)
}

test "no bare number at the end of a line is guessed at" (number: u32) {
  expect queried("Açaí {number}") == "{number}"
}

test "a price that isn't plain is refused" {
  expect item("Pizza P 30,00 G 50,00") fails :several_prices
  expect item(each("Sem queijo -2,00", "Sem queijo -R$ 2")) fails :negative_price
  expect item(each("Picanha 8,90/100g", "Pizza 40,00 escolha 2 sabores")) fails :words_after_price
  expect item("Pizza a partir de R$ 30") fails :typed_starting_price
  expect item("Bala R$ 0,125") fails :bad_price("0,125")
  expect item("Bala R$") fails :no_amount
  expect item(each("R$ 5", "... 5,00", `"" 5,00`, "***")) fails :no_name
}

test "a percentage or a discount isn't taken for a price" {
  expect item(each("Grande +50%", "Grande +12,50 %")) fails :percentage
  expect item("Sem queijo –2,00") fails :negative_price
}

test "two numbers with only a comma between them aren't a size" {
  expect item("lata 5,00,600 ml 8,00") fails :run_together("5,00,600")
  expect item("calabresa 45.00,4 queijos") fails :run_together("45.00,4")
  name = each("Coca 0,750 L", "Picanha 1.250,5 g", "1.2.3. Calabresa")
  expect item("{name} 9,90") == (name, 990)
}

test "a word that only looks plural doesn't make a size of the number before it" {
  expect queried(each("Bacon 3 mais", "Bacon +3 apenas", "Borda 3 SIMPLES", "Bacon 3 grátis"))
    == "3"
}

test "an item number has no decimal comma" {
  expect queried("3,5 - Bacon") == "3,5" and item("3 - Bacon") == ("3 - Bacon", none)
}

test "an amount in other words isn't part of a free option's name" {
  expect queried(each("Ovo 1 a mais", "Ovo +1 extra", "Ovo 1rs", "Ovo 1 conto")) == "1"
  expect queried(each("Bacon 3rs", "Bacon 3 contos")) == "3"
  expect item(each("Grande (50% a mais)", "Pequena -10%")) fails :percentage
}

test "a percentage that changes the price is refused, and one that describes is a name" {
  rate = each("-10%", "10% off", "10% de desconto", "10% a menos", "50% extra", "(50% more)")
  expect item("Pizza {rate}") fails :percentage
  expect item("Chocolate - 70% cacau") == ("Chocolate - 70% cacau", none)
}

test "a discount, a starting price or a price by weight isn't taken for a plain price" {
  expect item(each("Sem queijo (- R$ 2,00)", "Sem queijo desconto de R$ 2")) fails :negative_price
  expect item(
    each("Pizza (a partir de) R$ 30", "Pizza desde 30,00", "Pizza R$ 30+")
  ) fails :typed_starting_price
  expect item(each("Picanha (kg) 89,90", "Picanha por quilo R$ 89,90")) fails :price_by_weight
}

const plain_prices: List<Str> = ["2,00", "R$ 2", "2 reais"]

test "words that qualify a price are refused, however they're set off from it" {
  (words, problem): (Str, Problem) = each(
    (each("desconto de", "menos", "minus", "discount of"), :negative_price),
    (
      each("a partir de", "apartir de", "A PARTIR", "desde", "from", "starts at"),
      :typed_starting_price,
    ),
    (each("kg", "por kg", "o quilo", "per kilo"), :price_by_weight),
  )
  layout = each("<1> <2>", "(<1>) <2>", "(<1> <2>)", "- <1>: <2>", "[<1>] ... <2>", "<1> (<2>)")
  typed = layout.replace("<1>", words).replace("<2>", each(plain_prices))
  expect item("Picanha {typed}") fails found and found == problem
}

test "a minus is refused, with or without brackets" {
  layout = each("-_", "(-_)", "(- _)", "-(_)", "[– _]", "− _", "‑_")
  expect item("Sem queijo {layout.replace("_", each(plain_prices))}") fails :negative_price
}

test "a name may end in an amount that's sold, or in any words that are in quotes" {
  name = each(
    "Bolo 1 kg",
    "Bolo meio quilo",
    "Bolo 1/2 kg",
    `Bolo "2" kg`,
    "Combo com desconto",
    `"Pague menos"`,
    `"Costela no quilo"`,
  )
  expect item("{name} - {each(plain_prices)}") == (name.replace(`"`, ""), 200)
}

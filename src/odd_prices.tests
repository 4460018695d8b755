// Types prices that could be taken for a dish's, or be lost: none at all, a surcharge or centavos.
import ./helpers { all_dishes, exported, price_range, prices, problems, read }
import ./shuffled_lines { plain_shapes }

test "a dish costs nothing only if it says so" {
  expect problems("PIZZAS\nAtum 40,00") == [(1, :no_price)]
  expect problems("Pizza\nup to 2 flavours\n- Atum 40,00") == [(1, :free_order)]
  expect prices("Ketchup 0,00") == [("Ketchup", 0, 0)]
}

test "a surcharge that's in no group is reported" {
  above = each("", "Suco 8,00", "Suco 8,00\nextras\n- Gelo", "Suco 8,00\nextras: gelo")
  expect problems("{above}\nCom leite +2,00") is [(_, :surcharge_without_rule)]
}

test "a plus that isn't just before the price is no surcharge" {
  dish =
    each("Burger + 2 sucos 25,00", "Burger + suco R$ 25", "Combo+ ... 25,00", `"Combo +" 25,00`)
  expect prices(dish) is [(_, 2500, 2500)]
}

test "a surcharge isn't exported as a dish" {
  menu = "Suco 8,00\nCom leite +2,00"
  expect exported(menu) fails :unsettled(1)
  expect read(menu).problem_rows() == [1]
}

test "a surcharge may be an option, and a dish may have a plus in its name" {
  expect price_range("Suco 8,00\nadicionais\nCom leite +2,00") == (800, 1000)
  expect price_range("Burger + suco 25,00") == (2500, 2500)
}

const surcharges: List<Str> = [
  " +2", " +2,00", " + R$ 2,00", " (+R$ 2)", "+2,00", " + 2 reais", " ... +2,00 cada", " + (R$ 2)",
  " [+ 2,00]",
]

test "wherever a surcharge is typed, it's an option's price or it blocks the export" {
  added = "{each("", "  ", "- ")}Leite{each(surcharges)}"
  for first in plain_shapes {
    for second in plain_shapes {
      lines = ["Prato 20,00", first.replace("_", "Um"), second.replace("_", "Outro"), added]
      menu = exported(lines.join("\n")) catch _ { continue }
      dishes = all_dishes(menu)
      expect dishes.all(dish => not dish.name.starts_with("Leite"))
      option = dishes.last()?.groups.last()?.options.last() else panic("it's in no group")
      expect option.name.starts_with("Leite") and option.cents == 200
    }
  }
}

test "a price in centavos isn't exported as a free option" {
  price =
    each("50 centavos", "+50 CENTAVOS", "(50 cents)", "1 centavo", "R$ 50 centavos", "50centavos")
  menu = "Pastel 8,00\nescolha 1 molho{each(": ", "\n- ")}Alho {price}"
  expect exported(menu) fails :unsettled(_)
  expect read(menu).lines.last()?.meaning == :problem(:price_in_centavos)
}

// Types a charge between two groups or after both, where it could be given to the wrong one.
import ./group { Charge }
import ./reading

// Returns how each group is charged, or none if the menu is refused.
fn charges_of(lines: [Str]) -> List<Charge>? {
  text = "Prato 10,00\n{lines.join("\n")}"
  Log.line("{text}")
  found = reading.read(text)
  if not found.problem_rows().is_empty() { return none }
  [:ready(dish)] = found.entries else panic("an option has become a dish")
  dish.groups.map(group => group.charge)
}

const upper_options: List<Str> = [": A 3,00, B 4,00", "\n- A 3,00\n- B 4,00", "\nA 3,00\nB 4,00"]
const lower_options: List<Str> = ["- C 1,00\n- D 2,00", "  C 1,00\n  D 2,00", "C 1,00\nD 2,00"]

test "an offer that starts a group is that group's, or the menu is refused" {
  above = each("escolha 1", "choose two", "escolha 1 salada", "escolha 1 tamanho")
  offer = each(
    "adicionais, primeiro grátis",
    "first topping free",
    "primeiro salame grátis",
    "first topping free\nup to 2 toppings",
    "primeira cobertura grátis\naté 2",
  )
  charges = charges_of(["{above}{each(upper_options)}", offer, each(lower_options)])
  expect charges is none | some([:sum(0), :sum(1)])
  if above == "escolha 1 tamanho" { expect charges is not none }
}

test "a charge that names the flavours is theirs, or the menu is refused" {
  flavours = "{each("escolha 2 sabores", "choose 2 flavours")}{each(upper_options)}"
  others = "{each("escolha 1 borda", "adicionais", "até 2")}\n{each(lower_options)}"
  charge = each("cobra-se o sabor mais caro", "charged at the dearer flavour")
  expect charges_of([flavours, others, charge]) is none | some([:dearest, :sum(0)])
  expect charges_of([flavours, charge, others]) is some([:dearest, :sum(0)])
  expect charges_of([others, flavours, charge]) is some([:sum(0), :dearest])
}

test "an offer may end a dish, and more may follow one that names its group" {
  options = each(upper_options)
  expect charges_of(["choose two{options}", "first topping free"]) is some([:sum(1)])
  expect charges_of(["choose two toppings{options}", "first topping free", "extras: C 1,00"])
    is some([:sum(1), :sum(0)])
}

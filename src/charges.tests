// Types a charge or an offer apart from its rule, where it could be given to the wrong group.
import sim
import ./drawn_rules { one_of, typed_charge }
import ./export { Charging }
import ./group { Charge }
import ./helpers { groups_of, prices, problems, read }

test "a line about the charge may follow the options" {
  menu = "Açaí 10,00\nchoose 2 toppings\n- A 1,00\n- B 2,00\nfirst topping free"
  expect prices(menu) == [("Açaí", 1200, 1200)]
  expect problems("{menu}\n- C") == [(6, :option_without_rule)]
}

test "pela média may have a line of its own" {
  expect prices("Pizza\nescolha 2 sabores\npela média\nA 40,00\nB 50,00") == [("Pizza", 4500, 4500)]
}

test "a charge for the flavours isn't given to the crust" {
  pizza = "Pizza\nescolha 2 sabores: A 40,00, B 50,00\nescolha 1 borda: C 2,00, D 3,00"
  expect problems("{pizza}\ncobra-se o sabor mais caro") == [(4, :charge_of_other_group)]
}

test "an offer that starts a group doesn't make the group above free" {
  menu = "Açaí 10,00\nescolha 1: P 3,00, G 4,00\nadicionais, primeiro grátis\nMel 2,00\nUva 1,00"
  expect problems(menu) == [(4, :after_unclear_offer)]
}

const two_flavours = "escolha 2 sabores\n- Mussarela 40,00\n- Calabresa 45,00"
const crust = "escolha 1 borda: fina 2,00, catupiry 8,00"

test "a charge at the foot of a dish isn't given to the crust or the extras" {
  last_group = each(crust, "adicionais: ovo 2,00, bacon 8,00")
  charge = each("cobra-se o mais caro", "cobrado pela média")
  expect problems("Pizza\n{two_flavours}\n{last_group}\n{charge}") == [(6, :charge_of_other_group)]
}

test "a charge may follow the flavours, wherever they are in the dish" {
  charged = "{two_flavours}\ncobra-se o mais caro"
  expect prices("Pizza\n{each("{charged}\n{crust}", "{crust}\n{charged}")}")
    == [("Pizza", 4700, 5300)]
}

// Returns how each group is charged, or none if the menu is refused.
fn charges_of(lines: [Str]) -> List<Charge>? {
  (try groups_of("Prato 10,00\n{lines.join("\n")}")).map(group => group.charge)
}

const upper_options: List<Str> = [": A 3,00, B 4,00", "\n- A 3,00\n- B 4,00", "\nA 3,00\nB 4,00"]
const lower_options: List<Str> = ["- C 1,00\n- D 2,00", "  C 1,00\n  D 2,00", "C 1,00\nD 2,00"]

test "an offer that starts a group is that group's, or the menu is refused" {
  above = each("escolha 1", "choose two", "escolha 1 salada", "escolha 1 tamanho")
  offer = each(
    "adicionais, primeiro grátis",
    "first topping free",
    "primeiro salame grátis",
    "first topping free\nup to 2 toppings",
    "primeira cobertura grátis\naté 2",
  )
  charges = charges_of(["{above}{each(upper_options)}", offer, each(lower_options)])
  expect charges is none | some([:sum(0), :sum(1)])
  if above == "escolha 1 tamanho" { expect charges is not none }
}

test "a charge that names the flavours is theirs, or the menu is refused" {
  flavours = "{each("escolha 2 sabores", "choose 2 flavours")}{each(upper_options)}"
  others = "{each("escolha 1 borda", "adicionais", "até 2")}\n{each(lower_options)}"
  charge = each("cobra-se o sabor mais caro", "charged at the dearer flavour")
  expect charges_of([flavours, others, charge]) is none | some([:dearest, :sum(0)])
  expect charges_of([flavours, charge, others]) is some([:dearest, :sum(0)])
  expect charges_of([others, flavours, charge]) is some([:sum(0), :dearest])
}

test "an offer may end a dish, and more may follow one that names its group" {
  options = each(upper_options)
  expect charges_of(["choose two{options}", "first topping free"]) is some([:sum(1)])
  expect charges_of(["choose two toppings{options}", "first topping free", "extras: C 1,00"])
    is some([:sum(1), :sum(0)])
}

const flavour_rules: List<Str> = ["escolha 2 sabores", "Flavours (up to 2)", "Sabor: escolha 1"]
const other_rules: List<Str> = ["escolha 1 borda", "adicionais", "até 2", "Molho (obrigatório)"]

test "a charge below options is their group's if that's the first or the flavours, or is refused" (
  _seed: u64,
) {
  are_flavours = List.filled_by(1 + Sim.below(4), _ => Sim.below(3) == 0)
  var lines = are_flavours.map(is_flavours => {
    one_of(if is_flavours { flavour_rules[..] } else { other_rules[..] }) + one_of(upper_options)
  })

  above = Sim.below(lines.size)
  (charging, meant) = sim.one_of([(Charging.dearest, Charge.dearest), (:average, :average)])
  lines.insert(above + 1, typed_charge(charging, free: 0))
  text = "Prato 10,00\n{lines.join("\n")}"
  charges = charges_of([lines.join("\n")])
  if above == 0 or are_flavours[above] {
    expect charges
      == List.filled_by(are_flavours.size, at => if at == above { meant } else { :sum(0) })
  } else {
    expect read(text).problem_rows() == [lines[..=above].join("\n").lines().size + 1]
  }
}

test "a charge is refused below a later group that has one of its own" {
  own = each("primeiro grátis", "pela média", "cobra-se o mais caro")
  below = each("", "\nescolha 2\n- E 1,00\n- F 2,00")
  groups = "escolha 2 sabores: A 3,00, B 4,00\naté 2 molhos, {own}: C 1,00, D 2,00"
  expect read("Prato 10,00\n{groups}\ncobra-se o mais caro{below}").problem_rows() == [3]
}

test "an offer, or a charge with a count or a group of its own, may follow any group" {
  groups = "escolha 1 tamanho: A 3,00, B 4,00\naté 2 molhos: C 1,00, D 2,00"
  expect charges_of([groups, each("primeiro molho grátis", "primeiro grátis")])
    is some([:sum(0), :sum(1)])
  next = each("escolha 2, pela média", "Sabores, pela média\nescolha 2", "adicionais, pela média")
  expect charges_of([groups, next + each(upper_options)]) is some([:sum(0), :sum(0), :average])
}

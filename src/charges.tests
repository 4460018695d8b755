// Types a charge between two groups or after both, where it could be given to the wrong one.
import sim
import ./drawn_rules { one_of, typed_charge }
import ./export { Charging }
import ./group { Charge }
import ./helpers { groups_of, read }

// Returns how each group is charged, or none if the menu is refused.
fn charges_of(lines: [Str]) -> List<Charge>? {
  (try groups_of("Prato 10,00\n{lines.join("\n")}")).map(group => group.charge)
}

const upper_options: List<Str> = [": A 3,00, B 4,00", "\n- A 3,00\n- B 4,00", "\nA 3,00\nB 4,00"]
const lower_options: List<Str> = ["- C 1,00\n- D 2,00", "  C 1,00\n  D 2,00", "C 1,00\nD 2,00"]

test "an offer that starts a group is that group's, or the menu is refused" {
  above = each("escolha 1", "choose two", "escolha 1 salada", "escolha 1 tamanho")
  offer = each(
    "adicionais, primeiro grátis",
    "first topping free",
    "primeiro salame grátis",
    "first topping free\nup to 2 toppings",
    "primeira cobertura grátis\naté 2",
  )
  charges = charges_of(["{above}{each(upper_options)}", offer, each(lower_options)])
  expect charges is none | some([:sum(0), :sum(1)])
  if above == "escolha 1 tamanho" { expect charges is not none }
}

test "a charge that names the flavours is theirs, or the menu is refused" {
  flavours = "{each("escolha 2 sabores", "choose 2 flavours")}{each(upper_options)}"
  others = "{each("escolha 1 borda", "adicionais", "até 2")}\n{each(lower_options)}"
  charge = each("cobra-se o sabor mais caro", "charged at the dearer flavour")
  expect charges_of([flavours, others, charge]) is none | some([:dearest, :sum(0)])
  expect charges_of([flavours, charge, others]) is some([:dearest, :sum(0)])
  expect charges_of([others, flavours, charge]) is some([:sum(0), :dearest])
}

test "an offer may end a dish, and more may follow one that names its group" {
  options = each(upper_options)
  expect charges_of(["choose two{options}", "first topping free"]) is some([:sum(1)])
  expect charges_of(["choose two toppings{options}", "first topping free", "extras: C 1,00"])
    is some([:sum(1), :sum(0)])
}

const flavour_rules: List<Str> = ["escolha 2 sabores", "Flavours (up to 2)", "Sabor: escolha 1"]
const other_rules: List<Str> = ["escolha 1 borda", "adicionais", "até 2", "Molho (obrigatório)"]

test "a charge below options is their group's if that's the first or the flavours, or is refused" (
  _seed: u64,
) {
  are_flavours = List.filled_by(1 + Sim.below(4), _ => Sim.below(3) == 0)
  var lines = are_flavours.map(is_flavours => {
    one_of(if is_flavours { flavour_rules[..] } else { other_rules[..] }) + one_of(upper_options)
  })

  above = Sim.below(lines.size)
  (charging, meant) = sim.one_of([(Charging.dearest, Charge.dearest), (:average, :average)])
  lines.insert(above + 1, typed_charge(charging, free: 0))
  text = "Prato 10,00\n{lines.join("\n")}"
  charges = charges_of([lines.join("\n")])
  if above == 0 or are_flavours[above] {
    expect charges
      == List.filled_by(are_flavours.size, at => if at == above { meant } else { :sum(0) })
  } else {
    expect read(text).problem_rows() == [lines[..=above].join("\n").lines().size + 1]
  }
}

test "a charge is refused below a later group that has one of its own" {
  own = each("primeiro grátis", "pela média", "cobra-se o mais caro")
  below = each("", "\nescolha 2\n- E 1,00\n- F 2,00")
  groups = "escolha 2 sabores: A 3,00, B 4,00\naté 2 molhos, {own}: C 1,00, D 2,00"
  expect read("Prato 10,00\n{groups}\ncobra-se o mais caro{below}").problem_rows() == [3]
}

test "an offer, or a charge with a count or a group of its own, may follow any group" {
  groups = "escolha 1 tamanho: A 3,00, B 4,00\naté 2 molhos: C 1,00, D 2,00"
  expect charges_of([groups, each("primeiro molho grátis", "primeiro grátis")])
    is some([:sum(0), :sum(1)])
  next = each("escolha 2, pela média", "Sabores, pela média\nescolha 2", "adicionais, pela média")
  expect charges_of([groups, next + each(upper_options)]) is some([:sum(0), :sum(0), :average])
}

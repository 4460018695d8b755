// Types a line among a group's options, where it could be taken for the wrong thing.
import ./drawn_rules { draw_rule }
import ./group { Group }
import ./helpers { groups_of, problems, read }

test "a rule isn't taken for a free option" {
  expect problems("Prato 20,00\naté 2 molhos: alho 2,00, mel 3,00, obrigatório")
    == [(2, :rule_or_option)]
  note = each("* you pay for the dearer half", "- Borda (obrigatório)", "- Adicionais:")
  expect problems("Pizza\nescolha 2 sabores\n- A 40,00\n- B 50,00\n{note}")
    == [(5, :rule_or_option)]
}

test "an option isn't taken for a rule" {
  option = each("Pepsi Max 600", "Até 500 ml", "Escolha do chef", "1 molho grátis")
  expect problems("Combo 20,00\nescolha 1\n- Coca 2,00\n- {option}\n- Fanta 3,00")
    == [(4, :rule_or_option)]
}

const margins: List<Str> = ["- ", "* ", "  • ", "  ", "\t"]

// Returns none if the menu is refused.
fn groups_with(line: Str, margin: Str, place: Int) -> List<Group>? {
  var options: List<Text> = ["A 1,00", "B 2,00"]
  options.insert(place, line)
  groups_of("Prato 10,00\nescolha 1\n" + options.map(option => margin + option).join("\n"))
}

fn expect_one_group_of_three(groups: [Group]) {
  expect groups is [group]
    and group.options.size == 3
    and (group.least, group.most, group.charge) == (1, 1, :sum(0))
}

// An indented line straight after a rule may well be more of that rule.
fn places_for(margin: Str) -> List<Int> {
  if margin.is_blank() { [1, 2] } else { [0, 1, 2] }
}

test "a line that's set out as the options are never splits their group or changes its rule" (
  _seed: u64,
) {
  drawn = draw_rule()
  for line in "{drawn.count_clause}\n{drawn.charge_clause}".trim().lines() {
    for margin in margins {
      for place in places_for(margin) {
        if groups_with(line, margin, place) is some(groups) { expect_one_group_of_three(groups) }
        expect_one_group_of_three(groups_with("\"{line}\"", margin, place) else [])
      }
    }
  }
}

test "what can only be meant as a rule is never a free option" {
  line = each(
    "obrigatório",
    "(opcional)",
    "Borda (required)",
    "Bebidas:",
    "Adicionais: ovo",
    "vale o recheio mais caro",
    "a metade mais cara",
    "vale o menor valor",
    "you pay for the dearer half",
    "the cheaper one counts",
    "média dos sabores",
    "the higher one",
    "Adicionais",
    "Molhos opcionais",
  )
  for margin in margins { expect groups_with(line, margin, each(1, 2)) is none }
  listed = "Prato 10,00\nescolha 1: A 1,00, {line}, B 2,00"
  expect read(listed).problem_rows() == [1]
}

test "a rule that's set off from the options may have a dash" {
  menu = each(
    "- escolha 2\n  - A 1,00\n  - B 2,00\n- escolha 1 sabor\n  - C 4,00\n- pela média",
    "escolha 2\n- A 1,00\n- B 2,00\n* escolha 1 sabor\n- C 4,00\n* pela média",
    "- escolha 2\n- A 1,00\n- B 2,00\n- escolha 1 sabor\n- C 4,00\n- pela média",
  )
  expect read("Prato 10,00\n{menu}").lines[0].meaning == :dish("Prato", (1700, 1700), :same(1000))
}

test "an option may say that it's optional, or that it's free" {
  line = each("Cebola (opcional)", "Água (cortesia)", "Cará", "Meio a meio", "Ovo: 2,00")
  expect_one_group_of_three(groups_with(line, "- ", 1) else [])
}

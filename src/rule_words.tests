// Adds to a rule the things that a menu might say about it. Each has to be followed or refused.
import ./group { Charge, Terms }
import ./helpers { accepted, prices, problems }

test "words about paying aren't taken for the name of a group" {
  said = each(
    "escolha 2 sabores de pizza. Vale o maior valor.",
    "choose 2 toppings pay the dearer",
    "escolha 2, vale o menor valor",
  )
  expect problems("Pizza\n{said}\n- Atum 40,00\n- Palmito 50,00") is [(2, :unknown_words(_))]
}

test "words about how many aren't taken for the name of a group" {
  said = each("choose one or none", "escolha 2 ou menos", "choose twelve", "choose 2+ sides")
  expect problems("Prato 10,00\n{said}\n- A 3,00\n- B 4,00") is [(2, :unknown_words(_))]
}

test "obrigatório and opcional may be plural" {
  expect prices("Prato 10,00\naté 2 molhos obrigatórios: A 3,00, B 4,00") == [("Prato", 1300, 1700)]
  expect prices("Prato 10,00\nescolha 2 molhos opcionais: A 3,00, B 4,00")
    == [("Prato", 1000, 1700)]
}

test "the size média doesn't halve a price" {
  said = each("escolha 2 batatas (média)", "escolha 2 sabores da média")
  expect problems("Combo 10,00\n{said}\n- A 4,00\n- B 6,00") is [(2, :unknown_words(_))]
}

// Returns none if the menu is refused.
fn terms_of(rule: Str) -> Terms? {
  found = try accepted("Prato 10,00\n{rule}\n- A 1,00\n- B 2,00\n- C 3,00")
  :rule(_, :same(offer)) = found.lines[1].meaning else panic("it wasn't read as a rule")
  offer.terms
}

const nouns: List<Str> = ["", " sabores", " recheios", " sabores de pizza", " toppings"]
const joins: List<Str> = [" _", ", _", ". _.", " (_)", " - _"]

// `meant` is none where the export has no way to say it.
fn expect_followed_or_refused(count: Str, remarks: [Str], meant: Terms?) {
  for noun in nouns {
    expect terms_of("{count}{noun}") is not none
    for join in joins {
      for remark in remarks {
        terms = terms_of("{count}{noun}{join.replace("_", remark)}")
        expect terms is none or terms == meant
      }
    }
  }
}

fn two_at(charge: Charge) -> Terms { Terms { least: 2, most: 2, charge } }

test "whatever a rule says about paying is followed or refused" {
  dearest: List<Str> = [
    "vale o maior valor",
    "vale o recheio mais caro",
    "prevalece o maior",
    "paga o mais caro",
    "pelo maior",
    "pay the dearer",
    "at the higher price",
    "most expensive one counts",
    "cobrança pelo maior",
  ]
  average: List<Str> = ["pela média", "valor médio", "average price", "média dos preços"]
  free: List<Str> = ["sem custo", "por conta da casa", "cortesia", "at no charge", "complimentary"]
  others: List<Str> = [
    "vale o menor valor", "o mais barato", "pay the cheaper", "half price", "com desconto",
  ]

  expect_followed_or_refused("escolha 2", dearest, two_at(:dearest))
  expect_followed_or_refused("escolha 2", average, two_at(:average))
  expect_followed_or_refused("escolha 2", free, two_at(:sum(2)))
  expect_followed_or_refused("escolha 2", others, none)
}

test "whatever a rule says about how many is followed or refused" {
  required: List<Str> = [
    "obrigatório", "obrigatórios", "obrigatórias", "obrig.", "obrigatoriamente", "mandatory",
  ]
  optional: List<Str> = [
    "opcional", "opcionais", "se quiser", "caso deseje", "ou nenhum", "ou menos", "or none",
    "or fewer", "if you like", "optionally",
  ]

  expect_followed_or_refused("até 2", required, Terms { least: 1, most: 2, charge: :sum(0) })
  expect_followed_or_refused("escolha 2", optional, Terms { least: 0, most: 2, charge: :sum(0) })
  expect_followed_or_refused("escolha 2", ["pode repetir", "com repetição"], none)
}

test "a size never changes how a group is charged" {
  sizes: List<Str> = ["média", "médio", "da média", "a maior", "maior", "MÉDIA"]
  expect_followed_or_refused("escolha 2", sizes, two_at(:sum(0)))
}

test "a count that isn't understood is refused" {
  count = each("onze", "twelve", "a couple", "um par", "à vontade", "2+", "<3", "≤2", ">1")
  expect terms_of("choose {count}{each(nouns)}") is none
}

test "a group may have any name that's in quotes" {
  name = each("preço bom", "par perfeito")
  expect terms_of("escolha 2 \"{name}\"") == two_at(:sum(0))
}

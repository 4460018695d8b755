fn phrases(line: Str) -> List<Phrase> { find(tokens.split(line)) }

test "counts are found in both languages" {
  expect phrases("Choose two sides") == [:choose, :exactly(2), :name("sides")]
  expect phrases("ESCOLHA ATÉ TRÊS molhos") == [:choose, :up_to(3), :name("molhos")]
  range = each(
    "choose 1 to 2",
    "pick 1-2",
    "choose one or two",
    "escolha de 1 a 2",
    "escolha no mínimo 1 e no máximo 2",
  )
  expect phrases(range) == [:choose, :at_least(1), :up_to(2)]
  expect phrases("escolha o ponto da carne") == [:choose, :name("ponto da carne")]
}

test "free choices are counted" {
  expect phrases("first topping free") == [:name("topping"), :charge(:sum(1))]
  expect phrases(each("the first two are free", "os 2 primeiros são grátis", "2 free"))
    == [:charge(:sum(2))]
  expect phrases(each("1º grátis", "o primeiro é grátis", "first one free")) == [:charge(:sum(1))]
}

test "halves are charged at the dearer or the average" {
  dearer = each(
    "half and half, charged at the dearer half",
    "meio a meio, cobra-se a metade mais cara",
    "meio a meio - vale o maior valor.",
  )
  expect phrases(dearer) == [:halves, :pause, :charge(:dearest)]
  expect phrases("meio a meio pela média") == [:halves, :charge(:average)]
  expect phrases("Média") == [:name("Média")]
}

test "an offer that can't be priced isn't taken for one that can" {
  offer = each("third one free", "2º grátis", "charged at the cheaper half")
  expect phrases(offer) == [:unknown(offer)]
  expect phrases("choose 1 or 3") == [:choose, :exactly(1), :stray("3")]
}

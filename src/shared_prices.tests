// Types lists in which "cada" shares a price, or could charge the wrong options.
import sim
import ./drawn_lists { Listed, ListedOptions, in_reais, typed_list }
import ./drawn_menus { with_mark_if }
import ./drawn_rules { one_of }
import ./helpers { dishes, exported, option_prices, price_range, prices, problems }

test "a price with cada is also that of the options listed before it" {
  burger = "X-Burger 20,00\nescolha 1 queijo: cheddar, prato, mussarela R$ 3,00 cada"
  expect option_prices(burger) == [300, 300, 300] and price_range(burger) == (2300, 2300)
  expect price_range("Pastel\nescolha 1 sabor: carne, queijo, frango 8,00 cada") == (800, 800)
}

test "cada reaches back to the previous price, and never forward" {
  listed = "ovo, alface 1,00 cada, picles 0,50, bacon, queijo 3,00 each, cebola"
  burger = "X-Burger 20,00\nadicionais: {listed}"
  expect option_prices(burger) == [100, 100, 50, 300, 300, 0]
  expect price_range(burger) == (2000, 2850)
}

test "cada after a slash or a comma is part of the price, unless it starts a name" {
  expect option_prices("Suco 8,00\nextras: mel, leite 2,00/cada ou gelo") == [200, 200, 0]
  expect option_prices("Suco 8,00\nextras: mel, leite 2,00, Cada Dia 3,00") == [0, 200, 300]
}

test "a price without cada, or on an option's own line, is of one option" {
  options = each("\n- Arroz\n- Feijão\n- Farofa 3,00 cada", ": arroz, feijão, farofa 3,00")
  expect price_range("Marmita 20,00\nescolha 2 acompanhamentos{options}") == (2000, 2300)
}

test "cada um after a price is refused, and doesn't start another option" {
  expect problems("Prato 25,00\nchoose one: a, b 3,00{each(" ", "/")}cada um")
    == [(2, :words_after_price)]
}

// What a customer would expect to pay for the first of these options, reading on to the next price.
fn meant_price(options: [Listed]) -> Int {
  if options[0].pricing is :own(cents) { return cents }
  next = options.first_where(option => option.pricing is not :unpriced)
  if next?.pricing is some(:shared(cents)) { cents } else { 0 }
}

test "any list exports as it would with each option's price on a line of its own" (
  options: ListedOptions,
) {
  head = "Prato 20,00\n{each("escolha 1 molho", "adicionais", "at least 1 side, first free")}"
  var spelled_out = copy head
  for at in 0..options.size {
    spelled_out.add("\n- Nome{at}x {in_reais(meant_price(options[at..]))}")
  }

  expect exported("{head}: {typed_list(options)}") == exported(spelled_out)
}

const crusts = "Pizza 40,00\nescolha 1 borda"

test "cada doesn't charge for an option that says it's free" {
  free = each("sem borda (grátis)", "simples grátis", "simples (inclusa)", "plain (free)")
  expect problems("{crusts}: {free}, catupiry, cheddar 8,00 cada") is [(2, problem)]
    and problem.message().contains("0,00")
    and problem.message().contains("quotes")
}

test "an option may be given as 0,00, be in a list with no cada, or have its name in quotes" {
  listed = each(
    "sem borda 0,00, catupiry, cheddar 8,00 cada",
    "sem borda (grátis), catupiry 8,00, cheddar 8,00",
  )
  expect prices("{crusts}: {listed}") == [("Pizza", 4000, 4800)]
  expect prices("Prato 20,00\nchoose 1 drink: \"cola sugar free\", juice 5,00 each")
    == [("Prato", 2500, 2500)]
}

test "cada before a price doesn't leave the other options free" {
  cheeses = "escolha 1 queijo: cheddar, prato, mussarela"
  group = each("{cheeses}, cada 3,00", "adicionais: ovo, bacon cada 3,00")
  expect problems("Prato 20,00\n{group}") is [(2, _)]
  expect prices("Prato 20,00\n{cheeses} 3,00, cada") == [("Prato", 2300, 2300)]
}

const free_words: List<Str> = [
  "grátis", "GRATIS", "gratuito", "gratuita", "gratuitos", "gratuitas", "incluso", "inclusa",
  "inclusos", "inclusas", "incluído", "incluída", "incluidos", "Incluídas", "free", "included",
]

type Kind = unpriced | free | free_in_quotes | free_at_zero | own_price | shared_price

fn typed_option(kind: Kind, at: Int) -> Text {
  free = one_of([" _", " (_)", " - _!", " [já _]", "-_"]).replace("_", one_of(free_words))
  (name, price): (Text, Text) = match kind {
    :unpriced => (one_of(["_", "_ freezer", "_ gratinado"]), "")
    :free => ("_{free}", "")
    :free_in_quotes => ("\"_{free}\"", "")
    :free_at_zero => ("_{free}", " 0,00")
    :own_price => (one_of(["_", "_ sugar free"]), " 2,00")
    :shared_price =>
      (one_of(["_", "_ sugar free"]), one_of([" 8,00 cada", " R$ 8 each", " 8,00/cada"]))
  }

  with_mark_if(Sim.below(5) == 0, name.replace("_", "Nome{at}x"), price)
}

// Returns what the first of these options costs, or none if that can't be told.
fn price_of_first(kinds: [Kind]) -> Int? {
  next_price = kinds.first_where(kind => kind is :free_at_zero | :own_price | :shared_price)
  match kinds[0] {
    :own_price => 200
    _ if next_price != :shared_price => 0
    :free => none
    else => 800
  }
}

test "a list is refused just when cada reaches something free, and is otherwise priced as typed" (
  _seed: u64,
) {
  kinds = List.filled_by(1 + Sim.below(5), _ => sim.one_of(Kind.all))
  listed = List.filled_by(kinds.size, at => typed_option(kinds[at], at))
  menu = "Prato 20,00\nadicionais: {listed.join(one_of([", ", "; ", " ou "]))}"
  meant = List.filled_by(kinds.size, at => price_of_first(kinds[at..]))
  if meant.has(none) {
    expect problems(menu) is [(2, problem)] and problem.message().contains("0,00")
  } else {
    expect dishes(menu)[0].groups[0].options.map(option => option.cents)
      == meant.filter_map(cents => cents)
  }
}

test "each word for free is kept from cada" {
  expect problems("{crusts}: simples {each(free_words)}, cheddar 8,00 cada") is [(2, _)]
}

test "however cada is put just before a price, its list is refused" {
  word = each("cada", "EACH", "cada um", "cada uma por", "each one", "each at")
  start = each(" _", ", _", " - _", " (_)", " / _").replace("_", word)
  for price in [
    " 3,00", " R$ 3", ": 3,00", " +3", " - 3 reais", " (R$ 3,00)", " (esgotado) 3,00", " 3,00 cada",
  ] {
    for rest in ["", ", mel 1,00"] {
      menu = "Prato 20,00\nadicionais: ovo, bacon{start}{price}{rest}"
      expect problems(menu) is [(2, problem)] and problem.message().contains("3,00 cada")
    }
  }
}

test "cada is part of a name in quotes, on an option's own line, or before another word" {
  option = each(`: bacon "cada" 3,00`, "\n- bacon cada 3,00", ": bacon de cada dia 3,00")
  expect prices("Prato 20,00\nadicionais{option}") == [("Prato", 2000, 2300)]
}

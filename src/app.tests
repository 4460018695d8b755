import json
import ./export { PricedDish }
import ./helpers { all_dishes }
import ./problem { Query }

// Returns what Ctrl-E would write, or none if the export is blocked.
fn App.exported_dishes(edit self) -> List<PricedDish>? {
  @export()
  some(:export(written)) = @request.take() else return none
  menu = json.try_decode<export.Menu>(written) else panic("the export can't be read back")
  all_dishes(menu)
}

// Returns the name and the price of the dish or the option that has "Coca" in its name.
fn coca_in(dishes: [PricedDish]) -> (Text, Int) {
  var found = List<(Text, Int)>()
  for dish in dishes {
    found.push((dish.name, dish.base_cents))
    for group in dish.groups {
      for option in group.options { found.push((option.name, option.cents)) }
    }
  }

  [only] = found.filter(((name, _)) => name.contains("Coca")) else panic("it isn't there once")
  only
}

// Menus with a place, `@`, for a dish or an option. Accents make bytes differ from columns.
const places: List<Str> = [
  "@",
  "# Bebidas\nSuco 8,00\n  @\nescolha 1 copo: pequeno, grande 2,00",
  "Combo 20,00\nescolha 1 bebida\n- @\n- Chá 3,00",
  "Combo 20,00\nchoose two\n• Chá\n•@\nfirst free",
  "Combo 20,00\nadicionais\n  Chá 3,00\n  @\nSuco 8,00",
  "Combo 20,00\nescolha 1 bebida\n@\n> Gelada\nChá",
  "Combo 20,00\nescolha 1 bebida: @",
  "Combo 20,00\nescolha 2: @, chá 3,00",
  "Combo 20,00\nBebida (obrigatório): chá 3,00; @; café",
  "Combo 20,00\nOpções: até 3: chá ou @ ou sucos",
  "Combo 20,00\nchoose 1 to 2: tea / @ / juices",
  "Combo 20,00\n- até 2 extras: chá, café 3,00 cada | @",
  "Combo 20,00\nmeio a meio\ncobrado pela média: chá 3,00 or @",
]

// Names with a number, `_`, that nothing shows to be a size or a price.
const ending_in_number: List<Str> = [
  "Coca _", "Coca 350 ml _", "Coca - _", "Coca..... _", "Coca: _", "Coca (_)", "Coca\t_",
]

const with_number_inside: List<Str> = [
  "Coca _ zero", "Coca _ G", "Coca _ com gelo", "Coca (_) zero", "Coca _ (zero)", "Coca _ - zero",
  "Coca _ mais gelo", "Coca _ simples", "Coca _ apenas", "Coca _ plus",
  "Coca _ \"gelos\"", "Coca _ gás", "Coca _ 2 gelos", "_ Coca",
]

// Types the number into a menu, and expects that it alone is queried, and blocks the export.
fn queried_in(place: Str, item: Str, number: Str) -> App {
  (before, some(after)) = place.replace("@", item).cut('_') else panic("it has no number")
  row = before.count("\n")
  start = (before.cut_last('\n').1 else before).size

  var app = App.new("{before}{number}{after}")
  expect app.exported_dishes() is none
  expect app.reading.problem_rows() == [row] and app.buffer.row() == row
  expect app.caret_line().meaning
    == :problem(:size_or_price(Query { number, start, end: start + number.size }))
  app
}

fn answered(take app: App, answer: Answer) -> (Text, Int)? {
  app.answer(answer)
  app.exported_dishes().map(dishes => coca_in(dishes))
}

// `cents` is what the number would be as a price, if it can be one.
fn check_number(number: Str, cents: Int?, names: [Str]) {
  for place in places {
    for name in names {
      // As a size it stays in the name, and it can't be a second price.
      priced = queried_in(place, "{name} 9,90", number)
      expect answered(priced, :size)
        == (name.replace("_", number).replace("\t", " ").replace(`"`, ""), 990)
      expect answered(priced, :price) is none

      // A price has to come last.
      alone = queried_in(place, name, number)
      expected = if ending_in_number.has(name) { cents } else { none }
      expect answered(alone, :price)?.1 == expected
    }
  }
}

test "a bare number is queried wherever it's typed, and is then read as the answer says" {
  (number, cents): (Str, Int?) = each(
    ("0", 0),
    ("2", 200),
    ("600", 60_000),
    ("1,5", 150),
    ("1.250", 125_000),
    ("0,750", none),
    ("99999999999999999999", none),
  )
  check_number(number, cents, ending_in_number + with_number_inside)
}

test "1 is queried too, unless a word follows it" { check_number("1", 100, ending_in_number) }

type Reais = Int where 2 <= it < 1_000_000_000
type Digit = Int where 0 <= it <= 9

test "no number is guessed at for its size" (reais: Reais, tenths: Digit?, shape: u8) {
  names = ending_in_number + with_number_inside
  number = if tenths is some(digit) { "{reais},{digit}" } else { "{reais}" }
  check_number(number, reais * 100 + (tenths else 0) * 10, [names[shape % names.size]])
}

test "several numbers on a line are each asked about in turn" {
  var app = App.new("Combo 20,00\nescolha 1: Coca 600 zero 8, Chá 300 5 ou Café 4")
  for answer in [Answer.size, :price, :size, :price, :price] {
    expect app.exported_dishes() is none
    app.answer(answer)
  }

  some([dish]) = app.exported_dishes() else panic("it's still blocked")
  expect dish.groups[0].options.map(option => "{option.name}={option.cents}")
    == ["Coca 600 zero=800", "Chá 300=500", "Café=400"]
}

test "a price that touches its name isn't exported as its cents" {
  var app = App.new(each("Burger20,00", "Burger20,50"))
  app.answer(:price)
  expect app.exported_dishes() is none
}

test "a query about a keycap number can be answered" {
  var app = App.new("1\u{fe0f}\u{20e3} Coca 8,00")
  expect answered(app, :size) == ("1 Coca", 800)
}

test "whatever touches a number, answering takes the whole of it or the line is refused" {
  before = each("Coca ", "Coca", "Coca-Cola", "Coca Zé")
  (number, cents): (Str, Int) =
    each(("3,5", 350), ("20,00", 2000), ("2.50", 250), ("1.250,00", 125_000))
  after = each("", "\u{301}", "\u{fe0f}", "\u{fe0f}\u{20e3}")
  for place in places {
    var app = App.new(place.replace("@", "{before}{number}{after}"))
    app.go_to_next_problem()
    app.answer(:price)
    expect app.caret_line().meaning is not :problem(:size_or_price(_))
    if app.exported_dishes() is some(dishes) {
      expect coca_in(dishes).1 == cents
    } else {
      expect before != "Coca " or after != ""
    }
  }
}

// A Session runs the view with no terminal.
import extra/tui { Frame }
import ./reading
import ./sample_menus { pizza_table }

const end = "\x1b[F"
const down = "\x1b[B"
const right = "\x1b[C"
const page_down = "\x1b[6~"
const escape = "\x1b"
const next_problem = "\x0e"
const as_price = "\x12"
const as_size = "\x14"
const undo = "\x1a"

fn render(edit session: ui.Session, edit state: App) -> Frame {
  session.render((edit provider) => with ui.View = edit provider { show(edit state) })
}

// Returns the screen after these keys are typed into a menu.
fn frame_after(menu: Str, keys: Str) -> Frame {
  var state = App.new(menu), session = ui.Session.new((80, 24))
  session.send_keys(keys)
  render(edit session, edit state)
}

fn screen_after(menu: Str, keys: Str) -> Text { frame_after(menu, keys).text() }

test "what's typed or pasted is shown" {
  screen = screen_after("", "Pão de queijo\r\x1b[200~Café\r\nSuco\x1b[201~")
  expect ["Pão de queijo", "Café", "Suco"].all(line => screen.contains(line))
}

test "the text scrolls to keep the caret in sight" {
  menu = List.filled_by(100, n => "Dish_{n}_").join("\n")
  screen = screen_after(menu, page_down.repeat(20))
  expect screen.contains("Dish_99_") and not screen.contains("Dish_0_")
  expect screen_after("", "x".repeat(200) + "end").contains("xend")
}

const lunch = """
  # Almoço
  Prato feito 25,00
  choose two sides
  - Fritas 4,00
  - Farofa
  - Salada 2,50

  Suco 8,00
  """

// Returns what's shown beside the line that has this text.
fn reading_beside(screen: Str, typed: Str) -> Text {
  row = screen.lines().first_where(line => line.contains(typed)) else panic("{typed} isn't shown")
  (row.cut_text("│").1 else "").trim()
}

test "each line is shown beside how it was read" {
  screen = screen_after(lunch, "")
  expect reading_beside(screen, "# Almoço") == "Section: Almoço"
  expect reading_beside(screen, "Prato feito 25,00") == "R$ 27,50 to R$ 31,50 · Prato feito"
  expect reading_beside(screen, "choose two") == "pick 2 of 3 · Sides"
  expect reading_beside(screen, "- Fritas") == "+R$ 4,00 · Fritas"
  expect reading_beside(screen, "- Farofa") == "no charge · Farofa"
}

test "the reading follows each key, and undo" {
  expect reading_beside(screen_after("", "Suco 8"), "Suco") == "Is 8 a size or a price?"
  expect reading_beside(screen_after("", "Suco 8,50"), "Suco") == "R$ 8,50 · Suco"
  expect reading_beside(screen_after("Suco 8,50", "{end}\x7f\x1a"), "Suco") == "R$ 8,50 · Suco"
}

test "the problem at the caret is given in full" {
  screen = screen_after("Prato 25,00\nchoose two: rice", "\x1b[B")
  expect screen.contains("Demands 2 but offers 1. List more options, or ask for fewer.")
  expect reading_beside(screen, "Prato 25,00") == "No price yet · Prato"
}

// Returns the screen's words, however they were wrapped.
fn words_after(menu: Str, keys: Str) -> Text { screen_after(menu, keys).words().list().join(" ") }

test "an export that a surcharge or a doubtful list blocks says how to mend it" {
  expect words_after("Suco 8,00\nCom leite +2,00", "\x05")
    .contains("Put a rule such as 'extras' above it, or drop the plus.")
  expect words_after("Prato 9,00\nescolha 1: farofa e salada", "\x05")
    .contains("Use a comma for two, or double quotes for one.")
}

test "the reading and the trial order show a shared price and a required flavour" {
  screen = screen_after("Pizza\naté 2, pela média: A, B 40,00 cada", "")
  expect reading_beside(screen, "até 2").starts_with("pick 1 to 2 of 2")
  expect screen.contains("R$ 40,00 · Pizza") and screen.contains("[x] A +R$ 40,00")
  expect screen.contains("Total R$ 40,00   lowest R$ 40,00   highest R$ 40,00")
}

test "a dish with options can be drawn on a screen of any size" (columns: u8, rows: u8) {
  var state = App.new(each(lunch, pizza_table)), session = ui.Session.new((Int(columns), Int(rows)))
  session.send_keys("{down.repeat(each(1, 2))}{end}")
  _ = render(edit session, edit state)
}

// With fewer rows this panics, which README.md lists as a known limit.
test "a dish with no options can be drawn on a screen of eight rows or more" (
  columns: u8,
  more_rows: u8,
) {
  var state = App.new("Aa 1,00"), session = ui.Session.new((Int(columns), 8 + Int(more_rows)))
  _ = render(edit session, edit state)
}

fn app_after(menu: Str, keys: [Str]) -> App {
  var state = App.new(menu), session = ui.Session.new((80, 24))
  session.send_keys(keys.join(""))
  _ = render(edit session, edit state)
  state
}

test "one key answers a query, in the text, and typing carries on at the end of the line" {
  expect screen_after("", "Pizza 35").contains(`^R a price: R$ 35   ^T a size: "35"`)
  expect app_after("", ["Pão 3", as_price, "\rSuco"]).buffer.text() == "Pão R$ 3\nSuco"
  expect app_after("", ["Açaí 500 18", as_size, as_price]).buffer.text() == `Açaí "500" R$ 18`
  expect app_after("", ["Pão 3", as_price, undo]).buffer.text() == "Pão 3"
  expect app_after("Pão 3,00", [as_size]).notice == "No number on this line is being queried."
}

test "a query is answered in a list of options, and not in its rule" {
  state = app_after("Prato 9,00\nchoose 1: ovo 1, bacon 4", [next_problem, as_price, as_price])
  expect state.buffer.text() == "Prato 9,00\nchoose 1: ovo R$ 1, bacon R$ 4"
  expect state.reading.problem_rows().is_empty()
}

test "the problems are counted, and visited in turn" {
  menu = "A 1,00\nB 2\nC 3,00\nD"
  expect screen_after(menu, "").contains("4 dishes · 2 lines to settle")
  rows = [1, 2, 3].map(times => app_after(menu, [next_problem.repeat(times)]).buffer.row())
  expect rows == [1, 3, 1]
  expect screen_after(lunch, next_problem).contains("nothing to settle")
}

test "the trial order is of the dish at the caret" {
  expect screen_after(lunch, "").contains("Put the caret on a dish")
  screen = screen_after(lunch, down.repeat(each(1, 4, 6)))
  expect screen.contains("Trial order: Prato feito") and screen.contains("[x] Salada +R$ 2,50")
  expect screen.contains("Total R$ 27,50   lowest R$ 27,50   highest R$ 31,50")
  expect screen_after(lunch, down.repeat(7)).contains("Total R$ 8,00")
  expect screen_after("Suco 8,00\nchoose one", "").contains("until line 2 is settled")
}

test "keys in the trial order change it, and leave the text alone" {
  expect screen_after(lunch, "{down}\t ").contains("Can't be ordered")
  expect screen_after(lunch, "{down}\t ").contains("1 too many")
  expect screen_after(lunch, "{down}\t {right} ").contains("Total R$ 31,50")
  expect screen_after(lunch, "{down}\th\t{down}").contains("Total R$ 31,50")
  expect app_after(lunch, [down, "\t hlx\r\x7f"]).buffer.text() == lunch
}

test "Enter chooses, Ctrl-Z does nothing in the trial order, and Esc goes back to the text" {
  menu = "Prato 20,00\nescolha 1: A, B 2,00"
  choose_b = "\t{right}\r"
  expect screen_after(menu, choose_b).contains("Total R$ 22,00")
  expect screen_after(menu, choose_b + undo) == screen_after(menu, choose_b)

  back = app_after(menu, [choose_b, undo, escape])
  expect not back.is_ordering and back.buffer.text() == menu
  expect screen_after(menu, choose_b + undo + escape).contains("Total R$ 22,00")
}

test "Tab says so if a dish has no options" {
  expect screen_after("Suco 5,00", "\t").contains("There are no options to try here.")
}

test "a trial order is never of a dish as it used to be" {
  screen = screen_after(lunch, "{down}\th\t{end}\x7f5")
  expect screen.contains("Total R$ 27,55")
}

test "a long group scrolls to the cursor" {
  menu = "Açaí 9,00\nextras\n" + List.filled_by(60, n => "- Fruta_{n}x 1,00").join("\n")
  screen = screen_after(menu, "\t{right.repeat(59)} ")
  expect screen.contains("[x] Fruta_59x") and screen.contains("Total R$ 10,00")
}

test "F1 shows the help, where keys leave the text alone" {
  f1 = "\x1bOP"
  help_page = screen_after(lunch, f1)
  expect help_page.contains("How to type a menu")
  expect help_page.contains("tamanhos: P, M, G") and help_page.contains("^Q save and quit")
  expect help_page.contains("(sold out)") and help_page.contains("(esgotado)")
  expect app_after("Suco 8", [f1, "x", as_price, f1]).buffer.text() == "Suco 8"
  expect screen_after(lunch, f1 + f1).contains("Section: Almoço")
}

test "the text is scrolled as it was after the help" {
  keys = down.repeat(30) + "\x1b[A".repeat(3)
  menu = lunch.repeat(5)
  expect screen_after(menu, keys + "\x1bOP\x1bOP") == screen_after(menu, keys)
}

const any_keys: List<Str> = [
  down,
  right,
  end,
  page_down,
  "\x1b[A",
  "\x1b[D",
  "\x1b[3~",
  "\x7f",
  "\r",
  "\t",
  " ",
  "h",
  "3",
  ",",
  "ç",
  next_problem,
  as_price,
  as_size,
  undo,
  "\x19",
  "\x0b",
  "\x15",
  "\x17",
  "\x10",
  "\x05",
]

type Choices = List<u8> where it.size <= 200

test "whatever is pressed, the reading and the trial are of the text as it stands" (
  choices: Choices,
) {
  var state = App.new(each(lunch, pizza_table)), session = ui.Session.new((80, 24))
  for choice in choices {
    session.send_keys(any_keys[choice % any_keys.size])
    _ = render(edit session, edit state)
    expect state.reading.lines == reading.read(state.buffer.text()).lines
    if state.trial is some(trial) { expect state.caret_entry() == :ready(trial.listing) }
    if state.trial is none { expect state.caret_entry() is not some(:ready(_)) }
  }
}

test "the trial order begins with the sizes and their prices, and offers the chosen one's options" {
  broto = screen_after(pizza_table, down)
  expect broto.contains("Size:  [x] Broto R$ 30,00 to R$ 32,00  [ ] Média R$ 40,00 to R$ 69,00")
  expect broto.contains("[ ] Grande R$ 50,00 to R$ 84,00") and not broto.contains("] Camarão")
  expect broto.contains("Total R$ 30,00   lowest R$ 30,00   highest R$ 84,00")

  media = screen_after(pizza_table, "{down}\th\x1b[D ")
  expect media.contains("[x] Média") and media.contains("[x] Camarão +R$ 62,00")
  expect media.contains("(pick 1 to 2, pay the dearest): 1 too many")
  expect media.contains("Can't be ordered")
}

test "a size can be tried even if there's nothing else to choose" {
  screen = screen_after("sizes: P, G\nSuco 5,00 / 8,00", "{down}\t{right} {down}{right}")
  expect screen.contains("[ ] P R$ 5,00  [x] G R$ 8,00") and screen.contains("Total R$ 8,00")
}

test "one Ctrl-R settles a row of bare numbers" {
  state = app_after("sizes: P, M, G\nMussarela 30 / 40 / 50", [next_problem, as_price])
  expect state.buffer.text() == "sizes: P, M, G\nMussarela R$ 30 / 40 / 50"
  expect wording.describe(state.caret_line().meaning)
    == "R$ 30,00 to R$ 50,00 · Mussarela · P: R$ 30,00 / M: R$ 40,00 / G: R$ 50,00"
}

test "at 80 columns, the caret's line shows which entry went to which size" {
  expect words_after(pizza_table, down.repeat(2)).contains(
    "Broto: pick 1 of 2, pay the dearest / Média: pick 1 to 2 of 3, pay the dearest"
      + " / Grande: pick 1 to 3 of 3, pay the dearest · Sabores"
  )
  expect words_after(pizza_table, down.repeat(5))
    .contains("Broto: not sold / Média: +R$ 62,00 / Grande: +R$ 75,00 · Camarão")
}

test "a row of many sizes with long names is shown whole" {
  sizes = List.filled_by(6, n => "Pizza para a família ({n + 4} fatias)")
  row = List.filled_by(6, n => "{n + 31},00").join(" / ")
  menu = "tamanhos: {sizes.join(", ")}\nPizza {row}\nescolha 1/ 1/ 1/ 1/ 1/ 1\n- Atum {row}"
  (line, last) = each((1, "R$ 36,00"), (2, "pick 1 of 1"), (3, "+R$ 36,00"))
  expect words_after(menu, down.repeat(line)).contains("(9 fatias): {last}")
}

test "a sold-out option is shown so, and can't be chosen until its mark is deleted" {
  menu = """
    Prato feito 20,00
    escolha 1 carne
    - Frango
    - Bife 3,00 (esgotado)
    > Acebolado
    - Peixe 5,00
    """
  choose_steak = "\t{right} "
  marked = screen_after(menu, choose_steak)
  expect reading_beside(marked, "- Bife") == "sold out · +R$ 3,00 · Bife"
  expect marked.contains("[x] Frango  [ ] Bife +R$ 3,00 (sold out)")
  expect marked.contains("Total R$ 20,00   lowest R$ 20,00   highest R$ 25,00")

  delete_mark = down.repeat(3) + end + "\x7f".repeat("(esgotado)".size)
  unmarked = screen_after(menu, "{choose_steak}\t{delete_mark}{choose_steak}")
  expect unmarked.contains("[ ] Frango  [x] Bife +R$ 3,00") and not unmarked.contains("sold out")
  expect unmarked.contains("Total R$ 23,00")
}

test "an export that a misplaced mark blocks says how to mark an option" {
  expect words_after("Feijoada (esgotada) 30,00", "\x05").contains(
    "put (esgotado) or (sold out) just after its name, price or row. Nothing else can be marked."
  )
}

// The page that F1 shows.
import extra/term_ui as ui
import extra/tui { Style }

// Lines to type, and what each is. Together they make a menu.
const sample: List<(Str, Str)> = [
  ("# Lunch", "A section"),
  ("Prato feito 25,00", "A dish. Write 25,00 or R$ 25"),
  ("> With rice and beans", "A description"),
  ("choose two sides", "A rule. Or: escolha 2, até 3, choose 1 to 3"),
  ("- Farofa", "An option"),
  ("- Fries 4,00", "An option's price is added to the dish's"),
  ("- Steak 3,00 (sold out)", "Listed, but can't be chosen. Or: (esgotado)"),
  ("extras: egg 2,00, bacon 5,00", "Options may share the rule's line"),
  ("first extra free", "The cheapest one chosen is free"),
  ("", "A blank line ends a dish"),
  ("Pizza \"35\"", "What's in quotes is only a name"),
  ("half and half", "Two different flavours. Or: meio a meio"),
  ("charged at the dearer half", "Or: charged at the average"),
  ("- Calabresa 45,00", ""),
  ("- Camarão 62,00", ""),
  ("", ""),
  ("sizes: P, M, G", "For the dishes below. Or: tamanhos: P, M, G"),
  ("Marmita - / 22,00 / 26,00", "A price for each size, or - if it isn't sold"),
  ("up to 1 / 1 / 2: egg, fries", "A count may be a row too"),
]

const keys = """
  Tab trial order     ^N next problem   ^R it's a price   ^T it's a size
  ^Z undo   ^Y redo   ^E export         ^S save now       ^Q save and quit
  """

pub fn show() {
  ui.panel("How to type a menu", height: :fill, padding: (1, 0), () => ui.scroll("help", () => {
    for (typed, meaning) in sample {
      ui.row(() => {
        ui.label(typed, style: Style { color: :cyan }, width: :fixed(31))
        ui.text(meaning, width: :fill)
      })
    }

    ui.text(keys)
  }))

  ui.label("F1 or Esc back to the text", style: ui.theme().muted)
}

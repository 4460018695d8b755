// Types lines in any order. None may be silently left out of the export.
import json
import ./helpers { exported }

// Lines to shuffle into menus. Each `_` becomes a word that's on no other line.
pub const plain_shapes: List<Str> = [
  "",
  "# _",
  "_ 9,00",
  "_ 9,00",
  "_",
  "> _",
  "- _",
  "- _ 2,00",
  "  _ 3,00",
  "choose one",
  "choose two",
  "extras",
  "first free",
  "up to 2: _ 1,00",
  "half and half, charged at the average",
  "_ 35",
]

const shapes_with_rows: List<Str> = [
  "",
  "# _",
  "\ntamanhos: S, L",
  "_ 9,00",
  "_ 9,00 / 8,00",
  "_ - / 9,00",
  "_",
  "> _",
  "- _",
  "- _ 2,00 / -",
  "  _ - / 3,00",
  "choose 1 / 2",
  "extras",
  "first 0 / 1 free",
  "first free",
  "up to 2 / 1: _ 1,00",
]

// The test reads the whole menu again for each line.
type Choices = List<u8> where it.size <= 60

test "in any order of lines, the export is refused or has them all" (choices: Choices) {
  (start, shapes) =
    each(("Prato 20,00", plain_shapes), ("tamanhos: P, G\nPrato 20,00 / 30,00", shapes_with_rows))

  // Taking lines back gets further, and keeping them tries what comes after a problem.
  takes_back = each(false, true)
  var menu: Text = start, words = List<Text>()
  for at, choice in choices {
    shape = shapes[choice % shapes.size]
    word = "Nome{at}x"
    longer = "{menu}\n{shape.replace("_", word)}"
    if shape.contains("_") { words.push(word) }

    if (json.encode(exported(longer)) catch _ { none }) is some(written) {
      expect words.all(typed => written.contains(typed))
    } else if takes_back and shape.contains("_") {
      // A rule or a sizes line is refused until more is typed, so only other lines are taken back.
      _ = words.pop()
      continue
    }

    menu = longer
  }
}

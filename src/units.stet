// The units that may follow a number. A name and a rule don't know all the same ones: in a name, a
// unit shows that the number isn't a price, and in a rule, that it isn't a count of choices.
import ./tokens { Token }

// Both know these.
const litres: List<Str> = ["l", "lt", "litro", "litre", "liter"]
pub const kilos: List<Str> = ["kg", "quilo", "kilo"]
const small_amounts: List<Str> = ["ml", "oz", "g", "gr", "grama"]

// Only a name knows these, so "até 2 unidades" is a rule.
const lengths_and_pieces: List<Str> = ["cm", "inch", "un", "und", "unid", "unidade", "pc", "pcs"]

// Only a rule knows these, so the 30 of "Chope 30 cl" is queried.
const other_amounts: List<Str> = [
  "mg", "gram", "quilograma", "kilograma", "kilogram", "ounce", "onca", "lb", "pound", "libra",
  "mililitro", "millilitre", "milliliter", "cl", "fl", "pint", "quart", "gallon",
]

const diners: List<Str> = [
  "pessoa", "person", "people", "pess", "ppl", "pax", "adulto", "adult", "crianca", "child",
  "children", "convidado", "guest",
]

const minutes: List<Str> = ["min", "minuto", "minute"]

pub const hours: List<Str> = [
  "h", "hs", "hr", "hrs", "hora", "horas", "hour", "hours", "am", "pm", "o'clock", "o’clock",
]

// A name's units, with the plurals that it knows. A large one may be given to two places, as a
// price is.
pub const large_units: List<Str> =
  litres + kilos + ["lts", "litros", "litres", "liters", "quilos", "kilos"]

pub const small_units: List<Str> = small_amounts + ["grs"] + lengths_and_pieces

const measures: List<Str> =
  diners + hours + minutes + litres + kilos + small_amounts + other_amounts

pub fn is_known_in_names(token: Token) -> Bool {
  token.is_word(large_units) or token.is_word(small_units)
}

// Returns whether a word is one that no rule may count. Any of them may have an s after it.
pub fn is_measure(key: Str) -> Bool { measures.has(key) or measures.has(key.trim_suffix("s")) }

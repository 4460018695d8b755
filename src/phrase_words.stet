// The words that a rule may have, in lower case and without accents, and what each means.
part of phrases

// What a word, or a fixed group of words, means.
type Term =
  | choose
  | count(Size)
  | up_to
  | at_least
  | or_more
  | to
  | either
  | dash
  | first
  | later
  | free
  | halves
  | charged
  | optional
  | required
  | filler
  | pause
  | word
  | other

const idioms: List<(List<Str>, Term)> = [
  (["half", "and", "half"], :halves),
  (["half", "&", "half"], :halves),
  (["meio", "a", "meio"], :halves),
  (["meia", "a", "meia"], :halves),
  (["up", "to"], :up_to),
  (["at", "most"], :up_to),
  (["no", "maximo"], :up_to),
  (["at", "least"], :at_least),
  (["no", "minimo"], :at_least),
  (["pelo", "menos"], :at_least),
  (["ao", "menos"], :at_least),
  (["or", "more"], :or_more),
  (["ou", "mais"], :or_more),
  (["1", "º"], :first),
  (["1", "ª"], :first),
  (["1", "st"], :first),
]

fn word_term(key: Str) -> Term {
  match key {
    "choose" | "pick" | "select" | "escolha" | "escolher" | "selecione" => :choose
    "one" | "um" | "uma" => :count(1)
    "two" | "dois" | "duas" => :count(2)
    "three" | "tres" => :count(3)
    "four" | "quatro" => :count(4)
    "five" | "cinco" => :count(5)
    "six" | "seis" => :count(6)
    "seven" | "sete" => :count(7)
    "eight" | "oito" => :count(8)
    "nine" | "nove" => :count(9)
    "ten" | "dez" => :count(10)
    "ate" => :up_to
    "to" | "a" | "and" | "e" => :to
    "or" | "ou" => :either
    "first" | "primeiro" | "primeira" | "primeiros" | "primeiras" => :first
    "second" | "third" | "last" | "segundo" | "segunda" | "terceiro" | "terceira" => :later
    "free" | "gratis" | "gratuito" | "gratuita" | "gratuitos" | "gratuitas" => :free
    "included" | "incluso" | "inclusa" | "inclusos" | "inclusas" => :free
    "half-and-half" | "meio-a-meio" => :halves
    "charged" | "priced" | "cobra" | "cobra-se" | "cobrado" | "cobrada" | "cobramos" => :charged
    "optional" | "opcional" => :optional
    "required" | "obrigatorio" | "obrigatoria" | "obrigatorios" | "obrigatorias" => :required
    "the" | "an" | "your" | "of" | "from" | "between" | "at" | "by" | "is" | "are" => :filler
    "any" | "exactly" | "only" | "following" | "exatamente" | "apenas" | "somente" => :filler
    "o" | "os" | "as" | "seu" | "sua" | "seus" | "suas" | "sao" | "entre" => :filler
    "de" | "do" | "da" | "dos" | "das" | "pelo" | "pela" => :filler
    // In a group's name, these would hide a rule that isn't being followed.
    "repeat" | "repeats" | "repetir" | "twice" | "same" | "mesmo" | "not" | "no" | "nao" => :other
    "each" | "cada" | "per" | "unless" | "except" | "exceto" => :other
    "all" | "both" | "dozen" | "todo" | "toda" | "duzia" => :other
    else => limit_term(key) else :word
  }
}

// Unlike "até", these may have something before their count, as in "mín. 2" or "máximo de 2".
inline fn limit_term(key: Str) -> Term? {
  match key {
    "min" | "minimo" | "minimum" => :at_least
    "max" | "maximo" | "maximum" => :up_to
    else => none
  }
}

// These keep "cada" from pricing an option, as the words for :free do. But they make no offer, so
// "primeiro molho incluído" isn't a rule.
const free_only_in_options: List<Str> = ["incluido", "incluida", "incluidos", "incluidas"]

const dearer_words: List<Str> = [
  "dearer", "dearest", "higher", "highest", "expensive", "caro", "cara", "maior",
]

const average_words: List<Str> = ["average", "mean", "media", "medio"]

// These words for a charge may as well be a size, as in "batata média".
const charge_or_size_words: List<Str> = ["media", "medio", "maior"]

const paying_words: List<Str> = [
  "price", "pay", "preco", "valor", "vale", "paga", "prevalece", "pela", "pelo",
]

const flavour_words: List<Str> = ["flavour", "flavours", "flavor", "flavors", "sabor", "sabores"]

const portion_words: List<Str> = flavour_words
  + ["half", "halves", "more", "most", "one", "two", "metade", "metades", "mais", "dois", "duas"]

const comparing_words: List<Str> = [
  "dearer", "dearest", "expensive", "caro", "cheaper", "cheapest", "barato", "average",
]

// A dish's name may have these, but in a group's they'd hide a rule that isn't being followed.
const price_talk: List<Str> = paying_words + comparing_words + [
  "prices", "precos", "valores", "pague", "pagar", "cost", "custo", "charge", "cobrar", "cobranca",
  "higher", "highest", "cara", "lower", "lowest", "barata", "discount", "desconto",
  "complimentary", "cortesia", "conta",
]

const count_talk: List<Str> = [
  "none", "nenhum", "nenhuma", "fewer", "less", "menos", "if", "se", "caso", "may", "pode",
  "optionally", "opcionalmente", "mandatory", "obrig", "obrigatoriamente", "repeticao",
  "couple", "pair", "par", "vontade", "unlimited", "ilimitado",
  "eleven", "twelve", "fifteen", "twenty", "onze", "doze", "quinze", "vinte",
]

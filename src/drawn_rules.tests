// Draws a rule, and one of the ways to type it. What it means is taken from README.md and NOTES.md,
// and not from the code that reads it.
import sim
import ./export { Charging }

// `charge_clause` is empty if the choices are just added up, and `most` is none if there's no
// limit.
pub data DrawnRule {
  count_clause: Text,
  charge_clause: Text,
  is_only_a_name: Bool,
  is_of_flavours: Bool,
  least: Int,
  most: Int?,
  charge: Charging,
  free: Int,
}

pub fn one_of(choices: [Str]) -> Text { copy choices[Sim.below(choices.size)] }

type Kind =
  | exactly
  | range
  | at_least
  | up_to
  | up_to_required
  | up_to_optional
  | one_required
  | one_optional
  | optional_plural
  | named_extras
  | halves

pub const minimum_spellings: List<Str> = [
  "mínimo", "mín.", "Min.", "mín:", "mín.:", "mín. de", "mínimo de", "mínimo:", "mínimo de:",
  "no mínimo de", "no mínimo:", "no mín.", "um mínimo de", "minimum:", "minimum of", "a minimum of",
]

pub const maximum_spellings: List<Str> = [
  "máximo", "máx.", "Max.", "max:", "máx.:", "máx. de", "máximo de", "máximo:", "máximo de:",
  "no máximo de", "no máximo:", "no máx.", "um máximo de", "maximum:", "maximum of", "a maximum of",
]

// <L> and <H> stand for the low and high counts, <N> for the group's name, and <MIN> and <MAX> for
// the spellings above.
table spellings(kind: Kind) -> List<Str> {
  :exactly         => ["choose <L> <N>", "escolha <L> <N>", "pick any <L>", "<N>: selecione <L> opções", "<N> (choose exactly <L>)", "<N>:\nescolha <L>"]
  :range           => ["choose <L> to <H> <N>", "escolha de <L> a <H> <N>", "escolha entre <L> e <H>", "<N> (<L> - <H>)", "at least <L> <N>, at most <H>", "<N>: mínimo <L>\nmáximo <H>", "<N> (<MIN> <L>, <MAX> <H> itens)"]
  :at_least        => ["at least <L> <N>", "pelo menos <L> <N>", "choose <L> or more <N>", "<N> - no mínimo <L>", "<MIN> <L> <N>", "<N>: <MIN> <L> opções"]
  :up_to           => ["up to <H> <N>", "até <H> <N>", "escolha até <H> <N>", "<N> (max <H>)", "<N>:\nno máximo <H>", "escolha <MAX> <H> <N>", "<N> (<MAX> <H> itens)"]
  :up_to_required  => ["up to <H> <N>, required", "<N> (obrigatório)\naté <H>"]
  :up_to_optional  => ["<N> (optional), up to <H>", "escolha <H> <N>, opcional", "até <H> <N>\nopcional"]
  :one_required    => ["sauce (required)", "molho (obrigatório)", "choose a size", "escolha o pão"]
  :one_optional    => ["borda opcional", "sauce (optional)"]
  :optional_plural => ["optional <N>", "<N> (opcional)"]
  :named_extras    => ["extras", "adicionais", "acréscimos", "add-ons", "coberturas", "complementos"]
  :halves          => ["half and half", "meio a meio", "half & half", "sabores: meio-a-meio", "adicionais: meio-a-meio"]
}

const plain_names: List<Str> = ["sides", "acompanhamentos", "sabores", "flavours", "molhos"]

const extras_names: List<Str> = [
  "toppings", "adicionais", "sabores extras", "coberturas", "complementos",
]

const free_spellings: List<Str> = ["first _ free", "_ primeiros grátis", "primeiras _ inclusas"]

fn typed_count(count: Int) -> Text {
  words: List<List<Str>> = [
    [],
    ["one", "um", "uma"],
    ["two", "dois", "duas"],
    ["three", "três"],
    ["four", "quatro"],
    ["five", "cinco"],
    ["six", "seis"],
  ]
  if words.get(count) is some(spelled) and count > 0 and Sim.below(2) == 0 {
    one_of(spelled)
  } else {
    "{count}"
  }
}

pub fn typed_charge(charge: Charging, free: Int) -> Text {
  match charge {
    :dearest => one_of([
      "charged at the dearer half",
      "cobra-se o mais caro",
      "priced at the most expensive",
      "vale o maior preço",
      "pelo mais caro",
    ])
    :average =>
      one_of(["charged at the average", "cobrado pela média", "preço médio", "pela média"])
    :sum if free == 0 => ""
    :sum if free == 1 =>
      one_of(["first free", "primeiro grátis", "1º grátis", "first one included"])
    :sum => one_of(free_spellings).replace("_", typed_count(free))
  }
}

// A rule apart from its counts. `clause` still has its <L> and <H>.
data Wording { kind: Kind, charge: Charging, is_extras: Bool, clause: Text }

data Counts { low: Int, high: Int, free: Int }

fn draw_wording() -> Wording {
  kind = sim.one_of(Kind.all)
  charge: Charging = if kind is :halves {
    sim.one_of([Charging.dearest, :average])
  } else {
    sim.one_of([Charging.sum, :sum, :dearest, :average])
  }

  is_extras = Sim.below(3) == 0
  name = one_of(if is_extras { extras_names[..] } else { plain_names[..] })
  clause = one_of(spellings(kind))
    .replace("<N>", name)
    .replace("<MIN>", one_of(minimum_spellings))
    .replace("<MAX>", one_of(maximum_spellings))
  Wording { kind, charge, is_extras, clause }
}

fn Wording.draw_counts(self) -> Counts {
  // With no count, something free makes a group unlimited.
  may_be_free = @charge is :sum and @kind is not :one_required | :one_optional
  low = Sim.below(4) + if @kind is :range { 0 } else { 1 }
  Counts { low, high: max(low, 1) + Sim.below(3), free: if may_be_free { Sim.below(4) } else { 0 } }
}

pub fn draw_rule() -> DrawnRule {
  wording = draw_wording()
  rule_of(wording, wording.draw_counts())
}

// Returns a rule's lines with rows for its counts, and the rule that each size would have alone.
pub fn draw_rule_with_rows(sizes: Int) -> (Text, List<DrawnRule>) {
  wording = draw_wording()
  counts = List.filled_by(sizes, _ => wording.draw_counts())
  clause = wording.clause
    .replace("<L>", typed_row(counts.map(own => own.low)))
    .replace("<H>", typed_row(counts.map(own => own.high)))
  charge = if counts.any(own => own.free > 0) {
    one_of(free_spellings).replace("_", typed_row(counts.map(own => own.free)))
  } else {
    typed_charge(wording.charge, free: 0)
  }

  ("{clause}\n{charge}".trim(), counts.map(own => rule_of(wording, own)))
}

// With no spaces, "1/2" would be a fraction.
fn typed_row(counts: [Int]) -> Text {
  slash = if counts.has(1) { " / " } else { one_of([" / ", "/", "/ "]) }
  counts.map(count => typed_count(count)).join(slash)
}

fn rule_of(wording: Wording, counts: Counts) -> DrawnRule {
  (kind, charge, is_extras) = (wording.kind, wording.charge, wording.is_extras)
  (low, high, free) = (counts.low, counts.high, counts.free)
  (least, most): (Int, Int?) = match kind {
    :exactly => (low, low)
    :range => (low, high)
    :at_least => (low, none)
    :up_to => (if charge is :sum or is_extras { 0 } else { 1 }, high)
    :up_to_required => (1, high)
    :up_to_optional => (0, high)
    :one_required => (1, 1)
    :one_optional => (0, 1)
    :optional_plural | :named_extras => (0, none)
    :halves => (2, 2)
  }

  count_clause = wording.clause.replace("<L>", typed_count(low)).replace("<H>", typed_count(high))
  DrawnRule {
    count_clause,
    charge_clause: typed_charge(charge, free),
    is_only_a_name: kind is :named_extras,
    is_of_flavours: kind is :halves
      or count_clause.contains("sabor")
      or count_clause.contains("flavour"),
    least,
    most,
    charge,
    free,
  }
}

// This needs no count. After another group it might add to that one, so it has to come first.
pub fn draw_free_toppings() -> DrawnRule {
  (line, free) = sim.one_of([
    ("first topping free", 1),
    ("primeira cobertura grátis", 1),
    ("first two toppings free", 2),
    ("3 adicionais grátis", 3),
  ])
  DrawnRule {
    count_clause: line,
    charge_clause: "",
    is_only_a_name: false,
    is_of_flavours: false,
    least: 0,
    most: none,
    charge: :sum,
    free,
  }
}

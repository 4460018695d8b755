// A list of options that a test can have generated, and the ways to type it.

pub type Pricing = unpriced | own(cents: u16) | shared(cents: u16)
pub data Listed { pricing: Pricing, spelling: u8, separator: u8 }
pub type ListedOptions = List<Listed> where 1 <= it.size <= 8

const separators: List<Str> = [", ", "; ", " / ", " ou ", " or ", " | "]

const own_prices: List<Str> = ["_", "R$ _", "+_", "(_ reais)"]

const shared_prices: List<Str> = [
  "_ cada", "R$ _ each", "+_ CADA", "_ reais cada", "(R$ _ cada)", "_ (cada)", "_/cada", "_, each",
]

pub fn in_reais(cents: Int) -> Text { "{cents / 100},{(cents % 100).zero_pad(2)}" }

pub fn Listed.typed_price(self) -> Text {
  (spellings, cents) = match @pricing {
    :unpriced => return ""
    :own(amount) => (own_prices[..], amount)
    :shared(amount) => (shared_prices[..], amount)
  }

  spellings[@spelling % spellings.size].replace("_", in_reais(cents))
}

// Returns the options as they'd follow a rule's colon. Each is named after its place.
pub fn typed_list(options: [Listed]) -> Text {
  var listed = ""
  for at, option in options {
    if at > 0 { listed.add(separators[option.separator % separators.size]) }
    listed.add("Nome{at}x {option.typed_price()}")
  }

  listed
}

// Amounts in reais, held as whole cents.

// A typed price. It's under a billion reais, which keeps the total of any real menu exact.
pub type Cents = Int where 0 <= it < 100_000_000_000

// Reads digits as people write a price: 25, 25,9, 25,90, 25.90, 1.250, 1.250,00 or 1,250.00.
// Returns none for anything else, such as a fraction of a cent.
pub fn read(digits: Str) -> Cents? {
  last_mark = digits.bytes.find_last_where(byte => not byte.is_digit())
  if last_mark is some(at) and digits.size - at <= 3 {
    thousands_mark: u8 = if digits[at] == ',' { '.' } else { ',' }
    reais = try whole_reais(digits[..at], thousands_mark)
    return Cents.of(reais * 100 + try digits[at + 1..].pad_end(2, '0').to_int())
  }

  Cents.of((try whole_reais(digits, '.')) * 100)
}

fn whole_reais(digits: Str, thousands_mark: u8) -> Cents? {
  parts = digits.split(thousands_mark).list()
  if parts.size > 1 {
    if parts[0].size > 3 or parts[0].starts_with("0") { return none }
    if parts[1..].any(part => part.size != 3) { return none }
  }

  Cents.of(try parts.join("").parse_digits(10))
}

// Writes an amount as Brazilians do, as in R$ 1.250,00.
pub fn format(cents: Int) -> Text {
  require cents >= 0

  "R$ {(cents / 100).with_commas().replace(",", ".")},{(cents % 100).zero_pad(2)}"
}

pub fn format_range(lowest: Int, highest: Int) -> Text {
  if lowest == highest { format(lowest) } else { "{format(lowest)} to {format(highest)}" }
}
